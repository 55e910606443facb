// The words that plan.stet's claims use. They say what a good plan is without calling the planner,
// so that one slip can't change both.
part of plan

// How a copy suits an item.

// The ranks, best first. They don't take their order from `Match`, since they're what it's held to.
const at_its_place = 0
const marked_on_this_stand = 1
const current_on_this_stand = 2
const follows_its_player = 3
const aside_on_this_stand = 4
const unusable = 5

spec fn rank_for(kind: Match) -> Int {
  // The planner tries the kinds of match in the order of their ranks.
  claim result == Int(kind)

  match kind {
    :in_place => at_its_place
    :marked_on_stand => marked_on_this_stand
    :clean_on_stand => current_on_this_stand
    :marked_by_player => follows_its_player
    :marked_aside => aside_on_this_stand
  }
}

spec fn rank(existing: Held, wanted: Wanted) -> Int {
  if existing.label != wanted.item.label() or existing.is_empty { return unusable }
  if is_at_place(existing, wanted) { return at_its_place }
  is_here = existing.stand == wanted.item.stand
  if is_here and not existing.is_aside and existing.is_marked { return marked_on_this_stand }
  if is_here and not existing.is_aside and existing.fingerprint == wanted.fingerprint {
    return current_on_this_stand
  }

  if existing.is_marked and was_read_by_its_player(existing, wanted) { return follows_its_player }
  if is_here and existing.is_marked { aside_on_this_stand } else { unusable }
}

spec fn is_at_place(existing: Held, wanted: Wanted) -> Bool {
  not existing.is_aside
    and existing.stand == wanted.item.stand
    and existing.name == wanted.item.file_name()
}

spec fn was_read_by_its_player(existing: Held, wanted: Wanted) -> Bool {
  any reader in wanted.item.readers {
    any last in existing.history.players { name_key(last) == name_key(reader.player) }
  }
}

// A clean copy is only renamed. A marked one may also come back, or follow its player.
spec fn can_move(existing: Held, wanted: Wanted) -> Bool {
  is_here = existing.stand == wanted.item.stand
  existing.label == wanted.item.label()
    and not existing.is_empty
    and if existing.is_marked {
      is_here or was_read_by_its_player(existing, wanted)
    } else {
      is_here and not existing.is_aside and existing.fingerprint == wanted.fingerprint
    }
}

spec fn can_stay(existing: Held, wanted: Wanted) -> Bool {
  existing.stand == wanted.item.stand
    and existing.label == wanted.item.label()
    and not existing.is_empty
}

// What one step does.

pub spec fn copy_in(step: Step) -> Held? {
  match step {
    :keep(existing, _) | :move(existing, _) | :replace(existing, _) => existing
    :set_aside(existing) | :leave_aside(existing) | :remove(existing) => existing
    :add(_) => none
  }
}

pub spec fn need_in(step: Step) -> Wanted? {
  match step {
    :keep(_, wanted) | :move(_, wanted) | :replace(_, wanted) | :add(wanted) => wanted
    :set_aside(_) | :leave_aside(_) | :remove(_) => none
  }
}

spec fn rank_of(step: Step) -> Int {
  if copy_in(step) is some(existing) and need_in(step) is some(wanted) {
    rank(existing, wanted)
  } else {
    unusable
  }
}

spec fn loses_markings(step: Step) -> Bool {
  step is :remove(existing) | :replace(existing, _) and existing.is_marked
}

// The step leaves the stand with a fresh copy, or with a marked or current copy of the same file.
// An empty one has no music in it, so it doesn't count.
spec fn provides(step: Step, wanted: Wanted) -> Bool {
  match step {
    :add(target) | :replace(_, target) => target == wanted
    :keep(existing, target) | :move(existing, target) => target == wanted
      and existing.label == wanted.item.label()
      and not existing.is_empty
      and (existing.is_marked or existing.fingerprint == wanted.fingerprint)
    :set_aside(_) | :leave_aside(_) | :remove(_) => false
  }
}

// Each kind of step is only taken for its own reason.
spec fn has_reason(step: Step) -> Bool {
  match step {
    :keep(existing, wanted) => is_at_place(existing, wanted)
    :move(existing, wanted) => not is_at_place(existing, wanted) and can_move(existing, wanted)
    :replace(existing, wanted) =>
      is_at_place(existing, wanted) and existing.fingerprint != wanted.fingerprint
    :set_aside(existing) => existing.is_marked and not existing.is_aside
    :leave_aside(existing) => existing.is_marked and existing.is_aside
    :add(_) | :remove(_) => true
  }
}

// What a whole plan does.

// Each copy is dealt with by one step, and no step is about any other file.
pub spec fn deals_with(planned: [Step], held: [Held]) -> Bool {
  (every existing in held {
    any step in planned { copy_in(step) == existing }
  })
    and every step in planned {
      if copy_in(step) is some(existing) { held.has(existing) }
    }
}

spec fn uses_no_copy_twice(planned: [Step]) -> Bool {
  every i in 0..planned.size {
    every j in 0..i {
      copy_in(planned[i]) is none or copy_in(planned[i]) != copy_in(planned[j])
    }
  }
}

// No other pairing of a copy and an item would be better for both, unless markings displace a copy.
spec fn is_best_pairing(planned: [Step]) -> Bool {
  every a in planned {
    every b in planned {
      if copy_in(a) is some(existing) and need_in(b) is some(wanted) {
        min(rank_of(a), rank_of(b)) <= rank(existing, wanted) or displaces(b, planned)
      }
    }
  }
}

// The step puts a marked copy from the same folder in the place of a clean one that's removed.
spec fn displaces(step: Step, planned: [Step]) -> Bool {
  need_in(step) is some(wanted) and rank_of(step) == marked_on_this_stand and any other in planned {
    other is :remove(clean) and rank(clean, wanted) == at_its_place
  }
}

// If a copy with music in it is set aside, its stand ends up with only marked copies of that file.
spec fn sets_aside_only_spares(planned: [Step]) -> Bool {
  every a in planned {
    every b in planned {
      if a is :set_aside(existing) and need_in(b) is some(wanted) and can_stay(existing, wanted) {
        b is :keep(other, _) | :move(other, _) and other.is_marked
      }
    }
  }
}

// The copy is in the item's place, and nothing else has or needs that place.
spec fn is_alone_in_place(existing: Held, wanted: Wanted, needs: [Wanted], held: [Held]) -> Bool {
  is_at_place(existing, wanted)
    and existing.label == wanted.item.label()
    and not existing.is_empty
    and (every other in held { other == existing or not is_at_place(other, wanted) })
    and every other in needs { other == wanted or not is_at_place(existing, other) }
}

// The copy is kept, or replaced if it's outdated. A clean one may give way to left-over markings.
spec fn keeps_place(existing: Held, wanted: Wanted, planned: [Step]) -> Bool {
  any step in planned {
    need_in(step) == wanted and match step {
      :keep(own, _) | :replace(own, _) => own == existing
      :move(other, _) => not existing.is_marked
        and rank_of(step) == marked_on_this_stand
        and is_left_over(other, planned)
      else => false
    }
  }
}

// Each item that could use this copy has a marked one from its own folder, or one that's as good.
spec fn is_left_over(existing: Held, planned: [Step]) -> Bool {
  every step in planned {
    if need_in(step) is some(wanted) {
      rank_of(step) <= max(rank(existing, wanted), marked_on_this_stand)
    }
  }
}

// Which of a player's markings follow her.

spec fn follows_with_latest(planned: [Step]) -> Bool {
  every a in planned {
    every b in planned { not passes_over(a, b) }
  }
}

// One step leaves a copy aside that had first call on the place which the other gives to a rival.
spec fn passes_over(one: Step, other: Step) -> Bool {
  one is :set_aside(existing) | :leave_aside(existing)
    and other is :move(chosen, wanted)
    and is_passed_over(existing, chosen, wanted)
}

// Both copies could follow a player to this item, and the wrong one does.
spec fn is_passed_over(existing: Held, chosen: Held, wanted: Wanted) -> Bool {
  rank(existing, wanted) == follows_its_player
    and rank(chosen, wanted) == follows_its_player
    and has_first_call(existing, chosen, wanted)
}

// The copy was in a folder more recently than its rival, or just as recently and on this stand.
spec fn has_first_call(existing: Held, rival: Held, wanted: Wanted) -> Bool {
  if existing.is_aside != rival.is_aside { return rival.is_aside }
  if existing.left_at != rival.left_at { return existing.left_at > rival.left_at }
  existing.stand == wanted.item.stand and rival.stand != wanted.item.stand
}
