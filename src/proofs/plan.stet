// What the loops in plan.stet keep true, and the lemmas that its claims need.
part of plan

// Each item has a copy of its own that it can use, or none.
spec fn is_matching(needs: [Wanted], held: [Held], matches: [Size?]) -> Bool {
  matches.size == needs.size and is_one_to_one(matches) and every index in 0..needs.size {
    if matches[index] is some(at) { at < held.size and rank(held[at], needs[index]) < unusable }
  }
}

// If this item and this copy aren't put together, one of them has a match that's as good.
spec fn is_settled(needs: [Wanted], held: [Held], matches: [Size?], index: Int, at: Int) -> Bool {
  any other in 0..min(needs.size, matches.size) {
    matches[other] is some(used)
      and (other == index or used == at)
      and used < held.size
      and 0 <= index < needs.size
      and 0 <= at < held.size
      and rank(held[used], needs[other]) <= rank(held[at], needs[index])
  }
}

spec fn is_all_settled(needs: [Wanted], held: [Held], matches: [Size?]) -> Bool {
  opaque
  every index in 0..needs.size {
    every at in 0..held.size {
      if rank(held[at], needs[index]) < unusable { is_settled(needs, held, matches, index, at) }
    }
  }
}

spec fn is_free(unused: Map<Text, List<Size>>, label: Text, at: Int) -> Bool {
  unused.get(label) is some(candidates) and any free in candidates { free == at }
}

// Each copy is either listed once under its label, or matched to one item.
spec fn tracks(unused: Map<Text, List<Size>>, held: [Held], matches: [Size?]) -> Bool {
  (every label, candidates in unused {
    candidates.all_distinct(free => free) and every free in candidates {
      free < held.size and held[free].label == label and not matches.has(free)
    }
  })
    and (every at in 0..held.size { is_free(unused, held[at].label, at) or matches.has(at) })
    and is_one_to_one(matches)
}

spec fn is_one_to_one(matches: [Size?]) -> Bool {
  every i in 0..matches.size {
    every j in 0..matches.size {
      if i != j and matches[i] is not none { matches[i] != matches[j] }
    }
  }
}

// No copy that's unmatched was passed over for one that's matched.
spec fn passes_over_none(needs: [Wanted], held: [Held], matches: [Size?]) -> Bool {
  opaque
  every i in 0..min(needs.size, matches.size) {
    every at in 0..held.size {
      if matches[i] is some(used) and used < held.size and not matches.has(at) {
        not is_passed_over(held[at], held[used], needs[i])
      }
    }
  }
}

// The step takes away a copy that comes before this position, and wasn't matched.
spec fn is_leaving(step: Step, held: [Held], matches: [Size?], before: Int) -> Bool {
  need_in(step) is none
    and any at in 0..min(before, held.size) { copy_in(step) == held[at] and not matches.has(at) }
}

spec fn is_matched(step: Step, wanted: Wanted, held: [Held], match_at: Size?) -> Bool {
  need_in(step) == wanted
    and if match_at is some(at) {
      at < held.size and copy_in(step) == held[at]
    } else {
      copy_in(step) is none
    }
}

// Like `tracks`, but a copy that was displaced isn't listed again.
spec fn tracks_left_overs(
  unused: Map<Text, List<Size>>,
  held: [Held],
  first: [Size?],
  matches: [Size?],
) -> Bool {
  (every label, candidates in unused {
    candidates.all_distinct(free => free) and every free in candidates {
      free < held.size
        and held[free].label == label
        and not first.has(free)
        and not matches.has(free)
    }
  })
    and every at in 0..held.size {
      is_free(unused, held[at].label, at) or first.has(at) or matches.has(at)
    }
}

spec fn could_displace(existing: Held, wanted: Wanted) -> Bool {
  existing.is_marked and rank(existing, wanted) <= marked_on_this_stand
}

// Among the first `count` items, a clean copy has given way just where a marked one was left over.
spec fn has_displaced(
  needs: [Wanted],
  held: [Held],
  first: [Size?],
  matches: [Size?],
  count: Int,
) -> Bool {
  opaque
  first.size == needs.size
    and matches.size == needs.size
    and (every i in 0..needs.size {
      matches[i] == first[i]
        or (i < count
          and first[i] is some(clean)
          and clean < held.size
          and not held[clean].is_marked
          and matches[i] is some(at)
          and at < held.size
          and could_displace(held[at], needs[i])
          and not first.has(at))
    })
    and every i in 0..min(count, needs.size) {
      every at in 0..held.size {
        if matches[i] is some(used)
            and used < held.size
            and not held[used].is_marked
            and could_displace(held[at], needs[i]) {
          first.has(at) or matches.has(at)
        }
      }
    }
}

// What `steps` has worked out: the first matches, those after displacing, and the plan.
spec data Work {
  needs: List<Wanted>,
  held: List<Held>,
  first: List<Size?>,
  matches: List<Size?>,
  planned: List<Step>,
  leaving: Size,
}

// The first `leaving` steps take away the unmatched copies, and the rest follow the matches.
spec fn Work.is_done(self) -> Bool {
  opaque
  is_matching(@needs, @held, @first)
    and is_all_settled(@needs, @held, @first)
    and is_matching(@needs, @held, @matches)
    and has_displaced(@needs, @held, @first, @matches, @needs.size)
    and @planned.size == @leaving + @needs.size
    and (every step in @planned { has_reason(step) and not loses_markings(step) })
    and (every i in 0..@leaving { is_leaving(@planned[i], @held, @matches, @held.size) })
    and (every at in 0..@held.size {
      @matches.has(at) or any i in 0..@leaving { copy_in(@planned[i]) == @held[at] }
    })
    and every i in 0..@needs.size {
      is_matched(@planned[@leaving + i], @needs[i], @held, @matches[i])
    }
}

proof fn steps_follow_matches(work: Work) {
  require work.is_done()
  claim every b in 0..work.planned.size {
    if need_in(work.planned[b]) is not none {
      b >= work.leaving
        and is_matched(
          work.planned[b],
          work.needs[b - work.leaving],
          work.held,
          work.matches[b - work.leaving],
        )
    }
  }
}

proof fn first_match_is_settled(work: Work, index: Int, at: Int) {
  require work.is_done(), 0 <= index < work.needs.size, 0 <= at < work.held.size
  claim if rank(work.held[at], work.needs[index]) < unusable {
    is_settled(work.needs, work.held, work.first, index, at)
  }
}

proof fn unmatched_copy_is_left_over(work: Work, at: Int) {
  require work.is_done(), 0 <= at < work.held.size, not work.first.has(at)
  claim is_left_over(work.held[at], work.planned)

  steps_follow_matches(work)
  prove every i in 0..work.needs.size {
    rank_of(work.planned[work.leaving + i])
      <= max(rank(work.held[at], work.needs[i]), marked_on_this_stand)
  } by {
    prove is_matched(work.planned[work.leaving + i], work.needs[i], work.held, work.matches[i])
    prove if rank(work.held[at], work.needs[i]) < unusable {
      is_settled(work.needs, work.held, work.first, i, at)
    }
  }
}

// A displaced copy was in its place, or else the marked one would have been matched first.
proof fn displaced_copy_is_removed(work: Work, index: Int) {
  require work.is_done(), 0 <= index < work.needs.size, work.matches[index] != work.first[index]
  claim work.first[index] is some(clean)
    and rank(work.held[clean], work.needs[index]) == at_its_place
    and any step in work.planned { step is :remove(gone) and gone == work.held[clean] }
}

proof fn pair_is_no_better(work: Work, index: Int, at: Int) {
  require work.is_done(), 0 <= index < work.needs.size, 0 <= at < work.held.size
  claim if rank(work.held[at], work.needs[index]) < unusable {
    is_settled(work.needs, work.held, work.matches, index, at)
      or displaces(work.planned[work.leaving + index], work.planned)
  }

  prove is_matched(
    work.planned[work.leaving + index],
    work.needs[index],
    work.held,
    work.matches[index],
  )

  if rank(work.held[at], work.needs[index]) < unusable {
    first_match_is_settled(work, index, at)
    if work.matches[index] != work.first[index] {
      displaced_copy_is_removed(work, index)
    } else if work.first.find_where(used => used == at) is some(other)
        and work.matches[other] != work.first[other]
        and work.matches[other] is some(marked) {
      displaced_copy_is_removed(work, other)
      prove could_displace(work.held[marked], work.needs[index])
      unmatched_copy_is_left_over(work, marked)
      prove rank_of(work.planned[work.leaving + index]) <= marked_on_this_stand
    }
  }
}

proof fn pairing_is_best(work: Work) {
  require work.is_done()
  claim is_best_pairing(work.planned)

  prove every index in 0..work.needs.size {
    every at in 0..work.held.size {
      if rank(work.held[at], work.needs[index]) < unusable {
        is_settled(work.needs, work.held, work.matches, index, at)
          or displaces(work.planned[work.leaving + index], work.planned)
      }
    }
  } by {
    pair_is_no_better(work, index, at)
  }

  steps_follow_matches(work)
}

proof fn markings_stay(work: Work) {
  require work.is_done()
  claim sets_aside_only_spares(work.planned)

  prove every at in 0..work.held.size {
    if work.held[at].is_marked and work.first.has(at) { work.matches.has(at) }
  }
}

// Displacing frees no marked copy, and moves none to follow a player.
proof fn displacing_passes_over_none(work: Work) {
  require work.is_done(), passes_over_none(work.needs, work.held, work.first)
  claim passes_over_none(work.needs, work.held, work.matches)

  prove every at in 0..work.held.size {
    if work.held[at].is_marked and work.first.has(at) { work.matches.has(at) }
  }
}

proof fn spare_is_no_later(work: Work, a: Int, b: Int) {
  require work.is_done(), passes_over_none(work.needs, work.held, work.matches)
  require 0 <= a < work.planned.size, 0 <= b < work.planned.size
  claim not passes_over(work.planned[a], work.planned[b])

  if need_in(work.planned[a]) is none and need_in(work.planned[b]) is not none {
    prove a < work.leaving and b >= work.leaving
    index = b - work.leaving
    prove is_leaving(work.planned[a], work.held, work.matches, work.held.size)
    prove is_matched(work.planned[b], work.needs[index], work.held, work.matches[index])
  }
}

proof fn latest_markings_follow(work: Work) {
  require work.is_done(), passes_over_none(work.needs, work.held, work.first)
  claim follows_with_latest(work.planned)

  displacing_passes_over_none(work)
  prove every a in 0..work.planned.size {
    every b in 0..work.planned.size { not passes_over(work.planned[a], work.planned[b]) }
  } by {
    spare_is_no_later(work, a, b)
  }
}

proof fn place_is_kept(work: Work, existing: Held, wanted: Wanted) {
  require work.is_done(), work.held.has(existing), work.needs.has(wanted)
  require is_alone_in_place(existing, wanted, work.needs, work.held)
  claim keeps_place(existing, wanted, work.planned)

  if work.needs.find(wanted) is some(own) and work.held.find(existing) is some(at) {
    // This item's first match or this copy's has the best rank, and whichever it is pairs the two.
    prove is_settled(work.needs, work.held, work.first, own, at)
    is_own = work.first[own] is some(used) and work.held[used] == existing
    index = if is_own { own } else { work.first.find_where(used => used == at) else own }
    prove work.needs[index] == wanted
      and work.first[index] is some(used)
      and work.held[used] == existing

    step = work.planned[work.leaving + index]
    prove is_matched(step, wanted, work.held, work.matches[index]) and has_reason(step)
    if work.matches[index] != work.first[index] and work.matches[index] is some(marked) {
      unmatched_copy_is_left_over(work, marked)
      prove rank_of(step) == marked_on_this_stand
        and step is :move(other, _)
        and other == work.held[marked]
    } else {
      prove step is :keep(kept, _) | :replace(kept, _) and kept == existing
    }
  }
}
