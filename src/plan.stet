// Compares what the stands need with what they hold, and plans the fewest changes.
import unicode { name_key }
import ./contents { Item }

part proofs/plan

// A hash of a file's bytes.
pub type Fingerprint = Text

// `fingerprint` is that of a fresh copy: the bowings' if any are due, or else the library's file's.
pub data Wanted { item: Item, fingerprint: Fingerprint, bowed: Bowed? = none }

// What a plan has to know of the bowings that are due.
pub data Bowed {
  made_on: Fingerprint,
  is_outdated: Bool,    // The library's file is no longer that one.
  is_for_leader: Bool,  // They were taken from one of this copy's readers.
}

pub fn Wanted.has_bowings(self) -> Bool { @bowed is not none }

// A file that's in a stand's folder now, or set aside there.
pub data Held {
  stand: Text,
  is_aside: Bool = false,
  name: Text,
  label: Text,
  fingerprint: Fingerprint,
  is_marked: Bool,
  is_empty: Bool = false,
  players: List<Text> = [],         // Who last read from it.
  original: Fingerprint? = none,    // The library's file that it goes back to, if that's known.
  bowings: List<Fingerprint> = [],  // Those that it began as, or that were taken from it.
  left_at: Int = 0,                 // If it's set aside, when it was last in the folder.
}

pub type Step =
  | keep(Held, Wanted)
  | move(Held, Wanted)
  | replace(Held, Wanted)
  | add(Wanted)
  | set_aside(Held)
  | leave_aside(Held)
  | remove(Held)

fn Held.is_in_place(self, wanted: Wanted) -> Bool {
  not @is_aside and @stand == wanted.item.stand and @name == wanted.item.file_name()
}

pub fn Wanted.is_read_by(self, players: [Text]) -> Bool {
  @item.readers.any(reader => players.any(last => name_key(last) == name_key(reader.player)))
}

// Why a copy that's held would be used for an item, best first.
type Match = in_place | marked_on_stand | clean_on_stand | marked_by_player | marked_aside

fn Held.fits(self, wanted: Wanted, kind: Match) -> Bool {
  claim if result { rank(self, wanted) <= Int(kind) }
  claim if rank(self, wanted) == Int(kind) { result }

  is_here = @stand == wanted.item.stand
  @label == wanted.item.label() and not @is_empty and match kind {
    :in_place => @is_in_place(wanted)
    :marked_on_stand => is_here and not @is_aside and @is_marked
    :clean_on_stand => is_here and not @is_aside and @fingerprint == wanted.fingerprint
    :marked_by_player => @is_marked and wanted.is_read_by(@players)
    :marked_aside => is_here and @is_marked
  }
}

// How well a copy suits an item, for the claims. Lower is better.
spec fn rank(existing: Held, wanted: Wanted) -> Int {
  if existing.label != wanted.item.label() or existing.is_empty { return unusable }
  if is_at_place(existing, wanted) { return 0 }
  is_here = existing.stand == wanted.item.stand
  if is_here and not existing.is_aside and existing.is_marked { return 1 }
  if is_here and not existing.is_aside and existing.fingerprint == wanted.fingerprint { return 2 }
  if existing.is_marked and was_read_by_its_player(existing, wanted) { return 3 }
  if is_here and existing.is_marked { 4 } else { unusable }
}

const unusable = 5

spec fn is_at_place(existing: Held, wanted: Wanted) -> Bool {
  not existing.is_aside
    and existing.stand == wanted.item.stand
    and existing.name == wanted.item.file_name()
}

spec fn was_read_by_its_player(existing: Held, wanted: Wanted) -> Bool {
  any reader in wanted.item.readers {
    any last in existing.players { name_key(last) == name_key(reader.player) }
  }
}

// The copy was in a folder more recently than its rival, or just as recently and on this stand.
spec fn has_first_call(existing: Held, rival: Held, wanted: Wanted) -> Bool {
  if existing.is_aside != rival.is_aside { return rival.is_aside }
  if existing.left_at != rival.left_at { return existing.left_at > rival.left_at }
  existing.stand == wanted.item.stand and rival.stand != wanted.item.stand
}

// Both copies could follow a player to this item, and the wrong one does.
spec fn is_passed_over(existing: Held, chosen: Held, wanted: Wanted) -> Bool {
  rank(existing, wanted) == 3
    and rank(chosen, wanted) == 3
    and has_first_call(existing, chosen, wanted)
}

// If this item and this copy aren't put together, one of them has a match that's as good.
spec fn is_settled(needs: [Wanted], held: [Held], matches: [Size?], index: Int, at: Int) -> Bool {
  any other in 0..min(needs.size, matches.size) {
    matches[other] is some(used)
      and (other == index or used == at)
      and used < held.size
      and 0 <= index < needs.size
      and 0 <= at < held.size
      and rank(held[used], needs[other]) <= rank(held[at], needs[index])
  }
}

spec fn is_all_settled(needs: [Wanted], held: [Held], matches: [Size?]) -> Bool {
  opaque
  every index in 0..needs.size {
    every at in 0..held.size {
      if rank(held[at], needs[index]) < unusable { is_settled(needs, held, matches, index, at) }
    }
  }
}

// Each item has a copy of its own that it can use, or none.
spec fn is_matching(needs: [Wanted], held: [Held], matches: [Size?]) -> Bool {
  matches.size == needs.size and is_one_to_one(matches) and every index in 0..needs.size {
    if matches[index] is some(at) { at < held.size and rank(held[at], needs[index]) < unusable }
  }
}

// The positions in `held` of the copies that no item uses, by label.
fn unmatched(held: [Held], matches: [Size?]) -> Map<Text, List<Size>> {
  claim if is_one_to_one(matches) { tracks(result, held, matches) }

  used = Set.of(matches.filter_map(at => at))
  var unused = Map<Text, List<Size>>()
  for at, existing in held {
    invariant every label, candidates in unused {
      candidates.all_distinct(free => free) and every free in candidates {
        free < at and held[free].label == label and not matches.has(free)
      }
    }

    invariant every done in 0..at { is_free(unused, held[done].label, done) or matches.has(done) }

    if not used.has(at) { unused.get_or_insert(existing.label, []).push(at) }
  }

  unused
}

// The position in `candidates` of the copy to use. Of those that could follow a player, it's the
// one that was in a folder last, and then the stand's own. Any other tie goes to the first.
fn choose(candidates: [Size], held: [Held], wanted: Wanted, kind: Match) -> Int? {
  proved require every at in candidates { at < held.size }
  claim (result is none) == every at in candidates { not held[at].fits(wanted, kind) }
  claim if result is some(found) {
    0 <= found < candidates.size and held[candidates[found]].fits(wanted, kind)
  }

  claim if result is some(found) and kind == :marked_by_player {
    every at in candidates {
      not is_passed_over(held[at], held[candidates[found]], wanted)
    }
  }

  first = try candidates.find_where(at => held[at].fits(wanted, kind))
  if kind != :marked_by_player { return first }

  candidates.find_max_by(at => {
    existing = held[at]
    is_own = existing.stand == wanted.item.stand
    (existing.fits(wanted, kind), not existing.is_aside, existing.left_at, is_own)
  })
}

// For each item, the position in `held` of the copy to use. No copy is used twice.
fn match_copies(needs: [Wanted], held: [Held]) -> List<Size?> {
  claim is_matching(needs, held, result)
  claim is_all_settled(needs, held, result)
  claim passes_over_none(needs, held, result)

  var matches: List<Size?> = List.filled(needs.size, none), unused = unmatched(held, matches)
  for round, kind in Match.all {
    invariant matches.size == needs.size
    invariant tracks(unused, held, matches)
    invariant passes_over_none(needs, held, matches)
    invariant every i in 0..needs.size {
      if matches[i] is some(at) { at < held.size and rank(held[at], needs[i]) < round }
    }

    invariant every i in 0..needs.size {
      every at in 0..held.size {
        if rank(held[at], needs[i]) < round { is_settled(needs, held, matches, i, at) }
      }
    }

    for index, wanted in needs {
      invariant matches.size == needs.size
      invariant tracks(unused, held, matches)
      invariant passes_over_none(needs, held, matches)
      invariant every i in 0..needs.size {
        if matches[i] is some(at) { at < held.size and rank(held[at], needs[i]) <= round }
      }

      invariant every i in 0..needs.size {
        every at in 0..held.size {
          if rank(held[at], needs[i]) < round + Int(i < index) {
            is_settled(needs, held, matches, i, at)
          }
        }
      }

      if matches[index] is not none { continue }
      edit candidates = unused.get(wanted.item.label()) else continue
      found = choose(candidates, held, wanted, kind) else continue
      matches[index] = candidates.remove(found)
    }
  }

  matches
}

// A marked copy that's left over in a folder takes the place of the earliest clean copy of its file
// there. This comes last, since a copy that can follow its player isn't left over.
fn displace_clean(needs: [Wanted], held: [Held], first: [Size?]) -> List<Size?> {
  proved require is_matching(needs, held, first)
  claim is_matching(needs, held, result)
  claim has_displaced(needs, held, first, result, needs.size)

  var matches = copy first, unused = unmatched(held, first)
  for index, wanted in needs {
    invariant is_matching(needs, held, matches)
    invariant tracks_left_overs(unused, held, first, matches)
    invariant has_displaced(needs, held, first, matches, index)

    clean = first[index] else continue
    if held[clean].is_marked { continue }
    edit candidates = unused.get(wanted.item.label()) else continue
    found = candidates.find_where(at => held[at].fits(wanted, :marked_on_stand)) else continue
    matches[index] = candidates.remove(found)
  }

  matches
}

fn step_for(wanted: Wanted, existing: Held) -> Step {
  if not existing.is_marked and existing.fingerprint != wanted.fingerprint {
    :replace(existing, wanted)
  } else if existing.is_in_place(wanted) {
    :keep(existing, wanted)
  } else {
    :move(existing, wanted)
  }
}

spec fn loses_markings(step: Step) -> Bool {
  step is :remove(existing) | :replace(existing, _) and existing.is_marked
}

// The step leaves the stand with a fresh copy, or with a marked or current copy of the same file.
// An empty one has no music in it, so it doesn't count.
spec fn provides(step: Step, wanted: Wanted) -> Bool {
  match step {
    :add(target) | :replace(_, target) => target == wanted
    :keep(existing, target) | :move(existing, target) => target == wanted
      and existing.label == wanted.item.label()
      and not existing.is_empty
      and (existing.is_marked or existing.fingerprint == wanted.fingerprint)
    :set_aside(_) | :leave_aside(_) | :remove(_) => false
  }
}

pub spec fn copy_in(step: Step) -> Held? {
  match step {
    :keep(existing, _) | :move(existing, _) | :replace(existing, _) => existing
    :set_aside(existing) | :leave_aside(existing) | :remove(existing) => existing
    :add(_) => none
  }
}

pub spec fn need_in(step: Step) -> Wanted? {
  match step {
    :keep(_, wanted) | :move(_, wanted) | :replace(_, wanted) | :add(wanted) => wanted
    :set_aside(_) | :leave_aside(_) | :remove(_) => none
  }
}

// Each kind of step is only taken for its own reason.
spec fn has_reason(step: Step) -> Bool {
  match step {
    :keep(existing, wanted) => is_at_place(existing, wanted)
    :move(existing, wanted) => not is_at_place(existing, wanted) and can_move(existing, wanted)
    :replace(existing, wanted) =>
      is_at_place(existing, wanted) and existing.fingerprint != wanted.fingerprint
    :set_aside(existing) => existing.is_marked and not existing.is_aside
    :leave_aside(existing) => existing.is_marked and existing.is_aside
    :add(_) | :remove(_) => true
  }
}

// A clean copy is only renamed. A marked one may also come back, or follow its player.
spec fn can_move(existing: Held, wanted: Wanted) -> Bool {
  is_here = existing.stand == wanted.item.stand
  existing.label == wanted.item.label()
    and not existing.is_empty
    and if existing.is_marked {
      is_here or was_read_by_its_player(existing, wanted)
    } else {
      is_here and not existing.is_aside and existing.fingerprint == wanted.fingerprint
    }
}

spec fn rank_of(step: Step) -> Int {
  if copy_in(step) is some(existing) and need_in(step) is some(wanted) {
    rank(existing, wanted)
  } else {
    unusable
  }
}

// Each copy is dealt with by one step, and no step is about any other file.
pub spec fn deals_with(planned: [Step], held: [Held]) -> Bool {
  (every existing in held {
    any step in planned { copy_in(step) == existing }
  })
    and every step in planned {
      if copy_in(step) is some(existing) { held.has(existing) }
    }
}

spec fn uses_no_copy_twice(planned: [Step]) -> Bool {
  every i in 0..planned.size {
    every j in 0..i {
      copy_in(planned[i]) is none or copy_in(planned[i]) != copy_in(planned[j])
    }
  }
}

// The step puts a marked copy from the same folder in the place of a clean one that's removed.
spec fn displaces(step: Step, planned: [Step]) -> Bool {
  need_in(step) is some(wanted)
    and rank_of(step) == 1
    and any other in planned { other is :remove(clean) and rank(clean, wanted) == 0 }
}

// No other pairing of a copy and an item would be better for both, unless markings displace a copy.
spec fn is_best_pairing(planned: [Step]) -> Bool {
  every a in planned {
    every b in planned {
      if copy_in(a) is some(existing) and need_in(b) is some(wanted) {
        min(rank_of(a), rank_of(b)) <= rank(existing, wanted) or displaces(b, planned)
      }
    }
  }
}

// If a copy with music in it is set aside, its stand ends up with only marked copies of that file.
spec fn sets_aside_only_spares(planned: [Step]) -> Bool {
  every a in planned {
    every b in planned {
      if a is :set_aside(existing) and need_in(b) is some(wanted) and can_stay(existing, wanted) {
        b is :keep(other, _) | :move(other, _) and other.is_marked
      }
    }
  }
}

// One step leaves a copy aside that had first call on the place which the other gives to a rival.
spec fn passes_over(one: Step, other: Step) -> Bool {
  one is :set_aside(existing) | :leave_aside(existing)
    and other is :move(chosen, wanted)
    and is_passed_over(existing, chosen, wanted)
}

spec fn follows_with_latest(planned: [Step]) -> Bool {
  every a in planned {
    every b in planned { not passes_over(a, b) }
  }
}

spec fn can_stay(existing: Held, wanted: Wanted) -> Bool {
  existing.stand == wanted.item.stand
    and existing.label == wanted.item.label()
    and not existing.is_empty
}

// The copy is in the item's place, and nothing else has or needs that place.
spec fn is_alone_in_place(existing: Held, wanted: Wanted, needs: [Wanted], held: [Held]) -> Bool {
  is_at_place(existing, wanted)
    and existing.label == wanted.item.label()
    and not existing.is_empty
    and (every other in held { other == existing or not is_at_place(other, wanted) })
    and every other in needs { other == wanted or not is_at_place(existing, other) }
}

// Each item that could use this copy has a marked one from its own folder, or one that's as good.
spec fn is_left_over(existing: Held, planned: [Step]) -> Bool {
  every step in planned {
    if need_in(step) is some(wanted) { rank_of(step) <= max(rank(existing, wanted), 1) }
  }
}

// The copy is kept, or replaced if it's outdated. A clean one may give way to left-over markings.
spec fn keeps_place(existing: Held, wanted: Wanted, planned: [Step]) -> Bool {
  any step in planned {
    need_in(step) == wanted and match step {
      :keep(own, _) | :replace(own, _) => own == existing
      :move(other, _) =>
        not existing.is_marked and rank_of(step) == 1 and is_left_over(other, planned)
      else => false
    }
  }
}

// The copies that leave come first, and then there's a step for each item, in order.
pub fn steps(needs: [Wanted], held: [Held]) -> List<Step> {
  claim every step in result { not loses_markings(step) }
  claim every wanted in needs {
    any step in result { provides(step, wanted) }
  }

  claim every step in result {
    has_reason(step) and if need_in(step) is some(wanted) { provides(step, wanted) }
  }

  claim result.filter_map(step => need_in(step)) == needs
  claim deals_with(result, held)
  claim if held.all_distinct(existing => existing) { uses_no_copy_twice(result) }
  claim is_best_pairing(result)

  // A copy that's already right isn't touched, except to keep markings on the stand.
  claim every existing in held {
    every wanted in needs {
      if is_alone_in_place(existing, wanted, needs, held) { keeps_place(existing, wanted, result) }
    }
  }

  // No markings leave a folder that ends up with a clean copy of the same file.
  claim sets_aside_only_spares(result)

  // No player is handed markings while later ones of hers are set aside, or left there.
  claim follows_with_latest(result)

  // No copy is taken away while a fresh one is added where it could have gone.
  claim every step in result {
    if need_in(step) is none and copy_in(step) is some(existing) {
      every other in result {
        if other is :add(wanted) { not can_move(existing, wanted) }
      }
    }
  }

  first = match_copies(needs, held)
  matches = displace_clean(needs, held, first)
  used = Set.of(matches.filter_map(at => at))
  prove every at in 0..held.size { used.has(at) == matches.has(at) }
  var planned = List<Step>()
  for at, existing in held {
    invariant every step in planned {
      is_leaving(step, held, matches, at) and has_reason(step) and not loses_markings(step)
    }

    invariant every done in 0..at {
      matches.has(done) or any step in planned { copy_in(step) == held[done] }
    }

    invariant if held.all_distinct(one => one) { uses_no_copy_twice(planned) }

    if used.has(at) { continue }
    if not existing.is_marked {
      planned.push(:remove(existing))
    } else if existing.is_aside {
      planned.push(:leave_aside(existing))
    } else {
      planned.push(:set_aside(existing))
    }
  }

  spec leaving = planned
  for index, wanted in needs {
    invariant planned.size == leaving.size + index and planned[..leaving.size] == leaving
    invariant every done in 0..index {
      is_matched(planned[leaving.size + done], needs[done], held, matches[done])
    }

    planned.push(if matches[index] is some(at) { step_for(wanted, held[at]) } else { :add(wanted) })
  }

  prove every step in planned { has_reason(step) and not loses_markings(step) }
  spec work = Work { needs, held, first, matches, planned, leaving: leaving.size }
  prove work.is_done()
  proof pairing_is_best(work)
  proof markings_stay(work)
  proof latest_markings_follow(work)
  prove every step in planned {
    if need_in(step) is some(target) { needs.has(target) }
  }

  prove deals_with(planned, held)
  prove every wanted in needs {
    any step in planned { need_in(step) == wanted }
  }

  prove every existing in held {
    every wanted in needs {
      if is_alone_in_place(existing, wanted, needs, held) { keeps_place(existing, wanted, planned) }
    }
  } by {
    place_is_kept(work, existing, wanted)
  }

  planned
}
