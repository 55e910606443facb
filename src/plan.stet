// Compares what the stands need with what they hold, and plans the fewest changes.
import unicode { name_key }
import ./contents { Item }

part specs/plan, proofs/plan

// A hash of a file's bytes.
pub type Fingerprint = Text

// `fingerprint` is that of a fresh copy: the bowings' if any are due, or else the library's file's.
pub data Wanted { item: Item, fingerprint: Fingerprint, bowed: Bowed? = none }

// What a plan has to know of the bowings that are due.
pub data Bowed {
  made_on: Fingerprint,
  is_outdated: Bool,    // The library's file is no longer that one.
  is_for_leader: Bool,  // They were taken from one of this copy's readers.
}

pub fn Wanted.has_bowings(self) -> Bool { @bowed is not none }

// What's known of a copy's past. The record saves it.
pub data History {
  players: List<Text>,              // Who last read from it.
  original: Fingerprint?,           // The library's file that it goes back to, if that's known.
  bowings: List<Fingerprint> = [],  // Those that it began as, or that were taken from it.
}

pub fn History.unknown() -> History { History { players: [], original: none } }

// A file that's in a stand's folder now, or set aside there.
pub data Held {
  stand: Text,
  is_aside: Bool = false,
  name: Text,
  label: Text,
  fingerprint: Fingerprint,
  is_marked: Bool,
  is_empty: Bool = false,
  history: History = History.unknown(),
  left_at: Int = 0,  // If it's set aside, when it was last in the folder.
}

pub type Step =
  | keep(Held, Wanted)
  | move(Held, Wanted)
  | replace(Held, Wanted)
  | add(Wanted)
  | set_aside(Held)
  | leave_aside(Held)
  | remove(Held)

fn Held.is_in_place(self, wanted: Wanted) -> Bool {
  not @is_aside and @stand == wanted.item.stand and @name == wanted.item.file_name()
}

pub fn Wanted.is_read_by(self, players: [Text]) -> Bool {
  @item.readers.any(reader => players.any(last => name_key(last) == name_key(reader.player)))
}

// Why a copy that's held would be used for an item, best first.
type Match = in_place | marked_on_stand | clean_on_stand | marked_by_player | marked_aside

fn Held.fits(self, wanted: Wanted, kind: Match) -> Bool {
  claim if result { rank(self, wanted) <= rank_for(kind) }
  claim if rank(self, wanted) == rank_for(kind) { result }

  is_here = @stand == wanted.item.stand
  @label == wanted.item.label() and not @is_empty and match kind {
    :in_place => @is_in_place(wanted)
    :marked_on_stand => is_here and not @is_aside and @is_marked
    :clean_on_stand => is_here and not @is_aside and @fingerprint == wanted.fingerprint
    :marked_by_player => @is_marked and wanted.is_read_by(@history.players)
    :marked_aside => is_here and @is_marked
  }
}

// The positions in `held` of the copies that no item uses, by label.
fn unmatched(held: [Held], matches: [Size?]) -> Map<Text, List<Size>> {
  claim if is_one_to_one(matches) { tracks(result, held, matches) }

  used = Set.of(matches.filter_map(at => at))
  var unused = Map<Text, List<Size>>()
  for at, existing in held {
    invariant every label, candidates in unused {
      candidates.all_distinct(free => free) and every free in candidates {
        free < at and held[free].label == label and not matches.has(free)
      }
    }

    invariant every done in 0..at { is_free(unused, held[done].label, done) or matches.has(done) }

    if not used.has(at) { unused.get_or_insert(existing.label, []).push(at) }
  }

  unused
}

// The position in `candidates` of the copy to use. Of those that could follow a player, it's the
// one that was in a folder last, and then the stand's own. Any other tie goes to the first.
fn choose(candidates: [Size], held: [Held], wanted: Wanted, kind: Match) -> Int? {
  proved require every at in candidates { at < held.size }
  claim (result is none) == every at in candidates { not held[at].fits(wanted, kind) }
  claim if result is some(found) {
    0 <= found < candidates.size and held[candidates[found]].fits(wanted, kind)
  }

  claim if result is some(found) and kind == :marked_by_player {
    every at in candidates {
      not is_passed_over(held[at], held[candidates[found]], wanted)
    }
  }

  first = try candidates.find_where(at => held[at].fits(wanted, kind))
  if kind != :marked_by_player { return first }

  candidates.find_max_by(at => {
    existing = held[at]
    is_own = existing.stand == wanted.item.stand
    (existing.fits(wanted, kind), not existing.is_aside, existing.left_at, is_own)
  })
}

// For each item, the position in `held` of the copy to use. No copy is used twice.
fn match_copies(needs: [Wanted], held: [Held]) -> List<Size?> {
  claim is_matching(needs, held, result)
  claim is_all_settled(needs, held, result)
  claim passes_over_none(needs, held, result)

  var matches: List<Size?> = List.filled(needs.size, none), unused = unmatched(held, matches)
  for round, kind in Match.all {
    invariant matches.size == needs.size
    invariant tracks(unused, held, matches)
    invariant passes_over_none(needs, held, matches)
    invariant every i in 0..needs.size {
      if matches[i] is some(at) { at < held.size and rank(held[at], needs[i]) < round }
    }

    invariant every i in 0..needs.size {
      every at in 0..held.size {
        if rank(held[at], needs[i]) < round { is_settled(needs, held, matches, i, at) }
      }
    }

    for index, wanted in needs {
      invariant matches.size == needs.size
      invariant tracks(unused, held, matches)
      invariant passes_over_none(needs, held, matches)
      invariant every i in 0..needs.size {
        if matches[i] is some(at) { at < held.size and rank(held[at], needs[i]) <= round }
      }

      invariant every i in 0..needs.size {
        every at in 0..held.size {
          if rank(held[at], needs[i]) < round + Int(i < index) {
            is_settled(needs, held, matches, i, at)
          }
        }
      }

      if matches[index] is not none { continue }
      edit candidates = unused.get(wanted.item.label()) else continue
      found = choose(candidates, held, wanted, kind) else continue
      matches[index] = candidates.remove(found)
    }
  }

  matches
}

// A marked copy that's left over in a folder takes the place of the earliest clean copy of its file
// there. This comes last, since a copy that can follow its player isn't left over.
fn displace_clean(needs: [Wanted], held: [Held], first: [Size?]) -> List<Size?> {
  proved require is_matching(needs, held, first)
  claim is_matching(needs, held, result)
  claim has_displaced(needs, held, first, result, needs.size)

  var matches = copy first, unused = unmatched(held, first)
  for index, wanted in needs {
    invariant is_matching(needs, held, matches)
    invariant tracks_left_overs(unused, held, first, matches)
    invariant has_displaced(needs, held, first, matches, index)

    clean = first[index] else continue
    if held[clean].is_marked { continue }
    edit candidates = unused.get(wanted.item.label()) else continue
    found = candidates.find_where(at => held[at].fits(wanted, :marked_on_stand)) else continue
    matches[index] = candidates.remove(found)
  }

  matches
}

fn step_for(wanted: Wanted, existing: Held) -> Step {
  if not existing.is_marked and existing.fingerprint != wanted.fingerprint {
    :replace(existing, wanted)
  } else if existing.is_in_place(wanted) {
    :keep(existing, wanted)
  } else {
    :move(existing, wanted)
  }
}

// The copies that leave come first, and then there's a step for each item, in order.
pub fn steps(needs: [Wanted], held: [Held]) -> List<Step> {
  claim every step in result { not loses_markings(step) }
  claim every wanted in needs {
    any step in result { provides(step, wanted) }
  }

  claim every step in result {
    has_reason(step) and if need_in(step) is some(wanted) { provides(step, wanted) }
  }

  claim result.filter_map(step => need_in(step)) == needs
  claim deals_with(result, held)
  claim if held.all_distinct(existing => existing) { uses_no_copy_twice(result) }
  claim is_best_pairing(result)

  // A copy that's already right isn't touched, except to keep markings on the stand.
  claim every existing in held {
    every wanted in needs {
      if is_alone_in_place(existing, wanted, needs, held) { keeps_place(existing, wanted, result) }
    }
  }

  // No markings leave a folder that ends up with a clean copy of the same file.
  claim sets_aside_only_spares(result)

  // No player is handed markings while later ones of hers are set aside, or left there.
  claim follows_with_latest(result)

  // No copy is taken away while a fresh one is added where it could have gone.
  claim every step in result {
    if need_in(step) is none and copy_in(step) is some(existing) {
      every other in result {
        if other is :add(wanted) { not can_move(existing, wanted) }
      }
    }
  }

  first = match_copies(needs, held)
  matches = displace_clean(needs, held, first)
  used = Set.of(matches.filter_map(at => at))
  prove every at in 0..held.size { used.has(at) == matches.has(at) }
  var planned = List<Step>()
  for at, existing in held {
    invariant every step in planned {
      is_leaving(step, held, matches, at) and has_reason(step) and not loses_markings(step)
    }

    invariant every done in 0..at {
      matches.has(done) or any step in planned { copy_in(step) == held[done] }
    }

    invariant if held.all_distinct(one => one) { uses_no_copy_twice(planned) }

    if used.has(at) { continue }
    if not existing.is_marked {
      planned.push(:remove(existing))
    } else if existing.is_aside {
      planned.push(:leave_aside(existing))
    } else {
      planned.push(:set_aside(existing))
    }
  }

  spec leaving = planned
  for index, wanted in needs {
    invariant planned.size == leaving.size + index and planned[..leaving.size] == leaving
    invariant every done in 0..index {
      is_matched(planned[leaving.size + done], needs[done], held, matches[done])
    }

    planned.push(if matches[index] is some(at) { step_for(wanted, held[at]) } else { :add(wanted) })
  }

  prove every step in planned { has_reason(step) and not loses_markings(step) }
  spec work = Work { needs, held, first, matches, planned, leaving: leaving.size }
  prove work.is_done()
  proof pairing_is_best(work)
  proof markings_stay(work)
  proof latest_markings_follow(work)
  prove every step in planned {
    if need_in(step) is some(target) { needs.has(target) }
  }

  prove deals_with(planned, held)
  prove every wanted in needs {
    any step in planned { need_in(step) == wanted }
  }

  prove every existing in held {
    every wanted in needs {
      if is_alone_in_place(existing, wanted, needs, held) { keeps_place(existing, wanted, planned) }
    }
  } by {
    place_is_kept(work, existing, wanted)
  }

  planned
}
