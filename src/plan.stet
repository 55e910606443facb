// Compares what the stands need with what they hold, and plans the fewest changes.
import unicode { name_key }
import ./contents { Item }

// A hash of a file's bytes.
pub type Fingerprint = Text

pub data Wanted { item: Item, fingerprint: Fingerprint }

// A file that's in a stand's folder now, or set aside there.
pub data Held {
  stand: Text,
  is_aside: Bool = false,
  name: Text,
  label: Text,
  fingerprint: Fingerprint,
  is_marked: Bool,
  players: List<Text> = [],       // Who last read from it.
  original: Fingerprint? = none,  // What it was when it was handed out, if that's known.
}

pub type Step =
  | keep(Held, Wanted)
  | move(Held, Wanted)
  | replace(Held, Wanted)
  | add(Wanted)
  | set_aside(Held)
  | leave_aside(Held)
  | remove(Held)

fn Held.is_in_place(self, wanted: Wanted) -> Bool {
  not @is_aside and @stand == wanted.item.stand and @name == wanted.item.file_name()
}

fn Held.shares_player(self, wanted: Wanted) -> Bool {
  wanted.item.readers.any(reader => @players.any(last => name_key(last) == name_key(reader.player)))
}

// Why a copy that's held would be used for an item, best first.
type Match = in_place | marked_on_stand | clean_on_stand | marked_by_player | marked_aside

fn Held.fits(self, wanted: Wanted, kind: Match) -> Bool {
  is_here = @stand == wanted.item.stand
  @label == wanted.item.label() and match kind {
    :in_place => @is_in_place(wanted)
    :marked_on_stand => is_here and not @is_aside and @is_marked
    :clean_on_stand => is_here and not @is_aside and @fingerprint == wanted.fingerprint
    :marked_by_player => @is_marked and @shares_player(wanted)
    :marked_aside => is_here and @is_marked
  }
}

// For each item, the position in `held` of the copy to use. No copy is used twice.
fn match_copies(needs: [Wanted], held: [Held]) -> List<Size?> {
  claim result.size == needs.size
  claim every index in 0..needs.size {
    if result[index] is some(at) {
      at < held.size and held[at].label == needs[index].item.label()
    }
  }

  var unused = Map<Text, List<Size>>()
  for at, existing in held { unused.get_or_insert(existing.label, []).push(at) }

  var matches: List<Size?> = List.filled(needs.size, none)
  for kind in Match.all {
    for index, wanted in needs {
      if matches[index] is not none { continue }
      edit candidates = unused.get(wanted.item.label()) else continue
      found = candidates.find_where(at => held[at].fits(wanted, kind)) else continue
      matches[index] = candidates.remove(found)
    }
  }

  matches
}

fn step_for(wanted: Wanted, existing: Held) -> Step {
  if not existing.is_marked and existing.fingerprint != wanted.fingerprint {
    :replace(existing, wanted)
  } else if existing.is_in_place(wanted) {
    :keep(existing, wanted)
  } else {
    :move(existing, wanted)
  }
}

spec fn loses_markings(step: Step) -> Bool {
  step is :remove(existing) | :replace(existing, _) and existing.is_marked
}

// The step leaves the stand with a fresh copy, or with a marked or current copy of the same file.
spec fn provides(step: Step, wanted: Wanted) -> Bool {
  match step {
    :add(target) | :replace(_, target) => target == wanted
    :keep(existing, target) | :move(existing, target) => target == wanted
      and existing.label == wanted.item.label()
      and (existing.is_marked or existing.fingerprint == wanted.fingerprint)
    :set_aside(_) | :leave_aside(_) | :remove(_) => false
  }
}

// The copies that leave come first, and then there's a step for each item, in order.
pub fn steps(needs: [Wanted], held: [Held]) -> List<Step> {
  claim every step in result { not loses_markings(step) }
  claim every wanted in needs {
    any step in result { provides(step, wanted) }
  }

  matches = match_copies(needs, held)
  used = Set.of(matches.filter_map(at => at))
  var planned = List<Step>()
  for at, existing in held {
    if used.has(at) { continue }
    if not existing.is_marked {
      planned.push(:remove(existing))
    } else if existing.is_aside {
      planned.push(:leave_aside(existing))
    } else {
      planned.push(:set_aside(existing))
    }
  }

  for index, wanted in needs {
    planned.push(if matches[index] is some(at) { step_for(wanted, held[at]) } else { :add(wanted) })
  }

  planned
}
