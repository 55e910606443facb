// Takes or drops the bowings of a leader's stand. No copy changes here.
//
// Bowings are saved under their own fingerprint, and only count once the record names them. So
// saving the record changes all the old ones for the new at once.
import io
import unicode { name_key }
import ./bowings { Bowings, Owner, Taken, owner }
import ./contents { Item, LibraryFile, Reader }
import ./folders { Obstacle, path_of }
import ./library
import ./own_files { bowings_path, record_path }
import ./plan { Fingerprint, Held }
import ./record { Record, fingerprint }

// The leader's files in concert order, and who reads each of them on her stand.
pub data Desk { stand: Text, files: Map<LibraryFile, List<Reader>> }

pub table Verdict | word: Str    | is_change: Bool {
  taken           | "taken"      | true
  unchanged       | "unchanged"  | false
  not_marked      | "not marked" | false
  dropped         | "dropped"    | true
  none_to_drop    | "none"       | false
}

pub data Verdicts { stand: Text, by_file: Map<LibraryFile, Verdict> }

pub data NotInConcert { message: Text }

// The command failed after it may have changed the bowings.
pub data Unsaved { reason: Text }

pub fn find_desk(items: [Item], typed: Str, title: Text?) -> Desk {
  stand = items.first_where(item => name_key(item.stand) == name_key(typed))?.stand
    else fail NotInConcert { message: "the concert has no stand called {typed}" }
  chosen = items.filter(item => name_key(item.piece) == name_key(title else item.piece))
  if title is some(lacking) and chosen.is_empty() {
    fail NotInConcert { message: "the concert has no piece called {lacking}" }
  }

  readers = bowings.readers_of(chosen.filter(item => item.stand == stand))
  Desk { stand, files: Map.of_pairs(readers.map(((_, file), sharing) => (file, sharing))) }
}

fn never_filled(name: Str) -> Obstacle {
  Obstacle { message: "{name} has no record of what was handed out. Run fill first" }
}

fn open(path: Path) -> io.Folder {
  io.Folder.open_to_edit(path) catch io.Error { reason: :missing, .. } {
    fail never_filled("{path}")
  }
}

fn record_in(top: io.Folder) -> Record {
  if not top.exists(record_path) { fail never_filled(top.name) }
  own_files.read_record(top)
}

// Sorts names by the number in front, however many digits it has.
fn position_key(name: Str) -> (Int, Text) {
  digits = name.cut(' ').0
  number = digits[digits.skip(0, "0")..]
  (number.size, number)
}

fn earliest_marked(held: [Held], label: Str) -> Held? {
  held
    .filter(existing => existing.label == label and existing.is_marked and not existing.is_empty)
    .min_by(existing => position_key(existing.name))
}

// The library's file that these markings were made on. Retaking them doesn't change it.
fn origin_of(held: Held, file: LibraryFile, known: Record, library_folder: Path) -> Fingerprint {
  for earlier_owner, earlier in known.bowings {
    if earlier_owner.file == file and earlier.fingerprint == held.fingerprint {
      return earlier.made_on
    }
  }

  held.history.original
    else fingerprint(library.read_file(library_folder, file.piece, file.edition, file.name))
}

fn save_bowings(top: io.Folder, held: Held) {
  claim if succeeds {
    last io.Folder.save(_, path, saved) returned _
      and path == bowings_path(held.fingerprint)
      and fingerprint(saved) == held.fingerprint
  }

  bytes = top.read(path_of(held))
  if fingerprint(bytes) != held.fingerprint {
    fail Unsaved { reason: "{path_of(held)} was being marked" }
  }

  top.save(bowings_path(held.fingerprint), bytes)
}

fn save_record(top: io.Folder, known: Record) { top.save(record_path, known.encoded()) }

fn save(top: io.Folder, sources: [Held], known: Record) {
  // The record never names bowings that haven't been saved yet.
  claim before save_record(_, _) {
    every held in sources {
      any save_bowings(_, saved) returned _ { saved == held }
    }
  }

  {
    for held in sources { save_bowings(top, held) }
    save_record(top, known)
  } catch io.Error(e) {
    fail Unsaved { reason: "{e}" }
  }
}

// The file is one of the desk's, and someone of this section reads it there.
spec fn is_at(desk: Desk, one: Owner) -> Bool {
  desk.files.get(one.file) is some(readers)
    and any reader in readers { reader.part.section() == one.section }
}

// Whoever's bowings have changed is at this desk, and now has those of a marked copy of their file.
spec fn are_taken_from(now: Taken, before: Taken, desk: Desk, sources: [Held]) -> Bool {
  every one: Owner {
    now.get(one) == before.get(one)
      or (is_at(desk, one) and now.get(one) is some(latest) and any held in sources {
        held.fingerprint == latest.fingerprint
          and held.label == one.file.label()
          and held.is_marked
          and not held.is_empty
      })
  }
}

pub fn take_bowings(path: Path, desk: Desk, library_folder: Path) -> Verdicts {
  claim before save(_, copies, saved) {
    last record_in(_) returned before
      and are_taken_from(saved.bowings, before.bowings, desk, copies)
  }

  top = open(path)
  _lock = top.lock()
  var known = record_in(top)
  stand = known.folder_name(desk.stand)
  in_folder = folders.copies_on(top, known, stand, desk.files.keys())

  var by_file = Map<LibraryFile, Verdict>(), sources = List<Held>()
  spec earlier = known.bowings
  for file, readers in desk.files {
    invariant are_taken_from(known.bowings, earlier, desk, sources)

    held = earliest_marked(in_folder, file.label()) else {
      by_file[file] = :not_marked
      continue
    }

    owners = readers.map(reader => owner(file, reader))
    is_same = owners.all(one => known.bowings.get(one)?.fingerprint == held.fingerprint)
      and own_files.has_whole_bowings(top, held.fingerprint)
    by_file[file] = if is_same { :unchanged } else { :taken }
    made_on = origin_of(held, file, known, library_folder)
    leaders = Set.of(readers.map(reader => reader.player)).keys()
    known.take_bowings(owners, Bowings { fingerprint: held.fingerprint, made_on, leaders }, held)
    sources.push(held)
  }

  save(top, sources, known)
  Verdicts { stand, by_file }
}

pub fn drop_bowings(path: Path, desk: Desk) -> Verdicts {
  claim before save(_, _, saved) {
    last record_in(_) returned before and every one: Owner {
      saved.bowings.get(one) == if is_at(desk, one) { none } else { before.bowings.get(one) }
    }
  }

  top = open(path)
  _lock = top.lock()
  var known = record_in(top), by_file = Map<LibraryFile, Verdict>()
  spec earlier = known.bowings
  for file, readers in desk.files {
    invariant every one: Owner {
      known.bowings.get(one)
        == if is_at(desk, one) and not _rest.has(one.file) { none } else { earlier.get(one) }
    }

    owners = readers.map(reader => owner(file, reader))
    by_file[file] = if owners.any(one => known.bowings.has(one)) { :dropped } else { :none_to_drop }
    known.drop_bowings(owners)
  }

  save(top, [], known)
  Verdicts { stand: known.folder_name(desk.stand), by_file }
}
