// Looks at the stands' folders. Nothing here changes them.
import io
import unicode { name_key }
import ./bowings { Taken }
import ./concert { max_name_bytes }
import ./contents { Item, LibraryFile }
import ./library
import ./own_files
import ./plan { Fingerprint, Held, Step, Wanted, copy_in, need_in }
import ./record { Record, fingerprint }

const aside_name = "Set aside"

// A reason that the folders can't be filled.
pub data Obstacle { message: Text }

// `strangers` are the paths of files that this program didn't make, and leaves alone.
pub data Survey { record: Record, steps: List<Step>, strangers: List<Text> = [] }

pub fn aside_folder(stand: Str) -> Text { "{stand}/{aside_name}" }

pub fn path_of(held: Held) -> Text {
  "{if held.is_aside { aside_folder(held.stand) } else { held.stand }}/{held.name}"
}

pub fn place_of(item: Item) -> Text { "{item.stand}/{item.file_name()}" }

pub fn bytes_of(item: Item, library_folder: Path) -> List<u8> {
  claim if succeeds and item.content is :file(name) {
    any library.read_file(_, piece, edition, file) returned bytes {
      piece == item.piece and edition == item.edition and file == name and bytes == result
    }
  }

  match item.content {
    :file(name) => library.read_file(library_folder, item.piece, item.edition, name)
    :notice(missing) => item.notice_text(missing).into_bytes()
  }
}

// It's the same item, though its stand may be spelled as an existing folder is.
pub spec fn is_need_for(wanted: Wanted, item: Item) -> Bool {
  wanted.item == Item { ..item, stand: wanted.item.stand }
    and (wanted.item.stand == item.stand or name_key(wanted.item.stand) == name_key(item.stand))
}

pub spec fn are_needs_for(needs: [Wanted], items: [Item]) -> Bool {
  needs.size == items.size and every at in 0..items.size { is_need_for(needs[at], items[at]) }
}

// The library's file was read, and had this fingerprint.
spec fn was_in_library(piece: Text, edition: Text, name: Text, contents: Fingerprint) -> Bool {
  any library.read_file(_, title, chosen, file) returned bytes {
    title == piece and chosen == edition and file == name and fingerprint(bytes) == contents
  }
}

// This reads every file that's needed, so one that can't be read is found before anything changes.
fn needs_of(items: [Item], library_folder: Path, known: Record) -> List<Wanted> {
  claim if succeeds { are_needs_for(result, items) }
  claim if succeeds {
    every wanted in result { wanted.bowed is none }
  }

  claim if succeeds {
    every wanted in result {
      if wanted.item.content is :file(name) {
        was_in_library(wanted.item.piece, wanted.item.edition, name, wanted.fingerprint)
      }
    }
  }

  var needs = List<Wanted>(), fingerprints = Map<(Text, Text, Text), Fingerprint>()
  for item in items {
    invariant every key, known_contents in fingerprints {
      was_in_library(key.0, key.1, key.2, known_contents)
    }

    if item.file_name().size > max_name_bytes {
      fail Obstacle { message: "this name is too long for a file: {item.file_name()}" }
    }

    contents: Fingerprint = match item.content {
      :file(name) => fingerprints.get_or_insert_by(
        (item.piece, item.edition, name),
        () => fingerprint(bytes_of(item, library_folder)),
      )
      :notice(_) => fingerprint(bytes_of(item, library_folder))
    }

    stand = known.folder_name(item.stand)
    needs.push(Wanted { item: Item { ..item, stand }, fingerprint: contents })
  }

  needs
}

// What follows the position in a name such as "02 Bolero [Durand] Tuba.pdf".
fn label_in(name: Str) -> Str? {
  (position, label) = name.cut(' ')
  if position.size >= 2 and position.bytes.all(byte => byte.is_digit()) { label } else { none }
}

data Found { held: List<Held> = [], strangers: List<Text> = [] }

spec fn is_judged_by(held: Held, known: Record) -> Bool {
  held.is_marked == not known.is_clean(held.stand, held.label, held.fingerprint)
}

// The copy's file was read, and it only counts as clean if those bytes were handed out there.
spec fn was_examined(held: Held, known: Record) -> Bool {
  is_judged_by(held, known) and any io.Folder.read(_, path) returned bytes {
    path == path_of(held)
      and fingerprint(bytes) == held.fingerprint
      and held.is_empty == bytes.is_empty()
  }
}

fn Found.look_in(
  edit self,
  folders: io.Folder,
  known: Record,
  stand: Str,
  is_aside: Bool,
  is_copy: fn(Str) -> Bool,
) {
  claim every held in @held { (old @held).has(held) or was_examined(held, known) }

  // A claim that names no call can be passed on to `fill`.
  claim every held in @held { (old @held).has(held) or is_judged_by(held, known) }

  folder: Text = if is_aside { aside_folder(stand) } else { stand }
  if folders.stat(folder) is none { return }
  for name in folders.list_names(folder) {
    if name.starts_with(".") or (name == aside_name and not is_aside) { continue }
    path = "{folder}/{name}"
    if label_in(name) is some(label) and is_copy(label) and folders.stat(path)?.kind == :file {
      @held.push(known.describe(stand, is_aside, name, label, folders.read(path)))
    } else {
      @strangers.push(path)
    }
  }
}

// The copies of these files that are in the stand's folder, and not set aside.
pub fn copies_on(
  folders: io.Folder,
  known: Record,
  stand: Str,
  files: [LibraryFile],
) -> List<Held> {
  labels = Set.of(files.map(file => file.label()))
  var found = Found {}
  found.look_in(folders, known, stand, false, label => labels.has(label))
  found.held
}

// Another edition's copy has to leave the folder even if the record doesn't know of it.
fn is_ours(known: Record, items: [Item], stand: Str, label: Str) -> Bool {
  known.knows(stand, label) or items.any(item => item.is_other_edition(label))
}

// The steps provide each of the items, and nothing else.
pub spec fn Survey.provides(self, items: [Item]) -> Bool {
  are_needs_for(@steps.filter_map(step => need_in(step)), items)
}

pub spec fn Survey.discards_only_clean(self) -> Bool {
  opaque
  every step in @steps {
    if step is :remove(held) | :replace(held, _) {
      @record.is_clean(held.stand, held.label, held.fingerprint)
    }
  }
}

// Nobody is given another section's, file's or edition's bowings, or any that have been superseded.
spec fn is_true_copy(wanted: Wanted, taken: Taken) -> Bool {
  item = wanted.item
  if wanted.bowed is not none {
    every reader in item.readers { bowings.are_own(wanted.fingerprint, item, reader, taken) }
  } else if item.content is :file(name) {
    was_in_library(item.piece, item.edition, name, wanted.fingerprint)
  } else {
    true
  }
}

// What the stands need, with bowings wherever they're due.
fn due_now(folders: io.Folder, items: [Item], library_folder: Path, known: Record) -> List<Wanted> {
  claim if succeeds { are_needs_for(result, items) }
  claim if succeeds {
    every wanted in result { is_true_copy(wanted, known.bowings) }
  }

  claim if succeeds {
    any bowings.apply(_, taken) returned applied {
      identical(taken, known.bowings) and applied == result
    }
  }

  needs = bowings.apply(needs_of(items, library_folder, known), known.bowings)
  own_files.check_bowings(folders, needs)
  needs
}

pub fn survey(folders: io.Folder, items: [Item], library_folder: Path) -> Survey {
  claim if succeeds {
    any plan.steps(_, _) returned planned { planned == result.steps }
  }

  claim if succeeds { result.provides(items) }
  claim if succeeds {
    every step in result.steps {
      if copy_in(step) is some(held) { was_examined(held, result.record) }
    }
  }

  claim if succeeds {
    every step in result.steps {
      if need_in(step) is some(wanted) { is_true_copy(wanted, result.record.bowings) }
    }
  }

  // No bowings that are due are left out of the plan.
  claim if succeeds {
    any due_now(_, _, _, read_from) returned due {
      identical(read_from.bowings, result.record.bowings)
        and result.steps.filter_map(step => need_in(step)) == due
    }
  }

  // A copy is only planned away if it has the very bytes that were handed out to its stand.
  claim if succeeds {
    every step in result.steps {
      if step is :remove(held) | :replace(held, _) {
        any io.Folder.read(_, path) returned bytes {
          path == path_of(held)
            and result.record.was_handed_out(held.stand, held.label, fingerprint(bytes))
        }
      }
    }
  }

  claim if succeeds { result.discards_only_clean() }

  var known = own_files.read_record(folders), found = Found {}
  needs = due_now(folders, items, library_folder, known)
  for wanted in needs { known.introduce(wanted.item) }
  for stand in known.stand_names() {
    invariant every held in found.held { was_examined(held, known) }
    invariant every held in found.held { is_judged_by(held, known) }

    found.look_in(folders, known, stand, false, label => is_ours(known, items, stand, label))
    found.look_in(folders, known, stand, true, label => is_ours(known, items, stand, label))
  }

  places = Set.of(needs.map(wanted => place_of(wanted.item)))
  if found.strangers.first_where(path => places.has(path)) is some(path) {
    fail Obstacle { message: "{folders.name_of(path)} isn't a file, and is in the way of a part" }
  }

  Survey { record: known, steps: plan.steps(needs, found.held), strangers: found.strangers }
}

// Like `survey`, but the folders needn't exist yet.
pub fn survey_at(path: Path, items: [Item], library_folder: Path) -> Survey {
  claim if succeeds { result.provides(items) }

  folders = io.Folder.open_to_read(path) catch io.Error { reason: :missing, .. } {
    known = Record.new()
    return Survey { record: known, steps: plan.steps(needs_of(items, library_folder, known), []) }
  }

  _lock = folders.lock(shared: true)
  survey(folders, items, library_folder)
}
