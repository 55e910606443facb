// Looks at the stands' folders. Nothing here changes them.
import io
import json
import ./concert { max_name_bytes }
import ./contents { Item }
import ./library
import ./plan { Fingerprint, Held, Step, Wanted }
import ./record { Record, fingerprint }

pub const record_path = ".stands/record.json"
const aside_name = "Set aside"

// A reason that the folders can't be filled.
pub data Obstacle { message: Text }

// `strangers` are the paths of files that this program didn't make, and leaves alone.
pub data Survey { record: Record, steps: List<Step>, strangers: List<Text> = [] }

pub fn aside_folder(stand: Str) -> Text { "{stand}/{aside_name}" }

pub fn path_of(held: Held) -> Text {
  "{if held.is_aside { aside_folder(held.stand) } else { held.stand }}/{held.name}"
}

pub fn place_of(item: Item) -> Text { "{item.stand}/{item.file_name()}" }

pub fn bytes_of(item: Item, library_folder: Path) -> List<u8> {
  match item.content {
    :file(name) => library.read_file(library_folder, item.piece, item.edition, name)
    :notice(missing) => item.notice_text(missing).into_bytes()
  }
}

// This reads every file that's needed, so one that can't be read is found before anything changes.
fn needs_of(items: [Item], library_folder: Path, known: Record) -> List<Wanted> {
  var needs = List<Wanted>(), fingerprints = Map<(Text, Text, Text), Fingerprint>()
  for item in items {
    if item.file_name().size > max_name_bytes {
      fail Obstacle { message: "this name is too long for a file: {item.file_name()}" }
    }

    contents: Fingerprint = match item.content {
      :file(name) => fingerprints.get_or_insert_by(
        (item.piece, item.edition, name),
        () => fingerprint(bytes_of(item, library_folder)),
      )
      :notice(_) => fingerprint(bytes_of(item, library_folder))
    }

    stand = known.folder_name(item.stand)
    needs.push(Wanted { item: Item { ..item, stand }, fingerprint: contents })
  }

  needs
}

fn read_record(folders: io.Folder) -> Record {
  saved = folders.read(record_path) catch io.Error { reason: :missing, .. } { return Record.new() }
  json.decode_saved<Record>(saved) catch e {
    fail Obstacle {
      message: "{folders.name_of(record_path)} can't be read ({e}). Restore it, or remove it to "
        + "treat every copy as marked",
    }
  }
}

// What follows the position in a name such as "02 Bolero [Durand] Tuba.pdf".
fn label_in(name: Str) -> Str? {
  (position, label) = name.cut(' ')
  if position.size >= 2 and position.bytes.all(byte => byte.is_digit()) { label } else { none }
}

data Found { held: List<Held> = [], strangers: List<Text> = [] }

fn Found.look_in(edit self, folders: io.Folder, known: Record, stand: Str, is_aside: Bool) {
  folder: Text = if is_aside { aside_folder(stand) } else { stand }
  if folders.stat(folder) is none { return }
  for name in folders.list_names(folder) {
    if name.starts_with(".") or (name == aside_name and not is_aside) { continue }
    path = "{folder}/{name}"
    if label_in(name) is some(label)
        and known.knows(stand, label)
        and folders.stat(path)?.kind == :file {
      @held.push(known.describe(stand, is_aside, name, label, folders.read(path)))
    } else {
      @strangers.push(path)
    }
  }
}

pub fn survey(folders: io.Folder, items: [Item], library_folder: Path) -> Survey {
  var known = read_record(folders), found = Found {}
  needs = needs_of(items, library_folder, known)
  for wanted in needs { known.introduce(wanted.item) }
  for stand in known.stand_names() {
    found.look_in(folders, known, stand, is_aside: false)
    found.look_in(folders, known, stand, is_aside: true)
  }

  places = Set.of(needs.map(wanted => place_of(wanted.item)))
  if found.strangers.first_where(path => places.has(path)) is some(path) {
    fail Obstacle { message: "{folders.name_of(path)} isn't a file, and is in the way of a part" }
  }

  Survey { record: known, steps: plan.steps(needs, found.held), strangers: found.strangers }
}

// Like `survey`, but the folders needn't exist yet.
pub fn survey_at(path: Path, items: [Item], library_folder: Path) -> Survey {
  folders = io.Folder.open_to_read(path) catch io.Error { reason: :missing, .. } {
    known = Record.new()
    return Survey { record: known, steps: plan.steps(needs_of(items, library_folder, known), []) }
  }

  _lock = folders.lock(shared: true)
  survey(folders, items, library_folder)
}
