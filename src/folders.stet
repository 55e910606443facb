// Says where a stand's copies go, and looks at those that are there. Nothing here changes them.
import io
import ./contents { Item, LibraryFile }
import ./plan { Held }
import ./record { Record, fingerprint }

const aside_name = "Set aside"

// A reason that the folders can't be filled.
pub data Obstacle { message: Text }

pub fn aside_folder(stand: Str) -> Text { "{stand}/{aside_name}" }

pub fn path_of(held: Held) -> Text {
  "{if held.is_aside { aside_folder(held.stand) } else { held.stand }}/{held.name}"
}

pub fn place_of(item: Item) -> Text { "{item.stand}/{item.file_name()}" }

// What follows the position in a name such as "02 Bolero [Durand] Tuba.pdf".
fn label_in(name: Str) -> Str? {
  (position, label) = name.cut(' ')
  if position.size >= 2 and position.bytes.all(byte => byte.is_digit()) { label } else { none }
}

// Where on a stand to look.
type Area = main_folder | set_aside

// `strangers` are the paths of the files that aren't copies.
pub data Found { held: List<Held> = [], strangers: List<Text> = [] }

pub spec fn is_judged_by(held: Held, known: Record) -> Bool {
  held.is_marked == not known.is_clean(held.stand, held.label, held.fingerprint)
}

// The copy's file was read, and it only counts as clean if those bytes were handed out there.
pub spec fn was_examined(held: Held, known: Record) -> Bool {
  is_judged_by(held, known) and any io.Folder.read(_, path) returned bytes {
    path == path_of(held)
      and fingerprint(bytes) == held.fingerprint
      and held.is_empty == bytes.is_empty()
  }
}

fn Found.look_in(
  edit self,
  folders: io.Folder,
  known: Record,
  stand: Str,
  area: Area,
  is_copy: fn(Str) -> Bool,
) {
  claim every held in @held { (old @held).has(held) or was_examined(held, known) }

  // A claim that names no call can be passed on to `fill`.
  claim every held in @held { (old @held).has(held) or is_judged_by(held, known) }

  is_aside = area == :set_aside
  folder: Text = if is_aside { aside_folder(stand) } else { stand }
  if folders.stat(folder) is none { return }
  for name in folders.list_names(folder) {
    if name.starts_with(".") or (name == aside_name and not is_aside) { continue }
    path = "{folder}/{name}"
    if label_in(name) is some(label) and is_copy(label) and folders.stat(path)?.kind == :file {
      @held.push(known.describe(stand, is_aside, name, label, folders.read(path)))
    } else {
      @strangers.push(path)
    }
  }
}

// The copies of these files that are in the stand's folder, and not set aside.
pub fn copies_on(
  folders: io.Folder,
  known: Record,
  stand: Str,
  files: [LibraryFile],
) -> List<Held> {
  labels = Set.of(files.map(file => file.label()))
  var found = Found {}
  found.look_in(folders, known, stand, :main_folder, label => labels.has(label))
  found.held
}

// Another edition's copy has to leave the folder even if the record doesn't know of it.
fn is_ours(known: Record, items: [Item], stand: Str, label: Str) -> Bool {
  known.knows(stand, label) or items.any(item => item.is_other_edition(label))
}

// What's on every stand that the record knows of, including what's set aside there.
pub fn look_at_stands(folders: io.Folder, known: Record, items: [Item]) -> Found {
  claim if succeeds {
    every held in result.held { was_examined(held, known) }
  }

  claim if succeeds {
    every held in result.held { is_judged_by(held, known) }
  }

  var found = Found {}
  for stand in known.stand_names() {
    found.look_in(folders, known, stand, :main_folder, label => is_ours(known, items, stand, label))
    found.look_in(folders, known, stand, :set_aside, label => is_ours(known, items, stand, label))
  }

  found
}
