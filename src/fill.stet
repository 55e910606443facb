// Carries out a plan. This is the only module that writes.
//
// Each step leaves the folders in a state that the next survey understands, so a fill that's cut
// short is finished by running it again. A file only arrives in a stand's folder by a rename that
// refuses to replace anything.
import io
import json
import ./contents { Item }
import ./folders { Survey, aside_folder, path_of, place_of, record_path }
import ./plan { Held, Step, Wanted }
import ./record { Record, fingerprint }

const own_folder = ".stands"
pub const incoming_path = ".stands/incoming"

// The fill failed after it may have changed something.
pub data Interrupted { reason: Text }

// `rescued` has the paths of copies that were to be removed, but that someone was writing to.
pub data Filled { survey: Survey, rescued: List<Text> }

// Moves a copy to its stand's Set aside folder, and returns its path there. If the name is taken,
// another number goes in front of the label.
fn set_aside(top: io.Folder, held: Held) -> Text {
  folder = aside_folder(held.stand)
  top.make_folders(folder)

  var path = "{folder}/{held.name}", number = 0
  while top.exists(path) {
    number += 1
    path = "{folder}/{number.zero_pad(2)} {held.label}"
  }

  top.rename_new(path_of(held), path)
  path
}

// A player may have marked the copy since the survey. So it's first moved from where their app
// would save it, and then checked again. Returns its new path if it has to be kept.
fn discard(top: io.Folder, held: Held, known: Record) -> Text? {
  claim before io.Folder.remove(_, removed) {
    last io.Folder.read(_, checked) returned bytes
      and checked == removed
      and known.is_clean(held.stand, held.label, fingerprint(bytes))
  }

  claim never uses files except [
    files.read,
    io.Folder.make_folders,
    io.Folder.rename_new,
    io.Folder.remove,
  ]

  path = set_aside(top, held)
  if top.is_open_for_writing(path) == true { return path }
  if not known.is_clean(held.stand, held.label, fingerprint(top.read(path))) { return path }
  top.remove(path)
  none
}

fn stage(top: io.Folder, wanted: Wanted, library_folder: Path) {
  bytes = folders.bytes_of(wanted.item, library_folder)
  if fingerprint(bytes) != wanted.fingerprint {
    fail Interrupted { reason: "{wanted.item.label()} changed in the library" }
  }

  top.save(incoming_path, bytes)
}

// Returns the path of a copy that was rescued.
fn take_step(top: io.Folder, step: Step, known: Record, library_folder: Path) -> Text? {
  var rescued: Text? = none
  match step {
    :keep(_, _) | :leave_aside(_) => {}
    :move(held, wanted) => top.rename_new(path_of(held), place_of(wanted.item))
    :replace(held, wanted) => {
      stage(top, wanted, library_folder)
      rescued = discard(top, held, known)
      top.rename_new(incoming_path, place_of(wanted.item))
    }
    :add(wanted) => {
      stage(top, wanted, library_folder)
      top.rename_new(incoming_path, place_of(wanted.item))
    }
    :set_aside(held) => _ = set_aside(top, held)
    :remove(held) => rescued = discard(top, held, known)
  }

  rescued
}

// A fill that was killed may have left a rename that a power cut would still undo.
fn sync_earlier_work(top: io.Folder, known: Record) {
  possible = known.stand_names().flat_map(stand => [aside_folder(stand), stand])
  top.sync_all(possible.filter(folder => top.exists(folder)))
}

fn carry_out(top: io.Folder, survey: Survey, stands: [Text], library_folder: Path) -> List<Text> {
  sync_earlier_work(top, survey.record)

  var known = copy survey.record
  for step in survey.steps { known.note(step) }
  top.make_folders(own_folder)
  top.save(record_path, json.pretty(json.encode(known)))

  for stand in stands { top.make_folders(known.folder_name(stand)) }
  var rescued = List<Text>()
  for step in survey.steps {
    if take_step(top, step, known, library_folder) is some(path) { rescued.push(path) }
  }

  for stand in known.stand_names() {
    _ = top.remove_folder_if_empty(aside_folder(stand))
    _ = top.remove_folder_if_empty(stand)
  }

  rescued
}

pub fn fill(path: Path, items: [Item], library_folder: Path) -> Filled {
  top = io.Folder.open_or_create(path)
  _lock = top.lock()
  survey = folders.survey(top, items, library_folder)
  stands = Set.of(items.map(item => item.stand)).keys()
  rescued = carry_out(top, survey, stands, library_folder) catch io.Error(e) {
    fail Interrupted { reason: "{e}" }
  }

  Filled { survey, rescued }
}
