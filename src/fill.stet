// Carries out a plan. This is the only module that touches the copies.
//
// Each step leaves the folders in a state that the next survey understands, so a fill that's cut
// short is finished by running it again. A file only arrives in a stand's folder by a rename that
// refuses to replace anything.
import io
import ./contents { Item }
import ./folders { aside_folder, path_of, place_of }
import ./needs
import ./own_files { bowings_path, incoming_path, own_folder, record_path }
import ./plan { Held, Step, Wanted, copy_in }
import ./record { Record, fingerprint }
import ./survey { Survey, survey_folders }

// The fill failed after it may have changed something.
pub data Interrupted { reason: Text }

// `rescued` has the paths of copies that were to be removed, but that someone was writing to.
pub data Filled { survey: Survey, rescued: List<Text> }

// Moves a copy to its stand's Set aside folder, and returns its path there. If the name is taken,
// another number goes in front of the label.
fn set_aside(top: io.Folder, held: Held) -> Text {
  claim if succeeds {
    any io.Folder.rename_new(_, from, to) returned _ { from == path_of(held) and to == result }
  }

  folder = aside_folder(held.stand)
  top.make_folders(folder)

  var path = "{folder}/{held.name}", number = 0
  while top.exists(path) {
    number += 1
    path = "{folder}/{number.zero_pad(2)} {held.label}"
  }

  top.rename_new(path_of(held), path)
  path
}

// A player may have marked the copy since the survey. So it's first moved from where their app
// would save it, and then compared with what the survey found. The saved record can't judge it,
// since a marked copy with the same bytes may be moving in. Returns its new path if it's kept.
fn discard(top: io.Folder, held: Held) -> Text? {
  claim before io.Folder.remove(_, removed) {
    last io.Folder.read(_, checked) returned bytes
      and checked == removed
      and fingerprint(bytes) == held.fingerprint
  }

  // It's only kept if someone is writing to it, or has changed it since the survey.
  claim if succeeds and result is some(kept) {
    (any io.Folder.is_open_for_writing(_, asked) returned is_open {
      asked == kept and is_open == true
    })
      or any io.Folder.read(_, checked) returned bytes {
        checked == kept and fingerprint(bytes) != held.fingerprint
      }
  }

  claim if succeeds and result is none { io.Folder.remove returned _ }

  claim never uses files except [
    files.read,
    io.Folder.make_folders,
    io.Folder.rename_new,
    io.Folder.remove,
  ]

  path = set_aside(top, held)
  if top.is_open_for_writing(path) == true { return path }
  if fingerprint(top.read(path)) != held.fingerprint { return path }
  top.remove(path)
  none
}

fn stage(top: io.Folder, wanted: Wanted, library_folder: Path) {
  claim if succeeds {
    last io.Folder.save(_, path, staged) returned _
      and path == incoming_path
      and fingerprint(staged) == wanted.fingerprint
  }

  bytes = if wanted.has_bowings() {
    top.read(bowings_path(wanted.fingerprint))
  } else {
    needs.bytes_of(wanted.item, library_folder)
  }

  if fingerprint(bytes) != wanted.fingerprint {
    mishap = if wanted.has_bowings() { "has damaged bowings" } else { "changed in the library" }
    fail Interrupted { reason: "{wanted.item.label()} {mishap}" }
  }

  top.save(incoming_path, bytes)
}

// Returns the path of a copy that was rescued.
fn take_step(top: io.Folder, step: Step, library_folder: Path) -> Text? {
  claim if step is :keep(_, _) | :leave_aside(_) {
    io.Folder.rename_new never called and io.Folder.save never called
  }

  claim before discard(_, discarded) {
    step is :remove(held) | :replace(held, _) and held == discarded
  }

  // A step moves nothing but its own copy, and the fresh one that it staged.
  claim before io.Folder.rename_new(_, from, _) {
    from == incoming_path or (copy_in(step) is some(held) and from == path_of(held))
  }

  // Nothing is moved to where the next fresh copy, or the record, will be saved over it.
  claim before io.Folder.rename_new(_, _, to) { to != incoming_path and to != record_path }

  // The stand gets a fresh copy that has the planned bytes, or else the copy that was chosen.
  claim if succeeds and step is :add(wanted) | :replace(_, wanted) {
    last io.Folder.save(_, path, staged) returned _
      and path == incoming_path
      and fingerprint(staged) == wanted.fingerprint
  }

  claim if succeeds and step is :add(wanted) | :replace(_, wanted) {
    last io.Folder.rename_new(_, from, to) returned _
      and from == incoming_path
      and to == place_of(wanted.item)
  }

  claim if succeeds and step is :move(held, wanted) {
    last io.Folder.rename_new(_, from, to) returned _
      and from == path_of(held)
      and to == place_of(wanted.item)
  }

  claim if succeeds and step is :remove(held) | :replace(held, _) | :set_aside(held) {
    any set_aside(_, moved) returned _ { moved == held }
  }

  var rescued: Text? = none
  match step {
    :keep(_, _) | :leave_aside(_) => {}
    :move(held, wanted) => top.rename_new(path_of(held), place_of(wanted.item))
    :replace(held, wanted) => {
      stage(top, wanted, library_folder)
      rescued = discard(top, held)
      top.rename_new(incoming_path, place_of(wanted.item))
    }
    :add(wanted) => {
      stage(top, wanted, library_folder)
      top.rename_new(incoming_path, place_of(wanted.item))
    }
    :set_aside(held) => _ = set_aside(top, held)
    :remove(held) => rescued = discard(top, held)
  }

  rescued
}

// A fill that was killed may have left a rename that a power cut would still undo.
fn sync_earlier_work(top: io.Folder, known: Record) {
  possible = known.stand_names().flat_map(stand => [aside_folder(stand), stand])
  top.sync_all(possible.filter(folder => top.exists(folder)))
}

fn carry_out(top: io.Folder, survey: Survey, stands: [Text], library_folder: Path) -> List<Text> {
  // The steps are taken on trust, so the caller has to show that they discard no marked copy.
  proved require survey.discards_only_clean()

  // Only planned steps are taken, and not until the record that describes them is saved.
  claim before take_step(_, step, _) {
    survey.steps.has(step) and any io.Folder.save(_, path, saved) returned _ {
      path == record_path and saved == survey.record.for_fill(survey.steps).encoded()
    }
  }

  claim if succeeds {
    every step in survey.steps {
      any take_step(_, taken, _) returned _ { taken == step }
    }
  }

  claim before discard(_, held) {
    survey.record.is_clean(held.stand, held.label, held.fingerprint)
  }

  // Only a step moves or removes a file.
  claim never uses files except [
    files.read,
    io.Folder.sync_all,
    io.Folder.make_folders,
    io.Folder.save,
    io.Folder.remove_folder_if_empty,
    take_step,
  ]

  sync_earlier_work(top, survey.record)

  known = survey.record.for_fill(survey.steps)
  top.make_folders(own_folder)
  top.save(record_path, known.encoded())

  for stand in stands { top.make_folders(known.folder_name(stand)) }
  var rescued = List<Text>()
  for step in survey.steps {
    if take_step(top, step, library_folder) is some(path) { rescued.push(path) }
  }

  for stand in known.stand_names() {
    _ = top.remove_folder_if_empty(aside_folder(stand))
    _ = top.remove_folder_if_empty(stand)
  }

  rescued
}

pub fn fill(path: Path, items: [Item], library_folder: Path) -> Filled {
  claim if succeeds { result.survey.provides(items) }
  claim before carry_out(_, planned, _, _) {
    last survey_folders(_, _, _) returned surveyed and identical(planned, surveyed)
  }

  claim if succeeds {
    any carry_out(_, carried_out, _, _) returned _ { identical(carried_out, result.survey) }
  }

  // Only a copy that the survey found clean is discarded.
  claim before discard(_, held) {
    last survey_folders(_, _, _) returned surveyed
      and surveyed.record.is_clean(held.stand, held.label, held.fingerprint)
  }

  claim never uses files except [files.read, io.Folder.open_or_create, io.Folder.lock, carry_out]

  top = io.Folder.open_or_create(path)
  _lock = top.lock()
  survey = survey_folders(top, items, library_folder)
  stands = Set.of(items.map(item => item.stand)).keys()
  rescued = carry_out(top, survey, stands, library_folder) catch io.Error(e) {
    fail Interrupted { reason: "{e}" }
  }

  Filled { survey, rescued }
}
