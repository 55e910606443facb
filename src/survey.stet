// Compares what the stands are due with what their folders hold. Nothing here changes them.
import io
import ./contents { Item }
import ./folders { Obstacle, look_at_stands, place_of, was_examined }
import ./needs { are_needs_for, due_now, is_true_copy, needs_of }
import ./own_files
import ./plan { Step, copy_in, need_in }
import ./record { Record }

// `strangers` are the paths of files that this program didn't make, and leaves alone.
pub data Survey { record: Record, steps: List<Step>, strangers: List<Text> = [] }

// The steps provide each of the items, and nothing else.
pub spec fn Survey.provides(self, items: [Item]) -> Bool {
  are_needs_for(@steps.filter_map(step => need_in(step)), items)
}

pub spec fn Survey.discards_only_clean(self) -> Bool {
  opaque
  every step in @steps {
    if step is :remove(held) | :replace(held, _) {
      @record.is_clean(held.stand, held.label, held.fingerprint)
    }
  }
}

pub fn survey_folders(folders: io.Folder, items: [Item], library_folder: Path) -> Survey {
  claim if succeeds {
    any plan.steps(_, _) returned planned { planned == result.steps }
  }

  claim if succeeds { result.provides(items) }
  claim if succeeds {
    every step in result.steps {
      if copy_in(step) is some(held) { was_examined(held, result.record) }
    }
  }

  claim if succeeds {
    every step in result.steps {
      if need_in(step) is some(wanted) { is_true_copy(wanted, result.record.bowings) }
    }
  }

  // No bowings that are due are left out of the plan.
  claim if succeeds {
    any due_now(_, _, _, read_from) returned due {
      identical(read_from.bowings, result.record.bowings)
        and result.steps.filter_map(step => need_in(step)) == due
    }
  }

  // With `was_examined` above, this says that a copy is only planned away if it has the very bytes
  // that were handed out to its stand.
  claim if succeeds { result.discards_only_clean() }

  var known = own_files.read_record(folders)
  needs = due_now(folders, items, library_folder, known)
  for wanted in needs { known.introduce(wanted.item) }
  found = look_at_stands(folders, known, items)

  places = Set.of(needs.map(wanted => place_of(wanted.item)))
  if found.strangers.first_where(path => places.has(path)) is some(path) {
    fail Obstacle { message: "{folders.name_of(path)} isn't a file, and is in the way of a part" }
  }

  Survey { record: known, steps: plan.steps(needs, found.held), strangers: found.strangers }
}

// Like `survey_folders`, but the folders needn't exist yet.
pub fn survey_at(path: Path, items: [Item], library_folder: Path) -> Survey {
  claim if succeeds { result.provides(items) }

  folders = io.Folder.open_to_read(path) catch io.Error { reason: :missing, .. } {
    known = Record.new()
    return Survey { record: known, steps: plan.steps(needs_of(items, library_folder, known), []) }
  }

  _lock = folders.lock(shared: true)
  survey_folders(folders, items, library_folder)
}
