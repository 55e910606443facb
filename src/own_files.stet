// The files that the program keeps for itself, in a hidden folder beside the stands' folders.
import io
import json
import ./folders { Obstacle }
import ./plan { Fingerprint, Wanted }
import ./record { Record, fingerprint }

pub const own_folder = ".stands"
pub const record_path = "{own_folder}/record.json"

// A fresh copy is saved here, and then moved to its stand.
pub const incoming_path = "{own_folder}/incoming"

pub fn bowings_path(contents: Fingerprint) -> Text { "{own_folder}/bowings-{contents}" }

pub fn read_record(folders: io.Folder) -> Record {
  saved = folders.read(record_path) catch io.Error { reason: :missing, .. } { return Record.new() }
  json.decode_saved<Record>(saved) catch e {
    fail Obstacle {
      message: "{folders.name_of(record_path)} can't be read ({e}). Restore it, or remove it to "
        + "treat every copy as marked and forget any bowings",
    }
  }
}

// Bowings that can't be read are as good as lost, whatever the reason.
pub fn has_whole_bowings(folders: io.Folder, contents: Fingerprint) -> Bool {
  bytes = folders.read(bowings_path(contents)) catch _ { return false }
  fingerprint(bytes) == contents
}

// The library's file never stands in for bowings that are due.
pub fn check_bowings(folders: io.Folder, needs: [Wanted]) {
  bowed = needs.filter(wanted => wanted.has_bowings())
  due = Set.of(bowed.map(wanted => (wanted.item.label(), wanted.fingerprint))).keys()
  lost = due.filter(((_, contents)) => not has_whole_bowings(folders, contents))
  if lost.is_empty() { return }

  labels = Set.of(lost.map(((label, _)) => label)).keys().join(", ")
  fail Obstacle {
    message: "the bowings for {labels} are lost or damaged. Take them again, or drop them",
  }
}
