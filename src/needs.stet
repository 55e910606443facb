// Works out the bytes that each copy is due: the library's file, a notice or a leader's bowings.
import io
import unicode { name_key }
import ./bowings { Taken }
import ./concert { max_name_bytes }
import ./contents { Item }
import ./folders { Obstacle }
import ./library
import ./own_files
import ./plan { Fingerprint, Wanted }
import ./record { Record, fingerprint }

pub fn bytes_of(item: Item, library_folder: Path) -> List<u8> {
  claim if succeeds and item.content is :file(name) {
    any library.read_file(_, piece, edition, file) returned bytes {
      piece == item.piece and edition == item.edition and file == name and bytes == result
    }
  }

  match item.content {
    :file(name) => library.read_file(library_folder, item.piece, item.edition, name)
    :notice(missing) => item.notice_text(missing).into_bytes()
  }
}

// It's the same item, though its stand may be spelled as an existing folder is.
pub spec fn is_need_for(wanted: Wanted, item: Item) -> Bool {
  wanted.item == Item { ..item, stand: wanted.item.stand }
    and (wanted.item.stand == item.stand or name_key(wanted.item.stand) == name_key(item.stand))
}

pub spec fn are_needs_for(needs: [Wanted], items: [Item]) -> Bool {
  needs.size == items.size and every at in 0..items.size { is_need_for(needs[at], items[at]) }
}

// The library's file was read, and had this fingerprint.
spec fn was_in_library(piece: Text, edition: Text, name: Text, contents: Fingerprint) -> Bool {
  any library.read_file(_, title, chosen, file) returned bytes {
    title == piece and chosen == edition and file == name and fingerprint(bytes) == contents
  }
}

// This reads every file that's needed, so one that can't be read is found before anything changes.
pub fn needs_of(items: [Item], library_folder: Path, known: Record) -> List<Wanted> {
  claim if succeeds { are_needs_for(result, items) }
  claim if succeeds {
    every wanted in result { wanted.bowed is none }
  }

  claim if succeeds {
    every wanted in result {
      if wanted.item.content is :file(name) {
        was_in_library(wanted.item.piece, wanted.item.edition, name, wanted.fingerprint)
      }
    }
  }

  var needs = List<Wanted>(), fingerprints = Map<(Text, Text, Text), Fingerprint>()
  for item in items {
    invariant every key, known_contents in fingerprints {
      was_in_library(key.0, key.1, key.2, known_contents)
    }

    if item.file_name().size > max_name_bytes {
      fail Obstacle { message: "this name is too long for a file: {item.file_name()}" }
    }

    contents: Fingerprint = match item.content {
      :file(name) => fingerprints.get_or_insert_by(
        (item.piece, item.edition, name),
        () => fingerprint(bytes_of(item, library_folder)),
      )
      :notice(_) => fingerprint(bytes_of(item, library_folder))
    }

    stand = known.folder_name(item.stand)
    needs.push(Wanted { item: Item { ..item, stand }, fingerprint: contents })
  }

  needs
}

// Nobody is given another section's, file's or edition's bowings, or any that have been superseded.
pub spec fn is_true_copy(wanted: Wanted, taken: Taken) -> Bool {
  item = wanted.item
  if wanted.bowed is not none {
    every reader in item.readers { bowings.are_own(wanted.fingerprint, item, reader, taken) }
  } else if item.content is :file(name) {
    was_in_library(item.piece, item.edition, name, wanted.fingerprint)
  } else {
    true
  }
}

// What the stands need, with bowings wherever they're due.
pub fn due_now(
  folders: io.Folder,
  items: [Item],
  library_folder: Path,
  known: Record,
) -> List<Wanted> {
  claim if succeeds { are_needs_for(result, items) }
  claim if succeeds {
    every wanted in result { is_true_copy(wanted, known.bowings) }
  }

  claim if succeeds {
    any bowings.apply(_, taken) returned applied {
      identical(taken, known.bowings) and applied == result
    }
  }

  needs = bowings.apply(needs_of(items, library_folder, known), known.bowings)
  own_files.check_bowings(folders, needs)
  needs
}
