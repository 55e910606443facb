// The library has a folder for each piece, and in it a folder of files for each edition.
import io
import unicode { name_key }
import ./names
import ./part { Part }

// Files with different titles may be different movements.
pub data PartFile { name: Text, title: Text = "", parts: List<Part> }

pub data SkippedFile { name: Text, reason: SkipReason }

pub table SkipReason | message: Str {
  unreadable_name    | "its name doesn't say which parts it has"
  empty              | "it's empty"
  not_a_file         | "it isn't a file"
}

// The piece and the edition are spelled as their folders are.
pub data Edition {
  piece: Text,
  name: Text,
  files: List<PartFile> = [],
  skipped: List<SkippedFile> = [],
}

fn visible_names(folder: Path) -> List<Text> {
  io.list_names(folder).filter(name => not name.starts_with("."))
}

fn folder_names(folder: Path) -> List<Text> {
  visible_names(folder).filter(name => io.stat("{folder}/{name}")?.kind == :folder)
}

fn read_edition(library: Path, piece: Str, name: Str) -> Edition {
  claim if succeeds { result.piece == piece and result.name == name }
  claim if succeeds {
    every file in result.files {
      names.read_file_name(file.name, piece)
        == names.FileName { title: file.title, parts: file.parts }
    }
  }

  // Each file in the folder is either offered or reported, and none comes from elsewhere.
  claim if succeeds {
    any visible_names(_) returned listed {
      (every file in result.files { listed.has(file.name) }) and every found in listed {
        result.files.any(file => file.name == found)
          or result.skipped.any(file => file.name == found)
      }
    }
  }

  var files = List<PartFile>(), skipped = List<SkippedFile>()
  in_folder = visible_names("{library}/{piece}/{name}")
  for at, file in in_folder {
    invariant every offered in files { in_folder.has(offered.name) }
    invariant every found in in_folder[..at] {
      files.any(offered => offered.name == found) or skipped.any(left => left.name == found)
    }

    stat = io.stat("{library}/{piece}/{name}/{file}")
    if stat?.kind != :file {
      skipped.push(SkippedFile { name: file, reason: :not_a_file })
    } else if stat?.size == 0 {
      skipped.push(SkippedFile { name: file, reason: :empty })
    } else if names.read_file_name(file, piece) is some(reading) {
      files.push(PartFile { name: file, title: reading.title, parts: reading.parts })
    } else {
      skipped.push(SkippedFile { name: file, reason: :unreadable_name })
    }
  }

  Edition { piece, name, files, skipped }
}

pub fn all_editions(library: Path) -> List<Edition> {
  var editions = List<Edition>()
  for piece in folder_names(library) {
    for name in folder_names("{library}/{piece}") {
      editions.push(read_edition(library, piece, name))
    }
  }

  editions
}

pub data NotInLibrary { message: Text }

// The folder that someone means by this name, whatever its case, unless that leaves a choice.
fn find_name(candidates: [Text], typed: Str) -> Text? {
  claim if result is some(found) { found == typed or name_key(found) == name_key(typed) }

  if candidates.has(typed) { return typed }
  [only] = candidates.filter(name => name_key(name) == name_key(typed)) else return none
  only
}

fn listed(folders: [Text]) -> Text {
  if folders.is_empty() { "none" } else { folders.join(", ") }
}

// Another edition is never used in its place, even if it's the only one.
pub fn find_edition(library: Path, title: Str, chosen: Str) -> Edition {
  claim if succeeds {
    result.piece == title or name_key(result.piece) == name_key(title)
  }

  claim if succeeds {
    result.name == chosen or name_key(result.name) == name_key(chosen)
  }

  piece = find_name(folder_names(library), title)
    else fail NotInLibrary { message: "the library has no piece called {title}" }
  editions = folder_names("{library}/{piece}")
  name = find_name(editions, chosen) else fail NotInLibrary {
    message: "the library has no {chosen} edition of {piece} (it has {listed(editions)})",
  }

  read_edition(library, piece, name)
}

pub fn read_file(library: Path, piece: Str, edition: Str, name: Str) -> List<u8> {
  io.read("{library}/{piece}/{edition}/{name}")
}
