import cli
import io
import system
import unicode { name_key }
import ./assignment { AssignedPiece }
import ./concert { Concert, Piece }
import ./contents
import ./fill
import ./folders
import ./leader
import ./library
import ./own_files
import ./record
import ./report
import ./survey { survey_at }

// Fills each music stand's concert folder with the parts that its players need.
type Command =
  | parts(library: cli.File)  // show how the name of each file in the library is read
  | preview(concert: cli.File, library: cli.File)  // show each folder, and the uncovered parts
  | plan(concert: cli.File, library: cli.File, folders: cli.File)  // show what fill would change
  | fill(concert: cli.File, library: cli.File, folders: cli.File)  // make those changes
  // take the bowings from a leader's stand, for the next fill to pass to her section
  | bowings(concert: cli.File, library: cli.File, folders: cli.File, stand: Text, BowingOptions)

data BowingOptions {
  piece: Text?,  // only this piece
  drop: Bool,    // withdraw the bowings instead
}

Command is cli.Cli
BowingOptions is cli.Cli { piece as "--piece TITLE" }

// Nothing is overwritten but the program's own files, and only `discard` removes a file. Bowings
// are only saved under their own fingerprint, so new ones never take the place of old ones.
claim before io.Folder.save(_, path, saved) {
  path == own_files.record_path
    or path == own_files.incoming_path
    or path == own_files.bowings_path(record.fingerprint(saved))
}

claim never uses files except [
  files.read,
  io.Folder.open_or_create,
  io.Folder.open_to_edit,
  io.Folder.lock,
  io.Folder.make_folders,
  io.Folder.save,
  io.Folder.rename_new,
  io.Folder.sync_all,
  io.Folder.remove_folder_if_empty,
  fill.discard,
]

const exit_shortage: u8 = 1
const exit_bad_input: u8 = 2
const exit_interrupted: u8 = 3
const exit_lost_report: u8 = 4
const exit_closed_pipe: u8 = 141  // As a shell reports for any other command before `| head`.

data Outcome { text: Text, has_shortage: Bool = false }

spec fn is_same_name(a: Text, b: Text) -> Bool { a == b or name_key(a) == name_key(b) }

// Each piece has its own seating, and the edition that was chosen for it. All prefer the same type.
spec fn follows_concert(program: [AssignedPiece], pieces: [Piece], preferred_type: Text?) -> Bool {
  program.size == pieces.size and every at, piece in pieces {
    is_same_name(program[at].edition.piece, piece.title)
      and is_same_name(program[at].edition.name, piece.edition)
      and assignment.follows_seating(program[at], piece.seats, preferred_type)
  }
}

fn read_program(concert_file: Path, library_folder: Path) -> List<AssignedPiece> {
  claim if succeeds {
    any concert.read(_) returned written {
      follows_concert(result, written.pieces, written.preferred_type)
    }
  }

  Concert { preferred_type, pieces } = concert.read(io.read_text(concert_file))
  var program = List<AssignedPiece>()
  for at, piece in pieces {
    invariant follows_concert(program, pieces[..at], preferred_type)

    edition = library.find_edition(library_folder, piece.title, piece.edition)
    program.push(assignment.assign(piece.seats, edition, preferred_type))
  }

  program
}

fn has_shortage(program: [AssignedPiece]) -> Bool {
  claim result == any piece in program {
    any given in piece.assignments { given.files.is_empty() }
  }

  program.any(piece => not piece.shortages().is_empty())
}

fn preview(concert_file: Path, library_folder: Path) -> Outcome {
  program = read_program(concert_file, library_folder)
  text = report.preview(program, contents.items_of(program))
  Outcome { text, has_shortage: has_shortage(program) }
}

fn check_apart(library_folder: Path, stand_folders: Path) {
  if io.is_within(stand_folders, library_folder) or io.is_within(library_folder, stand_folders) {
    fail folders.Obstacle { message: "the library and the folders can't be inside one another" }
  }
}

fn plan(concert_file: Path, library_folder: Path, stand_folders: Path) -> Outcome {
  claim if succeeds {
    any read_program(_, _) returned assigned {
      result.has_shortage == has_shortage(assigned)
        and any survey_at(_, items, _) returned _ { contents.follows_program(items, assigned) }
    }
  }

  check_apart(library_folder, stand_folders)
  program = read_program(concert_file, library_folder)
  survey = survey_at(stand_folders, contents.items_of(program), library_folder)
  Outcome { text: report.planned(program, survey), has_shortage: has_shortage(program) }
}

fn fill_folders(concert_file: Path, library_folder: Path, stand_folders: Path) -> Outcome {
  claim before fill.fill(_, _, _) { check_apart returned _ }
  claim never uses files except [files.read, fill.fill]
  claim before io.Folder.save(_, path) {
    path == own_files.record_path or path == own_files.incoming_path
  }

  // The folders are filled with what the concert calls for, and a shortage is reported.
  claim if succeeds {
    any read_program(_, _) returned assigned {
      result.has_shortage == has_shortage(assigned)
        and any fill.fill(_, items, _) returned _ { contents.follows_program(items, assigned) }
    }
  }

  check_apart(library_folder, stand_folders)
  program = read_program(concert_file, library_folder)
  filled = fill.fill(stand_folders, contents.items_of(program), library_folder)
  text = report.filled(program, filled.survey, filled.rescued)
  Outcome { text, has_shortage: has_shortage(program) }
}

fn pass_bowings(
  concert_file: Path,
  library_folder: Path,
  stand_folders: Path,
  stand: Str,
  options: BowingOptions,
) -> Outcome {
  // It changes no copy, and nothing in the library.
  claim before io.Folder.save(_, path) {
    path != own_files.incoming_path and check_apart returned _
  }

  claim never uses files except [files.read, io.Folder.open_to_edit, io.Folder.lock, io.Folder.save]

  check_apart(library_folder, stand_folders)
  items = contents.items_of(read_program(concert_file, library_folder))
  desk = leader.find_desk(items, stand, options.piece)
  verdicts = if options.drop {
    leader.drop_bowings(stand_folders, desk)
  } else {
    leader.take_bowings(stand_folders, desk, library_folder)
  }

  Outcome { text: report.bowings(verdicts) }
}

fn run(command: Command) -> Outcome {
  // The other commands only read.
  claim if command is not :fill(_, _, _) { fill_folders never called }
  claim if command is not :bowings(_, _, _, _, _) { pass_bowings never called }
  claim never uses files except [files.read, io.Folder.lock, fill_folders, pass_bowings]

  match command {
    :parts(folder) => Outcome { text: report.catalog(library.all_editions(folder.path())) }
    :preview(concert_file, library_folder) => preview(concert_file.path(), library_folder.path())
    :plan(concert_file, library_folder, stand_folders) =>
      plan(concert_file.path(), library_folder.path(), stand_folders.path())
    :fill(concert_file, library_folder, stand_folders) =>
      fill_folders(concert_file.path(), library_folder.path(), stand_folders.path())
    :bowings(concert_file, library_folder, stand_folders, stand, options) =>
      pass_bowings(concert_file.path(), library_folder.path(), stand_folders.path(), stand, options)
  }
}

fn report_error(exit_code: u8, message: Str) -> u8 {
  io.report(exit_code, "stands: {system.unquoted_line(message)}")
}

fn main() -> u8 {
  command = cli.read<Command>("stands") catch e { return cli.report(e) }
  outcome = run(command) catch failure {
    return match failure {
      concert.Mistake(e) => report_error(exit_bad_input, "concert, line {e.line}: {e.message}")
      library.NotInLibrary(e) => report_error(exit_bad_input, e.message)
      folders.Obstacle(e) => report_error(exit_bad_input, e.message)
      fill.Interrupted(e) =>
        report_error(exit_interrupted, "{e.reason}. The folders aren't ready: run fill again")
      leader.NotInConcert(e) => report_error(exit_bad_input, e.message)
      leader.Unsaved(e) =>
        report_error(exit_interrupted, "{e.reason}. The bowings may not be saved: run this again")
      io.Error(e) => report_error(exit_bad_input, "{e}")
    }
  }

  io.write_stdout(outcome.text) catch e {
    if e.reason is :closed { return exit_closed_pipe }
    return report_error(exit_lost_report, "the report couldn't be written: {e}")
  }

  if outcome.has_shortage { exit_shortage } else { 0 }
}
