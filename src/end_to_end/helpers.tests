// What the tests in this folder share. They run the real main on a simulated machine, and each file
// is about one subject.
import sim
import server/scenarios { CommandResult, main_host, read_file, run_command, write_file }
import ../main

// Runs a scene on a machine whose library has these files. Each holds its own path, so a copy shows
// where it came from.
pub fn with_library(paths: [Text], scene: fn()) {
  scenarios.run(main.main, autostart: false, () => {
    for path in paths { write_file("library/{path}", path) }
    scene()
  })
}

// The paths in the library of an edition's files, such as those of "Egmont/Henle".
pub fn files_in(edition: Str, names: [Text]) -> List<Text> { names.map(name => "{edition}/{name}") }

// Running commands.

// The command line for the concert file, the library and the folders that most tests use.
pub fn on_folders(command: Str) -> Text { "{command} concert library folders" }

pub fn preview_of(text: Str) -> CommandResult {
  write_file("concert", text)
  run_command("preview concert library")
}

// Fills the folders for the concert file as it stands.
pub fn run_fill() -> CommandResult { run_command(on_folders("fill")) }

pub fn fill_with(text: Str) -> CommandResult {
  write_file("concert", text)
  run_fill()
}

pub fn bowings(arguments: Str) -> CommandResult {
  run_command("{on_folders("bowings")} {arguments}")
}

// What a command prints about the folders, without what's uncovered in the library.
pub fn changes_by(command: Str, text: Str) -> Text {
  write_file("concert", text)
  result = run_command(on_folders(command))
  expect result.stderr == ""
  expect result.exit_code == if result.stdout.contains("SHORTAGES") { 1 } else { 0 }
  result.stdout.cut_text("\n\nUncovered").0.cut_text("\n\nNo shortages").0
}

// Plans and fills, and checks that the plan was true and that nothing else was written.
pub fn plan_and_fill(text: Str) {
  write_file("concert", text)
  before = every_file()
  planned = changes_by("plan", text)
  expect every_file() == before
  expect changes_by("fill", text) == planned.replace("to make", "made")

  var (old_outside, outside) = (before, every_file())
  old_outside.retain((path, _) => not path.starts_with("folders/"))
  outside.retain((path, _) => not path.starts_with("folders/"))
  expect outside == old_outside
  expect changes_by("plan", text).ends_with("The folders are up to date.")
}

// Runs a command, and has someone else act just before one of its file operations. The test is run
// once for each operation up to `last`, which has to be past the command's end. Returns the
// command's result, and whether it ran for long enough to be interrupted.
pub fn interrupt_at_each_moment(
  arguments: Str,
  interruption: concurrent fn(),
  last: Int = 250,
) -> (CommandResult, Bool) {
  operation = each(1..=last)
  (outcome, acted) =
    sim.pause_at_file_operation(operation, 1m, () => run_command(arguments), _ => interruption())

  if operation == last { expect acted is none }  // So no moment was left out.
  (outcome, acted is not none)
}

// Reading what they print.

pub fn printed(text: Str, exit_code: Int = 0) -> CommandResult {
  CommandResult { exit_code, stdout: "{text}\n" }
}

pub fn refused(message: Str) -> CommandResult {
  CommandResult { exit_code: 2, stderr: "stands: {message}\n" }
}

// What a report says in brackets about a copy that ends up on this stand, apart from where it came
// from. `name` can leave out the number in front.
pub fn note_on(stand: Str, name: Str, report: Str) -> Text? {
  rows = try report.split_text("\n\n").first_where(block => block.starts_with("{stand}\n"))
  note = try rows.cut_text("{name} (").1
  if note.starts_with("from ") { none } else { note.cut(')').0.cut_text("; from").0 }
}

// Looking at the files.

pub const record_path = "folders/.stands/record.json"

// Every file in the stands' folders, by its path below them.
pub fn on_stands() -> Map<Text, Text> {
  var found = Map<Text, Text>()
  for path in main_host().edit_disk(disk => disk.files.keys()).sorted() {
    below = path.strip_prefix("folders/") else continue
    if not below.starts_with(".stands/") {
      found[below] = read_file(path) else panic("it was just listed")
    }
  }

  found
}

pub fn every_file() -> Map<Text, List<u8>> { main_host().edit_disk(disk => copy disk.files) }

pub fn is_set_aside(path: Str) -> Bool { path.contains("/Set aside/") }
pub fn stand_of(path: Str) -> Str { path.cut('/').0 }
