// The text that the commands print.
import printf
import unicode
import ./assignment { AssignedPiece, Assignment }
import ./contents { Item }
import ./folders
import ./leader { Verdicts }
import ./library { Edition }
import ./part
import ./plan { Held, Step, Wanted }
import ./survey { Survey }

// File names come from other people, so they mustn't be able to control the terminal.
fn heading(text: Str) -> Text { "{printf.replace_control_chars(text)}\n" }

fn block(title: Str, rows: [List<Text>]) -> Text {
  if rows.is_empty() { return "" }
  heading(title) + unicode.format_table(rows, []).lines().map(line => "  {line}\n").join("")
}

fn join_blocks(blocks: [Text]) -> Text { blocks.filter(text => not text.is_empty()).join("\n") }

fn edition_title(edition: Edition) -> Text { "{edition.piece} [{edition.name}]" }

pub fn catalog(editions: [Edition]) -> Text {
  if editions.is_empty() {
    return "No editions found. Files belong in LIBRARY/PIECE/EDITION/.\n"
  }

  join_blocks(editions.map(edition => {
    var rows = List<List<Text>>()
    for file in edition.files { rows.push([file.name, part.titles(file.parts)]) }
    for file in edition.skipped { rows.push([file.name, "skipped: {file.reason.message}"]) }
    if rows.is_empty() { rows.push(["no files"]) }
    block(edition_title(edition), rows)
  }))
}

fn folder_block(stand: Str, items: [Item]) -> Text {
  block(stand, items.map(item => {
    readers = item.players().map(player => {
      own = item.readers.filter(reader => reader.player == player).map(reader => reader.part)
      "{player} ({part.titles(own)})"
    })

    [item.file_name(), readers.join(", ")]
  }))
}

fn shortage_row(edition: Edition, short: Assignment) -> List<Text> {
  similar = edition.files
    .flat_map(file => file.parts)
    .filter(offered => offered.instrument == short.part.instrument)
  hint = if similar.is_empty() { "" } else { "; it has {part.titles(Set.of(similar).keys())}" }
  [edition_title(edition), "no {short.part.title()} for {short.player} at {short.stand}{hint}"]
}

fn leftover_rows(piece: AssignedPiece) -> List<List<Text>> {
  title = edition_title(piece.edition)
  var rows = List<List<Text>>()
  for file in piece.edition.files {
    unplayed = piece.unplayed(file)
    if not unplayed.is_empty() and not piece.leaves_out_by_type(file) {
      rows.push([title, file.name, "nobody plays {part.titles(unplayed)}"])
    } else if not piece.hands_out(file) {
      rows.push([title, file.name, "not needed, as other files fit better"])
    }
  }

  for file in piece.edition.skipped {
    rows.push([title, file.name, "skipped: {file.reason.message}"])
  }

  rows
}

fn tie_rows(piece: AssignedPiece) -> List<List<Text>> {
  piece.assignments.filter(given => given.files.size > 1).map(given => [
    edition_title(piece.edition),
    "{given.part.title()} for {given.player}: {given.files.join(", ")}",
  ])
}

// The shortages come last, where they stay on the screen.
fn coverage(program: [AssignedPiece]) -> Text {
  shortages = program.flat_map(piece => {
    piece.shortages().map(short => shortage_row(piece.edition, short))
  })

  join_blocks([
    block("Uncovered in the library", program.flat_map(piece => leftover_rows(piece))),
    block("Several files fit, so all are given", program.flat_map(piece => tie_rows(piece))),
    block("SHORTAGES", shortages),
    if shortages.is_empty() { "No shortages.\n" } else { "" },
  ])
}

pub fn preview(program: [AssignedPiece], items: [Item]) -> Text {
  stands = items.group_by(item => copy item.stand).map((stand, own) => folder_block(stand, own))
  join_blocks(stands + [coverage(program)])
}

// A copy that's the same as a fresh one may count as marked, but it would be odd to say so.
fn marking_note(held: Held, wanted: Wanted) -> List<Text> {
  if held.fingerprint == wanted.fingerprint { return [] }
  if wanted.has_bowings() {
    has_latest =
      held.history.bowings.has(wanted.fingerprint) or held.history.original == wanted.fingerprint
    return if has_latest { ["marked"] } else { ["marked", "lacks the latest bowings"] }
  }

  is_outdated = wanted.item.content is :file(_)
    and held.history.original is some(original)
    and original != wanted.fingerprint
  if is_outdated { ["marked", "the library's file has changed since"] } else { ["marked"] }
}

fn row(action: Str, name: Str, notes: [Text] = []) -> List<Text> {
  if notes.is_empty() { [action, name] } else { [action, "{name} ({notes.join("; ")})"] }
}

fn fresh_row(action: Str, wanted: Wanted) -> List<Text> {
  notes: List<Text> = if wanted.has_bowings() { ["with bowings"] } else { [] }
  row(action, wanted.item.file_name(), notes)
}

// The stand that a step is listed under, and its line. A clean copy that's kept doesn't have one,
// and nor does a copy that stays aside.
fn step_row(step: Step) -> (Text, List<Text>)? {
  match step {
    :keep(held, wanted) => {
      notes = marking_note(held, wanted)
      if notes.is_empty() { none } else { (held.stand, row("keep", held.name, notes)) }
    }
    :move(held, wanted) => {
      notes = marking_note(held, wanted) + ["from {folders.path_of(held)}"]
      (wanted.item.stand, row("move in", wanted.item.file_name(), notes))
    }
    :replace(_, wanted) => (wanted.item.stand, fresh_row("replace", wanted))
    :add(wanted) => (wanted.item.stand, fresh_row("add", wanted))
    :set_aside(held) =>
      (held.stand, row("set aside", held.name, [if held.is_empty { "empty" } else { "marked" }]))
    :leave_aside(_) => none
    :remove(held) => (held.stand, row("remove", held.name))
  }
}

fn outdated_bowings(steps: [Step]) -> Text {
  labels = steps.filter_map(step => match step {
    :keep(_, wanted)
      | :move(_, wanted)
      | :replace(_, wanted)
      | :add(wanted) => if wanted.bowed?.is_outdated == true {
        some(wanted.item.label())
      } else {
        none
      }
    :set_aside(_) | :leave_aside(_) | :remove(_) => none
  })

  files = Set.of(labels).keys()
  block("Bowings made before the library's file changed", files.map(label => [label]))
}

fn changes(survey: Survey, state: Str) -> Text {
  stands = survey.steps.filter_map(step => step_row(step)).group_by(((stand, _)) => copy stand)
  count = survey.steps.count(step => step is not :keep(_, _) | :leave_aside(_))
  summary = if count == 0 {
    "The folders are up to date."
  } else {
    "{count.with_noun("change", "changes")} {state}."
  }

  join_blocks(
    stands.map((stand, rows) => block(stand, rows.map(((_, cells)) => cells)))
      + [block("Other files, left alone", survey.strangers.map(path => [path])), "{summary}\n"]
      + [outdated_bowings(survey.steps)]
  )
}

pub fn planned(program: [AssignedPiece], survey: Survey) -> Text {
  join_blocks([changes(survey, "to make"), coverage(program)])
}

pub fn filled(program: [AssignedPiece], survey: Survey, rescued: [Text]) -> Text {
  join_blocks([
    changes(survey, "made"),
    block("Being marked during the fill, so set aside after all", rescued.map(path => [path])),
    coverage(program),
  ])
}

pub fn bowings(verdicts: Verdicts) -> Text {
  is_changed = verdicts.by_file.any((_, verdict) => verdict.is_change)
  join_blocks([
    block(verdicts.stand, verdicts.by_file.map((file, verdict) => row(verdict.word, file.label()))),
    if is_changed { "Run fill to update the desks.\n" } else { "Nothing changed.\n" },
  ])
}
