// The text that the commands print.
import printf
import unicode
import ./library { Edition }
import ./part

// File names come from other people, so they mustn't be able to control the terminal.
fn heading(text: Str) -> Text { "{printf.replace_control_chars(text)}\n" }

fn section(title: Str, rows: [List<Text>]) -> Text {
  if rows.is_empty() { return "" }
  heading(title) + unicode.format_table(rows, []).lines().map(line => "  {line}\n").join("")
}

fn join_sections(sections: [Text]) -> Text {
  sections.filter(text => not text.is_empty()).join("\n")
}

fn edition_title(edition: Edition) -> Text { "{edition.piece} [{edition.name}]" }

pub fn catalog(editions: [Edition]) -> Text {
  if editions.is_empty() {
    return "No editions found. Files belong in LIBRARY/PIECE/EDITION/.\n"
  }

  join_sections(editions.map(edition => {
    var rows = List<List<Text>>()
    for file in edition.files { rows.push([file.name, part.titles(file.parts)]) }
    for file in edition.skipped { rows.push([file.name, "skipped: {file.reason.message}"]) }
    if rows.is_empty() { rows.push(["no files"]) }
    section(edition_title(edition), rows)
  }))
}
