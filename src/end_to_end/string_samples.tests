// The string desks that the tests of bowings start from.
import server/scenarios { CommandResult, write_file }
import ./helpers { bowings, changes_by, printed, with_library }
import ./samples { durand_bolero, egmont }

pub const string_files: List<Text> = [
  "Bolero/Durand/Cello and Bass.pdf",
  "Bolero/Durand/Violin 1.pdf",
  "Bolero/Kalmus/Cello and Bass.pdf",
  "Bolero/Kalmus/Violin 1.pdf",
  "Egmont/Henle/Cello and Bass.pdf",
  "Egmont/Henle/Violin 1.pdf",
]

pub const string_desks = """
  stand Violin desk 1
    Bea: Violin 1a
  stand Violin desk 2
    Cal: Violin 1b
  stand Violin desk 3
    Dan: Violin 1a
  stand Cello desk 1
    Fay: Cello
  stand Cello desk 2
    Gus: Cello
  stand Basses
    Hal: Double Bass\n
  """

pub const two_desks = "stand Violin desk 1\n Bea: Violin 1\nstand Violin desk 2\n Cal: Violin 1\n"

pub const strings = string_desks + egmont + durand_bolero
pub const egmont_violin = "Egmont [Henle] Violin 1.pdf"
pub const egmont_cello = "Egmont [Henle] Cello and Bass.pdf"
pub const beas_copy = "folders/Violin desk 1/01 {egmont_violin}"
pub const cals_copy = "folders/Violin desk 2/01 {egmont_violin}"

// What the library's files hold.
pub const clean_violin = "Egmont/Henle/Violin 1.pdf"
pub const clean_cello = "Egmont/Henle/Cello and Bass.pdf"

// Starts with this concert's folders filled from a library of string parts.
pub fn with_filled_strings(text: Str, scene: fn()) {
  with_library(string_files, () => {
    _ = changes_by("fill", text)
    scene()
  })
}

// The arguments that choose her Egmont.
pub const beas_egmont = "'Violin desk 1' --piece Egmont"

// The report on Bea's Egmont.
pub fn verdict(word: Str, is_change: Bool) -> CommandResult {
  ending = if is_change { "Run fill to update the desks." } else { "Nothing changed." }
  printed("Violin desk 1\n  {word}  {egmont_violin}\n\n{ending}")
}

// Starts with the folders filled, and Bea's bowings for Egmont taken since.
pub fn with_beas_bowings(text: Str, scene: fn()) {
  with_filled_strings(text, () => {
    write_file(beas_copy, "bowed")
    expect bowings(beas_egmont) == verdict("taken", true)
    scene()
  })
}

pub const lacking = "marked; lacks the latest bowings"
