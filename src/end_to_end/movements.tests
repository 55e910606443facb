// Editions whose parts are split into files by movement.
import server/scenarios
import ./helpers { files_in, preview_of, printed, with_library }
import ./samples { carmen }

test "a player gets the best file under each title" with scenarios {
  files = files_in("Carmen/Peters", [
    "Act 1 - Horns 1-2.pdf",
    "Act 1 - Violin 1.pdf",
    "Act 1 - Violin 1b.pdf",
    "Act 2 - Horn 1.pdf",
    "Act 2 - Horn 2.pdf",
    "Act 2 - Horns 1-2.pdf",
    "Act 2 - Violin 1.pdf",
    "Act 3 - Horn 1.pdf",
  ])

  with_library(files, () => {
    horns = "stand Horn 1\n  Hal: Horn 1\nstand Horn 2\n  Ida: Horn 2\n"
    expect preview_of("{horns}stand Violins\n  Cal: Violin 1b\n\n{carmen}") == printed("""
      Horn 1
        01 Carmen [Peters] Act 1 - Horns 1-2.pdf  Hal (Horn 1)
        01 Carmen [Peters] Act 2 - Horn 1.pdf     Hal (Horn 1)
        01 Carmen [Peters] Act 3 - Horn 1.pdf     Hal (Horn 1)

      Horn 2
        01 Carmen [Peters] Act 1 - Horns 1-2.pdf  Ida (Horn 2)
        01 Carmen [Peters] Act 2 - Horn 2.pdf     Ida (Horn 2)

      Violins
        01 Carmen [Peters] Act 1 - Violin 1b.pdf  Cal (Violin 1b)
        01 Carmen [Peters] Act 2 - Violin 1.pdf   Cal (Violin 1b)

      Uncovered in the library
        Carmen [Peters]  Act 1 - Violin 1.pdf   not needed, as other files fit better
        Carmen [Peters]  Act 2 - Horns 1-2.pdf  not needed, as other files fit better

      Several files fit, so all are given
        Carmen [Peters]  Horn 1 for Hal: Act 1 - Horns 1-2.pdf, Act 2 - Horn 1.pdf, Act 3 - Horn 1.pdf
        Carmen [Peters]  Horn 2 for Ida: Act 1 - Horns 1-2.pdf, Act 2 - Horn 2.pdf
        Carmen [Peters]  Violin 1b for Cal: Act 1 - Violin 1b.pdf, Act 2 - Violin 1.pdf

      No shortages.
      """)
  })
}

test "digits, one letter, the piece's name and case don't make another title" with scenarios {
  files = files_in("Carmen/Peters", [
    "03 - Horns 1-2.pdf",
    "B - Horns 1-2.pdf",
    "BIZET - 08 Oboes 1-2.pdf",
    "Bizet - Carmen - 07 Oboe 1.pdf",
    "Carmen - Horn 1.pdf",
    "Horns 1-2.pdf",
  ])

  with_library(files, () => {
    seating = "stand Horns\n  Hal: Horn 1\n  Ida: Horn 2\nstand Oboe\n  Oli: Oboe 1\n"
    expect preview_of("{seating}\n{carmen}tacet Ida\n") == printed("""
      Horns
        01 Carmen [Peters] Carmen - Horn 1.pdf  Hal (Horn 1)

      Oboe
        01 Carmen [Peters] Bizet - Carmen - 07 Oboe 1.pdf  Oli (Oboe 1)

      Uncovered in the library
        Carmen [Peters]  03 - Horns 1-2.pdf        nobody plays Horn 2
        Carmen [Peters]  B - Horns 1-2.pdf         nobody plays Horn 2
        Carmen [Peters]  BIZET - 08 Oboes 1-2.pdf  nobody plays Oboe 2
        Carmen [Peters]  Horns 1-2.pdf             nobody plays Horn 2

      No shortages.
      """)
  })
}

// What may stand before a part, and which of Carmen's movements its writer means.
pub table Heading | written: Str             | movement: Str {
  plain           | ""                       | ""
  sorted          | "03 - "                  | ""
  lettered        | "É - "                   | ""
  piece           | "CARMEN - "              | ""
  first           | "Act 1 - "               | "1"
  capitals        | "ACT 1 - 05 "            | "1"
  surrounded      | "7 - Act 1 - Carmen - "  | "1"
  second          | "Act 2 - "               | "2"
  first_scene     | "Act 1 - Scene 1 - "     | "1.1"
  later_scene     | "Act 2 - b - Scene 1 - " | "2.1"
  roman           | "III - "                 | "3"
}

// How well each file suits Horn 1b. Lower is better.
pub table Scoring | written: Str  | has_part: Bool | misfit: Int {
  own             | "Horn 1b"     | true           | 0
  chair           | "Horn 1"      | true           | 1
  keyed           | "Horn 1 in F" | true           | 1
  pair            | "Horns 1-2"   | true           | 2
  neighbor        | "Horn 2"      | false          | 0
}

pub data SplitFile { heading: Heading, scoring: Scoring }

type SplitFiles = List<SplitFile> where 1 <= it.size <= 8

pub fn SplitFile.name(self) -> Text { "{@heading.written}{@scoring.written}" }

test "however an edition is split, a player has each movement that they're in" (files: SplitFiles)
    with scenarios {
  with_library(files.map(file => "Carmen/Peters/{file.name()}.pdf"), () => {
    result = preview_of("stand Horns\n  Hal: Horn 1b\n{carmen}")
    playable = files.filter(file => file.scoring.has_part)
    expect result.exit_code == if playable.is_empty() { 1 } else { 0 }

    for file in files {
      is_bettered = playable.any(other => {
        other.heading.movement == file.heading.movement
          and other.scoring.misfit < file.scoring.misfit
      })

      expect result.stdout.contains("01 Carmen [Peters] {file.name()}.pdf")
        == (file.scoring.has_part and not is_bettered)
    }
  })
}
