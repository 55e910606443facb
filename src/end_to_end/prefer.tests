// The prefer line, which chooses among files of different types.
import server/scenarios { run_command, write_file }
import ./helpers {
  bowings, changes_by, files_in, fill_with, on_folders, on_stands, preview_of, printed, refused,
  run_fill, with_library,
}
import ./movements { SplitFile }
import ./samples { carmen }

const suite = "piece Suite\nedition House\n"

test "a player gets only the preferred type, if any of their files is of it" with scenarios {
  files = files_in("Suite/House", [
    "Clarinet 1 in A.pdf",
    "Clarinet 1 in A.sib",
    "Clarinet 1 in Bb.pdf",
    "Flute 1.pdf",
    "Flute 1.sib",
    "Harp.sib",
    "Harp.tif",
    "Oboe 1.PDF",
    "Oboe 1.mscz",
  ])

  with_library(files, () => {
    winds = "stand Winds\n  Ann: Flute 1\n  Bea: Oboe 1\n  Cal: Clarinet 1\n"
    concert = "# Spring concert\nprefer pdf\n\n{winds}stand Harp\n  Dee: Harp\n{suite}"
    expect preview_of(concert) == printed("""
      Winds
        01 Suite [House] Flute 1.pdf           Ann (Flute 1)
        01 Suite [House] Oboe 1.PDF            Bea (Oboe 1)
        01 Suite [House] Clarinet 1 in A.pdf   Cal (Clarinet 1)
        01 Suite [House] Clarinet 1 in Bb.pdf  Cal (Clarinet 1)

      Harp
        01 Suite [House] Harp.sib  Dee (Harp)
        01 Suite [House] Harp.tif  Dee (Harp)

      Uncovered in the library
        Suite [House]  Clarinet 1 in A.sib  not needed, as other files fit better
        Suite [House]  Flute 1.sib          not needed, as other files fit better
        Suite [House]  Oboe 1.mscz          not needed, as other files fit better

      Several files fit, so all are given
        Suite [House]  Clarinet 1 for Cal: Clarinet 1 in A.pdf, Clarinet 1 in Bb.pdf
        Suite [House]  Harp for Dee: Harp.sib, Harp.tif

      No shortages.
      """)
  })
}

test "a better fit, or another part, needn't be of the preferred type" with scenarios {
  files = files_in("Suite/House", [
    "Flute 3.pdf", "Flute 3.sib", "Piccolo.tif", "Violin 1.pdf", "Violin 1.sib", "Violin 1b.tif",
  ])

  with_library(files, () => {
    seating = "stand Flute 3\n  Ann: Flute 3 and Piccolo\n"
      + "stand Violins\n  Bea: Violin 1a\n  Cal: Violin 1b\nstand Tuba\n  Dee: Tuba\n"
    expect preview_of("prefer .PDF\n{seating}{suite}") == printed(
      """
        Flute 3
          01 Suite [House] Flute 3.pdf  Ann (Flute 3)
          01 Suite [House] Piccolo.tif  Ann (Piccolo)

        Violins
          01 Suite [House] Violin 1.pdf   Bea (Violin 1a)
          01 Suite [House] Violin 1b.tif  Cal (Violin 1b)

        Tuba
          01 Suite - MISSING Tuba.txt  Dee (Tuba)

        Uncovered in the library
          Suite [House]  Flute 3.sib   not needed, as other files fit better
          Suite [House]  Violin 1.sib  not needed, as other files fit better

        SHORTAGES
          Suite [House]  no Tuba for Dee at Tuba
        """,
      exit_code: 1,
    )
  })
}

test "a movement that has no file of the preferred type is still given" with scenarios {
  files = files_in("Suite/House", [
    "Act 1 - Horn 1.pdf", "Act 1 - Horn 1.sib", "Act 2 - Horn 1.sib", "Act 2 - Horn 1.tif",
  ])

  with_library(files, () => {
    expect preview_of("prefer pdf\nstand Horn\n  Hal: Horn 1\n{suite}") == printed("""
      Horn
        01 Suite [House] Act 1 - Horn 1.pdf  Hal (Horn 1)
        01 Suite [House] Act 2 - Horn 1.sib  Hal (Horn 1)
        01 Suite [House] Act 2 - Horn 1.tif  Hal (Horn 1)

      Uncovered in the library
        Suite [House]  Act 1 - Horn 1.sib  not needed, as other files fit better

      Several files fit, so all are given
        Suite [House]  Horn 1 for Hal: Act 1 - Horn 1.pdf, Act 2 - Horn 1.sib, Act 2 - Horn 1.tif

      No shortages.
      """)
  })
}

test "a file that nobody gets for its type isn't needed, even if it has a part that nobody plays"
    with scenarios {
  files = files_in("Suite/House", [
    "Horns 1-2.pdf", "Horns 1-2.sib", "Horns 1-4.sib", "Oboes 1-2.pdf", "Oboes 1, 3.tif",
    "Tuba.sib",
  ])

  with_library(files, () => {
    seating = "stand Horn\n  Hal: Horn 1\nstand Oboes\n  Oli: Oboe 1\n  Pam: Oboe 3\n"
    expect preview_of("prefer pdf\n{seating}{suite}") == printed("""
      Horn
        01 Suite [House] Horns 1-2.pdf  Hal (Horn 1)

      Oboes
        01 Suite [House] Oboes 1-2.pdf   Oli (Oboe 1)
        01 Suite [House] Oboes 1, 3.tif  Pam (Oboe 3)

      Uncovered in the library
        Suite [House]  Horns 1-2.pdf  nobody plays Horn 2
        Suite [House]  Horns 1-2.sib  not needed, as other files fit better
        Suite [House]  Horns 1-4.sib  nobody plays Horn 2, Horn 3, Horn 4
        Suite [House]  Oboes 1-2.pdf  nobody plays Oboe 2
        Suite [House]  Tuba.sib       nobody plays Tuba

      No shortages.
      """)
  })
}

test "a file that only some players lose for its type still has its unplayed parts listed"
    with scenarios {
  files = files_in("Suite/House", ["Horns 1-3.pdf", "Horns 3-5.sib"])
  with_library(files, () => {
    result = preview_of("prefer pdf\nstand Horns\n  Hal: Horn 3\n  Ida: Horn 4\n{suite}")
    expect result.stdout.contains("Horns 3-5.sib  Ida (Horn 4)\n")
    expect result.stdout.contains("Horns 3-5.sib  nobody plays Horn 5\n")
  })
}

table Ending | written: Str | is_pdf: Bool {
  pdf        | ".pdf"       | true
  capitals   | ".PDF"       | true
  engraving  | ".sib"       | false
  longer     | ".xpdf"      | false
  absent     | ""           | false
}

data TypedFile { split: SplitFile, ending: Ending }
type TypedFiles = List<TypedFile> where 1 <= it.size <= 10

fn TypedFile.name(self) -> Text { "{@split.name()}{@ending.written}" }

test "a prefer line only takes away files whose movement the player has as a PDF" (
  files: TypedFiles,
) with scenarios {
  with_library(files.map(file => "Carmen/Peters/{file.name()}"), () => {
    concert = "stand Horns\n  Hal: Horn 1b\n{carmen}"
    before = preview_of(concert)
    after = preview_of("prefer pdf\n{concert}")
    expect after.exit_code == before.exit_code

    given = files.filter(file => before.stdout.contains("01 Carmen [Peters] {file.name()}  "))
    for file in files {
      gives_way = not file.ending.is_pdf and given.any(other => {
        other.ending.is_pdf and other.split.heading.movement == file.split.heading.movement
      })

      expect after.stdout.contains("01 Carmen [Peters] {file.name()}  ")
        == (given.has(file) and not gives_way)
    }
  })
}

const cellos = "stand Desk 1\n  Ann: Cello\nstand Desk 2\n  Bea: Cello\n{suite}"

test "a prefer line that's repeated, late or has two types is refused" with scenarios {
  files = files_in("Suite/House", ["Cello.pdf", "Cello.sib"])
  with_library(files, () => {
    expect preview_of("prefer pdf\nprefer tif\n{cellos}")
      == refused("concert, line 2: a concert has only one prefer line")
    expect preview_of("{cellos}prefer pdf\n")
      == refused("concert, line 7: prefer has to come before any stand or piece line")
    expect preview_of("# Spring concert\n\nprefer pdf, tif\n{cellos}")
      == refused("concert, line 3: prefer needs one type of file after it, such as pdf")
  })
}

test "a new prefer line clears the other types from filled folders, and bowings follow it"
    with scenarios {
  files = files_in("Suite/House", ["Cello.pdf", "Cello.sib"])
  with_library(files, () => {
    expect fill_with(cellos) == printed("""
      Desk 1
        add  01 Suite [House] Cello.pdf
        add  01 Suite [House] Cello.sib

      Desk 2
        add  01 Suite [House] Cello.pdf
        add  01 Suite [House] Cello.sib

      4 changes made.

      Several files fit, so all are given
        Suite [House]  Cello for Ann: Cello.pdf, Cello.sib
        Suite [House]  Cello for Bea: Cello.pdf, Cello.sib

      No shortages.
      """)

    write_file("concert", "prefer pdf\n{cellos}")
    write_file("folders/Desk 1/01 Suite [House] Cello.pdf", "Ann's bowings")
    expect bowings("'Desk 1'")
      == printed("Desk 1\n  taken  Suite [House] Cello.pdf\n\nRun fill to update the desks.")

    report = """
      Desk 1
        remove  01 Suite [House] Cello.sib

      Desk 2
        remove   01 Suite [House] Cello.sib
        replace  01 Suite [House] Cello.pdf (with bowings)

      3 changes made.

      Uncovered in the library
        Suite [House]  Cello.sib  not needed, as other files fit better

      No shortages.
      """
    expect run_command(on_folders("plan")) == printed(report.replace("made", "to make"))
    expect run_fill() == printed(report)
    expect on_stands() == Map.of_pairs([
      ("Desk 1/01 Suite [House] Cello.pdf", "Ann's bowings"),
      ("Desk 2/01 Suite [House] Cello.pdf", "Ann's bowings"),
    ])
  })
}

test "a marked copy of another type is set aside, and comes back when the line goes"
    with scenarios {
  files = files_in("Suite/House", ["Cello.pdf", "Cello.sib"])
  with_library(files, () => {
    _ = changes_by("fill", cellos)
    write_file("folders/Desk 1/01 Suite [House] Cello.sib", "Ann's pencil")
    before = on_stands()

    _ = changes_by("fill", "prefer pdf\n{cellos}")
    expect on_stands() == Map.of_pairs([
      ("Desk 1/01 Suite [House] Cello.pdf", "Suite/House/Cello.pdf"),
      ("Desk 1/Set aside/01 Suite [House] Cello.sib", "Ann's pencil"),
      ("Desk 2/01 Suite [House] Cello.pdf", "Suite/House/Cello.pdf"),
    ])

    _ = changes_by("fill", cellos)
    expect on_stands() == before
  })
}
