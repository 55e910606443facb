// The preview command: who gets which file, what's uncovered, and which concerts are refused.
import server/scenarios { main_host, write_file }
import ./helpers { every_file, files_in, preview_of, printed, refused, run_fill, with_library }
import ./samples { carmen, egmont_h, sample_library }

const gala = """
  stand Flutes
    Ann: Flute 1
  stand Horns
    Hal: Horn 1
    Ida: Horn 2
  stand Violins
    Bea: Violin 1a
    Cal: Violin 1b

  piece Egmont
  edition Henle

  piece Bolero
  edition Durand
  stand Piccolo
    Dee: Flute 3 and Piccolo
  """

test "preview lists each folder in concert order" with scenarios {
  with_library(sample_library, () => {
    expect preview_of(gala) == printed("""
      Flutes
        01 Egmont [Henle] Flute 1.pdf   Ann (Flute 1)
        02 Bolero [Durand] Flute 1.pdf  Ann (Flute 1)

      Horns
        01 Egmont [Henle] Horn 1.pdf      Hal (Horn 1)
        01 Egmont [Henle] Horn 2.pdf      Ida (Horn 2)
        02 Bolero [Durand] Horns 1-2.pdf  Hal (Horn 1), Ida (Horn 2)

      Violins
        01 Egmont [Henle] Violin 1.pdf    Bea (Violin 1a), Cal (Violin 1b)
        02 Bolero [Durand] Violin Ia.pdf  Bea (Violin 1a)
        02 Bolero [Durand] Violin Ib.pdf  Cal (Violin 1b)

      Piccolo
        02 Bolero [Durand] Flute 3 and Piccolo.pdf  Dee (Flute 3, Piccolo)

      No shortages.
      """)
  })
}

test "within a piece, a player may have two stands" with scenarios {
  with_library(files_in("Carmen/Peters", ["Celesta.pdf", "Piano.pdf"]), () => {
    piano = "stand Piano\n  Pat: Piano\n"
    expect preview_of("{piano}\n{carmen}{piano}stand Celesta\n  Pat: Celesta\n") == printed("""
      Piano
        01 Carmen [Peters] Piano.pdf  Pat (Piano)

      Celesta
        01 Carmen [Peters] Celesta.pdf  Pat (Celesta)

      No shortages.
      """)
  })
}

test "a part that only another edition has is a shortage" with scenarios {
  with_library(sample_library, () => {
    write_file("library/Bolero/Durand/Flute 1.musicxml", "the same part")
    write_file("library/Bolero/Durand/Horn 1.pdf", "a closer fit")
    write_file("library/Bolero/Durand/Oboe 1.pdf", "")
    seating = "stand Solo\n Ann: Flute 1\n Oli: Oboe 1\n Bea: Violin 1\n Hal: Horn 1\n"
    expect preview_of("{seating}piece bolero\nedition DURAND") == printed(
      """
        Solo
          01 Bolero [Durand] Flute 1.musicxml  Ann (Flute 1)
          01 Bolero [Durand] Flute 1.pdf       Ann (Flute 1)
          01 Bolero - MISSING Oboe 1.txt       Oli (Oboe 1)
          01 Bolero - MISSING Violin 1.txt     Bea (Violin 1)
          01 Bolero [Durand] Horn 1.pdf        Hal (Horn 1)

        Uncovered in the library
          Bolero [Durand]  Flute 3 and Piccolo.pdf  nobody plays Flute 3, Piccolo
          Bolero [Durand]  Horns 1-2.pdf            nobody plays Horn 2
          Bolero [Durand]  Violin Ia.pdf            nobody plays Violin 1a
          Bolero [Durand]  Violin Ib.pdf            nobody plays Violin 1b
          Bolero [Durand]  Oboe 1.pdf               skipped: it's empty

        Several files fit, so all are given
          Bolero [Durand]  Flute 1 for Ann: Flute 1.musicxml, Flute 1.pdf

        SHORTAGES
          Bolero [Durand]  no Oboe 1 for Oli at Solo
          Bolero [Durand]  no Violin 1 for Bea at Solo; it has Violin 1a, Violin 1b
        """,
      exit_code: 1,
    )
  })
}

test "a key chooses between files, and an undivided seat doesn't get a divided one" with scenarios {
  egmont_files = files_in("Egmont/Henle", [
    "Clarinet 1 in A.pdf",
    "Clarinet 1 in Bb.pdf",
    "Violin 1a.pdf",
    "Violin 1b.pdf",
  ])

  with_library(egmont_files + ["Syrinx/Jobert/Flute.pdf"], () => {
    concert = """
      stand Clarinet
        Cal: Clarinet 1 in Bb
      stand Violins
        Bea: Violin 1

      piece egmont
      edition HENLE

      piece Syrinx
      edition Jobert
      tacet all
      stand Solo
        Ann: Flute 1
      """
    expect preview_of(concert) == printed(
      """
        Clarinet
          01 Egmont [Henle] Clarinet 1 in Bb.pdf  Cal (Clarinet 1 in Bb)

        Violins
          01 Egmont - MISSING Violin 1.txt  Bea (Violin 1)

        Solo
          02 Syrinx [Jobert] Flute.pdf  Ann (Flute 1)

        Uncovered in the library
          Egmont [Henle]  Clarinet 1 in A.pdf  nobody plays Clarinet 1 in A
          Egmont [Henle]  Violin 1a.pdf        nobody plays Violin 1a
          Egmont [Henle]  Violin 1b.pdf        nobody plays Violin 1b

        SHORTAGES
          Egmont [Henle]  no Violin 1 for Bea at Violins; it has Violin 1a, Violin 1b
        """,
      exit_code: 1,
    )
  })
}

test "a file that a closer fit leaves out is reported" with scenarios {
  with_library(sample_library, () => {
    write_file("library/Egmont/Henle/Horns 1-2.pdf", "both")
    expect preview_of(gala).stdout.contains("Horns 1-2.pdf  not needed, as other files fit better")
  })
}

test "an abbreviation, a page number or a date doesn't send a file to another player"
    with scenarios {
  files = files_in("Egmont/H", [
    "B. Clarinet.pdf",
    "E. Horn.pdf",
    "Flute 1_0001.tif",
    "Flute 1_0002.tif",
    "Violin 1 - 12.03.26.pdf",
    "C.P.E. Bach - Viola.pdf",
  ])

  with_library(files, () => {
    winds = "stand Winds\n  Ann: Flute 1\n  Bea: Flute 2\n  Cal: Clarinet 1\n  Hal: Horn 1\n"
    expect preview_of("{winds}stand Strings\n  Ida: Violin 2\n  Jo: Viola\n{egmont_h}") == printed(
      """
        Winds
          01 Egmont - MISSING Flute 1.txt     Ann (Flute 1)
          01 Egmont - MISSING Flute 2.txt     Bea (Flute 2)
          01 Egmont - MISSING Clarinet 1.txt  Cal (Clarinet 1)
          01 Egmont - MISSING Horn 1.txt      Hal (Horn 1)

        Strings
          01 Egmont - MISSING Violin 2.txt       Ida (Violin 2)
          01 Egmont [H] C.P.E. Bach - Viola.pdf  Jo (Viola)

        Uncovered in the library
          Egmont [H]  B. Clarinet.pdf          skipped: its name doesn't say which parts it has
          Egmont [H]  E. Horn.pdf              skipped: its name doesn't say which parts it has
          Egmont [H]  Flute 1_0001.tif         skipped: its name doesn't say which parts it has
          Egmont [H]  Flute 1_0002.tif         skipped: its name doesn't say which parts it has
          Egmont [H]  Violin 1 - 12.03.26.pdf  skipped: its name doesn't say which parts it has

        SHORTAGES
          Egmont [H]  no Flute 1 for Ann at Winds
          Egmont [H]  no Flute 2 for Bea at Winds
          Egmont [H]  no Clarinet 1 for Cal at Winds
          Egmont [H]  no Horn 1 for Hal at Winds
          Egmont [H]  no Violin 2 for Ida at Strings
        """,
      exit_code: 1,
    )
  })
}

// Concerts that are refused.

test "a concert that can't be followed is refused" with scenarios {
  with_library(sample_library, () => {
    expect preview_of(gala.replace("Henle", "Peters"))
      == refused("the library has no Peters edition of Egmont (it has Henle)")
    expect preview_of(gala.replace("Egmont", "../library/Egmont"))
      == refused("the library has no piece called ../library/Egmont")
    expect preview_of("stand") == refused("concert, line 1: stand needs a name after it")
  })
}

test "a player's line whose number may be shared is refused" with scenarios {
  with_library(files_in("Bolero/Durand", ["Cornet 2.pdf", "Trumpet.pdf"]), () => {
    expect preview_of("stand Trumpet 2\n  Tom: Trumpet/Cornet 2\n\npiece Bolero\nedition Durand\n")
      == refused("concert, line 2: can't tell which parts Tom plays")
  })
}

test "a player's line with an abbreviated doubling is refused" with scenarios {
  files = files_in("Egmont/H", ["Oboe 2.pdf", "English Horn.pdf"])
  with_library(files, () => {
    expect preview_of("stand Oboe 2\n  Oli: Oboe 2 and E.H.\n{egmont_h}")
      == refused("concert, line 2: can't tell which parts Oli plays")
  })
}

test "a player's line that names half of an instrument is refused" with scenarios {
  files = files_in("Egmont/H", ["E-flat Clarinet.pdf", "Bass Clarinet.pdf", "Double Bass.pdf"])
  with_library(files, () => {
    doubling = each("E-flat and Bass Clarinet", "Bass Clarinet and Contrabass")
    expect preview_of("stand Clarinet 3\n  Eve: {doubling}\n{egmont_h}")
      == refused("concert, line 2: can't tell which parts Eve plays")
  })
}

const two_anns = """
  stand Flute
    Ann: Flute 1
  stand Violin
    Ann: Violin 1a

  piece Bolero
  edition Durand
  stand Flute
    Ann: Piccolo
  """

test "two players with one name are refused, and nothing is touched" with scenarios {
  with_library(sample_library, () => {
    write_file("concert", two_anns)
    before = every_file()
    expect run_fill() == refused(
      "concert, line 4: Ann already has a line in the usual seating. "
        + "Different players need different names"
    )

    expect every_file() == before
    expect not main_host().edit_disk(disk => disk.is_folder("folders"))
  })
}
