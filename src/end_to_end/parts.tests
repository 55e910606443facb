// The parts command, which shows how each name in the library is read.
import server/scenarios { run_command, write_file }
import ./helpers { files_in, printed, refused, with_library }
import ./samples { sample_library }

test "parts shows how each file is read" with scenarios {
  with_library(sample_library, () => {
    write_file("library/Bolero/Kalmus/.DS_Store", "hidden")
    write_file("library/Bolero/Kalmus/Flute 1 (2).pdf", "downloaded twice")
    write_file("library/Bolero/Kalmus/Oboe 2.pdf", "")
    write_file("library/Bolero/Kalmus/scans/Oboe 2.pdf", "in a folder")
    expect run_command("parts library") == printed("""
      Bolero [Durand]
        Flute 1.pdf              Flute 1
        Flute 3 and Piccolo.pdf  Flute 3, Piccolo
        Horns 1-2.pdf            Horn 1, Horn 2
        Violin Ia.pdf            Violin 1a
        Violin Ib.pdf            Violin 1b

      Bolero [Kalmus]
        Flute 1.pdf      Flute 1
        Oboe 1.pdf       Oboe 1
        Flute 1 (2).pdf  skipped: its name doesn't say which parts it has
        Oboe 2.pdf       skipped: it's empty
        scans            skipped: it isn't a file

      Egmont [Henle]
        Flute 1.pdf   Flute 1
        Horn 1.pdf    Horn 1
        Horn 2.pdf    Horn 2
        Violin 1.pdf  Violin 1
      """)
  })
}

test "parts reads names in many styles, and skips those that could mean several things"
    with scenarios {
  files = files_in("Bolero/Durand", [
    "02 Violin.pdf",
    "03 - Tuba.pdf",
    "2nd Oboe (Cor anglais).pdf",
    "Bass Clarinet 1a and b.pdf",
    "Bolero_Flute_1.pdf",
    "Clarinet 1 in B-flat.pdf",
    "Corni I e II.pdf",
    "Violin I div. 1 and 2.pdf",
    "Wagner - 07 Tuba.pdf",
    "2 Violin.pdf",
    "3 - Tuba.pdf",
    "Alto - Flute.pdf",
    "B. Clarinet - Tuba.pdf",
    "Clarinet 2 and E-flat.pdf",
    "Harp (2).pdf",
    "Trombones 1-2 and Bass.pdf",
    "scans/Harp.pdf",
    ".DS_Store",
  ])

  with_library(files, () => {
    write_file("library/Bolero/Durand/Viola.pdf", "")
    expect run_command("parts library") == printed("""
      Bolero [Durand]
        02 Violin.pdf               Violin
        03 - Tuba.pdf               Tuba
        2nd Oboe (Cor anglais).pdf  Oboe 2, English Horn
        Bass Clarinet 1a and b.pdf  Bass Clarinet 1a, Bass Clarinet 1b
        Bolero_Flute_1.pdf          Flute 1
        Clarinet 1 in B-flat.pdf    Clarinet 1 in Bb
        Corni I e II.pdf            Horn 1, Horn 2
        Violin I div. 1 and 2.pdf   Violin 1a, Violin 1b
        Wagner - 07 Tuba.pdf        Tuba
        2 Violin.pdf                skipped: its name doesn't say which parts it has
        3 - Tuba.pdf                skipped: its name doesn't say which parts it has
        Alto - Flute.pdf            skipped: its name doesn't say which parts it has
        B. Clarinet - Tuba.pdf      skipped: its name doesn't say which parts it has
        Clarinet 2 and E-flat.pdf   skipped: its name doesn't say which parts it has
        Harp (2).pdf                skipped: its name doesn't say which parts it has
        Trombones 1-2 and Bass.pdf  skipped: its name doesn't say which parts it has
        Viola.pdf                   skipped: it's empty
        scans                       skipped: it isn't a file
      """)
  })
}

test "a name whose number may be shared by a wind instrument is skipped" with scenarios {
  files = files_in("Bolero/Durand", [
    "Bass Clarinet and Clarinet 3.pdf",
    "Flute and Harp Concerto - Horn 1.pdf",
    "Oboe and Cor anglais.pdf",
    "Piccolo and Flute 3.pdf",
    "Timpani and Percussion 1.pdf",
    "Trumpet 2 and Cornet 2.pdf",
    "Fagotto, Kontrafagott II.pdf",
    "Flute and Piccolo 3.pdf",
    "Trumpet and Cornet 2.pdf",
  ])

  with_library(files, () => {
    expect run_command("parts library") == printed("""
      Bolero [Durand]
        Bass Clarinet and Clarinet 3.pdf      Bass Clarinet, Clarinet 3
        Flute and Harp Concerto - Horn 1.pdf  Horn 1
        Oboe and Cor anglais.pdf              Oboe, English Horn
        Piccolo and Flute 3.pdf               Piccolo, Flute 3
        Timpani and Percussion 1.pdf          Timpani, Percussion 1
        Trumpet 2 and Cornet 2.pdf            Trumpet 2, Cornet 2
        Fagotto, Kontrafagott II.pdf          skipped: its name doesn't say which parts it has
        Flute and Piccolo 3.pdf               skipped: its name doesn't say which parts it has
        Trumpet and Cornet 2.pdf              skipped: its name doesn't say which parts it has
      """)
  })
}

test "parts skips initials, pages and half-named instruments, and reads names that resemble them"
    with scenarios {
  listing = """
    Egmont [H]
      0002 Tuba.pdf                          Tuba
      02_Flute_1.pdf                         Flute 1
      12.03.26 - Violin 1.pdf                Violin 1
      B Clarinet.pdf                         Clarinet in B
      Bass Clarinet in Bb and A.pdf          Bass Clarinet in Bb, Bass Clarinet in A
      Cello and Contrabass.pdf               Cello, Double Bass
      Cl. in A. 1.pdf                        Clarinet 1 in A
      E-flat Clarinet and Bass Clarinet.pdf  E-flat Clarinet, Bass Clarinet
      Eb & Bb Clarinet.pdf                   E-flat Clarinet, Clarinet in Bb
      Horn 01.pdf                            Horn 1
      Horns_1_2.pdf                          Horn 1, Horn 2
      Oboe 2 and Oboe d'amore.pdf            Oboe 2, Oboe D'amore
      Page 1 - Flute 1.tif                   Flute 1
      Viola b.pdf                            Viola b
      Violins 9-10.pdf                       Violin 9, Violin 10
      Vln. 1a..pdf                           Violin 1a
      A and Bass Clarinet.pdf                skipped: its name doesn't say which parts it has
      B.Tbn.pdf                              skipped: its name doesn't say which parts it has
      Bass Clarinet and Contrabass.pdf       skipped: its name doesn't say which parts it has
      Bass Clarinet and E-flat.pdf           skipped: its name doesn't say which parts it has
      C. Bsn.pdf                             skipped: its name doesn't say which parts it has
      Clarinet, contrabass.pdf               skipped: its name doesn't say which parts it has
      Eb and Bass Clarinet.pdf               skipped: its name doesn't say which parts it has
      Flute 1_12.tif                         skipped: its name doesn't say which parts it has
      Oboe 2 and E.H..pdf                    skipped: its name doesn't say which parts it has
      Oboe, d'amore.pdf                      skipped: its name doesn't say which parts it has
      Ravel - 07 A. Fl.pdf                   skipped: its name doesn't say which parts it has
      Tuba, Contrabass.pdf                   skipped: its name doesn't say which parts it has
      Tuba_0002.tif                          skipped: its name doesn't say which parts it has
      Viola 1.2.26.pdf                       skipped: its name doesn't say which parts it has
    """
  files = listing.lines()[1..].map(row => "Egmont/H/{row.trim().cut_text("  ").0}")
  with_library(files, () => { expect run_command("parts library") == printed(listing) })
}

test "a library that's missing or has no editions" with scenarios {
  with_library(sample_library, () => {
    expect run_command("parts nowhere") == refused(`"nowhere": no such file or folder`)
    expect run_command("parts library/Egmont")
      == printed("No editions found. Files belong in LIBRARY/PIECE/EDITION/.")
  })
}
