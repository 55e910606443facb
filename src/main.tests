// These tests run the real main on a simulated machine.
import server/scenarios { CommandResult, run_command, write_file }

const library_files: List<Text> = [
  "Bolero/Durand/Flute 1.pdf",
  "Bolero/Durand/Flute 3 and Piccolo.pdf",
  "Bolero/Durand/Horns 1-2.pdf",
  "Bolero/Durand/Violin Ia.pdf",
  "Bolero/Durand/Violin Ib.pdf",
  "Bolero/Kalmus/Flute 1.pdf",
  "Bolero/Kalmus/Oboe 1.pdf",
  "Egmont/Henle/Flute 1.pdf",
  "Egmont/Henle/Horn 1.pdf",
  "Egmont/Henle/Horn 2.pdf",
  "Egmont/Henle/Violin 1.pdf",
]

// Each file in the library holds its own path, so a copy shows where it came from.
fn with_library(scene: fn()) {
  scenarios.run(main, autostart: false, () => {
    for path in library_files { write_file("library/{path}", path) }
    scene()
  })
}

fn printed(text: Str, exit_code: Int = 0) -> CommandResult {
  CommandResult { exit_code, stdout: "{text}\n" }
}

fn refused(message: Str) -> CommandResult {
  CommandResult { exit_code: 2, stderr: "stands: {message}\n" }
}

test "parts shows how each file is read" with scenarios {
  with_library(() => {
    write_file("library/Bolero/Kalmus/.DS_Store", "hidden")
    write_file("library/Bolero/Kalmus/Flute 1 (2).pdf", "downloaded twice")
    write_file("library/Bolero/Kalmus/Oboe 2.pdf", "")
    write_file("library/Bolero/Kalmus/scans/Oboe 2.pdf", "in a folder")
    expect run_command("parts library") == printed("""
      Bolero [Durand]
        Flute 1.pdf              Flute 1
        Flute 3 and Piccolo.pdf  Flute 3, Piccolo
        Horns 1-2.pdf            Horn 1, Horn 2
        Violin Ia.pdf            Violin 1a
        Violin Ib.pdf            Violin 1b

      Bolero [Kalmus]
        Flute 1.pdf      Flute 1
        Oboe 1.pdf       Oboe 1
        Flute 1 (2).pdf  skipped: its name doesn't say which parts it has
        Oboe 2.pdf       skipped: it's empty
        scans            skipped: it isn't a file

      Egmont [Henle]
        Flute 1.pdf   Flute 1
        Horn 1.pdf    Horn 1
        Horn 2.pdf    Horn 2
        Violin 1.pdf  Violin 1
      """)
  })
}

test "a library that's missing or has no editions" with scenarios {
  with_library(() => {
    expect run_command("parts nowhere") == refused(`"nowhere": no such file or folder`)
    expect run_command("parts library/Egmont")
      == printed("No editions found. Files belong in LIBRARY/PIECE/EDITION/.")
  })
}
