// What plan and fill do with clean copies and notices, and which folders they refuse.
import server/scenarios { main_host, remove_file, run_command, write_file }
import ./helpers {
  changes_by, files_in, fill_with, on_folders, on_stands, printed, refused, run_fill, with_library,
}
import ./samples { duet, egmont, left_flute, right_horn, sample_library, with_marked_duet }

test "the first plan adds everything, and writes nothing" with scenarios {
  with_library(sample_library, () => {
    expect changes_by("plan", duet) == """
      Left
        add  01 Egmont [Henle] Flute 1.pdf

      Right
        add  01 Egmont [Henle] Horn 1.pdf

      2 changes to make.
      """
    expect not main_host().edit_disk(disk => disk.is_folder("folders"))
  })
}

test "fill does what was planned, and then there's nothing to do" with scenarios {
  with_library(sample_library, () => {
    planned = changes_by("plan", duet)
    expect changes_by("fill", duet) == planned.replace("to make", "made")
    expect on_stands() == Map.of_pairs([
      (left_flute, "Egmont/Henle/Flute 1.pdf"),
      (right_horn, "Egmont/Henle/Horn 1.pdf"),
    ])
    expect changes_by("fill", each(duet, duet.replace("Left", "LEFT")))
      == "The folders are up to date."
  })
}

test "a seating change replaces only what it has to" with scenarios {
  with_marked_duet(() => {
    expect changes_by("fill", duet.replace("Horn 1", "Horn 2")) == """
      Right
        remove  01 Egmont [Henle] Horn 1.pdf
        add     01 Egmont [Henle] Horn 2.pdf

      Left
        keep  01 Egmont [Henle] Flute 1.pdf (marked)

      2 changes made.
      """
    expect on_stands() == Map.of_pairs([
      (left_flute, "Ann's pencil"),
      ("Right/01 Egmont [Henle] Horn 2.pdf", "Egmont/Henle/Horn 2.pdf"),
    ])
  })
}

test "a concert is planned, filled and reseated, and a missing edition changes nothing"
    with scenarios {
  with_library(files_in("Egmont/Henle", ["Cello.pdf", "Flute 1.pdf"]), () => {
    flute = "stand Flute\n  Ann: Flute 1 and Piccolo\n"
    write_file("concert", "{flute}stand Desk 1\n  Bea: Cello\nstand Desk 2\n  Cal: Cello\n{egmont}")
    report = """
      Flute
        add  01 Egmont [Henle] Flute 1.pdf
        add  01 Egmont - MISSING Piccolo.txt

      Desk 1
        add  01 Egmont [Henle] Cello.pdf

      Desk 2
        add  01 Egmont [Henle] Cello.pdf

      4 changes to make.

      SHORTAGES
        Egmont [Henle]  no Piccolo for Ann at Flute
      """
    expect run_command(on_folders("plan")) == printed(report, exit_code: 1)
    expect run_fill() == printed(report.replace("to make", "made"), exit_code: 1)

    write_file("library/Egmont/Henle/Piccolo.pdf", "piccolo")
    write_file("folders/Desk 1/01 Egmont [Henle] Cello.pdf", "Bea's pencil")
    write_file("folders/Desk 2/01 Egmont [Henle] Cello.pdf", "")
    write_file("folders/Flute/Warm-ups.pdf", "scales")
    swapped = "{flute}stand Desk 1\n  Cal: Cello\nstand Desk 2\n  Bea: Cello\n{egmont}"
    expect fill_with(swapped) == printed("""
      Flute
        remove  01 Egmont - MISSING Piccolo.txt
        add     01 Egmont [Henle] Piccolo.pdf

      Desk 2
        set aside  01 Egmont [Henle] Cello.pdf (empty)
        add        01 Egmont [Henle] Cello.pdf

      Desk 1
        keep  01 Egmont [Henle] Cello.pdf (marked)

      Other files, left alone
        Flute/Warm-ups.pdf

      4 changes made.

      No shortages.
      """)

    before = on_stands()
    expect fill_with(swapped.replace("Henle", "Kalmus"))
      == refused("the library has no Kalmus edition of Egmont (it has Henle)")
    expect on_stands() == before
  })
}

test "a corrected part replaces a clean copy, and a marked one is reported" with scenarios {
  with_marked_duet(() => {
    write_file("library/Egmont/Henle/Flute 1.pdf", "corrected flute")
    write_file("library/Egmont/Henle/Horn 1.pdf", "corrected horn")
    expect changes_by("fill", duet) == """
      Left
        keep  01 Egmont [Henle] Flute 1.pdf (marked; the library's file has changed since)

      Right
        replace  01 Egmont [Henle] Horn 1.pdf

      1 change made.
      """
    expect on_stands()
      == Map.of_pairs([(left_flute, "Ann's pencil"), (right_horn, "corrected horn")])
    expect changes_by("fill", duet.replace("Left", "Center")).contains("has changed since")
    expect changes_by("plan", duet.replace("Left", "Center")).contains("has changed since")
  })
}

test "a shortage notice stays on the stand until the part arrives" with scenarios {
  with_library(sample_library, () => {
    doubling = duet.replace("Flute 1", "Flute 1 and Piccolo")
    _ = changes_by("fill", doubling)
    expect on_stands()["Left/01 Egmont - MISSING Piccolo.txt"] == """
      MISSING PART
      Egmont: Piccolo, for Ann.
      The library has no file for this part in the Henle edition.\n
      """

    write_file("library/Egmont/Henle/Ottavino.pdf", "found")
    _ = changes_by("fill", doubling)
    expect on_stands().keys() == [left_flute, "Left/01 Egmont [Henle] Ottavino.pdf", right_horn]
  })
}

test "a copy that has been emptied is set aside, and the player gets their part" with scenarios {
  with_marked_duet(() => {
    write_file("folders/{right_horn}", "")
    expect changes_by("fill", duet) == """
      Right
        set aside  01 Egmont [Henle] Horn 1.pdf (empty)
        add        01 Egmont [Henle] Horn 1.pdf

      Left
        keep  01 Egmont [Henle] Flute 1.pdf (marked)

      2 changes made.
      """
    expect on_stands()[right_horn] == "Egmont/Henle/Horn 1.pdf"

    // It doesn't come back, or follow its player.
    remove_file("folders/{right_horn}")
    _ = changes_by("fill", each(duet, duet.replace("Right", "Center")))
    expect on_stands().values().has("Egmont/Henle/Horn 1.pdf")
    expect on_stands()["Right/Set aside/01 Egmont [Henle] Horn 1.pdf"] == ""
  })
}

test "folders that can't be filled are refused" with scenarios {
  with_library(sample_library, () => {
    write_file("concert", duet)
    write_file("blocked/Left/01 Egmont [Henle] Flute 1.pdf/page 1", "")
    expect run_command("plan concert library blocked") == refused(
      "blocked/Left/01 Egmont [Henle] Flute 1.pdf isn't a file, and is in the way of a part"
    )

    write_file("damaged/.stands/record.json", "\{")
    damaged = run_command("plan concert library damaged")
    expect damaged.exit_code == 2 and damaged.stderr.contains("record.json can't be read")

    long = "{"x".repeat(230)} - Flute 1.pdf"
    write_file("library/Egmont/Henle/{long}", "a long name")
    expect run_command(on_folders("plan"))
      == refused("this name is too long for a file: 01 Egmont [Henle] {long}")
  })
}

test "the folders can't overlap the library" with scenarios {
  with_library(sample_library, () => {
    write_file("concert", duet)
    expect run_command("{each("plan", "fill")} concert library {each("library", "library/a", ".")}")
      == refused("the library and the folders can't be inside one another")
  })
}
