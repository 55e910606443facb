// These tests run the real main on a simulated machine.
import server/scenarios {
  check_concurrent, main_host, read_file, remove_file, run_command, write_file,
}
import ./end_to_end/helpers {
  bowings, changes_by, every_file, files_in, fill_with, interrupt_at_each_moment, is_set_aside,
  note_on, on_folders, on_stands, plan_and_fill, printed, refused, run_fill, with_library,
}
import ./end_to_end/samples { ann_at, bolero_h, cello, durand_bolero, egmont, egmont_h }
import ./end_to_end/string_samples {
  beas_copy, beas_egmont, cals_copy, clean_cello, clean_violin, egmont_cello, egmont_violin,
  lacking, string_desks, strings, two_desks, verdict, with_beas_bowings, with_filled_strings,
}

test "bowings are taken from marked copies, and no copy changes" with scenarios {
  with_filled_strings(strings, () => {
    write_file(beas_copy, "bowed")
    before = on_stands()
    expect bowings("'VIOLIN desk 1'") == printed("""
      Violin desk 1
        taken       Egmont [Henle] Violin 1.pdf
        not marked  Bolero [Durand] Violin 1.pdf

      Run fill to update the desks.
      """)
    expect on_stands() == before
    expect bowings("--piece EGMONT 'Violin desk 1'") == verdict("unchanged", false)

    write_file(beas_copy, "bowed again")

    // It keeps its folder.
    write_file("concert", strings.replace("Violin desk 1", "VIOLIN DESK 1"))
    expect bowings(beas_egmont) == verdict("taken", true)
  })
}

test "bowings aren't taken from a copy that's empty, set aside or under another name"
    with scenarios {
  with_filled_strings(strings, () => {
    write_file(beas_copy, "")
    write_file("folders/Violin desk 1/Set aside/01 {egmont_violin}", "last year's")
    write_file("folders/Violin desk 1/{egmont_violin}", "her own download")
    expect bowings(beas_egmont) == verdict("not marked", false)
  })
}

test "a file has one row, and its earliest marked copy counts" with scenarios {
  with_filled_strings(string_desks + egmont + egmont, () => {
    write_file("folders/Violin desk 1/02 {egmont_violin}", "")
    write_file("folders/Violin desk 1/100 {egmont_violin}", "later")
    write_file("folders/Violin desk 1/99 {egmont_violin}", "earlier")
    expect bowings("'Violin desk 1'") == verdict("taken", true)
    write_file(beas_copy, "earlier")
    expect bowings("'Violin desk 1'") == verdict("unchanged", false)
  })
}

test "a notice has no row, and a shortage doesn't change the exit code" with scenarios {
  with_filled_strings(strings.replace("Bea: Violin 1a", "Bea: Violin 1a\n  Vi: Viola"), () => {
    write_file("folders/Violin desk 1/01 Egmont - MISSING Viola.txt", "seen")
    expect bowings(beas_egmont) == verdict("not marked", false)
    write_file("concert", "{string_desks}{egmont}tacet Bea\n{durand_bolero}")
    expect bowings(beas_egmont) == printed("Nothing changed.")
  })
}

test "bowings refuses what the concert lacks, and folders that have no record" with scenarios {
  with_filled_strings(strings, () => {
    write_file(beas_copy, "bowed")
    remove_file("folders/.stands/record.json")
    before = every_file()
    expect bowings("'Viola desk 1'") == refused("the concert has no stand called Viola desk 1")
    expect bowings("Basses --piece Carmen") == refused("the concert has no piece called Carmen")
    for name in ["folders", "nowhere"] {
      expect run_command("bowings concert library {name} Basses")
        == refused("{name} has no record of what was handed out. Run fill first")
    }

    expect run_command("bowings concert library library Basses")
      == refused("the library and the folders can't be inside one another")
    expect every_file() == before
    expect not main_host().edit_disk(disk => disk.is_folder("nowhere"))
  })
}

test "a fill hands bowings to the section, and later ones replace them" with scenarios {
  with_beas_bowings(string_desks + egmont, () => {
    for bowed in ["bowed", "bowed again"] {
      write_file(beas_copy, bowed)
      _ = bowings(beas_egmont)
      expect changes_by("fill", string_desks + egmont) == """
        Violin desk 2
          replace  01 Egmont [Henle] Violin 1.pdf (with bowings)

        Violin desk 3
          replace  01 Egmont [Henle] Violin 1.pdf (with bowings)

        2 changes made.
        """
      expect read_file(cals_copy) == bowed
      expect read_file("library/{clean_violin}") == clean_violin
    }
  })
}

test "bowings outlast the leader's copy and another concert, and reach a new desk" with scenarios {
  with_beas_bowings(strings, () => {
    remove_file(beas_copy)
    _ = changes_by("fill", string_desks + durand_bolero)
    expect changes_by("fill", "stand Extra\n Eve: Violin\n Ivo: Violin 1\n{egmont}")
      .contains("add  01 {egmont_violin} (with bowings)")
    expect read_file("folders/Extra/01 {egmont_violin}") == "bowed"
  })
}

const mixed_desk = "stand Mixed\n Ida: Cello\n Jo: Double Bass\n"

test "a stand that two sections share only gets bowings that both have" with scenarios {
  concert = string_desks + mixed_desk + egmont
  with_filled_strings(concert, () => {
    for (stand, bowed, due) in [
      ("Cello desk 1", "Fay's", ["Fay's", clean_cello]),
      ("Basses", "Hal's", ["Fay's", clean_cello]),
      ("Basses", "Fay's", ["Fay's", "Fay's"]),
      ("Mixed", "Ida's", ["Ida's", "Ida's"]),
    ] {
      write_file("folders/{stand}/01 {egmont_cello}", bowed)
      expect bowings("'{stand}'").stdout.contains("taken")
      plan_and_fill(concert)
      expect read_file("folders/Cello desk 2/01 {egmont_cello}") == due[0]
      expect read_file("folders/Mixed/01 {egmont_cello}") == due[1]
    }

    plan_and_fill("{string_desks}stand More basses\n Kit: Double Bass\n{egmont}")
    expect read_file("folders/More basses/01 {egmont_cello}") == "Ida's"
  })
}

test "a section that has the stand for another performance reads the file there too"
    with scenarios {
  concert = "{string_desks}{egmont}{egmont}stand Cello desk 2\n Gus: Double Bass\n"
  with_filled_strings(concert, () => {
    write_file("folders/Cello desk 1/01 {egmont_cello}", "Fay's")
    _ = bowings("'Cello desk 1'")
    _ = changes_by("fill", concert)
    expect read_file("folders/Cello desk 2/{each("01", "02")} {egmont_cello}") == clean_cello
  })
}

fn kept_bowings() -> List<Text> {
  every_file().keys().filter(path => path.starts_with("folders/.stands/bowings-"))
}

const lost_bowings =
  "the bowings for {egmont_violin} are lost or damaged. " + "Take them again, or drop them"

test "bowings that are lost or damaged stop a fill until they're taken again or dropped"
    with scenarios {
  with_beas_bowings(strings, () => {
    if each(false, true) { _ = changes_by("fill", strings) }
    for path in kept_bowings() {
      if each(false, true) { remove_file(path) } else { write_file(path, "bowel") }
    }

    before = every_file()
    for command in ["plan", "fill"] {
      expect run_command(on_folders(command)) == refused(lost_bowings)
    }

    expect every_file() == before
    _ = changes_by("plan", string_desks + durand_bolero)  // They aren't due in this one.

    write_file("concert", strings)
    (option, word, due) = each(("", "taken", "bowed"), ("--drop", "dropped", clean_violin))
    expect bowings("{beas_egmont} {option}") == verdict(word, true)
    _ = changes_by("fill", strings)
    expect read_file(cals_copy) == due
  })
}

test "a marked copy lacks the latest bowings unless it began as them or gave them" with scenarios {
  with_beas_bowings(strings, () => {
    write_file("folders/Violin desk 3/01 {egmont_violin}", "Dan's cues")
    _ = changes_by("fill", strings)
    write_file(beas_copy, "bowed, with fingerings")
    write_file(cals_copy, "bowed, with Cal's cues")
    write_file("library/{clean_violin}", "corrected")

    // Each copy's past goes with it.
    var concert = strings
    match each("stays", "is renamed", "follows", "is set aside") {
      "is renamed" => concert = string_desks + durand_bolero + egmont
      "follows" => _ = changes_by("fill", strings.replace("Violin desk", "Desk"))
      "is set aside" => _ = changes_by("fill", string_desks + durand_bolero)
      else => {}
    }

    changes = changes_by("fill", concert)
    expect [1, 2, 3].map(desk => note_on("Violin desk {desk}", egmont_violin, changes))
      == ["marked", "marked", lacking]

    _ = bowings("'Violin desk 3'")
    write_file("folders/Violin desk 3/0{Int(concert != strings) + 1} {egmont_violin}", "more cues")
    later = changes_by("fill", concert)
    expect [1, 2, 3].map(desk => note_on("Violin desk {desk}", egmont_violin, later))
      == [lacking, lacking, "marked"]
  })
}

test "a copy that began as bowings which were put in the library doesn't lack them" with scenarios {
  with_beas_bowings(strings, () => {
    write_file(beas_copy, "rebowed")
    write_file("library/{clean_violin}", "rebowed")
    remove_file("folders/.stands/record.json")
    remove_file(cals_copy)
    _ = changes_by("fill", strings)
    write_file(cals_copy, "rebowed, with Cal's cues")

    expect bowings(beas_egmont) == verdict("taken", true)
    changes = changes_by("fill", strings)
    expect note_on("Violin desk 2", egmont_violin, changes) == "marked"
    expect note_on("Violin desk 3", egmont_violin, changes) == lacking
  })
}

const outdated = "Bowings made before the library's file changed\n  {egmont_violin}"

test "bowings stay in use after a correction, and are listed once while they're due"
    with scenarios {
  with_filled_strings(strings, () => {
    write_file(beas_copy, "bowed")
    is_taken_first = each(true, false)
    if is_taken_first { _ = bowings(beas_egmont) }
    write_file("library/{clean_violin}", "corrected")
    _ = bowings(beas_egmont)

    expect changes_by("fill", strings + egmont).ends_with("8 changes made.\n\n{outdated}")
    expect read_file(cals_copy) == "bowed"
    expect changes_by("plan", strings + egmont) == "The folders are up to date.\n\n{outdated}"
    expect not changes_by("plan", string_desks + durand_bolero).contains("Bowings")

    // Bowings that are added to these were made on the old file too.
    write_file(cals_copy, "bowed, and revised by Cal")
    _ = bowings("'Violin desk 2'")
    expect changes_by("fill", strings).ends_with(outdated)

    write_file("library/{clean_violin}", clean_violin)
    expect not changes_by("plan", strings).contains("changed")
  })
}

test "bowings from a copy whose past was lost count as made on the library's file of that day"
    with scenarios {
  with_filled_strings(strings, () => {
    write_file(beas_copy, "bowed")
    remove_file("folders/.stands/record.json")
    _ = changes_by("fill", strings)
    _ = bowings(beas_egmont)
    expect not changes_by("plan", strings).contains("changed")

    write_file("library/{clean_violin}", "corrected")
    write_file(beas_copy, each("bowed", "bowed again"))
    _ = bowings(beas_egmont)
    expect changes_by("plan", strings).ends_with(outdated)
  })
}

test "dropping bowings leaves other sections', and isn't taken for a correction" with scenarios {
  with_beas_bowings(strings, () => {
    for stand in ["Cello desk 1", "Basses"] {
      write_file("folders/{stand}/01 {egmont_cello}", "bowed at {stand}")
      _ = bowings("'{stand}'")
    }

    _ = changes_by("fill", strings)
    write_file(cals_copy, "bowed, with Cal's cues")
    expect bowings("{beas_egmont} --drop") == verdict("dropped", true)
    expect bowings("{beas_egmont} --drop") == verdict("none", false)
    _ = bowings("--drop Basses")

    changes = changes_by("fill", strings)
    expect note_on("Violin desk 1", egmont_violin, changes) == "marked"
    expect note_on("Violin desk 2", egmont_violin, changes) == "marked"
    expect read_file("folders/Violin desk 3/01 {egmont_violin}") == clean_violin
    expect read_file("folders/Cello desk 2/01 {egmont_cello}") == "bowed at Cello desk 1"
  })
}

test "a week of bowings, corrections and changes of edition" with scenarios {
  with_filled_strings(strings, () => {
    write_file(beas_copy, "Egmont, bowed by Bea")
    write_file("folders/Violin desk 1/02 Bolero [Durand] Violin 1.pdf", "Bolero, half bowed by Bea")
    expect bowings("'violin desk 1' --piece egmont") == verdict("taken", true)

    write_file("folders/Cello desk 1/02 Bolero [Durand] Cello and Bass.pdf", "Bolero, bowed by Fay")
    expect bowings("'Cello desk 1'") == printed("""
      Cello desk 1
        not marked  Egmont [Henle] Cello and Bass.pdf
        taken       Bolero [Durand] Cello and Bass.pdf

      Run fill to update the desks.
      """)

    write_file(beas_copy, "Egmont, bowed by Bea, with her fingerings")
    write_file("folders/Violin desk 3/01 {egmont_violin}", "Egmont, with Dan's cues")
    expect run_fill() == printed("""
      Violin desk 1
        keep  01 Egmont [Henle] Violin 1.pdf (marked)
        keep  02 Bolero [Durand] Violin 1.pdf (marked)

      Violin desk 2
        replace  01 Egmont [Henle] Violin 1.pdf (with bowings)

      Violin desk 3
        keep  01 Egmont [Henle] Violin 1.pdf (marked; lacks the latest bowings)

      Cello desk 2
        replace  02 Bolero [Durand] Cello and Bass.pdf (with bowings)

      2 changes made.

      No shortages.
      """)
    expect read_file(cals_copy) == "Egmont, bowed by Bea"

    larger =
      strings.replace("Dan: Violin 1a", "Dan: Violin 1a\nstand Violin desk 4\n Eve: Violin 1")
    write_file("library/{clean_violin}", "Egmont, corrected")
    expect fill_with(larger.replace("Durand", "Kalmus")) == printed("""
      Violin desk 1
        set aside  02 Bolero [Durand] Violin 1.pdf (marked)
        keep       01 Egmont [Henle] Violin 1.pdf (marked)
        add        02 Bolero [Kalmus] Violin 1.pdf

      Violin desk 2
        remove  02 Bolero [Durand] Violin 1.pdf
        add     02 Bolero [Kalmus] Violin 1.pdf

      Violin desk 3
        remove  02 Bolero [Durand] Violin 1.pdf
        keep    01 Egmont [Henle] Violin 1.pdf (marked; lacks the latest bowings)
        add     02 Bolero [Kalmus] Violin 1.pdf

      Cello desk 1
        set aside  02 Bolero [Durand] Cello and Bass.pdf (marked)
        add        02 Bolero [Kalmus] Cello and Bass.pdf

      Cello desk 2
        remove  02 Bolero [Durand] Cello and Bass.pdf
        add     02 Bolero [Kalmus] Cello and Bass.pdf

      Basses
        remove  02 Bolero [Durand] Cello and Bass.pdf
        add     02 Bolero [Kalmus] Cello and Bass.pdf

      Violin desk 4
        add  01 Egmont [Henle] Violin 1.pdf (with bowings)
        add  02 Bolero [Kalmus] Violin 1.pdf

      14 changes made.

      Bowings made before the library's file changed
        Egmont [Henle] Violin 1.pdf

      No shortages.
      """)

    expect bowings("'Violin desk 1' --drop") == printed("""
      Violin desk 1
        dropped  Egmont [Henle] Violin 1.pdf
        none     Bolero [Kalmus] Violin 1.pdf

      Run fill to update the desks.
      """)

    expect fill_with(larger) == printed("""
      Violin desk 1
        remove   02 Bolero [Kalmus] Violin 1.pdf
        keep     01 Egmont [Henle] Violin 1.pdf (marked; the library's file has changed since)
        move in  02 Bolero [Durand] Violin 1.pdf (marked; from Violin desk 1/Set aside/02 Bolero [Durand] Violin 1.pdf)

      Violin desk 2
        remove   02 Bolero [Kalmus] Violin 1.pdf
        replace  01 Egmont [Henle] Violin 1.pdf
        add      02 Bolero [Durand] Violin 1.pdf

      Violin desk 3
        remove  02 Bolero [Kalmus] Violin 1.pdf
        keep    01 Egmont [Henle] Violin 1.pdf (marked; the library's file has changed since)
        add     02 Bolero [Durand] Violin 1.pdf

      Cello desk 1
        remove   02 Bolero [Kalmus] Cello and Bass.pdf
        move in  02 Bolero [Durand] Cello and Bass.pdf (from Cello desk 1/Set aside/02 Bolero [Durand] Cello and Bass.pdf)

      Cello desk 2
        remove  02 Bolero [Kalmus] Cello and Bass.pdf
        add     02 Bolero [Durand] Cello and Bass.pdf (with bowings)

      Basses
        remove  02 Bolero [Kalmus] Cello and Bass.pdf
        add     02 Bolero [Durand] Cello and Bass.pdf

      Violin desk 4
        remove   02 Bolero [Kalmus] Violin 1.pdf
        replace  01 Egmont [Henle] Violin 1.pdf
        add      02 Bolero [Durand] Violin 1.pdf

      16 changes made.

      No shortages.
      """)
  })
}

test "fresh bowings are clean on a desk that once had a marked copy with their bytes"
    with scenarios {
  with_beas_bowings(strings, () => {
    var concert = strings, leader = "Violin desk 1", desk = cals_copy
    if each("copied by hand", "left with the leader") == "copied by hand" {
      write_file(cals_copy, "bowed")
      _ = changes_by("fill", concert)
      remove_file(cals_copy)
    } else {
      concert = strings.replace("Violin desk 1", "Leader")
      _ = changes_by("fill", concert)
      (concert, leader, desk) = ("stand {leader}\n Eve: Violin 1\n{concert}", "Leader", beas_copy)
    }

    _ = changes_by("fill", concert)
    expect read_file(desk) == "bowed"

    write_file("folders/{leader}/01 {egmont_violin}", "bowed again")
    _ = bowings("'{leader}'")
    _ = changes_by("fill", concert)
    expect read_file(desk) == "bowed again"
  })
}

test "a marked copy that's identical to the bowings outlasts them" with scenarios {
  with_beas_bowings(strings, () => {
    write_file(cals_copy, "bowed")
    write_file("folders/Violin desk 3/Set aside/01 {egmont_violin}", "bowed")
    remove_file(beas_copy)  // Her own bowings are still her markings when she's given them back.
    _ = changes_by("fill", strings)

    _ = bowings("{beas_egmont} --drop")
    _ = changes_by("fill", strings)
    expect read_file(beas_copy) == "bowed" and read_file(cals_copy) == "bowed"
    expect on_stands()["Violin desk 3/Set aside/01 {egmont_violin}"] == "bowed"
  })
}

const violas = "stand A\n  Cy: Viola\nstand B\n  Dee: Viola\n"
const cy_beside_dee = "stand B\n  Cy: Viola\n  Dee: Viola\n"

test "a clean copy is removed as planned, though a marked one with its bytes moves in"
    with scenarios {
  parts: List<Text> = ["Cello.pdf", "Viola.pdf"]
  with_library(files_in("Bolero/H", parts) + files_in("Egmont/H", parts), () => {
    expect fill_with("{violas}{ann_at("D1")}stand D2\n  Bob: Cello\n{egmont_h}") == printed("""
      A
        add  01 Egmont [H] Viola.pdf

      B
        add  01 Egmont [H] Viola.pdf

      D1
        add  01 Egmont [H] Cello.pdf

      D2
        add  01 Egmont [H] Cello.pdf

      4 changes made.

      No shortages.
      """)

    write_file("folders/A/01 Egmont [H] Viola.pdf", "Cy's bowings")
    expect bowings("A")
      == printed("A\n  taken  Egmont [H] Viola.pdf\n\nRun fill to update the desks.")
    write_file("folders/D1/{cello}", "old")
    expect fill_with(violas + ann_at("D2") + egmont_h) == printed("""
      D1
        set aside  01 Egmont [H] Cello.pdf (marked)

      B
        replace  01 Egmont [H] Viola.pdf (with bowings)

      2 changes made.

      No shortages.
      """)

    expect bowings("A --drop")
      == printed("A\n  dropped  Egmont [H] Viola.pdf\n\nRun fill to update the desks.")
    write_file("folders/D2/{cello}", "new")
    expect fill_with(cy_beside_dee + ann_at("D3") + bolero_h + egmont_h) == printed("""
      B
        remove   01 Egmont [H] Viola.pdf
        add      01 Bolero [H] Viola.pdf
        move in  02 Egmont [H] Viola.pdf (marked; from A/01 Egmont [H] Viola.pdf)

      D3
        add      01 Bolero [H] Cello.pdf
        move in  02 Egmont [H] Cello.pdf (marked; from D2/01 Egmont [H] Cello.pdf)

      5 changes made.

      No shortages.
      """)
    expect on_stands().keys().filter(path => is_set_aside(path)) == ["D1/Set aside/{cello}"]
  })
}

// Dee's clean copy at B has the bytes of Cy's marked one at A, whose bowings have been dropped.
fn with_twin_violas(scene: fn()) {
  with_library(["Bolero/H/Viola.pdf", "Egmont/H/Viola.pdf"], () => {
    plan_and_fill(violas + egmont_h)
    write_file("folders/A/01 Egmont [H] Viola.pdf", "Cy's bowings")
    _ = bowings("A")
    plan_and_fill(violas + egmont_h)
    _ = bowings("A --drop")
    scene()
  })
}

test "a fill does what was planned for twin copies, whatever the seating and program"
    with scenarios {
  with_twin_violas(() => {
    seating =
      each(cy_beside_dee, "stand B\n Cy: Viola\nstand A\n Dee: Viola\n", "stand C\n Cy: Viola\n")
    program = each(egmont_h, bolero_h + egmont_h, egmont_h + egmont_h, bolero_h)
    plan_and_fill(seating + program)
    expect on_stands().count((_, text) => text == "Cy's bowings") == 1
  })
}

test "a fill that's cut short between twin copies keeps the markings" with scenarios {
  set_time_limit(120s)
  with_twin_violas(() => {
    write_file("concert", cy_beside_dee + bolero_h + egmont_h)
    _ = simulate(() => run_fill())
    expect on_stands().values().has("Cy's bowings")

    expect run_fill().exit_code == 0
    expect on_stands()["B/02 Egmont [H] Viola.pdf"] == "Cy's bowings"
    plan_and_fill(cy_beside_dee + bolero_h)
    expect on_stands()["B/Set aside/02 Egmont [H] Viola.pdf"] == "Cy's bowings"
  })
}

test "taking or dropping bowings that's cut short leaves the old or the new ones whole"
    with scenarios {
  set_time_limit(120s)
  with_beas_bowings(two_desks + egmont, () => {
    write_file(beas_copy, "bowed again")
    (option, intended) = each(("", "bowed again"), ("--drop", clean_violin))
    first = simulate(() => bowings("{beas_egmont} {option}"))
    expect read_file(beas_copy) == "bowed again" and read_file(cals_copy) == clean_violin

    _ = changes_by("fill", two_desks + egmont)
    expect read_file(cals_copy) == intended
      or (first.exit_code != 0 and read_file(cals_copy) == "bowed")

    expect bowings("{beas_egmont} {option}").exit_code == 0
    _ = changes_by("fill", two_desks + egmont)
    expect read_file(cals_copy) == intended
  })
}

test "a fill that's cut short as it hands out bowings loses no markings" with scenarios {
  set_time_limit(120s)
  concert = "{two_desks}stand Violin desk 3\n Dan: Violin 1\n{egmont}"
  with_beas_bowings(concert, () => {
    dans_copy = "folders/Violin desk 3/01 {egmont_violin}"
    write_file(dans_copy, "bowed")
    first = simulate(() => run_fill())
    if first.exit_code == 0 { expect read_file(cals_copy) == "bowed" }

    // Only Cal's copy is clean, whether or not it has the bowings yet.
    _ = bowings("{beas_egmont} --drop")
    _ = changes_by("fill", concert)
    expect on_stands().values() == ["bowed", clean_violin, "bowed"]
  })
}

test "a full disk stops the taking of bowings with exit code 3" with scenarios {
  with_filled_strings(strings, () => {
    write_file(beas_copy, "bowed")
    main_host().edit_disk(disk => disk.free_bytes = 0)
    stopped = bowings(beas_egmont)
    expect stopped.exit_code == 3 and stopped.stdout == ""
    expect stopped.stderr.ends_with("The bowings may not be saved: run this again\n")
  })
}

test "bowings and another command at once act as if one ran after the other" with scenarios {
  set_time_limit(120s)
  with_beas_bowings(two_desks + egmont, () => {
    write_file(beas_copy, "bowed again")
    taking = "{on_folders("bowings")} {beas_egmont}"
    check_concurrent(taking, each(on_folders("fill"), "{taking} --drop"))
  })
}

test "a leader who saves at any moment has one version or the other taken" with scenarios {
  set_time_limit(120s)
  with_beas_bowings(two_desks + egmont, () => {
    write_file(beas_copy, "bowed again")
    (first, was_saved) = interrupt_at_each_moment(
      "{on_folders("bowings")} {beas_egmont}",
      () => write_file(beas_copy, "just now"),
      last: 100,
    )

    if not was_saved { return }
    _ = changes_by("fill", two_desks + egmont)
    if first.stderr.contains("was being marked") {
      expect first.exit_code == 3 and read_file(cals_copy) == "bowed"
    } else {
      expect first.exit_code == 0 and read_file(cals_copy) is some("bowed again" | "just now")
    }
  })
}

test "bowings that are damaged at any moment of a fill aren't handed out" with scenarios {
  set_time_limit(120s)
  with_beas_bowings(two_desks + egmont, () => {
    [kept] = kept_bowings() else panic("one file's were taken")
    (first, _) = interrupt_at_each_moment(on_folders("fill"), () => write_file(kept, "bowel"))
    expect read_file(cals_copy) == if first.exit_code == 0 { "bowed" } else { clean_violin }
    if first.exit_code != 0 and first != refused(lost_bowings) {
      expect first.exit_code == 3 and first.stderr.contains("{egmont_violin} has damaged bowings")
    }
  })
}
