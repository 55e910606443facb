// What the reports say about copies that lack the bowings, and about bowings on a corrected file.
import server/scenarios { read_file, remove_file, write_file }
import ./helpers { bowings, changes_by, fill_with, note_on, printed, record_path, run_fill }
import ./samples { durand_bolero, egmont }
import ./string_samples {
  beas_copy, beas_egmont, cals_copy, clean_violin, egmont_cello, egmont_violin, lacking,
  string_desks, strings, verdict, with_beas_bowings, with_filled_strings,
}

test "a marked copy lacks the latest bowings unless it began as them or gave them" with scenarios {
  with_beas_bowings(strings, () => {
    write_file("folders/Violin desk 3/01 {egmont_violin}", "Dan's cues")
    _ = changes_by("fill", strings)
    write_file(beas_copy, "bowed, with fingerings")
    write_file(cals_copy, "bowed, with Cal's cues")
    write_file("library/{clean_violin}", "corrected")

    // Each copy's past goes with it.
    var concert = strings
    match each("stays", "is renamed", "follows", "is set aside") {
      "is renamed" => concert = string_desks + durand_bolero + egmont
      "follows" => _ = changes_by("fill", strings.replace("Violin desk", "Desk"))
      "is set aside" => _ = changes_by("fill", string_desks + durand_bolero)
      else => {}
    }

    changes = changes_by("fill", concert)
    expect [1, 2, 3].map(desk => note_on("Violin desk {desk}", egmont_violin, changes))
      == ["marked", "marked", lacking]

    _ = bowings("'Violin desk 3'")
    write_file("folders/Violin desk 3/0{Int(concert != strings) + 1} {egmont_violin}", "more cues")
    later = changes_by("fill", concert)
    expect [1, 2, 3].map(desk => note_on("Violin desk {desk}", egmont_violin, later))
      == [lacking, lacking, "marked"]
  })
}

test "a copy that began as bowings which were put in the library doesn't lack them" with scenarios {
  with_beas_bowings(strings, () => {
    write_file(beas_copy, "rebowed")
    write_file("library/{clean_violin}", "rebowed")
    remove_file(record_path)
    remove_file(cals_copy)
    _ = changes_by("fill", strings)
    write_file(cals_copy, "rebowed, with Cal's cues")

    expect bowings(beas_egmont) == verdict("taken", true)
    changes = changes_by("fill", strings)
    expect note_on("Violin desk 2", egmont_violin, changes) == "marked"
    expect note_on("Violin desk 3", egmont_violin, changes) == lacking
  })
}

const outdated = "Bowings made before the library's file changed\n  {egmont_violin}"

test "bowings stay in use after a correction, and are listed once while they're due"
    with scenarios {
  with_filled_strings(strings, () => {
    write_file(beas_copy, "bowed")
    is_taken_first = each(true, false)
    if is_taken_first { _ = bowings(beas_egmont) }
    write_file("library/{clean_violin}", "corrected")
    _ = bowings(beas_egmont)

    expect changes_by("fill", strings + egmont).ends_with("8 changes made.\n\n{outdated}")
    expect read_file(cals_copy) == "bowed"
    expect changes_by("plan", strings + egmont) == "The folders are up to date.\n\n{outdated}"
    expect not changes_by("plan", string_desks + durand_bolero).contains("Bowings")

    // Bowings that are added to these were made on the old file too.
    write_file(cals_copy, "bowed, and revised by Cal")
    _ = bowings("'Violin desk 2'")
    expect changes_by("fill", strings).ends_with(outdated)

    write_file("library/{clean_violin}", clean_violin)
    expect not changes_by("plan", strings).contains("changed")
  })
}

test "bowings from a copy whose past was lost count as made on the library's file of that day"
    with scenarios {
  with_filled_strings(strings, () => {
    write_file(beas_copy, "bowed")
    remove_file(record_path)
    _ = changes_by("fill", strings)
    _ = bowings(beas_egmont)
    expect not changes_by("plan", strings).contains("changed")

    write_file("library/{clean_violin}", "corrected")
    write_file(beas_copy, each("bowed", "bowed again"))
    _ = bowings(beas_egmont)
    expect changes_by("plan", strings).ends_with(outdated)
  })
}

test "dropping bowings leaves other sections', and isn't taken for a correction" with scenarios {
  with_beas_bowings(strings, () => {
    for stand in ["Cello desk 1", "Basses"] {
      write_file("folders/{stand}/01 {egmont_cello}", "bowed at {stand}")
      _ = bowings("'{stand}'")
    }

    _ = changes_by("fill", strings)
    write_file(cals_copy, "bowed, with Cal's cues")
    expect bowings("{beas_egmont} --drop") == verdict("dropped", true)
    expect bowings("{beas_egmont} --drop") == verdict("none", false)
    _ = bowings("--drop Basses")

    changes = changes_by("fill", strings)
    expect note_on("Violin desk 1", egmont_violin, changes) == "marked"
    expect note_on("Violin desk 2", egmont_violin, changes) == "marked"
    expect read_file("folders/Violin desk 3/01 {egmont_violin}") == clean_violin
    expect read_file("folders/Cello desk 2/01 {egmont_cello}") == "bowed at Cello desk 1"
  })
}

test "a week of bowings, corrections and changes of edition" with scenarios {
  with_filled_strings(strings, () => {
    write_file(beas_copy, "Egmont, bowed by Bea")
    write_file("folders/Violin desk 1/02 Bolero [Durand] Violin 1.pdf", "Bolero, half bowed by Bea")
    expect bowings("'violin desk 1' --piece egmont") == verdict("taken", true)

    write_file("folders/Cello desk 1/02 Bolero [Durand] Cello and Bass.pdf", "Bolero, bowed by Fay")
    expect bowings("'Cello desk 1'") == printed("""
      Cello desk 1
        not marked  Egmont [Henle] Cello and Bass.pdf
        taken       Bolero [Durand] Cello and Bass.pdf

      Run fill to update the desks.
      """)

    write_file(beas_copy, "Egmont, bowed by Bea, with her fingerings")
    write_file("folders/Violin desk 3/01 {egmont_violin}", "Egmont, with Dan's cues")
    expect run_fill() == printed("""
      Violin desk 1
        keep  01 Egmont [Henle] Violin 1.pdf (marked)
        keep  02 Bolero [Durand] Violin 1.pdf (marked)

      Violin desk 2
        replace  01 Egmont [Henle] Violin 1.pdf (with bowings)

      Violin desk 3
        keep  01 Egmont [Henle] Violin 1.pdf (marked; lacks the latest bowings)

      Cello desk 2
        replace  02 Bolero [Durand] Cello and Bass.pdf (with bowings)

      2 changes made.

      No shortages.
      """)
    expect read_file(cals_copy) == "Egmont, bowed by Bea"

    larger =
      strings.replace("Dan: Violin 1a", "Dan: Violin 1a\nstand Violin desk 4\n Eve: Violin 1")
    write_file("library/{clean_violin}", "Egmont, corrected")
    expect fill_with(larger.replace("Durand", "Kalmus")) == printed("""
      Violin desk 1
        set aside  02 Bolero [Durand] Violin 1.pdf (marked)
        keep       01 Egmont [Henle] Violin 1.pdf (marked)
        add        02 Bolero [Kalmus] Violin 1.pdf

      Violin desk 2
        remove  02 Bolero [Durand] Violin 1.pdf
        add     02 Bolero [Kalmus] Violin 1.pdf

      Violin desk 3
        remove  02 Bolero [Durand] Violin 1.pdf
        keep    01 Egmont [Henle] Violin 1.pdf (marked; lacks the latest bowings)
        add     02 Bolero [Kalmus] Violin 1.pdf

      Cello desk 1
        set aside  02 Bolero [Durand] Cello and Bass.pdf (marked)
        add        02 Bolero [Kalmus] Cello and Bass.pdf

      Cello desk 2
        remove  02 Bolero [Durand] Cello and Bass.pdf
        add     02 Bolero [Kalmus] Cello and Bass.pdf

      Basses
        remove  02 Bolero [Durand] Cello and Bass.pdf
        add     02 Bolero [Kalmus] Cello and Bass.pdf

      Violin desk 4
        add  01 Egmont [Henle] Violin 1.pdf (with bowings)
        add  02 Bolero [Kalmus] Violin 1.pdf

      14 changes made.

      Bowings made before the library's file changed
        Egmont [Henle] Violin 1.pdf

      No shortages.
      """)

    expect bowings("'Violin desk 1' --drop") == printed("""
      Violin desk 1
        dropped  Egmont [Henle] Violin 1.pdf
        none     Bolero [Kalmus] Violin 1.pdf

      Run fill to update the desks.
      """)

    expect fill_with(larger) == printed("""
      Violin desk 1
        remove   02 Bolero [Kalmus] Violin 1.pdf
        keep     01 Egmont [Henle] Violin 1.pdf (marked; the library's file has changed since)
        move in  02 Bolero [Durand] Violin 1.pdf (marked; from Violin desk 1/Set aside/02 Bolero [Durand] Violin 1.pdf)

      Violin desk 2
        remove   02 Bolero [Kalmus] Violin 1.pdf
        replace  01 Egmont [Henle] Violin 1.pdf
        add      02 Bolero [Durand] Violin 1.pdf

      Violin desk 3
        remove  02 Bolero [Kalmus] Violin 1.pdf
        keep    01 Egmont [Henle] Violin 1.pdf (marked; the library's file has changed since)
        add     02 Bolero [Durand] Violin 1.pdf

      Cello desk 1
        remove   02 Bolero [Kalmus] Cello and Bass.pdf
        move in  02 Bolero [Durand] Cello and Bass.pdf (from Cello desk 1/Set aside/02 Bolero [Durand] Cello and Bass.pdf)

      Cello desk 2
        remove  02 Bolero [Kalmus] Cello and Bass.pdf
        add     02 Bolero [Durand] Cello and Bass.pdf (with bowings)

      Basses
        remove  02 Bolero [Kalmus] Cello and Bass.pdf
        add     02 Bolero [Durand] Cello and Bass.pdf

      Violin desk 4
        remove   02 Bolero [Kalmus] Violin 1.pdf
        replace  01 Egmont [Henle] Violin 1.pdf
        add      02 Bolero [Durand] Violin 1.pdf

      16 changes made.

      No shortages.
      """)
  })
}
