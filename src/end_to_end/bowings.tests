// Which bowings are taken from a leader's stand, and which desks get them.
import server/scenarios { main_host, read_file, remove_file, run_command, write_file }
import ./helpers {
  bowings, changes_by, every_file, on_stands, plan_and_fill, printed, record_path, refused,
}
import ./samples { durand_bolero, egmont }
import ./string_samples {
  beas_copy, beas_egmont, cals_copy, clean_cello, clean_violin, egmont_cello, egmont_violin,
  string_desks, strings, verdict, with_beas_bowings, with_filled_strings,
}

test "bowings are taken from marked copies, and no copy changes" with scenarios {
  with_filled_strings(strings, () => {
    write_file(beas_copy, "bowed")
    before = on_stands()
    expect bowings("'VIOLIN desk 1'") == printed("""
      Violin desk 1
        taken       Egmont [Henle] Violin 1.pdf
        not marked  Bolero [Durand] Violin 1.pdf

      Run fill to update the desks.
      """)
    expect on_stands() == before
    expect bowings("--piece EGMONT 'Violin desk 1'") == verdict("unchanged", false)

    write_file(beas_copy, "bowed again")

    // It keeps its folder.
    write_file("concert", strings.replace("Violin desk 1", "VIOLIN DESK 1"))
    expect bowings(beas_egmont) == verdict("taken", true)
  })
}

test "bowings aren't taken from a copy that's empty, set aside or under another name"
    with scenarios {
  with_filled_strings(strings, () => {
    write_file(beas_copy, "")
    write_file("folders/Violin desk 1/Set aside/01 {egmont_violin}", "last year's")
    write_file("folders/Violin desk 1/{egmont_violin}", "her own download")
    expect bowings(beas_egmont) == verdict("not marked", false)
  })
}

test "a file has one row, and its earliest marked copy counts" with scenarios {
  with_filled_strings(string_desks + egmont + egmont, () => {
    write_file("folders/Violin desk 1/02 {egmont_violin}", "")
    write_file("folders/Violin desk 1/100 {egmont_violin}", "later")
    write_file("folders/Violin desk 1/99 {egmont_violin}", "earlier")
    expect bowings("'Violin desk 1'") == verdict("taken", true)
    write_file(beas_copy, "earlier")
    expect bowings("'Violin desk 1'") == verdict("unchanged", false)
  })
}

test "a notice has no row, and a shortage doesn't change the exit code" with scenarios {
  with_filled_strings(strings.replace("Bea: Violin 1a", "Bea: Violin 1a\n  Vi: Viola"), () => {
    write_file("folders/Violin desk 1/01 Egmont - MISSING Viola.txt", "seen")
    expect bowings(beas_egmont) == verdict("not marked", false)
    write_file("concert", "{string_desks}{egmont}tacet Bea\n{durand_bolero}")
    expect bowings(beas_egmont) == printed("Nothing changed.")
  })
}

test "bowings refuses what the concert lacks, and folders that have no record" with scenarios {
  with_filled_strings(strings, () => {
    write_file(beas_copy, "bowed")
    remove_file(record_path)
    before = every_file()
    expect bowings("'Viola desk 1'") == refused("the concert has no stand called Viola desk 1")
    expect bowings("Basses --piece Carmen") == refused("the concert has no piece called Carmen")
    for name in ["folders", "nowhere"] {
      expect run_command("bowings concert library {name} Basses")
        == refused("{name} has no record of what was handed out. Run fill first")
    }

    expect run_command("bowings concert library library Basses")
      == refused("the library and the folders can't be inside one another")
    expect every_file() == before
    expect not main_host().edit_disk(disk => disk.is_folder("nowhere"))
  })
}

test "a fill hands bowings to the section, and later ones replace them" with scenarios {
  with_beas_bowings(string_desks + egmont, () => {
    for bowed in ["bowed", "bowed again"] {
      write_file(beas_copy, bowed)
      _ = bowings(beas_egmont)
      expect changes_by("fill", string_desks + egmont) == """
        Violin desk 2
          replace  01 Egmont [Henle] Violin 1.pdf (with bowings)

        Violin desk 3
          replace  01 Egmont [Henle] Violin 1.pdf (with bowings)

        2 changes made.
        """
      expect read_file(cals_copy) == bowed
      expect read_file("library/{clean_violin}") == clean_violin
    }
  })
}

test "bowings outlast the leader's copy and another concert, and reach a new desk" with scenarios {
  with_beas_bowings(strings, () => {
    remove_file(beas_copy)
    _ = changes_by("fill", string_desks + durand_bolero)
    expect changes_by("fill", "stand Extra\n Eve: Violin\n Ivo: Violin 1\n{egmont}")
      .contains("add  01 {egmont_violin} (with bowings)")
    expect read_file("folders/Extra/01 {egmont_violin}") == "bowed"
  })
}

const mixed_desk = "stand Mixed\n Ida: Cello\n Jo: Double Bass\n"

test "a stand that two sections share only gets bowings that both have" with scenarios {
  concert = string_desks + mixed_desk + egmont
  with_filled_strings(concert, () => {
    for (stand, bowed, due) in [
      ("Cello desk 1", "Fay's", ["Fay's", clean_cello]),
      ("Basses", "Hal's", ["Fay's", clean_cello]),
      ("Basses", "Fay's", ["Fay's", "Fay's"]),
      ("Mixed", "Ida's", ["Ida's", "Ida's"]),
    ] {
      write_file("folders/{stand}/01 {egmont_cello}", bowed)
      expect bowings("'{stand}'").stdout.contains("taken")
      plan_and_fill(concert)
      expect read_file("folders/Cello desk 2/01 {egmont_cello}") == due[0]
      expect read_file("folders/Mixed/01 {egmont_cello}") == due[1]
    }

    plan_and_fill("{string_desks}stand More basses\n Kit: Double Bass\n{egmont}")
    expect read_file("folders/More basses/01 {egmont_cello}") == "Ida's"
  })
}

test "a section that has the stand for another performance reads the file there too"
    with scenarios {
  concert = "{string_desks}{egmont}{egmont}stand Cello desk 2\n Gus: Double Bass\n"
  with_filled_strings(concert, () => {
    write_file("folders/Cello desk 1/01 {egmont_cello}", "Fay's")
    _ = bowings("'Cello desk 1'")
    _ = changes_by("fill", concert)
    expect read_file("folders/Cello desk 2/{each("01", "02")} {egmont_cello}") == clean_cello
  })
}
