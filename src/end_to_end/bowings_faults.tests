// Bowings that are lost or damaged, and commands that are cut short or disturbed as they pass them
// on.
import server/scenarios {
  check_concurrent, main_host, read_file, remove_file, run_command, write_file,
}
import ./helpers {
  bowings, changes_by, every_file, interrupt_at_each_moment, on_folders, on_stands, refused,
  run_fill,
}
import ./samples { durand_bolero, egmont }
import ./string_samples {
  beas_copy, beas_egmont, cals_copy, clean_violin, egmont_violin, string_desks, strings, two_desks,
  verdict, with_beas_bowings, with_filled_strings,
}

fn saved_bowings() -> List<Text> {
  every_file().keys().filter(path => path.starts_with("folders/.stands/bowings-"))
}

const lost_bowings =
  "the bowings for {egmont_violin} are lost or damaged. " + "Take them again, or drop them"

test "bowings that are lost or damaged stop a fill until they're taken again or dropped"
    with scenarios {
  with_beas_bowings(strings, () => {
    if each(false, true) { _ = changes_by("fill", strings) }
    for path in saved_bowings() {
      if each(false, true) { remove_file(path) } else { write_file(path, "bowel") }
    }

    before = every_file()
    for command in ["plan", "fill"] {
      expect run_command(on_folders(command)) == refused(lost_bowings)
    }

    expect every_file() == before
    _ = changes_by("plan", string_desks + durand_bolero)  // They aren't due in this one.

    write_file("concert", strings)
    (option, word, due) = each(("", "taken", "bowed"), ("--drop", "dropped", clean_violin))
    expect bowings("{beas_egmont} {option}") == verdict(word, true)
    _ = changes_by("fill", strings)
    expect read_file(cals_copy) == due
  })
}

test "taking or dropping bowings that's cut short leaves the old or the new ones whole"
    with scenarios {
  set_time_limit(120s)
  with_beas_bowings(two_desks + egmont, () => {
    write_file(beas_copy, "bowed again")
    (option, intended) = each(("", "bowed again"), ("--drop", clean_violin))
    first = simulate(() => bowings("{beas_egmont} {option}"))
    expect read_file(beas_copy) == "bowed again" and read_file(cals_copy) == clean_violin

    _ = changes_by("fill", two_desks + egmont)
    expect read_file(cals_copy) == intended
      or (first.exit_code != 0 and read_file(cals_copy) == "bowed")

    expect bowings("{beas_egmont} {option}").exit_code == 0
    _ = changes_by("fill", two_desks + egmont)
    expect read_file(cals_copy) == intended
  })
}

test "a fill that's cut short as it hands out bowings loses no markings" with scenarios {
  set_time_limit(120s)
  concert = "{two_desks}stand Violin desk 3\n Dan: Violin 1\n{egmont}"
  with_beas_bowings(concert, () => {
    dans_copy = "folders/Violin desk 3/01 {egmont_violin}"
    write_file(dans_copy, "bowed")
    first = simulate(() => run_fill())
    if first.exit_code == 0 { expect read_file(cals_copy) == "bowed" }

    // Only Cal's copy is clean, whether or not it has the bowings yet.
    _ = bowings("{beas_egmont} --drop")
    _ = changes_by("fill", concert)
    expect on_stands().values() == ["bowed", clean_violin, "bowed"]
  })
}

test "a full disk stops the taking of bowings with exit code 3" with scenarios {
  with_filled_strings(strings, () => {
    write_file(beas_copy, "bowed")
    main_host().edit_disk(disk => disk.free_bytes = 0)
    stopped = bowings(beas_egmont)
    expect stopped.exit_code == 3 and stopped.stdout == ""
    expect stopped.stderr.ends_with("The bowings may not be saved: run this again\n")
  })
}

test "bowings and another command at once act as if one ran after the other" with scenarios {
  set_time_limit(120s)
  with_beas_bowings(two_desks + egmont, () => {
    write_file(beas_copy, "bowed again")
    taking = "{on_folders("bowings")} {beas_egmont}"
    check_concurrent(taking, each(on_folders("fill"), "{taking} --drop"))
  })
}

test "a leader who saves at any moment has one version or the other taken" with scenarios {
  set_time_limit(120s)
  with_beas_bowings(two_desks + egmont, () => {
    write_file(beas_copy, "bowed again")
    (first, was_saved) = interrupt_at_each_moment(
      "{on_folders("bowings")} {beas_egmont}",
      () => write_file(beas_copy, "just now"),
      last: 100,
    )

    if not was_saved { return }
    _ = changes_by("fill", two_desks + egmont)
    if first.stderr.contains("was being marked") {
      expect first.exit_code == 3 and read_file(cals_copy) == "bowed"
    } else {
      expect first.exit_code == 0 and read_file(cals_copy) is some("bowed again" | "just now")
    }
  })
}

test "bowings that are damaged at any moment of a fill aren't handed out" with scenarios {
  set_time_limit(120s)
  with_beas_bowings(two_desks + egmont, () => {
    [saved] = saved_bowings() else panic("one file's were taken")
    (first, _) = interrupt_at_each_moment(on_folders("fill"), () => write_file(saved, "bowel"))
    expect read_file(cals_copy) == if first.exit_code == 0 { "bowed" } else { clean_violin }
    if first.exit_code != 0 and first != refused(lost_bowings) {
      expect first.exit_code == 3 and first.stderr.contains("{egmont_violin} has damaged bowings")
    }
  })
}
