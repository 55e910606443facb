// A fill that's cut short, or that runs while someone else changes the files.
import server/scenarios { check_concurrent, main_host, run_command, write_file }
import ./helpers {
  changes_by, interrupt_at_each_moment, on_folders, on_stands, run_fill, with_library,
}
import ./samples { right_horn, sample_library, with_marked_duet }

const quartet = """
  stand A
    Ann: Flute 1
  stand B
    Hal: Horn 1
  stand C
    Ida: Horn 2
  stand D
    Bea: Violin 1
  piece Egmont
  edition Henle
  """

// Ann's markings follow her, Hal's are set aside, Ida's copy goes and Bea's is replaced.
const reseated = """
  stand B
    Ann: Flute 1 and Piccolo
  stand D
    Bea: Violin 1
  piece Egmont
  edition Henle
  """

const after_reseating: Map<Text, Text> = Map.of_pairs([
  ("B/01 Egmont [Henle] Flute 1.pdf", "Ann's pencil"),
  (
    "B/01 Egmont - MISSING Piccolo.txt",
    "MISSING PART\nEgmont: Piccolo, for Ann.\n"
      + "The library has no file for this part in the Henle edition.\n",
  ),
  ("B/Set aside/01 Egmont [Henle] Horn 1.pdf", "Hal's pencil"),
  ("D/01 Egmont [Henle] Violin 1.pdf", "corrected"),
])

const reseat = "fill reseated library folders"

fn before_reseating(scene: fn()) {
  with_library(sample_library, () => {
    _ = changes_by("fill", quartet)
    write_file("folders/A/01 Egmont [Henle] Flute 1.pdf", "Ann's pencil")
    write_file("folders/B/01 Egmont [Henle] Horn 1.pdf", "Hal's pencil")
    write_file("library/Egmont/Henle/Violin 1.pdf", "corrected")
    write_file("reseated", reseated)
    scene()
  })
}

test "a fill that's cut short loses no markings, and the next one finishes it" with scenarios {
  set_time_limit(120s)
  before_reseating(() => {
    first = simulate(() => run_command(reseat))
    expect on_stands().values().has("Ann's pencil") and on_stands().values().has("Hal's pencil")
    if first.exit_code is 0 | 1 { expect on_stands() == after_reseating }

    expect run_command(reseat).exit_code == 1

    // A power cut during a move can leave a marked copy under both names. No marked copy is ever
    // removed, so its twin ends up set aside.
    var found = on_stands()
    found.retain((path, text) => {
      after_reseating.has(path) or not (path.contains("/Set aside/") and text.ends_with("pencil"))
    })

    expect found == after_reseating
  })
}

test "a full disk stops a fill with its own exit code" with scenarios {
  before_reseating(() => {
    before = on_stands()
    main_host().edit_disk(disk => disk.free_bytes = 0)
    stopped = run_command(reseat)
    expect stopped.exit_code == 3 and stopped.stdout == ""
    expect stopped.stderr.ends_with("The folders aren't ready: run fill again\n")
    expect on_stands() == before
  })
}

test "two commands at once act as if one ran after the other" with scenarios {
  set_time_limit(120s)
  with_marked_duet(() => {
    write_file("reseated", "stand Right\n Ann: Flute 1\npiece Egmont\nedition Henle")
    (first, second) = each(
      (reseat, on_folders("fill")),
      (reseat, "plan reseated library folders"),
      ("plan reseated library folders", reseat),
    )

    check_concurrent(first, second)
  })
}

test "markings that are saved at any moment of a fill are kept" with scenarios {
  set_time_limit(120s)
  before_reseating(() => {
    path = each("C/01 Egmont [Henle] Horn 2.pdf", "D/01 Egmont [Henle] Violin 1.pdf")
    (_, was_saved) =
      interrupt_at_each_moment(reseat, () => write_file("folders/{path}", "just now"))

    expect run_command(reseat).exit_code == 1
    expect on_stands().values().has("just now") == was_saved
  })
}

test "a library file that changes at any moment of a fill isn't taken for markings" with scenarios {
  set_time_limit(120s)
  with_library(sample_library, () => {
    write_file("concert", "stand Right\n Hal: Horn 1\npiece Egmont\nedition Henle")
    (first, was_corrected) = interrupt_at_each_moment(
      on_folders("fill"),
      () => write_file("library/Egmont/Henle/Horn 1.pdf", "corrected"),
    )

    if not was_corrected { return }
    expect first.exit_code == if first.stderr.contains("changed in the library") { 3 } else { 0 }

    write_file("library/Egmont/Henle/Horn 1.pdf", "corrected again")
    expect run_fill().exit_code == 0
    expect on_stands() == Map.of_pairs([(right_horn, "corrected again")])
  })
}
