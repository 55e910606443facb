// Passing on bowings can leave a clean copy and a marked one with the same bytes.
import server/scenarios { read_file, remove_file, write_file }
import ./helpers {
  bowings, changes_by, files_in, fill_with, is_set_aside, on_stands, plan_and_fill, printed,
  run_fill, with_library,
}
import ./samples { ann_at, bolero_h, cello, egmont_h }
import ./string_samples {
  beas_copy, beas_egmont, cals_copy, egmont_violin, strings, with_beas_bowings,
}

test "fresh bowings are clean on a desk that once had a marked copy with their bytes"
    with scenarios {
  with_beas_bowings(strings, () => {
    var concert = strings, leader = "Violin desk 1", desk = cals_copy
    if each("copied by hand", "left with the leader") == "copied by hand" {
      write_file(cals_copy, "bowed")
      _ = changes_by("fill", concert)
      remove_file(cals_copy)
    } else {
      concert = strings.replace("Violin desk 1", "Leader")
      _ = changes_by("fill", concert)
      (concert, leader, desk) = ("stand {leader}\n Eve: Violin 1\n{concert}", "Leader", beas_copy)
    }

    _ = changes_by("fill", concert)
    expect read_file(desk) == "bowed"

    write_file("folders/{leader}/01 {egmont_violin}", "bowed again")
    _ = bowings("'{leader}'")
    _ = changes_by("fill", concert)
    expect read_file(desk) == "bowed again"
  })
}

test "a marked copy that's identical to the bowings outlasts them" with scenarios {
  with_beas_bowings(strings, () => {
    write_file(cals_copy, "bowed")
    write_file("folders/Violin desk 3/Set aside/01 {egmont_violin}", "bowed")
    remove_file(beas_copy)  // Her own bowings are still her markings when she's given them back.
    _ = changes_by("fill", strings)

    _ = bowings("{beas_egmont} --drop")
    _ = changes_by("fill", strings)
    expect read_file(beas_copy) == "bowed" and read_file(cals_copy) == "bowed"
    expect on_stands()["Violin desk 3/Set aside/01 {egmont_violin}"] == "bowed"
  })
}

const violas = "stand A\n  Cy: Viola\nstand B\n  Dee: Viola\n"
const cy_beside_dee = "stand B\n  Cy: Viola\n  Dee: Viola\n"

test "a clean copy is removed as planned, though a marked one with its bytes moves in"
    with scenarios {
  parts: List<Text> = ["Cello.pdf", "Viola.pdf"]
  with_library(files_in("Bolero/H", parts) + files_in("Egmont/H", parts), () => {
    expect fill_with("{violas}{ann_at("D1")}stand D2\n  Bob: Cello\n{egmont_h}") == printed("""
      A
        add  01 Egmont [H] Viola.pdf

      B
        add  01 Egmont [H] Viola.pdf

      D1
        add  01 Egmont [H] Cello.pdf

      D2
        add  01 Egmont [H] Cello.pdf

      4 changes made.

      No shortages.
      """)

    write_file("folders/A/01 Egmont [H] Viola.pdf", "Cy's bowings")
    expect bowings("A")
      == printed("A\n  taken  Egmont [H] Viola.pdf\n\nRun fill to update the desks.")
    write_file("folders/D1/{cello}", "old")
    expect fill_with(violas + ann_at("D2") + egmont_h) == printed("""
      D1
        set aside  01 Egmont [H] Cello.pdf (marked)

      B
        replace  01 Egmont [H] Viola.pdf (with bowings)

      2 changes made.

      No shortages.
      """)

    expect bowings("A --drop")
      == printed("A\n  dropped  Egmont [H] Viola.pdf\n\nRun fill to update the desks.")
    write_file("folders/D2/{cello}", "new")
    expect fill_with(cy_beside_dee + ann_at("D3") + bolero_h + egmont_h) == printed("""
      B
        remove   01 Egmont [H] Viola.pdf
        add      01 Bolero [H] Viola.pdf
        move in  02 Egmont [H] Viola.pdf (marked; from A/01 Egmont [H] Viola.pdf)

      D3
        add      01 Bolero [H] Cello.pdf
        move in  02 Egmont [H] Cello.pdf (marked; from D2/01 Egmont [H] Cello.pdf)

      5 changes made.

      No shortages.
      """)
    expect on_stands().keys().filter(path => is_set_aside(path)) == ["D1/Set aside/{cello}"]
  })
}

// Dee's clean copy at B has the bytes of Cy's marked one at A, whose bowings have been dropped.
fn with_twin_violas(scene: fn()) {
  with_library(["Bolero/H/Viola.pdf", "Egmont/H/Viola.pdf"], () => {
    plan_and_fill(violas + egmont_h)
    write_file("folders/A/01 Egmont [H] Viola.pdf", "Cy's bowings")
    _ = bowings("A")
    plan_and_fill(violas + egmont_h)
    _ = bowings("A --drop")
    scene()
  })
}

test "a fill does what was planned for twin copies, whatever the seating and program"
    with scenarios {
  with_twin_violas(() => {
    seating =
      each(cy_beside_dee, "stand B\n Cy: Viola\nstand A\n Dee: Viola\n", "stand C\n Cy: Viola\n")
    program = each(egmont_h, bolero_h + egmont_h, egmont_h + egmont_h, bolero_h)
    plan_and_fill(seating + program)
    expect on_stands().count((_, text) => text == "Cy's bowings") == 1
  })
}

test "a fill that's cut short between twin copies keeps the markings" with scenarios {
  set_time_limit(120s)
  with_twin_violas(() => {
    write_file("concert", cy_beside_dee + bolero_h + egmont_h)
    _ = simulate(() => run_fill())
    expect on_stands().values().has("Cy's bowings")

    expect run_fill().exit_code == 0
    expect on_stands()["B/02 Egmont [H] Viola.pdf"] == "Cy's bowings"
    plan_and_fill(cy_beside_dee + bolero_h)
    expect on_stands()["B/Set aside/02 Egmont [H] Viola.pdf"] == "Cy's bowings"
  })
}
