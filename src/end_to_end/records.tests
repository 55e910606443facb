// Folders whose record of what was handed out is missing, is out of date or was saved by an
// earlier version.
import json
import server/scenarios { read_file, remove_file, write_file }
import ../record { Record }
import ./helpers {
  changes_by, fill_with, is_set_aside, on_stands, plan_and_fill, printed, record_path, stand_of,
  with_library,
}
import ./samples { ann_at, cello, duet, egmont, egmont_h, sample_library }

test "a copy with no record counts as marked, and other files are left alone" with scenarios {
  with_library(sample_library, () => {
    write_file("folders/Left/01 Egmont [Henle] Flute 1.pdf", "pencil")
    write_file("folders/Right/07 Egmont [Henle] Horn 1.pdf", "Egmont/Henle/Horn 1.pdf")
    write_file("folders/Right/Warm-ups.pdf", "scales")
    expect changes_by("plan", duet) == """
      Left
        keep  01 Egmont [Henle] Flute 1.pdf (marked)

      Right
        move in  01 Egmont [Henle] Horn 1.pdf (from Right/07 Egmont [Henle] Horn 1.pdf)

      Other files, left alone
        Right/Warm-ups.pdf

      1 change to make.
      """
  })
}

test "another edition's copy leaves the folder, even if the record was lost" with scenarios {
  with_library(sample_library, () => {
    durand = "stand Left\n Ann: Flute 1\npiece Bolero\nedition Durand"
    _ = changes_by("fill", durand)
    write_file("folders/Left/01 Bolero [Kalmus] cuts.txt", "Ann's own notes")
    remove_file(record_path)

    _ = changes_by("fill", durand.replace("Durand", "Kalmus"))
    expect on_stands() == Map.of_pairs([
      ("Left/01 Bolero [Kalmus] Flute 1.pdf", "Bolero/Kalmus/Flute 1.pdf"),
      ("Left/01 Bolero [Kalmus] cuts.txt", "Ann's own notes"),
      ("Left/Set aside/01 Bolero [Durand] Flute 1.pdf", "Bolero/Durand/Flute 1.pdf"),
    ])
  })
}

// Ways in which the folders come to hold copies that the record doesn't know of.
type Mishap = nothing | lose_record | restore_first_record | carry_to_other_stand
data Upset { mishap: Mishap, is_kalmus: Bool, is_bolero_first: Bool }
type Upsets = List<Upset> where it.size <= 5

fn flutes_concert(edition: Str, is_bolero_first: Bool) -> Text {
  bolero = "piece Bolero\nedition {edition}\n"
  "stand Left\n Ann: Flute 1\nstand Right\n Hal: Horn 1\n"
    + if is_bolero_first { bolero + egmont } else { egmont + bolero }
}

test "whatever the record knows, a folder holds only the chosen edition" (upsets: Upsets)
    with scenarios {
  set_time_limit(120s)
  with_library(sample_library, () => {
    _ = changes_by("fill", flutes_concert("Durand", false))
    first_record = read_file(record_path) else panic("a fill saves it")
    write_file("folders/Left/02 Bolero [Durand] Flute 1.pdf", "Bolero/Durand/ with Ann's pencil")

    for upset in upsets {
      match upset.mishap {
        :nothing => {}
        :lose_record => remove_file(record_path)
        :restore_first_record => write_file(record_path, first_record)
        :carry_to_other_stand => for path, text in on_stands() {
          if stand_of(path) == "Left" {
            write_file("folders/Right{path.trim_prefix("Left")}", text)
          }
        }
      }

      edition = if upset.is_kalmus { "Kalmus" } else { "Durand" }
      plan_and_fill(flutes_concert(edition, upset.is_bolero_first))
      expect on_stands().values().has("Bolero/Durand/ with Ann's pencil")
      for path, text in on_stands() {
        if text.starts_with("Bolero/") and not is_set_aside(path) {
          expect text.starts_with("Bolero/{edition}/")
        }
      }
    }
  })
}

// Folders that are already filled have records like these, so never bring them up to date. Their
// fingerprints are those of the texts in the tests below.
const early_record: [u8] = embed "records/early.json"
const record_with_timeline: [u8] = embed "records/with_timeline.json"

test "an early record still tells a clean copy from a marked one, and whose that is"
    with scenarios {
  with_library([], () => {
    write_file("library/Egmont/H/Cello.pdf", "Egmont")
    write_file(record_path, early_record)
    write_file("folders/D1/{cello}", "Ann's pencil")
    write_file("folders/D2/{cello}", "Egmont")
    expect fill_with(ann_at("D3") + egmont_h) == printed("""
      D2
        remove  01 Egmont [H] Cello.pdf

      D3
        move in  01 Egmont [H] Cello.pdf (marked; from D1/01 Egmont [H] Cello.pdf)

      2 changes made.

      No shortages.
      """)
  })
}

test "a saved record still gives the bowings, and a player's latest markings" with scenarios {
  with_library([], () => {
    for piece in ["Bolero", "Egmont"] { write_file("library/{piece}/H/Cello.pdf", piece) }
    write_file(record_path, record_with_timeline)
    write_file(
      "folders/.stands/bowings-9a548daa71736d81709c1b247d454f80b7a963d33734bbfffd0f8bd03b43f03d",
      "bowed",
    )

    write_file("folders/D1/Set aside/{cello}", "old")
    write_file("folders/D2/01 Bolero [H] Cello.pdf", "Bolero")
    write_file("folders/D2/Set aside/{cello}", "bowed, with fingerings")
    expect fill_with("{ann_at("D3")}stand D4\n  Cy: Cello\n{egmont_h}") == printed("""
      D2
        remove  01 Bolero [H] Cello.pdf

      D3
        move in  01 Egmont [H] Cello.pdf (marked; from D2/Set aside/01 Egmont [H] Cello.pdf)

      D4
        add  01 Egmont [H] Cello.pdf (with bowings)

      3 changes made.

      No shortages.
      """)
  })
}

test "a record is saved in the form in which it was read" {
  expect json.decode_saved<Record>(record_with_timeline).encoded().bytes == record_with_timeline
}
