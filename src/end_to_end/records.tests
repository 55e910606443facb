// Folders whose record of what was handed out is missing, or out of date.
import server/scenarios { read_file, remove_file, write_file }
import ./helpers { changes_by, is_set_aside, on_stands, plan_and_fill, stand_of, with_library }
import ./samples { duet, egmont, sample_library }

test "a copy with no record counts as marked, and other files are left alone" with scenarios {
  with_library(sample_library, () => {
    write_file("folders/Left/01 Egmont [Henle] Flute 1.pdf", "pencil")
    write_file("folders/Right/07 Egmont [Henle] Horn 1.pdf", "Egmont/Henle/Horn 1.pdf")
    write_file("folders/Right/Warm-ups.pdf", "scales")
    expect changes_by("plan", duet) == """
      Left
        keep  01 Egmont [Henle] Flute 1.pdf (marked)

      Right
        move in  01 Egmont [Henle] Horn 1.pdf (from Right/07 Egmont [Henle] Horn 1.pdf)

      Other files, left alone
        Right/Warm-ups.pdf

      1 change to make.
      """
  })
}

test "another edition's copy leaves the folder, even if the record was lost" with scenarios {
  with_library(sample_library, () => {
    durand = "stand Left\n Ann: Flute 1\npiece Bolero\nedition Durand"
    _ = changes_by("fill", durand)
    write_file("folders/Left/01 Bolero [Kalmus] cuts.txt", "Ann's own notes")
    remove_file("folders/.stands/record.json")

    _ = changes_by("fill", durand.replace("Durand", "Kalmus"))
    expect on_stands() == Map.of_pairs([
      ("Left/01 Bolero [Kalmus] Flute 1.pdf", "Bolero/Kalmus/Flute 1.pdf"),
      ("Left/01 Bolero [Kalmus] cuts.txt", "Ann's own notes"),
      ("Left/Set aside/01 Bolero [Durand] Flute 1.pdf", "Bolero/Durand/Flute 1.pdf"),
    ])
  })
}

// Ways in which the folders come to hold copies that the record doesn't know of.
type Mishap = nothing | lose_record | restore_first_record | carry_to_other_stand
data Upset { mishap: Mishap, is_kalmus: Bool, is_bolero_first: Bool }
type Upsets = List<Upset> where it.size <= 5

fn flutes_concert(edition: Str, is_bolero_first: Bool) -> Text {
  bolero = "piece Bolero\nedition {edition}\n"
  "stand Left\n Ann: Flute 1\nstand Right\n Hal: Horn 1\n"
    + if is_bolero_first { bolero + egmont } else { egmont + bolero }
}

test "whatever the record knows, a folder holds only the chosen edition" (upsets: Upsets)
    with scenarios {
  set_time_limit(120s)
  with_library(sample_library, () => {
    record = "folders/.stands/record.json"
    _ = changes_by("fill", flutes_concert("Durand", false))
    first_record = read_file(record) else panic("a fill saves it")
    write_file("folders/Left/02 Bolero [Durand] Flute 1.pdf", "Bolero/Durand/ with Ann's pencil")

    for upset in upsets {
      match upset.mishap {
        :nothing => {}
        :lose_record => remove_file(record)
        :restore_first_record => write_file(record, first_record)
        :carry_to_other_stand => for path, text in on_stands() {
          if stand_of(path) == "Left" {
            write_file("folders/Right{path.trim_prefix("Left")}", text)
          }
        }
      }

      edition = if upset.is_kalmus { "Kalmus" } else { "Durand" }
      plan_and_fill(flutes_concert(edition, upset.is_bolero_first))
      expect on_stands().values().has("Bolero/Durand/ with Ann's pencil")
      for path, text in on_stands() {
        if text.starts_with("Bolero/") and not is_set_aside(path) {
          expect text.starts_with("Bolero/{edition}/")
        }
      }
    }
  })
}
