// A piece that is played twice, and so has two copies in a folder.
import server/scenarios { read_file, write_file }
import ./helpers {
  changes_by, interrupt_at_each_moment, is_set_aside, on_folders, on_stands, plan_and_fill,
  run_fill, with_library,
}
import ./samples { Work, duet, durand_bolero, egmont, sample_library, with_marked_duet }

test "when a piece is played twice, each copy's markings follow its own player" with scenarios {
  with_library(sample_library, () => {
    twice = "{egmont}stand Left\n Ann: Flute 1\n{egmont}stand Left\n Bea: Flute 1\n"
    _ = changes_by("fill", twice)
    write_file("folders/Left/01 Egmont [Henle] Flute 1.pdf", "Ann's pencil")
    write_file("folders/Left/02 Egmont [Henle] Flute 1.pdf", "Bea's pencil")

    _ = changes_by("fill", twice.replace("Left\n Ann", "A\n Ann").replace("Left", "B"))
    expect on_stands() == Map.of_pairs([
      ("A/01 Egmont [Henle] Flute 1.pdf", "Ann's pencil"),
      ("B/02 Egmont [Henle] Flute 1.pdf", "Bea's pencil"),
    ])
  })
}

test "when a piece is played twice, a marked copy goes on being reported as out of date"
    with scenarios {
  with_marked_duet(() => {
    write_file("library/Egmont/Henle/Flute 1.pdf", "corrected")
    _ = changes_by("fill", "{duet}\n{egmont}")
    expect changes_by("plan", "{duet}\n{egmont}").contains("the library's file has changed since")
  })
}

const flute_stand = "stand Flute\n  Ann: Flute 1\n"
const opening_copy = "Flute/01 Bolero [Durand] Flute 1.pdf"

// The program was Bolero, Egmont and Bolero again, and Ann marked the encore's copy.
fn with_dropped_encore(scene: fn()) {
  with_library(sample_library, () => {
    expect changes_by("fill", flute_stand + durand_bolero + egmont + durand_bolero) == """
      Flute
        add  01 Bolero [Durand] Flute 1.pdf
        add  02 Egmont [Henle] Flute 1.pdf
        add  03 Bolero [Durand] Flute 1.pdf

      3 changes made.
      """
    write_file("folders/Flute/03 Bolero [Durand] Flute 1.pdf", "Ann's pencil")
    write_file("concert", flute_stand + durand_bolero + egmont)
    scene()
  })
}

const without_encore: Map<Text, Text> = Map.of_pairs([
  (opening_copy, "Ann's pencil"),
  ("Flute/02 Egmont [Henle] Flute 1.pdf", "Egmont/Henle/Flute 1.pdf"),
])

test "when an encore is dropped, its markings take the clean copy's place" with scenarios {
  with_dropped_encore(() => {
    expect changes_by("fill", flute_stand + durand_bolero + egmont) == """
      Flute
        remove   01 Bolero [Durand] Flute 1.pdf
        move in  01 Bolero [Durand] Flute 1.pdf (marked; from Flute/03 Bolero [Durand] Flute 1.pdf)

      2 changes made.
      """
    expect on_stands() == without_encore
  })
}

test "markings that displace a copy survive a fill that's cut short" with scenarios {
  set_time_limit(120s)
  with_dropped_encore(() => {
    first = simulate(() => run_fill())
    expect on_stands().values().has("Ann's pencil")
    if first.exit_code == 0 { expect on_stands() == without_encore }

    expect run_fill().exit_code == 0

    // A power cut during the move can leave a twin, which is set aside.
    var found = on_stands()
    found.retain((path, text) => not (is_set_aside(path) and text == "Ann's pencil"))
    expect found == without_encore
  })
}

test "markings that are saved on a copy as it's being displaced are kept too" with scenarios {
  set_time_limit(120s)
  with_dropped_encore(() => {
    (_, was_saved) = interrupt_at_each_moment(on_folders("fill"), () => {
      earlier = read_file("folders/{opening_copy}") else ""
      write_file("folders/{opening_copy}", "{earlier}, just now")
    })

    expect run_fill().exit_code == 0
    expect on_stands().values().any(text => text.starts_with("Ann's pencil"))
    expect on_stands().values().any(text => text.ends_with("just now")) == was_saved
  })
}

data Performance { work: Work, is_marked: Bool }
type Performances = List<Performance> where 1 <= it.size <= 5
type Works = List<Work> where 1 <= it.size <= 4

fn Work.edition(self) -> Text {
  if self == :egmont { "Henle" } else { "Durand" }
}

fn Work.copy_at(self, index: Int) -> Text {
  "Flute/0{index + 1} {@title} [{@edition()}] Flute 1.pdf"
}

fn program_of(works: [Work]) -> Text {
  flute_stand + works.map(work => "piece {work.title}\nedition {work.edition()}\n").join("")
}

test "however the program changes, no markings leave a folder that keeps a clean copy" (
  before: Performances,
  after: Works,
  is_corrected: Bool,
) with scenarios {
  set_time_limit(120s)
  with_library(sample_library, () => {
    _ = changes_by("fill", program_of(before.map(performance => performance.work)))
    for at, performance in before {
      if performance.is_marked {
        write_file("folders/{performance.work.copy_at(at)}", "pencil {at}")
      }
    }

    if is_corrected { write_file("library/Bolero/Durand/Flute 1.pdf", "corrected") }
    plan_and_fill(program_of(after))

    found = on_stands()
    for work in Work.all {
      var markings = List<Text>(), moving = 0
      for at, performance in before {
        if performance != Performance { work, is_marked: true } { continue }
        markings.push("pencil {at}")
        expect found.count((_, text) => text == "pencil {at}") == 1
        if after.get(at) == work {
          expect found[work.copy_at(at)] == "pencil {at}"
        } else {
          moving += 1
        }
      }

      // Those that have to move fill the gaps, and then displace the earliest clean copies.
      var vacant = List<Text>(), clean = List<Text>()
      for at, played in after {
        if played != work { continue }
        if before.get(at)?.work != work {
          vacant.push(work.copy_at(at))
        } else if not before[at].is_marked {
          clean.push(work.copy_at(at))
        }
      }

      for taken, path in vacant + clean {
        if taken < moving {
          expect markings.has(found[path])
        } else {
          expect found[path] == read_file("library/{work.title}/{work.edition()}/Flute 1.pdf")
        }
      }
    }
  })
}
