// Compares bowings and fills with a model of a season. Players stay at their desks, and the model
// calls none of the code.
import server/scenarios { read_file, remove_file, write_file }
import ./helpers { bowings, changes_by, note_on, on_stands, printed, with_library }
import ./samples { Work, cello }
import ./season_model { Season, Stand }
import ./string_samples { lacking, string_files }

table Bench | first: Str    | second: Str | file: Str            | sections: Str {
  cello     | "Cello"       | ""          | "Cello and Bass.pdf" | "cellos"
  bass      | "Double Bass" | ""          | "Cello and Bass.pdf" | "basses"
  mixed     | "Cello b"     | "Bass"      | "Cello and Bass.pdf" | "cellos basses"
  outside   | "Violin 1a"   | ""          | "Violin 1.pdf"       | "firsts"
  inside    | "Violin 1b"   | ""          | "Violin 1.pdf"       | "firsts"
}

// `base` is the library's text that it goes back to, and `carries` the bowings it began as or gave.
data Sheet { text: Text, path: Text?, is_marked: Bool, base: Text, carries: Set<Text> = Set() }
data Bowing { text: Text, base: Text, from: Stand }

// Sheets and bowings are by their file's path in the library. A sheet with no path is set aside.
data Strings {
  benches: Map<Stand, Bench>,
  season: Season = Season {},
  sheets: Map<(Stand, Text), Sheet> = Map(),
  taken: Map<(Text, Text), Bowing> = Map(),
}

data Needed { source: Text, label: Text, path: Text }

fn Strings.needed(self, stand: Stand, work: Work) -> Needed {
  index = Int(@season.program()[0].0 != work)
  (edition, file) = (@season.program()[index].1, @benches[stand].file)
  label = "{work.title} [{edition}] {file}"
  Needed {
    source: "library/{work.title}/{edition}/{file}",
    label,
    path: "{stand}/0{index + 1} {label}",
  }
}

fn Strings.concert(self) -> Text {
  var text = ""
  for stand, bench in @benches {
    text += "stand {stand}\n {stand} player: {bench.first}\n"
    if bench.second != "" { text += " {stand} partner: {bench.second}\n" }
  }

  text
    + @season.program().map(((work, edition)) => "piece {work.title}\nedition {edition}\n").join("")
}

fn Strings.owners(self, stand: Stand, source: Str) -> List<(Text, Text)> {
  @benches[stand].sections.words().map(section => (copy source, copy section))
}

fn Strings.due(self, stand: Stand, source: Str) -> Bowing? {
  found = @owners(stand, source).map(one => @taken.get(one))
  if found.all(other => other == found[0]) { found[0] } else { none }
}

fn Strings.pass(edit self, stand: Stand, work: Work, is_drop: Bool) {
  needed = @needed(stand, work)
  (owners, before) = (@owners(stand, needed.source), copy @taken)
  var word = if is_drop { "none" } else { "not marked" }
  if is_drop {
    @taken.retain((one, _) => not owners.has(one))
    if @taken != before { word = "dropped" }
  } else if edit @sheets.get((stand, needed.source)) is some(sheet)
      and sheet.is_marked
      and sheet.path is not none {
    sheet.carries.add(sheet.text)
    bowing = Bowing { text: sheet.text, base: sheet.base, from: stand }
    for one in owners { @taken[one] = bowing }
    word = if @taken == before { "unchanged" } else { "taken" }
  }

  write_file("concert", @concert())
  ending = if @taken == before { "Nothing changed." } else { "Run fill to update the desks." }
  expect bowings("{stand} --piece {work}{if is_drop { " --drop" } else { "" }}")
    == printed("{stand}\n  {word}  {needed.label}\n\n{ending}")
}

// Gives a stand its sheet as a fill should, and returns the note that its row should have.
fn Strings.provide(edit self, stand: Stand, needed: Needed) -> Text? {
  due = @due(stand, needed.source)
  key = (stand, needed.source)
  current = read_file(needed.source) else panic("the library has every file")
  text = due?.text else current
  if edit @sheets.get(key) is some(sheet) and (sheet.is_marked or sheet.text == text) {
    sheet.path = needed.path
    if sheet.text == text { return none }
    if due is none and sheet.base != current {
      return "marked; the library's file has changed since"
    }

    return if due is none or sheet.carries.has(text) { "marked" } else { lacking }
  }

  var fresh = Sheet {
    text,
    path: needed.path,
    is_marked: due?.from == stand,
    base: due?.base else current,
  }

  if due is not none { fresh.carries.add(text) }
  @sheets[key] = fresh
  if due is none { none } else { "with bowings" }
}

fn Strings.fill_and_check(edit self) {
  changes = changes_by("fill", @concert())
  for _, edit sheet in @sheets { sheet.path = none }

  var stale = List<Text>()
  for (work, _) in @season.program() {
    for stand in Stand.all {
      needed = @needed(stand, work)
      expect note_on("{stand}", needed.path.trim_prefix("{stand}/"), changes)
        == @provide(stand, needed)
      if @due(stand, needed.source) is some(due) and due.base != read_file(needed.source) {
        stale.push_unique("\n  {needed.label}")
      }
    }
  }

  expect (changes.cut_text("Bowings made before the library's file changed").1 else "")
    == stale.join("")

  @sheets.retain((_, sheet) => sheet.is_marked or sheet.path is not none)
  found = on_stands()
  expect found.size == @sheets.size
  for (stand, _), sheet in @sheets {
    if sheet.path is some(path) {
      expect found.get(path) == sheet.text
    } else {
      expect found.any(
        (path, text) => path.starts_with("{stand}/Set aside/") and text == sheet.text
      )
    }
  }
}

type BowingEvent =
  | bow(Stand, Work)  // Marks a copy, and has it taken.
  | mark(Stand, Work)
  | pass(Stand, Work)
  | drop(Stand, Work)
  | lose(Stand, Work)
  | correct(Stand, Work)
  | seat(Stand, Bench)
  | change_edition
  | change_order

fn Strings.undergo(edit self, event: BowingEvent, time: Int) {
  match event {
    :bow(stand, work) => {
      @undergo(:mark(stand, work), time)
      @pass(stand, work, is_drop: false)
    }
    :mark(stand, work) => {
      key = (stand, @needed(stand, work).source)
      edit sheet = @sheets.get(key) else return
      path = sheet.path else return
      (sheet.text, sheet.is_marked) = ("marked at {time}", true)
      write_file("folders/{path}", sheet.text)
    }
    :pass(stand, work) => @pass(stand, work, is_drop: false)
    :drop(stand, work) => @pass(stand, work, is_drop: true)
    :lose(stand, work) => {
      key = (stand, @needed(stand, work).source)
      path = @sheets.get(key)?.path else return
      remove_file("folders/{path}")
      _ = @sheets.swap_remove(key)
    }
    :correct(stand, work) => write_file(@needed(stand, work).source, "corrected at {time}")
    :seat(stand, bench) => @benches[stand] = bench
    :change_edition => @season.is_kalmus = not @season.is_kalmus
    :change_order => @season.is_bolero_first = not @season.is_bolero_first
  }
}

type BowingWeek = List<BowingEvent> where it.size <= 4
type BowingWeeks = List<BowingWeek> where it.size <= 8

test "a season of bowings matches the model" (benches: [Bench; 3], weeks: BowingWeeks)
    with scenarios {
  set_time_limit(120s)
  with_library(string_files, () => {
    var model = Strings { benches: Map.of(Stand.all, stand => (stand, benches[Int(stand)])) }
    var time = 0
    model.fill_and_check()
    model.undergo(:bow(:front, :egmont), time)
    for week in weeks {
      for event in week {
        time += 1
        model.undergo(event, time)
      }

      model.fill_and_check()
    }
  })
}
