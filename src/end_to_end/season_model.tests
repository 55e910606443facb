// Compares fills with a model of a season's changes. The model knows each chair's files by heart,
// and calls none of the code.
import io
import server/scenarios { main_host, read_file, remove_file, write_file }
import ./helpers { fill_with, is_set_aside, on_stands, plan_and_fill, stand_of, with_library }
import ./samples { Work, egmont, sample_library }

pub table Chair | part: Str   | egmont: Str    | durand: Str               | kalmus: Str {
  flute         | "Flute 1"   | "Flute 1.pdf"  | "Flute 1.pdf"             | "Flute 1.pdf"
  third_flute   | "Flute 3"   | ""             | "Flute 3 and Piccolo.pdf" | ""
  piccolo       | "Piccolo"   | ""             | "Piccolo.pdf"             | ""
  first_horn    | "Horn 1"    | "Horn 1.pdf"   | "Horns 1-2.pdf"           | ""
  second_horn   | "Horn 2"    | "Horn 2.pdf"   | "Horns 1-2.pdf"           | ""
  outside       | "Violin 1a" | "Violin 1.pdf" | "Violin Ia.pdf"           | ""
  inside        | "Violin 1b" | "Violin 1.pdf" | "Violin Ib.pdf"           | ""
}

const season_files: List<Text> = sample_library + ["Bolero/Durand/Piccolo.pdf"]

pub type Player = ann | bea | cal
pub type Stand = front | middle | back
pub data Place { stand: Stand, chair: Chair, doubling: Chair? = none }

fn Place.chairs(self) -> List<Chair> {
  if @doubling is some(second) { [@chair, second] } else { [@chair] }
}

// The file for one of this player's chairs, or "" if the edition has none.
fn Place.file_for(self, chair: Chair, edition: Str) -> Str {
  match edition {
    "Henle" => chair.egmont
    "Durand" if chair == :piccolo and @chairs().has(:third_flute) => Chair.third_flute.durand
    "Durand" => chair.durand
    else => chair.kalmus
  }
}

fn Place.lines(self, player: Player) -> Text {
  "stand {@stand}\n {player}: {@chairs().map(chair => chair.part).join(" and ")}\n"
}

pub data Season {
  usual: Map<Player, Place> = Map.of_pairs([
    (:ann, Place { stand: :front, chair: :flute }),
    (:bea, Place { stand: :middle, chair: :outside }),
    (:cal, Place { stand: :back, chair: :inside }),
  ]),
  exceptions: Map<(Work, Player), Place?> = Map(),  // With no place, the player is tacet.
  is_kalmus: Bool = false,
  is_bolero_first: Bool = false,
}

pub fn Season.program(self) -> List<(Work, Text)> {
  bolero: (Work, Text) = (:bolero, if @is_kalmus { "Kalmus" } else { "Durand" })
  if @is_bolero_first { [bolero, (:egmont, "Henle")] } else { [(:egmont, "Henle"), bolero] }
}

fn Season.place(self, work: Work, player: Player) -> Place? {
  if @exceptions.has((work, player)) { @exceptions[(work, player)] } else { @usual[player] }
}

fn Season.concert(self) -> Text {
  var text = @usual.map((player, place) => place.lines(player)).join("")
  for (work, edition) in @program() {
    text += "piece {work.title}\nedition {edition}\n"
    for (in_work, player), place in @exceptions {
      if in_work == work { text += place?.lines(player) else "tacet {player}\n" }
    }
  }

  text
}

// A file that belongs in a folder. `source` is its path in the library, unless it's a notice.
data Due { stand: Stand, source: Text?, players: Set<Player> = Set() }

// What should be in the folders, by path.
fn Season.expected(self) -> Map<Text, Due> {
  var expected = Map<Text, Due>()
  for index, (work, edition) in @program() {
    for player in Player.all {
      place = @place(work, player) else continue
      for chair in place.chairs() {
        file = place.file_for(chair, edition)
        label = if file == "" { "- MISSING {chair.part}.txt" } else { "[{edition}] {file}" }
        source: Text? = if file == "" { none } else { "library/{work.title}/{edition}/{file}" }
        path = "{place.stand}/0{index + 1} {work.title} {label}"
        expected.get_or_insert(path, Due { stand: place.stand, source }).players.add(player)
      }
    }
  }

  expected
}

// A marked copy, with the players who last had it in their folder. No two have the same text.
data Marking { text: Text, path: Text, source: Text, players: Set<Player>, weeks_aside: Int = 0 }

// Of the markings that could follow a player to this path, the lowest has the first call.
fn Marking.turn_at(self, path: Str) -> (Int, Bool) {
  (@weeks_aside, stand_of(@path) != stand_of(path))
}

// A path without its position, which is the same for each copy of one file in one folder.
fn unnumbered(path: Str) -> Text { "{stand_of(path)}/{path.cut(' ').1 else ""}" }

// The folders as the last fill left them, and as the players have changed them since.
data Rehearsal {
  season: Season = Season {},
  filled: Map<Text, Due> = Map(),
  markings: List<Marking> = [],
}

fn Rehearsal.is_marking(self, text: Str) -> Bool { @markings.any(marking => marking.text == text) }

// Whether a stand that's due this file has no copy of it to keep, rename or replace.
fn Rehearsal.lacks(self, before: Map<Text, Text>, path: Str, source: Str) -> Bool {
  not before.any((held, text) => {
    held == path
      or (not is_set_aside(held)
        and unnumbered(held) == unnumbered(path)
        and (@is_marking(text) or read_file(source) == text))
  })
}

// Checks where a fill left a marking, by the README's rules. They leave a choice only when several
// markings or stands have an equal call on each other.
fn Rehearsal.check_marking(
  self,
  marking: Marking,
  now: Str,
  before: Map<Text, Text>,
  after: Map<Text, Text>,
) {
  var vacancies = @season.expected()
  vacancies.retain((_, due) => due.source == marking.source)
  home = vacancies.keys().first_where(path => stand_of(path) == stand_of(marking.path))
  if home is some(path) and not is_set_aside(marking.path) {
    expect now == path
    return
  }

  vacancies.retain((path, _) => @lacks(before, path, marking.source))
  if vacancies.get(now)?.players.has_any(marking.players) == true { return }

  // It didn't follow a player, so each of them who lacked the file has other markings of theirs,
  // which were in a folder at least as recently.
  for path, due in vacancies {
    if due.players.has_any(marking.players) {
      expect @markings.any(other => {
        other.text == after[path]
          and other.players.has_any(due.players)
          and other.turn_at(path) <= marking.turn_at(path)
      })
    }
  }

  if home is some(path) and vacancies.has(path) {
    if now == path { return }
    expect @is_marking(after[path])
  }

  expect is_set_aside(now) and stand_of(now) == stand_of(marking.path)
  if is_set_aside(marking.path) { expect now == marking.path }
}

fn stat_of(path: Str) -> io.Stat? {
  folders: Path = "folders"
  main_host().run_function(() => io.stat(try folders.inside(path)))
}

// Fills the folders, and checks them against the model.
fn Rehearsal.fill_and_check(edit self) {
  if Work.all.any(work => Player.all.all(player => @season.place(work, player) is none)) {
    before = on_stands()
    expect fill_with(@season.concert()).exit_code == 2 and on_stands() == before
    return
  }

  (expected, before) = (@season.expected(), on_stands())
  stats = Map.of(before.keys(), path => (copy path, stat_of(path)))
  plan_and_fill(@season.concert())

  after = on_stands()
  expect after.keys().filter(path => not is_set_aside(path)) == expected.keys().sorted()
  for path, text in after {
    if before.get(path) == text {
      expect stats[path] is not none and stat_of(path) == stats[path]
    }

    if @is_marking(text) { continue }
    expect expected.has(path)
    if expected[path].source is some(source) {
      expect text == read_file(source)
    } else {
      expect text.starts_with("MISSING PART")
      expect Set.of(Player.all.filter(player => text.contains(" {player}")))
        == expected[path].players
    }
  }

  @markings = @markings.map(marking => {
    paths = after.keys().filter(path => after[path] == marking.text)
    expect paths.size == 1
    @check_marking(marking, paths[0], before, after)
    Marking {
      ..marking,
      path: paths[0],
      players: expected.get(paths[0])?.players else marking.players,
      weeks_aside: if is_set_aside(paths[0]) { marking.weeks_aside + 1 } else { 0 },
    }
  })

  @filled = expected
}

// A player marks one of the parts in the folders.
fn Rehearsal.mark(edit self, path: Str, time: Int) {
  due = @filled.get(path) else return
  source = due.source else return
  marking = Marking { text: "{path} marked at {time}", path, source, players: due.players }
  write_file("folders/{path}", marking.text)
  @markings.retain(earlier => earlier.path != path)
  @markings.push(marking)
}

type Event =
  | seat(Player, Place)
  | change_stand(Player, Stand)
  | swap_stands(Player, Player)
  | seat_in(Work, Player, Place)
  | tacet(Work, Player)
  | as_usual(Player)
  | mark(u8)
  | mark_all
  | delete(u8)
  | correct(u8)
  | change_edition
  | change_order

fn Rehearsal.undergo(edit self, event: Event, time: Int) {
  paths = on_stands().keys()
  match event {
    :seat(player, place) => @season.usual[player] = place
    :change_stand(player, stand) => @season.usual[player].stand = stand
    :swap_stands(one, other) => {
      (first, second) = (@season.usual[one].stand, @season.usual[other].stand)
      @season.usual[one].stand = second
      @season.usual[other].stand = first
    }
    :seat_in(work, player, place) => @season.exceptions[(work, player)] = place
    :tacet(work, player) => @season.exceptions[(work, player)] = none
    :as_usual(player) => @season.exceptions.retain((key, _) => key.1 != player)
    :mark(choice) => if not paths.is_empty() { @mark(paths[choice % paths.size], time) }
    :mark_all => for path in paths { @mark(path, time) }
    :delete(choice) => if not paths.is_empty() {
      path = paths[choice % paths.size]
      remove_file("folders/{path}")
      @markings.retain(marking => marking.path != path)
    }
    :correct(choice) =>
      write_file("library/{season_files[choice % season_files.size]}", "corrected at {time}")
    :change_edition => @season.is_kalmus = not @season.is_kalmus
    :change_order => @season.is_bolero_first = not @season.is_bolero_first
  }
}

// What happens between one fill and the next.
type Week = List<Event> where it.size <= 3
type Weeks = List<Week> where it.size <= 10

fn check_season(weeks: [Week], starts_marked: Bool) {
  with_library(season_files, () => {
    var rehearsal = Rehearsal {}, time = 0
    rehearsal.fill_and_check()
    if starts_marked { rehearsal.undergo(:mark_all, time) }
    for week in weeks {
      for event in week {
        time += 1
        rehearsal.undergo(event, time)
      }

      rehearsal.fill_and_check()
    }
  })
}

test "a season of changes matches the model" (weeks: Weeks, starts_marked: Bool) with scenarios {
  set_time_limit(120s)
  check_season(weeks, starts_marked)
}

// One player's desk after a reseating. Whoever is away plays the horn there, and not the flute.
data Move { player: Player, stand: Stand, is_away: Bool }
type Moves = List<Move> where it.size <= 5

test "a player who has left markings at every desk matches the model" (moves: Moves)
    with scenarios {
  set_time_limit(120s)
  flute_at = Stand.all.map(stand => Place { stand, chair: :flute })
  var weeks: List<Week> = [Player.all.map(player => Event.seat(player, flute_at[Int(player)]))]

  // Ann takes over each of the others' desks and copies in turn, and gives up her own.
  for player in each([Player.bea, Player.cal], [Player.cal, Player.bea]) {
    place = flute_at[Int(player)]
    weeks.push([
      :mark_all,
      :seat(:ann, place),
      :seat(player, Place { ..place, chair: :first_horn }),
    ])
  }

  for move in moves {
    place = Place { stand: move.stand, chair: if move.is_away { :first_horn } else { :flute } }
    weeks.push([:mark_all, :seat(move.player, place)])
  }

  check_season(weeks, starts_marked: false)
}

test "markings that were set aside follow their own player, whoever has had the stand since"
    with scenarios {
  check_season(
    [
      [:seat(:bea, Place { stand: :middle, chair: :flute })],
      [:mark_all, :seat(:ann, Place { stand: :back, chair: :first_horn })],
      [:change_stand(:bea, :front)],
      each(
        [Event.seat(:ann, Place { stand: :back, chair: :flute })],
        [Event.seat(:cal, Place { stand: :front, chair: :flute }), Event.change_stand(:bea, :back)],
      ),
    ],
    starts_marked: false,
  )
}

test "markings stay when two players swap desks, and then follow their new reader" with scenarios {
  check_season(
    [
      [:swap_stands(:bea, :cal)],
      [:change_stand(:cal, :front), :tacet(:egmont, :bea)],
      [
        :as_usual(:bea),
        :seat_in(:bolero, :ann, Place { stand: :back, chair: :third_flute, doubling: :piccolo }),
      ],
      [:delete(0), :change_edition, :change_order],
    ],
    starts_marked: true,
  )
}
