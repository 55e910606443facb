// Reads a concert file, which has the usual seating and then the pieces in concert order.
//
//     prefer pdf
//
//     stand Flutes
//       Ann: Flute 1
//       Dee: Flute 2
//
//     piece Bolero
//     edition Durand
//     tacet Ann
//     stand Piccolo
//       Dee: Flute 3 and Piccolo
import unicode { name_key }
import ./names
import ./part { Part }

part specs/concert, proofs/concert

pub data Seat { stand: Text, player: Text, parts: List<Part> }

// `seats` is the whole seating for this piece, including what it takes from the usual seating.
pub data Piece { title: Text, edition: Text, seats: List<Seat> }

// The type of file is in lower case, and has no dot.
pub data Concert { preferred_type: Text?, pieces: List<Piece> }

pub data Mistake { line: Int, message: Text }

// The longest name that common disks allow for a file or a folder.
pub const max_name_bytes = 255

// What one line says by itself.
type Line =
  | blank
  | prefer(file_type: Text)
  | piece(title: Text)
  | edition(name: Text)
  | stand(name: Text)
  | tacet(players: Text)
  | player(name: Text, parts: List<Part>?)  // With no parts, they couldn't be read.
  | malformed(message: Text)

fn player_line(text: Str) -> Line {
  (name, assigned) = text.cut(':')
  player = unicode.trim(name)
  if assigned is some(parts) and not player.is_empty() {
    :player(player, names.read(parts))
  } else {
    :malformed("expected PLAYER: PARTS")
  }
}

fn prefer_line(value: Str) -> Line {
  file_type = value.trim_prefix(".")
  if file_type.is_empty() or not file_type.bytes.all(byte => byte.is_letter() or byte.is_digit()) {
    return :malformed("prefer needs one type of file after it, such as pdf")
  }

  :prefer(file_type.lower_ascii())
}

fn line_of(text: Str) -> Line {
  content = unicode.trim(text)
  if content.is_empty() or content.starts_with("#") { return :blank }
  if not text.starts_with(content) { return player_line(content) }

  (keyword, rest) = unicode.split_prefix_where(content, char => not char.is_space())
  value = unicode.trim(rest)
  match keyword.lower_ascii() {
    "piece" | "edition" | "stand" | "tacet" if value.is_empty() =>
      :malformed("{keyword} needs a name after it")
    "prefer" => prefer_line(value)
    "piece" => :piece(value)
    "edition" => :edition(value)
    "stand" => :stand(value)
    "tacet" => :tacet(value)
    else => :malformed("expected piece, edition, stand or tacet, or an indented PLAYER: PARTS")
  }
}

// A piece whose lines are still being read. Players are held by their `name_key`.
data Draft {
  line: Int,
  title: Text,
  edition: Text? = none,
  seats: List<Seat> = [],
  resting: Set<Text> = Set(),
}

type Parser {
  line: Int = 0,
  preferred_type: Text? = none,
  usual: List<Seat> = [],
  usual_keys: Set<Text> = Set(),
  drafts: List<Draft> = [],
  stand: Text? = none,
  stand_spellings: Map<Text, Text> = Map(),
}

fn Parser.mistake(self, message: Str) -> Mistake { Mistake { line: @line, message } }

fn Parser.read_prefer(edit self, file_type: Str) {
  if @preferred_type is not none { fail @mistake("a concert has only one prefer line") }
  if @stand is not none or not @drafts.is_empty() {
    fail @mistake("prefer has to come before any stand or piece line")
  }

  @preferred_type = file_type
}

fn is_folder_name(name: Str) -> Bool {
  name.size <= max_name_bytes
    and not name.starts_with(".")
    and not name.chars.any(char => char is '/' | '\\' or char.is_unsafe_to_print())
}

fn Parser.read_stand(edit self, name: Str) {
  if not is_folder_name(name) {
    fail @mistake(
      "a stand's name becomes a folder's, so it can't have a slash or a control "
        + "character, begin with a dot or be over {max_name_bytes} bytes"
    )
  }

  @stand = @stand_spellings.get_or_insert(name_key(name), name)
}

fn Parser.read_player(edit self, player: Str, assigned: List<Part>?) {
  stand = @stand else fail @mistake("{player} needs a stand line above")
  parts = assigned else fail @mistake("can't tell which parts {player} plays")

  seat = Seat { stand, player, parts }
  if edit @drafts.last() is some(draft) {
    draft.seats.push(seat)
  } else if @usual_keys.add(name_key(player)) {
    @usual.push(seat)
  } else {
    fail @mistake(
      "{player} already has a line in the usual seating. Different players need different names"
    )
  }
}

fn Parser.read_edition(edit self, name: Str) {
  line = @line
  edit draft = @drafts.last()
    else fail Mistake { line, message: "edition needs a piece line above" }
  if draft.edition is not none {
    fail Mistake { line, message: "a piece has only one edition" }
  }

  draft.edition = name
}

fn listed_keys(players: Str) -> List<Text> { players.split(',').map(player => name_key(player)) }

fn Parser.read_tacet(edit self, players: Str) {
  claim if succeeds { follows_line(old self, self, :tacet(players)) }

  if @drafts.is_empty() { fail @mistake("tacet needs a piece line above") }

  // A name may have a comma in it, so the whole line is tried as one name first.
  usual = @usual.map(seat => name_key(seat.player))
  var resting = List<Text>()
  if usual.has(name_key(players)) {
    resting = [name_key(players)]
  } else if name_key(players) == "all" {
    resting = usual
  } else {
    for player in players.split(',') {
      if not usual.has(name_key(player)) {
        fail @mistake("nobody called \"{player.trim()}\" is in the usual seating")
      }
    }

    resting = listed_keys(players)
  }

  @drafts[@drafts.size - 1].resting.extend(resting)
}

fn Parser.read_line(edit self, line: Line) {
  claim if succeeds { follows_line(old self, self, line) }
  claim if succeeds { gains_new_key(old self, self, line) }
  claim if succeeds { gains_preference(old @preferred_type, @preferred_type, line) }

  match line {
    :blank => {}
    :prefer(file_type) => @read_prefer(file_type)
    :piece(title) => {
      @drafts.push(Draft { line: @line, title })
      @stand = none
    }
    :edition(name) => @read_edition(name)
    :stand(name) => @read_stand(name)
    :tacet(players) => @read_tacet(players)
    :player(name, parts) => @read_player(name, parts)
    :malformed(message) => fail @mistake(message)
  }
}

// A player who has a line in the piece, or is tacet in it, leaves their usual seat.
fn Draft.finish(self, usual: [Seat]) -> Piece {
  claim if succeeds { is_finished(self, usual, result) }

  edition = @edition else fail Mistake { line: @line, message: "{@title} needs an edition line" }
  away = @resting.union(Set.of(@seats.map(seat => name_key(seat.player))))
  seats = usual.filter(seat => not away.has(name_key(seat.player))) + @seats
  if seats.is_empty() {
    fail Mistake { line: @line, message: "nobody is seated for {@title}" }
  }

  Piece { title: @title, edition, seats }
}

fn concert_in(lines: [Line]) -> Concert {
  claim if succeeds { result.pieces.size == piece_number(lines, lines.size) }
  claim if succeeds {
    every index, piece in result.pieces { is_seated_by(lines, index + 1, piece.seats) }
  }

  // A name in a piece never takes two people out of their usual seats.
  claim if succeeds { has_no_namesakes(lines, lines.size) }

  claim if succeeds {
    every at, line in lines {
      if line is :piece(title) { result.pieces.get(piece_number(lines, at))?.title == title }
    }
  }

  claim if succeeds {
    every at, line in lines {
      if line is :edition(name) {
        result.pieces.get(piece_number(lines, at) - 1)?.edition == name
      }
    }
  }

  claim if succeeds { is_preferred_by(lines, lines.size, result.preferred_type) }

  var parser = Parser {}
  for index, line in lines {
    invariant parser.has_read(lines, index)
    invariant parser.knows_usual_keys(lines, index)
    invariant is_preferred_by(lines, index, parser.preferred_type)

    parser.line = index + 1
    spec before = parser
    parser.read_line(line)
    proof line_is_read(lines, index, before, parser)
    proof key_is_read(lines, index, before, parser)
  }

  if parser.drafts.is_empty() {
    fail Mistake { line: max(parser.line, 1), message: "the concert has no piece line" }
  }

  pieces = parser.drafts.map(draft => draft.finish(parser.usual))
  prove every index, piece in pieces { is_finished(parser.drafts[index], parser.usual, piece) }
  prove every index, piece in pieces { is_seated_by(lines, index + 1, piece.seats) } by {
    piece_is_seated(lines, index + 1, parser.usual, parser.drafts[index], piece)
  }

  Concert { preferred_type: parser.preferred_type, pieces }
}

// The pieces are in concert order.
pub fn read(text: Str) -> Concert {
  concert_in(text.trim_prefix("\u{feff}").lines().map(line => line_of(line)))
}
