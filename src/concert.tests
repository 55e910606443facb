const usual = "stand Flutes\n  Ann: Flute 1\n  Dee: Flute 2\n"
const bolero = "piece Bolero\nedition Durand\n"

// The seating of each piece, on a line.
fn seating(text: Str) -> List<Text> {
  read(text).pieces.map(piece => {
    piece.seats.map(seat => "{seat.stand}/{seat.player}/{part.titles(seat.parts)}").join("; ")
  })
}

fn mistake_in(text: Str) -> Text {
  _ = read(text) catch mistake { return "{mistake.line}: {mistake.message}" }
  "no mistake"
}

test "pieces come in the order that they're written" {
  pieces = read("{usual}piece Symphony: Adagio\nedition Henle\n\n# interval\n{bolero}").pieces
  expect pieces.map(piece => "{piece.title} [{piece.edition}]")
    == ["Symphony: Adagio [Henle]", "Bolero [Durand]"]
}

test "a player's line in a piece replaces the usual one, for that piece alone" {
  expect seating("{usual}{bolero}stand Piccolo\n  dee: Flute 3 and Piccolo\n{bolero}") == [
    "Flutes/Ann/Flute 1; Piccolo/dee/Flute 3, Piccolo",
    "Flutes/Ann/Flute 1; Flutes/Dee/Flute 2",
  ]
}

test "a player can have several stands" {
  expect seating("{bolero}stand Piano\n  Kim: Piano\nstand Celesta\n  Kim: Celesta")
    == ["Piano/Kim/Piano; Celesta/Kim/Celesta"]
}

test "tacet takes players out of the usual seating" {
  expect seating("{usual}{bolero}tacet ann") == ["Flutes/Dee/Flute 2"]
  expect seating("{usual}{bolero}tacet {each("all", "Ann, Dee")}\nstand Harp\n  Hal: Harp")
    == ["Harp/Hal/Harp"]
  expect seating("{usual}  Lee, J.: Flute 3\n{bolero}tacet Lee, J.\ntacet Ann")
    == ["Flutes/Dee/Flute 2"]
}

test "a stand keeps its first spelling" {
  expect seating("{usual}{bolero}stand FLUTES\n  Dee: Piccolo")
    == ["Flutes/Ann/Flute 1; Flutes/Dee/Piccolo"]
}

test "a file from another editor is read too" {
  expect seating("\u{feff}Stand\tHarp \r\n\tHal:Harp\r\nPiece Bolero\r\nEdition Durand\r\n")
    == ["Harp/Hal/Harp"]
}

test "a mistake is reported with its line" {
  expect mistake_in("") == "1: the concert has no piece line"
  expect mistake_in(bolero) == "1: nobody is seated for Bolero"
  expect mistake_in("{usual}piece Bolero") == "4: Bolero needs an edition line"
  expect mistake_in("{bolero}edition Kalmus") == "3: a piece has only one edition"
  expect mistake_in("edition Kalmus") == "1: edition needs a piece line above"
  expect mistake_in("{usual}tacet Ann") == "4: tacet needs a piece line above"
  expect mistake_in("{usual}{bolero}tacet Anne")
    == `6: nobody called "Anne" is in the usual seating`
  expect mistake_in("{usual}{bolero}  Hal: Harp") == "6: Hal needs a stand line above"
  expect mistake_in("stand Harp\n  {each("Hal", ": Harp")}") == "2: expected PLAYER: PARTS"
  expect mistake_in("stand Harp\n  Hal: {each("", "2")}") == "2: can't tell which parts Hal plays"
  expect mistake_in("stand") == "1: stand needs a name after it"
  expect mistake_in("Hal: Harp")
    == "1: expected piece, edition, stand or tacet, or an indented PLAYER: PARTS"
}

test "a prefer line gives one type, in any case and with or without a dot" {
  line = each("prefer mp3", "prefer .MP3", "\u{feff}Prefer\tMp3 \r", "# Spring\n\nprefer mp3")
  concert = read("{line}\n{usual}{bolero}")
  plain = read("{usual}{bolero}")
  expect concert.preferred_type == "mp3" and plain.preferred_type is none
  expect concert.pieces == plain.pieces
}

test "a prefer line with anything but one type is refused" {
  value = each("", ".", "..pdf", "pdf.", "pdf, tif", "pdf tif", ". pdf", "tar.gz", "*.pdf", "pdé")
  expect mistake_in("# Spring\n\nprefer {value}\n{usual}{bolero}")
    == "3: prefer needs one type of file after it, such as pdf"
}

test "a prefer line that's repeated, late or indented is refused" {
  expect mistake_in("prefer pdf\nprefer {each("pdf", "tif")}\n{usual}{bolero}")
    == "2: a concert has only one prefer line"

  late = "prefer has to come before any stand or piece line"
  expect mistake_in("{each("stand Harp", "piece Bolero")}\nprefer pdf") == "2: {late}"
  expect mistake_in("{usual}{bolero}prefer pdf") == "6: {late}"
  expect mistake_in("  prefer pdf\n{usual}{bolero}") == "1: expected PLAYER: PARTS"
}

test "a stand can't be named so that it leaves the folders or hides among them" {
  name: Text = each("..", "a/b", ".stands", "a\u{1b}b", "x".repeat(256))
  expect mistake_in("stand {name}").starts_with("1: a stand's name becomes a folder's")
}

test "a damaged file is read or refused" (position: u8, inserted: Text) {
  text = "{usual}{bolero}tacet Ann\n"
  at = Int(position) % text.size
  _ = mistake_in("{text[..at]}{inserted}{text[at..]}")
}

// A model of a concert file, which writes one and knows who is seated without reading it.
type Player = ann | bea | cal
type Stand = front | back

table Chair | written: Str          | parts: Str {
  horn      | "2nd Horn"            | "Horn 2"
  doubling  | "Flute 3 and Piccolo" | "Flute 3, Piccolo"
}

data PlayerLine { stand: Stand, player: Player, chair: Chair, is_in_capitals: Bool }
type PlayerLines = List<PlayerLine> where it.size <= 4
type Tacet = nobody | all | on_one_line(Set<Player>) | line_each(Set<Player>)
data WrittenPiece { own: PlayerLines, tacet: Tacet, is_tacet_first: Bool }
type WrittenPieces = List<WrittenPiece> where 1 <= it.size <= 3

fn PlayerLine.name(self) -> Text {
  if @is_in_capitals { @player.name.upper_ascii() } else { copy @player.name }
}

// Players on one stand share its line.
fn written(lines: [PlayerLine]) -> Text {
  var text = ""
  for at, line in lines {
    if at == 0 or lines[at - 1].stand != line.stand { text += "stand {line.stand}\n" }
    text += "  {line.name()}: {line.chair.written}\n\n# piece by piece\n"
  }

  text
}

test "each player's line ends up in the right pieces" (drawn: PlayerLines, pieces: WrittenPieces) {
  // A second line for one name is refused, and is then taken out.
  var regular = List<PlayerLine>()
  for line in drawn {
    if regular.any(earlier => earlier.player == line.player) {
      repeating = written(regular + [line])
      number =
        1 + (repeating.lines().find_last_where(text => text.has(':')) else panic("it's there"))
      expect mistake_in(repeating + bolero)
        .starts_with("{number}: {line.name()} already has a line")
    } else {
      regular.push(line)
    }
  }

  var text = written(regular), expected = List<Text>()
  for index, piece in pieces {
    resting = Player.all.filter(player => {
      regular.any(line => line.player == player) and match piece.tacet {
        :nobody => false
        :all => true
        :on_one_line(players) | :line_each(players) => players.has(player)
      }
    })

    tacet = match piece.tacet {
      :all => "tacet all\n"
      :on_one_line(_) if not resting.is_empty() =>
        "tacet {resting.map(player => player.name).join(", ")}\n"
      else => resting.map(player => "tacet {player}\n").join("")
    }

    text += "piece Dance {index}\nedition Urtext {index}\n"
    text += if piece.is_tacet_first {
      tacet + written(piece.own)
    } else {
      written(piece.own) + tacet
    }

    staying = regular.filter(line => {
      not resting.has(line.player) and not piece.own.any(own => own.player == line.player)
    })

    seats = (staying + piece.own).map(line => "{line.stand}/{line.name()}/{line.chair.parts}")
    expected.push(seats.join("; "))
  }

  if expected.find("") is some(index) {
    expect mistake_in(text).ends_with(": nobody is seated for Dance {index}")
    return
  }

  expect seating(text) == expected
  for index, piece in read(text).pieces {
    expect piece.title == "Dance {index}" and piece.edition == "Urtext {index}"
  }
}

// Each of these is a different person, whatever they're called.
data Person { name: Player, is_in_capitals: Bool, stand: Stand }
type People = List<Person> where 2 <= it.size <= 4

test "when one player moves or rests, everyone else keeps their part" (people: People) {
  names = people.map(person => {
    if person.is_in_capitals { person.name.name.upper_ascii() } else { copy person.name.name }
  })

  var text = ""
  for at, person in people {
    text += "stand {person.stand}\n  {names[at]}: Horn {at + 1}\n"
  }

  chosen = each(0..people.size)
  text += bolero + each("tacet {names[chosen]}", "stand front\n  {names[chosen]}: Tuba")

  concert = read(text) catch _ {
    expect Set.of(people.map(person => person.name)).size < people.size
    return
  }

  for at in 0..people.size {
    expect concert.pieces[0].seats.any(seat => seat.parts[0].number == at + 1) == (at != chosen)
  }
}
