// What the parser knows after each line, and the lemmas that concert.stet's claims need.
part of concert

// These are the seats on this piece's lines, among the first `count` of the file.
spec fn are_seats_of(lines: [Line], count: Int, piece: Int, seats: [Seat]) -> Bool {
  (every at in 0..min(count, lines.size) {
    if piece_number(lines, at) == piece and lines[at] is :player(_, _) {
      any seat in seats { is_seat_on(lines, at, seat) }
    }
  })
    and every seat in seats {
      any at in 0..count {
        piece_number(lines, at) == piece and is_seat_on(lines, at, seat)
      }
    }
}

spec fn are_resting_in(lines: [Line], count: Int, piece: Int, resting: Set<Text>) -> Bool {
  opaque
  every key: Text {
    resting.has(key) == any at in 0..min(count, lines.size) {
      piece_number(lines, at) == piece
        and lines[at] is :tacet(players)
        and is_named(lines, players, key)
    }
  }
}

spec fn are_headed_by(lines: [Line], count: Int, drafts: [Draft]) -> Bool {
  opaque
  every at in 0..min(count, lines.size) {
    match lines[at] {
      :piece(title) =>
        piece_number(lines, at) < drafts.size and drafts[piece_number(lines, at)].title == title
      :edition(name) => 1 <= piece_number(lines, at) <= drafts.size
        and drafts[piece_number(lines, at) - 1].edition == name
      else => true
    }
  }
}

spec fn is_current_stand(lines: [Line], count: Int, stand: Text?) -> Bool {
  if stand is some(name) {
    key_of(name) is some(key) and is_under_stand(lines, count, key)
  }
}

spec fn Parser.has_read(self, lines: [Line], count: Int) -> Bool {
  opaque
  @drafts.size == piece_number(lines, count)
    and @spells_stands()
    and is_current_stand(lines, count, @stand)
    and are_headed_by(lines, count, @drafts)
    and are_seats_of(lines, count, 0, @usual)
    and (every index, draft in @drafts { are_seats_of(lines, count, index + 1, draft.seats) })
    and every index, draft in @drafts { are_resting_in(lines, count, index + 1, draft.resting) }
}

proof fn piece_numbers_rise(lines: [Line], earlier: Int, later: Int) {
  about piece_number(lines, earlier), piece_number(lines, later)

  require 0 <= earlier <= later <= lines.size

  claim piece_number(lines, earlier) <= piece_number(lines, later)
}

spec fn is_seated(seats: [Seat], key: Text) -> Bool {
  any seat in seats { key_of(seat.player) == key }
}

spec fn is_named_among(usual: [Seat], players: Str, key: Text) -> Bool {
  whole = key_of(players) else return false
  if is_seated(usual, whole) { return key == whole }
  if whole == "all" { return is_seated(usual, key) }
  keys_of(players) is some(keys) and keys.has(key)
}

spec fn Draft.keeps(self, player: Str) -> Bool {
  key_of(player) is some(key) and not @resting.has(key) and not is_seated(@seats, key)
}

spec fn is_finished(draft: Draft, usual: [Seat], piece: Piece) -> Bool {
  piece.title == draft.title and piece.edition == draft.edition and every seat: Seat {
    piece.seats.has(seat)
      == (draft.seats.has(seat) or (usual.has(seat) and draft.keeps(seat.player)))
  }
}

spec fn gains_seat(
  before: [Seat],
  after: [Seat],
  is_current: Bool,
  line: Line,
  stand: Text?,
) -> Bool {
  if is_current and line is :player(name, parts) {
    after.size == before.size + 1
      and after[..before.size] == before
      and after[before.size].player == name
      and after[before.size].parts == parts
      and after[before.size].stand == stand
  } else {
    after == before
  }
}

spec fn gains_resting(
  before: Set<Text>,
  after: Set<Text>,
  is_current: Bool,
  line: Line,
  usual: [Seat],
) -> Bool {
  every key: Text {
    after.has(key)
      == (before.has(key)
        or (is_current and line is :tacet(players) and is_named_among(usual, players, key)))
  }
}

spec fn gains_heading(before: [Draft], after: [Draft], line: Line) -> Bool {
  after.size == before.size + Int(line is :piece(_))
    and (every at, draft in before {
      after[at].title == draft.title
        and (draft.edition is none or after[at].edition == draft.edition)
    })
    and match line {
      :piece(title) => after[before.size].title == title
        and after[before.size].seats.size == 0
        and after[before.size].resting.size == 0
      :edition(name) => after.size > 0 and after[after.size - 1].edition == name
      else => true
    }
}

spec fn Parser.spells_stands(self) -> Bool {
  every key, spelling in @stand_spellings { key_of(spelling) == key }
}

// What reading one line does to the parser.
spec fn follows_line(before: Parser, after: Parser, line: Line) -> Bool {
  opaque
  gains_heading(before.drafts, after.drafts, line)
    and gains_seat(before.usual, after.usual, before.drafts.size == 0, line, before.stand)
    and (every at, draft in before.drafts {
      gains_seat(
        draft.seats,
        after.drafts[at].seats,
        at + 1 == before.drafts.size,
        line,
        before.stand,
      )
    })
    and (every at, draft in before.drafts {
      gains_resting(
        draft.resting,
        after.drafts[at].resting,
        at + 1 == before.drafts.size,
        line,
        before.usual,
      )
    })
    and if before.spells_stands() {
      after.spells_stands() and match line {
        :stand(name) =>
          after.stand is some(stand) and key_of(name) is some(key) and key_of(stand) == key
        :piece(_) => after.stand is none
        else => after.stand == before.stand
      }
    }
}

proof fn seat_is_read(
  lines: [Line],
  count: Int,
  piece: Int,
  before: [Seat],
  after: [Seat],
  stand: Text?,
) {
  require 0 <= count < lines.size, are_seats_of(lines, count, piece, before)
  require is_current_stand(lines, count, stand)
  require gains_seat(before, after, piece_number(lines, count) == piece, lines[count], stand)
  claim are_seats_of(lines, count + 1, piece, after)
}

// Once a piece or the usual seating has ended, its players are all known.
proof fn players_are_known(lines: [Line], count: Int, piece: Int, seats: [Seat]) {
  require 0 <= count <= lines.size, are_seats_of(lines, count, piece, seats)
  require count == lines.size or piece_number(lines, count) > piece
  claim every key: Text { is_seated(seats, key) == has_line_in(lines, piece, key) }
}

proof fn tacet_is_read(
  lines: [Line],
  count: Int,
  piece: Int,
  before: Set<Text>,
  after: Set<Text>,
  usual: [Seat],
) {
  require 0 <= count < lines.size, piece > 0, are_resting_in(lines, count, piece, before)
  require are_seats_of(lines, count, 0, usual)
  require gains_resting(before, after, piece_number(lines, count) == piece, lines[count], usual)
  claim are_resting_in(lines, count + 1, piece, after)

  if piece_number(lines, count) == piece and lines[count] is :tacet(players) {
    players_are_known(lines, count, 0, usual)
    prove every key: Text {
      is_named_among(usual, players, key) == is_named(lines, players, key)
    }
  }
}

proof fn heading_is_read(lines: [Line], count: Int, before: [Draft], after: [Draft]) {
  require 0 <= count < lines.size, before.size == piece_number(lines, count)
  require are_headed_by(lines, count, before), gains_heading(before, after, lines[count])
  claim are_headed_by(lines, count + 1, after)
}

proof fn piece_begins_empty(lines: [Line], count: Int, draft: Draft) {
  require 0 <= count < lines.size, draft.seats.size == 0, draft.resting.size == 0
  claim are_seats_of(lines, count + 1, piece_number(lines, count) + 1, draft.seats)
  claim are_resting_in(lines, count + 1, piece_number(lines, count) + 1, draft.resting)
}

proof fn line_is_read(lines: [Line], count: Int, before: Parser, after: Parser) {
  require 0 <= count < lines.size, before.has_read(lines, count)
  require follows_line(before, after, lines[count])
  claim after.has_read(lines, count + 1)

  prove after.drafts.size == piece_number(lines, count + 1)
  prove is_current_stand(lines, count + 1, after.stand)

  heading_is_read(lines, count, before.drafts, after.drafts)
  seat_is_read(lines, count, 0, before.usual, after.usual, before.stand)
  prove every at, draft in before.drafts {
    are_seats_of(lines, count + 1, at + 1, after.drafts[at].seats)
  } by {
    seat_is_read(lines, count, at + 1, draft.seats, after.drafts[at].seats, before.stand)
  }

  prove every at, draft in before.drafts {
    are_resting_in(lines, count + 1, at + 1, after.drafts[at].resting)
  } by {
    tacet_is_read(lines, count, at + 1, draft.resting, after.drafts[at].resting, before.usual)
  }

  if lines[count] is :piece(_) {
    piece_begins_empty(lines, count, after.drafts[before.drafts.size])
  }
}

spec fn Parser.knows_usual_keys(self, lines: [Line], count: Int) -> Bool {
  has_no_namesakes(lines, count) and every at in 0..count {
    if usual_key(lines, at) is some(key) { @usual_keys.has(key) }
  }
}

// A line of the usual seating is only accepted if its name is new.
spec fn gains_new_key(before: Parser, after: Parser, line: Line) -> Bool {
  (every key in before.usual_keys { after.usual_keys.has(key) })
    and if before.drafts.size == 0 and line is :player(name, _) and key_of(name) is some(key) {
      after.usual_keys.has(key) and not before.usual_keys.has(key)
    }
}

proof fn key_is_read(lines: [Line], count: Int, before: Parser, after: Parser) {
  require 0 <= count < lines.size, before.has_read(lines, count)
  require before.knows_usual_keys(lines, count), gains_new_key(before, after, lines[count])
  claim after.knows_usual_keys(lines, count + 1)
}

spec fn gains_preference(before: Text?, after: Text?, line: Line) -> Bool {
  if line is :prefer(file_type) { before is none and after == file_type } else { after == before }
}

proof fn seats_combine(lines: [Line], number: Int, usual: [Seat], own: [Seat], seats: [Seat]) {
  require number > 0,
    are_seats_of(lines, lines.size, 0, usual),
    are_seats_of(lines, lines.size, number, own)
  require every seat in own { seats.has(seat) }
  require every seat in usual {
    if stays(lines, number, seat.player) { seats.has(seat) }
  }

  require every seat in seats {
    own.has(seat) or (usual.has(seat) and stays(lines, number, seat.player))
  }

  claim is_seated_by(lines, number, seats)
}

proof fn piece_is_seated(lines: [Line], number: Int, usual: [Seat], draft: Draft, piece: Piece) {
  require number > 0, is_finished(draft, usual, piece)
  require are_seats_of(lines, lines.size, 0, usual),
    are_seats_of(lines, lines.size, number, draft.seats)
  require are_resting_in(lines, lines.size, number, draft.resting)
  claim is_seated_by(lines, number, piece.seats)

  seats_combine(lines, number, usual, draft.seats, piece.seats)
}
