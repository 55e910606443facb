// The words that concert.stet's claims use. They say what a file's lines mean without calling the
// parser, so that one slip can't change both.
part of concert

// The piece that a line is in, counting from 1. The usual seating is 0.
spec fn piece_number(lines: [Line], at: Int) -> Int {
  claim result >= 0

  if at <= 0 or at > lines.size {
    0
  } else {
    piece_number(lines, at - 1) + Int(lines[at - 1] is :piece(_))
  }
}

// For the claims, since a proof can't assume that `name_key` returns. This is none if it doesn't.
fn key_of(name: Str) -> Text? { name_key(name) }

// Whether the last stand line above, with no piece line since, names the stand with this key.
spec fn is_under_stand(lines: [Line], at: Int, key: Text) -> Bool {
  0 < at <= lines.size and match lines[at - 1] {
    :stand(name) => key_of(name) == key
    :piece(_) => false
    else => is_under_stand(lines, at - 1, key)
  }
}

// This is the seat that the line describes. A stand may be spelled as it was on an earlier line.
spec fn is_seat_on(lines: [Line], at: Int, seat: Seat) -> Bool {
  0 <= at < lines.size
    and lines[at] is :player(name, some(parts))
    and seat.player == name
    and seat.parts == parts
    and key_of(seat.stand) is some(key)
    and is_under_stand(lines, at, key)
}

spec fn has_line_in(lines: [Line], piece: Int, key: Text) -> Bool {
  any at in 0..lines.size {
    piece_number(lines, at) == piece and lines[at] is :player(name, _) and key_of(name) == key
  }
}

// A tacet line names one player, or all, or else has a list.
spec fn is_named(lines: [Line], players: Text, key: Text) -> Bool {
  whole = key_of(players) else return false
  if has_line_in(lines, 0, whole) { return key == whole }
  if whole == "all" { return has_line_in(lines, 0, key) }
  keys_of(players) is some(keys) and keys.has(key)
}

fn keys_of(players: Str) -> List<Text>? { listed_keys(players) }

spec fn is_tacet(lines: [Line], piece: Int, key: Text) -> Bool {
  any at in 0..lines.size {
    piece_number(lines, at) == piece
      and lines[at] is :tacet(players)
      and is_named(lines, players, key)
  }
}

// A player keeps their usual seat unless they have a line in the piece, or are tacet in it.
spec fn stays(lines: [Line], piece: Int, player: Str) -> Bool {
  opaque
  key_of(player) is some(key)
    and not has_line_in(lines, piece, key)
    and not is_tacet(lines, piece, key)
}

spec fn applies_to(lines: [Line], at: Int, piece: Int) -> Bool {
  0 <= at < lines.size
    and lines[at] is :player(name, _)
    and (piece_number(lines, at) == piece
      or (piece_number(lines, at) == 0 and stays(lines, piece, name)))
}

// The piece has a seat for each line that applies to it, and no others.
spec fn is_seated_by(lines: [Line], piece: Int, seats: [Seat]) -> Bool {
  (every at in 0..lines.size {
    if applies_to(lines, at, piece) {
      any seat in seats { is_seat_on(lines, at, seat) }
    }
  })
    and every seat in seats {
      any at in 0..lines.size { applies_to(lines, at, piece) and is_seat_on(lines, at, seat) }
    }
}

// Among the first `count` lines, no name stands for two lines of the usual seating.
spec fn has_no_namesakes(lines: [Line], count: Int) -> Bool {
  every at in 0..min(count, lines.size) {
    every earlier in 0..at {
      if usual_key(lines, at) is some(key) { usual_key(lines, earlier) != key }
    }
  }
}

spec fn usual_key(lines: [Line], at: Int) -> Text? {
  if 0 <= at < lines.size and piece_number(lines, at) == 0 and lines[at] is :player(name, _) {
    key_of(name)
  } else {
    none
  }
}

// Among the first `count` lines, a prefer line gives this type. With no such line, there's none.
spec fn is_preferred_by(lines: [Line], count: Int, preferred_type: Text?) -> Bool {
  (every at in 0..min(count, lines.size) {
    if lines[at] is :prefer(file_type) { preferred_type == file_type }
  }) and (preferred_type is none or any at in 0..min(count, lines.size) { lines[at] is :prefer(_) })
}
