// Decides which of an edition's files each player reads from.
import ./concert { Seat }
import ./library { Edition, PartFile }
import ./part { Part }

// One part of one player. With no files, it's a shortage.
pub data Assignment { stand: Text, player: Text, part: Part, files: List<Text> }

pub data AssignedPiece { edition: Edition, assignments: List<Assignment> }

pub fn has_part(file: PartFile, wanted: Part) -> Bool {
  file.parts.any(offered => offered.serves(wanted))
}

// Whether the part spells out all that was asked for, as Violin 1b does and Violin 1 doesn't.
fn is_exact(offered: Part, wanted: Part) -> Bool {
  offered == wanted or (wanted.key is none and Part { ..offered, key: none } == wanted)
}

// Lower is better. This looks at nothing but the player's own parts, so that one player's move
// never changes another's files.
fn misfit(file: PartFile, wanted: Part, own: [Part]) -> (Bool, Int, Int) {
  is_inexact = not file.parts.any(offered => is_exact(offered, wanted))
  own_left_out = own.count(part => not has_part(file, part))
  others_included = file.parts.count(offered => not own.any(part => offered.serves(part)))
  (is_inexact, own_left_out, others_included)
}

// The names of the files that fit best. If several fit equally, as Clarinet 1 in A and in Bb do,
// the player gets them all.
fn choose(files: [PartFile], wanted: Part, own: [Part]) -> List<Text> {
  claim result.is_empty() == not files.any(file => has_part(file, wanted))
  claim every name in result {
    files.any(file => file.name == name and has_part(file, wanted))
  }

  var chosen = List<Text>(), best = (false, 0, 0)
  for file in files {
    if not has_part(file, wanted) { continue }
    score = misfit(file, wanted, own)
    if chosen.is_empty() or score < best {
      chosen = [file.name]
      best = score
    } else if score == best {
      chosen.push(file.name)
    }
  }

  chosen
}

pub spec fn is_for(assignment: Assignment, seat: Seat, part: Part) -> Bool {
  assignment.stand == seat.stand and assignment.player == seat.player and assignment.part == part
}

// It's a shortage only if the edition lacks the part, and otherwise each file has the part.
pub spec fn is_right(assignment: Assignment, files: [PartFile]) -> Bool {
  assignment.files.is_empty() == not files.any(file => has_part(file, assignment.part))
    and every name in assignment.files {
      files.any(file => file.name == name and has_part(file, assignment.part))
    }
}

pub fn assign(seats: [Seat], take edition: Edition) -> AssignedPiece {
  claim result.edition == old edition
  claim every seat in seats {
    every part in seat.parts { result.assignments.any(given => is_for(given, seat, part)) }
  }

  claim every given in result.assignments { is_right(given, result.edition.files) }

  var assignments = List<Assignment>()
  for seat in seats {
    for part in seat.parts {
      files = choose(edition.files, part, seat.parts)
      assignments.push(Assignment { stand: seat.stand, player: seat.player, part, files })
    }
  }

  AssignedPiece { edition, assignments }
}

pub fn AssignedPiece.shortages(self) -> List<Assignment> {
  @assignments.filter(assignment => assignment.files.is_empty())
}

// The parts of this file that nobody is seated to play.
pub fn AssignedPiece.unplayed(self, file: PartFile) -> List<Part> {
  file.parts.filter(offered => not @assignments.any(assignment => offered.serves(assignment.part)))
}

pub fn AssignedPiece.hands_out(self, file: PartFile) -> Bool {
  @assignments.any(assignment => assignment.files.has(file.name))
}
