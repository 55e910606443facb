// Decides which of an edition's files each player reads from.
import ./concert { Seat }
import ./library { Edition, PartFile }
import ./part { Part }

// One part of one player. With no files, it's a shortage.
pub data Assignment {
  stand: Text,
  player: Text,
  part: Part,
  files: List<Text>,
  not_preferred: List<Text>,  // These fit as well, but aren't of the preferred type.
}

pub data AssignedPiece { edition: Edition, assignments: List<Assignment> }

pub fn has_part(file: PartFile, wanted: Part) -> Bool {
  claim result == any offered in file.parts { offered.serves(wanted) }

  file.parts.any(offered => offered.serves(wanted))
}

// Whether the part spells out all that was asked for, as Violin 1b does and Violin 1 doesn't.
fn is_exact(offered: Part, wanted: Part) -> Bool {
  offered == wanted or (wanted.key is none and Part { ..offered, key: none } == wanted)
}

type Misfit = (Bool, Int, Int)

// Lower is better. This looks at nothing but the player's own parts, so that one player's move
// never changes another's files.
fn misfit(file: PartFile, wanted: Part, own: [Part]) -> Misfit {
  is_inexact = not file.parts.any(offered => is_exact(offered, wanted))
  own_left_out = own.count(part => not has_part(file, part))
  others_included = file.parts.count(offered => not own.any(part => offered.serves(part)))
  (is_inexact, own_left_out, others_included)
}

// The file has the part, and no other file that has it under the same title fits better.
pub spec fn is_best(file: PartFile, files: [PartFile], wanted: Part, own: [Part]) -> Bool {
  has_part(file, wanted) and every other in files {
    if other.title == file.title and has_part(other, wanted) {
      misfit(file, wanted, own) <= misfit(other, wanted, own)
    }
  }
}

// Whichever title has the part, one of the chosen files has the part under that title.
pub spec fn misses_no_title(chosen: [Text], files: [PartFile], wanted: Part) -> Bool {
  every offered in files {
    if has_part(offered, wanted) {
      any file in files {
        file.title == offered.title and has_part(file, wanted) and chosen.has(file.name)
      }
    }
  }
}

spec fn is_same_line(a: Part, b: Part) -> Bool {
  a.instrument == b.instrument and a.number == b.number and a.division == b.division
}

// For each title that has the part, how well its best file fits.
fn best_by_title(files: [PartFile], wanted: Part, own: [Part]) -> Map<Text, Misfit> {
  claim has_best_fits(result, files, wanted, own)

  var best = Map<Text, Misfit>()
  for at, file in files {
    invariant has_best_fits(best, files[..at], wanted, own)

    if not has_part(file, wanted) { continue }
    score = misfit(file, wanted, own)
    if best.get(file.title) is some(known) and known <= score { continue }
    best[file.title] = score
  }

  best
}

spec fn has_best_fits(
  best: Map<Text, Misfit>,
  files: [PartFile],
  wanted: Part,
  own: [Part],
) -> Bool {
  (every title, score in best {
    any file in files {
      file.title == title and has_part(file, wanted) and misfit(file, wanted, own) == score
    }
  })
    and every file in files {
      if has_part(file, wanted) {
        best.get(file.title) is some(score) and score <= misfit(file, wanted, own)
      }
    }
}

// The files that fit best under each title. Several may fit equally, as Clarinet 1 in A and in Bb
// do.
fn best_files(files: [PartFile], wanted: Part, own: [Part]) -> List<PartFile> {
  claim every file in result { files.has(file) and is_best(file, files, wanted, own) }
  claim every file in files {
    if is_best(file, files, wanted, own) { result.has(file) }
  }

  claim every offered in files {
    if has_part(offered, wanted) {
      any file in result { file.title == offered.title }
    }
  }

  best = best_by_title(files, wanted, own)
  files.filter(file => has_part(file, wanted) and best.get(file.title) == misfit(file, wanted, own))
}

spec fn is_of_type(name: Str, file_type: Text?) -> Bool {
  opaque
  file_type is some(preferred) and any dot in 0..name.size {
    name.bytes[dot] == '.'
      and not name.bytes[dot + 1..].has('.')
      and name.bytes[dot + 1..].equals_no_case_ascii(preferred)
  }
}

fn has_type(name: Str, file_type: Text?) -> Bool {
  claim result == is_of_type(name, file_type)

  file_type is some(preferred)
    and name.cut_last('.').1 is some(ending)
    and ending.equals_no_case_ascii(preferred)
}

fn titles_with_type(files: [PartFile], file_type: Text?) -> Set<Text> {
  claim every title: Text {
    result.has(title)
      == any file in files { file.title == title and is_of_type(file.name, file_type) }
  }

  Set.of(files.filter(file => has_type(file.name, file_type)).map(file => file.title))
}

fn is_given(file: PartFile, preferred_type: Text?, covered_titles: Set<Text>) -> Bool {
  has_type(file.name, preferred_type) or not covered_titles.has(file.title)
}

spec fn has_preferred_rival(file: PartFile, best: [PartFile], preferred_type: Text?) -> Bool {
  not is_of_type(file.name, preferred_type) and any other in best {
    other.title == file.title and is_of_type(other.name, preferred_type)
  }
}

data Choice { given: List<Text>, not_preferred: List<Text> }

fn choose_by_type(best: [PartFile], preferred_type: Text?) -> Choice {
  claim every name in result.given {
    any file in best {
      file.name == name and not has_preferred_rival(file, best, preferred_type)
    }
  }

  claim every file in best {
    has_preferred_rival(file, best, preferred_type) or result.given.has(file.name)
  }

  claim every file in best {
    any other in best { other.title == file.title and result.given.has(other.name) }
  }

  covered_titles = titles_with_type(best, preferred_type)
  given = best.filter(file => is_given(file, preferred_type, covered_titles))
  dropped = best.filter(file => not is_given(file, preferred_type, covered_titles))
  Choice {
    given: given.map(file => copy file.name),
    not_preferred: dropped.map(file => copy file.name),
  }
}

// The file isn't of the preferred type, and one of the best under its title is.
spec fn gives_way(
  file: PartFile,
  files: [PartFile],
  wanted: Part,
  own: [Part],
  preferred_type: Text?,
) -> Bool {
  preferred_type is not none and not is_of_type(file.name, preferred_type) and any other in files {
    other.title == file.title
      and is_best(other, files, wanted, own)
      and is_of_type(other.name, preferred_type)
  }
}

// Gives the best files, or just those of the preferred type under a title that has any.
// One title's file never stands in for another's, which may be a different movement.
fn choose(files: [PartFile], wanted: Part, own: [Part], preferred_type: Text?) -> Choice {
  claim result.given.is_empty() == not files.any(file => has_part(file, wanted))
  claim misses_no_title(result.given, files, wanted)
  claim every name in result.given {
    any file in files {
      file.name == name
        and is_best(file, files, wanted, own)
        and not gives_way(file, files, wanted, own, preferred_type)
    }
  }

  claim every file in files {
    if is_best(file, files, wanted, own)
        and not gives_way(file, files, wanted, own, preferred_type) {
      result.given.has(file.name)
    }
  }

  // A player whose very part is there is never left with the whole section's under that title.
  claim every name in result.given {
    any file in files {
      file.name == name
        and if files.any(other => other.title == file.title and other.parts.has(wanted)) {
          file.parts.any(offered => is_same_line(offered, wanted))
        }
    }
  }

  best = best_files(files, wanted, own)
  prove every file in best {
    has_preferred_rival(file, best, preferred_type)
      == gives_way(file, files, wanted, own, preferred_type)
  }

  choose_by_type(best, preferred_type)
}

// Preferring a type never gives a player a file that they wouldn't get otherwise, or a shortage.
pub proof fn preferring_only_narrows(
  files: [PartFile],
  wanted: Part,
  own: [Part],
  file_type: Text,
) {
  claim every name in choose(files, wanted, own, file_type).given {
    choose(files, wanted, own, none).given.has(name)
  }

  claim choose(files, wanted, own, file_type).given.is_empty()
    == choose(files, wanted, own, none).given.is_empty()
}

pub spec fn is_for(assignment: Assignment, seat: Seat, part: Part) -> Bool {
  assignment.stand == seat.stand and assignment.player == seat.player and assignment.part == part
}

// It's a shortage only if the edition lacks the part, and otherwise each file has the part, and no
// movement is left out.
pub spec fn is_right(assignment: Assignment, files: [PartFile]) -> Bool {
  assignment.files.is_empty() == not files.any(file => has_part(file, assignment.part))
    and every name in assignment.files {
      files.any(file => file.name == name and has_part(file, assignment.part))
    }
    and misses_no_title(assignment.files, files, assignment.part)
}

// Each part of each seat has an assignment, and there are no others. A player's files don't depend
// on who else is seated.
pub spec fn follows_seating(piece: AssignedPiece, seats: [Seat], preferred_type: Text?) -> Bool {
  (every seat in seats {
    every part in seat.parts {
      any given in piece.assignments { is_for(given, seat, part) }
    }
  })
    and every given in piece.assignments {
      is_right(given, piece.edition.files) and any seat in seats {
        seat.parts.has(given.part)
          and is_for(given, seat, given.part)
          and given.files
            == choose(piece.edition.files, given.part, seat.parts, preferred_type).given
      }
    }
}

pub fn assign(seats: [Seat], take edition: Edition, preferred_type: Text? = none) -> AssignedPiece {
  claim result.edition == old edition
  claim follows_seating(result, seats, preferred_type)

  var assignments = List<Assignment>()
  for seat in seats {
    for part in seat.parts {
      Choice { given, not_preferred } = choose(edition.files, part, seat.parts, preferred_type)
      assignments.push(Assignment {
        stand: seat.stand,
        player: seat.player,
        part,
        files: given,
        not_preferred,
      })
    }
  }

  AssignedPiece { edition, assignments }
}

pub fn AssignedPiece.shortages(self) -> List<Assignment> {
  @assignments.filter(assignment => assignment.files.is_empty())
}

// The parts of this file that nobody is seated to play.
pub fn AssignedPiece.unplayed(self, file: PartFile) -> List<Part> {
  file.parts.filter(offered => not @assignments.any(assignment => offered.serves(assignment.part)))
}

pub fn AssignedPiece.hands_out(self, file: PartFile) -> Bool {
  @assignments.any(assignment => assignment.files.has(file.name))
}

// Whether nobody gets this file, though someone would if no type were preferred.
pub fn AssignedPiece.leaves_out_by_type(self, file: PartFile) -> Bool {
  @assignments.any(assignment => assignment.not_preferred.has(file.name)) and not @hands_out(file)
}
