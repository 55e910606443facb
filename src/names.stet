// Works out which parts a name stands for. File names and seating lines are read in the same way.
//
// tokens.stet and terms.stet parse a name, titles.stet finds the part in a file's name, and
// refusals.stet says why a name can't be read.
import ./part { Part }
import ./refusals
import ./terms
import ./titles

// The parts that a name such as "Flute 3 and Piccolo" stands for, or none if it can't be read.
pub fn read(name: Str) -> List<Part>? {
  parsed = try terms.parse(name)
  if refusals.refuses_name(name, parsed) { none } else { Set.of(parsed.parts).keys() }
}

// The title is only for comparing files. It's empty if the name has none.
pub data FileName { title: Text, parts: List<Part> }

// What the name of a file of this piece says, or none if it can't be read.
pub fn read_file_name(file_name: Str, piece: Str) -> FileName? {
  split = titles.split(file_name, piece)
  parts = try read(split.part)
  if refusals.refuses_file(split, parts) { none } else { FileName { title: split.title, parts } }
}
