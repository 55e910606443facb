// A part is one line of music, such as Horn 2 in F or Violin 1b.

pub type Number = Int where 1 <= it <= 99

// One line of a divided section.
pub type Division = a | b | c | d | e | f | g | h

pub data Part {
  instrument: Text,
  number: Number? = none,
  division: Division? = none,
  key: Text? = none,
}

// The players who share one set of bowings, whatever their division or key.
pub data Section { instrument: Text, chair: Number }

pub fn Part.section(self) -> Section { Section { instrument: @instrument, chair: @number else 1 } }

pub fn Part.title(self) -> Text {
  var title = copy @instrument
  if @number is not none or @division is not none { title += " " }
  if @number is some(number) { title += "{number}" }
  if @division is some(division) { title += division.name }
  if @key is some(key) { title += " in {key}" }
  title
}

pub fn titles(parts: [Part]) -> Text { parts.map(part => part.title()).join(", ") }

// Whether a player who is assigned `wanted` can play from this part.
pub fn Part.serves(self, wanted: Part) -> Bool {
  // A player can use their own part, even if it leaves out a first chair's number, their division
  // or their key, or states a key that they weren't assigned.
  claim if @instrument == wanted.instrument
      and (@number else 1) == (wanted.number else 1)
      and (@number is none or wanted.number is not none)
      and (@division else wanted.division) == wanted.division
      and (@key else wanted.key) == (wanted.key else @key) {
    result
  }

  // Nobody is given the music of another instrument, chair, division or transposition.
  claim if result { @instrument == wanted.instrument }
  claim if result { (@number else 1) == (wanted.number else 1) }
  claim if result and @division is not none { @division == wanted.division }
  claim if result and @key is some(printed) and wanted.key is some(asked) { printed == asked }

  // A player with no number isn't taken for the first chair.
  claim if result and wanted.number is none { @number is none }

  @instrument == wanted.instrument
    and (@number == wanted.number or (@number is none and wanted.number == 1))
    and (@division is none or @division == wanted.division)
    and (@key is none or wanted.key is none or @key == wanted.key)
}

// Violin 1b can play from Violin 1b, and from Violin 1.
pub proof fn a_division_has_its_sections_part(wanted: Part) {
  claim wanted.serves(wanted)
  claim Part { ..wanted, division: none }.serves(wanted)
}
