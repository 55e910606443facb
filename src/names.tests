// How names are read. refusals.tests has those that are refused, and titles.tests has titles.
import ./instruments
import ./part { Division, Number }

pub fn reading(name: Str) -> Text { part.titles(read(name) else return "unreadable") }

pub fn file_reading(name: Str) -> Text {
  part.titles(read_file_name(name, "Bolero")?.parts else return "unreadable")
}

pub fn is_given(file_name: Str, seat: Str) -> Bool {
  some([wanted]) = read(seat) else panic("a test's seat has one part")
  read_file_name(file_name, "Bolero")?.parts.any(offered => offered.serves(wanted)) == true
}

// Doublings and lists.

test "doubling" {
  expect reading(
    "Flute 3 {each("and Piccolo", "& Picc.", "(Piccolo)", "dbl. piccolo", "- Piccolo")}"
  ) == "Flute 3, Piccolo"
  expect reading("Flutes 1 and 2 (Piccolo)") == "Flute 1, Flute 2, Piccolo"
  expect reading("1st Flute and 2nd Piccolo") == "Flute 1, Piccolo 2"
  expect reading("2nd Flauto piccolo") == "Piccolo 2"
  expect reading("2nd Oboe{each("/Cor anglais", " (Cor anglais)")}") == "Oboe 2, English Horn"
  expect reading("Violoncello e Basso") == "Cello, Double Bass"
  expect reading("Clarinet 2 in A and Clarinet in E-flat") == "Clarinet 2 in A, E-flat Clarinet"
}

test "a word from another family isn't a doubling" {
  expect reading("Trumpet 1 (Piccolo)") == "Trumpet Piccolo 1"
  expect reading("Trombone 3 (Bass)") == "Trombone Bass 3"
}

test "ranges and lists" {
  expect reading(each("Horns 1-2", "Horn 1, 2", "Corni I e II", "1st & 2nd Horns", "Hn 1–2"))
    == "Horn 1, Horn 2"
  expect reading("Horns 1-3, and 5") == "Horn 1, Horn 2, Horn 3, Horn 5"
  expect reading("1st Flute, 1st and 2nd Oboes") == "Flute 1, Oboe 1, Oboe 2"
  expect reading("Horn 1 and Horn 1") == "Horn 1"
}

test "a number doesn't go to a neighboring instrument" {
  expect reading("Piccolo, 1st and 2nd Flutes") == "Piccolo, Flute 1, Flute 2"
  expect reading("Piccolo and 2nd Flute") == "Piccolo, Flute 2"
  expect reading("Flute 1, 3rd and 4th Horns") == "Flute 1, Horn 3, Horn 4"
  name = each(
    "Flöte 1, 3. und 4. Horn",
    "Flute 1st, 3rd and 4th Horns",
    "Flutes 1 (Piccolo) and 2",
    "Flutes 1 (Piccolo) and 2 (Piccolo)",
    "Flute 1 - 2nd Piccolo",
  )

  expect reading(name) == "unreadable"
}

// One instrument's share of a name, with the parts that its writer means.
pub table Phrase | written: Str                  | meant: Str                     | is_clear: Bool {
  alone          | "Harp"                        | "Harp"                         | true
  single         | "Oboe 2"                      | "Oboe 2"                       | true
  list           | "Horns 1, 3 and 4"            | "Horn 1, Horn 3, Horn 4"       | true
  range          | "Trombones II-III"            | "Trombone 2, Trombone 3"       | true
  ordinal        | "2nd Bassoon"                 | "Bassoon 2"                    | true
  ordinals       | "3rd and 4th Cornets"         | "Cornet 3, Cornet 4"           | true
  same_family    | "2nd Bass Trombone"           | "Bass Trombone 2"              | true
  lettered       | "Violin 2a and b"             | "Violin 2a, Violin 2b"         | true
  divided        | "Violin I div. 2 & 3"         | "Violin 1b, Violin 1c"         | true
  divided_range  | "Viola div. 1-2"              | "Viola a, Viola b"             | true
  last_doubles   | "Flutes 1 and 2 (Piccolo)"    | "Flute 1, Flute 2, Piccolo"    | true
  first_doubles  | "Flutes 3 (Alto Flute) and 4" | "Flute 3, Alto Flute, Flute 4" | false
  both_double    | "Oboes 3 (EH), 4 (EH)"        | "Oboe 3, English Horn, Oboe 4" | false
}

type Phrases = List<Phrase> where 1 <= it.size <= 4

test "a name of several instruments is read as its writer meant, or not at all" (phrases: Phrases) {
  name = phrases.map(phrase => phrase.written).join(each(", ", " and ", "/"))
  meant =
    Set.of(phrases.flat_map(phrase => phrase.meant.split_text(", ").map(title => Text(title))))
  if read(name) is some(parts) {
    expect Set.of(parts.map(part => part.title())) == meant
  } else {
    expect phrases.any(phrase => not phrase.is_clear)
  }
}

// Chairs, divisions and keys.

test "a chair's number counts however it's typed" {
  expect file_reading("Violin {each("Ⅱ", "ⅱ", "２", "²", "②")}.pdf") == "Violin 2"
  expect file_reading("Violin {each("٢", "२", "❷")}.pdf") == "unreadable"
  expect file_reading("０２ Horn.pdf") == file_reading("02 Horn.pdf")
  expect reading("Viola Ⅱ {each("upper", "outside")}") == "Viola 2a"
}

test "divided sections" {
  expect reading(each("Violin 1a-b", "Violin I a/b", "Violin 1a and 1b")) == "Violin 1a, Violin 1b"
  expect reading("Violas div. a-c") == "Viola a, Viola b, Viola c"
}

test "numbers after div. are all divisions" {
  expect reading("Violin I div. {each("1 and 2", "1, 2", "1-2", "I & II")}")
    == "Violin 1a, Violin 1b"
  expect reading("Viola div. 1-3") == "Viola a, Viola b, Viola c"
  expect reading("Violin 1a, b divisi") == "Violin 1a, Violin 1b"
  expect reading("Violin I div. 2, II div. 1") == "Violin 1b, Violin 2a"
}

test "a number or a division after a comma says which part it is" {
  expect reading(each("Violin, II", "Violin, 2nd")) == "Violin 2"
  expect reading("Horns, 3 and 4") == "Horn 3, Horn 4"
  expect reading(each("Violin 1, div. b", "Violin, 1, lower", "Lower, Violin 1")) == "Violin 1b"
  expect reading("Clarinet 1b in Bb and A") == "Clarinet 1b in Bb, Clarinet 1b in A"
}

test "keys" {
  expect reading(each("E-flat Clarinet in D", "Clarinet in D")) == "E-flat Clarinet in D"
  expect reading(each("Horns 1 and 2 in F", "Horn in F 1, 2")) == "Horn 1 in F, Horn 2 in F"
  expect reading("Horns 1 in F, 2 in Eb") == "Horn 1 in F, Horn 2 in Eb"
  expect reading("Clarinet 1 in Bb and A") == "Clarinet 1 in Bb, Clarinet 1 in A"
}

// Rules that hold for every name.

// Words that make a file someone else's, and a player of the plain instrument who mustn't get it.
table Variant | word: Str        | plain: Str   | bystander: Str {
  alto        | "Alto"           | "Flute"      | "Flute 1"
  english     | "English"        | "Horn"       | "Horn 1"
  contra      | "Contra"         | "Bassoon"    | "Bassoon 1"
  double      | "Double"         | "Bassoon"    | "Bassoon 1"
  bass        | "Bass"           | "Clarinet"   | "Clarinet 1"
  numbered    | "Bass"           | "Trombone 3" | "Trombone 3"
  tenor       | "Tenor"          | "Tuba"       | "Tuba"
  wagner      | "Wagner"         | "Tuba"       | "Tuba"
  e_flat      | "E-flat"         | "Clarinet"   | "Clarinet 1"
  key         | "in A"           | "Clarinet 1" | "Clarinet 1 in Bb"
  piccolo     | "Piccolo"        | "Trumpet"    | "Trumpet 1"
  offstage    | "Offstage"       | "Trumpet 1"  | "Trumpet 1"
  hyphenated  | "Off-stage"      | "Horns 1-2"  | "Horn 2"
  ensemble    | "Offstage Brass" | "Trumpet 1"  | "Trumpet 1"
  band        | "Stage Band"     | "Horn"       | "Horn 1"
  lowest      | "Contrabass"     | "Clarinet"   | "Clarinet 1"
  low_brass   | "Contrabass"     | "Trombone"   | "Trombone 1"
  listed      | "Offstage"       | "Horns 1, 2" | "Horn 1"
  solo        | "Solo"           | "Violin"     | "Violin 1"
  ordinal     | "2nd"            | "Violin"     | "Violin 1"
  roman       | "II"             | "Violin"     | "Violin 1"
  lower       | "Lower"          | "Viola"      | "Viola a"
  divided     | "div. b"         | "Violin 1"   | "Violin 1a"
}

test "a word that makes it another part counts wherever it stands" {
  variant = each(Variant.all)
  (title, between) = (each("", "Ravel - ", "07 "), each(" ", "_", "-", " - ", ", ", "/"))
  name = each("{variant.word}{between}{variant.plain}", "{variant.plain}{between}{variant.word}")

  expect is_given("{title}{variant.plain}.pdf", variant.bystander)
  expect not is_given("{title}{name}.pdf", variant.bystander)
}

pub const winds: List<Text> = [
  "Flute", "Oboe", "Clarinet", "Bassoon", "Horn", "Trumpet", "Cornet", "Trombone",
]

type Key = c | f | a

test "parts that are written out read back as themselves" (
  written: List<(instruments.Instrument, Number?, Division?, Key?)>,
) {
  var parts = List<Part>()
  for (instrument, number, division, key) in written {
    parts.push_unique(Part {
      instrument: instrument.title,
      number,
      division,
      key: key?.name.upper_ascii(),
    })
  }

  if parts.is_empty() { return }

  // A wind instrument with no number could share a later one.
  var may_share = false
  for at, early in parts {
    if winds.has(early.instrument) and early.number is none {
      may_share = may_share or parts[at..].any(later => later.number is not none)
    }
  }

  // Beside a trumpet, a piccolo could be the piccolo trumpet.
  named = written.map(((instrument, _, _, _)) => instrument)
  if may_share or (named.has(:trumpet) and named.has(:piccolo) and not named.has(:flute)) {
    expect read(part.titles(parts)) is none
    return
  }

  expect read(part.titles(parts)) == parts
  expect read_file_name("{part.titles(parts)}.pdf", "Bolero")?.parts == parts
}

test "any name can be read or refused" (name: Text) { _ = read_file_name(name, "Bolero") }
