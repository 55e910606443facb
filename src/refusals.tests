// Each rule's cases, and the names that only resemble them.
import ./names { Phrase, file_reading, is_given, read, read_file_name, reading, winds }
import ./part { Number }

// Names that can't be parsed, and lists that are unclear.

test "a name that could mean several things isn't guessed at" {
  expect reading("Trombones 1-2 and Bass") == "unreadable"
  expect reading(each("Viola a b", "Horn in F in D")) == "unreadable"
  expect file_reading("Harp (2).pdf") == "unreadable"
  expect reading(each("", "3", "Flute 1 (2)", "Flute 1-1", "Horns 4-1", "Viola b-a", "Flute 2024"))
    == "unreadable"
  expect file_reading(each("2 Violin.pdf", "2. Violine.pdf", "1-2 Horn.pdf", "1 & 2 Horn.pdf"))
    == "unreadable"
}

test "numbers that aren't written alike aren't a range or a list of chairs" {
  expect reading(each("Violin I-2", "Violin II, 1", "Violin 1 - II")) == "unreadable"
  expect reading(each("Horn ⅠⅡ", "Horn ①②", "Horn 1²")) == "unreadable"
  expect reading("Horn １２") == "Horn 12"
}

test "a word after a comma that may belong to the instrument isn't a part of its own" {
  name = each(
    "Flute, Alto",
    "Horn, English",
    "Trumpet 1, offstage",
    "Trumpets 1, 2 (offstage)",
    "Horns 1 and 2 (old)",
    "Trumpet 1 and Piccolo",
    "Clarinet 2 and E-flat",
  )

  expect reading(name) == "unreadable"
}

test "a list that only resembles those is still read" {
  expect reading("Soprano, Alto") == "Soprano, Alto"
  expect reading("Offstage Bells") == "Offstage Bell"
  expect reading("Piano and Harmonium") == "Piano, Harmonium"
  expect reading("Flauto 3 e Piccolo") == "Flute 3, Piccolo"
  expect reading("Clarinet 1, Bb") == "Clarinet 1 in Bb"
  expect reading("Clarinet 3 in Bb and Eb") == "Clarinet 3 in Bb, E-flat Clarinet 3"
  expect reading("Violin 1 and 1b") == "Violin 1, Violin 1b"
  expect reading("Violin 1a and 2") == "Violin 1a, Violin 2"
}

// A number that a wind instrument may share.

test "a plain wind instrument with no number can't come before one that has a number" {
  name = each(
    "Flute and 2nd Oboe",
    "Flute, Piccolo and Alto Flute 3",
    "Oboe 1, Horns and Harmonium 1",
    "Clarinet in A and Bass Clarinet 2",
    "Flauto/Flute 2",
    "Piccolo 3, Flute and Piccolo 3",
  )

  expect reading(name) == "unreadable"
  expect file_reading("{each("Ravel - ", "07 ", "Bolero_")}{name}.pdf") == "unreadable"
}

test "only a plain wind instrument, and only a later number, makes a chair unclear" {
  expect reading("Clarinet in Eb and Clarinet 2") == "E-flat Clarinet, Clarinet 2"
  expect reading("Solo Cornet and Trumpet 2") == "Solo Cornet, Trumpet 2"
  expect reading("Piccolo 2 and Flute") == "Piccolo 2, Flute"
  expect reading("Oboe and Viola div. 2") == "Oboe, Viola b"
  expect file_reading("Flute and Harp Concerto No. 2 - Horn 1.pdf") == "Horn 1"
}

data Spelled { instrument: instruments.Instrument, choice: u8 }

fn Spelled.text(self) -> Text {
  spellings = "{@instrument.title},{@instrument.spellings}".split(',').map(text => Text(text))
  spellings[@choice % spellings.size]
}

type Neighbors = List<Spelled> where 1 <= it.size <= 2

test "a later chair's file never goes to a first wind player" (choice: u8, others: Neighbors) {
  instrument = each(instruments.Instrument.all.filter(known => winds.has(known.title)))
  wind = Spelled { instrument, choice }.text() + each("", " in F")
  shared = ([wind] + others.map(other => other.text())).join(each(" and ", "/", ", "))
  expect not is_given("{shared} {each("2", "III", "3-4")}.pdf", "{instrument.title} 1")
  expect is_given("{wind}.pdf", "{instrument.title} 1")
}

// Half of an instrument's name.

// Two sizes of one instrument, which a writer may name with the instrument's word only once.
table Sizes      | noun: Str  | one: Str | other: Str {
  small_and_bass | "Clarinet" | "E-flat" | "Bass"
  short_key      | "Cl."      | "Eb"     | "Bass"
  small_and_alto | "Clarinet" | "E♭"     | "Alto"
  a_and_bass     | "Clarinet" | "A"      | "Bass"
  a_and_small    | "Clarinet" | "A"      | "E-flat"
  two_flats      | "Clarinet" | "Bb"     | "Eb"
  low_clarinets  | "Clarinet" | "Bass"   | "Contrabass"
  key_and_lowest | "Clarinet" | "B-flat" | "Contrabass"
  trombones      | "Trombone" | "Bass"   | "Contrabass"
  tubas          | "Tuba"     | "Bass"   | "Contrabass"
  flutes         | "Flute"    | "Alto"   | "Bass"
}

fn parts_in(name: Str) -> Set<Part>? { Set.of(try read(name)) }

test "a doubling that shares a word is read as if it were written in full, or not at all" {
  sizes = each(Sizes.all)
  (one, other) = each((sizes.one, sizes.other), (sizes.other, sizes.one))
  (noun, joiner) = (sizes.noun, each(" and ", "/", ", ", " & "))
  found = parts_in(each("{one}{joiner}{other} {noun}", "{one} {noun}{joiner}{other}"))
  expect found is none or found == parts_in("{one} {noun} and {other} {noun}")
}

test "a key by itself can't go to a clarinet other than the plain one" {
  key = each("A", "c", "E", "Bb", "E♭", "E-flat", "B flat", "A-")
  clarinet = each(
    "Bass Clarinet",
    "Bcl 2",
    "Clarinetto basso",
    "E-flat Clarinet",
    "Alto Cl.",
    "Contrabass Clarinets",
    "Bassklarinette",
    "Solo Clarinet",
  )

  name = each("{key} and {clarinet}", "{clarinet}, {key}", "Horn in F, {clarinet}/{key}")
  expect reading(name) == "unreadable"
  expect file_reading("Bolero - 07 {name}.pdf") == "unreadable"
}

test "such a key is read if its own clarinet has an in before it" {
  expect reading(each("Bass Clarinet Bb and A", "Eb and Bass Clarinet in Bb", "A and Eb Cl."))
    == "unreadable"
  expect reading("Bass Clarinet{each(" in Bb/A", ", in Bb and A", " in Bb and in A")}")
    == "Bass Clarinet in Bb, Bass Clarinet in A"
  expect reading(each("Bb Bass Clarinet", "Bass Clarinet (Bb)")) == "Bass Clarinet in Bb"
}

test "a division, or another instrument's key, is still read" {
  expect reading("Bass Clarinet 1a and b") == "Bass Clarinet 1a, Bass Clarinet 1b"
  expect reading("Bass Clarinet, {each("div. b", "lower")}") == "Bass Clarinet b"
  expect reading("Bass Clarinet and Alto Sax, Eb") == "Bass Clarinet, Alto Saxophone in Eb"
  expect reading("Clarinet, Bb and Bass Clarinet") == "Clarinet in Bb, Bass Clarinet"
}

test "Contrabass by itself is the double bass, unless there's a clarinet, trombone or tuba" {
  wind = each("Cl. 3", "Bcl", "Alto Clarinet", "Tenor Trombones", "Bassposaune", "Wagner Tuba")
  expect reading(each("{wind} and CONTRABASS", "Contrabass, Cello, {wind}")) == "unreadable"
  expect reading("{wind} and Double Bass").ends_with(", Double Bass")
  other = each("Cello", "Vcl.", "Bassoon", "Tubular Bells")
  expect reading("{other} and Contrabass").ends_with(", Double Bass")
  expect file_reading("Tuba Concerto - Contrabass.pdf") == "Double Bass"
}

test "d'amore needs its instrument" {
  amore = each("d'amore", "D’Amore")
  expect reading(each("{amore}", "Viola/{amore}", "Oboe 2 and {amore}")) == "unreadable"
  expect read("Viola {amore}")?.size == 1
}

// Initials.

test "a lone letter from A to H can't have a dot after it" {
  letter = each("abcdefghABCDEFGH".char_list())
  name = each(
    "{letter}. Clarinet",
    "{letter}.Tbn",
    "Viola {letter}.",
    "Violin {letter}.",
    "Violin 1_{letter}.",
    "Oboe 2 ({letter}.)",
    "Horn in F, {letter}. Tuba",
    "Clarinet in Bb and {letter}.",
  )

  expect reading(name) == "unreadable"
  expect file_reading("{each("", "Ravel - 07 ", "Bolero_")}{name}.pdf") == "unreadable"
}

test "other letters and dots are still read" {
  expect reading(each("Cl. in A. 1", "Cl.1 (IN a.)")) == "Clarinet 1 in A"
  expect reading("Viola {each("div. b.", "div.b.", "Divisi B.")}") == "Viola b"
  expect reading("Vln. {each("1a.", "Ia.", "Ⅰa.", "１a.")}") == "Violin 1a"
  expect reading(each("Vln. I.", "Violine.1")) == "Violin 1"
  expect reading("Bb. Clarinet") == "Clarinet in Bb"
  expect reading("B Clarinet") == "Clarinet in B"
  expect reading("Marimbe\u{301}e. 2") == "Marimbée 2"
  expect file_reading(each("Viola b.pdf", "C.P.E. Bach - Viola b.pdf")) == "Viola b"
  expect read_file_name("Mass in B. Oboe 1.pdf", "Mass in B")?.parts == read("Oboe 1")
}

fn is_known_title(name: Str) -> Bool {
  instruments.Instrument.all.any(known => known.title == name)
}

test "an instrument with a word cut to its initial is never lost, or taken for another" {
  instrument = each(instruments.Instrument.all)
  spelling = each("{instrument.title},{instrument.spellings}".split(',').map(text => Text(text)))
  (first, some(second)) = spelling.cut(' ') else return
  (start, end) = ("{first.first_bytes(1)}.", "{second.first_bytes(1)}.")
  short = each("{start} {second}", "{start}{second}", "{first} {end}", "{start}{end}")
  if short == "corno i." { return }  // That's how the first horn is written.

  name = each("{short}", "{short} 2", "Harp and {short}", "{short}/Harp")
  parts = each(read(name), read_file_name("{each("", "Ravel - 07 ")}{name}.pdf", "Bolero")?.parts)
    else return
  expect parts.size == 1 + Int(name.contains("Harp"))
  for found in parts {
    expect found.instrument == instrument.title
      or found.instrument == "Harp"
      or not is_known_title(found.instrument)
  }
}

// Page numbers and dates.

test "a chair has one or two digits, and only one beside a dot or an underscore that joins two" {
  (first, second) = (each("1", "01", "10", "001", "０１"), each("2", "02", "12", "002", "０２"))
  (joint, sizes) = (each("_", ".", ", ", " & "), [first.char_count(), second.char_count()])
  most = if joint is "_" | "." { 1 } else { 2 }
  name = "Horns {first}{joint}{second}"
  expect (read(name) is not none) == sizes.all(size => size <= most)
  expect read_file_name(
    "{each("", "0007_", "12.03.26 - ", "Op. 104 - ")}{name}.pdf",
    "Bolero",
  )?.parts == read(name)
}

test "a page number can come before the part, and a short one is still a chair" {
  expect file_reading(each("Page 1 - Flute 1.tif", "02_Flute_01.pdf", "Fl.01.pdf")) == "Flute 1"
  expect read_file_name("K299_Flute_1.pdf", "K299")?.parts == read("Flute 1")
  expect file_reading("0002 Tuba.pdf") == "Tuba"
  expect reading(each("Flute 1_2", "Flute 1-02")) == "Flute 1, Flute 2"
  expect file_reading(each("Viola div. 002.pdf", "Flute 1_0001 - Tuba.pdf")) == "unreadable"
}

type Day = Int where 1 <= it <= 31
type Month = Int where 1 <= it <= 12
type Year = Int where 10 <= it <= 99

test "a scanner's page number or a date never adds a chair" (
  page: Number,
  day: Day,
  month: Month,
  year: Year,
) {
  phrase = each(Phrase.all)
  stamp = each(
    page.zero_pad(3),
    page.zero_pad(4),
    "{day}.{month}.{year}",
    "{day.zero_pad(2)}.{month.zero_pad(2)}",
    "{year}_{month.zero_pad(2)}_{day.zero_pad(2)}",
  )

  name = "{phrase.written}{each("_", ".", " ", "-", " - ", ", ")}{stamp}.tif"
  parts = read_file_name(name, "Bolero")?.parts
  expect parts is none or parts == read(phrase.written)
}

// A title that may belong to the part.

test "a number before a dash may be the chair's, so the file doesn't go to the first chair" {
  number = each("2", "2nd", "II", "Second", "1-2", "1st & 2nd")
  expect file_reading("{each("", "Ravel - ", "Bolero - ")}{number} - Violin.pdf") == "unreadable"
}

test "a number before a dash only sorts a file that can't be taken for another chair's" {
  expect file_reading("{each("2", "II", "07")} - Flute 1.pdf") == "Flute 1"
  expect file_reading(each("07 - Tuba.pdf", "Symphony 2 - Tuba.pdf", "2 - Bolero - Tuba.pdf"))
    == "Tuba"
}

test "a word before a dash that may be the instrument's isn't dropped as a title" {
  name = each(
    "Alto - Flute",
    "English - Horn",
    "Eb - Clarinet",
    "Wagner - Tuba",
    "Lower - Viola",
    "Ravel - 2nd Alto - Flute",
    "Off-stage - Trumpet 1",
  )

  expect file_reading("{name}.pdf") == "unreadable"
}

test "a file for players off the stage doesn't go to those on it" {
  ensemble = each("Offstage Brass", "Stage Band", "Act 2 Banda")
  expect file_reading("{ensemble} - {each("", "01 ")}Trumpet 1.pdf") == "unreadable"
}

test "a title that only resembles such a word is still dropped" {
  title = each("Wagner", "English Suite", "Alto Rhapsody", "Symphony in Eb", "B")
  expect file_reading("{title} - Flute 1.pdf") == "Flute 1"
  expect file_reading(each("Wagner - 07 Tuba.pdf", "Wagner - Bolero - Tuba.pdf")) == "Tuba"
  expect file_reading("French - Horn 1.pdf") == "Horn 1"
}
