// What is dropped from a file's name, and what its title is.
import ./names { Phrase, file_reading, read, read_file_name }

test "a name is split where its part begins" {
  expect split("Act 1 - B - 07 Tuba.pdf", "Bolero") == Split {
    title: "act 1",
    last_dropped: "B",
    rest: "07 Tuba",
    part: "Tuba",
    has_unclear_number: false,
  }
}

// What is dropped.

test "a file's extension, sort number and titles are dropped" {
  name = each(
    "Flute 1.pdf",
    "Fl.1",
    "Fl.I",
    "1st Flute.PDF",
    "02_Flute_1.pdf",
    "2. Flute 1.pdf",
    "Symphony No. 104 - 02 Flute 1.pdf",
    "Violin Concerto - Flute 1.pdf",
    "Flute 1 - bolero.pdf",
    "Bolero_Flute_1.pdf",
    "BOLERO-02 Flute 1.pdf",
  )

  expect file_reading(name) == "Flute 1"
  expect file_reading("12 Tuba.pdf") == "Tuba"
  expect file_reading("Ravel - 3rd and 4th Horns.pdf") == "Horn 3, Horn 4"
  expect file_reading("Bolero - Ondes Martenot.pdf") == "Ondes Martenot"
}

test "a title that begins with an instrument isn't a part" {
  expect file_reading("Mozart - Flute and Harp Concerto - Horn 1.pdf") == "Horn 1"
  expect file_reading("Ravel - Flute 3 (Piccolo).pdf") == "Flute 3, Piccolo"
  expect file_reading("Piano and Harmonium - offstage.pdf") == "unreadable"
}

test "no title changes how the part after it is read" {
  phrase = each(Phrase.all)
  soloists = each("", "Violin ", "Flute and Harp ", "Alto, Oboe & Cello ", "Oboe/Violin ")
  title = each("{soloists}Concerto", "Concerto for {soloists}No. 2", "{soloists}Duo in Eb, Op. 2")
  name = "{each("", "Mozart - ")}{title} - {phrase.written}.pdf"
  expect read_file_name(name, "K299")?.parts == read(phrase.written)
}

// What is kept.

test "words that make it another part are kept" {
  expect file_reading(each("Trumpet 1 - offstage.pdf", "Offstage - Trumpet 1.pdf"))
    == "Offstage Trumpet 1"
  expect file_reading("Flute 1 (old).pdf") == "Flute Old 1"
}

test "a title that could be a part's name is kept" {
  expect read_file_name("Solo Violin.pdf", "Solo")?.parts == read("Solo Violin")
  expect read_file_name("Flöte 1.pdf", "Air")?.parts == read("Flute 1")
}

// A part that is refused is never dropped in favor of a later one.

test "a name whose chair is unclear doesn't become a title" {
  expect file_reading("{each("Flute", "1 Flute 1, Oboe")} and Horn 2 - Tuba.pdf") == "unreadable"
}

test "a name with an initial doesn't become a title" {
  expect file_reading("{each("B. Clarinet", "1 B. Clarinet 2")} - Tuba.pdf") == "unreadable"
}

test "a name with half of an instrument doesn't become a title" {
  expect file_reading("1 Bass Clarinet 2, Eb, Oboe 1 - Tuba.pdf") == "unreadable"
}

// The title.

fn title_of(name: Str) -> Text? { read_file_name("{name}.pdf", "Bolero")?.title }

test "a file's title is the segments before its part, whatever their case" {
  expect title_of(each("Act 1 - Horn 1", "ACT 1  - 07 Horn 1", "03 - Act 1 - b - Bolero - Tuba"))
    == "act 1"
  expect title_of("Ravel - Act 1 - Horn 1 - offstage") == "ravel - act 1"
  expect title_of("{each("II", "Ⅱ")} - Horn 1") == "ii"
  expect title_of("No. 1 - Horn 1") == "no. 1"
  expect title_of("Bolero 02 - {each("Tuba", "Ondes Martenot")}") == "bolero 02"
}

test "digits, one letter and the piece's own title aren't a file's title" {
  segment = each("3", "2024", "０３", "٣", "03 ", "B", "I", "É", "E\u{301}", "BOLERO", "")
  expect title_of("{segment} - Horn 1") == ""
  expect title_of(each("Horn 1 - Bolero", "Bolero_07_Tuba", "07 - Ondes Martenot")) == ""
}
