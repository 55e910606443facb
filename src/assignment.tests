import ./names

fn parts(name: Str) -> List<Part> { names.read(name) else panic("a test's names are readable") }

fn assigned(plays: Str, files: [Str]) -> AssignedPiece {
  edition = Edition {
    piece: "Bolero",
    name: "Durand",
    files: files.map(name => PartFile { name, parts: parts(name) }),
  }

  assign([Seat { stand: "Stand", player: "Ann", parts: parts(plays) }], edition)
}

// The files for each of the player's parts.
fn given(plays: Str, files: [Str]) -> Text {
  assigned(plays, files).assignments.map(one => one.files.join(" + ")).join("; ")
}

test "a player who doubles gets one file with both parts, or else one for each" {
  expect given("Flute 3, Piccolo", ["Flute 3", "Piccolo", "Flute 3 and Piccolo"])
    == "Flute 3 and Piccolo; Flute 3 and Piccolo"
  expect given("Flute 3, Piccolo", ["Flute 2 and Piccolo", "Flute 3", "Piccolo"])
    == "Flute 3; Piccolo"
  expect given("Flute 3, Piccolo", ["Flute 2 and Piccolo", "Flute 3 and Piccolo"])
    == "Flute 3 and Piccolo; Flute 3 and Piccolo"
}

test "half of a doubling can be short" {
  expect given("Oboe 2, English Horn", ["Oboe 2", "Horn"]) == "Oboe 2; "
}

test "a shared file is used unless the player has one of their own" {
  expect given("Horn 2", ["Horns 1-2", "Horns 1-4", "Horns 3-4"]) == "Horns 1-2"
  expect given("Horn 2", ["Horns 1-2", "Horn 2"]) == "Horn 2"
  expect given("Horns 1-2", ["Horn 1", "Horn 2", "Horns 1-2"]) == "Horns 1-2; Horns 1-2"
}

test "a divided section gets its own line, or else the whole section's part" {
  expect given("Violin 1b", ["Violin 1", "Violin 1a", "Violin 1b"]) == "Violin 1b"
  expect given("Violin 1b", ["Violin 1", "Violin 1a"]) == "Violin 1"
  expect given("Violin 1b", ["Violin 1a", "Violin 2b"]) == ""
  expect given("Violin 1", ["Violin 1a", "Violin 1b"]) == ""
}

test "files that fit equally are all given" {
  files: List<Str> = ["Clarinet 1 in A", "Clarinet 1 in Bb", "Clarinet in Eb"]
  expect given("Clarinet 1", files) == "Clarinet 1 in A + Clarinet 1 in Bb"
  expect given("Clarinet 1 in A", files) == "Clarinet 1 in A"
}

test "parts that nobody plays are found" {
  piece = assigned("Horn 1", ["Horns 1-2", "Tuba"])
  expect piece.edition.files.map(file => piece.unplayed(file)) == [parts("Horn 2"), parts("Tuba")]
  expect piece.edition.files.map(file => piece.hands_out(file)) == [true, false]
}

test "a file's type follows its last dot, whatever the case" {
  expect has_type(each("Harp.pdf", "Harp.PDF", "No. 1 - Harp.Pdf"), "pdf")
  expect not has_type(each("pdf", "Harp pdf", "Harp.xpdf", "Harp.pdfa", "Harp.pdf.bak"), "pdf")
  expect not has_type(each("Harp", "Harp.", "Harp.pdf"), none)
}
