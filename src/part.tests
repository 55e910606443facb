fn horn(number: Number?, take key: Text? = none) -> Part {
  Part { instrument: "Horn", number, key }
}

fn viola(division: Division?) -> Part { Part { instrument: "Viola", division } }

test "a title has the number, the division and the key" {
  expect titles([horn(2, "F"), viola(:b), viola(none)]) == "Horn 2 in F, Viola b, Viola"
  expect Part { instrument: "Violin", number: 1, division: :a }.title() == "Violin 1a"
}

test "a part with no number is the first chair's, but a player with no number isn't guessed at" {
  expect horn(none).serves(horn(1))
  expect not horn(none).serves(horn(2))
  expect not horn(1).serves(horn(none))
  expect not horn(1).serves(horn(2))
}

test "an undivided part serves every division, and a divided one only its own" {
  expect viola(none).serves(viola(each(Division.all)))
  expect viola(:a).serves(viola(:a))
  expect not viola(:a).serves(viola(:b))
  expect not viola(:a).serves(viola(none))
}

test "a key only matters if both name one" {
  expect horn(1, "F").serves(horn(1))
  expect horn(1).serves(horn(1, "F"))
  expect not horn(1, "Eb").serves(horn(1, "F"))
}

test "a section is an instrument and its chair, whatever the division or key" {
  expect horn(none).section() == horn(1, "F").section()
  expect viola(:a).section() == viola(:b).section()
  expect horn(1).section() != horn(2).section()
  expect horn(none).section() != viola(none).section()
}
