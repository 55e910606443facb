fn standard(name: Str, key: Text? = none) -> Text {
  standard_name(name.words().map(word => Text(word)), key)
}

test "every spelling finds its own instrument" {
  instrument = each(Instrument.all)
  expect standard(instrument.title.lower_ascii()) == instrument.title
  for spelling in instrument.spellings.split(',') { expect standard(spelling) == instrument.title }
}

test "plurals are the same instrument" {
  expect standard("horns") == "Horn"
  expect standard("double basses") == "Double Bass"
  expect standard("natural trumpets") == "Natural Trumpet"
}

test "unknown words and roles make another instrument" {
  expect standard("bass flute") == "Bass Flute"
  expect standard("chorus") == "Chorus"
  expect standard(each("violino solo", "solo violin")) == "Solo Violin"
}

test "a clarinet in E-flat isn't a clarinet" {
  expect standard("clarinet", "Eb") == "E-flat Clarinet"
  expect standard("clarinet", "A") == "Clarinet"
}
