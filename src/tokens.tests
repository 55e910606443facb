test "a number can be written in several ways" {
  expect read("Horn {each("2", "02", "II")}") == [:word("horn"), :number(2)]
  expect read("Horn {each("2nd", "second")}") == [:word("horn"), :ordinal(2)]
  expect read("horn2") == [:word("horn"), :number(2)]
  expect read("Horn {each("0", "1812", "99999999999999999999")}") is none
}

test "so can a division" {
  name = "Violin {each("Ib", "I (div. b)", "1 div. 2", "1 divisi II", "1 lower", "1 inside")}"
  expect read(name) == [:word("violin"), :number(1), :division(:b)]
  expect read("Violin 1b") == [:word("violin"), :number(1), :letter(:b)]
  expect read("Viola div.") == [:word("viola")]
}

test "so can a key" {
  expect read("Clarinet in {each("Bb", "B♭", "B-flat", "Sib")}")
    == [:word("clarinet"), :in_key("Bb")]
  expect read("Clarinet {each("(B flat)", "Bb")}") == [:word("clarinet"), :key("Bb")]
  expect read("F Horn") == [:key("F"), :word("horn")]
}

test "a single letter depends on where it stands" {
  expect read("Cello e Basso") == [:word("cello"), :joiner, :word("basso")]
  expect read("Cello e") == [:word("cello"), :letter(:e)]
  expect read("Horn e in A") == [:word("horn"), :letter(:e), :in_key("A")]
  expect read("Horn in E") == [:word("horn"), :in_key("E")]
  expect read("Cl in Bb/A") == [:word("cl"), :in_key("Bb"), :joiner, :key("A")]
  expect read("Vla a/b") == [:word("vla"), :letter(:a), :joiner, :letter(:b)]
}

test "an underscore is a space, except between digits" {
  expect read("Horns_1_2") == [:word("horns"), :number(1), :joiner, :number(2)]
}

test "any text can be read or refused" (name: Text) { _ = read(name) }
