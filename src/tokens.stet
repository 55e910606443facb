// Splits a name such as "1st & 2nd Horns in F" into the pieces that have a meaning.
import unicode
import ./part { Division, Number }

// An ordinal is told from a number, since it usually belongs to the instrument after it.
pub type Token =
  | word(Text)
  | number(Number)
  | ordinal(Number)
  | division(Division)
  | letter(Division)  // It's read as a division, but may be meant as a key.
  | key(Text)
  | in_key(Text)  // As in "Horn in F", and not "F Horn".
  | dash
  | joiner

pub fn Token.is_number(self) -> Bool { self is :number(_) | :ordinal(_) }

type CharKind = letter | digit | sign | space

fn kind_of(char: Char) -> CharKind {
  if char.is_digit() { return :digit }
  if char is '-' | '–' | ',' | ';' | '&' | '+' | '/' { return :sign }
  if char is '\'' | '’' | '#' or unicode.is_letter(char) { :letter } else { :space }
}

pub fn is_letter_or_digit(char: Char) -> Bool { kind_of(char) is :letter | :digit }

fn is_unusual_numeral(char: Char) -> Bool {
  not char.is_digit() and unicode.category(char) is :decimal_number | :letter_number | :other_number
}

// Spells numerals such as Ⅱ and ２ in ASCII, where they have such a form. Only digits run
// together, so ⅠⅡ doesn't become III.
pub fn with_plain_numerals(name: Str) -> Text {
  var plain = "", follows_numeral = false
  for char in name.chars {
    if follows_numeral and unicode.category(char) is :letter_number | :other_number { plain += " " }
    plain += if is_unusual_numeral(char) { unicode.nfkc("{char}") } else { "{char}" }
    follows_numeral = char.is_digit() or is_unusual_numeral(char)
  }

  plain
}

// Runs of letters, runs of digits and single signs, in lower case.
pub fn pieces_of(name: Str) -> List<Text> {
  chars = unicode.lower(unicode.nfc(name)).replace("♭", "b").replace("♯", "#").char_list()
  var pieces = List<Text>(), previous = CharKind.space
  for at, char in chars {
    kind = kind_of(char)
    if char is '_' | '.' and previous == :digit and chars.get(at + 1)?.is_digit() == true {
      pieces.push(",")  // As in Horns_1_2.
    } else if kind != :space {
      if kind != previous or kind == :sign { pieces.push("") }
      pieces[pieces.size - 1].push_char(char)
    }

    previous = kind
  }

  pieces
}

const romans: List<Text> = ["i", "ii", "iii", "iv", "v", "vi", "vii", "viii", "ix", "x"]
const ordinals: List<Text> = ["first", "second", "third", "fourth", "fifth", "sixth"]

fn spelled_number(piece: Str) -> Number? {
  Number.of(1 + try (romans.find(piece) else ordinals.find(piece)))
}

table note_name(piece: Str) -> Str? {
  "c" or "do"           => "C"
  "d" or "re"           => "D"
  "e" or "mi"           => "E"
  "f" or "fa"           => "F"
  "g" or "sol"          => "G"
  "a" or "la"           => "A"
  "b" or "h"            => "B"
  "db"                  => "Db"
  "eb" or "es" or "mib" => "Eb"
  "f#"                  => "F#"
  "ab"                  => "Ab"
  "bb" or "sib"         => "Bb"
  else                  => none
}

// Reads a key from the front, with the number of pieces that spell it.
fn leading_key(pieces: [Text]) -> (Text, Int)? {
  note = try note_name(try pieces.first())
  match pieces {
    [_, "flat", ..] => ("{note}b", 2)
    [_, "-", "flat", ..] => ("{note}b", 3)
    else => (note, 1)
  }
}

// Reads a key, if that's what comes next. A bare letter is one only before the instrument, as in
// "F Horn", or in a list of keys, as in "in Bb and A". Elsewhere it's a division.
fn next_key(pieces: [Text], earlier: [Token]) -> (Text, Int)? {
  if pieces[0] == "in" {
    (key, size) = try leading_key(pieces[1..])
    return (key, size + 1)
  }

  (key, size) = try leading_key(pieces)
  if size > 1 or pieces[0] is "bb" | "eb" { return (key, size) }
  if pieces[0].size > 1 { return none }

  follows_joiner = earlier.last() is none | some(:joiner)
  precedes_word =
    pieces.get(1) is some(next) and next.size > 1 and not is_joiner(next) and not is_divisi(next)
  is_listed = earlier is [.., :key(_) | :in_key(_), :joiner]
  if follows_joiner and (precedes_word or is_listed) { (key, size) } else { none }
}

fn is_joiner(piece: Str) -> Bool {
  piece is "," | ";" | "&" | "+" | "/" | "and" | "und" | "et" | "doubling" | "dbl" | "also"
}

fn is_link(piece: Str) -> Bool { piece is "-" | "–" or is_joiner(piece) }
pub fn is_divisi(piece: Str) -> Bool { piece is "div" | "divisi" }
fn is_ordinal_ending(piece: Str) -> Bool { piece is "st" | "nd" | "rd" | "th" }

// Whether the number at the front is a chair's, even straight after "div. 1 and".
fn begins_another_part(pieces: [Text]) -> Bool {
  ordinals.has(pieces[0])
    or (pieces.get(1) is some(next) and (is_divisi(next) or is_ordinal_ending(next)))
}

// In "Violin I-2" the second number may be a desk or a division, and not the second violins.
fn mixes_numerals(pieces: [Text]) -> Bool {
  [first, link, second, ..] = pieces else return false
  is_mixed =
    (romans.has(first) and second[0].is_digit()) or (first[0].is_digit() and romans.has(second))
  is_mixed and is_link(link) and not begins_another_part(pieces[2..])
}

fn line_number(piece: Str) -> Int? { piece.to_int() else spelled_number(piece) }

// Reads "div." and the divisions that it numbers, as in "div. 1 and 2".
fn divisi_tokens(pieces: [Text]) -> (List<Token>, Int)? {
  next: Str = pieces.get(1) else ""
  if Division.from_name(next) is some(division) { return ([:division(division)], 2) }
  first = line_number(next) else return ([], 1)

  var found: List<Token> = [:division(try Division.all.get(first - 1))], size = 2
  while pieces[size..] is [link, piece, ..] and is_link(link) and line_number(piece) is some(line) {
    if begins_another_part(pieces[size + 1..]) { break }
    found.push(if is_joiner(link) { :joiner } else { :dash })
    found.push(:division(try Division.all.get(line - 1)))
    size += 2
  }

  (found, size)
}

// Reads what comes next, with the number of pieces that spell it. Returns none for a number that
// can't be a part's.
fn next_tokens(pieces: [Text], earlier: [Token]) -> (List<Token>, Int)? {
  if next_key(pieces, earlier) is some((key, size)) {
    // This one is part of the instrument's name, as in "E-flat Clarinet in D".
    if key == "Eb" and pieces.get(size) == "clarinet" { return ([:word("e-flat")], size) }
    return ([if pieces[0] == "in" { :in_key(key) } else { :key(key) }], size)
  }

  piece = pieces[0]
  next: Str = pieces.get(1) else ""
  if piece[0].is_digit() {
    number = try Number.of(try piece.to_int())
    return if is_ordinal_ending(next) { ([:ordinal(number)], 2) } else { ([:number(number)], 1) }
  }

  if is_divisi(piece) { return divisi_tokens(pieces) }

  // The Italian for "and" is only a division if nothing follows for it to join.
  if is_joiner(piece) or (piece == "e" and next is not "" | "in" and not is_joiner(next)) {
    return ([:joiner], 1)
  }

  (word_tokens(piece), 1)
}

fn word_tokens(piece: Str) -> List<Token> {
  if piece is "-" | "–" { return [:dash] }
  if piece is "upper" | "outside" { return [:division(:a)] }
  if piece is "lower" | "inside" { return [:division(:b)] }
  if Division.from_name(piece) is some(division) { return [:letter(division)] }
  if spelled_number(piece) is some(number) {
    return [if ordinals.has(piece) { :ordinal(number) } else { :number(number) }]
  }

  // As in Violin IIb.
  for division in Division.all {
    if piece.strip_suffix(division.name) is some(roman) and roman is "i" | "ii" | "iii" {
      return word_tokens(roman) + [:division(division)]
    }
  }

  [:word(piece)]
}

// Returns none if the name has a number that can't be a part's, such as a year, or one that
// can't be read. Without its number, any chair's file would pass for the first chair's.
pub fn read(name: Str) -> List<Token>? {
  plain = with_plain_numerals(name)
  if plain.chars.any(char => is_unusual_numeral(char)) { return none }

  pieces = pieces_of(plain)
  for start in 0..pieces.size {
    if mixes_numerals(pieces[start..]) { return none }
  }

  var tokens = List<Token>(), at = 0
  while at < pieces.size {
    (found, size) = try next_tokens(pieces[at..], tokens)
    tokens.append(found)
    at += size
  }

  tokens
}
