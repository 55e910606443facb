// Works out which parts a name stands for. File names and seating lines are read in the same way.
import unicode
import ./instruments
import ./part { Part }
import ./refusals
import ./terms { parse, terms_in, words_in }
import ./tokens

// The parts that a name such as "Flute 3 and Piccolo" stands for, or none if it can't be read.
pub fn read(name: Str) -> List<Part>? {
  parsed = try parse(name)
  if refusals.refuses_name(name, parsed) { none } else { Set.of(parsed.parts).keys() }
}

fn without_extension(file_name: Str) -> Str {
  (stem, some(extension)) = file_name.cut_last('.') else return file_name
  is_extension = not extension.has(' ') and tokens.read(extension) is some([:word(_), ..])
  if is_extension { stem } else { file_name }
}

const digits = ascii_set("0123456789")
const spacers = ascii_set(" ._-")

// Drops a number that's only there to sort the files, as in "07 Tuba". A single digit is one only
// if the part has a number of its own. Otherwise this returns none, since "2 Violin" could be the
// second violins, both violins or the second file.
fn without_sort_number(name: Str) -> Str? {
  digit_count = name.skip(0, digits)
  rest = name[name.skip(digit_count, spacers)..]
  is_set_apart = digit_count > 0 and digit_count + rest.size < name.size
  if not is_set_apart { return name }

  has_own_number = parse(rest) is some(parsed)
    and not refusals.has_unclear_list(parsed)
    and parsed.parts[0].number is not none
  is_range = rest.skip(0, digits) > 0 or tokens.read(rest) is some([:joiner, ..])
  if digit_count > 1 or (has_own_number and not is_range) { rest } else { none }
}

// The words of each term that has any.
fn phrases_in(text: Str) -> List<List<Text>> {
  terms = terms_in(without_sort_number(text) else text) else return []
  terms.filter(term => not term.words.is_empty()).map(term => term.words)
}

fn is_known(words: [Text]) -> Bool {
  instruments.find(words) is not none or words.all(word => instruments.is_role(word))
}

// Whether this could be the beginning of a part's name, and not a title such as "Violin Concerto".
// "Flute and Harp Concerto" could be either, and is a title if an instrument comes later.
fn begins_part(text: Str, later: [Text] = []) -> Bool {
  phrases = phrases_in(text)
  words = phrases.first() else return false
  if later.any(
    section => phrases_in(section) is [first, ..] and instruments.find(first) is not none
  ) {
    return phrases.all(phrase => is_known(phrase))
  }

  is_known(words) or (phrases.get(1) is some(next) and instruments.could_qualify(words, next))
}

// The position of the first section that isn't a title, or 0 if that's unclear.
fn part_start(sections: [Text]) -> Size {
  for at, text in sections {
    if begins_part(text, sections[at + 1..]) { return at }
  }

  0
}

// Whether it's just a number, and not one that's only for sorting, such as "07".
fn could_be_chair(text: Str) -> Bool {
  all = tokens.read(text) else return false
  is_for_sorting = text.size > 1 and text.skip(0, digits) == text.size
  all.any(token => token.is_number()) and words_in(all).is_empty() and not is_for_sorting
}

// Whether it could say which instrument, key or division this is, as in "Alto - Flute". A single
// letter only sorts the files. After a number that does, as in "Wagner - 07 Tuba", only a place
// such as offstage still applies.
fn could_begin(text: Str, name: Str) -> Bool {
  all = tokens.read(text) else return false
  words = words_in(all)
  if text.size == 1 or without_sort_number(name) != name { return instruments.has_place(words) }
  instruments.could_qualify(words, phrases_in(name).first() else [])
    or (words.is_empty()
      and all.any(token => token is :key(_) | :in_key(_) | :division(_) | :letter(_)))
}

// Drops the titles in a name such as "Ravel - Bolero - Flute 1". After the part, only the piece's
// own title is dropped, since anything else there may say that it's a different part. Also returns
// the sections that were dropped before the part. The last may not be a title after all.
fn without_titles(name: Str, piece: Str) -> (Text, List<Text>) {
  sections: List<Text> = name.split_text(" - ").map(text => {
    if unicode.name_key(text) == unicode.name_key(piece) { "" } else { copy text }
  })

  start = part_start(sections)
  kept = sections[start..].filter(text => not text.is_empty())
  (kept.join(" - "), copy sections[..start])
}

// Drops the piece's title from a name such as "Bolero_Flute_1".
fn without_leading_title(name: Str, piece: Str) -> Str {
  start = name.slice(0, piece.size) else return name
  rest = name[name.skip(piece.size, spacers)..]
  is_title = unicode.name_key(start.replace("_", " ")) == unicode.name_key(piece)
  is_set_apart = start.size + rest.size < name.size
  if is_title and is_set_apart and not begins_part(piece) { rest } else { name }
}

// Whether it ends as a second download does, in "Harp (2)".
fn is_numbered_duplicate(name: Str) -> Bool {
  (_, some(inside)) = name.cut_last('(') else return false
  inside.strip_suffix(")") is some(number) and number.to_int() is not none
}

// Whether a section could tell one movement from another. Digits or one letter only sort the files.
fn counts_in_title(section: Str) -> Bool {
  chars = unicode.nfc(unicode.trim(section)).char_list()
  is_one_letter = chars is [only] and unicode.is_letter(only)
  not is_one_letter and chars.any(char => unicode.category(char) != :decimal_number)
}

// The title is only for comparing files. It's empty if the name has none.
pub data FileName { title: Text, parts: List<Part> }

// What the name of a file of this piece says, or none if it can't be read.
pub fn read_file_name(file_name: Str, piece: Str) -> FileName? {
  piece_title = tokens.with_plain_numerals(piece)
  stem = tokens.with_plain_numerals(without_extension(file_name))
  (name, titles) = without_titles(stem, piece_title)
  last_title: Str = titles.last() else ""
  if is_numbered_duplicate(name) or could_begin(last_title, name) { return none }

  part_name = try without_sort_number(without_leading_title(name, piece_title))
  parts = try read(part_name)
  if could_be_chair(last_title) and parts[0].number is none { return none }

  // Before an unknown instrument, a section such as "Bolero 02" has only now been dropped.
  lead = name.trim_suffix(part_name).split_text(" - ").map(text => Text(text))
  counted = (titles + lead[..lead.size - 1]).filter(section => counts_in_title(section))
  FileName { title: counted.map(section => unicode.name_key(section)).join(" - "), parts }
}
