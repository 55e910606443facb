// Tells a file's titles from its part, in a name such as "Ravel - Bolero - 07 Tuba.pdf". A segment
// is a stretch of the name between " - " and " - ".
import unicode
import ./instruments
import ./refusals
import ./terms { parse, terms_in }
import ./tokens

// The examples are for "Act 1 - B - 07 Tuba.pdf".
pub data Split {
  title: Text,  // "act 1". It's only for comparing files, and is empty if the name has none.
  last_dropped: Text,  // "B", the last segment that was dropped. It may not be a title after all.
  rest: Text,  // "07 Tuba", which is all that comes after that segment.
  part: Text,  // "Tuba"
  has_unclear_number: Bool,  // The part begins with a number that may only sort the files.
}

pub fn split(file_name: Str, piece: Str) -> Split {
  piece_title = tokens.with_plain_numerals(piece)
  segments = segments_of(tokens.with_plain_numerals(without_extension(file_name)), piece_title)
  start = part_start(segments)
  dropped = segments[..start]

  // After the part, only the piece's own title is dropped, since anything else there may say that
  // it's a different part.
  rest = segments[start..].filter(segment => not segment.is_empty()).join(" - ")

  // The piece's title and a sorting number needn't be segments of their own. If they do end with a
  // dash, as in "Bolero 02 - Ondes Martenot", they belong to the title like those that were
  // dropped.
  number_at = leading_title_size(rest, piece_title)
  part_at = number_at + sort_number_size(rest[number_at..])
  lead = rest[..part_at].split_text(" - ").map(segment => Text(segment))
  Split {
    title: title_from(dropped + lead[..lead.size - 1]),
    last_dropped: dropped.last() else "",
    rest,
    part: rest[part_at..],
    has_unclear_number: part_at == number_at and begins_with_number(rest[part_at..]),
  }
}

fn without_extension(file_name: Str) -> Str {
  (stem, some(extension)) = file_name.cut_last('.') else return file_name
  is_extension = not extension.has(' ') and tokens.read(extension) is some([:word(_), ..])
  if is_extension { stem } else { file_name }
}

// A segment that's the piece's own title is left empty.
fn segments_of(name: Str, piece: Str) -> List<Text> {
  name.split_text(" - ").map(segment => {
    if unicode.name_key(segment) == unicode.name_key(piece) { "" } else { copy segment }
  })
}

// The position of the first segment that isn't a title, or 0 if that's unclear.
fn part_start(segments: [Text]) -> Size {
  for at, text in segments {
    if begins_part(text, segments[at + 1..]) { return at }
  }

  0
}

// Whether this could be the beginning of a part's name, and not a title such as "Violin Concerto".
// "Flute and Harp Concerto" could be either, and is a title if an instrument comes later.
fn begins_part(text: Str, later: [Text] = []) -> Bool {
  phrases = phrases_in(text)
  words = phrases.first() else return false
  if later.any(
    segment => phrases_in(segment) is [first, ..] and instruments.find(first) is not none
  ) {
    return phrases.all(phrase => is_known(phrase))
  }

  is_known(words) or (phrases.get(1) is some(next) and instruments.could_qualify(words, next))
}

fn is_known(words: [Text]) -> Bool {
  instruments.find(words) is not none or words.all(word => instruments.is_role(word))
}

// The words of each term that has any.
pub fn phrases_in(text: Str) -> List<List<Text>> {
  terms = terms_in(text[sort_number_size(text)..]) else return []
  terms.filter(term => not term.words.is_empty()).map(term => term.words)
}

const digits = ascii_set("0123456789")
const spacers = ascii_set(" ._-")

// How much of a name such as "Bolero_Flute_1" is the piece's title, with the spacers after it.
fn leading_title_size(name: Str, piece: Str) -> Size {
  start = name.slice(0, piece.size) else return 0
  end = name.skip(piece.size, spacers)
  is_title = unicode.name_key(start.replace("_", " ")) == unicode.name_key(piece)
  if is_title and end > piece.size and not begins_part(piece) { end } else { 0 }
}

// Whether it begins with digits that are set apart, as "07 Tuba" does and "2nd Oboe" doesn't.
pub fn begins_with_number(name: Str) -> Bool {
  digit_count = name.skip(0, digits)
  digit_count > 0 and name.skip(digit_count, spacers) > digit_count
}

// How much of a name such as "07 Tuba" is only there to sort the files. A single digit is so only
// if the part has a number of its own, as in "2 Flute 1".
fn sort_number_size(name: Str) -> Size {
  if not begins_with_number(name) { return 0 }
  digit_count = name.skip(0, digits)
  end = name.skip(digit_count, spacers)
  if digit_count > 1 { return end }

  rest = name[end..]
  has_own_number = parse(rest) is some(parsed)
    and not refusals.has_unclear_list(parsed)
    and parsed.parts[0].number is not none
  is_range = rest.skip(0, digits) > 0 or tokens.read(rest) is some([:joiner, ..])
  if has_own_number and not is_range { end } else { 0 }
}

fn title_from(segments: [Text]) -> Text {
  counted = segments.filter(segment => counts_in_title(segment))
  counted.map(segment => unicode.name_key(segment)).join(" - ")
}

// Whether a segment could tell one movement from another. Digits or one letter only sort the files.
fn counts_in_title(segment: Str) -> Bool {
  chars = unicode.nfc(unicode.trim(segment)).char_list()
  is_one_letter = chars is [only] and unicode.is_letter(only)
  not is_one_letter and chars.any(char => unicode.category(char) != :decimal_number)
}
