// Works out which parts a name stands for. File names and seating lines are read in the same way.
import unicode
import ./instruments
import ./part { Division, Number, Part }
import ./tokens { Token }

// What's between two joiners. "Horns 1-2 and 4" has two terms, and the second has no words.
data Term {
  words: List<Text> = [],
  numbers: List<Number> = [],
  divisions: List<Division> = [],
  key: Text? = none,
  starts_with_number: Bool = false,
  is_ordinal: Bool = false,
  has_in: Bool = false,
  is_bare_key: Bool = false,  // It's just a key with no "in", or just a letter.
}

// Whether a number that's written in this way could be the next in this term's list.
fn Term.counts_like(self, is_ordinal: Bool) -> Bool {
  not @numbers.is_empty() and @is_ordinal == is_ordinal
}

fn words_in(phrase: [Token]) -> List<Text> {
  phrase.filter_map(token => if token is :word(word) { copy word } else { none })
}

// The second has to be of the same family, since "Trumpet 1 (Piccolo)" has no piccolo in it.
fn is_doubling(first_words: [Text], second_words: [Text]) -> Bool {
  first = instruments.find(first_words) else return false
  second = instruments.find(second_words) else return false
  first != second and first.family == second.family
}

// Finds where a second instrument begins without a joiner, as in "Flute 3 (Piccolo)".
fn doubling_start(phrase: [Token], earlier: [Term]) -> Size? {
  number_at = try phrase.find_where(token => token.is_number())

  // The first may have been named earlier, as in "Flutes 1 and 2 (Piccolo)". That isn't so in
  // "1st Flute and 2nd Piccolo", "Flute 1 and 2nd Piccolo" or "Piccolo, 1st and 2nd Flutes".
  var carried = List<Text>()
  if earlier.last_where(term => not term.words.is_empty()) is some(named) {
    is_in_list = named.counts_like(phrase[number_at] is :ordinal(_))
    if is_in_list and not named.starts_with_number { carried = named.words }
  }

  for at in number_at + 1..phrase.size {
    if phrase[at] is not :word(_) { continue }
    own = words_in(phrase[..at])
    is_one_name = not own.is_empty() and instruments.find(words_in(phrase)) is not none
    first = if own.is_empty() { carried } else { own }
    if not is_one_name and is_doubling(first, words_in(phrase[at..])) { return at }
  }

  none
}

// The number before the dash, if these tokens end in a range. "Flute 1 - 2nd Piccolo" has none.
fn range_start(phrase: [Token]) -> Number? {
  match phrase {
    [.., :number(low), :dash, :number(_)] | [.., :ordinal(low), :dash, :ordinal(_)] => low
    else => none
  }
}

// Returns none if two numbers or divisions have nothing to link them. "Flute 1 (2)" is more likely
// to be a second download than the second flute.
fn read_term(phrase: [Token]) -> Term? {
  var term = Term {
    starts_with_number: phrase.first()?.is_number() == true,
    is_ordinal: phrase.any(token => token is :ordinal(_)),
    has_in: phrase.any(token => token is :in_key(_)),
    is_bare_key: phrase.filter(token => token is not :dash) is [:key(_) | :letter(_)],
  }

  for at, token in phrase {
    match token {
      :word(word) => term.words.push(word)
      :number(number) | :ordinal(number) => if range_start(phrase[..=at]) is some(low)
          and low < number {
        for between in low + 1..=number { term.numbers.push(between) }
      } else {
        if not term.numbers.is_empty() { return none }
        term.numbers.push(number)
      }
      :division(division) | :letter(division) => if phrase[..at]
          is [.., :division(low) | :letter(low), :dash] {
        if Int(low) >= Int(division) { return none }
        term.divisions.extend(Division.all[Int(low) + 1..Int(division) + 1])
      } else {
        if not term.divisions.is_empty() { return none }
        term.divisions.push(division)
      }
      :key(key) | :in_key(key) => {
        if term.key is not none { return none }
        term.key = key
      }
      :dash | :joiner => {}
    }
  }

  term
}

fn read_terms(all: [Token]) -> List<Term>? {
  var terms = List<Term>()
  for phrase in all.split_where(token => token is :joiner) {
    if doubling_start(phrase, terms) is some(at) {
      terms.push(try read_term(phrase[..at]))
      terms.push(try read_term(phrase[at..]))
    } else if phrase.any(token => token is not :dash) {
      terms.push(try read_term(phrase))
    }
  }

  terms
}

// Whether the first of these terms names another instrument than the last group does, or begins
// another's list. Returns none if its number could be either's.
fn starts_group(terms: [Term], groups: [List<Term>]) -> Bool? {
  group = groups.last() else return true
  named = group.first_where(earlier => not earlier.words.is_empty()) else return false
  term = terms[0]
  if not term.words.is_empty() { return true }
  if not term.starts_with_number { return false }
  if named.starts_with_number { return true }

  // As in "Piccolo, 1st and 2nd Flutes". But whose is the 3rd in "Flute 1st, 3rd and 4th Horns"?
  next = terms.first_where(later => not later.words.is_empty())
  if next is some(later) and later.starts_with_number and later.counts_like(term.is_ordinal) {
    return if group.any(earlier => earlier.counts_like(term.is_ordinal)) { none } else { true }
  }

  // And whose is the 2 in "Flutes 1 (Piccolo) and 2"?
  if groups.size > 1 and group.all(earlier => earlier.numbers.is_empty()) { none } else { false }
}

// Groups the terms by instrument. One with no words goes with the instrument before it, as in
// "Horns 1 and 2", unless the numbers come first, as in "1st and 2nd Horns".
fn group_terms(terms: [Term]) -> List<List<Term>>? {
  var groups = List<List<Term>>()
  for at, term in terms {
    if try starts_group(terms[at..], groups) { groups.push([]) }
    groups[groups.size - 1].push(term)
  }

  groups
}

fn each_or_none<T: Copy + Plain>(values: [T]) -> List<T?> {
  if values.is_empty() { [none] } else { values.map(value => some(value)) }
}

// Whether the next term says more about this one's part, as in "Violin, II" or "Viola, lower".
fn Term.is_continued_by(self, next: Term) -> Bool {
  if next.numbers.is_empty() {
    @divisions.is_empty() and not next.divisions.is_empty()
  } else {
    @numbers.is_empty()
  }
}

// The key of the term at this position. In "Horns 1 and 2 in F" it reaches back.
fn key_at(group: [Term], at: Int) -> Text? {
  group[at..].first_where(later => later.key is not none)?.key
    else group[..at].last_where(earlier => earlier.key is not none)?.key
}

// Returns none if no term names the instrument.
fn parts_of_group(group: [Term]) -> List<Part>? {
  words = (try group.first_where(term => not term.words.is_empty())).words
  var parts = List<Part>(), numbers = List<Number>(), divisions = List<Division>()
  for at, term in group {
    // In "Violin 1a and b" the number carries on. A division does until a new number replaces one.
    if not term.divisions.is_empty() or (not term.numbers.is_empty() and not numbers.is_empty()) {
      divisions = term.divisions
    }

    if not term.numbers.is_empty() { numbers = term.numbers }
    if group.get(at + 1) is some(next) and term.is_continued_by(next) { continue }

    key = key_at(group, at)
    instrument = instruments.standard_name(words, key)
    is_key_in_name = instrument.ends_with("E-flat Clarinet") and key == "Eb"
    for number in each_or_none(numbers) {
      for division in each_or_none(divisions) {
        parts.push(Part {
          instrument,
          number,
          division,
          key: if is_key_in_name { none } else { key },
        })
      }
    }
  }

  parts
}

// "Bass" alone is the double bass among strings, but not in "Trombones 1-2 and Bass".
fn has_unclear_bass(terms: [Term]) -> Bool {
  named = terms.filter(term => not term.words.is_empty())
  named.any(term => term.words is ["bass" | "basso"])
    and named.any(term => instruments.find(term.words)?.family != :strings)
}

// Nor is "Piccolo" alone the small flute in "Trumpet 1 and Piccolo".
fn has_unclear_piccolo(terms: [Term]) -> Bool {
  named = terms.filter_map(term => instruments.find(term.words))
  named.has(:piccolo) and named.has(:trumpet) and not named.has(:flute)
}

// Whether some words could be a part of their own, or else belong to another term's instrument, as
// in "Flute, Alto" and "Horns 1 and 2 (old)". In "Flutes 1 (Piccolo), 2 (Piccolo)" a number could.
fn has_stray_words(terms: [Term]) -> Bool {
  named = terms.filter(term => not term.words.is_empty())
  for at, term in named {
    if named.any(other => instruments.could_qualify(term.words, other.words)) { return true }
    continues_list = at > 0 and term.starts_with_number and not named[at - 1].starts_with_number
    if continues_list and (not term.is_ordinal or instruments.find(term.words) is none) {
      return true
    }
  }

  false
}

// "Clarinet 2 and E-flat" could be one clarinet or two.
fn has_unclear_key(group: [Term]) -> Bool {
  some(first) = group.first() else return false
  first.key is none and group.any(term => {
    term == Term { key: term.key, has_in: term.has_in, is_bare_key: term.is_bare_key }
      and instruments.standard_name(first.words, term.key)
        != instruments.standard_name(first.words, none)
  })
}

fn terms_in(name: Str) -> List<Term>? { read_terms(try tokens.read(name)) }

// The parts as they're written, with any repeats, and each with only its own number.
fn listed_parts(terms: [Term]) -> List<Part>? {
  if has_unclear_bass(terms) or has_unclear_piccolo(terms) or has_stray_words(terms) { return none }

  var parts = List<Part>()
  for group in try group_terms(terms) {
    if has_unclear_key(group) { return none }
    parts.append(try parts_of_group(group))
  }

  if parts.is_empty() { none } else { parts }
}

// In "Trumpet and Cornet 2" the number may be the trumpet's too, so that isn't the first chair's.
fn has_unclear_chair(parts: [Part]) -> Bool {
  last_numbered = parts.find_last_where(part => part.number is not none) else return false
  parts[..last_numbered].any(
    part => part.number is none and instruments.has_chairs(part.instrument)
  )
}

// In "E-flat and Bass Clarinet" the key names a clarinet of its own, and isn't the bass's.
fn has_key_for_clarinet(group: [Term]) -> Bool {
  words = group.first_where(term => not term.words.is_empty())?.words else return false
  if not instruments.is_clarinet(words) { return false }

  for at, term in group {
    if term.has_in { break }
    is_letter = term.key is none
    is_division = is_letter and group[..at].any(earlier => not earlier.divisions.is_empty())
    if not term.is_bare_key or is_division { continue }

    // A letter takes its neighbor's key, which makes "A and D Clarinet" the E-flat Clarinet.
    name = instruments.standard_name(words, if is_letter { key_at(group, at) } else { none })
    if name != "Clarinet" { return true }
  }

  false
}

// Whether a term is half of an instrument's name, and relies on another term for the rest, as in
// "Bass Clarinet and Contrabass".
fn has_half_name(terms: [Term]) -> Bool {
  groups = group_terms(terms) else return false
  has_contrabass = terms.has(Term { words: ["contrabass"] })
  groups.any(group => has_key_for_clarinet(group))
    or (has_contrabass and terms.any(term => instruments.comes_in_contrabass(term.words)))
    or ["d'amore", "d’amore"].any(word => terms.has(Term { words: [word] }))
}

// The parts that a name such as "Flute 3 and Piccolo" stands for, or none if it can't be read.
pub fn read(name: Str) -> List<Part>? {
  terms = try terms_in(name)

  // These don't belong in `listed_parts`, which also helps to tell titles from parts.
  if tokens.has_initial(name) or tokens.has_page_or_date(name) or has_half_name(terms) {
    return none
  }

  parts = try listed_parts(terms)
  if has_unclear_chair(parts) { none } else { Set.of(parts).keys() }
}

fn without_extension(file_name: Str) -> Str {
  (stem, some(extension)) = file_name.cut_last('.') else return file_name
  is_extension = not extension.has(' ') and tokens.read(extension) is some([:word(_), ..])
  if is_extension { stem } else { file_name }
}

const digits = ascii_set("0123456789")
const spacers = ascii_set(" ._-")

// Drops a number that's only there to sort the files, as in "07 Tuba". A single digit is one only
// if the part has a number of its own. Otherwise this returns none, since "2 Violin" could be the
// second violins, both violins or the second file.
fn without_sort_number(name: Str) -> Str? {
  digit_count = name.skip(0, digits)
  rest = name[name.skip(digit_count, spacers)..]
  is_set_apart = digit_count > 0 and digit_count + rest.size < name.size
  if not is_set_apart { return name }

  has_own_number = terms_in(rest) is some(terms)
    and listed_parts(terms) is some([first, ..])
    and first.number is not none
  is_range = rest.skip(0, digits) > 0 or tokens.read(rest) is some([:joiner, ..])
  if digit_count > 1 or (has_own_number and not is_range) { rest } else { none }
}

// The words of each term that has any.
fn phrases_in(text: Str) -> List<List<Text>> {
  terms = terms_in(without_sort_number(text) else text) else return []
  terms.filter(term => not term.words.is_empty()).map(term => term.words)
}

fn is_known(words: [Text]) -> Bool {
  instruments.find(words) is not none or words.all(word => instruments.is_role(word))
}

// Whether this could be the beginning of a part's name, and not a title such as "Violin Concerto".
// "Flute and Harp Concerto" could be either, and is a title if an instrument comes later.
fn begins_part(text: Str, later: [Text] = []) -> Bool {
  phrases = phrases_in(text)
  words = phrases.first() else return false
  if later.any(
    section => phrases_in(section) is [first, ..] and instruments.find(first) is not none
  ) {
    return phrases.all(phrase => is_known(phrase))
  }

  is_known(words) or (phrases.get(1) is some(next) and instruments.could_qualify(words, next))
}

// The position of the first section that isn't a title, or 0 if that's unclear.
fn part_start(sections: [Text]) -> Size {
  for at, text in sections {
    if begins_part(text, sections[at + 1..]) { return at }
  }

  0
}

// Whether it's just a number, and not one that's only for sorting, such as "07".
fn could_be_chair(text: Str) -> Bool {
  all = tokens.read(text) else return false
  is_for_sorting = text.size > 1 and text.skip(0, digits) == text.size
  all.any(token => token.is_number()) and words_in(all).is_empty() and not is_for_sorting
}

// Whether it could say which instrument, key or division this is, as in "Alto - Flute". A single
// letter only sorts the files. After a number that does, as in "Wagner - 07 Tuba", only a place
// such as offstage still applies.
fn could_begin(text: Str, name: Str) -> Bool {
  all = tokens.read(text) else return false
  words = words_in(all)
  if text.size == 1 or without_sort_number(name) != name { return instruments.has_place(words) }
  instruments.could_qualify(words, phrases_in(name).first() else [])
    or (words.is_empty()
      and all.any(token => token is :key(_) | :in_key(_) | :division(_) | :letter(_)))
}

// Drops the titles in a name such as "Ravel - Bolero - Flute 1". After the part, only the piece's
// own title is dropped, since anything else there may say that it's a different part. Also returns
// the sections that were dropped before the part. The last may not be a title after all.
fn without_titles(name: Str, piece: Str) -> (Text, List<Text>) {
  sections: List<Text> = name.split_text(" - ").map(text => {
    if unicode.name_key(text) == unicode.name_key(piece) { "" } else { copy text }
  })

  start = part_start(sections)
  kept = sections[start..].filter(text => not text.is_empty())
  (kept.join(" - "), copy sections[..start])
}

// Drops the piece's title from a name such as "Bolero_Flute_1".
fn without_leading_title(name: Str, piece: Str) -> Str {
  start = name.slice(0, piece.size) else return name
  rest = name[name.skip(piece.size, spacers)..]
  is_title = unicode.name_key(start.replace("_", " ")) == unicode.name_key(piece)
  is_set_apart = start.size + rest.size < name.size
  if is_title and is_set_apart and not begins_part(piece) { rest } else { name }
}

// Whether it ends as a second download does, in "Harp (2)".
fn is_numbered_duplicate(name: Str) -> Bool {
  (_, some(inside)) = name.cut_last('(') else return false
  inside.strip_suffix(")") is some(number) and number.to_int() is not none
}

// Whether a section could tell one movement from another. Digits or one letter only sort the files.
fn counts_in_title(section: Str) -> Bool {
  chars = unicode.nfc(unicode.trim(section)).char_list()
  is_one_letter = chars is [only] and unicode.is_letter(only)
  not is_one_letter and chars.any(char => unicode.category(char) != :decimal_number)
}

// The title is only for comparing files. It's empty if the name has none.
pub data FileName { title: Text, parts: List<Part> }

// What the name of a file of this piece says, or none if it can't be read.
pub fn read_file_name(file_name: Str, piece: Str) -> FileName? {
  piece_title = tokens.with_plain_numerals(piece)
  stem = tokens.with_plain_numerals(without_extension(file_name))
  (name, titles) = without_titles(stem, piece_title)
  last_title: Str = titles.last() else ""
  if is_numbered_duplicate(name) or could_begin(last_title, name) { return none }

  part_name = try without_sort_number(without_leading_title(name, piece_title))
  parts = try read(part_name)
  if could_be_chair(last_title) and parts[0].number is none { return none }

  // Before an unknown instrument, a section such as "Bolero 02" has only now been dropped.
  lead = name.trim_suffix(part_name).split_text(" - ").map(text => Text(text))
  counted = (titles + lead[..lead.size - 1]).filter(section => counts_in_title(section))
  FileName { title: counted.map(section => unicode.name_key(section)).join(" - "), parts }
}
