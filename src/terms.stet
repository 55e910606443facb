// The grammar of a name. Its tokens make terms, the terms are grouped by instrument, and each group
// gives a list of parts.
import ./instruments
import ./part { Division, Number, Part }
import ./tokens { Token }

// What's between two joiners. "Horns 1-2 and 4" has two terms, and the second has no words.
pub data Term {
  words: List<Text> = [],
  numbers: List<Number> = [],
  divisions: List<Division> = [],
  key: Text? = none,
  starts_with_number: Bool = false,
  is_ordinal: Bool = false,
  has_in: Bool = false,          // Its key follows "in".
  is_only_letter: Bool = false,  // The letter is in `divisions`, but may be meant as a key.
}

pub fn Term.is_only_key(self) -> Bool {
  @key is not none and @words.is_empty() and @numbers.is_empty() and @divisions.is_empty()
}

pub fn Term.is_only_word(self, word: Str) -> Bool {
  @words is [only]
    and only == word
    and @key is none
    and @numbers.is_empty()
    and @divisions.is_empty()
}

// Whether a number that's written in this way could be the next in this term's list.
fn Term.counts_like(self, is_ordinal: Bool) -> Bool {
  not @numbers.is_empty() and @is_ordinal == is_ordinal
}

pub fn words_in(phrase: [Token]) -> List<Text> {
  phrase.filter_map(token => if token is :word(word) { copy word } else { none })
}

// The second has to be of the same family, since "Trumpet 1 (Piccolo)" has no piccolo in it.
fn is_doubling(first_words: [Text], second_words: [Text]) -> Bool {
  first = instruments.find(first_words) else return false
  second = instruments.find(second_words) else return false
  first != second and first.family == second.family
}

// Finds where a second instrument begins without a joiner, as in "Flute 3 (Piccolo)".
fn doubling_start(phrase: [Token], earlier: [Term]) -> Size? {
  number_at = try phrase.find_where(token => token.is_number())

  // The first may have been named earlier, as in "Flutes 1 and 2 (Piccolo)". That isn't so in
  // "1st Flute and 2nd Piccolo", "Flute 1 and 2nd Piccolo" or "Piccolo, 1st and 2nd Flutes".
  var carried = List<Text>()
  if earlier.last_where(term => not term.words.is_empty()) is some(named) {
    is_in_list = named.counts_like(phrase[number_at] is :ordinal(_))
    if is_in_list and not named.starts_with_number { carried = named.words }
  }

  for at in number_at + 1..phrase.size {
    if phrase[at] is not :word(_) { continue }
    own = words_in(phrase[..at])
    is_one_name = not own.is_empty() and instruments.find(words_in(phrase)) is not none
    first = if own.is_empty() { carried } else { own }
    if not is_one_name and is_doubling(first, words_in(phrase[at..])) { return at }
  }

  none
}

// The number before the dash, if these tokens end in a range. "Flute 1 - 2nd Piccolo" has none.
fn range_start(phrase: [Token]) -> Number? {
  match phrase {
    [.., :number(low), :dash, :number(_)] | [.., :ordinal(low), :dash, :ordinal(_)] => low
    else => none
  }
}

// Returns none if two numbers or divisions have nothing to link them. "Flute 1 (2)" is more likely
// to be a second download than the second flute.
fn read_term(phrase: [Token]) -> Term? {
  var term = Term {
    starts_with_number: phrase.first()?.is_number() == true,
    is_ordinal: phrase.any(token => token is :ordinal(_)),
    has_in: phrase.any(token => token is :in_key(_)),
    is_only_letter: phrase.filter(token => token is not :dash) is [:letter(_)],
  }

  for at, token in phrase {
    match token {
      :word(word) => term.words.push(word)
      :number(number) | :ordinal(number) => if range_start(phrase[..=at]) is some(low)
          and low < number {
        for between in low + 1..=number { term.numbers.push(between) }
      } else {
        if not term.numbers.is_empty() { return none }
        term.numbers.push(number)
      }
      :division(division) | :letter(division) => if phrase[..at]
          is [.., :division(low) | :letter(low), :dash] {
        if Int(low) >= Int(division) { return none }
        term.divisions.extend(Division.all[Int(low) + 1..Int(division) + 1])
      } else {
        if not term.divisions.is_empty() { return none }
        term.divisions.push(division)
      }
      :key(key) | :in_key(key) => {
        if term.key is not none { return none }
        term.key = key
      }
      :dash | :joiner => {}
    }
  }

  term
}

fn read_terms(all: [Token]) -> List<Term>? {
  var terms = List<Term>()
  for phrase in all.split_where(token => token is :joiner) {
    if doubling_start(phrase, terms) is some(at) {
      terms.push(try read_term(phrase[..at]))
      terms.push(try read_term(phrase[at..]))
    } else if phrase.any(token => token is not :dash) {
      terms.push(try read_term(phrase))
    }
  }

  terms
}

// Whether the first of these terms names another instrument than the last group does, or begins
// another's list. Returns none if its number could be either's.
fn starts_group(terms: [Term], groups: [List<Term>]) -> Bool? {
  group = groups.last() else return true
  named = group.first_where(earlier => not earlier.words.is_empty()) else return false
  term = terms[0]
  if not term.words.is_empty() { return true }
  if not term.starts_with_number { return false }
  if named.starts_with_number { return true }

  // As in "Piccolo, 1st and 2nd Flutes". But whose is the 3rd in "Flute 1st, 3rd and 4th Horns"?
  next = terms.first_where(later => not later.words.is_empty())
  if next is some(later) and later.starts_with_number and later.counts_like(term.is_ordinal) {
    return if group.any(earlier => earlier.counts_like(term.is_ordinal)) { none } else { true }
  }

  // And whose is the 2 in "Flutes 1 (Piccolo) and 2"?
  if groups.size > 1 and group.all(earlier => earlier.numbers.is_empty()) { none } else { false }
}

// Groups the terms by instrument. One with no words goes with the instrument before it, as in
// "Horns 1 and 2", unless the numbers come first, as in "1st and 2nd Horns".
fn group_terms(terms: [Term]) -> List<List<Term>>? {
  var groups = List<List<Term>>()
  for at, term in terms {
    if try starts_group(terms[at..], groups) { groups.push([]) }
    groups[groups.size - 1].push(term)
  }

  groups
}

fn each_or_none<T: Copy + Plain>(values: [T]) -> List<T?> {
  if values.is_empty() { [none] } else { values.map(value => some(value)) }
}

// Whether the next term says more about this one's part, as in "Violin, II" or "Viola, lower".
fn Term.is_continued_by(self, next: Term) -> Bool {
  if next.numbers.is_empty() {
    @divisions.is_empty() and not next.divisions.is_empty()
  } else {
    @numbers.is_empty()
  }
}

// The key of the term at this position. In "Horns 1 and 2 in F" it reaches back.
pub fn key_at(group: [Term], at: Int) -> Text? {
  group[at..].first_where(later => later.key is not none)?.key
    else group[..at].last_where(earlier => earlier.key is not none)?.key
}

// Returns none if no term names the instrument.
fn parts_of_group(group: [Term]) -> List<Part>? {
  words = (try group.first_where(term => not term.words.is_empty())).words
  var parts = List<Part>(), numbers = List<Number>(), divisions = List<Division>()
  for at, term in group {
    // In "Violin 1a and b" the number carries on. A division does until a new number replaces one.
    if not term.divisions.is_empty() or (not term.numbers.is_empty() and not numbers.is_empty()) {
      divisions = term.divisions
    }

    if not term.numbers.is_empty() { numbers = term.numbers }
    if group.get(at + 1) is some(next) and term.is_continued_by(next) { continue }

    key = key_at(group, at)
    instrument = instruments.standard_name(words, key)
    is_key_in_name = instrument.ends_with("E-flat Clarinet") and key == "Eb"
    for number in each_or_none(numbers) {
      for division in each_or_none(divisions) {
        parts.push(Part {
          instrument,
          number,
          division,
          key: if is_key_in_name { none } else { key },
        })
      }
    }
  }

  parts
}

pub fn terms_in(name: Str) -> List<Term>? { read_terms(try tokens.read(name)) }

// A name at each stage of its reading. The parts are as they're written, with any repeats, and each
// with only its own number.
pub data Parsed { terms: List<Term>, groups: List<List<Term>>, parts: List<Part> }

// Returns none if the name doesn't list any parts by this grammar.
pub fn parse(name: Str) -> Parsed? {
  terms = try terms_in(name)
  groups = try group_terms(terms)
  var parts = List<Part>()
  for group in groups { parts.append(try parts_of_group(group)) }
  if parts.is_empty() { none } else { Parsed { terms, groups, parts } }
}
