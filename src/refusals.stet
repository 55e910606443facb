// Why a name can't be read. A guess could give a player the wrong music with no warning, so a name
// that could mean several things is refused.
//
// These rules judge a name that has been parsed. One that `terms.parse` can't take apart never gets
// here: it names no instrument, or its numbers, divisions or keys don't make a list, as in
// "Flute 2024", "Violin I-2", "Flute 1 (2)" and "Flutes 1 (Piccolo) and 2".
import unicode
import ./instruments
import ./part { Part }
import ./terms { Parsed, Term, key_at, words_in }
import ./titles { Split }
import ./tokens

// The rules for a player's line, and for the part in a file's name.
pub fn refuses_name(name: Str, parsed: Parsed) -> Bool {
  has_unclear_list(parsed)
    or has_unclear_chair(parsed.parts)
    or has_half_name(parsed)
    or has_initial(name)
    or has_page_or_date(name)
}

// The further rules for a file, whose part has been read as `parts`. In "2 Violin", the number
// could mean the second violins, both violins or the second file.
pub fn refuses_file(split: Split, parts: [Part]) -> Bool {
  split.has_unclear_number
    or is_numbered_duplicate(split.rest)
    or could_begin(split.last_dropped, split.rest)
    or (could_be_chair(split.last_dropped) and parts[0].number is none)
}

// These rules also help to tell a file's titles from its part. So one that's added here can turn a
// part into a title, where one that's added to `refuses_name` only refuses more.
pub fn has_unclear_list(parsed: Parsed) -> Bool {
  has_unclear_bass(parsed.terms)
    or has_unclear_piccolo(parsed.terms)
    or has_stray_words(parsed.terms)
    or parsed.groups.any(group => has_unclear_key(group))
}

// "Bass" alone is the double bass among strings, but not in "Trombones 1-2 and Bass".
fn has_unclear_bass(terms: [Term]) -> Bool {
  named = terms.filter(term => not term.words.is_empty())
  named.any(term => term.words is ["bass" | "basso"])
    and named.any(term => instruments.find(term.words)?.family != :strings)
}

// Nor is "Piccolo" alone the small flute in "Trumpet 1 and Piccolo".
fn has_unclear_piccolo(terms: [Term]) -> Bool {
  named = terms.filter_map(term => instruments.find(term.words))
  named.has(:piccolo) and named.has(:trumpet) and not named.has(:flute)
}

// Whether some words could be a part of their own, or else belong to another term's instrument, as
// in "Flute, Alto" and "Horns 1 and 2 (old)". In "Flutes 1 (Piccolo), 2 (Piccolo)" a number could.
fn has_stray_words(terms: [Term]) -> Bool {
  named = terms.filter(term => not term.words.is_empty())
  for at, term in named {
    if named.any(other => instruments.could_qualify(term.words, other.words)) { return true }
    continues_list = at > 0 and term.starts_with_number and not named[at - 1].starts_with_number
    if continues_list and (not term.is_ordinal or instruments.find(term.words) is none) {
      return true
    }
  }

  false
}

// "Clarinet 2 and E-flat" could be one clarinet or two.
fn has_unclear_key(group: [Term]) -> Bool {
  some(first) = group.first() else return false
  first.key is none and group.any(term => {
    term.is_only_key()
      and instruments.standard_name(first.words, term.key)
        != instruments.standard_name(first.words, none)
  })
}

// In "Trumpet and Cornet 2" the number may be the trumpet's too, so that isn't the first chair's.
fn has_unclear_chair(parts: [Part]) -> Bool {
  last_numbered = parts.find_last_where(part => part.number is not none) else return false
  parts[..last_numbered].any(
    part => part.number is none and instruments.has_chairs(part.instrument)
  )
}

// Whether a term is half of an instrument's name, and relies on another term for the rest, as in
// "Bass Clarinet and Contrabass".
fn has_half_name(parsed: Parsed) -> Bool {
  has_contrabass = parsed.terms.any(term => term.is_only_word("contrabass"))
  parsed.groups.any(group => has_key_for_clarinet(group))
    or (has_contrabass and parsed.terms.any(term => instruments.comes_in_contrabass(term.words)))
    or parsed.terms.any(term => term.is_only_word("d'amore") or term.is_only_word("d’amore"))
}

// In "E-flat and Bass Clarinet" the key names a clarinet of its own, and isn't the bass's.
fn has_key_for_clarinet(group: [Term]) -> Bool {
  words = group.first_where(term => not term.words.is_empty())?.words else return false
  if not instruments.is_clarinet(words) { return false }

  for at, term in group {
    if term.has_in { break }
    if term.is_only_key() and instruments.standard_name(words, none) != "Clarinet" { return true }

    // A letter is a key too, unless it goes on from a division, as in "Bass Clarinet 1a and b". It
    // takes its neighbor's key, which makes "A and D Clarinet" the E-flat Clarinet.
    is_key = term.is_only_letter and group[..at].all(earlier => earlier.divisions.is_empty())
    if is_key and instruments.standard_name(words, key_at(group, at)) != "Clarinet" { return true }
  }

  false
}

// Whether a letter that would pass for a key or a division may be short for a word, as it is in
// "B. Clarinet".
fn has_initial(name: Str) -> Bool {
  plain = tokens.with_plain_numerals(name)
  stretches = plain.split('.').list()
  var pieces = List<Text>()
  for before_dot in stretches[..stretches.size - 1] {
    pieces.append(tokens.pieces_of(before_dot))
    is_announced = pieces is [.., lead, _] and (lead == "in" or tokens.is_divisi(lead))
    if ends_with_lone_letter(before_dot) and not is_announced { return true }
  }

  false
}

fn ends_with_lone_letter(text: Str) -> Bool {
  chars = unicode.nfc(text).char_list()
  is_attached = chars is [.., previous, _] and tokens.is_letter_or_digit(previous)
  chars.last() is some('a'..='h' | 'A'..='H') and not is_attached
}

// Whether numbers that would pass for chairs are written as pages and dates are, as in
// "Flute 1_0002" and "12.03.26". "Horns_1_2" still has two chairs.
fn has_page_or_date(name: Str) -> Bool {
  // Tokens don't say how a number was written, so this looks at the name's shape. A digit becomes
  // a 0, a dot or an underscore becomes a dot, and the rest is blank: "1_12" has the shape "0.00".
  var shape = ""
  for byte in tokens.with_plain_numerals(name).bytes {
    shape += if byte.is_digit() { "0" } else if byte is '.' | '_' { "." } else { " " }
  }

  has_three_digits = shape.contains("000")
  joins_two_digits_to_a_number = shape.contains("00.0") or shape.contains("0.00")
  has_three_digits or joins_two_digits_to_a_number
}

// Whether it ends as a second download does, in "Harp (2)".
fn is_numbered_duplicate(name: Str) -> Bool {
  (_, some(inside)) = name.cut_last('(') else return false
  inside.strip_suffix(")") is some(number) and number.to_int() is not none
}

// Whether a segment could say which instrument, key or division the name after it is, as in
// "Alto - Flute". A single letter only sorts the files. After a number that does, as in
// "Wagner - 07 Tuba", only a place such as offstage still applies.
fn could_begin(segment: Str, name: Str) -> Bool {
  all = tokens.read(segment) else return false
  words = words_in(all)
  if segment.size == 1 or titles.begins_with_number(name) { return instruments.has_place(words) }
  instruments.could_qualify(words, titles.phrases_in(name).first() else [])
    or (words.is_empty()
      and all.any(token => token is :key(_) | :in_key(_) | :division(_) | :letter(_)))
}

// Whether a segment is just a number, as in "II - Violin", and not one that's only for sorting,
// such as "07".
fn could_be_chair(segment: Str) -> Bool {
  all = tokens.read(segment) else return false
  is_for_sorting = segment.size > 1 and segment.bytes.all(byte => byte.is_digit())
  all.any(token => token.is_number()) and words_in(all).is_empty() and not is_for_sorting
}
