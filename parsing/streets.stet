// Decides whether a run of words could be a street, and how likely that is.

import ./address { Address }
import ./evidence
import ./numbers
import ./search { Bond }
import ./words

// - `word_after` holds the position of its street word, as in "High St" or "Main St NW".
// - `word_before` is as in "rue Victor Hugo", and `joined` as in "Alte Hauptstraße".
// - `plain` has no street word, as in "Broadway".
pub type Form = word_after(Size) | word_before | joined | plain

const street_word_points = 30
const plain_points = 10

// This is what one word earns, so a street with a doubtful word ties with the same street without
// it, unless another field settles the matter by touching one of them.
const doubt_points = 2

// Returns none if the run can't be a street.
pub fn points(address: Address, start: Size, end: Size) -> Int? {
  require start < end <= address.words.size
  claim if result is some(earned) { -4 * (end - start) <= earned <= 36 }
  claim if result is some(earned) { evidence.earns(address, :street, start, end, earned) }

  doubts = match try form_of(address, start, end) {
    :word_after(at) => doubts_about_name(address, start, at)
    // "rue du 8 Mai 1945" has numbers, but a number after a street may also be something else.
    :word_before => count_numbers(address, start, end)
    :joined => 0
    :plain => return plain_points
  }

  // The search adds the points for a house number, except to a street that can't be without one.
  bonus = if is_tied_to_number(address, start, end) { search.anchor_points } else { 0 }
  street_word_points + bonus - doubt_points * doubts
}

// Says how a street depends on the house number. "High St" earns more beside it, and the streets in
// "12 Broadway" and "350 42 St" need it.
pub fn bond(address: Address, start: Size, end: Size) -> Bond {
  require start < end <= address.words.size
  claim if form_of(address, start, end) is not none {
    evidence.has_bond(address, :street, start, end, result)
  }

  if form_of(address, start, end) != :plain and not is_tied_to_number(address, start, end) {
    return :likes_anchor
  }

  if address.region.writes_before(:street, :number) {
    :needs_anchor_after
  } else {
    :needs_anchor_before
  }
}

// Whether a street needs its house number though it has a street word. "42 St" does, and so do the
// streets of "Calle Mayor 5 12" and "Berliner Straße 5".
fn is_tied_to_number(address: Address, start: Size, end: Size) -> Bool {
  require start < end <= address.words.size
  claim result == evidence.is_tied_to_number(address, start, end)

  address.is_number(start)
    or numbers.may_swallow_number(address, start, end)
    or numbers.is_surely_house_number(address, end)
}

pub fn form_of(address: Address, start: Size, end: Size) -> Form? {
  require start < end <= address.words.size
  claim if result is some(form) {
    if form == :plain {
      evidence.is_plain_street(address, start, end)
    } else {
      evidence.has_street_word(address, start, end)
    }
  }

  claim if result is not none { evidence.cuts_no_number(address, start, end) }
  claim if evidence.is_plainly_street(address, start, end) { result is not none }
  claim if result is some(form) { has_form(address, start, end, form) }

  last = end - 1

  // A symbol such as & may be inside a name, but can't begin or end one.
  if not [start, last].all(at => words.starts_with_letter_or_digit(address.words[at].key)) {
    return none
  }

  if numbers.continues_number(address, start) or numbers.swallows_number(address, start, end) {
    return none
  }

  if closes_name(address, start, last) { return :word_after(last) }
  if address.has_role(last, :direction) and closes_name(address, start, last - 1) {
    return :word_after(last - 1)
  }

  if address.has_role(start, :street_before) {
    has_name = start < last and not address.has_role(last, :name_prefix)
    return if has_name { :word_before } else { none }
  }

  if count_numbers(address, start, end) > 0 { return none }
  if address.region.joined_ending(address.words[last].key) is not none { return :joined }
  if is_plain_street(address, start, end) { :plain } else { none }
}

// The street word is where the form says that it is.
pub spec fn has_form(address: Address, start: Size, end: Size, form: Form) -> Bool {
  start < end <= address.words.size and match form {
    :word_after(at) => start < at
      and address.has_role(at, :street_after)
      and (at == end - 1 or (at == end - 2 and address.has_role(end - 1, :direction)))
    :word_before => address.has_role(start, :street_before)
    :joined => address.region.joined_ending(address.words[end - 1].key) is not none
    :plain => true
  }
}

// Whether a run could be a street that has its own street word, and so needs no other.
pub fn is_whole_street(address: Address, start: Size, end: Size) -> Bool {
  require start < end <= address.words.size
  claim if result { evidence.is_whole_street(address, start, end) }

  form = form_of(address, start, end) else return false

  // In "Flat 2/1 12 Hill", 12 is the house's number and not the street's name.
  if address.follows(start - 1, :slash) and address.is_number(start) { return false }

  // "Grande Rue" has one, though its form is plain, since the region writes that word first.
  form != :plain or (start < end - 1 and address.has_role(end - 1, :street_before))
}

// Whether there's a street word at `at`, and the words from `start` up to it could be its name.
fn closes_name(address: Address, start: Size, at: Int) -> Bool {
  if at <= start or not address.has_role(at, :street_after) { return false }
  if count_numbers(address, start, at - 1) > 0 { return false }

  // A number is the name in "12 42 St" and "W 42 St", but it's the house's in "12 St Johns" and
  // "Block 3, 12 Hill St".
  if not address.is_number(at - 1) { return true }
  if start == at - 1 { return numbers.has_number_in_line(address, start, at + 1) }
  address.has_role(at - 2, :direction) and not address.labels_unit(at - 2)
}

// Counts the signs that a street really ended before the street word at `at`.
fn doubts_about_name(address: Address, start: Size, at: Size) -> Int {
  require start < at
  claim 0 <= result <= 2 * (at - start)

  var doubts = 0

  // In "Oak Ave Smallville CT", the two words after Ave are in doubt.
  for inner in start + 1..at - 1 {
    if address.has_role(inner, :street_after) and not address.has_role(inner, :name_prefix) {
      doubts += 2
    }
  }

  if at - 1 > start and address.has_role(at - 1, :street_after) {
    // In "High Road St Neots", St may begin the next name.
    if address.has_role(at, :name_prefix) and address.follows(at + 1, :space) { doubts += 1 }

    // "High St St" would be High Saint Street.
    if address.has_role(at - 1, :name_prefix) { doubts += 1 }
  }

  doubts
}

// Only the house number beside it shows that such a run is a street.
fn is_plain_street(address: Address, start: Size, end: Size) -> Bool {
  require start < end <= address.words.size

  numbers.has_number_beside(address, start, end)
    and not address.has_role(start, :number_suffix)
    and not address.words[start..end].any(
      word => words.has_digit(word.key)
        or address.region.has_role(word.key, :unit_word)
        or address.region.is_joined_unit(word.key)
    )
    and not address.is_inside_town(start)
    and not address.is_inside_town(end)
}

fn count_numbers(address: Address, start: Size, end: Size) -> Int {
  claim 0 <= result <= max(end - start, 0)
  claim (result == 0) == evidence.has_no_number(address, start, end)

  var count = 0
  for at in start..end {
    if address.is_number(at) { count += 1 }
  }

  count
}
