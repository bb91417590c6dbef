// The rules for a house number: which runs of words could be one, whether a street has one beside
// it, and whether a street would swallow its own.

import ./address { Address, names_in }
import ./evidence
import ./region { Region }
import ./words { Word }

// The longest form is "12 1/2".
pub const most_words = 3

const number_points = 10

// A suffix could also be the first word of the street, so it earns more than a plain word does.
const suffixed_number_points = 12

// "12 1/2" has to earn more than unit 1 at number 2 would.
const half_number_points = 20

// A house number is written as in "12", "12 bis", "12/14", "12 1/2" or "12 ½". Returns none if the
// run can't be one.
pub fn points(address: Address, start: Size, end: Size) -> Int? {
  require start < end <= address.words.size
  claim if result is not none { evidence.is_house_number(address, start, end) }

  if not address.may_be_house_number(start) { return none }
  match address.words[start + 1..end] {
    [] => number_points
    [_] if address.has_role(start + 1, :number_suffix) => suffixed_number_points
    [second] if second.gap_before == :slash and address.is_number(start + 1) => number_points
    else => if end_of_half(address, start + 1) == end { half_number_points } else { none }
  }
}

// Returns the end of the "½" or the "1/2" that starts at a word, if one does.
fn end_of_half(address: Address, at: Size) -> Int? {
  key = (try address.words.get(at)).key
  if key == words.half_key { return at + 1 }
  is_slashed =
    key == "1" and address.follows(at + 1, :slash) and address.words.get(at + 1)?.key == "2"
  if is_slashed { at + 2 } else { none }
}

// Whether a number is only the end of one, as in "4/12", "12 ½" and "12 1/2".
pub fn continues_number(address: Address, at: Size) -> Bool {
  word = address.words.get(at) else return false
  match word.gap_before {
    :slash => address.is_number(at)
    :space => end_of_half(address, at) is not none
      and address.is_number(at)
      and address.may_be_house_number(at - 1)
    :comma => false
  }
}

// Whether a house number is right beside a run, on the side where the region writes it.
pub fn has_number_beside(address: Address, start: Size, end: Size) -> Bool {
  if address.region.writes_before(:street, :number) { return address.may_be_house_number(end) }
  before = if address.has_role(start - 1, :number_suffix) { start - 2 } else { start - 1 }
  address.region.writes_before(:number, :street) and address.may_be_house_number(before)
}

// The same, with no comma between the number and the run.
pub fn has_number_in_line(address: Address, start: Size, end: Size) -> Bool {
  has_comma = if address.region.writes_before(:street, :number) {
    address.follows(end, :comma)
  } else {
    address.follows(start, :comma)
      or (address.has_role(start - 1, :number_suffix) and address.follows(start - 1, :comma))
  }

  not has_comma and has_number_beside(address, start, end)
}

// The rest is for a region that writes the number after the street. There a street could swallow
// its own number, and leave a later one to be taken for the house's.

// Whether a run does that, and so can't be a street. It does if it holds the 5 of "Berliner Straße
// 5", or if it ends like "Calle Mayor 5" and no other number follows on its line.
pub fn swallows_number(address: Address, start: Size, end: Size) -> Bool {
  require start < end <= address.words.size
  claim result == not evidence.leaves_house_number(address, start, end)

  if not address.region.writes_before(:street, :number) { return false }
  for at in start..end {
    invariant every passed in start..at { not follows_whole_street(address, passed) }

    if follows_whole_street(address, at) { return true }
  }

  may_swallow_number(address, start, end)
    and (continues_number(address, end) or not has_number_in_line(address, start, end))
}

// Whether a run ends in what could be its own house number, as "Calle Mayor 5" does. "Straße 70"
// would have no name without it, but the Via of "Gran Via 5" has one.
pub fn may_swallow_number(address: Address, start: Size, end: Size) -> Bool {
  require start < end <= address.words.size
  claim result == evidence.may_swallow_number(address, start, end)

  if not address.region.writes_before(:street, :number) { return false }
  last = end - 1
  has_suffix = address.has_role(last, :number_suffix)
  number = if start < last and (has_suffix or continues_number(address, last)) {
    last - 1
  } else {
    last
  }

  address.may_be_house_number(number)
    and start < number
    and not (number == start + 1 and address.follows(start, :comma))
}

// Whether a number comes straight after a name and the street word that ends it, as in "Berliner
// Straße 5".
pub fn follows_whole_street(address: Address, at: Size) -> Bool {
  region = address.region
  if not (address.may_be_house_number(at) and region.writes_before(:street, :number)) {
    return false
  }

  if address.follows(at, :comma) { return false }
  last = address.words.get(at - 1) else return false
  if region.joined_ending(last.key) is not none { return true }
  if not address.has_role(at - 1, :street_after) or address.follows(at - 1, :comma) { return false }
  has_dash = address.words.get(at - 2)?.key == "" and not address.follows(at - 2, :comma)
  may_end_name(address, if has_dash { at - 3 } else { at - 2 })
}

// A unit is no name. A number is one in "17. Straße", but not in "Haus 2 Straße".
fn may_end_name(address: Address, at: Int) -> Bool {
  word = address.words.get(at) else return false
  words.starts_with_letter_or_digit(word.key)
    and (not address.is_number(at) or word.gap_before == :comma)
    and not address.labels_unit(at)
    and not address.has_role(at, :unit_word)
    and not address.region.is_joined_unit(word.key)
}

// Such a number is that street's house number, unless it could begin a postcode or a unit.
pub fn is_surely_house_number(address: Address, at: Size) -> Bool {
  if not follows_whole_street(address, at) { return false }
  region = address.region
  is_floor = address.is_ordinal(at)
    and address.follows(at + 1, :space)
    and address.has_role(at + 1, :unit_word)
  is_unit_between = region.writes_before(:street, :unit) and region.writes_before(:unit, :number)
  is_slashed_unit = is_unit_between and address.follows(at + 1, :slash)
  not (is_floor or is_slashed_unit or address.postcode_starts.has(at))
}

// Returns the positions at which a postcode could begin, if it could be taken for such a number.
pub fn postcode_starts_in(region: Region, typed: [Word]) -> Set<Size> {
  if not (region.writes_before(:street, :number) and region.order.has(:postcode)) { return Set() }
  postcodes = names_in(
    typed,
    1,
    word => if words.starts_with_digit(word.key) { region.longest_postcode } else { 0 },
    run => region.is_postcode(run),
  )

  Set.of(postcodes.map(((start, _)) => start))
}
