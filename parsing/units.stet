// Decides whether a run of words could be a unit, and how likely that is.

import ./address { Address }
import ./evidence
import ./search { Candidate }
import ./words

// The longest form is "Apt # 2/1", and a floor may come before it.
const most_labeled_words = 4
pub const most_words = 2 + most_labeled_words

pub const unit_word_points = 20
const slash_points = 6

// Returns none if the run can't be a unit.
pub fn points(address: Address, start: Size, end: Size) -> Int? {
  require start < end <= address.words.size
  claim if result is not none { evidence.is_unit(address, start, end) }
  claim if evidence.is_plainly(address, :unit, start, end) { result is not none }
  claim if result is some(earned) { evidence.earns(address, :unit, start, end, earned) }

  if is_labeled_or_floor(address, start, end) { return unit_word_points }
  if end == start + 1 and is_slashed_to_number(address, start) { slash_points } else { none }
}

// Every unit has one, unless only a slash marks it.
pub fn has_unit_word(address: Address, unit: Candidate) -> Bool {
  claim result == evidence.has_unit_word(address, unit)

  unit.end > unit.start + 1
    or (address.words.get(unit.start) is some(word) and address.region.is_joined_unit(word.key))
}

// Whether a run is like "Flat 2", "2nd Floor" or "2nd Floor Flat 2".
fn is_labeled_or_floor(address: Address, start: Size, end: Size) -> Bool {
  require start < end <= address.words.size

  if is_labeled(address, start, end) { return true }
  if end == start + 1 or not address.is_ordinal(start) { return false }

  // In "2nd Floor#3", the floor's word runs into the rest.
  if address.words[start + 1].key.find('#') is some(at)
      and at > 0
      and is_labeled(address, start + 1, end) {
    return true
  }

  address.has_role(start + 1, :unit_word)
    and (end == start + 2 or is_labeled(address, start + 2, end))
}

// Whether a run is like "Flat 2", "Apt # B", "Apt4" or "Flat 2/1".
fn is_labeled(address: Address, start: Size, end: Size) -> Bool {
  require start < end <= address.words.size
  claim if result { evidence.is_labeled_unit(address, start, end) }

  if end - start > most_labeled_words { return false }

  var label = start
  while label < end and address.has_role(label, :unit_word) {
    invariant start <= label and every at in start..label { address.has_role(at, :unit_word) }

    label += 1
  }

  ends_with_label = end == label + 1 or (end == label + 2 and address.follows(label + 1, :slash))
  if not ends_with_label { return false }

  key = address.words[label].key
  address.region.is_joined_unit(key) or (label > start and words.is_label(key))
}

// In "4/12", the field order says which side is the unit. Where a region writes the two fields
// apart, a slash can't be what divides them.
fn is_slashed_to_number(address: Address, at: Size) -> Bool {
  require at < address.words.size

  unit_slot = address.region.order.find(:unit) else return false
  number_slot = address.region.order.find(:number) else return false
  words.is_label(address.words[at].key) and match number_slot - unit_slot {
    1 => address.follows(at + 1, :slash) and address.may_be_house_number(at + 1)
    -1 => address.follows(at, :slash) and address.may_be_house_number(at - 1)
    else => false
  }
}
