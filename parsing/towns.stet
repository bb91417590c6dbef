// Decides whether a run of words could be the town, and how likely that is.

import ./address { Address }
import ./candidates
import ./evidence
import ./region { Field }
import ./streets
import ./units
import ./words

const town_points = 30
const town_before_street_word_points = 20

// Returns none if the run can't be the town.
pub fn points(address: Address, start: Size, end: Size) -> Int? {
  require start < end <= address.words.size
  claim if evidence.is_plainly(address, :town, start, end) { result is not none }
  claim if evidence.takes_street_word(address, :town, start, end) { result is none }

  if not address.region.is_town(address.words[start..end]) { return none }
  if address.is_cut_from_state(start, end) { return none }

  // After a prefix it's only the end of a longer name, as in "Mount Vernon" or "rue de Paris".
  // But the St in "High St York" may be a street word.
  continues_name = address.follows(start, :space)
    and address.has_role(start - 1, :name_prefix)
    and not address.has_role(start - 1, :street_after)

  if continues_name { return none }
  if end == start + 1 and belongs_to_street(address, start) { return none }

  // Streets are often named after towns, as in "Old London Road".
  may_name_street = address.follows(end, :space)
    and address.has_role(end, :street_after)
    and not address.is_state_after_town(end)

  if may_name_street { town_before_street_word_points } else { town_points }
}

// Whether a town of one word has to be left to a street, as the Street of "12 High Street" does.
// Fewer points wouldn't do, since it mustn't be a town in any rival either.
fn belongs_to_street(address: Address, at: Size) -> Bool {
  require at < address.words.size
  claim if address.follows(at, :comma) { not result }
  claim if evidence.is_needed_by_street(address, at) { result }

  if not address.region.is_named_like_street_word(address.words[at]) { return false }

  // The words before it end here, apart from any lone dashes. A comma among those settles it.
  var previous_end = at
  while not address.follows(previous_end, :comma)
      and address.words[previous_end - 1].key.is_empty() {
    invariant 0 <= previous_end <= at and (previous_end == at or not address.follows(at, :comma))
    invariant evidence.are_dashes(address, previous_end, at)
    decreases previous_end

    previous_end -= 1
  }

  if address.follows(previous_end, :comma) { return false }

  could_end_street = starts_before(address, :street, at + 1)
    .any(start => streets.form_of(address, start, at + 1) is not none)

  could_end_street and not could_end_complete_field(address, previous_end)
}

// Whether the words before `end` could be a unit, a postcode, or a street that has its street word.
fn could_end_complete_field(address: Address, end: Size) -> Bool {
  require end <= address.words.size
  claim if result { evidence.ends_whole_field(address, end) }

  starts_before(address, :unit, end).any(start => units.points(address, start, end) is not none)
    or starts_before(address, :postcode, end)
      .any(start => address.region.is_postcode(address.words[start..end]))
    or starts_before(address, :street, end)
      .any(start => streets.is_whole_street(address, start, end))
}

// Returns the starts of the runs up to `end` that are tried for a field. It doesn't suit a town or
// a state, whose most words depend on its first.
fn starts_before(address: Address, field: Field, end: Size) -> List<Size> {
  require end <= address.words.size
  claim every start in result {
    start < end and address.region.order.has(field) and words.is_unbroken(address.words, start, end)
  }

  claim if field == :street and address.region.order.has(field) {
    every start in 0..end {
      if evidence.is_owed(address, field, start, end) { result.has(start) }
    }
  }

  var starts = List<Size>()
  if not address.region.order.has(field) { return starts }
  for start in reverse 0..end {
    first = address.words[start]
    if end - start > candidates.most_words(address.region, field, first) { break }
    if not first.key.is_empty() { starts.push(start) }
    if first.gap_before == :comma { break }
  }

  starts
}
