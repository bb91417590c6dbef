// Decides whether a run of words could be the state.

import ./address { Address }

// With as many as a town, a state would pay for breaking up the street of "12 W Madison Oak Ave,
// Washington".
const state_points = 20

// Returns none if the run can't be the state.
pub fn points(address: Address, start: Size, end: Size) -> Int? {
  require start < end <= address.words.size

  if address.region.state_named(address.words[start..end]) is none { return none }
  if address.is_cut_from_town(start, end) { return none }

  // The Fl of "2nd Fl" is the unit's, even where that unit is out of order.
  is_floor = address.region.order.has(:unit)
    and end == start + 1
    and address.follows(start, :space)
    and address.has_role(start, :unit_word)
    and address.is_ordinal(start - 1)

  if is_floor { none } else { state_points }
}
