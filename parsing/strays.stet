// A street keeps its house number. A stray is a street that has no number of its own, as Hyde Park
// is in "12 Kingsway, Hyde Park". Where the best reading has a stray, and a number and a street
// stand together beyond a comma, that pair takes its place.
//
// No fixed points could say that, since the pair has to beat a street however long its name is, and
// yet never beat a unit, a town or a postcode. So this looks at the reading that the points would
// choose, and overrules the candidates that stand in the pair's way.

import ./address { Address }
import ./fields { chosen_as, field_of, found_for }
import ./notes
import ./overruling { are_rescored, are_searchable, overlap, overruled_unless }
import ./pairs { Pair }
import ./search { Candidate, Choice, Division }
import ./sides { fits }

// Overrules what keeps a pair out of the best reading. `leaders` is the slots' leaders.
pub fn restore_pair(
  address: Address,
  take slots: List<List<Candidate>>,
  leaders: [Division],
) -> List<List<Candidate>> {
  proved require are_searchable(slots, address)
  claim are_rescored(result, old slots)

  for leader in leaders {
    displaced = displaced_in(address, slots, leader.choices) else continue
    others = displaced.others
    owned = pairs.own_number_edges(address, slots, others)
    room = notes.Room(address, slots, leaders, leader.choices, displaced)

    // No number or street may cost the reading one of its other fields.
    return overruled_unless(slots, choice => match field_of(address, choice) {
      some(:number) => fits(address, choice, others)
      some(:street) =>
        fits(address, choice, others) and owned.has(pairs.street_edge(address, choice.candidate))
      else => others.has(choice) or room.admits(choice)
    })
  }

  slots
}

// What a stray keeps out of a reading.
pub data Displacement {
  // The first word after the comma before the stray.
  line_start: Size,
  pairs: List<Pair>,
  // The reading's other fields, which go with any of the pairs.
  others: List<Choice>,
}

// Returns none if a reading's street isn't a stray, or displaces no pair.
fn displaced_in(address: Address, slots: [List<Candidate>], reading: [Choice]) -> Displacement? {
  proved require are_searchable(slots, address)

  street = (try chosen_as(:street, address, reading)).candidate
  others = other_fields(address, reading)
  if not is_stray(address, slots, street, others) { return none }
  if displaced_by(address, slots, street, others) is some(found) { return found }

  // A unit on its other side may have taken the pair's number, as in "Rose Court, Flat 4/12
  // Kingsway". The reading still has its unit if that's Flat 4.
  unit = try sides.moved_unit(address, reading)
  rest = others.filter(choice => choice != unit)
  for candidate in found_for(:unit, address, slots).candidates {
    version = Choice { ..unit, candidate }
    if not (overlap(version, unit) and fits(address, version, rest)) { continue }
    changed = others.map(choice => if choice == unit { version } else { choice })
    if displaced_by(address, slots, street, changed) is some(found) { return found }
  }

  none
}

// Returns a reading's fields, apart from its house number and its street.
pub fn other_fields(address: Address, reading: [Choice]) -> List<Choice> {
  reading.filter(choice => field_of(address, choice) is not some(:number | :street))
}

pub fn is_stray(
  address: Address,
  slots: [List<Candidate>],
  street: Candidate,
  others: [Choice],
) -> Bool {
  not pairs.own_number_edges(address, slots, others).has(pairs.street_edge(address, street))
}

// Finds the pairs beyond a comma from `stray` that leave room for the reading's other fields.
// Returns none unless one of them stands together, with no comma between.
pub fn displaced_by(
  address: Address,
  slots: [List<Candidate>],
  stray: Candidate,
  others: [Choice],
) -> Displacement? {
  proved require are_searchable(slots, address)

  (start, end) = address.line_around(stray.run())
  found = pairs.numbered_streets(address, slots).filter(
    pair => not (start <= pair.street.candidate.start < end)
      and fits(address, pair.number, others)
      and fits(address, pair.street, others)
  )

  if not found.any(pair => pairs.is_in_line(address, pair.number.candidate)) { return none }
  Displacement { line_start: start, pairs: found, others: copy others }
}
