// Keeps the label of "Flat 2/1" whole. Its second half could be the house number, as it is in "Flat
// 4/12 Mill Lane", but not where the address has another and the flat is set apart from what
// follows. A note's number counts as another, since the text can't tell them apart.
//
// Such an address has to be read just as it is with "Flat 2". So a whole label is weighed as one
// word while the other rules are applied, and only then may its second half earn its points.

import ./address { Address }
import ./candidates { are_sound, word_points }
import ./evidence
import ./fields { field_of, found_for }
import ./overruling { are_searchable }
import ./pairs { Pair }
import ./region { Field }
import ./search { Candidate, Choice }
import ./streets
import ./units
import ./words

// Returns the position of the second half of each label that stays whole.
pub fn staying_whole(address: Address, slots: [List<Candidate>]) -> Set<Size> {
  proved require are_searchable(slots, address)
  proved require evidence.supports_all(address, :unit, slots),
    evidence.supports_all(address, :number, slots)
  claim may_all_stay_whole(address, result)

  var halves = Set<Size>()
  flats =
    found_for(:unit, address, slots).candidates.filter(unit => has_slashed_label(address, unit))
  last_flat = flats.last() else return halves

  houses = houses_in(address, slots, last_flat)
  ends = Set.of(houses.map(house => house.end()))
  for flat in flats {
    half = flat.end - 1
    is_set_apart = address.has_comma_at(flat.end) or ends.has(flat.start)

    // Few houses can have one number, so this soon finds another if there is one.
    if is_set_apart and houses.any(house => house.number.candidate.start != half) {
      prove evidence.may_stay_whole(address, half)
      halves.add(half)
    }
  }

  halves
}

// The 4 of "2nd Floor 4/12" is no label.
fn has_slashed_label(address: Address, unit: Candidate) -> Bool {
  unit.end - unit.start > 1
    and address.follows(unit.end - 1, :slash)
    and not address.may_be_house_number(unit.end - 2)
}

// Returns the house numbers that stand with a street. The 78701 of "78701 USA" isn't one, and nor
// are the 3 of "3 York" and the 42 of "W 42 St".
fn houses_in(address: Address, slots: [List<Candidate>], last_flat: Candidate) -> List<Pair> {
  proved require are_searchable(slots, address)
  proved require evidence.supports_all(address, :number, slots)
  claim every house in result { evidence.could_be(address, :number, house.number.candidate) }

  towns = Set.of(found_for(:town, address, slots).candidates.map(town => town.run()))
  postcodes = found_for(:postcode, address, slots).candidates
  in_postcodes = words.positions_in(postcodes.map(postcode => postcode.run()))
  named = found_for(:street, address, slots).candidates
    .filter(street => streets.is_whole_street(address, street.start, street.end))
  in_names = words.positions_in(named.map(street => street.run()), skipping: 1)
  last_field = last_field_up_to_postcode(address, slots, last_flat)

  pairs.numbered_streets(address, slots).filter(house => {
    (number, street) = (house.number.candidate, house.street.candidate)

    // The number of "12345 Main St, Austin" only has a postcode's shape.
    is_too_early = address.follows(number.start, :comma) and house.end() <= last_field
    is_doubtful = towns.has(street.run()) or in_names.has(number.start)
    (is_too_early or not in_postcodes.has(number.start))
      and (not is_doubtful or house.has_whole_street(address))
  })
}

// Returns the start of the last possible postcode, or of a later flat or town if the region writes
// that before its postcode.
fn last_field_up_to_postcode(address: Address, slots: [List<Candidate>], flat: Candidate) -> Size {
  var last = if address.region.writes_before(:unit, :postcode) { flat.start } else { 0 }
  for field in [Field.town, :postcode] {
    if address.region.writes_before(:postcode, field) { continue }
    if found_for(field, address, slots).candidates.last() is some(run) {
      last = max(last, run.start)
    }
  }

  last
}

// Makes each whole label act as one word, which no field can cut and which earns one word's points.
pub fn as_single_words(
  address: Address,
  take slots: List<List<Candidate>>,
  halves: Set<Size>,
) -> List<List<Candidate>> {
  proved require are_searchable(slots, address), may_all_stay_whole(address, halves)
  claim if are_sound(old slots, address) { are_sound(result, address) }

  if halves.is_empty() { return slots }
  with_flats_scored(address, without_cuts(address, slots, halves), halves, counts_half: false)
}

// Gives the second halves their points, if every best reading has such a flat without them.
// Otherwise they could decide a tie that "Flat 2" would leave.
pub fn with_second_halves(
  address: Address,
  take slots: List<List<Candidate>>,
  halves: Set<Size>,
) -> List<List<Candidate>> {
  proved require are_searchable(slots, address), may_all_stay_whole(address, halves)
  claim if are_sound(old slots, address) { are_sound(result, address) }

  if halves.is_empty() { return slots }
  best = overruling.leaders(address, slots)
  has_flat =
    overruling.is_needed(address, slots, best, choice => is_whole_flat(address, choice, halves))
  if has_flat { with_flats_scored(address, slots, halves, counts_half: true) } else { slots }
}

// Leaves out each unit, number and street that begins or ends in the middle of a whole label.
fn without_cuts(
  address: Address,
  slots: [List<Candidate>],
  halves: Set<Size>,
) -> List<List<Candidate>> {
  proved require are_searchable(slots, address)
  claim are_searchable(result, address)
  claim every slot in 0..slots.size {
    every run in result[slot] { slots[slot].has(run) }
  }

  claim every slot in 0..slots.size {
    every run in slots[slot] {
      result[slot].has(run)
        or (address.region.order[slot] is :unit | :number | :street
          and (halves.has(run.start) or halves.has(run.end)))
    }
  }

  var kept = List<List<Candidate>>()
  for slot, found in slots {
    may_cut = address.region.order.get(slot) is some(:unit | :number | :street)
    kept.push(found.filter(run => not (may_cut and (halves.has(run.start) or halves.has(run.end)))))
  }

  kept
}

// Scores each flat that has a whole label, with or without its second half. One that's overruled
// stays so.
fn with_flats_scored(
  address: Address,
  slots: [List<Candidate>],
  halves: Set<Size>,
  counts_half: Bool,
) -> List<List<Candidate>> {
  proved require may_all_stay_whole(address, halves)
  claim if are_sound(slots, address) { are_sound(result, address) }
  claim overruling.differ_only_in_points(result, slots)
  claim every slot in 0..slots.size {
    every i, was in slots[slot] {
      is_scored =
        is_whole_flat(address, Choice { slot, candidate: was }, halves) and was.points != -30
      full_points = 20 + 2 * (was.end - was.start)
      result[slot][i].points
        == if not is_scored {
          was.points
        } else if counts_half {
          full_points
        } else {
          full_points - 2
        }
    }
  }

  var rescored = List<List<Candidate>>()
  for slot, found in slots {
    rescored.push(found.map(candidate => {
      is_whole = is_whole_flat(address, Choice { slot, candidate }, halves)
      if not is_whole or overruling.is_overruled(candidate) { return candidate }
      counted = candidate.end - candidate.start - if counts_half { 0 } else { 1 }
      Candidate { ..candidate, points: units.unit_word_points + word_points * counted }
    }))
  }

  rescored
}

fn is_whole_flat(address: Address, choice: Choice, halves: Set<Size>) -> Bool {
  (start, end) = choice.candidate.run()
  field_of(address, choice) == :unit and start < end - 1 and halves.has(end - 1)
}

// The claims above are written in these terms.

spec fn may_all_stay_whole(address: Address, halves: Set<Size>) -> Bool {
  every at: Size {
    if halves.has(at) { evidence.may_stay_whole(address, at) }
  }
}
