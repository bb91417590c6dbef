// Lets a unit stand on either side of the house number and the street. The search knows just one
// order, so it's run again with the unit moved, and the best of both runs are kept.
//
// A choice has its slot in the region's own order wherever it stands. So a unit is one candidate,
// with the same points, in either place.

import ./address { Address }
import ./evidence
import ./region { Move }
import ./search { Candidate, Choice, Division }
import ./units

// Returns the `limit` best divisions that have at least one field, best first. `slots` has each
// field's candidates, in the region's order.
pub fn best_divisions(address: Address, slots: [List<Candidate>], limit: Size) -> List<Division> {
  require limit > 0
  proved require slots.size == address.region.order.size
  proved require every found in slots {
    search.are_sorted(found) and every run in found { run.end <= address.words.size }
  }

  claim search.is_shortlist(result, limit)
  claim every division in result { is_possible(division.choices, slots, address) }
  claim every choices: [Choice] {
    if is_possible(choices, slots, address) { search.accounts_for(result, choices, limit) }
  }

  usual = search.best_divisions(slots, address.words.size, limit)
  move = address.region.unit_move else return usual
  movable = slots[move.from].filter(run => units.may_change_sides(address, run))
  if movable.is_empty() { return usual }

  back = move.reversed()
  rearranged = List.filled_by(slots.size, at => if at == move.to {
    copy movable
  } else {
    copy slots[back.place_of(at)]
  })

  moved = search.best_divisions(rearranged, address.words.size, limit)
  search.merged(usual, moved.map(each => each.renumbered(at => back.place_of(at))), limit)
}

// Returns a division's unit, if that's on its other side.
pub fn moved_unit(address: Address, choices: [Choice]) -> Choice? {
  move = try address.region.unit_move
  if choices.map(choice => choice.slot).is_sorted() { return none }
  choices.first_where(choice => choice.slot == move.from)
}

// Whether one reading could have this choice as well as the others, with its unit on either side.
pub fn fits(address: Address, choice: Choice, others: [Choice]) -> Bool {
  if fits_in_order(choice, others, slot => slot) { return true }
  move = address.region.unit_move else return false
  may_move(address, move, choice)
    and others.all(other => may_move(address, move, other))
    and fits_in_order(choice, others, slot => move.place_of(slot))
}

fn may_move(address: Address, move: Move, choice: Choice) -> Bool {
  choice.slot != move.from or units.may_change_sides(address, choice.candidate)
}

fn fits_in_order(choice: Choice, others: [Choice], place_of: pure fn(Size) -> Size) -> Bool {
  place = place_of(choice.slot)
  others.all(
    other => other == choice
      or (place_of(other.slot) < place and other.candidate.end <= choice.candidate.start)
      or (place < place_of(other.slot) and choice.candidate.end <= other.candidate.start)
  )
}

// The claims above are written in these terms.

// Whether some choices are a division, in the region's order or with the unit on its other side.
pub spec fn is_possible(choices: [Choice], slots: [List<Candidate>], address: Address) -> Bool {
  search.is_chosen_among(choices, slots) and is_in_either_order(choices, address)
}

pub spec fn is_in_either_order(choices: [Choice], address: Address) -> Bool {
  search.is_in_order(choices)
    or (address.region.unit_move is some(move) and is_in_moved_order(choices, move, address))
}

pub spec fn is_in_moved_order(choices: [Choice], move: Move, address: Address) -> Bool {
  every j in 0..choices.size {
    (choices[j].slot != move.from or evidence.has_unit_word(address, choices[j].candidate))
      and every i in 0..j {
        move.place_of(choices[i].slot) < move.place_of(choices[j].slot)
      }
  }
}
