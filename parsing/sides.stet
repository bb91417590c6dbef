// Lets a unit stand on either side of the house number and the street. The search knows just one
// order, so it's run again with the unit moved, and the best of both runs are kept.
//
// A choice has its slot in the region's own order wherever it stands. So a unit is one candidate,
// with the same points, in either place.

import ./address { Address }
import ./evidence
import ./region { Move }
import ./search { Candidate, Choice, Division }
import ./units

// Returns the `limit` best divisions that have at least one field, best first. `slots` has each
// field's candidates, in the region's order.
pub fn best_divisions(address: Address, slots: [List<Candidate>], limit: Size) -> List<Division> {
  require limit > 0
  proved require slots.size == address.region.order.size
  proved require every found in slots {
    search.are_sorted(found) and every run in found { run.end <= address.words.size }
  }

  claim search.is_shortlist(result, limit)
  claim every division in result { is_possible(division.choices, slots, address) }
  claim every choices: [Choice] {
    if is_possible(choices, slots, address) { search.accounts_for(result, choices, limit) }
  }

  usual = search.best_divisions(slots, address.words.size, limit)
  move = address.region.unit_move else return usual
  movable = slots[move.from].filter(run => units.has_unit_word(address, run))
  if movable.is_empty() { return usual }

  back = move.reversed()
  rearranged = List.filled_by(slots.size, at => if at == move.to {
    copy movable
  } else {
    copy slots[back.place_of(at)]
  })

  found = search.best_divisions(rearranged, address.words.size, limit)
  moved = found.map(each => each.renumbered(at => back.place_of(at)))
  proof moves_back(moved, found, slots, rearranged, move, address, limit)
  search.merged(usual, moved, limit)
}

// Returns a division's unit, if that's on its other side.
pub fn moved_unit(address: Address, choices: [Choice]) -> Choice? {
  move = try address.region.unit_move
  if choices.map(choice => choice.slot).is_sorted() { return none }
  choices.first_where(choice => choice.slot == move.from)
}

// Whether one reading could have this choice as well as the others, with its unit on either side.
pub fn fits(address: Address, choice: Choice, others: [Choice]) -> Bool {
  if fits_in_order(choice, others, slot => slot) { return true }
  move = address.region.unit_move else return false
  may_move(address, move, choice)
    and others.all(other => may_move(address, move, other))
    and fits_in_order(choice, others, slot => move.place_of(slot))
}

// A unit that only a slash marks can't change sides.
fn may_move(address: Address, move: Move, choice: Choice) -> Bool {
  choice.slot != move.from or units.has_unit_word(address, choice.candidate)
}

fn fits_in_order(choice: Choice, others: [Choice], place_of: pure fn(Size) -> Size) -> Bool {
  place = place_of(choice.slot)
  others.all(
    other => other == choice
      or (place_of(other.slot) < place and other.candidate.end <= choice.candidate.start)
      or (place < place_of(other.slot) and choice.candidate.end <= other.candidate.start)
  )
}

// The claims above are written in these terms.

// Whether some choices are a division, in the region's order or with the unit on its other side.
pub spec fn is_possible(choices: [Choice], slots: [List<Candidate>], address: Address) -> Bool {
  search.is_chosen_among(choices, slots) and is_in_either_order(choices, address)
}

pub spec fn is_in_either_order(choices: [Choice], address: Address) -> Bool {
  search.is_in_order(choices)
    or (address.region.unit_move is some(move) and is_in_moved_order(choices, move, address))
}

pub spec fn is_in_moved_order(choices: [Choice], move: Move, address: Address) -> Bool {
  every j in 0..choices.size {
    (choices[j].slot != move.from or evidence.has_unit_word(address, choices[j].candidate))
      and every i in 0..j {
        move.place_of(choices[i].slot) < move.place_of(choices[j].slot)
      }
  }
}

// These say why the second search finds just the divisions that have the unit moved.

spec fn is_possible_moved(
  choices: [Choice],
  slots: [List<Candidate>],
  move: Move,
  address: Address,
) -> Bool {
  search.is_chosen_among(choices, slots) and is_in_moved_order(choices, move, address)
}

// Each field's candidates are in its new place, except for the units that only a slash marks.
spec fn is_rearranged(
  rearranged: [List<Candidate>],
  slots: [List<Candidate>],
  move: Move,
  address: Address,
) -> Bool {
  rearranged.size == slots.size
    and max(move.from, move.to) < slots.size
    and every slot in 0..slots.size {
      every run: Candidate {
        rearranged[move.place_of(slot)].has(run)
          == (slots[slot].has(run) and (slot != move.from or evidence.has_unit_word(address, run)))
      }
    }
}

// They're the same choices, with their slots numbered as they are after the move.
spec fn is_placed(placed: [Choice], choices: [Choice], move: Move) -> Bool {
  search.have_same_candidates(placed, choices)
    and every i in 0..choices.size { placed[i].slot == move.place_of(choices[i].slot) }
}

proof fn placing_keeps_all(
  placed: [Choice],
  choices: [Choice],
  slots: [List<Candidate>],
  rearranged: [List<Candidate>],
  move: Move,
  address: Address,
) {
  require is_rearranged(rearranged, slots, move, address), is_placed(placed, choices, move)
  claim search.score_of(placed) == search.score_of(choices)
  claim if search.is_division(placed, rearranged, slots.size) {
    is_possible_moved(choices, slots, move, address)
  }

  claim if is_possible_moved(choices, slots, move, address) {
    search.is_division(placed, rearranged, slots.size)
  }

  search.runs_settle_all(placed, choices)
}

proof fn moves_back(
  moved: [Division],
  found: [Division],
  slots: [List<Candidate>],
  rearranged: [List<Candidate>],
  move: Move,
  address: Address,
  limit: Size,
) {
  require is_rearranged(rearranged, slots, move, address), search.is_shortlist(found, limit)
  require moved.size == found.size and every i in 0..found.size {
    moved[i].score == found[i].score
      and is_placed(found[i].choices, moved[i].choices, move)
      and search.is_division(found[i].choices, rearranged, slots.size)
  }

  require every placed: [Choice] {
    if search.is_division(placed, rearranged, slots.size) {
      search.accounts_for(found, placed, limit)
    }
  }

  claim search.is_shortlist(moved, limit)
  claim every i in 0..moved.size { is_possible_moved(moved[i].choices, slots, move, address) } by {
    placing_keeps_all(found[i].choices, moved[i].choices, slots, rearranged, move, address)
  }

  claim every choices: [Choice] {
    if is_possible_moved(choices, slots, move, address) {
      search.accounts_for(moved, choices, limit)
    }
  } by {
    placed = choices.map(choice => Choice { ..choice, slot: move.place_of(choice.slot) })
    placing_keeps_all(placed, choices, slots, rearranged, move, address)
    prove every i in 0..found.size {
      if found[i].choices == placed { moved[i].choices == choices }
    }
  }
}
