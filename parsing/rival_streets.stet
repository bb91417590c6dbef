// Applies the three rules for an address that has possible streets on both sides of a comma:
// - A street's name makes no town (named_streets.stet).
// - A street keeps its house number (strays.stet).
// - A note that's left over for that street's sake costs no field (notes.stet).

import ./address { Address }
import ./evidence
import ./fields { found_for }
import ./named_streets
import ./overruling { are_rescored, are_searchable }
import ./search { Candidate }
import ./strays

// Returns the same candidates, of which some may be overruled.
pub fn protect_numbered_street(
  address: Address,
  take slots: List<List<Candidate>>,
) -> List<List<Candidate>> {
  proved require are_searchable(slots, address)
  proved require evidence.supports_all(address, :number, slots),
    evidence.supports_all(address, :street, slots)
  claim are_rescored(result, old slots)

  // `parse` claims these too, but without them here its proof is too long for `stet add`.
  claim never panics
  claim terminates

  // Any address that the rules aren't about is left alone.
  claim result == old slots or evidence.has_rival_streets(address)

  // Most addresses have streets between just one pair of commas, and need no search here.
  if not has_rival_streets(address, slots) { return slots }

  // A stray street may stay for the sake of its town, so a false town has to go first.
  var leaders = overruling.leaders(address, slots)
  if leaders.any(leader => named_streets.is_broken_up(address, slots, leader.choices)) {
    slots = named_streets.overrule_towns(address, slots)
    leaders = overruling.leaders(address, slots)
  }

  strays.restore_pair(address, slots, leaders)
}

// Whether there's a possible house number, and a comma between two possible streets.
fn has_rival_streets(address: Address, slots: [List<Candidate>]) -> Bool {
  proved require evidence.supports_all(address, :number, slots),
    evidence.supports_all(address, :street, slots)
  claim if result { evidence.has_rival_streets(address) }

  streets = found_for(:street, address, slots).candidates
  first = streets.first() else return false
  last = streets.last() else return false
  not found_for(:number, address, slots).candidates.is_empty()
    and has_comma_between(address, first.start, last.start)
}

fn has_comma_between(address: Address, first: Size, last: Size) -> Bool {
  claim if result {
    any at in first + 1..last + 1 { address.follows(at, :comma) }
  }

  for at in first..last {
    if address.follows(at + 1, :comma) { return true }
  }

  false
}
