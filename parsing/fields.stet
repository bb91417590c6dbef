// The search knows a field only by its slot, which is its position in the region's order. These let
// a rule ask for one by its name.

import ./address { Address }
import ./region { Field }
import ./search { Candidate, Choice }

pub fn field_of(address: Address, choice: Choice) -> Field? {
  address.region.order.get(choice.slot)
}

// Returns none if no choice is for the field.
pub fn chosen_as(field: Field, address: Address, choices: [Choice]) -> Choice? {
  choices.first_where(choice => field_of(address, choice) == field)
}

// One field's candidates, sorted by their starts.
pub data Found { slot: Size, candidates: [Candidate] }

// A field that the region doesn't have has no candidates, so its slot is never used.
pub fn found_for(field: Field, address: Address, slots: [List<Candidate>]) -> Found {
  slot = address.region.order.find(field) else slots.size
  Found { slot, candidates: if slot < slots.size { slots[slot] } else { [] } }
}

pub fn Found.choices_where(self, is_wanted: pure fn(Candidate) -> Bool) -> List<Choice> {
  @candidates.filter(run => is_wanted(run)).map(candidate => Choice { slot: @slot, candidate })
}
