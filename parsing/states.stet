// Keeps states from spoiling a street or a unit. The rules are about the reading that would be best
// if there were no states, so this looks at that one, and overrules the candidates that would break
// them.

import ./address { Address }
import ./overruling { are_rescored, are_searchable, fits, overruled_unless }
import ./pairs
import ./region { Field }
import ./search { Candidate, Choice, Division }
import ./streets

// Returns the same candidates, of which some may be overruled. `stateless` has those that there
// would be without states.
pub fn settle(
  address: Address,
  slots: [List<Candidate>],
  stateless: [List<Candidate>],
) -> List<List<Candidate>> {
  proved require are_searchable(slots, address.words.size)
  proved require are_searchable(stateless, address.words.size)
  claim are_rescored(result, slots)

  before = overruling.leaders(stateless, address.words.size)
  units = before.filter_map(leader => chosen_as(:unit, address, leader))
  open = overruled_unless(
    slots,
    choice => not is_field(:state, address, choice) or not units.any(unit => overlap(unit, choice)),
  )

  favored = pairs.favor(address, open)
  (number, street) =
    before.filter_map(leader => pair_in(address, leader)).first() else return favored

  needs = needs_of(address, slots, number, street)
  is_certain = is_had(address, stateless, before, [[number], beside(stateless, number, street)])
  if is_kept(address, favored, needs, is_certain) { return favored }

  room = needs.filter_map(need => need.min_by(each => each.candidate.end - each.candidate.start))
  cleared = overruled_unless(open, choice => {
    need = needs.first_where(each => each.any(wanted => wanted.slot == choice.slot))
    if need is some(wanted) { wanted.has(choice) } else { fits(choice, room) }
  })

  if is_kept(address, cleared, needs, is_certain) { return cleared }

  // A state with a very long name can pay for the overruled town that it's next to.
  overruled_unless(cleared, choice => not is_field(:state, address, choice))
}

// The best reading has to have one of these choices, which are all for one field.
type Need = List<Choice>

// The house number stays, and its street may give up words.
fn needs_of(
  address: Address,
  slots: [List<Candidate>],
  number: Choice,
  street: Choice,
) -> List<Need> {
  [
    [number],
    beside(slots, number, street).filter(each => each == street or not splits_state(address, each)),
  ]
}

// Returns the streets that touch the house number, as `street` does.
fn beside(slots: [List<Candidate>], number: Choice, street: Choice) -> List<Choice> {
  candidates_in(slots, street.slot, run => if number.slot < street.slot {
    run.start == number.candidate.end
  } else {
    run.end == number.candidate.start
  })
}

// A street with no street word splits no known town, and it doesn't split "West Virginia" either.
fn splits_state(address: Address, street: Choice) -> Bool {
  run = street.candidate
  (address.is_inside_state(run.start) or address.is_inside_state(run.end))
    and run.end <= address.words.size
    and streets.form_of(address, run.start, run.end) == :plain
}

// Whether the best readings keep the street. If it was one of several that tied, any of them will
// do.
fn is_kept(address: Address, slots: [List<Candidate>], needs: [Need], is_certain: Bool) -> Bool {
  proved require are_searchable(slots, address.words.size)

  best = overruling.leaders(slots, address.words.size)
  if is_certain { return is_had(address, slots, best, needs) }
  best.any(leader => pair_in(address, leader) is not none)
}

// Whether every division with the best score meets the needs. `best` is the slots' leaders.
fn is_had(address: Address, slots: [List<Candidate>], best: [Division], needs: [Need]) -> Bool {
  proved require are_searchable(slots, address.words.size)

  needs.all(
    need => overruling.is_needed(slots, address.words.size, best, choice => need.has(choice))
  )
}

// Returns a division's house number and street, if they're beside each other.
fn pair_in(address: Address, division: Division) -> (Choice, Choice)? {
  number = try chosen_as(:number, address, division)
  street = try chosen_as(:street, address, division)
  do_touch =
    number.candidate.end == street.candidate.start or street.candidate.end == number.candidate.start
  if do_touch { (number, street) } else { none }
}

fn chosen_as(field: Field, address: Address, division: Division) -> Choice? {
  division.choices.first_where(choice => is_field(field, address, choice))
}

fn candidates_in(
  slots: [List<Candidate>],
  slot: Size,
  is_wanted: pure fn(Candidate) -> Bool,
) -> List<Choice> {
  found = slots.get(slot) else return []
  found.filter(run => is_wanted(run)).map(candidate => Choice { slot, candidate })
}

fn is_field(field: Field, address: Address, choice: Choice) -> Bool {
  address.region.order.get(choice.slot) == field
}

fn overlap(one: Choice, other: Choice) -> Bool {
  one.candidate.start < other.candidate.end and other.candidate.start < one.candidate.end
}
