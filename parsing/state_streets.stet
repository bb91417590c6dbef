// Keeps states from spoiling a street or a unit. The rules are about the reading that would be best
// if there were no states, so this looks at that one, and overrules the candidates that would break
// them.

import ./address { Address }
import ./candidates
import ./evidence
import ./fields { chosen_as, field_of, found_for }
import ./overruling { are_rescored, are_searchable, overlap, overruled_unless }
import ./pairs { Pair }
import ./region { Role }
import ./rival_streets
import ./search { Candidate, Choice, Division }
import ./sides { fits }
import ./streets

// Returns the same candidates, of which some may be overruled.
pub fn protect_street_and_unit(
  address: Address,
  slots: [List<Candidate>],
) -> List<List<Candidate>> {
  proved require are_searchable(slots, address)
  proved require address.names_state(), are_supported(address, slots)
  claim are_rescored(result, slots)

  // Any address that the rules aren't about is left alone.
  claim result == slots or evidence.may_overrule(address)

  stateless = without_states(address, slots)
  before = overruling.leaders(address, stateless)
  prove every leader in before { has_support(address, leader) }
  units = before.filter_map(leader => chosen_as(:unit, address, leader.choices))
  open = spare_units(address, slots, units)
  pair =
    first_pair(address, before) else return rival_streets.protect_numbered_street(address, open)
  Pair { number, street } = pair

  // Where readings tie, the rules mustn't settle what the tie is about.
  beside = pairs.streets_beside(address, stateless, number)
  is_certain = are_met(address, stateless, before, [[number], beside])
  has_certain_end = are_met(address, stateless, before, [[street]])
  needs = if has_certain_end and ends_with_state(address, street.candidate) {
    needs_of_exception(address, slots, pair) else [[number], [street]]
  } else {
    [[number], versions_of(address, slots, pair)]
  }

  meet_needs(address, open, needs, is_certain)
}

// Returns the candidates that there would be if the region had no states.
fn without_states(address: Address, found: [List<Candidate>]) -> List<List<Candidate>> {
  proved require are_searchable(found, address), are_supported(address, found)
  claim are_searchable(result, address) and are_supported(address, result)

  // `parse` claims these too, but without them here its proof is too long for `stet add`.
  claim never panics
  claim terminates

  plain = address.without_states()
  var slots = List<List<Candidate>>()
  for slot, field in address.region.order {
    slots.push(match field {
      :unit | :number | :street => copy found[slot]
      :town | :postcode => candidates.find(plain, field)
      :state => []
    })
  }

  rival_streets.protect_numbered_street(address, slots)
}

// Overrules the states that would take a word from a unit.
fn spare_units(
  address: Address,
  slots: [List<Candidate>],
  units: [Choice],
) -> List<List<Candidate>> {
  proved require evidence.supports_all(address, :state, slots)
  proved require every unit in units { evidence.could_be(address, :unit, unit.candidate) }
  claim are_rescored(result, slots)
  claim result == slots or evidence.has_state_in_unit(address)

  overruled_unless(
    slots,
    choice => not (field_of(address, choice) == :state
      and units.any(unit => overlap(unit, choice))),
  )
}

// The best reading has to have one of these choices, which are all for one field.
type Need = List<Choice>

// Overrules no more than it takes, so that an ordinary address keeps its rivals and their scores.
fn meet_needs(
  address: Address,
  slots: [List<Candidate>],
  needs: [Need],
  is_certain: Bool,
) -> List<List<Candidate>> {
  proved require are_searchable(slots, address), are_supported(address, slots)
  claim are_rescored(result, slots)

  room = needs.filter_map(need => need.min_by(each => each.candidate.end - each.candidate.start))
  open = with_states_only_if(address, slots, state => not is_certain or fits(address, state, room))
  protected = rival_streets.protect_numbered_street(address, open)
  if is_kept(address, protected, needs, is_certain) { return protected }

  cleared = overruled_unless(open, choice => {
    need = needs.first_where(each => each.any(wanted => wanted.slot == choice.slot))
    if need is some(wanted) { wanted.has(choice) } else { fits(address, choice, room) }
  })

  if is_kept(address, cleared, needs, is_certain) { return cleared }

  // A state with a very long name can pay for the overruled town that it's next to.
  with_states_only_if(address, cleared, _ => false)
}

fn with_states_only_if(
  address: Address,
  slots: [List<Candidate>],
  stands: pure fn(Choice) -> Bool,
) -> List<List<Candidate>> {
  claim are_rescored(result, slots)

  overruled_unless(slots, choice => field_of(address, choice) != :state or stands(choice))
}

// Whether a street ends with a state that's also a street word or a direction, as CT and NE are. A
// street word ends its street even if a direction follows.
fn ends_with_state(address: Address, street: Candidate) -> Bool {
  require street.end <= address.words.size

  last = street.end - 1
  is_state_and_street_word(address, last)
    or (streets.form_of(address, street.start, street.end) is some(:word_after(at))
      and is_state_and_street_word(address, at))
}

fn is_state_and_street_word(address: Address, at: Size) -> Bool {
  address.is_state(at)
    and [Role.street_after, :street_before, :direction].any(role => address.has_role(at, role))
}

// Such a word is the state if its own postcode comes next, and the words before it hold a street
// with its own street word, or a street and a town. Returns none if it stays in the street.
fn needs_of_exception(address: Address, slots: [List<Candidate>], pair: Pair) -> List<Need>? {
  proved require are_searchable(slots, address)
  require pair.street.candidate.end <= address.words.size

  Pair { number, street } = pair
  end = street.candidate.end
  last = end - 1
  if not is_state_and_street_word(address, last) { return none }
  state = try found_for(:state, address, slots)
    .choices_where(run => run.start == last and run.end == end)
    .first()
  postcodes = found_for(:postcode, address, slots)
    .choices_where(run => run.start == end)
    .filter(
      postcode => is_postcode_of(address, state.candidate, postcode.candidate)
        and fits(address, postcode, [number, state])
    )

  shorter =
    pairs.streets_beside(address, slots, number).filter(each => fits(address, each, [state]))
  towns = found_for(:town, address, slots).choices_where(run => run.end <= last)
  has_town = shorter.any(
    each => towns.any(town => each.slot < town.slot < state.slot and fits(address, town, [each]))
  )
  is_whole =
    shorter.any(each => streets.is_whole_street(address, each.candidate.start, each.candidate.end))

  is_state = has_town or (is_whole and state.candidate.backing != :needs_backer)
  if postcodes.is_empty() or not is_state { return none }
  [[number], shorter, [state], postcodes]
}

fn is_postcode_of(address: Address, state: Candidate, postcode: Candidate) -> Bool {
  require state.end <= address.words.size, postcode.end <= address.words.size

  typed = address.words
  address.region.check_postcode(typed[state.start..state.end], typed[postcode.start..postcode.end])
    == :agrees
}

// Returns what a street may become, by giving up words or by taking in those that a town has lost.
fn versions_of(address: Address, slots: [List<Candidate>], pair: Pair) -> Need {
  proved require are_searchable(slots, address)

  pairs.streets_beside(address, slots, pair.number)
    .filter(each => each == pair.street or not splits_state(address, each))
}

// A street with no street word splits no known town, and it doesn't split "West Virginia" either.
fn splits_state(address: Address, street: Choice) -> Bool {
  require street.candidate.end <= address.words.size

  run = street.candidate
  (address.is_inside_state(run.start) or address.is_inside_state(run.end))
    and streets.form_of(address, run.start, run.end) == :plain
}

// Whether the best readings keep the street. If it was one of several that tied, any of them will
// do.
fn is_kept(address: Address, slots: [List<Candidate>], needs: [Need], is_certain: Bool) -> Bool {
  proved require are_searchable(slots, address)

  best = overruling.leaders(address, slots)
  if is_certain { return are_met(address, slots, best, needs) }
  best.any(leader => pairs.pair_in(address, leader.choices) is not none)
}

// Whether every division with the best score meets the needs. `best` is the slots' leaders.
fn are_met(address: Address, slots: [List<Candidate>], best: [Division], needs: [Need]) -> Bool {
  proved require are_searchable(slots, address)

  needs.all(need => overruling.is_needed(address, slots, best, choice => need.has(choice)))
}

fn first_pair(address: Address, best: [Division]) -> Pair? {
  proved require every leader in best { has_support(address, leader) }
  claim if result is not none { evidence.has_numbered_street(address) }
  claim if result is some(pair) { evidence.could_be(address, :street, pair.street.candidate) }

  for leader in best {
    if pairs.pair_in(address, leader.choices) is some(pair) { return pair }
  }

  none
}

// The claims above are written in these terms.

// A town's or a postcode's bond depends on whether there are states, so this leaves those out.
pub spec fn are_supported(address: Address, slots: [List<Candidate>]) -> Bool {
  evidence.supports_all(address, :unit, slots)
    and evidence.supports_all(address, :number, slots)
    and evidence.supports_all(address, :street, slots)
    and evidence.supports_all(address, :state, slots)
}

spec fn has_support(address: Address, division: Division) -> Bool {
  every choice in division.choices {
    address.region.order.get(choice.slot) is some(field)
      and (field is :town | :postcode or evidence.could_be(address, field, choice.candidate))
  }
}
