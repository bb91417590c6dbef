// Keeps a street with its house number. Where the best reading's street has no number of its own,
// and a number and a street stand together beyond a comma, that pair takes its place.
//
// No fixed points could say that, since the pair has to beat a street however long its name is, and
// yet never beat a unit, a town or a postcode. So this looks at the reading that the points would
// choose, and overrules the candidates that stand in the pair's way.

import ./address { Address }
import ./evidence
import ./overruling { are_rescored, are_searchable, overlap, overruled_unless }
import ./search { Candidate, Choice }
import ./sides { fits }
import ./words

// Returns the same candidates, of which some may be overruled.
pub fn favor(address: Address, take slots: List<List<Candidate>>) -> List<List<Candidate>> {
  proved require are_searchable(slots, address)
  proved require evidence.supports_all(address, :number, slots),
    evidence.supports_all(address, :street, slots)
  claim are_rescored(result, old slots)

  // Any address that the rule isn't about is left alone.
  claim result == old slots or evidence.has_rival_streets(address)

  number_slot = address.region.order.find(:number) else return slots
  street_slot = address.region.order.find(:street) else return slots
  numbers = slots.get(number_slot) else return slots
  streets = slots.get(street_slot) else return slots

  // Most addresses have streets between just one pair of commas, and need no search here.
  first = streets.first() else return slots
  last = streets.last() else return slots
  if numbers.is_empty() or not has_comma(address, first.start, last.start) { return slots }
  prove evidence.has_rival_streets(address)

  rivalry = Rivalry { address, number_slot, numbers, street_slot, streets }
  leaders = overruling.leaders(address, slots)
  for leader in leaders {
    (pair, others) = rivalry.displaced_in(leader.choices, slots) else continue

    settled =
      others.filter(choice => overruling.is_needed(address, slots, leaders, each => each == choice))

    owned = rivalry.own_number_edges(others)
    return overruled_unless(slots, choice => if choice.slot == number_slot {
      fits(address, choice, others)
    } else if choice.slot == street_slot {
      fits(address, choice, others) and owned.has(rivalry.street_edge(choice.candidate))
    } else if address.region.order.get(choice.slot) == :state {
      // The displaced street may have hidden one, as in "12 Broadway, Old Saybrook Point CT 06475".
      fits(address, choice, settled) and fits(address, choice, pair)
    } else if settled.size == others.size {
      others.has(choice)
    } else {
      // The leader ties with a reading that has other fields, and that choice has to stay open.
      fits(address, choice, settled) and fits(address, choice, pair)
    })
  }

  slots
}

// The candidates for the two fields that the rule is about.
type Rivalry {
  address: read Address,
  number_slot: Size,
  numbers: [Candidate],
  street_slot: Size,
  streets: [Candidate],
}

fn Rivalry.is_pair_slot(self, slot: Size) -> Bool { slot == @number_slot or slot == @street_slot }

// A number and a street touch if they have the same edge.
fn Rivalry.number_edge(self, number: Candidate) -> Size {
  if @number_slot < @street_slot { number.end } else { number.start }
}

fn Rivalry.street_edge(self, street: Candidate) -> Size {
  if @number_slot < @street_slot { street.start } else { street.end }
}

// Returns the edges at which a street has a house number of its own, in a reading with `others`.
// Across a comma, the 12 of "12, Mill Lane" is the street's, but the 3 of "Block 3, Rose Court"
// isn't.
fn Rivalry.own_number_edges(self, others: [Choice]) -> Set<Size> {
  var edges = Set<Size>()
  for number in @numbers {
    edge = @number_edge(number)
    (far_edge, neighbor) = if @number_slot < @street_slot {
      (number.start, number.start - 1)
    } else {
      (number.end, number.end)
    }

    is_taken = @address.follows(edge, :comma)
      and not @address.follows(far_edge, :comma)
      and @address.words.get(neighbor) is some(word)
      and not words.is_label(word.key)

    if not is_taken and fits(@address, Choice { slot: @number_slot, candidate: number }, others) {
      edges.add(edge)
    }
  }

  edges
}

// If a reading's street has no number of its own, returns the pair that it displaces, and the other
// fields that go with that pair.
fn Rivalry.displaced_in(
  self,
  choices: [Choice],
  slots: [List<Candidate>],
) -> (List<Choice>, List<Choice>)? {
  street = (try choices.first_where(choice => choice.slot == @street_slot)).candidate
  others = choices.filter(choice => not @is_pair_slot(choice.slot))
  if @own_number_edges(others).has(@street_edge(street)) { return none }
  if @pair_displaced_by(street, others) is some(pair) { return (pair, others) }

  // A unit on its other side may have taken the pair's number, as in "Rose Court, Flat 4/12
  // Kingsway". The reading still has its unit if that's Flat 4.
  unit = try sides.moved_unit(@address, choices)
  rest = others.filter(choice => choice != unit)
  for candidate in try slots.get(unit.slot) {
    version = Choice { ..unit, candidate }
    if not (overlap(version, unit) and fits(@address, version, rest)) { continue }
    changed = others.map(choice => if choice == unit { version } else { choice })
    if @pair_displaced_by(street, changed) is some(pair) { return (pair, changed) }
  }

  none
}

// Returns a number and a street that stand together beyond a comma from `chosen`, and that leave
// room for the reading's other fields.
fn Rivalry.pair_displaced_by(self, chosen: Candidate, others: [Choice]) -> List<Choice>? {
  var number_at = Map<Size, Choice>()
  for candidate in @numbers {
    number = Choice { slot: @number_slot, candidate }
    edge = @number_edge(candidate)
    if not @address.follows(edge, :comma) and fits(@address, number, others) {
      number_at[edge] = number
    }
  }

  // These are the words between the commas on either side of the chosen street.
  before = @address.words.first_items(chosen.start + 1)
  start = before.find_last_where(word => word.gap_before == :comma) else 0
  var end = chosen.end
  while end < @address.words.size and not @address.follows(end, :comma) {
    decreases @address.words.size - end

    end += 1
  }

  for candidate in @streets {
    street = Choice { slot: @street_slot, candidate }
    if start <= candidate.start < end or @is_one_letter(candidate) { continue }
    number = number_at.get(@street_edge(candidate)) else continue
    if fits(@address, street, others) { return [number, street] }
  }

  none
}

// The B of "12 B, Mill Lane" is no name.
fn Rivalry.is_one_letter(self, street: Candidate) -> Bool {
  street.end - street.start == 1
    and @address.words.get(street.start) is some(word)
    and words.is_one_letter(word.key)
}

// Whether a comma is anywhere between two words.
fn has_comma(address: Address, first: Size, last: Size) -> Bool {
  claim if result {
    any at in first + 1..last + 1 { address.follows(at, :comma) }
  }

  for at in first..last {
    if address.follows(at + 1, :comma) { return true }
  }

  false
}
