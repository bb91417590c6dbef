// A pair is a house number and a street that touch, in the region's order. This finds them, for the
// rules that protect them.

import ./address { Address }
import ./evidence
import ./fields { chosen_as, found_for }
import ./overruling
import ./search { Candidate, Choice }
import ./sides { fits }
import ./streets
import ./words

pub data Pair { number: Choice, street: Choice }

pub fn Pair.start(self) -> Size { min(@number.candidate.start, @street.candidate.start) }

pub fn Pair.end(self) -> Size { max(@number.candidate.end, @street.candidate.end) }

pub fn Pair.has_whole_street(self, address: Address) -> Bool {
  require @street.candidate.end <= address.words.size

  streets.is_whole_street(address, @street.candidate.start, @street.candidate.end)
}

// A run's edge is its end that faces the other field. So a number and a street touch if they have
// the same edge.
pub fn number_edge(address: Address, number: Candidate) -> Size {
  if is_number_first(address) { number.end } else { number.start }
}

pub fn street_edge(address: Address, street: Candidate) -> Size {
  if is_number_first(address) { street.start } else { street.end }
}

fn is_number_first(address: Address) -> Bool { address.region.writes_before(:number, :street) }

fn do_touch(address: Address, number: Candidate, street: Candidate) -> Bool {
  number_edge(address, number) == street_edge(address, street)
}

// Returns a reading's house number and street, if they touch.
pub fn pair_in(address: Address, reading: [Choice]) -> Pair? {
  number = try chosen_as(:number, address, reading)
  street = try chosen_as(:street, address, reading)
  if do_touch(address, number.candidate, street.candidate) { Pair { number, street } } else { none }
}

// Returns the streets that could make a pair with one house number.
pub fn streets_beside(address: Address, slots: [List<Candidate>], number: Choice) -> List<Choice> {
  found_for(:street, address, slots)
    .choices_where(street => do_touch(address, number.candidate, street))
}

// Returns each street with each house number that may be its own.
pub fn numbered_streets(address: Address, slots: [List<Candidate>]) -> List<Pair> {
  proved require overruling.are_searchable(slots, address)
  claim every pair in result { pair.street.candidate.end <= address.words.size }
  claim if evidence.supports_all(address, :number, slots) {
    every pair in result { evidence.could_be(address, :number, pair.number.candidate) }
  }

  numbers = found_for(:number, address, slots)
  var numbers_at = Map<Size, List<Choice>>()
  for candidate in numbers.candidates {
    invariant every _, at_edge in numbers_at {
      every number in at_edge { numbers.candidates.has(number.candidate) }
    }

    if not may_be_own(address, candidate) { continue }
    numbers_at.get_or_insert(number_edge(address, candidate), [])
      .push(Choice { slot: numbers.slot, candidate })
  }

  names = found_for(:street, address, slots)
  var found = List<Pair>()
  for candidate in names.candidates {
    touching = numbers_at.get(street_edge(address, candidate)) else continue
    if is_one_letter(address, candidate) { continue }
    for number in touching {
      found.push(Pair { number, street: Choice { slot: names.slot, candidate } })
    }
  }

  found
}

// The B of "12 B, Mill Lane" is no name.
fn is_one_letter(address: Address, street: Candidate) -> Bool {
  street.end - street.start == 1
    and address.words.get(street.start) is some(word)
    and words.is_one_letter(word.key)
}

// Returns the edges at which a street has a house number of its own, in a reading with `others`.
pub fn own_number_edges(address: Address, slots: [List<Candidate>], others: [Choice]) -> Set<Size> {
  numbers = found_for(:number, address, slots)
  var edges = Set<Size>()
  for candidate in numbers.candidates {
    number = Choice { slot: numbers.slot, candidate }
    if may_be_own(address, candidate) and fits(address, number, others) {
      edges.add(number_edge(address, candidate))
    }
  }

  edges
}

// Across a comma, the 12 of "12, Mill Lane" is the street's, but the 3 of "Block 3, Rose Court"
// isn't.
fn may_be_own(address: Address, number: Candidate) -> Bool {
  is_in_line(address, number) or not is_led_up_to(address, number)
}

// Whether there's no comma between a number and the street that it touches.
pub fn is_in_line(address: Address, number: Candidate) -> Bool {
  not address.follows(number_edge(address, number), :comma)
}

// Whether a word such as Block is on the side of a number that's away from the street.
pub fn is_led_up_to(address: Address, number: Candidate) -> Bool {
  (far_edge, neighbor) = if is_number_first(address) {
    (number.start, number.start - 1)
  } else {
    (number.end, number.end)
  }

  not address.follows(far_edge, :comma)
    and address.words.get(neighbor) is some(word)
    and not words.is_label(word.key)
}
