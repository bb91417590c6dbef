// Keeps a street with its house number. Where the best reading's street has no number of its own,
// and a number and a street stand together beyond a comma, that pair takes its place.
//
// No fixed points could say that, since the pair has to beat a street however long its name is, and
// yet never beat a unit, a town or a postcode. So this looks at the reading that the points would
// choose, and overrules the candidates that stand in the pair's way. A field that only the stray
// street kept out of that reading is left standing. A town that's only part of the pair's name
// doesn't count, and is overruled first.

import ./address { Address }
import ./evidence
import ./fields { chosen_as, field_of }
import ./overruling { are_rescored, are_searchable, overlap, overruled_unless }
import ./search { Candidate, Choice, Division }
import ./sides { fits }
import ./streets
import ./words

// Returns the same candidates, of which some may be overruled.
pub fn protect_numbered_street(
  address: Address,
  take slots: List<List<Candidate>>,
) -> List<List<Candidate>> {
  proved require are_searchable(slots, address)
  proved require evidence.supports_all(address, :number, slots),
    evidence.supports_all(address, :street, slots)
  claim are_rescored(result, old slots)

  // Any address that the rule isn't about is left alone.
  claim result == old slots or evidence.has_rival_streets(address)

  rivalry = rivalry_in(address, slots) else return slots

  // Most addresses have streets between just one pair of commas, and need no search here.
  first = rivalry.streets.first() else return slots
  last = rivalry.streets.last() else return slots
  if rivalry.numbers.is_empty() or not has_comma_between(address, first.start, last.start) {
    return slots
  }

  prove evidence.has_rival_streets(address)

  leaders = overruling.leaders(address, slots)
  if not leaders.any(leader => rivalry.breaks_up_street(leader.choices, slots)) {
    return rivalry.restore_pair(slots, leaders)
  }

  // The next best reading could take its town from another numbered street, so none may give one.
  names = words_of_numbered_streets(address, slots)
  mended = overruled_unless(
    slots,
    choice => not (field_of(address, choice) == :town
      and names.has(choice.candidate.start)
      and names.has(choice.candidate.end - 1)),
  )

  rivalry.restore_pair(mended, overruling.leaders(address, mended))
}

// Overrules what keeps a pair out of the best reading. `leaders` is the slots' leaders.
fn Rivalry.restore_pair(
  self,
  take slots: List<List<Candidate>>,
  leaders: [Division],
) -> List<List<Candidate>> {
  proved require are_searchable(slots, @address)
  claim are_rescored(result, old slots)

  for leader in leaders {
    displaced = @displaced_in(leader.choices, slots) else continue
    others = displaced.others
    settled = others.filter(
      choice => overruling.is_needed(@address, slots, leaders, each => each == choice)
    )

    owned = @own_number_edges(others)
    return overruled_unless(slots, choice => if choice.slot == @number_slot {
      fits(@address, choice, others)
    } else if choice.slot == @street_slot {
      fits(@address, choice, others) and owned.has(@street_edge(choice.candidate))
    } else {
      others.has(choice) or displaced.may_gain(@address, choice, settled, leader.choices)
    })
  }

  slots
}

// A house number, and a street that touches it.
pub data Pair { number: Choice, street: Choice }

fn Pair.start(self) -> Size { min(@number.candidate.start, @street.candidate.start) }

pub fn Pair.end(self) -> Size { max(@number.candidate.end, @street.candidate.end) }

// Returns each street with each house number that may be its own.
pub fn numbered_streets(address: Address, slots: [List<Candidate>]) -> List<Pair> {
  claim if evidence.supports_all(address, :number, slots) {
    every pair in result { evidence.could_be(address, :number, pair.number.candidate) }
  }

  rivalry = rivalry_in(address, slots) else return []
  rivalry.pairs().filter(pair => rivalry.may_be_own(pair.number.candidate))
}

// What a street with no number of its own displaces.
data Displacement {
  // The first word after the comma before that stray street.
  line_start: Size,
  // Of the pairs, just the two that leave the most room before and after them.
  pairs: List<Pair>,
  // The reading's other fields, which go with any of the pairs.
  others: List<Choice>,
}

// Whether the pair may have a field that the reading with the stray street didn't, as it may have
// the unit of "12 Broadway, Apt 4, Old Mill Business Park". `settled` has those of the other fields
// that no tie is about.
fn Displacement.may_gain(
  self,
  address: Address,
  choice: Choice,
  settled: [Choice],
  reading: [Choice],
) -> Bool {
  if not @pairs.any(pair => fits(address, choice, [pair.number, pair.street])) { return false }
  is_tied = settled.size < @others.size
  if not is_tied and @is_name_of_stray(address, choice) { return false }

  // It may be a field's longer version, or end its line where that field is only in a note.
  run = choice.candidate
  rest = settled.filter(
    each => not (each.slot == choice.slot and contains(run, each.candidate))
      and not (ends_line(address, run) and is_beside_leftover(address, each, reading))
  )

  fits(address, choice, rest)
}

// The London of "The Old London Road" doesn't become the town when that street is left over. On a
// line of its own, the Hartford of "Hartford CT" may.
fn Displacement.is_name_of_stray(self, address: Address, choice: Choice) -> Bool {
  run = choice.candidate
  field_of(address, choice) == :town
    and address.follows(run.end, :space)
    and address.has_role(run.end, :street_after)
    and (run.start == @line_start or not address.follows(run.start, :comma))
}

fn contains(outer: Candidate, inner: Candidate) -> Bool {
  outer.start <= inner.start and inner.end <= outer.end
}

// Whether a word next to a field is left over, with no comma between them.
fn is_beside_leftover(address: Address, choice: Choice, reading: [Choice]) -> Bool {
  run = choice.candidate
  not (address.follows(run.start, :comma) or reading.any(each => each.candidate.end == run.start))
    or not (ends_line(address, run) or reading.any(each => each.candidate.start == run.end))
}

fn ends_line(address: Address, run: Candidate) -> Bool {
  run.end == address.words.size or address.follows(run.end, :comma)
}

// The candidates for the two fields that the rule is about.
type Rivalry {
  address: read Address,
  number_slot: Size,
  numbers: [Candidate],
  street_slot: Size,
  streets: [Candidate],
}

// Returns none unless the region has both fields.
fn rivalry_in(address: Address, slots: [List<Candidate>]) -> Rivalry? {
  number_slot = try address.region.order.find(:number)
  street_slot = try address.region.order.find(:street)
  Rivalry {
    address,
    number_slot,
    numbers: try slots.get(number_slot),
    street_slot,
    streets: try slots.get(street_slot),
  }
}

fn Rivalry.is_pair_slot(self, slot: Size) -> Bool { slot == @number_slot or slot == @street_slot }

// A number and a street touch if they have the same edge.
fn Rivalry.number_edge(self, number: Candidate) -> Size {
  if @number_slot < @street_slot { number.end } else { number.start }
}

fn Rivalry.street_edge(self, street: Candidate) -> Size {
  if @number_slot < @street_slot { street.start } else { street.end }
}

// Returns the edges at which a street has a house number of its own, in a reading with `others`.
fn Rivalry.own_number_edges(self, others: [Choice]) -> Set<Size> {
  var edges = Set<Size>()
  for candidate in @numbers {
    if @may_be_own(candidate) and fits(@address, Choice { slot: @number_slot, candidate }, others) {
      edges.add(@number_edge(candidate))
    }
  }

  edges
}

// Across a comma, the 12 of "12, Mill Lane" is the street's, but the 3 of "Block 3, Rose Court"
// isn't.
fn Rivalry.may_be_own(self, number: Candidate) -> Bool {
  @is_in_line(number) or not @is_led_up_to(number)
}

fn Rivalry.is_in_line(self, number: Candidate) -> Bool {
  not @address.follows(@number_edge(number), :comma)
}

// Whether a word such as Block is on the side of a number that's away from the street.
fn Rivalry.is_led_up_to(self, number: Candidate) -> Bool {
  (far_edge, neighbor) = if @number_slot < @street_slot {
    (number.start, number.start - 1)
  } else {
    (number.end, number.end)
  }

  not @address.follows(far_edge, :comma)
    and @address.words.get(neighbor) is some(word)
    and not words.is_label(word.key)
}

// Whether a reading takes its town from the name of a street that has a street word and a house
// number, only for the sake of another street beyond a comma.
fn Rivalry.breaks_up_street(self, choices: [Choice], slots: [List<Candidate>]) -> Bool {
  proved require are_searchable(slots, @address)

  town = chosen_as(:town, @address, choices)?.candidate else return false
  if not @streets.any(street => contains(street, town) and is_whole_street(@address, street)) {
    return false
  }

  rival = chosen_as(:street, @address, choices)?.candidate else return false
  (start, end) = line_of(@address, rival)
  if start <= town.start < end { return false }

  others = choices.filter(choice => not @is_pair_slot(choice.slot))
  has_own_number = @own_number_edges(others).has(@street_edge(rival))
  has_other_pair = @displaced_by(rival, others) is not none
  named = @pairs().filter(pair => {
    (number, street) = (pair.number.candidate, pair.street.candidate)
    is_free = not others.any(other => overlap(other, pair.number))

    // The better the address can do without it, the plainer the number has to be. So neither "12
    // Main St, Box 5 Hartford CT" nor "12 Broadway, Hyde Park, 5, Hartford CT" is in Hartford
    // Court.
    counts = if has_own_number {
      @is_in_line(number) and is_free and not @is_led_up_to(number)
    } else if has_other_pair {
      @is_in_line(number) and is_free
    } else {
      @is_in_line(number) or (is_free and @may_be_own(number))
    }

    counts and contains(street, town) and is_whole_street(@address, street)
  })

  // The town of "12 Kingsway York Hyde Park" is one even with no rival, so the points are asked.
  edges = Set.of(named.map(pair => @number_edge(pair.number.candidate)))
  if edges.is_empty() { return false }
  alone = overruled_unless(slots, choice => if choice.slot == @number_slot {
    edges.has(@number_edge(choice.candidate))
  } else {
    choice.slot != @street_slot or edges.has(@street_edge(choice.candidate))
  })

  overruling.leaders(@address, alone).all(
    leader => named.any(pair => leader.choices.has(pair.number) and leader.choices.has(pair.street))
  )
}

// Returns the positions of the words of each street that has a street word and its own number.
fn words_of_numbered_streets(address: Address, slots: [List<Candidate>]) -> Set<Size> {
  named =
    numbered_streets(address, slots).filter(pair => is_whole_street(address, pair.street.candidate))
  words.positions_in(named.map(pair => pair.street.candidate.run()))
}

pub fn is_whole_street(address: Address, street: Candidate) -> Bool {
  street.end <= address.words.size and streets.is_whole_street(address, street.start, street.end)
}

// Returns none if a reading's street has a number of its own, or displaces no pair.
fn Rivalry.displaced_in(self, choices: [Choice], slots: [List<Candidate>]) -> Displacement? {
  street = (try chosen_as(:street, @address, choices)).candidate
  others = choices.filter(choice => not @is_pair_slot(choice.slot))
  if @own_number_edges(others).has(@street_edge(street)) { return none }
  if @displaced_by(street, others) is some(found) { return found }

  // A unit on its other side may have taken the pair's number, as in "Rose Court, Flat 4/12
  // Kingsway". The reading still has its unit if that's Flat 4.
  unit = try sides.moved_unit(@address, choices)
  rest = others.filter(choice => choice != unit)
  for candidate in try slots.get(unit.slot) {
    version = Choice { ..unit, candidate }
    if not (overlap(version, unit) and fits(@address, version, rest)) { continue }
    changed = others.map(choice => if choice == unit { version } else { choice })
    if @displaced_by(street, changed) is some(found) { return found }
  }

  none
}

// Finds the pairs beyond a comma from `stray` that leave room for the reading's other fields.
// Returns none unless one of them stands together, with no comma between.
fn Rivalry.displaced_by(self, stray: Candidate, others: [Choice]) -> Displacement? {
  (start, end) = line_of(@address, stray)
  found = @pairs().filter(
    pair => not (start <= pair.street.candidate.start < end)
      and @may_be_own(pair.number.candidate)
      and fits(@address, pair.number, others)
      and fits(@address, pair.street, others)
  )

  if not found.any(pair => @is_in_line(pair.number.candidate)) { return none }
  pairs = [try found.min_by(pair => pair.end()), try found.max_by(pair => pair.start())]
  Displacement { line_start: start, pairs, others: copy others }
}

// Returns each street with each number that touches it, on the side where the region writes it.
fn Rivalry.pairs(self) -> List<Pair> {
  claim every pair in result { @numbers.has(pair.number.candidate) }

  var numbers_at = Map<Size, List<Choice>>()
  for candidate in @numbers {
    invariant every _, numbers in numbers_at {
      every number in numbers { @numbers.has(number.candidate) }
    }

    numbers_at.get_or_insert(@number_edge(candidate), [])
      .push(Choice { slot: @number_slot, candidate })
  }

  var found = List<Pair>()
  for candidate in @streets {
    numbers = numbers_at.get(@street_edge(candidate)) else continue
    if @is_one_letter(candidate) { continue }
    for number in numbers {
      found.push(Pair { number, street: Choice { slot: @street_slot, candidate } })
    }
  }

  found
}

// Returns the start and the end of the words between the commas on either side of a run.
fn line_of(address: Address, run: Candidate) -> (Size, Size) {
  before = address.words.first_items(run.start + 1)
  start = before.find_last_where(word => word.gap_before == :comma) else 0
  var end = run.end
  while end < address.words.size and not address.follows(end, :comma) {
    decreases address.words.size - end

    end += 1
  }

  (start, end)
}

// The B of "12 B, Mill Lane" is no name.
fn Rivalry.is_one_letter(self, street: Candidate) -> Bool {
  street.end - street.start == 1
    and @address.words.get(street.start) is some(word)
    and words.is_one_letter(word.key)
}

// Whether a comma is anywhere between two words.
fn has_comma_between(address: Address, first: Size, last: Size) -> Bool {
  claim if result {
    any at in first + 1..last + 1 { address.follows(at, :comma) }
  }

  for at in first..last {
    if address.follows(at + 1, :comma) { return true }
  }

  false
}
