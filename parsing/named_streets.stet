// A street's name makes no town. By the points, "Rose Court, 12 London Road" would be the street
// Rose Court in London, which is a town that nobody gave. So where the best reading breaks up a
// numbered street like that, the towns in such streets' names are overruled.

import ./address { Address }
import ./fields { chosen_as, field_of, found_for }
import ./overruling { are_rescored, are_searchable, contains, overlap, overruled_unless }
import ./pairs { Pair }
import ./search { Candidate, Choice }
import ./strays
import ./streets
import ./words

// Whether a reading takes its town from the name of a street that has a street word and a house
// number, only for the sake of a rival street beyond a comma.
pub fn is_broken_up(address: Address, slots: [List<Candidate>], reading: [Choice]) -> Bool {
  proved require are_searchable(slots, address)

  town = chosen_as(:town, address, reading)?.candidate else return false
  rival = chosen_as(:street, address, reading)?.candidate else return false
  named = streets_named_for(address, slots, town)
  if named.is_empty() { return false }

  (start, end) = address.line_around(rival.run())
  if start <= town.start < end { return false }

  others = strays.other_fields(address, reading)
  fallback = fallback_for(address, slots, rival, others)
  numbered = named.filter(pair => is_plain_enough(address, pair.number, others, fallback))
  not numbered.is_empty() and would_be_chosen_alone(address, slots, numbered)
}

// Returns the numbered streets that have a street word, and have the town in their names.
fn streets_named_for(address: Address, slots: [List<Candidate>], town: Candidate) -> List<Pair> {
  proved require are_searchable(slots, address)

  // Few addresses have such a street, and the others needn't look for its number.
  found = found_for(:street, address, slots).candidates
  if not found.any(street => is_named_for(address, street, town)) { return [] }
  pairs.numbered_streets(address, slots)
    .filter(pair => is_named_for(address, pair.street.candidate, town))
}

fn is_named_for(address: Address, street: Candidate, town: Candidate) -> Bool {
  require street.end <= address.words.size

  contains(street, town) and streets.is_whole_street(address, street.start, street.end)
}

// Where the address would get a house number from, if the named street weren't one.
type Fallback = rival_street | other_pair | nowhere

fn fallback_for(
  address: Address,
  slots: [List<Candidate>],
  rival: Candidate,
  others: [Choice],
) -> Fallback {
  proved require are_searchable(slots, address)

  if not strays.is_stray(address, slots, rival, others) { return :rival_street }
  if strays.displaced_by(address, slots, rival, others) is none { :nowhere } else { :other_pair }
}

// A real town can look like a numbered street, as it does in "Box 5 Hartford CT". So the better the
// address can do without that street, the plainer it has to be that the number is the street's.
fn is_plain_enough(address: Address, number: Choice, others: [Choice], fallback: Fallback) -> Bool {
  is_in_line = pairs.is_in_line(address, number.candidate)
  is_free = not others.any(other => overlap(other, number))
  match fallback {
    // "Rose Court, 12, London Road" and "Rose Court, Flat 4/12 London Road" are in London Road.
    :nowhere => is_in_line or is_free
    // "12 Broadway, Hyde Park, 5, Hartford CT" isn't in Hartford Court.
    :other_pair => is_in_line and is_free
    // Nor is "12 Main St, Box 5 Hartford CT".
    :rival_street => is_in_line and is_free and not pairs.is_led_up_to(address, number.candidate)
  }
}

// Whether the best readings would have one of these pairs, if the address had no other number or
// street. They wouldn't in "12 Kingsway York Hyde Park", so its town is a real one.
fn would_be_chosen_alone(address: Address, slots: [List<Candidate>], named: [Pair]) -> Bool {
  proved require are_searchable(slots, address)

  edges = Set.of(named.map(pair => pairs.number_edge(address, pair.number.candidate)))
  alone = overruled_unless(slots, choice => match field_of(address, choice) {
    some(:number) => edges.has(pairs.number_edge(address, choice.candidate))
    some(:street) => edges.has(pairs.street_edge(address, choice.candidate))
    else => true
  })

  overruling.leaders(address, alone).all(
    leader => named.any(pair => leader.choices.has(pair.number) and leader.choices.has(pair.street))
  )
}

// Overrules the towns in every numbered street that has a street word, since the next best reading
// could otherwise take its town from another one.
pub fn overrule_towns(address: Address, slots: [List<Candidate>]) -> List<List<Candidate>> {
  proved require are_searchable(slots, address)
  claim are_rescored(result, slots) and are_searchable(result, address)

  whole = pairs.numbered_streets(address, slots).filter(pair => pair.has_whole_street(address))

  names = words.positions_in(whole.map(pair => pair.street.candidate.run()))
  overruled_unless(
    slots,
    choice => not (field_of(address, choice) == :town
      and names.has(choice.candidate.start)
      and names.has(choice.candidate.end - 1)),
  )
}

// Nor does a street that's left over make a town, so "12 Kingsway, The Old London Road" has none.
// A town that opens a line other than the stray's is spared, since it may be like "Hartford CT".
pub fn is_in_leftover_street(address: Address, choice: Choice, stray_line_start: Size) -> Bool {
  (start, end) = choice.candidate.run()
  field_of(address, choice) == :town
    and address.follows(end, :space)
    and address.has_role(end, :street_after)
    and (start == stray_line_start or not address.follows(start, :comma))
}
