// Finds the runs of words that could be each field, and scores them. A run is only a candidate if
// something in it or beside it is evidence for the field.

import ./address { Address }
import ./evidence
import ./labels
import ./numbers
import ./overruling
import ./region { Field, Region }
import ./rival_streets
import ./search { Backing, Bond, Candidate, Choice }
import ./state_streets
import ./states
import ./streets
import ./towns
import ./units
import ./words { Word }

// Each word earns these, so that a reading that leaves fewer words over is a better one.
const word_points = 2

const postcode_points = 30

// Returns the candidates for each field of the region, in its order.
pub fn by_slot(address: Address) -> List<List<Candidate>> {
  claim result.size == address.region.order.size
  claim every found in result { search.are_sorted(found) and runs_differ(found) }
  claim every slot, field in address.region.order {
    every candidate in result[slot] {
      evidence.supports(address, field, candidate)
        and (evidence.is_scored(address, field, candidate)
          or evidence.is_scored_short(address, field, candidate)
          or (evidence.may_overrule(address) and candidate.points == -30))
    }
  }

  claim every slot, field in address.region.order {
    evidence.misses_only_cuts(address, field, result[slot])
  }

  claim every slot, field in address.region.order {
    every run in result[slot] {
      not evidence.takes_street_word(address, field, run.start, run.end)
    }
  }

  found = address.region.order.map(field => find(address, field))
  prove overruling.are_searchable(found, address) and are_found(address, found)
  halves = labels.staying_whole(address, found)
  if halves.is_empty() {
    spec before = found
    plain = overrule(address, found)
    proof keeps_evidence(plain, before, address)
    return plain
  }

  uncut = labels.without_cuts(address, found, halves)
  prove are_found(address, uncut)
  prove every slot, field in address.region.order {
    evidence.misses_only_cuts(address, field, uncut[slot])
  }

  settled_with_labels(address, uncut, halves)
}

// A whole label is weighed as one word, so that "Flat 2/1" is read just as "Flat 2" is. Its second
// half only earns its points if every best reading has the flat without them.
fn settled_with_labels(
  address: Address,
  found: [List<Candidate>],
  halves: Set<Size>,
) -> List<List<Candidate>> {
  proved require overruling.are_searchable(found, address),
    state_streets.are_supported(address, found)
  proved require every at: Size {
    if halves.has(at) { evidence.may_stay_whole(address, at) }
  }

  claim are_adjusted(result, found, address)

  lessened = less_a_word(address, found, halves)
  short = overrule(address, lessened)
  prove overruling.differ_only_in_points(short, found)
  best = overruling.leaders(address, short)
  has_flat = overruling.is_needed(
    address,
    short,
    best,
    choice => labels.is_whole_flat(address, choice, halves),
  )
  if has_flat { overruling.overruled_like(found, short) } else { short }
}

// Overrules the candidates that the rules for streets and states call for.
fn overrule(address: Address, take found: List<List<Candidate>>) -> List<List<Candidate>> {
  proved require overruling.are_searchable(found, address),
    state_streets.are_supported(address, found)
  claim overruling.are_rescored(result, old found)
  claim result == old found or evidence.may_overrule(address)

  if not address.names_state() { return rival_streets.protect_numbered_street(address, found) }
  state_streets.protect_street_and_unit(address, found, without_states(address, found))
}

// Scores each flat whose label stays whole as if that were one word.
fn less_a_word(
  address: Address,
  slots: [List<Candidate>],
  halves: Set<Size>,
) -> List<List<Candidate>> {
  claim overruling.differ_only_in_points(result, slots)
  claim every slot in 0..slots.size {
    every i, candidate in slots[slot] {
      is_whole = labels.is_whole_flat(address, Choice { slot, candidate }, halves)
      result[slot][i].points
        == if is_whole { 20 + 2 * (candidate.end - candidate.start - 1) } else { candidate.points }
    }
  }

  var rescored = List<List<Candidate>>()
  for slot, found in slots {
    rescored.push(
      found.map(candidate => if labels.is_whole_flat(address, Choice { slot, candidate }, halves) {
        Candidate {
          ..candidate,
          points: units.unit_word_points + word_points * (candidate.end - candidate.start - 1),
        }
      } else {
        candidate
      })
    )
  }

  rescored
}

// Returns the candidates that there would be if the region had no states.
fn without_states(address: Address, found: [List<Candidate>]) -> List<List<Candidate>> {
  proved require overruling.are_searchable(found, address),
    state_streets.are_supported(address, found)
  claim overruling.are_searchable(result, address) and state_streets.are_supported(address, result)

  plain = address.without_states()
  var slots = List<List<Candidate>>()
  for slot, field in address.region.order {
    slots.push(match field {
      :unit | :number | :street => copy found[slot]
      :town | :postcode => find(plain, field)
      :state => []
    })
  }

  rival_streets.protect_numbered_street(address, slots)
}

// Returns a field's candidates, sorted by their starts.
fn find(address: Address, field: Field) -> List<Candidate> {
  claim search.are_sorted(result) and runs_differ(result)
  claim every candidate in result {
    evidence.supports(address, field, candidate) and evidence.is_scored(address, field, candidate)
  }

  claim evidence.misses_none(address, field, result, address.words.size)
  claim every run in result {
    not evidence.takes_street_word(address, field, run.start, run.end)
  }

  var found = List<Candidate>()
  for start, first in address.words {
    // A field never begins or ends with a lone dash or full stop, and never crosses a comma.
    if first.key.is_empty() { continue }
    for size in 1..min(most_words(address.region, field, first), address.words.size - start) + 1 {
      invariant words.is_unbroken(address.words, start, start + size - 1)
      invariant every candidate in found {
        candidate.start < start or (candidate.start == start and candidate.end < start + size)
      }

      // Nothing that's owed has been missed, at an earlier start or at this one.
      invariant evidence.misses_none(address, field, found, start)
      invariant every passed in start + 1..start + size {
        if evidence.is_owed(address, field, start, passed) {
          evidence.has_run(found, start, passed)
        }
      }

      end = start + size
      last = address.words[end - 1]
      if size > 1 and last.gap_before == :comma { break }
      if not last.key.is_empty() and points_as(address, field, start, end) is some(points) {
        bond = bond_as(address, field, start, end)
        backing = backing_as(address, field, start, end)
        run = Candidate { start, end, points: points + word_points * size, bond, backing }
        prove evidence.supports(address, field, run)  // This keeps the proof quick.
        found.push(run)
      }
    }
  }

  found
}

// No words are a candidate for one field with two different scores.
pub spec fn runs_differ(found: [Candidate]) -> Bool {
  every one in found {
    every other in found {
      if one.start == other.start and one.end == other.end { one == other }
    }
  }
}

// Returns the most words that `find` tries for a field, from a given first word.
pub fn most_words(region: Region, field: Field, first: Word) -> Size {
  match field {
    :unit => units.most_words
    :number => numbers.most_words
    :street => region.longest_street
    :town => region.longest_town_from(first)
    :postcode => region.longest_postcode
    :state => region.longest_state_from(first)
  }
}

// Returns none if the run can't be the field.
fn points_as(address: Address, field: Field, start: Size, end: Size) -> Int? {
  require start < end <= address.words.size
  claim if result is not none { evidence.looks_like(address, field, start, end) }
  claim if evidence.is_plainly(address, field, start, end) { result is not none }
  claim if evidence.takes_street_word(address, field, start, end) { result is none }
  claim if result is some(points) { -4 * (end - start) <= points <= 36 }
  claim if result is some(points) { evidence.earns(address, field, start, end, points) }

  match field {
    :unit => units.points(address, start, end)
    :number => numbers.points(address, start, end)
    :street => streets.points(address, start, end)
    :town => towns.points(address, start, end)
    :postcode => if address.region.is_postcode(address.words[start..end]) {
      postcode_points
    } else {
      none
    }
    :state => states.points(address, start, end)
  }
}

// The house number is the search's anchor, and only a street depends on it. A town or a postcode is
// a landmark for a state.
fn bond_as(address: Address, field: Field, start: Size, end: Size) -> Bond {
  require start < end <= address.words.size

  match field {
    :number => :anchor
    :street => streets.bond(address, start, end)
    :unit => :free
    :town | :postcode => if address.names_state() { :landmark } else { :free }
    :state => if address.stands_alone(start, end) { :free } else { :needs_landmark }
  }
}

// A name such as New York is the state only in a reading that has another town.
fn backing_as(address: Address, field: Field, start: Size, end: Size) -> Backing {
  require start < end <= address.words.size

  region = address.region
  match field {
    :town if address.names_state() => :backer
    :state if region.order.has(:town) and region.is_town(address.words[start..end]) => :needs_backer
    else => :neutral
  }
}

// The claims above are written in these terms.

// Each candidate is as `find` gave it.
spec fn are_found(address: Address, slots: [List<Candidate>]) -> Bool {
  slots.size == address.region.order.size and every slot, field in address.region.order {
    every run in slots[slot] {
      evidence.supports(address, field, run)
        and evidence.is_scored(address, field, run)
        and not evidence.takes_street_word(address, field, run.start, run.end)
    }
  }
}

// Each candidate earns what it did, unless it's overruled or is a flat whose label stays whole.
spec fn are_adjusted(
  after: [List<Candidate>],
  before: [List<Candidate>],
  address: Address,
) -> Bool {
  overruling.differ_only_in_points(after, before) and every slot in 0..before.size {
    every i, was in before[slot] {
      points = after[slot][i].points
      is_whole =
        address.region.order.get(slot) == :unit and evidence.may_stay_whole(address, was.end - 1)
      points == was.points
        or (is_whole and points == 20 + 2 * (was.end - was.start - 1))
        or (points == -30 and evidence.may_overrule(address))
    }
  }
}

proof fn keeps_evidence(after: [List<Candidate>], before: [List<Candidate>], address: Address) {
  require are_adjusted(after, before, address)
  require overruling.are_searchable(before, address), are_found(address, before)
  require every slot, field in address.region.order {
    evidence.misses_only_cuts(address, field, before[slot])
  }

  claim every found in after { search.are_sorted(found) and runs_differ(found) }
  claim every slot, field in address.region.order {
    every run in after[slot] {
      evidence.supports(address, field, run)
        and not evidence.takes_street_word(address, field, run.start, run.end)
        and (evidence.is_scored(address, field, run)
          or evidence.is_scored_short(address, field, run)
          or (evidence.may_overrule(address) and run.points == -30))
    }
  }

  claim every slot, field in address.region.order {
    evidence.misses_only_cuts(address, field, after[slot])
  }
}
