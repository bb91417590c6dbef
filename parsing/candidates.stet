// Finds the runs of words that could be each field, and scores them. A run is only a candidate if
// something in it or beside it is evidence for the field.

import ./address { Address }
import ./evidence
import ./numbers
import ./overruling
import ./region { Field, Region }
import ./search { Backing, Bond, Candidate }
import ./states
import ./streets
import ./towns
import ./units
import ./words { Word }

// Each word earns these, so that a reading that leaves fewer words over is a better one.
pub const word_points = 2

const postcode_points = 30

// Returns the candidates for each field of the region, in its order.
pub fn by_slot(address: Address) -> List<List<Candidate>> {
  claim are_sound(result, address)

  address.region.order.map(field => find(address, field))
}

// Returns a field's candidates, sorted by their starts.
pub fn find(address: Address, field: Field) -> List<Candidate> {
  claim search.are_sorted(result) and search.runs_differ(result)
  claim every candidate in result {
    evidence.supports(address, field, candidate) and evidence.is_scored(address, field, candidate)
  }

  claim evidence.misses_none(address, field, result, address.words.size)
  claim every run in result {
    not evidence.takes_street_word(address, field, run.start, run.end)
  }

  var found = List<Candidate>()
  for start, first in address.words {
    // A field never begins or ends with a lone dash or full stop, and never crosses a comma.
    if first.key.is_empty() { continue }
    for size in 1..min(most_words(address.region, field, first), address.words.size - start) + 1 {
      invariant words.is_unbroken(address.words, start, start + size - 1)
      invariant every candidate in found {
        candidate.start < start or (candidate.start == start and candidate.end < start + size)
      }

      // Nothing that's owed has been missed, at an earlier start or at this one.
      invariant evidence.misses_none(address, field, found, start)
      invariant every passed in start + 1..start + size {
        if evidence.is_owed(address, field, start, passed) {
          evidence.has_run(found, start, passed)
        }
      }

      end = start + size
      last = address.words[end - 1]
      if size > 1 and last.gap_before == :comma { break }
      if not last.key.is_empty() and points_as(address, field, start, end) is some(points) {
        bond = bond_as(address, field, start, end)
        backing = backing_as(address, field, start, end)
        run = Candidate { start, end, points: points + word_points * size, bond, backing }
        prove evidence.supports(address, field, run)  // This keeps the proof quick.
        found.push(run)
      }
    }
  }

  found
}

// Returns the most words that `find` tries for a field, from a given first word.
pub fn most_words(region: Region, field: Field, first: Word) -> Size {
  match field {
    :unit => units.most_words
    :number => numbers.most_words
    :street => region.longest_street
    :town => region.longest_town_from(first)
    :postcode => region.longest_postcode
    :state => region.longest_state_from(first)
  }
}

// Returns none if the run can't be the field.
fn points_as(address: Address, field: Field, start: Size, end: Size) -> Int? {
  require start < end <= address.words.size
  claim if result is not none { evidence.looks_like(address, field, start, end) }
  claim if evidence.is_plainly(address, field, start, end) { result is not none }
  claim if evidence.takes_street_word(address, field, start, end) { result is none }
  claim if result is some(points) { -4 * (end - start) <= points <= 36 }
  claim if result is some(points) { evidence.earns(address, field, start, end, points) }

  match field {
    :unit => units.points(address, start, end)
    :number => numbers.points(address, start, end)
    :street => streets.points(address, start, end)
    :town => towns.points(address, start, end)
    :postcode => if address.region.is_postcode(address.words[start..end]) {
      postcode_points
    } else {
      none
    }
    :state => states.points(address, start, end)
  }
}

// The house number is the search's anchor, and only a street depends on it. A town or a postcode is
// a landmark for a state.
fn bond_as(address: Address, field: Field, start: Size, end: Size) -> Bond {
  require start < end <= address.words.size

  match field {
    :number => :anchor
    :street => streets.bond(address, start, end)
    :unit => :free
    :town | :postcode => if address.names_state() { :landmark } else { :free }
    :state => if address.stands_alone(start, end) { :free } else { :needs_landmark }
  }
}

// A name such as New York is the state only in a reading that has another town.
fn backing_as(address: Address, field: Field, start: Size, end: Size) -> Backing {
  require start < end <= address.words.size

  region = address.region
  match field {
    :town if address.names_state() => :backer
    :state if region.order.has(:town) and region.is_town(address.words[start..end]) => :needs_backer
    else => :neutral
  }
}

// The claims above are written in these terms.

// This holds of the candidates as they're found, and each of the rules in rules.stet keeps it true.
// They claim that, and don't require it, since the prover can't show that it returns. As a `proved
// require`, it would leave nearly every claim resting on that assumption.
pub spec fn are_sound(slots: [List<Candidate>], address: Address) -> Bool {
  overruling.are_searchable(slots, address) and every slot, field in address.region.order {
    evidence.misses_only_cuts(address, field, slots[slot]) and every run in slots[slot] {
      evidence.supports(address, field, run)
        and not evidence.takes_street_word(address, field, run.start, run.end)
        and (evidence.is_scored(address, field, run)
          or evidence.is_scored_short(address, field, run)
          or (evidence.may_overrule(address) and run.points == -30))
    }
  }
}
