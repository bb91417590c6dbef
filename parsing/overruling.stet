// What a rule needs if fixed points can't express it: the readings that the points would choose,
// and a way to overrule the candidates that stand in its way.

import ./address { Address }
import ./search { Candidate, Choice, Division }
import ./sides

// This is all that an overruled candidate earns. Touching its neighbors can't make up for it.
const overruled_points = -30

// Returns the best division, and a second one if they tie.
pub fn leaders(address: Address, slots: [List<Candidate>]) -> List<Division> {
  proved require are_searchable(slots, address)
  claim every leader in result { search.is_chosen_among(leader.choices, slots) }

  var best = sides.best_divisions(address, slots, 2)
  if best.size == 2 and best[1].score < best[0].score { best.truncate(1) }
  best
}

pub fn overlap(one: Choice, other: Choice) -> Bool {
  one.candidate.start < other.candidate.end and other.candidate.start < one.candidate.end
}

pub fn contains(outer: Candidate, inner: Candidate) -> Bool {
  outer.start <= inner.start and inner.end <= outer.end
}

// Whether every division that has the best score has a wanted choice. `best` is the slots' leaders.
pub fn is_needed(
  address: Address,
  slots: [List<Candidate>],
  best: [Division],
  is_wanted: pure fn(Choice) -> Bool,
) -> Bool {
  proved require are_searchable(slots, address)

  if not best.all(leader => leader.choices.any(choice => is_wanted(choice))) { return false }
  if best.size < 2 { return true }

  // Any number of others may tie with these two.
  without = overruled_unless(slots, choice => not is_wanted(choice))
  sides.best_divisions(address, without, 1).all(other => other.score < best[0].score)
}

pub fn overruled_unless(
  slots: [List<Candidate>],
  stands: pure fn(Choice) -> Bool,
) -> List<List<Candidate>> {
  claim are_rescored(result, slots)
  claim result == slots or any slot in 0..slots.size {
    any candidate in slots[slot] { not stands(Choice { slot, candidate }) }
  }

  var rescored = List<List<Candidate>>()
  for slot, found in slots {
    rescored.push(found.map(candidate => if stands(Choice { slot, candidate }) {
      candidate
    } else {
      Candidate { ..candidate, points: overruled_points }
    }))
  }

  rescored
}

// Nothing but its points marks an overruled candidate. A very long street could earn as few by
// itself, but no other field could.
pub fn is_overruled(candidate: Candidate) -> Bool { candidate.points == overruled_points }

// The claims above are written in these terms.

// Each field's candidates are as the search needs them, and are in the text.
pub spec fn are_searchable(slots: [List<Candidate>], address: Address) -> Bool {
  slots.size == address.region.order.size and every found in slots {
    search.are_sorted(found)
      and search.runs_differ(found)
      and every run in found { run.end <= address.words.size }
  }
}

// No candidate is added, lost or moved, whatever it earns.
pub spec fn differ_only_in_points(after: [List<Candidate>], before: [List<Candidate>]) -> Bool {
  after.size == before.size and every slot in 0..before.size {
    after[slot].size == before[slot].size and every i in 0..before[slot].size {
      now = after[slot][i]
      was = before[slot][i]
      now.start == was.start
        and now.end == was.end
        and now.bond == was.bond
        and now.backing == was.backing
    }
  }
}

// The same, and each earns what it did or else README.md's -30.
pub spec fn are_rescored(after: [List<Candidate>], before: [List<Candidate>]) -> Bool {
  differ_only_in_points(after, before) and every slot in 0..before.size {
    every i, was in before[slot] {
      after[slot][i].points == was.points or after[slot][i].points == -30
    }
  }
}
