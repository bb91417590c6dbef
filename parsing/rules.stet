// Takes the candidates from being found to being searched. Some rules can't be put in fixed points,
// so they leave out, rescore or overrule candidates here.

import ./address { Address }
import ./candidates { are_sound }
import ./evidence
import ./labels
import ./overruling { are_searchable }
import ./rival_streets
import ./search { Candidate }
import ./state_streets

// Returns the candidates for each field of the region, in its order, as the rules leave them.
pub fn candidates_for(address: Address) -> List<List<Candidate>> {
  claim result.size == address.region.order.size
  claim every found in result { search.are_sorted(found) and search.runs_differ(found) }
  claim every slot, field in address.region.order {
    every candidate in result[slot] {
      evidence.supports(address, field, candidate)
        and (evidence.is_scored(address, field, candidate)
          or evidence.is_scored_short(address, field, candidate)
          or (evidence.may_overrule(address) and candidate.points == -30))
    }
  }

  claim every slot, field in address.region.order {
    evidence.misses_only_cuts(address, field, result[slot])
  }

  claim every slot, field in address.region.order {
    every run in result[slot] {
      not evidence.takes_street_word(address, field, run.start, run.end)
    }
  }

  found = candidates.by_slot(address)
  halves = labels.staying_whole(address, found)
  weighed = labels.as_single_words(address, found, halves)
  labels.with_second_halves(address, overrule(address, weighed), halves)
}

// Overrules the candidates that the rules for streets and states call for. Those for states apply
// the others as they go.
fn overrule(address: Address, take slots: List<List<Candidate>>) -> List<List<Candidate>> {
  proved require are_searchable(slots, address), state_streets.are_supported(address, slots)
  claim overruling.are_rescored(result, old slots)
  claim result == old slots or evidence.may_overrule(address)
  claim if are_sound(old slots, address) { are_sound(result, address) }

  if address.names_state() {
    state_streets.protect_street_and_unit(address, slots)
  } else {
    rival_streets.protect_numbered_street(address, slots)
  }
}
