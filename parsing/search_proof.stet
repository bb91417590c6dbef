// What the search's loops keep true. None of this is compiled.

part of search

spec fn improves_on(after: [Division], before: [Division], limit: Int) -> Bool {
  is_shortlist(after, limit)
    and (every i in 0..before.size { reaches(after, i + 1, before[i].score) })
    and every choices: [Choice] {
      if accounts_for(before, choices, limit) { accounts_for(after, choices, limit) }
    }
}

spec fn can_precede(choices: [Choice], next: Choice) -> Bool {
  every choice in choices {
    choice.slot < next.slot and choice.candidate.end <= next.candidate.start
  }
}

// Each word has a shortlist of divisions that end there.
spec fn is_sound(
  ending_at: [List<Division>],
  slots: [List<Candidate>],
  used: Int,
  limit: Int,
) -> Bool {
  every end in 0..ending_at.size {
    is_shortlist(ending_at[end], limit) and every division in ending_at[end] {
      is_possible(division.choices, slots, used) and end_of(division.choices) == end
    }
  }
}

// Each division is accounted for at the word where it ends.
spec fn is_complete(
  ending_at: [List<Division>],
  slots: [List<Candidate>],
  used: Int,
  limit: Int,
) -> Bool {
  every choices: [Choice] {
    if is_possible(choices, slots, used) and end_of(choices) < ending_at.size {
      accounts_for(ending_at[end_of(choices)], choices, limit)
    }
  }
}

// The same, for the divisions that end with one of a slot's first `count` candidates.
spec fn has_tried(
  ending_at: [List<Division>],
  slots: [List<Candidate>],
  slot: Int,
  count: Int,
  limit: Int,
) -> Bool {
  every choices: [Choice] {
    if is_possible(choices, slots, slot + 1) and end_of(choices) < ending_at.size {
      last = choices[choices.size - 1]
      if last.slot == slot
          and (any i in 0..min(count, slots[slot].size) { slots[slot][i] == last.candidate }) {
        accounts_for(ending_at[end_of(choices)], choices, limit)
      }
    }
  }
}

// No division ends with a later candidate than those, so any that does will be new.
spec fn has_only_tried(
  ending_at: [List<Division>],
  candidates: [Candidate],
  slot: Int,
  count: Int,
) -> Bool {
  every divisions in ending_at {
    every division in divisions {
      if division.choices.last() is some(last) and last.slot == slot {
        any i in 0..min(count, candidates.size) { candidates[i] == last.candidate }
      }
    }
  }
}

// The empty division counts as ending before every word.
spec fn ends_before(choices: [Choice], slots: [List<Candidate>], used: Int, word: Int) -> Bool {
  choices.size == 0 or (is_possible(choices, slots, used) and end_of(choices) < word)
}

spec fn are_best_before(
  best: [Division],
  slots: [List<Candidate>],
  used: Int,
  word: Int,
  limit: Int,
) -> Bool {
  is_shortlist(best, limit)
    and (every division in best { ends_before(division.choices, slots, used, word) })
    and every choices: [Choice] {
      if ends_before(choices, slots, used, word) { accounts_for(best, choices, limit) }
    }
}
