// What the search's loops keep true. None of this is compiled.

part of search

spec fn improves_on(after: [Division], before: [Division], limit: Int) -> Bool {
  is_shortlist(after, limit)
    and (every i in 0..before.size { reaches(after, i + 1, before[i].score) })
    and every choices: [Choice] {
      if accounts_for(before, choices, limit) { accounts_for(after, choices, limit) }
    }
}

spec fn can_precede(choices: [Choice], next: Choice) -> Bool {
  every choice in choices {
    choice.slot < next.slot and choice.candidate.end <= next.candidate.start
  }
}

spec fn place_of(choices: [Choice]) -> Int { bond_count * end_of(choices) + Int(bond_of(choices)) }

// Each place has a shortlist of divisions that belong there.
spec fn are_in_place(ending_at: [Shortlist], limit: Int) -> Bool {
  every at in 0..ending_at.size {
    is_shortlist(ending_at[at].value, limit) and every division in ending_at[at].value {
      division.choices.size > 0 and place_of(division.choices) == at
    }
  }
}

// And they're made of the candidates in the first `used` slots.
spec fn is_sound(ending_at: [Shortlist], slots: [List<Candidate>], used: Int, limit: Int) -> Bool {
  are_in_place(ending_at, limit) and every divisions in ending_at {
    every division in divisions.value { is_begun(division.choices, slots, used) }
  }
}

// Each division is accounted for at its place.
spec fn is_complete(
  ending_at: [Shortlist],
  slots: [List<Candidate>],
  used: Int,
  limit: Int,
) -> Bool {
  every choices: [Choice] {
    if is_begun(choices, slots, used) and place_of(choices) < ending_at.size {
      accounts_for(ending_at[place_of(choices)].value, choices, limit)
    }
  }
}

// The same, for the divisions that end with one of a slot's first `count` candidates.
spec fn has_tried(
  ending_at: [Shortlist],
  slots: [List<Candidate>],
  slot: Int,
  count: Int,
  limit: Int,
) -> Bool {
  every choices: [Choice] {
    if is_begun(choices, slots, slot + 1) and place_of(choices) < ending_at.size {
      last = choices[choices.size - 1]
      if last.slot == slot
          and (any i in 0..min(count, slots[slot].size) { slots[slot][i] == last.candidate }) {
        accounts_for(ending_at[place_of(choices)].value, choices, limit)
      }
    }
  }
}

// No division ends with a later candidate than those, so any that does will be new.
spec fn has_only_tried(
  ending_at: [Shortlist],
  candidates: [Candidate],
  slot: Int,
  count: Int,
) -> Bool {
  every divisions in ending_at {
    every division in divisions.value {
      if division.choices.last() is some(last) and last.slot == slot {
        any i in 0..min(count, candidates.size) { candidates[i] == last.candidate }
      }
    }
  }
}

// The empty division counts as ending before every word.
spec fn ends_before(choices: [Choice], slots: [List<Candidate>], used: Int, word: Int) -> Bool {
  choices.size == 0 or (is_possible(choices, slots, used) and end_of(choices) < word)
}

spec fn are_best_before(
  best: [Division],
  slots: [List<Candidate>],
  used: Int,
  word: Int,
  limit: Int,
) -> Bool {
  is_shortlist(best, limit)
    and (every division in best { ends_before(division.choices, slots, used, word) })
    and every choices: [Choice] {
      if ends_before(choices, slots, used, word) { accounts_for(best, choices, limit) }
    }
}

// These four are about the divisions that end at one word, with one of the first `count` bonds.

spec fn is_finished(kept: Division, ending_at: [Shortlist], end: Int, count: Int) -> Bool {
  ends_freely(kept.choices, end, count)
    and place_of(kept.choices) < ending_at.size
    and ending_at[place_of(kept.choices)].value.has(kept)
}

spec fn has_finished(
  best: [Division],
  ending_at: [Shortlist],
  end: Int,
  count: Int,
  limit: Int,
) -> Bool {
  every choices: [Choice] {
    if ends_freely(choices, end, count) and is_accounted_for(ending_at, choices, limit) {
      accounts_for(best, choices, limit)
    }
  }
}

spec fn is_joined(kept: Division, ending_at: [Shortlist], next: Choice, count: Int) -> Bool {
  any divisions in ending_at {
    any each in divisions.value {
      may_touch(each.choices, next, count) and kept.choices == each.choices + [next]
    }
  }
}

spec fn has_joined(
  best: [Division],
  ending_at: [Shortlist],
  next: Choice,
  count: Int,
  limit: Int,
) -> Bool {
  every choices: [Choice] {
    if may_touch(choices, next, count) and is_accounted_for(ending_at, choices, limit) {
      accounts_for(best, choices + [next], limit)
    }
  }
}

spec fn is_accounted_for(ending_at: [Shortlist], choices: [Choice], limit: Int) -> Bool {
  place_of(choices) < ending_at.size
    and accounts_for(ending_at[place_of(choices)].value, choices, limit)
}

spec fn ends_freely(choices: [Choice], end: Int, count: Int) -> Bool {
  end_of(choices) == end
    and Int(bond_of(choices)) < count
    and bond_of(choices) != :needs_anchor_after
}

spec fn may_touch(choices: [Choice], next: Choice, count: Int) -> Bool {
  choices.size > 0
    and end_of(choices) == next.candidate.start
    and Int(bond_of(choices)) < count
    and may_follow(choices[choices.size - 1].candidate, next.candidate)
}
