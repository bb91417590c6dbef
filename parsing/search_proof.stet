// What the search's loops keep true. None of this is compiled.

part of search

spec fn improves_on(after: [Division], before: [Division], limit: Int) -> Bool {
  is_shortlist(after, limit)
    and (every i in 0..before.size { reaches(after, i + 1, before[i].score) })
    and every choices: [Choice] {
      if accounts_for(before, choices, limit) { accounts_for(after, choices, limit) }
    }
}

spec fn can_precede(choices: [Choice], next: Choice) -> Bool {
  every choice in choices {
    choice.slot < next.slot and choice.candidate.end <= next.candidate.start
  }
}

// Returns a division's stage, as it is to a next choice that touches it or to one that doesn't.
spec fn stage_of(choices: [Choice], do_touch: Bool) -> Int {
  is_met = bond_of(choices) == :needs_landmark and not lacks_landmark(choices, choices.size - 1)
  bond: Bond = if do_touch and not is_met { bond_of(choices) } else { :free }
  bond_count * Int(backing_of(choices)) + Int(bond)
}

// Each stage has a shortlist of divisions that belong there.
spec fn is_staged(row: Row, do_touch: Bool, limit: Int) -> Bool {
  row.size <= stage_count and every at in 0..row.size {
    is_shortlist(row[at], limit)
      and every division in row[at] { stage_of(division.choices, do_touch) == at }
  }
}

spec fn is_accounted_for(row: Row, choices: [Choice], do_touch: Bool, limit: Int) -> Bool {
  at = stage_of(choices, do_touch)
  at < row.size and accounts_for(row[at], choices, limit)
}

// Each row has divisions that end there, and are made of the candidates in the first `used` slots.
spec fn is_sound(ending_at: Table, slots: [List<Candidate>], used: Int, limit: Int) -> Bool {
  every end in 0..ending_at.size {
    is_staged(ending_at[end].value, true, limit) and every divisions in ending_at[end].value {
      every division in divisions {
        is_begun(division.choices, slots, used) and end_of(division.choices) == end
      }
    }
  }
}

// Each division is accounted for in its row.
spec fn is_complete(ending_at: Table, slots: [List<Candidate>], used: Int, limit: Int) -> Bool {
  every choices: [Choice] {
    if is_begun(choices, slots, used) and end_of(choices) < ending_at.size {
      is_accounted_for(ending_at[end_of(choices)].value, choices, true, limit)
    }
  }
}

// The empty division may count as ending before every word.
spec fn ends_before(
  choices: [Choice],
  slots: [List<Candidate>],
  used: Int,
  word: Int,
  has_empty: Bool,
) -> Bool {
  (has_empty and choices.size == 0)
    or (is_begun(choices, slots, used) and is_closed(choices) and end_of(choices) < word)
}

spec fn are_best_before(
  row: Row,
  slots: [List<Candidate>],
  used: Int,
  word: Int,
  limit: Int,
  has_empty: Bool,
) -> Bool {
  is_staged(row, false, limit)
    and (every divisions in row {
      every division in divisions { ends_before(division.choices, slots, used, word, has_empty) }
    })
    and every choices: [Choice] {
      if ends_before(choices, slots, used, word, has_empty) {
        is_accounted_for(row, choices, false, limit)
      }
    }
}
