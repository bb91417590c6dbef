// What the search's loops keep true. None of this is compiled.

part of search

spec fn improves_on(after: [Division], before: [Division], limit: Int) -> Bool {
  is_shortlist(after, limit)
    and (every i in 0..before.size { reaches(after, i + 1, before[i].score) })
    and every choices: [Choice] {
      if accounts_for(before, choices, limit) { accounts_for(after, choices, limit) }
    }
}

spec fn can_precede(choices: [Choice], next: Choice) -> Bool {
  every choice in choices {
    choice.slot < next.slot and choice.candidate.end <= next.candidate.start
  }
}

// Returns a division's stage, as it is to a next choice that touches it or to one that doesn't.
spec fn stage_of(choices: [Choice], do_touch: Bool) -> Int {
  is_met = bond_of(choices) == :needs_landmark and not lacks_landmark(choices, choices.size - 1)
  bond: Bond = if do_touch and not is_met { bond_of(choices) } else { :free }
  bond_count * Int(backing_of(choices)) + Int(bond)
}

// Each stage has a shortlist of divisions that belong there.
spec fn is_staged(row: Row, do_touch: Bool, limit: Int) -> Bool {
  row.size <= stage_count and every at in 0..row.size {
    is_shortlist(row[at], limit)
      and every division in row[at] { stage_of(division.choices, do_touch) == at }
  }
}

spec fn is_accounted_for(row: Row, choices: [Choice], do_touch: Bool, limit: Int) -> Bool {
  at = stage_of(choices, do_touch)
  at < row.size and accounts_for(row[at], choices, limit)
}

spec fn is_in(row: Row, division: Division, do_touch: Bool) -> Bool {
  at = stage_of(division.choices, do_touch)
  at < row.size and row[at].has(division)
}

spec fn keeps_accounts(after: Row, before: Row, do_touch: Bool, limit: Int) -> Bool {
  every choices: [Choice] {
    if is_accounted_for(before, choices, do_touch, limit) {
      is_accounted_for(after, choices, do_touch, limit)
    }
  }
}

// A row's divisions end at its word, and are made of the candidates in the first `used` slots.
spec fn is_sound_row(row: Row, slots: [List<Candidate>], used: Int, end: Int, limit: Int) -> Bool {
  is_staged(row, true, limit) and every divisions in row {
    every division in divisions {
      is_begun(division.choices, slots, used) and end_of(division.choices) == end
    }
  }
}

// Each such division is accounted for.
spec fn is_complete_row(
  row: Row,
  slots: [List<Candidate>],
  used: Int,
  end: Int,
  limit: Int,
) -> Bool {
  every choices: [Choice] {
    if is_begun(choices, slots, used) and end_of(choices) == end {
      is_accounted_for(row, choices, true, limit)
    }
  }
}

spec fn is_sound(ending_at: Table, slots: [List<Candidate>], used: Int, limit: Int) -> Bool {
  every end in 0..ending_at.size { is_sound_row(ending_at[end].value, slots, used, end, limit) }
}

spec fn is_complete(ending_at: Table, slots: [List<Candidate>], used: Int, limit: Int) -> Bool {
  every end in 0..ending_at.size {
    is_complete_row(ending_at[end].value, slots, used, end, limit)
  }
}

// The same, for the divisions that end with one of a slot's first `count` candidates.
spec fn has_tried(
  ending_at: Table,
  slots: [List<Candidate>],
  slot: Int,
  count: Int,
  limit: Int,
) -> Bool {
  every choices: [Choice] {
    if is_begun(choices, slots, slot + 1) and end_of(choices) < ending_at.size {
      last = choices[choices.size - 1]
      if last.slot == slot
          and (any i in 0..min(count, slots[slot].size) { slots[slot][i] == last.candidate }) {
        is_accounted_for(ending_at[end_of(choices)].value, choices, true, limit)
      }
    }
  }
}

// No division ends with a later candidate than those, so any that does will be new.
spec fn has_only_tried(ending_at: Table, candidates: [Candidate], slot: Int, count: Int) -> Bool {
  every row in ending_at {
    every divisions in row.value {
      every division in divisions {
        if division.choices.last() is some(last) and last.slot == slot {
          any i in 0..min(count, candidates.size) { candidates[i] == last.candidate }
        }
      }
    }
  }
}

// The empty division may count as ending before every word.
spec fn ends_before(
  choices: [Choice],
  slots: [List<Candidate>],
  used: Int,
  word: Int,
  has_empty: Bool,
) -> Bool {
  (has_empty and choices.size == 0)
    or (is_begun(choices, slots, used) and is_closed(choices) and end_of(choices) < word)
}

spec fn are_best_before(
  row: Row,
  slots: [List<Candidate>],
  used: Int,
  word: Int,
  limit: Int,
  has_empty: Bool,
) -> Bool {
  is_staged(row, false, limit)
    and (every divisions in row {
      every division in divisions { ends_before(division.choices, slots, used, word, has_empty) }
    })
    and every choices: [Choice] {
      if ends_before(choices, slots, used, word, has_empty) {
        is_accounted_for(row, choices, false, limit)
      }
    }
}

// These four are about the divisions in a row's first `count` stages.

spec fn is_finished(kept: Division, row: Row, count: Int) -> Bool {
  is_closed(kept.choices) and stage_of(kept.choices, true) < count and is_in(row, kept, true)
}

spec fn has_finished(finished: Row, row: Row, count: Int, limit: Int) -> Bool {
  every choices: [Choice] {
    if is_closed(choices)
        and stage_of(choices, true) < count
        and is_accounted_for(row, choices, true, limit) {
      is_accounted_for(finished, choices, false, limit)
    }
  }
}

spec fn is_joined(kept: Division, before: Row, next: Choice, count: Int) -> Bool {
  any at in 0..min(count, before.size) {
    any each in before[at] {
      may_add(each.choices, next) and kept.choices == each.choices + [next]
    }
  }
}

spec fn has_joined(
  row: Row,
  before: Row,
  next: Choice,
  do_touch: Bool,
  count: Int,
  limit: Int,
) -> Bool {
  every choices: [Choice] {
    if comes_before(choices, next, do_touch)
        and may_add(choices, next)
        and stage_of(choices, do_touch) < count
        and is_accounted_for(before, choices, do_touch, limit) {
      is_accounted_for(row, choices + [next], true, limit)
    }
  }
}

// These are about adding one choice to a division.

spec fn all_but_last(choices: [Choice]) -> [Choice] { choices[..max(choices.size - 1, 0)] }

spec fn touches(choices: [Choice], next: Choice) -> Bool {
  choices.size > 0 and end_of(choices) == next.candidate.start
}

spec fn comes_before(choices: [Choice], next: Choice, do_touch: Bool) -> Bool {
  can_precede(choices, next)
    and touches(choices, next) == do_touch
    and (do_touch or is_closed(choices))
}

spec fn may_add(choices: [Choice], next: Choice) -> Bool {
  last = choices.last() else return next.candidate.bond != :needs_anchor_before
  may_follow(last.candidate, next.candidate)
    and not lacks_landmark(choices + [next], choices.size - 1)
}

spec fn is_step(choices: [Choice], next: Choice, do_touch: Bool, from: Size) -> Bool {
  from < stage_count
    and stage_of(choices + [next], true) == stage_after(from, next.candidate)
    and match bonus_after(from, next.candidate, do_touch) {
      some(bonus) => may_add(choices, next) and bonus_between(choices, next) == bonus
      none => not may_add(choices, next)
    }
}

// A division's stage is all that the search has to know about it.
proof fn stage_says_enough(choices: [Choice], next: Choice, do_touch: Bool, from: Size) {
  require comes_before(choices, next, do_touch), stage_of(choices, do_touch) == from
  claim is_step(choices, next, do_touch, from)
}

proof fn begins_with_division(choices: [Choice], slots: [List<Candidate>]) {
  require choices.size > 0

  spec before = all_but_last(choices)
  spec last = choices[choices.size - 1]

  require is_begun(choices, slots, last.slot + 1)

  claim choices == before + [last] and may_add(before, last)
  claim comes_before(before, last, touches(before, last))
  claim before.size == 0 or is_begun(before, slots, last.slot)
}

proof fn stays_begun(before: Row, next: Choice, slots: [List<Candidate>]) {
  require next.slot < slots.size, slots[next.slot].has(next.candidate)
  require every divisions in before {
    every each in divisions {
      can_precede(each.choices, next)
        and (each.choices.size == 0 or is_begun(each.choices, slots, next.slot))
    }
  }

  claim every at in 0..before.size {
    every each in before[at] {
      if may_add(each.choices, next) { is_begun(each.choices + [next], slots, next.slot + 1) }
    }
  }
}

// These two are about combining searches.

// A shortlist that accounts for each division of a full one is full too, and at least as good.
proof fn fills_up(best: [Division], others: [Division], limit: Size) {
  require is_shortlist(best, limit), is_shortlist(others, limit)
  require every each in others { accounts_for(best, each.choices, limit) }
  claim if others.size == limit { reaches(best, limit, others[limit - 1].score) }

  // Otherwise all of them would be in fewer places than that.
  if others.size == limit and not reaches(best, limit, others[limit - 1].score) {
    places = best[..min(best.size, limit - 1)]
    prove every each in others { places.has(each) }
    pigeonhole(others, each => each, places)
  }
}

// The slots' numbers have no say in what choices earn, or in whether their needs are met.
pub proof fn runs_settle_all(ones: [Choice], others: [Choice]) {
  require have_same_candidates(ones, others)
  claim score_of(ones) == score_of(others) and backing_of(ones) == backing_of(others)
  claim every i in 0..ones.size { lacks_landmark(ones, i) == lacks_landmark(others, i) }

  if ones.size > 0 { runs_settle_all(all_but_last(ones), all_but_last(others)) }
}
