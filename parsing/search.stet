// Finds the best ways to divide the words into fields. It knows nothing about addresses: it's given
// each field's candidates, and chooses at most one for each, in order and without overlaps.
//
// What a candidate adds to a score depends only on whether it touches the one before it. So it's
// enough to remember the best few divisions that end at each word, and the search takes linear
// time.

part search_proof

// A run of words that could be a field, from `start` up to but not including `end`.
pub data Candidate { start: Size, end: Size, points: Int }
  where start < end and -most_points * (end - start) <= points <= most_points * (end - start)

// No word earns or loses more than this, which is why a score can't overflow.
const most_points = 50

// A slot is a position in the region's field order.
pub data Choice { slot: Size, candidate: Candidate }

pub type Division { pub readonly choices: List<Choice>, pub readonly score: Int }
  claim is_in_order(@choices) and @score == score_of(@choices)
  claim @score.abs() <= (most_points + touching_points) * end_of(@choices)

// What two fields earn for having no leftover words between them.
const touching_points = 3

// Returns the `limit` best divisions that have at least one field, best first. `slots` has each
// field's candidates, sorted by their starts.
pub fn best_divisions(slots: [List<Candidate>], word_count: Size, limit: Size) -> List<Division> {
  require limit > 0
  proved require every candidates in slots {
    are_sorted(candidates) and every candidate in candidates { candidate.end <= word_count }
  }

  claim is_shortlist(result, limit)
  claim every division in result { is_possible(division.choices, slots, slots.size) }
  claim every choices: [Choice] {
    if is_possible(choices, slots, slots.size) and end_of(choices) <= word_count {
      accounts_for(result, choices, limit)
    }
  }

  var ending_at = List.filled(word_count + 1, List<Division>())
  for slot in 0..slots.size {
    // Each word has the best divisions that end there and use only the slots so far.
    invariant is_sound(ending_at, slots, slot, limit) and is_complete(ending_at, slots, slot, limit)

    ending_at = with_slot(ending_at, slots, slot, limit)
  }

  var best = List<Division>()
  for end, divisions in ending_at {
    invariant every kept in best {
      is_possible(kept.choices, slots, slots.size) and end_of(kept.choices) < end
    }

    invariant every choices: [Choice] {
      if is_possible(choices, slots, slots.size) and end_of(choices) < end {
        accounts_for(best, choices, limit)
      }
    }

    offer_all(edit best, divisions, limit)
  }

  best
}

// Returns the divisions that are at most `margin` points behind the first.
pub fn within_margin(best: [Division], margin: Size) -> [Division] {
  require not best.is_empty()
  proved require is_shortlist(best, best.size)
  claim 0 < result.size <= best.size and result == best[..result.size]
  claim every i in 0..best.size {
    (i < result.size) == (best[0].score - best[i].score <= margin)
  }

  best[..best.find_where(division => best[0].score - division.score > margin) else best.size]
}

// Given the best divisions that end at each word, returns those that may use one more slot.
fn with_slot(
  ending_at: [List<Division>],
  slots: [List<Candidate>],
  slot: Size,
  limit: Size,
) -> List<List<Division>> {
  require slot < slots.size, limit > 0
  proved require are_sorted(slots[slot]),
    every candidate in slots[slot] { candidate.end < ending_at.size }
  proved require is_sound(ending_at, slots, slot, limit), is_complete(ending_at, slots, slot, limit)
  claim result.size == ending_at.size
  claim is_sound(result, slots, slot + 1, limit) and is_complete(result, slots, slot + 1, limit)

  var grown = copy ending_at

  // These are the best divisions that end before the word `passed`.
  var earlier: List<Division> = [Division { choices: [], score: 0 }], passed = 0
  for index, candidate in slots[slot] {
    invariant grown.size == ending_at.size and is_sound(grown, slots, slot + 1, limit)
    invariant is_complete(grown, slots, slot, limit)
    invariant has_tried(grown, slots, slot, index, limit)
    invariant has_only_tried(grown, slots[slot], slot, index)

    // The candidates are sorted, so `earlier` only has to take in more words as they go by.
    invariant are_best_before(earlier, slots, slot, passed, limit)
    invariant if index < slots[slot].size { passed <= slots[slot][index].start }

    while passed < candidate.start {
      invariant passed <= candidate.start and are_best_before(earlier, slots, slot, passed, limit)

      offer_all(edit earlier, ending_at[passed], limit)
      passed += 1
    }

    choice = Choice { slot, candidate }
    offer_extended(edit grown[candidate.end], ending_at[passed], choice, touching_points, limit)
    offer_extended(edit grown[candidate.end], earlier, choice, 0, limit)
  }

  grown
}

// Offers each of the divisions with one more choice at its end.
fn offer_extended(
  edit best: List<Division>,
  divisions: [Division],
  choice: Choice,
  bonus: Int,
  limit: Size,
) {
  proved require is_shortlist(best, limit), is_shortlist(divisions, limit)
  proved require every division in divisions {
    can_precede(division.choices, choice) and bonus_between(division.choices, choice) == bonus
  }

  proved require every kept in best {
    every division in divisions { kept.choices != division.choices + [choice] }
  }

  claim improves_on(best, old best, limit)
  claim every kept in best {
    (old best).has(kept) or any each in divisions { kept.choices == each.choices + [choice] }
  }

  claim every choices: [Choice] {
    if accounts_for(divisions, choices, limit) and bonus_between(choices, choice) == bonus {
      accounts_for(best, choices + [choice], limit)
    }
  }

  for index, division in divisions {
    invariant improves_on(best, old best, limit)

    invariant every kept in best {
      (old best).has(kept) or any i in 0..index { kept.choices == divisions[i].choices + [choice] }
    }

    invariant every i in 0..index { accounts_for(best, divisions[i].choices + [choice], limit) }
    invariant index == 0
      or reaches(best, index, divisions[index - 1].score + choice.candidate.points + bonus)

    score = division.score + choice.candidate.points + bonus
    if has_room(best, score, limit) {
      insert(edit best, Division { choices: division.choices + [choice], score }, limit)
    }
  }
}

fn offer_all(edit best: List<Division>, divisions: [Division], limit: Size) {
  proved require is_shortlist(best, limit), is_shortlist(divisions, limit)
  proved require every kept in best {
    every division in divisions { kept.choices != division.choices }
  }

  claim improves_on(best, old best, limit)
  claim every kept in best { (old best).has(kept) or divisions.has(kept) }
  claim every choices: [Choice] {
    if accounts_for(divisions, choices, limit) { accounts_for(best, choices, limit) }
  }

  for index, division in divisions {
    invariant improves_on(best, old best, limit)
    invariant index == 0 or reaches(best, index, divisions[index - 1].score)
    invariant every kept in best {
      (old best).has(kept) or any i in 0..index { kept == divisions[i] }
    }

    if has_room(best, division.score, limit) { insert(edit best, division, limit) }
  }
}

fn has_room(best: [Division], score: Int, limit: Size) -> Bool {
  best.size < limit or (best.last() is some(worst) and worst.score < score)
}

fn insert(edit best: List<Division>, take division: Division, limit: Size) {
  proved require is_shortlist(best, limit), every kept in best { kept.choices != division.choices }
  claim improves_on(best, old best, limit)
  claim every kept in best { (old best).has(kept) or kept == old division }
  claim accounts_for(best, (old division).choices, limit)
  claim every count in 0..limit {
    if count == 0 or reaches(old best, count, (old division).score) {
      reaches(best, count + 1, (old division).score)
    }
  }

  at = best.find_where(other => other.score < division.score) else best.size
  best.insert(at, division)
  best.truncate(limit)
}

// The claims above are written in these terms.

// A field's candidates are sorted by their starts, and none comes twice.
pub spec fn are_sorted(candidates: [Candidate]) -> Bool {
  every j in 0..candidates.size {
    every i in 0..j {
      candidates[i].start <= candidates[j].start and candidates[i] != candidates[j]
    }
  }
}

pub spec fn is_in_order(choices: [Choice]) -> Bool {
  every j in 0..choices.size {
    every i in 0..j {
      choices[i].slot < choices[j].slot and choices[i].candidate.end <= choices[j].candidate.start
    }
  }
}

// Whether some choices are a division that uses only the first `used` slots.
pub spec fn is_possible(choices: [Choice], slots: [List<Candidate>], used: Int) -> Bool {
  choices.size > 0 and is_in_order(choices) and every choice in choices {
    choice.slot < used and choice.slot < slots.size and slots[choice.slot].has(choice.candidate)
  }
}

pub spec fn end_of(choices: [Choice]) -> Int {
  if choices.size == 0 { 0 } else { choices[choices.size - 1].candidate.end }
}

pub spec fn score_of(choices: [Choice]) -> Int {
  last = choices.last() else return 0
  before = choices[..choices.size - 1]
  score_of(before) + last.candidate.points + bonus_between(before, last)
}

// The 3 is README.md's, and is repeated here so that a slip in the code's constant is caught.
spec fn bonus_between(choices: [Choice], next: Choice) -> Int {
  if choices.size > 0 and end_of(choices) == next.candidate.start { 3 } else { 0 }
}

// A shortlist has at most `limit` divisions, best first, and none of them twice.
pub spec fn is_shortlist(best: [Division], limit: Int) -> Bool {
  limit > 0 and best.size <= limit and every j in 0..best.size {
    every i in 0..j {
      best[i].score >= best[j].score and best[i].choices != best[j].choices
    }
  }
}

// Whether a shortlist has a division, or is full of others that are at least as good.
pub spec fn accounts_for(best: [Division], choices: [Choice], limit: Int) -> Bool {
  (any division in best { division.choices == choices }) or reaches(best, limit, score_of(choices))
}

// Whether a shortlist has `count` divisions that score at least `score`.
pub spec fn reaches(best: [Division], count: Int, score: Int) -> Bool {
  0 < count <= best.size and best[count - 1].score >= score
}
