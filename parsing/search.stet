// Finds the best ways to divide the words into fields. It knows nothing about addresses: it's given
// each field's candidates, and chooses at most one for each, in order and without overlaps.
//
// Whether a candidate may come next, and what it adds to a score, depend only on whether it touches
// the one before it, and on their bonds. So it's enough to remember the best few divisions that end
// at each word with each bond, and the search takes linear time.

part search_proof

// How a candidate depends on its neighbors. One that likes an anchor earns more by touching one, on
// either side. One that needs an anchor is only ever chosen with one touching it on that side.
pub type Bond = free | anchor | likes_anchor | needs_anchor_before | needs_anchor_after

const bond_count = Bond.all.size

// A run of words that could be a field, from `start` up to but not including `end`.
pub data Candidate { start: Size, end: Size, points: Int, bond: Bond = :free }
  where start < end and -most_points * (end - start) <= points <= most_points * (end - start)

// No word earns or loses more than this, which is why a score can't overflow.
const most_points = 50

// A slot is a position in the region's field order.
pub data Choice { slot: Size, candidate: Candidate }

pub type Division { pub readonly choices: List<Choice>, pub readonly score: Int }
  claim is_in_order(@choices) and @score == score_of(@choices)
  claim @score.abs() <= (most_points + touching_points + anchor_points) * end_of(@choices)

// The best divisions at one place. Each slot changes few of these, and shares the rest.
type Shortlist = Frozen<List<Division>>

// What two fields earn for having no leftover words between them.
const touching_points = 3

// What they earn on top of that, if one is an anchor and the other likes it.
pub const anchor_points = 6

// Returns what two candidates earn by touching, or none if they can't be neighbors.
table joint_points(first: Bond, second: Bond) -> Int? {
  :anchor             | :likes_anchor        => touching_points + anchor_points
  :likes_anchor       | :anchor              => touching_points + anchor_points
  :anchor             | :needs_anchor_before => touching_points
  :needs_anchor_after | :anchor              => touching_points
  _                   | :needs_anchor_before => none
  :needs_anchor_after | _                    => none
  _                   | _                    => touching_points
}

// Where the search keeps the divisions whose last candidate has this end and this bond.
fn place(end: Size, bond: Bond) -> Int { bond_count * end + Int(bond) }

// Returns the `limit` best divisions that have at least one field, best first. `slots` has each
// field's candidates, sorted by their starts.
pub fn best_divisions(slots: [List<Candidate>], word_count: Size, limit: Size) -> List<Division> {
  require limit > 0
  proved require every candidates in slots {
    are_sorted(candidates) and every candidate in candidates { candidate.end <= word_count }
  }

  claim is_shortlist(result, limit)
  claim every division in result { is_possible(division.choices, slots, slots.size) }
  claim every choices: [Choice] {
    if is_possible(choices, slots, slots.size) { accounts_for(result, choices, limit) }
  }

  var ending_at = List.filled(bond_count * (word_count + 1), Frozen.of(List<Division>()))
  for slot in 0..slots.size {
    // Each place has the best divisions that end there and use only the slots so far.
    invariant ending_at.size == bond_count * (word_count + 1)
    invariant is_sound(ending_at, slots, slot, limit) and is_complete(ending_at, slots, slot, limit)

    ending_at = with_slot(ending_at, slots, slot, limit)
  }

  var best = List<Division>()
  for end in 0..word_count + 1 {
    // What's kept ends earlier than what's offered next, so nothing is kept twice.
    invariant every kept in best {
      is_possible(kept.choices, slots, slots.size) and end_of(kept.choices) < end
    }

    invariant every choices: [Choice] {
      if is_possible(choices, slots, slots.size) and end_of(choices) < end {
        accounts_for(best, choices, limit)
      }
    }

    offer_finished(edit best, ending_at, end, limit)
  }

  best
}

// Returns the divisions that are at most `margin` points behind the first.
pub fn within_margin(best: [Division], margin: Size) -> [Division] {
  require not best.is_empty()
  proved require is_shortlist(best, best.size)
  claim 0 < result.size <= best.size and result == best[..result.size]
  claim every i in 0..best.size {
    (i < result.size) == (best[0].score - best[i].score <= margin)
  }

  best[..best.find_where(division => best[0].score - division.score > margin) else best.size]
}

// Given the best divisions at each place, returns those that may use one more slot.
fn with_slot(
  ending_at: [Shortlist],
  slots: [List<Candidate>],
  slot: Size,
  limit: Size,
) -> List<Shortlist> {
  require slot < slots.size, limit > 0
  proved require are_sorted(slots[slot]),
    every candidate in slots[slot] { bond_count * (candidate.end + 1) <= ending_at.size }
  proved require is_sound(ending_at, slots, slot, limit), is_complete(ending_at, slots, slot, limit)
  claim result.size == ending_at.size
  claim is_sound(result, slots, slot + 1, limit) and is_complete(result, slots, slot + 1, limit)

  var grown = copy ending_at

  // These are the best divisions that end before the word `passed`, and need nothing after them.
  var earlier: List<Division> = [Division { choices: [], score: 0 }], passed = 0
  for index, candidate in slots[slot] {
    invariant grown.size == ending_at.size and is_sound(grown, slots, slot + 1, limit)
    invariant is_complete(grown, slots, slot, limit)
    invariant has_tried(grown, slots, slot, index, limit)
    invariant has_only_tried(grown, slots[slot], slot, index)

    // The candidates are sorted, so `earlier` only has to take in more words as they go by.
    invariant are_best_before(earlier, slots, slot, passed, limit)
    invariant if index < slots[slot].size { passed <= slots[slot][index].start }

    while passed < candidate.start {
      invariant passed <= candidate.start and are_best_before(earlier, slots, slot, passed, limit)

      offer_finished(edit earlier, ending_at, passed, limit)
      passed += 1
    }

    choice = Choice { slot, candidate }
    grown[place(candidate.end, candidate.bond)].edit_value(best => {
      offer_touching(edit best, ending_at, choice, limit)
      if candidate.bond != :needs_anchor_before {
        offer_extended(edit best, earlier, choice, 0, limit)
      }
    })
  }

  grown
}

// Offers the divisions that end just before a choice and may touch it, with that choice added.
fn offer_touching(edit best: List<Division>, ending_at: [Shortlist], choice: Choice, limit: Size) {
  spec start = choice.candidate.start

  proved require is_shortlist(best, limit), are_in_place(ending_at, limit)
  proved require bond_count * (start + 1) <= ending_at.size
  proved require every divisions in ending_at {
    every division in divisions.value {
      every earlier in division.choices { earlier.slot < choice.slot }
    }
  }

  proved require every kept in best { kept.choices.last() != choice }
  claim improves_on(best, old best, limit)
  claim every kept in best {
    (old best).has(kept) or is_joined(kept, ending_at, choice, bond_count)
  }

  claim has_joined(best, ending_at, choice, bond_count, limit)

  for done, bond in Bond.all {
    invariant improves_on(best, old best, limit)
    invariant every kept in best {
      (old best).has(kept) or is_joined(kept, ending_at, choice, done)
    }

    invariant has_joined(best, ending_at, choice, done, limit)

    if joint_points(bond, choice.candidate.bond) is some(bonus) {
      offer_extended(
        edit best,
        ending_at[place(choice.candidate.start, bond)].value,
        choice,
        bonus,
        limit,
      )
    }
  }
}

// Offers the divisions that end at a word and need nothing after it.
fn offer_finished(edit best: List<Division>, ending_at: [Shortlist], end: Size, limit: Size) {
  proved require is_shortlist(best, limit), are_in_place(ending_at, limit)
  proved require bond_count * (end + 1) <= ending_at.size
  proved require every kept in best { kept.choices.size == 0 or end_of(kept.choices) < end }
  claim improves_on(best, old best, limit)
  claim every kept in best {
    (old best).has(kept) or is_finished(kept, ending_at, end, bond_count)
  }

  claim has_finished(best, ending_at, end, bond_count, limit)

  for done, bond in Bond.all {
    invariant every kept in best {
      (old best).has(kept) or is_finished(kept, ending_at, end, done)
    }

    if bond != :needs_anchor_after {
      offer_all(edit best, ending_at[place(end, bond)].value, limit)
    }
  }
}

// Offers each of the divisions with one more choice at its end.
fn offer_extended(
  edit best: List<Division>,
  divisions: [Division],
  choice: Choice,
  bonus: Int,
  limit: Size,
) {
  proved require is_shortlist(best, limit), is_shortlist(divisions, limit)
  proved require every division in divisions {
    can_precede(division.choices, choice) and bonus_between(division.choices, choice) == bonus
  }

  proved require every kept in best {
    every division in divisions { kept.choices != division.choices + [choice] }
  }

  claim improves_on(best, old best, limit)
  claim every kept in best {
    (old best).has(kept) or any each in divisions { kept.choices == each.choices + [choice] }
  }

  claim every choices: [Choice] {
    if accounts_for(divisions, choices, limit) and bonus_between(choices, choice) == bonus {
      accounts_for(best, choices + [choice], limit)
    }
  }

  for index, division in divisions {
    invariant improves_on(best, old best, limit)

    invariant every kept in best {
      (old best).has(kept) or any i in 0..index { kept.choices == divisions[i].choices + [choice] }
    }

    invariant index == 0
      or reaches(best, index, divisions[index - 1].score + choice.candidate.points + bonus)

    score = division.score + choice.candidate.points + bonus
    if has_room(best, score, limit) {
      insert(edit best, Division { choices: division.choices + [choice], score }, limit)
    }
  }
}

fn offer_all(edit best: List<Division>, divisions: [Division], limit: Size) {
  proved require is_shortlist(best, limit), is_shortlist(divisions, limit)
  proved require every kept in best {
    every division in divisions { kept.choices != division.choices }
  }

  claim improves_on(best, old best, limit)
  claim every kept in best { (old best).has(kept) or divisions.has(kept) }
  claim every choices: [Choice] {
    if accounts_for(divisions, choices, limit) { accounts_for(best, choices, limit) }
  }

  for index, division in divisions {
    invariant improves_on(best, old best, limit)
    invariant index == 0 or reaches(best, index, divisions[index - 1].score)
    invariant every kept in best {
      (old best).has(kept) or any i in 0..index { kept == divisions[i] }
    }

    if has_room(best, division.score, limit) { insert(edit best, division, limit) }
  }
}

fn has_room(best: [Division], score: Int, limit: Size) -> Bool {
  best.size < limit or (best.last() is some(worst) and worst.score < score)
}

fn insert(edit best: List<Division>, take division: Division, limit: Size) {
  proved require is_shortlist(best, limit), every kept in best { kept.choices != division.choices }
  claim improves_on(best, old best, limit)
  claim every kept in best { (old best).has(kept) or kept == old division }
  claim accounts_for(best, (old division).choices, limit)
  claim every count in 0..limit {
    if count == 0 or reaches(old best, count, (old division).score) {
      reaches(best, count + 1, (old division).score)
    }
  }

  at = best.find_where(other => other.score < division.score) else best.size
  best.insert(at, division)
  best.truncate(limit)
}

// The claims above are written in these terms.

// A field's candidates are sorted by their starts, and none comes twice.
pub spec fn are_sorted(candidates: [Candidate]) -> Bool {
  every j in 0..candidates.size {
    every i in 0..j {
      candidates[i].start <= candidates[j].start and candidates[i] != candidates[j]
    }
  }
}

pub spec fn is_in_order(choices: [Choice]) -> Bool {
  every j in 0..choices.size {
    every i in 0..j {
      choices[i].slot < choices[j].slot and choices[i].candidate.end <= choices[j].candidate.start
    }
  }
}

// Whether some choices are a division that uses only the first `used` slots.
pub spec fn is_possible(choices: [Choice], slots: [List<Candidate>], used: Int) -> Bool {
  is_begun(choices, slots, used) and bond_of(choices) != :needs_anchor_after
}

// The same, though the last choice may still need an anchor after it.
pub spec fn is_begun(choices: [Choice], slots: [List<Candidate>], used: Int) -> Bool {
  choices.size > 0
    and is_in_order(choices)
    and choices[0].candidate.bond != :needs_anchor_before
    and (every i in 1..choices.size { may_follow(choices[i - 1].candidate, choices[i].candidate) })
    and every choice in choices {
      choice.slot < used and choice.slot < slots.size and slots[choice.slot].has(choice.candidate)
    }
}

pub spec fn may_follow(first: Candidate, second: Candidate) -> Bool {
  do_touch = first.end == second.start
  (first.bond != :needs_anchor_after or (do_touch and second.bond == :anchor))
    and (second.bond != :needs_anchor_before or (do_touch and first.bond == :anchor))
}

pub spec fn bond_of(choices: [Choice]) -> Bond {
  if choices.size == 0 { :free } else { choices[choices.size - 1].candidate.bond }
}

pub spec fn end_of(choices: [Choice]) -> Int {
  if choices.size == 0 { 0 } else { choices[choices.size - 1].candidate.end }
}

pub spec fn score_of(choices: [Choice]) -> Int {
  last = choices.last() else return 0
  before = choices[..choices.size - 1]
  score_of(before) + last.candidate.points + bonus_between(before, last)
}

// The 3 and the 6 are README.md's, and are repeated here so that a slip in the code's is caught.
spec fn bonus_between(choices: [Choice], next: Choice) -> Int {
  if choices.size == 0 or end_of(choices) != next.candidate.start { return 0 }
  is_liked = (bond_of(choices) == :anchor and next.candidate.bond == :likes_anchor)
    or (bond_of(choices) == :likes_anchor and next.candidate.bond == :anchor)

  if is_liked { 3 + 6 } else { 3 }
}

// A shortlist has at most `limit` divisions, best first, and none of them twice.
pub spec fn is_shortlist(best: [Division], limit: Int) -> Bool {
  limit > 0 and best.size <= limit and every j in 0..best.size {
    every i in 0..j {
      best[i].score >= best[j].score and best[i].choices != best[j].choices
    }
  }
}

// Whether a shortlist has a division, or is full of others that are at least as good.
pub spec fn accounts_for(best: [Division], choices: [Choice], limit: Int) -> Bool {
  (any division in best { division.choices == choices }) or reaches(best, limit, score_of(choices))
}

// Whether a shortlist has `count` divisions that score at least `score`.
pub spec fn reaches(best: [Division], count: Int, score: Int) -> Bool {
  0 < count <= best.size and best[count - 1].score >= score
}
