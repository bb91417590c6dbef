// Finds the best ways to divide the words into fields. It knows nothing about addresses: it's given
// each field's candidates, and chooses at most one for each, in order and without overlaps.
//
// Whether a candidate may come next, and what it adds to a score, depend only on whether it touches
// the one before it, and on the stage that the division has reached. So it's enough to remember the
// best few divisions that end at each word in each stage, and the search takes linear time.

part search_proof

// How a candidate depends on its neighbors. One that likes an anchor earns more by touching one, on
// either side. One that needs an anchor is only ever chosen with one touching it on that side. One
// that needs a landmark may touch it on either side.
pub type Bond =
  | free
  | anchor
  | likes_anchor
  | needs_anchor_before
  | needs_anchor_after
  | landmark
  | needs_landmark

const bond_count = Bond.all.size

// One that needs a backer is only ever chosen with one, though they needn't be neighbors. A
// division has the last of these that any of its candidates has.
pub type Backing = neutral | needs_backer | backer

const stage_count = bond_count * Backing.all.size

// A run of words that could be a field, from `start` up to but not including `end`.
pub data Candidate {
  start: Size,
  end: Size,
  points: Int,
  bond: Bond = :free,
  backing: Backing = :neutral,
} where start < end and -most_points * (end - start) <= points <= most_points * (end - start)

pub fn Candidate.run(self) -> (Size, Size) { (@start, @end) }

// No word earns or loses more than this, which is why a score can't overflow.
const most_points = 50

// A slot is a position in the region's field order.
pub data Choice { slot: Size, candidate: Candidate }

pub type Division { pub readonly choices: List<Choice>, pub readonly score: Int }
  claim is_in_sequence(@choices) and @score == score_of(@choices)
  claim @score.abs() <= (most_points + touching_points + anchor_points) * end_of(@choices)

// Returns the same division, with other numbers for its slots.
pub fn Division.renumbered(self, slot_for: pure fn(Size) -> Size) -> Division {
  claim result.score == @score and have_same_candidates(result.choices, @choices)
  claim every i in 0..@choices.size { result.choices[i].slot == slot_for(@choices[i].slot) }

  choices = @choices.map(choice => Choice { ..choice, slot: slot_for(choice.slot) })
  Division { choices, score: @score }
}

// The best divisions in each stage. Most addresses reach only the first few stages, so a row stops
// after the last one that it needs.
type Row = List<List<Division>>

// A row for each word, of the divisions that end there. Each slot changes few of them, and shares
// the rest.
type Table = List<Frozen<Row>>

// What two fields earn for having no leftover words between them.
const touching_points = 3

// What they earn on top of that, if one is an anchor and the other likes it.
pub const anchor_points = 6

// Returns what two candidates earn by touching, or none if they can't be neighbors.
table joint_points(first: Bond, second: Bond) -> Int? {
  :anchor             | :likes_anchor        => touching_points + anchor_points
  :likes_anchor       | :anchor              => touching_points + anchor_points
  :anchor             | :needs_anchor_before => touching_points
  :needs_anchor_after | :anchor              => touching_points
  :needs_landmark     | :landmark            => touching_points
  _                   | :needs_anchor_before => none
  :needs_anchor_after | _                    => none
  :needs_landmark     | _                    => none
  _                   | _                    => touching_points
}

// A stage is a division's backing and the bond that it ends with, as a position in a row.
fn stage(backing: Backing, bond: Bond) -> Int { bond_count * Int(backing) + Int(bond) }

fn bond_in(stage: Size) -> Bond { Bond.all[stage % bond_count] }

fn backing_in(stage: Size) -> Backing {
  require stage < stage_count

  Backing.all[stage / bond_count]
}

// Returns the stage that a division moves to by adding a candidate.
fn stage_after(from: Size, next: Candidate) -> Int {
  require from < stage_count

  backing = if Int(next.backing) > Int(backing_in(from)) { next.backing } else { backing_in(from) }
  is_met = next.bond == :needs_landmark and bond_in(from) == :landmark
  stage(backing, if is_met { :free } else { next.bond })
}

// Returns what a candidate earns by following a division, or none if it can't follow it.
fn bonus_after(from: Size, next: Candidate, do_touch: Bool) -> Int? {
  if do_touch { return joint_points(bond_in(from), next.bond) }
  if next.bond == :needs_anchor_before { none } else { 0 }
}

// Returns the `limit` best divisions that have at least one field, best first. `slots` has each
// field's candidates, sorted by their starts.
pub fn best_divisions(slots: [List<Candidate>], word_count: Size, limit: Size) -> List<Division> {
  require limit > 0
  proved require every candidates in slots {
    are_sorted(candidates) and every candidate in candidates { candidate.end <= word_count }
  }

  claim is_shortlist(result, limit)
  claim every division in result { is_division(division.choices, slots, slots.size) }
  claim every choices: [Choice] {
    if is_division(choices, slots, slots.size) { accounts_for(result, choices, limit) }
  }

  var ending_at = List.filled(word_count + 1, Frozen.of(Row()))
  for slot in 0..slots.size {
    // Each row has the best divisions that end there and use only the slots so far.
    invariant ending_at.size == word_count + 1
    invariant is_sound(ending_at, slots, slot, limit) and is_complete(ending_at, slots, slot, limit)

    ending_at = with_slot(ending_at, slots, slot, limit)
  }

  var finished = Row()
  for end, row in ending_at {
    invariant are_best_before(finished, slots, slots.size, end, limit, has_empty: false)

    offer_finished(edit finished, row.value, limit)
  }

  backed(finished, limit)
}

// Returns the best of a row's divisions that lack no backer.
fn backed(row: Row, limit: Size) -> List<Division> {
  proved require limit > 0, is_staged(row, false, limit)
  claim is_shortlist(result, limit)
  claim every kept in result {
    is_in(row, kept, false) and backing_of(kept.choices) != :needs_backer
  }

  claim every choices: [Choice] {
    if is_accounted_for(row, choices, false, limit) and backing_of(choices) != :needs_backer {
      accounts_for(result, choices, limit)
    }
  }

  var best = List<Division>()
  for done, divisions in row {
    invariant every kept in best {
      is_in(row, kept, false)
        and stage_of(kept.choices, false) < done
        and backing_of(kept.choices) != :needs_backer
    }

    // Nothing from the stages so far has been lost, unless it lacks a backer.
    invariant every choices: [Choice] {
      if is_accounted_for(row, choices, false, limit)
          and stage_of(choices, false) < done
          and backing_of(choices) != :needs_backer {
        accounts_for(best, choices, limit)
      }
    }

    if backing_in(done) != :needs_backer { offer_all(edit best, divisions, limit) }
  }

  best
}

// Returns the `limit` best divisions of two searches, with any that both found just once.
pub fn merged(ones: [Division], others: [Division], limit: Size) -> List<Division> {
  proved require is_shortlist(ones, limit), is_shortlist(others, limit)
  claim is_shortlist(result, limit)
  claim every kept in result { ones.has(kept) or others.has(kept) }
  claim every choices: [Choice] {
    if accounts_for(ones, choices, limit) or accounts_for(others, choices, limit) {
      accounts_for(result, choices, limit)
    }
  }

  var best = copy ones
  for index, division in others {
    // Each one so far has been kept, or else the list is full of others that are at least as good.
    invariant every i in 0..index { accounts_for(best, others[i].choices, limit) }

    is_new = best.all(kept => kept.choices != division.choices)
    if is_new and has_room(best, division.score, limit) { insert(edit best, division, limit) }
  }

  proof fills_up(best, others, limit)
  best
}

// Returns the divisions that are at most `margin` points behind the first.
pub fn within_margin(best: [Division], margin: Size) -> [Division] {
  require not best.is_empty()
  proved require is_shortlist(best, best.size)
  claim 0 < result.size <= best.size and result == best[..result.size]
  claim every i in 0..best.size {
    (i < result.size) == (best[0].score - best[i].score <= margin)
  }

  best[..best.find_where(division => best[0].score - division.score > margin) else best.size]
}

// Given the best divisions that end at each word, returns those that may use one more slot.
fn with_slot(ending_at: Table, slots: [List<Candidate>], slot: Size, limit: Size) -> Table {
  require slot < slots.size, limit > 0
  proved require are_sorted(slots[slot]),
    every candidate in slots[slot] { candidate.end < ending_at.size }
  proved require is_sound(ending_at, slots, slot, limit), is_complete(ending_at, slots, slot, limit)
  claim result.size == ending_at.size
  claim is_sound(result, slots, slot + 1, limit) and is_complete(result, slots, slot + 1, limit)

  var grown = copy ending_at

  // These are the best divisions that end before the word `passed`, and need nothing to touch them.
  var earlier: Row = [[Division { choices: [], score: 0 }]], passed = 0
  for index, candidate in slots[slot] {
    invariant grown.size == ending_at.size and is_sound(grown, slots, slot + 1, limit)
    invariant is_complete(grown, slots, slot, limit)
    invariant has_tried(grown, slots, slot, index, limit)
    invariant has_only_tried(grown, slots[slot], slot, index)

    // The candidates are sorted, so `earlier` only has to take in more words as they go by.
    invariant are_best_before(earlier, slots, slot, passed, limit, has_empty: true)
    invariant if index < slots[slot].size { passed <= slots[slot][index].start }

    while passed < candidate.start {
      invariant are_best_before(earlier, slots, slot, passed, limit, has_empty: true)

      offer_finished(edit earlier, ending_at[passed].value, limit)
      passed += 1
    }

    choice = Choice { slot, candidate }
    touching = ending_at[candidate.start].value
    grown[candidate.end].edit_value(row => {
      offer_choice(edit row, touching, earlier, slots, choice, limit)
    })
  }

  grown
}

// Offers the divisions that end with a choice, given those that touch it and those that end
// earlier.
fn offer_choice(
  edit row: Row,
  touching: Row,
  earlier: Row,
  slots: [List<Candidate>],
  choice: Choice,
  limit: Size,
) {
  spec slot = choice.slot
  spec start = choice.candidate.start
  spec end = choice.candidate.end

  proved require limit > 0, slot < slots.size, slots[slot].has(choice.candidate)
  proved require is_sound_row(row, slots, slot + 1, end, limit)
  proved require is_sound_row(touching, slots, slot, start, limit)
  proved require is_complete_row(touching, slots, slot, start, limit)
  proved require are_best_before(earlier, slots, slot, start, limit, has_empty: true)
  proved require every divisions in row {
    every kept in divisions { kept.choices.last() != choice }
  }

  claim is_sound_row(row, slots, slot + 1, end, limit) and keeps_accounts(row, old row, true, limit)
  claim every divisions in row {
    every kept in divisions { is_in(old row, kept, true) or kept.choices.last() == choice }
  }

  claim every choices: [Choice] {
    if is_begun(choices, slots, slot + 1) and choices.last() == choice {
      is_accounted_for(row, choices, true, limit)
    }
  } by {
    if choices.size > 0 { begins_with_division(choices, slots) }
  }

  // Adding the choice to a division of either kind makes a division.
  proof stays_begun(touching, choice, slots)
  proof stays_begun(earlier, choice, slots)
  offer_after(edit row, touching, choice, true, limit)
  prove is_sound_row(row, slots, slot + 1, end, limit)
  offer_after(edit row, earlier, choice, false, limit)
}

// Offers each of the divisions that a choice may follow, with that choice added. Either all of them
// touch it or none does.
fn offer_after(edit row: Row, before: Row, choice: Choice, do_touch: Bool, limit: Size) {
  proved require limit > 0, is_staged(row, true, limit), is_staged(before, do_touch, limit)
  proved require every divisions in before {
    every division in divisions { comes_before(division.choices, choice, do_touch) }
  }

  proved require every divisions in row {
    every kept in divisions {
      not (kept.choices.last() == choice
        and touches(all_but_last(kept.choices), choice) == do_touch)
    }
  }

  claim is_staged(row, true, limit) and keeps_accounts(row, old row, true, limit)
  claim every divisions in row {
    every kept in divisions {
      is_in(old row, kept, true) or is_joined(kept, before, choice, before.size)
    }
  }

  claim has_joined(row, before, choice, do_touch, before.size, limit)

  for from, divisions in before {
    invariant is_staged(row, true, limit) and keeps_accounts(row, old row, true, limit)
    invariant every each in row {
      every kept in each {
        is_in(old row, kept, true) or is_joined(kept, before, choice, from)
      }
    }

    invariant has_joined(row, before, choice, do_touch, from, limit)

    prove every choices: [Choice] {
      if comes_before(choices, choice, do_touch) and stage_of(choices, do_touch) == from {
        is_step(choices, choice, do_touch, from)
      }
    } by {
      stage_says_enough(choices, choice, do_touch, from)
    }

    if divisions.is_empty() { continue }
    bonus = bonus_after(from, choice.candidate, do_touch) else continue
    to = stage_after(from, choice.candidate)
    row.grow_to(to + 1, [])
    offer_extended(edit row[to], divisions, choice, bonus, limit)
  }
}

// Offers the divisions that need nothing to touch them. From a distance, all of them are free.
fn offer_finished(edit finished: Row, row: Row, limit: Size) {
  proved require limit > 0, is_staged(finished, false, limit), is_staged(row, true, limit)
  proved require every divisions in finished {
    every kept in divisions {
      every each in row {
        every division in each { kept.choices != division.choices }
      }
    }
  }

  claim is_staged(finished, false, limit) and keeps_accounts(finished, old finished, false, limit)
  claim every divisions in finished {
    every kept in divisions {
      is_in(old finished, kept, false) or is_finished(kept, row, row.size)
    }
  }

  claim has_finished(finished, row, row.size, limit)

  for from, divisions in row {
    invariant is_staged(finished, false, limit)
      and keeps_accounts(finished, old finished, false, limit)
    invariant every each in finished {
      every kept in each {
        is_in(old finished, kept, false) or is_finished(kept, row, from)
      }
    }

    // Nothing from the stages so far has been lost, unless it's still waiting for a neighbor.
    invariant has_finished(finished, row, from, limit)

    if divisions.is_empty() or bond_in(from) is :needs_anchor_after | :needs_landmark { continue }
    to = stage(backing_in(from), :free)
    finished.grow_to(to + 1, [])
    offer_all(edit finished[to], divisions, limit)
  }
}

// Offers each of the divisions with one more choice at its end.
fn offer_extended(
  edit best: List<Division>,
  divisions: [Division],
  choice: Choice,
  bonus: Int,
  limit: Size,
) {
  proved require is_shortlist(best, limit), is_shortlist(divisions, limit)
  proved require every division in divisions {
    can_precede(division.choices, choice) and bonus_between(division.choices, choice) == bonus
  }

  proved require every kept in best {
    every division in divisions { kept.choices != division.choices + [choice] }
  }

  claim improves_on(best, old best, limit)
  claim every kept in best {
    (old best).has(kept) or any each in divisions { kept.choices == each.choices + [choice] }
  }

  claim every choices: [Choice] {
    if accounts_for(divisions, choices, limit) and bonus_between(choices, choice) == bonus {
      accounts_for(best, choices + [choice], limit)
    }
  }

  for index, division in divisions {
    invariant improves_on(best, old best, limit)

    invariant every kept in best {
      (old best).has(kept) or any i in 0..index { kept.choices == divisions[i].choices + [choice] }
    }

    invariant index == 0
      or reaches(best, index, divisions[index - 1].score + choice.candidate.points + bonus)

    score = division.score + choice.candidate.points + bonus
    if has_room(best, score, limit) {
      insert(edit best, Division { choices: division.choices + [choice], score }, limit)
    }
  }
}

fn offer_all(edit best: List<Division>, divisions: [Division], limit: Size) {
  proved require is_shortlist(best, limit), is_shortlist(divisions, limit)
  proved require every kept in best {
    every division in divisions { kept.choices != division.choices }
  }

  claim improves_on(best, old best, limit)
  claim every kept in best { (old best).has(kept) or divisions.has(kept) }
  claim every choices: [Choice] {
    if accounts_for(divisions, choices, limit) { accounts_for(best, choices, limit) }
  }

  for index, division in divisions {
    invariant improves_on(best, old best, limit)
    invariant index == 0 or reaches(best, index, divisions[index - 1].score)
    invariant every kept in best {
      (old best).has(kept) or any i in 0..index { kept == divisions[i] }
    }

    if has_room(best, division.score, limit) { insert(edit best, division, limit) }
  }
}

fn has_room(best: [Division], score: Int, limit: Size) -> Bool {
  best.size < limit or (best.last() is some(worst) and worst.score < score)
}

fn insert(edit best: List<Division>, take division: Division, limit: Size) {
  proved require is_shortlist(best, limit), every kept in best { kept.choices != division.choices }
  claim improves_on(best, old best, limit)
  claim every kept in best { (old best).has(kept) or kept == old division }
  claim accounts_for(best, (old division).choices, limit)
  claim every count in 0..limit {
    if count == 0 or reaches(old best, count, (old division).score) {
      reaches(best, count + 1, (old division).score)
    }
  }

  at = best.find_where(other => other.score < division.score) else best.size
  best.insert(at, division)
  best.truncate(limit)
}

// The claims above are written in these terms.

// A field's candidates are sorted by their starts, and none comes twice.
pub spec fn are_sorted(candidates: [Candidate]) -> Bool {
  every j in 0..candidates.size {
    every i in 0..j {
      candidates[i].start <= candidates[j].start and candidates[i] != candidates[j]
    }
  }
}

// No words are a candidate for one field twice, whatever they earn.
pub spec fn runs_differ(found: [Candidate]) -> Bool {
  every j in 0..found.size {
    every i in 0..j {
      found[i].start != found[j].start or found[i].end != found[j].end
    }
  }
}

pub spec fn is_in_order(choices: [Choice]) -> Bool {
  every j in 0..choices.size {
    every i in 0..j {
      choices[i].slot < choices[j].slot and choices[i].candidate.end <= choices[j].candidate.start
    }
  }
}

// The choices follow one another in the text.
pub spec fn is_in_sequence(choices: [Choice]) -> Bool {
  every j in 0..choices.size {
    every i in 0..j { choices[i].candidate.end <= choices[j].candidate.start }
  }
}

pub spec fn have_same_candidates(ones: [Choice], others: [Choice]) -> Bool {
  ones.size == others.size and every i in 0..ones.size { ones[i].candidate == others[i].candidate }
}

// Whether some choices would be a division, if their slots came in that order.
pub spec fn is_chosen_among(choices: [Choice], slots: [List<Candidate>]) -> Bool {
  choices.size > 0
    and is_in_sequence(choices)
    and choices[0].candidate.bond != :needs_anchor_before
    and (every i in 1..choices.size { may_follow(choices[i - 1].candidate, choices[i].candidate) })
    and (every i in 0..choices.size - 1 { not lacks_landmark(choices, i) })
    and is_closed(choices)
    and backing_of(choices) != :needs_backer
    and every choice in choices {
      choice.slot < slots.size and slots[choice.slot].has(choice.candidate)
    }
}

// Whether some choices are a division that uses only the first `used` slots.
pub spec fn is_division(choices: [Choice], slots: [List<Candidate>], used: Int) -> Bool {
  is_begun(choices, slots, used) and is_closed(choices) and backing_of(choices) != :needs_backer
}

// The same, though the last choice may still need another to touch it, and a backer may be to come.
pub spec fn is_begun(choices: [Choice], slots: [List<Candidate>], used: Int) -> Bool {
  choices.size > 0
    and is_in_order(choices)
    and choices[0].candidate.bond != :needs_anchor_before
    and (every i in 1..choices.size { may_follow(choices[i - 1].candidate, choices[i].candidate) })
    and (every i in 0..choices.size - 1 { not lacks_landmark(choices, i) })
    and every choice in choices {
      choice.slot < used and choice.slot < slots.size and slots[choice.slot].has(choice.candidate)
    }
}

// The last choice needs nothing after it to touch it.
pub spec fn is_closed(choices: [Choice]) -> Bool {
  bond_of(choices) != :needs_anchor_after and not lacks_landmark(choices, choices.size - 1)
}

// One of the choices needs a landmark, and touches none.
pub spec fn lacks_landmark(choices: [Choice], i: Int) -> Bool {
  if not (0 <= i < choices.size) { return false }
  run = choices[i].candidate
  run.bond == :needs_landmark
    and not (i > 0
      and choices[i - 1].candidate.bond == :landmark
      and choices[i - 1].candidate.end == run.start)
    and not (i + 1 < choices.size
      and choices[i + 1].candidate.bond == :landmark
      and choices[i + 1].candidate.start == run.end)
}

pub spec fn backing_of(choices: [Choice]) -> Backing {
  if any choice in choices { choice.candidate.backing == :backer } { return :backer }
  if any choice in choices { choice.candidate.backing == :needs_backer } { return :needs_backer }
  :neutral
}

pub spec fn may_follow(first: Candidate, second: Candidate) -> Bool {
  do_touch = first.end == second.start
  (first.bond != :needs_anchor_after or (do_touch and second.bond == :anchor))
    and (second.bond != :needs_anchor_before or (do_touch and first.bond == :anchor))
}

pub spec fn bond_of(choices: [Choice]) -> Bond {
  if choices.size == 0 { :free } else { choices[choices.size - 1].candidate.bond }
}

pub spec fn end_of(choices: [Choice]) -> Int {
  if choices.size == 0 { 0 } else { choices[choices.size - 1].candidate.end }
}

pub spec fn score_of(choices: [Choice]) -> Int {
  last = choices.last() else return 0
  before = choices[..choices.size - 1]
  score_of(before) + last.candidate.points + bonus_between(before, last)
}

// The 3 and the 6 are README.md's, and are repeated here so that a slip in the code's is caught.
spec fn bonus_between(choices: [Choice], next: Choice) -> Int {
  if choices.size == 0 or end_of(choices) != next.candidate.start { return 0 }
  is_liked = (bond_of(choices) == :anchor and next.candidate.bond == :likes_anchor)
    or (bond_of(choices) == :likes_anchor and next.candidate.bond == :anchor)

  if is_liked { 3 + 6 } else { 3 }
}

// A shortlist has at most `limit` divisions, best first, and none of them twice.
pub spec fn is_shortlist(best: [Division], limit: Int) -> Bool {
  limit > 0 and best.size <= limit and every j in 0..best.size {
    every i in 0..j {
      best[i].score >= best[j].score and best[i].choices != best[j].choices
    }
  }
}

// Whether a shortlist has a division, or is full of others that are at least as good.
pub spec fn accounts_for(best: [Division], choices: [Choice], limit: Int) -> Bool {
  (any division in best { division.choices == choices }) or reaches(best, limit, score_of(choices))
}

// Whether a shortlist has `count` divisions that score at least `score`.
pub spec fn reaches(best: [Division], count: Int, score: Int) -> Bool {
  0 < count <= best.size and best[count - 1].score >= score
}
