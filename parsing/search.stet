// Finds the best ways to divide the words into fields. It knows nothing about addresses: it's given
// each field's candidates, and chooses at most one for each, in order and without overlaps.
//
// What a candidate adds to a score depends only on whether it touches the one before it. So it's
// enough to remember the best few divisions that end at each word, and the search takes linear
// time.

// A run of words that could be a field, from `start` up to but not including `end`.
pub data Candidate { start: Size, end: Size, points: Int } where start < end

// A slot is a position in the region's field order.
pub data Choice { slot: Size, candidate: Candidate }

pub data Division { choices: List<Choice>, score: Int }

// What two fields earn for having no leftover words between them.
const touching_points = 3

// Returns the `limit` best divisions that have at least one field, best first. `slots` has each
// field's candidates, sorted by their starts.
pub fn best_divisions(slots: [List<Candidate>], word_count: Size, limit: Size) -> List<Division> {
  var ending_at = List.filled(word_count + 1, List<Division>())
  for slot, candidates in slots { ending_at = with_slot(ending_at, slot, candidates, limit) }

  var best = List<Division>()
  for divisions in ending_at { offer_all(edit best, divisions, limit) }
  best
}

// Given the best divisions that end at each word, returns those that may use one more slot.
fn with_slot(
  ending_at: [List<Division>],
  slot: Size,
  candidates: [Candidate],
  limit: Size,
) -> List<List<Division>> {
  require every i in 1..candidates.size { candidates[i - 1].start <= candidates[i].start }

  var grown = copy ending_at

  // These are the best divisions that end before the word `passed`.
  var earlier: List<Division> = [Division { choices: [], score: 0 }], passed = 0
  for candidate in candidates {
    while passed < candidate.start {
      offer_all(edit earlier, ending_at[passed], limit)
      passed += 1
    }

    choice = Choice { slot, candidate }
    offer_extended(edit grown[candidate.end], ending_at[passed], choice, touching_points, limit)
    offer_extended(edit grown[candidate.end], earlier, choice, 0, limit)
  }

  grown
}

fn offer_extended(
  edit best: List<Division>,
  divisions: [Division],
  choice: Choice,
  bonus: Int,
  limit: Size,
) {
  for division in divisions {
    score = division.score + choice.candidate.points + bonus
    if has_room(best, score, limit) {
      insert(edit best, Division { choices: division.choices + [choice], score }, limit)
    }
  }
}

fn offer_all(edit best: List<Division>, divisions: [Division], limit: Size) {
  for division in divisions {
    if has_room(best, division.score, limit) { insert(edit best, division, limit) }
  }
}

fn has_room(best: [Division], score: Int, limit: Size) -> Bool {
  best.size < limit or (best.last() is some(worst) and worst.score < score)
}

fn insert(edit best: List<Division>, take division: Division, limit: Size) {
  at = best.find_where(other => other.score < division.score) else best.size
  best.insert(at, division)
  best.truncate(limit)
}
