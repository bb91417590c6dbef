fn candidate(start: Size, end: Size, points: Int) -> Candidate { Candidate { start, end, points } }

fn scores(slots: [List<Candidate>], limit: Size) -> List<Int> {
  best_divisions(slots, word_count, limit).map(division => division.score)
}

test "without candidates there's no division" { expect scores([[], []], 5) == [] }

test "fields that touch earn more than fields that don't" {
  expect scores([[candidate(0, 1, 10)], [candidate(1, 2, 20)]], 5) == [33, 20, 10]
  expect scores([[candidate(0, 1, 10)], [candidate(2, 3, 20)]], 5) == [30, 20, 10]
}

test "fields that overlap or are out of order aren't combined" {
  expect scores([[candidate(0, 2, 10)], [candidate(1, 3, 20)]], 5) == [20, 10]
  expect scores([[candidate(1, 2, 10)], [candidate(0, 1, 20)]], 5) == [20, 10]
}

test "a candidate that likes an anchor earns more by touching one" {
  anchor = Candidate { ..candidate(0, 1, 10), bond: :anchor }
  expect scores([[anchor], [Candidate { ..candidate(1, 2, 20), bond: :likes_anchor }]], 1) == [39]
  expect scores([[anchor], [Candidate { ..candidate(2, 3, 20), bond: :likes_anchor }]], 1) == [30]
}

test "a candidate that needs an anchor isn't chosen without one, however much it would earn" {
  needy = Candidate { ..candidate(0, 1, 20), bond: :needs_anchor_after }
  anchor = Candidate { ..candidate(1, 2, 10), bond: :anchor }
  expect scores([[needy], [anchor], [candidate(1, 2, 30)]], 5) == [33, 30, 10]
}

test "a candidate that needs a landmark may touch it on either side, but has to touch one" {
  before = Candidate { ..candidate(0, 1, 1), bond: :landmark }
  needy = Candidate { ..candidate(1, 2, 20), bond: :needs_landmark }
  after = Candidate { ..candidate(2, 3, 2), bond: :landmark }
  expect scores([[before], [needy], [after]], 9) == [29, 25, 24, 3, 2, 1]
  expect scores([[needy], [Candidate { ..candidate(3, 4, 2), bond: :landmark }]], 9) == [2]
}

test "a candidate that needs a backer may have it anywhere, but has to have one" {
  (first, last): (Backing, Backing) = each((:backer, :needs_backer), (:needs_backer, :backer))
  slots: List<List<Candidate>> = [
    [Candidate { ..candidate(0, 1, 10), backing: first }],
    [candidate(2, 3, 1)],
    [Candidate { ..candidate(4, 5, 10), backing: last }],
  ]
  expect scores(slots, 9) == [21, 20, 11, 10, 1]
}

// The ranges are small so that candidates often touch, overlap and tie.
const word_count = 7

data Drawn { slot: Size, start: Size, extra_words: Size, points: Int, bond: Bond, backing: Backing }
  where slot < 4 and start < 6 and extra_words < 2 and -2 <= points <= 4

type Draw = List<Drawn> where it.size <= 24
type Limit = Size where 1 <= it <= 8

// Lists every division, by trying every candidate after every division of the earlier slots.
fn all_divisions(slots: [List<Candidate>]) -> List<Division> {
  var all: List<Division> = [Division { choices: [], score: 0 }]
  for slot, candidates in slots {
    for division in copy all {
      for next in candidates {
        end = division.choices.last()?.candidate.end else -1
        if end > next.start { continue }
        bonds = [division.choices.last()?.candidate.bond else :free, next.bond]
        joint = if bonds.has(:anchor) and bonds.has(:likes_anchor) { 9 } else { 3 }
        score = division.score + next.points + if end == next.start { joint } else { 0 }
        all.push(Division { choices: division.choices + [Choice { slot, candidate: next }], score })
      }
    }
  }

  all.filter(division => not division.choices.is_empty() and meets_needs(division.choices))
}

fn meets_needs(choices: [Choice]) -> Bool {
  chosen = choices.map(choice => choice.candidate)
  anchors = chosen.filter(each => each.bond == :anchor)
  landmarks = chosen.filter(each => each.bond == :landmark)
  backings = chosen.map(each => each.backing)
  if backings.has(:needs_backer) and not backings.has(:backer) { return false }
  chosen.all(each => match each.bond {
    :needs_anchor_before => anchors.any(anchor => anchor.end == each.start)
    :needs_anchor_after => anchors.any(anchor => anchor.start == each.end)
    :needs_landmark => landmarks.any(mark => mark.end == each.start or mark.start == each.end)
    else => true
  })
}

fn slots_of(draw: [Drawn]) -> List<List<Candidate>> {
  var slots = List.filled(4, List<Candidate>())
  for drawn in draw.sorted_by(drawn => drawn.start) {
    end = drawn.start + 1 + drawn.extra_words
    slots[drawn.slot].push_unique(Candidate {
      start: drawn.start,
      end,
      points: drawn.points,
      bond: drawn.bond,
      backing: drawn.backing,
    })
  }

  slots
}

test "the search agrees with trying every division" (draw: Draw, limit: Limit) {
  slots = slots_of(draw)
  all = all_divisions(slots).sorted_by(division => -division.score)
  found = best_divisions(slots, word_count, limit)
  expect found.map(division => division.score) == all.first_items(limit).map(each => each.score)
  expect found.all(division => all.has(division) and found.count(each => each == division) == 1)
}

test "merging two searches gives the best of both, and none twice" (draw: Draw, limit: Limit) {
  ones = slots_of(draw.filter(drawn => drawn.slot != 0))
  others = slots_of(draw.filter(drawn => drawn.slot != 3))
  var all = all_divisions(ones)
  for division in all_divisions(others) { all.push_unique(division) }
  all.sort_by(division => -division.score)

  found = merged(
    best_divisions(ones, word_count, limit),
    best_divisions(others, word_count, limit),
    limit,
  )
  expect found.map(division => division.score) == all.first_items(limit).map(each => each.score)
  expect found.all(division => all.has(division) and found.count(each => each == division) == 1)
}
