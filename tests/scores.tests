// Each score is worked out from the table in README.md. A caller's `margin` is counted in these
// points.

import addressreader { Definition, Region, parse }
import ./regions { america, britain, england, france, germany, united_states }

fn top_score(definition: Definition, text: Str) -> Int {
  parse(Region(definition), text).readings()[0].score
}

test "a score is the sum of its evidence, its touching fields and its words" {
  expect top_score(britain(), "York") == 30 + 2
  expect top_score(britain(), "AL1 3XY") == 30 + 2 * 2
  expect top_score(britain(), "Flat 2") == 20 + 2 * 2
  expect top_score(britain(), "Apt4") == 20 + 2
  expect top_score(britain(), "14") == 10 + 2
  expect top_score(britain(), "Mill Rd") == 30 + 2 * 2
  expect top_score(britain(), "Old Mill Rd North") == 30 + 2 * 4
  expect top_score(france(), "rue Victor Hugo") == 30 + 2 * 3
  expect top_score(germany(), "Postweg") == 30 + 2
  expect top_score(britain(), "14 Broadway") == 10 + 10 + 3 + 2 * 2
  expect top_score(britain(), "14 Mill Rd") == 10 + 30 + 6 + 3 + 2 * 3
  expect top_score(germany(), "Postweg 14") == 30 + 6 + 10 + 3 + 2 * 2
  expect top_score(britain(), "4/12") == 6 + 10 + 3 + 2 * 2
  expect top_score(britain(), "York, AL1 3XY") == 30 + 30 + 3 + 2 * 3
  expect top_score(britain(), "York UK AL1 3XY") == 30 + 30 + 2 * 3
}

test "a town earns less before a street word, unless a comma is between them" {
  towns_only = Definition { ..britain(), order: [:town] }
  expect top_score(towns_only, "York Rd") == 20 + 2
  expect top_score(towns_only, "York, Rd") == 30 + 2
}

test "a longer number earns more, and a doubtful word earns nothing" {
  expect top_score(france(), "12 bis") == 12 + 2 * 2
  expect top_score(america(), "12 1/2") == 20 + 2 * 3
  expect top_score(america(), "12/14") == 10 + 2 * 2
  expect top_score(france(), "rue du 8 Mai") == 30 + 2 * 3

  readings = parse(Region(britain()), "Oak Ave Smallville Ct").readings()
  expect readings.first_where(reading => reading.leftovers.is_empty())?.score == 30 + 2 * 2
}

test "a state earns less than a town, and a town before one earns in full" {
  expect top_score(united_states(), "Smallville, TX") == 20 + 2
  expect top_score(england(), "York N Yorks") == 30 + 20 + 3 + 2 * 3
  expect top_score(united_states(), "Hartford CT") == 30 + 20 + 3 + 2 * 2
}
