// Whether a reading's state and postcode agree.

import addressreader { Definition, Options, PostcodeCheck, Region, parse }
import ./helpers { summary }
import ./regions { england, state, united_states }

fn check(definition: Definition, text: Str) -> PostcodeCheck {
  :clear(reading, _) = parse(Region(definition), text) else panic("not clear")
  reading.postcode_check
}

test check {
  united_states(), "12 Main St Austin TX 78701"              => :agrees
  united_states(), "Austin TX 78701-1234"                    => :agrees
  united_states(), "Austin TX ７８７０１"                    => :agrees
  united_states(), "12 Main St, Austin, (texas) 10118"       => :disagrees
  united_states(), "Austin TX 17878"                         => :disagrees
  united_states(), "12 Main St Austin 78701"                 => :unchecked
  united_states(), "12 Main St Austin TX"                    => :unchecked
  england(), "14 High St, Sale, Greater Manchester, M33 2AB" => :agrees
  england(), "14 High St, Sale, Greater Manchester, m332ab"  => :agrees
  england(), "14 High St, Sale, Greater Manchester, MK9 2AB" => :disagrees
  england(), "14 High St York N Yorks YO1 7HH"               => :unchecked
}

test "a beginning may have a break, and may be a whole postcode" {
  beginning = each("M3 3", "m3-#", "M3 3AB")
  region = Definition { ..england(), states: [state("Salford", [], [beginning])] }
  expect check(region, "Salford {each("M3 3AB", "M33AB")}") == :agrees
  expect check(region, "Salford M4 3AB") == :disagrees
}

test "a break that's typed has to be in the beginning too" {
  region = Definition { ..england(), states: [state("Trafford", [], ["M33"])] }
  expect check(region, "Trafford M3 3AB") == :disagrees
}

test "each rival has its own check, whichever field comes first" {
  region = Region(Definition { ..united_states(), order: [:postcode, :state] })
  readings = parse(region, "78701, TX, NY", Options { max_readings: 99, margin: 99 }).readings()
  expect readings.map(each => each.postcode_check)
    == [PostcodeCheck.agrees, :disagrees, :unchecked, :unchecked, :unchecked]
}

test "a postcode that disagrees changes neither the fields nor the score" {
  region = Region(england())
  right = parse(region, "14 High St, Sale, Greater Manchester, M33 2AB").readings()[0]
  wrong = parse(region, "14 High St, Sale, Greater Manchester, MK9 2AB").readings()[0]
  expect summary(right)
    == "number=14 | street=High St | town=Sale | state=Greater Manchester | postcode=M33 2AB"
  expect summary(wrong) == summary(right).replace("M33", "MK9") and wrong.score == right.score
}
