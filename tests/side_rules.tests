// Tries the rules for a unit on either side on generated addresses. They're worked out here from
// the two orders that a caller could have defined, and not from the parser's own judgments.

import addressreader { Definition, Field, Options, Reading, Region, parse }
import ./helpers { all_readings, text_of }
import ./regions { britain, either_side, united_states }

// Each order, and the same with its unit on the other side.
const orders: List<(List<Field>, List<Field>)> = [
  ([:unit, :number, :street, :town, :postcode], [:number, :street, :unit, :town, :postcode]),
  ([:number, :street, :unit, :town, :state], [:unit, :number, :street, :town, :state]),
  ([:street, :number, :unit, :postcode, :town], [:unit, :street, :number, :postcode, :town]),
  ([:state, :town, :unit, :street, :number], [:state, :town, :street, :number, :unit]),
]

type Order = Size where it < 4

const vocabulary: List<Text> = [
  "12", "12", "4/12", "Oak", "Main St", "Main St", "Flat", "Apt 4", "#B", "Apt4", "2nd", "Fl",
  "Austin", "78701", "TX", ",", ",",
]

type Picks = List<u8> where it.size <= 6

// Many short addresses fit in one run of a test.
type Batch = List<Picks> where it.size <= 12

fn has_unit_word(reading: Reading) -> Bool {
  reading.get(:unit) is some(unit) and ["Fl", "Apt", "#"].any(word => unit.text.contains(word))
}

// Returns the usual order's readings, and then those that only the other order has.
fn readings_of_both(usual: [Reading], other: [Reading]) -> List<Reading> {
  usual + other.filter(
    reading => has_unit_word(reading) and not usual.any(each => each.parts == reading.parts)
  )
}

fn regions_for(order: Order) -> (Region, Region, Region) {
  usual = Definition { ..united_states(), order: orders[order].0 }
  (
    Region(either_side(usual)),
    Region(usual),
    Region(Definition { ..usual, order: orders[order].1 }),
  )
}

test "the readings are those of both orders, but for a slash's unit in the second" (
  order: Order,
  batch: Batch,
) {
  (region, usual, other) = regions_for(order)
  for picks in batch {
    text = text_of(picks, vocabulary)
    both = readings_of_both(all_readings(usual, text), all_readings(other, text))
    expected = both.map(reading => reading.parts)
    found = all_readings(region, text).map(reading => reading.parts)
    expect found.size == expected.size and expected.all(parts => found.has(parts))
  }
}

// A label stays whole if no reading stops at its slash.
fn has_whole_label(reading: Reading, all: [Reading]) -> Bool {
  unit = reading.get(:unit) else return false
  unit.text.ends_with("/12") and not all.any(each => each.get(:unit)?.span.end == unit.span.end - 3)
}

// The second half of such a label earns its 2 points only if every best reading has the label. That
// depends on which readings there are, so it's taken out for each order, and put back for both.
fn with_second_half(points: Int, all: [Reading]) -> List<Reading> {
  top = all.map(reading => reading.score).max()
  is_earned = all.all(reading => reading.score != top or has_whole_label(reading, all))
  all.map(reading => if is_earned and has_whole_label(reading, all) {
    Reading { ..reading, score: reading.score + points }
  } else {
    reading
  })
}

fn expect_scores_of_both(regions: (Region, Region, Region), text: Str) {
  (region, usual, other) = regions
  both = readings_of_both(
    with_second_half(-2, all_readings(usual, text)),
    with_second_half(-2, all_readings(other, text)),
  )

  expected = with_second_half(2, both).sorted_by(reading => -reading.score)
  scores = expected.map(reading => reading.score)
  outcome = parse(region, text, Options { max_readings: 3, margin: 10_000 })
  expect outcome.readings().all(reading => expected.has(reading))
  expect outcome.readings().map(reading => reading.score) == scores.first_items(3)
  expect (outcome is :ambiguous(_)) == (scores.size > 1 and scores[0] == scores[1])
}

test "where nothing is overruled, they have the same scores, and the best are offered" (
  order: Order,
  batch: Batch,
) {
  regions = regions_for(order)
  for picks in batch {
    typed = text_of(picks, vocabulary)
    text = typed.replace(",", "").replace("TX", "").replace("Fl ", "Floor ").trim_suffix("Fl")
    expect_scores_of_both(regions, text)
  }
}

// Few generated texts have a label that stays whole.
test "so they do with a whole label, but for its 2 points" {
  regions = regions_for(each(0..orders.size))
  for before in ["", "Apt 4 ", "Austin "] {
    for pair in ["12 Oak", "12 Main St", "Oak 12", "Main St 12", "78701 Oak"] {
      for after in ["", " Oak", " Austin", " Apt 4", " Flat 4/12"] {
        expect_scores_of_both(regions, "{before}{pair} Flat 4/12{after}")
      }
    }
  }
}

test "every form of unit earns the same, and is written out the same, in either place" {
  unit = each(
    "Flat 2",
    "flat b",
    "Apt. 4B",
    "Apt.4",
    "Apt4",
    "Apt-4",
    "#4",
    "#B",
    "Apt#4",
    "Apt # 4",
    "Flat 2/1",
    "2nd Fl",
    "3. Fl",
    "2nd Floor Flat 3",
    "2nd Floor#3",
    "(Apt 2)",
    "\"Apt 2\"",
  )

  (order, _) = each(orders)
  region = Region(either_side(Definition { ..britain(), order, ordinal_endings: ["."] }))
  name = each("High St", "Broadway")
  pair = if order.find(:number) is some(at) and order.get(at + 1) == :street {
    "14 {name}"
  } else {
    "{name} 14"
  }

  gap = each(" ", ", ")
  :clear(before, _) = parse(region, "{unit}{gap}{pair}") else panic("not clear before")
  :clear(after, _) = parse(region, "{pair}{gap}{unit}") else panic("not clear after")
  expect before.get(:unit)?.text == unit and after.get(:unit)?.text == unit
  expect before.get(:unit)?.in_full == after.get(:unit)?.in_full
  expect before.score == after.score and before.leftovers.is_empty() and after.leftovers.is_empty()
}
