// Tries the rules for a unit on either side on generated addresses. They're worked out here from
// the two orders that a caller could have defined, and not from the parser's own judgments.

import addressreader { Definition, Field, Options, Reading, Region, parse }
import ./helpers { all_readings, text_of }
import ./regions { britain, either_side, united_states }

// Each order, and the same with its unit on the other side.
const orders: List<(List<Field>, List<Field>)> = [
  ([:unit, :number, :street, :town, :postcode], [:number, :street, :unit, :town, :postcode]),
  ([:number, :street, :unit, :town, :state], [:unit, :number, :street, :town, :state]),
  ([:street, :number, :unit, :postcode, :town], [:unit, :street, :number, :postcode, :town]),
  ([:state, :town, :unit, :street, :number], [:state, :town, :street, :number, :unit]),
]

type Order = Size where it < 4

const vocabulary: List<Text> = [
  "12", "12", "4/12", "Oak", "Main St", "Main St", "Flat", "Apt 4", "#B", "Apt4", "2nd", "Fl",
  "Austin", "78701", "TX", ",", ",",
]

type Picks = List<u8> where it.size <= 6

// Many short addresses fit in one run of a test.
type Batch = List<Picks> where it.size <= 12

fn has_unit_word(reading: Reading) -> Bool {
  reading.get(:unit) is some(unit) and ["Fl", "Apt", "#"].any(word => unit.text.contains(word))
}

// Returns the usual order's readings, and then those that only the other order has.
fn readings_of_both(usual: Region, other: Region, text: Str) -> List<Reading> {
  found = all_readings(usual, text)
  found + all_readings(other, text).filter(
    reading => has_unit_word(reading) and not found.any(each => each.parts == reading.parts)
  )
}

fn regions_for(order: Order) -> (Region, Region, Region) {
  usual = Definition { ..united_states(), order: orders[order].0 }
  (
    Region(either_side(usual)),
    Region(usual),
    Region(Definition { ..usual, order: orders[order].1 }),
  )
}

test "the readings are those of both orders, but for a slash's unit in the second" (
  order: Order,
  batch: Batch,
) {
  (region, usual, other) = regions_for(order)
  for picks in batch {
    text = text_of(picks, vocabulary)
    expected = readings_of_both(usual, other, text).map(reading => reading.parts)
    found = all_readings(region, text).map(reading => reading.parts)
    expect found.size == expected.size and expected.all(parts => found.has(parts))
  }
}

// What such a label earns depends on whether the order lets the best reading have it.
fn may_keep_label_whole(text: Str) -> Bool {
  ["Flat 4/12", "Floor 4/12"].any(flat => {
    (before, after) = text.cut_text(flat)
    after is not none and (before.contains("12") or before.contains("78701"))
  })
}

test "where nothing is overruled, they have the same scores, and the best are offered" (
  order: Order,
  batch: Batch,
) {
  (region, usual, other) = regions_for(order)
  for picks in batch {
    typed = text_of(picks, vocabulary)
    text = typed.replace(",", "").replace("TX", "").replace("Fl ", "Floor ").trim_suffix("Fl")
    if may_keep_label_whole(text) { continue }
    expected = readings_of_both(usual, other, text).sorted_by(reading => -reading.score)
    scores = expected.map(reading => reading.score)
    outcome = parse(region, text, Options { max_readings: 3, margin: 10_000 })
    expect outcome.readings().all(reading => expected.has(reading))
    expect outcome.readings().map(reading => reading.score) == scores.first_items(3)
    expect (outcome is :ambiguous(_)) == (scores.size > 1 and scores[0] == scores[1])
  }
}

test "every form of unit earns the same, and is written out the same, in either place" {
  unit = each(
    "Flat 2",
    "flat b",
    "Apt. 4B",
    "Apt.4",
    "Apt4",
    "Apt-4",
    "#4",
    "#B",
    "Apt#4",
    "Apt # 4",
    "Flat 2/1",
    "2nd Fl",
    "3. Fl",
    "2nd Floor Flat 3",
    "2nd Floor#3",
    "(Apt 2)",
    "\"Apt 2\"",
  )

  (order, _) = each(orders)
  region = Region(either_side(Definition { ..britain(), order, ordinal_endings: ["."] }))
  name = each("High St", "Broadway")
  pair = if order.find(:number) is some(at) and order.get(at + 1) == :street {
    "14 {name}"
  } else {
    "{name} 14"
  }

  gap = each(" ", ", ")
  :clear(before, _) = parse(region, "{unit}{gap}{pair}") else panic("not clear before")
  :clear(after, _) = parse(region, "{pair}{gap}{unit}") else panic("not clear after")
  expect before.get(:unit)?.text == unit and after.get(:unit)?.text == unit
  expect before.get(:unit)?.in_full == after.get(:unit)?.in_full
  expect before.score == after.score and before.leftovers.is_empty() and after.leftovers.is_empty()
}
