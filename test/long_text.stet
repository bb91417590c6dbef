// Reads a megabyte of each kind of hostile text. That takes seconds while the time is linear, and
// would take hours if it were quadratic.

import addressreader { Definition, Region, State, Term }

const definition = Definition {
  order: [:unit, :number, :street, :town, :postcode],
  postcode_shapes: ["@@# #@@"],
  towns: ["York", "Street", "St Albans"],
  street_words_after: [Term { full: "Street", short: ["St"] }],
  street_endings: [Term { full: "Weg" }],
  unit_words: [Term { full: "Flat" }, Term { full: "#" }],
  ordinal_endings: ["."],
  name_prefixes: [Term { full: "Saint", short: ["St"] }],
}

// Each is repeated to make many candidates, a long way back to look, or one long word.
const fillers: List<Text> = ["1 St Street ", "- ", "1/", "St-", "a.", "(", "é", "(#", "1 a, b St, "]

const with_states = Definition {
  ..definition,
  order: [:unit, :number, :street, :town, :state, :postcode],
  states: [
    State { name: "York" },
    State { name: "South Tyneside", short: ["St"], postcode_beginnings: ["YO#"] },
    State { name: "Greater York" },
  ],
}

// These make many states, and readings that tie with and without them.
const state_fillers: List<Text> = [
  "York ", "St, ", "1 a St YO1 7HH ", "Greater York ", "1 York, York ",
]

// These make many units on both sides of many streets.
const unit_fillers: List<Text> = ["#1 ", "b St, Flat 1/1 a, ", "1 a St #1 York, "]

// These make many labels that stay whole, and many towns in the names of numbered streets.
const pair_fillers: List<Text> = ["1 a #1/1, ", "b St, 1 York St, "]

const number_last = Definition {
  ..definition,
  order: [:unit, :street, :number, :town, :postcode],
  street_words_before: [Term { full: "Via" }],
}

// These make many streets that could swallow a house number.
const number_fillers: List<Text> = ["Via 1 ", "a Weg 1/1 "]

const time_limit = 60s

fn is_read_in_time(region: Region, text: Str, expected: Str) -> Bool {
  started = Clock.monotonic()
  readings = addressreader.parse(region, text).readings()
  took = Clock.monotonic() - started

  fields = readings.first()?.parts.map(part => part.text).join(" | ") else "nothing"
  Console.print("\"{text.first_bytes(20)}…\" took {took} and gave {fields}")
  fields == expected and took <= time_limit
}

fn padded(filler: Str, address: Str) -> Text {
  "12 a{filler.repeat(1_000_000 / filler.size)}weg Street, {address}"
}

fn main() -> u8 {
  region = Region(definition)
  for filler in fillers {
    text = padded(filler, "Flat 2 14 Mill St York YO1 7HH")
    if not is_read_in_time(region, text, "Flat 2 | 14 | Mill St | York | YO1 7HH") { return 1 }
  }

  counties = Region(with_states)
  for filler in state_fillers {
    text = padded(filler, "Flat 2 14 Mill St, St Albans, South Tyneside YO1 7HH")
    expected = "Flat 2 | 14 | Mill St | St Albans | South Tyneside | YO1 7HH"
    if not is_read_in_time(counties, text, expected) { return 1 }
  }

  either_side = Region(Definition { ..with_states, unit_on_either_side: true })
  for filler in unit_fillers {
    text = padded(filler, "14 Mill St, Flat 2, St Albans, South Tyneside YO1 7HH")
    expected = "14 | Mill St | Flat 2 | St Albans | South Tyneside | YO1 7HH"
    if not is_read_in_time(either_side, text, expected) { return 1 }
  }

  for filler in pair_fillers {
    text = padded(filler, "14 Mill St, Flat 2/1, St Albans, South Tyneside YO1 7HH")
    expected = "14 | Mill St | Flat 2/1 | St Albans | South Tyneside | YO1 7HH"
    if not is_read_in_time(either_side, text, expected) { return 1 }
  }

  streets_first = Region(number_last)
  for filler in number_fillers {
    text = padded(filler, "Flat 2 Mill St 14 York YO1 7HH")
    if not is_read_in_time(streets_first, text, "Flat 2 | Mill St | 14 | York | YO1 7HH") {
      return 1
    }
  }

  0
}
