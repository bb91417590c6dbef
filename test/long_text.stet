// Reads a megabyte of each kind of hostile text. That takes seconds while the time is linear, and
// would take hours if it were quadratic.

import addressreader { Definition, Region, State, Term }

const plain = Definition {
  order: [:unit, :number, :street, :town, :postcode],
  postcode_shapes: ["@@# #@@"],
  towns: ["York", "Street", "St Albans"],
  street_words_after: [Term { full: "Street", short: ["St"] }],
  street_endings: [Term { full: "Weg" }],
  unit_words: [Term { full: "Flat" }, Term { full: "#" }],
  ordinal_endings: ["."],
  name_prefixes: [Term { full: "Saint", short: ["St"] }],
}

const with_states = Definition {
  ..plain,
  order: [:unit, :number, :street, :town, :state, :postcode],
  states: [
    State { name: "York" },
    State { name: "South Tyneside", short: ["St"], postcode_beginnings: ["YO#"] },
    State { name: "Greater York" },
  ],
}

const either_side = Definition { ..with_states, unit_on_either_side: true }

const number_last = Definition {
  ..plain,
  order: [:unit, :street, :number, :town, :postcode],
  street_words_before: [Term { full: "Via" }],
}

// Each filler is repeated ahead of the address, whose fields still have to be found.
data Trial { definition: Definition, fillers: List<Text>, address: Text, fields: Text }

const trials: List<Trial> = [
  // These make many candidates, a long way back to look, or one long word.
  Trial {
    definition: plain,
    fillers: ["1 St Street ", "- ", "1/", "St-", "a.", "(", "é", "(#", "1 a, b St, "],
    address: "Flat 2 14 Mill St York YO1 7HH",
    fields: "Flat 2 | 14 | Mill St | York | YO1 7HH",
  },
  // These make many states, and readings that tie with and without them.
  Trial {
    definition: with_states,
    fillers: ["York ", "St, ", "1 a St YO1 7HH ", "Greater York ", "1 York, York "],
    address: "Flat 2 14 Mill St, St Albans, South Tyneside YO1 7HH",
    fields: "Flat 2 | 14 | Mill St | St Albans | South Tyneside | YO1 7HH",
  },
  // These make many units on both sides of many streets.
  Trial {
    definition: either_side,
    fillers: ["#1 ", "b St, Flat 1/1 a, ", "1 a St #1 York, "],
    address: "14 Mill St, Flat 2, St Albans, South Tyneside YO1 7HH",
    fields: "14 | Mill St | Flat 2 | St Albans | South Tyneside | YO1 7HH",
  },
  // These make many labels that stay whole, and many towns in the names of numbered streets.
  Trial {
    definition: either_side,
    fillers: ["1 a #1/1, ", "b St, 1 York St, "],
    address: "14 Mill St, Flat 2/1, St Albans, South Tyneside YO1 7HH",
    fields: "14 | Mill St | Flat 2/1 | St Albans | South Tyneside | YO1 7HH",
  },
  // These make many streets that could swallow a house number.
  Trial {
    definition: number_last,
    fillers: ["Via 1 ", "a Weg 1/1 "],
    address: "Flat 2 Mill St 14 York YO1 7HH",
    fields: "Flat 2 | Mill St | 14 | York | YO1 7HH",
  },
]

const time_limit = 60s

fn is_read_in_time(region: Region, text: Str, expected: Str) -> Bool {
  started = Clock.monotonic()
  readings = addressreader.parse(region, text).readings()
  took = Clock.monotonic() - started

  fields = readings.first()?.parts.map(part => part.text).join(" | ") else "nothing"
  Console.print("\"{text.first_bytes(20)}…\" took {took} and gave {fields}")
  fields == expected and took <= time_limit
}

fn padded(filler: Str, address: Str) -> Text {
  "12 a{filler.repeat(1_000_000 / filler.size)}weg Street, {address}"
}

fn main() -> u8 {
  for trial in trials {
    region = Region(trial.definition)
    for filler in trial.fillers {
      if not is_read_in_time(region, padded(filler, trial.address), trial.fields) { return 1 }
    }
  }

  0
}
