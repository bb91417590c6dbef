// Reads a megabyte of each kind of hostile text. That takes seconds while the time is linear, and
// would take hours if it were quadratic.

import addressreader { Definition, Region, Term }

const definition = Definition {
  order: [:unit, :number, :street, :town, :postcode],
  postcode_shapes: ["@@# #@@"],
  towns: ["York", "Street", "St Albans"],
  street_words_after: [Term { full: "Street", short: ["St"] }],
  street_endings: [Term { full: "Weg" }],
  unit_words: [Term { full: "Flat" }, Term { full: "#" }],
  ordinal_endings: ["."],
  name_prefixes: [Term { full: "Saint", short: ["St"] }],
}

// Each is repeated to make many candidates, a long way back to look, or one long word.
const fillers: List<Text> = ["1 St Street ", "- ", "1/", "St-", "a.", "(", "é", "(#", "1 a, b St, "]

const time_limit = 60s

fn main() -> u8 {
  region = Region(definition)
  for filler in fillers {
    text = "12 a{filler.repeat(1_000_000 / filler.size)}weg Street, Flat 2 14 Mill St York YO1 7HH"
    started = Clock.monotonic()
    readings = addressreader.parse(region, text).readings()
    took = Clock.monotonic() - started

    fields = readings.first()?.parts.map(part => part.text).join(" | ") else "nothing"
    Console.print("\"{filler}\" took {took}")
    if fields != "Flat 2 | 14 | Mill St | York | YO1 7HH" or took > time_limit {
      Log.line("{filler} took {took} and gave {fields}")
      return 1
    }
  }

  0
}
