// A shop's checkout, which reads each of its arguments as a British address.

import addressreader { Definition, Reading, Region, Term }

const britain = Definition {
  order: [:unit, :number, :street, :town, :postcode],
  postcode_shapes: ["@# #@@", "@## #@@", "@@# #@@", "@@## #@@", "@#@ #@@", "@@#@ #@@"],
  towns: ["London", "St Albans", "Bury St Edmunds", "Ham", "West Ham"],
  street_words_after: [
    Term { full: "Street", short: ["St"] },
    Term { full: "Road", short: ["Rd"] },
    Term { full: "Lane", short: ["Ln"] },
  ],
  unit_words: [Term { full: "Flat" }],
  name_prefixes: [Term { full: "Saint", short: ["St"] }],
  directions: [Term { full: "North", short: ["N"] }, Term { full: "West", short: ["W"] }],
}

const samples: List<Text> = [
  "Flat 2 14 St Johns St St Albans AL1 3XY ring twice",
  "10 High St West Ham",
  "ask Ann",
]

fn show(reading: Reading) {
  Console.print("  score {reading.score}")
  for part in reading.parts {
    span = "{part.span.start}..{part.span.end}"
    Console.print("    {part.field.name.pad_end(9)} {span.pad_end(7)} {part.in_full}")
  }

  left = reading.leftovers.map(word => word.text)
  if not left.is_empty() { Console.print("    left over: {left.join(" ")}") }
}

fn check_out(region: Region, typed: Str) {
  match addressreader.parse(region, typed) {
    :clear(best, rivals) => {
      Console.print("{typed}: clear, with {rivals.size.with_noun("rival", "rivals")}")
      for reading in [best] + rivals { show(reading) }
    }
    :ambiguous(readings) => {
      Console.print("{typed}: ambiguous, so ask which was meant")
      for reading in readings { show(reading) }
    }
    :unreadable(_) => Console.print("{typed}: unreadable")
  }
}

fn main() {
  region = Region(britain)
  given = Env.args().map(argument => argument.utf8_lossy())
  for typed in if given.is_empty() { samples } else { given } { check_out(region, typed) }
}
