// Where a state counts, and how it's written out.

import addressreader { Definition, Options, Region, parse }
import ./regions { best, england, state, united_states }

const every_reading = Options { max_readings: 10_000, margin: 1000 }

fn has_any_state(definition: Definition, text: Str) -> Bool {
  parse(Region(definition), text, every_reading)
    .readings()
    .any(each => each.get(:state) is not none)
}

fn in_full(definition: Definition, typed: Str) -> Text? {
  parse(Region(definition), "12 Main St, {typed}").readings()[0].get(:state)?.in_full
}

test "a state may be all that stands between two commas, or after the last one" {
  comma = each(", ", "; ", "\n")
  expect best(united_states(), "12 Main St{comma}Smallville{comma}TX{each("", ",")}")
    == "number=12 | street=Main St | state=TX | left=Smallville"
  expect best(united_states(), "Smallville{comma}TX{comma}USA") == "state=TX | left=Smallville USA"
  expect best(united_states(), "{comma}TX") == "state=TX"
}

test "an everyday word isn't a state, in any reading" {
  text = each(
    "12 Main St Austin leave in porch",
    "12 Main St Smallville TX",
    "12 Main St, in porch",
    "12 Main St, leave in",
    "In, 12 Main St",
    "TX",
    "Austin - TX",
  )
  expect not has_any_state(united_states(), text)
}

test "a state is compared as a town is, and written out as the region spells it" {
  expect in_full(united_states(), each("TX", "tx.", "T.X.", "TEXAS", "Téxas")) == "Texas"
  expect in_full(england(), each("N Yorks", "n. yorks.", "North-Yorks", "N - Yorkshire"))
    == "North Yorkshire"
}

test "the word that a short form is also short for isn't the state" {
  expect in_full(united_states(), "NE") == "Nebraska"
  expect in_full(united_states(), "Northeast") is none
  expect in_full(Definition { ..united_states(), states: [state("North")] }, "N") == "North"
}

test "a state keeps the brackets around it and around its words" {
  (open, close) = each(("(", ")"), ("[", "]"), ("\"", "\""), ("“", "”"), ("（", "）"))
  typed = each("{open}N. Yorks.{close}", "{open}N{close} Yorks", "N-{open}Yorks{close}")
  expect in_full(england(), typed) == "{open}North Yorkshire{close}"
}

test "the brackets in a state's own name aren't doubled" {
  name = "Cocos (Keeling) Islands"
  region = Definition { ..united_states(), states: [state(name, ["CC"])] }
  expect in_full(region, each(name, "cocos keeling islands", "CC")) == name
  expect in_full(region, "({name})") == "({name})"
  expect in_full(region, "(CC)") == "({name})"
}
