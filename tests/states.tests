// Where a state counts, and how it's written out.

import addressreader { Definition, Field, Region, State, parse }
import ./helpers { best, labeled }
import ./regions { england, state, united_states }

fn in_full(definition: Definition, typed: Str) -> Text? {
  parse(Region(definition), "12 Main St, {typed}").readings()[0].get(:state)?.in_full
}

test "a state may be all that stands between two commas, or after the last one" {
  comma = each(", ", "; ", "\n")
  expect best(united_states(), "12 Main St{comma}Smallville{comma}TX{each("", ",")}")
    == "number=12 | street=Main St | state=TX | left=Smallville"
  expect best(united_states(), "Smallville{comma}TX{comma}USA") == "state=TX | left=Smallville USA"
  expect best(united_states(), "{comma}TX") == "state=TX"
}

test "a state may be next to its town or its postcode" {
  region = united_states()
  expect best(region, "12 Main St Austin TX 78701")
    == "number=12 | street=Main St | town=Austin | state=TX | postcode=78701"
  expect best(region, "12 Main St, Austin, (texas) 10118")
    == "number=12 | street=Main St | town=Austin | state=(texas) | postcode=10118"
  expect best(region, "12 Main St Smallville TX 78701")
    == "number=12 | street=Main St | state=TX | postcode=78701 | left=Smallville"
  expect best(region, "12 Main St Hartford CT")
    == "number=12 | street=Main St | town=Hartford | state=CT"
  expect best(region, "Rocky Mount TX 78701") == "state=TX | postcode=78701 | left=Rocky Mount"
  expect best(england(), "14 High St York N Yorks YO1 7HH")
    == "number=14 | street=High St | town=York | state=N Yorks | postcode=YO1 7HH"
}

test "a state isn't filled in from a town or a postcode" {
  expect labeled(:state, united_states(), "12 Main St Austin 78701") == []
}

test "with no house number, a town and a street word are a town and a state" {
  expect best(united_states(), "Hartford CT 06101") == "town=Hartford | state=CT | postcode=06101"

  note = "please send it all on to my dear mum at"
  expect best(united_states(), "{note} Hartford CT") == "town=Hartford | state=CT | left={note}"
}

test "a name that could be either is the state if there's another town, and otherwise the town" {
  region = united_states()
  expect best(region, "10 State St, Madison, New York 12207")
    == "number=10 | street=State St | town=Madison | state=New York | postcode=12207"
  expect best(region, "12 Main St, Seattle, Washington")
    == "number=12 | street=Main St | town=Seattle | state=Washington"
  expect best(region, "350 5th Ave New York N.Y. 10118")
    == "number=350 | street=5th Ave | town=New York | state=N.Y. | postcode=10118"
  expect best(region, "350 5th Ave New York 10118")
    == "number=350 | street=5th Ave | town=New York | postcode=10118"
  expect best(region, "Smallville, New York") == "town=New York | left=Smallville"
  expect labeled(:state, region, each("350 5th Ave New York 10118", "Smallville, New York")) == []
}

test "the other town needn't be next to it, and may come after it" {
  order: List<Field> = each([:town, :postcode, :state], [:state, :postcode, :town])
  (first, last) = if order[0] == :town { ("Madison", "New York") } else { ("New York", "Madison") }
  expect best(Definition { ..united_states(), order }, "{first} 12207 {last}")
    == "{order[0]}={first} | postcode=12207 | {order[2]}={last}"
}

test "a region that has no town takes such a name for the state" {
  region = Definition { ..united_states(), order: [:state, :postcode] }
  expect best(region, "New York 10118") == "state=New York | postcode=10118"
}

test "neither is cut out of a longer name of the other kind" {
  expect best(united_states(), "12 Main St, Kansas City, 64101")
    == "number=12 | street=Main St | town=Kansas City | postcode=64101"
  expect labeled(:state, united_states(), "Austin Kansas City") == []
  expect best(england(), "14 High St, Ambridge, Greater Manchester")
    == "number=14 | street=High St | state=Greater Manchester | left=Ambridge"
  expect best(england(), "Greater Manchester") == "unreadable"
  expect best(england(), "Greater, Manchester") == "town=Manchester | left=Greater"
}

test "a floor keeps its word, even where it's out of order" {
  expect best(united_states(), "12 Main St Miami FL 33101")
    == "number=12 | street=Main St | town=Miami | state=FL | postcode=33101"
  expect best(united_states(), "12 Main St 2nd Fl 33101")
    == "number=12 | street=Main St | unit=2nd Fl | postcode=33101"
  expect labeled(:state, united_states(), "12 Main St{each("", " Austin")} 2nd Fl 78701") == []
}

test "an everyday word isn't a state, in any reading" {
  text = each(
    "12 Main St Austin leave in porch",
    "12 Main St Smallville TX",
    "12 Main St, in porch",
    "12 Main St, leave in",
    "In, 12 Main St",
    "TX",
    "Austin - TX",
  )
  expect labeled(:state, united_states(), text) == []
}

test "a state is compared as a town is, and written out as the region spells it" {
  expect in_full(united_states(), each("TX", "tx.", "T.X.", "TEXAS", "Téxas")) == "Texas"
  expect in_full(united_states(), "(texas)") == "(Texas)"
  expect in_full(england(), each("N Yorks", "n. yorks.", "North-Yorks", "N - Yorkshire"))
    == "North Yorkshire"
}

test "the word that a short form is also short for isn't the state" {
  expect in_full(united_states(), "NE") == "Nebraska"
  expect in_full(united_states(), "Northeast") is none
  expect in_full(Definition { ..united_states(), states: [state("North")] }, "N") == "North"
}

test "a state keeps the brackets around it and around its words" {
  (open, close) = each(("(", ")"), ("[", "]"), ("\"", "\""), ("“", "”"), ("（", "）"))
  typed = each("{open}N. Yorks.{close}", "{open}N{close} Yorks", "N-{open}Yorks{close}")
  expect in_full(england(), typed) == "{open}North Yorkshire{close}"
}

test "the brackets in a state's own name aren't doubled" {
  name = "Cocos (Keeling) Islands"
  region = Definition { ..united_states(), states: [state(name, ["CC"])] }
  expect in_full(region, each(name, "cocos keeling islands", "CC")) == name
  expect in_full(region, "({name})") == "({name})"
  expect in_full(region, "(CC)") == "({name})"
}
