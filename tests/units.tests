import addressreader { Definition, Options, Region, parse }
import ./helpers { best, summary }
import ./regions { america, britain, france, german_floors, germany, term }

test "a unit is a unit word with a label" {
  unit = each(
    "Flat 2",
    "flat b",
    "Apt. 4B",
    "Apt.4",
    "Apt4",
    "Apt-4",
    "#4",
    "Apt #4",
    "Apt # 4",
    "Flat 2/1",
    "2nd Floor",
  )
  expect best(britain(), "{unit} 14 High St") == "unit={unit} | number=14 | street=High St"
  expect best(america(), "14 High St {unit} York")
    == "number=14 | street=High St | unit={unit} | town=York"
}

test "a unit word with no label is no unit" {
  expect best(britain(), "Top Flat, 14 High St") == "number=14 | street=High St | left=Top Flat"
  expect best(britain(), "14 Flat Rock Rd") == "number=14 | street=Flat Rock Rd"
}

test "a unit's label doesn't stand in for a missing house number" {
  expect best(britain(), "Flat 2 High St") == "unit=Flat 2 | street=High St"
  expect best(america(), "Apt 4, Main St") == "street=Main St | left=Apt 4"
}

test "a missing street isn't made from a unit" {
  expect best(germany(), "Wohnung 4") == "unit=Wohnung 4"
  expect best(britain(), "Flat 2, Rose House, York") == "unit=Flat 2 | town=York | left=Rose House"
}

test "a slash divides a unit from a house number, in the region's order" {
  expect best(britain(), "4/12 Mill Rd") == "unit=4 | number=12 | street=Mill Rd"
  expect best(britain(), "Flat 4/12 Mill Rd") == "unit=Flat 4 | number=12 | street=Mill Rd"
  expect best(germany(), "Postweg 12/4") == "street=Postweg | number=12 | unit=4"
  expect best(britain(), "12 1/2 Mill Rd") == "number=12 1/2 | street=Mill Rd"
  expect best(america(), "12/14 Main St") == "number=12/14 | street=Main St"
}

test "a unit that's out of order is left over" {
  expect best(america(), "Apt 4 12 Main St") == "number=12 | street=Main St | left=Apt 4"
  expect best(britain(), "12 Mill Rd Flat 4 York")
    == "number=12 | street=Mill Rd | town=York | left=Flat 4"
}

test "a state that's spelled like a unit word doesn't swallow the postcode" {
  expect best(america(), "12 Main St Smallville FL 33101")
    == "number=12 | street=Main St | postcode=33101 | left=Smallville FL"
}

test "a building's name is left over" {
  expect best(britain(), "Flat 2 Rose Court 14 High St York")
    == "unit=Flat 2 | number=14 | street=High St | town=York | left=Rose Court"
}

test "a dash or an unlisted word parts a unit word from its label" {
  expect best(britain(), "Flat - 2 Mill Rd") == "number=2 | street=Mill Rd | left=Flat -"
  expect best(britain(), "Flat No 2 Mill Rd") == "number=2 | street=Mill Rd | left=Flat No"

  with_no = Definition { ..britain(), unit_words: [term("Flat"), term("No")] }
  expect best(with_no, "Flat No 2 Mill Rd") == "unit=Flat No 2 | street=Mill Rd"
}

fn french_floors() -> Definition {
  Definition { ..france(), unit_words: [term("étage")], ordinal_endings: ["e"] }
}

test "a number with one of the region's ordinal endings may label a floor" {
  expect best(french_floors(), "3e étage 12 rue Hugo")
    == "unit=3e étage | number=12 | street=rue Hugo"
  expect best(german_floors(), "Postweg 5, 2. OG, 10115 Berlin")
    == "street=Postweg | number=5 | unit=2. OG | postcode=10115 | town=Berlin"
  expect best(german_floors(), "Postweg 5, 2 OG, 10115 Berlin")
    == "street=Postweg | number=5 | postcode=10115 | town=Berlin | left=2 OG"
}

test "a full stop after a digit doesn't end a word, so a floor needs its space" {
  region = Definition { ..german_floors(), towns: ["München"], unit_words: [term("OG")] }
  expect best(region, "Postweg 5, 2.OG, 80331 München")
    == "street=Postweg | number=5 | postcode=80331 | town=München | left=2.OG"
}

test "a number with an ordinal ending can still be the house number" {
  expect best(french_floors(), "3e rue Hugo") == "number=3e | street=rue Hugo"
  expect best(german_floors(), "Postweg 5. Whg 3") == "street=Postweg | number=5. | unit=Whg 3"
}

test "a number labels the unit word after it as 2nd does, just where the region lists its ending" {
  endings: List<Text> = ["e", ".", "º", "°", "-й"]
  listed = endings.filter(_ => each(false, true))
  ending = each(endings + ["", "b"])
  floor = "{each("2", "14", "(３")}{ending} Floor"

  first = Definition { ..britain(), ordinal_endings: listed }
  last = Definition { ..america(), ordinal_endings: listed }
  (region, text) = each((first, "{floor} 12 High St"), (last, "12 High St {floor} York"))
  expected = if listed.has(ending) {
    best(region, text.replace(floor, "2nd Floor")).replace("2nd Floor", floor)
  } else {
    best(Definition { ..region, ordinal_endings: [] }, text)
  }

  expect best(region, text) == expected
  expect expected.contains("unit={floor}") == listed.has(ending)
}

test "a # needs no space beside it" {
  unit = each("Apt#4", "Apt#200", "#B", "Apt #B")
  expect best(america(), "12 Main St {unit} Miami")
    == "number=12 | street=Main St | unit={unit} | town=Miami"
}

test "a hashtag is no unit" {
  expect best(america(), "12 Main St #blessed Miami")
    == "number=12 | street=Main St | town=Miami | left=#blessed"
}

test "the spaces beside a # have no say in the fields" {
  region = each(america(), britain())
  before = each("", "Apt", "Apt.", "Flat-", "12 Main St", "12 Broadway", "12 Broadway Apt")
  after = each("4", "B", "B2", "4/1")
    + if before.starts_with("12") { " York" } else { " 12 Main St" }
  typed = before + each("#", " #", "# ", "＃") + after
  found = best(region, typed).replace("＃", "#").replace(" ", "")
  spaced = "{before} # {after}"
  if before.starts_with("12") == (region == america()) {
    expect found == best(region, spaced).replace(" ", "")
  } else {
    // A unit that's out of order competes with the street, and earns 2 for each of its extra words.
    close = parse(Region(region), spaced, Options { margin: 2 * 2 }).readings()
    expect found.split_text("OR")
      .all(tied => close.any(reading => summary(reading).replace(" ", "") == tied))
  }
}

test "a # is like any other mark where it isn't a unit word" {
  region = Region(Definition { ..america(), unit_words: [term("Apt")] })
  word = each("Apt#4", "#B", "St#4")
  expect parse(region, word) is :unreadable([left]) and left.text == word
}

test "a floor and the flat on it are one unit" {
  expect best(britain(), "2nd Floor Flat 3, 12 High St York")
    == "unit=2nd Floor Flat 3 | number=12 | street=High St | town=York"
}

test "a floor doesn't join the flat before it" {
  expect best(britain(), "Flat 3 2nd Floor, 12 High St")
    == "unit=2nd Floor | number=12 | street=High St | left=Flat 3"
}

test "any unit that has a unit word stays whole after a floor" {
  region = Definition { ..britain(), ordinal_endings: ["."] }
  floor = each("2nd Floor", "14. Fl")
  flat = each(" Flat 3", " flat b", " Apt4", " #B", "#3", " Apt #4", " Apt # 2/1", " Flat 2/1")
  unit = floor + flat
  expect best(region, "{unit}{each(" ", ", ")}12 High St")
    == "unit={unit} | number=12 | street=High St"
  expect best(Definition { ..region, order: america().order }, "12 High St {unit} York")
    == "number=12 | street=High St | unit={unit} | town=York"
}
