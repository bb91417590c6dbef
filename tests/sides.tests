// A region may take its unit on either side of the house number and the street.

import addressreader { Definition, Options, Reading, Region, parse }
import ./helpers { best, summary }
import ./regions { britain, either_side, germany, united_states }

fn clear(definition: Definition, text: Str) -> Reading {
  :clear(reading, _) = parse(Region(definition), text) else panic("{text} isn't clear")
  reading
}

test "a British flat may follow the street, and scores the same there" {
  region = either_side(britain())
  after = clear(region, each("14 High St, Flat 2, York YO1 7HH", "14 High St Flat 2 York YO1 7HH"))
  expect summary(after) == "number=14 | street=High St | unit=Flat 2 | town=York | postcode=YO1 7HH"
  expect after.score == 154
  expect clear(region, "Flat 2, 14 High St, York YO1 7HH").score == 154
}

test "a floor and its flat stay whole there, and brackets are kept" {
  region = either_side(britain())
  expect best(region, "12 Broadway 2nd Floor Flat 3 York")
    == "number=12 | street=Broadway | unit=2nd Floor Flat 3 | town=York"
  expect clear(region, "14 High St (Apt 2) York").get(:unit) is some(unit)
    and unit.text == "(Apt 2)"
    and unit.in_full == "(Apartment 2)"
}

test "an American apartment may come before the number" {
  region = either_side(united_states())
  reading = clear(region, "Apt 4B, 1600 Lincoln St, Austin TX 78701")
  expect summary(reading)
    == "unit=Apt 4B | number=1600 | street=Lincoln St | town=Austin | state=TX | postcode=78701"
  expect reading.postcode_check == :agrees
  expect best(region, "#12 350 5th Ave New York NY 10118")
    == "unit=#12 | number=350 | street=5th Ave | town=New York | state=NY | postcode=10118"
  expect best(region, "2nd Fl 12 Main St Miami FL 33101")
    == "unit=2nd Fl | number=12 | street=Main St | town=Miami | state=FL | postcode=33101"
}

test "a German flat may come before the street" {
  text = each("Whg 3, Hauptstr. 5, 10115 Berlin", "Hauptstr. 5, Whg 3, 10115 Berlin")
  reading = clear(either_side(germany()), text)
  expect reading.get(:number) is some(number) and number.text == "5"
  expect reading.get(:unit) is some(unit) and unit.text == "Whg 3" and unit.in_full == "Wohnung 3"
  expect reading.score == 150
}

test "the unit gains no other place" {
  region = either_side(britain())
  expect best(region, "14 High St, York, Flat 2")
    == "number=14 | street=High St | town=York | left=Flat 2"
  expect best(region, "14 Flat 2 High St") == "unit=Flat 2 | street=High St | left=14"
}

test "a unit that only a slash marks stays where it was" {
  expect best(either_side(britain()), "4/12 High St York")
    == "unit=4 | number=12 | street=High St | town=York"
  expect best(either_side(united_states()), "4/12 Main St Austin")
    == "number=4/12 | street=Main St | town=Austin"
  expect best(either_side(britain()), "14 High St 4/12 York")
    == "number=14 | street=High St | town=York | left=4 12"
}

test "without the setting, the flat after the street is left over" {
  reading = clear(britain(), "14 High St, Flat 2, York YO1 7HH")
  expect reading.get(:unit) is none and reading.score == 124
}

test "a unit with no number and no street is one reading, and not one for each side" {
  region = Region(either_side(britain()))
  expect parse(region, "Flat 2, York", Options { margin: 100 }).readings().map(summary)
    == ["unit=Flat 2 | town=York", "town=York | left=Flat 2", "unit=Flat 2 | left=York"]
}

test "with a unit on each side, the points choose one" {
  region = either_side(britain())
  expect best(region, "Flat 3, 14 High St, 2nd Floor")
    == "number=14 | street=High St | unit=2nd Floor | left=Flat 3"
      + " OR unit=Flat 3 | number=14 | street=High St | left=2nd Floor"
  expect best(region, "Flat 3, 14 High St, 2nd Floor, York")
    == "number=14 | street=High St | unit=2nd Floor | town=York | left=Flat 3"
}

test "the second place allows leftovers and missing fields, as any place does" {
  region = either_side(britain())
  expect best(region, "14 High St, rear door, Flat 2")
    == "number=14 | street=High St | unit=Flat 2 | left=rear door"
  expect best(region, "High St, Flat 2") == "street=High St | unit=Flat 2"
}
