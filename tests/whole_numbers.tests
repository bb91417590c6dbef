// A house number with a slash or a half isn't cut in two to name a street.

import addressreader { Definition, Region, parse }
import ./helpers { best }
import ./regions { america, britain, either_side, united_states }

test "the end of my house number doesn't become the name of a street" {
  expect best(britain(), "4/12 Park View, York YO1 7HH")
    == "unit=4 | number=12 | street=Park View | town=York | postcode=YO1 7HH"
  expect best(britain(), "4/12 St Johns, York")
    == "unit=4 | number=12 | street=St Johns | town=York"
  expect parse(Region(britain()), "4/12 St Johns, York") is :clear(reading, _)
    and reading.get(:street)?.in_full == "Saint Johns"

  expect best(britain(), "12 ½ Park View, York") == "number=12 ½ | street=Park View | town=York"

  number = each("12 1/2", "12/14")
  expect best(united_states(), "{number} Park Row, New York, NY 10038")
    == "number={number} | street=Park Row | town=New York | state=NY | postcode=10038"
}

test "a number of its own still names a street" {
  expect best(britain(), "4/12 42 St, York") == "unit=4 | number=12 | street=42 St | town=York"
  expect best(united_states(), "350 42 St, New York") == "number=350 | street=42 St | town=New York"
}

test "however my number is written, a street that begins with a street word is read as any other" {
  usual = each(britain(), america(), Definition { ..britain(), order: [:number, :street, :town] })
  region = if usual.order.has(:unit) and each(false, true) { either_side(usual) } else { usual }
  number = each("4/12", "4a/12b", "Flat 4/12", "12 1/2", "12 ½", "4/12 ½", "12-14/16", "１２ １/２")
  word = each("Park", "St", "Court")
  text = "{number} Mill {each("View", "North Side")}{each("", ", York")}"
  found = best(region, text.replace("Mill", word))
  expect found.replace(word, "Mill") == best(region, text)
}
