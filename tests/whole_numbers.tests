// A house number with a slash or a half isn't cut in two to name a street.

import addressreader { Region, parse }
import ./regions { best, britain, united_states }

test "the end of my house number doesn't become the name of a street" {
  expect best(britain(), "4/12 Park View, York YO1 7HH")
    == "unit=4 | number=12 | street=Park View | town=York | postcode=YO1 7HH"
  expect best(britain(), "4/12 St Johns, York")
    == "unit=4 | number=12 | street=St Johns | town=York"
  expect parse(Region(britain()), "4/12 St Johns, York") is :clear(reading, _)
    and reading.get(:street)?.in_full == "Saint Johns"

  expect best(britain(), "12 ½ Park View, York") == "number=12 ½ | street=Park View | town=York"

  number = each("12 1/2", "12/14")
  expect best(united_states(), "{number} Park Row, New York, NY 10038")
    == "number={number} | street=Park Row | town=New York | state=NY | postcode=10038"
}

test "a number of its own still names a street" {
  expect best(britain(), "4/12 42 St, York") == "unit=4 | number=12 | street=42 St | town=York"
  expect best(united_states(), "350 42 St, New York") == "number=350 | street=42 St | town=New York"
}
