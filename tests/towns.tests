// Towns whose whole name is a street word, such as Street and Rue.

import addressreader { Definition, Options, Region, parse }
import ./regions { best, picardy, somerset }

const every_reading = Options { max_readings: 10_000, margin: 1000 }

test "the last word of a street isn't taken for a town" {
  expect best(somerset(), "12 High Street, YO1 7HH")
    == "number=12 | street=High Street | postcode=YO1 7HH"
  expect best(somerset(), "12 Hill Street") == "number=12 | street=Hill Street"
  expect best(somerset(), "12 Broadway Street") == "number=12 | street=Broadway Street"
  expect best(somerset(), "Flat 2 7 Mill Street Yrok YO1 7HH")
    == "unit=Flat 2 | number=7 | street=Mill Street | postcode=YO1 7HH | left=Yrok"
  expect best(picardy(), "3 Grande Rue") == "number=3 | street=Grande Rue"
}

test "no rival takes it for a town either, however wide the margin" {
  text = each("12 High Street, YO1 7HH", "12 Hill Street", "12 High - Street", "High Street")
  readings = parse(Region(somerset()), text, every_reading).readings()
  expect not readings.is_empty() and readings.all(reading => reading.get(:town) is none)
}

test "it's a town after a street that has its own street word" {
  expect best(somerset(), "3 High Street Street BA16 0AA")
    == "number=3 | street=High Street | town=Street | postcode=BA16 0AA"
  expect best(somerset(), "3 Mill Lane Street BA16 0AA")
    == "number=3 | street=Mill Lane | town=Street | postcode=BA16 0AA"
  expect best(somerset(), "3 Mill Lane - Street")
    == "number=3 | street=Mill Lane | town=Street | left=-"
  expect best(picardy(), "3 av de la Gare Rue") == "number=3 | street=av de la Gare | town=Rue"
  expect best(picardy(), "3 Grande Rue Rue") == "number=3 | street=Grande Rue | town=Rue"
}

test "it's a town after a postcode or a unit" {
  expect best(picardy(), "3 Grande Rue 80120 Rue")
    == "number=3 | street=Grande Rue | postcode=80120 | town=Rue"

  unit_last = Definition { ..somerset(), order: [:number, :street, :unit, :town] }
  expect best(unit_last, "12 Broadway Flat B Street")
    == "number=12 | street=Broadway | unit=Flat B | town=Street"
}

test "it's a town after a comma, a semicolon or a line break" {
  gap = each(", ", "; ", "\n")
  expect best(somerset(), "12 Broadway{gap}Street, BA16 0AA")
    == "number=12 | street=Broadway | town=Street | postcode=BA16 0AA"
  expect best(somerset(), "12{gap}Street") == "number=12 | town=Street"
}

test "a town of several words may end with a street word" {
  expect best(somerset(), "12 Broadway Burgess Hill")
    == "number=12 | street=Broadway | town=Burgess Hill"
}
