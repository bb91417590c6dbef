// README.md's examples of a clear reading that's wrong. If one of these is put right, take it off
// that page.

import addressreader { Region, parse }
import ./helpers { best }
import ./regions { britain, spain, united_states }

test "a note's number, a phone number or a PO box can be taken for the house number" {
  expect best(britain(), "12 Kingsway, ring 2 times, York")
    == "number=2 | street=times | town=York | left=12 Kingsway ring"
  expect best(britain(), "07700900123, Mill Lane, York")
    == "number=07700900123 | street=Mill Lane | town=York"
  expect best(united_states(), "PO Box 12, Hartford CT 06101")
    == "number=12 | street=Hartford CT | postcode=06101 | left=PO Box"
}

test "a building can be taken for the town or the street" {
  expect best(britain(), "York House, 12 Kingsway") == "town=York | left=House 12 Kingsway"
  expect best(britain(), "3 Rose Cottages, Mill Lane")
    == "number=3 | street=Rose Cottages | left=Mill Lane"
}

test "a floor can beat the flat beside it" {
  expect best(britain(), "Flat 2, 1st Floor, 12 High St")
    == "unit=1st Floor | number=12 | street=High St | left=Flat 2"
}

test "an unlisted place can join the street, or leave the state to be the town" {
  expect parse(Region(united_states()), "12 Main St Hyde Park NY 12538") is :clear(reading, _)
    and reading.get(:street)?.in_full == "Main Saint Hyde Park"
  expect best(united_states(), "12 Main St, Smallville, New York")
    == "number=12 | street=Main St | town=New York | left=Smallville"
}

test "a mistyped postcode can hide its own warning" {
  expect parse(Region(united_states()), "12 Broadway Hartford CT 60101") is :clear(reading, _)
    and reading.get(:street)?.in_full == "Broadway Hartford Court"
    and reading.postcode_check == :unchecked
}

test "with no comma, a street can end too early or too late" {
  expect best(united_states(), "12 Main St NE 68102")
    == "number=12 | street=Main St | state=NE | postcode=68102"
  expect best(spain(), "Calle Mayor 5 3º, 28013 Madrid")
    == "street=Calle Mayor 5 | number=3º | postcode=28013 | town=Madrid"
}
