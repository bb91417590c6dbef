// House numbers, towns and postcodes.

import addressreader { Definition }
import ./helpers { best }
import ./regions { america, britain, france, germany }

test best {
  britain(), "221B"   => "number=221B"
  britain(), "12-14"  => "number=12-14"
  britain(), "5th"    => "unreadable"
  america(), "12 1/2" => "number=12 1/2"
  america(), "12 ½"   => "number=12 ½"
  america(), "12/14"  => "number=12/14"
  france(), "12 bis"  => "number=12 bis"
  france(), "12bis"   => "number=12bis"
  france(), "12, bis" => "number=12 | left=bis"
}

test "a half stays with its house number, however it's typed and whichever side the street is" {
  number = each("12", "7a") + each(" 1/2", " １/２", "½", " ½")
  street = each("Mill Rd", "Broadway")
  expect best(each(america(), britain()), "{number} {street}")
    == "number={number} | street={street}"
  expect best(germany(), "Postweg {number} 10115")
    == "street=Postweg | number={number} | postcode=10115"
}

test "a town is found by its longest name" {
  expect best(britain(), "bury saint edmunds") == "town=bury saint edmunds"
  expect best(britain(), "- Stoke on Trent -") == "town=Stoke on Trent | left=- -"
  expect best(britain(), "Brighton & Hove") == "town=Brighton & Hove"
  expect best(britain(), "West, Ham") == "town=Ham | left=West"
}

test "a town that isn't listed is left over, even if it ends like one that is" {
  expect best(britain(), "Smallville AL1 3XY") == "postcode=AL1 3XY | left=Smallville"
  expect best(britain(), "Mount York AL1 3XY") == "postcode=AL1 3XY | left=Mount York"
}

test "the field order tells a long house number from a postcode" {
  expect best(america(), "10001 York 17401") == "number=10001 | town=York | postcode=17401"
  expect best(france(), "75001 Paris") == "postcode=75001 | town=Paris"
}

test "a field that's out of order is left over" {
  expect best(britain(), "al1 3xy York") == "postcode=al1 3xy | left=York"
}

test "no fraction but a half joins a house number" {
  expect best(america(), "12 1/4 Main St") == "number=1/4 | street=Main St | left=12"
}

test "a town that's listed with a comma is found when it's typed without one" {
  region = Definition { ..america(), towns: ["Washington, D.C."] }
  expect best(region, "Washington D.C.") == "town=Washington D.C."
  expect best(region, "Washington, D.C.") == "unreadable"
}

test "a town is found when an accent is typed for its apostrophe" {
  town = each("King´s Lynn", "King`s Lynn")
  expect best(Definition { ..britain(), towns: ["King's Lynn"] }, "12 High St {town}")
    == "number=12 | street=High St | town={town}"
}

test "a town is found without its accents, but another spelling has to be listed" {
  region = Definition { ..germany(), towns: ["München"] }
  start = "street=Postweg | number=5 | postcode=80331"
  expect best(region, "Postweg 5, 80331 MUNCHEN") == "{start} | town=MUNCHEN"
  expect best(region, "Postweg 5, 80331 Muenchen") == "{start} | left=Muenchen"
  expect best(Definition { ..region, towns: ["München", "Muenchen"] }, "Postweg 5, 80331 Muenchen")
    == "{start} | town=Muenchen"
}
