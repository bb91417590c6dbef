// A street that's named for a town isn't broken up to make that town.

import ./regions { best, britain, either_side }

test "a building's name doesn't turn part of my street into a town" {
  region = each(britain(), either_side(britain()))
  expect best(region, "Rose Court, 12 St Albans Road, Watford, WD17 1AA")
    == "number=12 | street=St Albans Road | postcode=WD17 1AA | left=Rose Court Watford"
  expect best(region, "Rose Court, Flat 2, 12 London Road")
    == "unit=Flat 2 | number=12 | street=London Road | left=Rose Court"
}

test "a town that's typed elsewhere still keeps the street before it" {
  region = each(britain(), either_side(britain()))
  expect best(region, "Mill Lane, York, ring 2 times")
    == "street=Mill Lane | town=York | left=ring 2 times"
  expect best(region, "Mill Lane, York, 2 London Road")
    == "street=Mill Lane | town=York | left=2 London Road"
}
