// The label of "Flat 2/1" stays whole where the address has another house number.

import ./regions { best, britain, either_side, england }

test "half of my flat doesn't become the number of a building" {
  region = each(britain(), either_side(britain()))
  expect best(region, "Flat 2/1, Rose Court, 12 Broadway, York YO1 7HH")
    == "unit=Flat 2/1 | number=12 | street=Broadway | town=York | postcode=YO1 7HH"
      + " | left=Rose Court"
}

test "nor of a district, a town or a county after it" {
  region = either_side(britain())
  expect best(region, "12 Mill Lane, Flat 2/1, Hyde Park, York YO1 7HH")
    == "number=12 | street=Mill Lane | unit=Flat 2/1 | town=York | postcode=YO1 7HH"
      + " | left=Hyde Park"
  expect best(region, "12 Broadway, Flat 2/1, Partick, G11 5AA")
    == "number=12 | street=Broadway | unit=Flat 2/1 | postcode=G11 5AA | left=Partick"
  expect best(region, "12 Kingsway Flat 2/1 Partick York YO1 7HH")
    == "number=12 | street=Kingsway | unit=Flat 2/1 | town=York | postcode=YO1 7HH | left=Partick"
  expect best(either_side(england()), "12 Kingsway Flat 2/1 Sale Greater Manchester M33 2AB")
    == "number=12 | street=Kingsway | unit=Flat 2/1 | town=Sale | state=Greater Manchester"
      + " | postcode=M33 2AB"
}

test "elsewhere a slash still divides a flat from its house number" {
  region = each(britain(), either_side(britain()))
  expect best(region, "Flat 4/12, Mill Lane, York")
    == "unit=Flat 4 | number=12 | street=Mill Lane | town=York"
  expect best(region, "Rose Court, Flat 4/12 Kingsway")
    == "unit=Flat 4 | number=12 | street=Kingsway | left=Rose Court"
  expect best(region, "Flat 4/12 Mill Lane, ring 2 times")
    == "unit=Flat 4 | number=12 | street=Mill Lane | left=ring 2 times"
}
