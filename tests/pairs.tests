// A street that's typed with its house number isn't displaced by words beyond a comma.

import addressreader { Definition, Region, parse }
import ./helpers { best, leaders }
import ./regions { america, britain, either_side, germany, term }

fn yorkshire() -> Definition {
  Definition {
    ..britain(),
    towns: britain().towns + ["Leeds", "Street"],
    street_words_after: britain().street_words_after + [term("Green"), term("Hill")],
  }
}

fn berlin() -> Definition {
  Definition { ..germany(), street_endings: germany().street_endings + [term("Ring")] }
}

test "a name or a district isn't taken for the street" {
  expect best(yorkshire(), "Mrs Jane Green, 12 The Ridings, York YO1 7HH")
    == "number=12 | street=The Ridings | town=York | postcode=YO1 7HH | left=Mrs Jane Green"
  expect best(yorkshire(), "Flat 2, Rose Court, 12 Broadway, York")
    == "unit=Flat 2 | number=12 | street=Broadway | town=York | left=Rose Court"
  expect best(yorkshire(), "12 Kingsway, Hyde Park, Leeds")
    == "number=12 | street=Kingsway | town=Leeds | left=Hyde Park"
  expect best(berlin(), "Anna Döring, Unter den Linden 5, 10115 Berlin")
    == "street=Unter den Linden | number=5 | postcode=10115 | town=Berlin | left=Anna Döring"
  expect best(yorkshire(), "3 Rose Cottages, Mill Lane")
    == "number=3 | street=Rose Cottages | left=Mill Lane"
}

test "a street stays if it has its own number, or if another field would be lost" {
  expect best(yorkshire(), "Rose Cottage, Mill Lane, York, ring 2 times")
    == "street=Mill Lane | town=York | left=Rose Cottage ring 2 times"
  expect best(yorkshire(), "12 Rose Cottages, 5{each(" ", ", ")}Mill Lane")
    == "number=5 | street=Mill Lane | left=12 Rose Cottages"
  expect best(berlin(), "Max Mustermann, 10115 Berlin")
    == "postcode=10115 | town=Berlin | left=Max Mustermann"
  expect best(berlin(), "Postweg, Am Markt 10115")
    == "street=Postweg | postcode=10115 | left=Am Markt"
}

test "a street stays if no comma parts it from the number and the name" {
  expect best(yorkshire(), "Mill Lane ring 2 times{each("", ",")}")
    == "street=Mill Lane | left=ring 2 times"
}

// Each could be a street, and has no house number of its own.
const strays: List<Text> = [
  "Hyde Park",
  "Mrs Jane Green",
  "York Business Park",
  "The Old London Road",
  "Rose Court, Hyde Park",
  "Block 3, Rose Court",
  "The Very Long Name Of The Old North Business Park",
]

test "words beyond a comma displace neither the street with my house number nor another field" {
  unit = each("", "Flat 2, ")
  street = each("Kingsway", "The Old Ridings", "Mill Lane")
  stray = each(strays)
  rest = each("", ", Leeds", ", West Ham, YO1 7HH")
  middle = each("{stray}, 12 {street}", "12 {street}, {stray}")

  // The points alone may find a town in a district's name, and the rule leaves that as it is.
  is_last = rest == "" and middle.starts_with("12")
  touches_york = middle == "12 Mill Lane, York Business Park" and rest == ", Leeds"
  ending = if touches_york or (is_last and stray == "York Business Park") {
    ", York"
  } else if is_last and stray == "The Old London Road" and street != "Kingsway" {
    ", London"
  } else {
    rest
  }

  region = Region(yorkshire())
  plain = parse(region, "{unit}12 {street}{ending}").readings()[0]
  expect parse(region, unit + middle + rest) is :clear(reading, _)
    and reading.parts.map(part => (part.field, part.text))
      == plain.parts.map(part => (part.field, part.text))
}

test "the same holds where the number follows the street" {
  street = each("Markt", "Unter den Linden", "Postweg")
  stray = each("Döring", "Herr Prof Dr Hans Peter Maria Döring", "Alter Weg")
  middle = each("{stray}, {street} 5", "{street} 5, {stray}")
  expect best(berlin(), "{middle}, Whg 2, 10115 Berlin")
    == "street={street} | number=5 | unit=Whg 2 | postcode=10115 | town=Berlin | left={stray}"
}

test "a tie between towns is still a tie" {
  expect best(yorkshire(), "12 Kingsway, Hyde Park, near Ham or York")
    == "number=12 | street=Kingsway | town=Ham | left=Hyde Park near or York"
      + " OR number=12 | street=Kingsway | town=York | left=Hyde Park near Ham or"
}

test "a house number's letter isn't a street's name" {
  expect best(yorkshire(), "12 B, Mill Lane") == "number=12 | street=Mill Lane | left=B"
}

test "a unit on either side neither shields such words nor is lost with them" {
  region = either_side(each(yorkshire(), Definition { ..yorkshire(), order: america().order }))
  street = each("Kingsway", "The Old Ridings", "Mill Lane")
  stray = each(strays)
  unit = each("Flat 2", "2nd Floor", "#2")
  middle = each(
    "{stray}, {unit}, 12 {street}",
    "{unit}, {stray}, 12 {street}",
    "{stray}, 12 {street}, {unit}",
    "{unit}, 12 {street}, {stray}",
    "12 {street}, {unit}, {stray}",
    "12 {street}, {stray}, {unit}",
  )

  // The York of York Business Park may tie with Leeds, as it does without the setting.
  tied = leaders(Region(region), "{middle}, Leeds, YO1 7HH")
  expect not tied.is_empty()
    and tied.all(
      reading => reading.get(:number)?.text == "12"
        and reading.get(:street)?.text == street
        and reading.get(:unit)?.text == unit
    )
}

test "a unit that only changes sides isn't lost, so it doesn't save a street" {
  text = "Mill Lane, Apt 2, ring 2 times"
  expect best(america(), text) == "street=Mill Lane | unit=Apt 2 | left=ring 2 times"
  expect best(either_side(america()), text)
    == "unit=Apt 2 | number=2 | street=times | left=Mill Lane ring"
}

test "a unit on its other side doesn't save a street by taking my house number" {
  (typed, unit, number) =
    each(("Flat 4/12", "Flat 4", "12"), ("2nd Floor 4/12", "2nd Floor", "4/12"))
  expect best(either_side(yorkshire()), "Rose Court, {typed} Kingsway, York")
    == "unit={unit} | number={number} | street=Kingsway | town=York | left=Rose Court"
  expect best(either_side(yorkshire()), "Mill Lane, Flat 4/12, York")
    == "street=Mill Lane | unit=Flat 4/12 | town=York"
}

test "a street keeps its own number, though a unit could have taken it" {
  expect best(either_side(america()), "2nd Floor 12 Mill Lane, ring 2 times")
    == "unit=2nd Floor | number=12 | street=Mill Lane | left=ring 2 times"
}

test "with no comma, a unit on its other side is just more points" {
  expect best(either_side(yorkshire()), "Rose Court Flat 2 12 Kingsway")
    == "street=Rose Court | unit=Flat 2 | left=12 Kingsway"
}
