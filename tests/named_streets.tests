// A street that's named for a town isn't broken up to make that town.

import addressreader { Definition, Region }
import ./helpers { best, best_fields, leaders }
import ./regions { america, britain, either_side, france, united_states }

test "a building's name doesn't turn part of my street into a town" {
  region = each(britain(), either_side(britain()))
  expect best(region, "Rose Court, 12 St Albans Road, Watford, WD17 1AA")
    == "number=12 | street=St Albans Road | postcode=WD17 1AA | left=Rose Court Watford"
  expect best(region, "Rose Court, Flat 2, 12 London Road")
    == "unit=Flat 2 | number=12 | street=London Road | left=Rose Court"
}

test "a town that's typed elsewhere still keeps the street before it" {
  region = each(britain(), either_side(britain()))
  expect best(region, "Mill Lane, York, ring 2 times")
    == "street=Mill Lane | town=York | left=ring 2 times"
  expect best(region, "Mill Lane, York, 2 London Road")
    == "street=Mill Lane | town=York | left=2 London Road"
}

const buildings: List<Text> = [
  "Rose Court",
  "The Old Rose Court",
  "Block 3, Rose Court",
  "Rose Court, Hyde Park",
  "The Very Long Name Of The Old North Business Park",
]

test "with any building before it, my numbered street is read as it is with none" {
  usual = each(britain(), Definition { ..united_states(), towns: britain().towns })
  region = Region(each(usual, either_side(usual)))
  building = each(buildings)
  for number in ["12", "12,", "4/12", "12 ½", "rear of 12"] {
    for street in ["St Albans Road", "Old London Rd", "York Minster Lane", "New York Ave W"] {
      for rest in ["", ", Watford", ", Watford, WD17 1AA", ", Apt 2", ", West Ham"] {
        text = "{number} {street}{rest}"
        expect (text, best_fields(region, "{building}, {text}"))
          == (text, best_fields(region, text))
      }
    }
  }
}

test "the same holds in other orders, and where the street word comes first" {
  town_first = Region(Definition { ..britain(), order: [:town, :street, :number] })
  street = each("London Road", "St Albans Road")
  expect best_fields(town_first, "{street} 12, {each(buildings)}")
    == best_fields(town_first, "{street} 12")
  expect best(france(), "avenue Foch, 12 rue Paris")
    == "number=12 | street=rue Paris | left=avenue Foch"
}

test "a building with a number of its own makes no town of my street either" {
  expect best(britain(), "3 Rose Court, 12 St Albans Road, WD17 1AA")
    == "number=12 | street=St Albans Road | postcode=WD17 1AA | left=3 Rose Court"
}

test "with nothing to choose between two such numbered streets, they tie" {
  text = "3 Rose Court, 12 London Road"
  expect best(britain(), text)
    == "number=12 | street=London Road | left=3 Rose Court"
      + " OR number=3 | street=Rose Court | left=12 London Road"
  expect leaders(Region(britain()), text).map(reading => reading.score) == [55, 55]
}

test "my street makes no town if a comma follows its number either" {
  expect best(britain(), "Rose Court, 12, London Road")
    == "number=12 | street=London Road | left=Rose Court"
}

test "nor is the town taken from a second numbered street instead" {
  expect best(britain(), "Rose Court, 12 London Road, 14 York Road")
    == "number=12 | street=London Road | left=Rose Court 14 York Road"
      + " OR number=14 | street=York Road | left=Rose Court 12 London Road"
}

test "a building that keeps its place for the sake of a unit makes none" {
  expect best(united_states(), "Rose Court, Apt 2, 12 Madison Ave")
    == "street=Rose Court | unit=Apt 2 | left=12 Madison Ave"
}

test "a town that's typed elsewhere counts, even if the one in my street earns more" {
  expect best(britain(), "Mill Lane, near York, 2 West Ham Hill Road")
    == "street=Mill Lane | town=York | left=near 2 West Ham Hill Road"
}

test "my town is kept if it only could have been part of a street" {
  expect best(britain(), "Rose Court, 12 Kingsway York Hyde Park")
    == "number=12 | street=Kingsway | town=York | left=Rose Court Hyde Park"
  expect best_fields(Region(united_states()), "12 Main St, {each("Box 5", "5,")} Hartford CT")
    == best_fields(Region(united_states()), "12 Main St, Hartford CT")
  expect best(america(), "Main St, Apt 2/1, Hartford CT")
    == "street=Main St | unit=Apt 2/1 | town=Hartford | left=CT"
}

test "a phone number or half a label makes no street of my town, if I typed one with its number" {
  expect best_fields(Region(america()), "Hyde Park, 12 Broadway, rear, Apt 2/1 Hartford CT")
    == best_fields(Region(america()), "12 Broadway, Apt 2/1, Hartford")
  expect best(united_states(), "12 Broadway, Hyde Park, 5551234567, Hartford CT")
    == "number=12 | street=Broadway | town=Hartford | state=CT | left=Hyde Park 5551234567"
}

test "a flat on its other side doesn't hide the number of such a street" {
  expect best(either_side(britain()), "Rose Court, Flat 4/12 London Road")
    == "unit=Flat 4 | number=12 | street=London Road | left=Rose Court"
}
