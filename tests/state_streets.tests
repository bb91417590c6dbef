// Listing states costs a house number none of its street, and a unit none of its words.

import addressreader { Definition, Options, Region, parse }
import ./helpers { best, summary }
import ./regions { either_side, england, state, united_states }

test "a street isn't lost to a town and a state" {
  expect best(united_states(), "12 Madison New York 10118")
    == "number=12 | street=Madison | town=New York | postcode=10118"
  expect best(united_states(), "12 Texas 78701") == "number=12 | street=Texas | postcode=78701"
  expect best(united_states(), "12 Madison, 14 Hartford, New York")
    == "number=14 | street=Hartford | town=New York | left=12 Madison"
  expect best(england(), "12 Greater Manchester M33 2AB")
    == "number=12 | street=Greater Manchester | postcode=M33 2AB"
}

test "a street may give up words to the town and the state" {
  expect best(united_states(), "12 Broadway TX 78701")
    == "number=12 | street=Broadway | state=TX | postcode=78701"
  expect best(united_states(), "12 Broadway Madison New York 10118")
    == "number=12 | street=Broadway | town=Madison | state=New York | postcode=10118"
  expect best(england(), "12 Kingsway Greater Manchester M33 2AB")
    == "number=12 | street=Kingsway | state=Greater Manchester | postcode=M33 2AB"
}

test "the same holds where the street comes before the number" {
  region = Definition { ..united_states(), order: [:state, :town, :street, :number] }
  expect best(region, "New York Madison 12") == "town=New York | street=Madison | number=12"
  expect best(region, "New York Madison Broadway 12")
    == "state=New York | town=Madison | street=Broadway | number=12"
}

test "a street that's named after a town isn't broken up for a state" {
  expect best(united_states(), "12 W Madison Oak Ave, Washington")
    == "number=12 | street=W Madison Oak Ave | town=Washington"
}

test "no state's name is long enough to cost the street" {
  name = "The Far Old Dry Flat Wide High Lands Beyond Austin Of Old"
  region = Definition { ..united_states(), states: [state(name)] }
  expect best(region, "12 Madison, {name} thanks")
    == "number=12 | street=Madison | left={name} thanks"
}

test "a street with no street word doesn't split a state" {
  region = Definition { ..united_states(), states: [state("Virginia"), state("West Virginia")] }
  expect best(region, "12 West Virginia 25301")
    == "number=12 | street=West Virginia | postcode=25301"
  expect best(region, "12 Broadway West Virginia 25301")
    == "number=12 | street=Broadway | state=West Virginia | postcode=25301"
  expect parse(Region(region), "12 Main St West Virginia 25301") is :ambiguous(_)
}

test "a unit keeps its word" {
  expect best(united_states(), "12 Main St Miami Fl 3 Austin")
    == "number=12 | street=Main St | unit=Fl 3 | town=Austin | left=Miami"
}

test "rival addresses stay rivals, and a tie between them stays a tie" {
  region = Region(united_states())
  expect parse(region, "12 Oak St, 14 Elm St, Austin TX").readings().map(summary) == [
    "number=14 | street=Elm St | town=Austin | state=TX | left=12 Oak St",
    "number=12 | street=Oak St | town=Austin | state=TX | left=14 Elm St",
    "number=12 | street=Elm St | town=Austin | state=TX | left=Oak St 14",
  ]

  expect parse(region, "1 Oak St, 2 Elm St, 3 Ash St, Smallville, TX", Options { margin: 0 })
      is :ambiguous(tied)
    and tied.size == 3
}

test "a tie about where the street ends stays a tie" {
  region = Definition { ..england(), towns: ["Ham", "West Ham"] }
  expect best(region, "10 High St West Ham N Yorks")
    == "number=10 | street=High St West | town=Ham | state=N Yorks"
      + " OR number=10 | street=High St | town=West Ham | state=N Yorks"
}

test "words beyond a comma neither displace the street nor hide the state" {
  expect best(united_states(), "12 Broadway, Old Saybrook Point CT 06475")
    == "number=12 | street=Broadway | state=CT | postcode=06475 | left=Old Saybrook Point"
  expect best(england(), "12 Kingsway, The Old York Road, Greater Manchester")
    == "number=12 | street=Kingsway | state=Greater Manchester | left=The Old York Road"
  expect best(united_states(), "12 Kingsway, Hyde Park, Madison, New York")
    == "number=12 | street=Kingsway | town=Madison | state=New York | left=Hyde Park"
}

test "a street word or a direction is the state before its own postcode, if the street is whole" {
  region = united_states()
  expect best(region, "12 Broadway Hartford CT 06101")
    == "number=12 | street=Broadway | town=Hartford | state=CT | postcode=06101"
  expect best(region, "12 Main St Smallville CT 06101")
    == "number=12 | street=Main St | state=CT | postcode=06101 | left=Smallville"
  expect best(region, "12 Main St NE{each(" ", ", ")}68102")
    == "number=12 | street=Main St | state=NE | postcode=68102"
  expect best(region, "12 Oak Ct NE 68102")
    == "number=12 | street=Oak Ct | state=NE | postcode=68102"
}

test "otherwise it stays in the street, and no close rival has it as the state" {
  (street, postcode) = each(
    ("Oak Ct", "06101"),
    ("Hartford Ct", "06101"),
    ("N Madison Ct", "78701"),
    ("Main St NE", "20002"),
    ("Broadway NE", "68102"),
    ("Broadway Hartford CT", "10118"),
    ("Broadway Hartford Ct NE", "20002"),
    ("N Madison Ct W", "06101"),
  )

  text = "12 {street} {postcode}"
  expect best(united_states(), text) == "number=12 | street={street} | postcode={postcode}"
  expect parse(Region(united_states()), text).readings().all(each => each.get(:state) is none)
}

test "it stays if there's no postcode, or if its state lists no beginnings" {
  expect best(united_states(), "12 Broadway Hartford CT")
    == "number=12 | street=Broadway Hartford CT"
  expect best(united_states(), "12 Old Madison NE, Washington")
    == "number=12 | street=Old Madison NE | town=Washington"

  unchecked = Definition { ..united_states(), states: [state("Nebraska", ["NE"])] }
  expect best(unchecked, "12 Main St NE 68102") == "number=12 | street=Main St NE | postcode=68102"
}

test "it stays if the region's order couldn't have it before that postcode" {
  region = Definition { ..united_states(), order: [:number, :street, :postcode, :state] }
  expect best(region, "12 Main St NE 68102") == "number=12 | street=Main St NE | postcode=68102"
}

test "a word that wouldn't end the street is the state, whatever the postcode is" {
  expect best(united_states(), "12 Main St, NE 20002")
    == "number=12 | street=Main St | state=NE | postcode=20002"
  expect best(united_states(), "12 Oak Ct Hartford CT 10118")
    == "number=12 | street=Oak Ct | town=Hartford | state=CT | postcode=10118"
}

test "a street and a unit are kept from the states on either side" {
  region = either_side(united_states())
  expect best(region, "Apt 4, 12 Madison New York 10118")
    == "unit=Apt 4 | number=12 | street=Madison | town=New York | postcode=10118"
  expect best(region, "Apt 4, 12 Broadway Hartford CT 06101")
    == "unit=Apt 4 | number=12 | street=Broadway | town=Hartford | state=CT | postcode=06101"
  expect best(Definition { ..region, order: england().order }, "12 Main St Miami Fl 3 Austin")
    == "number=12 | street=Main St | unit=Fl 3 | town=Austin | left=Miami"
}
