import addressreader { Definition }
import ./helpers { best }
import ./regions { america, britain, france, germany }

test "St is a street word or the start of a name, by where it stands" {
  expect best(britain(), "14 St Johns St St Albans")
    == "number=14 | street=St Johns St | town=St Albans"
  expect best(britain(), "14 High St York") == "number=14 | street=High St | town=York"
  expect best(britain(), "14 High Rd St Albans") == "number=14 | street=High Rd | town=St Albans"
  expect best(britain(), "14 Mill St Helens") == "number=14 | street=Mill | town=St Helens"
  expect best(britain(), "14 Upper St Johns Rd") == "number=14 | street=Upper St Johns Rd"
  expect best(britain(), "14 St Johns") == "number=14 | street=St Johns"
  expect best(britain(), "14 High St St Neots") == "number=14 | street=High St | left=St Neots"
}

test "an address is ambiguous when nothing shows where its street ends" {
  expect best(britain(), "10 High St West Ham")
    == "number=10 | street=High St West | town=Ham OR number=10 | street=High St | town=West Ham"

  expect best(britain(), "10 Hyde Park St Neots")
    == "number=10 | street=Hyde Park St | left=Neots OR number=10 | street=Hyde Park | left=St Neots"
}

test "a comma or a known town settles where a street ends" {
  expect best(britain(), "10 High St, West Ham") == "number=10 | street=High St | town=West Ham"
  expect best(britain(), "10 High St West\nHam") == "number=10 | street=High St West | town=Ham"
  expect best(britain(), "10 Hyde Park St York") == "number=10 | street=Hyde Park St | town=York"
  expect best(britain(), "10 Old Park Hill Rd York")
    == "number=10 | street=Old Park Hill Rd | town=York"
}

test "a word processor's line break ends a field, and so does an Arabic or a narrow mark" {
  gap = each("\u{b}", "\u{c}", "؛", "､")
  expect best(britain(), "10 High St{gap} West Ham") == "number=10 | street=High St | town=West Ham"
}

test "a street may be named after a town" {
  expect best(britain(), "3 Old London Road") == "number=3 | street=Old London Road"
  expect best(britain(), "3 London Rd London") == "number=3 | street=London Rd | town=London"
  expect best(france(), "3 rue de Paris") == "number=3 | street=rue de Paris"
  expect best(france(), "3 rue Paris") == "number=3 | street=rue Paris"
}

test "a state that's spelled like a street word doesn't swallow the town" {
  expect best(america(), "12 Main St Hartford CT 06103")
    == "number=12 | street=Main St | town=Hartford | postcode=06103 | left=CT"
}

test "a street's name may have numbers" {
  expect best(america(), "350 5th Ave") == "number=350 | street=5th Ave"
  expect best(america(), "350 W 42 St") == "number=350 | street=W 42 St"
  expect best(america(), "350 42 St NW") == "number=350 | street=42 St NW"
  expect best(france(), "2 bis rue du 8 Mai 1945 75010 Paris")
    == "number=2 bis | street=rue du 8 Mai 1945 | postcode=75010 | town=Paris"

  expect best(germany(), "Straße des 17. Juni 135") == "street=Straße des 17. Juni | number=135"
}

test "a street word may be joined to the name" {
  expect best(germany(), "Hauptstr.5 a 10115 Berlin")
    == "street=Hauptstr. | number=5 a | postcode=10115 | town=Berlin"
  expect best(germany(), "Alte Poststrasse Koln") == "street=Alte Poststrasse | town=Koln"
  expect best(germany(), "Berliner Weg") == "street=Berliner Weg"
  expect best(germany(), "Weg") == "unreadable"
}

test "a street with no street word needs a house number beside it" {
  expect best(america(), "12 Broadway New York") == "number=12 | street=Broadway | town=New York"
  expect best(america(), "Broadway New York") == "town=New York | left=Broadway"
  expect best(germany(), "Unter den Linden 5") == "street=Unter den Linden | number=5"
  expect best(france(), "12 bis Bellevue") == "number=12 bis | street=Bellevue"
}

test "a missing street isn't made from half of a town" {
  expect best(america(), "12 New York") == "number=12 | town=New York"
}

test "the house number is the one beside the street" {
  expect best(britain(), "Gate 7 rear of 14 High St")
    == "number=14 | street=High St | left=Gate 7 rear of"
}

test "a street is no longer than the region allows" {
  short = Definition { ..britain(), max_street_words: 2 }
  expect best(short, "Old Kent Road") == "street=Kent Road | left=Old"
}

test "a symbol may be inside a street's name, but is no street by itself" {
  expect best(britain(), "12 / York") == "number=12 | town=York | left=/"
  expect best(britain(), "12 * Mill Rd") == "number=12 | street=Mill Rd | left=*"
  expect best(britain(), "12 Fox & Hounds Lane") == "number=12 | street=Fox & Hounds Lane"
}
