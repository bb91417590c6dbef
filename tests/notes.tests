// A note or a district that ends up left over costs no unit, town or postcode.

import addressreader { Definition }
import ./regions { best, britain, germany, term, united_states }

fn german_floors() -> Definition {
  Definition { ..germany(), unit_words: [term("OG"), term("Whg")], ordinal_endings: ["."] }
}

test "a note that ends in a street word doesn't cost me my unit" {
  note = each("please leave it on the drive", "The Old Mill Business Park")
  expect best(united_states(), "12 Broadway, Apt 4, {note}, Austin TX 78701")
    == "number=12 | street=Broadway | unit=Apt 4 | town=Austin | state=TX | postcode=78701"
      + " | left={note}"
}

test "a long one doesn't cost me my town or my postcode" {
  note = "if no one is in please leave the parcel on the drive"
  (field, typed) = each(("town", "York"), ("postcode", "YO1 7HH"))
  expect best(britain(), "12 Kingsway, {typed}, {note}")
    == "number=12 | street=Kingsway | {field}={typed} | left={note}"
}

test "a name doesn't cost my unit its floor" {
  expect best(german_floors(), "Markt 5, bei Müller, 2. OG Whg 3, 10115 Berlin")
    == "street=Markt | number=5 | unit=2. OG Whg 3 | postcode=10115 | town=Berlin | left=bei Müller"
}
