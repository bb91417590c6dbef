// Words that are nearly a field. Each test lists all that any reading labels as one, since a wrong
// rival would never show in the best reading.

import addressreader { Definition, Field, Region, parse }
import ./helpers { labeled }
import ./regions { america, britain, france, germany, somerset }

test "each end of a house number has at most one letter, of any script" {
  expect labeled(:number, britain(), "12Б") == ["12Б"]
  expect labeled(:number, britain(), each("12-High", "12ab")) == []
}

test "only a number or a half continues a house number over a slash" {
  expect labeled(:number, america(), "12/5th") == ["12"]
  expect labeled(:number, america(), "12 3/2") == ["12", "2", "3", "3/2"]
  expect labeled(:number, america(), "12 1/3") == ["1", "1/3", "12", "3"]
}

test "a unit's label has a digit, or is one letter of any script" {
  expect labeled(:unit, britain(), "Flat Б") == ["Flat Б"]
  expect labeled(:unit, britain(), each("Flat *", "Flat on")) == []
  expect labeled(:unit, america(), "Apt # 2/1") == ["# 2", "# 2/1", "Apt # 2", "Apt # 2/1"]
}

test "a slash marks a unit only beside a house number, and only if the region writes them together" {
  expect labeled(:unit, germany(), "Wohnung 12/4") == ["Wohnung 12", "Wohnung 12/4"]

  order: List<Field> = each([:unit, :street, :number], [:number, :street, :unit])
  expect labeled(:unit, Definition { ..britain(), order }, "4/12") == []
}

test "a street with no street word needs a house number that the region could label" {
  expect labeled(:street, Definition { ..britain(), order: [:street] }, "12 Broadway") == []
  expect labeled(:street, germany(), "Markt 2nd") == []
}

test "a street with no street word splits no known town, but a comma or a dash isn't inside one" {
  expect labeled(:street, britain(), "12 Bury St Edmunds") == ["Bury St", "Bury St Edmunds"]
  expect labeled(:street, germany(), "Frankfurt am Main 5") == ["Frankfurt am Main"]
  expect labeled(:street, britain(), "12 New, York") == ["New"]
  expect labeled(:street, britain(), "12 York -") == ["York"]
}

test "a street doesn't end with a prefix or a symbol, or swallow a house number" {
  expect labeled(:street, france(), "rue de la") == []
  expect labeled(:street, france(), "rue Hugo &") == ["rue Hugo"]
  expect labeled(:street, germany(), "5 Postweg") == ["Postweg"]
  expect labeled(:street, britain(), "12 Old 66 Rd") == ["Old", "Rd"]
}

test "St after a street word is in doubt only if a name could follow it" {
  expect parse(Region(britain()), "Hyde Park St, Neots") is :clear(reading, _)
    and reading.get(:street)?.text == "Hyde Park St"
}

test "no field begins with a lone dash" {
  expect labeled(:postcode, britain(), "- AL13XY") == ["AL13XY"]
}

test "a street word that's also a prefix isn't taken for the town that it could stand for" {
  region = Definition { ..somerset(), towns: ["Saint"] }
  expect labeled(:town, region, "12 High St") == []
  expect labeled(:town, region, "12 High, St") == ["St"]
}

test "a numbered street keeps its last word too" {
  expect labeled(:town, somerset(), each("350 42 Street", "12 Street")) == []
}
