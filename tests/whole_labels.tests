// The label of "Flat 2/1" stays whole where the address has another house number.

import addressreader { Definition, Region, parse }
import ./helpers { best, leaders, picked, summary }
import ./regions { britain, either_side, england, france, term, united_states }

test "half of my flat doesn't become the number of a building" {
  region = each(britain(), either_side(britain()))
  expect best(region, "Flat 2/1, Rose Court, 12 Broadway, York YO1 7HH")
    == "unit=Flat 2/1 | number=12 | street=Broadway | town=York | postcode=YO1 7HH"
      + " | left=Rose Court"
}

test "nor of a district, a town or a county after it" {
  region = either_side(britain())
  expect best(region, "12 Mill Lane, Flat 2/1, Hyde Park, York YO1 7HH")
    == "number=12 | street=Mill Lane | unit=Flat 2/1 | town=York | postcode=YO1 7HH"
      + " | left=Hyde Park"
  expect best(region, "12 Broadway, Flat 2/1, Partick, G11 5AA")
    == "number=12 | street=Broadway | unit=Flat 2/1 | postcode=G11 5AA | left=Partick"
  expect best(region, "12 Kingsway Flat 2/1 Partick York YO1 7HH")
    == "number=12 | street=Kingsway | unit=Flat 2/1 | town=York | postcode=YO1 7HH | left=Partick"
  expect best(either_side(england()), "12 Kingsway Flat 2/1 Sale Greater Manchester M33 2AB")
    == "number=12 | street=Kingsway | unit=Flat 2/1 | town=Sale | state=Greater Manchester"
      + " | postcode=M33 2AB"
}

test "elsewhere a slash still divides a flat from its house number" {
  region = each(britain(), either_side(britain()))
  expect best(region, "Flat 4/12, Mill Lane, York")
    == "unit=Flat 4 | number=12 | street=Mill Lane | town=York"
  expect best(region, "Rose Court, Flat 4/12 Kingsway")
    == "unit=Flat 4 | number=12 | street=Kingsway | left=Rose Court"
  expect best(region, "Flat 4/12 Mill Lane, ring 2 times")
    == "unit=Flat 4 | number=12 | street=Mill Lane | left=ring 2 times"
}

test "a note's number counts as another house number" {
  expect best(britain(), "Flat 4/12, Mill Lane, York, ring 2 times")
    == "unit=Flat 4/12 | street=Mill Lane | town=York | left=ring 2 times"
  expect best(britain(), "Flat 4/12, Mill Lane, ring 2 times")
    == "unit=Flat 4/12 | number=2 | street=times | left=Mill Lane ring"
}

// The postcode has a comma, since the 8 of "2AB Flat 8" is no label, as the 14 of "2nd Floor 14"
// isn't.
const other_lines: List<Text> = [
  "Rose Court",
  "Partick",
  "The Old Mill Business Park",
  "Sale",
  "Sale Greater Manchester",
  "Austin",
  "Austin TX",
  "Hartford CT",
  "M33 2AB,",
  "2nd Floor",
  "ring 3 times",
  "London Road",
]

data Line { pick: u8, has_comma: Bool }
type Lines = List<Line> where it.size <= 2

fn typed(lines: [Line]) -> Text {
  lines
    .map(line => picked(other_lines, line.pick) + if line.has_comma { ", " } else { " " })
    .join("")
}

test "where it stays whole, my address is read as it is with a label that has no slash" (
  before: Lines,
  between: Lines,
  after: Lines,
) {
  usual = each(england(), united_states())
  region = Region(each(usual, either_side(usual)))
  (start, middle, end) = (typed(before), typed(between), typed(after))
  for street in ["14 Kingsway", "14 Mill Lane", "14, Mill Lane"] {
    for flat in ["Flat 8/9", "1st Floor Apt 8/9"] {
      for text in [
        "{start}{flat}, {middle}{street}, {end}",
        "{start}{street}, {middle}{flat}, {end}",
        "{start}{street} {flat} {end}",
      ] {
        // A word that leads up to a number can part it from a street beyond a comma.
        if street.has(',') and not ",{text}".replace(", ", ",").contains(",14") { continue }
        found =
          leaders(region, text).map(each => summary(each).replace("8/9", "8").replace("8 9", "8"))
        expected = leaders(region, text.replace("8/9", "8")).map(summary)
        expect (text, found.sorted()) == (text, expected.sorted())
      }
    }
  }
}

test "any label with a unit word stays whole" {
  flat = each("#2/1", "Apt2/1", "Apt # 2/1", "Flat B/1", "Flat 2/1a", "(Flat 2/1)")
  expect best(britain(), "{flat}, Rose Court, 12 Broadway")
    == "unit={flat} | number=12 | street=Broadway | left=Rose Court"
}

test "it earns its usual points in a best reading that's sure to have it" {
  expect parse(Region(britain()), "Flat 2/1{each(" ", ", ")}12 Broadway").readings()[0].score
    == 20 + 10 + 10 + 3 * 2 + 2 * 5
}

test "its second half doesn't break a tie" {
  expect best(britain(), "12 Kingsway, Flat 2/1, York")
    == "number=12 | street=Kingsway | town=York | left=Flat 2 1"
      + " OR unit=Flat 2/1 | town=York | left=12 Kingsway"
}

test "it earns the same on either side of my street" {
  text = each("Flat 2/1, 14 High St, York", "14 High St, Flat 2/1, York")
  expect parse(Region(either_side(britain())), text) is :clear(reading, _)
    and reading.score == 119
    and reading.leftovers.is_empty()
}

test "with a flat on each side and no commas, its place has a say in its 2 points" {
  region = Region(either_side(britain()))
  tied = leaders(region, "Flat 3 14 High St Flat 2/1")
  expect tied.map(reading => reading.score) == [82, 82]
  expect tied.filter_map(reading => reading.get(:unit)?.text).sorted() == ["Flat 2/1", "Flat 3"]
  expect parse(region, "Flat 2/1 14 High St Flat 3") is :clear(reading, _)
    and reading.get(:unit)?.text == "Flat 2/1"
    and reading.score == 84
}

test "a postcode isn't another house number, and nor is a number in my street's name" {
  expect best(either_side(united_states()), "Apt 4/12, Main St, Austin TX 78701 USA")
    == "unit=Apt 4 | number=12 | street=Main St | town=Austin | state=TX | postcode=78701"
      + " | left=USA"
  expect best(britain(), "Flat 4/12, W 42 St") == "unit=Flat 4 | number=12 | street=W 42 St"

  street = each("rue Hugo", "rue du 8 mai")
  region = Definition { ..france(), unit_words: [term("Appt")] }
  expect best(region, "Appt 4/12, {street}, 75001 Paris, code 12345")
    == "unit=Appt 4 | number=12 | street={street} | postcode=75001 | town=Paris | left=code 12345"
}

test "a house number that only has a postcode's shape is one" {
  region = either_side(united_states())
  expect best(region, "12345 Main St, Apt 2/1, Hyde Park, Austin")
    == "number=12345 | street=Main St | unit=Apt 2/1 | town=Austin | left=Hyde Park"
  expect best(region, "Apt 2/1, Rose Court, 12345 Broadway, Austin 78701")
    == "unit=Apt 2/1 | number=12345 | street=Broadway | town=Austin | postcode=78701"
      + " | left=Rose Court"
  expect best(region, "Apt 2/1, Rose Court, 12345 Broadway, Austin TX")
    == "unit=Apt 2/1 | number=12345 | street=Broadway | town=Austin | state=TX | left=Rose Court"
}
