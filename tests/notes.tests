// A note or a district that ends up left over costs no unit, town or postcode.

import addressreader { Definition, Region }
import ./helpers { best, best_fields }
import ./regions { america, britain, either_side, german_floors, united_states }

test "a note that ends in a street word doesn't cost me my unit" {
  note = each("please leave it on the drive", "The Old Mill Business Park")
  expect best(united_states(), "12 Broadway, Apt 4, {note}, Austin TX 78701")
    == "number=12 | street=Broadway | unit=Apt 4 | town=Austin | state=TX | postcode=78701"
      + " | left={note}"
}

test "a long one doesn't cost me my town or my postcode" {
  note = "if no one is in please leave the parcel on the drive"
  (field, typed) = each(("town", "York"), ("postcode", "YO1 7HH"))
  expect best(britain(), "12 Kingsway, {typed}, {note}")
    == "number=12 | street=Kingsway | {field}={typed} | left={note}"
}

test "a name doesn't cost my unit its floor" {
  expect best(german_floors(), "Markt 5, bei Müller, 2. OG Whg 3, 10115 Berlin")
    == "street=Markt | number=5 | unit=2. OG Whg 3 | postcode=10115 | town=Berlin | left=bei Müller"
}

// Each has a region, a street with its number, and what's typed before and after that.
fn samples() -> List<(Definition, List<Text>, Text, List<Text>)> {
  town_first = Definition { ..britain(), order: [:postcode, :town, :street, :number, :unit] }
  [
    (britain(), ["#2"], "12 Kingsway", ["York", "YO1 7HH"]),
    (either_side(britain()), [], "12 The Ridings", ["Flat 2", "West Ham", "YO1 7HH"]),
    (america(), [], "12 Broadway", ["2nd Floor Apt 4", "Hartford", "06101"]),
    (united_states(), [], "12 Broadway", ["Hartford CT", "06101"]),
    (united_states(), [], "12 Broadway", ["#4", "Austin TX", "78701"]),
    (united_states(), [], "12 Main St", ["Apt 4", "Austin", "78701"]),
    (german_floors(), [], "Am Markt 5", ["2. OG Whg 3", "10115", "Berlin"]),
    (town_first, ["YO1 7HH", "York"], "Kingsway 12", ["Flat 2"]),
  ]
}

test "wherever a note is, however long, and whatever its last word, I keep every field" {
  (definition, before, street, after) = each(samples())
  region = Region(definition)
  lines = before.filter(_ => each(true, false)) + [street] + after.filter(_ => each(true, false))
  expected = best_fields(region, lines.join(", "))
  for at in 0..=lines.size {
    // A postcode that's alone there could be the note's house number, so the note isn't left over.
    neighbor = if street.ends_with("12") or street.ends_with("5") { at } else { at - 1 }
    if lines.get(neighbor)?.to_int() is not none { continue }
    for size in [0, 1, 3, 5, 8, 11, 14] {
      for last in ["step", "drive", "Park", "Weg"] {
        var noted = copy lines
        noted.insert(at, "{"please ".repeat(size)}{last}")
        text = noted.join(", ")
        expect (text, best_fields(region, text)) == (text, expected)
      }
    }
  }
}

test "I keep a field that shares its line with the note or with my street" {
  region = Region(britain())
  rest = each("York", "YO1 7HH")
  note = "if no one is in leave it on the drive"
  expect best_fields(region, each("12 Kingsway, {rest} {note}", "12 Kingsway {rest}, or {note}"))
    == best_fields(region, "12 Kingsway, {rest}")

  town_first = Region(Definition { ..britain(), order: [:town, :street, :number] })
  expect best_fields(town_first, "so or {note}, York Kingsway 12")
    == best_fields(town_first, "York, Kingsway 12")
}

test "I keep a field that only fits the later of two numbered streets" {
  expect best_fields(Region(britain()), "ring 2 times, {"so ".repeat(11)}drive, #2, 12 Kingsway")
    == best_fields(Region(britain()), "#2, 12 Kingsway")
}

test "a town that a note mentions doesn't take the place of mine because of another note" {
  text = "12 Kingsway, York, leave it on the {each("step", "drive")}, or at my office in London"
  expect best_fields(Region(britain()), text) == best_fields(Region(britain()), "12 Kingsway, York")
}

test "nor does a field that's in a note take the place of another kind" {
  text = "12 Kingsway, YO1 7HH, leave it on the {each("step", "drive")}, York House has a key"
  expect best_fields(Region(britain()), text)
    == best_fields(Region(britain()), "12 Kingsway, YO1 7HH")
}

test "I keep my town if my number has a comma, and only a note's number has none" {
  text = "12, Kingsway, York, ring 2 times, {"so ".repeat(11)}drive"
  expect best_fields(Region(britain()), text)
    == best_fields(Region(britain()), "12, Kingsway, York")
}

test "no town is gained from the name of a street that's left over" {
  stray = each(
    "The Old London Road",
    "The Old London Road, if no one is in please leave the parcel on the drive",
    "London Road And The Very Big Old Business Park",
  )

  expect best_fields(Region(britain()), "12 Kingsway, {stray}")
    == best_fields(Region(britain()), "12 Kingsway")
}

test "I keep a town that's before a state which the region doesn't list" {
  text = "12 Broadway, Hartford CT, if no one is in leave it on the {each("step", "drive")}"
  expect best_fields(Region(america()), text)
    == best_fields(Region(america()), "12 Broadway, Hartford")
}
