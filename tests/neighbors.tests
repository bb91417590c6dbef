// What the words beside a field may say about it.

import addressreader { Definition, Field, Part, Region, parse }
import ./helpers { all_readings, best, text_of }
import ./regions { america, britain, france, germany, somerset }

fn with_directions() -> Definition {
  Definition { ..somerset(), directions: britain().directions }
}

test "a flat's letter or a surname isn't the direction of a numbered street" {
  gap = each(", ", " ")
  expect best(with_directions(), "Flat W{gap}12 Hill Street")
    == "unit=Flat W | number=12 | street=Hill Street"
  expect best(with_directions(), "Flat N{gap}12 St Johns, York")
    == "unit=Flat N | number=12 | street=St Johns | town=York"
  expect best(with_directions(), "Ann West, 12 Hill Street")
    == "number=12 | street=Hill Street | left=Ann West"
}

test "a block's number before a comma doesn't make a street's name of the house number" {
  expect best(somerset(), "Block 3, 12 Hill Street")
    == "number=12 | street=Hill Street | left=Block 3"
  expect best(america(), "350 42 St, New York") == "number=350 | street=42 St | town=New York"
}

test "an ordinal before a comma doesn't free a unit's label to be the house number" {
  expect best(america(), "Corner of 5th, Apt 4 Main St")
    == "street=Main St | left=Corner of 5th Apt 4"
}

const vocabulary: List<Text> = [
  "12", "12", "2nd", "W", "West", "Flat", "Flat", "Hill", "St", "Street", "Johns", "York",
]

type Picks = List<u8> where it.size <= 5

// Returns each field that some reading finds in `text`, when `before` is typed ahead of it.
fn labels(before: Str, text: Str) -> Set<(Field, Int, Text)> {
  parts = all_readings(Region(with_directions()), before + text)
    .flat_map(reading => reading.parts)
    .filter(part => part.span.start >= before.size)

  Set.of(parts.map(part => (part.field, part.span.start - before.size, part.text)))
}

test "only a house number has a say in what the words after a comma could be" (picks: Picks) {
  text = text_of(picks, vocabulary)
  for word in vocabulary.filter(word => word != "12") {
    expect labels("Ann {word}, ", text) == labels("", text)
  }
}

test "a street that's named by a number has no comma between it and its house number" {
  gap = each(" ", ", ", "; ", "\n")
  number = each("350", "350 bis")
  (order, text): (List<Field>, Text) =
    each(([:number, :street], "{number}{gap}42 St"), ([:street, :number], "42 St{gap}{number}"))

  region = Region(Definition { ..somerset(), order, number_suffixes: france().number_suffixes })
  readings = all_readings(region, text)
  expect readings.any(reading => reading.get(:street)?.text == "42 St") == (gap == " ")
}

test "a flat's letter has no say in what the words after it could be" (picks: Picks) {
  text = "12 {text_of(picks, vocabulary)}"
  expect labels("Flat W ", text) == labels("Flat B ", text)
}

test "a postcode isn't the house number that makes a street of the words before it" {
  expect best(germany(), "Max Mustermann{each(", ", " ")}10115 Berlin")
    == "postcode=10115 | town=Berlin | left=Max Mustermann"
  expect best(germany(), "Am Markt 10115 10115 Berlin")
    == "street=Am Markt | number=10115 | postcode=10115 | town=Berlin"
}

test "a street earns nothing from a number that isn't its reading's house number" {
  expect parse(Region(germany()), "Postweg 10115").readings()[0].score == 30 + 30 + 3 + 2 * 2
  expect best(britain(), "2/1 12 Mill Rd") == "unit=2 | number=12 | street=Mill Rd | left=1"
}

test "a street gets a house number's help just where its reading has that number beside it" (
  picks: Picks,
  is_number_last: Bool,
) {
  order: List<Field> = if is_number_last {
    [:street, :number, :postcode]
  } else {
    [:postcode, :number, :street]
  }

  text = "12 {text_of(picks, vocabulary)} 12"
  region = Region(Definition { ..with_directions(), order, postcode_shapes: ["##"] })
  readings = all_readings(region, text)
  for reading in readings {
    street = reading.get(:street) else continue
    is_helped =
      reading.get(:number) is some(number) and (touch(number, street) or touch(street, number))

    // A street that's a reading by itself needs no number.
    alone = readings.first_where(other => other.parts == [street])
    needs_number = street.text.starts_with("12") or not has_street_word(street.text)
    expect (alone is none) == needs_number
    expect is_helped or not needs_number

    // Each of the other fields is one word.
    if alone is some(bare) {
      others = reading.parts.filter(part => part.field != :street)
      joints = reading.parts.sum(one => reading.parts.count(other => touch(one, other)))
      expect reading.score - bare.score
        == others.sum(part => if part.field == :number { 12 } else { 32 })
          + 3 * joints
          + if is_helped { 6 } else { 0 }
    }
  }
}

fn touch(first: Part, second: Part) -> Bool { first.span.end + 1 == second.span.start }

fn has_street_word(street: Str) -> Bool {
  street.words().list()[..] is [_, .., "Hill" | "St" | "Street"]
    | [_, .., "Hill" | "St" | "Street", "W" | "West"]
}
