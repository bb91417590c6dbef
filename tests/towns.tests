// Towns whose whole name is a street word, such as Street and Rue.

import addressreader { Definition, Field, Region, parse }
import unicode
import ./helpers { all_readings, best, every_reading, offered_as, picked, text_of }
import ./regions { picardy, somerset, term }

test "the last word of a street isn't taken for a town" {
  expect best(somerset(), "12 High Street, YO1 7HH")
    == "number=12 | street=High Street | postcode=YO1 7HH"
  expect best(somerset(), "12 Hill Street") == "number=12 | street=Hill Street"
  expect best(somerset(), "12 Broadway Street") == "number=12 | street=Broadway Street"
  expect best(somerset(), "Flat 2 7 Mill Street Yrok YO1 7HH")
    == "unit=Flat 2 | number=7 | street=Mill Street | postcode=YO1 7HH | left=Yrok"
  expect best(somerset(), "12 Street") == "number=12 | street=Street"
  expect best(picardy(), "3 Grande Rue") == "number=3 | street=Grande Rue"
}

test "no rival takes it for a town either, however wide the margin" {
  text = each("12 High Street, YO1 7HH", "12 Hill Street", "12 High - Street", "High Street")
  readings = all_readings(Region(somerset()), text)
  expect not readings.is_empty() and readings.all(reading => reading.get(:town) is none)
}

test "it's a town after a street that has its own street word" {
  expect best(somerset(), "3 High Street Street BA16 0AA")
    == "number=3 | street=High Street | town=Street | postcode=BA16 0AA"
  expect best(somerset(), "3 Mill Lane Street BA16 0AA")
    == "number=3 | street=Mill Lane | town=Street | postcode=BA16 0AA"
  expect best(somerset(), "3 Mill Lane - Street")
    == "number=3 | street=Mill Lane | town=Street | left=-"
  expect best(somerset(), "350 42 St Street") == "number=350 | street=42 St | town=Street"
  expect best(somerset(), "4/12 Mill Lane Street")
    == "unit=4 | number=12 | street=Mill Lane | town=Street"
  expect best(picardy(), "3 av de la Gare Rue") == "number=3 | street=av de la Gare | town=Rue"
  expect best(picardy(), "3 Grande Rue Rue") == "number=3 | street=Grande Rue | town=Rue"
}

test "that street's own word may be the end of a longer name" {
  expect best(somerset(), "12 Church Hill Street") == "number=12 | street=Church Hill | town=Street"
}

test "it's a town after a house number and a lone dash" {
  expect best(somerset(), "12 - Street") == "number=12 | town=Street | left=-"
}

test "it's a town after a postcode or a unit" {
  expect best(picardy(), "3 Grande Rue 80120 Rue")
    == "number=3 | street=Grande Rue | postcode=80120 | town=Rue"

  unit_last = Definition { ..somerset(), order: [:number, :street, :unit, :town] }
  expect best(unit_last, "12 Broadway Flat B Street")
    == "number=12 | street=Broadway | unit=Flat B | town=Street"
}

test "it's a town after a comma, a semicolon or a line break" {
  gap = each(", ", "; ", "\n")
  expect best(somerset(), "12 Broadway{gap}Street, BA16 0AA")
    == "number=12 | street=Broadway | town=Street | postcode=BA16 0AA"
  expect best(somerset(), "12{gap}Street") == "number=12 | town=Street"
}

test "a town is named like a street word however it's abbreviated" {
  region = Definition {
    ..somerset(),
    towns: ["Mount"],
    street_words_after: [term("Mount")],
    name_prefixes: [term("Mount", ["Mt"])],
  }

  expect best(region, "12 Rose Mt") == "number=12 | street=Rose Mt"
  expect best(region, "12 Rose, Mt") == "number=12 | street=Rose | town=Mt"
}

test "a town of several words may end with a street word" {
  expect best(somerset(), "12 Broadway Burgess Hill")
    == "number=12 | street=Broadway | town=Burgess Hill"
}

// The rest are tried in a region where every street word, of every kind, is also a town.

const street_words: List<Text> = ["Street", "St", "Hill", "Rue", "Weg"]

fn mixed(order: [Field]) -> Definition {
  Definition {
    order: copy order,
    postcode_shapes: ["@@# #@@", "#####"],
    towns: street_words + ["York"],
    street_words_after: [term("Street", ["St"]), term("Hill")],
    street_words_before: [term("rue")],
    street_endings: [term("Weg")],
    unit_words: [term("Flat")],
    directions: [term("North")],
    max_street_words: 3,
  }
}

test "a street is read the same whether or not its last word is on the list of towns" {
  listed = mixed([:unit, :number, :street, :town, :postcode])
  unlisted = Definition { ..listed, towns: ["York"] }

  number = each("12", "Flat 2 7")
  name = each("High", "Old York", "North", "High -")
  rest = each("", ", YO1 7HH", " Yrok YO1 7HH", " York")
  text = "{number} {name} {each("Street", "st.", "HILL", "Rue", "Weg")}{rest}"
  expect parse(Region(listed), text, every_reading) == parse(Region(unlisted), text, every_reading)
}

test "however the house number is written, the street keeps its last word" {
  number = each("12", "12a", "12-14", "12/14", "4/12", "12 1/2", "Flat 4/12", "Flat 2/1, 12")
  street = "{each("High", "Hill")} {each("Street", "Weg")}"
  region = Region(mixed([:unit, :number, :street, :town, :postcode]))
  readings = all_readings(region, "{number} {street}")
  expect readings[0].get(:street)?.text == street

  // A rival may have Hill as its town, where the words just before that could be a unit.
  allowed: List<Text> = if number == "Flat 4/12" { ["Hill"] } else { [] }
  expect readings.all(reading => reading.get(:town) is not some(town) or allowed.has(town.text))
}

const vocabulary: List<Text> = street_words
  + ["12", "12", "High", "High", "North", "Postweg", "Flat B", "YO1 7HH", "80120", "-", "-", ","]

type Picks = List<u8> where it.size <= 6

fn is_whole_street(street: Str) -> Bool {
  match street.words().list()[..] {
    [.., "Postweg"] | ["Rue", _, ..] => true
    [_, .., "Street" | "St" | "Hill" | "Weg", "North"] => true
    [_, .., last] => street_words.has(copy last)
    else => false
  }
}

test "a street word is offered as the town just where no street needs it" (
  left_out: Field?,
  is_number_last: Bool,
  picks: Picks,
  last: u8,
) {
  fields: List<Field> = if is_number_last {
    [:street, :number, :unit, :postcode, :town]
  } else {
    [:unit, :number, :street, :town, :postcode]
  }

  region = mixed(fields.filter(field => field == :town or field != left_out))
  before = text_of(picks, vocabulary)
  text = "{before} {picked(street_words, last)}"

  streets = offered_as(:street, region, text)
  closed = offered_as(:unit, region, text)
    + offered_as(:postcode, region, text)
    + streets.filter(street => is_whole_street(street.text))

  (previous, _) = unicode.split_suffix_where(before, char => char is ' ' | '-')
  is_allowed = previous.ends_with(",")
    or closed.any(part => part.span.end == previous.size)
    or not streets.any(street => street.span.end == text.size)

  expect offered_as(:town, region, text).any(town => town.span.end == text.size) == is_allowed
}
