// Where the house number is written after the street, the street doesn't swallow it.

import addressreader { Definition, Region, parse }
import ./helpers { all_readings, best, text_of }
import ./regions { either_side, france, germany, spain, term }

test "the number after a name and its street word is the house number" {
  expect best(germany(), "Berliner Straße 5 Haus 2, 10115 Berlin")
    == "street=Berliner Straße | number=5 | postcode=10115 | town=Berlin | left=Haus 2"
  expect best(germany(), "Berliner Straße 5, 1011 Berlin")
    == "street=Berliner Straße | number=5 | town=Berlin | left=1011"
}

test "a street doesn't take in my house number for the sake of one beyond a comma" {
  expect best(germany(), "Straße der Jugend 5, 1011 Berlin")
    == "street=Straße der Jugend | number=5 | town=Berlin | left=1011"
  expect best(germany(), "Straße der Jugend 5, 0301234567, 10115 Berlin")
    == "street=Straße der Jugend | number=5 | postcode=10115 | town=Berlin | left=0301234567"
  expect best(spain(), "Calle Mayor 5, 3º, 28013 Madrid")
    == "street=Calle Mayor | number=5 | postcode=28013 | town=Madrid | left=3º"
  expect best(spain(), "Gran Via 5, 28013 Madrid")
    == "street=Gran Via | number=5 | postcode=28013 | town=Madrid"
}

test "a street's name may still have a number" {
  expect best(spain(), "Via 20 Settembre, 5, 28013 Madrid")
    == "street=Via 20 Settembre | number=5 | postcode=28013 | town=Madrid"
  expect best(germany(), "Straße des 17. Juni 135, 10623 Berlin")
    == "street=Straße des 17. Juni | number=135 | postcode=10623 | town=Berlin"
  expect best(germany(), "Straße 70{each(" ", ", ")}12, 13125 Berlin")
    == "street=Straße 70 | number=12 | postcode=13125 | town=Berlin"
  expect best(france(), "12 rue du 8 mai 1945, 75001 Paris")
    == "number=12 | street=rue du 8 mai 1945 | postcode=75001 | town=Paris"
}

test "a street word that comes first doesn't end the name before it" {
  expect best(spain(), "Mario Rossi Via 20 Settembre 5")
    == "street=Via 20 Settembre | number=5 | left=Mario Rossi"
}

test "with no comma, the text can't settle where such a name ends" {
  expect best(germany(), "Straße der Jugend 5 Haus 2")
    == "street=Straße der Jugend 5 Haus | number=2"
  expect best(spain(), "Calle Mayor 5 3º, 28013 Madrid")
    == "street=Calle Mayor 5 | number=3º | postcode=28013 | town=Madrid"
}

fn both_countries() -> Definition {
  Definition {
    ..germany(),
    street_words_before: germany().street_words_before + spain().street_words_before,
    unit_words: [term("Whg"), term("OG")],
    ordinal_endings: ["."],
  }
}

const numbers: List<Text> = ["5", "5b", "5 a", "5-7", "5 ½", "5 1/2"]

test "no later number becomes my house number, if my street ends with its street word" {
  street = each("Berliner Straße", "Alte Str.", "Marx - Straße", "17. Straße", "Postweg")
  number = each(numbers)
  later = each(" ", ", ") + each("3", "3º", "Haus 2", "Weg 2", "Tel 030/1234567")

  // "a Weg 2" is a second name, street word and number, which the rule fits as well as the first.
  if "{number}{later}".ends_with("a Weg 2") { return }
  expect parse(Region(both_countries()), "{street} {number}{later}{each("", ", 10115 Berlin")}")
      is :clear(reading, _)
    and reading.get(:street)?.text == street
    and reading.get(:number)?.text == number
}

test "nor does one beyond a comma, whatever my street is like" {
  street = each("Calle Mayor", "Gran Via", "Straße der Jugend", "Via 20 Settembre", "Straße 70")
  number = each(numbers)
  later = each("", ", 3", ", 3º", ", 0301234567") + each("", ", 10115 Berlin")
  expect parse(Region(both_countries()), "{street} {number}{later}") is :clear(reading, _)
    and reading.get(:street)?.text == street
    and reading.get(:number)?.text == number
}

test "a postcode, a floor or a flat may come straight after the street word" {
  expect best(both_countries(), "Berliner Straße 10115 Berlin")
    == "street=Berliner Straße | postcode=10115 | town=Berlin"
  expect best(both_countries(), "Berliner Straße 2. OG") == "street=Berliner Straße | unit=2. OG"
  expect best(Definition { ..germany(), order: [:street, :unit, :number] }, "Postweg 4/12")
    == "street=Postweg | unit=4 | number=12"
}

test "a unit isn't the name that a street word ends" {
  unit = each("Whg 3", "Whg B", "Whg3", "2. OG")
  expect best(either_side(both_countries()), "{unit} Straße 70 12")
    == "unit={unit} | street=Straße 70 | number=12"
}

const vocabulary: List<Text> = ["5", "5", "5", "10115", "Calle", "Straße", "Weg", "Alte", ","]

type Picks = List<u8> where it.size <= 7

fn is_number(word: Str) -> Bool { word.to_int() is not none }

test "no reading's street holds a number that has to be the house's" (picks: Picks) {
  text = text_of(picks, vocabulary)
  for reading in all_readings(Region(both_countries()), text) {
    street = reading.get(:street) else continue
    before = text[..street.span.start].words().list()
    typed = text[..street.span.end].words().list()
    for at in max(before.size, 2)..typed.size {
      is_name = typed[at - 2] is not "," | "5" | "10115"
      expect not (is_name and typed[at - 1] is "Straße" | "Weg" and is_number(typed[at]))
    }

    if is_number(typed[typed.size - 1]) {
      is_like_strasse_70 = typed.size == before.size + 2 and (before.last() else ",") == ","
      expect is_like_strasse_70 or reading.get(:number)?.span.start == street.span.end + 1
    }
  }
}

test "the end of my house number isn't another that lets the street keep its beginning" {
  region = Definition { ..spain(), order: [:street, :number] }
  number = each("5/7", "5 ½", "5 1/2")
  expect best(region, "Gran Via {number}") == "street=Gran Via | number={number}"
}
