// Where the house number is written after the street, the street doesn't swallow it.

import ./regions { best, france, germany, spain }

test "the number after a name and its street word is the house number" {
  expect best(germany(), "Berliner Straße 5 Haus 2, 10115 Berlin")
    == "street=Berliner Straße | number=5 | postcode=10115 | town=Berlin | left=Haus 2"
  expect best(germany(), "Berliner Straße 5, 1011 Berlin")
    == "street=Berliner Straße | number=5 | town=Berlin | left=1011"
}

test "a street doesn't take in my house number for the sake of one beyond a comma" {
  expect best(germany(), "Straße der Jugend 5, 1011 Berlin")
    == "street=Straße der Jugend | number=5 | town=Berlin | left=1011"
  expect best(germany(), "Straße der Jugend 5, 0301234567, 10115 Berlin")
    == "street=Straße der Jugend | number=5 | postcode=10115 | town=Berlin | left=0301234567"
  expect best(spain(), "Calle Mayor 5, 3º, 28013 Madrid")
    == "street=Calle Mayor | number=5 | postcode=28013 | town=Madrid | left=3º"
  expect best(spain(), "Gran Via 5, 28013 Madrid")
    == "street=Gran Via | number=5 | postcode=28013 | town=Madrid"
}

test "a street's name may still have a number" {
  expect best(spain(), "Via 20 Settembre, 5, 28013 Madrid")
    == "street=Via 20 Settembre | number=5 | postcode=28013 | town=Madrid"
  expect best(germany(), "Straße des 17. Juni 135, 10623 Berlin")
    == "street=Straße des 17. Juni | number=135 | postcode=10623 | town=Berlin"
  expect best(germany(), "Straße 70{each(" ", ", ")}12, 13125 Berlin")
    == "street=Straße 70 | number=12 | postcode=13125 | town=Berlin"
  expect best(france(), "12 rue du 8 mai 1945, 75001 Paris")
    == "number=12 | street=rue du 8 mai 1945 | postcode=75001 | town=Paris"
}

test "with no comma, the text can't settle where such a name ends" {
  expect best(germany(), "Straße der Jugend 5 Haus 2")
    == "street=Straße der Jugend 5 Haus | number=2"
  expect best(spain(), "Calle Mayor 5 3º, 28013 Madrid")
    == "street=Calle Mayor 5 | number=3º | postcode=28013 | town=Madrid"
}
