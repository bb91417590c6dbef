// A region works out how many words a town, a state or a postcode can have, and the proofs trust
// those limits. So these check that the limits hide nothing.

import addressreader { Definition, Region, parse }
import ./helpers { labeled }
import ./regions { state, term }

// Two ways to write one part of a name.
const name_parts: List<(Text, Text)> = [
  ("St", "Saint"),
  ("NW", "North-West"),
  ("Ham", "HAM"),
  ("Köln", "koln"),
  ("on", "(on)"),
  ("東京", "東京"),
]

const joints: List<Text> = [" ", "-", " - "]

data Piece { pick: Size, listed_joint: Size, typed_joint: Size, is_swapped: Bool }
  where pick < 6 and listed_joint < 3 and typed_joint < 3

type Name = List<Piece> where 1 <= it.size <= 5
type Names = List<Name> where 1 <= it.size <= 4

fn spelled(name: [Piece], as_typed: Bool) -> Text {
  var text = ""
  for at, piece in name {
    if at > 0 {
      text.add(joints[if as_typed { piece.typed_joint } else { piece.listed_joint }])
    }

    (one, other) = name_parts[piece.pick]
    text.add(if piece.is_swapped == as_typed { one } else { other })
  }

  text
}

test "every listed town is found, however it's typed and whichever others start like it" (
  names: Names,
) {
  definition = Definition {
    order: [:town],
    towns: names.map(name => spelled(name, as_typed: false)),
    name_prefixes: [term("Saint", ["St"])],
    directions: [term("North-West", ["NW"])],
  }

  for name in names {
    typed = spelled(name, as_typed: true)
    expect labeled(:town, definition, "ask {typed} now").has(typed)
  }
}

test "so is every listed state" (names: Names) {
  // A lone abbreviation doesn't stand for its word in full, so each name has a last word too.
  definition = Definition {
    order: [:state, :postcode],
    states: [state("Zed", names.map(name => "{spelled(name, as_typed: false)} Zed"))],
    name_prefixes: [term("Saint", ["St"])],
    directions: [term("North-West", ["NW"])],
  }

  for name in names {
    typed = "{spelled(name, as_typed: true)} Zed"
    expect parse(Region(definition), "ask, {typed}").readings()[0].get(:state)?.text == typed
  }
}

// One group of a shape, and something that fits it.
const groups: List<(Text, Text)> = [
  ("#", "7"),
  ("###", "204"),
  ("@#", "e1"),
  ("@@", "XY"),
  ("LV", "lv"),
  ("0#", "09"),
]

test "a postcode of every listed shape is found, however its breaks are typed" (shapes: Names) {
  definition = Definition {
    order: [:postcode],
    postcode_shapes: shapes.map(
      shape => shape.map(piece => groups[piece.pick].0).join(joints[shape[0].listed_joint])
    ),
  }

  for shape in shapes {
    var typed = ""
    for at, piece in shape {
      if at > 0 and not piece.is_swapped { typed.add(joints[piece.typed_joint]) }
      typed.add(groups[piece.pick].1)
    }

    expect labeled(:postcode, definition, "ask {typed} now").has(typed)
  }
}

test "a postcode that's typed exactly as its shape is found whole, whatever mark the shape has" {
  first = each(groups)
  mark = each("", " ", "-", ".", ". ", "/", "./", "/.", ":", "'")
  second = each(groups)
  definition = Definition { order: [:postcode], postcode_shapes: [first.0 + mark + second.0] }
  typed = first.1 + mark + second.1
  expect labeled(:postcode, definition, "ask {typed} now").has(typed)
}
