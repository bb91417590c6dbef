// Tries the rules for states on generated addresses. Each is worked out here from the typed text
// and from what a region without states reads, and not from the parser's own judgments.

import addressreader { Definition, Field, Options, Part, Reading, Region, State, parse }
import ./helpers { leaders, text_of }
import ./regions { state, united_states }

fn listed() -> List<State> {
  united_states().states + [state("Greater Miami", ["G Miami"]), state("West Texas", [], ["7#7"])]
}

const orders: List<List<Field>> = [
  [:number, :street, :unit, :town, :state, :postcode],
  [:unit, :number, :street, :town, :postcode, :state],
  [:street, :number, :postcode, :town, :state],
  [:postcode, :state, :town, :street, :number, :unit],
  [:number, :street, :state, :postcode],
  // These take the unit on either side.
  [:number, :street, :unit, :town, :state, :postcode],
  [:unit, :number, :street, :town, :state, :postcode],
  [:postcode, :state, :town, :street, :number, :unit],
]

type Order = Size where it < 8

fn with_states(order: Order) -> Definition {
  Definition {
    ..united_states(),
    order: orders[order],
    states: listed(),
    unit_on_either_side: order >= 5,
  }
}

fn without_states(order: Order) -> Definition {
  Definition {
    ..with_states(order),
    order: orders[order].filter(field => field != :state),
    states: [],
  }
}

const vocabulary: List<Text> = [
  "12", "12", "Oak", "Oak", "Main St", "Ave", "N", "West", "2nd", "Apt 4", "-", ",", ",", ",",
  "Madison", "Hartford", "Miami", "Kansas City", "New York", "Washington", "Greater Miami",
  "CT", "CT", "NE", "FL", "IN", "TX", "Texas", "Kansas", "06101", "68102", "78701",
]

type Picks = List<u8> where it.size <= 8

// Many short addresses fit in one run of a test. Each is tried with a house number in front too.
type Batch = List<Picks> where it.size <= 12

fn texts(batch: [Picks]) -> List<Text> {
  typed = batch.map(picks => text_of(picks, vocabulary))
  typed + typed.map(text => "12 {text}")
}

const many = Options { max_readings: 40, margin: 1000 }

fn named(typed: Str) -> State? {
  spelling = typed.replace("- ", "")
  listed().first_where(each => each.name == spelling or each.short.has(spelling))
}

fn is_own(postcode: Str, owner: State) -> Bool {
  owner.postcode_beginnings.any(beginning => postcode.starts_with(beginning.replace("#", "8")))
}

fn are_adjacent(one: Part, other: Part, text: Str) -> Bool {
  text[min(one.span.end, other.span.end)..max(one.span.start, other.span.start)].trim_chars(gaps)
    == ""
}

const gaps = ascii_set(", ")

// Returns the house number, if the street is beside it.
fn number_with_street(reading: Reading, text: Str) -> Part? {
  number = try reading.get(:number)
  if are_adjacent(number, try reading.get(:street), text) { number } else { none }
}

test "every reading's state is listed, is where a state counts, and is rightly checked" (
  order: Order,
  batch: Batch,
) {
  definition = with_states(order)
  region = Region(definition)
  for text in texts(batch) {
    for reading in parse(region, text, many).readings() {
      if reading.get(:town) is some(town) {
        expect not (town.text == "Miami" and text[..town.span.start].ends_with("Greater "))
      }

      part = reading.get(:state) else {
        expect reading.postcode_check == :unchecked
        continue
      }

      owner = named(part.text) else panic("{part.text} isn't listed")
      expect part.in_full == owner.name
      (before, after) = (text[..part.span.start].trim(), text[part.span.end..].trim())
      expect (before.ends_with(",") and (after == "" or after.starts_with(",")))
        or reading.parts.any(
          other => other.field is :town | :postcode and are_adjacent(other, part, text)
        )

      expect not after.starts_with("City")
      if definition.order.has(:town) and definition.towns.has(part.text.replace("- ", "")) {
        expect reading.get(:town) is not none
      }

      expect reading.postcode_check == match reading.get(:postcode) {
        some(postcode) if is_own(postcode.text, owner) => :agrees
        some(_) if not owner.postcode_beginnings.is_empty() => :disagrees
        else => :unchecked
      }
    }
  }
}

test "listing states never costs my house number its street" (order: Order, batch: Batch) {
  (plain, region) = (Region(without_states(order)), Region(with_states(order)))
  for text in texts(batch) {
    before = leaders(plain, text).map(reading => number_with_street(reading, text))
    if before.is_empty() or before.any(number => number is none) { continue }
    after = leaders(region, text).map(reading => number_with_street(reading, text))
    if before.all(number => number == before[0]) {
      expect not after.is_empty() and after.all(number => number == before[0])
    } else {
      expect after.any(number => number is not none)
    }
  }
}

test "a state takes no word from the unit" (order: Order, batch: Batch) {
  (plain, region) = (Region(without_states(order)), Region(with_states(order)))
  for text in texts(batch) {
    :clear(before, _) = parse(plain, text) else continue
    unit = before.get(:unit) else continue
    for reading in leaders(region, text) {
      part = reading.get(:state) else continue
      expect part.span.end <= unit.span.start or unit.span.end <= part.span.start
    }
  }
}

// Whether some words hold a street with its own street word, or a street and a town.
fn holds_whole_street(typed: Str) -> Bool {
  // The Miami of Greater Miami is no town.
  name = typed.replace("Greater Miami", "Greater Oak")
  (first, rest) = name.cut(' ')
  later = rest else return false
  is_name = not first.bytes.any(byte => byte.is_digit()) and first is not "Apt" | "FL"
  later.words().any(each => each is "St" | "Ave" | "CT")
    or (is_name and united_states().towns.any(town => later.contains(town)))
}

test "CT or NE leaves the street that it ends just where the exception says" (batch: Batch) {
  (plain, region) = (Region(without_states(0)), Region(with_states(0)))
  (word, postcode) = (each("CT", "NE"), each("06101", "68102"))
  for start in texts(batch) {
    text = "{start} {word} {postcode}"
    :clear(before, _) = parse(plain, text) else continue
    street = before.get(:street) else continue
    if number_with_street(before, text) is none or street.span.end != start.size + 3 { continue }

    is_whole = holds_whole_street(street.text.trim_suffix(word))
    for reading in leaders(region, text) {
      if is_whole and (word == "CT") == (postcode == "06101") {
        expect reading.get(:state)?.span.end == street.span.end
          and reading.postcode_check == :agrees
      } else {
        expect reading.get(:street) == street
      }
    }
  }
}

test "but for that exception, the beginnings change no field, score or rank" (
  order: Order,
  batch: Batch,
) {
  definition = with_states(order)
  states = listed().map(each => State { ..each, postcode_beginnings: [] })
  (unchecked, region) = (Region(Definition { ..definition, states }), Region(definition))
  for text in texts(batch) {
    spaced = text.replace(", ", "")
    if spaced.contains("CT 06101") or spaced.contains("NE 68102") { continue }
    expect parse(region, text, many).readings().map(each => (each.score, each.parts))
      == parse(unchecked, text, many).readings().map(each => (each.score, each.parts))
  }
}

test "states have no say if the order has none, or if none is typed" (order: Order, batch: Batch) {
  definition = without_states(order)
  plain = Region(definition)
  unordered = Region(Definition { ..definition, states: listed() })
  untyped = Region(Definition { ..with_states(order), states: [state("Ohio")] })
  for text in texts(batch) {
    expect parse(unordered, text, many) == parse(plain, text, many)
    expect parse(untyped, text, many) == parse(plain, text, many)
  }
}

test "without the state in its order, an American address is read as it always was" {
  region = Region(Definition { ..without_states(0), states: listed() })
  :clear(reading, []) = parse(region, "12 Main St Austin TX 78701") else panic("not clear")
  expect reading.leftovers.map(word => word.text) == ["TX"]
  expect reading.score == 10 + 30 + 6 + 30 + 30 + 2 * 3 + 2 * 5
}
