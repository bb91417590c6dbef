import addressreader { Definition, Leftover, Options, Region, Span, parse }
import ./helpers { summary }
import ./regions { britain, france }

test "spans count the bytes of the text as it was typed" {
  :clear(reading, _) = parse(Region(france()), " à 42000  St  Étienne") else panic("not clear")
  expect reading.leftovers == [Leftover { text: "à", span: Span { start: 1, end: 3 } }]
  expect reading.get(:postcode)?.span == Span { start: 4, end: 9 }
  expect reading.get(:town)?.span == Span { start: 11, end: 23 }
  expect reading.get(:street) is none
}

test "text with no field in it is unreadable, and all of its words are left over" {
  region = Region(britain())
  expect parse(region, each("", " , ")) == :unreadable([])
  expect parse(region, "ask Ann") is :unreadable(left)
    and left.map(word => word.text) == ["ask", "Ann"]
}

test "a field that the region doesn't have is never labeled" {
  region = Region(Definition { ..britain(), order: [:postcode] })
  expect parse(region, "12 York") is :unreadable(_)
}

test "a tie is ambiguous, however few readings are asked for" {
  options = Options { max_readings: 2, margin: 0 }
  expect parse(Region(britain()), "York London Ham", options) is :ambiguous(tied) and tied.size == 2
}

test "a rival is offered only if it's within the margin" {
  region = Region(britain())
  :clear(_, rivals) = parse(region, "West Ham", Options { margin: 2 }) else panic("not clear")
  expect rivals.map(summary) == ["town=Ham | left=West"]
  expect parse(region, "West Ham", Options { margin: 1 }) is :clear(_, [])
}

test "an address is found at the end of a long text" {
  text = "1 a b c St West ".repeat(500) + ", Flat 2 14 Mill Rd, West Ham E15 4BQ"
  :clear(reading, _) = parse(Region(britain()), text) else panic("not clear")
  expect reading.parts.map(part => part.text) == ["Flat 2", "14", "Mill Rd", "West Ham", "E15 4BQ"]
}
