// Tries the rules in NOTES.md on generated addresses, as a caller would see them.

import addressreader { Definition, Field, Options, Reading, Region, Span, parse }
import ./helpers { picked }
import ./regions { britain, france, germany, state }

// Each of these is one word, and most of them could belong to several fields.
const vocabulary: List<Text> = [
  "Flat", "#4", "2", "14", "1", "bis", "2nd", "75001", "AL1", "3XY", "St", "Rd", "Park", "High",
  "West", "Ham", "New", "York", "Albans", "rue", "de", "Paris", "Hauptstr.", "Köln", "-", "🏠",
  "TX",
]

data Typed { pick: u8, has_comma: Bool }
type Typing = List<Typed> where it.size <= 14
data Sample { text: Text, spans: List<Span> }

fn sample_of(typing: [Typed]) -> Sample {
  var sample = Sample { text: "", spans: [] }
  for typed in typing {
    start = sample.text.size
    sample.text.add(picked(vocabulary, typed.pick))
    sample.spans.push(Span { start, end: sample.text.size })
    sample.text.add(if typed.has_comma and typed.pick % 3 == 0 { ", " } else { " " })
  }

  sample
}

// All of the vocabularies at once, in any order of any fields.
fn mixed_region(fields: [Field]) -> Region {
  var order = List<Field>()
  for field in fields + [Field.street] { order.push_unique(field) }
  Region(Definition {
    ..britain(),
    order,
    postcode_shapes: ["@@# #@@", "#####"],
    towns: ["Ham", "West Ham", "York", "New York", "St Albans", "Paris", "Köln"],
    states: [state("Texas", ["TX"]), state("New York"), state("Road", ["Rd"])],
    street_words_before: france().street_words_before,
    street_endings: germany().street_endings,
    number_suffixes: france().number_suffixes,
  })
}

const many = Options { max_readings: 40, margin: 1000 }

fn owners(reading: Reading, word: Span) -> Int {
  reading.parts.count(part => part.span.start <= word.start and word.end <= part.span.end)
    + reading.leftovers.count(left => left.span == word)
}

test "every word has one owner, and every field is typed text in the region's order" (
  fields: List<Field>,
  typing: Typing,
) {
  region = mixed_region(fields)
  sample = sample_of(typing)
  for reading in parse(region, sample.text, many).readings() {
    expect sample.spans.all(word => owners(reading, word) == 1)
    expect reading.parts.all(part => part.text == sample.text[part.span.start..part.span.end])
    expect not reading.parts.any(part => part.text.contains(","))
    expect reading.parts.map(part => part.span.start).is_sorted()
    expect reading.parts.map(part => part.field)
      == region.order.filter(field => reading.get(field) is not none)
  }
}

test "no field is offered without its evidence" (fields: List<Field>, typing: Typing) {
  towns = ["Ham", "West Ham", "York", "New York", "St Albans", "Paris", "Köln"]
  for reading in parse(mixed_region(fields), sample_of(typing).text, many).readings() {
    for part in reading.parts {
      text = part.text.replace("- ", "")
      expect match part.field {
        :town => towns.has(text)
        // "AL1 2nd" has the shape of a British postcode too.
        :postcode => ["75001", "AL1 3XY", "AL1 2nd"].has(text)
        :number => text[0].is_digit()
        :unit => text.contains("Flat") or text.contains("#")
        :state => ["TX", "New York", "Rd"].has(text)
        :street => true
      }
    }
  }
}

test "asking for fewer readings hides neither a better one nor a tie" (
  fields: List<Field>,
  typing: Typing,
) {
  region = mixed_region(fields)
  text = sample_of(typing).text
  all = parse(region, text, many).readings()
  scores = all.map(reading => reading.score)
  expect scores.reversed().is_sorted()
  expect all.all(reading => all.count(other => other.parts == reading.parts) == 1)

  few = parse(region, text, Options { max_readings: 2, margin: 3 })
  close = scores.first_items(2).filter(score => score >= scores[0] - 3)
  expect few.readings().map(reading => reading.score) == close
  expect (few is :ambiguous(_)) == (scores.size > 1 and scores[0] == scores[1])
}

test "any text can be read, and is quoted exactly" (text: Text, fields: List<Field>) {
  typed = "12 {text}str. {text} St {text}"
  for reading in parse(mixed_region(fields), typed, many).readings() {
    expect reading.parts.all(part => part.text == typed[part.span.start..part.span.end])
    expect reading.leftovers.all(left => left.text == typed[left.span.start..left.span.end])
  }
}

test "an address reads back as the fields that it was written from" {
  region = Region(britain())
  unit = each("", "Flat 2")
  number = each("", "14", "221b")
  street = each("St Johns St", "Old London Rd", "Park Lane")
  town = each("", "St Albans", "Bury St Edmunds", "New York")
  postcode = each("", "SW1A 1AA")
  fields: List<(Field, Str)> = [
    (:unit, unit),
    (:number, number),
    (:street, street),
    (:town, town),
    (:postcode, postcode),
  ]
  written = fields.filter(((_, text)) => text != "")

  text = written.map(((_, value)) => value).join(each(" ", ", "))
  expect parse(region, text) is :clear(reading, _)
    and reading.parts.map(part => (part.field, part.text[..])) == written
}
