// Short ways to type an address, and to ask what was read.

import addressreader { Definition, Field, Options, Part, Reading, Region, parse }

// A generated test draws bytes, each of which picks one of its items.
pub fn picked<T: Copy>(items: [T], pick: u8) -> T { items[Int(pick) % items.size] }

pub fn text_of(picks: [u8], vocabulary: [Text]) -> Text {
  picks.map(pick => picked(vocabulary, pick)).join(" ")
}

// Writes a reading as in "number=12 | town=York | left=please ring".
pub fn summary(reading: Reading) -> Text {
  var items = reading.parts.map(part => "{part.field.name}={part.text}")
  left = reading.leftovers.map(word => word.text)
  if not left.is_empty() { items.push("left={left.join(" ")}") }
  items.join(" | ")
}

// Returns the summary of a clear reading, or else those of the readings that tie.
pub fn best(definition: Definition, text: Str) -> Text {
  match parse(Region(definition), text) {
    :clear(reading, _) => summary(reading)
    :ambiguous(all) =>
      all.filter(each => each.score == all[0].score).map(summary).sorted().join(" OR ")
    :unreadable(_) => "unreadable"
  }
}

// Returns the readings that have the best score.
pub fn leaders(region: Region, text: Str) -> List<Reading> {
  parse(region, text, Options { max_readings: 100, margin: 0 }).readings()
}

// Returns the fields of each of those.
pub fn best_fields(region: Region, text: Str) -> List<List<(Field, Text)>> {
  leaders(region, text).map(reading => reading.parts.map(part => (part.field, part.text)))
}

// These options let even the most distant rivals of a short text through.
pub const every_reading = Options { max_readings: 10_000, margin: 10_000 }

pub fn all_readings(region: Region, text: Str) -> List<Reading> {
  parse(region, text, every_reading).readings()
}

// Returns each part that some reading labels as the field, however far behind that reading is.
pub fn offered_as(field: Field, definition: Definition, text: Str) -> List<Part> {
  var found = List<Part>()
  for reading in all_readings(Region(definition), text) {
    if reading.get(field) is some(part) { found.push_unique(part) }
  }

  found
}

// Returns the texts of those parts, sorted.
pub fn labeled(field: Field, definition: Definition, text: Str) -> List<Text> {
  offered_as(field, definition, text).map(part => part.text).sorted()
}
