// Labels the words of a typed postal address as unit, number, street, town and postcode, using the
// caller's vocabularies, and returns rival readings when it's unsure.

pub module

import ./parsing/address { Address }
import ./parsing/candidates
import ./parsing/readings
import ./parsing/region as regions
import ./parsing/search
import ./parsing/words

pub type Definition = regions.Definition
pub type DefinitionError = regions.DefinitionError
pub type Field = regions.Field
pub type Region = regions.Region
pub type Term = regions.Term

pub type Leftover = readings.Leftover
pub type Part = readings.Part
pub type Reading = readings.Reading
pub type Span = words.Span

// Showing a tie takes two readings.
pub type ReadingCount = Size where it >= 2

pub data Options {
  max_readings: ReadingCount = 5,
  // A reading is left out if it's more than this many points behind the best one.
  margin: Size = 10,
}

// - `clear` has the one best reading, and then any rivals that scored less, best first.
// - `ambiguous` has all of the readings, best first, and at least the first two tie.
// - `unreadable` means that no field was found, so every word is left over.
pub type Outcome =
  | clear(Reading, List<Reading>)
  | ambiguous(List<Reading>)
  | unreadable(List<Leftover>)

// Returns all of the readings, best first.
pub fn Outcome.readings(self) -> List<Reading> {
  match self {
    :clear(best, rivals) => [best] + rivals
    :ambiguous(ranked) => ranked
    :unreadable(_) => []
  }
}

pub fn parse(region: Region, text: Str, options: Options = Options {}) -> Outcome {
  typed = words.split(text)
  address = Address(region, typed)
  slots = region.order.map(field => candidates.find(address, field))
  divisions = search.best_divisions(slots, typed.size, options.max_readings)
  best = divisions.first() else return :unreadable(readings.leftovers_of(text, typed, []))

  close = divisions.filter(division => best.score - division.score <= options.margin)
  verdict(close.map(division => readings.reading_of(text, address, division)))
}

fn verdict(take ranked: List<Reading>) -> Outcome {
  require not ranked.is_empty()

  if ranked.size > 1 and ranked[0].score == ranked[1].score { return :ambiguous(ranked) }
  best = ranked.remove(0)
  :clear(best, ranked)
}
