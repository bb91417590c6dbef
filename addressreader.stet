// Labels the words of a typed postal address as unit, number, street, town, state and postcode,
// using the caller's vocabularies, and returns rival readings when it's unsure.

pub module

// An address comes from outside, so every index and sum is proved, here and in parsing/.
must not panic

import ./parsing/address { Address }
import ./parsing/evidence
import ./parsing/readings
import ./parsing/region as regions
import ./parsing/rules
import ./parsing/search
import ./parsing/sides
import ./parsing/words

pub type Definition = regions.Definition
pub type DefinitionError = regions.DefinitionError
pub type Field = regions.Field
pub type PostcodeCheck = regions.PostcodeCheck
pub type Region = regions.Region
pub type State = regions.State
pub type Term = regions.Term

pub type Leftover = readings.Leftover
pub type Part = readings.Part
pub type Reading = readings.Reading
pub type Span = words.Span

// Showing a tie takes two readings.
pub type ReadingCount = Size where it >= 2

pub data Options {
  max_readings: ReadingCount = 5,
  // A reading is left out if it's more than this many points behind the best one.
  margin: Size = 10,
}

// - `clear` has the one best reading, and then any rivals that scored less, best first.
// - `ambiguous` has all of the readings, best first, and at least the first two tie.
// - `unreadable` means that no field was found, so every word is left over.
pub type Outcome =
  | clear(Reading, List<Reading>)
  | ambiguous(List<Reading>)
  | unreadable(List<Leftover>)

// Returns all of the readings, best first.
pub fn Outcome.readings(self) -> List<Reading> {
  claim result == offered(self)

  match self {
    :clear(best, rivals) => [best] + rivals
    :ambiguous(ranked) => ranked
    :unreadable(_) => []
  }
}

// Reads one address. It never fails: what can't be placed is left over.
pub fn parse(region: Region, text: Str, options: Options = Options {}) -> Outcome {
  spec all_words = regions.words_of(region, text)
  spec whole = Address(region, text, all_words)
  spec all_slots = rules.candidates_for(whole)
  spec ranked = offered(result)

  claim never panics
  claim terminates

  // The fields are in an order that the region allows, were typed, have their evidence and cross no
  // comma, and each word has one place.
  claim every reading in ranked { readings.is_faithful(reading, text, whole) }

  // Writing out a name changes only its abbreviations.
  claim every reading in ranked {
    every part in reading.parts { readings.is_spelled_out(part, text, whole) }
  }

  // The last word of "High Street" is never given back as the town.
  claim every reading in ranked { readings.spares_street_words(reading.parts, whole) }

  // "Broadway" is only ever a street beside the reading's own house number.
  claim every reading in ranked { readings.has_needed_number(reading.parts, whole) }

  // IN is only ever a state where one counts, and New York only in a reading with another town.
  claim every reading in ranked { readings.places_state(reading.parts, whole) }

  // A state disagrees with the postcode exactly when it lists beginnings, and that has none of
  // them.
  claim every reading in ranked { readings.is_checked(reading, whole) }

  // A reading is one way of choosing among the candidates, and its score is what they earn.
  claim every reading in ranked {
    any choices: [search.Choice] {
      sides.is_possible(choices, all_slots, whole) and readings.shows(reading, choices, whole)
    }
  }

  claim if result is :unreadable(left) { readings.places_each_word([], left, text, all_words) }
  claim every i in 1..ranked.size { ranked[i - 1].score >= ranked[i].score }
  claim (result is :ambiguous(_)) == (ranked.size > 1 and ranked[0].score == ranked[1].score)

  // No way of choosing among the candidates beats the first reading.
  claim every choices: [search.Choice] {
    if sides.is_possible(choices, all_slots, whole) {
      ranked.size > 0 and search.score_of(choices) <= ranked[0].score
    }
  }

  // The options limit what's offered.
  claim ranked.size <= options.max_readings
  claim every reading in ranked { ranked[0].score - reading.score <= options.margin }

  // A way of choosing is left out only if it's beyond the margin, or if the list is full of
  // readings that are at least as good.
  claim every choices: [search.Choice] {
    if sides.is_possible(choices, all_slots, whole) {
      ranked.size > 0
        and ((any reading in ranked { readings.shows(reading, choices, whole) })
          or ranked[0].score - search.score_of(choices) > options.margin
          or (ranked.size == options.max_readings
            and search.score_of(choices) <= ranked[ranked.size - 1].score))
    }
  }

  // No reading is offered twice, so a tie is always between different readings.
  claim every j in 0..ranked.size {
    every i in 0..j { not readings.label_alike(ranked[i].parts, ranked[j].parts) }
  }

  // A tie is never passed off as a clear reading, whatever the options are.
  claim if result is :clear(reading, _) {
    every one: [search.Choice] {
      every other: [search.Choice] {
        if sides.is_possible(one, all_slots, whole)
            and search.score_of(one) == reading.score
            and sides.is_possible(other, all_slots, whole)
            and search.score_of(other) == reading.score {
          one == other
        }
      }
    }
  }

  typed = regions.words_of(region, text)
  address = Address(region, text, typed)
  slots = rules.candidates_for(address)
  divisions = sides.best_divisions(address, slots, options.max_readings)
  prove every choices: [search.Choice] {
    if sides.is_possible(choices, slots, address) {
      divisions.size > 0 and search.score_of(choices) <= divisions[0].score
    }
  }

  if divisions.is_empty() { return :unreadable(readings.leftovers_of(text, typed, [])) }

  prove every division in divisions { readings.is_supported(division.choices, address) } by {
    readings.candidates_are_supported(division.choices, slots, address)
  }

  prove every division in divisions {
    every choice in division.choices {
      not evidence.takes_street_word(
        address,
        region.order[choice.slot],
        choice.candidate.start,
        choice.candidate.end,
      )
    }
  }

  prove if divisions.size == 1 or divisions[1].score < divisions[0].score {
    every choices: [search.Choice] {
      if sides.is_possible(choices, slots, address)
          and search.score_of(choices) == divisions[0].score {
        choices == divisions[0].choices
      }
    }
  }

  close = search.within_margin(divisions, options.margin)
  found = readings.readings_of(text, address, close)
  prove every j in 0..found.size {
    every i in 0..j { not readings.label_alike(found[i].parts, found[j].parts) }
  } by {
    readings.labels_settle_choices(
      found[i],
      close[i].choices,
      found[j],
      close[j].choices,
      slots,
      address,
    )
  }

  prove every i in 0..found.size { readings.spares_street_words(found[i].parts, address) } by {
    readings.choices_spare_street_words(found[i], close[i].choices, address)
  }

  prove every i in 0..found.size { readings.has_needed_number(found[i].parts, address) } by {
    readings.choices_have_needed_number(found[i], close[i].choices, slots, address)
  }

  prove every i in 0..found.size { readings.places_state(found[i].parts, address) } by {
    readings.choices_place_state(found[i], close[i].choices, slots, address)
  }

  verdict(found)
}

fn verdict(take ranked: List<Reading>) -> Outcome {
  require not ranked.is_empty()
  claim offered(result) == old ranked and result is not :unreadable(_)
  claim (result is :ambiguous(_))
    == ((old ranked).size > 1 and (old ranked)[0].score == (old ranked)[1].score)

  if ranked.size > 1 and ranked[0].score == ranked[1].score { return :ambiguous(ranked) }
  best = ranked.remove(0)
  :clear(best, ranked)
}

// What `readings` returns, for use in claims.
pub spec fn offered(outcome: Outcome) -> [Reading] {
  match outcome {
    :clear(best, rivals) => [best] + rivals
    :ambiguous(ranked) => ranked
    :unreadable(_) => []
  }
}
