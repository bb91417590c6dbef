// Turns a division of the words into a reading of the text that was typed.

import ./address { Address }
import ./evidence
import ./fields { chosen_as }
import ./region { Field, PostcodeCheck }
import ./search { Choice, Division }
import ./sides
import ./spelling
import ./words { Span, Word }

// One field of a reading. `text` is exactly what was typed at `span`, and `in_full` has the
// abbreviations written out, so that "St Johns St" becomes "Saint Johns Street".
pub data Part { field: Field, text: Text, span: Span, in_full: Text }

// A word that's in no field.
pub data Leftover { text: Text, span: Span }

// The parts and the leftovers are each in the order that they were typed. A higher score is better.
pub data Reading {
  score: Int,
  parts: List<Part>,
  leftovers: List<Leftover>,
  postcode_check: PostcodeCheck,
}

// Returns none if the reading doesn't have the field.
pub fn Reading.get(self, field: Field) -> read Part? {
  @parts.first_where(part => part.field == field)
}

// Returns a reading for each division, in the same order.
pub fn readings_of(text: Str, address: Address, divisions: [Division]) -> List<Reading> {
  proved require words.are_words_of(address.words, text)
  proved require every division in divisions {
    is_supported(division.choices, address) and sides.is_in_either_order(division.choices, address)
  }

  claim result.size == divisions.size
  claim every i in 0..divisions.size {
    result[i].score == divisions[i].score and shows(result[i], divisions[i].choices, address)
  }

  claim every reading in result { is_faithful(reading, text, address) }
  claim every reading in result { is_checked(reading, address) }
  claim every reading in result {
    every part in reading.parts { is_spelled_out(part, text, address) }
  }

  divisions.map(division => reading_of(text, address, division))
}

fn reading_of(text: Str, address: Address, division: Division) -> Reading {
  proved require words.are_words_of(address.words, text)
  proved require is_supported(division.choices, address)
  proved require sides.is_in_either_order(division.choices, address)
  claim result.score == division.score and shows(result, division.choices, address)
  claim is_faithful(result, text, address)
  claim is_checked(result, address)
  claim every part in result.parts { is_spelled_out(part, text, address) }

  parts = division.choices.map(choice => part_of(text, address, choice))
  prove every i in 0..parts.size { is_part_for(parts[i], division.choices[i], address) }
  proof choices_keep_order(parts, division.choices, address)
  prove every part in parts {
    was_typed(part, text, address) and not words.has_comma(text, part.span.start, part.span.end)
  }

  leftovers = leftovers_of(text, address.words, parts)
  prove places_each_word(parts, leftovers, text, address.words)
  postcode_check = check_of(address, division.choices)
  reading = Reading { score: division.score, parts, leftovers, postcode_check }
  proof choices_settle_check(reading, division.choices, address)
  reading
}

fn check_of(address: Address, choices: [Choice]) -> PostcodeCheck {
  proved require is_supported(choices, address)
  claim is_check_among(result, choices, address)

  state = chosen_as(:state, address, choices) else return :unchecked
  postcode = chosen_as(:postcode, address, choices) else return :unchecked
  address.region.check_postcode(
    address.words[state.candidate.start..state.candidate.end],
    address.words[postcode.candidate.start..postcode.candidate.end],
  )
}

fn part_of(text: Str, address: Address, choice: Choice) -> Part {
  proved require words.are_words_of(address.words, text)
  proved require choice.slot < address.region.order.size
  proved require evidence.supports(address, address.region.order[choice.slot], choice.candidate)
  claim is_part_for(result, choice, address) and was_typed(result, text, address)
  claim not words.has_comma(text, result.span.start, result.span.end)
  claim is_spelled_out(result, text, address)

  proof words.unbroken_run_has_no_comma(
    address.words, text, choice.candidate.start, choice.candidate.end,
  )
  start = address.words[choice.candidate.start].span.start
  end = address.words[choice.candidate.end - 1].span.end
  field = address.region.order[choice.slot]
  in_full = spelling.in_full(text, address, field, choice.candidate)
  Part { field, text: text[start..end], span: Span { start, end }, in_full }
}

pub fn leftovers_of(text: Str, typed: [Word], parts: [Part]) -> List<Leftover> {
  proved require words.are_words_of(typed, text)
  claim every word in typed {
    result.count(left => left.span == word.span)
      == if parts.any(part => part.span.start <= word.span.start < part.span.end) { 0 } else { 1 }
  }

  claim every left in result {
    is_quoted(left.text, left.span, text) and typed.any(word => word.span == left.span)
  }

  typed
    .filter(word => not parts.any(part => part.span.start <= word.span.start < part.span.end))
    .map(word => Leftover { text: text[word.span.start..word.span.end], span: word.span })
}

// The claims about a reading are written in these terms.

pub spec fn is_supported(choices: [Choice], address: Address) -> Bool {
  every choice in choices {
    choice.slot < address.region.order.size
      and evidence.supports(address, address.region.order[choice.slot], choice.candidate)
  }
}

pub proof fn candidates_are_supported(
  choices: [Choice],
  slots: [List<search.Candidate>],
  address: Address,
) {
  require search.is_chosen_among(choices, slots), slots.size == address.region.order.size
  require every slot, field in address.region.order {
    every run in slots[slot] { evidence.supports(address, field, run) }
  }

  claim is_supported(choices, address)
}

// What holds of each reading by itself.
pub spec fn is_faithful(reading: Reading, text: Str, address: Address) -> Bool {
  opaque
  keeps_either_order(reading.parts, address)
    and places_each_word(reading.parts, reading.leftovers, text, address.words)
    and every part in reading.parts {
      was_typed(part, text, address) and not words.has_comma(text, part.span.start, part.span.end)
    }
}

// The reading's parts are exactly these choices, and its score is what they earn.
pub spec fn shows(reading: Reading, choices: [Choice], address: Address) -> Bool {
  reading.score == search.score_of(choices)
    and reading.parts.size == choices.size
    and every i in 0..choices.size { is_part_for(reading.parts[i], choices[i], address) }
}

spec fn is_part_for(part: Part, choice: Choice, address: Address) -> Bool {
  choice.slot < address.region.order.size
    and choice.candidate.end <= address.words.size
    and part.field == address.region.order[choice.slot]
    and part.span.start == address.words[choice.candidate.start].span.start
    and part.span.end == address.words[choice.candidate.end - 1].span.end
}

// No town is just a street word that the street before it needs.
pub spec fn spares_street_words(parts: [Part], address: Address) -> Bool {
  every part in parts {
    every at in 0..address.words.size {
      if part.field == :town and part.span == address.words[at].span {
        not evidence.is_needed_by_street(address, at)
      }
    }
  }
}

pub proof fn choices_spare_street_words(reading: Reading, choices: [Choice], address: Address) {
  require words.are_in_order(address.words), shows(reading, choices, address)
  require every choice in choices {
    not evidence.takes_street_word(
      address,
      address.region.order[choice.slot],
      choice.candidate.start,
      choice.candidate.end,
    )
  }

  claim spares_street_words(reading.parts, address)
}

// If the street needs a house number, the words just before or after it are labeled as one.
pub spec fn has_needed_number(parts: [Part], address: Address) -> Bool {
  typed = address.words
  every part in parts {
    every last in 0..typed.size {
      every first in 0..last + 1 {
        if part.field == :street
            and part.span.start == typed[first].span.start
            and part.span.end == typed[last].span.end
            and evidence.needs_number(address, first, last + 1) {
          any other in parts {
            other.field == :number
              and ((first > 0 and other.span.end == typed[first - 1].span.end)
                or (last + 1 < typed.size and other.span.start == typed[last + 1].span.start))
          }
        }
      }
    }
  }
}

pub proof fn choices_have_needed_number(
  reading: Reading,
  choices: [Choice],
  slots: [List<search.Candidate>],
  address: Address,
) {
  require words.are_in_order(address.words), shows(reading, choices, address)
  require search.is_chosen_among(choices, slots), is_supported(choices, address)
  claim has_needed_number(reading.parts, address)
}

// A state is beside the reading's town or postcode, or stands alone after a comma. If it could be a
// town, the reading has another.
pub spec fn places_state(parts: [Part], address: Address) -> Bool {
  typed = address.words
  every part in parts {
    every last in 0..typed.size {
      every first in 0..last + 1 {
        if part.field == :state and covers(part, address, first, last) {
          (evidence.stands_alone(address, first, last + 1) or any other in parts {
            other.field is :town | :postcode
              and ((first > 0 and other.span.end == typed[first - 1].span.end)
                or (last + 1 < typed.size and other.span.start == typed[last + 1].span.start))
          })
            and (not evidence.could_be_town(address, first, last + 1)
              or any other in parts { other.field == :town })
        }
      }
    }
  }
}

pub proof fn choices_place_state(
  reading: Reading,
  choices: [Choice],
  slots: [List<search.Candidate>],
  address: Address,
) {
  require words.are_in_order(address.words), shows(reading, choices, address)
  require search.is_chosen_among(choices, slots), is_supported(choices, address)
  claim places_state(reading.parts, address)
}

// The postcode check is that of the reading's own state and postcode, if it has both.
pub spec fn is_checked(reading: Reading, address: Address) -> Bool {
  has_both = (any part in reading.parts { part.field == :state })
    and any part in reading.parts { part.field == :postcode }

  if not has_both { return reading.postcode_check == :unchecked }
  any state: search.Candidate {
    any postcode: search.Candidate {
      has_part(reading, address, :state, state)
        and has_part(reading, address, :postcode, postcode)
        and is_check_of(reading.postcode_check, address, state, postcode)
    }
  }
}

spec fn is_check_among(check: PostcodeCheck, choices: [Choice], address: Address) -> Bool {
  if not (has_field(choices, address, :state) and has_field(choices, address, :postcode)) {
    return check == :unchecked
  }

  any state in choices {
    any postcode in choices {
      address.region.order.get(state.slot) == :state
        and address.region.order.get(postcode.slot) == :postcode
        and is_check_of(check, address, state.candidate, postcode.candidate)
    }
  }
}

proof fn choices_settle_check(reading: Reading, choices: [Choice], address: Address) {
  require shows(reading, choices, address), is_check_among(reading.postcode_check, choices, address)
  claim is_checked(reading, address)
}

spec fn is_check_of(
  check: PostcodeCheck,
  address: Address,
  state: search.Candidate,
  postcode: search.Candidate,
) -> Bool {
  typed = address.words
  state.end <= typed.size
    and postcode.end <= typed.size
    and check == address.region.expected_check(
      typed[state.start..state.end],
      typed[postcode.start..postcode.end],
    )
}

spec fn has_field(choices: [Choice], address: Address, field: Field) -> Bool {
  any choice in choices { address.region.order.get(choice.slot) == field }
}

spec fn has_part(reading: Reading, address: Address, field: Field, run: search.Candidate) -> Bool {
  any part in reading.parts {
    part.field == field and covers(part, address, run.start, run.end - 1)
  }
}

spec fn covers(part: Part, address: Address, first: Int, last: Int) -> Bool {
  0 <= first <= last < address.words.size
    and part.span.start == address.words[first].span.start
    and part.span.end == address.words[last].span.end
}

// Whether two readings give the same fields to the same words.
pub spec fn label_alike(one: [Part], other: [Part]) -> Bool {
  one.size == other.size and every i in 0..one.size {
    one[i].field == other[i].field and one[i].span == other[i].span
  }
}

// There's only one way to arrive at a reading's labels, so they settle its score too.
pub proof fn labels_settle_choices(
  one: Reading,
  ones: [Choice],
  other: Reading,
  others: [Choice],
  slots: [List<search.Candidate>],
  address: Address,
) {
  require words.are_in_order(address.words), every found in slots { search.runs_differ(found) }
  require search.is_chosen_among(ones, slots), shows(one, ones, address)
  require search.is_chosen_among(others, slots), shows(other, others, address)
  claim if label_alike(one.parts, other.parts) { ones == others }
}

proof fn choices_keep_order(parts: [Part], choices: [Choice], address: Address) {
  require words.are_in_order(address.words), parts.size == choices.size
  require search.is_in_sequence(choices), sides.is_in_either_order(choices, address)
  require every i in 0..parts.size { is_part_for(parts[i], choices[i], address) }
  claim keeps_either_order(parts, address)

  order = address.region.order
  prove every a in 0..order.size {
    every b in 0..order.size {
      if order[a] == order[b] { a == b }
    }
  }

  if not search.is_in_order(choices) { prove keeps_order(parts, order, is_unit_moved: true) }
}

// A unit is on its other side only if the region allows that, and only if it has a unit word.
spec fn keeps_either_order(parts: [Part], address: Address) -> Bool {
  keeps_order(parts, address.region.order, is_unit_moved: false)
    or (address.region.unit_move is not none
      and keeps_order(parts, address.region.order, is_unit_moved: true)
      and every part in parts {
        part.field != :unit or any run: search.Candidate {
          covers(part, address, run.start, run.end - 1) and evidence.has_unit_word(address, run)
        }
      })
}

// The parts follow one another in the text, and their fields do in the region's order. A unit
// that's moved has changed places with the number and the street, and with nothing else.
spec fn keeps_order(parts: [Part], order: [Field], is_unit_moved: Bool) -> Bool {
  every j in 0..parts.size {
    order.has(parts[j].field) and every i in 0..j {
      (first, second) = (parts[i].field, parts[j].field)
      is_turned =
        is_unit_moved and (first, second) is (:unit, :number | :street) | (:number | :street, :unit)

      parts[i].span.end <= parts[j].span.start
        and if is_turned {
          comes_before(second, first, order)
        } else {
          comes_before(first, second, order)
        }
    }
  }
}

spec fn comes_before(first: Field, second: Field, order: [Field]) -> Bool {
  every a in 0..order.size {
    every b in 0..order.size {
      if order[a] == first and order[b] == second { a < b }
    }
  }
}

// Each word is in one part or is one leftover, and each leftover is a word.
pub spec fn places_each_word(
  parts: [Part],
  leftovers: [Leftover],
  text: Str,
  typed: [Word],
) -> Bool {
  (every word in typed {
    parts.count(part => part.span.start <= word.span.start and word.span.end <= part.span.end)
        + leftovers.count(left => left.span == word.span)
      == 1
  })
    and every left in leftovers {
      is_quoted(left.text, left.span, text) and typed.any(word => word.span == left.span)
    }
}

// A part is one or more whole words of the text, and they look like its field.
pub spec fn was_typed(part: Part, text: Str, address: Address) -> Bool {
  is_quoted(part.text, part.span, text) and any last in 0..address.words.size {
    any first in 0..last + 1 {
      part.span.start == address.words[first].span.start
        and part.span.end == address.words[last].span.end
        and evidence.looks_like(address, part.field, first, last + 1)
    }
  }
}

// A part's `in_full` is its own words, written out.
pub spec fn is_spelled_out(part: Part, text: Str, address: Address) -> Bool {
  any last in 0..address.words.size {
    any first in 0..last + 1 {
      part.span.start == address.words[first].span.start
        and part.span.end == address.words[last].span.end
        and spelling.is_written_out(part.in_full, text, address, part.field, first, last + 1)
    }
  }
}

spec fn is_quoted(quote: Str, span: Span, text: Str) -> Bool {
  span.start < span.end <= text.size and quote.bytes == text.bytes[span.start..span.end]
}
