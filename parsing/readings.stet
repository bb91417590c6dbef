// Turns a division of the words into a reading of the text that was typed.

import ./address { Address }
import ./region { Field }
import ./search { Choice, Division }
import ./spelling
import ./words { Span, Word }

// One field of a reading. `text` is exactly what was typed at `span`, and `in_full` has the
// abbreviations written out, so that "St Johns St" becomes "Saint Johns Street".
pub data Part { field: Field, text: Text, span: Span, in_full: Text }

// A word that's in no field.
pub data Leftover { text: Text, span: Span }

// The parts and the leftovers are each in the order that they were typed. A higher score is better.
pub data Reading { score: Int, parts: List<Part>, leftovers: List<Leftover> }

// Returns none if the reading doesn't have the field.
pub fn Reading.get(self, field: Field) -> read Part? {
  @parts.first_where(part => part.field == field)
}

pub fn reading_of(text: Str, address: Address, division: Division) -> Reading {
  parts = division.choices.map(choice => part_of(text, address, choice))
  Reading { score: division.score, parts, leftovers: leftovers_of(text, address.words, parts) }
}

fn part_of(text: Str, address: Address, choice: Choice) -> Part {
  start = address.words[choice.candidate.start].span.start
  end = address.words[choice.candidate.end - 1].span.end
  field = address.region.order[choice.slot]
  in_full = spelling.in_full(text, address, field, choice.candidate)
  Part { field, text: text[start..end], span: Span { start, end }, in_full }
}

pub fn leftovers_of(text: Str, words: [Word], parts: [Part]) -> List<Leftover> {
  words
    .filter(word => not parts.any(part => part.span.start <= word.span.start < part.span.end))
    .map(word => Leftover { text: text[word.span.start..word.span.end], span: word.span })
}
