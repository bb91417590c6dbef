// Finds the runs of words that could be each field, and scores them. A run is only a candidate if
// something in it or beside it is evidence for the field.

import ./address { Address }
import ./region { Field }
import ./search { Candidate }

// Each word earns these, so that a reading that leaves fewer words over is a better one.
const word_points = 2

const number_points = 10
const town_points = 30
const postcode_points = 30

// Returns a field's candidates, sorted by their starts.
pub fn find(address: Address, field: Field) -> List<Candidate> {
  words = address.words
  var found = List<Candidate>()
  for start, first in words {
    // A field never begins or ends with bare punctuation, and never crosses a comma.
    if first.key.is_empty() { continue }
    for size in 1..=min(most_words(address, field), words.size - start) {
      end = start + size
      last = words[end - 1]
      if size > 1 and last.gap_before == :comma { break }
      if not last.key.is_empty() and points_as(address, field, start, end) is some(points) {
        found.push(Candidate { start, end, points: points + word_points * size })
      }
    }
  }

  found
}

fn most_words(address: Address, field: Field) -> Size {
  match field {
    :unit | :street => 0
    :number => 3
    :town => address.region.longest_town
    :postcode => address.region.longest_postcode
  }
}

// Returns none if the run can't be the field.
fn points_as(address: Address, field: Field, start: Size, end: Size) -> Int? {
  match field {
    :unit | :street => none
    :number => if is_house_number(address, start, end) { number_points } else { none }
    :town => points_as_town(address, start, end)
    :postcode => if address.region.is_postcode(address.words[start..end]) {
      postcode_points
    } else {
      none
    }
  }
}

// A house number is written as in "12", "12 bis", "12/14" or "12 1/2".
fn is_house_number(address: Address, start: Size, end: Size) -> Bool {
  address.is_number(start) and match address.words[start + 1..end] {
    [] => true
    [second] => address.has_role(start + 1, :number_suffix)
      or (second.gap_before == :slash and address.is_number(start + 1))
    [one, two] => one.key == "1" and two.key == "2" and two.gap_before == :slash
    else => false
  }
}

fn points_as_town(address: Address, start: Size, end: Size) -> Int? {
  if not address.region.is_town(address.words[start..end]) { return none }

  // After a prefix it's only the end of a longer name, as in "Mount Vernon" or "rue de Paris".
  if address.follows(start, :space) and address.has_role(start - 1, :name_prefix) { return none }
  town_points
}
