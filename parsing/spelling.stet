// Writes a field with its abbreviations in full, which shows what each one was taken to mean.

import unicode
import ./address { Address }
import ./region { Field, Region, Role }
import ./search { Candidate }
import ./streets
import ./words

pub fn in_full(text: Str, address: Address, field: Field, run: Candidate) -> Text {
  require run.end <= address.words.size
  proved require words.are_words_of(address.words, text)

  form = if field == :street { streets.form_of(address, run.start, run.end) } else { none }
  var written = ""
  for at in run.start..run.end {
    word = address.words[at]
    if at > run.start {
      written.push(if word.gap_before == :slash { '/' } else { ' ' })
    }

    typed = text[word.span.start..word.span.end]
    is_last = at == run.end - 1
    written.add(match (field, form) {
      (:unit, _) => in_role(address.region, typed, :unit_word)
      (:number | :postcode, _) => typed
      (_, some(:word_before)) if at == run.start => in_role(address.region, typed, :street_before)
      (_, some(:word_after(end))) if at == end => in_role(address.region, typed, :street_after)
      (_, some(:word_after(end))) if at > end => in_role(address.region, typed, :direction)
      (_, some(:word_after(end))) => in_name(address.region, typed, ends_name: at == end - 1)
      (_, some(:joined)) if is_last => with_ending(address.region, typed, word.key)
      (:street | :town, _) => in_name(address.region, typed, ends_name: is_last)
    })
  }

  written
}

fn in_role(region: Region, typed: Str, role: Role) -> Text {
  region.meaning(words.key_of(typed), role) else typed
}

// Writes out a word of a name, which may have several pieces, as "St-Denis" does. The last piece of
// a name leads into nothing, so the N of "N St" stays as it is.
fn in_name(region: Region, typed: Str, ends_name: Bool) -> Text {
  var pieces = typed.split('-').map(piece => copy piece)
  leading = if ends_name { pieces.size - 1 } else { pieces.size }
  for edit piece in pieces[..leading] { piece = unabbreviated(region, piece) }
  pieces.join("-")
}

// Writes "(St.)" as "(Saint)". Anything but an abbreviation stays as it was typed, since the
// region's spelling of "la" says nothing about the La of La Rochelle.
fn unabbreviated(region: Region, typed: Str) -> Text {
  key = words.key_of(typed)
  full = region.meaning_in_name(key) else return typed
  if key == words.key_of(full) { return typed }

  (opening, _) = unicode.split_prefix_where(typed, has_no_key)
  (_, closing) = unicode.split_suffix_where(typed, has_no_key)
  "{kept_marks(opening)}{full}{kept_marks(closing).trim_prefix(".")}"
}

fn has_no_key(char: Char) -> Bool { words.key_of("{char}").is_empty() }

// Returns the full stops in some text, and its brackets, double quotes and dashes of any width. An
// apostrophe isn't kept, since it may be part of an abbreviation, as in "'t".
fn kept_marks(text: Str) -> Text {
  var kept = ""
  for char in text.chars {
    if char == '.' or unicode.nfkd("{char}").chars.all(is_outside_word) { kept.push_char(char) }
  }

  kept
}

fn is_outside_word(char: Char) -> Bool {
  char is '"' | '“' | '”' | '(' | ')' | '[' | ']' or unicode.category(char) == :dash_punctuation
}

// Writes "Hauptstr." as "Hauptstraße", and "Karl-Marx-Str." as "Karl-Marx-Straße".
fn with_ending(region: Region, typed: Str, word_key: Str) -> Text {
  proved require region.joined_ending(word_key) is not none

  (ending, full) = region.joined_ending(word_key) else never

  // Only a few characters can make up the ending, so the search starts from the right.
  for at in reverse 0..typed.size {
    if not typed.is_boundary(at) or words.key_of(typed[at..].first_chars(1)).is_empty() { continue }
    key = words.key_of(typed[at..])
    if key.size > ending.size { break }
    if key == ending {
      name = in_name(region, typed[..at], ends_name: true)
      return name + if name.ends_with("-") { full } else { unicode.lower(full) }
    }
  }

  // The ending starts in the middle of a character, as it does in "Schloßtr."
  typed
}
