// Writes a field with its abbreviations in full, which shows what each one was taken to mean.

import unicode
import ./address { Address }
import ./region { Field, Region, Role }
import ./search { Candidate }
import ./streets
import ./words { Word }

pub fn in_full(text: Str, address: Address, field: Field, run: Candidate) -> Text {
  require run.end <= address.words.size
  proved require words.are_words_of(address.words, text)
  claim is_written_out(result, text, address, field, run.start, run.end)

  if field == :state
      and address.region.state_named(address.words[run.start..run.end]) is some(state) {
    start = address.words[run.start].span.start
    return state_in_full(state.name, text[start..address.words[run.end - 1].span.end])
  }

  form = if field == :street { streets.form_of(address, run.start, run.end) } else { none }
  var written = ""
  spec var done = List<Text>()  // The words that are in `written`, which only the proof needs.
  for at in run.start..run.end {
    invariant done.size == at - run.start
      and written.bytes == joined(done, address.words[run.start..])
    invariant may_write_all(done, text, address, field, run.start, run.end)

    if at > run.start {
      written.push(if address.words[at].gap_before == :slash { '/' } else { ' ' })
    }

    word = word_in_full(text, address, field, run, form, at)
    written.add(word)
    spec done = done + [word]
  }

  written
}

fn word_in_full(
  text: Str,
  address: Address,
  field: Field,
  run: Candidate,
  form: streets.Form?,
  at: Size,
) -> Text {
  require run.start <= at < run.end <= address.words.size
  proved require words.are_words_of(address.words, text)
  proved require form is not some(known)
    or (field == :street and streets.has_form(address, run.start, run.end, known))
  claim may_write(result, text, address, field, run.start, run.end, at)

  word = address.words[at]
  typed = text[word.span.start..word.span.end]
  is_last = at == run.end - 1
  name_start = if form == :word_before { run.start + 1 } else { run.start }
  has_begun =
    address.words[min(name_start, at)..at].any(each => begins_name(address.region, each.key))

  match (field, form) {
    (:unit, _) => in_role(address.region, typed, :unit_word)
    (:number | :postcode | :state, _) => typed
    (_, some(:word_before)) if at == run.start => in_role(address.region, typed, :street_before)
    (_, some(:word_after(end))) if at == end => in_role(address.region, typed, :street_after)
    (_, some(:word_after(end))) if at > end => in_role(address.region, typed, :direction)
    (_, some(:word_after(end))) =>
      in_name(address.region, typed, has_begun, ends_name: at == end - 1)
    (_, some(:joined)) if is_last => with_ending(address.region, typed, word.key, has_begun)
    (:street | :town, _) => in_name(address.region, typed, has_begun, ends_name: is_last)
  }
}

fn in_role(region: Region, typed: Str, role: Role) -> Text {
  full = region.meaning(words.key_of(typed), role) else return typed
  respelled(full, typed)
}

// Writes "Rd." as "Road", and "(Rd.)" as "(Road)".
fn respelled(full: Str, typed: Str) -> Text {
  claim is_respelled(result, full)

  if typed.chars.any(is_bracket) { enclosed(full, typed) } else { full }
}

// A direction comes before a name, and anything else begins it.
fn begins_name(region: Region, key: Str) -> Bool {
  key.words().any(part => not region.has_role(part, :direction))
}

// Writes out a word of a name, which may have several pieces, as "St-Denis" does. The last piece of
// a name leads into nothing, so the N of "N St" stays as it is. Once the name has begun, a lone
// letter is an initial, so the W of "George W Bush Ave" stays too.
fn in_name(region: Region, typed: Str, has_begun: Bool, ends_name: Bool) -> Text {
  claim keeps_name(result, typed, region)

  var pieces = pieces_of(typed), is_inside = has_begun
  spec as_typed = pieces
  leading = if ends_name { pieces.size - 1 } else { pieces.size }
  for at in 0..leading by 2 {
    invariant keeps_pieces(pieces, as_typed, region)
    invariant every later in at..pieces.size { pieces[later] == as_typed[later] }

    key = words.key_of(pieces[at])
    if is_inside and words.is_one_letter(key) and region.has_role(key, :direction) { continue }
    prove at % 2 == 0  // So this piece isn't a dash.
    pieces[at] = unabbreviated(region, pieces[at])
    if begins_name(region, key) { is_inside = true }
  }

  pieces.join("")
}

// Cuts a word before and after each dash, so "St-Denis" is "St", "-" and "Denis".
fn pieces_of(typed: Str) -> List<Text> {
  claim result.join("") == typed and are_between_dashes(result) and result.size % 2 == 1

  var pieces = List<Text>(), piece = ""
  for char in typed.chars {
    invariant pieces.join("").bytes + piece.bytes + _rest.bytes == typed.bytes
    invariant are_between_dashes(pieces) and pieces.size % 2 == 0

    if words.is_dash(char) {
      pieces.push(replace(edit piece, ""))
      pieces.push("{char}")
    } else {
      piece.push_char(char)
    }
  }

  pieces.push(piece)
  pieces
}

// Writes "(St.)" as "(Saint)". Anything but an abbreviation stays as it was typed, since the
// region's spelling of "la" says nothing about the La of La Rochelle.
fn unabbreviated(region: Region, typed: Str) -> Text {
  claim result == typed or expands(result, typed, region)

  key = words.key_of(typed)
  full = region.meaning_in_name(key) else return typed
  if key == words.key_of(full) { typed } else { enclosed(full, typed) }
}

// Puts a word in full inside the marks that were typed around it, less the word's own full stop.
fn enclosed(full: Str, typed: Str) -> Text {
  claim is_respelled(result, full)

  (before, after) = marks_around(typed)
  "{before}{full}{after}"
}

// Writes "N Yorks" as "North Yorkshire". The words needn't match one for one, so the brackets
// around any of them go around the whole name, apart from those that the name has anyway.
fn state_in_full(name: Str, typed: Str) -> Text {
  claim is_respelled(result, name)

  if not typed.chars.any(is_bracket) { return name }
  own_pieces = pieces_of_name(name)
  var before = "", after = ""
  for at, piece in pieces_of_name(typed) {
    invariant are_marks(before) and are_marks(after)

    (opening, closing) = marks_around(piece)
    (own_opening, own_closing) = marks_around(match own_pieces.get(at) {
      some(own) if words.key_of(own) == words.key_of(piece) => own
      else => ""
    })

    before.add(opening.trim_suffix(own_opening))
    after.add(closing.trim_prefix(own_closing))
  }

  "{before}{name}{after}"
}

// Returns the marks before a word, and those after it and its own full stop.
fn marks_around(typed: Str) -> (Text, Text) {
  claim are_marks(result.0) and are_marks(result.1)

  (opening, rest) = unicode.split_prefix_where(typed, has_no_key)
  (_, closing) = unicode.split_suffix_where(rest, has_no_key)
  (kept_marks(opening), copy kept_marks(closing).trim_prefix("."))
}

fn pieces_of_name(name: Str) -> List<Str> {
  unicode
    .split_where(name, char => char.is_space() or words.is_dash(char))
    .filter(piece => not piece.is_empty())
}

fn has_no_key(char: Char) -> Bool { words.key_of("{char}").is_empty() }

// Returns the full stops in some text, and its brackets. An apostrophe isn't kept, since it may be
// part of an abbreviation, as in "'t".
fn kept_marks(text: Str) -> Text {
  claim are_marks(result)

  var kept = ""
  for char in text.chars {
    if char == '.' or is_bracket(char) { kept.push_char(char) }
  }

  kept
}

// A double quote counts as one, and so do their forms of any width.
fn is_bracket(char: Char) -> Bool {
  unicode.nfkd("{char}").chars.all(each => each is '"' | '“' | '”' | '(' | ')' | '[' | ']')
}

// Writes "Hauptstr." as "Hauptstraße", "Karl-Marx-Str." as "Karl-Marx-Straße", and "HAUPTSTR." as
// "HAUPTSTRASSE".
fn with_ending(region: Region, typed: Str, word_key: Str, has_begun: Bool) -> Text {
  proved require region.joined_ending(word_key) is not none
  claim keeps_name_before_ending(result, typed, word_key, region)

  (ending, full) = region.joined_ending(word_key) else never

  // Only a few characters can make up the ending, so the search starts from the right.
  for at in reverse 0..typed.size {
    if not typed.is_boundary(at) or words.key_of(typed[at..].first_chars(1)).is_empty() { continue }
    key = words.key_of(typed[at..])
    if key.size > ending.size { break }
    if key == ending {
      name = in_name(region, typed[..at], has_begun, ends_name: true)
      cased = if is_in_capitals(typed) {
        unicode.upper(full)
      } else if name.chars.last() is some(last) and words.is_dash(last) {
        full
      } else {
        unicode.lower(full)
      }

      spelled = respelled(cased, typed[at..])
      return name + spelled
    }
  }

  // The ending starts in the middle of a character, as it does in "Schloßtr."
  typed
}

// A ß counts as either case, since few keyboards have its capital.
fn is_in_capitals(typed: Str) -> Bool {
  typed.chars.any(unicode.is_upper)
    and not typed.chars.any(char => unicode.is_lower(char) and char != 'ß')
}

// The claims above are written in these terms.

// A state is written as the region names it. In any other field, each of the words is written in a
// way that's allowed, with one space or a slash between them.
pub spec fn is_written_out(
  written: Str,
  text: Str,
  address: Address,
  field: Field,
  start: Size,
  end: Size,
) -> Bool {
  if not (start < end <= address.words.size) { return false }
  if field == :state and address.region.state_named(address.words[start..end]) is some(state) {
    return is_respelled(written, state.name)
  }

  any each: Texts {
    each.items.size == end - start
      and written.bytes == joined(each.items, address.words[start..])
      and may_write_all(each.items, text, address, field, start, end)
  }
}

spec data Texts { items: List<Text> }

spec fn may_write_all(
  written: [Text],
  text: Str,
  address: Address,
  field: Field,
  start: Size,
  end: Size,
) -> Bool {
  every i in 0..written.size {
    may_write(written[i], text, address, field, start, end, start + i)
  }
}

spec fn gap_at(typed: [Word], at: Int) -> u8 {
  if typed.get(at)?.gap_before == :slash { '/' } else { ' ' }
}

spec fn joined(written: [Text], typed: [Word]) -> [u8] {
  last = written.size - 1
  if last < 0 { return [] }
  if last == 0 { return written[0].bytes }
  joined(written[..last], typed) + [gap_at(typed, last)] + written[last].bytes
}

// Outside its abbreviations, only a unit word, a street word or a direction after one may change.
spec fn may_write(
  written: Str,
  text: Str,
  address: Address,
  field: Field,
  start: Size,
  end: Size,
  at: Int,
) -> Bool {
  word = address.words.get(at) else return false
  typed = text.slice(word.span.start, word.span.end) else return false
  region = address.region
  match field {
    :number | :postcode | :state => written == typed
    :unit => if region.has_role(word.key, :unit_word) {
      is_meaning(written, word.key, :unit_word, region)
    } else {
      written == typed
    }
    :town => keeps_name(written, typed, region)
    :street => keeps_name(written, typed, region)
      or (at == start and is_meaning(written, word.key, :street_before, region))
      or (at == end - 1 and is_meaning(written, word.key, :street_after, region))
      or (at == end - 2
        and is_meaning(written, word.key, :street_after, region)
        and address.has_role(at + 1, :direction))
      or (at == end - 1
        and is_meaning(written, word.key, :direction, region)
        and address.has_role(at - 1, :street_after))
      or (at == end - 1 and keeps_name_before_ending(written, typed, word.key, region))
  }
}

spec fn is_meaning(written: Str, key: Str, role: Role, region: Region) -> Bool {
  region.meaning(key, role) is some(full) and is_respelled(written, full)
}

// It's the word in full, with nothing around it but brackets and full stops.
spec fn is_respelled(written: Str, full: Str) -> Bool {
  written == full or any before: Text {
    any after: Text { is_between(written, before, full, after) }
  }
}

spec fn is_between(written: Str, before: Str, full: Str, after: Str) -> Bool {
  written.bytes == before.bytes + full.bytes + after.bytes
    and are_marks(before)
    and are_marks(after)
}

spec fn are_marks(text: Str) -> Bool {
  every char in text.chars {
    char == '.' or (is_bracket(char) returns _ and is_bracket(char))
  }
}

// Each piece between dashes is exactly as it was typed, unless it's an abbreviation.
spec fn keeps_name(written: Str, typed: Str, region: Region) -> Bool {
  any as_typed: [Text] {
    as_typed.join("") == typed and are_between_dashes(as_typed) and any pieces: [Text] {
      written == pieces.join("") and keeps_pieces(pieces, as_typed, region)
    }
  }
}

// Every second piece is a dash.
spec fn are_between_dashes(pieces: [Text]) -> Bool {
  every i in 0..pieces.size {
    i % 2 == 0 or any dash: Char { words.is_dash(dash) and pieces[i] == "{dash}" }
  }
}

spec fn keeps_pieces(written: [Text], typed: [Text], region: Region) -> Bool {
  written.size == typed.size and every i in 0..typed.size {
    written[i] == typed[i] or (i % 2 == 0 and expands(written[i], typed[i], region))
  }
}

// What was typed is short for a prefix or a direction, and what's written has that in full.
spec fn expands(written: Str, typed: Str, region: Region) -> Bool {
  words.key_of(typed) returns _
    and region.meaning_in_name(words.key_of(typed)) is some(full)
    and words.key_of(full) returns _
    and words.key_of(typed) != words.key_of(full)
    and is_respelled(written, full)
}

// A street ending is spelled as the region does or in its word's case, and the name that it's
// joined to is kept.
spec fn keeps_name_before_ending(written: Str, typed: Str, key: Str, region: Region) -> Bool {
  (ending, full) = region.joined_ending(key) else return false
  written == typed or any cut in 0..typed.size {
    typed.is_boundary(cut)
      and words.key_of(typed[cut..]) returns _
      and words.key_of(typed[cut..]) == ending
      and any name: Text {
        any spelled: Text {
          written.bytes == name.bytes + spelled.bytes
            and keeps_name(name, typed[..cut], region)
            and is_ending(spelled, full, typed)
        }
      }
  }
}

spec fn is_ending(written: Str, full: Str, typed_word: Str) -> Bool {
  if is_in_capitals(typed_word) {
    return unicode.upper(full) returns _ and is_respelled(written, unicode.upper(full))
  }

  is_respelled(written, full)
    or (unicode.lower(full) returns _ and is_respelled(written, unicode.lower(full)))
}
