// Splits typed text into words, and gives each word a key for looking it up in a vocabulary.

import unicode

// A part of the typed text, in UTF-8 bytes, from `start` up to but not including `end`.
pub data Span { start: Size, end: Size }

// What separates a word from the one before it. A semicolon and a line break count as commas, and
// so does the start of the text.
pub type Gap = space | slash | comma

pub data Word { span: Span, key: Text, gap_before: Gap }

// The position of the first of some words, and the position after the last.
pub type Run = (Size, Size)

// Returns the positions of the words in some runs, apart from the first few of each.
pub fn positions_in(runs: [Run], skipping: Size = 0) -> Set<Size> {
  var positions = Set<Size>()
  for (start, end) in runs {
    for at in start + skipping..end { positions.add(at) }
  }

  positions
}

// If any keys are given as `joins_hash`, a # starts a new word unless it follows one of them.
pub fn split(text: Str, joins_hash: [Text] = []) -> List<Word> {
  claim are_words_of(result, text)
  claim loses_nothing(result, text, text.size)

  var words = List<Word>(), gap = Gap.comma, start = 0, next = 0
  for char in text.chars {
    invariant are_in_order(words) and every word in words { word.span.end <= start }
    invariant start <= next and next == text.size - _rest.size
    invariant loses_nothing(words, text, start) and (next < text.size or start == next)
    invariant identical(_rest.bytes, text.bytes[next..])
    invariant text.is_boundary(start) and text.is_boundary(next) and are_from(words, text)
    invariant has_no_break(text, start, next)
    invariant gap
      == if words.last() is some(last) { gap_in(text, last.span.end, start) } else { :comma }

    at = next
    next += char.utf8_size()
    prove code_at(text, at) == Int(char)
    prove every inner in at + 1..next { code_at(text, inner) == -1 }
    separator = separator_of(char, text[next..])
    end = if separator is none { next } else { at }
    is_complete = separator is not none
      or next == text.size
      or (char == '.' and ends_abbreviation(text[start..at], text[next..]))
      or ends_before_hash(text[start..next], text[next..], joins_hash)

    if not is_complete { continue }
    if start < end {
      words.push(Word { span: Span { start, end }, key: key_of(text[start..end]), gap_before: gap })
      gap = :space
    }

    if separator is some(found) and Int(found) > Int(gap) { gap = found }
    start = next
  }

  words
}

pub spec fn are_words_of(words: [Word], text: Str) -> Bool {
  are_in_order(words)
    and are_from(words, text)
    and marks_gaps(words, text)
    and every word in words { has_no_break(text, word.span.start, word.span.end) }
}

// No comma is between any two of the words from `start` up to `end`.
pub spec fn is_unbroken(words: [Word], start: Int, end: Int) -> Bool {
  0 <= start and end <= words.size and every at in start + 1..end { words[at].gap_before != :comma }
}

pub proof fn unbroken_run_has_no_comma(words: [Word], text: Str, start: Int, end: Int) {
  require are_words_of(words, text), start < end, is_unbroken(words, start, end)
  claim not has_comma(text, words[start].span.start, words[end - 1].span.end)
  decreases end - start

  if start < end - 1 { unbroken_run_has_no_comma(words, text, start, end - 1) }
}

// No word is empty, and each ends before the next starts.
pub spec fn are_in_order(words: [Word]) -> Bool {
  every j in 0..words.size {
    words[j].span.start < words[j].span.end
      and every i in 0..j { words[i].span.end <= words[j].span.start }
  }
}

// Each word is whole characters of the text, and has their key.
spec fn are_from(words: [Word], text: Str) -> Bool {
  every word in words {
    word.span.start < word.span.end <= text.size
      and text.is_boundary(word.span.start)
      and text.is_boundary(word.span.end)
      and key_of(text[word.span.start..word.span.end]) returns _
      and word.key == key_of(text[word.span.start..word.span.end])
  }
}

// Each character before `end` is in a word, unless it's white space, a comma, or a slash that's
// before a digit.
spec fn loses_nothing(words: [Word], text: Str, end: Int) -> Bool {
  every at in 0..end {
    code = code_at(text, at)
    code == -1
      or is_space(code)
      or is_comma(code)
      or (code == '/' and starts_with_digit(text[at + 1..]))
      or any word in words { word.span.start <= at < word.span.end }
  }
}

spec fn has_no_break(text: Str, start: Int, end: Int) -> Bool {
  every at in start..end {
    not is_space(code_at(text, at)) and not is_comma(code_at(text, at))
  }
}

// Each word's gap is what was typed between it and the word before.
spec fn marks_gaps(words: [Word], text: Str) -> Bool {
  every j in 0..words.size {
    words[j].gap_before
      == if j == 0 { :comma } else { gap_in(text, words[j - 1].span.end, words[j].span.start) }
  }
}

spec fn gap_in(text: Str, start: Int, end: Int) -> Gap {
  if has_comma(text, start, end) { return :comma }
  if any at in start..end { code_at(text, at) == '/' } { :slash } else { :space }
}

pub spec fn has_comma(text: Str, start: Int, end: Int) -> Bool {
  any at in start..end { is_comma(code_at(text, at)) }
}

// Returns the code point that starts at a byte, or -1 if no character starts there.
spec fn code_at(text: Str, at: Int) -> Int {
  if 0 <= at < text.size and utf8_whole(text.bytes, at) { utf8_point(text.bytes, at) } else { -1 }
}

// A comma, a semicolon or a line break.
spec fn is_comma(code: Int) -> Bool {
  code is 0x2c | 0x3b | 0x37e | 0x60c | 0x61b | 0x3001 | 0xff0c | 0xff1b | 0xff64
    or code is 0xfe10 | 0xfe11 | 0xfe14 | 0xfe50 | 0xfe51 | 0xfe54
    or code is 0xa..=0xd | 0x85 | 0x2028 | 0x2029
}

// The rest of Unicode's white space.
spec fn is_space(code: Int) -> Bool {
  code is 0x9 | 0x20 | 0xa0 | 0x1680 | 0x2000..=0x200a | 0x202f | 0x205f | 0x3000
}

fn separator_of(char: Char, rest: Str) -> Gap? {
  claim (result == :comma) == is_comma(Int(char))
  claim (result == :space) == is_space(Int(char))
  claim (result == :slash) == (char == '/' and starts_with_digit(rest))

  match char {
    ',' | ';' | '、' | '،' | '؛' => :comma
    // Unicode has these as other forms of those, such as wide and small ones.
    '，' | '；' | '､' | '﹐' | '﹑' | '﹔' | '︐' | '︑' | '︔' | '\u{37e}' => :comma
    '\n'..='\r' | '\u{85}' | '\u{2028}' | '\u{2029}' => :comma
    // "4/12" may be a unit and a number, but "c/o" is one word.
    '/' if starts_with_digit(rest) => :slash
    else => if char.is_space() { :space } else { none }
  }
}

pub fn contains_comma(text: Str) -> Bool {
  text.chars.any(char => separator_of(char, "") == :comma)
}

// Whether a full stop ends a word though no space follows it, as in "St.Albans" and "Hauptstr.5".
// It doesn't in "N.W." or "1.5".
fn ends_abbreviation(before: Str, after: Str) -> Bool {
  (_, letters) = unicode.split_suffix_where(before, unicode.is_letter)
  letters.char_count() >= 2 and starts_with_letter_or_digit(after)
}

// Whether a word ends though a # follows it with no space, as "St" does in "Main St#4".
fn ends_before_hash(before: Str, after: Str, joins_hash: [Text]) -> Bool {
  if joins_hash.is_empty() or after.chars.first() is not some('#' | '＃' | '﹟') { return false }
  key = key_of(before)
  not key.is_empty() and not joins_hash.has(key)
}

pub fn starts_with_digit(text: Str) -> Bool {
  text.chars.first() is some(char) and unicode.is_digit(char)
}

// Any of these counts as a hyphen.
pub fn is_dash(char: Char) -> Bool { unicode.category(char) == :dash_punctuation }

pub fn has_digit(text: Str) -> Bool { text.chars.any(unicode.is_digit) }

pub fn is_one_letter(text: Str) -> Bool {
  text.char_count() == 1 and text.chars.all(unicode.is_letter)
}

// Whether a word could tell one unit from another, as 2, 4B and C do.
pub fn is_label(key: Str) -> Bool { has_digit(key) or is_one_letter(key) }

pub fn starts_with_letter_or_digit(text: Str) -> Bool {
  text.chars.first() is some(char) and (unicode.is_letter(char) or unicode.is_digit(char))
}

// Returns a word without its case, accents, full stops, quotes and brackets. Hyphens become spaces,
// so that the key of "Stoke-on-Trent" is the keys of "Stoke on Trent" joined by spaces.
pub fn key_of(word: Str) -> Text {
  // A ´ is typed for an apostrophe. It decomposes as a space and an accent, which would cut the
  // key.
  var decomposed = unicode.nfkd(word)
  if decomposed.has(' ') { decomposed = decomposed.replace(" \u{301}", "'") }

  var key = ""
  for char in unicode.fold_full(decomposed).chars {
    if is_dash(char) {
      key.push(' ')
    } else if unicode.digit_value(char) is some(digit) {
      key.add_int(digit)
    } else if char == 'ı' {
      key.push('i')  // Case folding leaves this Turkish letter alone, though its capital is I.
    } else if not is_ignored(char) {
      key.push_char(char)
    }
  }

  key.words().list().join(" ")
}

// The key of ½, whose slash is Unicode's one for fractions.
pub const half_key = "1\u{2044}2"

// Only the accents of Latin, Greek and Cyrillic are ignored. Marks in other scripts may be vowels.
fn is_ignored(char: Char) -> Bool {
  char is '\u{300}'..='\u{36f}' | '.' | '\'' | '‘' | '’' | '`'
    or char is '"' | '“' | '”' | '(' | ')' | '[' | ']'
    or unicode.is_default_ignorable(char)
}
