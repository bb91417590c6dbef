// Splits typed text into words, and gives each word a key for looking it up in a vocabulary.

import unicode

// A part of the typed text, in UTF-8 bytes, from `start` up to but not including `end`.
pub data Span { start: Size, end: Size }

// What separates a word from the one before it. A semicolon and a line break count as commas, and
// so does the start of the text.
pub type Gap = space | slash | comma

pub data Word { span: Span, key: Text, gap_before: Gap }

pub fn split(text: Str) -> List<Word> {
  claim are_in_order(result)
  claim loses_nothing(result, text, text.size)

  var words = List<Word>(), gap = Gap.comma, start = 0, next = 0
  for char in text.chars {
    invariant are_in_order(words) and every word in words { word.span.end <= start }
    invariant start <= next and next == text.size - _rest.size
    invariant loses_nothing(words, text, start) and (next < text.size or start == next)
    invariant identical(_rest.bytes, text.bytes[next..])

    at = next
    next += char.utf8_size()
    separator = separator_of(char, text[next..])
    end = if separator is none { next } else { at }
    is_complete = separator is not none
      or next == text.size
      or (char == '.' and ends_abbreviation(text[start..at], text[next..]))

    if not is_complete { continue }
    if start < end {
      words.push(Word { span: Span { start, end }, key: key_of(text[start..end]), gap_before: gap })
      gap = :space
    }

    if separator is some(found) and Int(found) > Int(gap) { gap = found }
    start = next
  }

  words
}

// No word is empty, and each ends before the next starts.
pub spec fn are_in_order(words: [Word]) -> Bool {
  every j in 0..words.size {
    words[j].span.start < words[j].span.end
      and every i in 0..j { words[i].span.end <= words[j].span.start }
  }
}

// Each ASCII letter and digit before `end` is in a word.
spec fn loses_nothing(words: [Word], text: Str, end: Int) -> Bool {
  every at in 0..min(end, text.size) {
    if text[at].is_letter() or text[at].is_digit() {
      any word in words { word.span.start <= at < word.span.end }
    }
  }
}

fn separator_of(char: Char, rest: Str) -> Gap? {
  match char {
    ',' | ';' | '、' | '،' | '؛' => :comma
    // Unicode has these as other forms of those, such as wide and small ones.
    '，' | '；' | '､' | '﹐' | '﹑' | '﹔' | '︐' | '︑' | '︔' | '\u{37e}' => :comma
    '\n'..='\r' | '\u{85}' | '\u{2028}' | '\u{2029}' => :comma
    // "4/12" may be a unit and a number, but "c/o" is one word.
    '/' if starts_with_digit(rest) => :slash
    else => if char.is_space() { :space } else { none }
  }
}

// Whether a full stop ends a word though no space follows it, as in "St.Albans" and "Hauptstr.5".
// It doesn't in "N.W." or "1.5".
fn ends_abbreviation(before: Str, after: Str) -> Bool {
  (_, letters) = unicode.split_suffix_where(before, unicode.is_letter)
  letters.char_count() >= 2 and starts_with_letter_or_digit(after)
}

pub fn starts_with_digit(text: Str) -> Bool {
  text.chars.first() is some(char) and unicode.is_digit(char)
}

pub fn has_digit(text: Str) -> Bool { text.chars.any(unicode.is_digit) }

pub fn is_one_letter(text: Str) -> Bool {
  text.char_count() == 1 and text.chars.all(unicode.is_letter)
}

pub fn starts_with_letter_or_digit(text: Str) -> Bool {
  text.chars.first() is some(char) and (unicode.is_letter(char) or unicode.is_digit(char))
}

// Returns a word without its case, accents, full stops, quotes and brackets. Hyphens become spaces,
// so that the key of "Stoke-on-Trent" is the keys of "Stoke on Trent" joined by spaces.
pub fn key_of(word: Str) -> Text {
  var key = ""
  for char in unicode.fold_full(unicode.nfkd(word)).chars {
    if unicode.category(char) == :dash_punctuation {
      key.push(' ')
    } else if unicode.digit_value(char) is some(digit) {
      key.add_int(digit)
    } else if not is_ignored(char) {
      key.push_char(char)
    }
  }

  key.words().list().join(" ")
}

// Only the accents of Latin, Greek and Cyrillic are ignored. Marks in other scripts may be vowels.
fn is_ignored(char: Char) -> Bool {
  char is '\u{300}'..='\u{36f}' | '.' | '\'' | '‘' | '’' | '"' | '“' | '”' | '(' | ')' | '[' | ']'
    or unicode.is_default_ignorable(char)
}
