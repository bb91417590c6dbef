// The words of one address, and what the region's vocabularies say about each of them.

import ./region { Region, Role }
import ./words { Gap, Word }

pub type Address {
  pub readonly region: read Region,
  pub readonly words: [Word],
  // The positions of the words that continue a known town, as York does in "New York".
  inside_towns: Set<Size>,
  // The positions of the words that end as the region's ordinals do. A key has no full stop to
  // tell.
  ordinal_endings: Set<Size>,
  // Whether a comma was really typed before the first word.
  opens_with_comma: Bool,
}
  // Rules look back as far as a comma, and the start of the text counts as one.
  claim @words.is_empty() or @words[0].gap_before == :comma

pub fn Address.new(region: Region, text: Str, typed: [Word]) -> Address {
  proved require words.are_words_of(typed, text)
  claim identical(result.region, region) and identical(result.words, typed)

  var inside_towns = Set<Size>(), ordinal_endings = Set<Size>()
  for start, first in typed {
    if region.has_ordinal_ending(text[first.span.start..first.span.end]) {
      ordinal_endings.add(start)
    }

    for end in start + 2..=min(start + region.longest_town_from(first), typed.size) {
      if typed[end - 1].gap_before == :comma { break }
      if typed[end - 1].key.is_empty() or not region.is_town(typed[start..end]) { continue }
      for at in start + 1..end { inside_towns.add(at) }
    }
  }

  opens_with_comma = typed.first() is some(first) and words.contains_comma(text[..first.span.start])
  Address { region, words: typed, inside_towns, ordinal_endings, opens_with_comma }
}

internal fn Address.is_inside_town(self, at: Size) -> Bool { @inside_towns.has(at) }

// Whether a run is all that stands between two commas, or after the last one.
internal fn Address.stands_alone(self, start: Size, end: Size) -> Bool {
  @follows(start, :comma)
    and (start > 0 or @opens_with_comma)
    and (end == @words.size or @follows(end, :comma))
}

// These take any position, and are false outside the address, so that a rule can ask about the
// neighbors of the first and last words.

internal fn Address.has_role(self, at: Int, role: Role) -> Bool {
  @words.get(at) is some(word) and @region.has_role(word.key, role)
}

internal fn Address.follows(self, at: Int, gap: Gap) -> Bool {
  @words.get(at) is some(word) and word.gap_before == gap
}

// Whether a word looks like 12, 221B, 12bis, 12½ or 12-14, and not like 5th or 3XY.
internal fn Address.is_number(self, at: Int) -> Bool {
  word = @words.get(at) else return false
  words.starts_with_digit(word.key) and word.key.words().all(part => {
    letters = part.trim_suffix(words.half_key).trim_chars(digits)
    letters.char_count() <= 1 or @region.has_role(letters, :number_suffix)
  })
}

internal fn Address.has_ordinal_ending(self, at: Int) -> Bool {
  Size.of(at) is some(position) and @ordinal_endings.has(position)
}

// Whether a word looks like 2nd, which starts with a digit but isn't a number, or like 3e in a
// region that lists that ending. The second kind is a number too.
internal fn Address.is_ordinal(self, at: Int) -> Bool {
  @words.get(at) is some(word)
    and words.starts_with_digit(word.key)
    and (not @is_number(at) or @has_ordinal_ending(at))
}

// The 4 in "Flat 4" and the W in "Flat W" belong to the unit, but the 14 in "2nd Floor 14" doesn't.
internal fn Address.labels_unit(self, at: Int) -> Bool {
  @follows(at, :space)
    and @has_role(at - 1, :unit_word)
    and not (@follows(at - 1, :space) and @is_ordinal(at - 2))
    and @words.get(at) is some(word)
    and words.is_label(word.key)
}

internal fn Address.may_be_house_number(self, at: Int) -> Bool {
  @is_number(at) and not @labels_unit(at)
}

// Whether a house number is right beside a run, on the side where the region writes it.
internal fn Address.has_number_beside(self, start: Size, end: Size) -> Bool {
  if @region.writes_before(:street, :number) { return @may_be_house_number(end) }
  before = if @has_role(start - 1, :number_suffix) { start - 2 } else { start - 1 }
  @region.writes_before(:number, :street) and @may_be_house_number(before)
}

// The same, with no comma between the number and the run.
internal fn Address.has_number_in_line(self, start: Size, end: Size) -> Bool {
  has_comma = if @region.writes_before(:street, :number) {
    @follows(end, :comma)
  } else {
    @follows(start, :comma)
      or (@has_role(start - 1, :number_suffix) and @follows(start - 1, :comma))
  }

  not has_comma and @has_number_beside(start, end)
}

const digits = ascii_set("0123456789")
