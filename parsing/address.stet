// The words of one address, and what the region's vocabularies say about each of them.

import ./numbers
import ./region { Region, Role }
import ./words { Gap, Run, Word }

pub type Address {
  pub readonly region: read Region,
  pub readonly words: [Word],
  // The positions of the words that continue a known town, as York does in "New York".
  inside_towns: Set<Size>,
  // The positions of the words that end as the region's ordinals do. A key has no full stop to
  // tell.
  ordinal_endings: Set<Size>,
  // This is worked out once for numbers.stet, which asks about it for many streets.
  internal readonly postcode_starts: Set<Size>,
  // Whether a comma was really typed before the first word, and after the last.
  internal readonly opens_with_comma: Bool,
  closes_with_comma: Bool,
  states: States,
}
  // Rules look back as far as a comma, and the start of the text counts as one.
  claim @words.is_empty() or @words[0].gap_before == :comma

// Where states are named. It's all empty if none is, or if the region's order has no state.
type States {
  names: Set<Run> = Set(),
  // The positions of the words that continue a state's name.
  inside: Set<Size> = Set(),
  // The runs that are only a part of a state's name, and only a part of a town's.
  parts: Set<Run> = Set(),
  town_parts: Set<Run> = Set(),
}

pub fn Address.new(region: Region, text: Str, typed: [Word]) -> Address {
  proved require words.are_words_of(typed, text)
  claim identical(result.region, region) and identical(result.words, typed)

  var ordinal_endings = Set<Size>()
  for at, word in typed {
    if region.has_ordinal_ending(text[word.span.start..word.span.end]) { ordinal_endings.add(at) }
  }

  long_towns =
    names_in(typed, 2, word => region.longest_town_from(word), run => region.is_town(run))

  inside_towns = words.positions_in(long_towns, skipping: 1)
  opens_with_comma = typed.first() is some(first) and words.contains_comma(text[..first.span.start])
  closes_with_comma = typed.last() is some(last) and words.contains_comma(text[last.span.end..])
  states = states_in(region, typed, long_towns)
  postcode_starts = numbers.postcode_starts_in(region, typed)
  Address {
    region,
    words: typed,
    inside_towns,
    ordinal_endings,
    postcode_starts,
    opens_with_comma,
    closes_with_comma,
    states,
  }
}

fn states_in(region: Region, typed: [Word], long_towns: [Run]) -> States {
  if not region.order.has(:state) { return States {} }
  names = names_in(
    typed,
    1,
    word => region.longest_state_from(word),
    run => region.state_named(run) is not none,
  )

  if names.is_empty() { return States {} }
  States {
    names: Set.of(names),
    inside: words.positions_in(names, skipping: 1),
    parts: parts_of(names),
    town_parts: parts_of(long_towns),
  }
}

// Returns the runs of at least `fewest` words that are listed names.
internal fn names_in(
  typed: [Word],
  fewest: Size,
  most_from: pure fn(Word) -> Size,
  is_listed: pure fn([Word]) -> Bool,
) -> List<Run> {
  var found = List<Run>()
  for start, first in typed {
    for size in 1..min(most_from(first), typed.size - start) + 1 {
      last = typed[start + size - 1]
      if size > 1 and last.gap_before == :comma { break }
      if size >= fewest and not last.key.is_empty() and is_listed(typed[start..start + size]) {
        found.push((start, start + size))
      }
    }
  }

  found
}

fn parts_of(names: [Run]) -> Set<Run> {
  var parts = Set<Run>()
  for (start, end) in names {
    for first in start..end {
      for last in first..end {
        if (first, last + 1) != (start, end) { parts.add((first, last + 1)) }
      }
    }
  }

  parts
}

internal fn Address.is_inside_town(self, at: Size) -> Bool { @inside_towns.has(at) }

// Returns the address as it would be if the region had no states.
internal fn Address.without_states(self) -> Address {
  claim identical(result.region, @region) and identical(result.words, @words)

  Address { ..self, states: States {} }
}

internal fn Address.is_inside_state(self, at: Size) -> Bool { @states.inside.has(at) }

internal fn Address.names_state(self) -> Bool { not @states.names.is_empty() }

// Whether a run is a part of a longer state, as Manchester is in "Greater Manchester".
internal fn Address.is_cut_from_state(self, start: Size, end: Size) -> Bool {
  @states.parts.has((start, end))
}

// Whether a state is a part of a longer town, as Kansas is in "Kansas City".
internal fn Address.is_cut_from_town(self, start: Size, end: Size) -> Bool {
  @states.town_parts.has((start, end))
}

// Whether one word is a state.
internal fn Address.is_state(self, at: Size) -> Bool {
  at < @words.size and @states.names.has((at, at + 1))
}

// Whether it's one that could follow a town, as in "Hartford CT".
internal fn Address.is_state_after_town(self, at: Size) -> Bool {
  @is_state(at) and @region.writes_before(:town, :state)
}

// Whether a run is all that stands between two commas, or after the last one.
internal fn Address.stands_alone(self, start: Size, end: Size) -> Bool {
  @follows(start, :comma) and (start > 0 or @opens_with_comma) and @ends_line(end)
}

// A line is the words between two commas, or between a comma and an end of the text.
internal fn Address.ends_line(self, end: Size) -> Bool {
  end == @words.size or @follows(end, :comma)
}

internal fn Address.line_around(self, run: Run) -> Run {
  start = @words.first_items(run.0 + 1).find_last_where(word => word.gap_before == :comma) else 0
  var end = run.1
  while end < @words.size and not @follows(end, :comma) {
    decreases @words.size - end

    end += 1
  }

  (start, end)
}

// Whether a comma was typed after the words up to `end`. The end of the text isn't one.
internal fn Address.has_comma_at(self, end: Size) -> Bool {
  @follows(end, :comma) or (end == @words.size and @closes_with_comma)
}

// These take any position, and are false outside the address, so that a rule can ask about the
// neighbors of the first and last words.

internal fn Address.has_role(self, at: Int, role: Role) -> Bool {
  @words.get(at) is some(word) and @region.has_role(word.key, role)
}

internal fn Address.follows(self, at: Int, gap: Gap) -> Bool {
  @words.get(at) is some(word) and word.gap_before == gap
}

// Whether a word looks like 12, 221B, 12bis, 12½ or 12-14, and not like 5th or 3XY.
internal fn Address.is_number(self, at: Int) -> Bool {
  word = @words.get(at) else return false
  words.starts_with_digit(word.key) and word.key.words().all(part => {
    letters = part.trim_suffix(words.half_key).trim_chars(digits)
    letters.char_count() <= 1 or @region.has_role(letters, :number_suffix)
  })
}

internal fn Address.has_ordinal_ending(self, at: Int) -> Bool {
  Size.of(at) is some(position) and @ordinal_endings.has(position)
}

// Whether a word looks like 2nd, which starts with a digit but isn't a number, or like 3e in a
// region that lists that ending. The second kind is a number too.
internal fn Address.is_ordinal(self, at: Int) -> Bool {
  @words.get(at) is some(word)
    and words.starts_with_digit(word.key)
    and (not @is_number(at) or @has_ordinal_ending(at))
}

// The 4 in "Flat 4" and the W in "Flat W" belong to the unit, but the 14 in "2nd Floor 14" doesn't.
internal fn Address.labels_unit(self, at: Int) -> Bool {
  @follows(at, :space)
    and @has_role(at - 1, :unit_word)
    and not (@follows(at - 1, :space) and @is_ordinal(at - 2))
    and @words.get(at) is some(word)
    and words.is_label(word.key)
}

internal fn Address.may_be_house_number(self, at: Int) -> Bool {
  @is_number(at) and not @labels_unit(at)
}

const digits = ascii_set("0123456789")
