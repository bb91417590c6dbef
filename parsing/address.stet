// The words of one address, and what the region's vocabularies say about each of them.

import ./region { Region, Role }
import ./words { Gap, Word }

pub data Address { region: read Region, words: [Word] }

// These take any position, and are false outside the address, so that a rule can ask about the
// neighbors of the first and last words.

internal fn Address.has_role(self, at: Int, role: Role) -> Bool {
  @words.get(at) is some(word) and @region.has_role(word.key, role)
}

internal fn Address.follows(self, at: Int, gap: Gap) -> Bool {
  @words.get(at) is some(word) and word.gap_before == gap
}

// Whether a word looks like 12, 221B, 12bis or 12-14, and not like 5th or 3XY.
internal fn Address.is_number(self, at: Int) -> Bool {
  word = @words.get(at) else return false
  words.starts_with_digit(word.key) and word.key.words().all(part => {
    letters = part.trim_chars(digits)
    letters.char_count() <= 1 or @region.has_role(letters, :number_suffix)
  })
}

// Whether a house number is right beside a run, on the side where the region writes it.
internal fn Address.has_number_beside(self, start: Size, end: Size) -> Bool {
  number_slot = @region.order.find(:number) else return false
  if @region.order[..number_slot].has(:street) { return @is_number(end) }
  @is_number(start - 1) or (@has_role(start - 1, :number_suffix) and @is_number(start - 2))
}

// Whether the gap before a word is in the middle of a known town, as before York in "New York".
internal fn Address.is_inside_town(self, at: Size) -> Bool {
  if not @follows(at, :space) { return false }
  for start in max(0, at + 1 - @region.longest_town)..at {
    for end in at + 1..=min(start + @region.longest_town, @words.size) {
      if @region.is_town(@words[start..end]) { return true }
    }
  }

  false
}

const digits = ascii_set("0123456789")
