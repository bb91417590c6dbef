// The words of one address, and what the region's vocabularies say about each of them.

import ./region { Region, Role }
import ./words { Gap, Word }

pub data Address { region: read Region, words: [Word] }

// These take any position, and are false outside the address, so that a rule can ask about the
// neighbors of the first and last words.

internal fn Address.has_role(self, at: Int, role: Role) -> Bool {
  @words.get(at) is some(word) and @region.has_role(word.key, role)
}

internal fn Address.follows(self, at: Int, gap: Gap) -> Bool {
  @words.get(at) is some(word) and word.gap_before == gap
}

// Whether a word looks like 12, 221B, 12bis or 12-14, and not like 5th or 3XY.
internal fn Address.is_number(self, at: Int) -> Bool {
  word = @words.get(at) else return false
  words.starts_with_digit(word.key) and word.key.words().all(part => {
    letters = part.trim_chars(digits)
    letters.char_count() <= 1 or @region.has_role(letters, :number_suffix)
  })
}

const digits = ascii_set("0123456789")
