# Notes

## Open questions about the spec
- **Is a number across a comma the street's own?** We say yes for "12, Mill Lane" and "Flat 2 12, Mill
  Lane", and no where another word leads up to it, so "Block 3, Rose Court, 12 Broadway" is 12 Broadway.
- **Is a lone letter a street's name?** Not one that displaces another, so "12 B, Mill Lane" is still
  12 Mill Lane.
- **May the street with the house number cost a reading its town, if it brings another?** We say no, so
  "Mrs Jane Green, York House, 12 Kingsway, Leeds" still has the street Mrs Jane Green, in York.

## Rules that must always hold
1. Every word that I typed is in exactly one field or in the leftovers.
2. No missing field is invented: a field is words that I typed, at the span that's given for it. A
   town is one of the region's towns, and a postcode has one of its shapes.
3. I'm never offered a reading that breaks the region's field order, or has a field twice.
4. Readings come best first, and no better reading is left out.
5. When the best readings tie, I'm told that the address is ambiguous, and only then.
6. If I typed no town, the last word of my "High Street" isn't given back as one. README.md says
   where a town that's named like a street word is still found.
7. Writing out a name changes only its abbreviations.
8. Writing out a word never drops the brackets or double quotes that I typed around it.
9. Words beyond a comma don't displace the street that I typed with my house number, unless they have
   a house number of their own, or the reading would lose its unit, town or postcode.

## Other rules that a user would notice
- Words are divided by white space, commas, semicolons, a slash before a digit, and the full stop of an
  abbreviation ("Hauptstr.5", but not "N.W."). Other punctuation stays in its word.
- Where # is a unit word, it starts a new word unless it's joined to another unit word. So "Main St#4"
  has the unit "#4". "Apt#4" is one word, and like "Apt4" it isn't written out.
- Any dash counts as a hyphen. Apostrophes are ignored when words are compared, and ´ and ` count as
  apostrophes.
- A dotless ı is compared as an i. Letters such as ł, ø and œ aren't accented ones, so "Lodz" doesn't
  find Łódź, and nor does "Muenchen" find München. A caller can list both spellings.
- No field crosses a comma, a semicolon or a line break. The Latin, Arabic and East Asian marks count,
  in any width, and so do a vertical tab and a form feed.
- A house number starts with a digit, and has at most one letter or a number suffix. A range such as
  12-14 is one number, and so are "12 1/2" and "12 ½". Only a half joins a house number, so "12 1/4"
  isn't one. A lone phone number can be taken for a house number.
- The 2 of "Flat - 2" is no unit's label, so it may be the house number. Nor is that of "Flat No 2",
  unless the caller lists No as a unit word.
- A number that follows a unit word is never the house number, except as in "2nd Floor 14". Nor is a
  letter there the direction of a numbered street, so "Flat W 12 Hill Street" has the number 12.
- An ordinal ending is all that follows a number's last digit. It's compared as a word is, unless it's
  only marks, such as ".". A full stop after a digit doesn't end a word, so "2.OG" is left over.
- A floor joins only the unit after it. "Flat 3 2nd Floor" is two units, so one is left over.
- "4/12" is a unit and a number only where the region writes those fields next to each other. A
  reading may have that unit with another number, as "2/1 12 Mill Rd" has 2 and 12, with 1 left over.
- In a postcode shape, a slash before a digit is a break, like a space. So "##/###" also fits "12 345".
  So is a full stop, unless it follows a #, where it's ignored.
- A town that isn't on the caller's list is never guessed, and is left over.
- A listed town with a comma, such as "Washington, D.C.", is accepted, and is found when it's typed
  without the comma.
- The text has no size limit.
- A region has one field order. To accept both "Apt 4 12 Main St" and "12 Main St Apt 4", a caller
  defines two regions and compares their scores.
- A town that follows a name prefix isn't labeled, so "Mount Vernon" is never the town Vernon.
- For a town that's named like a street word:
  - "12 Street" is a street with no town. "12, Street" and "12 - Street" have the town and no street.
  - "Grande Rue" has its own street word, so "3 Grande Rue Rue" has the town Rue.
  - A number in or just after a slashed pair doesn't name such a street, so "4/12 Hill Street" and
    "Flat 2/1, 12 Hill Street" have no town.
  - No words could be a street, a unit or a postcode in a region that doesn't have that field.
- A street with no street word is accepted only beside its reading's house number. So in
  "12 Smallville", an unlisted town is taken for a street, but "Smallville 10115" has none if 10115 is
  read as the postcode. It has no digits or unit words, and never splits a known town.
- Rule 9 holds for a street with a street word too. It needs a comma between the rivals, so "Mrs Jane
  Green 12 The Ridings, York" has the street Mrs Jane Green, if Green is a street word.
- A street that's named by a number needs that house number too, with no comma between, as in
  "350 42 St", unless it has a direction, as in "W 42 St".
- A word is typed in full if it differs from the region's only in what's ignored when words are
  compared, such as case and accents.
- A word loses its full stop and any apostrophes when it's written out, and a street word or a unit
  word loses a dash that's typed against it. Written-out words have one space or a slash between them.
- A ß doesn't stop a word from being in capitals, so "HAUPTSTRAßE" is written out as "HAUPTSTRASSE".
- Readings that tie come in the same order on every call, but that order means nothing.
