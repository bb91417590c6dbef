# Notes

## Open questions about the spec
There are none.

## Rules that must always hold
README.md has the details of rules 5 to 11.
1. Every word that I typed is in exactly one field or in the leftovers.
2. No missing field is invented. A field is words that I typed, at the span that's given for it. A town
   or a state is one that the region lists, and a postcode has one of its shapes.
3. No reading breaks the region's field order, or has a field twice. Only if the region asks for it may
   a unit be on the other side of both the number and the street, and never if only a slash marks it.
4. Readings come best first, and no better reading is left out. I'm told that the address is ambiguous
   when the best readings tie, and only then.
5. If I typed no town, the last word of my "High Street" isn't given back as one.
6. Words beyond a comma don't displace the street that I typed with my house number, unless they have
   a house number of their own, or the reading would lose its unit, town, state or postcode. A unit
   that only changes sides isn't lost. If my street has a street word, a building's name never turns
   part of it into a town. Words that end up left over never cost me a unit, a town or a postcode that
   fits the order with my street.
7. No street swallows the house number that's written after it, or begins with the end of one. A house
   number or a flat's label that I typed as one piece isn't cut up to make a different address, within
   the rules for "Flat 2/1" and "4/12". A note's number counts as another house number there, since the
   text can't tell. So "Flat 4/12, Mill Lane, ring 2 times" is Flat 4/12 at 2 "times".
8. A unit with a unit word earns the same points, and is written out the same, in either place. This
   gives way by a whole label's 2 points, since "Flat 2/1" has to be read as "Flat 2" is. So "Flat 3 14
   High St Flat 2/1" is a tie, and "Flat 2/1 14 High St Flat 3" is clear.
9. A state is next to its reading's town or postcode, or stands alone after a comma. A name that could
   be a town or a state is the state only in a reading that has another town, and neither is cut out of
   a longer listed name of the other kind.
10. Listing states never costs my house number its street, and changes nothing if the order has no
    state. A state disagrees with my postcode exactly when it lists beginnings and mine has none of them.
11. Writing out a name changes only its abbreviations, and no word loses its brackets or double quotes.

## Other rules that a user would notice
Words:
- Words are divided by white space, commas, a slash before a digit, and an abbreviation's full stop, as
  in "Hauptstr.5" but not "N.W." or "2.OG". Other punctuation stays in its word, and a lone dash is a word.
- The Arabic and East Asian commas count, in any width, and so do a vertical tab and a form feed. A line,
  below, is the words between two commas.
- Where # is a unit word, it starts a new word unless it's joined to another, as in "Apt#4".
- Any dash is compared as a hyphen, a dotless ı as an i, and apostrophes (´ and ` too) are ignored. But ł,
  ø and œ aren't accented letters, and "Muenchen" isn't München, so a caller lists both spellings.

Numbers and units:
- A house number has at most one letter or a number suffix. "12-14" and "12 1/2" are each one number, but
  no other fraction joins one.
- A number or a letter after a unit word is its label, and no house number or direction, except as in
  "2nd Floor 14". The 2 of "Flat - 2" isn't a label, nor that of "Flat No 2" unless No is a unit word.
- An ordinal ending is all that follows the last digit. It's compared as a word is, unless it's only marks.
- A floor joins only the unit after it, so "Flat 3 2nd Floor" is two units.
- "4/12" is a unit and a number only where the order has those together. That unit may go with another
  number, so "2/1 12 Mill Rd" has 2 and 12.
- The label of "Flat 2/1" needs its unit word to stay whole, and the 4 of "2nd Floor 4/12" is no label.
  The end of the text isn't a comma after the flat.
- Its other house number may be like "12, Mill Lane", but not "3 York", "3 B" or "W 42 St". One with a
  postcode's shape counts only if it opens its line and is too early to be the postcode, since another
  follows its street, or a flat or a town that belongs before one does.

Streets:
- A street with no street word has no digits or unit words, and never splits a known town.
- A number across a comma is the street's own in "12, Mill Lane", but not where a word leads up to it, as
  in "Block 3, Rose Court". A lone letter displaces no street, so "12 B, Mill Lane" is 12 Mill Lane.
- By rule 6 a numbered street never costs a reading its town, even if it brings another. But a field that
  a note only mentions, with a leftover next to it, may give way to one that ends its line.
- A unit in its second place can't shield a street by taking the house number, so "Rose Court, Flat 4/12
  Kingsway" is 12 Kingsway.
- A postcode of digits can be the house number of a note beside it, which then isn't left over.
- Where the number follows the street, a word that only comes first ends no name, so "Mario Rossi Via 20
  Settembre 5" is number 5. A unit is no name, and a number is one only at a line's start ("17. Straße 5").
  The end of "5/7" or "5 ½" isn't a second house number.

Towns:
- A town is part of a street's name only if it would be with no other street. A street that's left over
  makes no town either, so "12 Kingsway, The Old London Road" has none.
- "Rose Court, 12, London Road" has no town, unless another number and street stand together. If the
  building has a number, the street's needs no comma after it and no word such as Box before it, and the
  points then choose. So "3 Rose Court, 12 London Road" is ambiguous.
- A town that follows a name prefix isn't labeled, so "Mount Vernon" is never Vernon. A state may follow one.
- A town that's listed with a comma, such as "Washington, D.C.", is found when it's typed without it.
- With a town named Street, "12 Street" is a street, and "12, Street" and "12 - Street" have the town.
  "Grande Rue" has its own street word, but the "12 Hill" of "4/12 Hill Street" or "Flat 2/1, 12 Hill
  Street" is no street. Only the fields that the region has count as words before such a town.

States and postcodes:
- The start of the text isn't a comma before a state, so "TX" alone is none.
- A spelling that's one abbreviation has to be typed as that, so "Northeast" isn't Nebraska.
- A state inside a longer state is still a candidate, so "12 Main St West Virginia 25301" can be ambiguous.
- Rule 10 counts a number across a comma as beside its street, and where it applies that street may cost
  a reading its state, whatever rule 6 says.
- Where readings would tie without states, rule 10 asks only that one of the best keeps a number with its
  street. If the tie is over the street's end, the points decide whether CT or NE stays in it.
- A street word before a direction ends its street, so "12 N Madison Ct W" has no state. The Fl of "2nd
  Fl" is never a state in a region that has units, even where that unit is out of order.
- A state may be listed twice, but not with different beginnings. States are checked even if the order
  has none.
- In a shape, a slash before a digit is a break, like a space. So is a full stop, except after a #, where
  it's ignored. A break that's typed has to be in a beginning too, so "M33" doesn't fit M3 3AB.

Writing out:
- A word is already in full if it differs from the region's only in what's ignored in comparing them.
  "Apt4" and "Apt#4" aren't written out.
- A word that's written out loses its full stop and apostrophes, and a street word or a unit word loses a
  dash that's typed against it. One space or a slash goes between the words.
- Brackets among a state's words go around its whole name, so "N (Yorks)" is "(North Yorkshire)".
- A ß doesn't stop a word from being in capitals, so "HAUPTSTRAßE" is written out as "HAUPTSTRASSE".
