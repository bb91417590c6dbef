# Notes

## Open questions about the spec
There are none.

## Rules that must always hold
1. Every word that I typed is in exactly one field or in the leftovers.
2. No missing field is invented: a field is words that I typed, at the span that's given for it. A
   town is one of the region's towns, and a postcode has one of its shapes.
3. I'm never offered a reading that breaks the region's field order, or has a field twice. Where the
   region takes the unit on either side, one with a unit word may instead be on the other side of both
   the number and the street, and nowhere else.
4. Readings come best first, and no better reading is left out.
5. When the best readings tie, I'm told that the address is ambiguous, and only then.
6. If I typed no town, the last word of my "High Street" isn't given back as one. README.md says
   where a town that's named like a street word is still found.
7. Writing out a name changes only its abbreviations.
8. Writing out a word never drops the brackets or double quotes that I typed around it.
9. Words beyond a comma don't displace the street that I typed with my house number, unless they have
   a house number of their own, or the reading would lose its unit, town, state or postcode. A unit
   that only changes sides isn't lost, and nor is a town that's only part of that street's name, if
   the street has a street word.
10. A state is one that I typed and the region lists. It's said to disagree with my postcode exactly
    when it lists beginnings and my postcode has none of them.
11. Listing states never costs my house number its street.
12. A state is next to its reading's town or postcode, or is all that stands between two commas or
    after the last one.
13. A name that could be a town or a state is the state only in a reading that has another town.
    Neither is cut out of a longer listed name of the other kind.
14. A region whose order has no state is read as if it listed none.
15. A unit with a unit word earns the same points, and is written out the same, in either place. This
    gives way by a whole label's 2 points, since "Flat 2/1" has to be read as "Flat 2" is, and its place
    has a say in whether it stays whole. So "Flat 3 14 High St Flat 2/1" is a tie, as it is with
    "Flat 2", and "Flat 2/1 14 High St Flat 3" is clear.
16. A unit has a second place only if the region asks for it, and never if only a slash marks it.
17. A street's name never begins with the end of a slashed number, or with my house number's half.
18. Where the number is written after the street, my street doesn't swallow it. README.md says where
    the text can't settle that.
19. Words beyond a comma that end up left over never cost me my unit, town or postcode, if it fits
    the order with my street.
20. A building's name before a comma never turns part of my numbered street into a town, if the street
    has a street word.
21. A house number or a flat's label that I typed as one piece isn't cut up to make a different address,
    within the rules that README.md gives for "Flat 2/1" and "4/12". A note's number counts as another
    house number there, since the text can't tell. So "Flat 4/12, Mill Lane, ring 2 times" is Flat 4/12
    at 2 "times", as it is with "Flat 4".

## Other rules that a user would notice
- Words are divided by white space, commas, semicolons, a slash before a digit, and the full stop of an
  abbreviation ("Hauptstr.5", but not "N.W."). Other punctuation stays in its word.
- Where # is a unit word, it starts a new word unless it's joined to another unit word. So "Main St#4"
  has the unit "#4". "Apt#4" is one word, and like "Apt4" it isn't written out.
- Any dash counts as a hyphen. Apostrophes are ignored when words are compared, and ´ and ` count as
  apostrophes.
- A dotless ı is compared as an i. Letters such as ł, ø and œ aren't accented ones, so "Lodz" doesn't
  find Łódź, and nor does "Muenchen" find München. A caller can list both spellings.
- No field crosses a comma, a semicolon or a line break. The Latin, Arabic and East Asian marks count,
  in any width, and so do a vertical tab and a form feed.
- A house number starts with a digit, and has at most one letter or a number suffix. A range such as
  12-14 is one number, and so are "12 1/2" and "12 ½". Only a half joins a house number, so "12 1/4"
  isn't one. A lone phone number can be taken for a house number.
- The 2 of "Flat - 2" is no unit's label, so it may be the house number. Nor is that of "Flat No 2",
  unless the caller lists No as a unit word.
- A number that follows a unit word is never the house number, except as in "2nd Floor 14". Nor is a
  letter there the direction of a numbered street, so "Flat W 12 Hill Street" has the number 12.
- An ordinal ending is all that follows a number's last digit. It's compared as a word is, unless it's
  only marks, such as ".". A full stop after a digit doesn't end a word, so "2.OG" is left over.
- A floor joins only the unit after it. "Flat 3 2nd Floor" is two units, so one is left over.
- "4/12" is a unit and a number only where the region writes those fields next to each other. A
  reading may have that unit with another number, as "2/1 12 Mill Rd" has 2 and 12, with 1 left over.
- For the label of "Flat 2/1" to stay whole:
  - The end of the text isn't a comma, and a lone dash is a word between the street and the flat.
  - The other number may be across a comma, as in "12, Mill Lane". It isn't the 3 of "3 York" or "3 B",
    nor the 42 of "W 42 St".
  - One with a postcode's shape counts only if it opens its line and is too early to be the postcode,
    since another follows its street, or a flat or a town that belongs before one does.
  - The 4 of "2nd Floor 4/12" is no label, and nor is a "2/1" with no unit word.
- In a postcode shape, a slash before a digit is a break, like a space. So "##/###" also fits "12 345".
  So is a full stop, unless it follows a #, where it's ignored.
- A town that isn't on the caller's list is never guessed, and is left over.
- A listed town with a comma, such as "Washington, D.C.", is accepted, and is found when it's typed
  without the comma.
- The text has no size limit.
- If a unit is typed on each side, the points decide, and the other is left over. "Flat 3, 14 High St,
  2nd Floor" is ambiguous, but with ", York" after it the unit is 2nd Floor, which touches two fields.
- The unit's second place allows leftovers and missing fields, as any place in the order does. So
  "14 High St, rear door, Flat 2" has its unit, and so does "High St, Flat 2", which has no number.
- Where the unit may be on either side, it doesn't shield a street from rule 9. So "Mill Lane, Apt 2,
  ring 2 times" has the number 2 and the street "times", as it does with no unit. Nor can a unit in
  its second place do so by taking the house number: "Rose Court, Flat 4/12 Kingsway" is 12 Kingsway.
- With no comma, a unit in its second place can tip the points to a street that has no number. So
  "Rose Court Flat 2 12 Kingsway" has the street Rose Court, but only in a region with the setting.
- A town that follows a name prefix isn't labeled, so "Mount Vernon" is never the town Vernon.
- For a town that's named like a street word:
  - "12 Street" is a street with no town. "12, Street" and "12 - Street" have the town and no street.
  - "Grande Rue" has its own street word, so "3 Grande Rue Rue" has the town Rue.
  - A number in or just after a slashed pair doesn't name such a street, so "4/12 Hill Street" and
    "Flat 2/1, 12 Hill Street" have no town.
  - No words could be a street, a unit or a postcode in a region that doesn't have that field.
- A street with no street word is accepted only beside its reading's house number. So in
  "12 Smallville", an unlisted town is taken for a street, but "Smallville 10115" has none if 10115 is
  read as the postcode. It has no digits or unit words, and never splits a known town.
- Rule 9 holds for a street with a street word too. It needs a comma between the rivals, so "Mrs Jane
  Green 12 The Ridings, York" has the street Mrs Jane Green, if Green is a street word.
- A number across a comma is the street's own in "12, Mill Lane" and "Flat 2 12, Mill Lane", but not
  where another word leads up to it, so "Block 3, Rose Court, 12 Broadway" is 12 Broadway.
- A lone letter doesn't displace another street, so "12 B, Mill Lane" is 12 Mill Lane.
- The street with the house number never costs a reading its town, even if it brings another. So
  "Mrs Jane Green, York House, 12 Kingsway, Leeds" has the street Mrs Jane Green, in York.
- The exception is a field that a note only mentions, with a leftover word next to it. The points may
  prefer one that ends its line, so "12 Kingsway, York, on the drive, or my office in London" is in York.
- A town is only part of a street's name if it would be with no other street. So "Rose Court, 12 Old
  York Minster Road" is 12 Old, in York, as it is without Rose Court.
- Rule 20 covers "12, London Road" too, unless rule 9 finds a number and a street with no comma between.
- If the building has a number of its own, rule 20 covers only a street whose number has no comma after
  it and no word such as Box before it. The points then choose the street, so "3 Rose Court, 12 London
  Road" is ambiguous, and "12 Main St, Box 5 Hartford CT" is in Hartford.
- Rule 19 makes no town out of a leftover street's name, so "12 Kingsway, The Old London Road" has none.
- A postcode of digits can be the house number of a note beside it, which then isn't left over. So
  "12 Broadway, 78701, please leave it on the drive" has the number 78701.
- A street that's named by a number needs that house number too, with no comma between, as in
  "350 42 St", unless it has a direction, as in "W 42 St".
- A word that only comes first doesn't end a name, so "Mario Rossi Via 20 Settembre 5" is number 5. A
  unit is no name, and a number is one only after a comma or at the start, as in "17. Straße 5".
- The end of "5/7" or "5 ½" isn't a second house number, so "Gran Via 5/7" isn't 7 in "Via 5".
- The start of the text isn't a comma for rule 12, so "TX" alone is no state. A lone dash is a word, so
  "Austin - TX" has none either.
- A state's spelling that's just one abbreviation has to be typed as that abbreviation, so "Northeast"
  isn't Nebraska.
- A state inside a longer state is treated as a town in a longer town is, so "12 Main St West Virginia
  25301" is ambiguous if Virginia is listed too.
- A number across a comma is beside the street for rule 11, so "PO Box 12, Hartford CT 06101" has the
  street Hartford Court, and no state.
- The street with the house number may cost a reading its state. So "Mill Lane, TX, ring 2 times" has
  the number 2 and the street "times", as it does without states. A state holds out, as rule 9 allows,
  only where rule 11 doesn't apply.
- A state may follow a name prefix, as in "Rocky Mount NC 27801".
- The Fl of "2nd Fl" is never a state in a region that has units, even where the unit is out of order.
- A street word before a direction counts as ending its street, so "12 N Madison Ct W" has no state.
- Where readings would tie over the house number, were there no states, rule 11 asks only that one
  of the best still has a number with its street. Where they'd tie over the street's end, the points
  decide whether CT or NE stays in it.
- A state may be listed twice. One name with two different lists of beginnings is two states, and is
  refused. States are checked even if the order has no state.
- A break that's typed in a postcode has to be in the beginning too, so "M33" doesn't fit M3 3AB.
  One in a beginning is optional, as in a shape, so "M3 #" fits M33 2AB as well.
- Brackets among a state's words go around its whole name, so "N (Yorks)" is "(North Yorkshire)".
- A word is typed in full if it differs from the region's only in what's ignored when words are
  compared, such as case and accents.
- A word loses its full stop and any apostrophes when it's written out, and a street word or a unit
  word loses a dash that's typed against it. Written-out words have one space or a slash between them.
- A ß doesn't stop a word from being in capitals, so "HAUPTSTRAßE" is written out as "HAUPTSTRASSE".
- Readings that tie come in the same order on every call, but that order means nothing.
