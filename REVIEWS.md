# Reviews
Bugs 1 to 5 have since been fixed, and their addresses are among the tests. The gaps are as described.

## 2027-01-07, of e2cf8fc
Regions are those of tests/regions.tests, and "the setting" is `unit_on_either_side`. Every outcome below is `:clear`.

**Tried,** through a caller that isn't committed:
- About 300 addresses by hand, in four countries' styles, over 100 of them both with and without the setting. They included brackets, wide characters, names, buildings and delivery notes.
- 80,000 British and American addresses built from known answers, with the unit on each side. These led to both bugs.
- 220,000 random texts, with and without states and the setting. Listing states never cost a house number its street, or a unit its word.
- 15 kinds of hostile text at 50 and 200 KB. The time was linear, and under a second. Nothing panicked.

### Bug 1: the 1 of "Flat 2/1" becomes the house number, of a building or a district beyond a comma
In `britain()`:

| Input | Setting | Right answer | What it gave |
|-|-|-|-|
| 12 Mill Lane, Flat 2/1, Hyde Park, York YO1 7HH | on | 12, Mill Lane, Flat 2/1 | **Flat 2, 1, Hyde Park,** with "12 Mill Lane" left over |
| 12 Broadway, Flat 2/1, Partick, G11 5AA | on | 12, Broadway, Flat 2/1 | **Flat 2, 1, Partick,** with "12 Broadway" left over |
| Flat 2/1, Rose Court, 12 Broadway, York YO1 7HH | on or off | Flat 2/1, 12, Broadway | **Flat 2, 1, Rose Court,** with "12 Broadway" left over and no rival |

Each is a complete address of someone else's house. Rule 9 says that words beyond a comma don't displace the street that was typed with its number. Hyde Park has no number of its own, as the 1 is part of the flat's label, and the right reading keeps a unit, the town and the postcode. The ticket also gives the second place to a unit "in any form that's read today". With "Flat 2" in place of "Flat 2/1", the first and third are read rightly, and so are the first two with the flat typed first.

In `england()` with the setting, a county or a listed town goes the same way. "12 Kingsway, Flat 2/1, Greater Manchester, M33 2AB" gives 1 Greater Manchester, and "12 Kingsway Flat 2/1 Sale Greater Manchester M33 2AB" gives 1 Sale, with no town and no rival.

### Bug 2: after a building's name, a street that's named for a town is broken up to make that town
In `britain()`, which lists London and St Albans but not Watford:

| Input | Setting | Right answer | What it gave |
|-|-|-|-|
| Rose Court, Flat 2, 12 St Albans Road, Watford, WD17 1AA | on | Flat 2, 12, St Albans Road, no town | **street Rose Court, town St Albans,** no number, with "12", "Road" and "Watford" left over |
| Rose Court, Flat 2, 12 London Road | on | Flat 2, 12, London Road, no town | **street Rose Court, town London,** no number |
| Rose Court, 12 St Albans Road, Watford, WD17 1AA | on or off | 12, St Albans Road, no town | **street Rose Court, town St Albans,** no number |

The parcel goes to the wrong street, in a town that the customer never gave, though SPEC.md says that no missing field is invented. The first two are read rightly with the setting off, so turning it on spoils addresses whose flat is in its usual place. The third is read rightly without "Rose Court,". By its letter, rule 9 excuses a reading that would lose its town, but here that town is only the name of the numbered street itself. It happens where the real town is missing or isn't listed.

### For the owner to decide
These follow from the points or from rules in README.md and NOTES.md, but each could misdirect a parcel.
1. **A note with a number in it can beat a real street that has no street word.** In `united_states()`, "12 Broadway, ring 2 times, Austin TX 78701" is 2 "times". The setting widens this, since a unit no longer shields the street. With it, "12 Broadway, Apt 4, gate code 1234 then left, Austin TX" is 1234 "then left", and the German "Markt 5, Whg 3, Hinterhaus 2, 10115 Berlin" is Hinterhaus 2. Both are right without it.
2. **With no commas, the setting can cost a house number its street.** "12 Broadway Apt 4 Hyde Park NY 12538" has the street Hyde Park and no number, and "Rose Court Flat 2 12 Kingsway" has the street Rose Court. Both are right without it.
3. **With a unit on each side, the floor can beat the flat.** With the setting, "Flat 3, 14 High St, 2nd Floor, York" leaves Flat 3 over. Without it, the flat is kept.
4. **A road's number can become the house number.** "1200 Route 66 West, Austin, TX 78701" is 66 West, where Route isn't a listed street word. Neither page mentions this.
5. **A five-digit house number can become the postcode.** "12345 Broadway" has only a postcode, and "Jane Park, 12345 Main St, Smallville" has the street Jane Park and the postcode 12345.
6. **A town is taken from the name of something else.** "Mrs Jane Park, York House, 12 Kingsway, London" is the street Mrs Jane Park, in York. "12 Main St, Madison Park, New York" is in Madison, and "12 Main St, Smallville, New York 12207" is in the town New York.
7. **Another number is taken for the house's.** "Flat No 2, Mill Lane, York" and "Flat - 2, Mill Lane, York" are 2 Mill Lane. "07700900123, Mill Lane, York" has the phone number as its house number. "PO Box 12, Hartford CT 06101" is 12 Hartford Court.
8. **A mistyped postcode hides its own warning.** "12 Broadway Hartford CT 60101" has the street Broadway Hartford Court, with no town, no state and nothing left over, so nothing is said to disagree.
9. **A numbered building beats the street.** "3 Rose Cottages, Mill Lane, York" leaves Mill Lane over.

## 2027-01-07, a second review, of 2c9ad63
The code is as it was, so bugs 1 and 2 are still open, and the numbers go on from there. Regions are those of tests/regions.tests, without the setting unless it's named. Every outcome below is `:clear`.

**Tried,** through a caller that isn't committed, and mostly with fuller regions of my own:
- Over 400 addresses by hand, in American, British, German, French, Spanish, Italian, Dutch, Australian and Canadian styles.
- 120,000 American, French, German and Spanish addresses built from known answers. The only misses were README.md's "12 Broadway Hartford CT", and the "Gran Via 5" of bug 4.
- Over 140,000 addresses with and without a name, a building or a note between two commas. These led to bugs 3 and 5.
- 100,000 random texts, each also in capitals, with decomposed accents, in wide characters, with line breaks for commas, with brackets, and with other options. No bracket was lost in writing out. The best readings changed only with brackets, as in "(2.) OG", which is no unit.
- 11 more kinds of hostile text, of up to 320 KB, such as piles of accents. The time was linear, and nothing panicked.

### Bug 3: a house number with a slash or a half is split, and its end becomes a numbered street
| Region | Input | Right answer | What it gave |
|-|-|-|-|
| `britain()` | 4/12 Park View, York YO1 7HH | unit 4, 12, Park View | **number 4, street "12 Park",** no unit, with "View" left over and no rival |
| `britain()` | 4/12 St Johns, York | unit 4, 12, St Johns | **number 4, street "12 Street"** in full, with "Johns" left over and no rival |
| `united_states()` | 12 1/2 Park Row, New York, NY 10038 | 12 1/2, Park Row | **number 1, street "2 Park",** with "12" and "Row" left over |
| `united_states()` | 12/14 Park Row, New York, NY 10038 | 12/14, Park Row | **number 12, street "14 Park"** |
| `britain()` | 12 ½ Park View, York | 12 ½, Park View | **number 12, street "½ Park"** |

Each gives a house number and a street that nobody meant. NOTES.md says that "12 1/2" and "12 ½" are one number, and the ticket's case 6 says how "4/12" is read in each order. "12 Park View" and "4/12 Mill View" are both read rightly. It happens where the street's name begins with a street word, such as Park or St, and doesn't end with a listed one.

### Bug 4: where the number follows the street, the street swallows it, and a later number becomes the house's
In `germany()`:

| Input | Right answer | What it gave |
|-|-|-|
| Berliner Straße 5 Haus 2, 10115 Berlin | Berliner Straße, 5 | **street "Straße 5 Haus", number 2,** with "Berliner" left over |
| Berliner Straße 5, 1011 Berlin | Berliner Straße, 5, no postcode | **street "Straße 5", number 1011,** with "Berliner" left over |
| Straße der Jugend 5, 1011 Berlin | Straße der Jugend, 5, no postcode | **street "Straße der Jugend 5", number 1011,** with nothing left over |
| Straße der Jugend 5, 0301234567, 10115 Berlin | Straße der Jugend, 5 | **street "Straße der Jugend 5", number 0301234567,** with nothing left over |

README.md says that where a house number and a name stand together, with no comma between, that name is the street. Here the house number is wrong, and the last two look complete. "Hauptstraße 5 Haus 2, 10115 Berlin" and "Hauptstraße 5, 1011 Berlin" are read rightly. In the first and third rows, the right reading is a rival, 3 points behind.

It reaches any street whose word may come first, so most Spanish and Italian ones. With the German order, and Calle and Via in `street_words_before`, the everyday "Calle Mayor 5, 3º, 28013 Madrid" has the number 3º, in "Calle Mayor 5". "Gran Via 5, 28013 Madrid" has the street "Via 5", and no number.

### Bug 5: a district or a note that ends in a street word makes the unit, the town or the postcode vanish
| Region | Input | Right answer | What it gave |
|-|-|-|-|
| `united_states()` | 12 Broadway, Apt 4, The Old Mill Business Park, Austin TX 78701 | 12, Broadway, Apt 4, and the rest | **no unit,** with "Apt 4" left over and no rival |
| `united_states()` | 12 Broadway, Apt 4, please leave it on the drive, Austin TX 78701 | the same | **no unit** |
| `britain()` | 12 Kingsway, York, if no one is in please leave the parcel on the drive | 12, Kingsway, York | **no town,** and no rival |
| `britain()` | 12 Kingsway, YO1 7HH, if no one is in please leave the parcel on the drive | 12, Kingsway, YO1 7HH | **no postcode** |

The parcel goes out without a field that was typed plainly, in its usual place. README.md says that keeping a street with its house number "never costs a reading its unit, town or postcode". The stray words end up left over, so the field is given up for nothing. With "step" for "drive", the second and third are read rightly, and so is the first without "The", or with the setting. It takes a street with no street word, and as few as four stray words, as in "12 Broadway #4, Old Mill Business Park, Austin TX 78701".

A unit can also lose just its floor. In a German region with the unit word OG and the ordinal ending ".", "Am Markt 5, bei Müller, 2. OG Whg 3, 10115 Berlin" has the unit "OG Whg 3".

### More for the owner to decide
These are in `britain()` or `united_states()`, unless a region is named.

10. **With no comma, an unlisted place turns Street into Saint.** "12 Main St Hyde Park NY 12538" is written out as "Main Saint Hyde Park", with nothing left over, and "12 Ocean Dr Hyde Park" as "Ocean Doctor Hyde Park". A lone dash doesn't help. The text can't tell these from "Old St Johns Rd", but they could be ambiguous.
11. **A floor beats the flat before it.** "Flat 2, 1st Floor, 12 High St, York" leaves Flat 2 over. This needs no setting, unlike gap 3.
12. **A flat with no label takes the house number.** "Ground Floor 12 High St York" has the unit "Floor 12" and no number. "1st Floor Flat 12 High St York" has no number either, and nothing left over.
13. **Florida can become a floor.** "12 Main St, Tampa, FL 3360", with a digit missing, has the unit "Floor 3360" and no state. "12 Main St, Tampa FL 33601, attn John Madison" is Floor 33601, in Madison.
14. **A town's name outweighs a whole numbered street that has no street word.** "Jane York, 12 Kingsway" is only the town York, and "12 York Rise, Slough, SL1 3AA" is number 12 in York, with no street.
15. **A street that ends in a name prefix swallows the town.** "12 The Mount York YO24 1AA" has the street "The Mount York", and no town.
16. **The first word of a street can be the town.** In `picardy()`, "12 avenue Foch, angle rue Hugo, Amiens" is in the town Rue. Rule 6 guards only a street's last word.
17. **A French street swallows a unit after it.** With Appt and étage as unit words, the ordinal ending "e" and the setting, "Appt 4, 12 rue Hugo 3e étage, 75001 Paris" has the street "rue Hugo 3e étage". README.md says that the second unit is left over.
