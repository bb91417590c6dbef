# Reviews

## 2027-01-07, of e2cf8fc
Regions are those of tests/regions.tests, and "the setting" is `unit_on_either_side`. Every outcome below is `:clear`.

**Tried,** through a caller that isn't committed:
- About 300 addresses by hand, in four countries' styles, over 100 of them both with and without the setting. They included brackets, wide characters, names, buildings and delivery notes.
- 80,000 British and American addresses built from known answers, with the unit on each side. These led to both bugs.
- 220,000 random texts, with and without states and the setting. Listing states never cost a house number its street, or a unit its word.
- 15 kinds of hostile text at 50 and 200 KB. The time was linear, and under a second. Nothing panicked.

### Bug 1: the 1 of "Flat 2/1" becomes the house number, of a building or a district beyond a comma
In `britain()`:

| Input | Setting | Right answer | What it gave |
|-|-|-|-|
| 12 Mill Lane, Flat 2/1, Hyde Park, York YO1 7HH | on | 12, Mill Lane, Flat 2/1 | **Flat 2, 1, Hyde Park,** with "12 Mill Lane" left over |
| 12 Broadway, Flat 2/1, Partick, G11 5AA | on | 12, Broadway, Flat 2/1 | **Flat 2, 1, Partick,** with "12 Broadway" left over |
| Flat 2/1, Rose Court, 12 Broadway, York YO1 7HH | on or off | Flat 2/1, 12, Broadway | **Flat 2, 1, Rose Court,** with "12 Broadway" left over and no rival |

Each is a complete address of someone else's house. Rule 9 says that words beyond a comma don't displace the street that was typed with its number. Hyde Park has no number of its own, as the 1 is part of the flat's label, and the right reading keeps a unit, the town and the postcode. The ticket also gives the second place to a unit "in any form that's read today". With "Flat 2" in place of "Flat 2/1", the first and third are read rightly, and so are the first two with the flat typed first.

In `england()` with the setting, a county or a listed town goes the same way. "12 Kingsway, Flat 2/1, Greater Manchester, M33 2AB" gives 1 Greater Manchester, and "12 Kingsway Flat 2/1 Sale Greater Manchester M33 2AB" gives 1 Sale, with no town and no rival.

### Bug 2: after a building's name, a street that's named for a town is broken up to make that town
In `britain()`, which lists London and St Albans but not Watford:

| Input | Setting | Right answer | What it gave |
|-|-|-|-|
| Rose Court, Flat 2, 12 St Albans Road, Watford, WD17 1AA | on | Flat 2, 12, St Albans Road, no town | **street Rose Court, town St Albans,** no number, with "12", "Road" and "Watford" left over |
| Rose Court, Flat 2, 12 London Road | on | Flat 2, 12, London Road, no town | **street Rose Court, town London,** no number |
| Rose Court, 12 St Albans Road, Watford, WD17 1AA | on or off | 12, St Albans Road, no town | **street Rose Court, town St Albans,** no number |

The parcel goes to the wrong street, in a town that the customer never gave, though SPEC.md says that no missing field is invented. The first two are read rightly with the setting off, so turning it on spoils addresses whose flat is in its usual place. The third is read rightly without "Rose Court,". By its letter, rule 9 excuses a reading that would lose its town, but here that town is only the name of the numbered street itself. It happens where the real town is missing or isn't listed.

### For the owner to decide
These follow from the points or from rules in README.md and NOTES.md, but each could misdirect a parcel.
1. **A note with a number in it can beat a real street that has no street word.** In `united_states()`, "12 Broadway, ring 2 times, Austin TX 78701" is 2 "times". The setting widens this, since a unit no longer shields the street. With it, "12 Broadway, Apt 4, gate code 1234 then left, Austin TX" is 1234 "then left", and the German "Markt 5, Whg 3, Hinterhaus 2, 10115 Berlin" is Hinterhaus 2. Both are right without it.
2. **With no commas, the setting can cost a house number its street.** "12 Broadway Apt 4 Hyde Park NY 12538" has the street Hyde Park and no number, and "Rose Court Flat 2 12 Kingsway" has the street Rose Court. Both are right without it.
3. **With a unit on each side, the floor can beat the flat.** With the setting, "Flat 3, 14 High St, 2nd Floor, York" leaves Flat 3 over. Without it, the flat is kept.
4. **A road's number can become the house number.** "1200 Route 66 West, Austin, TX 78701" is 66 West, where Route isn't a listed street word. Neither page mentions this.
5. **A five-digit house number can become the postcode.** "12345 Broadway" has only a postcode, and "Jane Park, 12345 Main St, Smallville" has the street Jane Park and the postcode 12345.
6. **A town is taken from the name of something else.** "Mrs Jane Park, York House, 12 Kingsway, London" is the street Mrs Jane Park, in York. "12 Main St, Madison Park, New York" is in Madison, and "12 Main St, Smallville, New York 12207" is in the town New York.
7. **Another number is taken for the house's.** "Flat No 2, Mill Lane, York" and "Flat - 2, Mill Lane, York" are 2 Mill Lane. "07700900123, Mill Lane, York" has the phone number as its house number. "PO Box 12, Hartford CT 06101" is 12 Hartford Court.
8. **A mistyped postcode hides its own warning.** "12 Broadway Hartford CT 60101" has the street Broadway Hartford Court, with no town, no state and nothing left over, so nothing is said to disagree.
9. **A numbered building beats the street.** "3 Rose Cottages, Mill Lane, York" leaves Mill Lane over.
