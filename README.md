# addressreader
This Stet package is for a shop or a membership system that receives postal addresses typed into a single box, often without commas. It labels the words as unit, house number, street, town, state and postcode. You describe how each of your regions writes its addresses, and it tells you what it read, which words it couldn't place, and when it's unsure. It doesn't check that an address exists.

## Reading an address
Add the package to your program with `stet add PATH/TO/THIS/FOLDER local/addressreader`. Build a `Region` once, and pass it to `parse` with each address.

```stet
import local/addressreader { Definition, Region, Term }

fn main() {
  britain = Region(Definition {
    order: [:unit, :number, :street, :town, :postcode],
    postcode_shapes: ["@@# #@@", "@## #@@"],
    towns: ["St Albans", "Ham", "West Ham"],
    street_words_after: [Term { full: "Street", short: ["St"] }],
    unit_words: [Term { full: "Flat" }],
    name_prefixes: [Term { full: "Saint", short: ["St"] }],
    directions: [Term { full: "West", short: ["W"] }],
  })

  samples = ["Flat 2 14 St Johns St St Albans AL1 3XY thanks", "10 High St West Ham", "ask Ann"]
  for typed in samples {
    match addressreader.parse(britain, typed) {
      :clear(best, _rivals) => {
        for part in best.parts { Console.print("{part.field}: {part.in_full}") }
        for word in best.leftovers { Console.print("left over: {word.text}") }
      }
      :ambiguous(readings) => Console.print("ambiguous, with {readings.size} readings to offer")
      :unreadable(_words) => Console.print("no address found")
    }
  }
}
```
It prints this:
```text
unit: Flat 2
number: 14
street: Saint Johns Street
town: Saint Albans
postcode: AL1 3XY
left over: thanks
ambiguous, with 3 readings to offer
no address found
```
For a longer example, run `stet run demo/main.stet -- "12 High St Albans"`.

## What to do with each outcome
A *reading* is one way of labeling the words, and its *leftovers* are the words that are in no field. Each reading has a score, and `parse` returns one of three outcomes.

- **`:clear(best, rivals)`** means that one reading scored highest. It may still be incomplete or wrong, so check that it has the fields that you need, and show it to the customer. The *rivals* are the readings that came close.
- **`:ambiguous(readings)`** means that the best readings tie. Ask the customer which one was meant, since the order of those that tie means nothing, though it's the same on every call.
- **`:unreadable(words)`** means that no field was found. Ask for the address again.

A `Reading` has its `score`, its `parts` in the order that they were typed, its `leftovers` and a `postcode_check`. `reading.get(:town)` finds a part, and `outcome.readings()` lists the readings of any outcome. A `Part` has its `field`, its `text` as typed, its `span` in UTF-8 bytes, and `in_full`, which has the abbreviations written out.

By default you get at most 5 readings, all within 10 points of the best. To change that, pass `Options { max_readings: 3, margin: 20 }` as a third argument.

## When a clear reading can be wrong
The text can't always show what was meant. **Show the leftovers** beside the fields, since a wrong reading often leaves a real part of the address there. **Take delivery notes in a box of their own,** and do the same for names and phone numbers. These examples are run by tests/limits.tests.

| The text has | For example | It's read as |
|-|-|-|
| A note with a number in it | 12 Kingsway, ring 2 times, York | number 2 in the street "times" |
| A phone number | 07700900123, Mill Lane, York | number 07700900123 in Mill Lane |
| A PO box | PO Box 12, Hartford CT 06101 | 12 Hartford Court |
| A building named for a town | York House, 12 Kingsway | the town York, with no street |
| A building with a number | 3 Rose Cottages, Mill Lane | 3 Rose Cottages, with Mill Lane left over |
| A floor beside a flat | Flat 2, 1st Floor, 12 High St | the unit 1st Floor, with Flat 2 left over |
| An unlisted place with no comma | 12 Main St Hyde Park NY 12538 | the street Main Saint Hyde Park |
| An unlisted town before a state that's also a town | 12 Main St, Smallville, New York | the town New York |
| A mistyped postcode | 12 Broadway Hartford CT 60101 | the street Broadway Hartford Court, with no warning |
| A word that could end the street or follow it | 12 Main St NE 68102 | Main Street in Nebraska, even if Northeast was meant |
| Two numbers after the street, with no comma | Calle Mayor 5 3º, 28013 Madrid | number 3º in Calle Mayor 5 |

## Defining a region
Only `order` is required. Case, accents, full stops and hyphens are ignored when words are compared.

| In a `Definition` | What it holds |
|-|-|
| `order` | The fields, as the region writes them. One that's left out is never labeled. |
| `postcode_shapes` | `#` is a digit, `@` is a letter, and a space or hyphen is optional. Anything else stands for itself. |
| `towns` | Only these are labeled as towns. There's no field for a country, so that's left over. |
| `states` | States or counties, such as `State { name: "Texas", short: ["TX"], postcode_beginnings: ["75", "78"] }`. They're used if the order has `:state`. |
| `street_words_after` | High **Street** |
| `street_words_before` | **rue** Victor Hugo |
| `street_endings` | Haupt**straße**, or Berliner **Straße** |
| `unit_words` | **Flat** 2, **#**4, 2nd **Floor**, or 2nd **Floor** **Flat** 3 as one unit. A # needs no space on either side, as in "Apt#4" and "#B", but "#blessed" is no unit. |
| `name_prefixes` | **Saint** Johns, rue **de** Paris |
| `directions` | **North** Main St, Main St **NW** |
| `number_suffixes` | 12 **bis** |
| `ordinal_endings` | 3**e** étage, 2**.** OG. Such a number may label the unit word after it, as 2nd does, and can still be a house number. |
| `max_street_words` | The most words in a street, 12 by default. |
| `unit_on_either_side` | Whether the unit may also be on the other side of the number and the street. It's off by default. |

`Region(…)` fails with a `DefinitionError` that says what's wrong in these cases:
- The order is empty, or repeats a field.
- A shape, a town, a state's spelling or a postcode beginning is blank.
- A term or an ordinal ending isn't one word.
- A spelling stands for two states, or for two words of the same kind.
- `unit_on_either_side` is on, and the order doesn't have the number and the street together, with the unit just before or after them.

## How a reading is chosen
The parser first finds the *candidates*, which are the runs of words that could be a field. In "10 High St West Ham", both "High St" and "High St West" are candidates for the street. No candidate crosses a comma, and on this page a semicolon or a line break counts as a comma.

A reading takes at most one candidate for each field, in the region's order, and its score is the sum of these points. A *street word* is one from any of the region's three lists of them, such as Street, rue or -straße.

| Evidence | Points |
|-|-|
| A known town, a postcode, or a street with a street word | 30 |
| A state, a unit with a unit word, or a town that's followed by a street word that couldn't be its state | 20 |
| A house number, or a street with no street word | 10 |
| A unit that only a slash marks, as in 4/12 | 6 |
| A street word's street is beside the reading's house number | 6 more |
| Two fields have no leftovers between them | 3 more |
| Each word in a field | 2 more |

parsing/numbers.stet and parsing/streets.stet have the finer adjustments.

Some of the rules below have to win whatever the points say. A candidate that would break one is *overruled*, which means that it earns -30 in place of its own points and its words'. Those rules are about the best reading, so a wide `margin` can still show an overruled field in a distant rival.

## The finer rules
NOTES.md has the rarer cases.

### A street keeps its house number
Where a house number and a name stand together, in the region's order and with no comma between, that name is the street. It beats words beyond a comma that have no house number of their own, so "12 Kingsway, Hyde Park, Leeds" is 12 Kingsway.

That never costs a reading its unit, town or postcode, so "Mill Lane, York, ring 2 times" keeps Mill Lane. Nor do words that end up left over, so "12 Broadway, Apt 4, please leave it on the drive, Austin" keeps its unit. A town doesn't count if it's only part of the name of a street that has a street word and a house number. So "Rose Court, 12 St Albans Road" is 12 St Albans Road, with no town.

### Numbers in and after a street
A street with no street word is accepted only beside its reading's house number. A street that's named by a number needs a direction, or else its house number with no comma between. So "Block 3, 12 Hill Street" has the number 12, and "350, 42 St" isn't read as 42 Street. A street's name never begins with the end of a slashed number or with a half, so "4/12 Park View" and "12 ½ Park View" are both in Park View.

Where the region writes the number after the street, a number that comes straight after a name and its street word is the house number, unless it could begin a postcode or a unit. So "Berliner Straße 5 Haus 2" is number 5. Any other street ends in a possible house number only if another follows with no comma between, or if it's like "Straße 70", which is just a street word and a number at the start or after a comma. So "Calle Mayor 5, 3º" and "Gran Via 5" are number 5, but "Straße der Jugend 5 Haus 2" is number 2.

### A flat with a slash
A slash may divide a flat from the house number, so "Flat 4/12, Mill Lane" is Flat 4 at number 12. But the label stays whole where another house number stands with its street, and either a comma follows the flat or the flat comes next after that street. A note's number counts as another house number, and a postcode doesn't.

The address is then read as it is with a plain label, so "Flat 2/1, Rose Court, 12 Broadway" is Flat 2/1 at 12 Broadway. To that end, the label's second half earns its 2 points only if every best reading has the flat without them.

### A town that's named like a street word
A town such as Street or Rue gives way to the street. Where the word could be the last word of a street, no reading labels it as the town, unless the words just before it could be a unit, a postcode, or a street with its own street word. A lone dash between them doesn't matter. So "12 Broadway Street" has no town, but "12 Broadway, Street" has one, and so does "12 Church Hill Street" if Hill is a street word.

### A unit on either side
With `unit_on_either_side`, "Flat 2, 14 High St, York" and "14 High St, Flat 2, York" have the same fields and the same score. A unit earns the same in either place, apart from the 2 points of a whole label's second half. It gains no other place, so "14 High St, York, Flat 2" has no unit. A unit that only a slash marks, as in "4/12", doesn't get the second place.

If there's a unit on each side, the points choose one, and the other is left over. A unit that only changes sides isn't lost, so "Rose Court, Flat 2, 12 Broadway" is still 12 Broadway. That takes a comma, since with the setting "Rose Court Flat 2 12 Broadway" has the street Rose Court.

### States and counties
A state's name and short forms may have several words, and are compared as towns are. A state is never filled in from a town or a postcode. It has to be next to its reading's town or postcode, or else be all that stands between two commas or after the last one. So "Austin leave in porch" has no Indiana.

A name that could be a town or a state, such as New York, is the state if the reading has another town, and otherwise the town. Neither is cut out of a longer listed name of the other kind, so "Greater Manchester" never gives the town Manchester, nor "Kansas City" the state Kansas.

If the best reading would have a house number with a street beside it, were there no states, it still has both. The street may give up words to the town and the state, so "12 Madison New York" has the street Madison and the town New York. A unit such as "2nd Fl" keeps its word. With no house number, "Hartford CT" is a town and a state, but "Smallville CT" is a street.

A state such as CT or NE is also a street word or a direction. Where it would end the house number's street, it stays there. The one exception is where that state's own postcode comes next, and the words before it hold a street with its own street word, or a street and a town. So "12 Broadway Hartford CT" is all one street, but "12 Broadway Hartford CT 06101" is in Hartford, Connecticut.

### The postcode check
A reading's `postcode_check` says whether its postcode `:agrees` or `:disagrees` with its state's `postcode_beginnings`. If it disagrees, ask the customer to check them. It's `:unchecked` if the state or the postcode is missing, or if the state lists no beginnings. Beginnings are written as shapes are, so "M#" fits M33 2AB and not MK9 2AB. Apart from the exception above, they change no reading's fields, score or rank.

### Writing out abbreviations
In the name of a street or a town, `in_full` changes only the abbreviations, which it spells as the region does. So "St-Denis" becomes "Saint-Denis", and "La Rochelle" stays as it is even if the region's prefix is "la". A direction of one letter is written out only before the name, so the W stays in "George W Bush Ave" and in "Old W Main St".

States, street words, unit words and a direction after the street word are spelled as the region does. A joined ending is in capitals if its whole word was, so "HAUPTSTR." becomes "HAUPTSTRASSE". A word keeps the brackets and double quotes around it, so "(Mill Rd)" becomes "(Mill Road)".

## Speed and size
An ordinary address takes about 20 µs with 50,000 known towns. Rival streets on either side of a comma add about half to that, a unit that may be on either side adds about a third, and a state doubles or triples it.

Time and memory grow linearly with the text, and there's no limit on its size. A hostile megabyte took up to 10 s and 1.6 GB, so a server should limit the size of its input box. Keep `max_readings` small too, since the search keeps that many readings at every word. With no practical limit on them, 400 bytes took about 0.3 s.

## What's proved
The compiler proves these for every region, text and options, with no check at run time. "Best" means the highest score. parsing/evidence.stet has the exact terms for the fields, and parsing/spelling.stet has those for `in_full`.

- **`parse` always returns,** and neither it nor `Region(…)` panics, unless memory runs out.
- **Nothing that was typed is lost.** Every character is in exactly one word, unless it's white space, a comma, or a slash before a digit. Every word is in exactly one field or is one leftover.
- **A field is whole words,** is exactly what was typed at its span, and never crosses a comma.
- **The fields are in the region's order,** and none comes twice. With `unit_on_either_side`, a unit with a unit word may instead be on the other side of both the number and the street.
- **No field is offered without its evidence.** A house number starts with a digit. A unit has a unit word, or is slashed to a number. A town, a state or a postcode matches one of yours. A street has a street word, or is beside its reading's house number.
- **A street doesn't cut or swallow a house number.** None begins with the 12 of "4/12" or with a number's half, or holds the 5 of "Berliner Straße 5". One like "Calle Mayor 5" is only offered with another house number after it, and no comma between.
- **A street's last word isn't offered as the town,** unless a unit, a postcode or a street with its own street word could come just before it. That covers streets of several words with no number in them.
- **A state is only offered where it counts,** and one that's also a town only with another town, if the order has towns. It disagrees with the postcode exactly when it lists beginnings and the postcode has none of them.
- **Plain cases are always candidates,** such as "12", "Flat 2", "High Street", a postcode, and a listed town or state. There are exceptions for words that may belong to a neighbor, as in "Mount Vernon", "2nd Fl" and "Flat 2/1".
- **A score is the sum of its reading's points.** The plain cases just named earn exactly what the table says, and no other street or unit earns more. But an overruled field earns -30, and a flat like "Flat 2/1" may earn 2 less if the address has another possible house number.
- **Fields are overruled in only two kinds of address,** though both are common. One has a possible house number, and possible streets on both sides of a comma. The other names a state, and has a possible number beside a possible street, or a state that shares a word with a possible unit.
- **Readings come best first, and none comes twice.** One that the candidates allow is left out only if it's beyond the margin, or the list is full of readings that are at least as good. The outcome is ambiguous exactly when the best readings tie.
- **Writing out a name changes only its abbreviations.** The only other words that change are unit words, street words, a direction after a street word, and a state.

The proofs about states, writing out and ranking assume that the helpers which they call return an answer, as those do when `parse` calls them.

## What's only tested
**That the best reading is the address that was meant is only tested.** So are the following, with examples in several countries' styles, and most with generated addresses too.

- The small judgments that the proofs take from the code are only tested, so a slip in one would change the claim too. They include how words are compared, which roles a word has, what counts as a number, whether a number follows a whole street, how a town, a state or a postcode is matched, and whether one name is part of a longer one.
- In the two kinds of address above, the proofs allow any field to be overruled. So it's only tested that a street keeps its house number, that a note costs no field, that a street's name makes no town, and that listing states costs no street or unit.
- It's only tested where the label of "Flat 2/1" stays whole, and that the address is then read as it is with "Flat 2".
- It's only tested that `unit_on_either_side` gives just the readings of the two orders, with the same scores but for a whole label's 2 points.
- The tests alone show that rarer forms such as "12 bis", "Apt4" and "W 42 St" are found, what those earn, and where a full stop, a slash or a # ends a word.
- They alone show that abbreviations do get written out, which meaning St is given, and that a word keeps its brackets.
- They alone show which definitions are refused, and that the time is linear. test/long_text.stet reads a megabyte of each of several hostile texts.

## Where the code is
`parse` and its claims are in addressreader.stet, and the rest is in parsing/. An address goes through these steps:
1. words.stet splits the text into words, and address.stet looks them up in the region.
2. candidates.stet finds and scores the candidates, with a file for each of units, numbers, streets, towns and states.
3. rules.stet applies the rules that points can't express, which are in labels.stet, rival_streets.stet and state_streets.stet.
4. search.stet finds the best readings, and sides.stet has it try the unit's other place.
5. readings.stet and spelling.stet turn those into what the caller gets.
