# addressreader
A Stet package that labels the words of a typed postal address as unit, number, street, town, state and postcode, with or without commas. You supply each region's vocabularies. It returns ranked readings, with the span of every field and the words that it couldn't place, and says so when the best readings tie.

Add it to your program with `stet add PATH/TO/THIS/FOLDER local/addressreader`.

```stet
import local/addressreader { Definition, Region, Term }

fn main() {
  britain = Region(Definition {
    order: [:unit, :number, :street, :town, :postcode],
    postcode_shapes: ["@@# #@@", "@## #@@"],
    towns: ["St Albans", "Ham", "West Ham"],
    street_words_after: [Term { full: "Street", short: ["St"] }],
    unit_words: [Term { full: "Flat" }],
    name_prefixes: [Term { full: "Saint", short: ["St"] }],
    directions: [Term { full: "West", short: ["W"] }],
  })

  for typed in ["Flat 2 14 St Johns St St Albans AL1 3XY thanks", "10 High St West Ham"] {
    match addressreader.parse(britain, typed) {
      :clear(best, _rivals) => {
        for part in best.parts { Console.print("{part.field}: {part.in_full}") }
        for word in best.leftovers { Console.print("left over: {word.text}") }
      }
      :ambiguous(readings) => Console.print("ambiguous, with {readings.size} readings to offer")
      :unreadable(_words) => Console.print("no address found")
    }
  }
}
```
```text
unit: Flat 2
number: 14
street: Saint Johns Street
town: Saint Albans
postcode: AL1 3XY
left over: thanks
ambiguous, with 3 readings to offer
```
demo/main.stet is a longer example: `stet run demo/main.stet -- "12 High St Albans"`.

## Defining a region
Build a `Region` once, and use it for every address. Only `order` is required. Case, accents, full stops and hyphens are ignored when words are compared.

| In a `Definition` | What it holds |
|-|-|
| `order` | The fields, as the region writes them. One that's left out is never labeled. |
| `postcode_shapes` | `#` is a digit, `@` is a letter, and a space or hyphen is optional. Anything else stands for itself. |
| `towns` | Only these are labeled as towns. There's no field for a country, so that's left over. |
| `states` | States or counties, each a `State` with a `name`, any `short` forms and any `postcode_beginnings`. They're used if the order has `:state`. |
| `street_words_after` | High **Street** |
| `street_words_before` | **rue** Victor Hugo |
| `street_endings` | Haupt**straße**, or Berliner **Straße** |
| `unit_words` | **Flat** 2, **#**4, 2nd **Floor**, or 2nd **Floor** **Flat** 3 as one unit. A # needs no space on either side, as in "Apt#4" and "#B", but "#blessed" is no unit. |
| `name_prefixes` | **Saint** Johns, rue **de** Paris |
| `directions` | **North** Main St, Main St **NW** |
| `number_suffixes` | 12 **bis** |
| `ordinal_endings` | 3**e** étage, 2**.** OG. Such a number may label the unit word after it, as 2nd does, and can still be a house number. |
| `max_street_words` | The most words in a street, 12 by default. |
| `unit_on_either_side` | Whether the unit may also be on the other side of the number and the street, as shown below. It's off by default. |

`Region(…)` fails with a `DefinitionError` if the order is empty or repeats a field, a shape, a town, a state's spelling or a beginning is blank, a term or an ordinal ending isn't one word, or a spelling stands for two states or two words of the same kind. With `unit_on_either_side`, it also fails unless the order has the number and the street together, with the unit just before or after them.

## Readings
A `Reading` has a `score`, its `parts`, its `leftovers` and a `postcode_check`, and `reading.get(:town)` finds a part. A `Part` has its `field`, its `text` as typed, its `span` in UTF-8 bytes, and `in_full`, which shows what each abbreviation was taken to mean. `outcome.readings()` lists the readings of any outcome.

In the name of a street or a town, `in_full` changes only the abbreviations, which it spells as the region does. So "St-Denis" becomes "Saint-Denis", and "La Rochelle" stays as it is even if the region's prefix is "la". A direction of one letter is written out only before the name, so the W of "George W Bush Ave" stays, and so does that of "Old W Main St". States, street words, unit words and a direction after the street word are spelled as the region does, except that a joined ending is in capitals if its whole word was, so "HAUPTSTR." becomes "HAUPTSTRASSE". Every word that's written out keeps the brackets and double quotes around it, so "(Mill Rd)" becomes "(Mill Road)".

`parse` takes `Options { max_readings: 5, margin: 10 }` as a third argument. A rival is offered if it's within `margin` points of the best reading.

`:clear` means that one reading scored highest, and not that the address is complete or real. Check for the fields that you need, and look at the leftovers. Without a comma or another field between them, unknown words beside a street can be taken into its name, as in "12 Broadway Smallville".

Where a house number and a name stand together, in the region's order and with no comma between, that name is the street. It beats words beyond a comma that have no house number of their own, so "12 Kingsway, Hyde Park, Leeds" is 12 Kingsway. The text can't always settle this: "3 Rose Cottages, Mill Lane" has the street Rose Cottages. The rule never costs a reading its unit, town or postcode, so "Mill Lane, York, ring 2 times" keeps Mill Lane. Nor do words that end up left over, so "12 Broadway, Apt 4, please leave it on the drive, Austin" keeps its unit. It works by overruling the streets that have no number, and whatever else would cost the best reading one of its other fields.

A town that's only part of the name of a street, which has a street word and its house number, is no reason for words beyond a comma to displace that street. So "Rose Court, 12 St Albans Road" is 12 St Albans Road, with no town. A town that's typed elsewhere still is one.

The label of "Flat 2/1" stays whole where another house number, not a postcode, stands with its street, and either a comma follows the flat or the flat comes next after that street. The address is then read as it is with "Flat 2", so "Flat 2/1, Rose Court, 12 Broadway" is Flat 2/1 at 12 Broadway. To that end, the label's second half earns its 2 points only if every best reading has the flat without them. Elsewhere the slash may divide the flat from the house number, so "Flat 4/12, Mill Lane" is Flat 4 at number 12.

A street that's named by a number needs a direction, or else its house number with no comma between. So "Block 3, 12 Hill Street" has the number 12, and "350, 42 St" isn't read as 42 Street. A street's name never begins with the end of a slashed number, or with a house number's half, so "4/12 Park View" and "12 ½ Park View" are both in Park View.

Where the region writes the number after the street, one that comes straight after a name and the street word that ends it is the house number, unless it could begin a postcode or a unit. So "Berliner Straße 5 Haus 2" is number 5. Any other street ends in a possible house number only if its own follows with no comma between, or if it's like "Straße 70": a street word and a number, with no word just before them short of a comma. So "Calle Mayor 5, 3º" and "Gran Via 5" are number 5 too. The text can't tell "Straße der Jugend 5 Haus 2" from "Straße des 17 Juni 135", so that's read as number 2. Nor can it settle "Calle Mayor 5 3º, 28013 Madrid", which is read as number 3º.

A town whose whole name is a street word, such as Street or Rue, gives way to the street. Where the word could be the last word of a street, no reading labels it as the town, unless the words just before it could be a unit, a postcode, or a street that already has its own street word. A lone dash between them doesn't matter. So "12 Broadway Street" is read as one street even if Broadway in Street was meant, and "12 Church Hill Street" as Church Hill in Street, if Hill is a street word. Such a town is still found after a comma, a semicolon or a line break.

| Evidence | Points |
|-|-|
| A known town, a postcode, or a street with a street word | 30 |
| A state, a unit with a unit word, or a town that's followed by a street word that couldn't be its state | 20 |
| A house number, or a street with no street word | 10 |
| A unit that only a slash marks, as in 4/12 | 6 |
| A street word's street is beside the reading's house number | 6 more |
| Two fields have no leftovers between them | 3 more |
| Each word in a field | 2 more |
| A field that's overruled to keep a street with its house number, or by the rules below for streets and states | -30, in place of its own points and its words' |

parsing/candidates.stet and parsing/streets.stet have the finer adjustments.

An ordinary address takes about 20 µs with 50,000 known towns. One with rival streets on either side of a comma takes about half as long again. Time and memory grow linearly with the text, and there's no limit on it. One that names a state takes two or three times as long. A hostile megabyte took up to 8 s and about 600 MB, or 1.6 GB with states, so a server should limit the size of its input box. Keep `max_readings` small too, since the search keeps that many at every word whatever the `margin` is: with no practical limit, 400 bytes took about 0.3 s.

## A unit on either side
```stet
import local/addressreader { Definition, Region, Term }

fn main() {
  britain = Region(Definition {
    order: [:unit, :number, :street, :town],
    unit_on_either_side: true,
    towns: ["York"],
    street_words_after: [Term { full: "Street", short: ["St"] }],
    unit_words: [Term { full: "Flat" }],
  })

  for typed in ["Flat 2, 14 High St, York", "14 High St, Flat 2, York"] {
    if addressreader.parse(britain, typed) is :clear(best, _) and best.get(:unit) is some(unit) {
      Console.print("{unit.in_full}, scoring {best.score}")
    }
  }
}
```
```text
Flat 2, scoring 117
Flat 2, scoring 117
```
The unit keeps the place that the order gives it, and gains one on the other side of the number and the street. It gains no other, so "14 High St, York, Flat 2" has no unit. The second place is only for a unit with a unit word, and not for one that only a slash marks, as in "4/12". A reading's `parts` are still in the order that they were typed.

A reading has one unit at most, so if there's one on each side the points decide, and the other is left over. A unit that only changes sides isn't lost, so "Rose Court, Flat 2, 12 Broadway" is still 12 Broadway. That takes a comma: "Rose Court Flat 2 12 Broadway" has the street Rose Court, though it wouldn't without the setting.

An address that has a unit takes about a third as long again with the setting.

## States and counties
```stet
import local/addressreader { Definition, Region, State, Term }

fn main() {
  america = Region(Definition {
    order: [:number, :street, :town, :state, :postcode],
    postcode_shapes: ["#####"],
    towns: ["Austin"],
    states: [State { name: "Texas", short: ["TX"], postcode_beginnings: ["75", "76", "77", "78", "79"] }],
    street_words_after: [Term { full: "Street", short: ["St"] }],
  })

  if addressreader.parse(america, "12 Main St Austin TX 10118") is :clear(best, _)
      and best.postcode_check == :disagrees
      and best.get(:state) is some(state) {
    Console.print("Is that postcode really in {state.in_full}?")
  }
}
```
A state's name and short forms may have several words, and are compared as towns are. It's never filled in from a town or a postcode.

**Where it counts.** A state has to be next to its reading's town or postcode, with no word between, or else be all that stands between two commas or after the last one. So "Austin leave in porch" has no Indiana, and "12 Main St Smallville TX" has no state either if Smallville isn't listed.

**Towns.** A name that could be either, such as New York, is the state if the reading has another town, and otherwise the town. So "Smallville, New York" has the town New York if Smallville isn't listed, and "12 Main St, Madison Park, New York" has the town Madison if that's listed. Neither is cut out of a longer listed name of the other kind, so "Greater Manchester" never gives the town Manchester, nor "Kansas City" the state Kansas.

**Streets and units.** If the best reading would have a house number with a street beside it, were there no states, it still has both, though the street may give up words to the town and the state. So "12 Madison New York" has the street Madison and the town New York. That comes before finding a state, so "PO Box 12, Hartford CT 06101" has the street Hartford Court. A unit such as "2nd Fl" keeps its word. With no house number, "Hartford CT" is a town and a state, but "Smallville CT" is a street.

A state such as CT or NE is also a street word or a direction. Where it would end the house number's street, were there no states, it stays there. The one exception is where that state's own postcode comes next, and the words before it hold a street with its own street word, or a street and a town. The text can't always settle this, so the rule can be wrong either way:
- "12 Broadway Hartford CT" has the street Broadway Hartford Court, unless a postcode of Connecticut's follows. With a mistyped one there's no state, and so nothing is said to disagree.
- "12 Main St NE 68102" is in Nebraska, even if Main Street Northeast was meant, and "12 N Madison Ct 06101" has the street N, in Madison.

These rules are about the best reading. They work by overruling the fields that would break them, so a wide `margin` can still show those as distant rivals.

**The postcode check.** Beginnings are written as shapes are, so "M#" fits M33 2AB and not MK9 2AB. A reading's `postcode_check` is `:agrees` or `:disagrees`, or else `:unchecked` if its state or postcode is missing or the state lists no beginnings. Apart from the exception above, the beginnings change no reading's fields, score or rank.

## What's proved
These hold for every region, text and options. None of them relies on a check at run time.

The parser finds *candidates*, which are runs of words that could be a field, gives each its points, and builds its readings from them. So "best" below means the highest score. **That the best reading is the address that was meant is only tested,** and REVIEWS.md has addresses where it isn't.
- **`parse` always returns,** and neither it nor `Region(…)` panics, unless memory runs out.
- **Nothing that was typed is lost.** Every character, in any script, is in exactly one word, unless it's white space, a comma, a semicolon, or a slash before a digit. Every word is in exactly one field or is one leftover.
- **A field is whole words,** its text is exactly what was typed at its span, and it never crosses a comma, a semicolon or a line break.
- **A reading's fields are in the region's order,** and none comes twice. With `unit_on_either_side`, a unit with a unit word may instead be on the other side of both the number and the street. It earns the same points there, and the rules below cover both places.
- **No field is offered without its evidence.** A house number starts with a digit. A unit has a unit word, or is slashed to a number. A town, a state or a postcode matches one of the caller's towns, states or shapes. A street with no street word has no digits or unit words, and is beside its reading's house number, though a comma may be between them. The "42 St" of "350 42 St" has to be beside it with no comma. No street begins with the 12 of "4/12", or with a house number's half.
- **A street doesn't swallow the house number that's written after it.** None holds the 5 of "Berliner Straße 5", and a reading with that street has that number, unless it could begin a postcode or a unit. One like "Calle Mayor 5" is only offered with another house number after it, and no comma between.
- **A state is only offered where it counts,** next to its reading's own town or postcode, or alone after a comma. One that's also a listed town is only offered with another town, if the order has towns.
- **A state disagrees with the postcode exactly when it lists beginnings and the postcode has none of them.** It agrees exactly when the postcode has one, and anything else is unchecked. The region holds the caller's states and no others, each with its own beginnings. Turning a beginning or a postcode into the form that's compared is only tested.
- **Plain cases are always candidates,** though the best reading may not use them. They are:
  - a house number of one word that doesn't follow a unit word
  - a unit like "Flat 2" or "2nd Floor"
  - a street of up to `max_street_words` with no number in it, like "High Street", "rue Hugo", "Postweg" or the Broadway of "12 Broadway"
  - a postcode
  - a town, unless it follows a prefix, is named like a street word or is part of a longer state
  - a state, unless it's the Fl of "2nd Fl" or is part of a longer town.

  The one exception is a unit, a number or a street that would cut a label such as "Flat 2/1", in an address with another possible house number.
- **A reading's score is what its fields earn,** plus 3 for each two that touch, and 6 where a street word's street touches the house number. Towns, states, postcodes, one-word numbers, units like "Flat 2" and streets like "High Street" earn exactly what the table says. No other street or unit earns more than the table allows. An overruled field earns -30 instead, and a flat like "Flat 2/1" may earn 2 less in an address with another possible house number.
- **Fields are overruled in only two kinds of address.** Both are common, and in them the proofs allow any field to be overruled. Which ones are is only tested.
  - It has a possible house number, and possible streets on both sides of a comma, a semicolon or a line break.
  - It names a state, and has a possible house number beside a possible street, as nearly every American address does. A state that shares a word with a possible unit counts too.
- **Readings come best first, and none comes twice.** There are at most `max_readings`, all within `margin` of the first. A choice among the candidates is left out only if it's beyond the margin, or the list is full of readings that are at least as good.
- **The outcome is ambiguous exactly when its first two readings tie.** If it's clear, no other choice among the candidates ties with it.
- **A street word that ends a street of several words isn't offered as the town,** unless the words before it look like a unit, a postcode or a street with its own street word. That covers streets with no number in them.
- **Writing out a name changes only its abbreviations.** Each piece of a name, between spaces or hyphens, is exactly as it was typed, unless it's short for a prefix or a direction, when it may have that word in full instead. The only other words that change are unit words, street words, a direction after a street word, and a state, which becomes its listed name. A word that's written out has nothing around it but brackets, double quotes and full stops.

The proofs about states and writing out assume that their helpers for comparing words, looking them up, finding brackets and changing case return an answer, as they do when `parse` calls them.

parsing/evidence.stet has the exact terms for the fields, and the end of parsing/spelling.stet has those for `in_full`.

## What's only tested
The proofs take some small judgments from the code, so a slip in one would change the claim too. These have examples in British, American, French and German styles, and most have generated inputs:
- What's ignored when words are compared, what counts as a dash, and how a town's or a state's name is matched.
- Where an address names a state, whether it opens with a comma, and whether a town or a state is part of a longer name.
- Which roles a region gives a word, and whether a word has digits, is a number, has an ordinal ending, is beside a number, follows a name and its street word, could begin a postcode or a unit there, is inside a known town, has a street ending or is in capitals.
- That a region's limits on the words in a town, a state or a postcode hide none, and that everything of a postcode's shape fits it.

So are these:
- Which fields are overruled, and so that words beyond a comma don't displace a street from its house number or cost a reading another field. tests/notes.tests tries notes of many lengths in every place, and tests/named_streets.tests tries buildings before streets that are named for towns.
- That listing states never costs a house number its street or a unit its word, when CT or NE stays in a street, that the beginnings change nothing else, and that a region with no state in its order ignores its states. tests/state_rules.tests tries these on generated addresses.
- That a unit is written out the same in either place, and that a region with `unit_on_either_side` has just the readings of its two orders. tests/side_rules.tests tries these.
- Where the label of "Flat 2/1" stays whole, and that the address is then read as it is with "Flat 2". tests/whole_labels.tests tries that on generated addresses.
- Where a full stop, a slash or a # ends a word.
- That the rarer forms are found, such as "12 bis", "12 ½", "Apt4", "Apt#B", "2nd Floor Flat 3", "4/12", "Main St NW" and "W 42 St", and their exact points. The same goes for the points that a doubtful word costs a street.
- Where a town that's named like a street word is still found, other than after a comma, and that "12 Street" or "350 42 Street" doesn't get one.
- That abbreviations do get written out and initials don't, which meaning St is given, and that a word keeps just the brackets that were typed around it.
- Which definitions are refused.
- That the time is linear. test/long_text.stet reads a megabyte of several hostile texts.
