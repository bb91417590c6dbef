# addressreader
A Stet package that labels the words of a typed postal address as unit, number, street, town and postcode, with or without commas. You supply each region's vocabularies. It returns ranked readings, with the span of every field and the words that it couldn't place, and says so when the best readings tie.

Add it to your program with `stet add PATH/TO/THIS/FOLDER local/addressreader`.

```stet
import local/addressreader { Definition, Region, Term }

fn main() {
  britain = Region(Definition {
    order: [:unit, :number, :street, :town, :postcode],
    postcode_shapes: ["@@# #@@", "@## #@@"],
    towns: ["St Albans", "Ham", "West Ham"],
    street_words_after: [Term { full: "Street", short: ["St"] }],
    unit_words: [Term { full: "Flat" }],
    name_prefixes: [Term { full: "Saint", short: ["St"] }],
    directions: [Term { full: "West", short: ["W"] }],
  })

  for typed in ["Flat 2 14 St Johns St St Albans AL1 3XY thanks", "10 High St West Ham"] {
    match addressreader.parse(britain, typed) {
      :clear(best, _rivals) => {
        for part in best.parts { Console.print("{part.field}: {part.in_full}") }
        for word in best.leftovers { Console.print("left over: {word.text}") }
      }
      :ambiguous(readings) => Console.print("ambiguous, with {readings.size} readings to offer")
      :unreadable(_words) => Console.print("no address found")
    }
  }
}
```
```text
unit: Flat 2
number: 14
street: Saint Johns Street
town: Saint Albans
postcode: AL1 3XY
left over: thanks
ambiguous, with 3 readings to offer
```
demo/main.stet is a longer example: `stet run demo/main.stet -- "12 High St Albans"`.

## Defining a region
Build a `Region` once, and use it for every address. Only `order` is required. Case, accents, full stops and hyphens are ignored when words are compared.

| In a `Definition` | What it holds |
|-|-|
| `order` | The fields, as the region writes them. One that's left out is never labeled. |
| `postcode_shapes` | `#` is a digit, `@` is a letter, and a space or hyphen is optional. Anything else stands for itself. |
| `towns` | Only these are labeled as towns. There's no field for a state or a country, so those are left over. |
| `street_words_after` | High **Street** |
| `street_words_before` | **rue** Victor Hugo |
| `street_endings` | Haupt**straße**, or Berliner **Straße** |
| `unit_words` | **Flat** 2, **#**4, 2nd **Floor** |
| `name_prefixes` | **Saint** Johns, rue **de** Paris |
| `directions` | **North** Main St, Main St **NW** |
| `number_suffixes` | 12 **bis** |
| `max_street_words` | The most words in a street, 12 by default. |

`Region(…)` fails with a `DefinitionError` if the order is empty or repeats a field, a shape or a town is blank, a term isn't one word, or a spelling stands for two words of the same kind.

## Readings
A `Reading` has a `score`, its `parts` and its `leftovers`, and `reading.get(:town)` finds a part. A `Part` has its `field`, its `text` as typed, its `span` in UTF-8 bytes, and `in_full`, which shows what each abbreviation was taken to mean. `outcome.readings()` lists the readings of any outcome.

In the name of a street or a town, `in_full` changes only the abbreviations, which it spells as the region does. So "St-Denis" becomes "Saint-Denis", and "La Rochelle" stays as it is even if the region's prefix is "la". Street words, unit words and a direction after the street word are always spelled as the region does.

`parse` takes `Options { max_readings: 5, margin: 10 }` as a third argument. A rival is offered if it's within `margin` points of the best reading.

`:clear` means that one reading scored highest, and not that the address is complete or real. Check for the fields that you need, and look at the leftovers. Without a comma or another field between them, unknown words beside a street can be taken into its name, as in "12 Broadway Smallville".

A town whose whole name is a street word, such as Street or Rue, gives way to the street. Where the word could be the last word of a street, no reading labels it as the town, unless the words just before it could be a unit, a postcode, or a street that already has its own street word. A lone dash between them doesn't matter. So "12 Broadway Street" is read as one street even if Broadway in Street was meant, and "12 Church Hill Street" as Church Hill in Street, if Hill is a street word. Such a town is still found after a comma, a semicolon or a line break.

| Evidence | Points |
|-|-|
| A known town, a postcode, or a street with a street word | 30 |
| A unit with a unit word, or a town that's followed by a street word | 20 |
| A house number, or a street with no street word | 10 |
| A unit that only a slash marks, as in 4/12 | 6 |
| A street word's street is beside a house number | 6 more |
| Two fields have no leftovers between them | 3 more |
| Each word in a field | 2 more |

parsing/candidates.stet and parsing/streets.stet have the finer adjustments.

An ordinary address takes about 20 µs with 50,000 known towns. Time and memory grow linearly with the text, and there's no limit on it. A hostile megabyte took up to 8 s and 600 MB, so a server should limit the size of its input box.

## What's proved
These hold for every region, text and options, whenever `parse` returns:
- Every word is in exactly one field or is one leftover. Words don't overlap, and no ASCII letter or digit is outside them.
- A field is one or more whole words, and its text is exactly what was typed at its span. A town has passed the region's town lookup, and a postcode its shape test.
- A reading's fields are in the region's order, and none comes twice.
- Readings come best first, and no other choice among the candidate fields scores more than the first.
- The outcome is ambiguous exactly when its first two readings tie. If it's clear, no other choice among the candidates ties with it.

## What's only tested
- Where words are split, how towns and shapes are matched, which runs of words are candidates for a field, their points, and `in_full`. These have examples in British, American, French and German styles, and generated addresses.
- That a street's last word isn't given back as the town, and that writing out a name changes only its abbreviations. Both are tried on generated addresses too.
- That no reading is offered twice, and that `max_readings` and `margin` keep the right rivals. The search is also compared with trying every division.
- That `parse` doesn't panic. Some indexes and sums are checked at run time.
