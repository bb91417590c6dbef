import addressreader { Definition, Field, Region, parse }
import unicode
import ./helpers { all_readings, picked }
import ./regions { america, britain, france, germany, picardy, term }

fn in_full(definition: Definition, text: Str) -> Text {
  :clear(reading, _) = parse(Region(definition), text) else panic("not clear")
  reading.parts.map(part => part.in_full).join(" | ")
}

test "an abbreviation is written out by what it means where it stands" {
  expect in_full(britain(), "14 St Johns St. St Albans") == "14 | Saint Johns Street | Saint Albans"
  expect in_full(britain(), "9 Dr King Dr Bury St Edmunds")
    == "9 | Doctor King Drive | Bury Saint Edmunds"
  expect in_full(britain(), "14 Mill St Helens") == "14 | Mill | Saint Helens"
  expect in_full(france(), "3 av. St-Jean 42000 St-Étienne")
    == "3 | avenue Saint-Jean | 42000 | Saint-Étienne"
}

test "a direction is written out unless it's the whole name" {
  expect in_full(america(), "1 N Main St NW") == "1 | North Main Street Northwest"
  expect in_full(america(), "1 N St NW") == "1 | N Street Northwest"
}

test "an initial in a name isn't written out as a direction" {
  expect in_full(america(), "12 George W Bush Ave") == "12 | George W Bush Avenue"
  expect in_full(britain(), "12 Old W Main St") == "12 | Old W Main Street"
  expect in_full(america(), "12 N Dr W. Smith Rd") == "12 | North Doctor W. Smith Road"
  expect in_full(Definition { ..germany(), directions: britain().directions }, "John-W-Mackay-Str.")
    == "John-W-Mackay-Straße"
}

test "a prefix or a direction that's typed in full in a name stays as it was typed" {
  expect in_full(picardy(), "12 rue La Fayette 17000 La Rochelle")
    == "12 | rue La Fayette | 17000 | La Rochelle"
  expect in_full(picardy(), "Le Havre") == "Le Havre"
  expect in_full(picardy(), "3 av de la Gare 93200 St-Denis")
    == "3 | avenue de la Gare | 93200 | Saint-Denis"
  expect in_full(britain(), "1 NORTH Main St, west ham") == "1 | NORTH Main Street | west ham"
}

test "street words, unit words and a direction after the street word are spelled the region's way" {
  expect in_full(britain(), "FLAT 2 14 Mill ROAD north") == "Flat 2 | 14 | Mill Road North"
  expect in_full(picardy(), "3 RUE Hugo") == "3 | rue Hugo"
}

test "units, numbers and postcodes keep their labels" {
  expect in_full(britain(), "apt  2/1 14a Mill Rd al13xy")
    == "Apartment 2/1 | 14a | Mill Road | al13xy"
}

test in_full {
  germany(), "Hauptstr."      => "Hauptstraße"
  germany(), "Hauptstrasse"   => "Hauptstraße"
  germany(), "Karl-Marx-Str." => "Karl-Marx-Straße"
  germany(), "Kölner Str"     => "Kölner Straße"
  germany(), "Karl-Str’."     => "Karl-Straße"
  germany(), "Schloßtr."      => "Schloßtr."
  germany(), "BERGWEG 5"      => "BERGWEG | 5"
  germany(), "HAUPTSTR. 5"    => "HAUPTSTRASSE | 5"
  germany(), "Hauptstr. 5"    => "Hauptstraße | 5"
}

test "a word processor's hyphen divides a name as a plain one does" {
  expect in_full(germany(), "Karl\u{2011}Marx\u{2011}Str.") == "Karl\u{2011}Marx\u{2011}Straße"
  expect in_full(germany(), "Karl–Marx–Straße") == "Karl–Marx–Straße"
  expect in_full(picardy(), "St–Denis") == "Saint–Denis"
}

test "the longest street ending is the one that's written out" {
  endings = [term("Ring"), term("Außenring", ["Aring"])]
  expect in_full(Definition { ..germany(), street_endings: endings }, "Westaring")
    == "Westaußenring"
}

test "the last piece of a name leads into nothing, so it isn't written out" {
  expect in_full(Definition { ..britain(), towns: ["Ham W"] }, "Ham W") == "Ham W"
  expect in_full(Definition { ..germany(), name_prefixes: [term("Sankt", ["St"])] }, "Stweg")
    == "Stweg"
}

test "each rival has its own meaning" {
  readings = parse(Region(britain()), "High St W Ham").readings()
  written =
    readings.first_items(2).map(reading => reading.parts.map(part => part.in_full).join(" | "))
  expect written.sorted() == ["High Street West | Ham", "High Street | West Ham"]
}

test "an abbreviation keeps its brackets, whatever their width and whatever is typed outside them" {
  expect in_full(britain(), "12 （St） Jean Rd") == "12 | （Saint） Jean Road"
  typed = each("\u{feff}(St)", "(St)\u{200b}", "'(St)'", "('St.')")
  expect in_full(britain(), "12 {typed} Jean Rd") == "12 | (Saint) Jean Road"
}

// Each is a word of a name as it's typed, and as it should be written out.
const name_words: List<(Text, Text)> = [
  ("St", "Saint"),
  ("ST.", "Saint"),
  ("n", "North"),
  ("NW", "Northwest"),
  ("(St", "(Saint"),
  ("“N”", "“North”"),
  ("(Mt.)", "(Mount)"),
  ("[St]", "[Saint]"),
  ("(St).", "(Saint)."),
  ("St–", "Saint–"),
  ("'(St)'", "(Saint)"),
  ("（St）", "（Saint）"),
  ("(St)\u{200b}", "(Saint)"),
  ("Saint", "Saint"),
  ("SAINT", "SAINT"),
  ("saint.", "saint."),
  ("(Saint", "(Saint"),
  ("La", "La"),
  ("Là", "Là"),
  ("north", "north"),
  ("McHugh", "McHugh"),
]

const letters: List<Text> = ["n", "“N”"]
const directions: List<Text> = letters + ["NW", "north"]

type NamePicks = List<u8> where 1 <= it.size <= 4

test "writing out a name changes only its abbreviations" (picks: NamePicks) {
  var chosen = picks.map(pick => picked(name_words, pick))

  // Once the name itself has begun, a lone letter is an initial.
  for at in (chosen.find_where(word => not directions.has(word.0)) else chosen.size)..chosen.size {
    if letters.has(chosen[at].0) { chosen[at].1 = chosen[at].0 }
  }

  joint = each(" ", "-")
  typed = chosen.map(word => word.0).join(joint) + joint + "Jean"
  written = chosen.map(word => word.1).join(joint) + joint + "Jean"

  // The name is tried in a town, and in each form of street.
  forms: List<(Field, Str, Str)> = [
    (:town, "", ""),
    (:street, "", ""),
    (:street, "", " Road"),
    (:street, "rue ", ""),
    (:street, "", "-Weg"),
  ]

  for (field, before, after) in forms {
    region = Region(Definition {
      ..britain(),
      order: [:number, field],
      towns: [typed],
      street_words_before: [term("rue")],
      street_endings: [term("Weg")],
      name_prefixes: britain().name_prefixes + [term("la")],
    })

    whole = before + typed + after
    parts = all_readings(region, "12 {whole}").flat_map(reading => reading.parts)
    expect parts.first_where(part => part.text == whole)?.in_full == before + written + after
  }
}

test "every dash that the lookups take for a hyphen is written out like one" {
  definition = Definition {
    ..germany(),
    name_prefixes: picardy().name_prefixes,
    towns: ["St Jean"],
  }

  texts: List<Text> = [
    "St-Jean", "St.-Anna-Str. 5", "Alt-St-Jean-Weg", "Alt-St-Jean Str", "St- Jean",
  ]
  for code in 0..0x2_0000 {
    dash = Char.of(u32(code)) else continue
    if unicode.category(dash) != :dash_punctuation { continue }
    for text in texts {
      expect in_full(definition, text.replace("-", "{dash}"))
        == in_full(definition, text).replace("-", "{dash}")
    }
  }
}

test "a street word and a unit word keep their brackets" {
  expect in_full(britain(), "12 (Mill Rd)") == "12 | (Mill Road)"
  expect in_full(america(), "12 Main St (Apt. 4) Miami")
    == "12 | Main Street | (Apartment 4) | Miami"
}

// Each is the marks before a word, and those after it.
const enclosures: List<(Text, Text)> = [
  ("(", ")"),
  ("[", ""),
  ("", "]"),
  ("\"", "\""),
  ("(“", "”)"),
  ("（", "）"),
  ("(", ")."),
]

test "every word that's written out keeps the brackets and double quotes around it" {
  (region, text) = each(
    (america(), "1 N St Jean Rd. NW Apt. # 4 St Louis"),
    (america(), "1 Mill ROAD Apt# B"),
    (france(), "3 av. St-Jean"),
    (germany(), "Alte Hauptstr. 5 Whg 2"),
    (germany(), "Karl-Marx-Str 5"),
    (germany(), "Kölner Str. 5"),
  )

  var typed = text.words().map(word => copy word)
  var written = in_full(region, text).replace("| ", "").words().map(word => copy word)
  at = each(0..typed.size)
  (opening, closing) = each(enclosures)
  typed[at] = opening + typed[at] + closing
  written[at] = opening + written[at] + closing
  expect in_full(region, typed.join(" ")).replace("| ", "") == written.join(" ")
}

test "a street word's other marks are dropped when it's written out" {
  expect in_full(britain(), "12 Mill {each("Rd.", "Rd...", "Rd-", "'Rd'")}") == "12 | Mill Road"
}

test "a joined ending is written out in capitals just where its whole word was typed in them" {
  name = each("BERG", "KÖLN", "GROßE-", "KARL-MARX-", "(ALT", "B", "ОСТ")
  (ending, full) = each(
    ("WEG", "WEG"),
    ("STR.", "STRASSE"),
    ("STRASSE", "STRASSE"),
    ("STRAßE", "STRASSE"),
    ("STR.)", "STRASSE)"),
  )

  expect in_full(germany(), "Alte {name}{ending}") == "Alte {name}{full}"

  // One small letter is enough to get the region's spelling.
  expect in_full(germany(), "Mc{name}{ending}")
    == in_full(germany(), "Mc{name}{unicode.lower(ending)}")
}
