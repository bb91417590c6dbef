import unicode

fn typed_words(text: Str) -> List<Text> {
  split(text).map(word => copy text[word.span.start..word.span.end])
}

test typed_words {
  ""                       => []
  " ,; \n"                 => []
  "12 High St"             => ["12", "High", "St"]
  " 12,High\u{a0}St ,Köln" => ["12", "High", "St", "Köln"]
  "c/o 4/12 Mill Rd."      => ["c/o", "4", "12", "Mill", "Rd."]
  "St.Albans Hauptstr.5"   => ["St.", "Albans", "Hauptstr.", "5"]
  "Ж.Д."                   => ["Ж.Д."]
  "N.W. 1.5 (Rd.)"         => ["N.W.", "1.5", "(Rd.)"]
}

test "a comma outranks the spaces and slashes beside it" {
  gaps = split("a b , c/1\r\nd,/2").map(word => word.gap_before)
  expect gaps == [:comma, :space, :comma, :slash, :comma, :comma]
}

fn is_comma_form(char: Char) -> Bool { [",", ";", "、", "،", "؛"].has(unicode.nfkd("{char}")) }

test "every form of a comma, a semicolon or a line break counts as a comma, and nothing else does" {
  line_breaks = "\n\u{b}\u{c}\r\u{85}\u{2028}\u{2029}"
  for code in 0..0x1_0000 {
    char = Char.of(u32(code)) else continue
    expect (separator_of(char, "") == :comma)
      == (is_comma_form(char) or line_breaks.contains("{char}"))
  }
}

test key_of {
  "St."            => "st"
  "John’s"         => "johns"
  "STRAßE"         => "strasse"
  "Ko\u{308}ln"    => "koln"
  "Köln"           => "koln"
  "Stoke-on-Trent" => "stoke on trent"
  "\u{feff}１٢"    => "12"
  "-"              => ""
  "#4"             => "#4"
  "[“(a)”]"        => "a"
  "पुणे"             => "पुणे"
}

test "every letter has the same key in either case" {
  for code in 0..0x2_0000 {
    char = Char.of(u32(code)) else continue
    if not unicode.is_letter(char) { continue }
    typed = "{char}"
    for other in [unicode.upper(typed), unicode.lower(typed)] {
      if other != typed { expect key_of(other) == key_of(typed) }
    }
  }
}

test "every form of an apostrophe is ignored, wherever it is in a word" {
  forms = ["'", "‘", "’", "´", "`"].map(mark => unicode.nfkd(mark))
  for code in 0..0x1_0000 {
    mark = Char.of(u32(code)) else continue
    if not forms.has(unicode.nfkd("{mark}")) { continue }
    for word in ["King's", "'s-Hertogenbosch", "James'", "l'Église-d'en-Haut"] {
      expect key_of(word.replace("'", "{mark}")) == key_of(word.replace("'", ""))
    }
  }
}

const samples = ["a", "St", "é", "7", ".", "/", "-", " ", "\u{3000}", ",", "\n", "🏠"]

test "words are in order, and only separators are outside them" (picks: List<u8>, noise: Text) {
  text = picks.map(pick => samples[Int(pick) % samples.size]).join("") + noise
  var outside = "", done = 0
  for word in split(text) {
    expect done <= word.span.start < word.span.end
    expect not text[word.span.start..word.span.end].chars.any(
      char => char.is_space() or char == ','
    )
    outside.add(text[done..word.span.start])
    done = word.span.end
  }

  outside.add(text[done..])
  expect outside.chars.all(char => char.is_space() or is_comma_form(char) or char == '/')
}
