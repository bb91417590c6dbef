test fits {
  "@@# #@@", "al1 3xy"  => true
  "@@# #@@", "al13xy"   => true
  "@@# #@@", "al 13xy"  => false
  "@@# #@@", "al1 3x"   => false
  "@@# #@@", "al1 3xyz" => false
  "@@# #@@", "a11 3xy"  => false
  "#####", "12 345"     => false
  "#####", ""           => false
  "lv ####", "lv1010"   => true
  "lv ####", "lt1010"   => false
  "@@", "ж"             => false
}

// Returns every text of up to `size` of these characters.
fn all_texts(alphabet: Str, size: Size) -> List<Text> {
  var texts: List<Text> = [""]
  for _ in 0..size {
    texts = [""] + texts.flat_map(text => alphabet.chars.map(char => "{text}{char}"))
  }

  texts
}

// Returns every way to type a shape, if the only digit is 7 and the only letters are k and z.
fn ways_to_type(shape: Str) -> List<Text> {
  var ways: List<Text> = [""]
  for wanted in shape.chars {
    options: List<Text> = match wanted {
      '#' => ["7"]
      '@' => ["k", "z"]
      ' ' => [" ", ""]
      else => ["{wanted}"]
    }

    ways = ways.flat_map(way => options.map(option => way + option))
  }

  ways
}

test "a short shape fits every way of typing it, and nothing else" {
  texts = all_texts("7kz ", 4)
  for shape in all_texts("#@k ", 4) {
    ways = ways_to_type(shape)
    expect texts.all(typed => fits(shape, typed) == ways.has(typed))
  }
}

test "a short shape begins every text that starts with a way of typing it, and nothing else" {
  texts = all_texts("7kz ", 4)
  for shape in all_texts("#@k ", 3) {
    ways = ways_to_type(shape)
    expect texts.all(typed => begins(shape, typed) == ways.any(way => typed.starts_with(way)))
  }
}
