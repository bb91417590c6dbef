// Postcode shapes. In a shape, # is a digit, @ is a letter from A to Z, a space or a hyphen is a
// break that may be left out, and any other character stands for itself.
//
// Shapes and typed postcodes are both compared as keys, so every break is one space by then.

pub fn fits(shape: Str, typed: Str) -> Bool {
  var at = 0
  for wanted in shape.bytes {
    if typed.get(at) is some(found) and accepts(wanted, found) {
      at += 1
    } else if wanted != ' ' {
      return false
    }
  }

  at == typed.size
}

fn accepts(wanted: u8, found: u8) -> Bool {
  match wanted {
    '#' => found.is_digit()
    '@' => found.is_letter()
    else => found == wanted
  }
}
