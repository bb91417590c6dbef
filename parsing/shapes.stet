// Postcode shapes. In a shape, # is a digit, @ is a letter from A to Z, a space or a hyphen is a
// break that may be left out, and any other character stands for itself.
//
// Shapes and typed postcodes are both compared as keys, so every break is one space by then.

pub fn fits(shape: Str, typed: Str) -> Bool {
  claim if result { has_shape(typed.bytes, shape.bytes) }

  fitting_size(shape, typed) == typed.size
}

// Whether a postcode begins with something of this shape.
pub fn begins(shape: Str, typed: Str) -> Bool {
  claim result == has_beginning(typed.bytes, shape.bytes)

  fitting_size(shape, typed) is not none
}

// Returns how much of the start of `typed` the shape takes up, or none if it doesn't fit there.
fn fitting_size(shape: Str, typed: Str) -> Size? {
  claim if result is some(size) {
    size <= typed.size and has_shape(typed.bytes[..size], shape.bytes)
  }

  claim if result is none { not has_beginning(typed.bytes, shape.bytes) }

  var at = 0
  for done, wanted in shape.bytes {
    // What's been passed has the shape so far.
    invariant at <= typed.size and has_shape(typed.bytes[..at], shape.bytes[..done])

    // Taking a break wherever one was typed loses no way of fitting.
    invariant every size in 0..typed.size + 1 {
      if has_shape(typed.bytes[..size], shape.bytes[..done]) {
        size <= at and every passed in size..at { typed.bytes[passed] == ' ' }
      }
    }

    if typed.get(at) is some(found) and accepts(wanted, found) {
      at += 1
    } else if wanted != ' ' {
      proof never_fits_again(typed.bytes, shape.bytes, done + 1)
      return none
    }
  }

  at
}

fn accepts(wanted: u8, found: u8) -> Bool {
  match wanted {
    '#' => found.is_digit()
    '@' => found.is_letter()
    else => found == wanted
  }
}

pub spec fn has_beginning(typed: [u8], shape: [u8]) -> Bool {
  any size in 0..typed.size + 1 { has_shape(typed[..size], shape) }
}

// Each byte that was typed stands for one of the shape's, in order, and only breaks are left out.
pub spec fn has_shape(typed: [u8], shape: [u8]) -> Bool {
  wanted = shape.last() else return typed.size == 0
  rest = shape[..shape.size - 1]
  if wanted == ' ' and has_shape(typed, rest) { return true }
  found = typed.last() else return false
  is_right = if wanted == '#' {
    found is '0'..='9'
  } else if wanted == '@' {
    found is 'a'..='z' | 'A'..='Z'
  } else {
    found == wanted
  }

  is_right and has_shape(typed[..typed.size - 1], rest)
}

proof fn never_fits_again(typed: [u8], shape: [u8], done: Int) {
  require 0 <= done <= shape.size
  require every size in 0..typed.size + 1 { not has_shape(typed[..size], shape[..done]) }
  claim not has_beginning(typed, shape)
  decreases shape.size - done

  if done < shape.size { never_fits_again(typed, shape, done + 1) }
}
