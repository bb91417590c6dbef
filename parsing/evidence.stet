// Which words may be labeled as a field, which have to be, and what they earn. The claims are
// written in these terms, and none of this is compiled. It's kept apart from the code that finds
// the fields, so that a slip there doesn't change it too.

import ./address { Address }
import ./numbers
import ./region { Field }
import ./search { Backing, Bond, Candidate }
import ./words

// A candidate is words of the address with no comma among them, and they look like its field.
pub spec fn supports(address: Address, field: Field, run: Candidate) -> Bool {
  words.is_unbroken(address.words, run.start, run.end)
    and looks_like(address, field, run.start, run.end)
    and has_bond(address, field, run.start, run.end, run.bond)
    and has_backing(address, field, run.start, run.end, run.backing)
}

// The same, for all of one field's candidates. `slots` is in the region's order.
pub spec fn supports_all(address: Address, field: Field, slots: [List<Candidate>]) -> Bool {
  slots.size == address.region.order.size and every slot in 0..slots.size {
    if address.region.order[slot] == field {
      every run in slots[slot] { supports(address, field, run) }
    }
  }
}

// A street that needs a house number says so, on the side where the region writes it. Any other
// street earns more beside one. A state needs a town or a postcode beside it, unless it stands
// alone.
pub spec fn has_bond(address: Address, field: Field, start: Size, end: Size, bond: Bond) -> Bool {
  match field {
    :number => bond == :anchor
    :street => if not needs_number(address, start, end) {
      bond == :likes_anchor
    } else if address.region.writes_before(:street, :number) {
      bond == :needs_anchor_after
    } else {
      bond == :needs_anchor_before
    }
    :unit => bond == :free
    :town | :postcode => bond == if address.names_state() { :landmark } else { :free }
    :state => bond == if stands_alone(address, start, end) { :free } else { :needs_landmark }
  }
}

// It's all that stands between two commas, or after the last one.
pub spec fn stands_alone(address: Address, start: Size, end: Size) -> Bool {
  is_after_comma = if start == 0 {
    address.opens_with_comma
  } else {
    address.follows(start, :comma)
  }

  is_after_comma and (end == address.words.size or address.follows(end, :comma))
}

// A state that could be a town needs another town.
pub spec fn has_backing(
  address: Address,
  field: Field,
  start: Size,
  end: Size,
  backing: Backing,
) -> Bool {
  match field {
    :town => backing == if address.names_state() { :backer } else { :neutral }
    :state => backing == if could_be_town(address, start, end) { :needs_backer } else { :neutral }
    :unit | :number | :street | :postcode => backing == :neutral
  }
}

pub spec fn could_be_town(address: Address, start: Size, end: Size) -> Bool {
  start < end <= address.words.size
    and address.region.order.has(:town)
    and address.region.is_town(address.words[start..end])
}

pub spec fn looks_like(address: Address, field: Field, start: Size, end: Size) -> Bool {
  start < end <= address.words.size and match field {
    :unit => is_unit(address, start, end)
    :number => is_house_number(address, start, end)
    :street => (has_street_word(address, start, end) or is_plain_street(address, start, end))
      and cuts_no_number(address, start, end)
    :town => address.region.is_town(address.words[start..end])
      and not address.is_cut_from_state(start, end)
    :postcode => address.region.is_postcode(address.words[start..end])
    :state => address.region.state_named(address.words[start..end]) is not none
      and not address.is_cut_from_town(start, end)
  }
}

// It's a number, with at most a suffix or a fraction after it. It doesn't follow a unit word,
// except as in "2nd Floor 14".
pub spec fn is_house_number(address: Address, start: Size, end: Size) -> Bool {
  starts_with_digit(address, start)
    and address.is_number(start)
    and not is_after_unit_word(address, start)
    and (end == start + 1
      or (end == start + 2 and address.has_role(start + 1, :number_suffix))
      or (end == start + 2 and address.words.get(start + 1)?.key == words.half_key)
      or (end <= start + 3 and address.follows(end - 1, :slash)))
}

// A street takes neither a house number nor the end of one.
pub spec fn cuts_no_number(address: Address, start: Size, end: Size) -> Bool {
  not is_end_of_number(address, start) and leaves_house_number(address, start, end)
}

// It doesn't hold the 5 of "Berliner Straße 5". If it ends in a possible house number, another
// follows with no comma between.
pub spec fn leaves_house_number(address: Address, start: Size, end: Size) -> Bool {
  (every at in start..end { not numbers.follows_whole_street(address, at) })
    and (not may_swallow_number(address, start, end)
      or (is_in_line_with_number(address, start, end) and not is_end_of_number(address, end)))
}

// It ends in a possible house number, where those follow the street, and isn't like "Straße 70".
pub spec fn may_swallow_number(address: Address, start: Size, end: Size) -> Bool {
  has_tail = address.has_role(end - 1, :number_suffix) or is_end_of_number(address, end - 1)
  number = if has_tail { end - 2 } else { end - 1 }
  is_named_by_it = number == start + 1 and address.follows(start, :comma)
  address.region.writes_before(:street, :number)
    and start < number
    and address.may_be_house_number(number)
    and not is_named_by_it
}

// It's the 12 of "4/12", or the half of "12 1/2" or "12 ½".
spec fn is_end_of_number(address: Address, at: Int) -> Bool {
  key = address.words.get(at)?.key else return false
  is_half = key == words.half_key
    or (key == "1" and address.follows(at + 1, :slash) and address.words.get(at + 1)?.key == "2")
  follows_number = address.follows(at, :space) and address.may_be_house_number(at - 1)
  address.is_number(at) and (address.follows(at, :slash) or (is_half and follows_number))
}

// A unit word is just before it, and has no label of its own as it does in "2nd Floor".
spec fn is_after_unit_word(address: Address, at: Int) -> Bool {
  has_own_label = address.follows(at - 1, :space) and is_ordinal(address, at - 2)
  address.follows(at, :space) and address.has_role(at - 1, :unit_word) and not has_own_label
}

// It's like 2nd, or is a number with one of the region's ordinal endings.
spec fn is_ordinal(address: Address, at: Int) -> Bool {
  starts_with_digit(address, at) and (not address.is_number(at) or address.has_ordinal_ending(at))
}

// It's like "Flat 2", "Apt4", "#B", "2nd Floor", "2nd Floor Flat 3", or the 4 of "4/12".
pub spec fn is_unit(address: Address, start: Size, end: Size) -> Bool {
  is_slashed = (address.follows(end, :slash) and address.is_number(end))
    or (address.follows(start, :slash) and address.is_number(start - 1))

  (end == start + 2 and is_ordinal(address, start) and address.has_role(end - 1, :unit_word))
    or (end == start + 1 and is_label(address, start) and is_slashed)
    or is_labeled_unit(address, start, end)
    or (is_ordinal(address, start) and is_labeled_unit(address, start + 1, end))
}

// A unit that only a slash marks is one word, with no unit word joined to it.
pub spec fn has_unit_word(address: Address, unit: Candidate) -> Bool {
  unit.end > unit.start + 1 or has_joined_unit_word(address, unit.start)
}

pub spec fn is_labeled_unit(address: Address, start: Int, end: Size) -> Bool {
  ends_unit(address, start, end - 1)
    or (address.follows(end - 1, :slash) and ends_unit(address, start, end - 2))
}

// Whether the word at `label` has a unit word before it or joined to it, and only those come first.
spec fn ends_unit(address: Address, start: Int, label: Int) -> Bool {
  0 <= start <= label < address.words.size
    and (every at in start..label { address.has_role(at, :unit_word) })
    and ((start < label and is_label(address, label)) or has_joined_unit_word(address, label))
}

spec fn has_joined_unit_word(address: Address, at: Size) -> Bool {
  key = address.words.get(at)?.key else return false
  (key.bytes.find_where(byte => byte.is_digit()) is some(digit)
      and address.region.has_role(key[..digit].trim(), :unit_word))
    or (key.find_last('#') is some(hash)
      and address.region.has_role(key[..hash + 1], :unit_word)
      and words.is_label(key[hash + 1..].trim()))
}

spec fn is_label(address: Address, at: Int) -> Bool {
  address.words.get(at) is some(word)
    and (words.has_digit(word.key) or words.is_one_letter(word.key))
}

// It has a name as well as a street word, as "High St", "Main St NW", "rue Hugo" and "Postweg" do.
pub spec fn has_street_word(address: Address, start: Size, end: Size) -> Bool {
  last = end - 1
  has_name_before(address, start, last)
    or (has_name_before(address, start, last - 1) and address.has_role(last, :direction))
    or (start < last and address.has_role(start, :street_before))
    or (address.words.get(last) is some(word)
      and address.region.joined_ending(word.key) is not none
      and has_no_number(address, start, end))
}

// A street word is at `at`, and its name takes in no house number. "W 42 St" and the "42 St" of
// "350 42 St" have such a name, but "12 Hill" doesn't.
spec fn has_name_before(address: Address, start: Size, at: Int) -> Bool {
  start < at < address.words.size
    and address.has_role(at, :street_after)
    and has_no_number(address, start, at - 1)
    and (not address.is_number(at - 1)
      or (start <= at - 2 and is_direction(address, at - 2))
      or (start == at - 1 and is_in_line_with_number(address, start, at + 1)))
}

// A house number is beside these words, and there's no comma from it to them.
spec fn is_in_line_with_number(address: Address, start: Size, end: Size) -> Bool {
  first = if address.has_role(start - 1, :number_suffix) { start - 2 } else { start - 1 }
  has_no_comma = if address.region.writes_before(:street, :number) {
    words.is_unbroken(address.words, end - 1, end + 1)
  } else {
    words.is_unbroken(address.words, first, start + 1)
  }

  numbers.has_number_beside(address, start, end) and has_no_comma
}

// The W of "Flat W" isn't one.
spec fn is_direction(address: Address, at: Int) -> Bool {
  address.has_role(at, :direction)
    and not (is_after_unit_word(address, at) and is_label(address, at))
}

// It's beside a house number, has no digits or unit words, and doesn't split a known town.
pub spec fn is_plain_street(address: Address, start: Size, end: Size) -> Bool {
  has_number = address.is_number(start - 1)
    or address.is_number(end)
    or (address.is_number(start - 2) and address.has_role(start - 1, :number_suffix))

  has_number
    and not address.is_inside_town(start)
    and not address.is_inside_town(end)
    and end <= address.words.size
    and every at in start..end {
      not words.has_digit(address.words[at].key)
        and not address.has_role(at, :unit_word)
        and not has_joined_unit_word(address, at)
    }
}

// These words are only a street with a house number beside them, as in "12 Broadway".
pub spec fn needs_number(address: Address, start: Size, end: Size) -> Bool {
  not has_street_word(address, start, end) or is_tied_to_number(address, start, end)
}

// They're like the streets of "350 42 St", "Calle Mayor 5 12" and "Berliner Straße 5".
pub spec fn is_tied_to_number(address: Address, start: Size, end: Size) -> Bool {
  address.is_number(start)
    or may_swallow_number(address, start, end)
    or numbers.is_surely_house_number(address, end)
}

pub spec fn has_no_number(address: Address, start: Int, end: Int) -> Bool {
  every at in start..end { not address.is_number(at) }
}

spec fn starts_with_digit(address: Address, at: Int) -> Bool {
  address.words.get(at) is some(word) and words.starts_with_digit(word.key)
}

// What has to be found.

// Whether the candidates have every run that's owed, among those that start before `count`.
pub spec fn misses_none(address: Address, field: Field, found: [Candidate], count: Int) -> Bool {
  every start in 0..min(count, address.words.size) {
    every end in start + 1..address.words.size + 1 {
      if is_owed(address, field, start, end) { has_run(found, start, end) }
    }
  }
}

pub spec fn has_run(found: [Candidate], start: Int, end: Int) -> Bool {
  any run in found { run.start == start and run.end == end }
}

// These words have to be a candidate, so code that finds nothing won't do.
pub spec fn is_owed(address: Address, field: Field, start: Size, end: Size) -> Bool {
  start < end
    and words.is_unbroken(address.words, start, end)
    and not address.words[start].key.is_empty()
    and not address.words[end - 1].key.is_empty()
    and is_plainly(address, field, start, end)
}

pub spec fn is_plainly(address: Address, field: Field, start: Size, end: Size) -> Bool {
  region = address.region
  is_after_comma = address.follows(start, :comma)
  start < end <= address.words.size and match field {
    :unit => is_plainly_unit(address, start, end)
    :number => end == start + 1
      and address.is_number(start)
      and (is_after_comma or not address.has_role(start - 1, :unit_word))
    :street => end - start <= region.longest_street and is_plainly_street(address, start, end)
    :town => end - start <= region.longest_town_from(address.words[start])
      and region.is_town(address.words[start..end])
      and not address.is_cut_from_state(start, end)
      and (is_after_comma or not address.has_role(start - 1, :name_prefix))
      and (is_after_comma
        or end > start + 1
        or not region.is_named_like_street_word(address.words[start]))
    :postcode =>
      end - start <= region.longest_postcode and region.is_postcode(address.words[start..end])
    :state => end - start <= region.longest_state_from(address.words[start])
      and region.state_named(address.words[start..end]) is not none
      and not address.is_cut_from_town(start, end)
      and (is_after_comma
        or not is_ordinal(address, start - 1)
        or not address.has_role(start, :unit_word))
  }
}

// It's like "Flat 2" or "2nd Floor".
spec fn is_plainly_unit(address: Address, start: Size, end: Size) -> Bool {
  end == start + 2
    and if address.has_role(start + 1, :unit_word) {
      is_ordinal(address, start)
    } else {
      address.has_role(start, :unit_word) and is_label(address, start + 1)
    }
}

// It has no numbers and no symbol at either end. It has a street word, or else a number beside it.
pub spec fn is_plainly_street(address: Address, start: Size, end: Size) -> Bool {
  if not (start < end <= address.words.size) { return false }
  last = end - 1
  has_form = if start < last and address.has_role(last, :street_after) {
    true
  } else if address.has_role(start, :street_before) {
    start < last and not address.has_role(last, :name_prefix)
  } else {
    address.region.joined_ending(address.words[last].key) is not none
      or (is_plain_street(address, start, end)
        and numbers.has_number_beside(address, start, end)
        and not address.has_role(start, :number_suffix))
  }

  has_form
    and words.starts_with_letter_or_digit(address.words[start].key)
    and words.starts_with_letter_or_digit(address.words[last].key)
    and has_no_number(address, start, end)
}

// What a candidate earns.

// Its points are those in README.md's table. Only a street with a street word may get fewer, and
// only a number of several words more.
pub spec fn is_scored(address: Address, field: Field, run: Candidate) -> Bool {
  earns(address, field, run.start, run.end, run.points - 2 * (run.end - run.start))
}

pub spec fn earns(address: Address, field: Field, start: Size, end: Size, points: Int) -> Bool {
  match field {
    :unit => if end > start + 1 {
      points == 20
    } else {
      points == 6 or (points == 20 and has_joined_unit_word(address, start))
    }
    :number => if end == start + 1 { points == 10 } else { 10 <= points <= 20 }
    :street => {
      // A street that can do without a house number gets the 6 for one from its bond.
      full_points = if is_tied_to_number(address, start, end) { 36 } else { 30 }
      if is_name_and_street_word(address, start, end) { return points == full_points }
      (has_street_word(address, start, end) and points <= full_points)
        or (is_plain_street(address, start, end) and points == 10)
    }
    :town => {
      is_before_street_word = address.follows(end, :space) and address.has_role(end, :street_after)
      points == if is_before_street_word and not address.is_state_after_town(end) { 20 } else { 30 }
    }
    :postcode => points == 30
    :state => points == 20
  }
}

// It's two words, like "High Street".
pub spec fn is_name_and_street_word(address: Address, start: Size, end: Size) -> Bool {
  end == start + 2
    and end <= address.words.size
    and address.has_role(start + 1, :street_after)
    and not address.is_number(start)
    and words.starts_with_letter_or_digit(address.words[start].key)
    and words.starts_with_letter_or_digit(address.words[start + 1].key)
}

// When a label may stay whole.

// The word is the second half of a flat's slashed label, and some other word is a possible house
// number.
pub spec fn may_stay_whole(address: Address, at: Int) -> Bool {
  address.follows(at, :slash)
    and not address.may_be_house_number(at - 1)
    and (any unit: Candidate {
      could_be(address, :unit, unit) and unit.start < at and unit.end == at + 1
    })
    and any number: Candidate { could_be(address, :number, number) and number.start != at }
}

// A unit, a number or a street that would cut such a label is the only kind that may be left out.
pub spec fn misses_only_cuts(address: Address, field: Field, found: [Candidate]) -> Bool {
  every start in 0..address.words.size {
    every end in start + 1..address.words.size + 1 {
      if is_owed(address, field, start, end) {
        has_run(found, start, end)
          or (field is :unit | :number | :street
            and (may_stay_whole(address, start) or may_stay_whole(address, end)))
      }
    }
  }
}

// Such a flat may earn nothing for its label's second half.
pub spec fn is_scored_short(address: Address, field: Field, run: Candidate) -> Bool {
  field == :unit
    and may_stay_whole(address, run.end - 1)
    and run.points == 20 + 2 * (run.end - run.start - 1)
}

// When a candidate may be overruled.

pub spec fn may_overrule(address: Address) -> Bool {
  has_rival_streets(address)
    or (address.names_state() and (has_numbered_street(address) or has_state_in_unit(address)))
}

pub spec fn has_numbered_street(address: Address) -> Bool {
  any number: Candidate {
    any street: Candidate {
      could_be(address, :number, number)
        and could_be(address, :street, street)
        and (number.end == street.start or street.end == number.start)
    }
  }
}

pub spec fn has_state_in_unit(address: Address) -> Bool {
  any state: Candidate {
    any unit: Candidate {
      could_be(address, :state, state)
        and could_be(address, :unit, unit)
        and state.start < unit.end
        and unit.start < state.end
    }
  }
}

// There's a possible house number, and a comma with a possible street on each side of it.
pub spec fn has_rival_streets(address: Address) -> Bool {
  (any number: Candidate { could_be(address, :number, number) }) and any one: Candidate {
    any other: Candidate {
      could_be(address, :street, one)
        and could_be(address, :street, other)
        and any at in one.end..other.start + 1 { address.follows(at, :comma) }
    }
  }
}

pub spec fn could_be(address: Address, field: Field, run: Candidate) -> Bool {
  address.region.order.has(field) and supports(address, field, run)
}

// When a town has to give way to a street.

pub spec fn takes_street_word(address: Address, field: Field, start: Size, end: Size) -> Bool {
  field == :town and end == start + 1 and is_needed_by_street(address, start)
}

// The word is a street word that ends a street, as in "High Street", and the words before it aren't
// a whole field without it.
pub spec fn is_needed_by_street(address: Address, at: Size) -> Bool {
  opaque
  address.region.order.has(:street)
    and (address.has_role(at, :street_after) or address.has_role(at, :street_before))
    and (any start in 0..at { is_owed(address, :street, start, at + 1) })
    and not any end in 0..at + 1 {
      are_dashes(address, end, at) and ends_whole_field(address, end)
    }
}

// The words before `end` are a unit, a postcode, or a street that has its own street word.
pub spec fn ends_whole_field(address: Address, end: Size) -> Bool {
  any start in 0..end {
    words.is_unbroken(address.words, start, end)
      and ((address.region.order.has(:unit) and is_unit(address, start, end))
        or (address.region.order.has(:postcode)
          and address.region.is_postcode(address.words[start..end]))
        or is_whole_street(address, start, end))
  }
}

// "Grande Rue" is one, though the region writes that word first. The "12 Hill" of "4/12 Hill"
// isn't.
pub spec fn is_whole_street(address: Address, start: Size, end: Size) -> Bool {
  is_slashed_number = address.is_number(start)
    and (address.follows(start, :slash) or address.follows(start - 1, :slash))
  ends_with_word = start < end - 1 and address.has_role(end - 1, :street_before)

  not is_slashed_number
    and (has_street_word(address, start, end)
      or (ends_with_word and is_plain_street(address, start, end)))
}

pub spec fn are_dashes(address: Address, start: Size, end: Size) -> Bool {
  end <= address.words.size and every at in start..end { address.words[at].key.is_empty() }
}
