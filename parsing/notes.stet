// A note that ends up left over costs no field. A note that ends in a street word may be the stray
// of the reading that the points would choose, and then it can keep a field out of that reading by
// being out of order with it. That happens to the unit of "12 Broadway, Apt 4, please leave it on
// the drive". So when strays.stet puts a pair in the stray's place, such a field isn't overruled.

import ./address { Address }
import ./named_streets
import ./overruling { are_searchable, contains }
import ./pairs { Pair }
import ./search { Candidate, Choice, Division }
import ./sides { fits }
import ./strays { Displacement }

// The room that there is for more fields, once the stray is gone.
pub type Room {
  address: read Address,
  // The reading with the stray, and the first word of the stray's line.
  reading: [Choice],
  stray_line_start: Size,
  pairs: List<Pair>,
  // Those of the reading's other fields that every best reading has, and whether that's all of
  // them.
  certain: List<Choice>,
  is_all_certain: Bool,
}

// `leaders` is the slots' leaders, and `reading` is one of them.
pub fn Room.new(
  address: Address,
  slots: [List<Candidate>],
  leaders: [Division],
  reading: [Choice],
  displaced: Displacement,
) -> Room {
  proved require are_searchable(slots, address)

  certain = displaced.others.filter(
    other => overruling.is_needed(address, slots, leaders, choice => choice == other)
  )

  is_all_certain = certain.size == displaced.others.size
  Room {
    address,
    reading,
    stray_line_start: displaced.line_start,
    pairs: roomiest(displaced.pairs),
    certain,
    is_all_certain,
  }
}

// A field is wholly before a pair or wholly after it. So if it fits any pair, it fits the one that
// starts last or the one that ends first. Trying every field with every pair would take quadratic
// time.
fn roomiest(all: [Pair]) -> List<Pair> {
  ends_first = all.min_by(pair => pair.end()) else return []
  starts_last = all.max_by(pair => pair.start()) else return []
  [ends_first, starts_last]
}

// Whether the pair may have a field that the reading with the stray didn't.
pub fn Room.admits(self, choice: Choice) -> Bool {
  @fits_a_pair(choice) and not @makes_false_town(choice) and @costs_no_field(choice)
}

fn Room.fits_a_pair(self, choice: Choice) -> Bool {
  @pairs.any(pair => fits(@address, choice, [pair.number, pair.street]))
}

// Where the best readings tie over a field, this town may be in one of them, and overruling it
// would decide the tie.
fn Room.makes_false_town(self, choice: Choice) -> Bool {
  @is_all_certain and named_streets.is_in_leftover_street(@address, choice, @stray_line_start)
}

// A new field mustn't cost the reading one that it was sure to have, unless that one gives way.
fn Room.costs_no_field(self, choice: Choice) -> Bool {
  staying = @certain.filter(
    held => not (is_longer_version(choice, held) or @outranks_mention(choice, held))
  )

  fits(@address, choice, staying)
}

// "OG Whg 3" gives way to "2. OG Whg 3", which loses none of it.
fn is_longer_version(choice: Choice, held: Choice) -> Bool {
  choice.slot == held.slot and contains(choice.candidate, held.candidate)
}

// A field that a note only mentions, as in "or my office in London", gives way to one that ends its
// line. A word that's left over next to it, with no comma between, shows that it's in a note.
fn Room.outranks_mention(self, choice: Choice, held: Choice) -> Bool {
  if not @address.ends_line(choice.candidate.end) { return false }
  (start, end) = held.candidate.run()
  has_leftover_before =
    not @address.follows(start, :comma) and not @reading.any(each => each.candidate.end == start)

  has_leftover_after =
    not @address.ends_line(end) and not @reading.any(each => each.candidate.start == end)

  has_leftover_before or has_leftover_after
}
