// A region's vocabularies, as the caller defines them and as the parser looks them up.

import unicode
import ./shapes
import ./words { Word }

pub type Field = unit | number | street | town | postcode | state

// A word and its abbreviations, such as Street and St.
pub data Term { full: Text, short: List<Text> = [] }

// A state or a county, such as Texas and TX. Its name and short forms may have several words.
pub data State {
  name: Text,
  short: List<Text> = [],
  // How its postcodes begin, written as shapes are, as in "75" or "M#".
  postcode_beginnings: List<Text> = [],
}

// Whether a state and a postcode go together. It's unchecked if either is missing, or if the state
// lists no beginnings.
pub type PostcodeCheck = agrees | disagrees | unchecked

pub data Definition {
  // The order in which the fields are written. A field that isn't here is never labeled.
  order: List<Field>,
  // In a shape, # is a digit and @ is a letter, as in "@@# #@@".
  postcode_shapes: List<Text> = [],
  towns: List<Text> = [],
  states: List<State> = [],
  // Street words that follow the name, as in "High Street".
  street_words_after: List<Term> = [],
  // Street words that come before the name, as in "rue Victor Hugo".
  street_words_before: List<Term> = [],
  // Street words that follow the name and may be joined to it, as in "Hauptstraße".
  street_endings: List<Term> = [],
  // Words that introduce a unit, such as Flat, Suite and #.
  unit_words: List<Term> = [],
  // Words that lead into the name of a street or a town, such as Saint, Mount and de.
  name_prefixes: List<Term> = [],
  // Words that may come before a name or after a street word, such as North and NW.
  directions: List<Term> = [],
  // Words that may follow a house number, such as bis.
  number_suffixes: List<Term> = [],
  // How the region's ordinals end, such as the "e" of "3e étage" or the "." of "2. OG".
  ordinal_endings: List<Text> = [],
  // A street has at most this many words, which keeps the time linear in the length of the text.
  max_street_words: Size = 12,
  // Lets a unit with a unit word also stand on the other side of the number and the street. The
  // order has to have those two together, and the unit next to them.
  unit_on_either_side: Bool = false,
}

pub type DefinitionError =
  | no_fields
  | repeated_field(Field)
  | blank_shape
  | blank_town
  | not_one_word(Text)
  | two_meanings(Text)
  | blank_state
  | blank_beginning
  | two_states(Text)
  | no_other_side

DefinitionError is Shown {
  fn text(self) -> Text {
    match self {
      :no_fields => "the field order is empty"
      :repeated_field(field) => "the field order has {field} twice"
      :blank_shape => "a postcode shape is blank"
      :blank_town => "a town's name is blank"
      :not_one_word(spelling) => "\"{spelling}\" has to be one word"
      :two_meanings(spelling) => "\"{spelling}\" stands for two words of the same kind"
      :blank_state => "a state's name or short form is blank"
      :blank_beginning => "a beginning of a state's postcodes is blank"
      :two_states(spelling) => "\"{spelling}\" stands for two states"
      :no_other_side =>
        "unit_on_either_side needs the number and the street together, and the unit next to them"
    }
  }
}

// What a word may be doing in an address. One spelling, such as St, can have several roles.
internal type Role =
  | street_after
  | street_before
  | unit_word
  | name_prefix
  | direction
  | number_suffix

data Meaning { role: Role, full: Text }

internal data KnownState { name: Text, beginnings: List<Text> }

type StateIndex {
  // Each spelling of a state, by the key that it would have as a town.
  by_key: Map<Text, KnownState> = Map(),
  // The `state_key` of each spelling.
  spellings: Set<Text> = Set(),
  // As `town_lengths` is for towns.
  lengths: Map<Text, Size> = Map(),
}

// The unit's position in the field order, and the one that it has on the other side of the number
// and the street.
internal data Move { from: Size, to: Size } where to == from + 2 or from == to + 2

internal fn Move.reversed(self) -> Move { Move { from: @to, to: @from } }

// Returns the position that a field has after the move, given the one that it had before.
internal fn Move.place_of(self, slot: Size) -> Size {
  claim (result == @to) == (slot == @from)

  if slot == @from { return @to }
  if @from < slot <= @to { return slot - 1 }
  if @to <= slot < @from { slot + 1 } else { slot }
}

pub type Region {
  pub readonly order: List<Field>,
  // This is none unless the unit may be on either side.
  internal readonly unit_move: Move?,
  glossary: Map<Text, List<Meaning>> = Map(),
  // Each key of a street ending, and the ending in full.
  endings: Map<Text, Text> = Map(),
  // The keys of the unit words if # is one of them, since "Apt#4" is then one word.
  joins_hash: List<Text> = [],
  ordinal_endings: Set<Text> = Set(),
  shapes: List<Text> = [],
  towns: Set<Text> = Set(),
  // For each first part of a town's key, the most words that such a town can be typed as.
  town_lengths: Map<Text, Size> = Map(),
  states: StateIndex = StateIndex {},
  // No street or postcode can be typed as more words than these.
  internal readonly longest_street: Size,
  internal readonly longest_postcode: Size = 0,
}
  claim every field in @order { @order.count(other => other == field) == 1 }
  claim if @unit_move is some(move) { passes_number_and_street(move, @order) }

pub fn Region.new(definition: Definition) -> Region fails DefinitionError {
  claim if succeeds {
    result.order == definition.order and result.longest_street == definition.max_street_words
  }

  claim if succeeds {
    (result.unit_move is not none) == definition.unit_on_either_side
  }

  // It knows the caller's towns, states and shapes, and no others.
  claim if succeeds { result.is_index_of(result.states, definition.states) }
  claim if succeeds { result.has_just_towns(definition.towns) }
  claim if succeeds { result.has_just_shapes(definition.postcode_shapes) }

  order = definition.order
  if order.is_empty() { fail :no_fields }
  for field in order {
    if order.count(other => other == field) > 1 { fail :repeated_field(field) }
  }

  unit_move: Move? = if definition.unit_on_either_side {
    unit_move_in(order) else fail :no_other_side
  } else {
    none
  }

  var region = Region { order, unit_move, longest_street: definition.max_street_words }
  region.add_terms(:street_after, definition.street_words_after)
  region.add_terms(:street_before, definition.street_words_before)
  region.add_endings(definition.street_endings)
  region.add_unit_words(definition.unit_words)
  region.add_terms(:name_prefix, definition.name_prefixes)
  region.add_terms(:direction, definition.directions)
  region.add_terms(:number_suffix, definition.number_suffixes)
  region.add_ordinal_endings(definition.ordinal_endings)
  for done, shape in definition.postcode_shapes {
    invariant region.has_just_shapes(definition.postcode_shapes[..done])

    region.add_shape(shape)
  }

  // The states and towns come last, since their keys depend on the terms.
  region.states = region.index_of(definition.states)
  for done, town in definition.towns {
    invariant region.has_just_towns(definition.towns[..done])

    region.add_town(town)
  }

  region
}

// Returns none unless the number and the street are together, and the unit is next to them.
fn unit_move_in(order: [Field]) -> Move? {
  unit = try order.find(:unit)
  number = try order.find(:number)
  street = try order.find(:street)
  match (number - unit, street - unit) {
    (1, 2) | (2, 1) => Move { from: unit, to: unit + 2 }
    (-1, -2) | (-2, -1) => Move { from: unit, to: unit - 2 }
    else => none
  }
}

// It's the unit that moves, and the two fields that it passes are the number and the street.
spec fn passes_number_and_street(move: Move, order: [Field]) -> Bool {
  passed = (order.get((move.from + move.to) / 2), order.get(move.to))
  order.get(move.from) == :unit
    and passed is (some(:number), some(:street)) | (some(:street), some(:number))
}

fn Region.add_terms(edit self, role: Role, terms: [Term]) fails DefinitionError {
  for term in terms {
    for spelling in [term.full] + term.short {
      [word] = words.split(spelling) else fail :not_one_word(spelling)
      if word.key.is_empty() { fail :not_one_word(spelling) }

      // Nothing in an address could tell two meanings of the same kind apart.
      known = if role is :name_prefix | :direction {
        @meaning_in_name(word.key)
      } else {
        @meaning(word.key, role)
      }

      if known is some(full) and full != term.full { fail :two_meanings(spelling) }
      @glossary.get_or_insert(word.key, []).push_unique(Meaning { role, full: term.full })
    }
  }
}

fn Region.add_endings(edit self, terms: [Term]) fails DefinitionError {
  @add_terms(:street_after, terms)
  for term in terms {
    for spelling in [term.full] + term.short { @endings[words.key_of(spelling)] = term.full }
  }
}

// Where # is a unit word, so is any other with a # joined to it, such as "Apt#" and "Apt-#".
fn Region.add_unit_words(edit self, terms: [Term]) fails DefinitionError {
  @add_terms(:unit_word, terms)
  if not @has_role("#", :unit_word) { return }
  for term in terms {
    for spelling in [term.full] + term.short {
      key = words.key_of(spelling)
      @joins_hash.push(key)
      for joined in ["{key}#", "{key} #"] {
        @glossary.get_or_insert(joined, []).push(Meaning { role: :unit_word, full: "{term.full}#" })
      }
    }
  }
}

fn Region.add_ordinal_endings(edit self, endings: [Text]) fails DefinitionError {
  for ending in endings {
    [word] = words.split(ending) else fail :not_one_word(ending)
    typed = ending[word.span.start..word.span.end]
    @ordinal_endings.add(ordinal_key(typed))
  }
}

// An ending is compared as a word is, unless that would leave nothing of it, as it would of ".".
fn ordinal_key(ending: Str) -> Text {
  key = words.key_of(ending)
  if key.is_empty() { unicode.nfkd(ending) } else { key }
}

fn Region.add_shape(edit self, shape: Str) fails DefinitionError {
  key = shape_key(shape)
  if key.is_empty() { fail :blank_shape }
  @longest_postcode = max(@longest_postcode, most_words(key))
  @shapes.push(key)
}

// A slash before a digit divides typed words, and a full stop may unless it follows a digit. So
// they have to be breaks in a shape too.
fn shape_key(shape: Str) -> Text {
  with_breaks = shape.replace("#.", "#").replace(".", " ").replace("/#", " #")
  key_parts(words.split(with_breaks)).join(" ")
}

fn Region.add_town(edit self, name: Str) fails DefinitionError {
  key = @town_key(words.split(name))
  if key.is_empty() { fail :blank_town }
  add_length(edit @town_lengths, key)
  @towns.add(key)
}

fn Region.index_of(self, states: [State]) -> StateIndex fails DefinitionError {
  claim if succeeds { @is_index_of(result, states) }

  var index = StateIndex {}
  for done, state in states {
    invariant @is_index_of(index, states[..done])

    @add_state(edit index, state)
  }

  index
}

fn Region.add_state(self, edit index: StateIndex, state: State) fails DefinitionError {
  claim if succeeds { @has_state(index, state) and extends(index, old index) }
  claim if succeeds {
    every key, known in index.by_key {
      (old index).by_key.get(key) == known or @is_entry_for(state, key, known)
    }
  }

  known = KnownState { name: state.name, beginnings: state.postcode_beginnings.map(shape_key) }
  if known.beginnings.any(beginning => beginning.is_empty()) { fail :blank_beginning }
  @add_spelling(edit index, state.name, known)
  for done, short in state.short {
    invariant extends(index, old index) and @has_spelling(index, state, state.name)
    invariant every i in 0..done { @has_spelling(index, state, state.short[i]) }
    invariant every key, each in index.by_key {
      (old index).by_key.get(key) == each or @is_entry_for(state, key, each)
    }

    @add_spelling(edit index, short, known)
  }
}

fn Region.add_spelling(self, edit index: StateIndex, spelling: Str, state: KnownState)
    fails DefinitionError {
  run = words.split(spelling)
  key = @town_key(run)
  if key.is_empty() { fail :blank_state }
  if index.by_key.get(key) is some(other) and other != state { fail :two_states(spelling) }
  add_length(edit index.lengths, key)
  index.spellings.add(@state_key(run))
  index.by_key[key] = state
}

fn add_length(edit lengths: Map<Text, Size>, key: Str) {
  (first_part, _) = key.cut(' ')
  edit longest = lengths.get_or_insert(first_part, 0)
  longest = max(longest, most_words(key))
}

// Each part of a key may be typed as a word, and so may a dash between two parts.
fn most_words(key: Str) -> Size { 2 * key.count(" ") + 1 }

// Splits an address into words. It isn't a method, since the package's callers would see that.
pub fn words_of(region: Region, text: Str) -> List<Word> { words.split(text, region.joins_hash) }

// Returns the word that a key stands for in a role, written in full.
internal fn Region.meaning(self, key: Str, role: Role) -> Str? {
  meanings = try @glossary.get(key)
  meaning = try meanings.first_where(each => each.role == role)
  meaning.full[..]
}

// Whether the region has both fields, and writes `first` before `second`.
internal fn Region.writes_before(self, first: Field, second: Field) -> Bool {
  @order.find(second) is some(slot) and @order[..slot].has(first)
}

internal fn Region.has_role(self, key: Str, role: Role) -> Bool { @meaning(key, role) is not none }

// Street endings count too, since they have the role of words that follow the name.
internal fn Region.is_street_word(self, key: Str) -> Bool {
  @has_role(key, :street_after) or @has_role(key, :street_before)
}

// Whether a word is a unit word with its label, like "Apt4", "Apt-4", "#4" or "Apt#B". Only a # can
// be joined to a letter.
internal fn Region.is_joined_unit(self, key: Str) -> Bool {
  if key.find_last('#') is some(at)
      and @has_role(key[..at + 1], :unit_word)
      and words.is_label(key[at + 1..].trim()) {
    return true
  }

  key.bytes.find_where(byte => byte.is_digit()) is some(at)
    and @has_role(key[..at].trim(), :unit_word)
}

internal fn Region.meaning_in_name(self, key: Str) -> Str? {
  @meaning(key, :name_prefix) else @meaning(key, :direction)
}

// Returns the longest street ending that's joined to the end of a name, as its key and in full.
internal fn Region.joined_ending(self, key: Str) -> (Text, Text)? {
  @endings
    .filter_map((ending, full) => if key.size > ending.size and key.ends_with(ending) {
      (ending, full)
    } else {
      none
    })
    .max_by(((ending, _)) => ending.size)
}

// Whether what was typed after a word's last digit is one of the region's ordinal endings.
internal fn Region.has_ordinal_ending(self, typed: Str) -> Bool {
  if @ordinal_endings.is_empty() { return false }
  (number, ending) = unicode.split_suffix_where(typed, char => not unicode.is_digit(char))
  not number.is_empty() and @ordinal_endings.has(ordinal_key(ending))
}

internal fn Region.is_postcode(self, run: [Word]) -> Bool {
  typed = postcode_key(run)
  @shapes.any(shape => shapes.fits(shape, typed))
}

internal fn Region.check_postcode(self, state: [Word], postcode: [Word]) -> PostcodeCheck {
  claim result == @expected_check(state, postcode)

  known = @state_named(state) else return :unchecked
  if known.beginnings.is_empty() { return :unchecked }
  typed = postcode_key(postcode)
  if known.beginnings.any(beginning => shapes.begins(beginning, typed)) {
    :agrees
  } else {
    :disagrees
  }
}

fn postcode_key(run: [Word]) -> Text { key_parts(run).join(" ") }

internal fn Region.is_town(self, run: [Word]) -> Bool { @towns.has(@town_key(run)) }

// Returns the state that some words are the name or a short form of.
internal fn Region.state_named(self, run: [Word]) -> read KnownState? {
  key = @town_key(run)
  state = try @states.by_key.get(key)
  if @states.spellings.has(key) or @states.spellings.has(@state_key(run)) { state } else { none }
}

// Whether the whole name of a town, which was typed as this one word, is a street word.
internal fn Region.is_named_like_street_word(self, town: Word) -> Bool {
  @is_street_word(town.key) or @is_street_word(@town_key([town]))
}

// Returns the most words that a town can have if it starts at this one. For most words that's 0.
internal fn Region.longest_town_from(self, word: Word) -> Size {
  @longest_from(word, @town_lengths)
}

internal fn Region.longest_state_from(self, word: Word) -> Size {
  @longest_from(word, @states.lengths)
}

fn Region.longest_from(self, word: Word, lengths: Map<Text, Size>) -> Size {
  key = @town_key([word])
  (first_part, _) = key.cut(' ')
  lengths.get(first_part) else 0
}

// Abbreviations are written out, so that "St-Denis" and "Saint Denis" are the same town.
fn Region.town_key(self, run: [Word]) -> Text {
  key_parts(run)
    .map(part => if @meaning_in_name(part) is some(full) { words.key_of(full) } else { copy part })
    .join(" ")
}

// The same, except that a lone abbreviation stays as it is, so that listing NE for Nebraska doesn't
// make a state of "Northeast".
fn Region.state_key(self, run: [Word]) -> Text {
  if key_parts(run)[..] is [only] { copy only } else { @town_key(run) }
}

// Returns the keys of some words, split where they had hyphens.
fn key_parts(run: [Word]) -> List<Str> {
  var parts = List<Str>()
  for word in run {
    for part in word.key.words() { parts.push(part) }
  }

  parts
}

// The claims above are written in these terms.

spec fn Region.has_just_towns(self, names: [Text]) -> Bool {
  (every name in names { @is_town(words.split(name)) }) and every key in @towns {
    any name in names { key == @town_key(words.split(name)) }
  }
}

spec fn Region.is_index_of(self, index: StateIndex, given: [State]) -> Bool {
  (every state in given { @has_state(index, state) }) and every key, known in index.by_key {
    any state in given { @is_entry_for(state, key, known) }
  }
}

spec fn Region.has_state(self, index: StateIndex, state: State) -> Bool {
  @has_spelling(index, state, state.name)
    and every short in state.short { @has_spelling(index, state, short) }
}

spec fn Region.has_spelling(self, index: StateIndex, state: State, spelling: Str) -> Bool {
  index.by_key.get(@town_key(words.split(spelling))) is some(known)
    and is_known_as(state, known)
    and index.spellings.has(@state_key(words.split(spelling)))
}

spec fn Region.is_entry_for(self, state: State, key: Str, known: KnownState) -> Bool {
  is_known_as(state, known)
    and (key == @town_key(words.split(state.name))
      or any short in state.short { key == @town_key(words.split(short)) })
}

spec fn extends(after: StateIndex, before: StateIndex) -> Bool {
  (every key, known in before.by_key { after.by_key.get(key) == known })
    and every spelling in before.spellings { after.spellings.has(spelling) }
}

spec fn is_known_as(state: State, known: KnownState) -> Bool {
  known.name == state.name
    and known.beginnings.size == state.postcode_beginnings.size
    and every i in 0..known.beginnings.size {
      known.beginnings[i] == shape_key(state.postcode_beginnings[i])
    }
}

spec fn Region.has_just_shapes(self, given: [Text]) -> Bool {
  @shapes.size == given.size and every i in 0..given.size { @shapes[i] == shape_key(given[i]) }
}

// They disagree exactly when the state lists beginnings, and the postcode has none of them.
internal spec fn Region.expected_check(self, state: [Word], postcode: [Word]) -> PostcodeCheck {
  known = @state_named(state) else return :unchecked
  typed = postcode_key(postcode)
  if any shape in known.beginnings { shapes.has_beginning(typed.bytes, shape.bytes) } {
    return :agrees
  }

  if known.beginnings.size > 0 { :disagrees } else { :unchecked }
}
