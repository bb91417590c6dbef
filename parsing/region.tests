const saint = Term { full: "Saint", short: ["St"] }
const towns_only = Definition { order: [:town], name_prefixes: [saint] }

test "a town is known however its case, accents, hyphens and abbreviations are typed" {
  region = Region(Definition { ..towns_only, towns: ["Saint-Étienne", "St Ives"] })
  expect region.is_town(words.split(each("st. etienne", "ST-ÉTIENNE", "Saint - Ives", "St.Ives")))
  expect not region.is_town(words.split(each("Ives", "Stives", "St Ives Bay", "")))
}

test "a Turkish town is known in capitals" {
  region = Region(Definition { ..towns_only, towns: ["Aydın", "Diyarbakır", "Iğdır"] })
  expect region.is_town(words.split(each("AYDIN", "DİYARBAKIR", "ığdır")))
}

test "a postcode may have any of the region's shapes" {
  region = Region(Definition { order: [:postcode], postcode_shapes: ["#####", "#####-####"] })
  expect region.is_postcode(words.split(each("62704", "62704-1234", "62704 1234", "627041234")))
  expect not region.is_postcode(words.split(each("6270", "627-04", "62704-123", "")))
}

test "a shape may have a slash, though one divides the words of an address before a digit" {
  region = Region(Definition { order: [:postcode], postcode_shapes: ["##/###", "#/@"] })
  expect region.is_postcode(words.split(each("12/345", "4/b")))
  expect not region.is_postcode(words.split(each("123/45", "4 b")))
}

test "a shape may have a full stop, though one after letters ends a word" {
  shapes: List<Text> = ["@@.###", "LV.####", "##.###-###"]
  region = Region(Definition { order: [:postcode], postcode_shapes: shapes })
  expect region.is_postcode(words.split(each("AB.123", "AB123", "LV.1010", "01.310-100")))
  expect not region.is_postcode(words.split(each("AB.12", "01 310-100")))
}

test "a field order needs a field, and can't have one twice" {
  expect Region(Definition { order: [] }) fails :no_fields
  expect Region(Definition { order: [:town, :street, :town] }) fails :repeated_field(:town)
}

test "a blank shape or town is refused" {
  blank = each("", " - ")
  expect Region(Definition { ..towns_only, postcode_shapes: [blank] }) fails :blank_shape
  expect Region(Definition { ..towns_only, towns: [blank] }) fails :blank_town
}

test "a term that could never match a word is refused" {
  directions: List<Term> = [Term { full: each("", ".", "Far North") }]
  expect Region(Definition { ..towns_only, directions }) fails :not_one_word(_)
}

test "an ordinal ending that could never end a word is refused" {
  ordinal_endings: List<Text> = [each("", " ", ",", "e r")]
  expect Region(Definition { ..towns_only, ordinal_endings }) fails :not_one_word(_)
}

test "a spelling can be listed twice, but can't stand for two words in a name" {
  expect Region(Definition { ..towns_only, name_prefixes: [saint, saint] }) succeeds

  sankt = Term { full: "Sankt", short: ["St."] }
  expect Region(Definition { ..towns_only, name_prefixes: [saint, sankt] }) fails :two_meanings(
    "St."
  )
  expect Region(Definition { ..towns_only, directions: [sankt] }) fails :two_meanings("St.")
}

test "a refusal names what's wrong" {
  expect "{DefinitionError.repeated_field(:town)}" == "the field order has town twice"
  expect "{DefinitionError.not_one_word("PO Box")}" == "\"PO Box\" has to be one word"
}

const washington = State { name: "Washington", short: ["WA"] }

test "a blank spelling of a state is refused" {
  blank = each("", " ", " - ", ".")
  state = each(State { name: blank, short: ["WA"] }, State { ..washington, short: ["WA", blank] })
  expect Region(Definition { order: [:state], states: [state] }) fails :blank_state
}

test "a state can be listed twice, but a spelling can't stand for two states" {
  expect Region(Definition { order: [:state], states: [washington, washington] }) succeeds

  spelling = each("WA", "w.a.", "WASHINGTON")
  other = State { name: "Western Australia", short: [spelling] }
  expect Region(Definition { order: [:state], states: [washington, other] }) fails :two_states(
    named
  ) and named == spelling
}

test "states are checked even if the order has none, and the refusal says why" {
  states: List<State> = [washington, State { name: "Western Australia", short: ["WA"] }]
  expect Region(Definition { order: [:town], states }) fails error
    and "{error}" == "\"WA\" stands for two states"
  expect Region(Definition { order: [:town], states: [State { name: " " }] }) fails error
    and "{error}" == "a state's name or short form is blank"
}

test "a blank beginning is refused" {
  state = State { ..washington, postcode_beginnings: ["98", each("", " ", " - ", ".")] }
  expect Region(Definition { order: [:state], states: [state] }) fails :blank_beginning
}

test "one name can't have two lists of beginnings" {
  other = State { ..washington, postcode_beginnings: ["20"] }
  expect Region(Definition { order: [:state], states: [washington, other] }) fails :two_states(_)
}

test "a unit on either side is refused where the order gives it no other side" {
  order: List<Field> = each(
    [:number, :street, :town],
    [:unit, :street, :town],
    [:number, :street, :town, :unit],
    [:number, :unit, :street],
    [:unit, :number, :town, :street],
  )
  expect Region(Definition { order, unit_on_either_side: true }) fails :no_other_side
  expect Region(Definition { order }) succeeds
}

test "of all orders, it's accepted in just those with the unit next to the number and the street" {
  runs = ["unit number street", "unit street number", "number street unit", "street number unit"]
  var orders: List<List<Field>> = [[]]
  for _ in Field.all {
    orders = orders.flat_map(
      order => Field.all.filter(field => not order.has(field)).map(field => order + [field])
    )

    for order in orders {
      definition = Definition { order, unit_on_either_side: true }
      if runs.any(run => order.map(field => field.name).join(" ").contains(run)) {
        expect Region(definition) succeeds
      } else {
        expect Region(definition) fails :no_other_side
      }
    }
  }
}
