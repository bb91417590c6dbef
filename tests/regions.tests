// Small regions for the tests.

import addressreader { Definition, State, Term }

pub fn term(full: Str, short: List<Text> = []) -> Term { Term { full, short } }

pub fn britain() -> Definition {
  Definition {
    order: [:unit, :number, :street, :town, :postcode],
    postcode_shapes: ["@# #@@", "@## #@@", "@@# #@@", "@@## #@@", "@#@ #@@", "@@#@ #@@"],
    towns: [
      "London", "York", "New York", "Ham", "West Ham", "St Albans", "St Helens", "Bury",
      "Bury St Edmunds", "Stoke-on-Trent", "Brighton & Hove",
    ],
    street_words_after: [
      term("Street", ["St"]),
      term("Road", ["Rd"]),
      term("Drive", ["Dr"]),
      term("Avenue", ["Ave"]),
      term("Court", ["Ct"]),
      term("Lane"),
      term("Park"),
    ],
    unit_words: [term("Flat"), term("Apartment", ["Apt"]), term("Floor", ["Fl"]), term("#")],
    name_prefixes: [term("Saint", ["St"]), term("Doctor", ["Dr"]), term("Mount", ["Mt"])],
    directions: [term("North", ["N"]), term("West", ["W"]), term("Northwest", ["NW"])],
  }
}

pub fn america() -> Definition {
  Definition {
    ..britain(),
    order: [:number, :street, :unit, :town, :postcode],
    postcode_shapes: ["#####", "#####-####"],
    towns: ["New York", "York", "Washington", "Hartford", "St Louis", "Miami"],
  }
}

pub fn france() -> Definition {
  Definition {
    order: [:unit, :number, :street, :postcode, :town],
    postcode_shapes: ["#####"],
    towns: ["Paris", "Saint-Étienne"],
    street_words_before: [term("rue"), term("avenue", ["av"])],
    name_prefixes: [term("Saint", ["St"]), term("de"), term("du"), term("la")],
    number_suffixes: [term("bis")],
  }
}

pub fn germany() -> Definition {
  Definition {
    order: [:street, :number, :unit, :postcode, :town],
    postcode_shapes: ["#####"],
    towns: ["Berlin", "Köln", "Frankfurt am Main"],
    street_words_before: [term("Straße", ["Str"])],
    street_endings: [term("Straße", ["Str"]), term("Weg")],
    unit_words: [term("Wohnung", ["Whg"])],
    number_suffixes: [term("a")],
  }
}

pub fn german_floors() -> Definition {
  Definition { ..germany(), unit_words: [term("OG"), term("Whg")], ordinal_endings: ["."] }
}

pub fn spain() -> Definition {
  Definition {
    order: germany().order,
    postcode_shapes: ["#####"],
    towns: ["Madrid"],
    street_words_before: [term("Calle"), term("Via")],
  }
}

// These two have real towns that are named like a street word, or that begin with a name prefix.

pub fn somerset() -> Definition {
  Definition {
    order: [:unit, :number, :street, :town, :postcode],
    postcode_shapes: ["@@# #@@", "@@## #@@"],
    towns: ["York", "Street", "St Albans", "Burgess Hill"],
    street_words_after: [term("Street", ["St"]), term("Lane"), term("Hill")],
    unit_words: [term("Flat")],
    name_prefixes: [term("Saint", ["St"])],
  }
}

pub fn picardy() -> Definition {
  Definition {
    order: [:number, :street, :postcode, :town],
    postcode_shapes: ["#####"],
    towns: ["La Rochelle", "Le Havre", "Saint-Denis", "Rue"],
    street_words_before: [term("rue"), term("avenue", ["av"])],
    name_prefixes: [term("Saint", ["St"]), term("de"), term("la"), term("le")],
  }
}

// These two have states.

pub fn state(name: Str, short: List<Text> = [], beginnings: List<Text> = []) -> State {
  State { name, short, postcode_beginnings: beginnings }
}

pub fn united_states() -> Definition {
  Definition {
    ..america(),
    order: [:number, :street, :unit, :town, :state, :postcode],
    towns: [
      "Austin", "Hartford", "Kansas City", "Madison", "Miami", "New York", "Seattle", "Washington",
    ],
    states: [
      state("Connecticut", ["CT"], ["06"]),
      state("Florida", ["FL"], ["32", "33", "34"]),
      state("Indiana", ["IN"], ["46", "47"]),
      state("Kansas", ["KS"], ["66", "67"]),
      state("Nebraska", ["NE"], ["68", "69"]),
      state("New York", ["NY"], ["10", "11", "12", "13", "14"]),
      state("Texas", ["TX"], ["75", "76", "77", "78", "79"]),
      state("Washington", ["WA"], ["98", "99"]),
    ],
    directions: america().directions + [term("Northeast", ["NE"])],
  }
}

pub fn england() -> Definition {
  Definition {
    ..britain(),
    order: [:unit, :number, :street, :town, :state, :postcode],
    towns: ["Manchester", "Sale", "York"],
    states: [state("Greater Manchester", [], ["M#"]), state("North Yorkshire", ["N Yorks"])],
  }
}

pub fn either_side(definition: Definition) -> Definition {
  Definition { ..definition, unit_on_either_side: true }
}
