// What the words beside a field may say about it.

import addressreader { Definition }
import ./regions { america, best, britain, somerset }

fn with_directions() -> Definition {
  Definition { ..somerset(), directions: britain().directions }
}

test "a flat's letter or a surname isn't the direction of a numbered street" {
  gap = each(", ", " ")
  expect best(with_directions(), "Flat W{gap}12 Hill Street")
    == "unit=Flat W | number=12 | street=Hill Street"
  expect best(with_directions(), "Flat N{gap}12 St Johns, York")
    == "unit=Flat N | number=12 | street=St Johns | town=York"
  expect best(with_directions(), "Ann West, 12 Hill Street")
    == "number=12 | street=Hill Street | left=Ann West"
}

test "an ordinal before a comma doesn't free a unit's label to be the house number" {
  expect best(america(), "Corner of 5th, Apt 4 Main St")
    == "street=Main St | left=Corner of 5th Apt 4"
}
