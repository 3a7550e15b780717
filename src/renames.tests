fn in_millton(pairs: [(Name, Name)]) -> Renames {
  Renames(pairs.map(((former, current)) => Rename { town: "MILLTON", former, current }))
}

fn Renames.name_of(self, town: Name, street: Name) -> Name {
  @current(StreetSide { town, street, side: :odd }).street
}

test "a street that was renamed twice has its latest name" {
  renames = in_millton([("B", "C"), ("A", "B"), ("A", "B"), ("C", "C")])
  expect renames.name_of("MILLTON", each("A", "B", "C")) == "C"
}

test "a rename only applies in its own town" {
  expect in_millton([("A", "B")]).name_of("FAIRVIEW", "A") == "A"
}

test "a name can't lead to two names, or to none" {
  expect in_millton([("A", "B"), ("A", "C")]) fails error.Error { .. }
  expect in_millton([("A", "B"), ("B", "A")]) fails error.Error { .. }
  expect in_millton([("A", "B"), ("B", "C"), ("C", "B")]) fails error.Error { .. }
}
