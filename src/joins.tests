import ./names { Name }
import ./numbers { Lot, Span }
import ./renames { Rename }
import ./stretches { StretchName }

fn odd_stretch(start: Lot, end: Lot, streets: [Name]) -> Stretch {
  Stretch {
    id: "S",
    spans: [(:odd, Span { start, end })],
    names: streets.map(street => StretchName { town: "T", street }),
  }
}

// OLD is a former name of B.
fn aliases(street: Name, stretches: [Stretch]) -> List<Text> {
  joins = Joins(stretches, Renames([Rename { town: "T", former: "OLD", current: "B" }]))
  joins.aliases_of(StreetSide { town: "T", street, side: :odd })
    .filter(alias => alias.value.street != street)
    .map(alias => "{alias.value.street} {alias.span.start}..{alias.span.end}")
    .sorted()
}

test "a chain of stretches only joins the lots that are in every step" {
  stretches = [odd_stretch(0, 35, ["A", "B"]), odd_stretch(20, 50, ["OLD", "C"])]
  expect aliases("A", stretches) == ["B 0..35", "C 20..35"]
  expect aliases("B", stretches) == ["A 0..35", "C 20..50"]
  expect aliases("C", stretches) == ["A 20..35", "B 20..50"]
  expect aliases("D", stretches) == []
}

test "stretches that touch, repeat or go round in a circle give one run" {
  stretches = [
    odd_stretch(0, 10, ["A", "B"]),
    odd_stretch(0, 10, ["B", "A", "OLD"]),
    odd_stretch(5, 20, ["C", "A"]),
    odd_stretch(10, 30, ["B", "C"]),
    odd_stretch(21, 22, ["A", "B"]),
  ]
  expect aliases("A", stretches) == ["B 0..20", "B 21..22", "C 21..22", "C 5..20"]
  expect aliases("A", stretches.reversed()) == aliases("A", stretches)
}

test "a chain can be thousands of stretches long" {
  stretches = List.filled_by(2000, i => odd_stretch(0, 5000 - i, ["N{i}", "N{i + 1}"]))
  found = aliases("N0", stretches)
  expect found.size == 2000 and found.has("N2000 0..3001")
}
