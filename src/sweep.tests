type Small = Int where 0 <= it <= 9

fn numbered(ranges: [(Small, Small)]) -> List<Ranged<Int>> {
  List.filled_by(ranges.size, i => {
    (start, extra) = ranges[i]
    Ranged { span: Span { start, end: start + extra + 1 }, value: i }
  })
}

fn values_at(items: [Ranged<Int>], lot: Int) -> List<Int> {
  items.filter(item => item.span.has(lot)).map(item => item.value).sorted()
}

test "each lot's piece has just the ranges that cover it" (
  a: List<(Small, Small)>,
  b: List<(Small, Small)>,
) {
  (first, second) = (numbered(a), numbered(b))
  pieces = overlay(first, second)
  for lot in 0..20 {
    here = pieces.filter(piece => piece.span.has(lot))
    expect here.size <= 1
    expect here.flat_map(piece => piece.first.map(item => item.value)).sorted()
      == values_at(first, lot)
    expect here.flat_map(piece => piece.second.map(item => item.value)).sorted()
      == values_at(second, lot)
  }
}

test "a gap is a piece too" {
  pieces = overlay(numbered([(5, 1), (1, 0)]), numbered([(6, 2)]))
  expect pieces.map(piece => (piece.span.start, piece.first.size, piece.second.size))
    == [(0, 0, 0), (1, 1, 0), (2, 0, 0), (5, 1, 0), (6, 1, 1), (7, 0, 1)]
}

test "each lot is in one zone, which has just the ranges that cover it" (a: List<(Small, Small)>) {
  items = numbered(a)
  zones = zones_of(items)
  for lot in List.filled_by(20, i => i) + [numbers.all_lots.end - 1] {
    here = zones.filter(zone => zone.span.has(lot))
    expect here.size == 1
    expect here[0].items.map(item => item.value).sorted() == values_at(items, lot)
  }
}
