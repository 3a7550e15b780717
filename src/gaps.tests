test "a lot that's in several gaps is only filled if they all have one station" {
  judged: [(Lot, Lot, Station?)] = [(0, 10, "a"), (2, 4, "a"), (5, 6, none), (8, 12, "b")]
  fills =
    unanimous(judged.map(((start, end, value)) => Ranged { span: Span { start, end }, value }))
  expect fills.rows.map(row => "{row.span.start}..{row.span.end} {row.value}")
    == ["0..5 a", "6..8 a", "10..12 b"]
}
