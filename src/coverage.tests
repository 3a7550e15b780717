test "rows are joined only if they touch and have the same station" {
  var coverage = Coverage.new()
  coverage.add(Span { start: 0, end: 2 }, "alder/1")
  coverage.add(Span { start: 2, end: 4 }, "alder/1")
  coverage.add(Span { start: 5, end: 6 }, "alder/1")
  coverage.add(Span { start: 6, end: 7 }, "birch/1")
  expect coverage.rows.map(row => "{row.span.start}..{row.span.end} {row.value}")
    == ["0..4 alder/1", "5..6 alder/1", "6..7 birch/1"]
}
