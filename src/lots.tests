type Small = Int where 0 <= it <= 12

test "the runs are the longest that there are, in whatever order they're added" (
  added: List<(Small, Small)>,
) {
  var lots = Lots.new(), model = Set<Int>()
  for (a, b) in added {
    span = Span { start: min(a, b), end: max(a, b) + 1 }
    size_before = model.size
    for lot in span.start..span.end { model.add(lot) }
    expect lots.add(span) == (model.size > size_before)
  }

  runs = lots.runs.sorted_by(run => run.start)
  expect runs.flat_map(run => List.filled_by(run.end - run.start, i => run.start + i))
    == model.keys().sorted()
  for i in 1..runs.size { expect runs[i - 1].end < runs[i].start }
}
