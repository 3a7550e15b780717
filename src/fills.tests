import ./numbers { Lot }
import ./samples { agreed, finding_lines, listed, row_lines }

test "a lot that's in several gaps is only filled if they all have one station" {
  judged: [(Lot, Lot, Station?)] = [(0, 10, "a"), (2, 4, "a"), (5, 6, none), (8, 12, "b")]
  fills =
    unanimous(judged.map(((start, end, value)) => Ranged { span: Span { start, end }, value }))
  expect fills.rows.map(row => "{row.span.start}..{row.span.end} {row.value}")
    == ["0..5 a", "6..8 a", "10..12 b"]
}

fn filling(start: Lot, end: Lot, station: Station) -> Coverage {
  var fills = Coverage.new()
  fills.add(Span { start, end }, station)
  fills
}

test "a filled gap merges with its neighbors, and has one finding in the place of its gaps" {
  claims = [listed(0, 10, "a"), listed(20, 30, "a"), listed(40, 50, none)]
  var found = survey.survey(claims, [agreed(5, 15, "a", "b")], :any_station)
  expect finding_lines(found) == ["10..15 gap", "15..20 gap", "30..40 gap", "40..50 unassigned"]

  add_to(edit found, filling(10, 20, "a"))
  expect row_lines(found) == ["0..30 a"]
  expect finding_lines(found) == ["10..20 filled", "30..40 gap", "40..50 unassigned"]
}

test "the rest of a gap that's filled in part is still reported, with its agreements" {
  claims = [listed(0, 10, "a"), listed(20, 30, "a")]
  var found = survey.survey(claims, [agreed(15, 25, "a", "b")], :any_station)
  add_to(edit found, filling(12, 17, "a"))
  expect row_lines(found) == ["0..10 a", "12..17 a", "20..30 a"]
  expect finding_lines(found) == ["10..12 gap", "12..17 filled", "17..20 gap"]
  expect found.findings.map(finding => finding.agreements.size) == [0, 0, 1]
}
