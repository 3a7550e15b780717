import ./numbers { Lot, Span }
import ./samples { agreed, listed }

fn Survey.row_lines(self) -> List<Text> {
  @coverage.rows.map(row => "{row.span.start}..{row.span.end} {row.value}")
}

fn Survey.finding_lines(self) -> List<Text> {
  @findings.map(found => "{found.span.start}..{found.span.end} {found.kind.name}")
}

test "gaps are found between listed lots, and not before or after them" {
  found =
    survey([listed(30, 40, none), listed(10, 20, "a")], [agreed(0, 50, "a", "b")], :any_station)
  expect found.row_lines() == ["10..20 a"]
  expect found.finding_lines() == ["20..30 gap", "30..40 unassigned"]
}

test "only the lots that overlap are in conflict" {
  found = survey([listed(0, 30, "a"), listed(10, 11, "b"), listed(30, 40, "b")], [], :any_station)
  expect found.row_lines() == ["0..10 a", "11..30 a", "30..40 b"]
  expect found.finding_lines() == ["10..11 conflict"]
}

test "an agreement settles only the lots that it covers" {
  found =
    survey([listed(0, 20, "a"), listed(10, 30, "b")], [agreed(15, 25, "a", "b")], :any_station)
  expect found.row_lines() == ["0..10 a", "15..20 a", "20..30 b"]
  expect found.finding_lines() == ["10..15 conflict", "15..20 settled", "20..25 against_agreement"]
}

test "an agreement on a side that nobody lists adds nothing" {
  found = survey([], [agreed(0, 10, "a", "b")], :any_station)
  expect found.row_lines().is_empty() and found.findings.is_empty()
}

fn filling(start: Lot, end: Lot, station: Station) -> Coverage {
  var fills = Coverage.new()
  fills.add(Span { start, end }, station)
  fills
}

test "a filled gap merges with its neighbors, and has one finding in the place of its gaps" {
  claims = [listed(0, 10, "a"), listed(20, 30, "a"), listed(40, 50, none)]
  var found = survey(claims, [agreed(5, 15, "a", "b")], :any_station)
  expect found.finding_lines() == ["10..15 gap", "15..20 gap", "30..40 gap", "40..50 unassigned"]

  found.fill(filling(10, 20, "a"))
  expect found.row_lines() == ["0..30 a"]
  expect found.finding_lines() == ["10..20 filled", "30..40 gap", "40..50 unassigned"]
}

test "the rest of a gap that's filled in part is still reported, with its agreements" {
  claims = [listed(0, 10, "a"), listed(20, 30, "a")]
  var found = survey(claims, [agreed(15, 25, "a", "b")], :any_station)
  found.fill(filling(12, 17, "a"))
  expect found.row_lines() == ["0..10 a", "12..17 a", "20..30 a"]
  expect found.finding_lines() == ["10..12 gap", "12..17 filled", "17..20 gap"]
  expect found.findings.map(finding => finding.agreements.size) == [0, 0, 1]
}
