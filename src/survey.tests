import ./samples { agreed, finding_lines, listed, row_lines }

test "gaps are found between listed lots, and not before or after them" {
  found =
    survey([listed(30, 40, none), listed(10, 20, "a")], [agreed(0, 50, "a", "b")], :any_station)
  expect row_lines(found) == ["10..20 a"]
  expect finding_lines(found) == ["20..30 gap", "30..40 unassigned"]
}

test "only the lots that overlap are in conflict" {
  found = survey([listed(0, 30, "a"), listed(10, 11, "b"), listed(30, 40, "b")], [], :any_station)
  expect row_lines(found) == ["0..10 a", "11..30 a", "30..40 b"]
  expect finding_lines(found) == ["10..11 conflict"]
}

test "an agreement settles only the lots that it covers" {
  found =
    survey([listed(0, 20, "a"), listed(10, 30, "b")], [agreed(15, 25, "a", "b")], :any_station)
  expect row_lines(found) == ["0..10 a", "15..20 a", "20..30 b"]
  expect finding_lines(found) == ["10..15 conflict", "15..20 settled", "20..25 against_agreement"]
}

test "an agreement on a side that nobody lists adds nothing" {
  found = survey([], [agreed(0, 10, "a", "b")], :any_station)
  expect row_lines(found).is_empty() and found.findings.is_empty()
}
