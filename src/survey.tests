import ./numbers { Lot, Span }

fn listed(start: Lot, end: Lot, station: Station?) -> Ranged<Claim> {
  Ranged { span: Span { start, end }, value: Claim { county: "alder", segment: "1", station } }
}

fn agreed(start: Lot, end: Lot, station: Station, instead_of: Station) -> Ranged<Agreement> {
  Ranged {
    span: Span { start, end },
    value: Agreement { id: "BA-1", station, instead_of: [instead_of] },
  }
}

fn Survey.row_lines(self) -> List<Text> {
  @coverage.rows.map(row => "{row.span.start}..{row.span.end} {row.value}")
}

fn Survey.finding_lines(self) -> List<Text> {
  @findings.map(found => "{found.piece.span.start}..{found.piece.span.end} {found.kind.name}")
}

test "gaps are found between listed lots, and not before or after them" {
  found =
    survey([listed(30, 40, none), listed(10, 20, "a")], [agreed(0, 50, "a", "b")], :any_station)
  expect found.row_lines() == ["10..20 a"]
  expect found.finding_lines() == ["20..30 gap", "30..40 unassigned"]
}

test "only the lots that overlap are in conflict" {
  found = survey([listed(0, 30, "a"), listed(10, 11, "b"), listed(30, 40, "b")], [], :any_station)
  expect found.row_lines() == ["0..10 a", "11..30 a", "30..40 b"]
  expect found.finding_lines() == ["10..11 conflict"]
}

test "an agreement settles only the lots that it covers" {
  found =
    survey([listed(0, 20, "a"), listed(10, 30, "b")], [agreed(15, 25, "a", "b")], :any_station)
  expect found.row_lines() == ["0..10 a", "15..20 a", "20..30 b"]
  expect found.finding_lines() == ["10..15 conflict", "15..20 settled", "20..25 against_agreement"]
}

test "an agreement on a side that nobody lists adds nothing" {
  found = survey([], [agreed(0, 10, "a", "b")], :any_station)
  expect found.row_lines().is_empty() and found.findings.is_empty()
}
