import ./samples { agreed, listed }

fn gap_lines(
  claims: [Ranged<Claim>],
  agreements: [Ranged<Agreement>] = [],
  roster: Roster = :any_station,
  fill_gaps: GapSize = 10,
) -> List<Text> {
  of_whole_gaps(claims, agreements, roster, fill_gaps)
    .map(gap => "{gap.span.start}..{gap.span.end} {gap.value else "none"}")
}

test "a gap can be filled up to the limit, and there's none beyond the listed lots" {
  expect gap_lines([listed(41, 50, "a"), listed(20, 30, "a"), listed(5, 10, "a")])
    == ["10..20 a", "30..41 none"]
  expect gap_lines([listed(5, 10, "a"), listed(10, 20, "a")], [agreed(0, 50, "a", "b")]) == []
  expect gap_lines([], [agreed(0, 50, "a", "b")]) == []
}

test "both neighbors need the same station, and one that's on the roster" {
  (below, above): (Station?, Station?) = each(("a", "b"), ("a", none), (none, "a"), (none, none))
  expect gap_lines([listed(0, 10, below), listed(20, 30, above)]) == ["10..20 none"]
  expect gap_lines([listed(0, 10, "a"), listed(20, 30, "a")], roster: :only(Set.of(["b"])))
    == ["10..20 none"]
}

test "a neighbor in conflict only counts once it's settled" {
  claims = [listed(0, 10, "b"), listed(9, 10, "a"), listed(20, 30, "a")]
  expect gap_lines(claims) == ["10..20 none"]
  expect gap_lines(claims, [agreed(9, 15, "a", "b")]) == ["10..20 a"]
}

test "an agreement for another station only stops a fill if it's on one of the gap's lots" {
  lot = each(8..22)
  expect gap_lines([listed(0, 10, "a"), listed(20, 30, "a")], [agreed(lot, lot + 1, "b", "a")])
    == [if 10 <= lot < 20 { "10..20 none" } else { "10..20 a" }]
}

test "the longest gap that there can be is measured without overflow" {
  end = numbers.all_lots.end
  expect gap_lines([listed(0, 1, "a"), listed(end - 1, end, "a")], fill_gaps: Int.max_value())
    == ["1..{end - 1} a"]
}
