// Houses that go by several names.
import server/scenarios { Peers, run_command }
import ../helpers/configs {
  agreement, county_road, declare, declare_agreements, declare_renames, declare_renames_in_towns,
  declare_stretches, for_callers, king_boulevard, line_road, mill_road, stretch,
}
import ../helpers/counties { Counties, for_county, on_county_road, on_line_road, segment }
import ../helpers/runs {
  both_segments, expect_config_accepted, expect_config_refused, expect_refresh, findings_in,
  refresh_command, under_both,
}
import ../main { with_counties, with_example }

with scenarios
with Peers = Counties.new()

test "stretches can be reversed, repeated or on both sides, and there needn't be any" {
  border = stretch("S-1", 99, 1, [line_road, county_road])
  king_again = king_boulevard.replace("Blvd", "Boulevard")
  renamed = stretch("S-2", 1, 100, [king_boulevard, for_callers(mill_road), king_again], "both")
  stretches: List<Text> = each([], [border, border, renamed])
  with_example(() => {
    declare_stretches(stretches)
    expect_config_accepted()
  })
}

test "a stretch with a blank name, too few names or an end on the other side is refused by its id" {
  hope = `{"town": "Mount Hope", "street": "County Road 12"}`
  wrong = each(
    stretch("S-77", 1, 99, [hope, `{"town": "Mt. Hope", "street": "CR 12"}`]),
    stretch("S-77", 1, 99, [hope, for_callers(hope)]),
    stretch("S-77", 1, 99, [line_road], "both"),
    stretch("S-77", 1, 99, []),
    stretch("S-77", 1, 100, [line_road, county_road]),
    stretch("S-77", 1, 98, [line_road, county_road], "even"),
    stretch("S-77", 2, 98, [line_road, county_road, `{"town": "Oakton", "street": " "}`], "even"),
    stretch("S-77", 1, 99, [line_road, county_road, `{"town": "", "street": "Border Rd"}`]),
  )
  with_example(() => {
    declare_stretches([stretch("S-1", 99, 1, [line_road, county_road]), wrong])
    expect_config_refused("S-77")
  })
}

test "a stretch that's malformed, or a null list of them, is refused" {
  border = "[{stretch("S-1", 1, 99, [line_road, for_callers(county_road)])}]"
  (wrong, message): (Text, Str) = each(
    ("null", "stretches"),
    (border.replace("odd", "left"), "side must be odd, even or both"),
    (border.replace("99", "-1"), "to must be"),
    (border.replace("callers_only", "caller_only"), "caller_only"),
  )
  with_example(() => {
    declare("stretches", wrong)
    expect_config_refused(message)
  })
}

test "houses that a stretch joins are a conflict under each name, and the others stay apart" {
  has_even_side = each(false, true)
  stretches: List<Text> = each(
    [stretch("S-1", 99, 1, [line_road, county_road])],
    [
      stretch("S-2", 61, 99, [county_road, line_road]),
      stretch("S-1", 1, 59, [line_road, county_road]),
      stretch("S-1", 1, 59, [line_road, county_road]),
      stretch("S-3", 55, 75, [line_road, county_road]),
    ],
  )
  var alder: List<Text> = [on_line_road("A1", 1, 149)]
  var rows: List<Text> = [
    "FAIRVIEW,CO RD 12,odd,1,49,alder/1",
    "FAIRVIEW,CO RD 12,odd,101,199,birch/3",
    "MILLTON,CO LINE RD,odd,1,49,alder/1",
    "MILLTON,CO LINE RD,odd,101,149,alder/1",
  ]
  if has_even_side {
    alder.push(on_line_road("A2", 2, 98))
    rows.push("MILLTON,CO LINE RD,even,2,98,alder/1")
  }

  with_counties(() => {
    Peers.list_segments(alder, [on_county_road("B1", 51, 199)])
    declare_stretches(stretches)
    run = expect_refresh(1, under_both("conflict", "51-99: {both_segments}"), rows)
    expect run.stdout.contains("\nfindings: 2 conflict, ")
    expect run.stdout.contains("\nchange: FAIRVIEW, CO RD 12, odd 1-49: none -> alder/1\n")
  })
}

const agreement_on_county_road: Text = agreement("BA-1", "CR 12", 51, 149, town: "Fairview")

fn join_line_and_county_roads(agreements: [Text]) {
  Peers.list_segments([on_line_road("A1", 1, 149)], [on_county_road("B1", 51, 199)])
  declare_agreements(agreements)
  declare_stretches([stretch("S-1", 99, 1, [line_road, county_road])])
}

test "an agreement under one name settles the joined houses under both, and no others" {
  with_counties(() => {
    join_line_and_county_roads([agreement_on_county_road])
    _ = expect_refresh(
      0,
      under_both("settled", "51-99: {both_segments}; agreement BA-1 names birch/3"),
      [
        "FAIRVIEW,CO RD 12,odd,1,49,alder/1",
        "FAIRVIEW,CO RD 12,odd,51,199,birch/3",
        "MILLTON,CO LINE RD,odd,1,49,alder/1",
        "MILLTON,CO LINE RD,odd,51,99,birch/3",
        "MILLTON,CO LINE RD,odd,101,149,alder/1",
      ],
    )
  })
}

test "agreements under two names of a house that contradict each other settle nothing" {
  contrary = agreement("BA-2", "County Line Rd", 91, 99, "alder/1", "birch/3")
  agreed = "{both_segments}; agreement BA-1 names birch/3"
  settled = under_both("settled", "51-89: {agreed}")
  conflicts = under_both("conflict", "91-99: {agreed}; agreement BA-2 names alder/1")
  with_counties(() => {
    join_line_and_county_roads([agreement_on_county_road, contrary])
    _ = expect_refresh(
      1,
      [settled[0], conflicts[0], settled[1], conflicts[1]],
      [
        "FAIRVIEW,CO RD 12,odd,1,49,alder/1",
        "FAIRVIEW,CO RD 12,odd,51,89,birch/3",
        "FAIRVIEW,CO RD 12,odd,101,199,birch/3",
        "MILLTON,CO LINE RD,odd,1,49,alder/1",
        "MILLTON,CO LINE RD,odd,51,89,birch/3",
        "MILLTON,CO LINE RD,odd,101,149,alder/1",
      ],
    )
  })
}

test "stretches that share a name join all their names, number by number" {
  stretches = [
    stretch("S-1", 1, 69, [line_road, county_road]),
    stretch("S-2", 41, 99, [county_road, `{"town": "Oakton", "street": "Border Rd"}`]),
  ]
  is_reversed = each(false, true)
  with_counties(() => {
    Peers.list_segments(
      [on_line_road("A1", 1, 99)],
      [on_county_road("B2", 41, 49, ""), segment("B1", "Border Rd", 61, 99, "3", "Oakton")],
    )
    declare_stretches(if is_reversed { stretches.reversed() } else { stretches })
    _ = expect_refresh(
      1,
      under_both("conflict", "61-69: {both_segments}")
        + ["conflict: OAKTON, BORDER RD, odd 61-69: {both_segments}"],
      [
        "FAIRVIEW,CO RD 12,odd,1,59,alder/1",
        "FAIRVIEW,CO RD 12,odd,71,99,birch/3",
        "MILLTON,CO LINE RD,odd,1,59,alder/1",
        "MILLTON,CO LINE RD,odd,71,99,alder/1",
        "OAKTON,BORDER RD,odd,41,59,alder/1",
        "OAKTON,BORDER RD,odd,71,99,birch/3",
      ],
    )
  })
}

test "a stretch renames part of a street, and its unlisted name is reported unless it's for callers" {
  is_for_callers = each(false, true)
  findings: List<Text> = if is_for_callers {
    []
  } else {
    ["unlisted_name: MILLTON, MILL RD: stretch S-1"]
  }

  with_counties(() => {
    Peers.list_segments(
      [segment("A1", "King Blvd", 1, 99, "1"), segment("A2", "King Blvd", 2, 98, "1")],
      [segment("B1", "Mill Road", 101, 199, "3")],
    )
    old_name: Text = if is_for_callers { for_callers(mill_road) } else { mill_road }
    declare_stretches([stretch("S-1", 1, 100, [king_boulevard, old_name], "both")])
    run = expect_refresh(findings.size, findings, [
      "MILLTON,KING BLVD,odd,1,99,alder/1",
      "MILLTON,KING BLVD,even,2,98,alder/1",
      "MILLTON,MILL RD,odd,1,99,alder/1",
      "MILLTON,MILL RD,odd,101,199,birch/3",
      "MILLTON,MILL RD,even,2,98,alder/1",
    ])
    expect run.stdout.contains(", {findings.size} unlisted_name\n")
  })
}

test "a former name stands for its current one, whose joined numbers bound gaps but aren't listed" {
  alder = [on_line_road("A1", 1, 99)]
  old_pike = for_county("alder", segment("B1", "Old Pike", 1, 49, "1", "Fairview"))
  joined_row = "FAIRVIEW,CO RD 12,odd,1,99,alder/1"
  with_counties(() => {
    declare_renames_in_towns([("Fairview", "Old Pike", "CR 12")])
    declare_stretches([
      stretch("S-1", 1, 99, [line_road, county_road.replace("CR 12", "Old Pike")]),
    ])
    Peers.list_segments(alder, [old_pike])
    _ = expect_refresh(
      1,
      ["unlisted_name: FAIRVIEW, CO RD 12"],
      [joined_row, "FAIRVIEW,OLD PIKE,odd,1,99,alder/1", "MILLTON,CO LINE RD,odd,1,99,alder/1"],
    )

    Peers.list_segments(alder, [old_pike, on_county_road("B2", 201, 299)])
    _ = expect_refresh(
      1,
      ["gap: FAIRVIEW, CO RD 12, odd 101-199"],
      [
        joined_row,
        "FAIRVIEW,CO RD 12,odd,201,299,birch/3",
        "FAIRVIEW,OLD PIKE,odd,1,99,alder/1",
        "FAIRVIEW,OLD PIKE,odd,201,299,birch/3",
        "MILLTON,CO LINE RD,odd,1,99,alder/1",
      ],
    )
  })
}

test "unlisted names are given once, by their current name, and sorted with the renames'" {
  mistyped = county_road.replace("12", "21")
  with_counties(() => {
    Peers.list_segments([on_line_road("A1", 1, 99)], [on_county_road("B1", 1, 99)])
    declare_renames([("Mill Road", "King Blvd")])
    declare_stretches([
      stretch("S-2", 1, 9, [line_road, mill_road, king_boulevard, mistyped]),
      stretch("S-2", 11, 19, [line_road, mistyped]),
      stretch("S-10", 1, 9, [line_road, for_callers(mill_road), king_boulevard]),
      stretch("", 1, 9, [line_road, king_boulevard]),
      stretch("S-3", 2, 98, [line_road, for_callers(county_road)], "even"),
    ])
    run = run_command(refresh_command)
    expect findings_in(run) == [
      "unlisted_name: FAIRVIEW, CO RD 21: stretch S-2",
      "unlisted_name: MILLTON, CO LINE RD: stretch S-3",
      "unlisted_name: MILLTON, KING BLVD",
      "unlisted_name: MILLTON, KING BLVD: stretch ",
      "unlisted_name: MILLTON, KING BLVD: stretch S-10",
      "unlisted_name: MILLTON, KING BLVD: stretch S-2",
    ]
    expect run.exit_code == 1 and run.stdout.contains(", 6 unlisted_name\n")
  })
}
