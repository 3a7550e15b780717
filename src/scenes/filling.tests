// Gaps that get their neighbors' station.
import server/scenarios { Peers, remove_file, run_command }
import ../helpers/blocks { first_filled, first_gap, join_blocks, list_main_street }
import ../helpers/configs {
  agreement, county_road, declare, declare_agreements, declare_fill_gaps, declare_renames,
  declare_stretches, for_callers, line_road, main_street, mill_road, one_border_twice, stretch,
  two_stations, undeclare,
}
import ../helpers/counties { Counties, for_county, on_county_road, on_main, segment }
import ../helpers/runs {
  both_segments, co_line_rd, co_rd_12, expect_config_accepted, expect_config_refused,
  expect_refresh, findings_in, id_in, main_st, oak_row, promote_command, refresh_command, refreshed,
  row, under_both,
}
import ../main { with_counties, with_example }

with scenarios
with Peers = Counties.new()

// ## Filling gaps

test "fill_gaps can be any whole number from 0, with or without a list of stations" {
  value = each("49", "0", "1000000", "{Int.max_value()}")
  has_stations = each(false, true)
  with_counties(() => {
    declare("fill_gaps", value)
    if has_stations { declare("stations", two_stations) }
    expect_config_accepted()
  })
}

test "any other fill_gaps is refused by name" {
  value = each("-1", "2.5", "null", "true", `"49"`, "[49]")
  with_example(() => {
    declare("fill_gaps", value)
    expect_config_refused("fill_gaps")
  })
}

fn list_three_blocks() {
  list_main_street([on_main("A2", 201, 245), on_main("A3", 301, 345)])
}

const both_filled: List<Text> = [first_filled, "filled: MILLTON, MAIN ST, odd 247-299: alder/1"]

test "gaps between one station's blocks are filled, unless they're one number too long" {
  with_counties(() => {
    list_three_blocks()
    declare_fill_gaps(27)
    expect expect_refresh(0, both_filled, [row(main_st, 101, 345), oak_row]).stdout
      .lines()
      .has(
        "findings: 0 conflict, 0 unassigned, 0 gap, 0 against_agreement, 0 settled, 0 unknown_station, 0 unlisted_name, 2 filled"
      )

    declare_fill_gaps(26)
    run = expect_refresh(
      1,
      [first_gap, "gap: MILLTON, MAIN ST, odd 247-299"],
      [row(main_st, 101, 145), row(main_st, 201, 245), row(main_st, 301, 345), oak_row],
    )
    expect run.stdout.contains(" 0 unlisted_name, 0 filled\n")
  })
}

test "a fill_gaps of 0 is the same as none" {
  with_counties(() => {
    list_three_blocks()
    without = run_command(refresh_command)
    declare_fill_gaps(0)
    expect run_command(refresh_command) == without and not without.stdout.contains("filled")
  })
}

test "a gap is filled by its neighbors' station, whichever county lists them" {
  block = on_main("B2", 201, 245, "3")
  for_alder = for_county("alder", on_main("B2", 201, 245))
  with_counties(() => {
    declare_fill_gaps(27)
    list_main_street([], [block])
    _ = expect_refresh(
      1,
      [first_gap],
      [row(main_st, 101, 145), row(main_st, 201, 245, "birch/3"), oak_row],
    )

    list_main_street([], [for_alder])
    _ = expect_refresh(0, [first_filled], [row(main_st, 101, 245), oak_row])

    list_main_street([on_main("A2", 102, 198, "2")], [for_alder])
    even_row = "MILLTON,MAIN ST,even,102,198,alder/2"
    _ = expect_refresh(0, [first_filled], [row(main_st, 101, 245), even_row, oak_row])
  })
}

test "a gap is filled once its neighbor is settled, unless an agreement in it names another station" {
  overlap =
    "MILLTON, MAIN ST, odd 141-145: alder segment A1 names alder/1; birch segment B2 names birch/3"
  settled = "settled: {overlap}; agreement BA-1 names alder/1"
  for_alder = agreement("BA-1", "Main St", 141, 179, "alder/1", "birch/3")
  with_counties(() => {
    list_main_street([on_main("A2", 201, 245)], [on_main("B2", 141, 145, "3")])
    declare_fill_gaps(27)
    _ = expect_refresh(
      1,
      ["conflict: {overlap}", first_gap],
      [row(main_st, 101, 139), row(main_st, 201, 245), oak_row],
    )

    declare_agreements([for_alder])
    _ = expect_refresh(0, [settled, first_filled], [row(main_st, 101, 245), oak_row])

    declare_agreements([for_alder, agreement("BA-2", "Main St", 191, 195)])
    _ = expect_refresh(
      1,
      [
        settled,
        "gap: MILLTON, MAIN ST, odd 147-179: agreement BA-1 names alder/1",
        "gap: MILLTON, MAIN ST, odd 181-189",
        "gap: MILLTON, MAIN ST, odd 191-195: agreement BA-2 names birch/3",
        "gap: MILLTON, MAIN ST, odd 197-199",
      ],
      [row(main_st, 101, 145), row(main_st, 201, 245), oak_row],
    )
  })
}

test "houses with no station aren't filled, and neither are the gaps beside them" {
  with_counties(() => {
    list_main_street([on_main("A2", 201, 245), on_main("A3", 171, 179, "")])
    declare_fill_gaps(27)
    _ = expect_refresh(
      1,
      [
        "gap: MILLTON, MAIN ST, odd 147-169",
        "unassigned: MILLTON, MAIN ST, odd 171-179: alder segment A3 names no station",
        "gap: MILLTON, MAIN ST, odd 181-199",
      ],
      [row(main_st, 101, 145), row(main_st, 201, 245), oak_row],
    )
  })
}

test "a former name gets the filled rows, and no lines of its own" {
  with_counties(() => {
    list_three_blocks()
    declare_renames([("Mill Road", "Main St")])
    declare_fill_gaps(27)
    mill_row = "MILLTON,MILL RD,odd,101,345,alder/1"
    _ = expect_refresh(0, both_filled, [row(main_st, 101, 345), mill_row, oak_row])
  })
}

test "filled numbers are losses when the gaps are no longer filled" {
  losses =
    ["147-199", "247-299"].map(range => "change: MILLTON, MAIN ST, odd {range}: alder/1 -> none")
  with_counties(() => {
    remove_file("tables/table.csv")
    list_three_blocks()
    declare_fill_gaps(27)
    expect run_command(promote_command(refreshed())).exit_code == 0

    undeclare("fill_gaps")
    review = run_command(refresh_command)
    expect review.stdout.lines().filter(line => line.starts_with("change: ")).join("\n")
      == losses.join("\n")
    expect run_command(promote_command(id_in(review))).exit_code == 5
    expect run_command(promote_command(id_in(review)) + " --allow-losses").exit_code == 0
  })
}

test "filled numbers can be lookalikes" {
  with_counties(() => {
    list_main_street(
      [on_main("A2", 201, 245)],
      [segment("B2", "Main St", 151, 159, "3", "Fairview")],
    )
    declare_fill_gaps(27)
    declare("border_towns", one_border_twice)
    expect findings_in(run_command(refresh_command)) == [
      first_filled,
      "lookalike: FAIRVIEW, MAIN ST, odd 151-159: birch/3, but alder/1 in MILLTON",
    ]
  })
}

// ## Filling gaps near stretches

fn line_stretch(from: Int, to: Int) -> Text {
  stretch("S-1", from, to, [line_road, for_callers(county_road)])
}

const line_road_filled = "filled: MILLTON, CO LINE RD, odd 147-199: alder/1"

// Filled numbers aren't listed, so a stretch that has no others is still reported.
const line_road_unlisted = "unlisted_name: MILLTON, CO LINE RD: stretch S-1"

test "within a stretch, a gap's neighbors can be listed under different names" {
  with_counties(() => {
    join_blocks(
      "County Line Rd",
      [line_stretch(1, 399)],
      [for_county("alder", on_county_road("B2", 301, 345, "1"))],
    )
    (first, second) =
      (under_both("filled", "147-199: alder/1"), under_both("filled", "247-299: alder/1"))
    _ = expect_refresh(
      0,
      [first[0], second[0], first[1], second[1]],
      [row(co_rd_12, 101, 345), row(co_line_rd, 101, 345), oak_row],
    )
  })
}

test "within a stretch, a conflict from another name stops a fill" {
  with_counties(() => {
    join_blocks("County Line Rd", [line_stretch(1, 399)], [on_county_road("B2", 145, 145)])
    conflicts = under_both("conflict", "145-145: {both_segments.replace("B1", "B2")}")
    open = under_both("gap", "147-199")
    _ = expect_refresh(
      1,
      [conflicts[0], open[0], conflicts[1], open[1]],
      [
        row(co_rd_12, 101, 143),
        row(co_rd_12, 201, 245),
        row(co_line_rd, 101, 143),
        row(co_line_rd, 201, 245),
        oak_row,
      ],
    )
  })
}

test "a house that's filled under one name is filled and reported under its others" {
  with_counties(() => {
    join_blocks("County Line Rd", [line_stretch(151, 159)])
    _ = expect_refresh(
      1,
      ["filled: FAIRVIEW, CO RD 12, odd 151-159: alder/1", line_road_filled, line_road_unlisted],
      [row(co_rd_12, 151, 159), row(co_line_rd, 101, 245), oak_row],
    )
  })
}

test "a house whose names' gaps have different stations gets neither, and the rest are filled" {
  with_counties(() => {
    join_blocks(
      "County Line Rd",
      [line_stretch(151, 159)],
      [on_county_road("B2", 101, 145), on_county_road("B3", 201, 245)],
    )
    _ = expect_refresh(
      1,
      [
        "filled: FAIRVIEW, CO RD 12, odd 147-149: birch/3",
        "gap: FAIRVIEW, CO RD 12, odd 151-159",
        "filled: FAIRVIEW, CO RD 12, odd 161-199: birch/3",
        "filled: MILLTON, CO LINE RD, odd 147-149: alder/1",
        "gap: MILLTON, CO LINE RD, odd 151-159",
        "filled: MILLTON, CO LINE RD, odd 161-199: alder/1",
        line_road_unlisted,
      ],
      [
        row(co_rd_12, 101, 149, "birch/3"),
        row(co_rd_12, 161, 245, "birch/3"),
        row(co_line_rd, 101, 149),
        row(co_line_rd, 161, 245),
        oak_row,
      ],
    )
  })
}

test "a stretch doesn't get numbers outside it filled, by bringing a neighbor" {
  with_counties(() => {
    join_blocks(
      "County Line Rd",
      [line_stretch(101, 145)],
      [for_county("alder", on_county_road("B2", 201, 245, "1"))],
    )
    _ = expect_refresh(
      1,
      ["gap: FAIRVIEW, CO RD 12, odd 147-199", line_road_filled],
      [row(co_rd_12, 101, 145), row(co_rd_12, 201, 245), row(co_line_rd, 101, 245), oak_row],
    )
  })
}

test "a stretch keeps numbers outside it from being filled, by disputing a neighbor" {
  with_counties(() => {
    join_blocks("County Line Rd", [line_stretch(145, 145)], [on_county_road("B2", 145, 145)])
    _ = expect_refresh(
      1,
      under_both("conflict", "145-145: {both_segments.replace("B1", "B2")}")
        + ["gap: MILLTON, CO LINE RD, odd 147-199"],
      [row(co_line_rd, 101, 143), row(co_line_rd, 201, 245), oak_row],
    )
  })
}

test "an agreement that a stretch brings into a gap only stops the fill of the stretch's numbers" {
  with_counties(() => {
    join_blocks("County Line Rd", [line_stretch(151, 159)])
    declare_agreements([agreement("BA-1", "CR 12", 51, 199, town: "Fairview")])
    run = run_command(refresh_command)
    expect findings_in(run).first_items(3) == [
      "filled: MILLTON, CO LINE RD, odd 147-149: alder/1",
      "gap: MILLTON, CO LINE RD, odd 151-159: agreement BA-1 names birch/3",
      "filled: MILLTON, CO LINE RD, odd 161-199: alder/1",
    ]
  })
}

test "a gap isn't filled for a station whose blocks on both sides were agreed away" {
  birch = [on_county_road("B2", 101, 145), on_county_road("B3", 201, 245)]
  both_names: List<Text> = [main_street, county_road]
  agreements = [agreement("BA-1", "Main St", 101, 145), agreement("BA-2", "Main St", 201, 245)]
  below = "101-145: alder segment A1 names alder/1; birch segment B2 names birch/3; agreement BA-1 names birch/3"
  above = "201-245: alder segment A2 names alder/1; birch segment B3 names birch/3; agreement BA-2 names birch/3"
  findings: List<Text> = [
    "settled: FAIRVIEW, CO RD 12, odd {below}",
    "filled: FAIRVIEW, CO RD 12, odd 147-199: birch/3",
    "settled: FAIRVIEW, CO RD 12, odd {above}",
    "settled: MILLTON, MAIN ST, odd {below}",
    first_gap,
    "settled: MILLTON, MAIN ST, odd {above}",
  ]
  with_counties(() => {
    join_blocks(
      "Main St",
      [stretch("S-1", 101, 145, both_names), stretch("S-2", 201, 245, both_names)],
      birch,
    )
    declare_agreements(agreements)
    _ = expect_refresh(1, findings, [
      row(co_rd_12, 101, 245, "birch/3"),
      row(main_st, 101, 145, "birch/3"),
      row(main_st, 201, 245, "birch/3"),
      oak_row,
    ])

    declare_stretches([stretch("S-1", 101, 245, both_names)])
    _ = expect_refresh(
      0,
      findings.map(line => line.replace(first_gap, first_filled.replace("alder/1", "birch/3"))),
      [row(co_rd_12, 101, 245, "birch/3"), row(main_st, 101, 245, "birch/3"), oak_row],
    )
  })
}

test "a gap beside a stretch's conflict is filled under none of its names" {
  border = stretch("S-1", 101, 145, [main_street, county_road])
  old_name = stretch("S-2", 151, 159, [for_callers(main_street), for_callers(mill_road)])
  stretches: List<Text> = each([border], [border, old_name])
  disputed = "101-145: {both_segments.replace("B1", "B2")}"
  with_counties(() => {
    join_blocks("Main St", stretches, [on_county_road("B2", 101, 145)])
    _ = expect_refresh(
      1,
      [
        "conflict: FAIRVIEW, CO RD 12, odd {disputed}",
        "conflict: MILLTON, MAIN ST, odd {disputed}",
        first_gap,
      ],
      [row(main_st, 201, 245), oak_row],
    )
  })
}

test "a gap is still filled if a stretch brings its neighbor the same station" {
  with_counties(() => {
    join_blocks(
      "Main St",
      [stretch("S-1", 101, 145, [main_street, county_road])],
      [for_county("alder", on_county_road("B2", 101, 145, "1"))],
    )
    _ = expect_refresh(
      0,
      [first_filled],
      [row(co_rd_12, 101, 145), row(main_st, 101, 245), oak_row],
    )
  })
}

test "a gap isn't filled around another station's block that a stretch puts in it" {
  with_counties(() => {
    join_blocks(
      "Main St",
      [stretch("S-1", 171, 179, [for_callers(main_street), county_road])],
      [on_county_road("B2", 171, 179)],
    )
    _ = expect_refresh(
      1,
      ["gap: MILLTON, MAIN ST, odd 147-169", "gap: MILLTON, MAIN ST, odd 181-199"],
      [
        row(co_rd_12, 171, 179, "birch/3"),
        row(main_st, 101, 145),
        row(main_st, 171, 179, "birch/3"),
        row(main_st, 201, 245),
        oak_row,
      ],
    )
  })
}
