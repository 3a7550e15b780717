// The hints that a stretch is missing between two border towns.
import server/scenarios { Peers, run_command }
import ../helpers/configs {
  declare, declare_renames, declare_stretches, line_road, one_border_twice, stretch,
}
import ../helpers/counties { Counties, on_line_road, segment }
import ../helpers/runs {
  both_segments, expect_config_accepted, expect_config_refused, expect_refresh, findings_in,
  refresh_command,
}
import ../main { with_counties, with_example }

with scenarios
with Peers = Counties.new()

test "border towns can be repeated, and there needn't be any" {
  pairs = each("[]", one_border_twice)
  with_example(() => {
    declare("border_towns", pairs)
    expect_config_accepted()
  })
}

test "a border has to be between two different towns" {
  pairs = each(
    `[["Millton", "Fairview"], ["Mount Hope", "Mt. Hope"]]`,
    `[["Millton", "Fairview", "Oakton"]]`,
    `[["Millton", "Fairview", "Millton"]]`,
    `[["Millton", "Fairview", ""]]`,
    `[["Millton", " "]]`,
    `[["Millton", null]]`,
    `[["Millton", 3]]`,
    `[["Millton"]]`,
    `[[]]`,
    `[null]`,
    `["Millton", "Fairview"]`,
    `null`,
  )
  with_example(() => {
    declare("border_towns", pairs)
    expect_config_refused("border_towns")
  })
}

test "a lookalike is one line that changes nothing else, until a stretch makes it a conflict" {
  with_counties(() => {
    Peers.list_segments(
      [on_line_road("A1", 1, 49), on_line_road("A2", 51, 149)],
      [segment("B1", "County Line Road", 21, 199, "3", "Fairview")],
    )
    rows: List<Text> = [
      "FAIRVIEW,CO LINE RD,odd,21,199,birch/3",
      "MILLTON,CO LINE RD,odd,1,149,alder/1",
    ]
    without = expect_refresh(0, [], rows)

    declare("border_towns", one_border_twice)
    hint = "lookalike: FAIRVIEW, CO LINE RD, odd 21-149: birch/3, but alder/1 in MILLTON"
    expect expect_refresh(0, [hint], rows).stdout.replace("{hint}\n", "") == without.stdout

    declare_stretches([
      stretch("S-1", 1, 99, [line_road, line_road.replace("Millton", "Fairview")]),
    ])
    later_segments = "birch segment B1 names birch/3; alder segment A2 names alder/1"
    _ = expect_refresh(
      1,
      [
        "conflict: FAIRVIEW, CO LINE RD, odd 21-49: {both_segments}",
        "conflict: FAIRVIEW, CO LINE RD, odd 51-99: {later_segments}",
        "conflict: MILLTON, CO LINE RD, odd 21-49: {both_segments}",
        "conflict: MILLTON, CO LINE RD, odd 51-99: {later_segments}",
        hint.replace("21-149", "101-149"),
      ],
      [
        "FAIRVIEW,CO LINE RD,odd,1,19,alder/1",
        "FAIRVIEW,CO LINE RD,odd,101,199,birch/3",
        "MILLTON,CO LINE RD,odd,1,19,alder/1",
        "MILLTON,CO LINE RD,odd,101,149,alder/1",
      ],
    )
  })
}

test "lookalikes follow unlisted names, count former names, and sort by number before town" {
  with_counties(() => {
    Peers.list_segments(
      [
        segment("A1", "Mill Road", 1, 19, "1", "Fairview"),
        segment("A2", "Mill Road", 2, 8, "1", "Fairview"),
        segment("A3", "Mill Road", 1, 19, "2", "Ashby"),
      ],
      [
        segment("B1", "Mill Road", 11, 13, "3"),
        segment("B2", "Mill Road", 2, 8, "3"),
        segment("B3", "Mill Road", 1, 9, "4", "Oakton"),
        segment("B4", "Mill Road", 11, 11, "5", "Oakton"),
      ],
    )
    declare_renames([("Mill Road", "King Blvd")])
    declare(
      "border_towns",
      `[["Oakton", "Fairview"], ["Fairview", "Millton"], ["Ashby", "Nowhere"]]`,
    )
    expect findings_in(run_command(refresh_command)) == [
      "unlisted_name: MILLTON, KING BLVD",
      "lookalike: FAIRVIEW, MILL RD, odd 1-9: alder/1, but birch/4 in OAKTON",
      "lookalike: FAIRVIEW, MILL RD, odd 11-13: alder/1, but birch/3 in MILLTON",
      "lookalike: FAIRVIEW, MILL RD, odd 11-11: alder/1, but birch/5 in OAKTON",
      "lookalike: FAIRVIEW, MILL RD, even 2-8: alder/1, but birch/3 in MILLTON",
    ]
  })
}
