// Renames and agreements on names that nobody lists. A stretch's are in stretches.tests.
import server/scenarios { Peers, read_file, run_command }
import ../helpers/blocks { first_filled, first_gap, join_blocks, list_main_street }
import ../helpers/configs {
  agreement, declare_agreements, declare_fill_gaps, declare_renames, declare_renames_in_towns,
  declare_stretches, for_callers, line_road, main_street, mill_road, stretch,
}
import ../helpers/counties { Counties, for_county, on_main, segment }
import ../helpers/runs {
  expect_refresh, findings_in, header, main_st, oak_row, refresh_command, row,
}
import ../main { with_counties }

with scenarios
with Peers = Counties.new()

// ## Renames that lead to no listed name

fn list_mill_and_king() {
  Peers.list_segments(
    [segment("A1", "Mill Road", 1, 99, "1")],
    [segment("B1", "King Blvd", 1, 99, "3")],
  )
}

test "a rename to a mistyped street is reported, and is still applied" {
  with_counties(() => {
    list_mill_and_king()
    declare_renames([("Mill Road", "Kign Boulevard")])
    run = run_command(refresh_command)
    expect run.exit_code == 1 and findings_in(run) == ["unlisted_name: MILLTON, KIGN BLVD"]
    expect run.stdout.contains(", 1 unlisted_name\n")
    expect read_file("tables/candidate.csv")
      == header
        + "MILLTON,KIGN BLVD,odd,1,99,alder/1\n"
        + "MILLTON,KING BLVD,odd,1,99,birch/3\n"
        + "MILLTON,MILL RD,odd,1,99,alder/1\n"
  })
}

test "a rename in a mistyped town is reported" {
  with_counties(() => {
    list_mill_and_king()
    declare_renames_in_towns([("Milton", "Mill Road", "King Boulevard")])
    run = run_command(refresh_command)
    expect run.exit_code == 1 and findings_in(run) == ["unlisted_name: MILTON, KING BLVD"]
  })
}

test "only the last name of a chain of renames needs a house" {
  mill = segment("A1", "Mill Road", 1, 99, "1")
  king = segment("B1", "King Blvd", 101, 199, "3")
  chain: List<(Text, Text)> = [("Mill Road", "Dam Road"), ("Dam Road", "King Blvd")]
  birch: List<Text> = each([king], [king, segment("B2", "Unity Way", 0, 0, "3")])
  with_counties(() => {
    Peers.list_segments([mill], birch)
    declare_renames(chain)
    taken_up = run_command(refresh_command)
    expect taken_up.exit_code == 0 and findings_in(taken_up) == []

    declare_renames(chain + [("King Blvd", "Unity Way")])
    run = run_command(refresh_command)
    expect run.exit_code == 1 and findings_in(run) == ["unlisted_name: MILLTON, UNITY WAY"]
  })
}

// Neither table is in alphabetical order.
table Town | spelling: Str | in_table: Str {
  milton   | "Milton"      | "MILTON"
  millton  | "Millton"     | "MILLTON"
}

table Street | spelling: Str    | in_table: Str {
  unity      | "Unity Way"      | "UNITY WAY"
  king_long  | "King Boulevard" | "KING BLVD"
  king_short | "king blvd."     | "KING BLVD"
  mill       | "Mill Road"      | "MILL RD"
  dam        | "Dam Road"       | "DAM RD"
}

data Renamed { town: Town, former: Street, current: Street }
data Named { is_alder: Bool, town: Town, street: Street, has_houses: Bool }
type SomeRenames = List<Renamed> where it.size <= 6
type SomeNames = List<Named> where it.size <= 6

fn Renamed.changes_name(self) -> Bool { @former.in_table != @current.in_table }

fn final_name(town: Town, street: Street, renames: [Renamed]) -> Text {
  next = renames.first_where(one => {
    one.changes_name() and one.town == town and one.former.in_table == street.in_table
  }) else return street.in_table

  final_name(town, next.current, renames)
}

// Leaves out the renames that would give a name two current names or make a circle, since a config
// with those is refused.
fn acceptable(drawn: [Renamed]) -> List<Renamed> {
  var kept = List<Renamed>()
  for one in drawn {
    is_new = final_name(one.town, one.former, kept) == one.former.in_table
    is_circle = final_name(one.town, one.current, kept) == one.former.in_table
    if not one.changes_name() or (is_new and not is_circle) { kept.push(one) }
  }

  kept
}

test "whatever is renamed and listed, just the final names that have no house are reported" (
  drawn: SomeRenames,
  named: SomeNames,
) {
  renames = acceptable(drawn)
  var expected = List<Text>()
  for town in Town.all {
    for name in Set.of(Street.all.map(street => copy street.in_table)) {
      is_final = renames.any(one => {
        one.changes_name() and one.town == town and final_name(town, one.former, renames) == name
      })

      has_house =
        named.any(one => one.has_houses and one.town == town and one.street.in_table == name)
      if is_final and not has_house { expected.push("unlisted_name: {town.in_table}, {name}") }
    }
  }

  // Every house is for one station, so there's nothing else to find.
  var alder: List<Text> = [segment("A", "Elm St", 1, 1, "1")]
  var birch: List<Text> = [segment("B", "Ash St", 1, 1, "1")]
  for at, one in named {
    number = if one.has_houses { 1 } else { 0 }
    edit listed = if one.is_alder { alder } else { birch }
    listed.push(
      for_county(
        "cedar",
        segment("{at}", one.street.spelling, number, number, "1", one.town.spelling),
      )
    )
  }

  with_counties(() => {
    Peers.list_segments(alder, birch)
    declare_renames_in_towns(renames.map(one => {
      (one.town.spelling, one.former.spelling, one.current.spelling)
    }))

    run = run_command(refresh_command)
    expect findings_in(run) == expected.sorted()
    expect run.stdout.contains(", {expected.size} unlisted_name\n")
    expect run.exit_code == if expected.is_empty() { 0 } else { 1 }
  })
}

// ## Agreements on names that nobody lists

test "an agreement on a mistyped street or town is reported, and changes no row" {
  (street, town, in_table) =
    each(("Mian St", "Millton", "MILLTON, MIAN ST"), ("Main St", "Milton", "MILTON, MAIN ST"))
  with_counties(() => {
    list_main_street([on_main("A2", 201, 245)])
    declare_agreements([agreement("G-1", street, 147, 199, town: town)])
    declare_fill_gaps(49)
    run = expect_refresh(
      1,
      [first_filled, "unlisted_name: {in_table}: agreement G-1"],
      [row(main_st, 101, 245), oak_row],
    )
    expect run.stdout.contains(" 1 unlisted_name, 1 filled\n")
  })
}

test "an agreement under a former name of a listed street isn't reported" {
  with_counties(() => {
    list_main_street([on_main("A2", 201, 245)])
    declare_renames([("Mill Rd", "Main St")])
    declare_agreements([agreement("G-1", "Mill Rd", 147, 199)])
    declare_fill_gaps(49)
    expect findings_in(run_command(refresh_command)) == ["{first_gap}: agreement G-1 names birch/3"]
  })
}

test "nor is one on a listed street's empty side, or on a name that's only for callers" {
  agreed = each(agreement("G-1", "Main St", 2, 98), agreement("G-1", "Mill Rd", 147, 199))
  with_counties(() => {
    join_blocks("Main St", [stretch("S-1", 101, 109, [main_street, for_callers(mill_road)])])
    declare_agreements([agreed])
    run = run_command(refresh_command)
    expect run.exit_code == 0 and findings_in(run) == [first_filled]
  })
}

test "agreements' names are given once, by their current name, and after a rename's" {
  with_counties(() => {
    list_main_street([])
    agreed = [
      agreement("G-2", "Mill Road", 147, 199),
      agreement("G-2", "King Blvd", 147, 199),
      agreement("G-10", "King Blvd", 147, 199),
      agreement("", "King Blvd", 147, 199),
      agreement("G-3", "Ash St", 147, 199, town: "Oakton"),
      agreement("G-4", "Ash St", 147, 199),
    ]
    declare_renames([("Mill Road", "King Blvd")])
    declare_agreements(agreed)
    declare_stretches([stretch("S-1", 101, 109, [main_street, line_road])])
    run = run_command(refresh_command)
    expect findings_in(run) == [
      "unlisted_name: MILLTON, ASH ST: agreement G-4",
      "unlisted_name: MILLTON, CO LINE RD: stretch S-1",
      "unlisted_name: MILLTON, KING BLVD",
      "unlisted_name: MILLTON, KING BLVD: agreement ",
      "unlisted_name: MILLTON, KING BLVD: agreement G-10",
      "unlisted_name: MILLTON, KING BLVD: agreement G-2",
      "unlisted_name: OAKTON, ASH ST: agreement G-3",
    ]
    expect run.exit_code == 1 and run.stdout.contains(", 7 unlisted_name\n")
  })
}
