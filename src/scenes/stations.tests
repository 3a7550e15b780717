// The config's list of real stations.
import server/scenarios { CommandResult, Peers, read_file, run_command, write_file }
import ../helpers/configs { agreement, declare, declare_agreements, two_stations }
import ../helpers/counties { Counties, for_county, segment }
import ../helpers/runs {
  expect_config_accepted, expect_config_refused, findings_in, header, id_in, promote_command,
  refresh_command,
}
import ../main { with_counties }

with scenarios
with Peers = Counties.new()

test "stations can be of any county, and can be repeated" {
  listed = each(`["alder/1", "birch/3", "cedar/4", "alder/1"]`, `["alder/N/A"]`)
  with_counties(() => {
    declare("stations", listed)
    expect_config_accepted()
  })
}

test "a list of stations has at least one, and each has a county and a code" {
  listed = each(
    `[]`,
    `null`,
    `"alder/1"`,
    `["alder/1", "3"]`,
    `["alder/1", 3]`,
    `[""]`,
    `["/3"]`,
    `["alder/"]`,
    `["alder/ "]`,
  )
  with_counties(() => {
    declare("stations", listed)
    expect_config_refused("stations")
  })
}

test "an agreement has to pick a listed station, spelled exactly" {
  with_counties(() => {
    declare_agreements([agreement("BA-77", "Oak St", 1, 19, each("Birch/3", "Brich/3"))])
    expect_config_accepted()

    declare("stations", two_stations)
    expect_config_refused("BA-77")
  })
}

test "an agreement can pass over a station that isn't listed" {
  with_counties(() => {
    declare_agreements([agreement("BA-77", "Oak St", 1, 19, instead_of: "alder/N/A")])
    declare("stations", two_stations)
    expect_config_accepted()
  })
}

fn list_oak_street() {
  Peers.list_segments(
    [segment("A1", "Oak St", 1, 19, "N/A")],
    [segment("B1", "Oak St", 11, 29, "3")],
  )
}

test "an unknown station gets no rows, and still conflicts with a real one" {
  with_counties(() => {
    list_oak_street()
    declare("stations", two_stations)
    run = run_command(refresh_command)
    expect read_file("tables/candidate.csv") == header + "MILLTON,OAK ST,odd,21,29,birch/3\n"
    expect run.exit_code == 1
      and findings_in(run) == [
        "unknown_station: MILLTON, OAK ST, odd 1-9: alder segment A1 names alder/N/A",
        "conflict: MILLTON, OAK ST, odd 11-19: alder segment A1 names alder/N/A; birch segment B1 names birch/3",
      ]
    expect run.stdout.lines().has(
      "findings: 1 conflict, 0 unassigned, 0 gap, 0 against_agreement, 0 settled, 1 unknown_station, 0 unlisted_name"
    )
  })
}

test "an agreement settles a conflict with an unknown station, but doesn't get its other numbers" {
  with_counties(() => {
    list_oak_street()
    declare_agreements([agreement("BA-77", "Oak St", 1, 19, instead_of: "alder/N/A")])
    declare("stations", two_stations)
    run = run_command(refresh_command)
    expect read_file("tables/candidate.csv") == header + "MILLTON,OAK ST,odd,11,29,birch/3\n"
    expect run.exit_code == 1
      and findings_in(run) == [
        "unknown_station: MILLTON, OAK ST, odd 1-9: alder segment A1 names alder/N/A; agreement BA-77 names birch/3",
        "settled: MILLTON, OAK ST, odd 11-19: alder segment A1 names alder/N/A; birch segment B1 names birch/3; agreement BA-77 names birch/3",
      ]
  })
}

test "a station of a mistyped county is unknown, if the stations are listed" {
  county_name = each("Brich", "Birch")
  with_counties(() => {
    Peers.list_segments(
      [segment("A1", "Elm St", 1, 9, "1")],
      [for_county(county_name, segment("B1", "Oak St", 1, 9, "3"))],
    )
    expect run_command(refresh_command).exit_code == 0

    declare("stations", two_stations)
    run = run_command(refresh_command)
    expect run.exit_code == 1
      and findings_in(run)
        == ["unknown_station: MILLTON, OAK ST, odd 1-9: birch segment B1 names {county_name}/3"]
  })
}

test "an unknown station in the table in use is a loss like any other" {
  id = "98ec76ffb96270b9-529cd0e3cd71da10"
  loss = "change: MILLTON, OAK ST, odd 1-9: alder/N/A -> none\n"
  with_counties(() => {
    write_file(
      "tables/table.csv",
      header + "MILLTON,OAK ST,odd,1,9,alder/N/A\nMILLTON,OAK ST,odd,21,29,birch/3\n",
    )
    list_oak_street()
    declare("stations", two_stations)
    review = run_command(refresh_command)
    expect review.stdout.contains(loss) and id_in(review) == id

    run = run_command(promote_command(id))
    expect run.exit_code == 5 and run.stdout == loss and run.stderr.contains("--allow-losses")
    expect run_command(promote_command(id) + " --allow-losses")
      == CommandResult { stdout: "changes: 1 range, 1 left with no station\npromoted: {id}\n" }
  })
}
