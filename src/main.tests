// Runs the real main against two fake counties. The tests here are of the example and its config.
// Those of each other subject are in scenes/, and what they share is in helpers/.
import server/scenarios { Peers, read_file, run_command, write_file }
import ./helpers/configs { config_text, declare_renames_in_towns, undeclare }
import ./helpers/counties { Counties }
import ./helpers/runs {
  example_id, example_table, expect_config_refused, is_untouched, old_table, refresh_command,
}

with scenarios
with Peers = Counties.new()

// ## Running the tool

// Starts from the listings and the config in example/, with `old_table` in both files.
pub fn with_example(scene: fn()) {
  scenarios.run(
    main,
    autostart: false,
    files: [
      ("config.json", config_text()),
      ("tables/table.csv", old_table),
      ("tables/candidate.csv", old_table),
    ],
    scene,
  )
}

// The same, but the config only has the counties.
pub fn with_counties(scene: fn()) {
  with_example(() => {
    undeclare("former_names")
    undeclare("agreements")
    scene()
  })
}

// ## Refreshing

test "a refresh writes a candidate, lists findings and changes, and leaves the table alone" {
  with_example(() => {
    run = run_command(refresh_command)
    expect run.exit_code == 1 and run.stderr == ""
    expect run.stdout.lines() == [
      "listing: alder, edition 2027-01-04, 3 segments",
      "listing: birch, edition 118, 3 segments",
      "settled: MILLTON, CO LINE RD, odd 251-299: alder segment A1 names alder/1; birch segment B1 names birch/1; agreement BA-12 names birch/1",
      "conflict: MILLTON, KING BLVD, odd 91-99: alder segment A2 names alder/2; birch segment B2 names birch/3",
      "gap: MILLTON, N MAIN ST, odd 51-59",
      "change: FAIRVIEW, CO LINE RD, even 100-298: none -> birch/1",
      "change: MILLTON, CO LINE RD, odd 251-299: alder/1 -> birch/1",
      "change: MILLTON, KING BLVD, odd 1-89: none -> alder/2",
      "change: MILLTON, KING BLVD, odd 101-199: none -> birch/3",
      "change: MILLTON, KING BLVD, even 2-98: none -> alder/2",
      "change: MILLTON, MILL RD, odd 1-89: none -> alder/2",
      "change: MILLTON, MILL RD, odd 101-199: none -> birch/3",
      "change: MILLTON, MILL RD, even 2-98: none -> alder/2",
      "change: MILLTON, N MAIN ST, odd 1-49: none -> alder/1",
      "change: MILLTON, N MAIN ST, odd 61-99: none -> birch/3",
      "findings: 1 conflict, 0 unassigned, 1 gap, 0 against_agreement, 1 settled, 0 unknown_station, 0 unlisted_name",
      "changes: 10 ranges, 0 left with no station",
      "candidate: {example_id}",
    ]
    expect read_file("tables/candidate.csv") == example_table
    expect read_file("tables/table.csv") == old_table
  })
}

test "a refresh exits with 0 when every overlap is settled and there's no gap" {
  with_example(() => {
    Peers.edit_birch(`"from": 91`, `"from": 101`)
    Peers.edit_birch(`"from": 61`, `"from": 51`)
    expect run_command(refresh_command).exit_code == 0
  })
}

test "a mistake in the config is refused" {
  (from, to, message) = each(
    (`"agreements"`, `"agreement"`, "agreement"),
    (`"name": "birch"`, `"name": "alder"`, "both counties are called alder"),
    (
      `"counties": [`,
      `"counties": [{"name": "cedar", "url": "http://cedar.example"},`,
      "exactly two",
    ),
    (`"url": "http`, `"url": "ftp`, "isn't an http or https URL"),
    (`"to": 299`, `"to": 298`, "agreement BA-12 has to start and end on odd numbers"),
    (`"birch/1"`, `"1"`, "must be COUNTY/STATION"),
    (`["alder/1"]`, `[]`, "must name a station"),
    (`"Mill Road"`, `" "`, "blank name"),
  )
  with_example(() => {
    write_file("config.json", config_text().replace(from, to))
    run = run_command(refresh_command)
    expect run.exit_code == 2 and run.stderr.contains(message) and is_untouched()
  })
}

test "a mistake in the config is named before the folder is looked at" {
  (from, to, message) = each(
    (`"to": 299`, `"to": 298`, "BA-12"),
    (`"agreements"`, `"fill_gap": 49, "agreements"`, "fill_gap"),
  )
  with_example(() => {
    write_file("config.json", config_text().replace(from, to))
    expect_config_refused(message)
  })
}

test "former names that go in a circle are refused, however they're spelled" {
  with_counties(() => {
    declare_renames_in_towns([
      ("Millton", "Mill Road", "King Boulevard"),
      ("Millton", "King Blvd", "Dam Rd"),
      ("MILLTON", "Dam Road", "Mill Rd"),
    ])
    expect_config_refused("circle")
  })
}
