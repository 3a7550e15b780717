// These tests run the real main against two fake counties, which serve the listings in example/.
import codec
import json
import sha256
import tasks
import server/scenarios {
  CommandResult, Peers, check_all_or_nothing, check_concurrent, read_file, remove_file, run_command,
  write_file,
}
import ./helpers/configs {
  config_text, declare, declare_renames, declare_renames_in_towns, undeclare,
}
import ./helpers/counties { Counties }
import ./helpers/runs {
  example_id, example_table, expect_config_refused, findings_in, first_id, header, id_in,
  is_untouched, main_street_candidate, main_street_id, main_street_table, old_table,
  promote_command, refresh_command, refreshed,
}

with scenarios
with Peers = Counties.new()

// ## Running the tool

// Starts from the listings and the config in example/, with `old_table` in both files.
pub fn with_example(scene: fn()) {
  scenarios.run(
    main,
    autostart: false,
    files: [
      ("config.json", config_text()),
      ("tables/table.csv", old_table),
      ("tables/candidate.csv", old_table),
    ],
    scene,
  )
}

// The same, but the config only has the counties.
pub fn with_counties(scene: fn()) {
  with_example(() => {
    undeclare("former_names")
    undeclare("agreements")
    scene()
  })
}

// ## Refreshing

test "a refresh writes a candidate, lists findings and changes, and leaves the table alone" {
  with_example(() => {
    run = run_command(refresh_command)
    expect run.exit_code == 1 and run.stderr == ""
    expect run.stdout.lines() == [
      "listing: alder, edition 2027-01-04, 3 segments",
      "listing: birch, edition 118, 3 segments",
      "settled: MILLTON, CO LINE RD, odd 251-299: alder segment A1 names alder/1; birch segment B1 names birch/1; agreement BA-12 names birch/1",
      "conflict: MILLTON, KING BLVD, odd 91-99: alder segment A2 names alder/2; birch segment B2 names birch/3",
      "gap: MILLTON, N MAIN ST, odd 51-59",
      "change: FAIRVIEW, CO LINE RD, even 100-298: none -> birch/1",
      "change: MILLTON, CO LINE RD, odd 251-299: alder/1 -> birch/1",
      "change: MILLTON, KING BLVD, odd 1-89: none -> alder/2",
      "change: MILLTON, KING BLVD, odd 101-199: none -> birch/3",
      "change: MILLTON, KING BLVD, even 2-98: none -> alder/2",
      "change: MILLTON, MILL RD, odd 1-89: none -> alder/2",
      "change: MILLTON, MILL RD, odd 101-199: none -> birch/3",
      "change: MILLTON, MILL RD, even 2-98: none -> alder/2",
      "change: MILLTON, N MAIN ST, odd 1-49: none -> alder/1",
      "change: MILLTON, N MAIN ST, odd 61-99: none -> birch/3",
      "findings: 1 conflict, 0 unassigned, 1 gap, 0 against_agreement, 1 settled, 0 unknown_station, 0 unlisted_name",
      "changes: 10 ranges, 0 left with no station",
      "candidate: {example_id}",
    ]
    expect read_file("tables/candidate.csv") == example_table
    expect read_file("tables/table.csv") == old_table
  })
}

test "a refresh exits with 0 when every overlap is settled and there's no gap" {
  with_example(() => {
    Peers.edit_birch(`"from": 91`, `"from": 101`)
    Peers.edit_birch(`"from": 61`, `"from": 51`)
    expect run_command(refresh_command).exit_code == 0
  })
}

test "a mistake in the config is refused" {
  (from, to, message) = each(
    (`"agreements"`, `"agreement"`, "agreement"),
    (`"name": "birch"`, `"name": "alder"`, "both counties are called alder"),
    (
      `"counties": [`,
      `"counties": [{"name": "cedar", "url": "http://cedar.example"},`,
      "exactly two",
    ),
    (`"url": "http`, `"url": "ftp`, "isn't an http or https URL"),
    (`"to": 299`, `"to": 298`, "agreement BA-12 has to start and end on odd numbers"),
    (`"birch/1"`, `"1"`, "must be COUNTY/STATION"),
    (`["alder/1"]`, `[]`, "must name a station"),
    (`"Mill Road"`, `" "`, "blank name"),
  )
  with_example(() => {
    write_file("config.json", config_text().replace(from, to))
    run = run_command(refresh_command)
    expect run.exit_code == 2 and run.stderr.contains(message) and is_untouched()
  })
}

test "a mistake in the config is named before the folder is looked at" {
  (from, to, message) = each(
    (`"to": 299`, `"to": 298`, "BA-12"),
    (`"agreements"`, `"fill_gap": 49, "agreements"`, "fill_gap"),
  )
  with_example(() => {
    write_file("config.json", config_text().replace(from, to))
    expect_config_refused(message)
  })
}

test "former names that go in a circle are refused, however they're spelled" {
  with_counties(() => {
    declare_renames_in_towns([
      ("Millton", "Mill Road", "King Boulevard"),
      ("Millton", "King Blvd", "Dam Rd"),
      ("MILLTON", "Dam Road", "Mill Rd"),
    ])
    expect_config_refused("circle")
  })
}

// ## Promoting

test "the first candidate becomes the table, and then nothing would change" {
  with_example(() => {
    remove_file("tables/table.csv")
    expect run_command(promote_command(refreshed())) == CommandResult {
      stdout: "changes: 11 ranges, 0 left with no station\npromoted: {first_id}\n",
    }

    expect read_file("tables/table.csv") == example_table
    expect run_command(refresh_command).stdout.contains("\nchanges: 0 ranges,")
  })
}

test "a candidate that was replaced after its review isn't promoted" {
  with_example(() => {
    reviewed = refreshed()
    Peers.edit_birch(`"station": "3"`, `"station": "4"`)
    expect refreshed() != reviewed
    expect run_command(promote_command(reviewed)).exit_code == 5
    expect read_file("tables/table.csv") == old_table
  })
}

test "a candidate that has been cut short isn't promoted" {
  with_example(() => {
    write_file(
      "tables/candidate.csv",
      example_table.trim_suffix("MILLTON,N MAIN ST,odd,61,99,birch/3\n"),
    )
    expect run_command(promote_command() + " --allow-losses").exit_code == 5
    expect read_file("tables/table.csv") == old_table
  })
}

test "a new conflict only takes an address's station away if that's allowed" {
  with_example(() => {
    Peers.edit_birch(`"to": 251`, `"to": 241`)
    command = promote_command(refreshed())
    run = run_command(command)
    expect run.exit_code == 5 and read_file("tables/table.csv") == old_table
    expect run.stdout == "change: MILLTON, CO LINE RD, odd 241-249: alder/1 -> none\n"

    expect run_command(command + " --allow-losses").exit_code == 0
    expect read_file("tables/table.csv") == read_file("tables/candidate.csv")
  })
}

test "a street that was added to the table after the review isn't lost unnoticed" {
  with_example(() => {
    command = promote_command(refreshed())
    edited = old_table + "MILLTON,OAK ST,even,2,2,alder/1\n"
    write_file("tables/table.csv", edited)
    run = run_command(command)
    expect run.exit_code == 5 and read_file("tables/table.csv") == edited
    expect run.stdout == "" and run.stderr.contains("table.csv has changed")
    expect run_command(refresh_command).stdout
      .contains("\nchange: MILLTON, OAK ST, even 2-2: alder/1 -> none\n")
  })
}

test "a station that was changed in the table after the review isn't changed back unlisted" {
  with_example(() => {
    command = promote_command(refreshed())
    edited = old_table.replace("alder/1", "alder/7")
    write_file("tables/table.csv", edited)
    run = run_command(command + each("", " --allow-losses"))
    expect read_file("tables/table.csv") == edited
    expect run.exit_code == 5 and run.stderr.contains("table.csv has changed")
  })
}

test "a table that was only saved again since the review can still be replaced" {
  with_example(() => {
    command = promote_command(refreshed())
    write_file("tables/table.csv", old_table.replace("\n", "\r\n"))
    expect run_command(command).exit_code == 0 and read_file("tables/table.csv") == example_table
  })
}

test "a table whose rows were only split and reordered can be replaced, and then again" {
  reordered = header
    + "MILLTON,MAIN ST,even,2,98,alder/1\n"
    + "MILLTON,MAIN ST,odd,41,99,alder/1\n"
    + "MILLTON,MAIN ST,odd,1,39,alder/1\n"
  with_example(() => {
    write_file("tables/table.csv", reordered.replace("\n", "\r\n"))
    write_file("tables/candidate.csv", main_street_candidate)
    for ranges in [2, 0] {
      expect run_command(promote_command(main_street_id)) == CommandResult {
        stdout: "changes: {ranges} ranges, 0 left with no station\npromoted: {main_street_id}\n",
      }

      expect read_file("tables/table.csv") == main_street_candidate
      expect read_file("tables/candidate.csv") == main_street_candidate
    }
  })
}

test "allowing losses doesn't allow an edit to either file, and both stay as they were" {
  (in_use, candidate, message): (Text, Text, Str) = each(
    (main_street_table.replace("98,alder/1", "98,alder/7"), main_street_candidate, "changed"),
    (
      main_street_table,
      main_street_candidate.replace("1,9,birch/3", "1,9,birch/4"),
      main_street_id,
    ),
  )
  with_example(() => {
    write_file("tables/table.csv", in_use)
    write_file("tables/candidate.csv", candidate)
    run = run_command(promote_command(main_street_id) + " --allow-losses")
    expect run.exit_code == 5 and run.stdout == "" and run.stderr.contains(message)
    expect read_file("tables/table.csv") == in_use
      and read_file("tables/candidate.csv") == candidate
  })
}

test "an address that only moves to another station isn't a loss" {
  with_example(() => {
    expect run_command(promote_command(refreshed())) == CommandResult {
      stdout: "changes: 10 ranges, 0 left with no station\npromoted: {example_id}\n",
    }

    expect read_file("tables/table.csv") == example_table
  })
}

test "a candidate that gives an address two stations isn't promoted, even by its own id" {
  forged = example_table + "MILLTON,N MAIN ST,odd,49,49,birch/3\n"
  id = [forged, old_table].map(text => codec.hex(sha256.sha256(text)[..8])).join("-")
  with_example(() => {
    write_file("tables/candidate.csv", forged)
    run = run_command(promote_command(id) + " --allow-losses")
    expect run.exit_code == 4 and run.stderr.contains("candidate.csv is damaged")
    expect read_file("tables/table.csv") == old_table
  })
}

test "a kill, a power cut or a failing disk leaves the old table or the whole new one" {
  with_example(() => {
    write_file("tables/candidate.csv", example_table)
    check_all_or_nothing(promote_command())
  })
}

test "a refresh and a promotion at once act as if one ran after the other" {
  commands: [Text] = [refresh_command, promote_command()]
  first = each(0, 1)
  with_example(() => {
    write_file("tables/candidate.csv", example_table)
    Peers.edit_birch(`"station": "3"`, `"station": "4"`)
    check_concurrent(commands[first], commands[1 - first])
  })
}

test "two refreshes at once act as if one ran after the other" {
  with_example(() => {
    write_file("other.json", config_text().replace("Mill Road", "Old Mill Road"))
    check_concurrent(refresh_command, "refresh --tables tables --config other.json")
  })
}

test "a slow refresh doesn't overwrite the candidate of one that started later" {
  with_example(() => {
    Peers.set_delay(10_000)
    (slow_id, later_id) = tasks.all(
      () => refreshed(),
      () => {
        _ = tasks.sleep(35s)  // The slow run is waiting for the last of its four pages.
        Peers.set_delay(0)
        Peers.edit_birch(`"station": "3"`, `"station": "4"`)
        refreshed()
      },
    )

    expect slow_id == example_id and later_id != example_id
    expect read_file("tables/candidate.csv") == example_table.replace("birch/3", "birch/4")
  })
}

// ## From the listings to the table, one address at a time
//
// The proofs stop at the text of the report and the files, so this reads that text as a person
// would.

const top_number = 12
type Number = Int where 1 <= it <= top_number

// The config has Mill Road as King Boulevard's former name.
table Road | spelling: Str    | in_table: Str | today: Str {
  king     | "King Boulevard" | "KING BLVD"   | "KING BLVD"
  mill     | "Mill Road"      | "MILL RD"     | "KING BLVD"
  oak      | "Oak Street"     | "OAK ST"      | "OAK ST"
}

type Code = one | two
data Block { is_alder: Bool, road: Road, from: Number, to: Number, code: Code? }
type Blocks = List<Block> where it.size <= 8

fn Block.county(self) -> Str {
  if @is_alder { "alder" } else { "birch" }
}

fn Block.lists(self, road: Road, number: Int) -> Bool {
  @road.today == road.today
    and min(@from, @to) <= number <= max(@from, @to)
    and (number % 2 == @from % 2 or number % 2 == @to % 2)
}

// Each county also lists one house in a town of its own, since an empty listing is refused.
fn segments_of(county_name: Str, blocks: [Block]) -> List<Text> {
  var listed: List<Text> = [
    `{"id": "0", "street": "Elm", "right": {"from": 1, "to": 1, "station": "9", "town": "`
      + county_name
      + `"}}`,
  ]
  for block in blocks.filter(block => block.county() == county_name) {
    parity = if block.from % 2 == block.to % 2 { "null" } else { `"both"` }
    listed.push("""
      \{"id": "{listed.size}", "street": "{block.road.spelling}",
       "left": \{"town": "Millton", "from": {block.from}, "to": {block.to}, "parity": {parity},
                "station": "{block.code?.name else ""}"}}
      """)
  }

  listed
}

fn list_blocks(blocks: [Block]) {
  Peers.list_segments(segments_of("alder", blocks), segments_of("birch", blocks))
}

// Returns the address's station, or else "none", and the kind of its finding if it has one.
fn model(blocks: [Block], road: Road, number: Int) -> (Text, List<Text>) {
  here = blocks.filter(block => block.lists(road, number))
  if here.is_empty() {
    var has_lower = false, has_higher = false
    for other in 1..=top_number {
      if other % 2 != number % 2 or not blocks.any(block => block.lists(road, other)) { continue }
      if other < number { has_lower = true } else { has_higher = true }
    }

    return ("none", if has_lower and has_higher { ["gap"] } else { [] })
  }

  match Set.of(here.filter_map(block => "{block.county()}/{(try block.code).name}")).keys() {
    [] => ("none", ["unassigned"])
    [station] => (station, [])
    else => ("none", ["conflict"])
  }
}

fn is_in_range(number: Int, side: Str, from: Str, to: Str) -> Bool {
  (some(low), some(high)) = (from.to_int(), to.to_int()) else panic("a range has two numbers")
  side == ["even", "odd"][number % 2] and low <= number <= high
}

// Returns the station of each of a file's rows that has the address.
fn stations_in(path: Str, road: Road, number: Int) -> List<Text> {
  (read_file(path) else panic("the file is there")).lines().filter_map(line => {
    ["MILLTON", street, side, from, to, station] = line.split(',').list()[..] else return none
    if street == road.in_table and is_in_range(number, side, from, to) {
      copy station
    } else {
      none
    }
  })
}

// Returns the kind of each finding that's printed for the address, and the stations of each change.
fn said_of(printed: Str, road: Road, number: Int) -> List<Text> {
  printed.lines().filter_map(line => {
    parts = line.split_text(": ").list()
    ["MILLTON", street, range] = parts[1].split_text(", ").list()[..] else return none
    [side, from, to] = range.split_in(ascii_set(" -")).list()[..] else panic("it has a range")
    if street != road.in_table or not is_in_range(number, side, from, to) { return none }
    copy parts[if parts[0] == "change" { 2 } else { 0 }]
  })
}

test "the report, the files and the exit codes agree with a model of two refreshes" (
  earlier: Blocks,
  later: Blocks,
) {
  with_counties(() => {
    declare_renames([("Mill Road", "King Boulevard")])
    table_before = install(earlier)

    list_blocks(later)
    run = run_command(refresh_command)
    var has_finding = false, has_loss = false
    for road in Road.all {
      for number in 0..=top_number + 2 {
        (before, _) = model(earlier, road, number)
        (after, findings) = model(later, road, number)
        expect stations_in("tables/table.csv", road, number)
          == [before].filter(one => one != "none")
        expect stations_in("tables/candidate.csv", road, number)
          == [after].filter(one => one != "none")

        var expected: List<Text> = if road is :mill { [] } else { copy findings }
        if before != after { expected.push("{before} -> {after}") }
        expect said_of(run.stdout, road, number) == expected
        has_finding = has_finding or not findings.is_empty()
        has_loss = has_loss or (before != "none" and after == "none")
      }
    }

    is_unlisted = not later.any(block => block.road is :king)
    expect findings_in(run).has("unlisted_name: MILLTON, KING BLVD") == is_unlisted
    expect run.exit_code == if has_finding or is_unlisted { 1 } else { 0 }
    expect run_command(promote_command(id_in(run))).exit_code == if has_loss { 5 } else { 0 }
    expect read_file("tables/table.csv")
      == if has_loss { table_before } else { read_file("tables/candidate.csv") }
  })
}

data Real { is_alder: Bool, code: Code }

test "whichever stations are listed, the others' addresses are reported and go to nobody" (
  blocks: Blocks,
  real: List<Real>,
) {
  listed: List<Text> = ["alder/9", "birch/9"]
    + real.map(one => "{if one.is_alder { "alder" } else { "birch" }}/{one.code.name}")
  with_counties(() => {
    declare_renames([("Mill Road", "King Boulevard")])
    declare("stations", json.encode(listed))
    remove_file("tables/table.csv")
    list_blocks(blocks)
    run = run_command(refresh_command)
    var has_finding = not blocks.any(block => block.road is :king)
    for road in Road.all {
      for number in 0..=top_number + 2 {
        (station, findings) = model(blocks, road, number)
        said = said_of(run.stdout, road, number)
        if listed.has(station) {
          expect stations_in("tables/candidate.csv", road, number) == [station]
          expect said == ["none -> {station}"]
        } else {
          expected: List<Text> = if station == "none" { copy findings } else { ["unknown_station"] }
          expect stations_in("tables/candidate.csv", road, number) == []
          expect said == if road is :mill { [] } else { expected }
          has_finding = has_finding or not expected.is_empty()
        }
      }
    }

    expect run.exit_code == if has_finding { 1 } else { 0 }
  })
}

// The table may be edited, restored from a backup or replaced by another promotion in between.
test "whatever happens to the table after the review, a promotion only makes the listed changes" (
  earlier: Blocks,
  later: Blocks,
  meanwhile: Blocks,
) {
  with_counties(() => {
    declare_renames([("Mill Road", "King Boulevard")])
    other_table = install(meanwhile)
    reviewed_table = install(earlier)
    list_blocks(later)
    review = run_command(refresh_command)
    candidate = read_file("tables/candidate.csv")

    write_file("tables/table.csv", other_table)
    run = run_command(promote_command(id_in(review)) + " --allow-losses")
    for road in Road.all {
      for number in 1..=top_number {
        (before, _) = model(meanwhile, road, number)
        after = stations_in("tables/table.csv", road, number).pop() else "none"
        expect before == after or said_of(review.stdout, road, number).has("{before} -> {after}")
      }
    }

    is_allowed = other_table == reviewed_table or other_table == candidate
    expect run.exit_code == if is_allowed { 0 } else { 5 }
    expect read_file("tables/table.csv") == if is_allowed { candidate } else { other_table }
  })
}

// Makes these blocks the table in use, and returns its text.
fn install(blocks: [Block]) -> Text {
  list_blocks(blocks)
  expect run_command(promote_command(refreshed()) + " --allow-losses").exit_code == 0
  read_file("tables/table.csv") else panic("there's a table")
}
