// Compares whole runs with a model that takes one address at a time. The proofs stop at the text of
// the report and the files, so this reads that text as a person would.
import json
import server/scenarios { Peers, read_file, remove_file, run_command, write_file }
import ../helpers/configs { declare, declare_renames }
import ../helpers/counties { Counties }
import ../helpers/runs { findings_in, id_in, promote_command, refresh_command, refreshed }
import ../main { with_counties }

with scenarios
with Peers = Counties.new()

const top_number = 12
type Number = Int where 1 <= it <= top_number

// The config has Mill Road as King Boulevard's former name.
table Road | spelling: Str    | in_table: Str | today: Str {
  king     | "King Boulevard" | "KING BLVD"   | "KING BLVD"
  mill     | "Mill Road"      | "MILL RD"     | "KING BLVD"
  oak      | "Oak Street"     | "OAK ST"      | "OAK ST"
}

type Code = one | two
data Block { is_alder: Bool, road: Road, from: Number, to: Number, code: Code? }
type Blocks = List<Block> where it.size <= 8

fn Block.county(self) -> Str {
  if @is_alder { "alder" } else { "birch" }
}

fn Block.lists(self, road: Road, number: Int) -> Bool {
  @road.today == road.today
    and min(@from, @to) <= number <= max(@from, @to)
    and (number % 2 == @from % 2 or number % 2 == @to % 2)
}

// Each county also lists one house in a town of its own, since an empty listing is refused.
fn segments_of(county_name: Str, blocks: [Block]) -> List<Text> {
  var listed: List<Text> = [
    `{"id": "0", "street": "Elm", "right": {"from": 1, "to": 1, "station": "9", "town": "`
      + county_name
      + `"}}`,
  ]
  for block in blocks.filter(block => block.county() == county_name) {
    parity = if block.from % 2 == block.to % 2 { "null" } else { `"both"` }
    listed.push("""
      \{"id": "{listed.size}", "street": "{block.road.spelling}",
       "left": \{"town": "Millton", "from": {block.from}, "to": {block.to}, "parity": {parity},
                "station": "{block.code?.name else ""}"}}
      """)
  }

  listed
}

fn list_blocks(blocks: [Block]) {
  Peers.list_segments(segments_of("alder", blocks), segments_of("birch", blocks))
}

// Returns the address's station, or else "none", and the kind of its finding if it has one.
fn model(blocks: [Block], road: Road, number: Int) -> (Text, List<Text>) {
  here = blocks.filter(block => block.lists(road, number))
  if here.is_empty() {
    var has_lower = false, has_higher = false
    for other in 1..=top_number {
      if other % 2 != number % 2 or not blocks.any(block => block.lists(road, other)) { continue }
      if other < number { has_lower = true } else { has_higher = true }
    }

    return ("none", if has_lower and has_higher { ["gap"] } else { [] })
  }

  match Set.of(here.filter_map(block => "{block.county()}/{(try block.code).name}")).keys() {
    [] => ("none", ["unassigned"])
    [station] => (station, [])
    else => ("none", ["conflict"])
  }
}

fn is_in_range(number: Int, side: Str, from: Str, to: Str) -> Bool {
  (some(low), some(high)) = (from.to_int(), to.to_int()) else panic("a range has two numbers")
  side == ["even", "odd"][number % 2] and low <= number <= high
}

// Returns the station of each of a file's rows that has the address.
fn stations_in(path: Str, road: Road, number: Int) -> List<Text> {
  (read_file(path) else panic("the file is there")).lines().filter_map(line => {
    ["MILLTON", street, side, from, to, station] = line.split(',').list()[..] else return none
    if street == road.in_table and is_in_range(number, side, from, to) {
      copy station
    } else {
      none
    }
  })
}

// Returns the kind of each finding that's printed for the address, and the stations of each change.
fn said_of(printed: Str, road: Road, number: Int) -> List<Text> {
  printed.lines().filter_map(line => {
    parts = line.split_text(": ").list()
    ["MILLTON", street, range] = parts[1].split_text(", ").list()[..] else return none
    [side, from, to] = range.split_in(ascii_set(" -")).list()[..] else panic("it has a range")
    if street != road.in_table or not is_in_range(number, side, from, to) { return none }
    copy parts[if parts[0] == "change" { 2 } else { 0 }]
  })
}

test "the report, the files and the exit codes agree with a model of two refreshes" (
  earlier: Blocks,
  later: Blocks,
) {
  with_counties(() => {
    declare_renames([("Mill Road", "King Boulevard")])
    table_before = install(earlier)

    list_blocks(later)
    run = run_command(refresh_command)
    var has_finding = false, has_loss = false
    for road in Road.all {
      for number in 0..=top_number + 2 {
        (before, _) = model(earlier, road, number)
        (after, findings) = model(later, road, number)
        expect stations_in("tables/table.csv", road, number)
          == [before].filter(one => one != "none")
        expect stations_in("tables/candidate.csv", road, number)
          == [after].filter(one => one != "none")

        var expected: List<Text> = if road is :mill { [] } else { copy findings }
        if before != after { expected.push("{before} -> {after}") }
        expect said_of(run.stdout, road, number) == expected
        has_finding = has_finding or not findings.is_empty()
        has_loss = has_loss or (before != "none" and after == "none")
      }
    }

    is_unlisted = not later.any(block => block.road is :king)
    expect findings_in(run).has("unlisted_name: MILLTON, KING BLVD") == is_unlisted
    expect run.exit_code == if has_finding or is_unlisted { 1 } else { 0 }
    expect run_command(promote_command(id_in(run))).exit_code == if has_loss { 5 } else { 0 }
    expect read_file("tables/table.csv")
      == if has_loss { table_before } else { read_file("tables/candidate.csv") }
  })
}

data Real { is_alder: Bool, code: Code }

test "whichever stations are listed, the others' addresses are reported and go to nobody" (
  blocks: Blocks,
  real: List<Real>,
) {
  listed: List<Text> = ["alder/9", "birch/9"]
    + real.map(one => "{if one.is_alder { "alder" } else { "birch" }}/{one.code.name}")
  with_counties(() => {
    declare_renames([("Mill Road", "King Boulevard")])
    declare("stations", json.encode(listed))
    remove_file("tables/table.csv")
    list_blocks(blocks)
    run = run_command(refresh_command)
    var has_finding = not blocks.any(block => block.road is :king)
    for road in Road.all {
      for number in 0..=top_number + 2 {
        (station, findings) = model(blocks, road, number)
        said = said_of(run.stdout, road, number)
        if listed.has(station) {
          expect stations_in("tables/candidate.csv", road, number) == [station]
          expect said == ["none -> {station}"]
        } else {
          expected: List<Text> = if station == "none" { copy findings } else { ["unknown_station"] }
          expect stations_in("tables/candidate.csv", road, number) == []
          expect said == if road is :mill { [] } else { expected }
          has_finding = has_finding or not expected.is_empty()
        }
      }
    }

    expect run.exit_code == if has_finding { 1 } else { 0 }
  })
}

// The table may be edited, restored from a backup or replaced by another promotion in between.
test "whatever happens to the table after the review, a promotion only makes the listed changes" (
  earlier: Blocks,
  later: Blocks,
  meanwhile: Blocks,
) {
  with_counties(() => {
    declare_renames([("Mill Road", "King Boulevard")])
    other_table = install(meanwhile)
    reviewed_table = install(earlier)
    list_blocks(later)
    review = run_command(refresh_command)
    candidate = read_file("tables/candidate.csv")

    write_file("tables/table.csv", other_table)
    run = run_command(promote_command(id_in(review)) + " --allow-losses")
    for road in Road.all {
      for number in 1..=top_number {
        (before, _) = model(meanwhile, road, number)
        after = stations_in("tables/table.csv", road, number).pop() else "none"
        expect before == after or said_of(review.stdout, road, number).has("{before} -> {after}")
      }
    }

    is_allowed = other_table == reviewed_table or other_table == candidate
    expect run.exit_code == if is_allowed { 0 } else { 5 }
    expect read_file("tables/table.csv") == if is_allowed { candidate } else { other_table }
  })
}

// Makes these blocks the table in use, and returns its text.
fn install(blocks: [Block]) -> Text {
  list_blocks(blocks)
  expect run_command(promote_command(refreshed()) + " --allow-losses").exit_code == 0
  read_file("tables/table.csv") else panic("there's a table")
}
