// Listings that are unusual, mistaken or don't all come.
import server/scenarios {
  CommandResult, FakeResponse, Peers, peer_address, read_file, run_command, write_file,
}
import ../helpers/configs { config_text }
import ../helpers/counties { Counties, on_main, segment }
import ../helpers/runs { example_table, header, is_untouched, old_table, refresh_command }
import ../main { with_counties, with_example }

with scenarios
with Peers = Counties.new()

// ## Segments with no houses

const elm_street = """
  \{"id": "R2", "street": "Elm St", "left": \{"from": 0, "to": 0},
   "right": \{"town": "Millton", "from": 1, "to": 9, "station": "1"}}
  """

fn list_ramp_and(other: Str) {
  Peers.list_segments(
    [segment("A1", "Mill Road", 1, 99, "1"), `{"id": "R1", "street": null}`, other],
    [segment("B1", "King Blvd", 101, 199, "3")],
  )
}

test "a ramp with no street and an empty side with no town don't stop a refresh" {
  with_counties(() => {
    list_ramp_and(elm_street)
    run = run_command(refresh_command)
    expect run.exit_code == 0 and run.stdout.starts_with("listing: alder, edition 1, 3 segments\n")
    expect read_file("tables/candidate.csv")
      == header
        + "MILLTON,ELM ST,odd,1,9,alder/1\n"
        + "MILLTON,KING BLVD,odd,101,199,birch/3\n"
        + "MILLTON,MILL RD,odd,1,99,alder/1\n"
  })
}

test "houses with a null or missing name are refused, and their segment is named" {
  (from, to, lacking) = each(
    (`"Elm St"`, "null", "street name"),
    (`"street": "Elm St",`, "", "street name"),
    (`"Millton"`, "null", "town"),
    (`"town": "Millton",`, "", "town"),
  )
  with_counties(() => {
    list_ramp_and(elm_street.replace(from, to))
    run = run_command(refresh_command)
    expect run.exit_code == 3 and run.stdout == "" and is_untouched()
    expect run.stderr.contains("alder segment R2: it has house numbers but no {lacking}")
    expect not run.stderr.contains("R1")
  })
}

// ## Misspelled fields

// Birch's segment B1 gets these fields, each of which ends with a comma.
fn list_with_fields(on_segment: Str, in_left: Str = "") {
  listed = segment("B1", "Oak St", 1, 9, "1")
    .replace(`"street"`, on_segment + `"street"`)
    .replace(`"town"`, in_left + `"town"`)
  Peers.list_segments([on_main("A1", 101, 145)], [listed])
}

fn expect_fields_refused(fields: [Str]) {
  run = run_command(refresh_command)
  expect run.exit_code == 3 and run.stdout == "" and is_untouched()
  for field in fields {
    expect run.stderr.lines()
      .any(line => line.contains("birch segment B1") and line.contains(field))
  }
}

test "a side's misspelled field is refused, and named with its segment" {
  field = each("stationCounty", "Station County", "STATION", "Parity")
  with_counties(() => {
    list_with_fields("", "\"{field}\": \"alder\",")
    expect_fields_refused([field])
  })
}

test "a misspelled side is refused, even if it's null" {
  field = each("Right", "_left")
  value = each("null", `{"town": "Millton", "from": 2, "to": 8, "station": "3"}`)
  with_counties(() => {
    list_with_fields("\"{field}\": {value},")
    expect_fields_refused([field])
  })
}

test "every misspelled field is named, however it's escaped or repeated" {
  with_counties(() => {
    list_with_fields(`"Right": 1, "Right": 2, "\u004ceft": 3,`, `"parity": "even", "Parity": 4,`)
    expect_fields_refused(["Right", "Left", "Parity"])
  })
}

test "a segment's misspelled fields are logged before its other problem, whatever its id" {
  (id, logged) = each(("B1", "B1"), ("", `""`), (`\u0042 1`, `"B 1"`), (`\ud83d`, "\"\u{fffd}\""))
  listed = segment(id, "", 1, 9, "1").replace(`"street"`, `"Left side": 1, "R ight": 1, "street"`)
  with_counties(() => {
    Peers.list_segments([on_main("A1", 101, 145)], [on_main("B2", 2, 2), listed])
    run = run_command(refresh_command)
    expect run.exit_code == 3 and run.stdout == "" and is_untouched()
    expect run.stderr.lines() == [
      "birch segment {logged}: the field \"R ight\" is misspelled",
      "birch segment {logged}: it has house numbers but no street name",
      "street-ranges: birch has segments that can't be read",
    ]
  })
}

// The fields that a listing can leave out without being refused.
table Optional   | is_in_side: Bool {
  left           | false
  right          | false
  parity         | true
  station        | true
  station_county | true
}

table Separator   | text: Str {
  underscore      | "_"
  hyphen          | "-"
  space           | " "
  no_break_space  | "\u{a0}"
  no_break_hyphen | "\u{2011}"
}

table Held | text: Str {
  null     | "null"
  word     | `"alder"`
  number   | "7"
  side     | `{"town": "Millton", "from": 2, "to": 8}`
}

// Either one is applied at a position in the name's letters.
type Slip = capital(u8) | separator(u8, Separator)

fn Optional.written_with(self, slips: [Slip]) -> Text {
  var letters = @name.replace("_", "").char_list().map(c => "{c}")
  for slip in slips {
    match slip {
      :capital(at) => {
        edit letter = letters[Int(at) % letters.size]
        letter = letter.upper_ascii()
      }
      :separator(at, mark) => letters.insert(Int(at) % (letters.size + 1), mark.text)
    }
  }

  letters.join("")
}

type FewSlips = List<Slip> where it.size <= 8

test "however a field is respelled, on either side and with or without houses, it's refused" (
  field: Optional,
  slips: FewSlips,
  value: Held,
  is_right: Bool,
  has_houses: Bool,
) {
  written = field.written_with(slips)
  if written == field.name { return }

  member = "\"{written}\": {value.text},"
  number = if has_houses { 1 } else { 0 }
  (on_segment, in_side): (Str, Str) = if field.is_in_side { ("", member) } else { (member, "") }
  listed = """
    \{"id": "B1", {on_segment} "street": "Oak St", "{if is_right { "right" } else { "left" }}":
     \{"town": "Millton", {in_side} "from": {number}, "to": {number}}}
    """
  with_example(() => {
    // This puts it on a later page.
    Peers.list_segments(
      [on_main("A1", 101, 145)],
      [on_main("B2", 2, 2), on_main("B3", 4, 4), on_main("B4", 6, 6), listed],
    )
    expect_fields_refused([written])
  })
}

test "other unknown fields are skipped, whatever they hold and however often they come" {
  deep = "[".repeat(200) + "]".repeat(200)
  (on_segment, in_left): (Text, Text) = each(
    (`"left_zip": "12345",`, `"station_name": "North",`),
    (`"rigth": {"Parity": 1}, "Station": "2", "": 1,`, `"Left": {}, "station.county": 1, "_": 1,`),
    (`"fid": 1, "fid": 2, "misspelled": ["a"],`, `"fid": {"a": 1, "a": 2}, "fid": "\ud83d",`),
    ("\"shape\": {deep},", "\"shape\": {deep},"),
  )
  with_counties(() => {
    list_with_fields("")
    without = run_command(refresh_command)
    list_with_fields(on_segment, in_left)
    expect run_command(refresh_command) == without and without.exit_code == 0
  })
}

// ## Listings that are refused

test "a county that fails on its last page replaces nothing" {
  county_name = each("alder", "birch")
  last_page = each(
    FakeResponse { status: 500 },
    FakeResponse { status: 0 },
    FakeResponse { delay_ms: 600_000 },
    FakeResponse { body: "<html>Down for maintenance</html>" },
    FakeResponse { body: `{"county": "birch", "edition": "118", "total": 3, "segments": []}` },
  )
  with_example(() => {
    Peers.break_last_page(county_name, last_page)
    run = run_command(refresh_command)
    expect run.exit_code == 3 and run.stdout == "" and is_untouched()
    expect run.stderr.contains("can't download {county_name}")
  })
}

test "a page that's sent for every offset is only asked for twice, whatever the total" {
  with_example(() => {
    Peers.edit_birch(`"total": 3`, `"total": 1000000000`)
    Peers.ignore_birch_offset()
    run = run_command(refresh_command)
    expect Peers.birch_calls == 2
    expect run.exit_code == 3 and run.stdout == "" and is_untouched()
    expect run.stderr.contains("can't download birch: segment B1 came twice")
  })
}

test "one county's listing, sent twice, doesn't stand in for the other's" {
  with_example(() => {
    write_file("config.json", config_text().replace(peer_address("birch"), peer_address("alder")))
    run = run_command(refresh_command)
    expect run.exit_code == 3 and run.stdout == "" and is_untouched()
    expect run.stderr.contains("can't download birch: the server lists the county alder")
  })
}

test "every unreadable segment is named, and nothing is replaced" {
  with_example(() => {
    Peers.edit_birch(`"to": 199`, `"to": 200`)
    Peers.edit_birch("N. MAIN ST", "")
    run = run_command(refresh_command)
    expect run.exit_code == 3 and is_untouched()
    expect run.stderr.contains("birch segment B2: a range mixes odd and even")
    expect run.stderr.contains("birch segment B3: it has house numbers but no street name")
  })
}

test "a listing that has lost its ranges replaces nothing" {
  with_example(() => {
    Peers.edit_birch(`"left"`, `"l"`)
    Peers.edit_birch(`"right"`, `"r"`)
    expect run_command(refresh_command)
      == CommandResult { exit_code: 3, stderr: "street-ranges: birch lists no house numbers\n" }
    expect is_untouched()
  })
}

test "whatever fails in the network or the machine, the candidate is the old one or the whole new one" {
  with_example(() => {
    run = simulate(() => run_command(refresh_command))
    candidate = read_file("tables/candidate.csv")
    expect candidate == example_table or (candidate == old_table and run.exit_code > 1)
    expect read_file("tables/table.csv") == old_table

    expect run_command(refresh_command).exit_code == 1
    expect read_file("tables/candidate.csv") == example_table
  })
}
