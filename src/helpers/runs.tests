// Runs the commands, and checks what they print and write.
import server/scenarios { CommandResult, read_file, remove_file, run_command }

pub const refresh_command = "refresh --tables tables --config config.json"
pub const refresh_without_tables = "refresh --tables missing --config config.json"

pub fn promote_command(id: Str = example_id) -> Text { "promote --tables tables --candidate {id}" }

// Refreshes, and returns the candidate's id.
pub fn refreshed() -> Text { id_in(run_command(refresh_command)) }

pub fn id_in(run: CommandResult) -> Text {
  last_line = run.stdout.lines().last() else panic("there's a report")
  last_line.trim_prefix("candidate: ")
}

// Returns the lines between the two listings' and the first change or the summary.
pub fn findings_in(run: CommandResult) -> List<Text> {
  lines = run.stdout.lines()
  end = lines.find_where(line => line.starts_with("change: ") or line.starts_with("findings: "))
    else panic("there's a report")
  lines[2..end].map(line => copy line)
}

// The rows are given without the header.
pub fn expect_refresh(exit_code: Int, findings: [Text], rows: [Text]) -> CommandResult {
  remove_file("tables/table.csv")
  run = run_command(refresh_command)
  expect findings_in(run) == findings
  expect read_file("tables/candidate.csv") == header + rows.map(row => row + "\n").join("")
  expect run.exit_code == exit_code
  run
}

// The config is read first, so a run that gets as far as the missing folder has accepted it.
pub fn expect_config_accepted() {
  run = run_command(refresh_without_tables)
  expect run.exit_code == 4 and run.stdout == "" and run.stderr.contains("missing")
}

pub fn expect_config_refused(naming: Str) {
  run = run_command(refresh_without_tables)
  expect run.exit_code == 2 and run.stdout == "" and run.stderr.contains(naming)
}

pub fn is_untouched() -> Bool {
  read_file("tables/table.csv") == old_table and read_file("tables/candidate.csv") == old_table
}

// ## Tables

pub const header = "town,street,side,from,to,station\n"
pub const old_table: Text = header + "MILLTON,CO LINE RD,odd,101,299,alder/1\n"

pub const example_table: Text = header
  + "FAIRVIEW,CO LINE RD,even,100,298,birch/1\n"
  + "MILLTON,CO LINE RD,odd,101,249,alder/1\n"
  + "MILLTON,CO LINE RD,odd,251,299,birch/1\n"
  + "MILLTON,KING BLVD,odd,1,89,alder/2\n"
  + "MILLTON,KING BLVD,odd,101,199,birch/3\n"
  + "MILLTON,KING BLVD,even,2,98,alder/2\n"
  + "MILLTON,MILL RD,odd,1,89,alder/2\n"
  + "MILLTON,MILL RD,odd,101,199,birch/3\n"
  + "MILLTON,MILL RD,even,2,98,alder/2\n"
  + "MILLTON,N MAIN ST,odd,1,49,alder/1\n"
  + "MILLTON,N MAIN ST,odd,61,99,birch/3\n"

// The example's id when the table in use is `old_table`, and when there's none, as in README.md.
pub const example_id = "8256a9d788b75bc6-694bd5423449ea74"
pub const first_id = "8256a9d788b75bc6-0a333c8b723ba157"

// A small table, a candidate that splits it between two stations, and the id of that change.
pub const main_street_table: Text =
  header + "MILLTON,MAIN ST,odd,1,99,alder/1\n" + "MILLTON,MAIN ST,even,2,98,alder/1\n"

pub const main_street_candidate: Text = header
  + "MILLTON,MAIN ST,odd,1,49,alder/1\n"
  + "MILLTON,MAIN ST,odd,51,99,birch/3\n"
  + "MILLTON,MAIN ST,even,2,98,alder/1\n"
  + "MILLTON,OAK ST,odd,1,9,birch/3\n"

pub const main_street_id = "76f43a3c3cc8dfa7-875e4ba14ae303a9"

// Streets as a table spells them.
pub const main_st = "MILLTON,MAIN ST"
pub const co_line_rd = "MILLTON,CO LINE RD"
pub const co_rd_12 = "FAIRVIEW,CO RD 12"

pub fn row(street: Str, from: Int, to: Int, station: Str = "alder/1") -> Text {
  "{street},odd,{from},{to},{station}"
}

pub const oak_row = "MILLTON,OAK ST,odd,1,9,birch/3"

// ## Lines of a report

// Returns a finding's lines for County Line Rd and CR 12.
pub fn under_both(kind: Str, rest: Str) -> List<Text> {
  ["{kind}: FAIRVIEW, CO RD 12, odd {rest}", "{kind}: MILLTON, CO LINE RD, odd {rest}"]
}

pub const both_segments = "alder segment A1 names alder/1; birch segment B1 names birch/3"
