// Names that the counties and the config spell differently.
import server/scenarios { Peers, read_file, run_command, write_file }
import ../helpers/configs { agreement, county_road, declare, declare_agreements, declare_renames }
import ../helpers/counties { Counties, segment }
import ../helpers/runs {
  expect_config_accepted, expect_refresh, header, oak_row, refresh_command, refresh_without_tables,
}
import ../main { with_counties, with_example }

with scenarios
with Peers = Counties.new()

// Alder's spelling, Birch's and the table's.
const spelling_pairs: List<(Text, Text, Text)> = [
  ("County Road 12", "CR 12", "CO RD 12"),
  ("North County Road 12", "N C.R. 12", "N CO RD 12"),
  ("State Route 9", "SR-9", "STATE RTE 9"),
  ("Fox Hollow", "Fox Holw", "FOX HOLLOW"),
  ("Cedar Hill Rd", "Cedar Hl Rd", "CEDAR HILL RD"),
  ("Old North Main St", "Old N Main St", "OLD N MAIN ST"),
  ("Main St North Ext", "Main St N Ext", "MAIN ST N EXT"),
  ("N. E. Main St", "Northeast Main St", "NE MAIN ST"),
  ("Main St North West", "Main St NW", "MAIN ST NW"),
  ("Twenty-First St", "21st St", "21ST ST"),
  ("Rock 'n' Roll Blvd", "Rock ‘n’ Roll Blvd", "ROCK N ROLL BLVD"),
]

data Spelled { town: Text = "Millton", street: Text }

// Has both counties list the odd numbers from 1 to 9 and no others, each for its own station 1.
fn list_only(alder: Spelled, birch: Spelled) {
  Peers.list_segments(
    [segment("1", alder.street, 1, 9, "1", alder.town)],
    [segment("1", birch.street, 9, 1, "1", birch.town)],
  )
}

fn expect_only_conflict(place: Str) {
  run = run_command(refresh_command)
  expect run.stdout.lines().filter(line => line.starts_with("conflict: "))
    == ["conflict: {place}, odd 1-9: alder segment 1 names alder/1; birch segment 1 names birch/1"]
  expect run.exit_code == 1 and read_file("tables/candidate.csv") == header
}

test "a street that the counties spell differently is a conflict, and gets no rows" {
  (alder, birch, in_table) = spelling_pairs[each(0..spelling_pairs.size)]
  with_example(() => {
    list_only(Spelled { street: alder }, Spelled { street: birch })
    expect_only_conflict("MILLTON, {in_table}")
  })
}

test "a town that the counties spell differently is one town" {
  with_example(() => {
    list_only(
      Spelled { town: "Old North Harbor", street: "Main St" },
      Spelled { town: "Old N Hbr", street: "Main St" },
    )
    expect_only_conflict("OLD N HARBOR, MAIN ST")
  })
}

test "an agreement settles a conflict however it spells the street and the town" {
  with_counties(() => {
    list_only(
      Spelled { town: "Fox Hollow", street: "County Road 12" },
      Spelled { town: "Fox Hollow", street: "CR 12" },
    )
    declare_agreements([agreement("1", "Cnty Rt 12", 1, 9, "birch/1", town: "Fox Holw")])
    expect run_command(refresh_command).exit_code == 0
    expect read_file("tables/candidate.csv") == header + "FOX HOLLOW,CO RD 12,odd,1,9,birch/1\n"
  })
}

// What names are made of, with the table's spelling and the others that README.md gives.
table Part     | in_table: Str  | others: Str {
  north        | "N"            | "North|N."
  east         | "E"            | "East|E."
  south        | "S"            | "South|S."
  west         | "W"            | "West|W."
  northwest    | "NW"           | "Northwest|North West|N. W.|N.W.|North-W"
  southeast    | "SE"           | "Southeast|South East|S E|S.E.|S East"
  street       | "ST"           | "Street|Str."
  county_road  | "CO RD 12"     | "CR 12|C.R. 12|County Road 12|County Route 12|Cnty Rt. 12"
  state_route  | "STATE RTE 9A" | "SR-9A|S.R. 9a|State Route 9A|State Road 9A|State Rd 9A"
  hollow       | "HOLLOW"       | "Holw|Hollow"
  hills        | "HILLS"        | "Hls.|Hills"
  third        | "3RD"          | "Third|3rd"
  thirtieth    | "30TH"         | "Thirtieth|30th"
  forty_second | "42ND"         | "Forty-Second|Forty Second|Forty 2nd|42nd"
}

// `choices` picks a spelling for each of Alder, Birch and the config.
data Drawn { part: Part, choices: [u8; 3] }

// The word that's neither a direction nor a kind of road can be anywhere in the name.
data DrawnName { before: List<Drawn>, after: List<Drawn> }

fn Drawn.written_by(self, writer: Int) -> Text {
  spellings = "{@part.others}|{@part.in_table}".split('|').map(spelling => copy spelling)
  spellings[Int(@choices[writer]) % spellings.size]
}

fn DrawnName.written_by(self, writer: Int) -> Text {
  before = @before.map(drawn => drawn.written_by(writer))
  after = @after.map(drawn => drawn.written_by(writer))
  "{before.join(" ")} Oak {after.join(" ")}"
}

fn DrawnName.in_table(self) -> Text { "{joined(@before)} OAK{joined(@after)}".trim() }

fn joined(parts: [Drawn]) -> Text {
  var text = ""
  for i, drawn in parts {
    is_one_direction =
      i > 0 and parts[i - 1].part is :north | :south and drawn.part is :east | :west
    text.add(if is_one_direction { drawn.part.in_table } else { " {drawn.part.in_table}" })
  }

  text
}

test "however each part of a name is spelled, an address has one station or none" (
  town: DrawnName,
  street: DrawnName,
) {
  with_counties(() => {
    list_only(
      Spelled { town: town.written_by(0), street: street.written_by(0) },
      Spelled { town: town.written_by(1), street: street.written_by(1) },
    )
    expect_only_conflict("{town.in_table()}, {street.in_table()}")

    declare_agreements([
      agreement("1", street.written_by(2), 1, 9, "birch/1", town: town.written_by(2)),
    ])
    expect run_command(refresh_command).exit_code == 0
    expect read_file("tables/candidate.csv")
      == header + "{town.in_table()},{street.in_table()},odd,1,9,birch/1\n"
  })
}

test "other spellings are different streets, until one is declared a former name" {
  with_counties(() => {
    list_only(Spelled { street: "Martin Luther King Blvd" }, Spelled { street: "MLK Blvd" })
    expect run_command(refresh_command).exit_code == 0
    expect read_file("tables/candidate.csv")
      == header
        + "MILLTON,MARTIN LUTHER KING BLVD,odd,1,9,alder/1\n"
        + "MILLTON,MLK BLVD,odd,1,9,birch/1\n"

    declare_renames([("MLK Blvd", "Martin Luther King Blvd")])
    expect_only_conflict("MILLTON, MARTIN LUTHER KING BLVD")
  })
}

test "a row that the table in use spells another way is listed as lost and gained" {
  with_example(() => {
    write_file("tables/table.csv", header + "MILLTON,CR 12,odd,1,9,alder/1\n")
    list_only(Spelled { street: "CR 12" }, Spelled { street: "Main St" })
    expect run_command(refresh_command).stdout.lines().filter(line => line.contains(" 12,")) == [
      "change: MILLTON, CO RD 12, odd 1-9: none -> alder/1",
      "change: MILLTON, CR 12, odd 1-9: alder/1 -> none",
    ]
  })
}

test "two spellings of a former name can't have different current names" {
  (first, second, in_table) = each(
    ("County Road 12", "CR 12", "CO RD 12"),
    ("State Rd. 9", "SR-9", "STATE RTE 9"),
    ("North Fox Hollow", "N Fox Holw", "N FOX HOLLOW"),
    ("Old North Main St", "Old N Main St", "OLD N MAIN ST"),
    ("N. E. Main St", "Northeast Main St", "NE MAIN ST"),
    ("Forty-Second Street", "42nd St", "42ND ST"),
    ("North Grove", "N Grv", "N GROVE"),
    ("CR 2 Third St", "County Road 2 3rd Street", "CO RD 2 3RD ST"),
    ("Twenty 1st St", "21st Street", "21ST ST"),
  )
  with_counties(() => {
    declare_renames([(first, "Oak 1 Rd"), (second, "Oak 2 Rd")])
    run = run_command(refresh_without_tables)
    expect run.exit_code == 2 and run.stdout == ""
    expect run.stderr.contains("\"{in_table}\" in MILLTON has two current names")
  })
}

test "former names that only look alike can have different current names" {
  formers = [
    "North St",
    "N St",
    "Avenue N",
    "Avenue North",
    "North East St",
    "NE St",
    "King Sr Dr",
    "King State Route Dr",
    "N S Main St",
    "N Main St",
    "Cedar Hl",
    "Cedar Hls",
  ]
  with_counties(() => {
    declare_renames(List.filled_by(formers.size, i => (copy formers[i], "Oak {i + 1} Rd")))
    expect_config_accepted()
  })
}

test "a number stays apart from the ordinal after it" {
  with_counties(() => {
    Peers.list_segments(
      [segment("A1", "CR 2 Third St", 1, 99, "1"), segment("A2", "Pier 3 Second St", 1, 99, "1")],
      [segment("B1", "Pier 32nd St", 1, 99, "3"), segment("B2", "Oak St", 1, 9, "3")],
    )
    _ = expect_refresh(
      0,
      [],
      [
        "MILLTON,CO RD 2 3RD ST,odd,1,99,alder/1",
        oak_row,
        "MILLTON,PIER 3 2ND ST,odd,1,99,alder/1",
        "MILLTON,PIER 32ND ST,odd,1,99,birch/3",
      ],
    )
  })
}

test "a number stays apart from an ordinal in the config's streets and towns too" {
  with_counties(() => {
    declare_renames([("Pier 3 Second St", "Oak 1 Rd"), ("Pier 32nd St", "Oak 2 Rd")])
    declare("border_towns", `[["Ward 2 First District", "Ward 21st District"]]`)
    expect_config_accepted()
  })
}
