test "spellings of one name agree" {
  expect standard(each("North Main Street", "N. Main St.", " n  main\tst", "N.Main Str"))
    == "N MAIN ST"
  expect standard(each("Saint John's Avenue", "St.Johns Av", "ST JOHN’S AVE")) == "ST JOHNS AVE"
  expect standard(each("First Street Northwest", "1st St., N.W.")) == "1ST ST NW"
}

test "towns are spelled in the same way as streets" {
  expect standard(each("Mount Vernon", "Mt. Vernon")) == "MT VERNON"
  expect standard(each("Wilkes-Barre", "Wilkes–Barre", "Wilkes\u{a0}Barre")) == "WILKES BARRE"
  expect standard(each("Cañon", "CAN\u{303}ON", "Ca\u{200b}ñon")) == "CAÑON"
}

test "different streets stay different" {
  names = [
    "Main St", "Main Ave", "N Main St", "S Main St", "Main St N", "E St", "East St", "N St NW",
    "North St NW", "Avenue N", "Avenue North", "W E St", "W East St", "Route 1.1", "Route 11",
  ]
  expect Set.of(names.filter_map(name => standard(name))).size == names.size
}

test "a direction is abbreviated beside any name" {
  expect standard("North Broadway") == "N BROADWAY"
  expect standard("Broadway North") == "BROADWAY N"
  expect standard("North Court Street") == "N CT ST"
  expect standard("East North Street") == "E NORTH ST"
}

// Whatever stands beside it, `written` is `in_table`.
fn expect_spelled(written: Str, in_table: Str) {
  expect standard(written) == in_table
  expect standard("{written} Road") == "{in_table} RD"
  expect standard("North {written}") == "N {in_table}"
  expect standard("Old {written} West Street") == "OLD {in_table} W ST"
}

test "a numbered county road or state route has one spelling" {
  for number in ["12", "9A", "0"] {
    expect_spelled("CR {number}", "CO RD {number}")
    expect_spelled("SR {number}", "STATE RTE {number}")
    for road in ["Road", "Rd", "Route", "Rte", "Rt"] {
      for county in ["County", "Cnty", "Co"] {
        expect_spelled("{county} {road} {number}", "CO RD {number}")
      }

      expect_spelled("State {road} {number}", "STATE RTE {number}")
    }
  }
}

test "only a number directly after it makes a county road or a state route" {
  expect_spelled("King Sr", "KING SR")
  expect_spelled("Cr Oak 12", "CR OAK 12")
  expect_spelled("12 Cr", "12 CR")
  expect_spelled("County Route A1", "CO RTE A1")
  expect_spelled("State Road", "STATE RD")
  expect_spelled("State Highway 9", "STATE HWY 9")
  expect_spelled("Oak Route 9", "OAK RTE 9")
}

const spelled_in_full = """
  Beach BCH, Bend BND, Bluff BLF, Bridge BRG, Brook BRK, Canyon CYN, Causeway CSWY, Commons CMNS,
  Corners CORS, Crest CRST, Estates ESTS, Falls FLS, Field FLD, Forest FRST, Fork FRK, Garden GDN,
  Gardens GDNS, Glen GLN, Green GRN, Grove GRV, Harbor HBR, Haven HVN, Hill HL, Hills HLS,
  Hollow HOLW, Knoll KNL, Landing LNDG, Manor MNR, Meadow MDW, Meadows MDWS, Orchard ORCH,
  Ranch RNCH, River RIV, Shore SHR, Spring SPG, Summit SMT, Trace TRCE, View VW, Village VLG
  """

test "some abbreviations are spelled in full" {
  for pair in spelled_in_full.split(',') {
    (word, _) = pair.trim().cut(' ')
    for spelling in pair.words() { expect_spelled(spelling, word.upper_ascii()) }
  }
}

// The table's spelling comes first. These have all matched, so none may be taken out.
const kinds_of_road = """
  ALY Alley, AVE Av Avenue, BLVD Boulevard, BYP Bypass, CIR Circle, CT Court, CV Cove,
  CRES Crescent, XING Crossing, DR Drive Doctor, EXPY Expressway, EXT Extension, FWY Freeway,
  HWY Highway, LN Lane, LOOP Loop, PKWY Pky Parkway, PIKE Pike, PL Place, PLZ Plaza, RD Road,
  RTE Rt Route, SQ Square, ST Str Street Saint, TER Terr Terrace, TRL Trail, TPKE Turnpike, WAY Wy
  """

const other_short_forms = """
  CO Cnty County, CRK Creek, CTR Center Centre, FT Fort, HTS Heights, JCT Junction, JR Junior,
  LK Lake, MT Mount, MTN Mountain, PT Point, RDG Ridge, SPGS Springs, TWP Township, VLY Valley
  """

const short_directions =
  "N North, S South, E East, W West, NE Northeast, NW Northwest, SE Southeast, SW Southwest"

test "every kind of road, direction and other word keeps its short form" {
  for group in each(kinds_of_road, other_short_forms, short_directions).split(',') {
    (in_table, _) = group.trim().cut(' ')
    for spelling in group.words() {
      expect standard("Oak {spelling}") == "OAK {in_table}"
      expect standard("{spelling} Oak") == "{in_table} OAK"
    }
  }
}

test "a direction beside just a kind of road is the street's name" {
  for group in kinds_of_road.split(',') {
    (in_table, _) = group.trim().cut(' ')
    for spelling in group.words() { expect standard("North {spelling}") == "NORTH {in_table}" }
  }
}

test "every ordinal up to Ninety-Ninth is written in digits" {
  small = """
    First Second Third Fourth Fifth Sixth Seventh Eighth Ninth Tenth Eleventh Twelfth Thirteenth
    Fourteenth Fifteenth Sixteenth Seventeenth Eighteenth Nineteenth
    """.words()
    .list()
  stems = ["Twent", "Thirt", "Fort", "Fift", "Sixt", "Sevent", "Eight", "Ninet"]
  for n in 1..=99 {
    written: Text = if n < 20 {
      small[n - 1]
    } else if n % 10 == 0 {
      "{stems[n / 10 - 2]}ieth"
    } else {
      "{stems[n / 10 - 2]}y-{small[n % 10 - 1]}"
    }

    ending = if n / 10 == 1 or n % 10 > 3 { "TH" } else { ["TH", "ST", "ND", "RD"][n % 10] }
    expect_spelled(written, "{n}{ending}")
  }
}

test "a number that isn't part of an ordinal stays as it is" {
  expect_spelled("Forty Acres", "FORTY ACRES")
  expect_spelled("Twenty Tenth", "TWENTY 10TH")
  expect_spelled("Twenty 21st", "TWENTY 21ST")
  expect_spelled("Twenty 1", "TWENTY 1")
}

const tens = "Twenty Thirty Forty Fifty Sixty Seventy Eighty Ninety"

const units = """
  First 1ST, Second 2ND, Third 3RD, Fourth 4TH, Fifth 5TH, Sixth 6TH, Seventh 7TH, Eighth 8TH,
  Ninth 9TH
  """

fn words_in(text: Str) -> List<Text> { text.replace(",", "").words().map(word => copy word) }

// Returns a word's spelling where it has no neighbor to join.
fn spelled_alone(word: Str) -> Text {
  (standard("{word} Oak") else panic("it has letters")).trim_suffix(" OAK")
}

// Whether README.md has a rule for these two words together.
fn has_rule_for(first: Str, second: Str) -> Bool {
  (tens.upper_ascii().words().has(first) and words_in(units).has(second))
    or (first is "N" | "S" and second is "E" | "W")
    or (first is "CR" | "SR" and second[0].is_digit())
}

test "two words stay two, each spelled as it is alone, unless a rule joins them" {
  lists = [kinds_of_road, other_short_forms, short_directions, spelled_in_full, tens, units]
  words = lists.flat_map(list => words_in(list))
    + words_in("CR SR State Tenth 10th Twentieth 20th 21st 9A")
    + List.filled_by(31, number => "{number}")
  spelled = words.map(word => (copy word, spelled_alone(word)))
  (first, first_alone) = spelled[each(0..spelled.size)]
  for (second, second_alone) in spelled {
    if has_rule_for(first_alone, second_alone) { continue }
    expect standard("{first} {second} Oak") == "{first_alone} {second_alone} OAK"
  }
}

test "only N or S and then E or W make one direction" {
  expect standard("North South East West Main") == "N SE W MAIN"
  expect standard("East North Main") == "E N MAIN"
  expect standard("North Northeast Main") == "N NE MAIN"
  expect standard("North Main East") == "N MAIN E"
}

test "a name of only directions and kinds of road keeps the direction that names it" {
  expect standard("North East Street") == "N EAST ST"
  expect standard("N E St") == "N E ST"
  expect standard("North Street North West") == "N ST NORTH W"
  expect standard("North Saint") == "NORTH ST"
}

// Words that the rules join to their neighbors, each in two spellings that always match.
const pieces: List<(Text, Text)> = [
  ("", ""),
  ("Twenty", "Twenty"),
  ("First", "1st"),
  ("12", "12"),
  ("County", "Cnty"),
  ("State", "State"),
  ("Road", "Rd"),
  ("Route", "Rt"),
  ("C.R.", "CR"),
  ("S.R.", "SR"),
  ("Saint", "Street"),
  ("Doctor", "Drive"),
  ("North", "North"),
  ("S.", "S"),
  ("East", "East"),
  ("W.", "W"),
]

test "spellings of a word match beside any other words, and the table's spelling is standard" {
  a = pieces[each(0..pieces.size)]
  for b in pieces {
    for c in pieces {
      name = standard("{a.0} {b.0} {c.0}") else continue
      expect standard(name) == name
      expect standard("{a.1} {b.0} {c.0}") == name
      expect standard("{a.0} {b.1} {c.0}") == name
      expect standard("{a.0} {b.0} {c.1}") == name
    }
  }
}

const apostrophes = "'’‘ʼʻ`´＇"

test "no apostrophe, wherever it stands, changes a name" (before: Text, after: Text) {
  for mark in apostrophes.chars {
    expect standard("{before}{mark}{after}") == standard("{before}{after}")
  }
}

// Some characters only turn into one later, as ŉ does in capitals.
test "no character leaves an apostrophe in a name, or a spelling that isn't standard" {
  for code in 0..=0xffff {
    c = Char.of(u32(code)) else continue
    name = standard("O{c}Brien") else panic("it has letters")
    expect standard(name) == name and not apostrophes.chars.any(mark => name.contains("{mark}"))
  }
}

test "a name with no words is refused" { expect standard(each("", " ", "...", "-, '")) is none }

type Word =
  | north
  | n
  | east
  | w
  | street
  | st
  | saint
  | main
  | twenty
  | first
  | county
  | route
  | cr
  | sr
  | hl

test "a standard name is its own standard spelling" (words: List<Word>) {
  name = standard(words.map(word => copy word.name).join(" ")) else return
  expect standard(name) == name
}

test "any text gives a name that's safe to print" (written: Text) {
  name = standard(written) else return
  expect name.char_list().all(c => not c.is_unsafe_to_print())
}

test "any text gives a name that's its own standard spelling" (written: Text) {
  name = standard(written) else return
  expect standard(name) == name
}
