// The standard spelling of a street's or a town's name, so that "North Main Street" in one county
// and "N. Main St" in the other are the same street.
import unicode

// A name in its standard spelling, as `standard` returns it.
pub type Name = Text where not it.is_empty(), "can't be blank"

// What kind of road a street is, with the postal service's abbreviation first.
const street_types: Map<Text, Text> = by_spelling([
  "ALY ALLEY", "AVE AV AVENUE", "BLVD BOULEVARD", "BYP BYPASS", "CIR CIRCLE", "CT COURT", "CV COVE",
  "CRES CRESCENT", "XING CROSSING", "DR DRIVE", "EXPY EXPRESSWAY", "EXT EXTENSION", "FWY FREEWAY",
  "HWY HIGHWAY", "LN LANE", "LOOP", "PKWY PKY PARKWAY", "PIKE", "PL PLACE", "PLZ PLAZA", "RD ROAD",
  "RTE RT ROUTE", "SQ SQUARE", "ST STR STREET", "TER TERR TERRACE", "TRL TRAIL", "TPKE TURNPIKE",
  "WAY WY",
])

const directions: Map<Text, Text> = by_spelling([
  "N NORTH", "S SOUTH", "E EAST", "W WEST", "NE NORTHEAST", "NW NORTHWEST", "SE SOUTHEAST",
  "SW SOUTHWEST",
])

const other_words: Map<Text, Text> = by_spelling([
  "CO CNTY COUNTY", "CRK CREEK", "CTR CENTER CENTRE", "DR DOCTOR", "FT FORT", "HTS HEIGHTS",
  "JCT JUNCTION", "JR JUNIOR", "LK LAKE", "MT MOUNT", "MTN MOUNTAIN", "PT POINT", "RDG RIDGE",
  "SPGS SPRINGS", "ST SAINT", "TWP TOWNSHIP", "VLY VALLEY", "1ST FIRST", "2ND SECOND", "3RD THIRD",
  "4TH FOURTH", "5TH FIFTH", "6TH SIXTH", "7TH SEVENTH", "8TH EIGHTH", "9TH NINTH", "10TH TENTH",
  "11TH ELEVENTH", "12TH TWELFTH", "13TH THIRTEENTH", "14TH FOURTEENTH", "15TH FIFTEENTH",
  "16TH SIXTEENTH", "17TH SEVENTEENTH", "18TH EIGHTEENTH", "19TH NINETEENTH", "20TH TWENTIETH",
  "30TH THIRTIETH", "40TH FORTIETH", "50TH FIFTIETH", "60TH SIXTIETH", "70TH SEVENTIETH",
  "80TH EIGHTIETH", "90TH NINETIETH",

  // The table spells these in full.
  "BEACH BCH", "BEND BND", "BLUFF BLF", "BRIDGE BRG", "BROOK BRK", "CANYON CYN", "CAUSEWAY CSWY",
  "COMMONS CMNS", "CORNERS CORS", "CREST CRST", "ESTATES ESTS", "FALLS FLS", "FIELD FLD",
  "FOREST FRST", "FORK FRK", "GARDEN GDN", "GARDENS GDNS", "GLEN GLN", "GREEN GRN", "GROVE GRV",
  "HARBOR HBR", "HAVEN HVN", "HILL HL", "HILLS HLS", "HOLLOW HOLW", "KNOLL KNL", "LANDING LNDG",
  "MANOR MNR", "MEADOW MDW", "MEADOWS MDWS", "ORCHARD ORCH", "RANCH RNCH", "RIVER RIV", "SHORE SHR",
  "SPRING SPG", "SUMMIT SMT", "TRACE TRCE", "VIEW VW", "VILLAGE VLG",
])

const tens_digits: Map<Text, Text> = Map.of_pairs([
  ("TWENTY", "2"),
  ("THIRTY", "3"),
  ("FORTY", "4"),
  ("FIFTY", "5"),
  ("SIXTY", "6"),
  ("SEVENTY", "7"),
  ("EIGHTY", "8"),
  ("NINETY", "9"),
])

// Maps each word of a group to the group's first.
fn by_spelling(groups: [Str]) -> Map<Text, Text> {
  var short_forms = Map<Text, Text>()
  for group in groups {
    (short_form, _) = group.cut(' ')
    for word in group.words() { short_forms[word] = short_form }
  }

  short_forms
}

// Returns a name in capitals, abbreviated and without punctuation, or none if that leaves nothing.
pub fn standard(written: Str) -> Name? {
  // Each step sees the words as the steps before it spelled them, so that it can't tell apart two
  // spellings that they made one, such as "CR First" and "CR 1st".
  var words = split_words(written).map(word => standard_word(word))
  if words.is_empty() { return none }

  words = spell_routes(join_pairs(words, compound_ordinal))
  if words.all(word => directions.has(word) or street_types.has(word)) {
    abbreviate_outer_directions(edit words)
  } else {
    for edit word in words {
      if directions.get(word) is some(short_form) { word = short_form }
    }

    words = join_pairs(words, compound_direction)
  }

  Name.of(words.join(" "))
}

// Replaces each two neighbors with the word that they make, if they make one.
fn join_pairs(take words: List<Text>, compound: fn(Str, Str) -> Text?) -> List<Text> {
  var joined = List<Text>()
  for word in take words {
    if joined.last() is some(previous) and compound(previous, word) is some(both) {
      joined[joined.size - 1] = both
    } else {
      joined.push(word)
    }
  }

  joined
}

fn compound_ordinal(tens: Str, units: Str) -> Text? {
  if units is not "1ST" | "2ND" | "3RD" | "4TH" | "5TH" | "6TH" | "7TH" | "8TH" | "9TH" {
    return none
  }

  "{try tens_digits.get(tens)}{units}"
}

fn compound_direction(first: Str, second: Str) -> Text? {
  if first is "N" | "S" and second is "E" | "W" { "{first}{second}" } else { none }
}

// A route is only known by the number after it, since the SR of "King Sr Dr" is no state route.
fn spell_routes(take words: List<Text>) -> List<Text> {
  var spelled = List<Text>()
  for word in take words {
    if word[0].is_digit() and route_at_end(spelled) is some((size, route)) {
      spelled.truncate(spelled.size - size)
      spelled.append(route)
    }

    spelled.push(word)
  }

  spelled
}

// Returns how many of the last words name a kind of route, and its standard spelling.
fn route_at_end(words: [Text]) -> (Size, List<Text>)? {
  match words {
    [.., "CR"] => (1, ["CO", "RD"])
    [.., "CO", "RD" | "RTE"] => (2, ["CO", "RD"])
    [.., "SR"] => (1, ["STATE", "RTE"])
    [.., "STATE", "RD" | "RTE"] => (2, ["STATE", "RTE"])
    else => none
  }
}

// Among nothing but directions and kinds of road, a direction is only abbreviated where it
// qualifies a name. In "North St" it is the name, and "N St" is another street.
fn abbreviate_outer_directions(edit words: [Text]) {
  require not words.is_empty()

  var name_size = words.size
  if directions.get(words[name_size - 1]) is some(suffix) and has_name(words[..name_size - 1]) {
    name_size -= 1
    words[name_size] = suffix
  }

  if directions.get(words[0]) is some(prefix) and has_name(words[1..name_size]) {
    words[0] = prefix
  }
}

// Whether these words could name a street by themselves, as "Court St" or "North" could.
fn has_name(words: [Text]) -> Bool {
  match words {
    [] => false
    [word] => not street_types.has(word)
    else => true
  }
}

fn standard_word(word: Str) -> Text { street_types.get(word) else other_words.get(word) else word }

fn split_words(written: Str) -> List<Text> {
  // Capitals and normal forms come first, since they can produce an apostrophe, as ŉ gives ʼN.
  var spaced = ""
  for c in unicode.nfd(unicode.upper(written)).chars {
    if is_apostrophe(c) or unicode.is_default_ignorable(c) { continue }
    spaced.push_char(if c is ',' | '-' | '‐'..='―' or c.is_unsafe_to_print() { ' ' } else { c })
  }

  unicode.words(unicode.nfc(spaced)).flat_map(word => split_at_periods(word))
}

fn is_apostrophe(c: Char) -> Bool { c is '\'' | '’' | '‘' | 'ʼ' | 'ʻ' | '`' | '´' | '＇' }

// Initials such as "N.W." make one word, but "St.John" is two.
fn split_at_periods(word: Str) -> List<Text> {
  parts = word.split('.').filter(part => not part.is_empty()).map(part => copy part)
  are_initials = parts.size > 1 and parts.all(part => part.size == 1 and part[0].is_letter())
  if are_initials { [parts.join("")] } else { parts }
}
