// The standard spelling of a street's or a town's name, so that "North Main Street" in one county
// and "N. Main St" in the other are the same street.
import unicode

// A name in its standard spelling, as `standard` returns it.
pub type Name = Text where not it.is_empty(), "can't be blank"

// What kind of road a street is, with the postal service's abbreviation first.
const street_types: Map<Text, Text> = by_spelling([
  "ALY ALLEY", "AVE AV AVENUE", "BLVD BOULEVARD", "BYP BYPASS", "CIR CIRCLE", "CT COURT", "CV COVE",
  "CRES CRESCENT", "XING CROSSING", "DR DRIVE", "EXPY EXPRESSWAY", "EXT EXTENSION", "FWY FREEWAY",
  "HWY HIGHWAY", "LN LANE", "LOOP", "PKWY PKY PARKWAY", "PIKE", "PL PLACE", "PLZ PLAZA", "RD ROAD",
  "RTE RT ROUTE", "SQ SQUARE", "ST STR STREET", "TER TERR TERRACE", "TRL TRAIL", "TPKE TURNPIKE",
  "WAY WY",
])

const directions: Map<Text, Text> = by_spelling([
  "N NORTH", "S SOUTH", "E EAST", "W WEST", "NE NORTHEAST", "NW NORTHWEST", "SE SOUTHEAST",
  "SW SOUTHWEST",
])

const other_words: Map<Text, Text> = by_spelling([
  "CO CNTY COUNTY", "CRK CREEK", "CTR CENTER CENTRE", "DR DOCTOR", "FT FORT", "HTS HEIGHTS",
  "JCT JUNCTION", "JR JUNIOR", "LK LAKE", "MT MOUNT", "MTN MOUNTAIN", "PT POINT", "RDG RIDGE",
  "SPGS SPRINGS", "ST SAINT", "TWP TOWNSHIP", "VLY VALLEY", "1ST FIRST", "2ND SECOND", "3RD THIRD",
  "4TH FOURTH", "5TH FIFTH", "6TH SIXTH", "7TH SEVENTH", "8TH EIGHTH", "9TH NINTH", "10TH TENTH",
  "11TH ELEVENTH", "12TH TWELFTH", "13TH THIRTEENTH", "14TH FOURTEENTH", "15TH FIFTEENTH",
  "16TH SIXTEENTH", "17TH SEVENTEENTH", "18TH EIGHTEENTH", "19TH NINETEENTH", "20TH TWENTIETH",
])

// Maps each word of a group to the group's first.
fn by_spelling(groups: [Str]) -> Map<Text, Text> {
  var short_forms = Map<Text, Text>()
  for group in groups {
    (short_form, _) = group.cut(' ')
    for word in group.words() { short_forms[word] = short_form }
  }

  short_forms
}

// Returns a name in capitals, abbreviated and without punctuation, or none if that leaves nothing.
pub fn standard(written: Str) -> Name? {
  var words = split_words(written).map(word => abbreviated(word))
  if words.is_empty() { return none }

  // A direction is only abbreviated where it qualifies a name. In "North St" it is the name, and
  // "N St" is another street.
  var name_size = words.size
  if directions.get(words[name_size - 1]) is some(suffix) and has_name(words[..name_size - 1]) {
    name_size -= 1
    words[name_size] = suffix
  }

  if directions.get(words[0]) is some(prefix) and has_name(words[1..name_size]) {
    words[0] = prefix
  }

  Name.of(words.join(" "))
}

// Whether these words could name a street by themselves, as "Main St" or "Broadway" could.
fn has_name(words: [Text]) -> Bool {
  match words {
    [] => false
    [word] => not street_types.has(word)
    else => true
  }
}

fn abbreviated(word: Str) -> Text { street_types.get(word) else other_words.get(word) else word }

fn split_words(written: Str) -> List<Text> {
  var spaced = ""
  for c in written.chars {
    if c is '\'' | '’' or unicode.is_default_ignorable(c) { continue }
    spaced.push_char(if c is ',' | '-' | '‐'..='―' or c.is_unsafe_to_print() { ' ' } else { c })
  }

  unicode.words(unicode.nfc(unicode.upper(spaced))).flat_map(word => split_at_periods(word))
}

// Initials such as "N.W." make one word, but "St.John" is two.
fn split_at_periods(word: Str) -> List<Text> {
  parts = word.split('.').filter(part => not part.is_empty()).map(part => copy part)
  are_initials = parts.size > 1 and parts.all(part => part.size == 1 and part[0].is_letter())
  if are_initials { [parts.join("")] } else { parts }
}
