// A street segment as a county lists it, and the claims that it makes.
import json { Json }
import unicode
import ./coverage { Station }
import ./dispatch { StreetSide }
import ./names { Name }
import ./numbers { HouseNumber, Parity, Side, Span }
import ./sweep { Ranged }
import ./verdict { Claim }

// One with no houses, such as a ramp, needn't have a street.
pub data Segment { id: Text, street: Text?, left: Frontage?, right: Frontage? }

pub Segment is Json

// The addresses along the left or the right of a segment. On a border road, the two can be in
// different towns.
pub data Frontage {
  town: Text?,  // It's only needed if there are houses.
  from: HouseNumber,
  to: HouseNumber,
  parity: Parity?,  // Without one, it's that of `from` and `to`.
  station: Text?,
  station_county: Text?,  // Whose station it is, if it isn't the listing county's.
}

// What a listing has for one segment. `misspelled` is what `misspelled_fields` finds in its JSON.
pub data Entry { segment: Segment, misspelled: List<Text> }

pub type Problem = misspelled(field: Text) | no_street | no_town | mixed_parity

pub fn Problem.message(self) -> LogLine {
  match self {
    :misspelled(field) => "the field {field} is misspelled"
    :no_street => "it has house numbers but no street name"
    :no_town => "it has house numbers but no town"
    :mixed_parity => "a range mixes odd and even, and its parity isn't \"both\""
  }
}

pub data Unreadable { problems: List<Problem> }

// Returns the segment's claims, unless anything is wrong with it.
pub fn Entry.claims(self, county: Str) -> List<(StreetSide, Ranged<Claim>)> fails Unreadable {
  claim if succeeds {
    @misspelled.is_empty() and @segment.claims(county) returns made and identical(result, made)
  }

  var problems = @misspelled.map(field => Problem.misspelled(field))
  claims = @segment.claims(county) catch problem {
    problems.push(problem)
    []
  }

  if not problems.is_empty() { fail Unreadable { problems } }
  claims
}

// Reading a segment skips unknown fields, so a misspelled one that can be left out would quietly
// lose a side or change a station. Returns those of the segment and its sides, as they're written.
pub fn misspelled_fields(segment: json.Node) -> List<Text> {
  misspellings_of(segment_fields, segment)
    + misspellings_of(side_fields, segment.at("left"))
    + misspellings_of(side_fields, segment.at("right"))
}

const segment_fields: Map<Text, Text> = by_bare_name(["left", "right"])
const side_fields: Map<Text, Text> = by_bare_name(["parity", "station", "station_county"])

fn by_bare_name(fields: [Str]) -> Map<Text, Text> {
  Map.of(fields, field => (bare_name(field), copy field))
}

fn misspellings_of(fields: Map<Text, Text>, object: json.Node) -> List<Text> {
  :object(members) = object.value() else return []
  var found = List<Text>()
  for member in members {
    if fields.get(bare_name(member.name)) is some(field) and field != member.name {
      found.push(member.name)
    }
  }

  found
}

// Returns the name without capitals, underscores, hyphens or spaces.
fn bare_name(name: Str) -> Text {
  var bare = ""
  for c in name.chars {
    if not (c is '_' | '-' | '‐'..='―' or c.is_space()) { bare.push_char(c.lower_ascii()) }
  }

  bare
}

// Left and right depend on which way the county drew the segment, so they're dropped here, and each
// claim goes by whether its numbers are odd or even.
pub fn Segment.claims(self, county: Str) -> List<(StreetSide, Ranged<Claim>)> fails Problem {
  // Each claim has just the numbers that a frontage lists on the claim's side, and its station.
  claim if succeeds {
    every (place, item) in result {
      standard_name(@street) == place.street and any listed in [@left, @right] {
        listed is some(frontage)
          and standard_name(frontage.town) == place.town
          and frontage.has_just(place.side, item.span)
          and item.value.county == county
          and item.value.segment == @id
          and item.value.station == frontage.full_station(county)
      }
    }
  }

  // Every number that's listed is claimed, in its own town and for its own station.
  claim if succeeds {
    every listed in [@left, @right] {
      every number: HouseNumber {
        if listed is some(frontage) and frontage.lists(number) {
          any (place, item) in result {
            place.side == numbers.side_of(number)
              and item.span.has(number / 2)
              and standard_name(frontage.town) == place.town
              and item.value.station == frontage.full_station(county)
          }
        }
      }
    }
  }

  // A segment is only refused if it has houses, and a name is lacking or their side is in doubt.
  claim fails == any listed in [@left, @right] {
    listed is some(frontage)
      and frontage.has_houses()
      and (standard_name(@street) is none
        or standard_name(frontage.town) is none
        or frontage.is_mixed())
  }

  var claims = List<(StreetSide, Ranged<Claim>)>()
  for listed in [@left, @right] {
    frontage = listed else continue
    if frontage.from == 0 and frontage.to == 0 { continue }  // Listings use 0-0 for "no houses".

    street = standard_name(@street) else fail Problem.no_street
    town = standard_name(frontage.town) else fail Problem.no_town
    value = Claim { county, segment: @id, station: frontage.full_station(county) }
    for (side, span) in frontage.spans() {
      claims.push((StreetSide { town, street, side }, Ranged { span, value }))
    }
  }

  claims
}

fn Frontage.spans(self) -> List<(Side, Span)> fails Problem {
  proved require @has_houses()
  claim fails == @is_mixed()
  claim if succeeds {
    every (side, span) in result { @has_just(side, span) }
  }

  claim if succeeds {
    every number: HouseNumber {
      if @lists(number) {
        any (side, span) in result { side == numbers.side_of(number) and span.has(number / 2) }
      }
    }
  }

  parity = @parity else numbers.parity_of(@from)
  parity.spans(@from, @to) else fail Problem.mixed_parity
}

// Each county numbers its own stations, so "7" only means something together with a county.
fn Frontage.full_station(self, listing_county: Str) -> Station? {
  code = try unless_blank(@station)
  "{unless_blank(@station_county) else listing_county}/{code}"
}

// A name that's null or left out is like a blank one.
fn standard_name(written: Text?) -> Name? { names.standard(try written) }

fn unless_blank(text: Text?) -> Text? {
  trimmed = unicode.trim(try text)
  if trimmed.is_empty() { none } else { trimmed }
}

// ## The rules, for one number at a time

spec fn Frontage.has_houses(self) -> Bool { @from != 0 or @to != 0 }

spec fn Frontage.has_parity_of(self, number: Int) -> Bool {
  match @parity {
    some(:both) => true
    some(:odd) => number % 2 == 1
    some(:even) => number % 2 == 0
    none => number % 2 == @from % 2
  }
}

spec fn Frontage.is_mixed(self) -> Bool { not (@has_parity_of(@from) and @has_parity_of(@to)) }

spec fn Frontage.lists(self, number: Int) -> Bool {
  @has_houses() and @has_parity_of(number) and (@from <= number <= @to or @to <= number <= @from)
}

// Whether the span's lots are just those of the numbers that are listed on this side.
spec fn Frontage.has_just(self, side: Side, span: Span) -> Bool {
  every number: HouseNumber {
    if numbers.side_of(number) == side { span.has(number / 2) == @lists(number) }
  }
}
