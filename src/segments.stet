// A street segment as a county lists it, and the claims that it makes.
import json { Json }
import unicode
import ./coverage { Station }
import ./dispatch { StreetSide }
import ./names
import ./numbers { HouseNumber, Side, Span }
import ./sweep { Ranged }
import ./verdict { Claim }

pub data Segment { id: Text, street: Text, left: Frontage?, right: Frontage? }
pub Segment is Json

// The addresses along the left or the right of a segment. On a border road, the two can be in
// different towns.
pub data Frontage {
  town: Text,
  from: HouseNumber,
  to: HouseNumber,
  parity: Parity?,  // Without one, it's that of `from` and `to`.
  station: Text?,
  station_county: Text?,  // Whose station it is, if it isn't the listing county's.
}

pub type Parity = odd | even | both

pub table Problem | message: Str {
  no_street       | "it has house numbers but no street name"
  no_town         | "it has house numbers but no town"
  mixed_parity    | "a range mixes odd and even, and its parity isn't \"both\""
}

// Left and right depend on which way the county drew the segment, so they're dropped here, and each
// claim goes by whether its numbers are odd or even.
pub fn Segment.claims(self, county: Str) -> List<(StreetSide, Ranged<Claim>)> fails Problem {
  var claims = List<(StreetSide, Ranged<Claim>)>()
  for listed in [@left, @right] {
    frontage = listed else continue
    if frontage.from == 0 and frontage.to == 0 { continue }  // Listings use 0-0 for "no houses".

    street = names.standard(@street) else fail Problem.no_street
    town = names.standard(frontage.town) else fail Problem.no_town
    value = Claim { county, segment: @id, station: frontage.full_station(county) }
    for (side, span) in frontage.spans() {
      claims.push((StreetSide { town, street, side }, Ranged { span, value }))
    }
  }

  claims
}

fn Frontage.spans(self) -> List<(Side, Span)> fails Problem {
  side: Side = match @parity {
    some(:both) =>
      return Side.all.filter_map(side => (side, try numbers.span_between(side, @from, @to)))
    some(:odd) => :odd
    some(:even) => :even
    none => numbers.side_of(@from)
  }

  [(side, numbers.span_on(side, @from, @to) else fail Problem.mixed_parity)]
}

// Each county numbers its own stations, so "7" only means something together with a county.
fn Frontage.full_station(self, listing_county: Str) -> Station? {
  code = try unless_blank(@station)
  "{unless_blank(@station_county) else listing_county}/{code}"
}

fn unless_blank(text: Text?) -> Text? {
  trimmed = unicode.trim(try text)
  if trimmed.is_empty() { none } else { trimmed }
}
