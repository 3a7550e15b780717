// Compares the candidate with a model that works out one house number at a time.
import ./coverage { Station }
import ./renames { Rename }
import ./segments { Frontage, Segment }

const top_number = 13
type Number = Int where 1 <= it <= top_number

// The first three are one street in Millton.
table Road   | town: Str  | spelling: Str    | listed_as: Str | identity: Int {
  king_long  | "Millton"  | "King Boulevard" | "KING BLVD"    | 0
  king_short | "MILLTON"  | "king blvd."     | "KING BLVD"    | 0
  former     | "Millton"  | "Mill Road"      | "MILL RD"      | 0
  elsewhere  | "Fairview" | "Mill Road"      | "MILL RD"      | 1
}

table Firehouse | county: Str | code: Str {
  alder_1       | "alder"     | "1"
  alder_2       | "alder"     | "2"
  birch_1       | "birch"     | "1"
}

fn Firehouse.station(self) -> Station { "{@county}/{@code}" }

data Listed { road: Road, from: Number, to: Number, is_left: Bool, house: Firehouse? }

data Agreed {
  road: Road,
  is_odd: Bool,
  from: Number,
  to: Number,
  winner: Firehouse,
  loser: Firehouse,
}

fn Road.place(self, is_odd: Bool) -> StreetSide {
  StreetSide {
    town: @town.upper_ascii(),
    street: @listed_as,
    side: if is_odd { :odd } else { :even },
  }
}

// `real` is the config's list of stations, if it has one.
fn assembled(listed: [Listed], agreed: [Agreed], real: List<Firehouse>? = none) -> Candidate {
  var claims = List<(StreetSide, Ranged<Claim>)>()
  for one in listed {
    frontage = Frontage {
      town: one.road.town,
      from: one.from,
      to: one.to,
      parity: if one.from % 2 == one.to % 2 { none } else { :both },
      station: one.house.map(house => copy house.code),
      station_county: none,
    }

    var segment = Segment { id: "1", street: one.road.spelling, left: none, right: none }
    if one.is_left { segment.left = frontage } else { segment.right = frontage }
    claims.append(segment.claims(one.house?.county else "birch"))
  }

  agreements = agreed.filter_map(one => {
    place = one.road.place(one.is_odd)
    value = Agreement { id: "1", station: one.winner.station(), instead_of: [one.loser.station()] }
    (place, Ranged { span: try numbers.span_between(place.side, one.from, one.to), value })
  })

  renames = Renames([Rename { town: "MILLTON", former: "MILL RD", current: "KING BLVD" }])
  roster: Roster = match real {
    some(houses) => :only(Set.of(houses.map(house => house.station())))
    none => :any_station
  }

  assemble(claims, agreements, renames, [], roster)
}

// ## The model

fn is_between(number: Int, a: Int, b: Int) -> Bool { min(a, b) <= number <= max(a, b) }

fn listings_of(road: Road, number: Int, listed: [Listed]) -> List<Listed> {
  listed.filter(one => {
    one.road.identity == road.identity
      and is_between(number, one.from, one.to)
      and (number % 2 == one.from % 2 or number % 2 == one.to % 2)
  })
}

// Returns the address's station and its finding.
fn model(
  road: Road,
  number: Int,
  listed: [Listed],
  agreed: [Agreed],
  real: [Firehouse],
) -> (Firehouse?, survey.Kind?) {
  here = listings_of(road, number, listed)
  if here.is_empty() {
    var has_lower = false, has_higher = false
    for other in 1..=top_number {
      if other % 2 != number % 2 or listings_of(road, other, listed).is_empty() { continue }
      if other < number { has_lower = true } else { has_higher = true }
    }

    return (none, if has_lower and has_higher { :gap } else { none })
  }

  deals = agreed.filter(one => {
    one.road.identity == road.identity
      and one.is_odd == (number % 2 == 1)
      and is_between(number, one.from, one.to)
  })

  match Set.of(here.filter_map(one => one.house)).keys() {
    [] => (none, :unassigned)
    [sole] if not real.has(sole) => (none, :unknown_station)
    [sole] => (sole, if deals.all(one => one.winner == sole) { none } else { :against_agreement })
    [a, b] => {
      deal = deals.first_where(one => Set.of([one.winner, one.loser]) == Set.of([a, b]))
        else return (none, :conflict)
      if real.has(deal.winner) and deals.all(one => one.winner == deal.winner) {
        (deal.winner, :settled)
      } else {
        (none, :conflict)
      }
    }
    else => (none, :conflict)
  }
}

test "every address has the model's station and finding" (
  listed: List<Listed>,
  agreed: List<Agreed>,
  real: List<Firehouse>?,
) {
  candidate = assembled(listed, agreed, real)
  for road in Road.all {
    for number in 0..=top_number + 2 {
      (house, kind) = model(road, number, listed, agreed, real else Firehouse.all)
      place = road.place(number % 2 == 1)
      rows = candidate.lookup.coverage_of(place).rows.filter(row => row.span.has(number / 2))
      expect rows.map(row => row.value) == [house].filter_map(one => one?.station())

      // Findings are only given under a street's current name.
      kinds = candidate.findings
        .filter(((at, finding)) => at == place and finding.piece.span.has(number / 2))
        .map(((_, finding)) => finding.kind)
      expect kinds == if road is not :former and kind is some(one) { [one] } else { [] }
    }
  }
}

test "the order of the segments and agreements doesn't matter" (
  listed: List<Listed>,
  agreed: List<Agreed>,
) {
  expect assembled(listed, agreed).lookup == assembled(listed.reversed(), agreed.reversed()).lookup
}

test "an agreement under a former name settles a conflict under the current one" {
  listed = [
    Listed { road: :king_long, from: 1, to: 9, is_left: true, house: :alder_1 },
    Listed { road: :former, from: 13, to: 7, is_left: false, house: :birch_1 },
  ]
  agreed = Agreed { road: :former, is_odd: true, from: 7, to: 9, winner: :birch_1, loser: :alder_1 }
  expect assembled(listed, [agreed]).lookup.to_csv().lines()[1..] == [
    "MILLTON,KING BLVD,odd,1,5,alder/1",
    "MILLTON,KING BLVD,odd,7,13,birch/1",
    "MILLTON,MILL RD,odd,1,5,alder/1",
    "MILLTON,MILL RD,odd,7,13,birch/1",
  ]
}
