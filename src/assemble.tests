// Compares the candidate with a model that works out one house number at a time.
import ./coverage { Station }
import ./lookalikes { Border }
import ./numbers { GapSize }
import ./renames { Rename }
import ./segments { Frontage, Segment }
import ./stretches { Stretch, StretchName }

const top_number = 13
type Number = Int where 1 <= it <= top_number

// The first three are one street in Millton.
table Road   | town: Str  | spelling: Str    | listed_as: Str | identity: Int {
  king_long  | "Millton"  | "King Boulevard" | "KING BLVD"    | 0
  king_short | "MILLTON"  | "king blvd."     | "KING BLVD"    | 0
  former     | "Millton"  | "Mill Road"      | "MILL RD"      | 0
  elsewhere  | "Fairview" | "Mill Road"      | "MILL RD"      | 1
  third_town | "Oakton"   | "King Blvd"      | "KING BLVD"    | 2
  next_door  | "Oakton"   | "Mill Road"      | "MILL RD"      | 3
}

table Firehouse | county: Str | code: Str {
  alder_1       | "alder"     | "1"
  alder_2       | "alder"     | "2"
  birch_1       | "birch"     | "1"
}

fn Firehouse.station(self) -> Station { "{@county}/{@code}" }

data Listed { road: Road, from: Number, to: Number, is_left: Bool, house: Firehouse? }

data Agreed {
  road: Road,
  is_odd: Bool,
  from: Number,
  to: Number,
  winner: Firehouse,
  loser: Firehouse,
}

// A stretch, which is on both sides if its ends are.
data Joined { id: Id, from: Number, to: Number, roads: Roads, for_callers: Road }
type Id = a | b
type Roads = List<Road> where 2 <= it.size <= 3

fn Joined.stretch(self) -> Stretch {
  sides = Set.of([numbers.side_of(@from), numbers.side_of(@to)]).keys()
  Stretch {
    id: @id.name,
    spans: sides.filter_map(side => (side, try numbers.span_between(side, @from, @to))),
    names: @roads.map(road => StretchName {
      town: road.town.upper_ascii(),
      street: road.listed_as,
      callers_only: road == @for_callers,
    }),
  }
}

fn Road.today(self) -> Text {
  if self is :former { "KING BLVD" } else { @listed_as }
}

fn Road.place(self, is_odd: Bool) -> StreetSide {
  StreetSide {
    town: @town.upper_ascii(),
    street: @listed_as,
    side: if is_odd { :odd } else { :even },
  }
}

// `real` is the config's list of stations, if it has one.
fn assembled(
  listed: [Listed],
  agreed: [Agreed],
  real: List<Firehouse>? = none,
  joined: [Joined] = [],
  fill_gaps: GapSize = 0,
) -> Candidate {
  var claims = List<(StreetSide, Ranged<Claim>)>()
  for one in listed {
    frontage = Frontage {
      town: one.road.town,
      from: one.from,
      to: one.to,
      parity: if one.from % 2 == one.to % 2 { none } else { :both },
      station: one.house.map(house => copy house.code),
      station_county: none,
    }

    var segment = Segment { id: "1", street: one.road.spelling, left: none, right: none }
    if one.is_left { segment.left = frontage } else { segment.right = frontage }
    claims.append(segment.claims(one.house?.county else "birch"))
  }

  agreements = agreed.filter_map(one => {
    place = one.road.place(one.is_odd)
    value = Agreement { id: "1", station: one.winner.station(), instead_of: [one.loser.station()] }
    (place, Ranged { span: try numbers.span_between(place.side, one.from, one.to), value })
  })

  renames = Renames([Rename { town: "MILLTON", former: "MILL RD", current: "KING BLVD" }])
  roster: Roster = match real {
    some(houses) => :only(Set.of(houses.map(house => house.station())))
    none => :any_station
  }

  assemble(Given {
    claims,
    agreements,
    renames,
    stretches: joined.map(one => one.stretch()),
    roster,
    fill_gaps,
  })
}

// ## The model

fn is_between(number: Int, a: Int, b: Int) -> Bool { min(a, b) <= number <= max(a, b) }

fn is_on(number: Int, from: Int, to: Int) -> Bool {
  is_between(number, from, to) and (number % 2 == from % 2 or number % 2 == to % 2)
}

// Returns the identity of each street on which the number is this same house.
fn names_of(road: Road, number: Int, joined: [Joined]) -> Set<Int> {
  var found = Set.of([road.identity])
  for _ in Road.all {
    for one in joined {
      if is_on(number, one.from, one.to) and one.roads.any(other => found.has(other.identity)) {
        found.extend(one.roads.map(other => other.identity))
      }
    }
  }

  found
}

fn listings_of(road: Road, number: Int, listed: [Listed], joined: [Joined]) -> List<Listed> {
  same_house = names_of(road, number, joined)
  listed.filter(one => same_house.has(one.road.identity) and is_on(number, one.from, one.to))
}

fn deals_on(road: Road, number: Int, agreed: [Agreed], joined: [Joined]) -> List<Agreed> {
  same_house = names_of(road, number, joined)
  agreed.filter(one => {
    same_house.has(one.road.identity)
      and one.is_odd == (number % 2 == 1)
      and is_between(number, one.from, one.to)
  })
}

// Returns the address's station and its finding.
fn model(
  road: Road,
  number: Int,
  listed: [Listed],
  agreed: [Agreed],
  real: [Firehouse],
  joined: [Joined],
) -> (Firehouse?, Kind?) {
  here = listings_of(road, number, listed, joined)
  if here.is_empty() {
    var has_lower = false, has_higher = false
    for other in 1..=top_number {
      if other % 2 != number % 2 or listings_of(road, other, listed, joined).is_empty() { continue }
      if other < number { has_lower = true } else { has_higher = true }
    }

    return (none, if has_lower and has_higher { :gap } else { none })
  }

  deals = deals_on(road, number, agreed, joined)
  match Set.of(here.filter_map(one => one.house)).keys() {
    [] => (none, :unassigned)
    [sole] if not real.has(sole) => (none, :unknown_station)
    [sole] => (sole, if deals.all(one => one.winner == sole) { none } else { :against_agreement })
    [a, b] => {
      deal = deals.first_where(one => Set.of([one.winner, one.loser]) == Set.of([a, b]))
        else return (none, :conflict)
      if real.has(deal.winner) and deals.all(one => one.winner == deal.winner) {
        (deal.winner, :settled)
      } else {
        (none, :conflict)
      }
    }
    else => (none, :conflict)
  }
}

// Returns the nearest listed numbers below and above, if the number is in a gap.
fn neighbors_of(road: Road, number: Int, listed: [Listed], joined: [Joined]) -> (Int, Int)? {
  on_side = List.filled_by(top_number + 1, other => other).filter(other => {
    other % 2 == number % 2 and not listings_of(road, other, listed, joined).is_empty()
  })

  if on_side.has(number) { return none }
  (
    try on_side.last_where(other => other < number),
    try on_side.first_where(other => other > number),
  )
}

// Returns the station that an unlisted number's gap would get, going by this one name.
fn model_gap(
  road: Road,
  number: Int,
  listed: [Listed],
  agreed: [Agreed],
  real: [Firehouse],
  joined: [Joined],
  fill_gaps: Int,
) -> Firehouse? {
  var first = number, last = number
  while listings_of(road, first - 2, listed, joined).is_empty() { first -= 2 }
  while listings_of(road, last + 2, listed, joined).is_empty() { last += 2 }

  house = try model(road, first - 2, listed, agreed, real, joined).0
  if model(road, last + 2, listed, agreed, real, joined).0 != house { return none }

  var size = 0
  for unlisted_number in first..=last by 2 {
    if deals_on(road, unlisted_number, agreed, joined).any(one => one.winner != house) {
      return none
    }

    size += 1
  }

  if size <= fill_gaps { house } else { none }
}

// Going by just the stretches that have the number, every name that has it in a gap has to agree.
// Then, counting every stretch, so do its nearest listed numbers under each name.
fn model_fill(
  road: Road,
  number: Int,
  listed: [Listed],
  agreed: [Agreed],
  real: [Firehouse],
  joined: [Joined],
  fill_gaps: Int,
) -> Firehouse? {
  here = joined.filter(one => is_on(number, one.from, one.to))
  same_house = names_of(road, number, here)
  houses = Road.all
    .filter(other => same_house.has(other.identity))
    .filter(other => model(other, number, listed, agreed, real, here).1 == :gap)
    .map(other => model_gap(other, number, listed, agreed, real, here, fill_gaps))
  [some(house)] = Set.of(houses).keys()[..] else return none
  for other in Road.all.filter(other => same_house.has(other.identity)) {
    (below, above) = neighbors_of(other, number, listed, joined) else continue
    if [below, above].any(near => model(other, near, listed, agreed, real, joined).0 != house) {
      return none
    }
  }

  house
}

fn expect_as_model(
  listed: [Listed],
  agreed: [Agreed],
  real: List<Firehouse>?,
  joined: [Joined],
  fill_gaps: GapSize = 0,
) {
  candidate = assembled(listed, agreed, real, joined, fill_gaps)
  for road in Road.all {
    for number in 0..=top_number + 2 {
      filled_by =
        model_fill(road, number, listed, agreed, real else Firehouse.all, joined, fill_gaps)
      (house, kind): (Firehouse?, Kind?) = if filled_by is none {
        model(road, number, listed, agreed, real else Firehouse.all, joined)
      } else {
        (filled_by, :filled)
      }

      place = road.place(number % 2 == 1)
      rows = candidate.lookup.coverage_of(place).rows.filter(row => row.span.has(number / 2))
      expect rows.map(row => row.value) == [house].filter_map(one => one?.station())

      // Findings are only given under a street's current name.
      found = candidate.findings
        .filter(((at, finding)) => at == place and finding.span.has(number / 2))
        .map(((_, finding)) => finding)
      expect found.map(finding => finding.kind)
        == if road is not :former and kind is some(one) { [one] } else { [] }

      // Each segment and agreement counts once, however many stretches lead to it.
      for finding in found {
        expect finding.filled_by == filled_by?.station()
        if filled_by is not none { continue }

        expect finding.claims.size == listings_of(road, number, listed, joined).size
        expect finding.agreements.size == deals_on(road, number, agreed, joined).size
      }
    }
  }
}

test "every address has the model's station and finding" (
  listed: List<Listed>,
  agreed: List<Agreed>,
  real: List<Firehouse>?,
) {
  expect_as_model(listed, agreed, real, [])
}

// With many more, nearly every number would be one house with one big conflict.
type FewListed = List<Listed> where it.size <= 8
type FewAgreed = List<Agreed> where it.size <= 4
type FewJoined = List<Joined> where it.size <= 5

test "with stretches, every address has the model's station and finding" (
  listed: FewListed,
  agreed: FewAgreed,
  real: List<Firehouse>?,
  joined: FewJoined,
) {
  expect_as_model(listed, agreed, real, joined)
}

// Short blocks on one side leave many more gaps than ranges that are drawn freely.
data Block { road: Road, at: Place, is_long: Bool, house: Firehouse? }
type Place = Int where 0 <= it <= 5
type Blocks = List<Block> where it.size <= 6
type FewNumbers = Int where 1 <= it <= 5

// Each of these roads has its own blocks, on top of a first and a last house for one station.
fn with_gaps(roads: [Road], blocks: [Block]) -> List<Listed> {
  ends = roads.flat_map(road => [1, top_number].map(number => {
    Listed { road, from: number, to: number, is_left: true, house: :alder_1 }
  }))

  ends + blocks.map(block => {
    from = block.at * 2 + 1
    to = if block.is_long { from + 2 } else { from }
    Listed { road: block.road, from, to, is_left: true, house: block.house }
  })
}

test "with gaps to fill, every address has the model's station and finding" (
  roads: Roads,
  blocks: Blocks,
  agreed: FewAgreed,
  real: List<Firehouse>?,
  joined: FewJoined,
  fill_gaps: FewNumbers,
) {
  expect_as_model(with_gaps(roads, blocks), agreed, real, joined, fill_gaps)
  expect_as_model(with_gaps([], blocks), agreed, none, joined, fill_gaps)
}

fn Candidate.stations_at(self, road: Road, number: Int) -> List<Station> {
  rows = @lookup.coverage_of(road.place(number % 2 == 1)).rows
  rows.filter(row => row.span.has(number / 2)).map(row => row.value)
}

test "a house has one station under all its names, and stretches elsewhere can only stop its fill" (
  roads: Roads,
  blocks: Blocks,
  agreed: FewAgreed,
  joined: FewJoined,
  fill_gaps: FewNumbers,
) {
  listed = with_gaps(roads, blocks)
  candidate = assembled(listed, agreed, none, joined, fill_gaps)
  for number in 1..=top_number {
    here = joined.filter(one => is_on(number, one.from, one.to))
    without_others = assembled(listed, agreed, none, here.reversed() + here, fill_gaps)
    for road in Road.all {
      stations = candidate.stations_at(road, number)
      is_stopped = stations.is_empty() and listings_of(road, number, listed, joined).is_empty()
      for other in Road.all.filter(other => names_of(road, number, joined).has(other.identity)) {
        expect candidate.stations_at(other, number) == stations
        expect is_stopped or without_others.stations_at(other, number) == stations
      }
    }
  }
}

test "a filled number between two listed ones has the station that both have in the candidate" (
  roads: Roads,
  blocks: Blocks,
  agreed: FewAgreed,
  joined: FewJoined,
  fill_gaps: FewNumbers,
) {
  listed = with_gaps(roads, blocks)
  candidate = assembled(listed, agreed, none, joined, fill_gaps)
  for road in Road.all {
    for number in 1..=top_number {
      stations = candidate.stations_at(road, number)
      if not stations.is_empty() and neighbors_of(road, number, listed, joined) is some((a, b)) {
        expect candidate.stations_at(road, a) == stations
        expect candidate.stations_at(road, b) == stations
      }
    }
  }
}

fn Candidate.listed_findings(self) -> List<(StreetSide, Finding)> {
  @findings.filter(((_, finding)) => finding.kind is not :gap | :filled)
}

test "filling changes no line about a listed address" (
  roads: Roads,
  blocks: Blocks,
  agreed: FewAgreed,
  joined: FewJoined,
  fill_gaps: FewNumbers,
) {
  listed = with_gaps(roads, blocks)
  expect assembled(listed, agreed, none, joined, fill_gaps).listed_findings()
    == assembled(listed, agreed, none, joined).listed_findings()
}

test "the order and repeats of the stretches change nothing, not even a finding's line" (
  listed: FewListed,
  agreed: FewAgreed,
  joined: FewJoined,
) {
  turned = joined.map(one => Joined { ..one, roads: one.roads.reversed() })
  expect assembled(listed, agreed, none, turned.reversed() + joined)
    == assembled(listed, agreed, none, joined)
}

test "a name is unlisted just if its rename, its stretch or its agreement finds no house there" (
  listed: FewListed,
  agreed: FewAgreed,
  joined: FewJoined,
) {
  var expected = Set<(Text, Text, Int, Text)>()
  if not listed.any(one => one.road is :king_long | :king_short) {
    expected.add(("MILLTON", "KING BLVD", 0, ""))
  }

  for one in joined {
    for road in one.roads {
      has_house = List.filled_by(top_number + 1, number => number).any(number => {
        is_on(number, one.from, one.to) and not listings_of(road, number, listed, []).is_empty()
      })

      if road != one.for_callers and not has_house {
        expected.add((road.town.upper_ascii(), road.today(), 1, one.id.name))
      }
    }
  }

  known = (listed.map(one => one.road) + joined.flat_map(one => copy one.roads)).map(
    road => road.identity
  )
  for one in agreed {
    has_numbers = one.from != one.to or one.is_odd == (one.from % 2 == 1)
    if has_numbers and not known.has(one.road.identity) {
      expected.add((one.road.town.upper_ascii(), one.road.today(), 2, "1"))
    }
  }

  found: List<(Text, Text, Int, Text)> = assembled(listed, agreed, none, joined).unlisted_names
    .map(name => {
      match name.source {
        :rename => (name.town, name.street, 0, "")
        :stretch(id) => (name.town, name.street, 1, id)
        :agreement(id) => (name.town, name.street, 2, id)
      }
    })

  expect found == expected.keys().sorted()
}

// A town, a street, whether it's even, the first number, the other town, the last and the stations.
type Hint = (Text, Text, Bool, Int, Text, Int, Text)

test "the lookalikes are the longest runs in which the model has two stations" (
  listed: FewListed,
  joined: FewJoined,
  is_border: [Bool; 4],
) {
  // These are all the roads that share a name, with the town that sorts first leading.
  pairs: List<(Road, Road)> = [
    (:elsewhere, :former),
    (:elsewhere, :next_door),
    (:king_long, :third_town),
    (:former, :next_door),
  ]
  var borders = Set<Border>()
  for at, (a, b) in pairs {
    if is_border[at] { borders.add(border_of(a, b)) }
  }

  var expected = List<Hint>()
  for (a, b) in pairs.filter(((a, b)) => borders.has(border_of(a, b))) {
    for first in 1..=top_number {
      stations = two_stations(a, b, first, listed, joined) else continue
      if two_stations(a, b, first - 2, listed, joined) == stations { continue }

      var last = first
      while two_stations(a, b, last + 2, listed, joined) == stations { last += 2 }
      Border { first: town, second: other_town } = border_of(a, b)
      expected.push((town, a.listed_as, first % 2 == 0, first, other_town, last, stations))
    }
  }

  found = lookalikes.find(assembled(listed, [], none, joined).lookup, borders)
  hints: List<Hint> = found.map(one => {
    StreetSide { town, street, side } = one.place
    (first, last) = (one.span.first_number(side), one.span.last_number(side))
    (town, street, side is :even, first, one.other_town, last, "{one.station} {one.other_station}")
  })

  expect hints == expected.sorted()
}

fn border_of(a: Road, b: Road) -> Border {
  Border { first: a.town.upper_ascii(), second: b.town.upper_ascii() }
}

// Returns the number's station on each road, if it has one on both and they differ.
fn two_stations(a: Road, b: Road, number: Int, listed: [Listed], joined: [Joined]) -> Text? {
  one = try model(a, number, listed, [], Firehouse.all, joined).0
  other = try model(b, number, listed, [], Firehouse.all, joined).0
  if one == other { none } else { "{one.station()} {other.station()}" }
}

test "the order of the segments and agreements doesn't matter" (
  listed: List<Listed>,
  agreed: List<Agreed>,
) {
  expect assembled(listed, agreed).lookup == assembled(listed.reversed(), agreed.reversed()).lookup
}

test "an agreement under a former name settles a conflict under the current one" {
  listed = [
    Listed { road: :king_long, from: 1, to: 9, is_left: true, house: :alder_1 },
    Listed { road: :former, from: 13, to: 7, is_left: false, house: :birch_1 },
  ]
  agreed = Agreed { road: :former, is_odd: true, from: 7, to: 9, winner: :birch_1, loser: :alder_1 }
  expect assembled(listed, [agreed]).lookup.to_csv().lines()[1..] == [
    "MILLTON,KING BLVD,odd,1,5,alder/1",
    "MILLTON,KING BLVD,odd,7,13,birch/1",
    "MILLTON,MILL RD,odd,1,5,alder/1",
    "MILLTON,MILL RD,odd,7,13,birch/1",
  ]
}
