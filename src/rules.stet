// The rules that give each address its station and its finding, one address at a time. They never
// run: `assemble` is proved to give just these answers, a range at a time.
part proofs/rules

import ./coverage { Station }
import ./dispatch { StreetSide }
import ./findings { Kind }
import ./numbers { GapSize, Side, Span }
import ./renames { Renames }
import ./roster { Roster }
import ./stretches { Stretch, are_joined }
import ./sweep { Ranged }
import ./verdict { Agreement, Claim }

// All that the counties list and the config declares, which is all that a candidate goes by.
pub data Given {
  claims: [(StreetSide, Ranged<Claim>)],
  agreements: [(StreetSide, Ranged<Agreement>)],
  renames: read Renames,
  stretches: [Stretch],
  roster: read Roster,
  fill_gaps: GapSize,
}

// ## The answers, under a street's current name

pub spec fn Given.should_send(self, station: Station, place: StreetSide, lot: Int) -> Bool {
  @responds(station, place, lot) or @should_fill(station, place, lot)
}

// Whether the report has this kind of finding for the address.
pub spec fn Given.should_show(self, kind: Kind, place: StreetSide, lot: Int) -> Bool {
  opaque
  once_filled(kind, @should_find(kind, place, lot), @is_filled(place, lot))
}

// ## From the claims and agreements on one side of one street

pub spec fn should_respond(
  station: Station,
  lot: Int,
  claims: [Ranged<Claim>],
  agreements: [Ranged<Agreement>],
  roster: Roster,
) -> Bool {
  roster.has(station)
    and is_claimed_by(station, lot, claims)
    and (has_only_rivals(station, [], lot, claims) or is_agreed(station, lot, claims, agreements))
}

pub spec fn is_claimed_by(station: Station, lot: Int, claims: [Ranged<Claim>]) -> Bool {
  any item in claims { item.span.has(lot) and item.value.station == station }
}

// Whether every other station that claims the lot is one of `rivals`.
spec fn has_only_rivals(
  station: Station,
  rivals: [Station],
  lot: Int,
  claims: [Ranged<Claim>],
) -> Bool {
  every item in claims {
    if item.span.has(lot) and item.value.station is some(other) {
      other == station or rivals.has(other)
    }
  }
}

spec fn is_agreed(
  station: Station,
  lot: Int,
  claims: [Ranged<Claim>],
  agreements: [Ranged<Agreement>],
) -> Bool {
  (any item in agreements {
    item.span.has(lot) and has_only_rivals(station, item.value.instead_of, lot, claims)
  })
    and every item in agreements {
      if item.span.has(lot) { item.value.station == station }
    }
}

// README.md's table of findings, before any gap is filled.
pub spec fn should_report(
  kind: Kind,
  lot: Int,
  claims: [Ranged<Claim>],
  agreements: [Ranged<Agreement>],
  roster: Roster,
) -> Bool {
  is_listed = any item in claims { item.span.has(lot) }
  is_named = any item in claims { item.span.has(lot) and item.value.station is not none }
  is_served = any item in claims {
    item.value.station is some(station) and should_respond(station, lot, claims, agreements, roster)
  }

  match kind {
    :conflict => is_contested(lot, claims) and not is_served
    :unassigned => is_listed and not is_named
    :gap => is_within_listing(lot, claims) and not is_listed
    :settled => is_contested(lot, claims) and is_served
    :unknown_station => is_named and not is_contested(lot, claims) and not is_served
    :against_agreement => is_served and not is_contested(lot, claims) and any item in agreements {
      item.span.has(lot) and not is_claimed_by(item.value.station, lot, claims)
    }
    :filled => false
  }
}

// Whether several stations claim the lot.
spec fn is_contested(lot: Int, claims: [Ranged<Claim>]) -> Bool {
  any item in claims {
    item.span.has(lot)
      and item.value.station is some(station)
      and not has_only_rivals(station, [], lot, claims)
  }
}

pub spec fn is_within_listing(lot: Int, claims: [Ranged<Claim>]) -> Bool {
  (any item in claims { item.span.start <= lot }) and any item in claims { lot < item.span.end }
}

// ## Under all of a house's names

// Whether the lot is one house under both of these current names.
pub spec fn Given.joins(self, a: StreetSide, b: StreetSide, lot: Int) -> Bool {
  are_joined(a, b, lot, @stretches, @renames)
}

// The same, for names that may be former ones.
pub spec fn Given.is_same_house(self, a: StreetSide, b: StreetSide, lot: Int) -> Bool {
  a.side == b.side and @joins(@renames.current(a), @renames.current(b), lot)
}

// The items under any name that's joined to this one at the lot, whether they give its current form
// or a former one.
pub spec fn Given.about<T: Exact>(
  self,
  items: [(StreetSide, T)],
  place: StreetSide,
  lot: Int,
) -> [T] {
  Given { stretches, renames, .. } = self
  items
    .filter(((at, _)) => are_joined(renames.current(at), place, lot, stretches, renames))
    .map(((_, item)) => item)
}

pub spec fn Given.claims_at(self, place: StreetSide, lot: Int) -> [Ranged<Claim>] {
  @about(@claims, place, lot)
}

pub spec fn Given.agreements_at(self, place: StreetSide, lot: Int) -> [Ranged<Agreement>] {
  @about(@agreements, place, lot)
}

// Whether a listed address has the station.
pub spec fn Given.responds(self, station: Station, place: StreetSide, lot: Int) -> Bool {
  should_respond(station, lot, @claims_at(place, lot), @agreements_at(place, lot), @roster)
}

// Whether an address has the kind of finding, before any gap is filled.
pub spec fn Given.should_find(self, kind: Kind, place: StreetSide, lot: Int) -> Bool {
  if kind is :gap { return @is_gap(place, lot) }
  should_report(kind, lot, @claims_at(place, lot), @agreements_at(place, lot), @roster)
}

pub spec fn Given.is_listed(self, place: StreetSide, lot: Int) -> Bool {
  any item in @claims_at(place, lot) { item.span.has(lot) }
}

pub spec fn Given.is_gap(self, place: StreetSide, lot: Int) -> Bool {
  not @is_listed(place, lot)
    and (any lower: Int { lower < lot and @is_listed(place, lower) })
    and any higher: Int { lot < higher and @is_listed(place, higher) }
}

// Whether the span is all the lots between two listed ones.
pub spec fn Given.is_whole_gap(self, place: StreetSide, span: Span) -> Bool {
  @is_listed(place, span.start - 1) and @is_listed(place, span.end) and every lot: Int {
    if span.has(lot) { not @is_listed(place, lot) }
  }
}

// ## Filling gaps

// A house is filled with the station that it's offered, if that suits it under all of its names.
pub spec fn Given.should_fill(self, station: Station, place: StreetSide, lot: Int) -> Bool {
  @is_offered(station, place, lot) and every name: StreetSide {
    if @joins(name, place, lot) { @suits_neighbors(station, name, lot) }
  }
}

// A house is offered a station if it's in a gap under one of its names, and the station can fill
// every such gap. Only the stretches that have the house count.
pub spec fn Given.is_offered(self, station: Station, place: StreetSide, lot: Int) -> Bool {
  here = @near(place.side, lot)
  (any name: StreetSide { @joins(name, place, lot) and here.is_gap(name, lot) })
    and every name: StreetSide {
      if @joins(name, place, lot) and here.is_gap(name, lot) { here.can_fill(station, name, lot) }
    }
}

// The same inputs, with only the stretches that have the lot.
pub spec fn Given.near(self, side: Side, lot: Int) -> Given {
  @with_stretches(@stretches.filter(stretch => stretch.covers(side, lot)))
}

pub spec fn Given.with_stretches(self, others: [Stretch]) -> Given {
  Given { ..self, stretches: others }
}

pub spec fn Given.can_fill(self, station: Station, place: StreetSide, lot: Int) -> Bool {
  any span: Span { span.has(lot) and @is_bridged(station, place, span) }
}

// Whether a run of lots is short enough, the lots directly below and above it both have the
// station, and each of its own is open to that station.
pub spec fn Given.is_bridged(self, station: Station, place: StreetSide, span: Span) -> Bool {
  span.end - span.start <= @fill_gaps
    and @responds(station, place, span.start - 1)
    and @responds(station, place, span.end)
    and every lot: Int {
      if span.has(lot) { @is_open_to(station, place, lot) }
    }
}

// Whether nobody lists the lot, and no agreement on it names another station.
pub spec fn Given.is_open_to(self, station: Station, place: StreetSide, lot: Int) -> Bool {
  not @is_listed(place, lot) and every deal in @agreements_at(place, lot) {
    if deal.span.has(lot) { deal.value.station == station }
  }
}

// If the lot is between two listed ones under this name, the nearest both have the station.
pub spec fn Given.suits_neighbors(self, station: Station, place: StreetSide, lot: Int) -> Bool {
  every gap: Span {
    if gap.has(lot) and @is_whole_gap(place, gap) {
      @responds(station, place, gap.start - 1) and @responds(station, place, gap.end)
    }
  }
}

pub spec fn Given.is_filled(self, place: StreetSide, lot: Int) -> Bool {
  any station: Station { @should_fill(station, place, lot) }
}

// Whether a lot has a kind of finding after filling, given whether it had it before.
pub spec fn once_filled(kind: Kind, had_it: Bool, is_filled: Bool) -> Bool {
  match kind {
    :filled => had_it or is_filled
    :gap => had_it and not is_filled
    else => had_it
  }
}

// Whether the lot is in a gap under this name, and this is the station that can fill it, if any
// can.
pub spec fn Given.gives(self, value: Station?, place: StreetSide, lot: Int) -> Bool {
  @is_gap(place, lot) and match value {
    some(station) => @can_fill(station, place, lot)
    none => every station: Station { not @can_fill(station, place, lot) }
  }
}

// ## Comparing two sets of inputs

// Whether they differ in nothing but their stretches.
pub spec fn Given.is_like(self, other: Given) -> Bool {
  identical(other, @with_stretches(other.stretches))
}

// Whether the same stretches have the lot in both, whatever their order and repeats.
pub spec fn Given.has_stretches_of(self, other: Given, side: Side, lot: Int) -> Bool {
  stretches.are_among(@stretches, other.stretches, side, lot)
    and stretches.are_among(other.stretches, @stretches, side, lot)
}
