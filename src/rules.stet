// The rules that give each address its station and its finding, one address at a time. They never
// run: `assemble` is proved to give just these answers, a range at a time.
part proofs/rules

import ./coverage { Station }
import ./dispatch { StreetSide }
import ./findings { Kind }
import ./numbers { GapSize, Side, Span }
import ./renames { Renames }
import ./roster { Roster }
import ./stretches { Stretch, are_joined }
import ./sweep { Ranged }
import ./verdict { Agreement, Claim }

// All that filling goes by, apart from the stretches.
pub data Given {
  claims: [(StreetSide, Ranged<Claim>)],
  agreements: [(StreetSide, Ranged<Agreement>)],
  renames: read Renames,
  roster: read Roster,
  fill_gaps: GapSize,
}

// ## From the claims and agreements on one side of one street

pub spec fn should_respond(
  station: Station,
  lot: Int,
  claims: [Ranged<Claim>],
  agreements: [Ranged<Agreement>],
  roster: Roster,
) -> Bool {
  roster.has(station)
    and is_claimed_by(station, lot, claims)
    and (has_only_rivals(station, [], lot, claims) or is_agreed(station, lot, claims, agreements))
}

pub spec fn is_claimed_by(station: Station, lot: Int, claims: [Ranged<Claim>]) -> Bool {
  any item in claims { item.span.has(lot) and item.value.station == station }
}

// Whether every other station that claims the lot is one of `rivals`.
spec fn has_only_rivals(
  station: Station,
  rivals: [Station],
  lot: Int,
  claims: [Ranged<Claim>],
) -> Bool {
  every item in claims {
    if item.span.has(lot) and item.value.station is some(other) {
      other == station or rivals.has(other)
    }
  }
}

spec fn is_agreed(
  station: Station,
  lot: Int,
  claims: [Ranged<Claim>],
  agreements: [Ranged<Agreement>],
) -> Bool {
  (any item in agreements {
    item.span.has(lot) and has_only_rivals(station, item.value.instead_of, lot, claims)
  })
    and every item in agreements {
      if item.span.has(lot) { item.value.station == station }
    }
}

// README.md's table of findings, before any gap is filled.
pub spec fn should_report(
  kind: Kind,
  lot: Int,
  claims: [Ranged<Claim>],
  agreements: [Ranged<Agreement>],
  roster: Roster,
) -> Bool {
  is_listed = any item in claims { item.span.has(lot) }
  is_named = any item in claims { item.span.has(lot) and item.value.station is not none }
  is_served = any item in claims {
    item.value.station is some(station) and should_respond(station, lot, claims, agreements, roster)
  }

  match kind {
    :conflict => is_contested(lot, claims) and not is_served
    :unassigned => is_listed and not is_named
    :gap => is_within_listing(lot, claims) and not is_listed
    :settled => is_contested(lot, claims) and is_served
    :unknown_station => is_named and not is_contested(lot, claims) and not is_served
    :against_agreement => is_served and not is_contested(lot, claims) and any item in agreements {
      item.span.has(lot) and not is_claimed_by(item.value.station, lot, claims)
    }
    :filled => false
  }
}

// Whether several stations claim the lot.
spec fn is_contested(lot: Int, claims: [Ranged<Claim>]) -> Bool {
  any item in claims {
    item.span.has(lot)
      and item.value.station is some(station)
      and not has_only_rivals(station, [], lot, claims)
  }
}

pub spec fn is_within_listing(lot: Int, claims: [Ranged<Claim>]) -> Bool {
  (any item in claims { item.span.start <= lot }) and any item in claims { lot < item.span.end }
}

// ## Under all of a house's names

// The items under any name that's joined to this one at the lot, whether they give its current form
// or a former one.
pub spec fn about<T: Exact>(
  place: StreetSide,
  lot: Int,
  items: [(StreetSide, T)],
  declared: [Stretch],
  renames: Renames,
) -> [T] {
  items
    .filter(((at, _)) => are_joined(renames.current(at), place, lot, declared, renames))
    .map(((_, item)) => item)
}

pub spec fn is_same_house(
  a: StreetSide,
  b: StreetSide,
  lot: Int,
  declared: [Stretch],
  renames: Renames,
) -> Bool {
  a.side == b.side and are_joined(renames.current(a), renames.current(b), lot, declared, renames)
}

pub spec fn Given.responds(
  self,
  station: Station,
  place: StreetSide,
  lot: Int,
  declared: [Stretch],
) -> Bool {
  should_respond(
    station,
    lot,
    about(place, lot, @claims, declared, @renames),
    about(place, lot, @agreements, declared, @renames),
    @roster,
  )
}

pub spec fn should_find(
  kind: Kind,
  place: StreetSide,
  lot: Int,
  claims: [(StreetSide, Ranged<Claim>)],
  agreements: [(StreetSide, Ranged<Agreement>)],
  declared: [Stretch],
  renames: Renames,
  roster: Roster,
) -> Bool {
  if kind is :gap { return is_gap(place, lot, claims, declared, renames) }
  should_report(
    kind,
    lot,
    about(place, lot, claims, declared, renames),
    about(place, lot, agreements, declared, renames),
    roster,
  )
}

pub spec fn is_listed(
  place: StreetSide,
  lot: Int,
  claims: [(StreetSide, Ranged<Claim>)],
  declared: [Stretch],
  renames: Renames,
) -> Bool {
  any item in about(place, lot, claims, declared, renames) { item.span.has(lot) }
}

pub spec fn is_gap(
  place: StreetSide,
  lot: Int,
  claims: [(StreetSide, Ranged<Claim>)],
  declared: [Stretch],
  renames: Renames,
) -> Bool {
  not is_listed(place, lot, claims, declared, renames)
    and (any lower: Int {
      lower < lot and is_listed(place, lower, claims, declared, renames)
    })
    and any higher: Int {
      lot < higher and is_listed(place, higher, claims, declared, renames)
    }
}

// Whether the span is all the lots between two listed ones.
pub spec fn is_whole_gap(
  place: StreetSide,
  span: Span,
  claims: [(StreetSide, Ranged<Claim>)],
  declared: [Stretch],
  renames: Renames,
) -> Bool {
  is_listed(place, span.start - 1, claims, declared, renames)
    and is_listed(place, span.end, claims, declared, renames)
    and every lot: Int {
      if span.has(lot) { not is_listed(place, lot, claims, declared, renames) }
    }
}

// ## Filling gaps

// A house is filled with the station that it's offered, if that suits it under all of its names.
pub spec fn Given.should_fill(
  self,
  station: Station,
  place: StreetSide,
  lot: Int,
  declared: [Stretch],
) -> Bool {
  @is_offered(station, place, lot, declared) and every name: StreetSide {
    if are_joined(name, place, lot, declared, @renames) {
      @suits_neighbors(station, name, lot, declared)
    }
  }
}

// A house is offered a station if it's in a gap under one of its names, and the station can fill
// every such gap. Only the stretches that have the house count.
pub spec fn Given.is_offered(
  self,
  station: Station,
  place: StreetSide,
  lot: Int,
  declared: [Stretch],
) -> Bool {
  here = having(declared, place.side, lot)
  (any name: StreetSide {
    are_joined(name, place, lot, declared, @renames) and is_gap(name, lot, @claims, here, @renames)
  })
    and every name: StreetSide {
      if are_joined(name, place, lot, declared, @renames)
          and is_gap(name, lot, @claims, here, @renames) {
        @can_fill(station, name, lot, here)
      }
    }
}

pub spec fn having(declared: [Stretch], side: Side, lot: Int) -> [Stretch] {
  declared.filter(stretch => stretch.covers(side, lot))
}

pub spec fn Given.can_fill(
  self,
  station: Station,
  place: StreetSide,
  lot: Int,
  declared: [Stretch],
) -> Bool {
  any span: Span {
    span.has(lot) and @is_bridged(station, place, span, declared)
  }
}

// README.md's three conditions, for a run of unlisted lots.
pub spec fn Given.is_bridged(
  self,
  station: Station,
  place: StreetSide,
  span: Span,
  declared: [Stretch],
) -> Bool {
  span.end - span.start <= @fill_gaps
    and @responds(station, place, span.start - 1, declared)
    and @responds(station, place, span.end, declared)
    and every lot: Int {
      if span.has(lot) { @is_open_to(station, place, lot, declared) }
    }
}

// Whether nobody lists the lot, and no agreement on it names another station.
pub spec fn Given.is_open_to(
  self,
  station: Station,
  place: StreetSide,
  lot: Int,
  declared: [Stretch],
) -> Bool {
  not is_listed(place, lot, @claims, declared, @renames)
    and every deal in about(place, lot, @agreements, declared, @renames) {
      if deal.span.has(lot) { deal.value.station == station }
    }
}

// If the lot is between two listed ones under this name, the nearest both have the station.
pub spec fn Given.suits_neighbors(
  self,
  station: Station,
  place: StreetSide,
  lot: Int,
  declared: [Stretch],
) -> Bool {
  every gap: Span {
    if gap.has(lot) and is_whole_gap(place, gap, @claims, declared, @renames) {
      @responds(station, place, gap.start - 1, declared)
        and @responds(station, place, gap.end, declared)
    }
  }
}

pub spec fn Given.is_filled(self, place: StreetSide, lot: Int, declared: [Stretch]) -> Bool {
  any station: Station { @should_fill(station, place, lot, declared) }
}

// Whether a lot has a kind of finding after filling, given whether it had it before.
pub spec fn once_filled(kind: Kind, had_it: Bool, is_filled: Bool) -> Bool {
  match kind {
    :filled => had_it or is_filled
    :gap => had_it and not is_filled
    else => had_it
  }
}

// Whether the lot is in a gap under this name, and this is the station that can fill it, if any
// can.
pub spec fn Given.gives(
  self,
  value: Station?,
  place: StreetSide,
  lot: Int,
  declared: [Stretch],
) -> Bool {
  is_gap(place, lot, @claims, declared, @renames) and match value {
    some(station) => @can_fill(station, place, lot, declared)
    none => every station: Station { not @can_fill(station, place, lot, declared) }
  }
}
