// What follows from the rules alone.
part of rules

// Apart from gaps, the rules only go by what's said of the lot itself.
pub proof fn goes_by_the_lot(
  lot: Int,
  claims: [Ranged<Claim>],
  agreements: [Ranged<Agreement>],
  other_claims: [Ranged<Claim>],
  other_agreements: [Ranged<Agreement>],
  roster: Roster,
) {
  require sweep.agree_at(claims, other_claims, lot)
  require sweep.agree_at(agreements, other_agreements, lot)
  claim every station: Station {
    should_respond(station, lot, claims, agreements, roster)
      == should_respond(station, lot, other_claims, other_agreements, roster)
  }

  claim every kind: Kind {
    kind is :gap
      or should_report(kind, lot, claims, agreements, roster)
        == should_report(kind, lot, other_claims, other_agreements, roster)
  }
}

pub proof fn is_about_both<T: Exact>(
  given: Given,
  items: [(StreetSide, T)],
  a: StreetSide,
  b: StreetSide,
  lot: Int,
) {
  require given.joins(a, b, lot)
  claim identical(given.about(items, a, lot), given.about(items, b, lot))

  prove every (at, _) in items {
    given.joins(given.renames.current(at), a, lot) == given.joins(given.renames.current(at), b, lot)
  } by {
    stretches.is_one_house(given.renames.current(at), a, b, lot, given.stretches, given.renames)
  }
}

pub proof fn is_about_the_same<T: Exact>(
  one: Given,
  other: Given,
  items: [(StreetSide, T)],
  place: StreetSide,
  lot: Int,
) {
  require one.is_like(other), one.has_stretches_of(other, place.side, lot)
  claim identical(one.about(items, place, lot), other.about(items, place, lot))

  renames = one.renames
  prove every (at, _) in items {
    one.joins(renames.current(at), place, lot) == other.joins(renames.current(at), place, lot)
  } by {
    stretches.needs_only_covering(
      renames.current(at),
      place,
      lot,
      one.stretches,
      other.stretches,
      renames,
    )
    stretches.needs_only_covering(
      renames.current(at),
      place,
      lot,
      other.stretches,
      one.stretches,
      renames,
    )
  }
}

pub proof fn is_about_its_names<T: Exact>(
  one: Given,
  other: Given,
  items: [(StreetSide, T)],
  place: StreetSide,
  lot: Int,
) {
  require one.is_like(other)
  require every name: StreetSide { one.joins(name, place, lot) == other.joins(name, place, lot) }
  claim identical(one.about(items, place, lot), other.about(items, place, lot))
}

// Two lists of stretches that join the same names to a place give it the same gaps.
pub proof fn goes_by_the_joins(one: Given, other: Given, place: StreetSide) {
  require one.is_like(other)
  require every name: StreetSide {
    every lot: Int { one.joins(name, place, lot) == other.joins(name, place, lot) }
  }

  claim every lot: Int { one.is_gap(place, lot) == other.is_gap(place, lot) }

  claim every lot: Int {
    every station: Station {
      one.can_fill(station, place, lot) == other.can_fill(station, place, lot)
    }
  }

  claim every lot: Int {
    every station: Station {
      one.suits_neighbors(station, place, lot) == other.suits_neighbors(station, place, lot)
    }
  }

  prove every lot: Int {
    identical(one.claims_at(place, lot), other.claims_at(place, lot))
      and identical(one.agreements_at(place, lot), other.agreements_at(place, lot))
  } by {
    is_about_its_names(one, other, one.claims, place, lot)
    is_about_its_names(one, other, one.agreements, place, lot)
  }

  prove every span: Span {
    every station: Station {
      one.is_bridged(station, place, span) == other.is_bridged(station, place, span)
    }
  }
}

// Only one station can fill a gap, since it has to be that of the lot just below.
pub proof fn has_one_filler(
  given: Given,
  one: Station,
  other: Station,
  place: StreetSide,
  lot: Int,
) {
  claim if given.can_fill(one, place, lot) and given.can_fill(other, place, lot) { one == other }
}

pub proof fn only_current_names_have_gaps(given: Given, place: StreetSide, lot: Int) {
  claim if given.is_gap(place, lot) { given.renames.current(place) == place }

  prove every other: Int {
    every (at, _) in given.claims {
      if given.joins(given.renames.current(at), place, other) {
        given.renames.current(place) == place
      }
    }
  }
}

pub proof fn fills_only_unlisted(given: Given, place: StreetSide, lot: Int) {
  claim if given.is_filled(place, lot) { not given.is_listed(place, lot) }

  here = given.near(place.side, lot)
  prove every name: StreetSide {
    if given.joins(name, place, lot) and here.is_gap(name, lot) { not given.is_listed(place, lot) }
  } by {
    stretches.stays_on_side(name, place, lot, given.stretches, given.renames)
    is_about_both(given, given.claims, name, place, lot)
    is_about_the_same(given, here, given.claims, name, lot)
  }
}

pub proof fn fills_both(given: Given, station: Station, a: StreetSide, b: StreetSide, lot: Int) {
  require given.joins(a, b, lot), a.side == b.side
  claim given.is_offered(station, a, lot) == given.is_offered(station, b, lot)
  claim given.should_fill(station, a, lot) == given.should_fill(station, b, lot)

  prove every name: StreetSide { given.joins(name, a, lot) == given.joins(name, b, lot) } by {
    stretches.is_one_house(name, a, b, lot, given.stretches, given.renames)
  }
}

// `should_show` is opaque, since a loop over the sides can't be proved with all of it in view.
pub proof fn opens_should_show(given: Given, place: StreetSide, lot: Int) {
  claim every kind: Kind {
    given.should_show(kind, place, lot)
      == once_filled(kind, given.should_find(kind, place, lot), given.is_filled(place, lot))
  }
}
