// What follows from the rules alone.
part of rules

// Apart from gaps, the rules only go by what's said of the lot itself.
pub proof fn goes_by_the_lot(
  lot: Int,
  claims: [Ranged<Claim>],
  agreements: [Ranged<Agreement>],
  other_claims: [Ranged<Claim>],
  other_agreements: [Ranged<Agreement>],
  roster: Roster,
) {
  require sweep.agree_at(claims, other_claims, lot)
  require sweep.agree_at(agreements, other_agreements, lot)
  claim every station: Station {
    should_respond(station, lot, claims, agreements, roster)
      == should_respond(station, lot, other_claims, other_agreements, roster)
  }

  claim every kind: Kind {
    kind is :gap
      or should_report(kind, lot, claims, agreements, roster)
        == should_report(kind, lot, other_claims, other_agreements, roster)
  }
}

pub proof fn is_about_both<T: Exact>(
  a: StreetSide,
  b: StreetSide,
  lot: Int,
  items: [(StreetSide, T)],
  declared: [Stretch],
  renames: Renames,
) {
  require are_joined(a, b, lot, declared, renames)
  claim identical(about(a, lot, items, declared, renames), about(b, lot, items, declared, renames))

  prove every (at, _) in items {
    are_joined(renames.current(at), a, lot, declared, renames)
      == are_joined(renames.current(at), b, lot, declared, renames)
  } by {
    stretches.is_one_house(renames.current(at), a, b, lot, declared, renames)
  }
}

pub proof fn is_about_the_same<T: Exact>(
  place: StreetSide,
  lot: Int,
  items: [(StreetSide, T)],
  one: [Stretch],
  other: [Stretch],
  renames: Renames,
) {
  require stretches.are_among(one, other, place.side, lot),
    stretches.are_among(other, one, place.side, lot)
  claim identical(about(place, lot, items, one, renames), about(place, lot, items, other, renames))

  prove every (at, _) in items {
    are_joined(renames.current(at), place, lot, one, renames)
      == are_joined(renames.current(at), place, lot, other, renames)
  } by {
    stretches.needs_only_covering(renames.current(at), place, lot, one, other, renames)
    stretches.needs_only_covering(renames.current(at), place, lot, other, one, renames)
  }
}

pub proof fn is_about_its_names<T: Exact>(
  place: StreetSide,
  lot: Int,
  items: [(StreetSide, T)],
  one: [Stretch],
  other: [Stretch],
  renames: Renames,
) {
  require every name: StreetSide {
    are_joined(name, place, lot, one, renames) == are_joined(name, place, lot, other, renames)
  }

  claim identical(about(place, lot, items, one, renames), about(place, lot, items, other, renames))
}

// Two lists of stretches that join the same names to a place give it the same gaps.
pub proof fn goes_by_the_joins(given: Given, place: StreetSide, one: [Stretch], other: [Stretch]) {
  require every name: StreetSide {
    every lot: Int {
      are_joined(name, place, lot, one, given.renames)
        == are_joined(name, place, lot, other, given.renames)
    }
  }

  claim every lot: Int {
    is_gap(place, lot, given.claims, one, given.renames)
      == is_gap(place, lot, given.claims, other, given.renames)
  }

  claim every lot: Int {
    every station: Station {
      given.can_fill(station, place, lot, one) == given.can_fill(station, place, lot, other)
    }
  }

  claim every lot: Int {
    every station: Station {
      given.suits_neighbors(station, place, lot, one)
        == given.suits_neighbors(station, place, lot, other)
    }
  }

  prove every lot: Int {
    identical(
      about(place, lot, given.claims, one, given.renames),
      about(place, lot, given.claims, other, given.renames),
    )
      and identical(
        about(place, lot, given.agreements, one, given.renames),
        about(place, lot, given.agreements, other, given.renames),
      )
  } by {
    is_about_its_names(place, lot, given.claims, one, other, given.renames)
    is_about_its_names(place, lot, given.agreements, one, other, given.renames)
  }

  prove every span: Span {
    every station: Station {
      given.is_bridged(station, place, span, one) == given.is_bridged(station, place, span, other)
    }
  }
}

// Only one station can fill a gap, since it has to be that of the lot just below.
pub proof fn has_one_filler(
  given: Given,
  one: Station,
  other: Station,
  place: StreetSide,
  lot: Int,
  declared: [Stretch],
) {
  claim if given.can_fill(one, place, lot, declared)
      and given.can_fill(other, place, lot, declared) {
    one == other
  }
}

pub proof fn only_current_names_have_gaps(
  place: StreetSide,
  lot: Int,
  claims: [(StreetSide, Ranged<Claim>)],
  declared: [Stretch],
  renames: Renames,
) {
  claim if is_gap(place, lot, claims, declared, renames) { renames.current(place) == place }

  prove every other: Int {
    every (at, _) in claims {
      if are_joined(renames.current(at), place, other, declared, renames) {
        renames.current(place) == place
      }
    }
  }
}

pub proof fn fills_only_unlisted(given: Given, place: StreetSide, lot: Int, declared: [Stretch]) {
  claim if given.is_filled(place, lot, declared) {
    not is_listed(place, lot, given.claims, declared, given.renames)
  }

  here = having(declared, place.side, lot)
  prove every name: StreetSide {
    if are_joined(name, place, lot, declared, given.renames)
        and is_gap(name, lot, given.claims, here, given.renames) {
      not is_listed(place, lot, given.claims, declared, given.renames)
    }
  } by {
    stretches.stays_on_side(name, place, lot, declared, given.renames)
    is_about_both(name, place, lot, given.claims, declared, given.renames)
    is_about_the_same(name, lot, given.claims, declared, here, given.renames)
  }
}

pub proof fn fills_both(
  given: Given,
  station: Station,
  a: StreetSide,
  b: StreetSide,
  lot: Int,
  declared: [Stretch],
) {
  require are_joined(a, b, lot, declared, given.renames), a.side == b.side
  claim given.is_offered(station, a, lot, declared) == given.is_offered(station, b, lot, declared)
  claim given.should_fill(station, a, lot, declared) == given.should_fill(station, b, lot, declared)

  prove every name: StreetSide {
    are_joined(name, a, lot, declared, given.renames)
      == are_joined(name, b, lot, declared, given.renames)
  } by {
    stretches.is_one_house(name, a, b, lot, declared, given.renames)
  }
}
