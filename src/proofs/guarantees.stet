// Why the rules give the guarantees.
part of assemble

proof fn has_just_its_items<T: Equal>(
  place: StreetSide,
  lot: Int,
  items: [(StreetSide, T)],
  declared: [Stretch],
  renames: Renames,
) {
  claim every found in about(renames.current(place), lot, items, declared, renames) {
    any (at, item) in items {
      is_same_house(at, place, lot, declared, renames) and item == found
    }
  }

  claim every (at, item) in items {
    if at == place {
      about(renames.current(place), lot, items, declared, renames).has(item)
    }
  }

  prove every (at, _) in items {
    if are_joined(renames.current(at), renames.current(place), lot, declared, renames) {
      at.side == place.side
    }
  } by {
    stretches.stays_on_side(renames.current(at), renames.current(place), lot, declared, renames)
  }
}

proof fn none_is_passed_over(
  station: Station,
  lot: Int,
  item: Ranged<Claim>,
  claims: [Ranged<Claim>],
  agreements: [Ranged<Agreement>],
  roster: Roster,
) {
  require claims.has(item), item.span.has(lot)
  claim if rules.should_respond(station, lot, claims, agreements, roster)
      and item.value.station is some(other)
      and other != station {
    any deal in agreements {
      deal.span.has(lot) and deal.value.station == station and deal.value.instead_of.has(other)
    }
  }
}

proof fn fills_between_claims(
  given: Given,
  station: Station,
  place: StreetSide,
  lot: Int,
  declared: [Stretch],
) {
  claim if given.should_fill(station, place, lot, declared) {
    is_between_claims(station, place.side, lot, given.claims, given.fill_gaps)
  }

  here = having(declared, place.side, lot)
  prove every name: StreetSide {
    every other_lot: Int {
      if are_joined(name, place, lot, declared, given.renames)
          and given.responds(station, name, other_lot, here) {
        is_claimed_on(station, place.side, other_lot, given.claims)
      }
    }
  } by {
    stretches.stays_on_side(name, place, lot, declared, given.renames)
    prove every (at, _) in given.claims {
      if are_joined(given.renames.current(at), name, other_lot, here, given.renames) {
        at.side == name.side
      }
    } by {
      stretches.stays_on_side(given.renames.current(at), name, other_lot, here, given.renames)
    }
  }
}

proof fn fills_like_neighbors(
  given: Given,
  station: Station,
  place: StreetSide,
  gap: Span,
  lot: Int,
  declared: [Stretch],
) {
  require is_whole_gap(place, gap, given.claims, declared, given.renames), gap.has(lot)
  claim not given.responds(station, place, lot, declared)
  claim if given.should_fill(station, place, lot, declared) {
    given.responds(station, place, gap.start - 1, declared)
      and given.responds(station, place, gap.end, declared)
  }

  prove are_joined(place, place, lot, declared, given.renames)
}

proof fn offers_the_same(
  given: Given,
  place: StreetSide,
  lot: Int,
  these: [Stretch],
  those: [Stretch],
) {
  require stretches.are_among(these, those, place.side, lot),
    stretches.are_among(those, these, place.side, lot)
  claim every station: Station {
    given.is_offered(station, place, lot, these) == given.is_offered(station, place, lot, those)
  }

  (one, other) = (having(these, place.side, lot), having(those, place.side, lot))
  prove every name: StreetSide {
    are_joined(name, place, lot, these, given.renames)
      == are_joined(name, place, lot, those, given.renames)
  } by {
    stretches.needs_only_covering(name, place, lot, these, those, given.renames)
    stretches.needs_only_covering(name, place, lot, those, these, given.renames)
  }

  prove (every stretch in one { other.has(stretch) })
    and every stretch in other { one.has(stretch) }
  prove every name: StreetSide {
    is_gap(name, lot, given.claims, one, given.renames)
        == is_gap(name, lot, given.claims, other, given.renames)
      and every station: Station {
        given.can_fill(station, name, lot, one) == given.can_fill(station, name, lot, other)
      }
  } by {
    prove every from: StreetSide {
      every other_lot: Int {
        are_joined(from, name, other_lot, one, given.renames)
          == are_joined(from, name, other_lot, other, given.renames)
      }
    } by {
      stretches.needs_only_covering(from, name, other_lot, one, other, given.renames)
      stretches.needs_only_covering(from, name, other_lot, other, one, given.renames)
    }

    rules.goes_by_the_joins(given, name, one, other)
  }
}

proof fn has_one_offer(
  given: Given,
  one: Station,
  other: Station,
  place: StreetSide,
  lot: Int,
  declared: [Stretch],
) {
  claim if given.is_offered(one, place, lot, declared)
      and given.is_offered(other, place, lot, declared) {
    one == other
  }

  here = having(declared, place.side, lot)
  prove every name: StreetSide {
    if given.can_fill(one, name, lot, here) and given.can_fill(other, name, lot, here) {
      one == other
    }
  }
}

proof fn fills_the_same(
  given: Given,
  place: StreetSide,
  lot: Int,
  these: [Stretch],
  those: [Stretch],
) {
  require every stretch in these { those.has(stretch) }
  require every stretch in those { these.has(stretch) }
  claim every station: Station {
    given.should_fill(station, place, lot, these) == given.should_fill(station, place, lot, those)
  }

  offers_the_same(given, place, lot, these, those)
  prove every from: StreetSide {
    every name: StreetSide {
      every other_lot: Int {
        are_joined(from, name, other_lot, these, given.renames)
          == are_joined(from, name, other_lot, those, given.renames)
      }
    }
  } by {
    stretches.needs_only_covering(from, name, other_lot, these, those, given.renames)
    stretches.needs_only_covering(from, name, other_lot, those, these, given.renames)
  }

  prove every name: StreetSide {
    every station: Station {
      given.suits_neighbors(station, name, lot, these)
        == given.suits_neighbors(station, name, lot, those)
    }
  } by {
    rules.goes_by_the_joins(given, name, these, those)
  }
}

proof fn fills_if_on_roster(
  checked: Given,
  unchecked: Given,
  station: Station,
  place: StreetSide,
  lot: Int,
  declared: [Stretch],
) {
  require identical(unchecked, Given { ..checked, roster: :any_station })
  claim checked.should_fill(station, place, lot, declared)
    == (checked.roster.has(station) and unchecked.should_fill(station, place, lot, declared))

  here = having(declared, place.side, lot)
  prove every name: StreetSide {
    every span: Span {
      checked.is_bridged(station, name, span, here)
        == (checked.roster.has(station) and unchecked.is_bridged(station, name, span, here))
    }
  }
}
