// Why the rules give the guarantees.
part of assemble

proof fn has_just_its_items<T: Equal>(
  given: Given,
  items: [(StreetSide, T)],
  place: StreetSide,
  lot: Int,
) {
  claim every found in given.about(items, given.renames.current(place), lot) {
    any (at, item) in items { given.is_same_house(at, place, lot) and item == found }
  }

  claim every (at, item) in items {
    if at == place {
      given.about(items, given.renames.current(place), lot).has(item)
    }
  }

  prove every (at, _) in items {
    if given.joins(given.renames.current(at), given.renames.current(place), lot) {
      at.side == place.side
    }
  } by {
    stretches.stays_on_side(
      given.renames.current(at),
      given.renames.current(place),
      lot,
      given.stretches,
      given.renames,
    )
  }
}

proof fn none_is_passed_over(
  station: Station,
  lot: Int,
  item: Ranged<Claim>,
  claims: [Ranged<Claim>],
  agreements: [Ranged<Agreement>],
  roster: Roster,
) {
  require claims.has(item), item.span.has(lot)
  claim if rules.should_respond(station, lot, claims, agreements, roster)
      and item.value.station is some(other)
      and other != station {
    any deal in agreements {
      deal.span.has(lot) and deal.value.station == station and deal.value.instead_of.has(other)
    }
  }
}

proof fn fills_between_claims(given: Given, station: Station, place: StreetSide, lot: Int) {
  claim if given.should_fill(station, place, lot) {
    is_between_claims(station, place.side, lot, given.claims, given.fill_gaps)
  }

  here = given.near(place.side, lot)
  prove every name: StreetSide {
    every other_lot: Int {
      if given.joins(name, place, lot) and here.responds(station, name, other_lot) {
        is_claimed_on(station, place.side, other_lot, given.claims)
      }
    }
  } by {
    stretches.stays_on_side(name, place, lot, given.stretches, given.renames)
    prove every (at, _) in given.claims {
      if here.joins(given.renames.current(at), name, other_lot) { at.side == name.side }
    } by {
      stretches.stays_on_side(
        given.renames.current(at),
        name,
        other_lot,
        here.stretches,
        given.renames,
      )
    }
  }
}

proof fn fills_like_neighbors(
  given: Given,
  station: Station,
  place: StreetSide,
  gap: Span,
  lot: Int,
) {
  require given.is_whole_gap(place, gap), gap.has(lot)
  claim not given.responds(station, place, lot)
  claim if given.should_fill(station, place, lot) {
    given.responds(station, place, gap.start - 1) and given.responds(station, place, gap.end)
  }

  prove given.joins(place, place, lot)
}

proof fn judges_the_same(these: Given, those: Given, place: StreetSide, lot: Int) {
  require these.is_like(those), these.has_stretches_of(those, place.side, lot)
  claim these.is_listed(place, lot) == those.is_listed(place, lot)
  claim every station: Station {
    these.responds(station, place, lot) == those.responds(station, place, lot)
  }

  claim every kind: Kind {
    kind is :gap or these.should_find(kind, place, lot) == those.should_find(kind, place, lot)
  }

  rules.is_about_the_same(these, those, these.claims, place, lot)
  rules.is_about_the_same(these, those, these.agreements, place, lot)
}

proof fn offers_the_same(these: Given, those: Given, place: StreetSide, lot: Int) {
  require these.is_like(those), these.has_stretches_of(those, place.side, lot)
  claim every station: Station {
    these.is_offered(station, place, lot) == those.is_offered(station, place, lot)
  }

  (one, other) = (these.near(place.side, lot), those.near(place.side, lot))
  prove every name: StreetSide {
    these.joins(name, place, lot) == those.joins(name, place, lot)
  } by {
    stretches.needs_only_covering(name, place, lot, these.stretches, those.stretches, these.renames)
    stretches.needs_only_covering(name, place, lot, those.stretches, these.stretches, these.renames)
  }

  prove (every stretch in one.stretches { other.stretches.has(stretch) })
    and every stretch in other.stretches { one.stretches.has(stretch) }
  prove every name: StreetSide {
    one.is_gap(name, lot) == other.is_gap(name, lot) and every station: Station {
      one.can_fill(station, name, lot) == other.can_fill(station, name, lot)
    }
  } by {
    prove every from: StreetSide {
      every other_lot: Int {
        one.joins(from, name, other_lot) == other.joins(from, name, other_lot)
      }
    } by {
      stretches.needs_only_covering(
        from, name, other_lot, one.stretches, other.stretches, these.renames,
      )
      stretches.needs_only_covering(
        from, name, other_lot, other.stretches, one.stretches, these.renames,
      )
    }

    rules.goes_by_the_joins(one, other, name)
  }
}

proof fn has_one_offer(given: Given, one: Station, other: Station, place: StreetSide, lot: Int) {
  claim if given.is_offered(one, place, lot) and given.is_offered(other, place, lot) {
    one == other
  }

  here = given.near(place.side, lot)
  prove every name: StreetSide {
    if here.can_fill(one, name, lot) and here.can_fill(other, name, lot) { one == other }
  }
}

proof fn fills_the_same(these: Given, those: Given, place: StreetSide, lot: Int) {
  require these.is_like(those)
  require every stretch in these.stretches { those.stretches.has(stretch) }
  require every stretch in those.stretches { these.stretches.has(stretch) }
  claim every station: Station {
    these.should_fill(station, place, lot) == those.should_fill(station, place, lot)
  }

  offers_the_same(these, those, place, lot)
  prove every from: StreetSide {
    every name: StreetSide {
      every other_lot: Int {
        these.joins(from, name, other_lot) == those.joins(from, name, other_lot)
      }
    }
  } by {
    stretches.needs_only_covering(
      from, name, other_lot, these.stretches, those.stretches, these.renames,
    )
    stretches.needs_only_covering(
      from, name, other_lot, those.stretches, these.stretches, these.renames,
    )
  }

  prove every name: StreetSide {
    every station: Station {
      these.suits_neighbors(station, name, lot) == those.suits_neighbors(station, name, lot)
    }
  } by {
    rules.goes_by_the_joins(these, those, name)
  }
}

proof fn fills_if_on_roster(
  checked: Given,
  unchecked: Given,
  station: Station,
  place: StreetSide,
  lot: Int,
) {
  require identical(unchecked, Given { ..checked, roster: :any_station })
  claim checked.should_fill(station, place, lot)
    == (checked.roster.has(station) and unchecked.should_fill(station, place, lot))

  prove every name: StreetSide {
    every span: Span {
      checked.near(place.side, lot).is_bridged(station, name, span)
        == (checked.roster.has(station)
          and unchecked.near(place.side, lot).is_bridged(station, name, span))
    }
  }
}

proof fn ignores_fill_gaps(given: Given, without_filling: Given, place: StreetSide, lot: Int) {
  require identical(without_filling, Given { ..given, fill_gaps: 0 })
  claim every kind: Kind {
    given.should_find(kind, place, lot) == without_filling.should_find(kind, place, lot)
  }
}
