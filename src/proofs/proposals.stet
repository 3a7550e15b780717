// Why judging the gaps a zone at a time, from what's near it, gives each house the rules' answer.
part of proposals

// `Given.can_fill`, going by the claims and agreements of one side.
spec fn can_fill(
  station: Station,
  lot: Int,
  claims: [Ranged<Claim>],
  agreements: [Ranged<Agreement>],
  roster: Roster,
  fill_gaps: Int,
) -> Bool {
  any span: Span {
    span.has(lot)
      and gaps.is_whole_gap(span, claims)
      and is_bridged(station, span, claims, agreements, roster, fill_gaps)
  }
}

spec fn is_bridged(
  station: Station,
  span: Span,
  claims: [Ranged<Claim>],
  agreements: [Ranged<Agreement>],
  roster: Roster,
  fill_gaps: Int,
) -> Bool {
  span.end - span.start <= fill_gaps
    and gaps.surrounds(station, span, claims, agreements, roster)
    and gaps.all_name(station, span.start, span.end, agreements)
}

spec fn is_under<T: Equal>(aliases: [Alias], by_side: Groups<T>, value: T, lot: Int) -> Bool {
  any alias in aliases {
    alias.span.has(lot) and is_in(by_side, alias.value, value, lot)
  }
}

spec fn has_any_under(aliases: [Alias], claims: Groups<Claim>, lot: Int) -> Bool {
  any value: Claim { is_under(aliases, claims, value, lot) }
}

spec fn is_first_on(stretch: Stretch, place: StreetSide, lot: Int) -> Bool {
  stretch.covers(place.side, lot)
    and stretch.names.size > 0
    and stretch.names[0].town == place.town
    and stretch.names[0].street == place.street
}

spec fn are_positions_of(positions: [(StreetSide, Ranged<Int>)], stretches: [Stretch]) -> Bool {
  every place: StreetSide {
    every lot: Int {
      every i: Int {
        has_value(positions, place, i, lot)
          == (0 <= i < stretches.size and is_first_on(stretches[i], place, lot))
      }
    }
  }
}

// Whether the stretch has the lot, under a name that's joined to the place.
spec fn reaches(stretch: Stretch, place: StreetSide, lot: Int, given: Given) -> Bool {
  stretch.covers(place.side, lot)
    and stretch.names.size > 0
    and given.joins(stretch.names[0].place(place.side, given.renames), place, lot)
}

spec fn are_positions_on(positions: [Ranged<Int>], place: StreetSide, given: Given) -> Bool {
  every lot: Int {
    every i: Int {
      sweep.says(positions, i, lot)
        == (0 <= i < given.stretches.size and reaches(given.stretches[i], place, lot, given))
    }
  }
}

spec fn are_nearby(nearby: [Stretch], place: StreetSide, lot: Int, given: Given) -> Bool {
  (every stretch in nearby {
    given.stretches.has(stretch) and stretch.covers(place.side, lot)
  })
    and every stretch in given.stretches {
      if reaches(stretch, place, lot, given) { nearby.has(stretch) }
    }
}

// Whether `part` says just what the items say of the place, on the lots within reach.
spec fn is_part_of<T: Equal>(
  part: [Ranged<T>],
  reach: Span,
  place: StreetSide,
  items: [(StreetSide, Ranged<T>)],
  given: Given,
) -> Bool {
  every lot: Int {
    every value: T {
      sweep.says(part, value, lot)
        == (reach.has(lot) and sweep.says(given.about(items, place, lot), value, lot))
    }
  }
}

proof fn has_its_stretches(
  by_side: Groups<Int>,
  positions: [(StreetSide, Ranged<Int>)],
  given: Given,
) {
  require are_positions_of(positions, given.stretches),
    are_grouped(by_side, positions, given.stretches, given.renames)
  claim every place: StreetSide { are_positions_on(by_side.get(place) else [], place, given) }

  prove every place: StreetSide {
    every lot: Int {
      every i: Int {
        if is_in(by_side, place, i, lot) {
          0 <= i < given.stretches.size and reaches(given.stretches[i], place, lot, given)
        }
      }
    }
  } by {
    prove every (at, item) in positions {
      if item.value == i
          and item.span.has(lot)
          and given.joins(given.renames.current(at), place, lot) {
        0 <= i < given.stretches.size and reaches(given.stretches[i], place, lot, given)
      }
    } by {
      stretches.stays_on_side(given.renames.current(at), place, lot, given.stretches, given.renames)
    }
  }

  prove every place: StreetSide {
    every lot: Int {
      every i in 0..given.stretches.size {
        if reaches(given.stretches[i], place, lot, given) { is_in(by_side, place, i, lot) }
      }
    }
  }
}

proof fn finds_the_nearby(
  nearby: [Stretch],
  covering: [Ranged<Int>],
  positions: [Ranged<Int>],
  zone: Span,
  place: StreetSide,
  lot: Int,
  given: Given,
) {
  require are_positions_on(positions, place, given)
  require sweep.are_covering(covering, positions, zone), zone.has(lot), nearby.size == covering.size
  require every i, position in covering {
    given.stretches.get(position.value) is some(stretch) and stretch == nearby[i]
  }

  claim are_nearby(nearby, place, lot, given)
}

proof fn aliases_give_its_items<T: Equal>(
  aliases: [Alias],
  by_side: Groups<T>,
  items: [(StreetSide, Ranged<T>)],
  place: StreetSide,
  given: Given,
) {
  require are_grouped(by_side, items, [], given.renames)
  require every name: StreetSide {
    every lot: Int {
      if numbers.all_lots.has(lot) {
        joins.has_alias(aliases, name, lot) == given.joins(place, name, lot)
      }
    }
  }

  claim every lot: Int {
    every value: T {
      is_under(aliases, by_side, value, lot)
        == sweep.says(given.about(items, place, lot), value, lot)
    }
  } by {
    prove every a: StreetSide {
      every b: StreetSide { are_joined(a, b, lot, [], given.renames) == (a == b) }
    } by {
      stretches.none_joins(a, b, lot, given.renames)
    }

    prove every name: StreetSide {
      given.joins(place, name, lot) == given.joins(name, place, lot)
    } by {
      stretches.goes_both_ways(place, name, lot, given.stretches, given.renames)
    }

    prove is_under(aliases, by_side, value, lot) == any (at, item) in items {
      item.value == value
        and item.span.has(lot)
        and joins.has_alias(aliases, given.renames.current(at), lot)
    }
  }
}

// A gap ends at the first listed lot, so nothing beyond that matters to it.
proof fn needs_only_reach(
  given: Given,
  claims: [Ranged<Claim>],
  agreements: [Ranged<Agreement>],
  reach: Span,
  place: StreetSide,
) {
  require is_part_of(claims, reach, place, given.claims, given)
  require is_part_of(agreements, reach, place, given.agreements, given)
  require reach.start == 0 or given.is_listed(place, reach.start)
  require reach.end == numbers.all_lots.end or given.is_listed(place, reach.end - 1)
  claim every lot: Int {
    if reach.has(lot) { gaps.is_in_gap(lot, claims) == given.is_gap(place, lot) }
  }

  claim every lot: Int {
    every station: Station {
      if reach.has(lot) {
        can_fill(station, lot, claims, agreements, given.roster, given.fill_gaps)
          == given.can_fill(station, place, lot)
      }
    }
  }

  prove every lot: Int {
    if reach.has(lot) {
      sweep.agree_at(claims, given.claims_at(place, lot), lot)
        and sweep.agree_at(agreements, given.agreements_at(place, lot), lot)
    }
  }

  prove every item in claims { reach.has(item.span.start) and reach.has(item.span.end - 1) } by {
    prove sweep.says(claims, item.value, item.span.start)
      and sweep.says(claims, item.value, item.span.end - 1)
  }

  prove every lot: Int {
    gaps.is_listed(lot, claims) == (reach.has(lot) and given.is_listed(place, lot))
  }

  prove every item in claims {
    given.is_listed(place, item.span.start) and given.is_listed(place, item.span.end - 1)
  }

  prove every lot: Int {
    every station: Station {
      if reach.has(lot) {
        rules.should_respond(station, lot, claims, agreements, given.roster)
          == given.responds(station, place, lot)
      }
    }
  } by {
    rules.goes_by_the_lot(
      lot,
      claims,
      agreements,
      given.claims_at(place, lot),
      given.agreements_at(place, lot),
      given.roster,
    )
  }

  prove every span: Span {
    every station: Station {
      if gaps.is_whole_gap(span, claims)
          and is_bridged(station, span, claims, agreements, given.roster, given.fill_gaps) {
        given.is_bridged(station, place, span)
      }
    }
  }

  prove every span: Span {
    every station: Station {
      if span.start < reach.end
          and reach.start < span.end
          and given.is_bridged(station, place, span) {
        gaps.is_whole_gap(span, claims)
          and is_bridged(station, span, claims, agreements, given.roster, given.fill_gaps)
      }
    }
  } by {
    prove every item in claims {
      not span.has(max(item.span.start, span.start))
        or not item.span.has(max(item.span.start, span.start))
    } by {
      if span.has(max(item.span.start, span.start)) {
        prove given.is_open_to(station, place, max(item.span.start, span.start))
      }
    }

    prove every item in agreements {
      if max(span.start, item.span.start) < min(span.end, item.span.end) {
        item.value.station == station
      }
    } by {
      prove given.is_open_to(station, place, max(item.span.start, span.start))
    }
  }
}

proof fn needs_only_nearby(given: Given, nearby: [Stretch], place: StreetSide, lot: Int) {
  require are_nearby(nearby, place, lot, given)
  claim every value: Station? {
    given.with_stretches(nearby).gives(value, place, lot)
      == given.near(place.side, lot).gives(value, place, lot)
  }

  here = given.near(place.side, lot)
  prove every name: StreetSide {
    every other_lot: Int {
      are_joined(name, place, other_lot, nearby, given.renames)
        == are_joined(name, place, other_lot, here.stretches, given.renames)
    }
  } by {
    joins_as_nearby(given, name, place, lot, other_lot, nearby)
  }

  rules.goes_by_the_joins(given.with_stretches(nearby), here, place)
}

proof fn joins_as_nearby(
  given: Given,
  name: StreetSide,
  place: StreetSide,
  lot: Int,
  other_lot: Int,
  nearby: [Stretch],
) {
  require are_nearby(nearby, place, lot, given)
  claim are_joined(name, place, other_lot, nearby, given.renames)
    == given.near(place.side, lot).joins(name, place, other_lot)

  here = given.near(place.side, lot).stretches
  stretches.needs_only_covering(name, place, other_lot, nearby, here, given.renames)
  prove every stretch in here {
    every a: StreetSide {
      every b: StreetSide {
        if given.joins(place, a, lot) and stretch.has(a, b, other_lot, given.renames) {
          nearby.has(stretch) and given.joins(place, b, lot)
        }
      }
    }
  } by {
    stretches.stays_on_side(place, a, lot, given.stretches, given.renames)
    hub = stretch.names[0].place(place.side, given.renames)
    stretches.goes_on(place, a, b, lot, given.stretches, given.renames)
    stretches.goes_on(place, a, hub, lot, given.stretches, given.renames)
    stretches.goes_both_ways(place, hub, lot, given.stretches, given.renames)
  }

  stretches.needs_only_connected(
    place, name, lot, other_lot, here, nearby, given.stretches, given.renames,
  )
}

// A side has no gap if nobody lists it and no stretch reaches it.
proof fn has_no_gap(given: Given, apart: Grouped, place: StreetSide, lot: Int) {
  spec here = given.near(place.side, lot)

  require identical(apart.given, given.with_stretches([]))
  require not apart.claims.has(place), are_positions_on([], place, given)

  claim not here.is_gap(place, lot)

  prove every other_lot: Int { not here.is_listed(place, other_lot) } by {
    prove every name: StreetSide {
      apart.given.joins(name, place, other_lot) == here.joins(name, place, other_lot)
    } by {
      joins_as_nearby(given, name, place, lot, other_lot, [])
    }

    rules.is_about_its_names(apart.given, here, given.claims, place, other_lot)
    groups.agrees_with_items(apart.given, apart.claims, given.claims, place, other_lot)
  }
}
