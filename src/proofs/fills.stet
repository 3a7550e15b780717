// Why judging the gaps a zone at a time, from what's near it, gives each house the rules' answer.
part of assemble

spec fn has_value<T: Equal>(
  items: [(StreetSide, Ranged<T>)],
  place: StreetSide,
  value: T,
  lot: Int,
) -> Bool {
  any (at, item) in items { at == place and item.value == value and item.span.has(lot) }
}

spec fn is_under<T: Equal>(aliases: [Alias], by_side: Groups<T>, value: T, lot: Int) -> Bool {
  any alias in aliases {
    alias.span.has(lot) and is_in(by_side, alias.value, value, lot)
  }
}

spec fn has_any_under(aliases: [Alias], claims: Groups<Claim>, lot: Int) -> Bool {
  any value: Claim { is_under(aliases, claims, value, lot) }
}

spec fn is_first_on(stretch: Stretch, place: StreetSide, lot: Int) -> Bool {
  stretch.covers(place.side, lot)
    and stretch.names.size > 0
    and stretch.names[0].town == place.town
    and stretch.names[0].street == place.street
}

spec fn are_positions_of(positions: [(StreetSide, Ranged<Int>)], all: [Stretch]) -> Bool {
  every place: StreetSide {
    every lot: Int {
      every i: Int {
        has_value(positions, place, i, lot)
          == (0 <= i < all.size and is_first_on(all[i], place, lot))
      }
    }
  }
}

// Whether the stretch has the lot, under a name that's joined to the place.
spec fn reaches(
  stretch: Stretch,
  place: StreetSide,
  lot: Int,
  all: [Stretch],
  renames: Renames,
) -> Bool {
  stretch.covers(place.side, lot)
    and stretch.names.size > 0
    and are_joined(stretch.names[0].place(place.side, renames), place, lot, all, renames)
}

spec fn are_positions_on(
  positions: [Ranged<Int>],
  place: StreetSide,
  all: [Stretch],
  renames: Renames,
) -> Bool {
  every lot: Int {
    every i: Int {
      sweep.says(positions, i, lot)
        == (0 <= i < all.size and reaches(all[i], place, lot, all, renames))
    }
  }
}

spec fn are_nearby(
  nearby: [Stretch],
  place: StreetSide,
  lot: Int,
  all: [Stretch],
  renames: Renames,
) -> Bool {
  (every stretch in nearby { all.has(stretch) and stretch.covers(place.side, lot) })
    and every stretch in all {
      if reaches(stretch, place, lot, all, renames) { nearby.has(stretch) }
    }
}

// Whether `part` says just what the items say of the place, on the lots within reach.
spec fn is_part_of<T: Equal>(
  part: [Ranged<T>],
  reach: Span,
  place: StreetSide,
  items: [(StreetSide, Ranged<T>)],
  given: Given,
) -> Bool {
  every lot: Int {
    every value: T {
      sweep.says(part, value, lot)
        == (reach.has(lot) and sweep.says(given.about(items, place, lot), value, lot))
    }
  }
}

proof fn has_its_stretches(
  by_side: Groups<Int>,
  positions: [(StreetSide, Ranged<Int>)],
  all: [Stretch],
  renames: Renames,
) {
  require are_positions_of(positions, all), are_grouped(by_side, positions, all, renames)
  claim every place: StreetSide {
    are_positions_on(by_side.get(place) else [], place, all, renames)
  }

  prove every place: StreetSide {
    every lot: Int {
      every i: Int {
        if is_in(by_side, place, i, lot) {
          0 <= i < all.size and reaches(all[i], place, lot, all, renames)
        }
      }
    }
  } by {
    prove every (at, item) in positions {
      if item.value == i
          and item.span.has(lot)
          and are_joined(renames.current(at), place, lot, all, renames) {
        0 <= i < all.size and reaches(all[i], place, lot, all, renames)
      }
    } by {
      stretches.stays_on_side(renames.current(at), place, lot, all, renames)
      prove has_value(positions, at, i, lot)
    }
  }

  prove every place: StreetSide {
    every lot: Int {
      every i in 0..all.size {
        if reaches(all[i], place, lot, all, renames) { is_in(by_side, place, i, lot) }
      }
    }
  } by {
    name = all[i].names[0]
    prove has_value(
      positions,
      StreetSide { town: name.town, street: name.street, side: place.side },
      i,
      lot,
    )
  }
}

proof fn finds_the_nearby(
  nearby: [Stretch],
  covering: [Ranged<Int>],
  positions: [Ranged<Int>],
  zone: Span,
  place: StreetSide,
  lot: Int,
  all: [Stretch],
  renames: Renames,
) {
  require are_positions_on(positions, place, all, renames)
  require sweep.are_covering(covering, positions, zone), zone.has(lot), nearby.size == covering.size
  require every i, position in covering {
    all.get(position.value) is some(stretch) and stretch == nearby[i]
  }

  claim are_nearby(nearby, place, lot, all, renames)
}

proof fn aliases_give_its_items<T: Equal>(
  aliases: [Alias],
  by_side: Groups<T>,
  items: [(StreetSide, Ranged<T>)],
  place: StreetSide,
  given: Given,
) {
  require are_grouped(by_side, items, [], given.renames)
  require every name: StreetSide {
    every lot: Int {
      if numbers.all_lots.has(lot) {
        joins.has_alias(aliases, name, lot) == given.joins(place, name, lot)
      }
    }
  }

  claim every lot: Int {
    every value: T {
      is_under(aliases, by_side, value, lot)
        == sweep.says(given.about(items, place, lot), value, lot)
    }
  } by {
    prove every a: StreetSide {
      every b: StreetSide { are_joined(a, b, lot, [], given.renames) == (a == b) }
    } by {
      stretches.none_joins(a, b, lot, given.renames)
    }

    prove every name: StreetSide {
      given.joins(place, name, lot) == given.joins(name, place, lot)
    } by {
      stretches.goes_both_ways(place, name, lot, given.stretches, given.renames)
    }

    prove is_under(aliases, by_side, value, lot) == any (at, item) in items {
      item.value == value
        and item.span.has(lot)
        and joins.has_alias(aliases, given.renames.current(at), lot)
    }
  }
}

// A gap ends at the first listed lot, so nothing beyond that matters to it.
proof fn needs_only_reach(
  given: Given,
  claims: [Ranged<Claim>],
  agreements: [Ranged<Agreement>],
  reach: Span,
  place: StreetSide,
) {
  require is_part_of(claims, reach, place, given.claims, given)
  require is_part_of(agreements, reach, place, given.agreements, given)
  require reach.start == 0 or given.is_listed(place, reach.start)
  require reach.end == numbers.all_lots.end or given.is_listed(place, reach.end - 1)
  claim every lot: Int {
    if reach.has(lot) { gaps.is_in_gap(lot, claims) == given.is_gap(place, lot) }
  }

  claim every lot: Int {
    every station: Station {
      if reach.has(lot) {
        gaps.can_fill(station, lot, claims, agreements, given.roster, given.fill_gaps)
          == given.can_fill(station, place, lot)
      }
    }
  }

  prove every lot: Int {
    if reach.has(lot) {
      sweep.agree_at(claims, given.claims_at(place, lot), lot)
        and sweep.agree_at(agreements, given.agreements_at(place, lot), lot)
    }
  }

  prove every item in claims { reach.has(item.span.start) and reach.has(item.span.end - 1) } by {
    prove sweep.says(claims, item.value, item.span.start)
      and sweep.says(claims, item.value, item.span.end - 1)
  }

  prove every lot: Int {
    gaps.is_listed(lot, claims) == (reach.has(lot) and given.is_listed(place, lot))
  }

  prove every item in claims {
    given.is_listed(place, item.span.start) and given.is_listed(place, item.span.end - 1)
  }

  prove every lot: Int {
    every station: Station {
      if reach.has(lot) {
        rules.should_respond(station, lot, claims, agreements, given.roster)
          == given.responds(station, place, lot)
      }
    }
  } by {
    rules.goes_by_the_lot(
      lot,
      claims,
      agreements,
      given.claims_at(place, lot),
      given.agreements_at(place, lot),
      given.roster,
    )
  }

  prove every span: Span {
    every station: Station {
      if gaps.is_whole_gap(span, claims)
          and gaps.is_bridged(station, span, claims, agreements, given.roster, given.fill_gaps) {
        given.is_bridged(station, place, span)
      }
    }
  }

  prove every span: Span {
    every station: Station {
      if span.start < reach.end
          and reach.start < span.end
          and given.is_bridged(station, place, span) {
        gaps.is_whole_gap(span, claims)
          and gaps.is_bridged(station, span, claims, agreements, given.roster, given.fill_gaps)
      }
    }
  } by {
    prove every item in claims {
      not span.has(max(item.span.start, span.start))
        or not item.span.has(max(item.span.start, span.start))
    } by {
      if span.has(max(item.span.start, span.start)) {
        prove given.is_open_to(station, place, max(item.span.start, span.start))
      }
    }

    prove every item in agreements {
      if max(span.start, item.span.start) < min(span.end, item.span.end) {
        item.value.station == station
      }
    } by {
      prove given.is_open_to(station, place, max(item.span.start, span.start))
    }
  }
}

proof fn needs_only_nearby(given: Given, nearby: [Stretch], place: StreetSide, lot: Int) {
  require are_nearby(nearby, place, lot, given.stretches, given.renames)
  claim every value: Station? {
    given.with_stretches(nearby).gives(value, place, lot)
      == given.near(place.side, lot).gives(value, place, lot)
  }

  here = given.near(place.side, lot)
  prove every name: StreetSide {
    every other_lot: Int {
      are_joined(name, place, other_lot, nearby, given.renames)
        == are_joined(name, place, other_lot, here.stretches, given.renames)
    }
  } by {
    joins_as_nearby(given, name, place, lot, other_lot, nearby)
  }

  rules.goes_by_the_joins(given.with_stretches(nearby), here, place)
}

proof fn joins_as_nearby(
  given: Given,
  name: StreetSide,
  place: StreetSide,
  lot: Int,
  other_lot: Int,
  nearby: [Stretch],
) {
  require are_nearby(nearby, place, lot, given.stretches, given.renames)
  claim are_joined(name, place, other_lot, nearby, given.renames)
    == given.near(place.side, lot).joins(name, place, other_lot)

  here = given.near(place.side, lot).stretches
  stretches.needs_only_covering(name, place, other_lot, nearby, here, given.renames)
  prove every stretch in here {
    every a: StreetSide {
      every b: StreetSide {
        if given.joins(place, a, lot) and stretch.has(a, b, other_lot, given.renames) {
          nearby.has(stretch) and given.joins(place, b, lot)
        }
      }
    }
  } by {
    stretches.stays_on_side(place, a, lot, given.stretches, given.renames)
    hub = stretch.names[0].place(place.side, given.renames)
    stretches.goes_on(place, a, b, lot, given.stretches, given.renames)
    stretches.goes_on(place, a, hub, lot, given.stretches, given.renames)
    stretches.goes_both_ways(place, hub, lot, given.stretches, given.renames)
  }

  stretches.needs_only_connected(
    place, name, lot, other_lot, here, nearby, given.stretches, given.renames,
  )
}

// A side has no gap if nobody lists it and no stretch reaches it.
proof fn has_no_gap(given: Given, apart: Grouped, place: StreetSide, lot: Int) {
  spec here = given.near(place.side, lot)

  require identical(apart.given, given.with_stretches([]))
  require not apart.claims.has(place), are_positions_on([], place, given.stretches, given.renames)

  claim not here.is_gap(place, lot)

  prove every other_lot: Int { not here.is_listed(place, other_lot) } by {
    prove every name: StreetSide {
      apart.given.joins(name, place, other_lot) == here.joins(name, place, other_lot)
    } by {
      joins_as_nearby(given, name, place, lot, other_lot, [])
    }

    rules.is_about_its_names(apart.given, here, given.claims, place, other_lot)
    groups.agrees_with_items(apart.given, apart.claims, given.claims, place, other_lot)
  }
}

proof fn follows_the_gaps(by_side: Groups<Station?>, found: [(StreetSide, Gap)], given: Given) {
  require are_grouped(by_side, found, given.stretches, given.renames)
  require every place: StreetSide {
    every lot: Int {
      every value: Station? {
        has_value(found, place, value, lot) == given.near(place.side, lot).gives(value, place, lot)
      }
    }
  }

  claim every place: StreetSide {
    every lot: Int {
      every station: Station {
        gaps.all_give(station, lot, by_side.get(place) else [])
          == given.is_offered(station, place, lot)
      }
    }
  } by {
    here = given.near(place.side, lot)
    prove every name: StreetSide {
      if given.joins(name, place, lot) { name.side == place.side }
    } by {
      stretches.stays_on_side(name, place, lot, given.stretches, given.renames)
    }

    prove every (at, gap) in found { given.renames.current(at) == at } by {
      prove has_value(found, at, gap.value, gap.span.start)
      rules.only_current_names_have_gaps(given.near(at.side, gap.span.start), at, gap.span.start)
    }

    prove every value: Station? {
      is_in(by_side, place, value, lot) == any name: StreetSide {
        given.joins(name, place, lot) and has_value(found, name, value, lot)
      }
    }

    gives_one_answer(by_side.get(place) else [], given, station, place, lot)
  }
}

proof fn gives_one_answer(
  judged: [Gap],
  given: Given,
  station: Station,
  place: StreetSide,
  lot: Int,
) {
  spec here = given.near(place.side, lot)

  require every value: Station? {
    sweep.says(judged, value, lot) == any name: StreetSide {
      given.joins(name, place, lot) and here.gives(value, name, lot)
    }
  }

  claim gaps.all_give(station, lot, judged) == given.is_offered(station, place, lot)

  prove every name: StreetSide {
    if given.joins(name, place, lot) and here.is_gap(name, lot) {
      any gap in judged { gap.span.has(lot) and here.gives(gap.value, name, lot) }
    }
  } by {
    prove every other: Station {
      if here.can_fill(other, name, lot) { sweep.says(judged, some(other), lot) }
    } by {
      prove here.gives(some(other), name, lot)
    }

    if here.gives(none, name, lot) { prove sweep.says(judged, none, lot) }
  }

  prove every gap in judged {
    if gap.span.has(lot) and given.is_offered(station, place, lot) { gap.value == station }
  } by {
    prove sweep.says(judged, gap.value, lot)
    prove every name: StreetSide {
      if here.gives(gap.value, name, lot) and here.can_fill(station, name, lot) {
        gap.value == station
      }
    } by {
      if gap.value is some(other) { rules.has_one_filler(here, station, other, name, lot) }
    }
  }
}

spec fn is_unlike(
  station: Station,
  place: StreetSide,
  lot: Int,
  offers: Table,
  grouped: Grouped,
) -> Bool {
  offers.coverage_of(place).sends(station, lot)
    and not gaps.suits_neighbors(
      station,
      lot,
      grouped.claims_on(place),
      grouped.agreements_on(place),
      grouped.given.roster,
    )
}

proof fn has_same_neighbors(grouped: Grouped, station: Station, place: StreetSide, lot: Int) {
  spec given = grouped.given
  spec claims = grouped.claims_on(place)
  spec agreements = grouped.agreements_on(place)

  claim gaps.suits_neighbors(station, lot, claims, agreements, given.roster)
    == given.suits_neighbors(station, place, lot)

  prove every other: Int {
    gaps.is_listed(other, claims) == given.is_listed(place, other)
      and rules.should_respond(station, other, claims, agreements, given.roster)
        == given.responds(station, place, other)
  } by {
    // At each lot, the groups say just what the claims and the agreements do.
    groups.agrees_with_items(given, grouped.claims, given.claims, place, other)
    groups.agrees_with_items(given, grouped.agreements, given.agreements, place, other)
    rules.goes_by_the_lot(
      other,
      claims,
      agreements,
      given.claims_at(place, other),
      given.agreements_at(place, other),
      given.roster,
    )
  }

  prove every span: Span {
    gaps.is_whole_gap(span, claims) == given.is_whole_gap(place, span)
  } by {
    prove every item in claims {
      if item.span.start < span.end and span.start < item.span.end {
        given.is_listed(place, max(item.span.start, span.start))
      }
    }
  }
}

proof fn follows_the_neighbors(
  stopped_on: Groups<Station>,
  unlike: [(StreetSide, Ranged<Station>)],
  offers: Table,
  grouped: Grouped,
) {
  spec given = grouped.given

  require are_grouped(stopped_on, unlike, given.stretches, given.renames)
  require every place, _ in offers.sides {
    not given.renames.latest.has((place.town, place.street))
  }

  require every place: StreetSide {
    every lot: Int {
      every station: Station {
        offers.coverage_of(place).sends(station, lot) == given.is_offered(station, place, lot)
      }
    }
  }

  require every place: StreetSide {
    every lot: Int {
      every station: Station {
        has_value(unlike, place, station, lot) == is_unlike(station, place, lot, offers, grouped)
      }
    }
  }

  claim every place: StreetSide {
    every lot: Int {
      every station: Station {
        (given.is_offered(station, place, lot) and not is_in(stopped_on, place, station, lot))
          == given.should_fill(station, place, lot)
      }
    }
  } by {
    prove every (at, item) in unlike { given.renames.current(at) == at } by {
      prove has_value(unlike, at, item.value, item.span.start)
    }

    prove is_in(stopped_on, place, station, lot) == any name: StreetSide {
      given.joins(name, place, lot) and has_value(unlike, name, station, lot)
    }

    prove every name: StreetSide {
      if given.joins(name, place, lot) {
        has_value(unlike, name, station, lot)
          == (given.is_offered(station, place, lot)
            and not given.suits_neighbors(station, name, lot))
      }
    } by {
      stretches.stays_on_side(name, place, lot, given.stretches, given.renames)
      rules.fills_both(given, station, name, place, lot)
      has_same_neighbors(grouped, station, name, lot)
    }
  }
}

proof fn fills_keep_to_gaps(fills: Table, grouped: Grouped) {
  spec given = grouped.given

  require every place: StreetSide {
    every lot: Int {
      every station: Station {
        fills.coverage_of(place).sends(station, lot) == given.should_fill(station, place, lot)
      }
    }
  }

  claim every place: StreetSide {
    every lot: Int {
      fills.coverage_of(place).serves(lot) == given.is_filled(place, lot)
        and not (fills.coverage_of(place).serves(lot)
          and gaps.is_listed(lot, grouped.claims_on(place)))
    }
  } by {
    coverage.serves_by_a_station(fills.coverage_of(place), lot)
    rules.fills_only_unlisted(given, place, lot)
    groups.agrees_with_items(given, grouped.claims, given.claims, place, lot)
  }
}
