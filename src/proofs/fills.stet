// Why judging the gaps a zone at a time, from what's near it, gives each house the rules' answer.
part of assemble

spec fn has_value<T: Equal>(
  items: [(StreetSide, Ranged<T>)],
  place: StreetSide,
  value: T,
  lot: Int,
) -> Bool {
  any (at, item) in items { at == place and item.value == value and item.span.has(lot) }
}

spec fn is_under<T: Equal>(aliases: [Alias], groups: Groups<T>, value: T, lot: Int) -> Bool {
  any alias in aliases {
    alias.span.has(lot) and is_in(groups, alias.value, value, lot)
  }
}

spec fn has_any_under(aliases: [Alias], claims: Groups<Claim>, lot: Int) -> Bool {
  any value: Claim { is_under(aliases, claims, value, lot) }
}

spec fn is_first_on(stretch: Stretch, place: StreetSide, lot: Int) -> Bool {
  stretch.covers(place.side, lot)
    and stretch.names.size > 0
    and stretch.names[0].town == place.town
    and stretch.names[0].street == place.street
}

spec fn are_positions_of(positions: [(StreetSide, Ranged<Int>)], declared: [Stretch]) -> Bool {
  every place: StreetSide {
    every lot: Int {
      every i: Int {
        has_value(positions, place, i, lot)
          == (0 <= i < declared.size and is_first_on(declared[i], place, lot))
      }
    }
  }
}

// Whether the stretch has the lot, under a name that's joined to the place.
spec fn reaches(
  stretch: Stretch,
  place: StreetSide,
  lot: Int,
  declared: [Stretch],
  renames: Renames,
) -> Bool {
  stretch.covers(place.side, lot)
    and stretch.names.size > 0
    and are_joined(stretch.names[0].place(place.side, renames), place, lot, declared, renames)
}

spec fn are_positions_on(
  positions: [Ranged<Int>],
  place: StreetSide,
  declared: [Stretch],
  renames: Renames,
) -> Bool {
  every lot: Int {
    every i: Int {
      sweep.says(positions, i, lot)
        == (0 <= i < declared.size and reaches(declared[i], place, lot, declared, renames))
    }
  }
}

spec fn are_nearby(
  nearby: [Stretch],
  place: StreetSide,
  lot: Int,
  declared: [Stretch],
  renames: Renames,
) -> Bool {
  (every stretch in nearby { declared.has(stretch) and stretch.covers(place.side, lot) })
    and every stretch in declared {
      if reaches(stretch, place, lot, declared, renames) { nearby.has(stretch) }
    }
}

// Whether `part` says just what the items say of the place, on the lots within reach.
spec fn is_part_of<T: Equal>(
  part: [Ranged<T>],
  reach: Span,
  place: StreetSide,
  items: [(StreetSide, Ranged<T>)],
  declared: [Stretch],
  renames: Renames,
) -> Bool {
  every lot: Int {
    every value: T {
      sweep.says(part, value, lot)
        == (reach.has(lot) and sweep.says(about(place, lot, items, declared, renames), value, lot))
    }
  }
}

proof fn has_its_stretches(
  groups: Groups<Int>,
  positions: [(StreetSide, Ranged<Int>)],
  declared: [Stretch],
  renames: Renames,
) {
  require are_positions_of(positions, declared), are_grouped(groups, positions, declared, renames)
  claim every place: StreetSide {
    are_positions_on(groups.get(place) else [], place, declared, renames)
  }

  prove every place: StreetSide {
    every lot: Int {
      every i: Int {
        if is_in(groups, place, i, lot) {
          0 <= i < declared.size and reaches(declared[i], place, lot, declared, renames)
        }
      }
    }
  } by {
    prove every (at, item) in positions {
      if item.value == i
          and item.span.has(lot)
          and are_joined(renames.current(at), place, lot, declared, renames) {
        0 <= i < declared.size and reaches(declared[i], place, lot, declared, renames)
      }
    } by {
      stretches.stays_on_side(renames.current(at), place, lot, declared, renames)
      prove has_value(positions, at, i, lot)
    }
  }

  prove every place: StreetSide {
    every lot: Int {
      every i in 0..declared.size {
        if reaches(declared[i], place, lot, declared, renames) { is_in(groups, place, i, lot) }
      }
    }
  } by {
    name = declared[i].names[0]
    prove has_value(
      positions,
      StreetSide { town: name.town, street: name.street, side: place.side },
      i,
      lot,
    )
  }
}

proof fn finds_the_nearby(
  nearby: [Stretch],
  covering: [Ranged<Int>],
  positions: [Ranged<Int>],
  zone: Span,
  place: StreetSide,
  lot: Int,
  declared: [Stretch],
  renames: Renames,
) {
  require are_positions_on(positions, place, declared, renames)
  require sweep.are_covering(covering, positions, zone), zone.has(lot), nearby.size == covering.size
  require every i, position in covering {
    declared.get(position.value) is some(stretch) and stretch == nearby[i]
  }

  claim are_nearby(nearby, place, lot, declared, renames)
}

proof fn aliases_give_its_items<T: Equal>(
  aliases: [Alias],
  groups: Groups<T>,
  items: [(StreetSide, Ranged<T>)],
  place: StreetSide,
  declared: [Stretch],
  renames: Renames,
) {
  require are_grouped(groups, items, [], renames)
  require every name: StreetSide {
    every lot: Int {
      if numbers.all_lots.has(lot) {
        joins.has_alias(aliases, name, lot) == are_joined(place, name, lot, declared, renames)
      }
    }
  }

  claim every lot: Int {
    every value: T {
      is_under(aliases, groups, value, lot)
        == sweep.says(about(place, lot, items, declared, renames), value, lot)
    }
  } by {
    prove every a: StreetSide {
      every b: StreetSide { are_joined(a, b, lot, [], renames) == (a == b) }
    } by {
      stretches.none_joins(a, b, lot, renames)
    }

    prove every name: StreetSide {
      are_joined(place, name, lot, declared, renames)
        == are_joined(name, place, lot, declared, renames)
    } by {
      stretches.goes_both_ways(place, name, lot, declared, renames)
    }

    prove is_under(aliases, groups, value, lot) == any (at, item) in items {
      item.value == value
        and item.span.has(lot)
        and joins.has_alias(aliases, renames.current(at), lot)
    }
  }
}

// A gap ends at the first listed lot, so nothing beyond that matters to it.
proof fn needs_only_reach(
  given: Given,
  claims: [Ranged<Claim>],
  agreements: [Ranged<Agreement>],
  reach: Span,
  place: StreetSide,
  declared: [Stretch],
) {
  require is_part_of(claims, reach, place, given.claims, declared, given.renames)
  require is_part_of(agreements, reach, place, given.agreements, declared, given.renames)
  require reach.start == 0 or is_listed(place, reach.start, given.claims, declared, given.renames)
  require reach.end == numbers.all_lots.end
    or is_listed(place, reach.end - 1, given.claims, declared, given.renames)
  claim every lot: Int {
    if reach.has(lot) {
      gaps.is_in_gap(lot, claims) == is_gap(place, lot, given.claims, declared, given.renames)
    }
  }

  claim every lot: Int {
    every station: Station {
      if reach.has(lot) {
        gaps.can_fill(station, lot, claims, agreements, given.roster, given.fill_gaps)
          == given.can_fill(station, place, lot, declared)
      }
    }
  }

  prove every lot: Int {
    if reach.has(lot) {
      sweep.agree_at(claims, about(place, lot, given.claims, declared, given.renames), lot)
        and sweep.agree_at(
          agreements,
          about(place, lot, given.agreements, declared, given.renames),
          lot,
        )
    }
  }

  prove every item in claims { reach.has(item.span.start) and reach.has(item.span.end - 1) } by {
    prove sweep.says(claims, item.value, item.span.start)
      and sweep.says(claims, item.value, item.span.end - 1)
  }

  prove every lot: Int {
    gaps.is_listed(lot, claims)
      == (reach.has(lot) and is_listed(place, lot, given.claims, declared, given.renames))
  }

  prove every item in claims {
    is_listed(place, item.span.start, given.claims, declared, given.renames)
      and is_listed(place, item.span.end - 1, given.claims, declared, given.renames)
  }

  prove every lot: Int {
    every station: Station {
      if reach.has(lot) {
        rules.should_respond(station, lot, claims, agreements, given.roster)
          == given.responds(station, place, lot, declared)
      }
    }
  } by {
    rules.goes_by_the_lot(
      lot,
      claims,
      agreements,
      about(place, lot, given.claims, declared, given.renames),
      about(place, lot, given.agreements, declared, given.renames),
      given.roster,
    )
  }

  prove every span: Span {
    every station: Station {
      if gaps.is_whole_gap(span, claims)
          and gaps.is_bridged(station, span, claims, agreements, given.roster, given.fill_gaps) {
        given.is_bridged(station, place, span, declared)
      }
    }
  }

  prove every span: Span {
    every station: Station {
      if span.start < reach.end
          and reach.start < span.end
          and given.is_bridged(station, place, span, declared) {
        gaps.is_whole_gap(span, claims)
          and gaps.is_bridged(station, span, claims, agreements, given.roster, given.fill_gaps)
      }
    }
  } by {
    prove every item in claims {
      not span.has(max(item.span.start, span.start))
        or not item.span.has(max(item.span.start, span.start))
    } by {
      if span.has(max(item.span.start, span.start)) {
        prove given.is_open_to(station, place, max(item.span.start, span.start), declared)
      }
    }

    prove every item in agreements {
      if max(span.start, item.span.start) < min(span.end, item.span.end) {
        item.value.station == station
      }
    } by {
      prove given.is_open_to(station, place, max(item.span.start, span.start), declared)
    }
  }
}

proof fn needs_only_nearby(
  given: Given,
  nearby: [Stretch],
  place: StreetSide,
  lot: Int,
  declared: [Stretch],
) {
  require are_nearby(nearby, place, lot, declared, given.renames)
  claim every value: Station? {
    given.gives(value, place, lot, nearby)
      == given.gives(value, place, lot, having(declared, place.side, lot))
  }

  here = having(declared, place.side, lot)
  prove every name: StreetSide {
    every other_lot: Int {
      are_joined(name, place, other_lot, nearby, given.renames)
        == are_joined(name, place, other_lot, here, given.renames)
    }
  } by {
    joins_as_nearby(name, place, lot, other_lot, nearby, declared, given.renames)
  }

  rules.goes_by_the_joins(given, place, nearby, here)
}

proof fn joins_as_nearby(
  name: StreetSide,
  place: StreetSide,
  lot: Int,
  other_lot: Int,
  nearby: [Stretch],
  declared: [Stretch],
  renames: Renames,
) {
  require are_nearby(nearby, place, lot, declared, renames)
  claim are_joined(name, place, other_lot, nearby, renames)
    == are_joined(name, place, other_lot, having(declared, place.side, lot), renames)

  here = having(declared, place.side, lot)
  stretches.needs_only_covering(name, place, other_lot, nearby, here, renames)
  prove every stretch in here {
    every a: StreetSide {
      every b: StreetSide {
        if are_joined(place, a, lot, declared, renames) and stretch.has(a, b, other_lot, renames) {
          nearby.has(stretch) and are_joined(place, b, lot, declared, renames)
        }
      }
    }
  } by {
    stretches.stays_on_side(place, a, lot, declared, renames)
    hub = stretch.names[0].place(place.side, renames)
    stretches.goes_on(place, a, b, lot, declared, renames)
    stretches.goes_on(place, a, hub, lot, declared, renames)
    stretches.goes_both_ways(place, hub, lot, declared, renames)
  }

  stretches.needs_only_connected(place, name, lot, other_lot, here, nearby, declared, renames)
}

// A side has no gap if nobody lists it and no stretch reaches it.
proof fn has_no_gap(sources: Sources, place: StreetSide, lot: Int, declared: [Stretch]) {
  require not sources.claims.has(place),
    are_positions_on([], place, declared, sources.given.renames)
  claim not is_gap(
    place,
    lot,
    sources.given.claims,
    having(declared, place.side, lot),
    sources.given.renames,
  )

  given = sources.given

  prove every other_lot: Int {
    not is_listed(place, other_lot, given.claims, having(declared, place.side, lot), given.renames)
  } by {
    prove every name: StreetSide {
      are_joined(name, place, other_lot, [], given.renames)
        == are_joined(name, place, other_lot, having(declared, place.side, lot), given.renames)
    } by {
      joins_as_nearby(name, place, lot, other_lot, [], declared, given.renames)
    }

    rules.is_about_its_names(
      place,
      other_lot,
      given.claims,
      [],
      having(declared, place.side, lot),
      given.renames,
    )
    agrees_with_items(sources.claims, given.claims, place, other_lot, [], given.renames)
  }
}

proof fn follows_the_gaps(
  groups: Groups<Station?>,
  found: [(StreetSide, Gap)],
  given: Given,
  declared: [Stretch],
) {
  require are_grouped(groups, found, declared, given.renames)
  require every place: StreetSide {
    every lot: Int {
      every value: Station? {
        has_value(found, place, value, lot)
          == given.gives(value, place, lot, having(declared, place.side, lot))
      }
    }
  }

  claim every place: StreetSide {
    every lot: Int {
      every station: Station {
        gaps.all_give(station, lot, groups.get(place) else [])
          == given.is_offered(station, place, lot, declared)
      }
    }
  } by {
    here = having(declared, place.side, lot)
    prove every name: StreetSide {
      if are_joined(name, place, lot, declared, given.renames) { name.side == place.side }
    } by {
      stretches.stays_on_side(name, place, lot, declared, given.renames)
    }

    prove every (at, gap) in found { given.renames.current(at) == at } by {
      prove has_value(found, at, gap.value, gap.span.start)
      rules.only_current_names_have_gaps(
        at,
        gap.span.start,
        given.claims,
        having(declared, at.side, gap.span.start),
        given.renames,
      )
    }

    prove every value: Station? {
      is_in(groups, place, value, lot) == any name: StreetSide {
        are_joined(name, place, lot, declared, given.renames) and has_value(found, name, value, lot)
      }
    }

    gives_one_answer(groups.get(place) else [], given, station, place, lot, declared)
  }
}

proof fn gives_one_answer(
  judged: [Gap],
  given: Given,
  station: Station,
  place: StreetSide,
  lot: Int,
  declared: [Stretch],
) {
  spec here = having(declared, place.side, lot)

  require every value: Station? {
    sweep.says(judged, value, lot) == any name: StreetSide {
      are_joined(name, place, lot, declared, given.renames) and given.gives(value, name, lot, here)
    }
  }

  claim gaps.all_give(station, lot, judged) == given.is_offered(station, place, lot, declared)

  prove every name: StreetSide {
    if are_joined(name, place, lot, declared, given.renames)
        and is_gap(name, lot, given.claims, here, given.renames) {
      any gap in judged {
        gap.span.has(lot) and given.gives(gap.value, name, lot, here)
      }
    }
  } by {
    prove every other: Station {
      if given.can_fill(other, name, lot, here) { sweep.says(judged, some(other), lot) }
    } by {
      prove given.gives(some(other), name, lot, here)
    }

    if given.gives(none, name, lot, here) { prove sweep.says(judged, none, lot) }
  }

  prove every gap in judged {
    if gap.span.has(lot) and given.is_offered(station, place, lot, declared) {
      gap.value == station
    }
  } by {
    prove sweep.says(judged, gap.value, lot)
    prove every name: StreetSide {
      if given.gives(gap.value, name, lot, here) and given.can_fill(station, name, lot, here) {
        gap.value == station
      }
    } by {
      if gap.value is some(other) { rules.has_one_filler(given, station, other, name, lot, here) }
    }
  }
}

spec fn is_unlike(
  station: Station,
  place: StreetSide,
  lot: Int,
  offers: Table,
  claims_on: Groups<Claim>,
  agreements_on: Groups<Agreement>,
  roster: Roster,
) -> Bool {
  offers.coverage_of(place).sends(station, lot)
    and not gaps.suits_neighbors(
      station,
      lot,
      claims_on.get(place) else [],
      agreements_on.get(place) else [],
      roster,
    )
}

proof fn has_same_neighbors(
  claims_on: Groups<Claim>,
  agreements_on: Groups<Agreement>,
  given: Given,
  station: Station,
  place: StreetSide,
  lot: Int,
  declared: [Stretch],
) {
  spec claims = claims_on.get(place) else []
  spec agreements = agreements_on.get(place) else []

  require are_grouped(claims_on, given.claims, declared, given.renames)
  require are_grouped(agreements_on, given.agreements, declared, given.renames)

  claim gaps.suits_neighbors(station, lot, claims, agreements, given.roster)
    == given.suits_neighbors(station, place, lot, declared)

  prove every other: Int {
    gaps.is_listed(other, claims) == is_listed(place, other, given.claims, declared, given.renames)
      and rules.should_respond(station, other, claims, agreements, given.roster)
        == given.responds(station, place, other, declared)
  } by {
    // At each lot, the groups say just what the claims and the agreements do.
    agrees_with_items(claims_on, given.claims, place, other, declared, given.renames)
    agrees_with_items(agreements_on, given.agreements, place, other, declared, given.renames)
    rules.goes_by_the_lot(
      other,
      claims,
      agreements,
      about(place, other, given.claims, declared, given.renames),
      about(place, other, given.agreements, declared, given.renames),
      given.roster,
    )
  }

  prove every span: Span {
    gaps.is_whole_gap(span, claims)
      == is_whole_gap(place, span, given.claims, declared, given.renames)
  } by {
    prove every item in claims {
      if item.span.start < span.end and span.start < item.span.end {
        is_listed(place, max(item.span.start, span.start), given.claims, declared, given.renames)
      }
    }
  }
}

proof fn follows_the_neighbors(
  stopped_on: Groups<Station>,
  unlike: [(StreetSide, Ranged<Station>)],
  offers: Table,
  claims_on: Groups<Claim>,
  agreements_on: Groups<Agreement>,
  given: Given,
  declared: [Stretch],
) {
  require are_grouped(claims_on, given.claims, declared, given.renames)
  require are_grouped(agreements_on, given.agreements, declared, given.renames)
  require are_grouped(stopped_on, unlike, declared, given.renames)
  require every place, _ in offers.sides {
    not given.renames.latest.has((place.town, place.street))
  }

  require every place: StreetSide {
    every lot: Int {
      every station: Station {
        offers.coverage_of(place).sends(station, lot)
          == given.is_offered(station, place, lot, declared)
      }
    }
  }

  require every place: StreetSide {
    every lot: Int {
      every station: Station {
        has_value(unlike, place, station, lot)
          == is_unlike(station, place, lot, offers, claims_on, agreements_on, given.roster)
      }
    }
  }

  claim every place: StreetSide {
    every lot: Int {
      every station: Station {
        (given.is_offered(station, place, lot, declared)
            and not is_in(stopped_on, place, station, lot))
          == given.should_fill(station, place, lot, declared)
      }
    }
  } by {
    prove every (at, item) in unlike { given.renames.current(at) == at } by {
      prove has_value(unlike, at, item.value, item.span.start)
    }

    prove is_in(stopped_on, place, station, lot) == any name: StreetSide {
      are_joined(name, place, lot, declared, given.renames)
        and has_value(unlike, name, station, lot)
    }

    prove every name: StreetSide {
      if are_joined(name, place, lot, declared, given.renames) {
        has_value(unlike, name, station, lot)
          == (given.is_offered(station, place, lot, declared)
            and not given.suits_neighbors(station, name, lot, declared))
      }
    } by {
      stretches.stays_on_side(name, place, lot, declared, given.renames)
      rules.fills_both(given, station, name, place, lot, declared)
      has_same_neighbors(claims_on, agreements_on, given, station, name, lot, declared)
    }
  }
}

proof fn fills_keep_to_gaps(
  fills: Table,
  claims_on: Groups<Claim>,
  given: Given,
  declared: [Stretch],
) {
  require are_grouped(claims_on, given.claims, declared, given.renames)
  require every place: StreetSide {
    every lot: Int {
      every station: Station {
        fills.coverage_of(place).sends(station, lot)
          == given.should_fill(station, place, lot, declared)
      }
    }
  }

  claim every place: StreetSide {
    every lot: Int {
      fills.coverage_of(place).serves(lot) == given.is_filled(place, lot, declared)
        and not (fills.coverage_of(place).serves(lot)
          and gaps.is_listed(lot, claims_on.get(place) else []))
    }
  } by {
    coverage.serves_by_a_station(fills.coverage_of(place), lot)
    rules.fills_only_unlisted(given, place, lot, declared)
    agrees_with_items(claims_on, given.claims, place, lot, declared, given.renames)
  }
}
