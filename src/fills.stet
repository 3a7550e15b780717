// Decides which unlisted houses get a station.
//
// A house has one station under all its names, and a stretch can't move an address outside its own
// numbers to another station. Filling each name's gaps from its rows in the candidate would break
// both rules. So each name's gap is judged with only the stretches that have the house, and if the
// names agree, the house is offered that station. Then its neighbors in the candidate, counting
// every stretch, can stop the fill.
part of assemble

// Returns just the rows that are filled in, under the streets' current names.
fn find_fills(grouped: Grouped) -> Table {
  spec given = grouped.given

  claim every place: StreetSide {
    every lot: Int {
      every station: Station {
        result.coverage_of(place).sends(station, lot) == given.should_fill(station, place, lot)
      }
    }
  }

  claim every place, _ in result.sides { not given.renames.latest.has((place.town, place.street)) }

  offers = find_offers(grouped)
  unlike = unlike_neighbors(offers, grouped)

  // What's stopped under one of a house's names is stopped under them all.
  stopped_on = grouped.under_all_names(unlike)
  proof follows_the_neighbors(stopped_on, unlike, offers, grouped)
  without(offers, stopped_on)
}

// Returns the offers that the neighbors under that same name don't bear out.
fn unlike_neighbors(offers: Table, grouped: Grouped) -> List<(StreetSide, Ranged<Station>)> {
  claim every at: StreetSide {
    every lot: Int {
      every station: Station {
        has_value(result, at, station, lot) == is_unlike(station, at, lot, offers, grouped)
      }
    }
  }

  var unlike = List<(StreetSide, Ranged<Station>)>()
  for place, rows in offers.sides {
    invariant every at: StreetSide {
      every lot: Int {
        every station: Station {
          has_value(unlike, at, station, lot)
            == (not _rest.has(at) and is_unlike(station, at, lot, offers, grouped))
        }
      }
    }

    if rows.rows.is_empty() { continue }
    found = gaps.unlike_neighbors(
      rows,
      grouped.claims_on(place),
      grouped.agreements_on(place),
      grouped.given.roster,
    )
    add_at(edit unlike, place, found)
  }

  unlike
}

fn without(take offers: Table, stopped_on: Groups<Station>) -> Table {
  claim every place, _ in result.sides { (old offers).sides.has(place) }
  claim every place: StreetSide {
    every lot: Int {
      every station: Station {
        result.coverage_of(place).sends(station, lot)
          == ((old offers).coverage_of(place).sends(station, lot)
            and not is_in(stopped_on, place, station, lot))
      }
    }
  }

  for place, stopped in stopped_on {
    invariant every at: StreetSide { offers.sides.has(at) == (old offers).sides.has(at) }
    invariant every at, rows in offers.sides {
      every lot: Int {
        every station: Station {
          rows.sends(station, lot)
            == ((old offers).sides[at].sends(station, lot)
              and (_rest.has(at) or not is_in(stopped_on, at, station, lot)))
        }
      }
    }

    rows = offers.sides.get(place) else continue
    offers.sides[place] = rows.without(stopped)
  }

  offers
}

fn find_offers(grouped: Grouped) -> Table {
  spec given = grouped.given

  claim every place: StreetSide {
    every lot: Int {
      every station: Station {
        result.coverage_of(place).sends(station, lot) == given.is_offered(station, place, lot)
      }
    }
  }

  claim every place, _ in result.sides { not given.renames.latest.has((place.town, place.street)) }

  var offers = Table {}
  if grouped.given.fill_gaps == 0 { return offers }

  found = all_gaps(grouped)
  gaps_on = grouped.under_all_names(found)
  for place, judged in gaps_on {
    invariant every at: StreetSide {
      offers.sides.has(at) == (gaps_on.has(at) and not _rest.has(at))
    }

    invariant every at, rows in offers.sides {
      every lot: Int {
        every station: Station {
          rows.sends(station, lot) == gaps.all_give(station, lot, gaps_on[at])
        }
      }
    }

    offers.sides[place] = gaps.unanimous(judged)
  }

  proof follows_the_gaps(gaps_on, found, given)
  offers
}

// Returns each name's gaps, with every lot judged by the stretches that have it.
fn all_gaps(grouped: Grouped) -> List<(StreetSide, Gap)> {
  spec given = grouped.given

  claim every place: StreetSide {
    every lot: Int {
      every value: Station? {
        has_value(result, place, value, lot) == given.near(place.side, lot).gives(value, place, lot)
      }
    }
  }

  apart = Grouped(Given { ..grouped.given, stretches: [] })
  positions = positions_of(grouped.given.stretches)
  stretches_on = grouped.under_all_names(positions)
  proof has_its_stretches(stretches_on, positions, given.stretches, given.renames)

  var found = List<(StreetSide, Gap)>()
  places = Set.of(apart.claims.keys() + stretches_on.keys())
  for place in places {
    invariant every at: StreetSide {
      every lot: Int {
        every value: Station? {
          has_value(found, at, value, lot)
            == (places.has(at)
              and not _rest.has(at)
              and given.near(at.side, lot).gives(value, at, lot))
        }
      }
    }

    on_side = gaps_on_side(grouped.given, apart, place, stretches_on.get(place) else [])
    add_at(edit found, place, on_side)
  }

  prove every at: StreetSide {
    every lot: Int {
      places.has(at) or not given.near(at.side, lot).is_gap(at, lot)
    }
  } by {
    if not places.has(at) { has_no_gap(given, apart, at, lot) }
  }

  found
}

fn add_at<T: Copy + Equal>(
  edit found: List<(StreetSide, Ranged<T>)>,
  place: StreetSide,
  added: [Ranged<T>],
) {
  from added

  claim every at: StreetSide {
    every lot: Int {
      every value: T {
        has_value(found, at, value, lot)
          == (has_value(old found, at, value, lot)
            or (at == place and sweep.says(added, value, lot)))
      }
    }
  }

  found.append(added.map(item => (place, item)))
}

// Returns each stretch's position in the list, on its lots and under its first name.
fn positions_of(all: [Stretch]) -> List<(StreetSide, Ranged<Int>)> {
  claim are_positions_of(result, all)

  var positions = List<(StreetSide, Ranged<Int>)>()
  for position, stretch in all {
    name = stretch.names.first() else continue
    positions.append(stretch.spans.map(((side, span)) => {
      (StreetSide { town: name.town, street: name.street, side }, Ranged { span, value: position })
    }))
  }

  positions
}

// Goes along a side in zones, within which none of the stretches that reach it starts or ends.
fn gaps_on_side(
  given: Given,
  apart: Grouped,
  place: StreetSide,
  positions: [Ranged<Int>],
) -> List<Gap> {
  proved require identical(apart.given, given.with_stretches([]))
  proved require are_positions_on(positions, place, given.stretches, given.renames)
  claim every lot: Int {
    every value: Station? {
      sweep.says(result, value, lot) == given.near(place.side, lot).gives(value, place, lot)
    }
  }

  var found = List<Gap>()
  zones = sweep.zones_of(positions)
  for at, zone in zones {
    invariant every lot: Int {
      every value: Station? {
        sweep.says(found, value, lot)
          == (0 <= lot < sweep.end_of_zones(zones[..at])
            and given.near(place.side, lot).gives(value, place, lot))
      }
    }

    nearby = zone.items.map(position => given.stretches[position.value])
    prove every lot: Int {
      every value: Station? {
        if zone.span.has(lot) {
          given.with_stretches(nearby).gives(value, place, lot)
            == given.near(place.side, lot).gives(value, place, lot)
        }
      }
    } by {
      finds_the_nearby(
        nearby, zone.items, positions, zone.span, place, lot, given.stretches, given.renames,
      )
      needs_only_nearby(given, nearby, place, lot)
    }

    found.append(gaps_in(given, apart, zone.span, place, nearby))
  }

  found
}

// Returns the parts of a side's gaps that are in the zone, as if these were the only stretches.
fn gaps_in(
  given: Given,
  apart: Grouped,
  zone: Span,
  place: StreetSide,
  nearby: [Stretch],
) -> List<Gap> {
  proved require identical(apart.given, given.with_stretches([]))
  claim every lot: Int {
    every value: Station? {
      sweep.says(result, value, lot)
        == (zone.has(lot) and given.with_stretches(nearby).gives(value, place, lot))
    }
  }

  aliases = Joins(nearby, given.renames).aliases_of(place)

  // A long street can have many zones, so this leaves out the lots that are too far to matter.
  reach = reach_of(zone, aliases, apart.claims)
  near = within(aliases, reach)
  (claims, agreements) = (under(near, apart.claims), under(near, apart.agreements))
  proof {
    aliases_give_its_items(aliases, apart.claims, given.claims, place, given.with_stretches(nearby))
    aliases_give_its_items(
      aliases,
      apart.agreements,
      given.agreements,
      place,
      given.with_stretches(nearby),
    )
    prove is_part_of(claims, reach, place, given.claims, given.with_stretches(nearby))
    prove is_part_of(agreements, reach, place, given.agreements, given.with_stretches(nearby))
    needs_only_reach(given.with_stretches(nearby), claims, agreements, reach, place)
  }

  found = gaps.find(claims, agreements, given.roster, given.fill_gaps)
  prove every lot: Int {
    every value: Station? {
      if zone.has(lot) {
        sweep.says(found, value, lot) == given.with_stretches(nearby).gives(value, place, lot)
      }
    }
  }

  within(found, zone)
}

// Widens the zone until each of its ends is a listed lot, or the end of the side.
fn reach_of(zone: Span, aliases: [Alias], claims: Groups<Claim>) -> Span {
  claim result.start <= zone.start and zone.end <= result.end
  claim result.start == 0 or has_any_under(aliases, claims, result.start)
  claim result.end == numbers.all_lots.end or has_any_under(aliases, claims, result.end - 1)

  var start: Lot = 0, end = numbers.all_lots.end
  for alias in aliases {
    invariant start <= zone.start and zone.end <= end
    invariant start == 0 or has_any_under(aliases, claims, start)
    invariant end == numbers.all_lots.end or has_any_under(aliases, claims, end - 1)

    for item in claims.get(alias.value) else [] {
      invariant start <= zone.start and zone.end <= end
      invariant start == 0 or has_any_under(aliases, claims, start)
      invariant end == numbers.all_lots.end or has_any_under(aliases, claims, end - 1)

      listed = item.span.overlap(alias.span) else continue
      prove every lot: Int {
        if listed.has(lot) { is_under(aliases, claims, item.value, lot) }
      }

      if listed.start <= zone.start { start = max(start, min(listed.end - 1, zone.start)) }
      if listed.end >= zone.end { end = min(end, max(listed.start + 1, zone.end)) }
    }
  }

  Span { start, end }
}

// Returns what's said of each alias's lots under its name.
fn under<T: Copy + Equal>(aliases: [Alias], groups: Groups<T>) -> List<Ranged<T>> {
  claim every lot: Int {
    every value: T {
      sweep.says(result, value, lot) == is_under(aliases, groups, value, lot)
    }
  }

  var found = List<Ranged<T>>()
  for alias in aliases {
    found.append(within(groups.get(alias.value) else [], alias.span))
  }

  found
}

// Returns the parts of the items that are in the span.
fn within<T: Copy + Equal>(items: [Ranged<T>], span: Span) -> List<Ranged<T>> {
  claim every lot: Int {
    every value: T {
      sweep.says(result, value, lot) == (span.has(lot) and sweep.says(items, value, lot))
    }
  }

  items.filter_map(item => Ranged { span: try item.span.overlap(span), value: item.value })
}
