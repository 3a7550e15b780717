// The first step of filling: each name's gaps propose a station for their houses, or none.
//
// A house's gap is judged as if the stretches that have that house were the only ones. So a side is
// cut into zones wherever a stretch starts or ends, and each zone finds its own gaps.
part proofs/proposals

import ./coverage { Station }
import ./dispatch { StreetSide }
import ./gaps
import ./groups { Grouped, Groups, are_grouped, has_value, is_in }
import ./joins { Alias, Joins }
import ./numbers { GapSize, Lot, Span }
import ./roster { Roster }
import ./rules { Given }
import ./stretches { Stretch, are_joined }
import ./sweep { Ranged }
import ./verdict { Agreement, Claim }

// Some lots of a gap, with the station that can fill it, if one can.
pub type Proposal = Ranged<Station?>

pub fn find(grouped: Grouped) -> List<(StreetSide, Proposal)> {
  spec given = grouped.given

  claim every place: StreetSide {
    every lot: Int {
      every value: Station? {
        has_value(result, place, value, lot) == given.near(place.side, lot).gives(value, place, lot)
      }
    }
  }

  // Each zone joins names by its own stretches, so it starts from groups that none has joined.
  apart = Grouped(Given { ..grouped.given, stretches: [] })
  positions = positions_of(grouped.given.stretches)
  stretches_on = grouped.under_all_names(positions)
  proof has_its_stretches(stretches_on, positions, given)

  var found = List<(StreetSide, Proposal)>()
  places = Set.of(apart.claims.keys() + stretches_on.keys())
  for place in places {
    invariant every at: StreetSide {
      every lot: Int {
        every value: Station? {
          has_value(found, at, value, lot)
            == (places.has(at)
              and not _rest.has(at)
              and given.near(at.side, lot).gives(value, at, lot))
        }
      }
    }

    proposed = on_side(grouped.given, apart, place, stretches_on.get(place) else [])
    groups.add_at(edit found, place, proposed)
  }

  prove every at: StreetSide {
    every lot: Int {
      places.has(at) or not given.near(at.side, lot).is_gap(at, lot)
    }
  } by {
    if not places.has(at) { has_no_gap(given, apart, at, lot) }
  }

  found
}

// Returns each stretch's position in the list, on its lots and under its first name. Grouping these
// shows which stretches reach each side. It copies a value for every name of its houses, so it's
// given positions and not the stretches, which can have thousands of names.
fn positions_of(stretches: [Stretch]) -> List<(StreetSide, Ranged<Int>)> {
  claim are_positions_of(result, stretches)

  var positions = List<(StreetSide, Ranged<Int>)>()
  for position, stretch in stretches {
    name = stretch.names.first() else continue
    positions.append(stretch.spans.map(((side, span)) => {
      (StreetSide { town: name.town, street: name.street, side }, Ranged { span, value: position })
    }))
  }

  positions
}

// Goes along a side in zones, within which none of the stretches that reach it starts or ends.
fn on_side(
  given: Given,
  apart: Grouped,
  place: StreetSide,
  positions: [Ranged<Int>],
) -> List<Proposal> {
  proved require identical(apart.given, given.with_stretches([]))
  proved require are_positions_on(positions, place, given)
  claim every lot: Int {
    every value: Station? {
      sweep.says(result, value, lot) == given.near(place.side, lot).gives(value, place, lot)
    }
  }

  var found = List<Proposal>()
  zones = sweep.zones_of(positions)
  for at, zone in zones {
    invariant every lot: Int {
      every value: Station? {
        sweep.says(found, value, lot)
          == (0 <= lot < sweep.end_of_zones(zones[..at])
            and given.near(place.side, lot).gives(value, place, lot))
      }
    }

    nearby = zone.items.map(position => given.stretches[position.value])
    prove every lot: Int {
      every value: Station? {
        if zone.span.has(lot) {
          given.with_stretches(nearby).gives(value, place, lot)
            == given.near(place.side, lot).gives(value, place, lot)
        }
      }
    } by {
      finds_the_nearby(nearby, zone.items, positions, zone.span, place, lot, given)
      needs_only_nearby(given, nearby, place, lot)
    }

    found.append(in_zone(Given { ..given, stretches: nearby }, apart, zone.span, place))
  }

  found
}

// `given` only has the stretches that reach the zone, and `apart` has none.
fn in_zone(given: Given, apart: Grouped, zone: Span, place: StreetSide) -> List<Proposal> {
  proved require identical(apart.given, given.with_stretches([]))
  claim every lot: Int {
    every value: Station? {
      sweep.says(result, value, lot) == (zone.has(lot) and given.gives(value, place, lot))
    }
  }

  aliases = Joins(given.stretches, given.renames).aliases_of(place)

  // A long street can have many zones, so this leaves out the lots that are too far to matter.
  reach = reach_of(zone, aliases, apart.claims)
  near = within(aliases, reach)
  (claims, agreements) = (under(near, apart.claims), under(near, apart.agreements))
  proof {
    aliases_give_its_items(aliases, apart.claims, given.claims, place, given)
    aliases_give_its_items(aliases, apart.agreements, given.agreements, place, given)
    prove is_part_of(claims, reach, place, given.claims, given)
    prove is_part_of(agreements, reach, place, given.agreements, given)
    needs_only_reach(given, claims, agreements, reach, place)
  }

  found = of_whole_gaps(claims, agreements, given.roster, given.fill_gaps)
  prove every lot: Int {
    every value: Station? {
      if zone.has(lot) {
        sweep.says(found, value, lot) == given.gives(value, place, lot)
      }
    }
  }

  within(found, zone)
}

// Widens the zone until each of its ends is a listed lot, or the end of the side.
fn reach_of(zone: Span, aliases: [Alias], claims: Groups<Claim>) -> Span {
  claim result.start <= zone.start and zone.end <= result.end
  claim result.start == 0 or has_any_under(aliases, claims, result.start)
  claim result.end == numbers.all_lots.end or has_any_under(aliases, claims, result.end - 1)

  var start: Lot = 0, end = numbers.all_lots.end
  for alias in aliases {
    invariant start <= zone.start and zone.end <= end
    invariant start == 0 or has_any_under(aliases, claims, start)
    invariant end == numbers.all_lots.end or has_any_under(aliases, claims, end - 1)

    for item in claims.get(alias.value) else [] {
      invariant start <= zone.start and zone.end <= end
      invariant start == 0 or has_any_under(aliases, claims, start)
      invariant end == numbers.all_lots.end or has_any_under(aliases, claims, end - 1)

      listed = item.span.overlap(alias.span) else continue
      prove every lot: Int {
        if listed.has(lot) { is_under(aliases, claims, item.value, lot) }
      }

      if listed.start <= zone.start { start = max(start, min(listed.end - 1, zone.start)) }
      if listed.end >= zone.end { end = min(end, max(listed.start + 1, zone.end)) }
    }
  }

  Span { start, end }
}

// Returns what's said of each alias's lots under its name.
fn under<T: Copy + Equal>(aliases: [Alias], by_side: Groups<T>) -> List<Ranged<T>> {
  claim every lot: Int {
    every value: T {
      sweep.says(result, value, lot) == is_under(aliases, by_side, value, lot)
    }
  }

  var found = List<Ranged<T>>()
  for alias in aliases {
    found.append(within(by_side.get(alias.value) else [], alias.span))
  }

  found
}

// Returns the parts of the items that are in the span.
fn within<T: Copy + Equal>(items: [Ranged<T>], span: Span) -> List<Ranged<T>> {
  claim every lot: Int {
    every value: T {
      sweep.says(result, value, lot) == (span.has(lot) and sweep.says(items, value, lot))
    }
  }

  items.filter_map(item => Ranged { span: try item.span.overlap(span), value: item.value })
}

// Returns one proposal for each gap between these claims.
fn of_whole_gaps(
  claims: [Ranged<Claim>],
  agreements: [Ranged<Agreement>],
  roster: Roster,
  fill_gaps: GapSize,
) -> List<Proposal> {
  claim every lot: Int { gaps.has_gap(result, lot) == gaps.is_in_gap(lot, claims) }
  claim every gap in result {
    every lot: Int {
      every station: Station {
        if gap.span.has(lot) {
          (gap.value == station) == can_fill(station, lot, claims, agreements, roster, fill_gaps)
        }
      }
    }
  }

  gaps.find(claims, agreements, roster).map(gap => {
    is_fillable = gap.span.end - gap.span.start <= fill_gaps and not gap.value.is_opposed
    Ranged { span: gap.span, value: if is_fillable { gap.value.station } else { none } }
  })
}
