// Decides which unlisted houses get a station.
//
// A house has one station under all its names, and a stretch can't change a station outside its own
// numbers. Filling each name's gaps from its rows in the candidate would break both rules. So each
// name's gap is judged with only the stretches that have the house, and then the names must agree.
part of assemble

// The segments and agreements under each current name, before stretches join any.
type Sources { claims: Groups<Claim>, agreements: Groups<Agreement> }

// Returns just the rows that are filled in, under the streets' current names.
fn find_fills(
  claims: [(StreetSide, Ranged<Claim>)],
  agreements: [(StreetSide, Ranged<Agreement>)],
  joined: Joins,
  roster: Roster,
  fill_gaps: GapSize,
) -> Table {
  var fills = Table {}
  if fill_gaps == 0 { return fills }

  for place, judged in by_side(all_gaps(claims, agreements, joined, roster, fill_gaps), joined) {
    fills.sides[place] = gaps.unanimous(judged)
  }

  fills
}

fn all_gaps(
  claims: [(StreetSide, Ranged<Claim>)],
  agreements: [(StreetSide, Ranged<Agreement>)],
  joined: Joins,
  roster: Roster,
  fill_gaps: GapSize,
) -> List<(StreetSide, Gap)> {
  apart = Joins([], joined.renames)
  sources = Sources { claims: by_side(claims, apart), agreements: by_side(agreements, apart) }
  stretches_on = by_side(positions_of(joined.declared), joined)

  var found = List<(StreetSide, Gap)>()
  for place in Set.of(sources.claims.keys() + stretches_on.keys()) {
    // No stretch that the place is joined by starts or ends within a zone.
    whole_side = Ranged { span: numbers.all_lots, value: true }
    for zone in sweep.overlay(stretches_on.get(place) else [], [whole_side]) {
      nearby = zone.first.map(position => joined.declared[position.value])
      aliases = Joins(nearby, joined.renames).aliases_of(place)
      found.append(sources.gaps_in(zone.span, aliases, roster, fill_gaps).map(gap => (place, gap)))
    }
  }

  found
}

// Returns each stretch's position in the list, on its lots and under its first name.
fn positions_of(declared: [Stretch]) -> List<(StreetSide, Ranged<Int>)> {
  var positions = List<(StreetSide, Ranged<Int>)>()
  for position, stretch in declared {
    name = stretch.names.first() else continue
    positions.append(stretch.spans.map(((side, span)) => {
      (StreetSide { town: name.town, street: name.street, side }, Ranged { span, value: position })
    }))
  }

  positions
}

// Returns the parts of a side's gaps that are in the zone, if the side has just these aliases.
fn Sources.gaps_in(
  self,
  zone: Span,
  aliases: [Alias],
  roster: Roster,
  fill_gaps: GapSize,
) -> List<Gap> {
  // A long street can have many zones, so this leaves out the lots that are too far to matter.
  near = within(aliases, reach_of(zone, aliases, @claims))
  within(gaps.find(under(near, @claims), under(near, @agreements), roster, fill_gaps), zone)
}

// Widens the zone until each of its ends is a listed lot, or the end of the side.
fn reach_of(zone: Span, aliases: [Alias], claims: Groups<Claim>) -> Span {
  var start: Lot = 0, end = numbers.all_lots.end
  for alias in aliases {
    for item in claims.get(alias.value) else [] {
      listed = item.span.overlap(alias.span) else continue
      if listed.start <= zone.start { start = max(start, min(listed.end - 1, zone.start)) }
      if listed.end >= zone.end { end = min(end, max(listed.start + 1, zone.end)) }
    }
  }

  Span { start, end }
}

// Returns what's said of each alias's lots under its name.
fn under<T: Copy + Equal>(aliases: [Alias], groups: Groups<T>) -> List<Ranged<T>> {
  aliases.flat_map(alias => within(groups.get(alias.value) else [], alias.span))
}

// Returns the parts of the items that are in the span.
fn within<T: Copy + Equal>(items: [Ranged<T>], span: Span) -> List<Ranged<T>> {
  items.filter_map(item => Ranged { span: try item.span.overlap(span), value: item.value })
}
