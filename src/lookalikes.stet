// Finds addresses in two towns that touch which look like one house with two stations. They're
// hints at a missing stretch, and no more, since both towns may really have such a street.
import ./changes
import ./coverage { Station }
import ./dispatch { StreetSide, Table }
import ./names { Name }
import ./numbers { Span }

pub data Border { first: Name, second: Name } where first < second

// `place` is in the town that sorts first.
pub data Lookalike {
  place: StreetSide,
  span: Span,
  station: Station,
  other_town: Name,
  other_station: Station,
}

// They're sorted by town, street, side and number, and then by the other town.
pub fn find(lookup: Table, borders: Set<Border>) -> List<Lookalike> {
  // Every lookalike is a real one, across a declared border.
  claim every found in result { is_true(found, lookup, borders) }

  // None is left out.
  claim every border in borders {
    every place: StreetSide { has_all(result, place, border, lookup) }
  }

  var found = List<Lookalike>()
  if borders.is_empty() { return found }

  sides_in = lookup.sides.keys().group_by(place => place.town)
  prove every place, _ in lookup.sides {
    sides_in.get(place.town) is some(sides) and sides.has(place)
  }

  for border in borders {
    invariant every one in found { is_true(one, lookup, borders) }
    invariant every done in borders {
      _rest.has(done) or every place: StreetSide { has_all(found, place, done, lookup) }
    }

    first_sides = sides_in.get(border.first) else continue
    second_sides = sides_in.get(border.second) else continue

    // A city can touch many small towns, so it's the smaller one whose streets are tried.
    tried = if first_sides.size <= second_sides.size { first_sides } else { second_sides }
    more = across(border, tried, lookup)
    prove every place: StreetSide { has_all(more, place, border, lookup) } by {
      (here, there) = (in_town(place, border.first), in_town(place, border.second))
      prove if lookup.sides.has(here) and lookup.sides.has(there) {
        tried.has(here) or tried.has(there)
      }
    }

    found.append(more)
  }

  found.sorted_by(one => {
    (
      one.place.town[..],
      one.place.street[..],
      Int(one.place.side),
      one.span.start,
      one.other_town[..],
    )
  })
}

// Compares each of these sides of a street, whatever its town, between the border's two towns.
fn across(border: Border, places: [StreetSide], lookup: Table) -> List<Lookalike> {
  claim every found in result { is_across(found, border, lookup) }
  claim every place in places { has_all(result, place, border, lookup) }

  var found = List<Lookalike>()
  for place in places { found.append(on_one_side(border, place, lookup)) }

  found
}

// A table's rows are as long as they can be, so the ranges in which two sides differ are too.
fn on_one_side(border: Border, place: StreetSide, lookup: Table) -> List<Lookalike> {
  claim every found in result { is_across(found, border, lookup) }
  claim has_all(result, place, border, lookup)

  here = lookup.sides.get(in_town(place, border.first)) else return []
  there = lookup.sides.get(in_town(place, border.second)) else return []
  changes.on_one_side(here, there).filter_map(difference => Lookalike {
    place: in_town(place, border.first),
    span: difference.span,
    station: try difference.before,
    other_town: border.second,
    other_station: try difference.after,
  })
}

fn in_town(place: StreetSide, town: Name) -> StreetSide { StreetSide { ..place, town } }

// ## The rules, for one address at a time

// Whether there's a lookalike for each number on this side of a street that has one station in the
// border's first town, and another in its second.
spec fn has_all(found: [Lookalike], place: StreetSide, border: Border, lookup: Table) -> Bool {
  here = StreetSide { ..place, town: border.first }
  there = StreetSide { ..place, town: border.second }
  every lot: Int {
    if clashes(lookup, here, there, lot) {
      any one in found {
        one.place == here and one.other_town == there.town and one.span.has(lot)
      }
    }
  }
}

spec fn clashes(lookup: Table, here: StreetSide, there: StreetSide, lot: Int) -> Bool {
  any station: Station {
    any other: Station {
      station != other
        and lookup.coverage_of(here).sends(station, lot)
        and lookup.coverage_of(there).sends(other, lot)
    }
  }
}

spec fn is_true(found: Lookalike, lookup: Table, borders: Set<Border>) -> Bool {
  any border in borders { is_across(found, border, lookup) }
}

// Whether it has the border's towns, and their two stations for every lot in its range.
spec fn is_across(found: Lookalike, border: Border, lookup: Table) -> Bool {
  there = StreetSide { ..found.place, town: border.second }
  found.place.town == border.first
    and found.other_town == border.second
    and found.station != found.other_station
    and every lot in found.span.start..found.span.end {
      lookup.coverage_of(found.place).sends(found.station, lot)
        and lookup.coverage_of(there).sends(found.other_station, lot)
    }
}
