// Finds addresses in two towns that touch which look like one house with two stations. They're
// hints at a missing stretch, and no more, since both towns may really have such a street.
import ./changes
import ./coverage { Station }
import ./dispatch { StreetSide, Table }
import ./names { Name }
import ./numbers { Span }

pub data Border { first: Name, second: Name } where first < second

// `place` is in the town that sorts first.
pub data Lookalike {
  place: StreetSide,
  span: Span,
  station: Station,
  other_town: Name,
  other_station: Station,
}

// They're sorted by town, street, side and number, and then by the other town.
pub fn find(lookup: Table, borders: Set<Border>) -> List<Lookalike> {
  // Every lookalike is a real one, across a declared border.
  claim every found in result { is_true(found, lookup, borders) }

  // None is left out.
  claim every border in borders {
    every place: StreetSide {
      every lot: Int {
        if place.town == border.first and clashes(lookup, place, border.second, lot) {
          is_given(place, border.second, lot, result)
        }
      }
    }
  }

  var found = List<Lookalike>()
  if borders.is_empty() { return found }

  sides_in = lookup.sides.keys().group_by(place => place.town)
  for border in borders {
    first_sides = sides_in.get(border.first) else continue
    second_sides = sides_in.get(border.second) else continue

    // A city can touch many small towns, so it's the smaller one whose streets are tried.
    for place in if first_sides.size <= second_sides.size { first_sides } else { second_sides } {
      found.append(on_one_side(lookup, StreetSide { ..place, town: border.first }, border.second))
    }
  }

  found.sorted_by(one => {
    (
      one.place.town[..],
      one.place.street[..],
      Int(one.place.side),
      one.span.start,
      one.other_town[..],
    )
  })
}

// A table's rows are as long as they can be, so the ranges in which two sides differ are too.
fn on_one_side(lookup: Table, place: StreetSide, other_town: Name) -> List<Lookalike> {
  here = lookup.sides.get(place) else return []
  there = lookup.sides.get(StreetSide { ..place, town: other_town }) else return []
  changes.on_one_side(here, there).filter_map(difference => Lookalike {
    place,
    span: difference.span,
    station: try difference.before,
    other_town,
    other_station: try difference.after,
  })
}

// ## The rules, for one address at a time

// Whether the address has a station, and the same street and number has another in the other town.
spec fn clashes(lookup: Table, place: StreetSide, other_town: Name, lot: Int) -> Bool {
  any station: Station {
    any other: Station {
      station != other
        and lookup.coverage_of(place).sends(station, lot)
        and lookup.coverage_of(StreetSide { ..place, town: other_town }).sends(other, lot)
    }
  }
}

spec fn is_given(place: StreetSide, other_town: Name, lot: Int, found: [Lookalike]) -> Bool {
  any one in found {
    one.place == place and one.other_town == other_town and one.span.has(lot)
  }
}

spec fn is_true(found: Lookalike, lookup: Table, borders: Set<Border>) -> Bool {
  there = StreetSide { ..found.place, town: found.other_town }
  (any border in borders {
    border.first == found.place.town and border.second == there.town
  })
    and found.station != found.other_station
    and every lot in found.span.start..found.span.end {
      lookup.coverage_of(found.place).sends(found.station, lot)
        and lookup.coverage_of(there).sends(found.other_station, lot)
    }
}
