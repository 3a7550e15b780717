// Finds the ranges whose station differs between two tables.
import ./coverage { Coverage, Station }
import ./dispatch { StreetSide, Table }
import ./numbers { Span }
import ./sweep

// A none means that the range has no station in that table.
pub data Change { span: Span, before: Station?, after: Station? }

pub fn Change.is_loss(self) -> Bool { @after is none }

// The changes are sorted by town, street, side and number.
pub fn between(before: Table, after: Table) -> List<(StreetSide, Change)> {
  // Every change is a real one.
  claim every (place, change) in result {
    is_true(change, before.coverage_of(place), after.coverage_of(place))
  }

  // None is left out, even on a street that only one of the tables has.
  claim every place: StreetSide {
    every lot: Int {
      if differs(lot, before.coverage_of(place), after.coverage_of(place)) {
        has_change(place, lot, result)
      }
    }
  }

  // The losses show whether any address would be left without its station.
  claim (any (_, change) in result { change.is_loss() }) == takes_a_station_away(before, after)

  places = dispatch.in_order(Set.of(before.sides.keys() + after.sides.keys()).keys())
  prove every place: StreetSide {
    if before.sides.has(place) or after.sides.has(place) { places.has(place) }
  }

  var found = List<(StreetSide, Change)>()
  for done, place in places {
    invariant every (at, change) in found {
      is_true(change, before.coverage_of(at), after.coverage_of(at))
    }

    invariant every at in places[..done] {
      every lot: Int {
        if differs(lot, before.coverage_of(at), after.coverage_of(at)) {
          has_change(at, lot, found)
        }
      }
    }

    invariant (any (_, change) in found { change.is_loss() })
      == any at in places[..done] { drops_a_lot(before.coverage_of(at), after.coverage_of(at)) }

    found.append(
      on_one_side(before.coverage_of(place), after.coverage_of(place))
        .map(change => (place, change))
    )
  }

  found
}

pub fn on_one_side(before: Coverage, after: Coverage) -> List<Change> {
  claim every change in result { is_true(change, before, after) }
  claim every lot: Int {
    if differs(lot, before, after) {
      any change in result { change.span.has(lot) }
    }
  }

  claim (any change in result { change.is_loss() }) == drops_a_lot(before, after)

  var found = List<Change>()
  pieces = sweep.overlay(before.rows, after.rows)
  for at, piece in pieces {
    invariant every lot: Int {
      if lot < sweep.end_of(pieces[..at]) and differs(lot, before, after) {
        any change in found { change.span.has(lot) }
      }
    }

    change = Change {
      span: piece.span,
      before: piece.first.first()?.value,
      after: piece.second.first()?.value,
    }

    if change.before != change.after { found.push(change) }
  }

  prove every change in found {
    if change.is_loss() {
      before.serves(change.span.start) and not after.serves(change.span.start)
    }
  }

  prove every lot: Int {
    if before.serves(lot) and not after.serves(lot) { differs(lot, before, after) }
  }

  found
}

// Whether some address has a station before, and none after.
pub spec fn takes_a_station_away(before: Table, after: Table) -> Bool {
  any place: StreetSide {
    drops_a_lot(before.coverage_of(place), after.coverage_of(place))
  }
}

spec fn drops_a_lot(before: Coverage, after: Coverage) -> Bool {
  any lot: Int { before.serves(lot) and not after.serves(lot) }
}

spec fn has_change(place: StreetSide, lot: Int, found: [(StreetSide, Change)]) -> Bool {
  any (at, change) in found { at == place and change.span.has(lot) }
}

spec fn differs(lot: Int, before: Coverage, after: Coverage) -> Bool {
  any station: Station { before.sends(station, lot) != after.sends(station, lot) }
}

// Whether it's a real change, and has the right stations for every lot in its range.
spec fn is_true(change: Change, before: Coverage, after: Coverage) -> Bool {
  change.before != change.after and every lot in change.span.start..change.span.end {
    every station: Station {
      before.sends(station, lot) == (change.before == station)
        and after.sends(station, lot) == (change.after == station)
    }
  }
}
