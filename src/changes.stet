// Finds the ranges whose station differs between two tables.
import ./coverage { Coverage, Station }
import ./dispatch { StreetSide, Table }
import ./numbers { Span }
import ./sweep

// A none means that the range has no station in that table.
pub data Change { span: Span, before: Station?, after: Station? }

pub fn Change.is_loss(self) -> Bool { @after is none }

// The changes are sorted by town, street, side and number.
pub fn between(before: Table, after: Table) -> List<(StreetSide, Change)> {
  places = Set.of(before.sides.keys() + after.sides.keys()).keys()
  dispatch.in_order(places).flat_map(place => {
    on_one_side(before.coverage_of(place), after.coverage_of(place)).map(change => (place, change))
  })
}

fn on_one_side(before: Coverage, after: Coverage) -> List<Change> {
  claim every change in result { is_true(change, before, after) }
  claim every lot: Int {
    if differs(lot, before, after) {
      any change in result { change.span.has(lot) }
    }
  }

  var found = List<Change>()
  pieces = sweep.overlay(before.rows, after.rows)
  for at, piece in pieces {
    invariant every lot: Int {
      if lot < sweep.end_of(pieces[..at]) and differs(lot, before, after) {
        any change in found { change.span.has(lot) }
      }
    }

    change = Change {
      span: piece.span,
      before: piece.first.first()?.value,
      after: piece.second.first()?.value,
    }

    if change.before != change.after { found.push(change) }
  }

  found
}

spec fn differs(lot: Int, before: Coverage, after: Coverage) -> Bool {
  any station: Station { before.sends(station, lot) != after.sends(station, lot) }
}

// Whether it's a real change, and has the right stations for every lot in its range.
spec fn is_true(change: Change, before: Coverage, after: Coverage) -> Bool {
  change.before != change.after and every lot in change.span.start..change.span.end {
    every station: Station {
      before.sends(station, lot) == (change.before == station)
        and after.sends(station, lot) == (change.after == station)
    }
  }
}
