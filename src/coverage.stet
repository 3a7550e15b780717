// Which station responds to each lot on one side of a street.
import ./numbers { Span }
import ./sweep { Ranged }

// A station's full name, such as "alder/7".
pub type Station = Text where not it.is_empty(), "can't be blank"

pub type Coverage { pub readonly rows: List<Ranged<Station>> = [] }
  // The rows are in order, and no lot is in two of them.
  claim every j in 0..@rows.size {
    every i in 0..j { @rows[i].span.end <= @rows[j].span.start }
  }

pub fn Coverage.new() -> Coverage { Coverage {} }

pub spec fn Coverage.sends(self, station: Station, lot: Int) -> Bool {
  any row in @rows { row.span.has(lot) and row.value == station }
}

pub spec fn Coverage.serves(self, lot: Int) -> Bool {
  any row in @rows { row.span.has(lot) }
}

pub proof fn no_lot_has_two_stations(coverage: Coverage, lot: Int, one: Station, other: Station) {
  claim if coverage.sends(one, lot) and coverage.sends(other, lot) { one == other }
}

pub proof fn serves_by_a_station(coverage: Coverage, lot: Int) {
  claim coverage.serves(lot) == any station: Station { coverage.sends(station, lot) }

  prove every row in coverage.rows {
    if row.span.has(lot) { coverage.sends(row.value, lot) }
  }
}

// Returns the lot after the last one that has a station.
pub fn Coverage.end(self) -> Int { @rows.last()?.span.end else 0 }

// Gives a station a span that comes after all the others. If it carries on from the last row, the
// two are joined, so the rows don't depend on where a county happens to split its segments.
pub fn Coverage.add(edit self, span: Span, station: Station) {
  proved require @end() <= span.start
  claim @end() == span.end
  claim every lot: Int { @serves(lot) == ((old self).serves(lot) or span.has(lot)) }
  claim every lot: Int {
    every other: Station {
      @sends(other, lot) == ((old self).sends(other, lot) or (span.has(lot) and other == station))
    }
  }

  if @rows.last() is some(last) and last.span.end == span.start and last.value == station {
    @rows[@rows.size - 1].span = Span { start: last.span.start, end: span.end }
  } else {
    @rows.push(Ranged { span, value: station })
  }
}

// Returns these rows, and the other's on the lots that have no station here.
pub fn Coverage.joined_with(self, other: Coverage) -> Coverage {
  claim every lot: Int {
    every station: Station {
      result.sends(station, lot)
        == if @serves(lot) { @sends(station, lot) } else { other.sends(station, lot) }
    }
  }

  var joined = Coverage.new()
  pieces = sweep.overlay(@rows, other.rows)
  for at, piece in pieces {
    invariant joined.end() <= sweep.end_of(pieces[..at])
    invariant every lot: Int {
      every station: Station {
        joined.sends(station, lot)
          == (lot < sweep.end_of(pieces[..at])
            and if @serves(lot) { @sends(station, lot) } else { other.sends(station, lot) })
      }
    }

    row = piece.first.first() else piece.second.first() else continue
    joined.add(piece.span, row.value)
  }

  joined
}

// Returns these rows, less the parts that are among the others.
pub fn Coverage.without(self, others: [Ranged<Station>]) -> Coverage {
  claim every lot: Int {
    every station: Station {
      result.sends(station, lot) == (@sends(station, lot) and not sweep.says(others, station, lot))
    }
  }

  var kept = Coverage.new()
  pieces = sweep.overlay(@rows, others)
  for at, piece in pieces {
    invariant kept.end() <= sweep.end_of(pieces[..at])
    invariant every lot: Int {
      every station: Station {
        kept.sends(station, lot)
          == (lot < sweep.end_of(pieces[..at])
            and @sends(station, lot)
            and not sweep.says(others, station, lot))
      }
    }

    row = piece.first.first() else continue
    if piece.second.all(other => other.value != row.value) { kept.add(piece.span, row.value) }
  }

  kept
}
