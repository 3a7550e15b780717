// Goes along one side of a street, giving each lot its station and noting the gaps and overlaps.
import ./coverage { Coverage, Station }
import ./sweep { Piece, Ranged }
import ./verdict { Agreement, Claim, Verdict }

// Something for a person to know about a range. `is_served` says whether the range has a station.
pub table Kind      | is_served: Bool {
  conflict          | false  // Several stations claim it.
  unassigned        | false  // It's listed, but with no station.
  gap               | false  // It isn't listed, though lower and higher numbers are.
  against_agreement | true   // Only one station claims it, and an agreement names another.
  settled           | true   // Several stations claim it, and an agreement picked one.
}

pub data Finding { kind: Kind, piece: Piece<Claim, Agreement> }
pub data Survey { coverage: Coverage, findings: List<Finding> }

pub fn survey(claims: [Ranged<Claim>], agreements: [Ranged<Agreement>]) -> Survey {
  claim every lot: Int {
    every station: Station {
      result.coverage.sends(station, lot) == should_respond(station, lot, claims, agreements)
    }
  }

  // If two stations claim an address and no agreement covers it, neither is quietly chosen.
  claim every lot: Int {
    every one: Station {
      every other: Station {
        if result.coverage.sends(one, lot) and is_claimed_by(other, lot, claims) and other != one {
          any item in agreements { item.span.has(lot) and item.value.station == one }
        }
      }
    }
  }

  // Nobody is left without a station unnoticed.
  claim every lot: Int {
    if is_within_listing(lot, claims) {
      result.coverage.serves(lot) or is_reported(lot, result.findings)
    }
  }

  var found = Survey { coverage: Coverage.new(), findings: [] }
  listed_start = claims.min_by(item => item.span.start)?.span.start else return found
  listed_end = claims.max_by(item => item.span.end)?.span.end else return found
  pieces = sweep.overlay(claims, agreements)
  for at, piece in pieces {
    invariant found.coverage.end() <= sweep.end_of(pieces[..at])
    invariant every lot: Int {
      every station: Station {
        found.coverage.sends(station, lot)
          == (lot < sweep.end_of(pieces[..at]) and should_respond(station, lot, claims, agreements))
      }
    }

    invariant every lot: Int {
      if lot < sweep.end_of(pieces[..at]) and is_within_listing(lot, claims) {
        found.coverage.serves(lot) or is_reported(lot, found.findings)
      }
    }

    if piece.span.end <= listed_start or piece.span.start >= listed_end { continue }
    outcome = judge(piece, claims, agreements)
    if outcome.station() is some(station) { found.coverage.add(piece.span, station) }
    if kind_of(outcome, piece) is some(kind) { found.findings.push(Finding { kind, piece }) }
  }

  found
}

fn judge(
  piece: Piece<Claim, Agreement>,
  claims: [Ranged<Claim>],
  agreements: [Ranged<Agreement>],
) -> Verdict {
  proved require sweep.are_covering(piece.first, claims, piece.span)
  proved require sweep.are_covering(piece.second, agreements, piece.span)
  claim every lot: Int {
    every station: Station {
      if piece.span.has(lot) {
        (result.station() == station) == should_respond(station, lot, claims, agreements)
      }
    }
  }

  verdict.decide(piece.first, piece.second)
}

fn kind_of(outcome: Verdict, piece: Piece<Claim, Agreement>) -> Kind? {
  match outcome {
    :disputed => :conflict
    :unclaimed => if piece.first.is_empty() { :gap } else { :unassigned }
    :settled(_) => :settled
    :undisputed(station) if piece.second.any(item => item.value.station != station) =>
      :against_agreement
    :undisputed(_) => none
  }
}

// ## The rules, for one address at a time

spec fn is_claimed_by(station: Station, lot: Int, claims: [Ranged<Claim>]) -> Bool {
  any item in claims { item.span.has(lot) and item.value.station == station }
}

// Whether every other station that claims the lot is one of `rivals`.
spec fn has_only_rivals(
  station: Station,
  rivals: [Station],
  lot: Int,
  claims: [Ranged<Claim>],
) -> Bool {
  every item in claims {
    if item.span.has(lot) and item.value.station is some(other) {
      other == station or rivals.has(other)
    }
  }
}

spec fn is_agreed(
  station: Station,
  lot: Int,
  claims: [Ranged<Claim>],
  agreements: [Ranged<Agreement>],
) -> Bool {
  (any item in agreements {
    item.span.has(lot) and has_only_rivals(station, item.value.instead_of, lot, claims)
  })
    and every item in agreements {
      if item.span.has(lot) { item.value.station == station }
    }
}

spec fn should_respond(
  station: Station,
  lot: Int,
  claims: [Ranged<Claim>],
  agreements: [Ranged<Agreement>],
) -> Bool {
  is_claimed_by(station, lot, claims)
    and (has_only_rivals(station, [], lot, claims) or is_agreed(station, lot, claims, agreements))
}

spec fn is_within_listing(lot: Int, claims: [Ranged<Claim>]) -> Bool {
  (any item in claims { item.span.start <= lot }) and any item in claims { lot < item.span.end }
}

spec fn is_reported(lot: Int, findings: [Finding]) -> Bool {
  any finding in findings { finding.piece.span.has(lot) and not finding.kind.is_served }
}
