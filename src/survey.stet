// Goes along one side of a street, giving each lot its station and noting the gaps and overlaps.
import ./coverage { Coverage, Station }
import ./findings { Finding, Kind }
import ./roster { Roster }
import ./rules { is_claimed_by, is_within_listing, should_report, should_respond }
import ./sweep { Piece, Ranged }
import ./verdict { Agreement, Claim, Verdict }

pub data Survey { coverage: Coverage, findings: List<Finding> }

pub fn survey(claims: [Ranged<Claim>], agreements: [Ranged<Agreement>], roster: Roster) -> Survey {
  claim every lot: Int {
    every station: Station {
      result.coverage.sends(station, lot)
        == should_respond(station, lot, claims, agreements, roster)
    }
  }

  // If two stations claim an address and no agreement covers it, neither is quietly chosen.
  claim every lot: Int {
    every one: Station {
      every other: Station {
        if result.coverage.sends(one, lot) and is_claimed_by(other, lot, claims) and other != one {
          any item in agreements { item.span.has(lot) and item.value.station == one }
        }
      }
    }
  }

  // Nobody is left without a station unnoticed.
  claim every lot: Int {
    if is_within_listing(lot, claims) {
      result.coverage.serves(lot) or is_reported_unserved(lot, result.findings)
    }
  }

  // Each finding is of the right kind, and none is left out.
  claim every lot: Int {
    every kind: Kind {
      has_finding(kind, lot, result.findings)
        == should_report(kind, lot, claims, agreements, roster)
    }
  }

  // A finding names just the segments and the agreements that cover its range.
  claim every finding in result.findings { names_just(finding, claims, agreements) }

  var found = Survey { coverage: Coverage.new(), findings: [] }
  listed_start = claims.min_by(item => item.span.start)?.span.start else return found
  listed_end = claims.max_by(item => item.span.end)?.span.end else return found
  pieces = sweep.overlay(claims, agreements)
  for at, piece in pieces {
    invariant found.coverage.end() <= sweep.end_of(pieces[..at])
    invariant every lot: Int {
      every station: Station {
        found.coverage.sends(station, lot)
          == (lot < sweep.end_of(pieces[..at])
            and should_respond(station, lot, claims, agreements, roster))
      }
    }

    invariant every lot: Int {
      if lot < sweep.end_of(pieces[..at]) and is_within_listing(lot, claims) {
        found.coverage.serves(lot) or is_reported_unserved(lot, found.findings)
      }
    }

    invariant every lot: Int {
      every kind: Kind {
        has_finding(kind, lot, found.findings)
          == (lot < sweep.end_of(pieces[..at])
            and should_report(kind, lot, claims, agreements, roster))
      }
    }

    invariant every finding in found.findings { names_just(finding, claims, agreements) }

    if piece.span.end <= listed_start or piece.span.start >= listed_end { continue }
    outcome = judge(piece, claims, agreements, roster)
    if outcome.station() is some(station) { found.coverage.add(piece.span, station) }
    if kind_of(outcome, piece.first, piece.second) is some(kind) {
      found.findings.push(Finding {
        kind,
        span: piece.span,
        claims: piece.first,
        agreements: piece.second,
      })
    }
  }

  found
}

pub fn judge(
  piece: Piece<Claim, Agreement>,
  claims: [Ranged<Claim>],
  agreements: [Ranged<Agreement>],
  roster: Roster,
) -> Verdict {
  proved require is_cut_from(piece, claims, agreements)
  claim every lot: Int {
    every station: Station {
      if piece.span.has(lot) {
        (result.station() == station) == should_respond(station, lot, claims, agreements, roster)
      }
    }
  }

  claim every lot: Int {
    every kind: Kind {
      if piece.span.has(lot) and is_within_listing(lot, claims) {
        (kind_of(result, piece.first, piece.second) == kind)
          == should_report(kind, lot, claims, agreements, roster)
      }
    }
  }

  verdict.decide(piece.first, piece.second, roster)
}

fn kind_of(outcome: Verdict, claims: [Ranged<Claim>], agreements: [Ranged<Agreement>]) -> Kind? {
  match outcome {
    :disputed => :conflict
    :unclaimed => if claims.is_empty() { :gap } else { :unassigned }
    :settled(_) => :settled
    :unknown_station => :unknown_station
    :undisputed(station) if agreements.any(item => item.value.station != station) =>
      :against_agreement
    :undisputed(_) => none
  }
}

// Whether a finding says that the lot has no station.
spec fn is_reported_unserved(lot: Int, findings: [Finding]) -> Bool {
  any finding in findings { finding.span.has(lot) and not finding.kind.is_served }
}

pub spec fn has_finding(kind: Kind, lot: Int, findings: [Finding]) -> Bool {
  any finding in findings { finding.span.has(lot) and finding.kind == kind }
}

pub spec fn is_cut_from(
  piece: Piece<Claim, Agreement>,
  claims: [Ranged<Claim>],
  agreements: [Ranged<Agreement>],
) -> Bool {
  sweep.are_covering(piece.first, claims, piece.span)
    and sweep.are_covering(piece.second, agreements, piece.span)
}

spec fn names_just(
  finding: Finding,
  claims: [Ranged<Claim>],
  agreements: [Ranged<Agreement>],
) -> Bool {
  sweep.are_covering(finding.claims, claims, finding.span)
    and sweep.are_covering(finding.agreements, agreements, finding.span)
}
