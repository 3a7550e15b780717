// Finds the gaps on one side of a street, and the station that can fill each.
import ./coverage { Coverage, Station }
import ./numbers { Lot, Span }
import ./roster { Roster }
import ./survey
import ./sweep { Ranged }
import ./verdict { Agreement, Claim }

// A count of house numbers on one side.
pub type GapSize = Int where it >= 0

// A run of unlisted lots between listed ones, with the station that can fill it, if one can.
pub type Gap = Ranged<Station?>

// Returns each gap whole, however the agreements cut it.
pub fn find(
  claims: [Ranged<Claim>],
  agreements: [Ranged<Agreement>],
  roster: Roster,
  fill_gaps: GapSize,
) -> List<Gap> {
  claim every lot: Int { has_gap(result, lot) == is_in_gap(lot, claims) }
  claim every gap in result {
    every lot: Int {
      every station: Station {
        if gap.span.has(lot) {
          (gap.value == station) == can_fill(station, lot, claims, agreements, roster, fill_gaps)
        }
      }
    }
  }

  var found = List<Gap>(), listed_end: Lot? = none

  // The last listed lot's station, until an agreement on an unlisted lot names another.
  var below: Station? = none
  pieces = sweep.overlay(claims, agreements)
  for at, piece in pieces {
    invariant if listed_end is some(end) {
      end <= sweep.end_of(pieces[..at]) and is_listed(end - 1, claims)
    }

    invariant every item in claims {
      item.span.end <= (listed_end else 0)
        or sweep.end_of(pieces[..at]) <= item.span.start
        or ((listed_end else 0) == sweep.end_of(pieces[..at]))
    }

    invariant if listed_end is some(end) {
      every station: Station {
        (below == station)
          == (survey.should_respond(station, end - 1, claims, agreements, roster)
            and all_name(station, end, sweep.end_of(pieces[..at]), agreements))
      }
    }

    invariant every lot: Int {
      has_gap(found, lot) == (lot < (listed_end else 0) and is_in_gap(lot, claims))
    }

    invariant every gap in found {
      is_whole_gap(gap.span, claims) and every station: Station {
        (gap.value == station)
          == is_bridged(station, gap.span, claims, agreements, roster, fill_gaps)
      }
    }

    if piece.first.is_empty() {
      if piece.second.any(item => item.value.station != below) { below = none }
      continue
    }

    above = survey.judge(piece, claims, agreements, roster).station()
    if listed_end is some(start) and start < piece.span.start {
      span = Span { start, end: piece.span.start }
      is_fillable = span.end - span.start <= fill_gaps and below == above
      found.push(Ranged { span, value: if is_fillable { above } else { none } })
    }

    listed_end = piece.span.end
    below = above
  }

  prove every gap in found {
    every lot: Int {
      every span: Span {
        if gap.span.has(lot) and span.has(lot) and is_whole_gap(span, claims) { span == gap.span }
      }
    }
  }

  found
}

// A house can be in a gap under several names. It's only filled if they all give the same station.
pub fn unanimous(judged: [Gap]) -> Coverage {
  claim every lot: Int {
    every station: Station { result.sends(station, lot) == all_give(station, lot, judged) }
  }

  var fills = Coverage.new()
  pieces = sweep.overlay<Station?, Bool>(judged, [])
  for at, piece in pieces {
    invariant fills.end() <= sweep.end_of(pieces[..at])
    invariant every lot: Int {
      every station: Station {
        fills.sends(station, lot)
          == (lot < sweep.end_of(pieces[..at]) and all_give(station, lot, judged))
      }
    }

    station = piece.first.first()?.value else continue
    if piece.first.all(gap => gap.value == station) { fills.add(piece.span, station) }
  }

  fills
}

// ## The rules, for one side of one street

pub spec fn has_gap(found: [Gap], lot: Int) -> Bool {
  any gap in found { gap.span.has(lot) }
}

pub spec fn all_give(station: Station, lot: Int, judged: [Gap]) -> Bool {
  has_gap(judged, lot) and every gap in judged {
    if gap.span.has(lot) { gap.value == station }
  }
}

pub spec fn is_listed(lot: Int, claims: [Ranged<Claim>]) -> Bool {
  any item in claims { item.span.has(lot) }
}

pub spec fn is_in_gap(lot: Int, claims: [Ranged<Claim>]) -> Bool {
  not is_listed(lot, claims)
    and (any item in claims { item.span.start < lot })
    and any item in claims { lot < item.span.end }
}

pub spec fn is_whole_gap(span: Span, claims: [Ranged<Claim>]) -> Bool {
  is_listed(span.start - 1, claims)
    and is_listed(span.end, claims)
    and every item in claims { item.span.end <= span.start or span.end <= item.span.start }
}

// Whether every agreement on the lots from `start` up to `end` names the station.
pub spec fn all_name(
  station: Station,
  start: Int,
  end: Int,
  agreements: [Ranged<Agreement>],
) -> Bool {
  every item in agreements {
    if max(start, item.span.start) < min(end, item.span.end) { item.value.station == station }
  }
}

pub spec fn is_bridged(
  station: Station,
  span: Span,
  claims: [Ranged<Claim>],
  agreements: [Ranged<Agreement>],
  roster: Roster,
  fill_gaps: Int,
) -> Bool {
  span.end - span.start <= fill_gaps
    and survey.should_respond(station, span.start - 1, claims, agreements, roster)
    and survey.should_respond(station, span.end, claims, agreements, roster)
    and all_name(station, span.start, span.end, agreements)
}

pub spec fn can_fill(
  station: Station,
  lot: Int,
  claims: [Ranged<Claim>],
  agreements: [Ranged<Agreement>],
  roster: Roster,
  fill_gaps: Int,
) -> Bool {
  any span: Span {
    span.has(lot)
      and is_whole_gap(span, claims)
      and is_bridged(station, span, claims, agreements, roster, fill_gaps)
  }
}
