// Finds the gaps on one side of a street, and the station around each.
import ./coverage { Station }
import ./numbers { Lot, Span }
import ./roster { Roster }
import ./rules
import ./survey
import ./sweep { Ranged }
import ./verdict { Agreement, Claim }

// The station that both of a gap's neighbors have, and whether an agreement in it names another.
pub data Neighbors { station: Station?, is_opposed: Bool }

// A whole run of unlisted lots between listed ones, however the agreements cut it.
pub type Gap = Ranged<Neighbors>

pub fn find(claims: [Ranged<Claim>], agreements: [Ranged<Agreement>], roster: Roster) -> List<Gap> {
  claim every lot: Int { has_gap(result, lot) == is_in_gap(lot, claims) }
  claim every gap in result { is_right(gap, claims, agreements, roster) }
  claim every gap in result {
    every lot: Int {
      every span: Span {
        if gap.span.has(lot) and span.has(lot) and is_whole_gap(span, claims) { span == gap.span }
      }
    }
  }

  var found = List<Gap>(), listed_end: Lot? = none

  // The last listed lot's station, and whether an agreement on a lot since then names another.
  var below: Station? = none, is_opposed = false
  pieces = sweep.overlay(claims, agreements)
  for at, piece in pieces {
    invariant if listed_end is some(end) {
      end <= sweep.end_of(pieces[..at]) and is_listed(end - 1, claims)
    }

    invariant every item in claims {
      item.span.end <= (listed_end else 0)
        or sweep.end_of(pieces[..at]) <= item.span.start
        or ((listed_end else 0) == sweep.end_of(pieces[..at]))
    }

    invariant if listed_end is some(end) {
      every station: Station {
        (below == station) == rules.should_respond(station, end - 1, claims, agreements, roster)
      }
    }

    invariant if listed_end is some(end) and below is some(station) {
      is_opposed != all_name(station, end, sweep.end_of(pieces[..at]), agreements)
    }

    invariant every lot: Int {
      has_gap(found, lot) == (lot < (listed_end else 0) and is_in_gap(lot, claims))
    }

    invariant every gap in found { is_right(gap, claims, agreements, roster) }

    if piece.first.is_empty() {
      if piece.second.any(item => item.value.station != below) { is_opposed = true }
      continue
    }

    above = survey.judge(piece, claims, agreements, roster).station()
    if listed_end is some(start) and start < piece.span.start {
      value = Neighbors { station: if below == above { above } else { none }, is_opposed }
      found.push(Ranged { span: Span { start, end: piece.span.start }, value })
    }

    listed_end = piece.span.end
    below = above
    is_opposed = false
  }

  found
}

// ## What the claims mean by a gap

pub spec fn has_gap<T>(found: [Ranged<T>], lot: Int) -> Bool {
  any gap in found { gap.span.has(lot) }
}

pub spec fn is_listed(lot: Int, claims: [Ranged<Claim>]) -> Bool {
  any item in claims { item.span.has(lot) }
}

pub spec fn is_in_gap(lot: Int, claims: [Ranged<Claim>]) -> Bool {
  not is_listed(lot, claims)
    and (any item in claims { item.span.start < lot })
    and any item in claims { lot < item.span.end }
}

pub spec fn is_whole_gap(span: Span, claims: [Ranged<Claim>]) -> Bool {
  is_listed(span.start - 1, claims)
    and is_listed(span.end, claims)
    and every item in claims { item.span.end <= span.start or span.end <= item.span.start }
}

// Whether every agreement on the lots from `start` up to `end` names the station.
pub spec fn all_name(
  station: Station,
  start: Int,
  end: Int,
  agreements: [Ranged<Agreement>],
) -> Bool {
  every item in agreements {
    if max(start, item.span.start) < min(end, item.span.end) { item.value.station == station }
  }
}

// Whether the lots directly below and above the span both have the station.
pub spec fn surrounds(
  station: Station,
  span: Span,
  claims: [Ranged<Claim>],
  agreements: [Ranged<Agreement>],
  roster: Roster,
) -> Bool {
  rules.should_respond(station, span.start - 1, claims, agreements, roster)
    and rules.should_respond(station, span.end, claims, agreements, roster)
}

pub spec fn is_right(
  gap: Gap,
  claims: [Ranged<Claim>],
  agreements: [Ranged<Agreement>],
  roster: Roster,
) -> Bool {
  is_whole_gap(gap.span, claims)
    and (every station: Station {
      (gap.value.station == station) == surrounds(station, gap.span, claims, agreements, roster)
    })
    and if gap.value.station is some(station) {
      gap.value.is_opposed != all_name(station, gap.span.start, gap.span.end, agreements)
    }
}

pub spec fn suits_neighbors(
  station: Station,
  lot: Int,
  claims: [Ranged<Claim>],
  agreements: [Ranged<Agreement>],
  roster: Roster,
) -> Bool {
  every span: Span {
    if span.has(lot) and is_whole_gap(span, claims) {
      surrounds(station, span, claims, agreements, roster)
    }
  }
}
