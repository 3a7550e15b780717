// Finds the gaps on one side of a street, and the station that can fill each.
import ./coverage { Coverage, Station }
import ./numbers { Lot, Span }
import ./roster { Roster }
import ./sweep { Ranged }
import ./verdict { Agreement, Claim }

// A count of house numbers on one side.
pub type GapSize = Int where it >= 0

// A run of unlisted lots between listed ones, with the station that can fill it, if one can.
pub type Gap = Ranged<Station?>

// Returns each gap whole, however the agreements cut it.
pub fn find(
  claims: [Ranged<Claim>],
  agreements: [Ranged<Agreement>],
  roster: Roster,
  fill_gaps: GapSize,
) -> List<Gap> {
  var found = List<Gap>(), listed_end: Lot? = none

  // The last listed lot's station, until an agreement on an unlisted lot names another.
  var below: Station? = none
  for piece in sweep.overlay(claims, agreements) {
    if piece.first.is_empty() {
      if piece.second.any(item => item.value.station != below) { below = none }
      continue
    }

    above = verdict.decide(piece.first, piece.second, roster).station()
    if listed_end is some(start) and start < piece.span.start {
      span = Span { start, end: piece.span.start }
      can_fill = span.end - span.start <= fill_gaps and below == above
      found.push(Ranged { span, value: if can_fill { above } else { none } })
    }

    listed_end = piece.span.end
    below = above
  }

  found
}

// A house can be in a gap under several names. It's only filled if they all give the same station.
pub fn unanimous(judged: [Gap]) -> Coverage {
  var fills = Coverage.new()
  for piece in sweep.overlay<Station?, Bool>(judged, []) {
    station = piece.first.first()?.value else continue
    if piece.first.all(gap => gap.value == station) { fills.add(piece.span, station) }
  }

  fills
}
