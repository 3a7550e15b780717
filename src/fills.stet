// Gives a station to the unlisted houses that can have one, in four steps:
// 1. Each of a house's names proposes the station that can fill its gap (proposals.stet).
// 2. If they all propose the same one, the house is offered it.
// 3. The offer is withdrawn if the house's neighbors in the candidate don't both have that station.
// 4. The offers that are left join their side's rows and findings.
//
// Filling each name's gaps straight from the candidate's rows would be shorter. But a house could
// then get a different station under each name, and a stretch could move an address outside its own
// numbers to another station. So step 1 only counts the stretches that have the house, and step 3,
// which counts them all, can only stop a fill.
part proofs/fills

import ./coverage { Coverage, Station }
import ./dispatch { StreetSide, Table }
import ./findings { Finding, Kind }
import ./gaps
import ./groups { Grouped, Groups, are_grouped, has_value, is_in }
import ./numbers { Span }
import ./proposals { Proposal }
import ./roster { Roster }
import ./rules { Given, once_filled }
import ./stretches
import ./survey { Survey, has_finding }
import ./sweep { Ranged }
import ./verdict { Agreement, Claim }

// Takes steps 1 to 3. Returns just the rows that are filled in, under the streets' current names.
pub fn find(grouped: Grouped) -> Table {
  spec given = grouped.given

  claim are_right(result, given)
  claim every place, _ in result.sides { not given.renames.latest.has((place.town, place.street)) }

  if grouped.given.fill_gaps == 0 { return Table {} }

  var offers = offers_from(proposals.find(grouped), grouped)
  objections = objections_to(offers, grouped)

  // What's stopped under one of a house's names is stopped under them all.
  stopped = grouped.under_all_names(objections)
  proof follows_the_neighbors(stopped, objections, offers, grouped)
  withdraw(edit offers, stopped)
  offers
}

pub spec fn are_right(fills: Table, given: Given) -> Bool {
  every place: StreetSide {
    every lot: Int {
      every station: Station {
        fills.coverage_of(place).sends(station, lot) == given.should_fill(station, place, lot)
      }
    }
  }
}

// ## Step 2: making offers

fn offers_from(proposed: [(StreetSide, Proposal)], grouped: Grouped) -> Table {
  spec given = grouped.given

  proved require every place: StreetSide {
    every lot: Int {
      every value: Station? {
        has_value(proposed, place, value, lot)
          == given.near(place.side, lot).gives(value, place, lot)
      }
    }
  }

  claim every place: StreetSide {
    every lot: Int {
      every station: Station {
        result.coverage_of(place).sends(station, lot) == given.is_offered(station, place, lot)
      }
    }
  }

  claim every place, _ in result.sides { not given.renames.latest.has((place.town, place.street)) }

  var offers = Table {}
  by_house = grouped.under_all_names(proposed)
  for place, on_side in by_house {
    invariant every at: StreetSide {
      offers.sides.has(at) == (by_house.has(at) and not _rest.has(at))
    }

    invariant every at, rows in offers.sides {
      every lot: Int {
        every station: Station {
          rows.sends(station, lot) == all_give(station, lot, by_house[at])
        }
      }
    }

    offers.sides[place] = unanimous(on_side)
  }

  proof follows_the_proposals(by_house, proposed, given)
  offers
}

// A house can be in a gap under several names. It's only offered a station that they all propose.
fn unanimous(proposed: [Proposal]) -> Coverage {
  claim every lot: Int {
    every station: Station {
      result.sends(station, lot) == all_give(station, lot, proposed)
    }
  }

  var offers = Coverage.new()
  zones = sweep.zones_of(proposed)
  for at, zone in zones {
    invariant offers.end() <= sweep.end_of_zones(zones[..at])
    invariant every lot: Int {
      every station: Station {
        offers.sends(station, lot)
          == (lot < sweep.end_of_zones(zones[..at]) and all_give(station, lot, proposed))
      }
    }

    station = zone.items.first()?.value else continue
    if zone.items.all(other => other.value == station) { offers.add(zone.span, station) }
  }

  offers
}

// ## Step 3: withdrawing them

// Returns the offers that the neighbors under that same name don't bear out.
fn objections_to(offers: Table, grouped: Grouped) -> List<(StreetSide, Ranged<Station>)> {
  claim every at: StreetSide {
    every lot: Int {
      every station: Station {
        has_value(result, at, station, lot) == is_objected_to(station, at, lot, offers, grouped)
      }
    }
  }

  var objections = List<(StreetSide, Ranged<Station>)>()
  for place, rows in offers.sides {
    invariant every at: StreetSide {
      every lot: Int {
        every station: Station {
          has_value(objections, at, station, lot)
            == (not _rest.has(at) and is_objected_to(station, at, lot, offers, grouped))
        }
      }
    }

    if rows.rows.is_empty() { continue }
    found = objections_on_side(
      rows,
      grouped.claims_on(place),
      grouped.agreements_on(place),
      grouped.given.roster,
    )
    groups.add_at(edit objections, place, found)
  }

  objections
}

// Returns the parts of the offers that are in a gap whose neighbors don't both have their station.
fn objections_on_side(
  offers: Coverage,
  claims: [Ranged<Claim>],
  agreements: [Ranged<Agreement>],
  roster: Roster,
) -> List<Ranged<Station>> {
  claim every lot: Int {
    every station: Station {
      sweep.says(result, station, lot)
        == (offers.sends(station, lot)
          and not gaps.suits_neighbors(station, lot, claims, agreements, roster))
    }
  }

  var objections = List<Ranged<Station>>()
  found = gaps.find(claims, agreements, roster)
  pieces = sweep.overlay(offers.rows, found)
  for at, piece in pieces {
    invariant every lot: Int {
      every station: Station {
        sweep.says(objections, station, lot)
          == (lot < sweep.end_of(pieces[..at])
            and offers.sends(station, lot)
            and any gap in found { gap.span.has(lot) and gap.value.station != station })
      }
    }

    station = piece.first.first()?.value else continue
    if piece.second.any(gap => gap.value.station != station) {
      objections.push(Ranged { span: piece.span, value: station })
    }
  }

  objections
}

fn withdraw(edit offers: Table, objections: Groups<Station>) {
  claim every place, _ in offers.sides { (old offers).sides.has(place) }
  claim every place: StreetSide {
    every lot: Int {
      every station: Station {
        offers.coverage_of(place).sends(station, lot)
          == ((old offers).coverage_of(place).sends(station, lot)
            and not is_in(objections, place, station, lot))
      }
    }
  }

  for place, on_side in objections {
    invariant every at: StreetSide { offers.sides.has(at) == (old offers).sides.has(at) }
    invariant every at, rows in offers.sides {
      every lot: Int {
        every station: Station {
          rows.sends(station, lot)
            == ((old offers).sides[at].sends(station, lot)
              and (_rest.has(at) or not is_in(objections, at, station, lot)))
        }
      }
    }

    rows = offers.sides.get(place) else continue
    offers.sides[place] = rows.without(on_side)
  }
}

// ## Step 4: adding the rest to the survey

// Adds rows for lots that aren't listed. Each is reported as filled, and no longer as a gap.
pub fn add_to(edit found: Survey, fills: Coverage) {
  claim every lot: Int {
    every station: Station {
      found.coverage.sends(station, lot)
        == if (old found).coverage.serves(lot) {
          (old found).coverage.sends(station, lot)
        } else {
          fills.sends(station, lot)
        }
    }
  }

  claim every lot: Int {
    every kind: Kind {
      has_finding(kind, lot, found.findings)
        == once_filled(kind, has_finding(kind, lot, old found.findings), fills.serves(lot))
    }
  }

  // A filled line gives the station that fills it.
  claim every finding in found.findings {
    (old found.findings).has(finding)
      or finding.filled_by is none
      or any row in fills.rows { row.span == finding.span and finding.filled_by == row.value }
  }

  if fills.rows.is_empty() { return }

  found.coverage = found.coverage.joined_with(fills)
  reported = found.findings.filter(finding => finding.kind is :gap)
  found.findings.retain(finding => finding.kind is not :gap)
  found.findings.append(left_open(reported, fills))
  found.findings.append(fills.rows.map(row => Finding {
    kind: :filled,
    span: row.span,
    filled_by: row.value,
  }))

  found.findings.sort_by(finding => finding.span.start)
}

// Returns the parts of the gaps that aren't filled. Near a stretch, a gap can be filled in part.
fn left_open(reported: [Finding], fills: Coverage) -> List<Finding> {
  claim every finding in result { finding.kind is :gap }
  claim every lot: Int {
    has_finding(:gap, lot, result)
      == (not fills.serves(lot) and any gap in reported { gap.span.has(lot) })
  }

  var open = List<Finding>()
  ranges = reported.map(gap => Ranged { span: gap.span, value: gap.agreements })
  cuts = sweep.overlay(ranges, fills.rows)
  for at, cut in cuts {
    invariant every lot: Int {
      has_finding(:gap, lot, open)
        == (lot < sweep.end_of(cuts[..at])
          and not fills.serves(lot)
          and any gap in ranges { gap.span.has(lot) })
    }

    if cut.second.is_empty() and cut.first.first() is some(gap) {
      open.push(Finding { kind: :gap, span: cut.span, agreements: gap.value })
    }
  }

  open
}
