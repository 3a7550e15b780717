// Puts the counties' claims together into a candidate table.
import ./coverage { Station }
import ./dispatch { StreetSide, Table }
import ./joins { Alias, Joins }
import ./numbers { Side }
import ./renames { Renames }
import ./roster { Roster }
import ./stretches { Stretch, are_joined }
import ./survey { Finding, Kind }
import ./sweep { Ranged }
import ./unlisted { UnlistedName }
import ./verdict { Agreement, Claim }

pub data Candidate {
  lookup: Table,
  findings: List<(StreetSide, Finding)>,  // sorted by town, street, side and number
  unlisted_names: List<UnlistedName>,     // sorted by town, street and stretch
}

pub fn assemble(
  claims: [(StreetSide, Ranged<Claim>)],
  agreements: [(StreetSide, Ranged<Agreement>)],
  renames: Renames,
  declared: [Stretch],
  roster: Roster,
) -> Candidate {
  // An address has the station that the rules give it, from all that's said about that house under
  // any of its names.
  claim every place: StreetSide {
    every lot: Int {
      every station: Station {
        result.lookup.coverage_of(place).sends(station, lot) == survey.should_respond(
          station,
          lot,
          about(renames.current(place), lot, claims, declared, renames),
          about(renames.current(place), lot, agreements, declared, renames),
          roster,
        )
      }
    }
  }

  // The findings are just those that the rules give, under each street's current name.
  claim every place: StreetSide {
    every lot: Int {
      every kind: Kind {
        is_found(kind, place, lot, result.findings)
          == if kind is :gap {
            is_gap(place, lot, claims, declared, renames)
          } else {
            survey.should_report(
              kind,
              lot,
              about(place, lot, claims, declared, renames),
              about(place, lot, agreements, declared, renames),
              roster,
            )
          }
      }
    }
  }

  // A former name has the same rows as the current one.
  claim every place: StreetSide {
    result.lookup.coverage_of(place) == result.lookup.coverage_of(renames.current(place))
  }

  // A name is reported exactly when renames finally lead to it or a stretch has it, and the
  // counties don't list it.
  claim unlisted.has_right_names(result.unlisted_names, claims, renames, declared)

  joined = Joins(declared, renames)
  claims_on = by_side(claims, renames, joined)
  agreements_on = by_side(agreements, renames, joined)

  var lookup = Table {}, findings = List<(StreetSide, Finding)>()
  places = dispatch.in_order(claims_on.keys())
  for done, place in places {
    invariant every at: StreetSide { lookup.sides.has(at) == places[..done].has(at) }
    invariant every (at, _) in findings { places[..done].has(at) }
    invariant every at in places[..done] {
      has_right_stations(
        lookup,
        at,
        claims_on.get(at) else [],
        agreements_on.get(at) else [],
        roster,
      )
    }

    invariant every at in places[..done] {
      has_right_findings(
        findings,
        at,
        claims_on.get(at) else [],
        agreements_on.get(at) else [],
        roster,
      )
    }

    found = survey.survey(claims_on[place], agreements_on.get(place) else [], roster)
    lookup.sides[place] = found.coverage
    findings.append(found.findings.map(finding => (place, finding)))
  }

  prove every at: StreetSide { places.has(at) == claims_on.has(at) }
  prove every at: StreetSide {
    has_right_stations(lookup, at, claims_on.get(at) else [], agreements_on.get(at) else [], roster)
  }

  add_former_names(edit lookup, renames)
  Candidate { lookup, findings, unlisted_names: unlisted.find(claims, renames, declared) }
}

// Puts each item under its street's current name, and the parts of it that stretches join under
// their other names too.
fn by_side<T: Copy + Equal>(
  items: [(StreetSide, Ranged<T>)],
  renames: Renames,
  joined: Joins,
) -> Map<StreetSide, List<Ranged<T>>> {
  claim every place, _ in result { not renames.latest.has((place.town, place.street)) }

  var groups = Map<StreetSide, List<Ranged<T>>>(), aliases = Map<StreetSide, List<Alias>>()
  for (listed, item) in items {
    place = renames.current(listed)
    if not joined.has(place) {
      groups.get_or_insert(place, []).push(item)
      continue
    }

    for alias in aliases.get_or_insert_by(place, () => joined.aliases_of(place)) {
      span = item.span.overlap(alias.span) else continue
      groups.get_or_insert(alias.value, []).push(Ranged { span, value: item.value })
    }
  }

  groups
}

// Callers go on using a street's old name for years, so it gets the same rows as the new one.
fn add_former_names(edit lookup: Table, renames: Renames) {
  proved require every place, _ in lookup.sides {
    not renames.latest.has((place.town, place.street))
  }

  claim every place: StreetSide {
    lookup.sides.get(place) == (old lookup).sides.get(renames.current(place))
  }

  for (town, former), current in renames.latest {
    invariant every place: StreetSide {
      lookup.sides.get(place) == (old lookup).sides.get(
        if _rest.has((place.town, place.street)) { place } else { renames.current(place) }
      )
    }

    for side in Side.all {
      stations = lookup.sides.get(StreetSide { town, street: current, side }) else continue
      lookup.sides[StreetSide { town, street: former, side }] = stations
    }
  }
}

// ## The rules, for one side of one street

// The items under any name that's joined to this one at the lot, whether they give its current form
// or a former one.
spec fn about<T: Exact>(
  place: StreetSide,
  lot: Int,
  items: [(StreetSide, T)],
  declared: [Stretch],
  renames: Renames,
) -> [T] {
  items
    .filter(((at, _)) => are_joined(renames.current(at), place, lot, declared, renames))
    .map(((_, item)) => item)
}

spec fn is_gap(
  place: StreetSide,
  lot: Int,
  claims: [(StreetSide, Ranged<Claim>)],
  declared: [Stretch],
  renames: Renames,
) -> Bool {
  not is_listed(place, lot, claims, declared, renames)
    and (any lower: Int {
      lower < lot and is_listed(place, lower, claims, declared, renames)
    })
    and any higher: Int {
      lot < higher and is_listed(place, higher, claims, declared, renames)
    }
}

spec fn is_listed(
  place: StreetSide,
  lot: Int,
  claims: [(StreetSide, Ranged<Claim>)],
  declared: [Stretch],
  renames: Renames,
) -> Bool {
  any item in about(place, lot, claims, declared, renames) { item.span.has(lot) }
}

spec fn is_same_house(
  a: StreetSide,
  b: StreetSide,
  lot: Int,
  declared: [Stretch],
  renames: Renames,
) -> Bool {
  a.side == b.side and are_joined(renames.current(a), renames.current(b), lot, declared, renames)
}

spec fn has_right_stations(
  lookup: Table,
  place: StreetSide,
  claims: [Ranged<Claim>],
  agreements: [Ranged<Agreement>],
  roster: Roster,
) -> Bool {
  every lot: Int {
    every station: Station {
      lookup.coverage_of(place).sends(station, lot)
        == survey.should_respond(station, lot, claims, agreements, roster)
    }
  }
}

spec fn has_right_findings(
  findings: [(StreetSide, Finding)],
  place: StreetSide,
  claims: [Ranged<Claim>],
  agreements: [Ranged<Agreement>],
  roster: Roster,
) -> Bool {
  every lot: Int {
    every kind: Kind {
      is_found(kind, place, lot, findings)
        == survey.should_report(kind, lot, claims, agreements, roster)
    }
  }
}

spec fn is_found(
  kind: Kind,
  place: StreetSide,
  lot: Int,
  findings: [(StreetSide, Finding)],
) -> Bool {
  any (at, finding) in findings {
    at == place and finding.piece.span.has(lot) and finding.kind == kind
  }
}

// ## What must never happen to a caller

pub proof fn no_caller_is_harmed(
  claims: [(StreetSide, Ranged<Claim>)],
  agreements: [(StreetSide, Ranged<Agreement>)],
  renames: Renames,
  declared: [Stretch],
  roster: Roster,
  candidate: Candidate,
) {
  require identical(candidate, assemble(claims, agreements, renames, declared, roster))

  // Nobody is sent a station that didn't claim their own house, on their own side of the street.
  claim every place: StreetSide {
    every lot: Int {
      every station: Station {
        if candidate.lookup.coverage_of(place).sends(station, lot) {
          any (at, item) in claims {
            is_same_house(at, place, lot, declared, renames)
              and item.span.has(lot)
              and item.value.station == station
          }
        }
      }
    }
  }

  // No station's claim is passed over for another's, unless an agreement for that address says so.
  claim every (place, item) in claims {
    every lot in item.span.start..item.span.end {
      every station: Station {
        if candidate.lookup.coverage_of(place).sends(station, lot)
            and item.value.station is some(other)
            and other != station {
          any (at, deal) in agreements {
            is_same_house(at, place, lot, declared, renames)
              and deal.span.has(lot)
              and deal.value.station == station
              and deal.value.instead_of.has(other)
          }
        }
      }
    }
  }

  // No listed address is dropped unnoticed.
  claim every (place, item) in claims {
    every lot in item.span.start..item.span.end {
      candidate.lookup.coverage_of(place).serves(lot)
        or is_found(:conflict, renames.current(place), lot, candidate.findings)
        or is_found(:unassigned, renames.current(place), lot, candidate.findings)
        or is_found(:unknown_station, renames.current(place), lot, candidate.findings)
    }
  }
}

// A roster only takes away the addresses of the stations that it leaves off. It hands them to
// nobody.
pub proof fn roster_only_takes_away(
  claims: [(StreetSide, Ranged<Claim>)],
  agreements: [(StreetSide, Ranged<Agreement>)],
  renames: Renames,
  declared: [Stretch],
  roster: Roster,
  checked: Candidate,
  unchecked: Candidate,
) {
  require identical(checked, assemble(claims, agreements, renames, declared, roster))
  require identical(unchecked, assemble(claims, agreements, renames, declared, :any_station))
  claim every place: StreetSide {
    every lot: Int {
      every station: Station {
        checked.lookup.coverage_of(place).sends(station, lot)
          == (roster.has(station) and unchecked.lookup.coverage_of(place).sends(station, lot))
      }
    }
  }
}
