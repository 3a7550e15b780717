// Puts the counties' claims together into a candidate table. Its claims go by rules.stet, and
// guarantees.stet has what they mean for a caller.
part guarantees, proofs/guarantees

import ./coverage { Station }
import ./dispatch { StreetSide, Table }
import ./fills
import ./findings { Finding, Kind }
import ./groups { Grouped }
import ./numbers { Side, Span }
import ./renames { Renames }
import ./roster { Roster }
import ./rules { Given }
import ./stretches
import ./survey { Survey, has_finding }
import ./sweep { Ranged }
import ./unlisted { UnlistedName }
import ./verdict { Agreement, Claim }

pub data Candidate {
  lookup: Table,
  findings: List<(StreetSide, Finding)>,  // sorted by town, street, side and number
  unlisted_names: List<UnlistedName>,     // sorted by town, street and source
}

pub fn assemble(given: Given) -> Candidate {
  // An address has the station that the rules give it, from all that's said about that house under
  // any of its names, or else the one that fills its gap.
  claim every place: StreetSide {
    every lot: Int {
      every station: Station {
        result.lookup.coverage_of(place).sends(station, lot)
          == given.should_send(station, given.renames.current(place), lot)
      }
    }
  }

  // The findings are just those that the rules give, under each street's current name.
  claim every place: StreetSide { has_right_findings(result.findings, place, given) }

  // A filled line gives the station that the rules fill it with.
  claim has_right_fillers(result.findings, given)

  // A former name has the same rows as the current one.
  claim every place: StreetSide {
    result.lookup.coverage_of(place) == result.lookup.coverage_of(given.renames.current(place))
  }

  // A name is reported exactly when renames finally lead to it or a stretch has it, and the
  // counties don't list it, or when just an agreement has it.
  claim unlisted.has_right_names(result.unlisted_names, given)

  // So if none is reported, none is missing.
  claim if result.unlisted_names.is_empty() { unlisted.none_is_missing(given) }

  grouped = Grouped(given)
  var (lookup, findings) = survey_all(grouped, fills.find(grouped))
  add_former_names(edit lookup, given.renames)
  unlisted_names = unlisted.find(given)
  proof unlisted.if_none_is_reported(unlisted_names, given)
  Candidate { lookup, findings, unlisted_names }
}

// Returns the table and the findings, under the streets' current names.
fn survey_all(grouped: Grouped, filled: Table) -> (Table, List<(StreetSide, Finding)>) {
  spec given = grouped.given

  proved require fills.are_right(filled, given)
  claim every at, _ in result.0.sides { grouped.claims.has(at) or filled.sides.has(at) }
  claim every at: StreetSide { has_right_stations(result.0, at, given) }
  claim every at: StreetSide { has_right_findings(result.1, at, given) }
  claim has_right_fillers(result.1, given)

  var lookup = Table {}, findings = List<(StreetSide, Finding)>()

  // A name that has no listed house can still have one that's filled under another name.
  places = dispatch.in_order(
    grouped.claims.keys() + filled.sides.keys().filter(at => not grouped.claims.has(at))
  )
  for done, place in places {
    invariant every at: StreetSide { lookup.sides.has(at) == places[..done].has(at) }
    invariant every (at, _) in findings { places[..done].has(at) }
    invariant every at in places[..done] { has_right_stations(lookup, at, given) }
    invariant every at in places[..done] { has_right_findings(findings, at, given) }

    found = survey_side(grouped, filled, place)
    lookup.sides[place] = found.coverage
    findings.append(found.findings.map(finding => (place, finding)))
  }

  prove every at: StreetSide {
    places.has(at) == (grouped.claims.has(at) or filled.sides.has(at))
  }

  proof fills.keep_to_gaps(filled, grouped)
  proof groups.follows_the_rules(grouped)

  (lookup, findings)
}

fn survey_side(grouped: Grouped, filled: Table, place: StreetSide) -> Survey {
  spec given = grouped.given

  proved require fills.are_right(filled, given)
  claim every lot: Int {
    every station: Station {
      result.coverage.sends(station, lot) == given.should_send(station, place, lot)
    }
  }

  claim every lot: Int {
    every kind: Kind {
      has_finding(kind, lot, result.findings) == given.should_show(kind, place, lot)
    }
  }

  claim every finding in result.findings {
    every lot: Int {
      if finding.filled_by is some(station) and finding.span.has(lot) {
        given.should_fill(station, place, lot)
      }
    }
  }

  proof fills.keep_to_gaps(filled, grouped)
  proof groups.follows_the_rules(grouped)
  var found =
    survey.survey(grouped.claims_on(place), grouped.agreements_on(place), grouped.given.roster)
  prove every lot: Int {
    not (filled.coverage_of(place).serves(lot) and found.coverage.serves(lot))
  } by {
    coverage.serves_by_a_station(found.coverage, lot)
  }

  fills.add_to(edit found, filled.coverage_of(place))
  found
}

// Callers go on using a street's old name for years, so it gets the same rows as the new one.
fn add_former_names(edit lookup: Table, renames: Renames) {
  proved require every place, _ in lookup.sides {
    not renames.latest.has((place.town, place.street))
  }

  claim every place: StreetSide {
    lookup.sides.get(place) == (old lookup).sides.get(renames.current(place))
  }

  for (town, former), current in renames.latest {
    invariant every place: StreetSide {
      lookup.sides.get(place) == (old lookup).sides.get(
        if _rest.has((place.town, place.street)) { place } else { renames.current(place) }
      )
    }

    for side in Side.all {
      stations = lookup.sides.get(StreetSide { town, street: current, side }) else continue
      lookup.sides[StreetSide { town, street: former, side }] = stations
    }
  }
}

spec fn has_right_stations(lookup: Table, place: StreetSide, given: Given) -> Bool {
  every lot: Int {
    every station: Station {
      lookup.coverage_of(place).sends(station, lot) == given.should_send(station, place, lot)
    }
  }
}

spec fn has_right_findings(
  findings: [(StreetSide, Finding)],
  place: StreetSide,
  given: Given,
) -> Bool {
  every lot: Int {
    every kind: Kind {
      is_found(kind, place, lot, findings) == given.should_show(kind, place, lot)
    }
  }
}

spec fn has_right_fillers(findings: [(StreetSide, Finding)], given: Given) -> Bool {
  every (place, finding) in findings {
    every lot: Int {
      if finding.filled_by is some(station) and finding.span.has(lot) {
        given.should_fill(station, place, lot)
      }
    }
  }
}

spec fn is_found(
  kind: Kind,
  place: StreetSide,
  lot: Int,
  findings: [(StreetSide, Finding)],
) -> Bool {
  any (at, finding) in findings {
    at == place and finding.span.has(lot) and finding.kind == kind
  }
}
