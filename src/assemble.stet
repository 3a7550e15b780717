// Puts the counties' claims together into a candidate table.
part fills, proofs/assemble, proofs/fills

import ./coverage { Station }
import ./dispatch { StreetSide, Table }
import ./findings { Finding, Kind }
import ./gaps { Gap, GapSize }
import ./joins { Alias, Joins }
import ./numbers { Lot, Side, Span }
import ./renames { Renames }
import ./roster { Roster }
import ./stretches { Stretch, are_joined }
import ./survey
import ./sweep { Ranged }
import ./unlisted { UnlistedName }
import ./verdict { Agreement, Claim }

pub data Candidate {
  lookup: Table,
  findings: List<(StreetSide, Finding)>,  // sorted by town, street, side and number
  unlisted_names: List<UnlistedName>,     // sorted by town, street and source
}

pub fn assemble(
  claims: [(StreetSide, Ranged<Claim>)],
  agreements: [(StreetSide, Ranged<Agreement>)],
  renames: Renames,
  declared: [Stretch],
  roster: Roster,
  fill_gaps: GapSize,
) -> Candidate {
  spec rules = Given { claims, agreements, renames, roster, fill_gaps }

  // An address has the station that the rules give it, from all that's said about that house under
  // any of its names, or else the one that fills its gap.
  claim every place: StreetSide {
    every lot: Int {
      every station: Station {
        result.lookup.coverage_of(place).sends(station, lot)
          == (rules.responds(station, renames.current(place), lot, declared)
            or rules.should_fill(station, renames.current(place), lot, declared))
      }
    }
  }

  // The findings are just those that the rules give, under each street's current name.
  claim every place: StreetSide {
    every lot: Int {
      every kind: Kind {
        is_found(kind, place, lot, result.findings) == survey.once_filled(
          kind,
          should_find(kind, place, lot, claims, agreements, declared, renames, roster),
          rules.is_filled(place, lot, declared),
        )
      }
    }
  }

  // A filled line gives the station that the rules fill it with.
  claim every (place, finding) in result.findings {
    every lot: Int {
      if finding.filled_by is some(station) and finding.span.has(lot) {
        rules.should_fill(station, place, lot, declared)
      }
    }
  }

  // A former name has the same rows as the current one.
  claim every place: StreetSide {
    result.lookup.coverage_of(place) == result.lookup.coverage_of(renames.current(place))
  }

  // A name is reported exactly when renames finally lead to it or a stretch has it, and the
  // counties don't list it, or when just an agreement has it.
  claim unlisted.has_right_names(result.unlisted_names, claims, agreements, renames, declared)

  // So if none is reported, none is missing.
  claim if result.unlisted_names.is_empty() {
    (every (town, _), name in renames.latest {
      any (place, _) in claims { place.town == town and place.street == name }
    })
      and every stretch in declared {
        every name in stretch.names {
          name.callers_only or unlisted.has_house_under(name, stretch, claims, renames)
        }
      }
  }

  claim if result.unlisted_names.is_empty() {
    every (place, _) in agreements { unlisted.is_known(place, claims, renames, declared) }
  }

  joined = Joins(declared, renames)
  claims_on = by_side(claims, joined)
  agreements_on = by_side(agreements, joined)
  given = Given { claims, agreements, renames, roster, fill_gaps }
  fills = find_fills(given, joined, claims_on, agreements_on)
  proof fills_keep_to_gaps(fills, claims_on, given, declared)
  var (lookup, findings) = survey_all(claims_on, agreements_on, roster, fills)
  proof follows_the_items(claims_on, agreements_on, claims, agreements, declared, renames, roster)
  prove every at: StreetSide {
    every lot: Int {
      every station: Station {
        lookup.coverage_of(at).sends(station, lot)
          == (given.responds(station, at, lot, declared)
            or given.should_fill(station, at, lot, declared))
      }
    }
  } by {
    prove has_right_stations(
      lookup,
      at,
      claims_on.get(at) else [],
      agreements_on.get(at) else [],
      roster,
      fills,
    )
    prove survey.should_respond(
      station,
      lot,
      claims_on.get(at) else [],
      agreements_on.get(at) else [],
      roster,
    ) == given.responds(station, at, lot, declared)
  }

  add_former_names(edit lookup, renames)
  unlisted_names = unlisted.find(claims, agreements, renames, declared)
  proof unlisted.if_none_is_reported(unlisted_names, claims, agreements, renames, declared)
  Candidate { lookup, findings, unlisted_names }
}

// Returns the table and the findings, under the streets' current names.
fn survey_all(
  claims_on: Groups<Claim>,
  agreements_on: Groups<Agreement>,
  roster: Roster,
  fills: Table,
) -> (Table, List<(StreetSide, Finding)>) {
  proved require every at: StreetSide {
    every lot: Int {
      if fills.coverage_of(at).serves(lot) { not gaps.is_listed(lot, claims_on.get(at) else []) }
    }
  }

  claim every at, _ in result.0.sides { claims_on.has(at) or fills.sides.has(at) }
  claim every at: StreetSide {
    has_right_stations(
      result.0,
      at,
      claims_on.get(at) else [],
      agreements_on.get(at) else [],
      roster,
      fills,
    )
  }

  claim every at: StreetSide {
    has_right_findings(
      result.1,
      at,
      claims_on.get(at) else [],
      agreements_on.get(at) else [],
      roster,
      fills,
    )
  }

  claim has_right_fillers(result.1, fills)

  var lookup = Table {}, findings = List<(StreetSide, Finding)>()

  // A name that has no listed house can still have one that's filled under another name.
  places =
    dispatch.in_order(claims_on.keys() + fills.sides.keys().filter(at => not claims_on.has(at)))
  for done, place in places {
    invariant every at: StreetSide { lookup.sides.has(at) == places[..done].has(at) }
    invariant every (at, _) in findings { places[..done].has(at) }
    invariant every at in places[..done] {
      has_right_stations(
        lookup,
        at,
        claims_on.get(at) else [],
        agreements_on.get(at) else [],
        roster,
        fills,
      )
    }

    invariant every at in places[..done] {
      has_right_findings(
        findings,
        at,
        claims_on.get(at) else [],
        agreements_on.get(at) else [],
        roster,
        fills,
      )
    }

    invariant has_right_fillers(findings, fills)

    found = survey.filled(
      claims_on.get(place) else [],
      agreements_on.get(place) else [],
      roster,
      fills.coverage_of(place),
    )
    lookup.sides[place] = found.coverage
    findings.append(found.findings.map(finding => (place, finding)))
  }

  prove every at: StreetSide { places.has(at) == (claims_on.has(at) or fills.sides.has(at)) }
  (lookup, findings)
}

type Groups<T> = Map<StreetSide, List<Ranged<T>>>

// Puts each item under its street's current name, and the parts of it that stretches join under
// their other names too.
fn by_side<T: Copy + Equal>(items: [(StreetSide, Ranged<T>)], joined: Joins) -> Groups<T> {
  claim are_grouped(result, items, joined.stretches, joined.renames)
  claim every place, _ in result { not joined.renames.latest.has((place.town, place.street)) }

  var groups: Groups<T> = Map(), aliases = Map<StreetSide, List<Alias>>()
  for done, (listed, item) in items {
    invariant are_grouped(groups, items[..done], joined.stretches, joined.renames)
    invariant every at, _ in groups { not joined.renames.latest.has((at.town, at.street)) }
    invariant every at, known in aliases { joined.are_aliases_of(at, known) }

    place = joined.renames.current(listed)
    if joined.has(place) {
      known = aliases.get_or_insert_by(place, () => joined.aliases_of(place))
      prove joined.are_aliases_of(place, known)
      prove every alias in known {
        not joined.renames.latest.has((alias.value.town, alias.value.street))
      } by {
        prove joins.has_alias(known, alias.value, alias.span.start)
        stretches.stays_on_side(
          place, alias.value, alias.span.start, joined.stretches, joined.renames,
        )
      }

      add_under(edit groups, known, item)
    } else {
      groups.get_or_insert(place, []).push(item)
    }
  }

  groups
}

fn add_under<T: Copy + Equal>(edit groups: Groups<T>, aliases: [Alias], item: Ranged<T>) {
  from item

  claim is_added(groups, old groups, aliases, item)

  for done, alias in aliases {
    invariant is_added(groups, old groups, aliases[..done], item)

    span = item.span.overlap(alias.span) else continue
    groups.get_or_insert(alias.value, []).push(Ranged { span, value: item.value })
  }
}

// Callers go on using a street's old name for years, so it gets the same rows as the new one.
fn add_former_names(edit lookup: Table, renames: Renames) {
  proved require every place, _ in lookup.sides {
    not renames.latest.has((place.town, place.street))
  }

  claim every place: StreetSide {
    lookup.sides.get(place) == (old lookup).sides.get(renames.current(place))
  }

  for (town, former), current in renames.latest {
    invariant every place: StreetSide {
      lookup.sides.get(place) == (old lookup).sides.get(
        if _rest.has((place.town, place.street)) { place } else { renames.current(place) }
      )
    }

    for side in Side.all {
      stations = lookup.sides.get(StreetSide { town, street: current, side }) else continue
      lookup.sides[StreetSide { town, street: former, side }] = stations
    }
  }
}

// ## The rules, for one side of one street

// The items under any name that's joined to this one at the lot, whether they give its current form
// or a former one.
spec fn about<T: Exact>(
  place: StreetSide,
  lot: Int,
  items: [(StreetSide, T)],
  declared: [Stretch],
  renames: Renames,
) -> [T] {
  items
    .filter(((at, _)) => are_joined(renames.current(at), place, lot, declared, renames))
    .map(((_, item)) => item)
}

spec fn should_find(
  kind: Kind,
  place: StreetSide,
  lot: Int,
  claims: [(StreetSide, Ranged<Claim>)],
  agreements: [(StreetSide, Ranged<Agreement>)],
  declared: [Stretch],
  renames: Renames,
  roster: Roster,
) -> Bool {
  if kind is :gap { return is_gap(place, lot, claims, declared, renames) }
  survey.should_report(
    kind,
    lot,
    about(place, lot, claims, declared, renames),
    about(place, lot, agreements, declared, renames),
    roster,
  )
}

spec fn is_gap(
  place: StreetSide,
  lot: Int,
  claims: [(StreetSide, Ranged<Claim>)],
  declared: [Stretch],
  renames: Renames,
) -> Bool {
  not is_listed(place, lot, claims, declared, renames)
    and (any lower: Int {
      lower < lot and is_listed(place, lower, claims, declared, renames)
    })
    and any higher: Int {
      lot < higher and is_listed(place, higher, claims, declared, renames)
    }
}

// Whether the span is all the lots between two listed ones.
spec fn is_whole_gap(
  place: StreetSide,
  span: Span,
  claims: [(StreetSide, Ranged<Claim>)],
  declared: [Stretch],
  renames: Renames,
) -> Bool {
  is_listed(place, span.start - 1, claims, declared, renames)
    and is_listed(place, span.end, claims, declared, renames)
    and every lot: Int {
      if span.has(lot) { not is_listed(place, lot, claims, declared, renames) }
    }
}

spec fn is_listed(
  place: StreetSide,
  lot: Int,
  claims: [(StreetSide, Ranged<Claim>)],
  declared: [Stretch],
  renames: Renames,
) -> Bool {
  any item in about(place, lot, claims, declared, renames) { item.span.has(lot) }
}

spec fn is_same_house(
  a: StreetSide,
  b: StreetSide,
  lot: Int,
  declared: [Stretch],
  renames: Renames,
) -> Bool {
  a.side == b.side and are_joined(renames.current(a), renames.current(b), lot, declared, renames)
}

spec fn is_between_claims(
  station: Station,
  side: Side,
  lot: Int,
  claims: [(StreetSide, Ranged<Claim>)],
  most: Int,
) -> Bool {
  any span: Span {
    span.has(lot)
      and span.end - span.start <= most
      and is_claimed_on(station, side, span.start - 1, claims)
      and is_claimed_on(station, side, span.end, claims)
  }
}

spec fn is_claimed_on(
  station: Station,
  side: Side,
  lot: Int,
  claims: [(StreetSide, Ranged<Claim>)],
) -> Bool {
  any (at, item) in claims {
    at.side == side and item.span.has(lot) and item.value.station == station
  }
}

spec fn has_right_stations(
  lookup: Table,
  place: StreetSide,
  claims: [Ranged<Claim>],
  agreements: [Ranged<Agreement>],
  roster: Roster,
  fills: Table,
) -> Bool {
  every lot: Int {
    every station: Station {
      lookup.coverage_of(place).sends(station, lot)
        == (survey.should_respond(station, lot, claims, agreements, roster)
          or fills.coverage_of(place).sends(station, lot))
    }
  }
}

spec fn has_right_findings(
  findings: [(StreetSide, Finding)],
  place: StreetSide,
  claims: [Ranged<Claim>],
  agreements: [Ranged<Agreement>],
  roster: Roster,
  fills: Table,
) -> Bool {
  every lot: Int {
    every kind: Kind {
      is_found(kind, place, lot, findings) == survey.once_filled(
        kind,
        survey.should_report(kind, lot, claims, agreements, roster),
        fills.coverage_of(place).serves(lot),
      )
    }
  }
}

spec fn has_right_fillers(findings: [(StreetSide, Finding)], fills: Table) -> Bool {
  every (place, finding) in findings {
    every lot: Int {
      if finding.filled_by is some(station) and finding.span.has(lot) {
        fills.coverage_of(place).sends(station, lot)
      }
    }
  }
}

spec fn is_found(
  kind: Kind,
  place: StreetSide,
  lot: Int,
  findings: [(StreetSide, Finding)],
) -> Bool {
  any (at, finding) in findings {
    at == place and finding.span.has(lot) and finding.kind == kind
  }
}

// ## What must never happen to a caller

pub proof fn no_caller_is_harmed(
  claims: [(StreetSide, Ranged<Claim>)],
  agreements: [(StreetSide, Ranged<Agreement>)],
  renames: Renames,
  declared: [Stretch],
  roster: Roster,
  fill_gaps: GapSize,
  candidate: Candidate,
) {
  spec given = Given { claims, agreements, renames, roster, fill_gaps }

  require identical(candidate, assemble(claims, agreements, renames, declared, roster, fill_gaps))

  // Nobody is sent a station that didn't claim their own house, on their own side of the street,
  // unless the house is reported as filled.
  claim every place: StreetSide {
    every lot: Int {
      every station: Station {
        if candidate.lookup.coverage_of(place).sends(station, lot)
            and not is_found(:filled, renames.current(place), lot, candidate.findings) {
          any (at, item) in claims {
            is_same_house(at, place, lot, declared, renames)
              and item.span.has(lot)
              and item.value.station == station
          }
        }
      }
    }
  } by {
    has_just_its_items(place, lot, claims, declared, renames)
  }

  // The station that fills a house claims one on each side of it, with few enough numbers between.
  claim every place: StreetSide {
    every lot: Int {
      every station: Station {
        if candidate.lookup.coverage_of(place).sends(station, lot)
            and is_found(:filled, renames.current(place), lot, candidate.findings) {
          is_between_claims(station, place.side, lot, claims, fill_gaps)
        }
      }
    }
  } by {
    fills_only_unlisted(given, renames.current(place), lot, declared)
    fills_between_claims(given, station, renames.current(place), lot, declared)
  }

  // A filled house between two listed ones has the station that both have in the candidate.
  claim every place: StreetSide {
    every gap: Span {
      every lot: Int {
        every station: Station {
          if is_whole_gap(renames.current(place), gap, claims, declared, renames)
              and gap.has(lot)
              and candidate.lookup.coverage_of(place).sends(station, lot) {
            candidate.lookup.coverage_of(place).sends(station, gap.start - 1)
              and candidate.lookup.coverage_of(place).sends(station, gap.end)
          }
        }
      }
    }
  } by {
    fills_like_neighbors(given, station, renames.current(place), gap, lot, declared)
  }

  // No station's claim is passed over for another's, unless an agreement for that house says so. So
  // a stretch never settles a conflict.
  claim every (place, item) in claims {
    every lot in item.span.start..item.span.end {
      every station: Station {
        if candidate.lookup.coverage_of(place).sends(station, lot)
            and item.value.station is some(other)
            and other != station {
          any (at, deal) in agreements {
            is_same_house(at, place, lot, declared, renames)
              and deal.span.has(lot)
              and deal.value.station == station
              and deal.value.instead_of.has(other)
          }
        }
      }
    }
  } by {
    has_just_its_items(place, lot, claims, declared, renames)
    has_just_its_items(place, lot, agreements, declared, renames)
    fills_only_unlisted(given, renames.current(place), lot, declared)
    none_is_passed_over(
      station,
      lot,
      item,
      about(renames.current(place), lot, claims, declared, renames),
      about(renames.current(place), lot, agreements, declared, renames),
      roster,
    )
  }

  // No listed address is dropped unnoticed.
  claim every (place, item) in claims {
    every lot in item.span.start..item.span.end {
      candidate.lookup.coverage_of(place).serves(lot)
        or is_found(:conflict, renames.current(place), lot, candidate.findings)
        or is_found(:unassigned, renames.current(place), lot, candidate.findings)
        or is_found(:unknown_station, renames.current(place), lot, candidate.findings)
    }
  } by {
    has_just_its_items(place, lot, claims, declared, renames)
  }

  // A house has one station, or none, under all of its names.
  claim every one: StreetSide {
    every other: StreetSide {
      every lot: Int {
        every station: Station {
          if is_same_house(one, other, lot, declared, renames) {
            candidate.lookup.coverage_of(one).sends(station, lot)
              == candidate.lookup.coverage_of(other).sends(station, lot)
          }
        }
      }
    }
  } by {
    is_about_both(renames.current(one), renames.current(other), lot, claims, declared, renames)
    is_about_both(renames.current(one), renames.current(other), lot, agreements, declared, renames)
    fills_both(given, station, renames.current(one), renames.current(other), lot, declared)
  }
}

// Compares the candidates for two lists of stretches, which only differ away from an address.
pub proof fn stretches_keep_to_their_numbers(
  claims: [(StreetSide, Ranged<Claim>)],
  agreements: [(StreetSide, Ranged<Agreement>)],
  renames: Renames,
  roster: Roster,
  fill_gaps: GapSize,
  these: [Stretch],
  those: [Stretch],
  one: Candidate,
  other: Candidate,
  place: StreetSide,
  lot: Int,
) {
  spec given = Given { claims, agreements, renames, roster, fill_gaps }

  require identical(one, assemble(claims, agreements, renames, these, roster, fill_gaps))
  require identical(other, assemble(claims, agreements, renames, those, roster, fill_gaps))
  require stretches.are_among(these, those, place.side, lot)
  require stretches.are_among(those, these, place.side, lot)

  // A listed address has the same station, or none, in both.
  claim if is_listed(renames.current(place), lot, claims, these, renames) {
    every station: Station {
      one.lookup.coverage_of(place).sends(station, lot)
        == other.lookup.coverage_of(place).sends(station, lot)
    }
  }

  // Any other may be filled in just one, but it's never moved from one station to another.
  claim every station: Station {
    every rival: Station {
      if one.lookup.coverage_of(place).sends(station, lot)
          and other.lookup.coverage_of(place).sends(rival, lot) {
        station == rival
      }
    }
  } by {
    current = renames.current(place)
    if is_listed(current, lot, claims, these, renames) {
      prove one.lookup.coverage_of(place).sends(rival, lot)
      coverage.no_lot_has_two_stations(one.lookup.coverage_of(place), lot, station, rival)
    } else {
      prove given.is_offered(station, current, lot, these)
      prove given.is_offered(rival, current, lot, those)
      has_one_offer(given, station, rival, current, lot, these)
    }
  }

  claim every kind: Kind {
    kind is :gap | :filled
      or is_found(kind, place, lot, one.findings) == is_found(kind, place, lot, other.findings)
  }

  is_about_the_same(renames.current(place), lot, claims, these, those, renames)
  is_about_the_same(renames.current(place), lot, agreements, these, those, renames)
  is_about_the_same(place, lot, claims, these, those, renames)
  is_about_the_same(place, lot, agreements, these, those, renames)
  offers_the_same(given, renames.current(place), lot, these, those)
  fills_only_unlisted(given, renames.current(place), lot, these)
  fills_only_unlisted(given, renames.current(place), lot, those)
}

// The stretches' order and repeats change no address's station, and no finding but a gap.
pub proof fn order_of_stretches_is_ignored(
  claims: [(StreetSide, Ranged<Claim>)],
  agreements: [(StreetSide, Ranged<Agreement>)],
  renames: Renames,
  roster: Roster,
  fill_gaps: GapSize,
  these: [Stretch],
  those: [Stretch],
  one: Candidate,
  other: Candidate,
  place: StreetSide,
  lot: Int,
) {
  require identical(one, assemble(claims, agreements, renames, these, roster, fill_gaps))
  require identical(other, assemble(claims, agreements, renames, those, roster, fill_gaps))
  require every stretch in these { those.has(stretch) }
  require every stretch in those { these.has(stretch) }
  claim every station: Station {
    one.lookup.coverage_of(place).sends(station, lot)
      == other.lookup.coverage_of(place).sends(station, lot)
  }

  claim every kind: Kind {
    kind is :gap
      or is_found(kind, place, lot, one.findings) == is_found(kind, place, lot, other.findings)
  }

  is_about_the_same(renames.current(place), lot, claims, these, those, renames)
  is_about_the_same(renames.current(place), lot, agreements, these, those, renames)
  is_about_the_same(place, lot, claims, these, those, renames)
  is_about_the_same(place, lot, agreements, these, those, renames)

  given = Given { claims, agreements, renames, roster, fill_gaps }
  fills_the_same(given, renames.current(place), lot, these, those)
  fills_the_same(given, place, lot, these, those)
}

// A roster only takes away the addresses of the stations that it leaves off. It hands them to
// nobody.
pub proof fn roster_only_takes_away(
  claims: [(StreetSide, Ranged<Claim>)],
  agreements: [(StreetSide, Ranged<Agreement>)],
  renames: Renames,
  declared: [Stretch],
  roster: Roster,
  fill_gaps: GapSize,
  checked: Candidate,
  unchecked: Candidate,
) {
  require identical(checked, assemble(claims, agreements, renames, declared, roster, fill_gaps))
  require identical(
    unchecked,
    assemble(claims, agreements, renames, declared, :any_station, fill_gaps),
  )
  claim every place: StreetSide {
    every lot: Int {
      every station: Station {
        checked.lookup.coverage_of(place).sends(station, lot)
          == (roster.has(station) and unchecked.lookup.coverage_of(place).sends(station, lot))
      }
    }
  } by {
    fills_if_on_roster(
      Given { claims, agreements, renames, roster, fill_gaps },
      Given { claims, agreements, renames, roster: :any_station, fill_gaps },
      station,
      renames.current(place),
      lot,
      declared,
    )
  }
}

pub proof fn filling_only_adds_to_gaps(
  claims: [(StreetSide, Ranged<Claim>)],
  agreements: [(StreetSide, Ranged<Agreement>)],
  renames: Renames,
  declared: [Stretch],
  roster: Roster,
  fill_gaps: GapSize,
  filled: Candidate,
  unfilled: Candidate,
  place: StreetSide,
  lot: Int,
) {
  spec current = renames.current(place)
  spec is_filled = is_found(:filled, current, lot, filled.findings)

  require identical(filled, assemble(claims, agreements, renames, declared, roster, fill_gaps))
  require identical(unfilled, assemble(claims, agreements, renames, declared, roster, 0))

  // Filling changes no address's station or finding without reporting it as filled.
  claim is_filled or every station: Station {
    filled.lookup.coverage_of(place).sends(station, lot)
      == unfilled.lookup.coverage_of(place).sends(station, lot)
  }

  claim is_filled or every kind: Kind {
    is_found(kind, current, lot, filled.findings) == is_found(kind, current, lot, unfilled.findings)
  }

  // No house that a county lists is filled, under any of its names, and with a limit of 0 none is.
  claim every (at, item) in claims {
    if is_same_house(at, place, lot, declared, renames) and item.span.has(lot) { not is_filled }
  }

  claim not is_found(:filled, current, lot, unfilled.findings)

  fills_only_unlisted(
    Given { claims, agreements, renames, roster, fill_gaps },
    current,
    lot,
    declared,
  )
  prove not Given { claims, agreements, renames, roster, fill_gaps: 0 }.is_filled(
    current, lot, declared,
  )
}
