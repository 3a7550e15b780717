// What must never happen to a caller. These are worded apart from the rules, and proved of
// `assemble`'s candidates, so that a mistake in a rule shows up here.
part of assemble

pub proof fn no_caller_is_harmed(
  claims: [(StreetSide, Ranged<Claim>)],
  agreements: [(StreetSide, Ranged<Agreement>)],
  renames: Renames,
  declared: [Stretch],
  roster: Roster,
  fill_gaps: GapSize,
  candidate: Candidate,
) {
  spec given = Given { claims, agreements, renames, roster, fill_gaps }

  require identical(candidate, assemble(claims, agreements, renames, declared, roster, fill_gaps))

  // Nobody is sent a station that didn't claim their own house, on their own side of the street,
  // unless the house is reported as filled.
  claim every place: StreetSide {
    every lot: Int {
      every station: Station {
        if candidate.lookup.coverage_of(place).sends(station, lot)
            and not is_found(:filled, renames.current(place), lot, candidate.findings) {
          any (at, item) in claims {
            is_same_house(at, place, lot, declared, renames)
              and item.span.has(lot)
              and item.value.station == station
          }
        }
      }
    }
  } by {
    has_just_its_items(place, lot, claims, declared, renames)
  }

  // The station that fills a house claims one on each side of it, with few enough numbers between.
  claim every place: StreetSide {
    every lot: Int {
      every station: Station {
        if candidate.lookup.coverage_of(place).sends(station, lot)
            and is_found(:filled, renames.current(place), lot, candidate.findings) {
          is_between_claims(station, place.side, lot, claims, fill_gaps)
        }
      }
    }
  } by {
    rules.fills_only_unlisted(given, renames.current(place), lot, declared)
    fills_between_claims(given, station, renames.current(place), lot, declared)
  }

  // A filled house between two listed ones has the station that both have in the candidate.
  claim every place: StreetSide {
    every gap: Span {
      every lot: Int {
        every station: Station {
          if is_whole_gap(renames.current(place), gap, claims, declared, renames)
              and gap.has(lot)
              and candidate.lookup.coverage_of(place).sends(station, lot) {
            candidate.lookup.coverage_of(place).sends(station, gap.start - 1)
              and candidate.lookup.coverage_of(place).sends(station, gap.end)
          }
        }
      }
    }
  } by {
    fills_like_neighbors(given, station, renames.current(place), gap, lot, declared)
  }

  // No station's claim is passed over for another's, unless an agreement for that house says so. So
  // a stretch never settles a conflict.
  claim every (place, item) in claims {
    every lot in item.span.start..item.span.end {
      every station: Station {
        if candidate.lookup.coverage_of(place).sends(station, lot)
            and item.value.station is some(other)
            and other != station {
          any (at, deal) in agreements {
            is_same_house(at, place, lot, declared, renames)
              and deal.span.has(lot)
              and deal.value.station == station
              and deal.value.instead_of.has(other)
          }
        }
      }
    }
  } by {
    has_just_its_items(place, lot, claims, declared, renames)
    has_just_its_items(place, lot, agreements, declared, renames)
    rules.fills_only_unlisted(given, renames.current(place), lot, declared)
    none_is_passed_over(
      station,
      lot,
      item,
      about(renames.current(place), lot, claims, declared, renames),
      about(renames.current(place), lot, agreements, declared, renames),
      roster,
    )
  }

  // No listed address is dropped unnoticed.
  claim every (place, item) in claims {
    every lot in item.span.start..item.span.end {
      candidate.lookup.coverage_of(place).serves(lot)
        or is_found(:conflict, renames.current(place), lot, candidate.findings)
        or is_found(:unassigned, renames.current(place), lot, candidate.findings)
        or is_found(:unknown_station, renames.current(place), lot, candidate.findings)
    }
  } by {
    has_just_its_items(place, lot, claims, declared, renames)
  }

  // A house has one station, or none, under all of its names.
  claim every one: StreetSide {
    every other: StreetSide {
      every lot: Int {
        every station: Station {
          if is_same_house(one, other, lot, declared, renames) {
            candidate.lookup.coverage_of(one).sends(station, lot)
              == candidate.lookup.coverage_of(other).sends(station, lot)
          }
        }
      }
    }
  } by {
    rules.is_about_both(
      renames.current(one),
      renames.current(other),
      lot,
      claims,
      declared,
      renames,
    )
    rules.is_about_both(
      renames.current(one),
      renames.current(other),
      lot,
      agreements,
      declared,
      renames,
    )
    rules.fills_both(given, station, renames.current(one), renames.current(other), lot, declared)
  }
}

// Compares the candidates for two lists of stretches, which only differ away from an address.
pub proof fn stretches_keep_to_their_numbers(
  claims: [(StreetSide, Ranged<Claim>)],
  agreements: [(StreetSide, Ranged<Agreement>)],
  renames: Renames,
  roster: Roster,
  fill_gaps: GapSize,
  these: [Stretch],
  those: [Stretch],
  one: Candidate,
  other: Candidate,
  place: StreetSide,
  lot: Int,
) {
  spec given = Given { claims, agreements, renames, roster, fill_gaps }

  require identical(one, assemble(claims, agreements, renames, these, roster, fill_gaps))
  require identical(other, assemble(claims, agreements, renames, those, roster, fill_gaps))
  require stretches.are_among(these, those, place.side, lot)
  require stretches.are_among(those, these, place.side, lot)

  // A listed address has the same station, or none, in both.
  claim if is_listed(renames.current(place), lot, claims, these, renames) {
    every station: Station {
      one.lookup.coverage_of(place).sends(station, lot)
        == other.lookup.coverage_of(place).sends(station, lot)
    }
  }

  // Any other may be filled in just one, but it's never moved from one station to another.
  claim every station: Station {
    every rival: Station {
      if one.lookup.coverage_of(place).sends(station, lot)
          and other.lookup.coverage_of(place).sends(rival, lot) {
        station == rival
      }
    }
  } by {
    current = renames.current(place)
    if is_listed(current, lot, claims, these, renames) {
      prove one.lookup.coverage_of(place).sends(rival, lot)
      coverage.no_lot_has_two_stations(one.lookup.coverage_of(place), lot, station, rival)
    } else {
      prove given.is_offered(station, current, lot, these)
      prove given.is_offered(rival, current, lot, those)
      has_one_offer(given, station, rival, current, lot, these)
    }
  }

  claim every kind: Kind {
    kind is :gap | :filled
      or is_found(kind, place, lot, one.findings) == is_found(kind, place, lot, other.findings)
  }

  rules.is_about_the_same(renames.current(place), lot, claims, these, those, renames)
  rules.is_about_the_same(renames.current(place), lot, agreements, these, those, renames)
  rules.is_about_the_same(place, lot, claims, these, those, renames)
  rules.is_about_the_same(place, lot, agreements, these, those, renames)
  offers_the_same(given, renames.current(place), lot, these, those)
  rules.fills_only_unlisted(given, renames.current(place), lot, these)
  rules.fills_only_unlisted(given, renames.current(place), lot, those)
}

// The stretches' order and repeats change no address's station, and no finding but a gap.
pub proof fn order_of_stretches_is_ignored(
  claims: [(StreetSide, Ranged<Claim>)],
  agreements: [(StreetSide, Ranged<Agreement>)],
  renames: Renames,
  roster: Roster,
  fill_gaps: GapSize,
  these: [Stretch],
  those: [Stretch],
  one: Candidate,
  other: Candidate,
  place: StreetSide,
  lot: Int,
) {
  require identical(one, assemble(claims, agreements, renames, these, roster, fill_gaps))
  require identical(other, assemble(claims, agreements, renames, those, roster, fill_gaps))
  require every stretch in these { those.has(stretch) }
  require every stretch in those { these.has(stretch) }
  claim every station: Station {
    one.lookup.coverage_of(place).sends(station, lot)
      == other.lookup.coverage_of(place).sends(station, lot)
  }

  claim every kind: Kind {
    kind is :gap
      or is_found(kind, place, lot, one.findings) == is_found(kind, place, lot, other.findings)
  }

  rules.is_about_the_same(renames.current(place), lot, claims, these, those, renames)
  rules.is_about_the_same(renames.current(place), lot, agreements, these, those, renames)
  rules.is_about_the_same(place, lot, claims, these, those, renames)
  rules.is_about_the_same(place, lot, agreements, these, those, renames)

  given = Given { claims, agreements, renames, roster, fill_gaps }
  fills_the_same(given, renames.current(place), lot, these, those)
  fills_the_same(given, place, lot, these, those)
}

// A roster only takes away the addresses of the stations that it leaves off. It hands them to
// nobody.
pub proof fn roster_only_takes_away(
  claims: [(StreetSide, Ranged<Claim>)],
  agreements: [(StreetSide, Ranged<Agreement>)],
  renames: Renames,
  declared: [Stretch],
  roster: Roster,
  fill_gaps: GapSize,
  checked: Candidate,
  unchecked: Candidate,
) {
  require identical(checked, assemble(claims, agreements, renames, declared, roster, fill_gaps))
  require identical(
    unchecked,
    assemble(claims, agreements, renames, declared, :any_station, fill_gaps),
  )
  claim every place: StreetSide {
    every lot: Int {
      every station: Station {
        checked.lookup.coverage_of(place).sends(station, lot)
          == (roster.has(station) and unchecked.lookup.coverage_of(place).sends(station, lot))
      }
    }
  } by {
    fills_if_on_roster(
      Given { claims, agreements, renames, roster, fill_gaps },
      Given { claims, agreements, renames, roster: :any_station, fill_gaps },
      station,
      renames.current(place),
      lot,
      declared,
    )
  }
}

pub proof fn filling_only_adds_to_gaps(
  claims: [(StreetSide, Ranged<Claim>)],
  agreements: [(StreetSide, Ranged<Agreement>)],
  renames: Renames,
  declared: [Stretch],
  roster: Roster,
  fill_gaps: GapSize,
  filled: Candidate,
  unfilled: Candidate,
  place: StreetSide,
  lot: Int,
) {
  spec current = renames.current(place)
  spec is_filled = is_found(:filled, current, lot, filled.findings)

  require identical(filled, assemble(claims, agreements, renames, declared, roster, fill_gaps))
  require identical(unfilled, assemble(claims, agreements, renames, declared, roster, 0))

  // Filling changes no address's station or finding without reporting it as filled.
  claim is_filled or every station: Station {
    filled.lookup.coverage_of(place).sends(station, lot)
      == unfilled.lookup.coverage_of(place).sends(station, lot)
  }

  claim is_filled or every kind: Kind {
    is_found(kind, current, lot, filled.findings) == is_found(kind, current, lot, unfilled.findings)
  }

  // No house that a county lists is filled, under any of its names, and with a limit of 0 none is.
  claim every (at, item) in claims {
    if is_same_house(at, place, lot, declared, renames) and item.span.has(lot) { not is_filled }
  }

  claim not is_found(:filled, current, lot, unfilled.findings)

  rules.fills_only_unlisted(
    Given { claims, agreements, renames, roster, fill_gaps },
    current,
    lot,
    declared,
  )
  prove not Given { claims, agreements, renames, roster, fill_gaps: 0 }.is_filled(
    current, lot, declared,
  )
}

spec fn is_between_claims(
  station: Station,
  side: Side,
  lot: Int,
  claims: [(StreetSide, Ranged<Claim>)],
  most: Int,
) -> Bool {
  any span: Span {
    span.has(lot)
      and span.end - span.start <= most
      and is_claimed_on(station, side, span.start - 1, claims)
      and is_claimed_on(station, side, span.end, claims)
  }
}

spec fn is_claimed_on(
  station: Station,
  side: Side,
  lot: Int,
  claims: [(StreetSide, Ranged<Claim>)],
) -> Bool {
  any (at, item) in claims {
    at.side == side and item.span.has(lot) and item.value.station == station
  }
}
