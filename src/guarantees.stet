// What must never happen to a caller. These are worded apart from the rules, and proved of
// `assemble`'s candidates, so that a mistake in a rule shows up here.
part of assemble

pub proof fn no_caller_is_harmed(given: Given, candidate: Candidate) {
  require identical(candidate, assemble(given))

  // Nobody is sent a station that didn't claim their own house, on their own side of the street,
  // unless the house is reported as filled.
  claim every place: StreetSide {
    every lot: Int {
      every station: Station {
        if candidate.lookup.coverage_of(place).sends(station, lot)
            and not is_found(:filled, given.renames.current(place), lot, candidate.findings) {
          any (at, item) in given.claims {
            given.is_same_house(at, place, lot)
              and item.span.has(lot)
              and item.value.station == station
          }
        }
      }
    }
  } by {
    has_just_its_items(given, given.claims, place, lot)
    rules.opens_should_show(given, given.renames.current(place), lot)
  }

  // The station that fills a house claims one on each side of it, with few enough numbers between.
  claim every place: StreetSide {
    every lot: Int {
      every station: Station {
        if candidate.lookup.coverage_of(place).sends(station, lot)
            and is_found(:filled, given.renames.current(place), lot, candidate.findings) {
          is_between_claims(station, place.side, lot, given.claims, given.fill_gaps)
        }
      }
    }
  } by {
    rules.fills_only_unlisted(given, given.renames.current(place), lot)
    fills_between_claims(given, station, given.renames.current(place), lot)
  }

  // A filled house between two listed ones has the station that both have in the candidate.
  claim every place: StreetSide {
    every gap: Span {
      every lot: Int {
        every station: Station {
          if given.is_whole_gap(given.renames.current(place), gap)
              and gap.has(lot)
              and candidate.lookup.coverage_of(place).sends(station, lot) {
            candidate.lookup.coverage_of(place).sends(station, gap.start - 1)
              and candidate.lookup.coverage_of(place).sends(station, gap.end)
          }
        }
      }
    }
  } by {
    fills_like_neighbors(given, station, given.renames.current(place), gap, lot)
  }

  // No station's claim is passed over for another's, unless an agreement for that house says so. So
  // a stretch never settles a conflict.
  claim every (place, item) in given.claims {
    every lot in item.span.start..item.span.end {
      every station: Station {
        if candidate.lookup.coverage_of(place).sends(station, lot)
            and item.value.station is some(other)
            and other != station {
          any (at, deal) in given.agreements {
            given.is_same_house(at, place, lot)
              and deal.span.has(lot)
              and deal.value.station == station
              and deal.value.instead_of.has(other)
          }
        }
      }
    }
  } by {
    has_just_its_items(given, given.claims, place, lot)
    has_just_its_items(given, given.agreements, place, lot)
    rules.fills_only_unlisted(given, given.renames.current(place), lot)
    none_is_passed_over(
      station,
      lot,
      item,
      given.claims_at(given.renames.current(place), lot),
      given.agreements_at(given.renames.current(place), lot),
      given.roster,
    )
  }

  // No listed address is dropped unnoticed.
  claim every (place, item) in given.claims {
    every lot in item.span.start..item.span.end {
      candidate.lookup.coverage_of(place).serves(lot)
        or is_found(:conflict, given.renames.current(place), lot, candidate.findings)
        or is_found(:unassigned, given.renames.current(place), lot, candidate.findings)
        or is_found(:unknown_station, given.renames.current(place), lot, candidate.findings)
    }
  } by {
    has_just_its_items(given, given.claims, place, lot)
    rules.opens_should_show(given, given.renames.current(place), lot)
  }

  // A house has one station, or none, under all of its names.
  claim every one: StreetSide {
    every other: StreetSide {
      every lot: Int {
        every station: Station {
          if given.is_same_house(one, other, lot) {
            candidate.lookup.coverage_of(one).sends(station, lot)
              == candidate.lookup.coverage_of(other).sends(station, lot)
          }
        }
      }
    }
  } by {
    (a, b) = (given.renames.current(one), given.renames.current(other))
    rules.is_about_both(given, given.claims, a, b, lot)
    rules.is_about_both(given, given.agreements, a, b, lot)
    rules.fills_both(given, station, a, b, lot)
  }
}

// Compares the candidates for two lists of stretches, which only differ away from an address.
pub proof fn stretches_keep_to_their_numbers(
  these: Given,
  those: Given,
  one: Candidate,
  other: Candidate,
  place: StreetSide,
  lot: Int,
) {
  require these.is_like(those)
  require identical(one, assemble(these))
  require identical(other, assemble(those))
  require these.has_stretches_of(those, place.side, lot)

  // A listed address has the same station, or none, in both.
  claim if these.is_listed(these.renames.current(place), lot) {
    every station: Station {
      one.lookup.coverage_of(place).sends(station, lot)
        == other.lookup.coverage_of(place).sends(station, lot)
    }
  }

  // Any other may be filled in just one, but it's never moved from one station to another.
  claim every station: Station {
    every rival: Station {
      if one.lookup.coverage_of(place).sends(station, lot)
          and other.lookup.coverage_of(place).sends(rival, lot) {
        station == rival
      }
    }
  } by {
    current = these.renames.current(place)
    if these.is_listed(current, lot) {
      coverage.no_lot_has_two_stations(one.lookup.coverage_of(place), lot, station, rival)
    } else {
      has_one_offer(these, station, rival, current, lot)
    }
  }

  claim every kind: Kind {
    kind is :gap | :filled
      or is_found(kind, place, lot, one.findings) == is_found(kind, place, lot, other.findings)
  }

  // Stations go by the street's current name, and findings by the name that's asked about.
  judges_the_same(these, those, these.renames.current(place), lot)
  judges_the_same(these, those, place, lot)
  rules.opens_should_show(these, place, lot)
  rules.opens_should_show(those, place, lot)
  offers_the_same(these, those, these.renames.current(place), lot)
  rules.fills_only_unlisted(these, these.renames.current(place), lot)
  rules.fills_only_unlisted(those, these.renames.current(place), lot)
}

// The stretches' order and repeats change no address's station, and no finding but a gap.
pub proof fn order_of_stretches_is_ignored(
  these: Given,
  those: Given,
  one: Candidate,
  other: Candidate,
  place: StreetSide,
  lot: Int,
) {
  require these.is_like(those)
  require identical(one, assemble(these))
  require identical(other, assemble(those))
  require every stretch in these.stretches { those.stretches.has(stretch) }
  require every stretch in those.stretches { these.stretches.has(stretch) }
  claim every station: Station {
    one.lookup.coverage_of(place).sends(station, lot)
      == other.lookup.coverage_of(place).sends(station, lot)
  }

  claim every kind: Kind {
    kind is :gap
      or is_found(kind, place, lot, one.findings) == is_found(kind, place, lot, other.findings)
  }

  judges_the_same(these, those, these.renames.current(place), lot)
  judges_the_same(these, those, place, lot)
  rules.opens_should_show(these, place, lot)
  rules.opens_should_show(those, place, lot)

  fills_the_same(these, those, these.renames.current(place), lot)
  fills_the_same(these, those, place, lot)
}

// A roster only takes away the addresses of the stations that it leaves off. It hands them to
// nobody.
pub proof fn roster_only_takes_away(given: Given, checked: Candidate, unchecked: Candidate) {
  spec without_roster = Given { ..given, roster: :any_station }

  require identical(checked, assemble(given))
  require identical(unchecked, assemble(without_roster))

  claim every place: StreetSide {
    every lot: Int {
      every station: Station {
        checked.lookup.coverage_of(place).sends(station, lot)
          == (given.roster.has(station) and unchecked.lookup.coverage_of(place).sends(station, lot))
      }
    }
  } by {
    fills_if_on_roster(given, without_roster, station, given.renames.current(place), lot)
  }
}

pub proof fn filling_only_adds_to_gaps(
  given: Given,
  filled: Candidate,
  unfilled: Candidate,
  place: StreetSide,
  lot: Int,
) {
  spec without_filling = Given { ..given, fill_gaps: 0 }
  spec current = given.renames.current(place)
  spec is_filled = is_found(:filled, current, lot, filled.findings)

  require identical(filled, assemble(given))
  require identical(unfilled, assemble(without_filling))

  // Filling changes no address's station or finding without reporting it as filled.
  claim is_filled or every station: Station {
    filled.lookup.coverage_of(place).sends(station, lot)
      == unfilled.lookup.coverage_of(place).sends(station, lot)
  }

  claim is_filled or every kind: Kind {
    is_found(kind, current, lot, filled.findings) == is_found(kind, current, lot, unfilled.findings)
  }

  // No house that a county lists is filled, under any of its names, and with a limit of 0 none is.
  claim every (at, item) in given.claims {
    if given.is_same_house(at, place, lot) and item.span.has(lot) { not is_filled }
  } by {
    if given.is_same_house(at, place, lot) { prove given.claims_at(current, lot).has(item) }
  }

  claim not is_found(:filled, current, lot, unfilled.findings)

  rules.fills_only_unlisted(given, current, lot)
  prove not without_filling.is_filled(current, lot)
  rules.opens_should_show(given, current, lot)
  rules.opens_should_show(without_filling, current, lot)
  ignores_fill_gaps(given, without_filling, current, lot)
  prove is_filled == given.is_filled(current, lot)
}

spec fn is_between_claims(
  station: Station,
  side: Side,
  lot: Int,
  claims: [(StreetSide, Ranged<Claim>)],
  most: Int,
) -> Bool {
  any span: Span {
    span.has(lot)
      and span.end - span.start <= most
      and is_claimed_on(station, side, span.start - 1, claims)
      and is_claimed_on(station, side, span.end, claims)
  }
}

spec fn is_claimed_on(
  station: Station,
  side: Side,
  lot: Int,
  claims: [(StreetSide, Ranged<Claim>)],
) -> Bool {
  any (at, item) in claims {
    at.side == side and item.span.has(lot) and item.value.station == station
  }
}
