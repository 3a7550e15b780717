// Why the steps of filling give each house the rules' answer.
part of fills

spec fn all_give(station: Station, lot: Int, proposed: [Proposal]) -> Bool {
  gaps.has_gap(proposed, lot) and every gap in proposed {
    if gap.span.has(lot) { gap.value == station }
  }
}

proof fn follows_the_proposals(
  by_side: Groups<Station?>,
  found: [(StreetSide, Proposal)],
  given: Given,
) {
  require are_grouped(by_side, found, given.stretches, given.renames)
  require every place: StreetSide {
    every lot: Int {
      every value: Station? {
        has_value(found, place, value, lot) == given.near(place.side, lot).gives(value, place, lot)
      }
    }
  }

  claim every place: StreetSide {
    every lot: Int {
      every station: Station {
        all_give(station, lot, by_side.get(place) else []) == given.is_offered(station, place, lot)
      }
    }
  } by {
    here = given.near(place.side, lot)
    prove every name: StreetSide {
      if given.joins(name, place, lot) { name.side == place.side }
    } by {
      stretches.stays_on_side(name, place, lot, given.stretches, given.renames)
    }

    prove every (at, gap) in found { given.renames.current(at) == at } by {
      prove has_value(found, at, gap.value, gap.span.start)
      rules.only_current_names_have_gaps(given.near(at.side, gap.span.start), at, gap.span.start)
    }

    prove every value: Station? {
      is_in(by_side, place, value, lot) == any name: StreetSide {
        given.joins(name, place, lot) and has_value(found, name, value, lot)
      }
    }

    gives_one_answer(by_side.get(place) else [], given, station, place, lot)
  }
}

proof fn gives_one_answer(
  proposed: [Proposal],
  given: Given,
  station: Station,
  place: StreetSide,
  lot: Int,
) {
  spec here = given.near(place.side, lot)

  require every value: Station? {
    sweep.says(proposed, value, lot) == any name: StreetSide {
      given.joins(name, place, lot) and here.gives(value, name, lot)
    }
  }

  claim all_give(station, lot, proposed) == given.is_offered(station, place, lot)

  prove every name: StreetSide {
    if given.joins(name, place, lot) and here.is_gap(name, lot) {
      any gap in proposed { gap.span.has(lot) and here.gives(gap.value, name, lot) }
    }
  } by {
    prove every other: Station {
      if here.can_fill(other, name, lot) { sweep.says(proposed, some(other), lot) }
    } by {
      prove here.gives(some(other), name, lot)
    }

    if here.gives(none, name, lot) { prove sweep.says(proposed, none, lot) }
  }

  prove every gap in proposed {
    if gap.span.has(lot) and given.is_offered(station, place, lot) { gap.value == station }
  } by {
    prove sweep.says(proposed, gap.value, lot)
    prove every name: StreetSide {
      if here.gives(gap.value, name, lot) and here.can_fill(station, name, lot) {
        gap.value == station
      }
    } by {
      if gap.value is some(other) { rules.has_one_filler(here, station, other, name, lot) }
    }
  }
}

spec fn is_objected_to(
  station: Station,
  place: StreetSide,
  lot: Int,
  offers: Table,
  grouped: Grouped,
) -> Bool {
  offers.coverage_of(place).sends(station, lot)
    and not gaps.suits_neighbors(
      station,
      lot,
      grouped.claims_on(place),
      grouped.agreements_on(place),
      grouped.given.roster,
    )
}

proof fn has_same_neighbors(grouped: Grouped, station: Station, place: StreetSide, lot: Int) {
  spec given = grouped.given
  spec claims = grouped.claims_on(place)
  spec agreements = grouped.agreements_on(place)

  claim gaps.suits_neighbors(station, lot, claims, agreements, given.roster)
    == given.suits_neighbors(station, place, lot)

  prove every other: Int {
    gaps.is_listed(other, claims) == given.is_listed(place, other)
      and rules.should_respond(station, other, claims, agreements, given.roster)
        == given.responds(station, place, other)
  } by {
    // At each lot, the groups say just what the claims and the agreements do.
    groups.agrees_with_items(given, grouped.claims, given.claims, place, other)
    groups.agrees_with_items(given, grouped.agreements, given.agreements, place, other)
    rules.goes_by_the_lot(
      other,
      claims,
      agreements,
      given.claims_at(place, other),
      given.agreements_at(place, other),
      given.roster,
    )
  }

  prove every span: Span {
    gaps.is_whole_gap(span, claims) == given.is_whole_gap(place, span)
  } by {
    prove every item in claims {
      if item.span.start < span.end and span.start < item.span.end {
        given.is_listed(place, max(item.span.start, span.start))
      }
    }
  }
}

proof fn follows_the_neighbors(
  stopped: Groups<Station>,
  objections: [(StreetSide, Ranged<Station>)],
  offers: Table,
  grouped: Grouped,
) {
  spec given = grouped.given

  require are_grouped(stopped, objections, given.stretches, given.renames)
  require every place, _ in offers.sides {
    not given.renames.latest.has((place.town, place.street))
  }

  require every place: StreetSide {
    every lot: Int {
      every station: Station {
        offers.coverage_of(place).sends(station, lot) == given.is_offered(station, place, lot)
      }
    }
  }

  require every place: StreetSide {
    every lot: Int {
      every station: Station {
        has_value(objections, place, station, lot)
          == is_objected_to(station, place, lot, offers, grouped)
      }
    }
  }

  claim every place: StreetSide {
    every lot: Int {
      every station: Station {
        (given.is_offered(station, place, lot) and not is_in(stopped, place, station, lot))
          == given.should_fill(station, place, lot)
      }
    }
  } by {
    prove every (at, item) in objections { given.renames.current(at) == at } by {
      prove has_value(objections, at, item.value, item.span.start)
    }

    prove is_in(stopped, place, station, lot) == any name: StreetSide {
      given.joins(name, place, lot) and has_value(objections, name, station, lot)
    }

    prove every name: StreetSide {
      if given.joins(name, place, lot) {
        has_value(objections, name, station, lot)
          == (given.is_offered(station, place, lot)
            and not given.suits_neighbors(station, name, lot))
      }
    } by {
      stretches.stays_on_side(name, place, lot, given.stretches, given.renames)
      rules.fills_both(given, station, name, place, lot)
      has_same_neighbors(grouped, station, name, lot)
    }
  }
}

pub proof fn keep_to_gaps(fills: Table, grouped: Grouped) {
  spec given = grouped.given

  require are_right(fills, given)

  claim every place: StreetSide {
    every lot: Int {
      fills.coverage_of(place).serves(lot) == given.is_filled(place, lot)
        and not (fills.coverage_of(place).serves(lot)
          and gaps.is_listed(lot, grouped.claims_on(place)))
    }
  } by {
    coverage.serves_by_a_station(fills.coverage_of(place), lot)
    rules.fills_only_unlisted(given, place, lot)
    groups.agrees_with_items(given, grouped.claims, given.claims, place, lot)
  }
}
