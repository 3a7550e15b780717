// Decides which unlisted houses get a station.
//
// A house has one station under all its names, and a stretch can't move an address outside its own
// numbers to another station. Filling each name's gaps from its rows in the candidate would break
// both rules. So each name's gap is judged with only the stretches that have the house, and if the
// names agree, the house is offered that station. Then its neighbors in the candidate, counting
// every stretch, can stop the fill.
part of assemble

// Returns just the rows that are filled in, under the streets' current names.
fn find_fills(grouped: Grouped) -> Table {
  spec given = grouped.given

  claim every place: StreetSide {
    every lot: Int {
      every station: Station {
        result.coverage_of(place).sends(station, lot) == given.should_fill(station, place, lot)
      }
    }
  }

  claim every place, _ in result.sides { not given.renames.latest.has((place.town, place.street)) }

  offers = find_offers(grouped)
  unlike = unlike_neighbors(offers, grouped)

  // What's stopped under one of a house's names is stopped under them all.
  stopped_on = grouped.under_all_names(unlike)
  proof follows_the_neighbors(stopped_on, unlike, offers, grouped)
  without(offers, stopped_on)
}

// Returns the offers that the neighbors under that same name don't bear out.
fn unlike_neighbors(offers: Table, grouped: Grouped) -> List<(StreetSide, Ranged<Station>)> {
  claim every at: StreetSide {
    every lot: Int {
      every station: Station {
        has_value(result, at, station, lot) == is_unlike(station, at, lot, offers, grouped)
      }
    }
  }

  var unlike = List<(StreetSide, Ranged<Station>)>()
  for place, rows in offers.sides {
    invariant every at: StreetSide {
      every lot: Int {
        every station: Station {
          has_value(unlike, at, station, lot)
            == (not _rest.has(at) and is_unlike(station, at, lot, offers, grouped))
        }
      }
    }

    if rows.rows.is_empty() { continue }
    found = gaps.unlike_neighbors(
      rows,
      grouped.claims_on(place),
      grouped.agreements_on(place),
      grouped.given.roster,
    )
    groups.add_at(edit unlike, place, found)
  }

  unlike
}

fn without(take offers: Table, stopped_on: Groups<Station>) -> Table {
  claim every place, _ in result.sides { (old offers).sides.has(place) }
  claim every place: StreetSide {
    every lot: Int {
      every station: Station {
        result.coverage_of(place).sends(station, lot)
          == ((old offers).coverage_of(place).sends(station, lot)
            and not is_in(stopped_on, place, station, lot))
      }
    }
  }

  for place, stopped in stopped_on {
    invariant every at: StreetSide { offers.sides.has(at) == (old offers).sides.has(at) }
    invariant every at, rows in offers.sides {
      every lot: Int {
        every station: Station {
          rows.sends(station, lot)
            == ((old offers).sides[at].sends(station, lot)
              and (_rest.has(at) or not is_in(stopped_on, at, station, lot)))
        }
      }
    }

    rows = offers.sides.get(place) else continue
    offers.sides[place] = rows.without(stopped)
  }

  offers
}

fn find_offers(grouped: Grouped) -> Table {
  spec given = grouped.given

  claim every place: StreetSide {
    every lot: Int {
      every station: Station {
        result.coverage_of(place).sends(station, lot) == given.is_offered(station, place, lot)
      }
    }
  }

  claim every place, _ in result.sides { not given.renames.latest.has((place.town, place.street)) }

  var offers = Table {}
  if grouped.given.fill_gaps == 0 { return offers }

  found = proposals.find(grouped)
  gaps_on = grouped.under_all_names(found)
  for place, judged in gaps_on {
    invariant every at: StreetSide {
      offers.sides.has(at) == (gaps_on.has(at) and not _rest.has(at))
    }

    invariant every at, rows in offers.sides {
      every lot: Int {
        every station: Station {
          rows.sends(station, lot) == gaps.all_give(station, lot, gaps_on[at])
        }
      }
    }

    offers.sides[place] = gaps.unanimous(judged)
  }

  proof follows_the_gaps(gaps_on, found, given)
  offers
}
