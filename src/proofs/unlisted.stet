// Why the listed spans show which names have a house, and what it means that none is reported.
part of unlisted

spec fn lists(listed: Listed, place: StreetSide, span: Span) -> Bool {
  listed.get(place) is some(spans) and spans.has(span)
}

spec fn are_spans_of(
  listed: Listed,
  claims: [(StreetSide, Ranged<Claim>)],
  renames: Renames,
) -> Bool {
  every place: StreetSide {
    every span: Span {
      lists(listed, place, span)
        == any (at, item) in claims { renames.current(at) == place and item.span == span }
    }
  }
}

proof fn is_in_listed(
  listed: Listed,
  name: StretchName,
  stretch: Stretch,
  claims: [(StreetSide, Ranged<Claim>)],
  renames: Renames,
) {
  require are_spans_of(listed, claims, renames)
  claim has_house(name, stretch, listed, renames) == has_house_under(name, stretch, claims, renames)

  prove every (side, span) in stretch.spans {
    every other in listed.get(name.place(side, renames)) else [] {
      if other.overlap(span) is not none { has_house_under(name, stretch, claims, renames) }
    }
  } by {
    prove lists(listed, name.place(side, renames), other)
    lot = max(other.start, span.start)
    prove other.has(lot) and stretch.covers(side, lot)
  }
}

pub proof fn if_none_is_reported(
  unlisted: [UnlistedName],
  claims: [(StreetSide, Ranged<Claim>)],
  agreements: [(StreetSide, Ranged<Agreement>)],
  renames: Renames,
  stretches: [Stretch],
) {
  require has_right_names(unlisted, claims, agreements, renames, stretches)
  claim if unlisted.is_empty() {
    every (town, _), name in renames.latest {
      any (place, _) in claims { place.town == town and place.street == name }
    }
  }

  claim if unlisted.is_empty() {
    every stretch in stretches {
      every name in stretch.names {
        name.callers_only or has_house_under(name, stretch, claims, renames)
      }
    }
  }

  claim if unlisted.is_empty() {
    every (place, _) in agreements { is_known(place, claims, renames, stretches) }
  }

  if unlisted.is_empty() {
    prove every (place, item) in agreements { is_known(place, claims, renames, stretches) } by {
      street = renames.name_today(place.town, place.street)
      found = UnlistedName { town: place.town, street, source: :agreement(item.value.id) }
      prove not unlisted.has(found)
      prove not is_unlisted_agreement(found, claims, agreements, renames, stretches)
    }

    prove every (town, _), street in renames.latest {
      not is_unlisted_rename(town, street, claims, renames)
    } by {
      prove not unlisted.has(UnlistedName { town, street, source: :rename })
    }

    prove every stretch in stretches {
      every name in stretch.names {
        name.callers_only or has_house_under(name, stretch, claims, renames)
      }
    } by {
      found = UnlistedName {
        town: name.town,
        street: renames.name_today(name.town, name.street),
        source: :stretch(stretch.id),
      }

      prove not unlisted.has(found)
      prove not is_reported_as(found, stretch, name, claims, renames)
    }
  }
}
