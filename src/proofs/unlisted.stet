// Why the listed spans show which names have a house, and what it means that none is reported.
part of unlisted

spec fn lists(listed: Listed, place: StreetSide, span: Span) -> Bool {
  listed.get(place) is some(spans) and spans.has(span)
}

spec fn are_spans_of(
  listed: Listed,
  claims: [(StreetSide, Ranged<Claim>)],
  renames: Renames,
) -> Bool {
  every place: StreetSide {
    every span: Span {
      lists(listed, place, span)
        == any (at, item) in claims { renames.current(at) == place and item.span == span }
    }
  }
}

proof fn is_in_listed(listed: Listed, name: StretchName, stretch: Stretch, given: Given) {
  require are_spans_of(listed, given.claims, given.renames)
  claim has_house(name, stretch, listed, given.renames) == has_house_under(name, stretch, given)

  prove every (side, span) in stretch.spans {
    every other in listed.get(name.place(side, given.renames)) else [] {
      if other.overlap(span) is not none { has_house_under(name, stretch, given) }
    }
  } by {
    prove lists(listed, name.place(side, given.renames), other)
    lot = max(other.start, span.start)
    prove other.has(lot) and stretch.covers(side, lot)
  }
}

pub proof fn if_none_is_reported(unlisted: [UnlistedName], given: Given) {
  require has_right_names(unlisted, given)
  claim if unlisted.is_empty() { none_is_missing(given) }

  if unlisted.is_empty() {
    prove every (town, _), street in given.renames.latest {
      any (place, _) in given.claims { place.town == town and place.street == street }
    } by {
      found = UnlistedName { town, street, source: :rename }
      prove not unlisted.has(found)
      prove not is_unlisted_rename(found, given.claims, given.renames)
    }

    prove every stretch in given.stretches {
      every name in stretch.names { name.callers_only or has_house_under(name, stretch, given) }
    } by {
      street = given.renames.name_today(name.town, name.street)
      found = UnlistedName { town: name.town, street, source: :stretch(stretch.id) }
      prove not unlisted.has(found)
      prove not is_reported_as(found, stretch, name, given)
    }

    prove every (place, item) in given.agreements { is_known(place, given) } by {
      street = given.renames.name_today(place.town, place.street)
      found = UnlistedName { town: place.town, street, source: :agreement(item.value.id) }
      prove not unlisted.has(found)
      prove not is_unlisted_agreement(found, given.agreements, given)
    }
  }
}
