// Finds the config's names that neither county lists. That's the sign of a mistyped one, which
// hides conflicts by joining nothing, or leaves a gap without the agreement that guards it.
part proofs/unlisted

import ./dispatch { StreetSide }
import ./names { Name }
import ./numbers { Span }
import ./renames { Renames }
import ./stretches { Stretch, StretchName }
import ./sweep { Ranged }
import ./verdict { Agreement, Claim }

pub data UnlistedName { town: Name, street: Name, source: Source }

// What in the config has the name.
pub type Source = rename | stretch(id: Text) | agreement(id: Text)

fn Source.sort_key(self) -> (Int, Str) {
  match self {
    :rename => (0, "")
    :stretch(id) => (1, id)
    :agreement(id) => (2, id)
  }
}

// The claims have to be as the counties list them, without those that stretches add.
pub fn find(
  claims: [(StreetSide, Ranged<Claim>)],
  agreements: [(StreetSide, Ranged<Agreement>)],
  renames: Renames,
  stretches: [Stretch],
) -> List<UnlistedName> {
  claim has_right_names(result, claims, agreements, renames, stretches)

  found = of_renames(claims, renames)
      .map(((town, street)) => UnlistedName { town, street, source: :rename })
    + of_stretches(claims, renames, stretches)
    + of_agreements(claims, agreements, renames, stretches)

  found.sorted_by(name => (name.town[..], name.street[..], name.source.sort_key()))
}

fn of_renames(claims: [(StreetSide, Ranged<Claim>)], renames: Renames) -> List<(Name, Name)> {
  claim every town: Name {
    every street: Name {
      result.has((town, street)) == is_unlisted_rename(town, street, claims, renames)
    }
  }

  var unlisted = Set.of(renames.latest.map(((town, _), current) => (town, current)))
  for done, (place, _) in claims {
    invariant every town: Name {
      every street: Name {
        unlisted.has((town, street)) == is_unlisted_rename(town, street, claims[..done], renames)
      }
    }

    _ = unlisted.swap_remove((place.town, place.street))
  }

  unlisted.keys()
}

fn of_stretches(
  claims: [(StreetSide, Ranged<Claim>)],
  renames: Renames,
  stretches: [Stretch],
) -> List<UnlistedName> {
  claim every found: UnlistedName {
    result.has(found) == is_unlisted_in(stretches, found, claims, renames)
  }

  if stretches.is_empty() { return [] }

  listed = listed_spans(claims, renames)
  var unlisted = Set<UnlistedName>()
  for done, stretch in stretches {
    for at, name in stretch.names {
      invariant every found: UnlistedName {
        unlisted.has(found)
          == (is_unlisted_in(stretches[..done], found, claims, renames)
            or any earlier in stretch.names[..at] {
              is_reported_as(found, stretch, earlier, claims, renames)
            })
      }

      proof is_in_listed(listed, name, stretch, claims, renames)
      if name.callers_only or has_house(name, stretch, listed, renames) { continue }
      street = renames.latest.get((name.town, name.street)) else name.street
      unlisted.add(UnlistedName { town: name.town, street, source: :stretch(stretch.id) })
    }
  }

  unlisted.keys()
}

fn of_agreements(
  claims: [(StreetSide, Ranged<Claim>)],
  agreements: [(StreetSide, Ranged<Agreement>)],
  renames: Renames,
  stretches: [Stretch],
) -> List<UnlistedName> {
  claim every found: UnlistedName {
    result.has(found) == is_unlisted_agreement(found, claims, agreements, renames, stretches)
  }

  if agreements.is_empty() { return [] }

  known = known_streets(claims, renames, stretches)
  var unlisted = Set<UnlistedName>()
  for done, (place, item) in agreements {
    invariant every found: UnlistedName {
      unlisted.has(found)
        == is_unlisted_agreement(found, claims, agreements[..done], renames, stretches)
    }

    (town, street) = street_today(place.town, place.street, renames)
    if known.has((town, street)) { continue }
    unlisted.add(UnlistedName { town, street, source: :agreement(item.value.id) })
  }

  unlisted.keys()
}

// Returns the town and the current name of each street that a county lists or a stretch has.
fn known_streets(
  claims: [(StreetSide, Ranged<Claim>)],
  renames: Renames,
  stretches: [Stretch],
) -> Set<(Name, Name)> {
  claim every street: (Name, Name) {
    result.has(street)
      == (is_claimed(street, claims, renames) or is_in_stretch(street, stretches, renames))
  }

  var known = Set<(Name, Name)>()
  for done, (place, _) in claims {
    invariant every street: (Name, Name) {
      known.has(street) == is_claimed(street, claims[..done], renames)
    }

    known.add(street_today(place.town, place.street, renames))
  }

  for done, stretch in stretches {
    invariant every street: (Name, Name) {
      known.has(street)
        == (is_claimed(street, claims, renames)
          or is_in_stretch(street, stretches[..done], renames))
    }

    known.extend(stretch.names.map(name => street_today(name.town, name.street, renames)))
  }

  known
}

fn street_today(town: Name, street: Name, renames: Renames) -> (Name, Name) {
  (town, renames.latest.get((town, street)) else street)
}

// What the counties list on each side of a street, under its current name.
type Listed = Map<StreetSide, List<Span>>

fn listed_spans(claims: [(StreetSide, Ranged<Claim>)], renames: Renames) -> Listed {
  claim are_spans_of(result, claims, renames)

  var listed: Listed = Map()
  for done, (place, item) in claims {
    invariant are_spans_of(listed, claims[..done], renames)

    listed.get_or_insert(renames.current(place), []).push(item.span)
  }

  listed
}

fn has_house(name: StretchName, stretch: Stretch, listed: Listed, renames: Renames) -> Bool {
  stretch.spans.any(((side, span)) => {
    listed.get(name.place(side, renames)) is some(spans)
      and spans.any(other => other.overlap(span) is not none)
  })
}

// ## The rules

pub spec fn has_right_names(
  unlisted: [UnlistedName],
  claims: [(StreetSide, Ranged<Claim>)],
  agreements: [(StreetSide, Ranged<Agreement>)],
  renames: Renames,
  stretches: [Stretch],
) -> Bool {
  every found: UnlistedName {
    unlisted.has(found) == match found.source {
      :rename => is_unlisted_rename(found.town, found.street, claims, renames)
      :stretch(_) => is_unlisted_in(stretches, found, claims, renames)
      :agreement(_) => is_unlisted_agreement(found, claims, agreements, renames, stretches)
    }
  }
}

spec fn is_unlisted_in(
  stretches: [Stretch],
  found: UnlistedName,
  claims: [(StreetSide, Ranged<Claim>)],
  renames: Renames,
) -> Bool {
  any stretch in stretches {
    any name in stretch.names { is_reported_as(found, stretch, name, claims, renames) }
  }
}

// Whether renames finally lead to the name, and no house is listed under that very name.
spec fn is_unlisted_rename(
  town: Name,
  street: Name,
  claims: [(StreetSide, Ranged<Claim>)],
  renames: Renames,
) -> Bool {
  is_final = any (in_town, _), current in renames.latest { in_town == town and current == street }
  is_listed = any (place, _) in claims { place.town == town and place.street == street }
  is_final and not is_listed
}

spec fn is_reported_as(
  found: UnlistedName,
  stretch: Stretch,
  name: StretchName,
  claims: [(StreetSide, Ranged<Claim>)],
  renames: Renames,
) -> Bool {
  found.source == :stretch(stretch.id)
    and found.town == name.town
    and found.street == renames.name_today(name.town, name.street)
    and not name.callers_only
    and not has_house_under(name, stretch, claims, renames)
}

// Whether a county lists any of the stretch's numbers under the name, former names included.
pub spec fn has_house_under(
  name: StretchName,
  stretch: Stretch,
  claims: [(StreetSide, Ranged<Claim>)],
  renames: Renames,
) -> Bool {
  opaque
  any (place, item) in claims {
    place.town == name.town
      and renames.name_today(place.town, place.street) == renames.name_today(name.town, name.street)
      and any lot: Int { item.span.has(lot) and stretch.covers(place.side, lot) }
  }
}

spec fn is_unlisted_agreement(
  found: UnlistedName,
  claims: [(StreetSide, Ranged<Claim>)],
  agreements: [(StreetSide, Ranged<Agreement>)],
  renames: Renames,
  stretches: [Stretch],
) -> Bool {
  any (place, item) in agreements {
    found.source == :agreement(item.value.id)
      and found.town == place.town
      and found.street == renames.name_today(place.town, place.street)
      and not is_known(place, claims, renames, stretches)
  }
}

// Whether a county lists any house on the street, or a stretch has it, former names included.
pub spec fn is_known(
  place: StreetSide,
  claims: [(StreetSide, Ranged<Claim>)],
  renames: Renames,
  stretches: [Stretch],
) -> Bool {
  street = (place.town, renames.name_today(place.town, place.street))
  is_claimed(street, claims, renames) or is_in_stretch(street, stretches, renames)
}

spec fn is_claimed(
  street: (Name, Name),
  claims: [(StreetSide, Ranged<Claim>)],
  renames: Renames,
) -> Bool {
  any (at, _) in claims { street == (at.town, renames.name_today(at.town, at.street)) }
}

spec fn is_in_stretch(street: (Name, Name), stretches: [Stretch], renames: Renames) -> Bool {
  any stretch in stretches {
    any name in stretch.names {
      street == (name.town, renames.name_today(name.town, name.street))
    }
  }
}
