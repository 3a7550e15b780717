// Finds the config's names that neither county lists. That's the sign of a mistyped one, which
// hides conflicts by joining nothing, or leaves a gap without the agreement that guards it.
part proofs/unlisted

import ./dispatch { StreetSide }
import ./names { Name }
import ./numbers { Span }
import ./renames { Renames }
import ./rules { Given }
import ./stretches { Stretch, StretchName }
import ./sweep { Ranged }
import ./verdict { Agreement, Claim }

pub data UnlistedName { town: Name, street: Name, source: Source }

// What in the config has the name.
pub type Source = rename | stretch(id: Text) | agreement(id: Text)

fn Source.sort_key(self) -> (Int, Str) {
  match self {
    :rename => (0, "")
    :stretch(id) => (1, id)
    :agreement(id) => (2, id)
  }
}

// It goes by the claims as the counties list them, without those that stretches add.
pub fn find(given: Given) -> List<UnlistedName> {
  claim has_right_names(result, given)

  found = of_renames(given) + of_stretches(given) + of_agreements(given)
  found.sorted_by(name => (name.town[..], name.street[..], name.source.sort_key()))
}

fn of_renames(given: Given) -> List<UnlistedName> {
  claim every found: UnlistedName {
    result.has(found) == is_unlisted_rename(found, given.claims, given.renames)
  }

  var unlisted = Set.of(given.renames.latest.map(((town, _), street) => UnlistedName {
    town,
    street,
    source: :rename,
  }))

  for done, (place, _) in given.claims {
    invariant every found: UnlistedName {
      unlisted.has(found) == is_unlisted_rename(found, given.claims[..done], given.renames)
    }

    _ = unlisted.swap_remove(UnlistedName {
      town: place.town,
      street: place.street,
      source: :rename,
    })
  }

  unlisted.keys()
}

fn of_stretches(given: Given) -> List<UnlistedName> {
  claim every found: UnlistedName {
    result.has(found) == is_unlisted_stretch(found, given.stretches, given)
  }

  if given.stretches.is_empty() { return [] }

  listed = listed_spans(given)
  var unlisted = Set<UnlistedName>()
  for done, stretch in given.stretches {
    for at, name in stretch.names {
      invariant every found: UnlistedName {
        unlisted.has(found)
          == (is_unlisted_stretch(found, given.stretches[..done], given)
            or any earlier in stretch.names[..at] {
              is_reported_as(found, stretch, earlier, given)
            })
      }

      proof is_in_listed(listed, name, stretch, given)
      if name.callers_only or has_house(name, stretch, listed, given.renames) { continue }
      street = given.renames.current_name(name.town, name.street)
      unlisted.add(UnlistedName { town: name.town, street, source: :stretch(stretch.id) })
    }
  }

  unlisted.keys()
}

fn of_agreements(given: Given) -> List<UnlistedName> {
  claim every found: UnlistedName {
    result.has(found) == is_unlisted_agreement(found, given.agreements, given)
  }

  if given.agreements.is_empty() { return [] }

  known = known_streets(given)
  var unlisted = Set<UnlistedName>()
  for done, (place, item) in given.agreements {
    invariant every found: UnlistedName {
      unlisted.has(found) == is_unlisted_agreement(found, given.agreements[..done], given)
    }

    street = given.renames.current_name(place.town, place.street)
    if known.has((place.town, street)) { continue }
    unlisted.add(UnlistedName { town: place.town, street, source: :agreement(item.value.id) })
  }

  unlisted.keys()
}

// Returns the town and the current name of each street that a county lists or a stretch has.
fn known_streets(given: Given) -> Set<(Name, Name)> {
  claim every street: (Name, Name) {
    result.has(street)
      == (is_claimed(street, given.claims, given.renames)
        or is_in_stretch(street, given.stretches, given.renames))
  }

  var known = Set<(Name, Name)>()
  for done, (place, _) in given.claims {
    invariant every street: (Name, Name) {
      known.has(street) == is_claimed(street, given.claims[..done], given.renames)
    }

    known.add((place.town, given.renames.current_name(place.town, place.street)))
  }

  for done, stretch in given.stretches {
    invariant every street: (Name, Name) {
      known.has(street)
        == (is_claimed(street, given.claims, given.renames)
          or is_in_stretch(street, given.stretches[..done], given.renames))
    }

    known.extend(
      stretch.names.map(name => (name.town, given.renames.current_name(name.town, name.street)))
    )
  }

  known
}

// What the counties list on each side of a street, under its current name.
type Listed = Map<StreetSide, List<Span>>

fn listed_spans(given: Given) -> Listed {
  claim are_spans_of(result, given.claims, given.renames)

  var listed: Listed = Map()
  for done, (place, item) in given.claims {
    invariant are_spans_of(listed, given.claims[..done], given.renames)

    listed.get_or_insert(given.renames.current(place), []).push(item.span)
  }

  listed
}

fn has_house(name: StretchName, stretch: Stretch, listed: Listed, renames: Renames) -> Bool {
  stretch.spans.any(((side, span)) => {
    listed.get(name.place(side, renames)) is some(spans)
      and spans.any(other => other.overlap(span) is not none)
  })
}

// ## The rules

pub spec fn has_right_names(unlisted: [UnlistedName], given: Given) -> Bool {
  every found: UnlistedName {
    unlisted.has(found)
      == (is_unlisted_rename(found, given.claims, given.renames)
        or is_unlisted_stretch(found, given.stretches, given)
        or is_unlisted_agreement(found, given.agreements, given))
  }
}

// What a person can rely on when no name is reported.
pub spec fn none_is_missing(given: Given) -> Bool {
  // A county lists a house under each name that renames finally lead to.
  renames_are_listed = every (town, _), name in given.renames.latest {
    any (place, _) in given.claims { place.town == town and place.street == name }
  }

  // It lists some of a stretch's numbers under each of its names that isn't only for callers.
  stretches_are_listed = every stretch in given.stretches {
    every name in stretch.names { name.callers_only or has_house_under(name, stretch, given) }
  }

  // Each agreement is on a street that a county lists or a stretch has.
  agreements_are_known = every (place, _) in given.agreements { is_known(place, given) }
  renames_are_listed and stretches_are_listed and agreements_are_known
}

// Whether renames finally lead to the name, and no house is listed under that very name.
spec fn is_unlisted_rename(
  found: UnlistedName,
  claims: [(StreetSide, Ranged<Claim>)],
  renames: Renames,
) -> Bool {
  UnlistedName { town, street, source } = found
  is_final = any (in_town, _), current in renames.latest { in_town == town and current == street }
  is_listed = any (place, _) in claims { place.town == town and place.street == street }
  source is :rename and is_final and not is_listed
}

spec fn is_unlisted_stretch(found: UnlistedName, stretches: [Stretch], given: Given) -> Bool {
  any stretch in stretches {
    any name in stretch.names { is_reported_as(found, stretch, name, given) }
  }
}

spec fn is_reported_as(
  found: UnlistedName,
  stretch: Stretch,
  name: StretchName,
  given: Given,
) -> Bool {
  found.source == :stretch(stretch.id)
    and found.town == name.town
    and found.street == given.renames.name_today(name.town, name.street)
    and not name.callers_only
    and not has_house_under(name, stretch, given)
}

// Whether a county lists any of the stretch's numbers under the name, former names included.
spec fn has_house_under(name: StretchName, stretch: Stretch, given: Given) -> Bool {
  opaque
  any (place, item) in given.claims {
    place.town == name.town
      and given.renames.name_today(place.town, place.street)
        == given.renames.name_today(name.town, name.street)
      and any lot: Int { item.span.has(lot) and stretch.covers(place.side, lot) }
  }
}

spec fn is_unlisted_agreement(
  found: UnlistedName,
  agreements: [(StreetSide, Ranged<Agreement>)],
  given: Given,
) -> Bool {
  any (place, item) in agreements {
    found.source == :agreement(item.value.id)
      and found.town == place.town
      and found.street == given.renames.name_today(place.town, place.street)
      and not is_known(place, given)
  }
}

// Whether a county lists any house on the street, or a stretch has it, former names included.
spec fn is_known(place: StreetSide, given: Given) -> Bool {
  street = (place.town, given.renames.name_today(place.town, place.street))
  is_claimed(street, given.claims, given.renames)
    or is_in_stretch(street, given.stretches, given.renames)
}

spec fn is_claimed(
  street: (Name, Name),
  claims: [(StreetSide, Ranged<Claim>)],
  renames: Renames,
) -> Bool {
  any (at, _) in claims { street == (at.town, renames.name_today(at.town, at.street)) }
}

spec fn is_in_stretch(street: (Name, Name), stretches: [Stretch], renames: Renames) -> Bool {
  any stretch in stretches {
    any name in stretch.names {
      street == (name.town, renames.name_today(name.town, name.street))
    }
  }
}
