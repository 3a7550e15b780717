// Sorts the claims and agreements by the side of the street that they're on, so that each side can
// be worked out by itself.
part proofs/groups

import ./coverage { Station }
import ./dispatch { StreetSide }
import ./findings { Kind }
import ./joins { Alias, Joins }
import ./renames { Renames }
import ./rules { Given }
import ./stretches { Stretch, are_joined }
import ./sweep { Ranged }
import ./verdict { Agreement, Claim }

pub type Groups<T> = Map<StreetSide, List<Ranged<T>>>

// What's given, with the claims and agreements under every current name of their houses.
pub type Grouped {
  pub readonly given: Given,
  pub readonly claims: Groups<Claim>,
  pub readonly agreements: Groups<Agreement>,
  joined: Joins,
}
  claim are_grouped(@claims, @given.claims, @given.stretches, @given.renames)
  claim are_grouped(@agreements, @given.agreements, @given.stretches, @given.renames)
  claim every place, _ in @claims { not @given.renames.latest.has((place.town, place.street)) }
  claim identical(@joined.stretches[..], @given.stretches)
  claim identical(@joined.renames, @given.renames)

pub fn Grouped.new(given: Given) -> Grouped {
  claim identical(result.given, given)

  joined = Joins(given.stretches, given.renames)
  Grouped {
    given,
    claims: by_side(given.claims, joined),
    agreements: by_side(given.agreements, joined),
    joined,
  }
}

pub fn Grouped.claims_on(self, place: StreetSide) -> [Ranged<Claim>] { @claims.get(place) else [] }

pub fn Grouped.agreements_on(self, place: StreetSide) -> [Ranged<Agreement>] {
  @agreements.get(place) else []
}

// Groups anything else in the same way, so that what's said of a house holds under all its names.
pub fn Grouped.under_all_names<T: Copy + Equal>(
  self,
  items: [(StreetSide, Ranged<T>)],
) -> Groups<T> {
  claim are_grouped(result, items, @given.stretches, @given.renames)
  claim every place, _ in result { not @given.renames.latest.has((place.town, place.street)) }

  by_side(items, @joined)
}

// Puts each item under its street's current name, and the parts of it that stretches join under
// their other names too.
fn by_side<T: Copy + Equal>(items: [(StreetSide, Ranged<T>)], joined: Joins) -> Groups<T> {
  claim are_grouped(result, items, joined.stretches, joined.renames)
  claim every place, _ in result { not joined.renames.latest.has((place.town, place.street)) }

  var groups: Groups<T> = Map(), aliases = Map<StreetSide, List<Alias>>()
  for done, (listed, item) in items {
    invariant are_grouped(groups, items[..done], joined.stretches, joined.renames)
    invariant every at, _ in groups { not joined.renames.latest.has((at.town, at.street)) }
    invariant every at, known in aliases { joined.are_aliases_of(at, known) }

    place = joined.renames.current(listed)
    if joined.has(place) {
      known = aliases.get_or_insert_by(place, () => joined.aliases_of(place))
      prove joined.are_aliases_of(place, known)
      prove every alias in known {
        not joined.renames.latest.has((alias.value.town, alias.value.street))
      } by {
        prove joins.has_alias(known, alias.value, alias.span.start)
        stretches.stays_on_side(
          place, alias.value, alias.span.start, joined.stretches, joined.renames,
        )
      }

      add_under(edit groups, known, item)
    } else {
      groups.get_or_insert(place, []).push(item)
    }
  }

  groups
}

fn add_under<T: Copy + Equal>(edit groups: Groups<T>, aliases: [Alias], item: Ranged<T>) {
  from item

  claim is_added(groups, old groups, aliases, item)

  for done, alias in aliases {
    invariant is_added(groups, old groups, aliases[..done], item)

    span = item.span.overlap(alias.span) else continue
    groups.get_or_insert(alias.value, []).push(Ranged { span, value: item.value })
  }
}

// Adds one side's items to a list that can be grouped.
pub fn add_at<T: Copy + Equal>(
  edit found: List<(StreetSide, Ranged<T>)>,
  place: StreetSide,
  added: [Ranged<T>],
) {
  from added

  claim every at: StreetSide {
    every lot: Int {
      every value: T {
        has_value(found, at, value, lot)
          == (has_value(old found, at, value, lot)
            or (at == place and sweep.says(added, value, lot)))
      }
    }
  }

  found.append(added.map(item => (place, item)))
}

pub spec fn is_in<T: Equal>(groups: Groups<T>, place: StreetSide, value: T, lot: Int) -> Bool {
  groups.get(place) is some(group) and sweep.says(group, value, lot)
}

pub spec fn are_grouped<T: Equal>(
  groups: Groups<T>,
  items: [(StreetSide, Ranged<T>)],
  stretches: [Stretch],
  renames: Renames,
) -> Bool {
  every place: StreetSide {
    every lot: Int {
      every value: T {
        is_in(groups, place, value, lot) == any (at, item) in items {
          item.value == value
            and item.span.has(lot)
            and are_joined(renames.current(at), place, lot, stretches, renames)
        }
      }
    }
  }
}

pub spec fn has_value<T: Equal>(
  items: [(StreetSide, Ranged<T>)],
  place: StreetSide,
  value: T,
  lot: Int,
) -> Bool {
  any (at, item) in items { at == place and item.value == value and item.span.has(lot) }
}
