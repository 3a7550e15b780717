// Why cutting the items at the ends of the stretches gives each house just what's said about it.
part of assemble

spec fn is_in<T: Equal>(groups: Groups<T>, place: StreetSide, value: T, lot: Int) -> Bool {
  groups.get(place) is some(group) and sweep.says(group, value, lot)
}

spec fn are_grouped<T: Equal>(
  groups: Groups<T>,
  items: [(StreetSide, Ranged<T>)],
  declared: [Stretch],
  renames: Renames,
) -> Bool {
  every place: StreetSide {
    every lot: Int {
      every value: T {
        is_in(groups, place, value, lot) == any (at, item) in items {
          item.value == value
            and item.span.has(lot)
            and are_joined(renames.current(at), place, lot, declared, renames)
        }
      }
    }
  }
}

spec fn is_added<T: Equal>(
  after: Groups<T>,
  before: Groups<T>,
  aliases: [Alias],
  item: Ranged<T>,
) -> Bool {
  (every at, _ in after {
    before.has(at) or any alias in aliases { alias.value == at }
  })
    and every at: StreetSide {
      every lot: Int {
        every value: T {
          is_in(after, at, value, lot)
            == (is_in(before, at, value, lot)
              or (item.value == value and item.span.has(lot) and joins.has_alias(aliases, at, lot)))
        }
      }
    }
}

proof fn follows_the_items(
  claims_on: Groups<Claim>,
  agreements_on: Groups<Agreement>,
  claims: [(StreetSide, Ranged<Claim>)],
  agreements: [(StreetSide, Ranged<Agreement>)],
  declared: [Stretch],
  renames: Renames,
  roster: Roster,
) {
  require are_grouped(claims_on, claims, declared, renames)
  require are_grouped(agreements_on, agreements, declared, renames)
  claim every at: StreetSide {
    every lot: Int {
      (every station: Station {
        rules.should_respond(
          station,
          lot,
          claims_on.get(at) else [],
          agreements_on.get(at) else [],
          roster,
        )
          == rules.should_respond(
            station,
            lot,
            about(at, lot, claims, declared, renames),
            about(at, lot, agreements, declared, renames),
            roster,
          )
      })
        and every kind: Kind {
          rules.should_report(
            kind,
            lot,
            claims_on.get(at) else [],
            agreements_on.get(at) else [],
            roster,
          ) == should_find(kind, at, lot, claims, agreements, declared, renames, roster)
        }
    }
  } by {
    agrees_with_items(claims_on, claims, at, lot, declared, renames)
    agrees_with_items(agreements_on, agreements, at, lot, declared, renames)
    rules.goes_by_the_lot(
      lot,
      claims_on.get(at) else [],
      agreements_on.get(at) else [],
      about(at, lot, claims, declared, renames),
      about(at, lot, agreements, declared, renames),
      roster,
    )
    has_same_gaps(
      claims_on,
      claims,
      agreements_on.get(at) else [],
      at,
      lot,
      declared,
      renames,
      roster,
    )
  }
}

proof fn agrees_with_items<T: Equal>(
  groups: Groups<T>,
  items: [(StreetSide, Ranged<T>)],
  place: StreetSide,
  lot: Int,
  declared: [Stretch],
  renames: Renames,
) {
  require are_grouped(groups, items, declared, renames)
  claim sweep.agree_at(groups.get(place) else [], about(place, lot, items, declared, renames), lot)

  prove every value: T {
    is_in(groups, place, value, lot)
      == sweep.says(about(place, lot, items, declared, renames), value, lot)
  }
}

proof fn has_same_gaps(
  groups: Groups<Claim>,
  claims: [(StreetSide, Ranged<Claim>)],
  agreements: [Ranged<Agreement>],
  place: StreetSide,
  lot: Int,
  declared: [Stretch],
  renames: Renames,
  roster: Roster,
) {
  require are_grouped(groups, claims, declared, renames)
  claim rules.should_report(:gap, lot, groups.get(place) else [], agreements, roster)
    == is_gap(place, lot, claims, declared, renames)

  group = groups.get(place) else []
  prove every other: Int {
    is_listed(place, other, claims, declared, renames) == any item in group { item.span.has(other) }
  } by {
    agrees_with_items(groups, claims, place, other, declared, renames)
  }

  prove every item in group {
    is_listed(place, item.span.start, claims, declared, renames)
      and is_listed(place, item.span.end - 1, claims, declared, renames)
  }
}
