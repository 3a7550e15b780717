// Why cutting the items at the ends of the stretches gives each house just what's said about it.
part of assemble

spec fn is_in<T: Equal>(groups: Groups<T>, place: StreetSide, value: T, lot: Int) -> Bool {
  groups.get(place) is some(group) and sweep.says(group, value, lot)
}

spec fn are_grouped<T: Equal>(
  groups: Groups<T>,
  items: [(StreetSide, Ranged<T>)],
  declared: [Stretch],
  renames: Renames,
) -> Bool {
  every place: StreetSide {
    every lot: Int {
      every value: T {
        is_in(groups, place, value, lot) == any (at, item) in items {
          item.value == value
            and item.span.has(lot)
            and are_joined(renames.current(at), place, lot, declared, renames)
        }
      }
    }
  }
}

spec fn is_added<T: Equal>(
  after: Groups<T>,
  before: Groups<T>,
  aliases: [Alias],
  item: Ranged<T>,
) -> Bool {
  (every at, _ in after {
    before.has(at) or any alias in aliases { alias.value == at }
  })
    and every at: StreetSide {
      every lot: Int {
        every value: T {
          is_in(after, at, value, lot)
            == (is_in(before, at, value, lot)
              or (item.value == value and item.span.has(lot) and joins.has_alias(aliases, at, lot)))
        }
      }
    }
}

proof fn follows_the_items(
  given: Given,
  claims_on: Groups<Claim>,
  agreements_on: Groups<Agreement>,
) {
  require are_grouped(claims_on, given.claims, given.stretches, given.renames)
  require are_grouped(agreements_on, given.agreements, given.stretches, given.renames)
  claim every at: StreetSide {
    every lot: Int {
      (every station: Station {
        rules.should_respond(
          station,
          lot,
          claims_on.get(at) else [],
          agreements_on.get(at) else [],
          given.roster,
        )
          == rules.should_respond(
            station,
            lot,
            given.claims_at(at, lot),
            given.agreements_at(at, lot),
            given.roster,
          )
      })
        and every kind: Kind {
          rules.should_report(
            kind,
            lot,
            claims_on.get(at) else [],
            agreements_on.get(at) else [],
            given.roster,
          ) == given.should_find(kind, at, lot)
        }
    }
  } by {
    agrees_with_items(given, claims_on, given.claims, at, lot)
    agrees_with_items(given, agreements_on, given.agreements, at, lot)
    rules.goes_by_the_lot(
      lot,
      claims_on.get(at) else [],
      agreements_on.get(at) else [],
      given.claims_at(at, lot),
      given.agreements_at(at, lot),
      given.roster,
    )
    has_same_gaps(given, claims_on, agreements_on.get(at) else [], at, lot)
  }
}

proof fn agrees_with_items<T: Equal>(
  given: Given,
  groups: Groups<T>,
  items: [(StreetSide, Ranged<T>)],
  place: StreetSide,
  lot: Int,
) {
  require are_grouped(groups, items, given.stretches, given.renames)
  claim sweep.agree_at(groups.get(place) else [], given.about(items, place, lot), lot)

  prove every value: T {
    is_in(groups, place, value, lot) == sweep.says(given.about(items, place, lot), value, lot)
  }
}

proof fn has_same_gaps(
  given: Given,
  groups: Groups<Claim>,
  agreements: [Ranged<Agreement>],
  place: StreetSide,
  lot: Int,
) {
  require are_grouped(groups, given.claims, given.stretches, given.renames)
  claim rules.should_report(:gap, lot, groups.get(place) else [], agreements, given.roster)
    == given.is_gap(place, lot)

  group = groups.get(place) else []
  prove every other: Int {
    given.is_listed(place, other) == any item in group { item.span.has(other) }
  } by {
    agrees_with_items(given, groups, given.claims, place, other)
  }

  prove every item in group {
    given.is_listed(place, item.span.start) and given.is_listed(place, item.span.end - 1)
  }
}
