// Why cutting the items at the ends of the stretches gives each house just what's said about it.
part of groups

spec fn is_added<T: Equal>(
  after: Groups<T>,
  before: Groups<T>,
  aliases: [Alias],
  item: Ranged<T>,
) -> Bool {
  (every at, _ in after {
    before.has(at) or any alias in aliases { alias.value == at }
  })
    and every at: StreetSide {
      every lot: Int {
        every value: T {
          is_in(after, at, value, lot)
            == (is_in(before, at, value, lot)
              or (item.value == value and item.span.has(lot) and joins.has_alias(aliases, at, lot)))
        }
      }
    }
}

// Each side's own claims and agreements give its addresses the answers of the rules.
pub proof fn follows_the_rules(grouped: Grouped) {
  spec given = grouped.given

  claim every at: StreetSide {
    every lot: Int {
      (every station: Station {
        rules.should_respond(
          station,
          lot,
          grouped.claims_on(at),
          grouped.agreements_on(at),
          given.roster,
        ) == given.responds(station, at, lot)
      })
        and every kind: Kind {
          rules.should_report(
            kind,
            lot,
            grouped.claims_on(at),
            grouped.agreements_on(at),
            given.roster,
          ) == given.should_find(kind, at, lot)
        }
    }
  } by {
    agrees_with_items(given, grouped.claims, given.claims, at, lot)
    agrees_with_items(given, grouped.agreements, given.agreements, at, lot)
    rules.goes_by_the_lot(
      lot,
      grouped.claims_on(at),
      grouped.agreements_on(at),
      given.claims_at(at, lot),
      given.agreements_at(at, lot),
      given.roster,
    )
    has_same_gaps(given, grouped.claims, grouped.agreements_on(at), at, lot)
  }
}

pub proof fn agrees_with_items<T: Equal>(
  given: Given,
  groups: Groups<T>,
  items: [(StreetSide, Ranged<T>)],
  place: StreetSide,
  lot: Int,
) {
  require are_grouped(groups, items, given.stretches, given.renames)
  claim sweep.agree_at(groups.get(place) else [], given.about(items, place, lot), lot)

  prove every value: T {
    is_in(groups, place, value, lot) == sweep.says(given.about(items, place, lot), value, lot)
  }
}

proof fn has_same_gaps(
  given: Given,
  groups: Groups<Claim>,
  agreements: [Ranged<Agreement>],
  place: StreetSide,
  lot: Int,
) {
  require are_grouped(groups, given.claims, given.stretches, given.renames)
  claim rules.should_report(:gap, lot, groups.get(place) else [], agreements, given.roster)
    == given.is_gap(place, lot)

  group = groups.get(place) else []
  prove every other: Int {
    given.is_listed(place, other) == any item in group { item.span.has(other) }
  } by {
    agrees_with_items(given, groups, given.claims, place, other)
  }

  prove every item in group {
    given.is_listed(place, item.span.start) and given.is_listed(place, item.span.end - 1)
  }
}
