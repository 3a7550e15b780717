// Why following the links reaches just the names that the stretches join.
part of joins

spec fn is_link(links: Links, a: StreetSide, b: StreetSide, lot: Int) -> Bool {
  links.get(a) is some(aliases) and has_alias(aliases, b, lot)
}

spec fn are_ends(
  one: stretches.StretchName,
  other: stretches.StretchName,
  a: StreetSide,
  b: StreetSide,
  renames: Renames,
) -> Bool {
  (one.place(a.side, renames) == a and other.place(a.side, renames) == b)
    or (other.place(a.side, renames) == a and one.place(a.side, renames) == b)
}

// Whether the stretch has the lot, and these are its first name and another.
spec fn ties(stretch: Stretch, a: StreetSide, b: StreetSide, lot: Int, renames: Renames) -> Bool {
  stretch.covers(a.side, lot) and any i in 1..stretch.names.size {
    are_ends(stretch.names[0], stretch.names[i], a, b, renames)
  }
}

spec fn are_links_of(links: Links, stretches: [Stretch], renames: Renames) -> Bool {
  every a: StreetSide {
    every b: StreetSide {
      every lot: Int {
        is_link(links, a, b, lot) == any stretch in stretches { ties(stretch, a, b, lot, renames) }
      }
    }
  }
}

spec fn is_reached(reached: Map<StreetSide, Lots>, place: StreetSide, lot: Int) -> Bool {
  reached.get(place) is some(found) and found.has(lot)
}

spec fn is_grown_by(
  after: Map<StreetSide, Lots>,
  before: Map<StreetSide, Lots>,
  added: [Alias],
  grown: Set<StreetSide>,
) -> Bool {
  every place: StreetSide {
    every lot: Int {
      is_reached(after, place, lot)
          == (is_reached(before, place, lot) or has_alias(added, place, lot))
        and (grown.has(place) or is_reached(after, place, lot) == is_reached(before, place, lot))
    }
  }
}

proof fn start_is_joined(joins: Joins, start: StreetSide) {
  claim every lot: Int {
    are_joined(start, start, lot, joins.stretches, joins.renames)
  }
}

proof fn links_keep_joined(joins: Joins, start: StreetSide) {
  claim every a: StreetSide {
    every b: StreetSide {
      every lot: Int {
        if are_joined(start, a, lot, joins.stretches, joins.renames)
            and is_link(joins.links, a, b, lot) {
          are_joined(start, b, lot, joins.stretches, joins.renames)
        }
      }
    }
  } by {
    stretches.goes_on(start, a, b, lot, joins.stretches, joins.renames)
  }
}

// Whether no link on this lot leads out of the group.
spec fn is_closed(group: [StreetSide], links: Links, lot: Int) -> Bool {
  every a in group {
    every b: StreetSide {
      if is_link(links, a, b, lot) { group.has(b) }
    }
  }
}

proof fn holds_all_joined(
  joins: Joins,
  group: [StreetSide],
  start: StreetSide,
  place: StreetSide,
  lot: Int,
) {
  require group.has(start), is_closed(group, joins.links, lot)
  claim if are_joined(start, place, lot, joins.stretches, joins.renames) { group.has(place) }

  prove every a in group {
    every b: StreetSide {
      every stretch in joins.stretches {
        if stretch.has(a, b, lot, joins.renames) { group.has(b) }
      }
    }
  } by {
    hub = stretch.names[0].place(a.side, joins.renames)
    prove hub == a or is_link(joins.links, a, hub, lot)
    prove hub == b or ties(stretch, hub, b, lot, joins.renames)
  }

  stretches.stays_in(group, start, place, lot, joins.stretches, joins.renames)
}
