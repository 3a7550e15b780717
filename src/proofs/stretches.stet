// What follows from joining names a step at a time.
part of stretches

proof fn is_witness(
  steps: Steps,
  a: StreetSide,
  b: StreetSide,
  lot: Int,
  stretches: [Stretch],
  renames: Renames,
) {
  require are_within(steps.count, a, b, lot, stretches, renames)
  claim are_joined(a, b, lot, stretches, renames)
}

pub proof fn goes_on(
  a: StreetSide,
  b: StreetSide,
  c: StreetSide,
  lot: Int,
  stretches: [Stretch],
  renames: Renames,
) {
  require are_joined(a, b, lot, stretches, renames), share(b, c, lot, stretches, renames)
  claim are_joined(a, c, lot, stretches, renames)

  prove every steps: Steps {
    if are_within(steps.count, a, b, lot, stretches, renames) {
      are_joined(a, c, lot, stretches, renames)
    }
  } by {
    prove are_within(max(steps.count, 0), a, b, lot, stretches, renames)
    is_witness(Steps { count: max(steps.count, 0) + 1 }, a, c, lot, stretches, renames)
  }
}

spec fn is_closed(group: [StreetSide], lot: Int, stretches: [Stretch], renames: Renames) -> Bool {
  every a in group {
    every b: StreetSide {
      if share(a, b, lot, stretches, renames) { group.has(b) }
    }
  }
}

// A group that no stretch leads out of has every name that's joined to one of its own.
pub proof fn stays_in(
  group: [StreetSide],
  a: StreetSide,
  b: StreetSide,
  lot: Int,
  stretches: [Stretch],
  renames: Renames,
) {
  require group.has(a), is_closed(group, lot, stretches, renames)
  claim if are_joined(a, b, lot, stretches, renames) { group.has(b) }

  prove every steps: Steps {
    if are_within(steps.count, a, b, lot, stretches, renames) { group.has(b) }
  } by {
    stays_in_for(steps.count, group, a, b, lot, stretches, renames)
  }
}

proof fn stays_in_for(
  steps: Int,
  group: [StreetSide],
  a: StreetSide,
  b: StreetSide,
  lot: Int,
  stretches: [Stretch],
  renames: Renames,
) {
  require group.has(a), is_closed(group, lot, stretches, renames)
  claim if are_within(steps, a, b, lot, stretches, renames) { group.has(b) }

  if steps > 0 {
    prove every via: StreetSide {
      if are_within(steps - 1, a, via, lot, stretches, renames) { group.has(via) }
    } by {
      stays_in_for(steps - 1, group, a, via, lot, stretches, renames)
    }
  }
}

// Joined names are on one side, and a stretch never leads to a former name.
pub proof fn stays_on_side(
  a: StreetSide,
  b: StreetSide,
  lot: Int,
  stretches: [Stretch],
  renames: Renames,
) {
  claim if are_joined(a, b, lot, stretches, renames) {
    a.side == b.side and (a == b or not renames.latest.has((b.town, b.street)))
  }

  prove every steps: Steps {
    if are_within(steps.count, a, b, lot, stretches, renames) {
      a.side == b.side and (a == b or not renames.latest.has((b.town, b.street)))
    }
  } by {
    stays_on_side_for(steps.count, a, b, lot, stretches, renames)
  }
}

proof fn stays_on_side_for(
  steps: Int,
  a: StreetSide,
  b: StreetSide,
  lot: Int,
  stretches: [Stretch],
  renames: Renames,
) {
  claim if are_within(steps, a, b, lot, stretches, renames) {
    a.side == b.side and (a == b or not renames.latest.has((b.town, b.street)))
  }

  if steps > 0 {
    prove every via: StreetSide {
      if are_within(steps - 1, a, via, lot, stretches, renames) { a.side == via.side }
    } by {
      stays_on_side_for(steps - 1, a, via, lot, stretches, renames)
    }
  }
}

// Whatever is joined to one of a house's names is joined to the others.
pub proof fn is_one_house(
  from: StreetSide,
  a: StreetSide,
  b: StreetSide,
  lot: Int,
  stretches: [Stretch],
  renames: Renames,
) {
  require are_joined(a, b, lot, stretches, renames)
  claim are_joined(from, a, lot, stretches, renames) == are_joined(from, b, lot, stretches, renames)

  prove every steps: Steps {
    if are_within(steps.count, a, b, lot, stretches, renames) {
      are_joined(from, a, lot, stretches, renames) == are_joined(from, b, lot, stretches, renames)
    }
  } by {
    is_one_house_for(steps.count, from, a, b, lot, stretches, renames)
  }
}

proof fn is_one_house_for(
  steps: Int,
  from: StreetSide,
  a: StreetSide,
  b: StreetSide,
  lot: Int,
  stretches: [Stretch],
  renames: Renames,
) {
  require are_within(steps, a, b, lot, stretches, renames)
  claim are_joined(from, a, lot, stretches, renames) == are_joined(from, b, lot, stretches, renames)

  if steps > 0 {
    prove every via: StreetSide {
      if are_within(steps - 1, a, via, lot, stretches, renames)
          and share(via, b, lot, stretches, renames) {
        are_joined(from, a, lot, stretches, renames) == are_joined(from, b, lot, stretches, renames)
      }
    } by {
      is_one_house_for(steps - 1, from, a, via, lot, stretches, renames)
      if are_joined(from, via, lot, stretches, renames) {
        goes_on(from, via, b, lot, stretches, renames)
      }

      if are_joined(from, b, lot, stretches, renames) {
        goes_on(from, b, via, lot, stretches, renames)
      }
    }
  }
}

// Only the stretches that have the lot on this side matter, and not their order or their repeats.
pub proof fn needs_only_covering(
  a: StreetSide,
  b: StreetSide,
  lot: Int,
  one: [Stretch],
  other: [Stretch],
  renames: Renames,
) {
  require are_among(one, other, b.side, lot)
  claim if are_joined(a, b, lot, one, renames) { are_joined(a, b, lot, other, renames) }

  prove every steps: Steps {
    if are_within(steps.count, a, b, lot, one, renames) {
      are_within(steps.count, a, b, lot, other, renames)
    }
  } by {
    needs_only_covering_for(steps.count, a, b, lot, one, other, renames)
  }
}

proof fn needs_only_covering_for(
  steps: Int,
  a: StreetSide,
  b: StreetSide,
  lot: Int,
  one: [Stretch],
  other: [Stretch],
  renames: Renames,
) {
  require are_among(one, other, b.side, lot)
  claim if are_within(steps, a, b, lot, one, renames) {
    are_within(steps, a, b, lot, other, renames)
  }

  if steps > 0 {
    prove every via: StreetSide {
      if are_within(steps - 1, a, via, lot, one, renames) and share(via, b, lot, one, renames) {
        are_within(steps - 1, a, via, lot, other, renames) and share(via, b, lot, other, renames)
      }
    } by {
      needs_only_covering_for(steps - 1, a, via, lot, one, other, renames)
    }
  }
}

pub proof fn none_joins(a: StreetSide, b: StreetSide, lot: Int, renames: Renames) {
  claim are_joined(a, b, lot, [], renames) == (a == b)
}

pub proof fn goes_both_ways(
  a: StreetSide,
  b: StreetSide,
  lot: Int,
  stretches: [Stretch],
  renames: Renames,
) {
  claim are_joined(a, b, lot, stretches, renames) == are_joined(b, a, lot, stretches, renames)

  if are_joined(a, b, lot, stretches, renames) { is_one_house(b, a, b, lot, stretches, renames) }
  if are_joined(b, a, lot, stretches, renames) { is_one_house(a, b, a, lot, stretches, renames) }
}

// Whether `kept` has each of `these` that leads on, at `other_lot`, from a name of the house at
// `lot`, and each only leads to another of that house's names.
pub spec fn keeps_connected(
  start: StreetSide,
  lot: Int,
  other_lot: Int,
  these: [Stretch],
  kept: [Stretch],
  stretches: [Stretch],
  renames: Renames,
) -> Bool {
  every stretch in these {
    every a: StreetSide {
      every b: StreetSide {
        if are_joined(start, a, lot, stretches, renames) and stretch.has(a, b, other_lot, renames) {
          kept.has(stretch) and are_joined(start, b, lot, stretches, renames)
        }
      }
    }
  }
}

pub proof fn needs_only_connected(
  start: StreetSide,
  name: StreetSide,
  lot: Int,
  other_lot: Int,
  these: [Stretch],
  kept: [Stretch],
  stretches: [Stretch],
  renames: Renames,
) {
  require keeps_connected(start, lot, other_lot, these, kept, stretches, renames)
  claim if are_joined(start, name, other_lot, these, renames) {
    are_joined(start, name, other_lot, kept, renames)
  }

  prove every steps: Steps {
    if are_within(steps.count, start, name, other_lot, these, renames) {
      are_within(steps.count, start, name, other_lot, kept, renames)
    }
  } by {
    needs_only_connected_for(
      steps.count, start, name, lot, other_lot, these, kept, stretches, renames,
    )
  }
}

proof fn needs_only_connected_for(
  steps: Int,
  start: StreetSide,
  name: StreetSide,
  lot: Int,
  other_lot: Int,
  these: [Stretch],
  kept: [Stretch],
  stretches: [Stretch],
  renames: Renames,
) {
  require keeps_connected(start, lot, other_lot, these, kept, stretches, renames)
  claim if are_within(steps, start, name, other_lot, these, renames) {
    are_within(steps, start, name, other_lot, kept, renames)
      and are_joined(start, name, lot, stretches, renames)
  }

  if steps > 0 {
    prove every via: StreetSide {
      if are_within(steps - 1, start, via, other_lot, these, renames)
          and share(via, name, other_lot, these, renames) {
        are_within(steps - 1, start, via, other_lot, kept, renames)
          and share(via, name, other_lot, kept, renames)
          and are_joined(start, name, lot, stretches, renames)
      }
    } by {
      needs_only_connected_for(
        steps - 1,
        start,
        via,
        lot,
        other_lot,
        these,
        kept,
        stretches,
        renames,
      )
    }
  }
}
