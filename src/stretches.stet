// Runs of houses that go by several names, as those on a border road do.
part proofs/stretches

import ./dispatch { StreetSide }
import ./names { Name }
import ./numbers { Side, Span }
import ./renames { Renames }

// Each number in `spans` is one house under all the names.
pub data Stretch { id: Text, spans: List<(Side, Span)>, names: List<StretchName> }

// It may be a former name. No county is expected to list one that's only used by callers.
pub data StretchName { town: Name, street: Name, callers_only: Bool = false }

// Returns a side of the street, under its name today.
pub fn StretchName.place(self, side: Side, renames: Renames) -> StreetSide {
  claim result.town == @town and result.side == side
  claim result.street == renames.name_today(@town, @street)

  renames.current(StreetSide { town: @town, street: @street, side })
}

// ## The rules, for one number at a time

pub spec fn Stretch.covers(self, side: Side, lot: Int) -> Bool {
  any (on, span) in @spans { on == side and span.has(lot) }
}

// Whether it has the lot under both of these current names.
pub spec fn Stretch.has(self, a: StreetSide, b: StreetSide, lot: Int, renames: Renames) -> Bool {
  @covers(a.side, lot)
    and (any name in @names { name.place(a.side, renames) == a })
    and any name in @names { name.place(a.side, renames) == b }
}

pub spec fn share(
  a: StreetSide,
  b: StreetSide,
  lot: Int,
  stretches: [Stretch],
  renames: Renames,
) -> Bool {
  any stretch in stretches { stretch.has(a, b, lot, renames) }
}

// Whether `others` has each of these stretches that covers the lot.
pub spec fn are_among(these: [Stretch], others: [Stretch], side: Side, lot: Int) -> Bool {
  every stretch in these {
    if stretch.covers(side, lot) { others.has(stretch) }
  }
}

// Whether the lot is one house under both names, because they're the same or stretches lead from
// one to the other.
pub spec fn are_joined(
  a: StreetSide,
  b: StreetSide,
  lot: Int,
  stretches: [Stretch],
  renames: Renames,
) -> Bool {
  opaque
  any steps: Steps { are_within(steps.count, a, b, lot, stretches, renames) }
}

spec data Steps { count: Int }

spec fn are_within(
  steps: Int,
  a: StreetSide,
  b: StreetSide,
  lot: Int,
  stretches: [Stretch],
  renames: Renames,
) -> Bool {
  if steps <= 0 { return a == b }
  any via: StreetSide {
    are_within(steps - 1, a, via, lot, stretches, renames)
      and share(via, b, lot, stretches, renames)
  }
}
