// Runs of houses that go by several names, as those on a border road do.
import ./dispatch { StreetSide }
import ./names { Name }
import ./numbers { Side, Span }
import ./renames { Renames }

// Each number in `spans` is one house under all the names.
pub data Stretch { id: Text, spans: List<(Side, Span)>, names: List<StretchName> }

// It may be a former name. No county is expected to list one that's only used by callers.
pub data StretchName { town: Name, street: Name, callers_only: Bool = false }

// Returns a side of the street, under its name today.
pub fn StretchName.place(self, side: Side, renames: Renames) -> StreetSide {
  renames.current(StreetSide { town: @town, street: @street, side })
}

pub spec fn Stretch.covers(self, side: Side, lot: Int) -> Bool {
  any (on, span) in @spans { on == side and span.has(lot) }
}
