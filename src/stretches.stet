// Runs of houses that go by several names, as those on a border road do.
import ./names { Name }
import ./numbers { Side, Span }

// Each number in `spans` is one house under all the names.
pub data Stretch { id: Text, spans: List<(Side, Span)>, names: List<StretchName> }

// It may be a former name. No county is expected to list one that's only used by callers.
pub data StretchName { town: Name, street: Name, callers_only: Bool = false }

pub spec fn Stretch.covers(self, side: Side, lot: Int) -> Bool {
  any (on, span) in @spans { on == side and span.has(lot) }
}
