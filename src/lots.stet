// A set of lots, kept as the longest runs that it has.
import ./numbers { Span }

// The runs are in no particular order.
pub type Lots { pub readonly runs: List<Span> = [] }

pub fn Lots.new() -> Lots { Lots {} }

pub spec fn Lots.has(self, lot: Int) -> Bool {
  any run in @runs { run.has(lot) }
}

// Returns false if it already had all the span's lots.
pub fn Lots.add(edit self, span: Span) -> Bool {
  claim every lot: Int { @has(lot) == ((old self).has(lot) or span.has(lot)) }
  claim result or self == old self

  if @runs.any(run => run.start <= span.start and span.end <= run.end) { return false }

  var merged = span
  for at, run in @runs {
    invariant every lot: Int {
      merged.has(lot)
        == (span.has(lot) or any done in @runs[..at] { touches(done, span) and done.has(lot) })
    }

    if touches(run, span) {
      merged = Span { start: min(merged.start, run.start), end: max(merged.end, run.end) }
    }
  }

  @runs.retain(run => not touches(run, span))
  @runs.push(merged)
  true
}

fn touches(a: Span, b: Span) -> Bool { a.start <= b.end and b.start <= a.end }
