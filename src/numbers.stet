// House numbers, and ranges of them on one side of a street.
//
// The numbers on a side go up in twos, which makes neighbors and gaps awkward to work with. So the
// rest of the program counts in lots: number n is lot n / 2 of its side, and the lots of a side are
// consecutive. A side and a lot together give the number back.
import json { Json }

pub type HouseNumber = Int where it >= 0
pub type Side = odd | even
pub Side is Json

// Every house number's lot is below this.
const lot_limit = Int.max_value() / 2 + 1

pub type Lot = Int where 0 <= it <= lot_limit

// A count of house numbers on one side.
pub type GapSize = Int where it >= 0

// The lots from `start` up to `end`, which isn't included.
pub data Span { start: Lot, end: Lot } where start < end

pub fn Span.has(self, lot: Int) -> Bool { @start <= lot < @end }

pub const all_lots = Span { start: 0, end: lot_limit }

// Returns the lots that are in both spans, or none if there are none.
pub fn Span.overlap(self, other: Span) -> Span? {
  claim every lot: Int {
    (result is some(both) and both.has(lot)) == (@has(lot) and other.has(lot))
  }

  (start, end) = (max(@start, other.start), min(@end, other.end))
  if start < end { Span { start, end } } else { none }
}

pub fn side_of(number: HouseNumber) -> Side {
  claim (result is :even) == (number % 2 == 0)

  if number % 2 == 1 { :odd } else { :even }
}

pub fn Side.number_at(self, lot: Lot) -> HouseNumber {
  require lot < lot_limit
  claim side_of(result) == self and result / 2 == lot

  lot * 2 + if self is :odd { 1 } else { 0 }
}

pub fn Span.first_number(self, side: Side) -> HouseNumber { side.number_at(@start) }
pub fn Span.last_number(self, side: Side) -> HouseNumber { side.number_at(@end - 1) }

// Returns the lots of a side's numbers between two ends, or none if it has no number there. The
// ends may come in either order, as they do when a county draws a segment the other way round.
pub fn span_between(side: Side, from: HouseNumber, to: HouseNumber) -> Span? {
  claim every number: HouseNumber {
    if side_of(number) == side {
      (result is some(span) and span.has(number / 2))
        == (from <= number <= to or to <= number <= from)
    }
  }

  (low, high) = (min(from, to), max(from, to))
  (start, end) = match side {
    :odd => (low / 2, high.ceil_div(2))
    :even => (low.ceil_div(2), high / 2 + 1)
  }

  if start < end { Span { start, end } } else { none }
}

// Like `span_between`, for a range that's meant to be all on one side. It's none if either end is
// on the other side, since there's no telling whether the end or the side is the mistake.
pub fn span_on(side: Side, from: HouseNumber, to: HouseNumber) -> Span? {
  claim (result is not none) == (side_of(from) == side and side_of(to) == side)
  claim if result is some(span) {
    span.first_number(side) == min(from, to) and span.last_number(side) == max(from, to)
  }

  if side_of(from) != side or side_of(to) != side { return none }
  span_between(side, from, to)
}

// Which of the numbers between two ends a range has.
pub type Parity = odd | even | both

pub fn parity_of(number: HouseNumber) -> Parity {
  if side_of(number) is :odd { :odd } else { :even }
}

// Returns a range's lots on each of its sides, or none if an end doesn't have its parity.
pub fn Parity.spans(self, from: HouseNumber, to: HouseNumber) -> List<(Side, Span)>? {
  side: Side = match self {
    :both => return Side.all.filter_map(side => (side, try span_between(side, from, to)))
    :odd => :odd
    :even => :even
  }

  [(side, try span_on(side, from, to))]
}
