// Lays two sets of ranges over each other, and cuts them wherever one starts or ends. Finding
// conflicts and finding changes both start from these pieces.
import ./numbers { Lot, Span }

// Something that applies to a range of lots.
pub data Ranged<T> { span: Span, value: T }

// A range in which nothing starts or ends, with everything from each set that covers it.
pub data Piece<A, B> { span: Span, first: List<Ranged<A>>, second: List<Ranged<B>> }

// Whether `found` has just those of the items that cover the span, and no other item reaches into
// it.
pub spec fn are_covering<T: Equal>(found: [Ranged<T>], items: [Ranged<T>], span: Span) -> Bool {
  (every item in found {
    items.has(item) and item.span.start <= span.start and span.end <= item.span.end
  })
    and every item in items {
      found.has(item) or item.span.end <= span.start or span.end <= item.span.start
    }
}

pub spec fn says<T: Equal>(items: [Ranged<T>], value: T, lot: Int) -> Bool {
  any item in items { item.span.has(lot) and item.value == value }
}

// Whether the same things apply to the lot in both sets, however their ranges are cut.
pub spec fn agree_at<T: Equal>(one: [Ranged<T>], other: [Ranged<T>], lot: Int) -> Bool {
  (every item in one {
    if item.span.has(lot) { says(other, item.value, lot) }
  })
    and every item in other {
      if item.span.has(lot) { says(one, item.value, lot) }
    }
}

// Returns consecutive pieces, from lot 0 to the end of the last range. The ranges can be in any
// order.
pub fn overlay<A: Copy + Equal, B: Copy + Equal>(
  first: [Ranged<A>],
  second: [Ranged<B>],
) -> List<Piece<A, B>> {
  claim every piece in result {
    are_covering(piece.first, first, piece.span) and are_covering(piece.second, second, piece.span)
  }

  claim are_consecutive(result)
  claim every item in first { item.span.end <= end_of(result) }
  claim every item in second { item.span.end <= end_of(result) }

  var pieces = List<Piece<A, B>>(), start: Lot = 0
  var one = Cursor.new(first), other = Cursor.new(second)
  loop {
    invariant one.is_at(start, first) and other.is_at(start, second)
    invariant are_consecutive(pieces) and end_of(pieces) == start
    invariant every piece in pieces {
      are_covering(piece.first, first, piece.span)
        and are_covering(piece.second, second, piece.span)
    }

    end = earlier(one.next_edge(), other.next_edge()) else return pieces
    pieces.push(Piece { span: Span { start, end }, first: one.open, second: other.open })
    one.move_to(end)
    other.move_to(end)
    start = end
  }
}

pub spec fn are_consecutive<A, B>(pieces: [Piece<A, B>]) -> Bool {
  every i in 0..pieces.size {
    pieces[i].span.start == if i == 0 { 0 } else { pieces[i - 1].span.end }
  }
}

pub spec fn end_of<A, B>(pieces: [Piece<A, B>]) -> Int {
  if pieces.size == 0 { 0 } else { pieces[pieces.size - 1].span.end }
}

// Like a piece, for just one set of ranges.
pub data Zone<T> { span: Span, items: List<Ranged<T>> }

// Returns consecutive zones that have every lot, including those beyond the last range.
pub fn zones_of<T: Copy + Equal>(items: [Ranged<T>]) -> List<Zone<T>> {
  claim every zone in result { are_covering(zone.items, items, zone.span) }
  claim are_consecutive_zones(result) and end_of_zones(result) == numbers.all_lots.end

  var zones = List<Zone<T>>(), start: Lot = 0, cursor = Cursor.new(items)
  while start < numbers.all_lots.end {
    invariant cursor.is_at(start, items)
    invariant are_consecutive_zones(zones) and end_of_zones(zones) == start

    end = cursor.next_edge() else numbers.all_lots.end
    zones.push(Zone { span: Span { start, end }, items: cursor.open })
    cursor.move_to(end)
    start = end
  }

  zones
}

pub spec fn are_consecutive_zones<T>(zones: [Zone<T>]) -> Bool {
  every i in 0..zones.size {
    zones[i].span.start == if i == 0 { 0 } else { zones[i - 1].span.end }
  }
}

pub spec fn end_of_zones<T>(zones: [Zone<T>]) -> Int {
  if zones.size == 0 { 0 } else { zones[zones.size - 1].span.end }
}

fn earlier(a: Lot?, b: Lot?) -> Lot? {
  if a is some(x) and b is some(y) { min(x, y) } else { a else b }
}

// A position in one set of ranges. `open` has those that cover it, and `sorted[reached..]` those
// that start later.
type Cursor<T> { sorted: List<Ranged<T>>, reached: Size = 0, open: List<Ranged<T>> = [] }
  claim @reached <= @sorted.size
  claim every j in 0..@sorted.size {
    every i in 0..j { @sorted[i].span.start <= @sorted[j].span.start }
  }

spec fn Cursor.is_at<T: Equal>(self, lot: Int, items: [Ranged<T>]) -> Bool {
  (every item in @sorted { items.has(item) })
    and (every item in items { @sorted.has(item) })
    and @stands_at(lot)
}

spec fn Cursor.stands_at<T: Equal>(self, lot: Int) -> Bool {
  (every item in @open { @sorted.has(item) and item.span.has(lot) }) and every i, item in @sorted {
    if i < @reached { @open.has(item) or item.span.end <= lot } else { lot < item.span.start }
  }
}

fn Cursor.new<T: Copy + Equal>(items: [Ranged<T>]) -> Cursor<T> {
  claim result.is_at(0, items)

  var cursor = Cursor { sorted: items.sorted_by(item => item.span.start) }
  cursor.move_to(0)
  cursor
}

// Returns the next lot at which a range starts or ends.
fn Cursor.next_edge(self) -> Lot? {
  earlier(@sorted.get(@reached)?.span.start, @open.min_by(item => item.span.end)?.span.end)
}

fn Cursor.move_to<T: Copy + Equal>(edit self, lot: Lot) {
  proved require every item in @open { @sorted.has(item) and item.span.start <= lot }
  proved require every i in 0..@reached { @open.has(@sorted[i]) or @sorted[i].span.end <= lot }
  claim @stands_at(lot) and identical(@sorted, old @sorted)

  while @sorted.get(@reached) is some(item) and item.span.start <= lot {
    @open.push(item)
    @reached += 1
  }

  @open.retain(item => item.span.end > lot)
}
