test "a range is the same whichever way it's drawn" (side: Side, a: HouseNumber, b: HouseNumber) {
  expect span_between(side, a, b) == span_between(side, b, a)
}

test "a range of both sides is shared out between them" {
  expect span_between(:odd, 100, 105) == span_on(:odd, 101, 105)
  expect span_between(:even, 100, 105) == span_on(:even, 100, 104)
  expect span_between(:even, 7, 7) is none
}

test "a range on one side can't end on the other" {
  expect span_on(:odd, 101, 200) is none
  expect span_on(:even, 101, 199) is none
}

test "a range has a span on each side of its parity, unless an end doesn't have that parity" {
  expect Parity.both.spans(5, 2)
    == [(:odd, Span { start: 1, end: 3 }), (:even, Span { start: 1, end: 3 })]
  expect Parity.even.spans(2, 4) == [(:even, Span { start: 1, end: 3 })]
  expect each(Parity.odd, Parity.even).spans(5, 2) is none
}

test "the smallest and largest numbers come back unchanged" {
  number = each(0, 1, Int.max_value() - 1, Int.max_value())
  side = side_of(number)
  span = span_on(side, number, number) else panic("a number is on its own side")
  expect span.first_number(side) == number and span.last_number(side) == number
}
