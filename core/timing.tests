fn lines(start: Size, end: Size) -> Lines { Lines { start, end } }

fn passage(left: (Size, Size), right: (Size, Size)) -> Passage {
  Passage { left: lines(left.0, left.1), right: lines(right.0, right.1) }
}

test "a bubble's lines are between those of the two bars" {
  tilted = passage((100, 112), (120, 132))
  expect tilted.whole() == lines(100, 132)
  expect tilted.span_at(0.0) == Span { start: 0.0, end: 12.0 }
  expect tilted.span_at(0.375) == Span { start: 7.5, end: 19.5 }
  expect tilted.span_at(1.0) == Span { start: 20.0, end: 32.0 }
  expect passage((120, 132), (100, 112)).span_at(0.375) == Span { start: 12.5, end: 24.5 }
}

test "a span covers part of the lines at its ends" {
  span = Span { start: 1.25, end: 3.5 }
  expect span.lines() == lines(1, 4)
  expect List.filled_by(5, line => span.share_of(line)) == [0.0, 0.75, 1.0, 0.5, 0.0]
}

test "a bubble always has some lines, inside the passage" (row: Passage, a: u8, b: u8) {
  if row.whole().size() > 1 << 24 { return }  // The reader never keeps a longer row.
  found = row.span_at(F64(a) / F64(Int(a) + b + 1)).lines()
  expect 0 <= found.start < found.end <= row.whole().size()
}

test "a steady row is trusted, even if the paper has sped up" {
  first = passage((100, 112), (120, 132))
  expect first.can_follow(none)
  faster = passage((124, 134), (141, 151))
  expect faster.can_follow(first)
}

test "a slightly tilted first row is trusted, like a steady second one" {
  first = passage((76, 88), (80, 92))
  expect first.can_follow(none)
  second = passage((100, 112), (104, 116))
  expect second.can_follow(first)
}

test "two equal stalls don't pass for a steady row" {
  expect not passage((100, 135), (139, 174)).can_follow(passage((76, 88), (92, 104)))

  // As a first row, it's only found out by the second.
  expect not passage((160, 172), (169, 181)).can_follow(passage((100, 130), (127, 157)))
}

test "a bar that's out of place is refused" {
  expect not passage((100, 112), (99, 111)).can_follow(passage((76, 88), (80, 92)))

  // A change of speed doesn't excuse it.
  expect not passage((100, 118), (109, 127)).can_follow(passage((76, 88), (70, 82)))
}

test "a row that slipped is trusted if both bars were under the sensors together" {
  before = passage((76, 88), (80, 92))
  expect passage((100, 142), (134, 146)).can_follow(before)
  expect passage((100, 142), (134, 146)).can_follow(none)

  // The bars took equally long, since the paper stalled once for each.
  expect not passage((100, 182), (174, 256)).can_follow(before)
  expect passage((100, 182), (174, 186)).can_follow(before)
}

test "a slip is refused if the tilt leaves too little of the row" {
  expect not passage((100, 142), (139, 151)).can_follow(none)
  expect not passage((100, 112), (130, 142)).can_follow(passage((76, 88), (90, 102)))
}

test "a row that contradicts a steeply tilted one is refused" {
  expect not passage((100, 112), (104, 116)).can_follow(passage((60, 72), (80, 92)))
}
