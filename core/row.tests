test "the bounds hold a bubble, whatever is in its hidden lines" (seen: u8, hidden: u8, lines: u8) {
  lost = Int(lines) % 21
  on_paper = ((20 - lost) * seen + lost * hidden) / 20
  bounds = with_hidden(Bounds { low: seen, high: seen }, F64(lost) / 20.0)
  expect bounds.low <= on_paper <= bounds.high
}

test "the bounds are no wider than white or black in the hidden lines would make them" {
  seen = Bounds { low: 100, high: 180 }
  expect with_hidden(seen, 0.0) == seen
  expect with_hidden(seen, 0.2) == Bounds { low: 80, high: 195 }
  expect with_hidden(seen, 1.0) == Bounds { low: 0, high: 255 }
}
