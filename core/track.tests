fn bars_in(darkness: [Darkness], min_lines: Int = 2) -> List<(Int, Int)> {
  var track = Track.new(), bars = List<(Int, Int)>()
  for line, level in darkness {
    if track.step(line, level, min_lines) is some(bar) { bars.push((bar.start, bar.end)) }
  }

  expect track.bars == bars.size
  bars
}

test "each stretch of ink between paper is a bar" {
  expect bars_in([20, 230, 230, 20, 230, 230, 230, 20]) == [(1, 3), (4, 7)]
}

test "the backing before and after the paper isn't a bar" {
  expect bars_in([245, 245, 20, 230, 230, 20, 245, 245]) == [(3, 5)]
}

test "a speck isn't a bar" {
  expect bars_in([20, 230, 20]) == []
  expect bars_in([20, 230, 20], min_lines: 1) == [(1, 2)]
}

test "gray neither begins nor ends a bar" {
  expect bars_in([96, 159, 159, 96, 160, 97, 160, 97, 96]) == [(4, 8)]
}
