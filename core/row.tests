import random
import ./track { Lines }

test "the bounds hold a bubble, whatever is in its hidden lines" (seen: u8, hidden: u8, lines: u8) {
  lost = Int(lines) % 21
  on_paper = ((20 - lost) * seen + lost * hidden) / 20
  bounds = with_hidden(Bounds { low: seen, high: seen }, F64(lost) / 20.0)
  expect bounds.low <= on_paper <= bounds.high
}

test "the bounds are no wider than white or black in the hidden lines would make them" {
  seen = Bounds { low: 100, high: 180 }
  expect with_hidden(seen, 0.0) == seen
  expect with_hidden(seen, 0.2) == Bounds { low: 80, high: 195 }
  expect with_hidden(seen, 1.0) == Bounds { low: 0, high: 255 }
}

// A row of the A4 form, whose right bar is `lag` lines behind the left, after a lurch that skipped
// some lines from `at` on.
fn passage_of(row: Int, lag: Int, at: Int, skipped: Int) -> Passage {
  ends = [0, 20, lag, lag + 20].map(end => {
    line = 100 + 40 * row + end
    if line > at { max(line - skipped, at) } else { line }
  })

  Passage {
    left: Lines { start: ends[0], end: ends[1] },
    right: Lines { start: ends[2], end: ends[3] },
  }
}

test "a bubble's darkness is within its bounds, after any lurch that takes none of its row" (
  seed: Int,
) {
  var rng = random.new(seed)
  (lag, skipped, apart) = (rng.between(-19, 19), rng.between(1, 19), rng.below(30))
  at = if rng.chance(0.5) { 140 + min(lag, 0) - skipped - apart } else { 160 + max(lag, 0) + apart }
  (before, own, after) = (
    passage_of(0, lag, at, skipped),
    passage_of(1, lag, at, skipped),
    passage_of(2, lag, at, skipped),
  )

  // Each bubble is dark above some line, or below it.
  turns = List.filled_by(20, _ => (rng.below(own.whole().size()), rng.chance(0.5)))
  sums = List.filled_by(own.whole().size() * 20, index => {
    (turn, is_dark_above) = turns[index % 20]
    u32(if (index / 20 < turn) == is_dark_above { 24 * 200 } else { 24 * 20 })
  })

  row = Row { passage: own, sums }
  on_paper = row.darkness(Layout.a4())
  neighbors: List<(Passage?, Passage?)> = [(before, after), (before, none), (none, after)]
  for (above, below) in neighbors {
    for bubble, found in row.measure(above, below, Layout.a4()) {
      expect found.low <= on_paper[bubble] <= found.high
    }
  }
}
