import ./track { Lines }

// Each run is a darkness and a number of lines.
fn lines_of(runs: [(F64, Size)]) -> List<F64> {
  runs.flat_map(((darkness, count)) => List.filled(count, darkness))
}

fn straight(runs: [(F64, Size)]) -> Bounds {
  lines = lines_of(runs)
  bar = Lines { start: 100, end: 100 + lines.size }
  seen = F64(min(lines.size, 20))
  pace = Pace { bar: seen, lag: 0.0, caution: 1.0, skipped: 20.0 - seen }
  bounds(lines, Passage { left: bar, right: bar }, pace, 0.5)
}

test "an even bubble has one darkness, however it slipped" {
  expect straight([(101.0, each(5, 20, 23, 100))]) == Bounds { low: 101, high: 101 }
}

test "the bounds hold the paper's darkness, whichever line stalled or was skipped" {
  (dark, extra) = (each(5..16), each(-3, 3, 10, 90))
  on_paper = 20 + 9 * dark
  for found in [
    straight([(20.0, 20 - dark + extra), (200.0, dark)]),
    straight([(20.0, 20 - dark), (200.0, dark + extra)]),
  ] {
    expect found.low <= on_paper <= found.high
  }
}

test "a stall on a firm mark leaves it firm" {
  expect straight([(20.0, 3), (200.0, 47)]) == Bounds { low: 161, high: 200 }
}

// The leading bar is 8 lines ahead, and the rollers stall for 30 before the other one begins.
fn tilted(runs: [(F64, Size)], is_left_first: Bool, from_leading: F64) -> Bounds {
  (leading, trailing) = (Lines { start: 100, end: 150 }, Lines { start: 138, end: 158 })
  pace = Pace { bar: 20.0, lag: 8.0, caution: 1.0, skipped: 0.0 }
  if is_left_first {
    bounds(lines_of(runs), Passage { left: leading, right: trailing }, pace, from_leading)
  } else {
    bounds(lines_of(runs), Passage { left: trailing, right: leading }, pace, 1.0 - from_leading)
  }
}

test "a stall only casts doubt on the part of a bubble that it may have been in" {
  is_left_first = each(true, false)
  expect tilted([(200.0, 38), (20.0, 20)], is_left_first, 1.0) == Bounds { low: 20, high: 20 }
  expect tilted([(200.0, 35), (20.0, 23)], is_left_first, 0.0).high == 92
}

// Of the 4 lines of bubble before the trailing bar, 3 may be white and the last may have stalled.
test "a mark that looks even isn't trusted if the stall may have been on it" {
  runs: List<(F64, Size)> = [(20.0, 7), (200.0, 31 + 12 + 4), (20.0, 4)]
  expect tilted(runs, each(true, false), 0.5).low <= (3 * 20 + 17 * 200) / 20
}

test "the bounds hold the paper's darkness if both bars were smudged, and didn't stall" {
  smudge = each(2, 3, 12)
  passage = Passage {
    left: Lines { start: 100, end: 120 + smudge },
    right: Lines { start: 108, end: 128 + smudge },
  }

  pace = Pace { bar: 20.0, lag: 8.0, caution: 1.0, skipped: 0.0 }

  // The smudges are under the bars. Next to the later one, the bubble is the 20 lines from line 8.
  expect bounds(lines_of([(20.0, 8), (200.0, 20), (20.0, smudge)]), passage, pace, 1.0).high == 200
  expect bounds(lines_of([(20.0, 28), (200.0, smudge)]), passage, pace, 1.0).low == 20
}
