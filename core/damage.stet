// Notices a smudged or rubbed bar.
//
// A stall or a lurch changes how long one stretch of paper takes. Damage moves the end of a bar, so
// the bar loses what its gap gains, or gains what its gap loses.

import ./layout { Layout }
import ./pace { Edge, least }
import ./timing { Passage }

// How many rows on each side of a row it's compared with. A swing in speed has its quickest part
// again within this many, so it isn't taken for a bar that's too short.
pub const reach = 3

pub type Damage =
  | certain
  // A first or last row has a margin in place of a gap, so what it lost may have been rubbed out,
  // or skipped by a lurch. This is the share of its bubbles that may be outside its bars.
  | may_hide(F64)

// Takes a sheet's rows, at least up to those that are within reach of `row`. Returns none if that
// row's bars are sound, as far as their timing can show.
pub fn find_damage(sheet: [Passage], row: Size, layout: Layout) -> Damage? {
  at = min(row, reach)
  rows = sheet[row - at..].first_items(at + reach + 1)

  // Most lags differ only by rounding, and need no closer look.
  (lowest, highest) = lag_range(rows)
  if highest - lowest >= 3 {
    // No slip changes which edge leads.
    if lowest < 0 < highest { return :certain }
    if has_false_lag(rows[at], rows[..at] + rows[at + 1..], highest > 0) { return :certain }
  }

  found = shortfalls(rows, at, layout)
  if found.any(shortfall => shortfall.is_made_up()) { return :certain }
  if 0 < at < rows.size - 1 { return none }
  :may_hide(try found.map(shortfall => shortfall.share_lost()).max_by(share => share))
}

// The fewest and the most lines that a right bar was behind its partner, at their tops or bottoms.
fn lag_range(rows: [Passage]) -> (Int, Int) {
  var lowest = Int.max_value(), highest = Int.min_value()
  for row in rows {
    for lag in [row.right.start - row.left.start, row.right.end - row.left.end] {
      lowest = min(lowest, lag)
      highest = max(highest, lag)
    }
  }

  (lowest, highest)
}

// A slip that changes how far the later bar lags also changes the bar that was going by. That's the
// earlier bar for the lag at their tops, and the later one for the lag at their bottoms. On a row
// that's so steep that neither was going by, a slip can't be told from a bar that's out of place.
fn has_false_lag(row: Passage, others: [Passage], is_left_first: Bool) -> Bool {
  if others.is_empty() { return false }
  (lowest, highest) = lag_range(others)
  (shortest, longest) = if is_left_first { (lowest, highest) } else { (-highest, -lowest) }
  usual_bar = least(others.map(other => F64(min(other.left.size(), other.right.size()))))
  (earlier, later) = if is_left_first { (row.left, row.right) } else { (row.right, row.left) }
  [(later.start - earlier.start, earlier), (later.end - earlier.end, later)].any(((lag, bar)) => {
    change = lag - lag.clamp(shortest, longest)
    change.abs() >= 3 + shortest / 20 and (F64(bar.size()) - usual_bar) / F64(change) < 0.5
  })
}

// A bar, or a gap beside it, was clearly too quick. These are the lines that the bar and its gaps
// lost and gained, and that a bar usually takes.
type Shortfall { lost: F64, gained: F64, usual: F64 }

fn Shortfall.share_lost(self) -> F64 { min(@lost / @usual, 1.0) }

// A lurch gains nothing. Damage gains all that it lost, but rounding may hide some of that.
fn Shortfall.is_made_up(self) -> Bool { @gained > 0.0 and @gained >= @lost / 2.0 - 1.0 }

fn shortfalls(rows: [Passage], at: Size, layout: Layout) -> List<Shortfall> {
  left = Edge.new(rows.map(row => row.left), layout)
  right = Edge.new(rows.map(row => row.right), layout)
  shortfalls_on(left.times, right.times, 2 * at, layout)
    + shortfalls_on(right.times, left.times, 2 * at, layout)
}

// `bar` is the row's place among an edge's times.
fn shortfalls_on(times: [F64], opposite: [F64], bar: Size, layout: Layout) -> List<Shortfall> {
  (first, end) = (max(bar - 1, 0), min(bar + 2, times.size))
  quickest = least(times[first..end])

  // Most rows are within rounding of every bar around, which saves working out the baselines.
  if max(slowest_bar(times), slowest_bar(opposite)) - quickest <= 2.0 { return [] }
  gap_size = F64(layout.row_pitch - layout.bar_height) / F64(layout.bar_height)
  baselines(times, opposite, bar).filter_map(baseline => {
    if not baseline.is_undercut_by(quickest) { return none }
    var lost = 0.0, gained = 0.0
    for at in first..end {
      size = if at == bar { 1.0 } else { gap_size }
      lost += size * max(baseline.quickest - times[at], 0.0)
      gained += size * max(times[at] - baseline.slowest(), 0.0)
    }

    Shortfall { lost, gained, usual: baseline.quickest }
  })
}

// How the paper was going near a row. Its slowest gap says nothing, since any gap may hold a stall.
type Baseline { quickest: F64, slowest_bar: F64 }

// The rows before, the rows after and the other edge are kept apart, so that more damage or a stall
// in one of them can't hide this row's.
fn baselines(times: [F64], opposite: [F64], bar: Size) -> List<Baseline> {
  sides = [times.slice(bar - 2 * reach, bar - 1), times.slice(bar + 2, bar + 2 * reach + 1)]
  var found = sides.filter_map(side => Baseline.of(try side))
  if found.is_empty() and times.size > 1 { found.push(Baseline.of_short_sheet(times, bar)) }
  found.push(Baseline.of(opposite))
  found
}

// Takes times that begin with a bar's.
fn Baseline.of(times: [F64]) -> Baseline {
  Baseline { quickest: least(times), slowest_bar: slowest_bar(times) }
}

// With too few rows on either side, it takes every other bar, and every time but the quickest.
fn Baseline.of_short_sheet(times: [F64], bar: Size) -> Baseline {
  Baseline {
    quickest: times.sorted_by(time => time)[1],
    slowest_bar: max(slowest_bar(times[..bar]), slowest_bar(times[min(bar + 2, times.size)..])),
  }
}

fn slowest_bar(times: [F64]) -> F64 {
  var slowest = 0.0
  for at in 0..times.size by 2 { slowest = max(slowest, times[at]) }
  slowest
}

// Even on a steady feed, rounding makes times differ by a line.
fn Baseline.slowest(self) -> F64 { max(@slowest_bar, @quickest + 1.0) }

// Like a slip, damage has to pass two lines and a twentieth. It also has to pass however much the
// speed was changing.
fn Baseline.is_undercut_by(self, time: F64) -> Bool {
  swing = @slowest() - @quickest - 1.0
  @quickest - time >= 2.0 + @quickest / 20.0 + swing
}
