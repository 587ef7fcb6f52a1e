// Notices a bar that's smudged or rubbed, or that a lurch has cut short.
//
// A stall or a lurch changes how long one stretch of paper takes. Damage moves the end of a bar, so
// the bar loses what its gap gains, or gains what its gap loses.
//
// A row that's certainly false counts as damaged too. false_bars.stet judges that.

import ./false_bars { is_squeezed_in }
import ./layout { Layout }
import ./neighbors { around, reach }
import ./pace { Edge, least }
import ./timing { Passage }

// The rows within `reach` may all be in the slow part of a swing, where the speed hardly changes.
// Then the paper is as quick again within this many rows, so the row isn't taken for one whose bar
// is too short.
pub const horizon = 6

pub type Damage =
  | certain
  // This share of the row's bubbles may not have been measured. A lurch skipped it, or else the row
  // is beside a margin, where a rubbed bar looks the same.
  | may_hide(F64)

// Takes a sheet's rows, at least up to `horizon` after `row` if it has them. Returns none if that
// row's bars are sound, as far as their timing can show.
//
// If an end row's bar and its gap are both a little short, the paper sped up, or else the bar is
// rubbed at its outer end and smudged at its inner one. `assumes_speed_up` rules the damage
// out, and leaves it to the caller to check the margin, which that would make too long.
pub fn find_damage(
  sheet: [Passage],
  row: Size,
  layout: Layout,
  assumes_speed_up: Bool = false,
) -> Damage? {
  if is_squeezed_in(sheet, row, layout) { return :certain }

  // Most lags differ only by rounding, and need no closer look.
  (rows, at) = (around(sheet, row, reach), min(row, reach))
  (lowest, highest) = lag_range(rows)
  if highest - lowest >= 3 {
    // No slip changes which edge leads.
    if lowest < 0 < highest { return :certain }
    if has_false_lag(rows[at], rows[..at] + rows[at + 1..], highest > 0) { return :certain }
  }

  (near, own) = (around(sheet, row, horizon), min(row, horizon))
  found = shortfalls(near, own, layout, assumes_speed_up)
  if found.any(shortfall => shortfall.is_made_up()) { return :certain }
  var shares = found.filter_map(shortfall => shortfall.hidden)
  if share_skipped_between(near, own) is some(share) { shares.push(share) }
  :may_hide(try shares.max_by(share => share))
}

// On a steep row, a lurch may take a little of each bar and all the lines between them. Only the
// time that the whole row took shows how much of a bubble that is.
fn share_skipped_between(rows: [Passage], at: Size) -> F64? {
  if rows[at].has_overlap() { return none }
  others = rows[..at] + rows[at + 1..]
  if others.is_empty() { return none }
  times = others.map(other => F64(other.whole().size()))

  // Unless the rest were steady, a smooth change of speed can make an end row a tenth quicker.
  is_steady = times.size > 1 and times.all(time => time < least(times) + 2.0)
  usual = least(times) * (if is_steady or 0 < at < others.size { 1.0 } else { 0.9 })
  skipped = usual - F64(rows[at].whole().size())
  if skipped < tolerance(usual) { return none }
  min(skipped / least(others.map(other => F64(min(other.left.size(), other.right.size())))), 1.0)
}

// The fewest and the most lines that a right bar was behind its partner, at their tops or bottoms.
fn lag_range(rows: [Passage]) -> (Int, Int) {
  var lowest = Int.max_value(), highest = Int.min_value()
  for row in rows {
    for lag in [row.right.start - row.left.start, row.right.end - row.left.end] {
      lowest = min(lowest, lag)
      highest = max(highest, lag)
    }
  }

  (lowest, highest)
}

// A slip that changes how far the later bar lags also changes the bar that was going by. That's the
// earlier bar for the lag at their tops, and the later one for the lag at their bottoms. On a row
// that's so steep that neither was going by, a slip can't be told from a bar that's out of place.
fn has_false_lag(row: Passage, others: [Passage], is_left_first: Bool) -> Bool {
  if others.is_empty() { return false }
  (lowest, highest) = lag_range(others)
  (shortest, longest) = if is_left_first { (lowest, highest) } else { (-highest, -lowest) }
  usual_bar = least(others.map(other => F64(min(other.left.size(), other.right.size()))))
  (earlier, later) = if is_left_first { (row.left, row.right) } else { (row.right, row.left) }
  [(later.start - earlier.start, earlier), (later.end - earlier.end, later)].any(((lag, bar)) => {
    change = lag - lag.clamp(shortest, longest)
    change.abs() >= 3 + shortest / 20 and (F64(bar.size()) - usual_bar) / F64(change) < 0.5
  })
}

// A bar, or a gap beside it, was clearly too quick. These are the lines that the bar and its gaps
// lost and gained, and the share of the row that may have gone unmeasured.
type Shortfall { lost: F64, gained: F64, hidden: F64? }

// A lurch gains nothing, or a line by rounding. Damage gains all that it lost, but rounding may
// hide some of that.
fn Shortfall.is_made_up(self) -> Bool { @gained > 1.0 and @gained >= @lost / 2.0 - 1.0 }

fn shortfalls(
  rows: [Passage],
  at: Size,
  layout: Layout,
  assumes_speed_up: Bool,
) -> List<Shortfall> {
  left = Edge.new(rows.map(row => row.left), layout)
  right = Edge.new(rows.map(row => row.right), layout)
  shortfalls_on(
    left.times,
    around(right.times, 2 * at, 2 * reach),
    2 * at,
    layout,
    assumes_speed_up,
  )
    + shortfalls_on(
      right.times,
      around(left.times, 2 * at, 2 * reach),
      2 * at,
      layout,
      assumes_speed_up,
    )
}

// `bar` is the row's place among an edge's times. `opposite` has the other edge's, within reach.
fn shortfalls_on(
  times: [F64],
  opposite: [F64],
  bar: Size,
  layout: Layout,
  assumes_speed_up: Bool,
) -> List<Shortfall> {
  (first, end) = (max(bar - 1, 0), min(bar + 2, times.size))
  quickest = least(times[first..end])

  // Most rows are within rounding of every bar around, which saves working out the baselines.
  slowest = max(slowest_bar(around(times, bar, 2 * reach)), slowest_bar(opposite))
  if slowest - quickest <= 2.0 { return [] }
  baselines(times, opposite, bar).filter_map(baseline => {
    if not baseline.is_undercut_by(quickest) { return none }
    var lost = 0.0, gained = 0.0
    for at in first..end {
      size = if at == bar { 1.0 } else { layout.gap_per_bar() }
      lost += size * max(baseline.quickest - times[at], 0.0)
      gained += size * max(times[at] - baseline.slowest(), 0.0)
    }

    (usual, is_end_row) = (baseline.quickest, bar == 0 or bar == times.size - 1)
    if not is_end_row {
      return Shortfall { lost, gained, hidden: share_skipped(times, bar, usual) }
    }

    // Only a speed-up of no more than a quarter is assumed.
    is_speed_up = assumes_speed_up and quickest + 1.0 >= usual / 1.25
    hidden = if is_speed_up { 1.0 - quickest / usual } else { min(lost / usual, 1.0) }
    Shortfall { lost, gained, hidden }
  })
}

// How much of a bar a lurch skipped, if it has a row on each side.
fn share_skipped(times: [F64], bar: Size, usual: F64) -> F64? {
  // A lurch can't shorten both gaps. A swing does, though not by half.
  if times[bar - 1..bar + 2].all(time => usual / 2.0 < time <= usual - tolerance(usual)) {
    return none
  }

  // If the paper was as quick on either side of the bar, then it has only changed its speed.
  (before, after) = (max(times[bar - 2], times[bar - 1]), max(times[bar + 1], times[bar + 2]))
  expected = min(usual, min(before, after))
  skipped = expected - times[bar]
  if skipped >= tolerance(expected) { skipped / expected } else { none }
}

// How the paper was going near a row. Its slowest gap says nothing, since any gap may hold a stall.
type Baseline {
  quickest: F64,
  slowest_bar: F64,
  // The quickest pace that the paper kept up within the horizon, if there's one to go by.
  sustained: F64? = none,
}

// The rows before, the rows after and the other edge are kept apart, so that more damage or a stall
// in one of them can't hide this row's.
fn baselines(times: [F64], opposite: [F64], bar: Size) -> List<Baseline> {
  (before, after) = (times[..max(bar - 1, 0)], times[min(bar + 2, times.size)..])
  sides = [
    (times.slice(bar - 2 * reach, bar - 1), before, after),
    (times.slice(bar + 2, bar + 2 * reach + 1), after, before),
  ]

  var found = sides.filter_map(((near, side, other_side)) => {
    baseline = Baseline.of(try near)

    // If the sheet ends before the horizon, the swing may only show on the row's other side.
    var paces = baseline.paces_in(side)
    if side.size < 2 * horizon - 1 { paces.append(baseline.paces_in(other_side)) }
    Baseline { ..baseline, sustained: least(paces) }
  })

  if found.is_empty() and times.size > 1 { found.push(Baseline.of_short_sheet(times, bar)) }
  found.push(Baseline.of(opposite))
  found
}

// Takes times that begin with a bar's.
fn Baseline.of(times: [F64]) -> Baseline {
  Baseline { quickest: least(times), slowest_bar: min(slowest_bar(times), swing_limit(times)) }
}

// With too few rows on either side, it takes every other bar, and every time but the quickest. A
// lurch may shorten a gap as well as the bar, so if the rest were steady, it goes by them.
fn Baseline.of_short_sheet(times: [F64], bar: Size) -> Baseline {
  (before, after) = (times[..max(bar - 1, 0)], times[min(bar + 2, times.size)..])
  rest = before + after
  usual = least(rest)
  slowest = max(slowest_bar(before), slowest_bar(after))
  has_lurched = times[bar] < usual and rest.size > 1 and rest.all(time => time < usual + 2.0)

  // So it does if this bar alone is halved, which no swing does. That may be a false one, and
  // a long gap a lost row.
  is_halved_alone = times[bar] < 0.6 * usual and rest.size > 1 and slowest < usual + 2.0
  Baseline {
    quickest: if has_lurched or is_halved_alone { usual } else { times.sorted_by(time => time)[1] },
    slowest_bar: min(slowest, swing_limit(rest)),
  }
}

// The longest that a swing could have made any of these times. It slows them by degrees, so the
// second slowest is about halfway there, or a third after rounding. A stall slows only one.
fn swing_limit(times: [F64]) -> F64 {
  ranked = times.sorted_by(time => time)
  ranked[0] + 3.0 * (ranked[max(ranked.size - 2, 0)] - ranked[0])
}

// The paces that the paper kept up, in times that begin with a bar's. A swing hurries a bar and the
// gap beside it together, where a rub or a smudge shortens only one of them.
fn Baseline.paces_in(self, times: [F64]) -> List<F64> {
  var paces = List.filled_by(max(times.size - 1, 0), at => max(times[at], times[at + 1]))

  // Two quick bars count too if their gap may hold a stall. On a steady feed they're taken to be
  // rubbed, unless that gap is too long for it.
  for at in 0..times.size - 2 by 2 {
    is_too_long = times[at..at + 3].sum() >= 3.0 * @slowest() + 2.0
    if is_too_long or @swing() >= 2.0 { paces.push(max(times[at], times[at + 2])) }
  }

  paces
}

fn slowest_bar(times: [F64]) -> F64 {
  var slowest = 0.0
  for at in 0..times.size by 2 { slowest = max(slowest, times[at]) }
  slowest
}

// Even on a steady feed, rounding makes times differ by a line.
fn Baseline.slowest(self) -> F64 { max(@slowest_bar, @quickest + 1.0) }

fn Baseline.swing(self) -> F64 { @slowest() - @quickest - 1.0 }

// Damage has to pass however much the speed was changing, and any pace that the paper kept up.
fn Baseline.is_undercut_by(self, time: F64) -> Bool {
  @quickest - time >= tolerance(@quickest) + @swing()
    and not (@sustained is some(pace) and pace - time < tolerance(pace))
}

// Like a slip, damage has to pass two lines and a twentieth.
fn tolerance(time: F64) -> F64 { 2.0 + time / 20.0 }
