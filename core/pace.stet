// Notices a slip, by comparing how long a row took with the gaps and the bars around it.

import ./layout { Layout }
import ./timing { Passage }
import ./track { Lines }

// How many lines a row would have taken, if it hadn't slipped.
pub data Pace {
  // For a bar to go by, and for the later bar to follow the earlier one.
  bar: F64,
  lag: F64,
  // The first and last rows have a neighbor on one side only. The more the times there disagree,
  // the faster such a row may have been, down to this part of those lines.
  caution: F64,
  // If a bar was quicker than all those around it, the paper lurched, and the sensors may have
  // missed this many lines' worth of it.
  skipped: F64,
}

// Returns none if the row went by steadily, as far as the bars can show.
pub fn find_slip(before: Passage?, row: Passage, after: Passage?, layout: Layout) -> Pace? {
  rows = [before, row, after].filter_map(passage => passage)
  at = if before is none { 0 } else { 2 }
  left = Edge.new(rows.map(passage => passage.left), layout)
  right = Edge.new(rows.map(passage => passage.right), layout)
  (leading, trailing) = if row.tilt() >= 0.0 { (left, right) } else { (right, left) }
  quickest = min(least(left.times), least(right.times))

  // A stall only adds lines, so the quickest times are the ones to believe.
  bar = least(left.beside(at) + right.beside(at) + [left.times[at], right.times[at]])

  // On a steep row, there's a time after one bar and before the other, which only the gaps show.
  is_steady = left.is_smooth(at)
    and right.is_smooth(at)
    and max(left.times[at], right.times[at]) <= 1.25 * bar + 1.0
    and (row.overlap_lines() >= 0 or (leading.is_smooth(at + 1) and trailing.is_smooth(at - 1)))
  if is_steady { return none }

  lag = least(rows.map(passage => F64(passage.shortest_lag()))) * bar / quickest
  Pace {
    bar,
    lag: min(lag, F64(row.shortest_lag())),
    caution: min(left.caution(), right.caution()),
    skipped: max(left.skipped(at), right.skipped(at)),
  }
}

// The lines that an edge's bars and the gaps between them took, in turn. A gap's are scaled to the
// height of a bar.
pub type Edge { pub readonly times: List<F64> }

pub fn Edge.new(bars: [Lines], layout: Layout) -> Edge {
  scale = layout.bar_per_gap()

  // A narrow gap that was rounded down by a line mustn't make the bars look slow.
  rounding = max(scale - 1.0, 0.0)
  var times = List<F64>()
  times.reserve(2 * bars.size)
  for index, bar in bars {
    if index > 0 {
      times.push(F64(bar.start - bars[index - 1].end) * scale + rounding)
    }

    times.push(F64(bar.size()))
  }

  Edge { times }
}

// The times on each side of one. Either may hold a stall of its own, so it's only believed up to a
// tenth more than the time beyond it.
fn Edge.beside(self, at: Int) -> List<F64> {
  [-1, 1].filter_map(step => {
    near = try @times.get(at + step)
    if @times.get(at + 2 * step) is some(far) { min(near, 1.1 * far) } else { near }
  })
}

fn Edge.is_smooth(self, at: Int) -> Bool {
  time = @times.get(at) else return true
  around = @beside(at)
  if around.is_empty() { return true }
  not @is_clearly_longer(time, around.sum() / F64(around.size)) and @skipped(at) == 0.0
}

// How much shorter a time is than all the others, if it clearly is.
fn Edge.skipped(self, at: Int) -> F64 {
  others = @times[..at] + @times[at + 1..]
  if others.is_empty() or not @is_clearly_longer(least(others), @times[at]) { return 0.0 }
  least(others) - @times[at]
}

// Two lines are allowed for rounding, and a part for a smooth change of speed. That cancels out
// between two neighbors, so a row with only one is allowed more.
fn Edge.is_clearly_longer(self, time: F64, than: F64) -> Bool {
  time - than >= 2.0 + than / (if @times.size == 5 { 20.0 } else { 12.0 })
}

fn Edge.caution(self) -> F64 {
  [first, gap, last] = @times else return 1.0
  max(least(@times) / max(first, max(gap, last)), 0.7)
}

pub fn least(times: [F64]) -> F64 { times.min_by(time => time) else panic("there's a time") }
