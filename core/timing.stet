// Works out when each bubble of a row was under the sensors, from when the row's two bars were.

import ./track { Lines }

// When a row's bars went by.
pub data Passage { left: Lines, right: Lines }

// From the start of the earlier bar to the end of the later one.
pub fn Passage.whole(self) -> Lines {
  Lines { start: min(@left.start, @right.start), end: max(@left.end, @right.end) }
}

// The lines in which a bubble went by, if it's `along` of the `across` from the left bar to the
// right one. This supposes that the paper's speed was steady.
pub fn Passage.lines_at(self, along: Int, across: Int) -> Lines {
  require 0 <= along <= across, across > 0

  Lines {
    start: @left.start + ((@right.start - @left.start) * along + across / 2).floor_div(across),
    end: @left.end + ((@right.end - @left.end) * along + across / 2).floor_div(across),
  }
}

// Returns the part of a passage that can be trusted, or none if the row can't be read safely.
//
// If the rollers slipped while the row was going by, lines_at could point beside a bubble. But
// while both bars are under the sensors, so is every bubble between them, at any speed. So an
// unsteady row is read from those lines alone, as long as the tilt is small enough to leave some.
pub fn Passage.trusted(self, previous: Passage?) -> Passage? {
  if @has_equal_bars() and (previous is none or previous is some(row) and @has_tilt_of(row)) {
    return self
  }

  // A lurch after a steeply tilted row may mean that it was that row which was mistimed.
  if previous is some(row) and row.overlap() is none { return none }
  overlap = try @overlap()
  if 3 * overlap.size() < min(@left.size(), @right.size()) { return none }
  Passage { left: overlap, right: overlap }
}

fn Passage.overlap(self) -> Lines? {
  (start, end) = (max(@left.start, @right.start), min(@left.end, @right.end))
  if start < end { Lines { start, end } } else { none }
}

// Whether the bars took the same time, to within a third, and a line for rounding.
fn Passage.has_equal_bars(self) -> Bool {
  (@left.size() - @right.size()).abs() <= min(@left.size(), @right.size()) / 3 + 1
}

// Whether two rows agree on the tilt, to within half a bar's height. The lag over the duration is
// the tilt in bar heights, which doesn't depend on the speed.
fn Passage.has_tilt_of(self, other: Passage) -> Bool {
  difference = @lag() * other.duration() - other.lag() * @duration()
  2 * difference.abs() <= @duration() * other.duration()
}

fn Passage.lag(self) -> Int { (@right.start - @left.start) + (@right.end - @left.end) }

fn Passage.duration(self) -> Int { @left.size() + @right.size() }
