// Works out when each bubble of a row was under the sensors, from when the row's two bars were.

import ./track { Lines }

// When a row's bars went by.
pub data Passage { left: Lines, right: Lines }

// From the start of the earlier bar to the end of the later one.
pub fn Passage.whole(self) -> Lines {
  Lines { start: min(@left.start, @right.start), end: max(@left.end, @right.end) }
}

// For how many lines both bars were under the sensors. It's negative if they didn't even meet.
pub fn Passage.overlap_lines(self) -> Int {
  min(@left.end, @right.end) - max(@left.start, @right.start)
}

// How many lines one bar was behind the other, at their tops or their bottoms, whichever is less.
pub fn Passage.shortest_lag(self) -> Int {
  min((@right.start - @left.start).abs(), (@right.end - @left.end).abs())
}

// A stretch of time, in lines. It may begin and end partway through one.
pub data Span { start: F64, end: F64 }

pub fn Span.size(self) -> F64 { @end - @start }

// The lines that it touches.
pub fn Span.lines(self) -> Lines {
  Lines { start: line_number(@start.floor()), end: line_number(@end.ceil()) }
}

fn line_number(time: F64) -> Int { time.to_int() else panic("a time is finite") }

// How much of a line it covers, from 0 to 1.
pub fn Span.share_of(self, line: Int) -> F64 {
  max(min(F64(line + 1), @end) - max(F64(line), @start), 0.0)
}

// When a bubble went by, counted from the start of the passage, if it's that part of the way from
// the left bar to the right one. This supposes that the paper's speed was steady.
pub fn Passage.span_at(self, part: F64) -> Span {
  require 0.0 <= part <= 1.0

  first = @whole().start
  Span {
    start: F64(@left.start - first) + F64(@right.start - @left.start) * part,
    end: F64(@left.end - first) + F64(@right.end - @left.end) * part,
  }
}

// Returns the part of a passage that can be trusted, or none if the row can't be read safely.
//
// If the rollers slipped while the row was going by, span_at could point beside a bubble. But
// while both bars are under the sensors, so is every bubble between them, at any speed. So a row
// that isn't known to be steady is read from those lines alone, if the tilt leaves enough of them.
pub fn Passage.trusted(self, previous: Passage?) -> Passage? {
  // The second row has to bear the first one out.
  before = previous else return if @has_equal_bars() { self } else { @overlap() }

  // If the speed didn't change and the tilt seems to have, then a bar is out of place.
  if @has_speed_of(before) {
    return if @has_tilt_of(before) { self } else { none }
  }

  // So it is if the other edge now leads, which no slip can cause.
  if @leans_against(before) { return none }

  // It may be the row before that slipped, and it can't be read again.
  if before.overlap() is none { return none }
  @overlap()
}

// The lines in which both bars were under the sensors, if that's at least a third of a bar.
fn Passage.overlap(self) -> Passage? {
  (start, end) = (max(@left.start, @right.start), min(@left.end, @right.end))
  if 3 * (end - start) < min(@left.size(), @right.size()) { return none }
  Passage { left: Lines { start, end }, right: Lines { start, end } }
}

fn Passage.has_equal_bars(self) -> Bool { are_close(@left.size(), @right.size()) }

fn Passage.has_speed_of(self, other: Passage) -> Bool {
  @has_equal_bars() and other.has_equal_bars() and are_close(@duration(), other.duration())
}

// Whether two times agree to within a quarter, and a line for rounding.
fn are_close(a: Int, b: Int) -> Bool { (a - b).abs() <= min(a, b) / 4 + 1 }

// Whether two rows agree on the tilt, to within a third of a bar's height.
fn Passage.has_tilt_of(self, other: Passage) -> Bool { (@tilt() - other.tilt()).abs() <= 1.0 / 3.0 }

// Whether two rows are tilted in opposite directions, each by more than rounding would explain.
fn Passage.leans_against(self, other: Passage) -> Bool {
  min(@tilt(), other.tilt()) < -1.0 / 6.0 and max(@tilt(), other.tilt()) > 1.0 / 6.0
}

// How far the left bar led the right one, in bar heights. That doesn't depend on the speed.
pub fn Passage.tilt(self) -> F64 {
  lag = (@right.start - @left.start) + (@right.end - @left.end)
  F64(lag) / F64(@duration())
}

fn Passage.duration(self) -> Int { @left.size() + @right.size() }
