// Works out when each bubble of a row was under the sensors, from when the row's two bars were.

import ./track { Lines }

// When a row's bars went by.
pub data Passage { left: Lines, right: Lines }

// From the start of the earlier bar to the end of the later one.
pub fn Passage.whole(self) -> Lines {
  Lines { start: min(@left.start, @right.start), end: max(@left.end, @right.end) }
}

// When each bar began and ended, in order, counted from the start of the passage.
pub fn Passage.bar_ends(self) -> List<Int> {
  [@left.start, @left.end, @right.start, @right.end].sorted().map(line => line - @whole().start)
}

// For how many lines both bars were under the sensors. It's negative if they didn't even meet.
pub fn Passage.overlap_lines(self) -> Int {
  min(@left.end, @right.end) - max(@left.start, @right.start)
}

// How many lines one bar was behind the other, at their tops or their bottoms, whichever is less.
pub fn Passage.shortest_lag(self) -> Int {
  min((@right.start - @left.start).abs(), (@right.end - @left.end).abs())
}

// A stretch of time, in lines. It may begin and end partway through one.
pub data Span { start: F64, end: F64 }

pub fn Span.size(self) -> F64 { @end - @start }

// The lines that it touches.
pub fn Span.lines(self) -> Lines {
  Lines { start: line_number(@start.floor()), end: line_number(@end.ceil()) }
}

fn line_number(time: F64) -> Int { time.to_int() else panic("a time is finite") }

// How much of a line it covers, from 0 to 1.
pub fn Span.share_of(self, line: Int) -> F64 {
  max(min(F64(line + 1), @end) - max(F64(line), @start), 0.0)
}

// When a bubble went by, counted from the start of the passage, if it's that part of the way from
// the left bar to the right one. This supposes that the paper's speed was steady.
pub fn Passage.span_at(self, part: F64) -> Span {
  require 0.0 <= part <= 1.0

  first = @whole().start
  Span {
    start: F64(@left.start - first) + F64(@right.start - @left.start) * part,
    end: F64(@left.end - first) + F64(@right.end - @left.end) * part,
  }
}

// Whether two bars can be trusted to be one row's, after the row before.
//
// When the speed has changed, a slip can't be told from a bar that's out of place. That's only safe
// if the bars overlap, because while both are under the sensors, so is every bubble between them.
pub fn Passage.can_follow(self, previous: Passage?) -> Bool {
  // The second row has to bear the first one out.
  before = previous else return @has_equal_bars() or @has_overlap()

  // If the speed didn't change and the tilt seems to have, then a bar is out of place.
  if @has_speed_of(before) { return @has_tilt_of(before) }

  // So it is if the other edge now leads, which no slip can cause. And it may be either row that
  // slipped.
  not @leans_against(before) and before.has_overlap() and @has_overlap()
}

// Whether both bars were under the sensors for at least a third of a bar.
pub fn Passage.has_overlap(self) -> Bool {
  3 * @overlap_lines() >= min(@left.size(), @right.size())
}

pub fn Passage.has_equal_bars(self) -> Bool { are_close(@left.size(), @right.size()) }

fn Passage.has_speed_of(self, other: Passage) -> Bool {
  @has_equal_bars() and other.has_equal_bars() and are_close(@duration(), other.duration())
}

// Whether two times agree to within a quarter, and a line for rounding.
fn are_close(a: Int, b: Int) -> Bool { (a - b).abs() <= min(a, b) / 4 + 1 }

// Whether two rows agree on the tilt, to within a third of a bar's height.
fn Passage.has_tilt_of(self, other: Passage) -> Bool { (@tilt() - other.tilt()).abs() <= 1.0 / 3.0 }

// Whether two rows are tilted in opposite directions, each by more than rounding would explain.
fn Passage.leans_against(self, other: Passage) -> Bool {
  min(@tilt(), other.tilt()) < -1.0 / 6.0 and max(@tilt(), other.tilt()) > 1.0 / 6.0
}

// How far the left bar led the right one, in bar heights. That doesn't depend on the speed.
pub fn Passage.tilt(self) -> F64 {
  lag = (@right.start - @left.start) + (@right.end - @left.end)
  F64(lag) / F64(@duration())
}

fn Passage.duration(self) -> Int { @left.size() + @right.size() }
