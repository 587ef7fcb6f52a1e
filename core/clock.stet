// Pairs each bar on the left with its partner on the right.

must only panic explicitly

import ./marks { Darkness }
import ./timing { Passage }
import ./track { Lines, Track }

pub type RowClock {
  pub readonly left: Track,
  pub readonly right: Track,
  // A bar that has gone by, and whose partner hasn't yet.
  left_waiting: Lines? = none,
  right_waiting: Lines? = none,
  // The number of pairs so far.
  pub readonly rows: Size = 0,
  // False once an edge has been two bars ahead. A bar is missing or false, or the tilt is more than
  // a row, so there's no telling which bars are partners.
  pub readonly is_in_step: Bool = true,
}
  // No bar is skipped or used twice, so the nth row is made of the nth bar of each edge.
  claim if @is_in_step {
    @left.bars == @rows + Int(@left_waiting is not none)
      and @right.bars == @rows + Int(@right_waiting is not none)
      and (@left_waiting is none or @right_waiting is none)
  }

  claim @left_waiting is none or @left_waiting == @left.found.last()
  claim @right_waiting is none or @right_waiting == @right.found.last()

pub fn RowClock.new(rows_to_keep: Int = 0) -> RowClock {
  RowClock { left: Track.new(rows_to_keep), right: Track.new(rows_to_keep) }
}

// Whether a line may belong to a row that hasn't been returned yet.
pub spec fn RowClock.needs(self, line: Int) -> Bool {
  @left.needs(line)
    or @right.needs(line)
    or (@left_waiting is some(bar) and bar.start <= line)
    or (@right_waiting is some(bar) and bar.start <= line)
}

// Whether the bars that are waiting had ended by this line.
pub spec fn RowClock.is_before(self, line: Int) -> Bool {
  not (@left_waiting is some(bar) and bar.end > line)
    and not (@right_waiting is some(bar) and bar.end > line)
}

// Whether a row is made of the bars with this number on each edge.
pub spec fn RowClock.has_pair(self, row: Int, passage: Passage) -> Bool {
  @left.found.get(row) == passage.left and @right.found.get(row) == passage.right
}

// Whether the last line may belong to a row that hasn't been returned yet.
pub fn RowClock.is_in_row(self) -> Bool {
  claim every line: Int {
    if @needs(line) { result }
  }

  @left.is_on_bar() or @right.is_on_bar() or @left_waiting is not none or @right_waiting is not none
}

// Takes the darkness of both tracks in the next line, and returns the row that has just ended.
pub fn RowClock.step(
  edit self,
  line: Size,
  left: Darkness,
  right: Darkness,
  min_bar_lines: Int,
) -> Passage? {
  require min_bar_lines >= 1
  claim @rows == old @rows + Int(result is not none)
  claim if result is some(passage) { @has_pair(old @rows, passage) }
  claim (old @left.found).is_prefix_of(@left.found)
    and (old @right.found).is_prefix_of(@right.found)

  // A row has only lines that were known to be needed as they went by.
  claim every earlier in 0..line {
    if @needs(earlier) { (old self).needs(earlier) }
  }

  claim if result is some(passage) {
    every inside in passage.whole().start..passage.whole().end { (old self).needs(inside) }
  }

  claim if (old self).is_before(line) {
    @is_before(line) and if result is some(passage) { passage.whole().end == line } else { true }
  }

  if @left.step(line, left, min_bar_lines) is some(bar) {
    if @left_waiting is not none { @is_in_step = false }
    @left_waiting = bar
  }

  if @right.step(line, right, min_bar_lines) is some(bar) {
    if @right_waiting is not none { @is_in_step = false }
    @right_waiting = bar
  }

  if not @is_in_step { return none }
  passage = Passage { left: try @left_waiting, right: try @right_waiting }
  @left_waiting = none
  @right_waiting = none
  @rows += 1
  passage
}
