// Where things are printed on a sheet.

must only panic explicitly

// Distances are counted in sensors, down the page as well as across it. The limit lets one line's
// sum of darkness fit in 32 bits.
pub type Position = Int where 0 <= it <= 1 << 24
pub type Width = Int where 1 <= it <= 1 << 24

pub type Count = Int where it >= 1

// Paper is recognized by this many light sensors side by side, so that dust isn't taken for it.
pub const paper_run = 3

// A number grid has a row for each digit, from 0 at the top down to 9.
pub const digit_rows = 10

pub type ColumnCount = Int where 1 <= it <= 20

// Where the candidate's number is filled in, with a column for each of its digits.
pub data Grid { first_column: Position, pitch: Width, columns: ColumnCount, has_check_digit: Bool }

// Positions are of left sides, and are measured from the paper's left edge.
pub data Layout {
  // The number of bytes in a scan line.
  sensors: Width,
  paper_width: Width,
  // The two tracks have to be at different distances from their edges, by more than a bar's width,
  // so that a sheet that's fed upside down shows no bars and is rejected.
  left_bar: Position,
  right_bar: Position,
  bar_width: Width,
  // Only the bars say when a row is passing. These two are for checking the tilt and the speed.
  bar_height: Width,
  row_pitch: Width,
  // The number of bars down each edge.
  rows: Count,
  // From the paper's top to its first bar, and from its last bar to its foot.
  top_margin: Width,
  bottom_margin: Width,
  // The first bubble of each block of questions, from left to right. Questions are numbered from
  // 0, down one block and then down the next.
  blocks: List<Position>,
  choices: Width,
  bubble_pitch: Width,
  // The part of a bubble that's read is this wide and as tall as a bar. It should fit inside the
  // printed outline.
  bubble_width: Width,
  // It takes the first ten of the rows, which then hold no questions.
  grid: Grid? = none,
}

pub table LayoutError | reason: Str {
  paper_too_wide      | "the paper is wider than the line of sensors"
  no_margin           | "each bar needs 3 sensors of white paper outside it"
  bars_touch          | "there's no paper between one bar and the next"
  no_blocks           | "there are no blocks of questions"
  bubbles_overlap     | "bubbles overlap, or the blocks aren't in order from left to right"
  bubbles_beyond_bars | "the bubbles aren't all between the bars"
  symmetric_tracks    | "an upside-down sheet would have its bars on the tracks"
  no_question_rows    | "the number grid takes ten rows, which leaves none for questions"
  grid_overlaps       | "the number grid's bubbles overlap"
  grid_beyond_bars    | "the number grid's bubbles aren't all between the bars"
  only_check_digit    | "the number grid's only column is a check digit"
}

LayoutError is Shown {
  fn text(self) -> Text { @reason }
}

// If sheets are always fed the right way up, the tracks may be equally far from their edges.
pub fn Layout.check(self, is_always_upright: Bool = false) fails LayoutError {
  claim if succeeds { is_always_upright or @shows_no_bars_if_turned() }
  claim if succeeds { @question_rows() > 0 }

  if @paper_width > @sensors { fail :paper_too_wide }
  if @left_bar < paper_run or @right_bar + @bar_width + paper_run > @paper_width { fail :no_margin }
  if @bar_height >= @row_pitch { fail :bars_touch }
  if @blocks.is_empty() { fail :no_blocks }
  if @choices > 1 and @bubble_width > @bubble_pitch { fail :bubbles_overlap }

  block_width = (@choices - 1) * @bubble_pitch + @bubble_width
  for index, block in @blocks {
    if index > 0 and block < @blocks[index - 1] + block_width { fail :bubbles_overlap }
    if block < @left_bar + @bar_width or block + block_width > @right_bar {
      fail :bubbles_beyond_bars
    }
  }

  if @grid is some(grid) {
    if @rows <= digit_rows { fail :no_question_rows }
    if grid.columns > 1 and @bubble_width > grid.pitch { fail :grid_overlaps }
    end = grid.first_column + (grid.columns - 1) * grid.pitch + @bubble_width
    if grid.first_column < @left_bar + @bar_width or end > @right_bar { fail :grid_beyond_bars }
    if grid.columns == 1 and grid.has_check_digit { fail :only_check_digit }
  }

  if not is_always_upright and @asymmetry() <= @bar_width { fail :symmetric_tracks }
}

// By how much the two tracks' distances from their edges differ.
pub fn Layout.asymmetry(self) -> Int {
  (@left_bar - (@paper_width - @right_bar - @bar_width)).abs()
}

// By how many sensors a blurred or trimmed edge may be out of place.
internal fn Layout.edge_tolerance(self) -> Int { max(@bubble_width / 4, 2) }

// The paper between one bar and the next.
internal fn Layout.gap_height(self) -> Int { @row_pitch - @bar_height }

internal fn Layout.gap_per_bar(self) -> F64 { F64(@gap_height()) / F64(@bar_height) }

// Dividing by `gap_per_bar` would round differently, which can tip a time that's just at a limit.
internal fn Layout.bar_per_gap(self) -> F64 { F64(@bar_height) / F64(@gap_height()) }

// When a sheet is turned round, no sensor of one track sees the other track's bars.
pub spec fn Layout.shows_no_bars_if_turned(self) -> Bool {
  every sensor in @left_bar..@left_bar + @bar_width {
    not (@right_bar <= @paper_width - 1 - sensor < @right_bar + @bar_width)
  }
}

// The rows that come before the first question's.
pub fn Layout.grid_rows(self) -> Size {
  if @grid is none { 0 } else { digit_rows }
}

pub fn Layout.question_rows(self) -> Int { @rows - @grid_rows() }

// The position of each bubble that a line is summed for: those of a row of questions, from left to
// right, and then those of a row of the grid. Both are always summed, since on a tilted sheet one
// line can cross the grid's last row and the first row of questions.
pub fn Layout.columns(self) -> List<Int> {
  claim result.size == @bubbles()
  claim every bubble, column in result { column == @column_of(bubble) }

  var columns = List<Int>()
  columns.reserve(@blocks.size.checked_mul(@choices) else panic("a row's bubbles fit in memory"))
  for block in @blocks {
    for choice in 0..@choices { columns.push(block + choice * @bubble_pitch) }
  }

  if @grid is some(grid) {
    for column in 0..grid.columns { columns.push(grid.first_column + column * grid.pitch) }
  }

  columns
}

// A line's bubbles count from 0, through each block's choices in turn, and then the grid's columns.
pub spec fn Layout.bubbles(self) -> Int { @question_bubbles() + @grid_columns() }

pub spec fn Layout.question_bubbles(self) -> Int { @blocks.size * @choices }

pub fn Layout.grid_columns(self) -> Size {
  if @grid is some(grid) { grid.columns } else { 0 }
}

pub spec fn Layout.column_of(self, bubble: Int) -> Int {
  if @grid is some(grid) and bubble >= @question_bubbles() {
    return grid.first_column + (bubble - @question_bubbles()) * grid.pitch
  }

  (@blocks.get(bubble / @choices) else 0) + bubble % @choices * @bubble_pitch
}

// Where the middle of a bubble is, from 0 at the middle of the left bar to 1 at that of the right.
pub fn Layout.part_across(self, column: Position) -> F64 {
  F64(2 * (column - @left_bar) + @bubble_width - @bar_width) / F64(2 * (@right_bar - @left_bar))
}

// An A4 sheet at 200 sensors to the inch, with 200 questions of 5 choices.
pub fn Layout.a4() -> Layout {
  Layout {
    sensors: 1920,
    paper_width: 1654,
    left_bar: 40,
    right_bar: 1514,
    bar_width: 40,
    bar_height: 20,
    row_pitch: 40,
    rows: 50,
    top_margin: 160,
    bottom_margin: 160,
    blocks: [180, 520, 860, 1200],
    choices: 5,
    bubble_pitch: 48,
    bubble_width: 24,
  }
}

// The A4 sheet with a number of 8 digits, of which the last is a check digit, and 160 questions.
pub fn Layout.numbered_a4() -> Layout {
  grid = Grid { first_column: 300, pitch: 56, columns: 8, has_check_digit: true }
  Layout { ..Layout.a4(), grid }
}
