// A sheet's rows, on their way from sums to answers.
//
// A row is measured once the next has gone by, which shows whether it slipped. It's decided once
// `horizon` more have, which show whether its bars are damaged. A number grid's rows are decided
// together, when its last row's turn comes.

import ./damage { find_damage, horizon }
import ./decision { Decision, firmest }
import ./false_bars { may_be_a_false_row }
import ./grid { are_decided, decide_grid }
import ./layout { Layout, digit_rows }
import ./marks { Answer, Bounds, Thresholds }
import ./report { Rejection }
import ./row { Row, decide_row, is_decided }
import ./timing { Passage }

pub type Rows {
  // When each row went by.
  pub readonly passages: List<Passage> = [],
  // The rows that are yet to be measured, and to be decided.
  pub readonly latest: Row? = none,
  pub readonly waiting: List<List<Bounds>> = [],
  // Each decided row's answers, one for each block. The grid's rows have none.
  pub readonly answers: List<List<Answer>> = [],
  // The bounds of the grid's bubbles, row by row, and what its columns hold once it's decided.
  pub readonly grid: List<List<Bounds>> = [],
  pub readonly digits: List<Answer> = [],
  // What the answers and digits still depend on, which isn't known until the sheet has gone by.
  // Dust, a trim and a tilt mustn't have moved any bubble's darkness by more than `firmness`, and
  // the end rows that were assumed to have sped up mustn't have the margin of a rubbed one.
  pub readonly firmness: Int = firmest,
  assumed_speed_ups: List<Size> = [],
  // For proofs, every row that was added, and the bounds of each that was measured.
  pub readonly added: ProofOnly<List<Row>> = proof_only([]),
  measured: ProofOnly<List<List<Bounds>>> = proof_only([]),
}

// No row is skipped, used twice or confused with another.
pub spec fn Rows.is_sound(self, layout: Layout, thresholds: Thresholds) -> Bool {
  opaque

  @is_lined_up()
    and (every at in 0..@measured.size { @is_measured_right(at, layout) })
    and (every at in layout.grid_rows()..@answers.size {
      @is_decided_right(at, layout, thresholds)
    })
    and @has_own_grid(layout)
    and @has_right_digits(layout, thresholds)
}

// Any digits come from the first ten rows, even once a later row has failed.
pub spec fn Rows.has_sound_digits(self, layout: Layout, thresholds: Thresholds) -> Bool {
  opaque

  @digits.is_empty()
    or (@grid.size == 10
      and @digits.size == layout.grid_columns()
      and (every at in 0..10 { @is_measured_right(at, layout) })
      and @has_own_grid(layout)
      and @has_right_digits(layout, thresholds))
}

spec fn Rows.is_lined_up(self) -> Bool {
  @passages.size == @added.size
    and (every at, row in @added { @passages[at] == row.passage })
    and @assumed_speed_ups.size <= @answers.size <= @measured.size
    and (every at in @assumed_speed_ups { at < @answers.size })
    and @waiting == @measured[@answers.size..]
    and @measured.size + Int(@latest is not none) == @added.size
    and (@latest is none or @latest == @added.last())
}

spec fn Rows.is_measured_right(self, at: Int, layout: Layout) -> Bool {
  @added.get(at) is some(row)
    and @measured.get(at) is some(bounds)
    and bounds.size == layout.bubbles()
    and row.measure(@passages.get(at - 1), @passages.get(at + 1), layout) returns _
    and row.measure(@passages.get(at - 1), @passages.get(at + 1), layout) == bounds
}

spec fn Rows.is_decided_right(self, at: Int, layout: Layout, thresholds: Thresholds) -> Bool {
  @answers.get(at) is some(answers)
    and @measured.get(at) is some(bounds)
    and @passages.slice(0, min(at + horizon + 1, layout.rows)) is some(known)
    and find_damage(known, at, layout, @assumed_speed_ups.has(at)) returns _
    and is_decided(
      answers,
      bounds,
      find_damage(known, at, layout, @assumed_speed_ups.has(at)),
      layout,
      thresholds,
    )
}

// The grid is made of the first ten rows, without the bubbles that a row of questions would have.
spec fn Rows.has_own_grid(self, layout: Layout) -> Bool {
  @grid.size == min(@answers.size, layout.grid_rows()) and every digit, bubbles in @grid {
    @measured.get(digit) is some(bounds)
      and bounds.slice(layout.question_bubbles(), layout.bubbles()) == bubbles
  }
}

spec fn Rows.has_right_digits(self, layout: Layout, thresholds: Thresholds) -> Bool {
  if @grid.size < 10 {
    return @digits.is_empty() and (layout.grid is none or @assumed_speed_ups.is_empty())
  }

  @passages.slice(0, min(10 + horizon, layout.rows)) is some(known)
    and are_decided(@digits, @grid, known, layout, thresholds, @assumed_speed_ups.has(0))
}

// How many rows have got to each stage.
pub spec fn Rows.is_up_to_date(self, layout: Layout) -> Bool {
  if @passages.size == layout.rows {
    @answers.size == layout.rows and @latest is none
  } else {
    @answers.size == max(@passages.size - horizon, 0) and (@latest is none) == @passages.is_empty()
  }
}

pub spec fn Rows.can_take_more(self, layout: Layout, thresholds: Thresholds) -> Bool {
  @is_sound(layout, thresholds) and @is_up_to_date(layout) and @passages.size < layout.rows
}

// One row's sums, the bounds of six rows and the grid, and a sheet's times and answers, even once a
// row has failed.
pub spec fn Rows.keeps_little(self, layout: Layout, max_row_lines: Int) -> Bool {
  not (@latest is some(row) and row.sums.size > max_row_lines * layout.bubbles())
    and @waiting.size <= 6
    and (every bounds in @waiting { bounds.size == layout.bubbles() })
    and @keeps_one_grid(layout)
    and @assumed_speed_ups.size <= @answers.size <= @passages.size <= layout.rows
}

spec fn Rows.keeps_one_grid(self, layout: Layout) -> Bool {
  @grid.size <= 10
    and (every bounds in @grid { bounds.size == layout.grid_columns() })
    and @digits.size <= layout.grid_columns()
}

pub fn Rows.new() -> Rows {
  claim result.passages.is_empty() and result.added.is_empty()
  claim every layout: Layout, lines: Size { result.keeps_little(layout, lines) }
  claim every layout: Layout, thresholds: Thresholds {
    result.is_sound(layout, thresholds)
      and result.has_sound_digits(layout, thresholds)
      and result.is_up_to_date(layout)
  }

  Rows {}
}

// Takes the sheet's next row, and fails if that leaves an answer in doubt.
pub fn Rows.add(edit self, take row: Row, layout: Layout, thresholds: Thresholds) fails Rejection {
  proved require @can_take_more(layout, thresholds)
  claim @added == old @added + [old row] and @passages == old @passages + [old row.passage]
  claim if succeeds { @is_sound(layout, thresholds) and @is_up_to_date(layout) }
  claim @has_sound_digits(layout, thresholds)
  claim (old @digits).is_empty() or @digits == old @digits
  claim every lines: Size {
    if old row.sums.size <= lines * layout.bubbles() { @keeps_little(layout, lines) }
  }

  @passages.push(row.passage)
  @added = proof_only(@added + [row])
  @measure_latest(layout)
  @latest = row

  // The new passage is beyond those that the earlier rows were measured and decided by.
  prove every at in 0..@measured.size { @is_measured_right(at, layout) }
  prove every at in layout.grid_rows()..@answers.size { @is_decided_right(at, layout, thresholds) }
  prove @has_own_grid(layout) and @has_right_digits(layout, thresholds)

  is_last = @passages.size == layout.rows
  if is_last { @measure_latest(layout) }
  while not @waiting.is_empty() and (is_last or @answers.size + horizon < @passages.size) {
    invariant @is_sound(layout, thresholds)
    invariant (old @digits).is_empty() or @digits == old @digits
    invariant @answers.size >= max(@passages.size - horizon - 1, 0)
      and (is_last or @answers.size <= max(@passages.size - horizon, 0))

    @decide_next(layout, thresholds)
  }
}

fn Rows.measure_latest(edit self, layout: Layout) {
  row = @latest.take() else return
  at = @answers.size + @waiting.size
  bounds = row.measure(@passages.get(at - 1), @passages.get(at + 1), layout)
  @measured = proof_only(@measured + [bounds])
  @waiting.push(bounds)
}

fn Rows.decide_next(edit self, layout: Layout, thresholds: Thresholds) fails Rejection {
  proved require not @waiting.is_empty() and @waiting[0].size == layout.bubbles()
  proved require @is_sound(layout, thresholds)
  proved require @passages.size == min(@answers.size + horizon + 1, layout.rows)
  claim if succeeds {
    @is_sound(layout, thresholds) and @answers.size == old @answers.size + 1
  }

  claim if fails { @has_sound_digits(layout, thresholds) }
  claim (old @digits).is_empty() or @digits == old @digits
  claim @waiting == (old @waiting)[1..] and @keeps_one_grid(layout)
  claim @assumed_speed_ups.size <= @answers.size <= @passages.size

  (at, bounds) = (@answers.size, @waiting.remove(0))

  // A false row moves every answer and digit below it, however clear its own bubbles look.
  if may_be_a_false_row(@passages, at, layout) { fail :slipped }
  if at < layout.grid_rows() {
    @answers.push([])
    @grid.push(bounds.last_items(layout.grid_columns()))
    if @grid.size == digit_rows {
      // Of the grid's rows, only the first is beside a margin.
      @digits = @accept(decide_grid(@grid, @passages, layout, thresholds), row: 0)
    }

    return
  }

  answers = @accept(decide_row(bounds, @passages, at, layout, thresholds), at)
  @answers.push(answers)
  prove every done in layout.grid_rows()..at { @is_decided_right(done, layout, thresholds) }
  prove @is_decided_right(at, layout, thresholds)
  prove @has_right_digits(layout, thresholds)
}

// Returns a decision's answers, and keeps what they depend on.
fn Rows.accept(edit self, take decision: Decision, row: Size) -> List<Answer> fails Rejection {
  @firmness = min(@firmness, decision.firmness)
  answers = take decision.answers else fail :slipped
  if decision.assumes_speed_up { @assumed_speed_ups.push(row) }
  answers
}

// Whether a row's answers only hold if it sped up, and so if its margin isn't that of a rubbed row.
pub fn Rows.assumes_speed_up(self, row: Size) -> Bool { @assumed_speed_ups.has(row) }
