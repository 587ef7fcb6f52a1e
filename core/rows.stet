// A sheet's rows, on their way from sums to answers.
//
// A row is measured once the next has gone by, which shows whether it slipped. It's decided once
// `horizon` more have, which show whether its bars are damaged.

import ./damage { find_damage, horizon }
import ./layout { Layout }
import ./marks { Answer, Bounds, Thresholds }
import ./report { Rejection }
import ./row { Row, decide_row }
import ./timing { Passage }

pub type Rows {
  // When each row went by.
  pub readonly passages: List<Passage> = [],
  // The rows that are yet to be measured, and to be decided.
  pub readonly latest: Row? = none,
  pub readonly waiting: List<List<Bounds>> = [],
  // Each decided row's answers, one for each block.
  pub readonly answers: List<List<Answer>> = [],
}

pub fn Rows.new() -> Rows { Rows {} }

// Takes the sheet's next row, and fails if that leaves an answer in doubt.
pub fn Rows.add(edit self, take row: Row, layout: Layout, thresholds: Thresholds) fails Rejection {
  @passages.push(row.passage)
  @measure_latest(layout)
  @latest = row
  is_last = @passages.size == layout.rows
  if is_last { @measure_latest(layout) }
  while not @waiting.is_empty() and (is_last or @answers.size + horizon < @passages.size) {
    @decide_next(layout, thresholds)
  }
}

fn Rows.measure_latest(edit self, layout: Layout) {
  row = @latest.take() else return
  at = @answers.size + @waiting.size
  @waiting.push(row.measure(@passages.get(at - 1), @passages.get(at + 1), layout))
}

fn Rows.decide_next(edit self, layout: Layout, thresholds: Thresholds) fails Rejection {
  damage = find_damage(@passages, @answers.size, layout)
  @answers.push(decide_row(@waiting.remove(0), damage, layout, thresholds) else fail :slipped)
}
