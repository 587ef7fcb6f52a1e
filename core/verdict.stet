// Decides whether a sheet that has gone by is read or rejected, and for what reason.

import ./candidate { identify }
import ./layout { Layout }
import ./margins
import ./marks { Answer }
import ./options { Options }
import ./report { BarCounts, Outcome, Reading, Rejection }
import ./scan { Scan }

// A sheet with several faults gets the first reason that's found here.
pub fn outcome_of(scan: Scan, layout: Layout) -> Outcome {
  spec is_count_right = scan.clock.left.bars == layout.rows and scan.clock.right.bars == layout.rows

  claim if not is_count_right { result is :rejected(_) }
  claim (result is :read(_))
    == (is_count_right
      and scan.paper.alignment.sides is not none
      and scan.error(layout) <= scan.rows.firmness
      and scan.clock.is_in_step
      and scan.fault is none
      and scan.drift.agrees_with_bars(layout)
      and margin_fault(scan, layout) is none)

  // No bar of a sheet that's read was left without a partner, and each question gets the answer
  // from its own row and block.
  claim if result is :read(reading) {
    scan.clock.rows == layout.rows
      and has_answers(scan, reading.answers, layout)
      and has_candidate(scan, reading, layout)
  }

  if scan.paper.alignment.sides is none { return :rejected(:edges_lost) }

  // Feeding it again won't help, whatever else is wrong with it.
  is_in_doubt = scan.error(layout) > scan.rows.firmness
  if is_in_doubt and scan.paper.dust.error(layout) > 0 { return :rejected(:dirty_sensors) }
  bars = BarCounts { left: scan.clock.left.bars, right: scan.clock.right.bars }
  if bars.left != layout.rows or bars.right != layout.rows {
    return :rejected(:wrong_bar_count(bars))
  }

  if not scan.clock.is_in_step { return :rejected(:out_of_step) }
  if scan.fault is some(fault) { return :rejected(fault) }
  if not scan.drift.agrees_with_bars(layout) { return :rejected(:false_tilt) }
  if is_in_doubt {
    return :rejected(if scan.paper.alignment.error(layout) > 0 { :edges_lost } else { :slipped })
  }

  if margin_fault(scan, layout) is some(fault) { return :rejected(fault) }
  (first, rows) = (layout.grid_rows(), layout.question_rows())
  answers =
    List.filled_by(rows * layout.blocks.size, at => scan.rows.answers[first + at % rows][at / rows])
  candidate = layout.grid.map(grid => identify(scan.rows.digits, grid.has_check_digit))
  :read(Reading.new(answers, candidate))
}

fn margin_fault(scan: Scan, layout: Layout) -> Rejection? {
  (top, foot) = scan.ends(layout)
  (above, below) = margins.measure(top, foot, scan.rows.passages, layout)
  for (row, margin) in [(0, above), (layout.rows - 1, below)] {
    if margin.is_too_short(layout) { return :short_margin }
    if margin.may_be_rubbed(layout) and scan.rows.assumes_speed_up(Size(row)) { return :slipped }

    // What seemed a fold may have been the gap beside another sheet, which showed no bars.
    is_far_too_long = margin.surplus() > F64(layout.top_margin + layout.bottom_margin)
    if scan.paper.has_reappeared() and is_far_too_long { return :folded }
  }

  none
}

// Questions count down one block and then the next, and a grid's ten rows hold none.
spec fn has_answers(scan: Scan, answers: [Answer], layout: Layout) -> Bool {
  first = if layout.grid is none { 0 } else { 10 }
  rows = layout.rows - first
  answers.size == rows * layout.blocks.size and every question, answer in answers {
    (scan.rows.answers.get(first + question % rows) else []).get(question / rows) == answer
  }
}

// Only a sheet with a grid has a verdict, and that's on its own columns.
spec fn has_candidate(scan: Scan, reading: Reading, layout: Layout) -> Bool {
  grid = layout.grid else return reading.candidate is none
  reading.candidate is some(verdict)
    and verdict.is_verdict_on(scan.rows.digits, grid.has_check_digit)
}

// Whether a verdict is this sheet's. If it's a reading, then each edge had a bar for every row, and
// each answer was decided beyond doubt, from the question's own row and block on this sheet. So
// was each digit, from its own column.
pub spec fn bears_out(scan: Scan, outcome: Outcome, layout: Layout, options: Options) -> Bool {
  outcome_of(scan, layout) returns _
    and outcome == outcome_of(scan, layout)
    and if outcome is :read(reading) {
      scan.clock.left.bars == layout.rows
        and scan.clock.right.bars == layout.rows
        and scan.rows.answers.size == layout.rows
        and scan.rows.is_sound(layout, options.thresholds)
        and scan.rows.digits.size == layout.grid_columns()
        and scan.has_own_rows(layout)
        and has_answers(scan, reading.answers, layout)
        and has_candidate(scan, reading, layout)
    } else {
      true
    }
}
