// The number grid, whose columns are questions with a bubble in each of ten rows.

import ./damage { find_damage }
import ./decision { Decision, with_second_try }
import ./layout { Layout, digit_rows }
import ./marks { Answer, Bounds, Thresholds }
import ./row { allow_for, is_sure }
import ./timing { Passage }

// What each column holds. It takes the bounds of the grid's bubbles, row by row, and what
// `find_damage` needs for those rows.
pub fn decide_grid(
  measured: [List<Bounds>],
  sheet: [Passage],
  layout: Layout,
  thresholds: Thresholds,
) -> Decision {
  proved require every bubbles in measured { bubbles.size == layout.grid_columns() }
  claim if result.answers is some(columns) {
    are_decided(columns, measured, sheet, layout, thresholds, result.assumes_speed_up)
  }

  with_second_try(
    assumes_speed_up => try_grid(measured, sheet, layout, thresholds, assumes_speed_up)
  )
}

fn try_grid(
  measured: [List<Bounds>],
  sheet: [Passage],
  layout: Layout,
  thresholds: Thresholds,
  assumes_speed_up: Bool,
) -> Decision {
  proved require every bubbles in measured { bubbles.size == layout.grid_columns() }
  claim if result.answers is some(columns) {
    are_decided(columns, measured, sheet, layout, thresholds, assumes_speed_up)
  }

  var rows = List<List<Bounds>>()
  for digit in 0..digit_rows {
    invariant rows.size == digit and every done, bubbles in rows {
      bubbles.size == layout.grid_columns()
        and bubbles == in_row(done, measured, sheet, layout, assumes_speed_up)
    }

    damage = find_damage(sheet, digit, layout, assumes_speed_up)
    rows.push(allow_for(damage, measured[digit]) else return Decision { answers: none })
  }

  var decision = Decision { answers: [] }
  for column in 0..layout.grid_columns() {
    invariant if decision.answers is some(answers) {
      answers.size == column and every done, answer in answers {
        is_sure(answer, in_column(done, measured, sheet, layout, assumes_speed_up), thresholds)
      }
    }

    bubbles = rows.map(row => row[column])
    prove bubbles == in_column(column, measured, sheet, layout, assumes_speed_up)
    decision.add(bubbles, thresholds)
  }

  decision
}

// Whether no row's bars are certainly damaged, and each column is beyond doubt, and comes from that
// column's own ten bubbles.
pub spec fn are_decided(
  columns: [Answer],
  measured: [List<Bounds>],
  sheet: [Passage],
  layout: Layout,
  thresholds: Thresholds,
  assumes_speed_up: Bool,
) -> Bool {
  columns.size == layout.grid_columns()
    and (every digit in 0..10 {
      in_row(digit, measured, sheet, layout, assumes_speed_up).size == columns.size
    })
    and every column, answer in columns {
      is_sure(answer, in_column(column, measured, sheet, layout, assumes_speed_up), thresholds)
    }
}

spec fn in_column(
  column: Int,
  measured: [List<Bounds>],
  sheet: [Passage],
  layout: Layout,
  assumes_speed_up: Bool,
) -> [Bounds] {
  range_list(0, 10).map(digit => {
    in_row(digit, measured, sheet, layout, assumes_speed_up).get(column)
      else Bounds { low: 0, high: 255 }
  })
}

// What a row's bubbles may hold, given the state of its bars. It's empty if there's no telling.
spec fn in_row(
  digit: Int,
  measured: [List<Bounds>],
  sheet: [Passage],
  layout: Layout,
  assumes_speed_up: Bool,
) -> [Bounds] {
  if measured.get(digit) is some(bounds)
      and find_damage(sheet, digit, layout, assumes_speed_up) returns _
      and allow_for(find_damage(sheet, digit, layout, assumes_speed_up), bounds) returns _
      and allow_for(find_damage(sheet, digit, layout, assumes_speed_up), bounds) is some(bubbles) {
    bubbles
  } else {
    []
  }
}
