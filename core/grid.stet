// The number grid, whose columns are questions with a bubble in each of ten rows.

import ./damage { find_damage }
import ./layout { Layout, digit_rows }
import ./marks { Answer, Bounds, Thresholds, decide_within, firmness_of }
import ./row { allow_for, is_sure }
import ./timing { Passage }

// What each column holds, or none if a slip or a damaged bar leaves any of them in doubt. It takes
// the bounds of the grid's bubbles, row by row, and what `find_damage` needs for those rows. It
// lowers `firmness` to that of each column.
pub fn decide_grid(
  measured: [List<Bounds>],
  sheet: [Passage],
  layout: Layout,
  thresholds: Thresholds,
  edit firmness: Int,
  trusts_margin: Bool = false,
) -> List<Answer>? {
  proved require every bubbles in measured { bubbles.size == layout.grid_columns() }
  claim if result is some(columns) {
    are_decided(columns, measured, sheet, layout, thresholds, trusts_margin)
  }

  var rows = List<List<Bounds>>()
  for digit in 0..digit_rows {
    invariant rows.size == digit and every done, bubbles in rows {
      bubbles.size == layout.grid_columns()
        and bubbles == in_row(done, measured, sheet, layout, trusts_margin)
    }

    rows.push(try allow_for(find_damage(sheet, digit, layout, trusts_margin), measured[digit]))
  }

  var columns = List<Answer>()
  for column in 0..layout.grid_columns() {
    bubbles = rows.map(row => row[column])
    prove bubbles == in_column(column, measured, sheet, layout, trusts_margin)
    answer = try decide_within(bubbles, thresholds)
    firmness = min(firmness, firmness_of(answer, bubbles, thresholds))
    columns.push(answer)
  }

  columns
}

// Whether no row's bars are certainly damaged, and each column is beyond doubt, and comes from that
// column's own ten bubbles.
pub spec fn are_decided(
  columns: [Answer],
  measured: [List<Bounds>],
  sheet: [Passage],
  layout: Layout,
  thresholds: Thresholds,
  trusts_margin: Bool,
) -> Bool {
  columns.size == layout.grid_columns()
    and (every digit in 0..10 {
      in_row(digit, measured, sheet, layout, trusts_margin).size == columns.size
    })
    and every column, answer in columns {
      is_sure(answer, in_column(column, measured, sheet, layout, trusts_margin), thresholds)
    }
}

spec fn in_column(
  column: Int,
  measured: [List<Bounds>],
  sheet: [Passage],
  layout: Layout,
  trusts_margin: Bool,
) -> [Bounds] {
  range_list(0, 10).map(digit => {
    in_row(digit, measured, sheet, layout, trusts_margin).get(column)
      else Bounds { low: 0, high: 255 }
  })
}

// What a row's bubbles may hold, given the state of its bars. It's empty if there's no telling.
spec fn in_row(
  digit: Int,
  measured: [List<Bounds>],
  sheet: [Passage],
  layout: Layout,
  trusts_margin: Bool,
) -> [Bounds] {
  if measured.get(digit) is some(bounds)
      and find_damage(sheet, digit, layout, trusts_margin) returns _
      and allow_for(find_damage(sheet, digit, layout, trusts_margin), bounds) returns _
      and allow_for(find_damage(sheet, digit, layout, trusts_margin), bounds) is some(bubbles) {
    bubbles
  } else {
    []
  }
}
