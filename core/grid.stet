// The number grid, whose columns are questions with a bubble in each of ten rows.

import ./damage { Damage, find_damage, may_split_a_gap }
import ./layout { Layout, digit_rows }
import ./marks { Answer, Bounds, Thresholds, decide_within }
import ./row { allow_for }
import ./timing { Passage }

// What each column holds, or none if a slip or a damaged bar leaves any of them in doubt. It takes
// the bounds of the grid's bubbles, row by row, and what `find_damage` needs for those rows.
pub fn decide_grid(
  measured: [List<Bounds>],
  sheet: [Passage],
  layout: Layout,
  thresholds: Thresholds,
  trusts_margin: Bool = false,
) -> List<Answer>? {
  var rows = List<List<Bounds>>()
  for digit in 0..digit_rows {
    // A false row would leave its own questions in doubt, but not a column that's marked in another
    // row, though it moves that digit.
    if may_split_a_gap(sheet, digit, layout) { return none }
    rows.push(try allow_for(find_damage(sheet, digit, layout, trusts_margin), measured[digit]))
  }

  var columns = List<Answer>()
  for column in 0..layout.grid_columns() {
    columns.push(try decide_within(rows.map(bubbles => bubbles[column]), thresholds))
  }

  columns
}
