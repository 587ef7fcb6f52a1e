// Decides whether the first ten rows of a rejected sheet were really its grid.
//
// A lost or a false pair of bars moves every digit below it, and may make digits of a question's
// marks. A sheet that's read has shown by its count of bars and its margins that it has neither. A
// rejected sheet's reason only names one fault, so it has to show that too.

import ./damage { find_damage }
import ./false_bars { ends_in_a_fold, has_room_between, true_bars }
import ./layout { Layout, digit_rows }
import ./margins { End }
import ./paper { Fold }
import ./timing { Passage }
import ./track { Lines }

// What was seen of a sheet. The first ten bars of its two edges are known to be partners.
pub data Outline {
  left: [Lines],
  right: [Lines],
  top: End,
  foot: End,
  // The last fold that hid either of the paper's edges.
  fold: Fold?,
}

// `assumes_speed_up` says that the digits only hold if the first row sped up, and isn't rubbed.
pub fn Outline.has_grid_in_place(self, layout: Layout, assumes_speed_up: Bool) -> Bool {
  (left, right) = (true_bars(@left, @fold, layout), true_bars(@right, @fold, layout))
  rows =
    List.filled_by(min(left.size, right.size), at => Passage { left: left[at], right: right[at] })
  (above, below) =
    margins.measure(@top, @foot, undamaged(rows, layout) + [last_row(left, right)], layout)

  // A false bar that wasn't found below the grid may be above it.
  if max(left.size, right.size) > layout.rows or above.is_too_short(layout) { return false }
  if assumes_speed_up and above.may_be_rubbed(layout) { return false }

  // Without the paper's foot, the count says nothing, and only that shows a lurch over a whole row.
  if below.is_too_short(layout) { return false }

  // Nor does it if a fold in the bottom margin has made it up.
  if @fold is some(fold) and ends_in_a_fold(left, right, fold) { return false }

  // What may be a lost row is only taken for a stall if no bar is missing, and the last are sound.
  if above.is_too_long(layout) or has_room_in_grid(left, layout) {
    return rows.size == layout.rows and find_damage(rows, rows.size - 1, layout) is none
  }

  // The grid's bars are partners, so it's enough that one edge has lost none. A bar that both have
  // lost may be the grid's, even if there's a fold that could have hidden it.
  max(left.size, right.size) == layout.rows
}

fn has_room_in_grid(bars: [Lines], layout: Layout) -> Bool {
  any at in 1..digit_rows { has_room_between(bars[at - 1], bars[at], layout) }
}

// A bar that's cut short would pass for a change of speed, and so excuse a short margin. The first
// row always stays, since the top margin is measured from it, and the last never does.
fn undamaged(rows: [Passage], layout: Layout) -> List<Passage> {
  var kept: List<Passage> = [rows[0]]
  for at in 1..rows.size - 1 {
    if find_damage(rows, at, layout) is none { kept.push(rows[at]) }
  }

  kept
}

// What the bottom margin is measured from. The two edges' last bars may not be partners, or may
// have a stall between them, so the lower one stands for both.
fn last_row(left: [Lines], right: [Lines]) -> Passage {
  (last_left, last_right) = (last_bar(left), last_bar(right))
  lower = if last_left.end > last_right.end { last_left } else { last_right }
  Passage { left: lower, right: lower }
}

// Leaves off what a fold may have added to it.
fn last_bar(bars: [Lines]) -> Lines {
  (before, last) = (bars[bars.size - 2], bars[bars.size - 1])
  Lines { start: last.start, end: min(last.end, last.start + before.size()) }
}
