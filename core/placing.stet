// Decides whether the first ten rows of a rejected sheet were really its grid.
//
// A lost or a false pair of bars moves every digit below it, and may make digits of a question's
// marks. A sheet that's read has shown by its count of bars and its margins that it has neither. A
// rejected sheet's reason only names one fault, so it has to show that too.

import ./damage { find_damage, may_split_a_gap }
import ./layout { Layout }
import ./margins { End }
import ./timing { Passage }
import ./track { Lines }

// Takes all the bars of each edge, whose first ten are known to be partners. `trusts_margin` says
// that the digits only hold if the first row isn't rubbed.
pub fn is_grid_in_place(
  left: [Lines],
  right: [Lines],
  top: End,
  foot: End,
  layout: Layout,
  trusts_margin: Bool,
) -> Bool {
  if left.size != layout.rows or right.size != layout.rows { return false }
  for at in 0..layout.rows {
    if may_split_a_gap(left, at, layout) or may_split_a_gap(right, at, layout) { return false }
  }

  (above, below) = margins.measure(top, foot, undamaged_rows(left, right, layout), layout)
  if above.is_too_short(layout) or (trusts_margin and above.may_be_rubbed(layout)) { return false }
  not below.is_too_short(layout)
}

// A bar that's cut short would pass for a change of speed, and so excuse a short margin. The end
// rows stay, since the margins are measured from them.
fn undamaged_rows(left: [Lines], right: [Lines], layout: Layout) -> List<Passage> {
  rows = List.filled_by(left.size, at => Passage { left: left[at], right: right[at] })
  var kept = List<Passage>()
  for at, row in rows {
    if at == 0 or at == rows.size - 1 or find_damage(rows, at, layout) is none { kept.push(row) }
  }

  kept
}
