// Finds the candidate's number on a sheet that's rejected.

import ./candidate { Candidate, identify }
import ./layout { Layout }
import ./options { Options }
import ./placing { Outline }
import ./scan { Scan }

// Whose sheet it is, if it's rejected and its grid can still be trusted.
pub fn rejected_number(scan: Scan, layout: Layout) -> Text? {
  // It's the number that the sheet would have if it were read, unless its grid can't be trusted.
  claim if result is some(number) {
    has_number(scan, number, layout) and can_trust_grid(scan, layout)
  }

  claim every number: Text {
    if has_number(scan, number, layout) and can_trust_grid(scan, layout) { result is not none }
  }

  grid = try layout.grid
  :number(number) = identify(scan.rows.digits, grid.has_check_digit) else return none
  if can_trust_grid(scan, layout) { number } else { none }
}

// Whether the whole sheet was seen, its digits are firm enough for any dust, trim or tilt, and its
// bars show that the grid's rows are in place.
fn can_trust_grid(scan: Scan, layout: Layout) -> Bool {
  (left, right) = (scan.clock.left, scan.clock.right)
  (top, foot) = scan.ends(layout)
  outline = Outline {
    left: left.kept,
    right: right.kept,
    top,
    foot,
    fold: scan.paper.last_fold_at_edges(),
  }

  // If the paper is still in view, the input ended before its foot.
  scan.paper.gap() > 0
    and left.kept.size == left.bars
    and right.kept.size == right.bars
    and scan.drift_before_fault.agrees_with_bars(layout)
    and scan.error(layout) <= scan.rows.firmness
    and outline.has_grid_in_place(layout, scan.rows.assumes_speed_up(0))
}

spec fn has_number(scan: Scan, number: Text, layout: Layout) -> Bool {
  layout.grid is some(grid)
    and Candidate.number(number).is_verdict_on(scan.rows.digits, grid.has_check_digit)
}

// Whether a rejected sheet's number is its own. If it has one, each digit was decided beyond doubt,
// from its own column in the first ten rows that went by, and any check has passed.
pub spec fn bears_out_number(scan: Scan, given: Text?, layout: Layout, options: Options) -> Bool {
  rejected_number(scan, layout) returns _
    and given == rejected_number(scan, layout)
    and if given is some(number) {
      has_number(scan, number, layout)
        and scan.rows.has_sound_digits(layout, options.thresholds)
        and scan.has_own_rows(layout)
    } else {
      true
    }
}
