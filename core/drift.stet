// Checks the tilt that the bars show against the paper's own.
//
// A false bar above one track, and a missing one at its foot, leave the count right and pair every
// bar with the wrong partner. That looks just like a steady tilt, but it's a whole row away from
// the real one. The real one shows in how far the paper drifts sideways as it goes by.

import ./layout { Layout }
import ./line { Extent }

pub type Drift {
  rows: Size = 0,
  pub readonly first: Extent,
  pub readonly last: Extent,
  tilts: F64 = 0.0,
}

pub fn Drift.new() -> Drift {
  unseen = Extent { left: 0, right: 0 }
  Drift { first: unseen, last: unseen }
}

// Takes where the paper's edges were at a row, and that row's tilt in bar heights.
pub fn Drift.add_row(edit self, edges: Extent, tilt: F64) {
  if @rows == 0 { @first = edges }
  @last = edges
  @tilts += tilt
  @rows += 1
}

// Whether the two tilts are within half a row of each other, so that no other pairing would do.
pub fn Drift.agrees_with_bars(self, layout: Layout) -> Bool {
  require @rows > 0

  // If the left bar leads by one sensor, the paper drifts this far to the left.
  per_lead = F64(@rows - 1) * F64(layout.row_pitch) / F64(layout.right_bar - layout.left_bar)
  lead = @tilts / F64(@rows) * F64(layout.bar_height)

  // A nick moves one of the paper's edges, so either may bear the bars out.
  (left, right) = (F64(@first.left - @last.left), F64(@first.right - @last.right))
  error = min((left - lead * per_lead).abs(), (right - lead * per_lead).abs())

  // The drift and the lead may each be out by a sensor.
  rounding = 1.0 + per_lead
  half_row = F64(layout.row_pitch) / 2.0
  if rounding <= half_row * per_lead { return error < half_row * per_lead }

  // The sheet is too short to tell the pairings apart, so only the straightest is believed.
  lead.abs() < half_row and error <= half_row * per_lead + rounding
}

// How far out the tilt may have put a bubble's darkness, if that's more than any reading allows
// for. A line crosses the top of a bar or a bubble at a slant, so the bar is seen late, and the
// bubble's corners are cut.
pub fn Drift.blur(self, layout: Layout) -> Int {
  if @rows == 0 { return 0 }
  width = F64(layout.bar_width) + F64(layout.bubble_width) / 2.0
  bars = (@tilts / F64(@rows)).abs() * width / F64(layout.right_bar - layout.left_bar)
  if bars <= 0.2 { 0 } else { (255.0 * bars / 5.0).ceil().to_int_clamped(0, 255) }
}
