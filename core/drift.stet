// Checks the tilt that the bars show against the paper's own.
//
// A false bar above one track, and a missing one at its foot, leave the count right and pair every
// bar with the wrong partner. That looks just like a steady tilt, but it's a whole row away from
// the real one. The real one shows in how far the paper drifts sideways as it goes by.

import ./layout { Layout }

// How many sensors the drift may be out by, from rounding the paper's position.
const rounding = 2.0

pub type Drift { rows: Size = 0, first_offset: Size = 0, last_offset: Size = 0, tilts: F64 = 0.0 }

pub fn Drift.new() -> Drift { Drift {} }

// Takes the position of the paper's left edge at a row, and that row's tilt in bar heights.
pub fn Drift.add_row(edit self, offset: Size, tilt: F64) {
  if @rows == 0 { @first_offset = offset }
  @last_offset = offset
  @tilts += tilt
  @rows += 1
}

// Whether the two tilts are within half a row of each other.
pub fn Drift.agrees_with_bars(self, layout: Layout) -> Bool {
  require @rows > 0

  // If the left bar leads by one sensor, the paper drifts this far to the left.
  per_lead = F64(@rows - 1) * F64(layout.row_pitch) / F64(layout.right_bar - layout.left_bar)
  lead = @tilts / F64(@rows) * F64(layout.bar_height)
  error = F64(@first_offset - @last_offset) - lead * per_lead
  error.abs() <= F64(layout.row_pitch) / 2.0 * per_lead + rounding
}
