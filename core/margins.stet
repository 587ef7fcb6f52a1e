// Measures the paper above a sheet's first bars and below its last.
//
// If both edges lose a row's bars and have a false pair in a margin, the bars are those of a sound
// sheet that stalled between rows. Only the margin gives it away, by being too short.

import ./layout { Layout }
import ./line { Extent }
import ./speed { Speeds }
import ./timing { Passage }
import ./track { Lines }

// The least and the most that a margin can fall short of the layout's.
pub type Margin { least_missing: F64, most_missing: F64, is_feed_steady: Bool }

// On a steady feed the bounds differ only by rounding, which mustn't hide half a row. On any other,
// a sound sheet mustn't be rejected for a slip.
pub fn Margin.is_too_short(self, layout: Layout) -> Bool {
  missing = if @is_feed_steady { @most_missing } else { @least_missing }
  @least_missing > 0.0 and missing >= F64(layout.row_pitch) / 2.0
}

// How much too long it certainly is. A stall lengthens it too.
pub fn Margin.surplus(self) -> F64 { -@most_missing }

// When the paper came into view or left it, and its extent in that first or last line.
pub data Sighting { line: Int, extent: Extent }

// The paper's top or its foot. `edges` are the paper's, at the nearest row.
pub data End { seen: Sighting, edges: Extent, margin: Int }

// Takes all of a sheet's rows, and returns its top and its bottom margin.
pub fn measure(top: End, foot: End, rows: [Passage], layout: Layout) -> (Margin, Margin) {
  // The row beside a margin may be false, so it isn't asked for the speed, unless it's the only
  // one. Nor is the row at the far end, if there are enough without it to show a slow swing.
  (near, far) = (Int(rows.size > 1), Int(rows.size > 12))
  (
    top.missing(rows[0], Speeds.of(rows[near..rows.size - far], layout), layout),
    foot.missing(rows[rows.size - 1], Speeds.of(rows[far..rows.size - near], layout), layout),
  )
}

fn End.missing(self, row: Passage, speeds: Speeds, layout: Layout) -> Margin {
  (to_left, to_right) = (@lines_to(row.left), @lines_to(row.right))
  slope = (to_right - to_left) / F64(layout.right_bar - layout.left_bar)

  // On a tilted sheet, only one side of the extent is on the paper's end, and that's the one which
  // is further from the row. So a corner that's folded under doesn't count.
  further = if slope > 0.0 { @seen.extent.right } else { @seen.extent.left }
  lines = to_left + slope * F64(further - @edges.left - layout.left_bar - layout.bar_width / 2)

  // One sensor crosses a tilted sheet at a slant, and so takes longer than the tracks do.
  slant = 1.0 + (slope * speeds.reached).powi(2)
  (low, high) = speeds.beyond(F64(@margin))
  Margin {
    least_missing: F64(@margin) - (lines + speeds.error) * high / slant,
    most_missing: F64(@margin) - (lines - speeds.error) * low / slant,
    is_feed_steady: speeds.is_steady(),
  }
}

fn End.lines_to(self, bar: Lines) -> F64 { F64(max(bar.start - @seen.line, @seen.line - bar.end)) }
