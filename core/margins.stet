// Measures the paper above a sheet's first bars and below its last.
//
// If both edges lose a row's bars and have a false pair in a margin, the bars are those of a sound
// sheet that stalled between rows. Only the margin gives it away, by being too short.

import ./layout { Layout }
import ./line { Extent }
import ./speed { Speeds }
import ./timing { Passage }
import ./track { Lines }

// The least and the most that a margin can fall short of the layout's.
pub type Margin { least_missing: F64, most_missing: F64, is_feed_steady: Bool }

// On a steady feed the bounds differ only by rounding, which mustn't hide half a row. On any other,
// a sound sheet mustn't be rejected for a slip.
pub fn Margin.is_too_short(self, layout: Layout) -> Bool {
  missing = if @is_feed_steady { @most_missing } else { @least_missing }
  @least_missing > 0.0 and missing >= F64(layout.row_pitch) / 2.0
}

// How much too long it certainly is. A stall lengthens it too.
pub fn Margin.surplus(self) -> F64 { -@most_missing }

pub fn Margin.is_too_long(self, layout: Layout) -> Bool {
  @surplus() >= F64(layout.row_pitch) / 2.0
}

// A rubbed bar adds to its margin. If that has gained more than a bar, the rollers stalled in it.
pub fn Margin.may_be_rubbed(self, layout: Layout) -> Bool {
  0.0 < @surplus() <= F64(layout.bar_height)
}

// When the paper came into view or left it, and its extent in that first or last line.
pub data Sighting { line: Int, extent: Extent }

// The paper's top or its foot. `edges` are the paper's, at the nearest row.
pub data End { seen: Sighting, edges: Extent, margin: Int }

// Takes all of a sheet's rows, and returns its top and its bottom margin.
pub fn measure(top: End, foot: End, rows: [Passage], layout: Layout) -> (Margin, Margin) {
  // False rows would pass for a change of speed, so those that may be aren't asked for it. But a
  // short sheet needs the ones at its far end, to show a slow swing.
  (first, end) = (top.suspects(rows, layout), rows.size - foot.suspects(rows, layout))
  (above, below) = if rows.size > 12 {
    speeds = Speeds.of(rows[first..end], layout)
    (speeds, speeds)
  } else {
    (Speeds.of(rows[first..], layout), Speeds.of(rows[..end], layout))
  }

  (top.measure(rows[0], above, layout), foot.measure(rows[rows.size - 1], below, layout))
}

// How many rows at this end may be false. That's the nearest, unless it's the only one, and any
// more that would be in the margin at the sheet's usual speed, up to a quarter of them all.
fn End.suspects(self, rows: [Passage], layout: Layout) -> Size {
  usual_bar = rows.map(row => row.left.size()).sorted()[rows.size / 2]
  lines = F64(@margin) * F64(usual_bar) / F64(layout.bar_height)
  in_margin = rows.count(row => @lines_to(row.left) < lines)
  max(min(in_margin, rows.size / 4), Int(rows.size > 1))
}

fn End.measure(self, row: Passage, speeds: Speeds, layout: Layout) -> Margin {
  (to_left, to_right) = (@lines_to(row.left), @lines_to(row.right))
  slope = (to_right - to_left) / F64(layout.right_bar - layout.left_bar)

  // On a tilted sheet, only one side of the extent is on the paper's end, and that's the one which
  // is further from the row. So a corner that's folded under doesn't count.
  further = if slope > 0.0 { @seen.extent.right } else { @seen.extent.left }
  lines = to_left + slope * F64(further - @edges.left - layout.left_bar - layout.bar_width / 2)

  // One sensor crosses a tilted sheet at a slant, and so takes longer than the tracks do.
  slant = 1.0 + (slope * speeds.reached).powi(2)
  (low, high) = speeds.beyond(F64(@margin))
  Margin {
    least_missing: F64(@margin) - (lines + speeds.error) * high / slant,
    most_missing: F64(@margin) - (lines - speeds.error) * low / slant,
    is_feed_steady: speeds.is_steady(),
  }
}

fn End.lines_to(self, bar: Lines) -> F64 { F64(max(bar.start - @seen.line, @seen.line - bar.end)) }
