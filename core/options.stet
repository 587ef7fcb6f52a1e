// What a caller can choose about how sheets are read.

import ./layout { Count, Width }
import ./marks { Thresholds }

pub data Options {
  thresholds: Thresholds = Thresholds {},
  // Ink on a track that lasts for fewer scan lines than this is a speck, and not a bar.
  min_bar_lines: Width = 3,
  // The most scan lines that a row may take, from the start of its first bar to the end of its
  // second. The reader keeps this many lines of sums, and a copy of one row's, at 4 bytes for each
  // bubble in a line.
  max_row_lines: Width = 128,
  // The least gap between sheets. If the paper is out of view for fewer scan lines than this,
  // that's a fold, and the same sheet goes on.
  min_gap_lines: Count = 16,
  // Says that no sheet is ever fed upside down, so a layout needn't be able to show that.
  is_always_upright: Bool = false,
}
