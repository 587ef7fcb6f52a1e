// One row of bubbles, as the sensors saw it.

import ./layout { Layout }
import ./marks { Darkness, rounded_down }
import ./timing { Passage }

// `sums` has a sum for every bubble, for each line of the whole passage.
pub data Row { passage: Passage, sums: List<u32> }

// The mean darkness of each bubble, if the paper's speed was steady.
pub fn Row.darkness(self, layout: Layout) -> List<Darkness> {
  columns = layout.columns()
  List.filled_by(columns.size, column => {
    span = @passage.span_at(layout.part_across(columns[column]))
    var total = 0.0
    for line in span.lines().start..span.lines().end {
      total += span.share_of(line) * F64(@sums[line * columns.size + column])
    }

    rounded_down(total / (span.size() * F64(layout.bubble_width)))
  })
}
