// The sums of the last few scan lines. They're needed because on a tilted sheet, a bubble goes by
// before the later bar tells where it was.

import ./layout { Layout, Width }
import ./line { sum_darkness }
import ./marks { Darkness }
import ./timing { Passage }

pub type History {
  paper_width: Width,
  // Where each bubble starts on the paper.
  columns: List<Int>,
  bubble_width: Width,
  // The distance from the middle of the left bar to the middle of each bubble, and to the middle of
  // the right bar.
  along: List<Int>,
  across: Int,
  pub readonly capacity: Width,
  // A ring of lines, each with a sum for every column.
  sums: List<u32>,
}

pub fn History.new(layout: Layout, capacity: Width) -> History {
  columns = layout.columns()
  History {
    along: columns.map(at => at - layout.left_bar + (layout.bubble_width - layout.bar_width) / 2),
    across: layout.right_bar - layout.left_bar,
    sums: List.filled(capacity * columns.size, u32(0)),
    paper_width: layout.paper_width,
    columns,
    bubble_width: layout.bubble_width,
    capacity,
  }
}

// Sums each bubble in a line's view of the paper, and forgets the line `capacity` before it.
pub fn History.record(edit self, line: Size, paper: [u8]) {
  require paper.size == @paper_width

  at = line % @capacity * @columns.size
  sum_darkness(paper, @columns, @bubble_width, edit @sums[at..at + @columns.size])
}

// The mean darkness of each bubble of a row, rounded down. Its lines must not have been forgotten.
pub fn History.darkness(self, row: Passage) -> List<Darkness> {
  require row.whole().size() <= @capacity

  List.filled_by(@columns.size, column => {
    lines = row.lines_at(@along[column], @across)
    var total = 0, at = lines.start % @capacity * @columns.size + column
    for _ in 0..lines.size() {
      total += @sums[at]
      at += @columns.size
      if at >= @sums.size { at = column }
    }

    u8(total / (lines.size() * @bubble_width))
  })
}
