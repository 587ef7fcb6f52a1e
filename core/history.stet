// The sums of the last few scan lines. They're needed because on a tilted sheet, a bubble goes by
// before the later bar tells where it was.

import ./layout { Layout, Width }
import ./line { sum_darkness }
import ./row { Row }
import ./timing { Passage }

pub type History {
  paper_width: Width,
  // Where each bubble starts on the paper.
  columns: List<Int>,
  bubble_width: Width,
  pub readonly capacity: Width,
  // A ring of lines, each with a sum for every column.
  sums: List<u32>,
}

pub fn History.new(layout: Layout, capacity: Width) -> History {
  columns = layout.columns()
  History {
    sums: List.filled(capacity * columns.size, u32(0)),
    paper_width: layout.paper_width,
    columns,
    bubble_width: layout.bubble_width,
    capacity,
  }
}

// Sums each bubble in a line's view of the paper, and forgets the line `capacity` before it.
pub fn History.record(edit self, line: Size, paper: [u8]) {
  require paper.size == @paper_width

  at = line % @capacity * @columns.size
  sum_darkness(paper, @columns, @bubble_width, edit @sums[at..at + @columns.size])
}

// Copies a row's lines out of the ring. They must not have been forgotten.
pub fn History.row(self, passage: Passage) -> Row {
  require passage.whole().size() <= @capacity

  start = passage.whole().start % @capacity * @columns.size
  end = start + passage.whole().size() * @columns.size
  sums = @sums[start..min(end, @sums.size)] + @sums[..max(end - @sums.size, 0)]
  Row { passage, sums }
}
