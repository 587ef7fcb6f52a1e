// The sums of the last few scan lines. They're needed because on a tilted sheet, a bubble goes by
// before the later bar tells where it was.

import ./layout { Layout, Width }
import ./line { sum_darkness, total_darkness }
import ./row { Row }
import ./timing { Passage }

pub type History {
  paper_width: Width,
  // Where each bubble starts on the paper.
  columns: List<Int>,
  bubble_width: Width,
  pub readonly capacity: Width,
  // A ring of lines, each with a sum for every column.
  sums: List<u32>,
}
  // The ring never grows.
  claim @sums.size == @capacity * @columns.size

pub spec fn History.is_for(self, layout: Layout) -> Bool {
  @bubble_width == layout.bubble_width
    and @columns.size == layout.bubbles()
    and every bubble, column in @columns { column == layout.column_of(bubble) }
}

pub spec fn History.sums_kept(self) -> Int { @sums.size }

pub spec fn History.sum_at(self, line: Int, bubble: Int) -> Int {
  @sums.get(line % @capacity * @columns.size + bubble) else 0
}

// The total darkness of a bubble's sensors, in one line's view of the paper.
pub spec fn darkness_in(paper: [u8], layout: Layout, bubble: Int) -> Int {
  column = layout.column_of(bubble)
  total_darkness(paper.slice(column, column + layout.bubble_width) else [])
}

pub fn History.new(layout: Layout, capacity: Width) -> History {
  claim result.is_for(layout) and result.capacity == capacity

  columns = layout.columns()
  History {
    sums: List.filled(capacity * columns.size, u32(0)),
    paper_width: layout.paper_width,
    columns,
    bubble_width: layout.bubble_width,
    capacity,
  }
}

// Sums each bubble in a line's view of the paper, and forgets the line `capacity` before it.
pub fn History.record(edit self, line: Size, paper: [u8]) {
  require paper.size == @paper_width
  claim identical(self, History { ..old self, sums: @sums })
  claim every layout: Layout {
    if @is_for(layout) {
      every bubble in 0..layout.bubbles() {
        @sum_at(line, bubble) == darkness_in(paper, layout, bubble)
      }
    }
  }

  claim every earlier in max(line - @capacity + 1, 0)..line {
    every bubble in 0..@columns.size {
      @sum_at(earlier, bubble) == (old self).sum_at(earlier, bubble)
    }
  }

  at = line % @capacity * @columns.size
  sum_darkness(paper, @columns, @bubble_width, edit @sums[at..at + @columns.size])
}

// Copies a row's lines out of the ring. They must not have been forgotten.
pub fn History.row(self, passage: Passage) -> Row {
  require passage.whole().size() <= @capacity
  claim result.passage == passage and result.sums.size == passage.whole().size() * @columns.size
  claim every line in 0..passage.whole().size() {
    every bubble in 0..@columns.size {
      result.sum_at(line, bubble, @columns.size) == @sum_at(passage.whole().start + line, bubble)
    }
  }

  start = passage.whole().start % @capacity * @columns.size
  end = start + passage.whole().size() * @columns.size
  sums = @sums[start..min(end, @sums.size)] + @sums[..max(end - @sums.size, 0)]
  Row { passage, sums }
}
