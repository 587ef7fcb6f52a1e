// Reads the rows of one sheet, on its way past the sensors. Once it has gone by, verdict.stet
// judges it, and salvage.stet finds its number if it's rejected.

import ./alignment { is_as_printed }
import ./clock { RowClock }
import ./drift { Drift }
import ./history { History, darkness_in }
import ./layout { Layout, Width }
import ./line { Extent, sum_darkness }
import ./margins { End }
import ./marks { Thresholds }
import ./options { Options }
import ./paper { Paper }
import ./report { Rejection }
import ./row { Row }
import ./rows { Rows }
import ./timing { Passage }

pub type Scan {
  pub readonly paper: Paper,
  // Lines count from the first that showed both of the paper's edges.
  lines: Size = 0,
  pub readonly clock: RowClock,
  pub readonly drift: Drift,
  // The drift up to the last row that could be read. Later bars may have the wrong partners.
  pub readonly drift_before_fault: Drift,
  pub readonly rows: Rows,
  // The first reason why a row couldn't be read. No later row is read, but bars are still counted.
  pub readonly fault: Rejection? = none,
  // For proofs, each line's view of the paper.
  pub readonly papers: ProofOnly<List<List<u8>>> = proof_only([]),
}
  claim @papers.size == @lines

// Takes where the paper is in the sheet's first line, which has yet to be added, and a line of
// backing from just before it, if there was one.
pub fn Scan.new(extent: Extent, before: [u8], layout: Layout) -> Scan {
  claim every options: Options { result.is_sound(layout, options) }
  claim every history: History { result.is_remembered_by(history, layout) }
  claim every lines: Width { result.keeps_little(layout, lines) }
  claim result.papers.is_empty() and result.paper.gap() == 0

  // The bars are kept to place the grid, if the sheet is rejected.
  clock = RowClock.new(if layout.grid is none { 0 } else { layout.rows })
  drift = Drift.new()
  Scan {
    paper: Paper.new(extent, before, layout),
    clock,
    drift,
    drift_before_fault: drift,
    rows: Rows.new(),
  }
}

// No row is skipped or read twice, and no more are kept than the sheet should have.
pub spec fn Scan.has_every_row(self, layout: Layout) -> Bool {
  @rows.passages.size <= layout.rows
    and (@fault is not none
      or (@rows.passages.size == min(@clock.rows, layout.rows) and @rows.is_up_to_date(layout)))
}

pub spec fn Scan.is_sound(self, layout: Layout, options: Options) -> Bool {
  @has_every_row(layout)
    and @clock.is_before(@lines)
    and @has_own_rows(layout)
    and @rows.has_sound_digits(layout, options.thresholds)
    and (@fault is not none or @rows.is_sound(layout, options.thresholds))
}

// The nth row is what this sheet's paper showed while the nth bar of each edge went by.
pub spec fn Scan.has_own_rows(self, layout: Layout) -> Bool {
  every at, row in @rows.added {
    @clock.has_pair(at, row.passage) and is_view_of(row, @papers, layout)
  }
}

spec fn is_view_of(row: Row, papers: [List<u8>], layout: Layout) -> Bool {
  lines = row.passage.whole()
  lines.end <= papers.size and every line in 0..lines.size() {
    every bubble in 0..layout.bubbles() {
      row.sum_at(line, bubble, layout.bubbles())
        == darkness_in(papers[lines.start + line], layout, bubble)
    }
  }
}

// The ring is shared with earlier sheets, but every recent line that a row may need is this one's.
pub spec fn Scan.is_remembered_by(self, history: History, layout: Layout) -> Bool {
  every line in max(@papers.size - history.capacity, 0)..@papers.size {
    not @clock.needs(line) or every bubble in 0..layout.bubbles() {
      history.sum_at(line, bubble) == darkness_in(@papers[line], layout, bubble)
    }
  }
}

pub spec fn Scan.keeps_little(self, layout: Layout, max_row_lines: Int) -> Bool {
  @rows.keeps_little(layout, max_row_lines)
    and @paper.dust.sensors() == layout.sensors
    and max(@clock.left.rows_to_keep, @clock.right.rows_to_keep) <= layout.rows
    and max(@clock.left.kept.size, @clock.right.kept.size) <= 2 * layout.rows
}

// What a line adds to `papers`. It's nothing until both of the paper's edges have been seen.
pub spec fn Scan.views_in(self, line: [u8], layout: Layout) -> [List<u8>] {
  if @paper.alignment.sides is none { [] } else { [@paper.alignment.view_of(line, layout)] }
}

// Takes the sheet's next scan line, in which the paper was found at `extent`, or was out of view.
pub fn Scan.add_line(
  edit self,
  line: [u8],
  extent: Extent?,
  layout: Layout,
  options: Options,
  edit history: History,
) {
  require line.size == layout.sensors
  proved require history.is_for(layout)
  proved require @is_sound(layout, options) and @is_remembered_by(history, layout)
  claim history.is_for(layout) and history.capacity == old history.capacity
  claim @is_sound(layout, options) and @is_remembered_by(history, layout)
  claim if (old self).keeps_little(layout, history.capacity) {
    @keeps_little(layout, history.capacity)
  }

  // No later trouble changes or loses what the grid's columns were found to hold.
  claim (old @rows.digits).is_empty() or @rows.digits == old @rows.digits
  claim @papers == old @papers + @views_in(line, layout)
  claim @paper.gap() == if extent is none { old @paper.gap() + 1 } else { 0 }

  @paper.add_line(@lines, line, extent, layout)
  page = @paper.alignment.page(layout) else return

  // Most pages are read where they are, and not copied.
  is_in_place = is_as_printed(page, layout)
  squeezed = if is_in_place { List<u8>() } else { @paper.alignment.squeezed(line, layout) }
  view = if is_in_place { line[page.left..page.right] } else { squeezed[..] }
  var tracks = [u32(0); 2]
  sum_darkness(view, [layout.left_bar, layout.right_bar], layout.bar_width, edit tracks)
  (left, right) = (u8(tracks[0] / layout.bar_width), u8(tracks[1] / layout.bar_width))

  // In a gap, the tracks see a fold, or perhaps the next sheet's corner, and neither makes a bar.
  if extent is not none
      and @clock.step(@lines, left, right, options.min_bar_lines) is some(passage) {
    @drift.add_row(@paper.edges, passage.tilt())
    if @fault is none and @rows.passages.size < layout.rows {
      @read_row(passage, layout, options.thresholds, history) catch fault { @fault = fault }
      if @fault is none { @drift_before_fault = @drift }
    }
  }

  if @clock.is_in_row() { history.record(@lines, view) }
  @papers = proof_only(@papers + [view])
  @lines += 1
}

fn Scan.read_row(
  edit self,
  passage: Passage,
  layout: Layout,
  thresholds: Thresholds,
  history: History,
) fails Rejection {
  proved require @rows.can_take_more(layout, thresholds)

  (lines, previous) = (passage.whole(), @rows.passages.last())

  // The paper's whole width has to show between the end of one row and the end of the next.
  if previous is some(row) and @paper.edges_lost_for() >= lines.end - row.whole().end {
    fail :edges_lost
  }

  if @paper.has_reappeared_since(lines.start) { fail :folded }
  if lines.size() > history.capacity { fail :stalled }
  if not passage.can_follow(previous) { fail :slipped }
  @rows.add(history.row(passage), layout, thresholds)
}

// How far out a bubble's darkness may be, beyond what its bounds allow for. A page is only out of
// place for part of a row, so that error has room for the blur in it.
pub fn Scan.error(self, layout: Layout) -> Int {
  max(@drift_before_fault.blur(layout), @paper.alignment.error(layout)) + @paper.dust.error(layout)
}

// The paper's top and its foot, which its margins are measured from.
pub fn Scan.ends(self, layout: Layout) -> (End, End) {
  top = End { seen: @paper.top, edges: @drift.first, margin: layout.top_margin }
  foot = End { seen: @paper.foot, edges: @drift.last, margin: layout.bottom_margin }
  (top, foot)
}
