// Reads pencil-marked answer sheets from the bytes of a line of light sensors.
//
// Each scan line has a byte for every sensor, from 0 for black to 255 for white, and the backing
// behind the paper is black. Give a Reader those bytes in chunks of any size, and it returns each
// sheet once it has gone by.

pub module

import ./core/candidate
import ./core/history { History }
import ./core/layout
import ./core/line { Extent, count_light, find_paper, is_light_at }
import ./core/marks
import ./core/options
import ./core/report
import ./core/salvage { bears_out_number, rejected_number }
import ./core/scan { Scan }
import ./core/verdict { bears_out, outcome_of }

pub type Layout = layout.Layout
pub type LayoutError = layout.LayoutError
pub type Grid = layout.Grid
pub type ColumnCount = layout.ColumnCount
pub type Position = layout.Position
pub type Width = layout.Width
pub type Count = layout.Count

pub type Options = options.Options
pub type Thresholds = marks.Thresholds
pub type Darkness = marks.Darkness
pub type Lead = marks.Lead

pub type Sheet = report.Sheet
pub type Outcome = report.Outcome
pub type Reading = report.Reading
pub type Answer = marks.Answer
pub type Candidate = candidate.Candidate
pub type Rejection = report.Rejection
pub type BarCounts = report.BarCounts

const cache_line = 64

pub unique type Reader {
  layout: Layout,
  options: Options,
  history: History,
  // The start of a line that the last chunk didn't finish.
  partial_line: List<u8> = [],
  // The last line that ended a sheet, or came between two and showed little of either.
  backing: List<u8> = [],
  // The sheet that's under the sensors.
  current: Scan? = none,
  sheets_done: Size = 0,
  // For proofs, the bytes of every line that has been read, and every sheet that has gone by.
  consumed: ProofOnly<List<u8>> = proof_only([]),
  finished: ProofOnly<List<Scan>> = proof_only([]),
}
  claim @finished.size == @sheets_done
  claim @layout.question_rows() > 0
  claim @history.is_for(@layout)
  claim if @current is some(scan) {
    scan.is_sound(@layout, @options) and scan.is_remembered_by(@history, @layout)
  }

  claim if @current is some(scan) { scan.paper.gap() < @options.min_gap_lines }

  // What it keeps depends on the layout and the options, and never on the input.
  claim @partial_line.size < @layout.sensors and @backing.size <= @layout.sensors
  claim @history.capacity == @options.max_row_lines
  claim @history.sums_kept() == @options.max_row_lines * @layout.bubbles()
  claim if @current is some(scan) { scan.keeps_little(@layout, @options.max_row_lines) }

// Whether these are the verdicts on all the sheets since number `first`, each once and in its turn.
spec fn Reader.has_reported(self, sheets: [Sheet], first: Int) -> Bool {
  first + sheets.size == @finished.size and every at, sheet in sheets {
    sheet.number == first + at
      and @finished.get(first + at) is some(scan)
      and bears_out(scan, sheet.outcome, @layout, @options)
      and match sheet.outcome {
        :read(_) => sheet.rejected_candidate is none
        :rejected(_) => bears_out_number(scan, sheet.rejected_candidate, @layout, @options)
      }
  }
}

pub fn Reader.new(take layout: Layout, options: Options = Options {}) -> Reader fails LayoutError {
  claim if succeeds {
    result.layout == old layout
      and result.options == options
      and result.sheets_done == 0
      and result.current is none
      and (options.is_always_upright or result.layout.shows_no_bars_if_turned())
  }

  layout.check(options.is_always_upright)
  Reader { history: History.new(layout, options.max_row_lines), layout, options }
}

// Takes the next bytes from the sensors, and returns the sheets that ended within them.
pub fn Reader.push(edit self, chunk: [u8]) -> List<Sheet> {
  claim @has_reported(result, old @sheets_done)
  claim @layout == old @layout and @options == old @options

  // However the input is cut, each byte is read once and in order, as soon as its line is whole.
  claim @consumed + @partial_line == old @consumed + old @partial_line + chunk

  sensors = @layout.sensors
  var sheets = List<Sheet>(), at: Size = 0
  if not @partial_line.is_empty() {
    at = min(sensors - @partial_line.size, chunk.size)
    @partial_line.extend(chunk[..at])
    if @partial_line.size < sensors { return sheets }

    // The buffer is lent out, and not copied, while its line is read.
    line = replace(edit @partial_line, [])
    @add_line(line, edit sheets)
    @partial_line = line
    @partial_line.clear()
  }

  while chunk.size - at >= sensors {
    // Every sheet that has ended is in `sheets`.
    invariant @has_reported(sheets, old @sheets_done)

    // Every line before `at` has been read.
    invariant @consumed == old @consumed + old @partial_line + chunk[..at]
      and @partial_line.is_empty()

    // A line is read from both ends, which the processor doesn't foresee, so a later one is
    // fetched.
    for ahead in at + 2 * sensors..min(at + 3 * sensors, chunk.size) by cache_line {
      chunk.prefetch(ahead)
    }

    @add_line(chunk[at..at + sensors], edit sheets)
    at += sensors
  }

  @partial_line.extend(chunk[at..])
  sheets
}

// Ends the input. A sheet is rejected unless the gap after it is complete, since more bars might
// have followed.
pub fn Reader.finish(take self) -> Sheet? {
  claim (result is none) == (old @current is none)
  claim if result is some(sheet) {
    sheet.number == old @sheets_done
      and sheet.outcome is :rejected(:cut_off)
      and old @current is some(scan)
      and bears_out_number(scan, sheet.rejected_candidate, old @layout, old @options)
  }

  rejected_candidate = rejected_number(try @current, @layout)
  Sheet { number: @sheets_done, outcome: :rejected(:cut_off), rejected_candidate }
}

// A sheet begins when half of its width is in view, and ends when less than a quarter has been for
// the least gap. The two differ so that a ragged corner can't be taken for a sheet of its own.
fn Reader.add_line(edit self, line: [u8], edit sheets: List<Sheet>) {
  proved require line.size == @layout.sensors
  claim @consumed == old @consumed + line
  claim every first: Int {
    if (old self).has_reported(old sheets, first) { @has_reported(sheets, first) }
  }

  spec width = if find_paper(line) is some(paper) { paper.right - paper.left } else { 0 }
  spec lit = min(width, count_light(line))
  claim if old @current is some(before) {
    is_dust = find_paper(line) is some(paper) and is_between_specks(paper, old @backing)
    shown = if before.paper.gap() == 0 and not is_dust { width } else { lit }
    gap = if 4 * shown >= @layout.paper_width { 0 } else { before.paper.gap() + 1 }
    if @current is some(scan) { scan.paper.gap() == gap } else { gap == @options.min_gap_lines }
  } else {
    (@current is not none) == (2 * lit >= @layout.paper_width)
      and (@current?.paper.gap() else 0) == 0
  }

  // No scraps or specks make a sheet, unless together they're as wide as half of one.
  claim if old @current is none and @current is not none {
    2 * line.count(byte => byte >= 128) >= @layout.paper_width
  }

  // A new sheet starts with none of the last one's lines, and one that has ended is reported.
  claim if @current is some(scan) {
    scan.papers
      == (if old @current is some(before) { before.papers } else { [] })
        + scan.views_in(line, @layout)
  }

  claim if old @current is some(before) and @current is none {
    @finished.last() is some(scan)
      and identical(@finished, old @finished + [scan])
      and scan.papers == before.papers + scan.views_in(line, @layout)
  } else {
    identical(@finished, old @finished)
  }

  @consumed = proof_only(@consumed + line)
  extent = find_paper(line)
  in_view = extent.map(paper => paper.right - paper.left) else 0
  if @current is none
      and extent is some(top)
      and 2 * min(in_view, count_light(line)) >= @layout.paper_width {
    @current = Scan.new(top, @backing, @layout)
  }

  edit sheet = @current else {
    if 4 * count_light(line) < @layout.paper_width { @backing = line }
    return
  }

  // A line that's ruled on the paper doesn't begin a gap. Specks on the backing don't end one, and
  // nor do they put one off, if they were there before the sheet.
  is_dust = extent is some(paper) and is_between_specks(paper, @backing)
  is_in_view = 4 * in_view >= @layout.paper_width
    and ((sheet.paper.gap() == 0 and not is_dust) or 4 * count_light(line) >= @layout.paper_width)
  sheet.add_line(line, if is_in_view { extent } else { none }, @layout, @options, edit @history)
  if sheet.paper.gap() == @options.min_gap_lines {
    outcome = outcome_of(sheet, @layout)
    prove bears_out(sheet, outcome, @layout, @options)
    rejected_candidate = if outcome is :rejected(_) {
      rejected_number(sheet, @layout)
    } else {
      none
    }

    sheets.push(Sheet { number: @sheets_done, outcome, rejected_candidate })
    @finished = proof_only(@finished + [sheet])
    @sheets_done += 1
    @current = none
    @backing = line
  }
}

// Whether what seem to be the paper's edges were both light before it came.
fn is_between_specks(paper: Extent, backing: [u8]) -> Bool {
  is_light_at(backing, paper.left) and is_light_at(backing, paper.right - 1)
}
