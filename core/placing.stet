// Decides whether the first ten rows of a rejected sheet were really its grid.
//
// A lost or a false pair of bars moves every digit below it, and may make digits of a question's
// marks. A sheet that's read has shown by its count of bars and its margins that it has neither. A
// rejected sheet's reason only names one fault, so it has to show that too.

import ./damage { find_damage, may_split_a_gap }
import ./layout { Layout, digit_rows }
import ./margins { End }
import ./paper { Fold }
import ./timing { Passage }
import ./track { Lines }

// What was seen of a sheet. The first ten bars of its two edges are known to be partners.
pub data Outline {
  left: [Lines],
  right: [Lines],
  top: End,
  foot: End,
  // The last fold that hid either of the paper's edges.
  fold: Fold?,
}

// `assumes_speed_up` says that the digits only hold if the first row sped up, and isn't rubbed.
pub fn Outline.has_grid_in_place(self, layout: Layout, assumes_speed_up: Bool) -> Bool {
  (left, right) = (@true_bars(@left, layout), @true_bars(@right, layout))
  rows =
    List.filled_by(min(left.size, right.size), at => Passage { left: left[at], right: right[at] })
  (above, below) =
    margins.measure(@top, @foot, undamaged(rows, layout) + [last_row(left, right)], layout)

  // A false bar that wasn't found below the grid may be above it.
  if max(left.size, right.size) > layout.rows or above.is_too_short(layout) { return false }
  if assumes_speed_up and above.may_be_rubbed(layout) { return false }

  // Without the paper's foot, the count says nothing, and only that shows a lurch over a whole row.
  if below.is_too_short(layout) { return false }

  // Nor does it if a fold in the bottom margin has made it up.
  if @ends_in_a_fold(left, right) { return false }

  // What may be a lost row is only taken for a stall if no bar is missing, and the last are sound.
  if above.is_too_long(layout) or has_room_in_grid(left, layout) {
    return rows.size == layout.rows and find_damage(rows, rows.size - 1, layout) is none
  }

  // The grid's bars are partners, so it's enough that one edge has lost none. A bar that both have
  // lost may be the grid's, even if there's a fold that could have hidden it.
  max(left.size, right.size) == layout.rows
}

// Whether the last bars may be just a dark fold, which crosses the tracks before it leaves the
// paper's edges. It may only show on one track, and is shorter there than a true bar.
fn Outline.ends_in_a_fold(self, left: [Lines], right: [Lines]) -> Bool {
  fold = @fold else return false
  lasts = [left[left.size - 1], right[right.size - 1]]
  usual = usual_bar(left, left.size - 1)
  since = fold.end - max(lasts[0].end, lasts[1].end)
  is_thin = lasts.any(bar => bar.size() <= min(fold.size + 1, usual - 2))
  since >= -1 and (left.size != right.size or (since < usual and is_thin))
}

fn has_room_in_grid(bars: [Lines], layout: Layout) -> Bool {
  any at in 1..digit_rows { has_room_between(bars[at - 1], bars[at], layout) }
}

// Leaves out the false bars below the grid. A dark fold that's tilted makes one on each edge.
fn Outline.true_bars(self, bars: [Lines], layout: Layout) -> List<Lines> {
  var kept = List<Lines>()
  for at, bar in bars {
    if at < digit_rows or not is_in_a_gap(bars, at, layout) { kept.push(bar) }
  }

  // Less evidence will do for a bar that's at the fold.
  if @bars_at_fold(kept).last_where(at => may_be_a_fold(kept, at, layout)) is some(at) {
    _ = kept.remove(at)
  }

  kept
}

// The last bar below the grid to begin by the fold's end, and the one before it. On a tilted
// sheet, the next may begin before the fold has left the other edge.
fn Outline.bars_at_fold(self, bars: [Lines]) -> List<Size> {
  fold = @fold else return []
  begun = bars.count(bar => bar.start <= fold.end)
  [begun - 2, begun - 1].filter(at => at >= digit_rows).map(at => Size(at))
}

fn may_be_a_fold(bars: [Lines], at: Size, layout: Layout) -> Bool {
  // Below the last row, there's no gap to know it by, so it has to be one too many.
  some([before, bar, after]) = bars.slice(at - 1, at + 2) else return bars.size > layout.rows
  usual = usual_bar(bars, at)

  // A fold at the paper's edge can move a narrow track off a bar, which breaks that in two or
  // cuts off its top.
  is_broken = 2 * (bar.end - before.start) < 3 * usual and bar.size() < usual
  is_next_cut = 4 * after.size() < 3 * usual
  nearest = if is_next_cut { before.size() } else { min(before.size(), after.size()) }

  // The nearest bars follow a swing best, but they may hold stalls.
  pace = nearest.clamp(usual, usual + usual / 2)
  is_broken or not is_more_than_a_gap(after.start - before.end, pace, layout)
}

fn is_in_a_gap(bars: [Lines], at: Size, layout: Layout) -> Bool {
  (before, usual) = (bars[at - 1], usual_bar(bars, at))
  after = bars.get(at + 1) else {
    gap = F64(layout.row_pitch - layout.bar_height)
    return length(bars[at].end - before.end, usual, layout) < gap
  }

  may_split_a_gap(bars, at, layout)
    or not (has_room_between(before, after, layout)
      or is_more_than_a_gap(after.start - before.end, usual, layout))
}

// How many lines the bars near this one took, though a few may hold stalls or folds.
fn usual_bar(bars: [Lines], at: Size) -> Size {
  sizes = bars[at - 3..].first_items(7).map(bar => bar.size()).sorted()
  sizes[(sizes.size - 1) / 2]
}

// Whether there may have been a row between two bars. Either of them may hold a stall.
fn has_room_between(before: Lines, after: Lines, layout: Layout) -> Bool {
  is_more_than_a_gap(after.start - before.end, min(before.size(), after.size()), layout)
}

// A swing can make a gap seem longer, but by less than a third of a row.
fn is_more_than_a_gap(lines: Int, bar_lines: Int, layout: Layout) -> Bool {
  length(lines, bar_lines, layout) > F64(layout.row_pitch) * 4.0 / 3.0 - F64(layout.bar_height)
}

// How much paper went by in some lines, if a bar took `bar_lines`.
fn length(lines: Int, bar_lines: Int, layout: Layout) -> F64 {
  F64(lines) / F64(bar_lines) * F64(layout.bar_height)
}

// A bar that's cut short would pass for a change of speed, and so excuse a short margin. The first
// row always stays, since the top margin is measured from it, and the last never does.
fn undamaged(rows: [Passage], layout: Layout) -> List<Passage> {
  var kept: List<Passage> = [rows[0]]
  for at in 1..rows.size - 1 {
    if find_damage(rows, at, layout) is none { kept.push(rows[at]) }
  }

  kept
}

// What the bottom margin is measured from. The two edges' last bars may not be partners, or may
// have a stall between them, so the lower one stands for both.
fn last_row(left: [Lines], right: [Lines]) -> Passage {
  (last_left, last_right) = (last_bar(left), last_bar(right))
  lower = if last_left.end > last_right.end { last_left } else { last_right }
  Passage { left: lower, right: lower }
}

// Leaves off what a fold may have added to it.
fn last_bar(bars: [Lines]) -> Lines {
  (before, last) = (bars[bars.size - 2], bars[bars.size - 1])
  Lines { start: last.start, end: min(last.end, last.start + before.size()) }
}
