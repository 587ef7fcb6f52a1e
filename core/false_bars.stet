// Judges whether a bar is false: ink, pencil or a dark fold on a track, where no bar was printed.
// With a lost bar elsewhere the count is still right, and the rows between the two have slid.
//
// A sheet that's being read is rejected for any row that may be false. There are two checks:
// - `may_be_a_false_row` goes by the pace around the bar, so it holds in a swing, and if the
//   rollers stalled on the bar or beside it.
// - `is_squeezed_in` needs a steady bar on each side, and a thin sliver of paper. But it ignores
//   the other gaps, where a lurch would give the first check too quick a pace.
//
// `find_damage` reports the second as damage. It also takes a thin false bar for a rubbed one.
//
// A rejected sheet's false bars are taken out instead, so that the rest can be counted to place its
// grid. Its bars may have the wrong partners, so each edge is judged alone. There are three checks:
// - `is_in_a_gap` is tried on every bar below the grid, so it needs clear evidence.
// - `may_be_a_fold` needs less, and finds what a swing or a broken bar hides from that. So it takes
//   out at most one bar, and only where a fold was seen at the paper's edges.
// - `ends_in_a_fold` is for a fold in the bottom margin, which has no gap to be known by, and may
//   have made up the count. It takes out nothing, and costs the sheet its number.

import ./layout { Layout, digit_rows }
import ./neighbors { around, reach }
import ./pace { Edge, least }
import ./paper { Fold }
import ./timing { Passage }
import ./track { Lines }

// Whether a row may be a false pair between two rows. Its bars are partners, so one edge will do.
pub fn may_be_a_false_row(sheet: [Passage], row: Size, layout: Layout) -> Bool {
  (rows, at) = (around(sheet, row, reach), min(row, reach))
  may_split_a_gap(rows.map(near => near.left), at, layout)
}

// Whether an edge's bar may be a false one, which cut a gap into a bar and two slivers. One of the
// three may hold a stall, so it's enough that the other two would fit in a gap. Only a long lurch
// looks the same.
fn may_split_a_gap(bars: [Lines], row: Size, layout: Layout) -> Bool {
  some([before, own, after]) = bars.slice(row - 1, row + 2) else return false
  (above, below) = (own.start - before.end, after.start - own.end)
  times = Edge.new(around(bars, row, reach), layout).times
  bar = 2 * min(row, reach)
  (earlier, later) = (times[..bar - 1], times[bar + 2..])

  // The nearest times follow a swing best, but they may all hold stalls.
  quickest = least(earlier + later)
  pace = min(least(earlier.last_items(2) + later.first_items(2)), 1.5 * quickest)
  gap_per_bar = layout.gap_per_bar()
  (shorter, longer) = (min(above, below), max(above, below))

  // Without a thin sliver, it takes more than a swing could explain.
  gap = gap_per_bar * (if F64(2 * shorter) < gap_per_bar * pace { pace } else { quickest })
  F64(shorter + min(longer, own.size())) < gap
}

// Whether a row is false, because those on each side of it are just one row apart. Equal stalls in
// those could look the same, but would leave this bar as quick as its gaps, and the rest quick too.
pub fn is_squeezed_in(sheet: [Passage], row: Size, layout: Layout) -> Bool {
  (rows, at) = (around(sheet, row, reach), min(row, reach))
  if at == 0 or at == rows.size - 1 { return false }
  (before, bar, after) = (rows[at - 1].left, rows[at].left, rows[at + 1].left)
  gap_per_bar = layout.gap_per_bar()
  (before.size() - after.size()).abs() <= 2
    and (F64(after.start - before.end) - gap_per_bar * F64(before.size())).abs()
      <= 2.0 + gap_per_bar
    and F64(min(bar.start - before.end, after.start - bar.end))
      < 0.75 * gap_per_bar * F64(bar.size())
    and rows.all(near => near.left == bar or 2 * near.left.size() > before.size())
}

// One edge's bars, without the false ones below the grid. A dark fold that's tilted makes one on
// each edge.
pub fn true_bars(bars: [Lines], last_fold: Fold?, layout: Layout) -> List<Lines> {
  var kept = List<Lines>()
  for at, bar in bars {
    if at < digit_rows or not is_in_a_gap(bars, at, layout) { kept.push(bar) }
  }

  if last_fold is some(fold)
      and bars_at(fold, kept).last_where(at => may_be_a_fold(kept, at, layout)) is some(at) {
    _ = kept.remove(at)
  }

  kept
}

// Whether a bar splits a gap, or has no room to be a row. The last has none if it ends less than a
// gap after the one before.
fn is_in_a_gap(bars: [Lines], at: Size, layout: Layout) -> Bool {
  (before, usual) = (bars[at - 1], usual_bar(bars, at))
  after = bars.get(at + 1)
    else return length(bars[at].end - before.end, usual, layout) < F64(layout.gap_height())

  may_split_a_gap(bars, at, layout)
    or not (has_room_between(before, after, layout)
      or is_more_than_a_gap(after.start - before.end, usual, layout))
}

// The last bar below the grid to begin by the fold's end, and the one before it. On a tilted
// sheet, the next may begin before the fold has left the other edge.
fn bars_at(fold: Fold, bars: [Lines]) -> List<Size> {
  begun = bars.count(bar => bar.start <= fold.end)
  [begun - 2, begun - 1].filter(at => at >= digit_rows).map(at => Size(at))
}

// Whether a bar that's at a fold may be the fold's doing.
fn may_be_a_fold(bars: [Lines], at: Size, layout: Layout) -> Bool {
  // Below the last row, there's no gap to know it by, so it has to be one too many.
  some([before, bar, after]) = bars.slice(at - 1, at + 2) else return bars.size > layout.rows
  usual = usual_bar(bars, at)

  // A fold at the paper's edge can move a narrow track off a bar, which breaks that in two or
  // cuts off its top.
  is_broken = 2 * (bar.end - before.start) < 3 * usual and bar.size() < usual
  is_next_cut = 4 * after.size() < 3 * usual
  nearest = if is_next_cut { before.size() } else { min(before.size(), after.size()) }

  // The nearest bars follow a swing best, but they may hold stalls.
  pace = nearest.clamp(usual, usual + usual / 2)
  is_broken or not is_more_than_a_gap(after.start - before.end, pace, layout)
}

// Whether the last bars may be just a dark fold, which crosses the tracks before it leaves the
// paper's edges. It may only show on one track, and is shorter there than a true bar.
pub fn ends_in_a_fold(left: [Lines], right: [Lines], fold: Fold) -> Bool {
  lasts = [left[left.size - 1], right[right.size - 1]]
  usual = usual_bar(left, left.size - 1)
  since = fold.end - max(lasts[0].end, lasts[1].end)
  is_thin = lasts.any(bar => bar.size() <= min(fold.size + 1, usual - 2))
  since >= -1 and (left.size != right.size or (since < usual and is_thin))
}

// How many lines the bars near this one took, though a few may hold stalls or folds.
fn usual_bar(bars: [Lines], at: Size) -> Size {
  sizes = bars[at - 3..].first_items(7).map(bar => bar.size()).sorted()
  sizes[(sizes.size - 1) / 2]
}

// Whether there may have been a row between two bars. Either of them may hold a stall.
pub fn has_room_between(before: Lines, after: Lines, layout: Layout) -> Bool {
  is_more_than_a_gap(after.start - before.end, min(before.size(), after.size()), layout)
}

// A swing can make a gap seem longer, but by less than a third of a row.
fn is_more_than_a_gap(lines: Int, bar_lines: Int, layout: Layout) -> Bool {
  length(lines, bar_lines, layout) > F64(layout.row_pitch) * 4.0 / 3.0 - F64(layout.bar_height)
}

// How much paper went by in some lines, if a bar took `bar_lines`.
fn length(lines: Int, bar_lines: Int, layout: Layout) -> F64 {
  F64(lines) / F64(bar_lines) * F64(layout.bar_height)
}
