// Follows a sheet's paper past the sensors: where it lies, where it begins and ends, when a fold
// hid it, and what dust it went under.

import ./alignment { Alignment }
import ./dust { Dust }
import ./layout { Layout }
import ./line { Extent }
import ./margins { Sighting }

// Some lines in which the paper was hidden. It came back in line `end`.
pub data Fold { size: Size, end: Size }

// For how many lines running something has been hidden, and the last fold that it came back from.
type Visibility { hidden_for: Size = 0, last_fold: Fold? = none }

fn Visibility.add_line(edit self, number: Size, is_in_view: Bool) {
  if not is_in_view {
    @hidden_for += 1
  } else if @hidden_for > 0 {
    @last_fold = Fold { size: @hidden_for, end: number }
    @hidden_for = 0
  }
}

pub type Paper {
  pub readonly alignment: Alignment,
  pub readonly dust: Dust,
  // The page's sides, when both of the paper's edges were last seen.
  pub readonly edges: Extent = Extent { left: 0, right: 0 },
  // Lines count from the first that showed both edges, so the paper's top may be before line 0.
  pub readonly top: Sighting,
  pub readonly foot: Sighting,
  // A level fold hides the whole paper, and the tracks with it. A tilted one may only hide one edge
  // at a time, and pass for a bar.
  any_part: Visibility = Visibility {},
  both_edges: Visibility = Visibility {},
}

// Takes where the paper is in the sheet's first line, which has yet to be added, and a line of
// backing from just before it, if there was one.
pub fn Paper.new(extent: Extent, before: [u8], layout: Layout) -> Paper {
  top = Sighting { line: 0, extent }
  Paper { alignment: Alignment.new(layout), dust: Dust.new(before, layout), top, foot: top }
}

// Takes the sheet's next scan line, in which the paper was found at `extent`, or was out of view.
pub fn Paper.add_line(edit self, number: Size, line: [u8], extent: Extent?, layout: Layout) {
  @dust.add_line(line, is_in_view: extent is not none)
  @any_part.add_line(number, is_in_view: extent is not none)
  var is_whole = false
  if extent is some(seen) {
    @foot = Sighting { line: number + 1, extent: seen }
    is_whole = @alignment.follow(line, seen, layout)
  }

  sides = @alignment.sides else {
    @top.line -= 1
    return
  }

  @both_edges.add_line(number, is_in_view: is_whole)
  if is_whole {
    @edges = sides
    @dust.add_place(sides, layout)
  }
}

// For how many lines running the paper has been out of view.
pub fn Paper.gap(self) -> Size { @any_part.hidden_for }

// For how many lines running it hasn't shown both edges.
pub fn Paper.edges_lost_for(self) -> Size { @both_edges.hidden_for }

// Whether it ever came back from a fold that hid all of it.
pub fn Paper.has_reappeared(self) -> Bool { @any_part.last_fold is not none }

// Whether it did so in this line or a later one.
pub fn Paper.has_reappeared_since(self, line: Size) -> Bool {
  @any_part.last_fold is some(fold) and fold.end >= line
}

// The last fold that hid either edge, which is where to look for a false bar.
pub fn Paper.last_fold_at_edges(self) -> Fold? { @both_edges.last_fold }
