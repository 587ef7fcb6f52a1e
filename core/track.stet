// Follows the bars down one edge of a sheet.

must only panic explicitly

import ./marks { Darkness }

// A bar begins and ends at different levels, so that noise on its blurred border can't split it.
const lightest_ink: Darkness = 160
pub const darkest_paper: Darkness = 96

// The scan lines from `start` up to, but not including, `end`.
pub data Lines { start: Size, end: Size } where start < end

pub fn Lines.size(self) -> Size { @end - @start }

// A bar has paper before and after it. That's how it's told from the backing, which a track sees at
// the corners of a tilted sheet.
type Surface = backing | paper | bar_since(Size)

pub type Track {
  surface: Surface = :backing,
  pub readonly bars: Size = 0,
  // When the first bars went by, with room for a false one in each row.
  pub readonly kept: List<Lines> = [],
  pub readonly rows_to_keep: Int,
  // For proofs, the bars that were counted.
  pub readonly found: ProofOnly<List<Lines>> = proof_only([]),
}
  claim @found.size == @bars
  claim @kept == @found[..min(@bars, max(2 * @rows_to_keep, 0))]

pub fn Track.new(rows_to_keep: Int = 0) -> Track { Track { rows_to_keep } }

// Whether it's on a bar that had begun by this line.
pub spec fn Track.needs(self, line: Int) -> Bool { @surface is :bar_since(start) and start <= line }

pub fn Track.is_on_bar(self) -> Bool { @surface is :bar_since(_) }

// Takes the track's darkness in the next line, and returns the bar that has just ended, if any. Ink
// that lasts for fewer than `min_lines` is a speck.
pub fn Track.step(edit self, line: Size, darkness: Darkness, min_lines: Int) -> Lines? {
  require min_lines >= 1
  claim @bars == old @bars + Int(result is not none)
  claim @found == if result is some(bar) { old @found + [bar] } else { old @found }
  claim if result is some(bar) {
    bar.end == line and bar.size() >= min_lines and (old self).needs(bar.start)
  }

  claim every earlier in 0..line {
    if @needs(earlier) { (old self).needs(earlier) }
  }

  if darkness >= lightest_ink and @surface is :paper { @surface = :bar_since(line) }
  if darkness > darkest_paper { return none }
  :bar_since(start) = replace(edit @surface, :paper) else return none
  if line - start < min_lines { return none }
  @bars += 1
  bar = Lines { start, end: line }
  if @kept.size / 2 < @rows_to_keep { @kept.push(bar) }
  @found = proof_only(@found + [bar])
  bar
}
