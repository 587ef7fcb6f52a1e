// The work that's done on the bytes of every scan line.

import masks
import ./layout { Width, paper_run }

// A sensor sees paper if it's at least this bright.
pub const light: u8 = 128

// The sensors from `left` up to, but not including, `right`.
pub data Extent { left: Int, right: Int }

pub fn Extent.size(self) -> Int { @right - @left }

pub fn Extent.moved(self, by: Int) -> Extent { Extent { left: @left + by, right: @right + by } }

// Finds the paper's edges, which are the outer ends of the first and last runs of light sensors.
pub simd fn find_paper(line: [u8]) -> Extent? {
  claim never panics
  claim if result is some(paper) {
    has_run_at(line, paper.left) and has_run_at(line, paper.right - 3)
  }

  claim every at in 0..line.size {
    if has_run_at(line, at) {
      result is some(paper) and paper.left <= at <= paper.right - 3
    }
  }

  left = try first_run(line)
  Extent { left, right: (try last_run(line)) + paper_run }
}

// How many sensors see paper. There may be few between the edges, if those are two specks of dust.
pub fn count_light(line: [u8]) -> Size { line.count(byte => byte >= light) }

pub fn is_light_at(line: [u8], at: Int) -> Bool { line.get(at) is some(byte) and byte >= light }

pub fn is_dark_at(line: [u8], at: Int) -> Bool { line.get(at) is some(byte) and byte < light }

// How far each end of a bar is from where it would be, if it were `width` wide from `at`. It's none
// unless there's ink in the middle, and paper within `reach` of both ends.
pub fn bar_misfit(line: [u8], at: Int, width: Width, reach: Int) -> Extent? {
  if not is_dark_at(line, at + width / 2) { return none }
  before = try line.slice(at - reach - 1, at + reach)
  after = try line.slice(at + width - reach, at + width + reach + 1)
  Extent {
    left: (try before.find_last_where(byte => byte >= light)) - reach,
    right: (try after.find_where(byte => byte >= light)) - reach,
  }
}

spec fn has_run_at(line: [u8], at: Int) -> Bool {
  0 <= at <= line.size - 3 and line[at] >= 128 and line[at + 1] >= 128 and line[at + 2] >= 128
}

inline fn first_run(line: [u8]) -> Int? {
  claim if result is some(first) { has_run_at(line, first) }
  claim every earlier in 0..(result else line.size) { not has_run_at(line, earlier) }

  var at: Size = 0
  while at + block_size <= line.size {
    runs = runs_in_block(line, at)
    if runs != 0 { return at + runs.trailing_zeros() }
    at += block_step
  }

  for start in at..=line.size - paper_run {
    if is_run(line, start) { return start }
  }

  none
}

inline fn last_run(line: [u8]) -> Int? {
  claim if result is some(last) { has_run_at(line, last) }
  claim every later in (result else -1) + 1..line.size { not has_run_at(line, later) }

  var end = line.size
  while end >= block_size {
    runs = runs_in_block(line, end - block_size)
    if runs != 0 { return end - 1 - runs.leading_zeros() }
    end -= block_step
  }

  for start in reverse 0..=end - paper_run {
    if is_run(line, start) { return start }
  }

  none
}

// Blocks overlap, so that every run is wholly inside one of them.
const block_size = 64
const block_step = block_size - (paper_run - 1)

// Returns a bit for each sensor of a block at which a run starts.
inline fn runs_in_block(line: [u8], at: Size) -> u64 {
  require at + block_size <= line.size
  claim every k in 0..64 {
    has_bit(result, k) == (k < block_step and has_run_at(line, at + k))
  }

  lit = masks.bitmask_x64(k => line[at + k] >= light)
  var runs = lit
  for shift in 1..paper_run { runs &= lit >> shift }
  runs
}

inline fn is_run(line: [u8], start: Int) -> Bool {
  line[start..start + paper_run].all(byte => byte >= light)
}

// Adds up the darkness of `width` sensors from each of the starts.
pub simd fn sum_darkness(line: [u8], starts: [Int], width: Width, edit sums: [u32]) {
  require sums.size == starts.size
  require every start in starts { 0 <= start <= line.size - width }
  claim every index, start in starts { sums[index] == total_darkness(line[start..start + width]) }

  // A bubble is about one vector wide, so what's left after the whole vectors is summed as one
  // more, with its spare lanes masked off.
  whole = width - width % lanes
  var mask = [u8(0); lanes]
  for k in 0..lanes {
    mask[k] = if u8(k) < u8(width % lanes) { 255 } else { 0 }
  }

  for index, start in starts {
    var sum: u32 = 0
    var at: Size = 0
    while at < whole {
      invariant at % lanes == 0 and at <= whole and sum == total_darkness(line[start..start + at])

      sum +%= masked_darkness(line, start + at, [255; lanes])
      at += lanes
    }

    rest = start + whole
    if rest <= line.size - lanes {
      sum +%= masked_darkness(line, rest, mask)
    } else {
      for done, byte in line[rest..start + width] {
        invariant sum == total_darkness(line[start..rest + done])

        sum +%= 255 - byte
      }
    }

    sums[index] = sum
  }
}

pub spec fn total_darkness(sensors: [u8]) -> Int {
  claim 0 <= result <= 255 * sensors.size

  sensors.sum(byte => 255 - byte)
}

const lanes = 32

inline fn masked_darkness(line: [u8], at: Size, mask: [u8; lanes]) -> u32 {
  require at + lanes <= line.size
  claim every count in 0..=lanes {
    if every k in 0..lanes {
      mask[k] == if k < count { 255 } else { 0 }
    } {
      result == total_darkness(line[at..at + count])
    }
  }

  var sum: u32 = 0
  for k in 0..lanes { sum +%= u32(~line[at + k] & mask[k]) }
  sum
}
