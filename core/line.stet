// The work that's done on the bytes of every scan line.

import masks
import ./layout { Width, paper_run }

// A sensor sees paper if it's at least this bright.
const light: u8 = 128

// The sensors from `left` up to, but not including, `right`.
pub data Extent { left: Int, right: Int }

// Finds the paper's edges, which are the outer ends of the first and last runs of light sensors.
pub simd fn find_paper(line: [u8]) -> Extent? {
  left = try first_run(line)
  Extent { left, right: (try last_run(line)) + paper_run }
}

inline fn first_run(line: [u8]) -> Int? {
  var at: Size = 0
  while at + block_size <= line.size {
    runs = runs_in_block(line, at)
    if runs != 0 { return at + runs.trailing_zeros() }
    at += block_step
  }

  for start in at..=line.size - paper_run {
    if is_run(line, start) { return start }
  }

  none
}

inline fn last_run(line: [u8]) -> Int? {
  var end = line.size
  while end >= block_size {
    runs = runs_in_block(line, end - block_size)
    if runs != 0 { return end - 1 - runs.leading_zeros() }
    end -= block_step
  }

  for start in reverse 0..=end - paper_run {
    if is_run(line, start) { return start }
  }

  none
}

// Blocks overlap, so that every run is wholly inside one of them.
const block_size = 64
const block_step = block_size - (paper_run - 1)

// Returns a bit for each sensor of a block at which a run starts.
inline fn runs_in_block(line: [u8], at: Size) -> u64 {
  require at + block_size <= line.size

  lit = masks.bitmask_x64(k => line[at + k] >= light)
  var runs = lit
  for shift in 1..paper_run { runs &= lit >> shift }
  runs
}

inline fn is_run(line: [u8], start: Int) -> Bool {
  line[start..start + paper_run].all(byte => byte >= light)
}

// Adds up the darkness of `width` sensors from each of the starts.
pub simd fn sum_darkness(line: [u8], starts: [Int], width: Width, edit sums: [u32]) {
  require sums.size == starts.size
  require every start in starts { 0 <= start <= line.size - width }

  // A bubble is about one vector wide, so what's left after the whole vectors is summed as one
  // more, with its spare lanes masked off.
  whole = width - width % lanes
  var mask = [u8(0); lanes]
  for k in 0..lanes {
    mask[k] = if u8(k) < u8(width % lanes) { 255 } else { 0 }
  }

  for index, start in starts {
    var sum: u32 = 0
    for at in 0..whole by lanes { sum +%= masked_darkness(line, start + at, [255; lanes]) }
    rest = start + whole
    if rest <= line.size - lanes {
      sum +%= masked_darkness(line, rest, mask)
    } else {
      for byte in line[rest..start + width] { sum +%= 255 - byte }
    }

    sums[index] = sum
  }
}

const lanes = 32

inline fn masked_darkness(line: [u8], at: Size, mask: [u8; lanes]) -> u32 {
  require at + lanes <= line.size

  var sum: u32 = 0
  for k in 0..lanes { sum +%= u32(~line[at + k] & mask[k]) }
  sum
}
