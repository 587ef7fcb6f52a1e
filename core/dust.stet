// Finds the sensors that didn't see a sheet, because they stayed light on the bare backing, or too
// dark for paper, through its whole scan.

import ./layout { Layout }
import ./line { Extent, light }

// Paper is at least this bright.
const paper: u8 = 159

// More than any answer can outlast.
const hopeless = 256

const stride = 17

pub type Dust {
  lines: Size = 0,
  // The least and the most that each sensor has read.
  darkest: List<u8>,
  lightest: List<u8>,
  // The least and the most that the page has been to the right of the first sensor.
  least_offset: Int = Int.max_value(),
  most_offset: Int = Int.min_value(),
}
  claim @darkest.size == @lightest.size

pub spec fn Dust.sensors(self) -> Int { @darkest.size }

// Takes a line of backing from before the sheet, which is empty if the input began with the sheet.
pub fn Dust.new(before: [u8], layout: Layout) -> Dust {
  claim result.sensors() == layout.sensors

  var dust = Dust {
    darkest: List.filled(layout.sensors, u8(255)),
    lightest: List.filled(layout.sensors, u8(0)),
  }

  if not before.is_empty() { dust.add_line(before, is_in_view: false) }
  dust
}

// Takes the sheet's next line. One line of backing and one of blank paper are enough to clear a
// sensor, so most of those between the paper's top and its foot are skipped. That can't hide dust.
pub fn Dust.add_line(edit self, line: [u8], is_in_view: Bool) {
  claim @sensors() == (old self).sensors()

  if not is_in_view or @lines < stride or @lines % stride == 0 {
    widen(edit @darkest[..], edit @lightest[..], line)
  }

  @lines += 1
}

simd fn widen(edit darkest: [u8], edit lightest: [u8], line: [u8]) {
  require darkest.size == line.size and lightest.size == line.size

  for at in 0..line.size {
    darkest[at] = min(darkest[at], line[at])
    lightest[at] = max(lightest[at], line[at])
  }
}

// Takes where the page's sides were, in a line that showed its whole width.
pub fn Dust.add_place(edit self, sides: Extent, layout: Layout) {
  claim @sensors() == (old self).sensors()

  by_right = sides.right - layout.paper_width
  @least_offset = min(@least_offset, sides.left)
  @most_offset = max(@most_offset, max(sides.left, by_right))
}

// How far out dust may have put a bubble's darkness. The page has to have been seen.
pub fn Dust.error(self, layout: Layout) -> Int {
  // Dust on a track delays the start or the end of a bar, once the rest can barely show it.
  on_tracks = @most_on([layout.left_bar, layout.right_bar], layout.bar_width, false)
  if on_tracks > max(layout.bar_width / 8, 1) { return hopeless }

  // Light dust beside an edge moves it, which doesn't show if dark dust moves the other as far.
  edge = min(max(layout.bubble_width / 4, 2), layout.paper_width)
  at_edges = @most_on([0, layout.paper_width - edge], edge, true)
  on_bubbles = @most_on(layout.columns(), layout.bubble_width, false)
  (255 * (at_edges + on_bubbles)).ceil_div(layout.bubble_width)
}

// The most dusty sensors that were over any of these parts of the page at once.
fn Dust.most_on(self, starts: [Int], width: Int, is_only_light: Bool) -> Int {
  var most = 0
  for start in starts {
    first = max(@least_offset + start, 0)
    var dusty = Deque<Int>()
    for at in first..min(@most_offset + start + width, @darkest.size) {
      if @darkest[at] >= light or (@lightest[at] < paper and not is_only_light) {
        while dusty.first() is some(oldest) and oldest <= at - width { _ = dusty.pop_front() }
        dusty.push_back(at)
        most = max(most, dusty.size)
      }
    }
  }

  most
}
