// Finds the sensors that didn't see a sheet, because they stayed light on the bare backing, or too
// dark for paper, through its whole scan.

import ./layout { Layout }
import ./line { Extent, light }
import ./track { darkest_paper }

// The sensors give a brightness, where a track has a darkness.
const least_paper_brightness: u8 = 255 - darkest_paper

// More than any answer can outlast.
const hopeless = 256

// Looking at every sensor in every line would be slow, so most lines of paper are skipped. This is
// about a bar's worth, and is a prime, so that the lines that are looked at don't keep step with
// the rows and all fall on ink.
const stride = 17

// Light dust shows on the backing, and dark dust on the paper.
type Shade = light | light_or_dark

pub type Dust {
  lines: Size = 0,
  // The least and the most that each sensor has read.
  darkest: List<u8>,
  lightest: List<u8>,
  // The least and the most that the page has been to the right of the first sensor. A tilted page
  // drifts, so a part of it goes under a range of sensors.
  least_offset: Int = Int.max_value(),
  most_offset: Int = Int.min_value(),
}
  claim @darkest.size == @lightest.size

pub spec fn Dust.sensors(self) -> Int { @darkest.size }

// Takes a line of backing from before the sheet, which is empty if the input began with the sheet.
pub fn Dust.new(before: [u8], layout: Layout) -> Dust {
  claim result.sensors() == layout.sensors

  var dust = Dust {
    darkest: List.filled(layout.sensors, u8(255)),
    lightest: List.filled(layout.sensors, u8(0)),
  }

  if not before.is_empty() { dust.add_line(before, is_in_view: false) }
  dust
}

// Takes the sheet's next line. One line of backing and one of blank paper are enough to clear a
// sensor, so skipping lines can't hide dust. All of the first few are taken, since the top margin
// is blank, and so are all of those that show the backing.
pub fn Dust.add_line(edit self, line: [u8], is_in_view: Bool) {
  claim @sensors() == (old self).sensors()

  if not is_in_view or @lines < stride or @lines % stride == 0 {
    widen(edit @darkest[..], edit @lightest[..], line)
  }

  @lines += 1
}

simd fn widen(edit darkest: [u8], edit lightest: [u8], line: [u8]) {
  require darkest.size == line.size and lightest.size == line.size

  for at in 0..line.size {
    darkest[at] = min(darkest[at], line[at])
    lightest[at] = max(lightest[at], line[at])
  }
}

// Takes where the page's sides were, in a line that showed its whole width.
pub fn Dust.add_place(edit self, sides: Extent, layout: Layout) {
  claim @sensors() == (old self).sensors()

  by_right = sides.right - layout.paper_width
  @least_offset = min(@least_offset, sides.left)
  @most_offset = max(@most_offset, max(sides.left, by_right))
}

// How far out dust may have put a bubble's darkness. The page has to have been seen.
pub fn Dust.error(self, layout: Layout) -> Int {
  // Dust on a track delays the start or the end of a bar, once the rest can barely show it.
  on_tracks = @most_on([layout.left_bar, layout.right_bar], layout.bar_width, :light_or_dark)
  if on_tracks > max(layout.bar_width / 8, 1) { return hopeless }

  // Light dust beside an edge moves it, which doesn't show if dark dust moves the other as far.
  edge = min(layout.edge_tolerance(), layout.paper_width)
  at_edges = @most_on([0, layout.paper_width - edge], edge, :light)
  on_bubbles = @most_on(layout.columns(), layout.bubble_width, :light_or_dark)
  (255 * (at_edges + on_bubbles)).ceil_div(layout.bubble_width)
}

// The most dusty sensors that were over any of these parts of the page at once.
fn Dust.most_on(self, starts: [Int], width: Int, shade: Shade) -> Int {
  var most = 0
  for start in starts {
    first = max(@least_offset + start, 0)

    // The dusty sensors in a window of `width`, which slides over all of this part's places.
    var dusty = Deque<Int>()
    for at in first..min(@most_offset + start + width, @darkest.size) {
      if @is_dusty(at, shade) {
        while dusty.first() is some(oldest) and oldest <= at - width { _ = dusty.pop_front() }
        dusty.push_back(at)
        most = max(most, dusty.size)
      }
    }
  }

  most
}

fn Dust.is_dusty(self, sensor: Int, shade: Shade) -> Bool {
  @darkest[sensor] >= light
    or (shade is :light_or_dark and @lightest[sensor] < least_paper_brightness)
}
