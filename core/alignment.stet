// Works out which sensors each part of the page is under.
//
// The line crosses a tilted page at a slant, which stretches it over more sensors.

import ./layout { Layout }
import ./line { Extent }

pub type Alignment {
  // The most sensors that a tilt of a row adds. It's 0 if that's less than one, as on the A4 form.
  most_stretch: Size,
  // The sensors that the page is under, once both of its edges have been seen. It drifts if the
  // sheet is tilted.
  pub readonly page: Extent? = none,
  is_odd_line: Bool = false,
}

pub fn Alignment.new(layout: Layout) -> Alignment {
  slope = F64(layout.row_pitch) / F64(layout.right_bar - layout.left_bar)
  stretch = F64(layout.paper_width) * ((1.0 + slope * slope).sqrt() - 1.0)
  Alignment {
    most_stretch: if stretch < 1.0 { 0 } else { stretch.ceil().to_int_clamped(0, layout.sensors) },
  }
}

// Takes where the paper is in the next line, and returns whether that's its whole width.
pub fn Alignment.follow(edit self, extent: Extent, layout: Layout) -> Bool {
  @is_odd_line = not @is_odd_line
  @page = @page_within(extent, layout) else return false
  true
}

// Where the page is, if the line shows the paper's whole width. The tolerance allows for blurred
// edges, and moves the bubbles by an eighth of their width at most.
fn Alignment.page_within(self, extent: Extent, layout: Layout) -> Extent? {
  width = extent.size().clamp(layout.paper_width, layout.paper_width + @most_stretch)
  excess = extent.size() - width
  left = extent.left + excess / 2
  is_whole = excess.abs() <= max(layout.bubble_width / 4, 2)
  if is_whole and 0 <= left <= layout.sensors - width {
    Extent { left, right: left + width }
  } else {
    none
  }
}

// The page's part of a line, with a byte for each of the layout's positions.
pub spec fn Alignment.view_of(self, line: [u8], layout: Layout) -> List<u8> {
  page = @page else return []
  if page.size() == layout.paper_width {
    line.slice(page.left, page.right) else []
  } else {
    @squeezed(line, layout)
  }
}

// Undoes the stretch, by leaving out sensors at even steps. Those differ in odd and even lines, so
// that a bubble is in the right place on average.
pub fn Alignment.squeezed(self, line: [u8], layout: Layout) -> List<u8> {
  page = @page else panic("the page has been found")
  (width, stretch) = (layout.paper_width, page.size() - layout.paper_width)
  var view = List<u8>()
  view.reserve(width)
  for left_out in 0..=stretch {
    quarters = 4 * left_out + (if @is_odd_line { 1 } else { 3 })
    end = if left_out == stretch { width } else { quarters * width / (4 * stretch) }
    view.extend(line[page.left + left_out..][view.size..end])
  }

  view
}
