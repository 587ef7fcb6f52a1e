import ../simulator { Feed, Page, Side, Stall, ink_brightness, paper_brightness }
import ../tests/feeding { read }
import ./report { BarCounts, Outcome }
import ./samples { answered_page, small_layout, small_page, usual_reading }
import ./verdict { outcome_of }

fn page_with_margins(margin: Width) -> Page {
  Page.new(Layout { ..small_layout(), top_margin: margin, bottom_margin: margin })
}

fn miscounted(left: Size, right: Size) -> Outcome {
  :rejected(:wrong_bar_count(BarCounts { left, right }))
}

test "blanks, erasures and double marks are told apart" {
  var page = small_page()
  page.mark(0, 3)
  page.mark(2, 0, 120)
  page.mark(2, 1)
  page.mark(3, 2, 100)
  page.mark(5, 0, 180)
  page.mark(5, 3)
  page.mark(6, 2, 101)
  page.mark(7, 0)
  page.mark(7, 1)
  :read(reading) = read(page) else panic("the sheet was rejected")
  expect reading.answers[..6] == [:marked(3), :blank, :marked(1), :blank, :blank, :too_close]
  expect reading.answers[6..] == [:marked(2), :too_close, :blank, :blank, :blank, :blank]
  expect reading.reviews == [5, 7]
}

test "a sheet is read at any tilt of less than a row, as it speeds up" {
  tilt = each(-8.0, -4.0, 0.0, 1.0, 8.0)
  feed = Feed { tilt, shift: 5, first_speed: 0.7, last_speed: 1.3, noise: 15 }
  expect read(answered_page(), feed) == usual_reading()
}

test "a slightly tilted sheet is read wherever the rollers stall" {
  feed = Feed { tilt: each(0.0, -2.0), stalls: [Stall { at: 44 + 2 * each(0..12), lines: 60 }] }
  expect read(answered_page(), feed) == usual_reading()
}

test "a missing bar rejects the sheet" {
  var page = answered_page()
  top = page.row_top(each(0..6))
  page.paint_bar(:left, top, paper_brightness)
  expect read(page) == miscounted(5, 6)
  page.paint_bar(:right, top, paper_brightness)
  expect read(page) == miscounted(5, 5)
}

test "an extra bar rejects the sheet" {
  var page = answered_page()
  top = each(6, 40, 165)
  page.paint(154, top, 8, 4, ink_brightness)
  expect read(page) == miscounted(6, 7)
  page.paint(6, top, 8, 4, ink_brightness)
  expect read(page) == miscounted(7, 7)
}

test "a false bar doesn't make up for a missing one" {
  var page = answered_page()
  page.paint_bar(:left, page.row_top(2), paper_brightness)
  page.paint_bar(:left, 162, ink_brightness)
  expect read(page) == :rejected(:out_of_step)
  expect read(page, Feed { tilt: 5.0 }) is :rejected(_)
}

test "a false first bar and a missing last one don't pass for a tilt" {
  (side, tilt) = each((Side.left, -3.0), (Side.left, -7.0), (Side.right, 3.0), (Side.right, 7.0))
  var page = page_with_margins(50)
  page.paint_bar(side, page.row_top(-1), ink_brightness)
  page.paint_bar(side, page.row_top(5), paper_brightness)
  expect read(page, Feed { tilt }) == :rejected(:false_tilt)
}

test "a speck on a track and a nick in the edge do no harm" {
  var page = answered_page()
  page.paint(6, 41, 8, 2, ink_brightness)
  page.paint(0, 66, 5, 20, 0)
  expect read(page, Feed { tilt: 3.0 }) == usual_reading()
}

test "a sheet is rejected if its edges can't be followed" {
  var page = answered_page()
  expect read(page, Feed { shift: 26 }) == :rejected(:edges_lost)
  page.paint(170, 50, 10, 70, 0)
  expect read(page) == :rejected(:edges_lost)
}

test "a sheet is rejected if the feed is too rough to read it" {
  stalls: List<Stall> = [Stall { at: 78, lines: 60 }]
  expect read(answered_page(), Feed { tilt: 7.0, stalls }) == :rejected(:slipped)
}

test "a sheet is rejected if it's tilted by more than a row, or more than its top margin" {
  page = page_with_margins(40)
  expect read(page, Feed { tilt: 10.0 }) == :rejected(:out_of_step)
  expect read(small_page(), Feed { tilt: 10.0 }) == miscounted(5, 6)
}

test "a row may take exactly max_row_lines" {
  feed = Feed { stalls: [Stall { at: 78, lines: 60 }] }
  expect read(answered_page(), feed, Options { max_row_lines: 72 }) == usual_reading()
  expect read(answered_page(), feed, Options { max_row_lines: 71 }) == :rejected(:stalled)
}

test "an endless sheet needs no more memory, and its bars are all counted" {
  layout = small_layout()
  one_row = copy answered_page().scan()[22 * layout.sensors..46 * layout.sensors]
  extent = Extent { left: 22, right: 202 }
  var scan = Scan.new(extent, List.filled(layout.sensors, u8(0)), layout)
  var history = History.new(layout, 128)
  for _ in 0..1000 {
    for line in one_row.chunks(layout.sensors) {
      scan.add_line(line, extent, layout, Options {}, edit history)
    }
  }

  expect scan.rows.answers.size == 6 and scan.rows.passages.size == 6
  expect scan.rows.waiting.is_empty() and scan.rows.latest is none
  expect outcome_of(scan, layout) == miscounted(1000, 1000)
}
