// One edge has a false bar beyond one end of its track, and has lost the bar at the other end. The
// count is right, but each of its bars is paired with another row's.
import omr { Layout, Outcome, Reader }
import ../simulator { Feed, Page, Side, ink_brightness, paper_brightness }

// No two neighboring questions have the same answer.
fn answered(layout: Layout) -> Page {
  var page = Page.new(layout, margin: 3 * layout.row_pitch)
  for question in 0..4 * layout.rows { page.mark(question, question % 5) }
  page
}

fn move_bar(edit page: Page, side: Side, from: Int, to: Int) {
  page.paint_bar(side, page.row_top(from), paper_brightness)
  page.paint_bar(side, page.row_top(to), ink_brightness)
}

fn read(page: Page, layout: Layout, feed: Feed) -> Outcome {
  var reader = Reader.new(layout)
  [sheet] = reader.push(page.scan(feed)) else panic("one sheet was fed")
  sheet.outcome
}

test "a false bar and a lost one don't slide the answers of a short quiz" {
  layout = Layout { ..Layout.a4(), rows: 4 }
  var page = answered(layout)
  move_bar(edit page, :left, from: 3, to: -1)
  expect read(page, layout, Feed { tilt: -0.2 }) == :rejected(:false_tilt)
}
