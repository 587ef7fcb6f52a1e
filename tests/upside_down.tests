// Sheets that are turned through 180 degrees.
import omr { Layout, Options, Outcome, Reader }
import ../simulator { Feed, Page }

fn answered(layout: Layout) -> Page {
  var page = Page.new(layout)
  for question in 0..layout.rows * layout.blocks.size {
    page.mark(question, question % layout.choices)
  }

  page
}

fn read_turned(edit reader: Reader, page: Page, feed: Feed = Feed {}) -> Outcome {
  backing = List.filled(16 * page.layout.sensors, u8(0))
  [sheet] = reader.push(page.scan(feed).reversed() + backing) else panic("one sheet was fed")
  sheet.outcome
}

test "a turned sheet isn't read, though the tracks are about equally far from their edges" {
  layout = Layout { ..Layout.a4(), right_bar: each(1574, 1565, 1534, 1533, 1514) }
  var reader = Reader.new(layout) catch _ { return }
  expect read_turned(edit reader, answered(layout)) is :rejected(_)
}
