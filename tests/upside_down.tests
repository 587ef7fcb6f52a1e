// Sheets that are turned through 180 degrees.
import omr { Layout, Options, Outcome, Reader }
import random
import ../core/samples { answered_page, small_layout }
import ../simulator { Feed, Page }
import ./a4 { has_each_choice_in_turn }
import ./feeding { read, read_bytes, turned }

fn read_turned(page: Page, feed: Feed = Feed {}) -> Outcome {
  read_bytes(turned(page, feed), page.layout)
}

test "tracks that are about equally far from their edges need sheets that are always upright" {
  layout = Layout { ..Layout.a4(), right_bar: each(1574, 1565, 1534) }
  expect Reader.new(layout) fails :symmetric_tracks
  options = Options { is_always_upright: true }
  expect has_each_choice_in_turn(read(answered_page(layout), Feed {}, options))
}

test "tracks that differ by more than a bar's width reject a turned sheet" {
  layout = Layout { ..Layout.a4(), right_bar: each(1533, 1514) }
  expect read_turned(answered_page(layout)) is :rejected(_)
}

test "a trim doesn't bring a turned sheet's narrow bars onto the tracks" {
  narrow = Layout { ..Layout.a4(), rows: 4, bar_width: 6, right_bar: 1601 }
  var page = answered_page(Layout { ..narrow, choices: 4, bubble_pitch: 72, bubble_width: 48 })
  trim = each(1..=12)
  page.paint(each(0, 1654 - trim), 0, trim, page.height, 10)
  expect read_turned(page) is :rejected(_)
}

test "no layout that's accepted lets a turned sheet be read" (seed: Int) {
  var rng = random.new(seed)
  bar_width = rng.between(1, 10)
  layout = Layout {
    ..small_layout(),
    bar_width,
    left_bar: rng.between(3, 24 - bar_width),
    right_bar: rng.between(142, 177 - bar_width),
  }

  _ = Reader.new(layout) catch _ { return }
  feed = Feed { tilt: 8.0 * rng.float() - 4.0, shift: rng.between(-6, 6), noise: 15, seed }
  expect read_turned(answered_page(layout), feed) is :rejected(_)
}
