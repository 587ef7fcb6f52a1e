// One edge has a false bar beyond one end of its track, and has lost the bar at the other end. The
// count is right, but each of its bars is paired with another row's.
import omr { Answer, Layout }
import random
import ../core/samples { answered_page }
import ../simulator { Feed, Page, Side, ink_brightness, paper_brightness }
import ./feeding { read }

fn move_bar(edit page: Page, side: Side, from: Int, to: Int) {
  page.paint_bar(side, page.row_top(from), paper_brightness)
  page.paint_bar(side, page.row_top(to), ink_brightness)
}

test "a false bar and a lost one don't slide the answers of a short quiz" {
  layout = Layout { ..Layout.a4(), rows: 4, top_margin: 120, bottom_margin: 120 }
  var page = answered_page(layout)
  move_bar(edit page, :left, from: 3, to: -1)
  expect read(page, Feed { tilt: -0.2 }) == :rejected(:false_tilt)
}

fn random_layout(edit rng: random.Rng) -> Layout {
  (rows, row_pitch) = (rng.between(1, 10), rng.between(30, 60))
  Layout { ..Layout.a4(), rows, row_pitch, top_margin: 3 * row_pitch, bottom_margin: 3 * row_pitch }
}

// Whether the paper would drift by clearly more than 2 sensors, if it were tilted by a row.
fn shows_its_tilt(layout: Layout) -> Bool {
  F64((layout.rows - 1) * layout.row_pitch * layout.row_pitch) / 1474.0 >= 2.15
}

// Either edge leads, by up to this many rows.
fn random_feed(edit rng: random.Rng, layout: Layout, rows: F64) -> Feed {
  lead = (2.0 * rng.float() - 1.0) * rows * F64(layout.row_pitch)
  Feed { tilt: (lead / 1474.0).atan().to_degrees(), shift: rng.between(-60, 60) }
}

// A sheet that's too short to show its tilt has to be fed straighter, as README.md says.
test "bars are never paired with another row's, whatever the layout" (seed: Int) {
  var rng = random.new(seed)
  layout = random_layout(edit rng)
  var page = answered_page(layout)
  (from, to) = if rng.chance(0.5) { (0, layout.rows) } else { (layout.rows - 1, -1) }
  move_bar(edit page, Side.all[rng.below(2)], from, to)
  feed = random_feed(edit rng, layout, if shows_its_tilt(layout) { 1.5 } else { 0.45 })
  expect read(page, feed) is :rejected(_)
}

test "sound bars are paired whatever the layout, though an edge of the paper is nicked" (
  seed: Int,
) {
  var rng = random.new(seed)
  layout = random_layout(edit rng)
  var page = answered_page(layout)
  (depth, top) = (rng.below(6), page.row_top(rng.below(layout.rows)))
  page.paint(if rng.chance(0.5) { 0 } else { 1654 - depth }, top + rng.below(20), depth, 20, 0)
  feed = random_feed(edit rng, layout, if shows_its_tilt(layout) { 0.9 } else { 0.45 })
  expect read(page, feed) is :read(reading)
    and reading.answers == List.filled_by(4 * layout.rows, question => Answer.marked(question % 5))
}
