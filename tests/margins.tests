// Both edges lose a row's bars, and have a false pair elsewhere, so the count is right. If that's
// in a margin, the bars are those of a stall between rows, and only the paper's end gives it away.
import omr { Answer, Layout, Outcome }
import random
import ../core/samples { answered_page }
import ../simulator { Feed, Page, Side, Stall, ink_brightness, paper_brightness }
import ./a4 { answered_a4, has_each_choice_in_turn, patched }
import ./feeding { read }

fn paint_pair(edit page: Page, top: Int, brightness: u8) {
  for side in Side.all { page.paint_bar(side, top, brightness) }
}

test "a lost pair of bars and a false pair in a margin reject the sheet" {
  (lost, false_top) = each((25, 120), (25, 2160), (49, 120), (0, 2160))
  var page = answered_a4()
  paint_pair(edit page, page.row_top(lost), paper_brightness)
  paint_pair(edit page, false_top, ink_brightness)
  expect read(page, Feed { tilt: each(-0.2, 0.0, 0.2, 1.0) }) is :rejected(_)
}

test "two small false pairs in a margin don't pass for faster paper" {
  var page = answered_a4()
  for top in each([104, 132], [2154, 2182]) {
    for x in [40, 1514] { page.paint(x, top, 40, 14, ink_brightness) }
  }

  for lost in [20, 30] { paint_pair(edit page, page.row_top(lost), paper_brightness) }
  expect read(page) is :rejected(_)
}

test "a false pair between two rows doesn't make up for a lost one" {
  var page = patched(answered_a4(), [(40, 583, 40, 14, 55), (1514, 583, 40, 14, 55)])
  paint_pair(edit page, page.row_top(25), paper_brightness)
  page.paint(100, 580, 1400, 20, paper_brightness)
  expect read(page) is :rejected(_)
}

test "a false pair that the rollers stall on doesn't make up for a lost one" {
  var page = answered_a4()
  feed = Feed { stalls: [Stall { at: 710, lines: 21 }] }
  expect has_each_choice_in_turn(read(page, feed))
  paint_pair(edit page, 2120, paper_brightness)
  for x in [40, 1514] { page.paint(x, 708, 40, 4, ink_brightness) }
  expect read(page, feed) is :rejected(_)
}

test "a stall, a tilt or a change of speed isn't taken for a false pair" {
  stalled = [80, 1150, 1190, 2220].map(at => Feed { stalls: [Stall { at, lines: 40 }] })
  slowing = Feed { tilt: 1.0, noise: 20, first_speed: 1.3, last_speed: 0.8 }
  feed = each(stalled + [Feed { tilt: 1.4 }, slowing])
  expect has_each_choice_in_turn(read(answered_a4(), feed))
}

test "paper that's cut a little short, or has its corners folded under, is read" {
  (width, height) = each((1654, 10), (30, 100), (400, 100))
  var page = answered_a4()
  page.paint(0, 0, width, height, 10)
  page.paint(1654 - width, 2300 - height, width, height, 10)
  expect has_each_choice_in_turn(read(page, Feed { tilt: each(-1.0, 0.0, 1.0) }))
}

// A narrow form with the A4 form's bars, which is quick to scan at any length.
fn random_page(edit rng: random.Rng, fewest_rows: Int) -> Page {
  row_pitch = 4 * rng.between(8, 15)
  answered_page(Layout {
    ..Layout.a4(),
    sensors: 900,
    paper_width: 600,
    right_bar: 460,
    blocks: [180],
    row_pitch,
    rows: fewest_rows + rng.below(if rng.chance(0.5) { 5 } else { 25 }),
    top_margin: rng.between(3 * row_pitch, 5 * row_pitch),
    bottom_margin: rng.between(3 * row_pitch, 5 * row_pitch),
  })
}

fn is_right(outcome: Outcome, page: Page) -> Bool {
  outcome is :read(reading)
    and reading.answers == List.filled_by(page.layout.rows, at => Answer.marked(at % 5))
}

// Either edge leads, by up to this distance.
fn steady_feed(edit rng: random.Rng, max_lead: Int) -> Feed {
  lead = (2.0 * rng.float() - 1.0) * F64(max_lead)
  speed = 0.7 + 0.7 * rng.float()
  Feed {
    tilt: (lead / 420.0).atan().to_degrees(),
    first_speed: speed,
    last_speed: speed,
    noise: 20,
    seed: rng.below(1000),
  }
}

fn add_false_pair(edit page: Page, top: Int, height: Int) {
  for x in [40, 460] { page.paint(x, top, 40, height, ink_brightness) }
}

fn cut_short(edit page: Page, is_top: Bool, length: Int) {
  page.paint(0, if is_top { 0 } else { page.height - length }, 600, length, 10)
}

// One or two rows may not show the speed well enough, as README.md says.
test "on a steady feed, no false pair in a margin stands in for a lost one" (seed: Int) {
  set_time_limit(120s)
  var rng = random.new(seed)
  var page = random_page(edit rng, 3)
  layout = page.layout
  (lost, height) = (rng.below(layout.rows), if rng.chance(0.5) { 20 } else { rng.between(4, 40) })
  paint_pair(edit page, page.row_top(lost), paper_brightness)
  beyond = rng.between(max(height + 1, layout.row_pitch / 2), 3 * layout.row_pitch)
  foot = page.height - layout.bottom_margin
  top = if rng.chance(0.5) { layout.top_margin - beyond } else { foot + beyond - height }
  add_false_pair(edit page, top, height)
  expect read(page, steady_feed(edit rng, layout.row_pitch)) is :rejected(_)
}

// A false pair that's next to the lost one is only a row that has moved.
test "no false pair that's squeezed in beside another row stands in for a lost one" (seed: Int) {
  set_time_limit(120s)
  var rng = random.new(seed)
  var page = random_page(edit rng, 3)
  (rows, gap) = (page.layout.rows, page.layout.row_pitch - 20)
  (lost, height) = (rng.below(rows), rng.between(4, gap - 4))
  paint_pair(edit page, page.row_top(lost), paper_brightness)
  next = (lost + rng.between(2, rows)) % (rows + 1)
  add_false_pair(edit page, page.row_top(next) - rng.between(height + 2, gap - 2), height)
  expect read(page, steady_feed(edit rng, 8)) is :rejected(_)
}

test "no false pair in a gap stands in for a lost one, wherever there the rollers stall" (
  seed: Int,
) {
  set_time_limit(120s)
  var rng = random.new(seed)
  var page = random_page(edit rng, 6)
  (rows, gap) = (page.layout.rows, page.layout.row_pitch - 20)
  (next, height) = (rng.between(1, rows - 1), rng.between(4, gap - 4))
  paint_pair(edit page, page.row_top((next + rng.between(1, rows - 2)) % rows), paper_brightness)
  add_false_pair(edit page, page.row_top(next) - rng.between(height + 2, gap - 2), height)
  stall = Stall { at: page.row_top(next) - rng.between(1, gap), lines: rng.below(60) }
  expect read(page, Feed { ..steady_feed(edit rng, 8), stalls: [stall] }) is :rejected(_)
}

test "paper may be short by a quarter of a row, but not by half" (seed: Int) {
  set_time_limit(120s)
  var rng = random.new(seed)
  var page = random_page(edit rng, 6)
  (row, is_top) = (page.layout.row_pitch, rng.chance(0.5))
  feed = steady_feed(edit rng, row * 9 / 10)
  cut_short(edit page, is_top, row / 4)
  expect is_right(read(page, feed), page)
  cut_short(edit page, is_top, row / 2)
  expect read(page, feed) is :rejected(_)
}

test "sound margins are read through swings and stalls" (seed: Int) {
  set_time_limit(120s)
  var rng = random.new(seed)
  page = random_page(edit rng, 20)
  feed = Feed {
    ..steady_feed(edit rng, 8),
    wobble: 0.4 * rng.float(),
    wobble_rows: 3.0 + 60.0 * rng.float() * rng.float(),
    stalls: [Stall { at: page.row_top(rng.below(page.layout.rows)) + 10, lines: rng.below(40) }],
  }

  // A stall in a swing may look like a damaged bar, as README.md says, but never like a short
  // margin.
  outcome = read(page, feed)
  expect is_right(outcome, page) or outcome == :rejected(:slipped)
  expect is_right(read(page, Feed { ..feed, stalls: [] }), page)
}
