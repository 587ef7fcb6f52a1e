// Random marks of every shape, on the first rows of the A4 form. The right answers come from the
// mean darkness of each bubble on the paper, and never from the reader's own code.
import omr { Layout, Options }
import random
import ../simulator { Feed, Page, Stall }
import ./drawing {
  Wear, between, corner_of, damage_bars, has_allowed_answers, random_feed, scribble,
}
import ./feeding { lurched, read, read_bytes }

const rows = 4
const margin = 50

fn short_layout() -> Layout {
  Layout { ..Layout.a4(), rows, top_margin: margin, bottom_margin: margin }
}

fn scribbled_page(edit rng: random.Rng) -> Page {
  var page = Page.new(short_layout())
  for question in 0..4 * rows {
    for choice in rng.sample([0, 1, 2, 3, 4], Size(rng.below(3))) {
      scribble(edit page, edit rng, corner_of(page, question, choice))
    }
  }

  page
}

test "uneven marks are read at any tilt while the speed changes smoothly" (seed: Int) {
  var rng = random.new(seed)
  page = scribbled_page(edit rng)
  expect has_allowed_answers(read(page, random_feed(edit rng, 1.4, 0.05)), page)
}

test "uneven marks are read through stalls between the rows" (seed: Int) {
  var rng = random.new(seed)
  page = scribbled_page(edit rng)
  var feed = random_feed(edit rng, 0.65, 0.05)
  for row in 0..rows {
    if rng.chance(0.7) {
      feed.stalls.push(Stall { at: margin + 40 * row + 30, lines: rng.below(200) })
    }
  }

  expect has_allowed_answers(read(page, feed), page)
}

fn random_stall(edit rng: random.Rng, shortest: Int = 4) -> Stall {
  lines = rng.between(shortest, if rng.chance(0.5) { 20 } else { 90 })
  Stall { at: margin - 10 + rng.below(40 * rows), lines }
}

test "a slip may reject a sheet, but never changes a clear answer" (seed: Int) {
  var rng = random.new(seed)
  page = scribbled_page(edit rng)
  var feed = random_feed(edit rng, if rng.chance(0.7) { 0.5 } else { 1.4 }, 0.4)
  if rng.chance(0.5) { feed.wobble = 0.0 }

  // Shorter stalls than these may not show in the bars, as README.md says.
  count = Size(rng.below(4))
  shortest = if feed.wobble == 0.0 and count == 1 { 5 } else { 15 }
  feed.stalls = List.filled_by(count, _ => random_stall(edit rng, shortest))
  outcome = read(page, feed)
  expect outcome is :rejected(:slipped | :stalled) or has_allowed_answers(outcome, page)
}

test "a slow swing may reject uneven marks, but never changes a clear answer" (seed: Int) {
  var rng = random.new(seed)
  page = scribbled_page(edit rng)
  feed = Feed { ..random_feed(edit rng, 1.4, 0.4), wobble_rows: between(edit rng, 3.0, 30.0) }
  outcome = read(page, feed)
  expect outcome is :rejected(:slipped | :stalled) or has_allowed_answers(outcome, page)
}

// Any darkness, so that many are close to a threshold or to each other.
fn evenly_marked_page(edit rng: random.Rng) -> Page {
  var page = Page.new(short_layout())
  for question in 0..4 * rows {
    for choice in rng.sample([0, 1, 2, 3, 4], 2) {
      page.mark(question, choice, u8(rng.between(40, 230)))
    }
  }

  page
}

test "even marks of any darkness are read through a swing and a stall" (seed: Int) {
  var rng = random.new(seed)
  page = evenly_marked_page(edit rng)
  var feed = random_feed(edit rng, 0.4, 0.4)
  feed.stalls.push(random_stall(edit rng))

  // The slowest of these rows takes about 75 lines, and its stall 90 more.
  expect has_allowed_answers(read(page, feed, Options { max_row_lines: 192 }), page)
}

test "a long stall in a slow swing needs a higher limit on a row's lines" {
  var rng = random.new(18521145980)
  page = evenly_marked_page(edit rng)
  swinging = Feed { tilt: -0.24, first_speed: 0.81, last_speed: 0.75, wobble: 0.4 }
  feed = Feed { ..swinging, stalls: [Stall { at: 91, lines: 82 }], noise: 20 }
  expect read(page, feed) == :rejected(:stalled)
  expect has_allowed_answers(read(page, feed, Options { max_row_lines: 192 }), page)
}

test "even marks are read through a stall that's just beside them" {
  set_time_limit(120s)
  var page = Page.new(short_layout())
  for question in 0..4 * rows {
    for (choice, brightness) in [(0, u8(55)), (4, if question % 2 == 0 { 80 } else { 110 })] {
      (x, y) = corner_of(page, question, choice)
      page.paint(x, y, 24, 20, brightness)
    }
  }

  stall = Stall { at: margin + 40 + each(-6..26), lines: 60 }
  feed = Feed { tilt: each(-0.39, 0.39), stalls: [stall], noise: 20 }
  expect has_allowed_answers(read(page, feed), page)
}

test "a stall in the first row is allowed for, though the paper is slower after it" {
  var rng = random.new(-159)
  page = scribbled_page(edit rng)
  stalls: List<Stall> = [Stall { at: 62, lines: 15 }, Stall { at: 126, lines: 19 }]
  swinging = Feed {
    tilt: -0.099,
    shift: 11,
    first_speed: 0.9374,
    last_speed: 0.9792,
    wobble: 0.3034,
  }

  outcome = read(page, Feed { ..swinging, stalls, noise: 20, seed: 211 })
  expect outcome == :rejected(:slipped) or has_allowed_answers(outcome, page)
}

// One question is marked, with some pencil above or below its bubbles. Any other marks would only
// give the reader more chances to reject the sheet.
fn page_marked_in(row: Int, edit rng: random.Rng) -> Page {
  var page = Page.new(short_layout())
  question = row + rows * rng.below(4)
  for choice in rng.sample([0, 1, 2, 3, 4], Size(rng.between(1, 2))) {
    (x, y) = corner_of(page, question, choice)
    if rng.chance(0.8) {
      scribble(edit page, edit rng, corner_of(page, question, choice))
    }

    if rng.chance(0.3) {
      page.paint(x, if rng.chance(0.5) { y - 12 } else { y + 20 }, 24, 12, 55)
    }
  }

  page
}

test "a sudden lurch may reject a sheet, but never changes a clear answer" (seed: Int) {
  var rng = random.new(seed)
  row = rng.below(rows)
  page = page_marked_in(row, edit rng)
  steady = page.scan(Feed { tilt: between(edit rng, -0.5, 0.5), noise: 20, seed })

  // Shorter lurches than these may not show in the bars, as README.md says.
  for lines in 5..20 {
    at = page.row_top(row) + rng.below(25)
    outcome = read_bytes(lurched(steady, at, lines), page.layout)
    expect outcome is :rejected(_) or has_allowed_answers(outcome, page)
  }
}

test "a damaged bar may reject a sheet, but never changes a clear answer" (seed: Int) {
  var rng = random.new(seed)
  row = rng.below(rows)
  var page = page_marked_in(row, edit rng)
  damage_bars(edit page, edit rng, row, Wear.all, 5)
  outcome = read(page, random_feed(edit rng, if rng.chance(0.8) { 0.5 } else { 1.4 }, 0.0))
  expect outcome is :rejected(_) or has_allowed_answers(outcome, page)
}

test "a damaged bar changes no clear answer, though the rollers stall between rows" (seed: Int) {
  var rng = random.new(seed)
  row = rng.below(rows)
  var page = page_marked_in(row, edit rng)
  damage_bars(edit page, edit rng, row, Wear.all, 7)
  var feed = random_feed(edit rng, 0.5, 0.05)
  for gap in 0..rows {
    if rng.chance(0.7) {
      feed.stalls.push(Stall { at: margin + 40 * gap + 30, lines: rng.below(40) })
    }
  }

  outcome = read(page, feed)
  expect outcome is :rejected(_) or has_allowed_answers(outcome, page)
}

test "a smudged bar changes no clear answer, though the rollers stall in its row" (seed: Int) {
  var rng = random.new(seed)
  row = rng.below(rows)
  var page = page_marked_in(row, edit rng)
  damage_bars(edit page, edit rng, row, [:smudge], 7)
  var feed = random_feed(edit rng, 0.5, 0.0)
  feed.stalls.push(Stall { at: page.row_top(row) + rng.between(-5, 25), lines: rng.below(60) })
  outcome = read(page, feed)
  expect outcome is :rejected(_) or has_allowed_answers(outcome, page)
}
