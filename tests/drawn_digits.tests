// Random numbers, feeds and damage. What each column should hold comes from the mean darkness of
// its bubbles on the paper, and never from the reader's own code.
import omr { Answer, Candidate, Count, Grid, Layout, Outcome }
import random
import ../core/samples { held }
import ../simulator { Feed, Page, Stall, ink_brightness, paper_brightness }
import ./drawing {
  Wear, are_allowed_digits, between, corner_in_grid, damage_bars, random_feed, scribble,
}
import ./feeding { lurched, read, read_bytes, sheet_from }

const sensors = 440

// A narrow form with the A4 form's bars and bubbles, 3 digits and 4 answered questions. The grid's
// columns may line up with the choices, or partly, or not at all.
fn random_form(edit rng: random.Rng, rows: Count = 14) -> Page {
  (first_column, pitch) = (rng.between(80, 110), rng.between(34, 40))
  var page = Page.new(Layout {
    ..Layout.a4(),
    sensors,
    paper_width: 280,
    bar_width: 10,
    right_bar: 216,
    rows,
    top_margin: 60,
    bottom_margin: 60,
    blocks: [90],
    choices: 3,
    bubble_pitch: 36,
    grid: Grid { first_column, pitch, columns: 3, has_check_digit: false },
  })

  for question in 0..4 { page.mark(question, question % 3) }
  page
}

// On this form, a tilt of 3 degrees is about half a bar, and 11 is most of a row.
fn feed_within(edit rng: random.Rng, max_tilt: F64, max_wobble: F64) -> Feed {
  Feed { ..random_feed(edit rng, max_tilt, max_wobble), shift: 0 }
}

// One column may have an uneven mark in this row, with pencil beside it, and a rival in any row.
// Firm marks in the others give the reader no more chances to reject the sheet.
fn page_marked_in(row: Int, edit rng: random.Rng, rows: Count = 14) -> Page {
  var page = random_form(edit rng, rows)
  column = rng.below(3)
  for step in 1..3 {
    page.mark_digit((column + step) % 3, (row + rng.between(1, 9)) % 10)
  }

  (x, y) = corner_in_grid(page, column, row)
  if rng.chance(0.8) { scribble(edit page, edit rng, (x, y)) }
  if rng.chance(0.3) {
    page.paint(x, if rng.chance(0.5) { y - 12 } else { y + 20 }, 24, 12, 55)
  }

  if rng.chance(0.6) {
    scribble(edit page, edit rng, corner_in_grid(page, column, rng.below(10)))
  }

  page
}

fn firmly_numbered(edit rng: random.Rng) -> Page {
  var page = random_form(edit rng)
  page.mark_number(rng.below(1000).zero_pad(3))
  page
}

fn columns_in(verdict: Candidate) -> List<Answer> {
  match verdict {
    :missing(columns) | :too_close(columns) | :incomplete(columns) | :failed_check(columns) =>
      columns
    :number(number) => held(number)
  }
}

fn is_right(outcome: Outcome, page: Page) -> Bool {
  outcome is :read(reading)
    and reading.candidate is some(verdict)
    and are_allowed_digits(columns_in(verdict), page)
    and reading.answers == [:marked(0), :marked(1), :marked(2), :marked(0)]
}

test "uneven digits are read at any tilt while the speed changes smoothly" (seed: Int) {
  var rng = random.new(seed)
  page = page_marked_in(rng.below(10), edit rng)
  expect is_right(read(page, feed_within(edit rng, 9.0, 0.05)), page)
}

test "firm digits are read through a swing, or a stall anywhere" (seed: Int) {
  var rng = random.new(seed)
  page = firmly_numbered(edit rng)
  var feed = Feed { ..feed_within(edit rng, 3.0, 0.4), wobble_rows: between(edit rng, 3.0, 12.0) }
  if rng.chance(0.5) {
    feed = Feed {
      ..feed,
      wobble: 0.0,
      stalls: [Stall { at: rng.below(500), lines: rng.below(80) }],
    }
  }

  expect is_right(read(page, feed), page)
}

test "a row between two equal stalls isn't taken for a false one" (seed: Int) {
  var rng = random.new(seed)
  page = firmly_numbered(edit rng)
  (row, lines) = (rng.between(1, 9), rng.below(80))
  stalls = [row - 1, row + 1].map(near => Stall { at: page.row_top(near) + 10, lines })
  expect is_right(read(page, Feed { ..feed_within(edit rng, 3.0, 0.0), stalls }), page)
}

test "a slip may reject a sheet, but never changes a clear digit" (seed: Int) {
  var rng = random.new(seed)
  row = rng.below(10)
  page = page_marked_in(row, edit rng)

  // Shorter stalls than these may not show in the bars, as README.md says.
  (max_wobble, shortest) = if rng.chance(0.5) { (0.0, 5) } else { (0.4, 15) }
  var feed = feed_within(edit rng, if rng.chance(0.7) { 3.0 } else { 9.0 }, max_wobble)
  feed.stalls.push(Stall {
    at: page.row_top(row) + rng.between(-5, 25),
    lines: rng.between(shortest, 60),
  })

  outcome = read(page, feed)
  expect outcome is :rejected(:slipped | :stalled) or is_right(outcome, page)
}

test "a sudden lurch may reject a sheet, but never changes a clear digit" (seed: Int) {
  var rng = random.new(seed)
  row = rng.below(10)
  page = page_marked_in(row, edit rng)
  bytes = page.scan(Feed { tilt: between(edit rng, -3.0, 3.0), noise: 20, seed })
  (at, lines) = (page.row_top(row) + rng.below(25), rng.between(5, 19))
  outcome = read_bytes(lurched(bytes, at, lines, sensors), page.layout)
  expect outcome is :rejected(_) or is_right(outcome, page)
}

test "a damaged bar may reject a sheet, but never changes a clear digit" (seed: Int) {
  var rng = random.new(seed)
  row = rng.below(10)
  var page = page_marked_in(row, edit rng)
  damage_bars(edit page, edit rng, row, Wear.all, 5)
  outcome = read(page, feed_within(edit rng, 3.0, 0.0))
  expect outcome is :rejected(_) or is_right(outcome, page)
}

test "a false pair between the grid's rows never stands in for a lost one" (seed: Int) {
  var rng = random.new(seed)
  var page = firmly_numbered(edit rng)
  (lost, height) = (rng.below(14), rng.between(4, 16))
  top = page.row_top(rng.between(1, 9)) - rng.between(height + 2, 18)
  for x in [40, 216] {
    page.paint(x, page.row_top(lost), 10, 20, paper_brightness)
    page.paint(x, top, 10, height, ink_brightness)
  }

  var feed = feed_within(edit rng, 3.0, 0.0)
  expect read(page, feed) is :rejected(_)

  // A false pair that's next to the lost one is only a rubbed row that has moved, and a stall can
  // hide that.
  if (page.row_top(lost) - top).abs() > 40 {
    feed.stalls.push(Stall { at: top + rng.between(-40, 40), lines: rng.below(40) })
    expect read(page, feed) is :rejected(_)
  }
}

// Adds a fold or a stall in rows 16 to 21, or the gaps between them.
fn add_trouble(edit page: Page, edit feed: Feed, edit rng: random.Rng) {
  y = rng.between(page.row_top(16), page.row_top(21) + 20)
  if rng.chance(0.3) {
    feed.stalls.push(Stall { at: y, lines: rng.below(300) })
    return
  }

  // A fold is shorter than the least gap, even where the paper is slowest.
  slowest = min(feed.first_speed, feed.last_speed) * (1.0 - feed.wobble)
  page.paint(0, y, 280, rng.between(1, (14.0 * slowest).to_int_clamped(1, 14)), u8(rng.below(128)))
}

fn keeps_its_number(seed: Int) -> Bool {
  var rng = random.new(seed)
  var page = page_marked_in(rng.below(10), edit rng, rows: 22)
  (max_tilt, max_wobble) = [(0.0, 0.4), (3.0, 0.4), (7.0, 0.05)][rng.below(3)]
  var feed = feed_within(edit rng, max_tilt, max_wobble)
  sound = sheet_from(page, feed)
  add_trouble(edit page, edit feed, edit rng)
  sound.outcome is :rejected(_)
    or sheet_from(page, feed).candidate_number() == sound.candidate_number()
}

test "one fold or stall among the questions doesn't change or cost a number" (seed: Int) {
  expect keeps_its_number(seed)
}

// In the first three it's in the slowest gap of a strong swing, and in the rest it breaks a bar.
test "a fold whose false bar is hard to find doesn't change or cost a number" {
  expect keeps_its_number(each(7989, 11452, 27434, 4976, 10747, 11052, 20766))
}

test "a fold or a stall doesn't let lost or false bars give a wrong number" (seed: Int) {
  var rng = random.new(seed)
  var page = random_form(edit rng, rows: 22)
  number = rng.below(1000).zero_pad(3)
  page.mark_number(number)
  (lost, added) = (rng.below(14), [-1, 22][rng.below(2)])
  for (row, brightness) in [(lost, paper_brightness), (added, ink_brightness)] {
    for x in [40, 216] {
      if rng.chance(0.8) { page.paint(x, page.row_top(row), 10, 20, brightness) }
    }
  }

  var feed = feed_within(edit rng, 3.0, 0.0)
  add_trouble(edit page, edit feed, edit rng)
  given = sheet_from(page, feed).candidate_number()
  expect given is none or given == number
}

// The fold may hide a bar, cut one short, or pass for one, as far down as the bottom margin.
fn gets_no_number_without_a_row(seed: Int) -> Bool {
  var rng = random.new(seed)
  var page = random_form(edit rng, rows: 22)
  page.mark_number("{rng.between(3, 9)}{rng.between(3, 9)}{rng.between(3, 9)}")
  page.paint(80, page.row_top(10) - 10, 130, 40, paper_brightness)
  lost = rng.below(2)
  for x in [40, 216] { page.paint(x, page.row_top(lost), 10, 20, paper_brightness) }
  y = rng.between(page.row_top(16), page.height - 1)
  page.paint(0, y, 280, rng.between(1, 7), u8(rng.below(128)))
  feed = Feed { ..feed_within(edit rng, 3.0, 0.35), wobble_rows: between(edit rng, 3.0, 8.0) }
  sheet_from(page, feed).candidate_number() is none
}

test "a sheet whose grid has lost a pair gets no number, whatever the fold and the swing" (
  seed: Int,
) {
  expect gets_no_number_without_a_row(seed)
}
