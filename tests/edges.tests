// Nicks, pencil and trimming at the paper's sides.
import omr { Answer, Layout }
import random
import ../core/samples { answered_page, held }
import ../simulator { Feed, Page }
import ./a4 {
  Patch, answered_a4, answered_but, has_among_the_usual, has_each_choice_in_turn,
  numbered_but_first_digit, patched,
}
import ./drawing { has_allowed_answers, is_gentle, marked_off_center, steep_layout, tilted_feed }
import ./feeding { read, read_bytes }

// Both marks are 140, and they're off center in opposite directions.
const tie: List<Patch> = [(172, 960, 24, 20, 55), (236, 960, 24, 20, 55)]
const nick: Patch = (0, 960, 6, 20, 10)

test "a shallow nick or pencil at the edge doesn't give a tie a winner" {
  damage: List<Patch> = each(
    [nick],
    [(1648, 960, 6, 20, 10)],
    [(0, 960, 6, 20, 55)],
    [(0, 950, 6, 1, 10), (0, 951, 20, 30, 10)],
  )

  expect has_among_the_usual(read(patched(answered_but(20), tie + damage)), 20, :too_close)
}

test "a shallow nick doesn't lose a mark, or make one of a stroke" {
  (x, width, answer) = each((180, 12, Answer.marked(0)), (197, 24, Answer.blank))
  page = patched(answered_but(20), [nick, (x, 960, width, 20, 25)])
  expect has_among_the_usual(read(page), 20, answer)
}

test "a shallow nick doesn't give a tied column a digit" {
  page = patched(numbered_but_first_digit(), [
    (292, 280, 24, 20, 55),
    (308, 320, 24, 20, 55),
    (0, 280, 6, 60, 10),
  ])
  expect read(page) is :read(reading) and reading.candidate == some(:too_close(held("?4729158")))
}

test "trimmed paper is read right" {
  trim: Patch = (each(0, 1648), 0, 6, 2300, 10)
  expect has_among_the_usual(read(patched(answered_but(20), tie + [trim])), 20, :too_close)
  expect has_each_choice_in_turn(read(patched(answered_a4(), [trim])))
}

// Four rows of the A4 form, or a form that allows a steep tilt.
fn random_layout(edit rng: random.Rng) -> Layout {
  if rng.chance(0.5) { return steep_layout(edit rng) }
  Layout { ..Layout.a4(), rows: 4, top_margin: 60, bottom_margin: 60 }
}

fn cut_side(edit page: Page, is_left: Bool, y: Int, depth: Int, height: Int, brightness: u8 = 10) {
  page.paint(
    if is_left { 0 } else { page.layout.paper_width - depth },
    y,
    depth,
    height,
    brightness,
  )
}

// A nick may be square or a wedge. One that's deep and as long as a row would be a tear.
fn add_nick(edit page: Page, edit rng: random.Rng, top: Int) {
  shallow = max(page.layout.bubble_width / 4, 2)
  is_shallow = rng.chance(0.7)
  depth = rng.between(1, if is_shallow { shallow } else { 25 })
  height = rng.between(1, if is_shallow { 150 } else { 35 })
  (is_left, brightness) = (rng.chance(0.5), u8(rng.below(100)))
  is_wedge = rng.chance(0.5)
  for down in 0..height {
    here = if is_wedge { min(depth, 1 + min(down, height - 1 - down)) } else { depth }
    cut_side(edit page, is_left, top + down, here, 1, brightness)
  }
}

test "uneven marks are read right through a nick, at any tilt" (seed: Int) {
  var rng = random.new(seed)
  var page = marked_off_center(random_layout(edit rng), edit rng)
  top = rng.below(page.height)
  add_nick(edit page, edit rng, top)
  feed = if rng.chance(0.3) { Feed {} } else { tilted_feed(page.layout, edit rng) }
  outcome = read(page, feed)

  // As README.md says, a nick at the paper's top is like a trim, and a stretch can hide a nick.
  is_stretched = feed.tilt != 0.0 and page.layout.paper_width != 1654
  expect has_allowed_answers(outcome, page)
    or (outcome == :rejected(:slipped) and not is_gentle(feed, page.layout))
    or (outcome == :rejected(:edges_lost) and is_stretched)
    or (outcome is :rejected(_) and top < 25)
}

fn trimmed(take page: Page, edit rng: random.Rng) -> Page {
  total = rng.between(1, min(max(page.layout.bubble_width / 4, 2), page.layout.bar_width / 2))
  left = [0, total, rng.between(0, total)][rng.below(3)]
  cut_side(edit page, true, 0, left, page.height)
  cut_side(edit page, false, 0, total - left, page.height)
  page
}

// Two trimmed pages of one form, and a feed for both.
type TrimmedPages { uneven: Page, firm: Page, feed: Feed }

fn trimmed_pages(seed: Int) -> TrimmedPages {
  var rng = random.new(seed)
  layout = random_layout(edit rng)
  feed = if rng.chance(0.3) { Feed {} } else { tilted_feed(layout, edit rng) }
  uneven = trimmed(marked_off_center(layout, edit rng), edit rng)
  TrimmedPages { uneven, firm: trimmed(answered_page(layout), edit rng), feed }
}

test "trimmed paper is read right or rejected, and is read if its marks are firm" (seed: Int) {
  TrimmedPages { uneven, firm, feed } = trimmed_pages(seed)
  outcome = read(uneven, feed)
  expect outcome is :rejected(_) or has_allowed_answers(outcome, uneven)

  // A trim and a stretch together can take a track off narrow bars, as README.md says.
  expect has_allowed_answers(read(firm, feed), firm)
    or (read(firm, feed) is :rejected(_) and firm.layout.bar_width < 16 and feed.tilt != 0.0)
}

// The test above once failed with these seeds.
test "firm marks on narrow bubbles outlast a trim and a steep tilt together" {
  TrimmedPages { firm, feed, .. } = trimmed_pages(each(1000219, 1000873, 1001326))
  expect has_allowed_answers(read(firm, feed), firm)
}

test "a wedge isn't taken for drift, though the other edge is nicked too" {
  var page = patched(answered_but(20), tie)
  cut_side(edit page, true, 900, 3, 120)
  for down in 0..30 {
    cut_side(edit page, false, 945 + down, 1 + min(down, 29 - down), 1)
  }

  expect has_among_the_usual(read(page, Feed { tilt: each(0.0, 0.2) }), 20, :too_close)
}

test "paper that's too wide on one side is read right, though the other is nicked as deep" {
  var bytes = patched(answered_but(20), tie + [(1650, 960, 4, 20, 10)]).scan()
  for line in 4..4 + 2300 { bytes[line * 1920 + 129..][..4].fill(235) }
  expect has_among_the_usual(read_bytes(bytes), 20, :too_close)
}

test "trimmed paper whose first bars don't show its place is only read if its marks are firm" {
  hidden: List<Patch> = [(0, 0, 6, 2300, 10), (25, 160, 70, 20, 25), (1499, 160, 70, 20, 25)]
  expect read(patched(answered_but(20), tie + hidden)) == :rejected(:edges_lost)
  expect has_each_choice_in_turn(read(patched(answered_a4(), hidden)))
}
