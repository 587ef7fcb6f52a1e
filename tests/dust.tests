// Sensors that give the same byte in every line of a sheet's scan.
import omr { BarCounts, Layout, Options, Outcome, Reader, Sheet }
import random
import ../simulator { Feed, Page }
import ./a4 {
  answered_a4, answered_but, blank_a4, has_among_the_usual, has_each_choice_in_turn,
  numbered_but_first_digit, numbered_page, patched,
}
import ./drawing { has_allowed_answers, marked_off_center, steep_layout, tilted_feed }
import ./feeding { read_bytes, sheet_in, sheets_in }

// The first sensor, how many there are, and their brightness.
type Speck = (Int, Int, u8)

fn dusty(page: Page, specks: [Speck], feed: Feed = Feed {}) -> List<u8> {
  var bytes = page.scan(feed)
  for line in 0..bytes.size by page.layout.sensors {
    for (first, count, brightness) in specks { bytes[line + first..][..count].fill(brightness) }
  }

  bytes
}

fn read_dusty(page: Page, specks: [Speck]) -> Outcome {
  read_bytes(dusty(page, specks), page.layout)
}

test "dust doesn't hide a double mark" {
  var page = answered_but(20)
  page.mark(20, 0, 180)
  page.mark(20, 1, 200)
  expect read_dusty(page, [(320, 3, 235)]) == :rejected(:dirty_sensors)
}

test "dust doesn't lose firm answers, or give an empty sheet any" {
  expect read_dusty(answered_a4(), [(313, 14, 235)]) == :rejected(:dirty_sensors)
  expect read_dusty(blank_a4(), [(313, 9, 10)]) == :rejected(:dirty_sensors)
}

test "dust doesn't make a digit of an erasure, even on a sheet that's folded" {
  var page = patched(numbered_but_first_digit(), each([], [(0, 1370, 1654, 2, 120)]))
  page.mark_digit(0, 3, 70)
  sheet = sheet_in(dusty(page, [(440, 5, 10)]), page.layout)
  expect sheet.outcome == :rejected(:dirty_sensors) and sheet.candidate_number() is none
}

test "one dusty sensor does no harm to firm marks" {
  bytes = dusty(answered_a4(), [(320, 1, each(235, 10))], Feed { tilt: each(0.0, 0.3) })
  expect has_each_choice_in_turn(read_bytes(bytes))
}

test "dust only rejects the sheet that it was on" {
  page = answered_a4()
  var reader = Reader.new(page.layout)

  // The second pair are far enough apart to pass for the paper's edges.
  specks: List<Speck> = each([(313, 14, 235)], [(313, 14, 235), (1340, 3, 235)])
  feed = Feed { tilt: each(0.0, -1.0) }
  sheets = reader.push(page.scan() + dusty(page, specks, feed) + page.scan())
  expect sheets.map(sheet => sheet.number) == [0, 1, 2]
  expect sheets.map(sheet => has_each_choice_in_turn(sheet.outcome)) == [true, false, true]
  expect sheets[1].outcome == :rejected(:dirty_sensors)
}

test "dust is found though the input begins with the sheet, and ends with one line of backing" {
  specks: List<Speck> = each([], [(313, 14, 235)], [(313, 14, 140)], [(313, 14, 10)])
  bytes = dusty(answered_a4(), specks)
  sheet = sheet_in(bytes[4 * 1920..2305 * 1920], Layout.a4(), Options { min_gap_lines: 1 })
  expect if specks.is_empty() {
    has_each_choice_in_turn(sheet.outcome)
  } else {
    sheet.outcome == :rejected(:dirty_sensors)
  }
}

test "dust between the bubbles does no harm, even to a mark that's barely an answer" {
  var page = answered_but(20)
  page.mark(20, 0, 101)
  outcome = read_dusty(page, [(337, 24, each(235, 10))])
  expect has_among_the_usual(outcome, 20, :marked(0))
}

test "one dusty sensor doesn't make an answer of an erasure that's just under the threshold" {
  var page = answered_but(20)
  page.mark(20, 0, 98)
  expect read_dusty(page, [(320, 1, 10)]) == :rejected(:dirty_sensors)
}

test "dust that covers a track, or moves both edges alike, is reported" {
  page = patched(answered_but(20), [(172, 960, 24, 20, 55), (236, 960, 24, 20, 55)])
  specks: List<Speck> = each([(173, 20, 235)], [(1647, 20, 10)], [(128, 5, 235), (1782, 5, 10)])
  expect read_dusty(page, specks) == :rejected(:dirty_sensors)
}

test "firm marks outlast 4 dusty sensors to a bubble, or 5 light ones" {
  (page, (most, brightness)) = (answered_a4(), each((5, u8(235)), (4, 10)))
  expect has_each_choice_in_turn(read_dusty(page, [(313, most, brightness)]))
  expect read_dusty(page, [(313, most + 1, brightness)]) == :rejected(:dirty_sensors)
}

test "dust may cover an eighth of a track, and no more" {
  (page, (first, brightness)) = (answered_a4(), each((173, u8(235)), (1647, 10)))
  expect has_each_choice_in_turn(read_dusty(page, [(first, 5, brightness)]))
  expect read_dusty(page, [(first, 6, brightness)]) == :rejected(:dirty_sensors)
}

test "three light sensors side by side, beside the paper, pass for its edge" {
  expect has_each_choice_in_turn(read_dusty(answered_a4(), [(20, 2, 235)]))
  expect read_dusty(answered_a4(), [(20, 3, 235)]) == :rejected(:edges_lost)
}

test "dust is weighed against the least firm answer, wherever that is" {
  var page = answered_a4()
  page.mark(199, 4, 112)
  expect has_each_choice_in_turn(read_dusty(page, [(320, 1, 235)]))
  page.mark(199, 4, 111)
  expect read_dusty(page, [(320, 1, 235)]) == :rejected(:dirty_sensors)
}

test "dust over no column of the grid costs a folded sheet its number, once it's too much" {
  page = patched(numbered_page(), [(0, 1370, 1654, 2, 120)])
  expect sheet_in(dusty(page, [(1333, 5, 235)]), page.layout)
    == Sheet { number: 0, outcome: :rejected(:folded), rejected_candidate: "04729158" }
  expect sheet_in(dusty(page, [(1333, 6, 235)]), page.layout)
    == Sheet { number: 0, outcome: :rejected(:dirty_sensors), rejected_candidate: none }
}

test "a sheet's one reason is being cut off, or else lost edges, then dust, then its bars" {
  page = patched(answered_a4(), [(40, 1160, 40, 20, 235)])
  expect read_dusty(page, []) == :rejected(:wrong_bar_count(BarCounts { left: 49, right: 50 }))
  expect read_dusty(page, [(313, 14, 235)]) == :rejected(:dirty_sensors)
  bytes = dusty(page, [(313, 14, 235), (20, 3, 235)])
  expect read_bytes(bytes) == :rejected(:edges_lost)
  expect sheets_in(bytes[..1000 * 1920], page.layout)
    == [Sheet { number: 0, outcome: :rejected(:cut_off) }]
}

// Dust of any brightness, mostly on a bubble, but also on a track or at an edge.
fn random_speck(layout: Layout, edit rng: random.Rng) -> Speck {
  bubble = layout.columns()[rng.below(layout.blocks.size * layout.choices)]
  places = [bubble, bubble, bubble, layout.left_bar, layout.right_bar, 0, layout.paper_width]
  left = (layout.sensors - layout.paper_width) / 2
  first = left + places[rng.below(places.size)] + rng.between(-8, layout.bubble_width)
  (first, rng.between(1, if rng.chance(0.5) { 3 } else { 16 }), u8(rng.below(256)))
}

test "a sheet with any dust is read right or rejected" (seed: Int) {
  var rng = random.new(seed)
  short = Layout { ..Layout.a4(), rows: 4, top_margin: 60, bottom_margin: 60 }
  page = marked_off_center(if rng.chance(0.7) { short } else { steep_layout(edit rng) }, edit rng)
  specks = List.filled_by(rng.between(1, 3), _ => random_speck(page.layout, edit rng))
  feed = if rng.chance(0.5) { Feed {} } else { tilted_feed(page.layout, edit rng) }
  outcome = read_bytes(dusty(page, specks, feed), page.layout)
  expect outcome is :rejected(_) or has_allowed_answers(outcome, page)
}
