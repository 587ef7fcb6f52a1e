// Smudged and rubbed edge bars, on the A4 page. Row 10 is from 560 to 580 down the page.
import omr { Answer, Outcome }
import ../simulator { Feed, Page, Stall, paper_brightness }
import ./a4 { Patch, answered_a4, blank_a4, has_each_choice_in_turn, has_only, patched }
import ./feeding { lurched, read, read_bytes }

fn is_rejected_or_has_only(outcome: Outcome, question: Size, answer: Answer) -> Bool {
  outcome is :rejected(_) or has_only(outcome, question, answer)
}

const under_left_bar: Patch = (30, 580, 60, 14, 55)

test "a smudge under a bar doesn't lose a firm mark" {
  var page = blank_a4()
  page.mark(10, 2)
  page.paint(30, 580, 60, 14, each(55, 140))
  expect is_rejected_or_has_only(read(page, Feed { tilt: 0.2 }), 10, :marked(2))
}

test "a smudge above a bar doesn't lose a firm mark" {
  var page = patched(blank_a4(), [(1504, 546, 60, 14, 55)])
  page.mark(160, 1)
  expect is_rejected_or_has_only(read(page, Feed { tilt: 0.2 }), 160, :marked(1))
}

test "a smudge doesn't hide a double mark" {
  var page = patched(blank_a4(), [under_left_bar])
  page.mark(10, 0)
  page.mark(10, 4, 180)
  expect is_rejected_or_has_only(read(page, Feed { tilt: 0.3 }), 10, :too_close)
}

test "a smudge doesn't make an answer of pencil outside a bubble" {
  page = patched(blank_a4(), [under_left_bar, (276, 580, 24, 12, 55)])
  expect is_rejected_or_has_only(read(page, Feed { tilt: 0.2 }), 10, :blank)
}

test "a smudge in the top or bottom margin doesn't lose a mark" {
  (question, choice, x, y) = each((0, 4, 30, 130), (199, 1, 1504, 2140))
  var page = patched(blank_a4(), [(x, y, 60, 30, 55)])
  page.mark(question, choice, 170)
  expect is_rejected_or_has_only(read(page, Feed { tilt: -0.4 }), question, :marked(choice))
}

test "smudges on both of a row's bars don't lose a mark" {
  var page = patched(blank_a4(), [(30, 580, 60, 12, 55), (1504, 580, 60, 12, 55)])
  page.mark(10, 2)
  expect is_rejected_or_has_only(read(page, Feed { tilt: -0.3 }), 10, :marked(2))
}

// Rubs out the bottom 12 lines of a row's bars, which leaves the top 8.
fn rub_bars(edit page: Page, row: Int, edges: [Int] = [30, 1504]) {
  for x in edges {
    page.paint(x, page.row_top(row) + 8, 60, 12, paper_brightness)
  }
}

test "rubbed bars don't lose a mark, or make an answer of a stroke" {
  (y, height, answer) = each((568, 12, Answer.marked(2)), (560, 5, Answer.blank))
  var page = patched(blank_a4(), [(276, y, 24, height, 55)])
  edges: List<Int> = each([30], [1504], [30, 1504])
  for row in each(10, 8)..=each(10, 12) { rub_bars(edit page, row, edges) }
  expect is_rejected_or_has_only(read(page, Feed { tilt: 0.1 }), 10, answer)
}

test "rubbed bars in the last row don't pass for a lurch" {
  (y, height, answer) = each((2128, 12, Answer.marked(2)), (2120, 5, Answer.blank))
  var page = patched(blank_a4(), [(276, y, 24, height, 55)])
  rub_bars(edit page, 49)
  expect is_rejected_or_has_only(read(page, Feed { tilt: each(0.0, -0.3) }), 49, answer)
}

// Every question in the row has a stroke, since a blank one would be in doubt and reject the sheet.
test "strokes that fill what's left of a rubbed last row don't become answers" {
  var page = patched(blank_a4(), [180, 520, 860, 1200].map(x => (x, 2120, 24, 8, 55)))
  rub_bars(edit page, 49)
  outcome = read(page)
  expect outcome == :rejected(:slipped) or has_only(outcome, 49, :blank)
}

test "a stall in another row doesn't let rubbed bars lose a mark, or make an answer of a stroke" {
  (y, height, answer) = each((208, 12, Answer.marked(2)), (200, 8, Answer.blank))
  var page = patched(blank_a4(), [(276, y, 24, height, 55)])
  rub_bars(edit page, 1)
  feed = Feed { stalls: [Stall { at: page.row_top(3) + 10, lines: 30 }] }
  expect is_rejected_or_has_only(read(page, feed), 1, answer)
}

test "a smudge changes no answer, wherever it is on a bar" {
  set_time_limit(120s)
  page = patched(answered_a4(), [(each(30, 1504), 544 + 4 * each(0..11), 60, 14, 55)])
  outcome = read(page, Feed { tilt: each(-0.2, 0.2), noise: 20 })
  expect outcome is :rejected(_) or has_each_choice_in_turn(outcome)
}

test "pencil that doesn't change how a bar is seen does no harm" {
  page =
    patched(answered_a4(), [(30, 586, 60, 2, 55), (85, 960, 60, 60, 55), (40, 1370, 10, 25, 55)])
  expect has_each_choice_in_turn(read(page, Feed { tilt: each(-0.2, 0.0, 0.2, 1.0), noise: 20 }))
}

test "sound bars are read through a sudden lurch, in any row" {
  page = answered_a4()
  bytes = page.scan(Feed { tilt: each(0.0, 0.2), noise: 20 })
  line = page.row_top(each(0, 1, 10, 49)) + each(12, 30)
  expect has_each_choice_in_turn(read_bytes(lurched(bytes, line, 6)))
}

test "sound bars are read through swings and stalls, in the first and last rows too" {
  set_time_limit(120s)
  stalls = [165, 190, 230, 570, 590, 2070, 2110, 2135].map(at => Stall { at, lines: 25 })
  feed = Feed { tilt: each(-0.3, 0.0, 0.2), wobble: each(0.0, 0.1, 0.2, 0.4), stalls, noise: 20 }
  expect has_each_choice_in_turn(read(answered_a4(), feed))
}
