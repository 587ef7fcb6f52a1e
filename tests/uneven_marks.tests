// Marks that don't fill their bubbles, on the A4 page.
import omr { Answer }
import ../simulator { Feed, Page, Stall }
import ./a4 { Patch, answered_a4, blank_a4, has_each_choice_in_turn, has_only, patched }
import ./feeding { read }

test "a slight tilt doesn't lose a mark in the first row" {
  outcome = read(patched(blank_a4(), [(180, 160, 24, 14, 55)]), Feed { tilt: each(0.4, 0.5, 0.6) })
  expect has_only(outcome, 0, :marked(0))
}

test "a slight tilt doesn't make an answer of a sliver in the first row" {
  outcome = read(patched(blank_a4(), [(180, 174, 24, 6, 55)]), Feed { tilt: each(0.4, 0.5) })
  expect has_only(outcome, 0, :blank)
}

// Each mark leaves the top 3 of its bubble's 20 lines white.
fn page_of_low_marks() -> Page {
  marks: List<Patch> = List.filled_by(200, question => {
    (180 + 340 * (question / 50) + 48 * (question % 5), 163 + 40 * (question % 50), 24, 17, 55)
  })

  patched(blank_a4(), marks)
}

test "uneven marks are read at every tilt as the paper speeds up" {
  set_time_limit(120s)
  feed = Feed { tilt: F64(each(-14..15)) / 10.0, first_speed: 0.8, last_speed: 1.3, noise: 20 }
  expect has_each_choice_in_turn(read(page_of_low_marks(), feed))
}

test "marks that fill little more than half are read while the speed swings gently" {
  page = patched(blank_a4(), List.filled_by(50, row => (180, 160 + 40 * row, 24, 12, 55)))
  outcome = read(page, Feed {
    tilt: each(-1.3, -0.5, 0.0, 0.8),
    first_speed: each(0.8, 1.0, 1.2),
    wobble: 0.1,
  })

  expect outcome is :read(reading) and reading.answers[..50].all(answer => answer == :marked(0))
}

test "uneven marks are read through a stall between rows" {
  feed = Feed { tilt: each(0.0, 0.7), stalls: [Stall { at: 590, lines: 60 }], noise: 20 }
  expect has_each_choice_in_turn(read(page_of_low_marks(), feed))
}

const low_mark: Patch = (276, 563, 24, 17, 55)
const stray_stroke: Patch = (180, 560, 24, 3, 55)

// Question 10 has its answer on a steady feed. A stall may reject the sheet, but not change that.
fn survives_a_stall(page: Page, answer: Answer) -> Bool {
  stalled = read(page, Feed { stalls: [Stall { at: 561, lines: 30 }] })
  has_only(read(page), 10, answer)
    and (has_only(stalled, 10, answer) or stalled == :rejected(:slipped))
}

test "a stall doesn't lose a mark that leaves some of its bubble white" {
  expect survives_a_stall(patched(blank_a4(), [low_mark]), :marked(2))
}

test "a stall doesn't make an answer of a stray stroke" {
  expect survives_a_stall(patched(blank_a4(), [stray_stroke]), :blank)
  expect survives_a_stall(patched(blank_a4(), [stray_stroke, low_mark]), :marked(2))
}

test "a stall doesn't hide a double mark" {
  var page = patched(blank_a4(), [low_mark])
  page.mark(10, 4, 180)
  expect survives_a_stall(page, :too_close)
}

test "a swing in speed doesn't lose a mark on a tilted sheet" {
  page = patched(blank_a4(), List.filled_by(50, row => (180, 160 + 40 * row, 24, 12, 55)))
  outcome = read(page, Feed { tilt: 0.5, wobble: 0.2 })
  expect outcome == :rejected(:slipped)
    or (outcome is :read(reading) and reading.answers[..50].all(answer => answer == :marked(0)))
}

test "even marks are read wherever in a row the rollers stall" {
  set_time_limit(120s)
  page = answered_a4()
  feed = Feed { tilt: 0.3, stalls: [Stall { at: each(555..585), lines: 60 }], noise: 20 }
  expect has_each_choice_in_turn(read(page, feed))
}
