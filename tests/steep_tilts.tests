// Forms whose rows are far apart for their width, so that a tilt of less than a row is steep.
import omr { Answer, Layout, Outcome }
import random
import ../core/samples { answered_page }
import ../simulator { Feed, Page }
import ./a4 { answered_a4, has_each_choice_in_turn }
import ./drawing { has_allowed_answers, is_gentle, marked_off_center, steep_layout, tilted_feed }
import ./feeding { read }

// A row of tilt is 6.8 degrees.
fn narrow_layout() -> Layout {
  Layout {
    ..Layout.a4(),
    sensors: 1200,
    paper_width: 827,
    left_bar: 30,
    right_bar: 700,
    rows: 10,
    row_pitch: 80,
    top_margin: 200,
    bottom_margin: 200,
    blocks: [150, 400],
    bubble_width: 12,
    bubble_pitch: 24,
  }
}

fn read_narrow(tilt: F64) -> Outcome { read(answered_page(narrow_layout()), Feed { tilt }) }

fn is_usual(outcome: Outcome) -> Bool {
  outcome is :read(reading) and reading.answers == List.filled_by(20, at => Answer.marked(at % 5))
}

test "a steep tilt doesn't lose a firm mark, or the bars" {
  expect is_usual(read_narrow(each(1.0, -1.0) * each(2.0, 5.614, 5.7, 6.0, 6.5)))
}

test "past 5 degrees, the narrow form is only read if its marks are firm" {
  var page = Page.new(narrow_layout())
  page.mark(0, 0, darkness: 105)
  expect read(page, Feed { tilt: each(-4.9, 4.9) }) is :read(reading)
    and reading.answers[0] == :marked(0)
  expect read(page, Feed { tilt: each(-5.1, 6.5) }) == :rejected(:slipped)
}

test "the A4 form is read at a tilt of 1.4 degrees" {
  expect has_each_choice_in_turn(read(answered_a4(), Feed { tilt: each(-1.4, 1.4) }))
}

test "firm marks are read at any tilt of less than a row, whatever the form" (seed: Int) {
  var rng = random.new(seed)
  var page = Page.new(steep_layout(edit rng))
  for question in 0..8 { page.mark(question, question / 2 % 2) }
  expect has_allowed_answers(read(page, tilted_feed(page.layout, edit rng)), page)
}

test "uneven marks are read right, or rejected if the tilt blurs them" (seed: Int) {
  var rng = random.new(seed)
  page = marked_off_center(steep_layout(edit rng), edit rng)
  feed = tilted_feed(page.layout, edit rng)
  outcome = read(page, feed)
  expect has_allowed_answers(outcome, page)
    or (outcome == :rejected(:slipped) and not is_gentle(feed, page.layout))
}
