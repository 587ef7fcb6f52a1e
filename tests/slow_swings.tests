// Sound sheets, on rollers whose speed swings more slowly than the simulator's usual three rows.
import math { tau }
import omr { Answer, Layout }
import random
import ../simulator { Feed, Page, Stall }
import ./a4 { answered_a4, blank_a4, has_each_choice_in_turn, has_only }
import ./feeding { read }

// The speed is 1 + 0.4 sin(y / 54), where y is how far down the page the sensors are.
const slow_swing = Feed { wobble: 0.4, wobble_rows: tau * 54.0 / 40.0 }

test "a blank sheet is read through a slow swing" {
  expect has_only(read(blank_a4(), slow_swing), 0, :blank)
}

// The margin sets where in the swing the first and last rows fall.
test "marks just above the threshold are read, wherever the sheet begins in a slow swing" {
  set_time_limit(120s)
  margin = 100 + 20 * each(0..17)
  var page = Page.new(Layout { ..Layout.a4(), top_margin: margin, bottom_margin: margin })
  for question in 0..200 { page.mark(question, question % 5, darkness: 125) }
  expect has_each_choice_in_turn(read(page, Feed { ..slow_swing, tilt: 0.2 }))
}

test "a slow swing is read through stalls in every gap" {
  page = answered_a4()
  stalls = List.filled_by(50, row => Stall { at: page.row_top(row) + 30, lines: 15 })
  expect has_each_choice_in_turn(read(page, Feed { ..slow_swing, stalls }))
}

test "even marks are read through a swing of any slow rate" (seed: Int) {
  var rng = random.new(seed)
  margin = rng.between(40, 200)
  layout = Layout { ..Layout.a4(), rows: 8, top_margin: margin, bottom_margin: margin }
  var page = Page.new(layout)
  for question in 0..32 { page.mark(question, question % 5, u8(rng.between(125, 230))) }
  feed = Feed {
    tilt: 0.7 * rng.float() - 0.35,
    wobble: 0.2 + 0.2 * rng.float(),
    wobble_rows: 3.0 + 12.0 * rng.float(),
  }

  expect read(page, feed) is :read(reading)
    and reading.answers == List.filled_by(32, question => Answer.marked(question % 5))
}
