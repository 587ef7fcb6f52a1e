// Edge bars that are printed in gray, on the A4 page.
import omr { BarCounts }
import ../simulator { Feed, Page, Side }
import ./a4 { answered_a4, has_each_choice_in_turn }
import ./feeding { read }

fn with_bars_of(brightness: u8) -> Page {
  var page = answered_a4()
  for row in 0..page.layout.rows {
    for side in Side.all { page.paint_bar(side, page.row_top(row), brightness) }
  }

  page
}

test "on a straight feed, a bar is seen up to a brightness of 95" {
  expect has_each_choice_in_turn(read(with_bars_of(95)))
  expect read(with_bars_of(96)) == :rejected(:wrong_bar_count(BarCounts { left: 0, right: 0 }))
}

test "a tilted sheet is read if its bars have a brightness of 91" {
  expect has_each_choice_in_turn(read(with_bars_of(91), Feed { tilt: 0.3 }))
}
