// Both edges lose a row's bars, and have a false pair in a margin. The count is right, and the bars
// are those of a stall between rows, so only the paper's ends can give it away.
import ../simulator { Feed, Page, Side, Stall, ink_brightness, paper_brightness }
import ./a4 { answered_page_with, has_each_choice_in_turn, read }

fn paint_pair(edit page: Page, top: Int, brightness: u8) {
  for side in Side.all { page.paint_bar(side, top, brightness) }
}

test "a lost pair of bars and a false pair in a margin reject the sheet" {
  (lost, false_top) = each((25, 120), (25, 2160), (49, 120), (0, 2160))
  var page = answered_page_with([])
  paint_pair(edit page, page.row_top(lost), paper_brightness)
  paint_pair(edit page, false_top, ink_brightness)
  expect read(page, Feed { tilt: each(-0.2, 0.0, 0.2, 1.0) }) is :rejected(_)
}

test "a stall, a tilt or a change of speed isn't taken for a false pair" {
  stalled = [80, 1150, 1190, 2220].map(at => Feed { stalls: [Stall { at, lines: 40 }] })
  slowing = Feed { tilt: 1.0, noise: 20, first_speed: 1.3, last_speed: 0.8 }
  feed = each(stalled + [Feed { tilt: 1.4 }, slowing])
  expect has_each_choice_in_turn(read(answered_page_with([]), feed))
}

test "paper that's cut a little short, or has its corners folded under, is read" {
  (width, height) = each((1654, 10), (30, 100), (400, 100))
  var page = answered_page_with([])
  page.paint(0, 0, width, height, 10)
  page.paint(1654 - width, 2300 - height, width, height, 10)
  expect has_each_choice_in_turn(read(page, Feed { tilt: each(-1.0, 0.0, 1.0) }))
}
