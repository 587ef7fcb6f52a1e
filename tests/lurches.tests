// The paper jumps ahead, so that the sensors never see some of a row.
import omr { Answer }
import ../simulator { Feed, Stall, ink_brightness, paper_brightness }
import ./a4 {
  answered_page_with, has_each_choice_in_turn, has_only, page_with, read_bytes, read_sped_up,
}

// Row 10 is from 560 to 580 down the page, and the scan begins with 4 lines of backing.
test "a lurch doesn't lose a mark that it skips, or make an answer of the stroke that's left" {
  (patch, answer) = each(((276, 568, 24, 12), Answer.marked(2)), ((276, 560, 24, 8), Answer.blank))
  var bytes = page_with([patch]).scan()
  expect has_only(read_bytes(bytes), 10, answer)
  bytes.remove_range((4 + 568) * 1920, (4 + 580) * 1920)
  outcome = read_bytes(bytes)
  expect outcome == :rejected(:slipped) or has_only(outcome, 10, answer)
}

test "firm marks are read through a brief speed-up, wherever it is" {
  set_time_limit(120s)
  bytes = answered_page_with([]).scan()
  places = List.filled_by(225, step => 10 * step)
  expect places.filter(y => not has_each_choice_in_turn(read_sped_up(bytes, 4 + y, 12))) == []
}

test "so they are at the first and last rows, whatever its length, the speed and the tilt" {
  set_time_limit(120s)
  (tenths, tilt) = each((8, 0.1), (10, -0.4), (12, 0.25))
  speed = F64(tenths) / 10.0
  feed = Feed { tilt, first_speed: speed, last_speed: speed, noise: 20 }
  bytes = answered_page_with([]).scan(feed)
  (from, lines_lost) = (each(120, 2060), each(4, 8, 13))
  for y in from..from + 80 by 7 {
    expect has_each_choice_in_turn(read_sped_up(bytes, y * 10 / tenths, lines_lost))
  }
}

// Both bars lose 8 lines at their outer ends and gain 4 at their inner ones. The pencil fills what
// the bars now show, but only has a darkness of 98 over the bubble itself.
test "damage that gives an end row the bars of a speed-up doesn't give me an answer" {
  (rubbed, bar) = each((160, 168), (2132, 2116))
  var page = page_with([])
  for x in [40, 1514] {
    page.paint(x, rubbed, 40, 8, paper_brightness)
    page.paint(x, bar, 40, 16, ink_brightness)
  }

  page.paint(276, bar, 24, 16, 105)
  stalls: List<Stall> = each([], [Stall { at: 1150, lines: 40 }], [Stall { at: 1170, lines: 40 }])
  expect read_bytes(page.scan(Feed { stalls })) == :rejected(:slipped)
}
