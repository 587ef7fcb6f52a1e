// The paper jumps ahead, so that the sensors never see some of a row.
import omr { Answer }
import ../simulator { Feed, Stall, ink_brightness, paper_brightness }
import ./a4 {
  Patch, answered_a4, answered_but, blank_a4, has_among_the_usual, has_each_choice_in_turn,
  has_only, numbered_but_first_digit, patched,
}
import ./feeding { lurched, read_bytes, sheet_in, sped_up }

// Row 10 is from 560 to 580 down the page, and the scan begins with 4 lines of backing.
test "a lurch doesn't lose a mark that it skips, or make an answer of the stroke that's left" {
  (y, height, answer) = each((568, 12, Answer.marked(2)), (560, 8, Answer.blank))
  bytes = patched(blank_a4(), [(276, y, 24, height, 55)]).scan()
  expect has_only(read_bytes(bytes), 10, answer)
  outcome = read_bytes(lurched(bytes, 4 + 568, 12))
  expect outcome == :rejected(:slipped) or has_only(outcome, 10, answer)
}

// The question has its answer on a steady feed. A lurch may reject the sheet, but not change that.
fn survives_a_lurch(
  question: Size,
  patches: [Patch],
  answer: Answer,
  tilt: F64,
  lurch: (Int, Int),
) -> Bool {
  bytes = patched(answered_but(question), patches).scan(Feed { tilt })
  outcome = read_bytes(lurched(bytes, lurch.0, lurch.1))
  has_among_the_usual(read_bytes(bytes), question, answer)
    and (outcome == :rejected(:slipped) or has_among_the_usual(outcome, question, answer))
}

test "a lurch beside a row doesn't hide a double mark, lose a mark or make one of a stroke" {
  lurch = (each(948, 1008), 6)
  tie: List<Patch> = [(180, 960, 24, 14, 55), (228, 966, 24, 14, 55)]
  expect survives_a_lurch(20, tie, :too_close, -0.5, lurch)
  expect survives_a_lurch(20, [(180, 968, 24, 13, 55)], :marked(0), -0.4, lurch)
  expect survives_a_lurch(120, [(860, 967, 24, 7, 55)], :blank, -0.5, (952, 7))
}

test "a lurch beside a row of the grid doesn't give a tied column a digit" {
  page = patched(numbered_but_first_digit(), [(300, 280, 24, 14, 55), (300, 440, 24, 14, 55)])
  sheet = sheet_in(lurched(page.scan(Feed { tilt: -0.5 }), 268, 7), page.layout)
  expect sheet.candidate_number() is none
}

test "firm marks are read through a brief speed-up, wherever it is" {
  set_time_limit(120s)
  bytes = answered_a4().scan()
  places = List.filled_by(225, step => 10 * step)
  expect places.filter(y => not has_each_choice_in_turn(read_bytes(sped_up(bytes, 4 + y, 12))))
    == []
}

test "firm marks in an end row outlast a brief speed-up, whatever its length, speed and tilt" {
  set_time_limit(120s)
  (tenths, tilt) = each((8, 0.1), (10, -0.4), (12, 0.25))
  speed = F64(tenths) / 10.0
  feed = Feed { tilt, first_speed: speed, last_speed: speed, noise: 20 }
  bytes = answered_a4().scan(feed)
  (from, lines_lost) = (each(120, 2060), each(4, 8, 13))
  for y in from..from + 80 by 7 {
    expect has_each_choice_in_turn(read_bytes(sped_up(bytes, y * 10 / tenths, lines_lost)))
  }
}

// Both bars lose 8 lines at their outer ends and gain 4 at their inner ones. The pencil fills what
// the bars now show, but only has a darkness of 98 over the bubble itself.
test "damage that gives an end row the bars of a speed-up doesn't give me an answer" {
  (rubbed, bar) = each((160, 168), (2132, 2116))
  var page = blank_a4()
  for x in [40, 1514] {
    page.paint(x, rubbed, 40, 8, paper_brightness)
    page.paint(x, bar, 40, 16, ink_brightness)
  }

  page.paint(276, bar, 24, 16, 105)
  stalls: List<Stall> = each([], [Stall { at: 1150, lines: 40 }], [Stall { at: 1170, lines: 40 }])
  expect read_bytes(page.scan(Feed { stalls })) == :rejected(:slipped)
}
