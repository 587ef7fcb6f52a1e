// The paper jumps ahead, so that the sensors never see some of a row.
import omr { Answer, Layout, Outcome, Reader }
import ./a4 { answered_page_with, has_each_choice_in_turn, has_only, page_with, read_bytes }

// Row 10 is from 560 to 580 down the page, and the scan begins with 4 lines of backing.
test "a lurch doesn't lose a mark that it skips, or make an answer of the stroke that's left" {
  (patch, answer) = each(((276, 568, 24, 12), Answer.marked(2)), ((276, 560, 24, 8), Answer.blank))
  var bytes = page_with([patch]).scan()
  expect has_only(read_bytes(bytes), 10, answer)
  bytes.remove_range((4 + 568) * 1920, (4 + 580) * 1920)
  outcome = read_bytes(bytes)
  expect outcome == :rejected(:slipped) or has_only(outcome, 10, answer)
}

// Takes every fifth line out of an A4 scan, so that the paper goes a quarter faster there.
fn read_sped_up(bytes: [u8], first_line: Int, lines_lost: Int) -> Outcome {
  var reader = Reader.new(Layout.a4()), at = 0
  for line in first_line..first_line + 5 * lines_lost by 5 {
    expect reader.push(bytes[at..line * 1920]) == []
    at = (line + 1) * 1920
  }

  [sheet] = reader.push(bytes[at..]) else panic("one sheet was fed")
  sheet.outcome
}

test "firm marks are read through a brief speed-up, wherever it is" {
  set_time_limit(120s)
  bytes = answered_page_with([]).scan()
  places = List.filled_by(225, step => 10 * step)
  expect places.filter(y => not has_each_choice_in_turn(read_sped_up(bytes, 4 + y, 12))) == []
}
