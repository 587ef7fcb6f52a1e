// The paper jumps ahead, so that the sensors never see some of a row.
import omr { Answer }
import ./a4 { has_only, page_with, read_bytes }

// Row 10 is from 560 to 580 down the page, and the scan begins with 4 lines of backing.
test "a lurch doesn't lose a mark that it skips, or make an answer of the stroke that's left" {
  (patch, answer) = each(((276, 568, 24, 12), Answer.marked(2)), ((276, 560, 24, 8), Answer.blank))
  var bytes = page_with([patch]).scan()
  expect has_only(read_bytes(bytes), 10, answer)
  bytes.remove_range((4 + 568) * 1920, (4 + 580) * 1920)
  outcome = read_bytes(bytes)
  expect outcome == :rejected(:slipped) or has_only(outcome, 10, answer)
}
