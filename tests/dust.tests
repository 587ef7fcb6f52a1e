// Sensors that give the same byte in every line of a sheet's scan.
import omr { Answer, Layout, Reader, Sheet }
import ../simulator { Feed, Page }
import ./a4 {
  answered_page_with, first_digit_patched, has_among_the_usual, has_each_choice_in_turn, page_with,
  painted, question_patched, read_bytes, sheet_in,
}

// The first sensor, how many there are, and their brightness.
type Speck = (Int, Int, u8)

fn dusty(page: Page, specks: [Speck], feed: Feed = Feed {}) -> List<u8> {
  var bytes = page.scan(feed)
  for line in 0..bytes.size by page.layout.sensors {
    for (first, count, brightness) in specks { bytes[line + first..][..count].fill(brightness) }
  }

  bytes
}

test "dust doesn't hide a double mark" {
  var page = question_patched(20, [])
  page.mark(20, 0, 180)
  page.mark(20, 1, 200)
  expect read_bytes(dusty(page, [(320, 3, 235)])) is :rejected(_)
}

test "dust doesn't lose firm answers, or give an empty sheet any" {
  expect read_bytes(dusty(answered_page_with([]), [(313, 14, 235)])) is :rejected(_)
  expect read_bytes(dusty(page_with([]), [(313, 9, 10)])) is :rejected(_)
}

test "dust doesn't make a digit of an erasure, even on a sheet that's folded" {
  var page = first_digit_patched(each([], [(0, 1370, 1654, 2, 120)]))
  page.mark_digit(0, 3, 70)
  sheet = sheet_in(dusty(page, [(440, 5, 10)]), page.layout)
  expect sheet.outcome is :rejected(_) and sheet.candidate_number() is none
}

test "one dusty sensor does no harm to firm marks" {
  bytes = dusty(answered_page_with([]), [(320, 1, each(235, 10))], Feed { tilt: each(0.0, 0.3) })
  expect has_each_choice_in_turn(read_bytes(bytes))
}

test "dust only rejects the sheet that it was on" {
  page = answered_page_with([])
  var reader = Reader.new(page.layout)
  sheets = reader.push(page.scan() + dusty(page, [(313, 14, 235)]) + page.scan())
  expect sheets.map(sheet => sheet.number) == [0, 1, 2]
  expect sheets.map(sheet => has_each_choice_in_turn(sheet.outcome)) == [true, false, true]
  expect sheets[1].outcome is :rejected(_)
}
