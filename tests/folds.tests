// A dark line from edge to edge, which the sensors can't tell from the backing.
import omr { Layout, Options, Reader, Sheet }
import ./a4 { answered_page_with, has_each_choice_in_turn }

fn read_all(bytes: [u8], layout: Layout, options: Options = Options {}) -> List<Sheet> {
  var reader = Reader.new(layout, options)
  sheets = reader.push(bytes)
  if reader.finish() is some(sheet) { sheets + [sheet] } else { sheets }
}

// Three A4 sheets, with a fold in the second.
fn three_sheets(y: Int, height: Int, brightness: u8) -> List<u8> {
  var page = answered_page_with([])
  sound = page.scan()
  page.paint(0, y, 1654, height, brightness)
  sound + page.scan() + sound
}

test "a fold in a margin or between rows does no harm" {
  sheets = read_all(three_sheets(each(80, 1150, 2220), 2, 120), Layout.a4())
  expect sheets.map(sheet => sheet.number) == [0, 1, 2]
  expect sheets.all(sheet => has_each_choice_in_turn(sheet.outcome))
}

test "a fold across a row rejects only its own sheet" {
  sheets = read_all(three_sheets(1162, 15, 10), Layout.a4())
  expect sheets.map(sheet => has_each_choice_in_turn(sheet.outcome)) == [true, false, true]
  expect sheets[1].outcome is :rejected(_)
}
