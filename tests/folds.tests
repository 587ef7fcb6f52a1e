// A dark line from edge to edge, which the sensors can't tell from the backing.
import omr { Layout, Options, Reader, Sheet }
import random
import ../core/samples { answered_page, small_layout, usual_reading }
import ../simulator { Feed }
import ./a4 { answered_a4, has_each_choice_in_turn }
import ./feeding { sheets_in }

// Three A4 sheets, with a fold in the second.
fn three_sheets(y: Int, height: Int, brightness: u8) -> List<u8> {
  var page = answered_a4()
  sound = page.scan()
  page.paint(0, y, 1654, height, brightness)
  sound + page.scan() + sound
}

test "a fold in a margin or between rows does no harm" {
  sheets = sheets_in(three_sheets(each(80, 1150, 2220), 2, 120), Layout.a4())
  expect sheets.map(sheet => sheet.number) == [0, 1, 2]
  expect sheets.all(sheet => has_each_choice_in_turn(sheet.outcome))
}

test "a fold across a row rejects only its own sheet" {
  sheets = sheets_in(three_sheets(1162, 15, 10), Layout.a4())
  expect sheets.map(sheet => has_each_choice_in_turn(sheet.outcome)) == [true, false, true]
  expect sheets[1].outcome == :rejected(:folded)
}

test "with a least gap of 1, a fold ends the sheet" {
  (y, height, brightness) = each((80, 2, u8(120)), (1150, 2, 120), (2220, 2, 120), (1162, 15, 10))
  bytes = three_sheets(y, height, brightness)
  expect sheets_in(bytes, Layout.a4(), Options { min_gap_lines: 1 }).size == 4
}

test "a sheet is cut off until 16 lines of backing have followed it" {
  bytes = answered_a4().scan()
  end = (4 + 2300 + 15) * 1920
  var reader = Reader.new(Layout.a4())
  expect reader.push(bytes[..end]) == []
  if each(true, false) {
    expect reader.finish() == Sheet { number: 0, outcome: :rejected(:cut_off) }
  } else {
    expect reader.push(bytes[end..][..1920]) is [sheet] and has_each_choice_in_turn(sheet.outcome)
  }
}

test "a sheet with any short fold comes back once, and is right or rejected" (seed: Int) {
  var rng = random.new(seed), page = answered_page()
  speed = 0.5 + 0.5 * rng.float()
  tilt = if rng.chance(0.5) { 0.0 } else { 8.0 * rng.float() - 4.0 }
  feed = Feed { tilt, first_speed: speed, last_speed: speed, noise: 15, seed }
  sound = page.scan(feed)
  height = rng.between(1, (14.0 * speed).to_int_clamped(1, 14))
  brightness = u8(rng.below(128))
  page.paint(0, rng.below(page.height), 180, height, brightness)
  sheets = sheets_in(sound + page.scan(feed) + sound, small_layout())
  expect sheets.map(sheet => sheet.number) == [0, 1, 2]
  expect sheets[0].outcome == usual_reading() and sheets[2].outcome == usual_reading()

  // A tilted or faint fold may leave the paper in view, and then counts as darkness on it.
  is_break = tilt == 0.0 and brightness < 113
  expect not is_break or sheets[1].outcome is :rejected(_) or sheets[1].outcome == usual_reading()
}
