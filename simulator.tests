import ./core/samples { small_layout, small_page }

const sensors = 224

// The numbers of the lines in which a sensor sees ink.
fn inked_lines(bytes: [u8], sensor: Int) -> List<Int> {
  var lines = List<Int>()
  for line in 0..bytes.size / sensors {
    if bytes[line * sensors + sensor] == ink_brightness { lines.push(line) }
  }

  lines
}

test "a straight feed shows the page as it was printed, on the backing" {
  var page = small_page()
  page.mark(7, 2, 180)
  bytes = page.scan()
  expect bytes.size == (4 + page.height + 20) * sensors
  expect bytes[..4 * sensors].all(byte => byte == backing_brightness)
  for y in 0..page.height {
    expect bytes[(4 + y) * sensors + 22..][..180] == page.pixels[y * 180..][..180]
  }

  // Question 7 is in the second row of the second block.
  expect page.pixels[54 * 180 + 124] == 75
}

test "each margin is printed as the layout gives it" {
  page = Page.new(Layout { ..small_layout(), top_margin: 30, bottom_margin: 70 })
  inked = inked_lines(page.scan(), 32).map(line => line - 4)
  expect inked.first() == 30 and inked.last() == page.height - 70 - 1
}

test "a page is followed by 16 lines of bare backing, at any speed" {
  speed = each(0.1, 1.0, 7.0, 100.0)
  bytes = small_page().scan(Feed { tilt: each(-8.0, 0.0), first_speed: speed, last_speed: speed })
  expect bytes.last_items(16 * sensors) == List.filled(16 * sensors, backing_brightness)
}

test "a positive tilt brings the left bar first" {
  bytes = small_page().scan(Feed { tilt: 2.0 })
  expect inked_lines(bytes, 180)[0] - inked_lines(bytes, 32)[0] == 5
}

test "speed and stalls change how long the bars take" {
  expect inked_lines(small_page().scan(), 32).size == 72
  expect inked_lines(small_page().scan(Feed { first_speed: 2.0, last_speed: 2.0 }), 32).size == 36
  stalls: List<Stall> = [Stall { at: 30, lines: 9 }, Stall { at: 40, lines: 100 }]
  expect inked_lines(small_page().scan(Feed { stalls }), 32).size == 81
}

test "a swing repeats after wobble_rows" {
  // The first three bars are in the quick half of the swing, and the others in the slow half.
  inked = inked_lines(small_page().scan(Feed { wobble: 0.5, wobble_rows: 8.0 }), 32)
  bars = List.filled_by(inked.size, at => inked[at] - at).chunks_by(gaps => gaps)
  expect bars.map(bar => bar.size) == [9, 8, 10, 13, 21, 24]
}

test "noise stays within its size" {
  clean = small_page().scan()
  noisy = small_page().scan(Feed { noise: 30 })
  expect noisy != clean
  for at, byte in noisy { expect (Int(byte) - clean[at]).abs() <= 30 }
}

fn Page.brightness_at(self, x: Int, y: Int) -> u8 { @pixels[y * @layout.paper_width + x] }

test "the first ten rows have the grid's outlines, and the rest have the questions'" {
  page = Page.new(Layout.numbered_a4())
  for row in 0..50 {
    outlined =
      [180, 468, 1392].filter(x => page.brightness_at(x + 12, 155 + 40 * row) == outline_brightness)
    expect outlined == if row < 10 { [468] } else { [180, 1392] }
  }
}

test "digits are filled in the grid, and answers below it" {
  var page = Page.new(Layout.numbered_a4())
  page.mark_number("04-29158")
  page.mark_digit(2, 7, darkness: 101)
  for column, filled in [0, 4, 7, 2, 9, 1, 5, 8] {
    for digit in 0..10 {
      expect page.brightness_at(300 + 56 * column + 12, 170 + 40 * digit)
        == if digit != filled { paper_brightness } else if column == 2 { 154 } else { 55 }
    }
  }

  page.mark(40, 0)
  page.mark(159, 4)
  expect page.brightness_at(532, 570) == 55 and page.brightness_at(1404, 2130) == 55
}
