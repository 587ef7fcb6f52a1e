import ./core/samples { answered_page, small_layout, small_page, usual_reading }
import ./simulator { Feed, ink_brightness, paper_brightness }
import ./tests/feeding { sheets_in, turned }

const sensors = 224

fn read_all(bytes: [u8]) -> List<Sheet> { sheets_in(bytes, small_layout()) }

// Pushes chunks of these sizes, and then the rest.
fn read_in_chunks(bytes: [u8], sizes: [Int]) -> List<Sheet> {
  var reader = Reader.new(small_layout()), sheets = List<Sheet>(), at = 0
  for size in sizes {
    end = min(at + size, bytes.size)
    sheets.append(reader.push(bytes[at..end]))
    at = end
  }

  sheets.append(reader.push(bytes[at..]))
  if reader.finish() is some(sheet) { sheets.push(sheet) }
  sheets
}

fn outcomes(bytes: [u8]) -> List<Outcome> { read_all(bytes).map(sheet => sheet.outcome) }

fn three_sheets() -> List<u8> {
  var damaged = answered_page()
  damaged.paint_bar(:right, damaged.row_top(5), paper_brightness)
  answered_page().scan(Feed { tilt: 4.0, shift: -8, noise: 20 })
    + damaged.scan(Feed { tilt: -2.0 })
    + answered_page().scan(Feed { tilt: -6.0, first_speed: 1.5, last_speed: 1.2 })
}

const stack: List<u8> = three_sheets()

fn expected_sheets() -> List<Sheet> {
  [
    Sheet { number: 0, outcome: usual_reading() },
    Sheet { number: 1, outcome: :rejected(:wrong_bar_count(BarCounts { left: 6, right: 5 })) },
    Sheet { number: 2, outcome: usual_reading() },
  ]
}

test "sheets come back in order, and a rejected one doesn't disturb the next" {
  expect read_all(stack) == expected_sheets()
}

test "chunks of one size give the same sheets" {
  size = each(1, 2, sensors - 1, sensors, sensors + 1, 2 * sensors, 4096)
  expect read_in_chunks(stack, List.filled(stack.size / size, size)) == expected_sheets()
}

test "chunks of any sizes give the same sheets" (skip: u16, sizes: List<u8>) {
  expect read_in_chunks(stack, [Int(skip)] + sizes.map(size => 3 * Int(size))) == expected_sheets()
}

test "a sheet is returned with the line that completes the gap after it" {
  min_gap_lines = each(1, 2, 16, 20)
  page = answered_page()
  bytes = page.scan()
  end = (4 + page.height + min_gap_lines) * sensors
  var reader = Reader.new(small_layout(), Options { min_gap_lines })
  expect reader.push(bytes[..end - 1]) == []
  expect reader.push(bytes[end - 1..end]) == [Sheet { number: 0, outcome: usual_reading() }]
  expect reader.finish() is none
}

test "a sheet that the input ends in is rejected, even after its last bar" {
  bytes = answered_page().scan()
  cut = each(5 * sensors, 100 * sensors + 7, 175 * sensors)
  expect outcomes(bytes + bytes[..cut]) == [usual_reading(), :rejected(:cut_off)]
}

test "backing, with or without dust, is no sheet" {
  var bytes = List.filled(10 * sensors + 5, u8(0))
  expect read_all([]) == [] and read_all(bytes) == []
  bytes[300..330].fill(255)
  expect read_all(bytes) == []
}

test "two specks of dust that are far apart don't take a sheet's number" {
  var dusty = List.filled(sensors, u8(0))
  dusty[10..13].fill(255)
  dusty[150..153].fill(255)
  expect read_all(dusty + stack) == expected_sheets()
}

test "a stuck sensor beside the paper does no harm" {
  var bytes = answered_page().scan()
  for at in 0..bytes.size by sensors { bytes[at + 2] = 255 }
  expect outcomes(bytes) == [usual_reading()]
}

test "a sheet that's upside down or face down is rejected" {
  no_bars: Outcome = :rejected(:wrong_bar_count(BarCounts { left: 0, right: 0 }))
  expect outcomes(turned(answered_page())) == [no_bars]
  var back = small_page()
  back.paint(0, 0, 180, back.height, paper_brightness)
  expect outcomes(back.scan()) == [no_bars]
}

test "two sheets with too short a gap between them are rejected together" {
  page = answered_page()
  bytes = page.scan()
  joined = bytes[..(4 + page.height + each(0, 1, 15)) * sensors] + bytes[4 * sensors..]
  expect outcomes(joined) == [:rejected(:wrong_bar_count(BarCounts { left: 12, right: 12 }))]
}

test "two sheets that are too close are rejected together, though one of them shows no bars" {
  var back = small_page()
  back.paint(0, 0, 180, back.height, paper_brightness)
  (first, second) = each((back, answered_page()), (answered_page(), back))
  joined = first.scan()[..(4 + first.height + 11) * sensors] + second.scan()
  expect outcomes(joined) == [:rejected(:folded)]
}

test "specks of dust in a gap don't join two sheets" {
  var bytes = answered_page().scan()
  for x in [10, 150] { bytes[bytes.size - 8 * sensors + x..][..3].fill(255) }
  expect outcomes(bytes + bytes) == [usual_reading(), usual_reading()]
}

test "the next sheet's corner, in the gap, doesn't add a bar" {
  page = answered_page()
  first = copy page.scan()[..(4 + page.height + 8) * sensors]
  expect outcomes(first + page.scan(Feed { tilt: 6.0, shift: -8 }))
    == [usual_reading(), usual_reading()]
}

test "a line that's ruled across the page doesn't end the sheet" {
  var page = answered_page()
  page.paint(3, 41, 174, 2, ink_brightness)
  expect outcomes(page.scan()) == [usual_reading()]
}

test "a layout that can't be read is refused" {
  expect Reader.new(Layout { ..small_layout(), sensors: 100 }) fails :paper_too_wide
}
