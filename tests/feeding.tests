// Feeds a page or its scan to a new Reader, and changes a scan in ways that the simulator can't.
import omr { Layout, Options, Outcome, Reader, Sheet }
import ../simulator { Feed, Page }

// Every sheet in some bytes, including one that they end in.
pub fn sheets_in(
  bytes: [u8],
  layout: Layout,
  options: Options = Options {},
  chunk_size: Int = Int.max_value(),
) -> List<Sheet> {
  var reader = Reader.new(layout, options), sheets = List<Sheet>()
  for chunk in bytes.chunks(chunk_size) { sheets.append(reader.push(chunk)) }
  if reader.finish() is some(sheet) { sheets.push(sheet) }
  sheets
}

// The bytes have to hold just one sheet, and the gap after it.
pub fn sheet_in(bytes: [u8], layout: Layout = Layout.a4(), options: Options = Options {}) -> Sheet {
  [sheet] = sheets_in(bytes, layout, options) else panic("one sheet was fed")
  expect sheet.outcome != :rejected(:cut_off)
  sheet
}

pub fn sheet_from(page: Page, feed: Feed = Feed {}, options: Options = Options {}) -> Sheet {
  sheet_in(page.scan(feed), page.layout, options)
}

pub fn read_bytes(bytes: [u8], layout: Layout = Layout.a4()) -> Outcome {
  sheet_in(bytes, layout).outcome
}

pub fn read(page: Page, feed: Feed = Feed {}, options: Options = Options {}) -> Outcome {
  sheet_from(page, feed, options).outcome
}

// Takes some lines out of a scan, so that the paper jumps over them.
pub fn lurched(bytes: [u8], first_line: Int, lines_lost: Int, sensors: Int = 1920) -> List<u8> {
  bytes[..first_line * sensors] + bytes[(first_line + lines_lost) * sensors..]
}

// Takes every fifth line out of part of an A4 scan, so that the paper goes a quarter faster there.
pub fn sped_up(bytes: [u8], first_line: Int, lines_lost: Int) -> List<u8> {
  var kept = List<u8>(), at = 0
  for line in first_line..first_line + 5 * lines_lost by 5 {
    kept.extend(bytes[at..line * 1920])
    at = (line + 1) * 1920
  }

  kept.extend(bytes[at..])
  kept
}

// The scan of a page that's fed upside down.
pub fn turned(page: Page, feed: Feed = Feed {}) -> List<u8> {
  page.scan(feed).reversed() + List.filled(16 * page.layout.sensors, u8(0))
}
