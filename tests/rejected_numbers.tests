// Whose sheet was rejected, on the numbered A4 page. Row r begins at y = 160 + 40r.
import omr { BarCounts, Layout, Reader, Rejection, Sheet }
import ../core/samples { with_grid }
import ../simulator { Feed, Page, Side, Stall, ink_brightness, paper_brightness }
import ./a4 { answered_a4, numbered_page, patched }
import ./feeding { lurched, sheet_from, sheet_in, sheets_in }

const usual = "04729158"

fn folded(y: Int, take page: Page = numbered_page()) -> Page {
  page.paint(0, y, 1654, 2, 120)
  page
}

fn stall(at: Int, lines: Size = 200) -> Feed { Feed { stalls: [Stall { at, lines }] } }

fn rejected(reason: Rejection, take number: Text?) -> Sheet {
  Sheet { number: 0, outcome: :rejected(reason), rejected_candidate: number }
}

test "a sheet that's folded among the questions has its number, whole or a byte at a time" {
  page = folded(each(810, 1370, 2130))
  expect sheet_from(page) == rejected(:folded, usual)
  expect sheets_in(page.scan(), page.layout, chunk_size: 1) == [rejected(:folded, usual)]
}

test "a sheet that stalled among the questions has its number" {
  (tilt, noise) = each((0.0, u8(0)), (0.3, 20))
  feed = Feed { ..stall(each(810, 1370, 2130)), tilt, noise }
  expect sheet_from(numbered_page(), feed) == rejected(:stalled, usual)
}

test "a sheet that slipped among the questions has its number" {
  page = patched(numbered_page(), [(170, 1350, 44, 40, paper_brightness), (180, 1360, 24, 14, 55)])
  expect sheet_from(page, stall(1377, 40)) == rejected(:slipped, usual)
}

fn folded_with_mark(number: Str, column: Int, digit: Int, darkness: u8) -> Sheet {
  var page = numbered_page(number)
  page.mark_digit(column, digit, darkness)
  sheet_from(folded(1370, page))
}

test "a rejected sheet has no number if a column is blank or too close" {
  expect folded_with_mark("04-29158", 2, 7, 101) == rejected(:folded, usual)
  expect folded_with_mark("04-29158", 2, 7, 100) == rejected(:folded, none)
  expect folded_with_mark(usual, 0, 9, 160) == rejected(:folded, usual)
  expect folded_with_mark(usual, 0, 9, 161) == rejected(:folded, none)
  expect sheet_from(folded(1370, numbered_page("--------"))) == rejected(:folded, none)
}

test "a rejected sheet's number has passed any check, and keeps its zeros" {
  expect sheet_from(folded(1370, numbered_page("04729159"))) == rejected(:folded, none)
  unchecked = numbered_page("04729159", with_grid(8, false))
  expect sheet_from(folded(1370, unchecked)) == rejected(:folded, "04729159")
  expect sheet_from(folded(1370, numbered_page("00000000"))) == rejected(:folded, "00000000")
}

test "trouble in the grid costs the number, and so may trouble just below it" {
  expect sheet_from(folded(290)) == rejected(:folded, none)
  expect sheet_from(numbered_page(), stall(290)) == rejected(:stalled, none)
  uneven = patched(numbered_page("04-29158"), [(412, 440, 24, 14, 55)])
  expect sheet_from(uneven, stall(457, 40)) == rejected(:slipped, none)
  expect [rejected(:folded, usual), rejected(:folded, none)].has(sheet_from(folded(570)))
}

test "each sheet in a stack gives its own number, whether it's read or rejected" {
  var reader = Reader.new(Layout.numbered_a4())
  sheets = reader.push(
    folded(1370).scan()
      + folded(290).scan()
      + numbered_page("12345674").scan(stall(1370))
      + numbered_page("04-29158").scan()
      + numbered_page().scan()
  )

  expect sheets.map(sheet => sheet.number) == [0, 1, 2, 3, 4]
  expect sheets[..3].map(sheet => sheet.outcome)
    == [:rejected(:folded), :rejected(:folded), :rejected(:stalled)]
  expect sheets[3].outcome is :read(reading) and reading.candidate is some(:incomplete(_))
  expect sheets[4].outcome is :read(_)
  expect sheets.map(sheet => sheet.candidate_number()) == [usual, none, "12345674", none, usual]
}

test "a sheet with no grid has no number" {
  sound = sheet_from(answered_a4())
  expect sound.outcome is :read(_) and sound.candidate_number() is none
  expect sheet_from(folded(1370, answered_a4())) == rejected(:folded, none)
}

test "a harmless stall or fold above or in the grid doesn't cost the number" {
  y = each(80, 310)
  expect sheet_from(folded(1370), stall(y, 40)) == rejected(:folded, usual)
  expect sheet_from(folded(y), stall(1370)) == rejected(:stalled, usual)
}

// With no check digit, and no mark in rows 0, 3, 9 or 10, rows that slide still give a whole
// number.
fn unchecked_page() -> Page {
  var page = Page.new(with_grid(8, false))
  page.mark_number("14728158")
  page
}

fn with_bars(take page: Page, lost: [Int], added: [Int], sides: [Side] = Side.all) -> Page {
  for side in sides {
    for row in lost { page.paint_bar(side, page.row_top(row), paper_brightness) }
    for row in added { page.paint_bar(side, page.row_top(row), ink_brightness) }
  }

  page
}

test "a fold doesn't hide that a lost pair and a false one in a margin have moved the digits" {
  (lost, added) = each((40, -1), (0, 50), (3, 50))
  var page = with_bars(unchecked_page(), [lost], [added])

  // The second fold cuts a bar short, as if the paper had sped up.
  (y, height) = each((1370, 2), (1360, 12))
  page.paint(0, y, 1654, height, 120)
  expect sheet_from(page) == rejected(:folded, none)
}

test "a fold doesn't hide that a false pair between two later rows has made up the count" {
  var page = folded(1370, with_bars(unchecked_page(), [each(0, 3)], []))
  for x in [40, 1514] { page.paint(x, 1786, 40, 7, ink_brightness) }
  expect sheet_from(page) == rejected(:folded, none)
}

test "a fold doesn't hide that the first row is rubbed, and hadn't sped up" {
  var page = folded(1370, patched(numbered_page("-4729158"), [(300, 168, 24, 16, 105)]))
  for x in [40, 1514] {
    page.paint(x, 160, 40, 8, paper_brightness)
    page.paint(x, 168, 40, 16, ink_brightness)
  }

  expect sheet_from(page) == rejected(:folded, none)
}

test "a stall doesn't hide that the grid's bars had the wrong partners" {
  var page = with_bars(Page.new(with_grid(1, false, 90)), [each(19, 49)], [-1], [:left])
  page.mark_number("4")
  expect sheet_from(page, Feed { ..stall(850), tilt: -0.8 }) == rejected(:stalled, none)
}

fn miscounted(left: Size, right: Size, take number: Text?) -> Sheet {
  rejected(:wrong_bar_count(BarCounts { left, right }), number)
}

test "a dark, tilted fold that passes for a pair of bars doesn't cost the number" {
  page = patched(numbered_page(), [(0, each(826, 1386, 2106, 2146, 2156), 1654, 6, 20)])
  feed = each(Feed {}, Feed { first_speed: 0.8, last_speed: 1.3 }, Feed { wobble: 0.3 })
  expect sheet_from(page, Feed { ..feed, tilt: 0.35 }) == miscounted(51, 51, usual)
}

test "a fold that hides a pair, or joins two, costs the number" {
  page = patched(numbered_page(), [(0, each(1359, 1379, 2099, 2119), 1654, 22, 20)])
  expect sheet_from(page, Feed { first_speed: 1.2, last_speed: 1.9 }) == miscounted(49, 49, none)
}

test "a fold that passes for a pair of bars doesn't stand in for one that the grid has lost" {
  var page = with_bars(unchecked_page(), [each(0, 3)], [])
  page.paint(0, each(1386, 2146, 2156, 2200), 1654, 6, 20)
  sheet = sheet_from(page, Feed { tilt: 0.35 })
  expect sheet.outcome is :rejected(_) and sheet.candidate_number() is none
}

test "a stall beside a fold doesn't pass for the row that the grid has lost" {
  page = folded(1370, with_bars(unchecked_page(), [each(0, 3)], []))
  expect sheet_from(page, stall(1365, 40)) == miscounted(49, 49, none)
}

test "a fold in a swing doesn't pass for the row that the grid has lost" {
  (y, wobble, wobble_rows) = each((1480, 0.2, 5.5), (1160, 0.25, 6.0))
  var page = Page.new(with_grid(8, false))
  page.mark_number("12345674")
  page.paint(0, y, 1654, 6, 100)
  feed = Feed { wobble, wobble_rows }
  expect sheet_from(page, feed) == rejected(:folded, "12345674")
  expect sheet_from(with_bars(page, [0], []), feed) == miscounted(49, 49, none)
}

test "a dark fold in the bottom margin doesn't pass for the pair of bars that the grid has lost" {
  var page = with_bars(unchecked_page(), [0], [])
  page.paint(0, each(2155, 2160, 2170, 2190), 1654, each(4, 8), 20)
  feed = Feed { tilt: each(-0.6, 0.35), wobble: 0.3, wobble_rows: each(5.5, 6.0) }
  expect sheet_from(page, feed).candidate_number() is none
}

test "a false pair above the grid gives no number, though a stall or a swing hides the margin" {
  page = with_bars(unchecked_page(), [], [-1])
  feed = each(Feed {}, stall(50, 40), Feed { wobble: 0.3 })
  expect sheet_from(page, feed) == miscounted(51, 51, none)
}

test "one edge may lose a bar among the questions, but not in the grid" {
  feed = Feed { tilt: each(0.0, -0.8, 0.8), last_speed: 1.3 }
  expect sheet_from(with_bars(unchecked_page(), [each(16, 49)], [], [:left]), feed)
    == miscounted(49, 50, "14728158")
  expect sheet_from(with_bars(unchecked_page(), [0], [], [:left]), feed) == miscounted(49, 50, none)
}

// The two scans have the very same bars.
test "a lost pair gives no number, since a stall and a lurch over a row of the grid look like it" {
  expect sheet_from(with_bars(unchecked_page(), [29], [])) == miscounted(49, 49, none)
  page = unchecked_page()
  bytes = lurched(page.scan(stall(1350, 40)), 274, 40)
  expect sheet_in(bytes, page.layout) == miscounted(49, 49, none)
}

fn cut_off(bytes: [u8], layout: Layout, y: Int) -> Sheet? {
  var reader = Reader.new(layout)
  expect reader.push(bytes[..(4 + y) * 1920]) == []
  reader.finish()
}

test "a sheet that the input ends in has its number, if its foot had gone by" {
  page = numbered_page()
  expect cut_off(page.scan(), page.layout, 2310) == rejected(:cut_off, usual)
  expect cut_off(page.scan(), page.layout, each(100, 530, 2290)) == rejected(:cut_off, none)
}

test "losing the sheet's foot doesn't hide a lurch over a row of the grid" {
  var page = unchecked_page()
  page.paint(0, 1770, 1654, 20, 120)
  bytes = lurched(page.scan(), 274, 40)
  expect cut_off(bytes, page.layout, 1370) == rejected(:cut_off, none)
  expect sheets_in(bytes, page.layout).map(sheet => sheet.candidate_number()) == [none, none]
}

test "the answers below a long fold never become a number, even with a narrow top margin" {
  var page = Page.new(Layout { ..with_grid(1, false, 180), top_margin: each(18, 160) })
  page.mark(13, 0)
  page.paint(0, page.row_top(20) - 38, 1654, 20, 120)
  sheets = sheets_in(page.scan(), page.layout)
  expect sheets.size > 1 and sheets.all(sheet => sheet.candidate_number() is none)
}

test "two sheets that come back as one have no number" {
  joined = numbered_page().scan()[..2304 * 1920] + numbered_page("12345674").scan()
  expect sheet_in(joined, Layout.numbered_a4()) == miscounted(100, 100, none)
}
