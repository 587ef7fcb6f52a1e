// The caller's options have to reach every way that a row can be read.
import omr { Answer, Options, Thresholds }
import ../core/samples { answered_page, small_page, usual_reading }
import ../simulator { Feed, Side, Stall, ink_brightness, paper_brightness }
import ./feeding { read }

// What befalls the first row, which is from 24 to 36 down the page.
type Mishap = nothing | stall | rub

// The answers to the first row's two questions: a lone mark of 140, and marks of 250 and 160.
fn first_row(mishap: Mishap, thresholds: Thresholds) -> List<Answer> {
  var page = small_page(), feed = Feed { first_speed: 0.25, last_speed: 0.25, noise: 15 }
  page.mark(0, 1, 140)
  page.mark(6, 0, 250)
  page.mark(6, 3, 160)
  match mishap {
    :nothing => {}
    :stall => feed.stalls.push(Stall { at: 30, lines: 40 })
    :rub => for side in Side.all { page.paint_bar(side, 14, paper_brightness) }
  }

  :read(reading) = read(page, feed, Options { thresholds }) else panic("the sheet was rejected")
  [reading.answers[0], reading.answers[6]]
}

test "the caller's thresholds decide a row, though it slipped or its bars were rubbed" {
  mishap = each(Mishap.all)
  expect first_row(mishap, Thresholds {}) == [:marked(1), :marked(0)]
  expect first_row(mishap, Thresholds { mark: 180 }) == [:blank, :marked(0)]
  expect first_row(mishap, Thresholds { mark: 180, lead: 150 }) == [:blank, :too_close]
}

test "ink on a track is a bar once it lasts for the caller's min_bar_lines" {
  (min_bar_lines, x) = (each(1..=12), each(6, 154))
  var page = answered_page()
  page.paint(x, 6, 8, min_bar_lines - 1, ink_brightness)
  expect read(page, options: Options { min_bar_lines }) == usual_reading()
  page.paint(x, 6, 8, min_bar_lines, ink_brightness)
  expect read(page, options: Options { min_bar_lines }) is :rejected(:wrong_bar_count(bars))
    and (bars.left, bars.right) == (if x == 6 { (7, 6) } else { (6, 7) })
}

test "a row may take exactly the caller's max_row_lines, below or above the default" {
  max_row_lines = each(12, 40, 128, 500)
  for (lines, outcome) in [(0, usual_reading()), (1, :rejected(:stalled))] {
    feed = Feed { stalls: [Stall { at: 78, lines: max_row_lines - 12 + lines }] }
    expect read(answered_page(), feed, Options { max_row_lines }) == outcome
  }
}

// Both bubbles have a darkness of 150, and the rollers stall on the lighter half of the second.
test "a stall doesn't pick a winner from a tie, though the caller asks for only a slight lead" {
  var page = small_page()
  page.paint(24, 72, 8, 12, 105)
  page.paint(38, 72, 8, 6, 115)
  page.paint(38, 78, 8, 6, 95)
  options = Options { thresholds: Thresholds { lead: 5 } }
  expect read(page, options: options) is :read(steady) and steady.reviews == [2]
  stalled = read(page, Feed { stalls: [Stall { at: 74, lines: 30 }] }, options)
  expect stalled == :rejected(:slipped) or stalled == read(page, options: options)
}
