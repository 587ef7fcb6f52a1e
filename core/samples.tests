// What the tests of several modules share.
import ../simulator { Page }
import ./layout { Layout }
import ./marks { Answer }
import ./report { Outcome, Reading }

// A form that's small enough to scan many times: 12 questions of 4 choices, in two blocks.
pub fn small_layout() -> Layout {
  Layout {
    sensors: 224,
    paper_width: 180,
    left_bar: 6,
    right_bar: 154,
    bar_width: 8,
    bar_height: 12,
    row_pitch: 24,
    rows: 6,
    top_margin: 24,
    bottom_margin: 24,
    blocks: [24, 92],
    choices: 4,
    bubble_pitch: 14,
    bubble_width: 8,
  }
}

// Its rows start at 24, 48, 72, 96, 120 and 144.
pub fn small_page() -> Page { Page.new(small_layout()) }

// A small page on which no two neighboring questions have the same answer.
pub fn answered_page() -> Page {
  var page = small_page()
  for question in 0..12 { page.mark(question, question % 4) }
  page
}

// What answered_page says.
pub fn usual_reading() -> Outcome {
  :read(Reading.new(List.filled_by(12, question => :marked(question % 4))))
}

// What a grid's columns hold, from a digit for each, or - for a blank, or ? if it's too close.
pub fn held(symbols: Str) -> List<Answer> {
  symbols.bytes.map(symbol => match symbol {
    '-' => Answer.blank
    '?' => Answer.too_close
    else => Answer.marked(symbol - '0')
  })
}
