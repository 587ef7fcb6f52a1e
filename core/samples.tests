// What the tests of several modules share.
import ../simulator { Page }
import ./layout { ColumnCount, Grid, Layout, Position, Width }
import ./marks { Answer }
import ./report { Outcome, Reading }

// A form that's small enough to scan many times: 12 questions of 4 choices, in two blocks.
pub fn small_layout() -> Layout {
  Layout {
    sensors: 224,
    paper_width: 180,
    left_bar: 6,
    right_bar: 154,
    bar_width: 8,
    bar_height: 12,
    row_pitch: 24,
    rows: 6,
    top_margin: 24,
    bottom_margin: 24,
    blocks: [24, 92],
    choices: 4,
    bubble_pitch: 14,
    bubble_width: 8,
  }
}

// Its rows start at 24, 48, 72, 96, 120 and 144.
pub fn small_page() -> Page { Page.new(small_layout()) }

// Each choice is filled in turn, so no two neighboring questions have the same answer.
pub fn answered_page(layout: Layout = small_layout()) -> Page {
  var page = Page.new(layout)
  for question in 0..layout.question_rows() * layout.blocks.size {
    page.mark(question, question % layout.choices)
  }

  page
}

// What the small answered page says.
pub fn usual_reading() -> Outcome {
  :read(Reading.new(List.filled_by(12, question => :marked(question % 4))))
}

// The A4 form with a number grid.
pub fn with_grid(
  columns: ColumnCount,
  has_check_digit: Bool = true,
  first_column: Position = 300,
  pitch: Width = 56,
) -> Layout {
  Layout { ..Layout.a4(), grid: Grid { first_column, pitch, columns, has_check_digit } }
}

// What a grid's columns hold, from a digit for each, or - for a blank, or ? if it's too close.
pub fn held(symbols: Str) -> List<Answer> {
  symbols.bytes.map(symbol => match symbol {
    '-' => Answer.blank
    '?' => Answer.too_close
    else => Answer.marked(symbol - '0')
  })
}
