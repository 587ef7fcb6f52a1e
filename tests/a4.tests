// What the tests on the full A4 page share.
import omr { Answer, ColumnCount, Grid, Layout, Outcome, Position, Reader, Sheet, Width }
import ../simulator { Feed, Page }

// Each patch is an x, a y, a width and a height.
pub fn page_with(patches: [(Int, Int, Int, Int)]) -> Page {
  var page = Page.new(Layout.a4())
  for (x, y, width, height) in patches { page.paint(x, y, width, height, 55) }
  page
}

pub fn answered_page_with(patches: [(Int, Int, Int, Int)]) -> Page {
  var page = page_with(patches)
  for question in 0..200 { page.mark(question, question % 5) }
  page
}

pub fn numbered_page(number: Str = "04729158", layout: Layout = Layout.numbered_a4()) -> Page {
  var page = Page.new(layout)
  page.mark_number(number)
  for question in 0..4 * (layout.rows - 10) { page.mark(question, question % 5) }
  page
}

// An x, a y, a width, a height and a brightness.
pub type Patch = (Int, Int, Int, Int, u8)

pub fn painted(take page: Page, patches: [Patch]) -> Page {
  for (x, y, width, height, brightness) in patches { page.paint(x, y, width, height, brightness) }
  page
}

pub fn patched(patches: [Patch], number: Str = "04729158") -> Page {
  painted(numbered_page(number), patches)
}

// The numbered page with no check digit, and its first column left for the patches.
pub fn first_digit_patched(patches: [Patch]) -> Page {
  painted(numbered_page("-4729158", with_grid(8, false)), patches)
}

// Each choice is filled in turn, but one question is left for the patches.
pub fn question_patched(question: Size, patches: [Patch]) -> Page {
  var page = Page.new(Layout.a4())
  for other in 0..200 {
    if other != question { page.mark(other, other % 5) }
  }

  painted(page, patches)
}

pub fn with_grid(
  columns: ColumnCount,
  has_check_digit: Bool,
  first_column: Position = 300,
  pitch: Width = 56,
) -> Layout {
  Layout { ..Layout.a4(), grid: Grid { first_column, pitch, columns, has_check_digit } }
}

// Whether the sheet was read with this answer, and every other question blank.
pub fn has_only(outcome: Outcome, question: Size, answer: Answer) -> Bool {
  :read(reading) = outcome else return false
  reading.answers == List.filled_by(200, at => if at == question { answer } else { Answer.blank })
    and reading.reviews == (if answer is :too_close { [question] } else { List<Size>() })
}

pub fn has_each_choice_in_turn(outcome: Outcome) -> Bool {
  outcome is :read(reading)
    and reading.answers == List.filled_by(200, question => Answer.marked(question % 5))
}

// Whether the sheet was read with this answer, and each choice in turn for the other questions.
pub fn has_among_the_usual(outcome: Outcome, question: Size, answer: Answer) -> Bool {
  outcome is :read(reading)
    and reading.answers
      == List.filled_by(200, at => if at == question { answer } else { Answer.marked(at % 5) })
}
