// The full A4 pages that tests start from, and what they should say.
import omr { Answer, Layout, Outcome }
import ../core/samples { answered_page, with_grid }
import ../simulator { Page }

// An x, a y, a width, a height and a brightness. Firm pencil has a brightness of 55.
pub type Patch = (Int, Int, Int, Int, u8)

pub fn patched(take page: Page, patches: [Patch]) -> Page {
  for (x, y, width, height, brightness) in patches { page.paint(x, y, width, height, brightness) }
  page
}

pub fn blank_a4() -> Page { Page.new(Layout.a4()) }

pub fn answered_a4() -> Page { answered_page(Layout.a4()) }

// Each choice is filled in turn, but one question is left for the test to mark.
pub fn answered_but(question: Size) -> Page {
  var page = blank_a4()
  for other in 0..200 {
    if other != question { page.mark(other, other % 5) }
  }

  page
}

pub fn numbered_page(number: Str = "04729158", layout: Layout = Layout.numbered_a4()) -> Page {
  var page = answered_page(layout)
  page.mark_number(number)
  page
}

// The grid has no check digit, and its first column is left for the test to mark.
pub fn numbered_but_first_digit() -> Page { numbered_page("-4729158", with_grid(8, false)) }

// Whether the sheet was read with this answer, and every other question blank.
pub fn has_only(outcome: Outcome, question: Size, answer: Answer) -> Bool {
  :read(reading) = outcome else return false
  reading.answers == List.filled_by(200, at => if at == question { answer } else { Answer.blank })
    and reading.reviews == (if answer is :too_close { [question] } else { List<Size>() })
}

pub fn has_each_choice_in_turn(outcome: Outcome) -> Bool {
  outcome is :read(reading)
    and reading.answers == List.filled_by(200, question => Answer.marked(question % 5))
}

// Whether the sheet was read with this answer, and each choice in turn for the other questions.
pub fn has_among_the_usual(outcome: Outcome, question: Size, answer: Answer) -> Bool {
  outcome is :read(reading)
    and reading.answers
      == List.filled_by(200, at => if at == question { answer } else { Answer.marked(at % 5) })
}
