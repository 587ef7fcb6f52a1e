// The candidate's number, on the numbered A4 page. Row r begins at y = 160 + 40r, and column c at
// x = 300 + 56c.
import omr { Answer, Layout }
import ../simulator { Page }
import ./a4 { read }

fn numbered_page(number: Str = "04729158", layout: Layout = Layout.numbered_a4()) -> Page {
  var page = Page.new(layout)
  page.mark_number(number)
  for question in 0..4 * (layout.rows - 10) { page.mark(question, question % 5) }
  page
}

fn usual_answers() -> List<Answer> { List.filled_by(160, question => :marked(question % 5)) }

test "the questions begin below the grid" {
  expect read(numbered_page()) is :read(reading) and reading.answers == usual_answers()
}
