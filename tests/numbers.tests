// The candidate's number, on the numbered A4 page. Row r begins at y = 160 + 40r, and column c at
// x = 300 + 56c.
import omr { Answer, BarCounts, Candidate, Layout, Outcome, Reader }
import ../core/samples { held, with_grid }
import ../simulator { Feed, Page, Side, Stall, ink_brightness, paper_brightness }
import ./a4 { Patch, answered_a4, numbered_page, patched }
import ./feeding { read, read_bytes, sheets_in, sped_up, turned }

fn usual_answers() -> List<Answer> { List.filled_by(160, question => :marked(question % 5)) }

test "the questions begin below the grid" {
  expect read(numbered_page()) is :read(reading) and reading.answers == usual_answers()
}

// Whether it was read with this verdict and the usual answers, and needs a person unless it has a
// number.
fn has_verdict(outcome: Outcome, verdict: Candidate) -> Bool {
  outcome is :read(reading)
    and reading.candidate == verdict
    and reading.answers == usual_answers()
    and reading.reviews == []
    and reading.needs_person() == (verdict is not :number(_))
}

fn is_right(outcome: Outcome) -> Bool { has_verdict(outcome, :number("04729158")) }

test "a number is read, whole or a byte at a time" {
  bytes = numbered_page().scan()
  expect is_right(read_bytes(bytes, Layout.numbered_a4()))
  expect sheets_in(bytes, Layout.numbered_a4(), chunk_size: 1) is [sheet]
    and is_right(sheet.outcome)
}

test "a number is read through a tilt, a change of speed or a stall" {
  stalled = [170, 190, 530, 550, 570].map(at => Feed { stalls: [Stall { at, lines: 40 }] })
  slowing = Feed { tilt: 1.0, noise: 20, first_speed: 1.3, last_speed: 0.8 }
  expect is_right(
    read(numbered_page(), each(stalled + [Feed { tilt: -1.4 }, Feed { tilt: 1.4 }, slowing]))
  )
}

test "a fold under the grid, or stray pencil around it, does no harm" {
  expect is_right(read(patched(numbered_page(), [(0, 550, 1654, 2, 120)])))
  expect is_right(read(patched(numbered_page(), [(860, 160, 24, 20, 55), (468, 560, 24, 20, 55)])))
}

test "a stall on a stray stroke does no harm, where a row of the other kind has a bubble" {
  (x, y) = each((860, 520), (468, 560))
  expect is_right(read(patched(numbered_page(), [(x, y, 24, 6, 55)]), Feed {
    stalls: [Stall { at: y + 3, lines: 40 }],
  }))
}

test "a number is read through a brief speed-up" {
  bytes = numbered_page().scan()
  for y in 0..=600 by 10 {
    expect is_right(read_bytes(sped_up(bytes, 4 + y, 12), Layout.numbered_a4()))
  }
}

fn read_with_mark(number: Str, column: Int, digit: Int, darkness: u8) -> Outcome {
  var page = numbered_page(number)
  page.mark_digit(column, digit, darkness)
  read(page)
}

test "a faint digit isn't filled in, though no other would pass the check" {
  expect is_right(read_with_mark("04-29158", 2, 7, 101))
  expect has_verdict(read_with_mark("04-29158", 2, 7, 100), :incomplete(held("04-29158")))
}

test "a column that's too close gives no number, and comes before one that's blank" {
  expect is_right(read_with_mark("04729158", 0, 9, 160))
  expect has_verdict(read_with_mark("04729158", 0, 9, 161), :too_close(held("?4729158")))
  expect has_verdict(read_with_mark("04-29158", 0, 9, 200), :too_close(held("?4-29158")))
}

test "digits that don't add up are a number only if there's no check digit" {
  number = each("04729159", "07429158")
  expect has_verdict(read(numbered_page(number)), :failed_check(held(number)))
  expect has_verdict(read(numbered_page(number, with_grid(8, false))), :number(number))
}

test "a stray stroke in a blank column is a digit, which only a check digit can catch" {
  stroke: List<Patch> = [(400, 283, 50, 14, 55)]
  checked = patched(numbered_page("04-29158"), stroke)
  expect has_verdict(read(checked), :failed_check(held("04329158")))
  unchecked = patched(numbered_page("04-29158", with_grid(8, false)), stroke)
  expect has_verdict(read(unchecked), :number("04329158"))
}

test "a number needs every column, and keeps its zeros" {
  layout = with_grid(8, each(true, false))
  expect has_verdict(read(numbered_page("0472915-", layout)), :incomplete(held("0472915-")))
  expect has_verdict(read(numbered_page("-4729158", layout)), :incomplete(held("-4729158")))
  expect has_verdict(read(numbered_page("00000000", layout)), :number("00000000"))
}

test "a grid may have 1 column or 20, and be as tight as a layout allows" {
  (layout, number) = each(
    (with_grid(20, false), "99999999999999999999"),
    (with_grid(1, false), "7"),
    (with_grid(8, true, pitch: 24), "04729158"),
    (with_grid(8, true, first_column: 80), "04729158"),
    (with_grid(8, true, first_column: 1098), "04729158"),
  )

  expect has_verdict(read(numbered_page(number, layout)), :number(number))
}

test "a sheet with a number still needs a person for a double mark" {
  var page = numbered_page()
  page.mark(40, 1)
  :read(reading) = read(page) else panic("the sheet was rejected")
  expect reading.candidate == Candidate.number("04729158")
  expect reading.reviews == [40] and reading.needs_person()
}

test "a stall doesn't make a digit of a stroke, or lose one that's unevenly filled" {
  (height, at, verdict) =
    each((6, 443, Candidate.incomplete(held("04-29158"))), (14, 457, Candidate.number("04729158")))
  page = patched(numbered_page("04-29158"), [(412, 440, 24, height, 55)])
  expect has_verdict(read(page), verdict)
  stalled = read(page, Feed { stalls: [Stall { at, lines: 40 }] })
  expect has_verdict(stalled, verdict) or stalled == :rejected(:slipped)
}

fn page_with_lost_bar() -> Page { patched(numbered_page(), [(40, 280, 40, 20, 235)]) }

test "a lost bar, a false pair or a fold in the grid rejects the sheet" {
  expect read(page_with_lost_bar())
    == :rejected(:wrong_bar_count(BarCounts { left: 49, right: 50 }))
  expect read(patched(numbered_page(), [(0, 290, 1654, 2, 120)])) == :rejected(:folded)
  var page = numbered_page()
  for side in Side.all {
    page.paint_bar(side, page.row_top(9), paper_brightness)
    page.paint_bar(side, 120, ink_brightness)
  }

  expect read(page) == :rejected(:short_margin)
}

test "a numbered sheet that's upside down shows no bars" {
  expect read_bytes(turned(numbered_page()), Layout.numbered_a4())
    == :rejected(:wrong_bar_count(BarCounts { left: 0, right: 0 }))
}

test "no sheet gets the digits of one before it" {
  (usual, empty) = (numbered_page().scan(), numbered_page("--------").scan())
  var reader = Reader.new(Layout.numbered_a4())
  sheets = reader.push(usual + empty + page_with_lost_bar().scan() + empty + usual)
  expect sheets.map(sheet => sheet.number) == [0, 1, 2, 3, 4]
  expect is_right(sheets[0].outcome) and is_right(sheets[4].outcome)
  expect sheets[2].outcome is :rejected(_)
  for at in [1, 3] {
    expect has_verdict(sheets[at].outcome, :missing(held("--------")))
  }
}

test "a sheet gives its candidate's number in one step, if it has a whole one" {
  var reader = Reader.new(Layout.numbered_a4())
  sheets = ["04729158", "04-29158", "04729159", "--------"].flat_map(number => {
    reader.push(numbered_page(number).scan())
  })

  expect sheets.map(sheet => sheet.candidate_number()) == ["04729158", none, none, none]
}

test "a grid needs just one row of questions below it" {
  page = numbered_page(layout: Layout { ..Layout.numbered_a4(), rows: 11 })
  :read(reading) = read(page) else panic("the sheet was rejected")
  expect reading.candidate == Candidate.number("04729158")
    and reading.answers == usual_answers()[..4]
  expect Reader.new(Layout { ..Layout.numbered_a4(), rows: 10 }) fails :no_question_rows
}

test "a sheet with no grid has no verdict, and needs a person only for a question" {
  var page = answered_a4()
  has_double_mark = each(false, true)
  if has_double_mark { page.mark(40, 1) }
  :read(reading) = read(page) else panic("the sheet was rejected")
  expect reading.answers.size == 200 and reading.candidate is none
  expect reading.needs_person() == has_double_mark
}

// The false row leaves no column in doubt, since each has a firm mark elsewhere.
test "a false pair in the middle of a gap doesn't move the digits below it" {
  var page = numbered_page("04728158", with_grid(8, false))
  for x in [40, 1514] {
    page.paint(x, 306, 40, 7, ink_brightness)
    page.paint(x, page.row_top(22), 40, 20, paper_brightness)
  }

  speed = each(0.89, 0.95, 0.98, 1.0, 1.17)
  expect read(page, Feed { first_speed: speed, last_speed: speed }) == :rejected(:slipped)
}

// Both bars lose 8 lines at their tops and gain 4 at their bottoms. The pencil fills what the bars
// now show, but only has a darkness of 98 over the bubble itself.
test "damage that gives the first row the bars of a speed-up doesn't give me a digit" {
  var page = patched(numbered_page("-4729158"), [(300, 168, 24, 16, 105)])
  for x in [40, 1514] {
    page.paint(x, 160, 40, 8, paper_brightness)
    page.paint(x, 168, 40, 16, ink_brightness)
  }

  expect read(page) == :rejected(:slipped)
}
