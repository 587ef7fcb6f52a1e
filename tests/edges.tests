// Nicks, pencil and trimming at the paper's sides.
import omr { Answer, Layout }
import ../core/samples { held }
import ../simulator { Feed }
import ./a4 {
  Patch, answered_page_with, first_digit_patched, has_among_the_usual, has_each_choice_in_turn,
  painted, question_patched, read,
}

// Both marks are 140, and they're off center in opposite directions.
const tie: List<Patch> = [(172, 960, 24, 20, 55), (236, 960, 24, 20, 55)]
const nick: Patch = (0, 960, 6, 20, 10)

test "a shallow nick or pencil at the edge doesn't give a tie a winner" {
  damage: List<Patch> = each(
    [nick],
    [(1648, 960, 6, 20, 10)],
    [(0, 960, 6, 20, 55)],
    [(0, 950, 6, 1, 10), (0, 951, 20, 30, 10)],
  )

  expect has_among_the_usual(read(question_patched(20, tie + damage)), 20, :too_close)
}

test "nor does it lose a mark, or make one of a stroke" {
  expect has_among_the_usual(
    read(question_patched(20, [nick, (180, 960, 12, 20, 25)])),
    20,
    :marked(0),
  )
  expect has_among_the_usual(read(question_patched(20, [nick, (197, 960, 24, 20, 25)])), 20, :blank)
}

test "nor does it give a tied column a digit" {
  page = first_digit_patched([(292, 280, 24, 20, 55), (308, 320, 24, 20, 55), (0, 280, 6, 60, 10)])
  expect read(page) is :read(reading) and reading.candidate == some(:too_close(held("?4729158")))
}

test "trimmed paper is read right" {
  trim: Patch = (each(0, 1648), 0, 6, 2300, 10)
  expect has_among_the_usual(read(question_patched(20, tie + [trim])), 20, :too_close)
  expect has_each_choice_in_turn(read(painted(answered_page_with([]), [trim])))
}
