// Simulates five sheets of a short quiz, and reads them as one stream of bytes.
import ../omr { Answer, Layout, Reader, Sheet }
import ../simulator { Feed, Page, Stall, paper_brightness }

const letters = "ABCDE"

fn quiz_layout() -> Layout { Layout { ..Layout.numbered_a4(), rows: 22, blocks: [180] } }

// Fills in a form from a number and a letter for each question. A dash leaves one out.
fn filled_in(number: Str, answers: Str) -> Page {
  var page = Page.new(quiz_layout())
  page.mark_number(number)
  for question, letter in answers.bytes {
    if letters.find(letter) is some(choice) { page.mark(question, choice) }
  }

  page
}

fn sensor_bytes() -> List<u8> {
  neat = filled_in("04729158", "ABCDEABCDEAB")

  // This candidate rubbed out an answer to question 3, and another to question 5.
  var erased = filled_in("12345674", "EEDC-BAABCDE")
  erased.mark(2, 0, darkness: 120)
  erased.mark(4, 1, darkness: 70)

  // This one gave two answers to question 8, and left out a digit.
  var undecided = filled_in("314-5926", "CCABDEEABBDC")
  undecided.mark(7, 3, darkness: 185)

  var damaged = filled_in("00000018", "AAAAAABBBBBB")
  damaged.paint_bar(:left, damaged.row_top(2), paper_brightness)

  // This sheet is folded across question 9, well below its number.
  var folded = filled_in("27182815", "BADCEBADCEBA")
  folded.paint(0, folded.row_top(18) + 10, 1654, 2, brightness: 120)

  neat.scan(Feed { tilt: 1.2, first_speed: 0.8, last_speed: 1.3, noise: 20 })
    + erased.scan(Feed { tilt: -0.3, stalls: [Stall { at: 245, lines: 70 }], noise: 20 })
    + undecided.scan(Feed { shift: 60, wobble: 0.3, noise: 20 })
    + damaged.scan(Feed { noise: 20 })
    + folded.scan()
}

fn symbol(answer: Answer) -> Str {
  match answer {
    :marked(choice) => letters[choice..choice + 1]
    :blank => "-"
    :too_close => "?"
  }
}

fn print_sheet(sheet: Sheet) {
  match sheet.outcome {
    :rejected(reason) => {
      Console.print("sheet {sheet.number + 1}: rejected, {reason}")
      if sheet.candidate_number() is some(number) { Console.print("  number: {number}") }
    }
    :read(reading) => {
      Console.print("sheet {sheet.number + 1}: {reading.answers.map(symbol).join("")}")
      if reading.candidate is some(candidate) { Console.print("  number: {candidate}") }
      if reading.needs_person() { Console.print("  needs a person") }
      for question in reading.reviews { Console.print("  review question {question + 1}") }
    }
  }
}

fn main() {
  var reader = Reader.new(quiz_layout())
  for chunk in sensor_bytes().chunks(4096) {
    for sheet in reader.push(chunk) { print_sheet(sheet) }
  }

  if reader.finish() is some(sheet) { print_sheet(sheet) }
}
