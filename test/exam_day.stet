// Reads a day's worth of full-size sheets through one Reader, checks every answer, and prints how
// long the reading took. Then it reads a fifth as many with the widest number grid. An argument
// sets the number of sheets.
import random
import ../omr { Answer, Candidate, Grid, Layout, Reader }
import ../simulator { Feed, Page, Stall }

type Scanned { bytes: List<u8>, answers: List<Answer>, verdict: Candidate? }

// The tilts go up to nearly a row. Only the slight ones have a stall.
fn scan_candidate(layout: Layout, seed: Int) -> Scanned {
  var rng = random.new(seed), page = Page.new(layout), answers = List<Answer>()
  for question in 0..4 * layout.question_rows() {
    choice = rng.below(5)
    other = (choice + rng.between(1, 4)) % 5
    page.mark(question, other, darkness: if question % 50 == seed { 195 } else { 70 })
    if question % 7 == 0 and question % 50 != seed {
      answers.push(:blank)
    } else {
      page.mark(question, choice)
      answers.push(if question % 50 == seed { :too_close } else { :marked(choice) })
    }
  }

  var verdict: Candidate? = none
  if layout.grid is some(grid) {
    number = List.filled_by(grid.columns, _ => "{rng.below(10)}").join("")
    page.mark_number(number)
    verdict = :number(number)
  }

  tilt = 0.2 * F64(seed - 7)
  var feed = Feed { tilt, shift: 5 * seed, first_speed: 0.8, last_speed: 1.3, noise: 20, seed }
  if tilt.abs() < 0.5 { feed.stalls.push(Stall { at: 1005, lines: 60 }) }
  Scanned { bytes: page.scan(feed), answers, verdict }
}

fn read_day(layout: Layout, count: Int) {
  candidates = List.filled_by(15, seed => scan_candidate(layout, seed))
  var reader = Reader.new(layout), sheets = 0, bytes = 0
  start = Clock.monotonic()
  for number in 0..count {
    candidate = candidates[number % candidates.size]
    bytes += candidate.bytes.size
    for chunk in candidate.bytes.chunks(65_536) {
      for sheet in reader.push(chunk) {
        is_right = sheet.outcome is :read(reading)
          and reading.answers == candidate.answers
          and reading.candidate == candidate.verdict
        if not is_right or sheet.number != number { panic("sheet {number} wasn't read correctly") }
        sheets += 1
      }
    }
  }

  if sheets != count or reader.finish() is not none { panic("a sheet was lost") }
  Console.print("{sheets} sheets, {bytes / 1_000_000} MB, in {Clock.monotonic() - start}")
}

fn main() {
  count = Env.args().first().map(arg => arg.to_int() else panic("not a number")) else 5000
  read_day(Layout.a4(), count)
  grid = Grid { first_column: 300, pitch: 56, columns: 20, has_check_digit: false }
  read_day(Layout { ..Layout.a4(), grid }, count / 5)
}
