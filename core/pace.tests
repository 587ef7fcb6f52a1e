// Times three rows of the A4 form, whose bars and gaps take 20 lines each. The right bar is `lag`
// lines behind the left, and each slip is a line and how many are added there.
fn rows(lag: Int, slips: [(Int, Int)]) -> List<Passage> {
  List.filled_by(3, row => {
    Passage { left: bar_from(100 + 40 * row, slips), right: bar_from(100 + 40 * row + lag, slips) }
  })
}

fn bar_from(start: Int, slips: [(Int, Int)]) -> Lines {
  Lines { start: delayed(start, slips), end: delayed(start + 20, slips) }
}

fn delayed(line: Int, slips: [(Int, Int)]) -> Int {
  line + slips.sum(((at, lines)) => if at < line { lines } else { 0 })
}

fn slip_in(row: Int, passages: [Passage]) -> Pace? {
  find_slip(passages.get(row - 1), passages[row], passages.get(row + 1), Layout.a4())
}

test "a steady row has no slip, at any tilt" {
  expect slip_in(each(0..3), rows(each(-38, -8, 0, 20, 38), [])) is none
}

test "the shortest stall that's found is 3 lines, or 4 in an end row, wherever it is" {
  (row, lag) = (each(0..3), each(-30, -8, 0, 8, 30))
  lines = if row == 1 { 3 } else { 4 }
  for at in 100 + 40 * row + min(lag, 0)..120 + 40 * row + max(lag, 0) {
    expect slip_in(row, rows(lag, [(at, lines)])) is some(pace)
      and pace.bar == 20.0
      and pace.lag == F64(lag.abs())
    expect slip_in(row, rows(lag, [(at, lines - 1)])) is none
  }
}

test "a lurch that skips 4 lines is found" {
  row = each(0..3)
  expect slip_in(row, rows(0, [(110 + 40 * row, -4)])) is some(pace)
    and pace.bar == 16.0
    and pace.skipped == 4.0
}

test "a lurch is allowed for if it only shortened one of the bars" {
  (lag, at) = (each(-8, 8), each(2, 22))
  expect slip_in(1, rows(lag, [(140 + min(lag, 0) + at, -4)])) is some(pace) and pace.skipped == 4.0
}

test "stalls between rows aren't slips in them" {
  expect slip_in(each(0..3), rows(each(0, 8), [(132, each(0, 5, 500)), (172, 60)])) is none
}

test "a stall isn't hidden by others around it" {
  others: List<(Int, Int)> =
    each([(130, 30), (170, 30)], [(110, 30), (190, 30)], [(110, 30), (130, 30)])
  expect slip_in(1, rows(0, others + [(150, 30)])) is some(pace) and pace.bar <= 22.0
}

test "a first row may be faster than the paper that's slowing down after it" {
  passages = rows(0, [(110, 30), (130, 4), (150, 10)])
  expect slip_in(0, passages) == Pace { bar: 24.0, lag: 0.0, caution: 0.7, skipped: 0.0 }
}

test "a first row may be faster too if a stall after it hides how the speed was changing" {
  expect slip_in(0, rows(0, [(110, 30), (130, 30)])) is some(pace) and pace.caution == 0.7
}

test "a lone row only shows a slip in the difference between its bars" {
  expect slip_in(0, rows(8, [(110, 30)])[..1]) is none
  expect slip_in(0, rows(8, [(104, 30)])[..1])
    == Pace { bar: 20.0, lag: 8.0, caution: 1.0, skipped: 0.0 }
}

test "narrow gaps don't look like slips, though they're rounded" {
  bars = [Lines { start: 0, end: 16 }, Lines { start: 17, end: 33 }, Lines { start: 34, end: 50 }]
  passages = bars.map(bar => Passage { left: bar, right: bar })
  expect find_slip(passages[0], passages[1], passages[2], Layout { ..Layout.a4(), row_pitch: 22 })
    is none
}

type Lag = Int where -38 <= it <= 38
type Stalls = List<(u8, u8)> where it.size <= 4

test "the two edges count alike" (lag: Lag, stalls: Stalls) {
  passages = rows(lag, stalls.map(((at, lines)) => (80 + Int(at) % 140, Int(lines))))
  mirrored = passages.map(row => Passage { left: row.right, right: row.left })
  for row in 0..3 { expect slip_in(row, mirrored) == slip_in(row, passages) }
}
