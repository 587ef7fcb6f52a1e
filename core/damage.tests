import math { tau }
import ./false_bars { may_be_a_false_row }
import ./track { Lines }

// Nine rows of the A4 form, whose bars and gaps take 20 lines each. The right bar is `lag` lines
// behind the left.
fn steady(lag: Int = 0) -> List<Passage> {
  List.filled_by(9, row => {
    left = Lines { start: 100 + 40 * row, end: 120 + 40 * row }
    Passage { left, right: left.moved(lag, lag) }
  })
}

fn Lines.moved(self, top: Int, bottom: Int) -> Lines {
  Lines { start: @start + top, end: @end + bottom }
}

// Moves the top and the bottom of both of a row's bars.
fn Passage.moved(self, top: Int, bottom: Int) -> Passage {
  Passage { left: @left.moved(top, bottom), right: @right.moved(top, bottom) }
}

// A stall of this many lines. If it's negative, a lurch skips the lines before `at`.
fn slipped(rows: [Passage], at: Int, lines: Int) -> List<Passage> {
  rows.map(row => Passage {
    left: row.left.slipped(at, lines),
    right: row.right.slipped(at, lines),
  })
}

fn Lines.slipped(self, at: Int, lines: Int) -> Lines {
  Lines { start: delayed(@start, at, lines), end: delayed(@end, at, lines) }
}

fn delayed(line: Int, at: Int, lines: Int) -> Int {
  if line > at { line + lines } else { min(line, at + min(lines, 0)) }
}

fn mirrored(rows: [Passage]) -> List<Passage> {
  rows.map(row => Passage { left: row.right, right: row.left })
}

fn damage_in(rows: [Passage], row: Int, layout: Layout = Layout.a4()) -> Damage? {
  find_damage(rows, row, layout)
}

fn shows_damage(rows: [Passage], layout: Layout = Layout.a4()) -> Bool {
  List.filled_by(rows.size, row => damage_in(rows, row, layout)).has(Damage.certain)
}

test "a stall or a lurch isn't damage, wherever it is" {
  (lag, lines) = (each(-8, 0, 3, 16), each(-10, -4, 0, 4, 60))
  for at in 80..480 { expect not shows_damage(slipped(steady(lag), at, lines)) }
}

test "on a steep sheet, a stall is only taken for damage if it's between a row's two bars" {
  for at in 80..480 {
    is_between = 120 <= at < 450 and (at - 120) % 40 < 10
    expect shows_damage(slipped(steady(30), at, 4)) == is_between
  }
}

test "stalls in every gap aren't damage" {
  var rows = steady(8)
  lines = each(4, 60)
  for row in reverse 0..9 { rows = slipped(rows, 134 + 40 * row, lines) }
  expect not shows_damage(rows)
}

test "the slightest damage that's found on both edges is 3 lines" {
  (row, (top, bottom)) = (each(1..8), each((-1, 0), (1, 0), (0, -1), (0, 1), (1, 1), (-1, -1)))
  for lines in 0..18 {
    var rows = steady(8)
    rows[row] = rows[row].moved(top * lines, bottom * lines)
    expect shows_damage(rows) == (lines >= 3)
  }
}

test "damage is found in several rows together" {
  (first, count, (top, bottom)) = (each(0..6), each(2..5), each((6, 0), (0, -6), (3, -3), (0, 6)))
  var rows = steady()
  for row in first..first + count { rows[row] = rows[row].moved(top, bottom) }
  expect shows_damage(rows)
}

test "damage is found all the way down one edge" {
  rows = steady(8).map(row => Passage { ..row, left: row.left.moved(0, -5) })
  expect shows_damage(rows)
}

test "a stall in the gap doesn't hide a rubbed bar" {
  var rows = slipped(steady(), each(250, 290), 60)
  rows[4] = rows[4].moved(0, -4)
  expect shows_damage(rows)
}

test "a stall in any other row doesn't hide the damage that a steady feed shows" {
  (count, lag, lines) = (each(3..=9), each(0, 8), each(4, 10, 60))
  for row in 0..count {
    for (top, bottom) in [(4, 0), (0, -4), (12, 0), (0, -12), (4, 4), (-4, -4), (-4, 4)] {
      var rows = copy steady(lag)[..count]
      rows[row] = rows[row].moved(top, bottom)
      if damage_in(rows, row) is none { continue }
      for other in 0..count {
        expect other == row or damage_in(slipped(rows, 114 + 40 * other, lines), row) is not none
      }
    }
  }
}

test "a false pair is found in a wide gap, though a stall has lengthened its thinner sliver" {
  layout = Layout { ..Layout.a4(), row_pitch: 56 }
  var rows = List.filled_by(7, row => {
    bar = Lines { start: 56 * row, end: 56 * row + 20 }
    Passage { left: bar, right: bar }
  })

  expect not may_be_a_false_row(rows, 3, layout)
  rows.insert(4, rows[3].moved(40, 32))
  expect may_be_a_false_row(slipped(rows, 222, each(0, 18, 60)), 4, layout)
}

test "a false pair is found between two steady rows, though a lurch has shortened a gap nearby" {
  var rows = steady()
  rows.insert(4, rows[3].moved(24, 14))
  lurched = slipped(rows, 178, -16)
  expect is_squeezed_in(lurched, 4, Layout.a4()) and damage_in(lurched, 4) == Damage.certain
}

test "a rubbed bar is found on a short sheet" {
  var rows = copy steady()[..each(3..7)]
  rows[1] = rows[1].moved(0, -4)
  expect shows_damage(rows)
}

test "a rubbed bar is told from a lurch, however wide the gaps are" {
  row_pitch = each(24, 100)
  var rows = List.filled_by(9, row => {
    bar = Lines { start: row_pitch * row, end: row_pitch * row + 20 }
    Passage { left: bar, right: bar }
  })

  layout = Layout { ..Layout.a4(), row_pitch }
  expect not shows_damage(slipped(rows, 4 * row_pitch + 15, -8), layout)
  rows[4] = rows[4].moved(0, -8)
  expect shows_damage(rows, layout)
}

test "a first or last row that's 3 lines short may hide that much of its bubbles" {
  (row, top, bottom) = each((0, 1, 0), (8, 0, -1))
  for lines in 0..18 {
    var rows = steady(8)
    rows[row] = rows[row].moved(top * lines, bottom * lines)
    expect damage_in(rows, row)
      == (if lines >= 3 { Damage.may_hide(F64(lines) / 20.0) } else { none })
  }
}

test "any row may hide as much of its bubbles as a lurch took from a bar" {
  (count, lag, lines) = (each(3, 4, 5, 9), each(-8, 0, 3), each(3..18))
  for at in 80..120 + 40 * count {
    rows = slipped(steady(lag)[..count], at, -lines)
    for row, passage in rows {
      lost = 20 - min(passage.left.size(), passage.right.size())
      expect lost < 3
        or (damage_in(rows, row) is some(:may_hide(share)) and share >= F64(lost) / 20.0)
    }
  }
}

test "a steep row may hide all that a lurch skipped, though its bars lost little of that" {
  (lag, lines) = (each(-23, 23), each(7..12))
  rows = slipped(steady(lag), 282 + min(lag, 0) + lines / 2, -lines)
  expect damage_in(rows, 4) is some(damage)
    and (damage is :certain or (damage is :may_hide(share) and share >= F64(lines) / 20.0))
}

test "a sudden change of speed, or a lurch in a gap, hides nothing of the rows around it" {
  (lag, speed) = (each(0, 8), each(5, 8, 13, 20))
  for at in 230..310 {
    rows = steady(lag).map(row => Passage {
      left: row.left.sped_up(at, speed),
      right: row.right.sped_up(at, speed),
    })

    for row in 1..8 { expect damage_in(rows, row) is none }
  }

  expect is_sound(slipped(steady(lag), 299, -10))
}

// From line `at` on, the paper goes at this many tenths of its speed.
fn Lines.sped_up(self, at: Int, tenths: Int) -> Lines {
  ends = [@start, @end].map(line => min(line, at) + max(line - at, 0) * 10 / tenths)
  Lines { start: ends[0], end: ends[1] }
}

test "a lone row's shorter bar may have been rubbed" {
  row = steady()[0]
  expect damage_in([row], 0) is none
  expect damage_in([Passage { ..row, left: row.left.moved(0, -5) }], 0) == Damage.may_hide(0.25)
}

test "a smudge that changes which edge leads is found, even in the margin" {
  var rows = steady(each(1, 2))
  rows[0].right = rows[0].right.moved(-3, 0)
  expect damage_in(rows, 0) == Damage.certain
}

test "a lag that has changed while the bars haven't is damage" {
  var rows = steady(8)
  (left, right) = each(((0, 0), (-3, 0)), ((-3, -3), (0, 0)), ((0, 0), (-3, -3)))
  rows[0] = Passage {
    left: rows[0].left.moved(left.0, left.1),
    right: rows[0].right.moved(right.0, right.1),
  }

  expect damage_in(rows, 0) == Damage.certain
}

// The two rows vouch for each other's lag, and no bar has moved enough to show by itself.
test "a change in which edge leads is damage, though each lag would pass for a slip" {
  var rows = steady(1)
  for row in [4, 5] {
    rows[row] = Passage { left: rows[row].left.moved(2, 2), right: rows[row].right.moved(-1, -1) }
  }

  expect damage_in(rows, 4) == Damage.certain
  expect damage_in(mirrored(rows), 4) == Damage.certain
}

test "a rubbed bar is found on either edge, though its lag is like a slip's" {
  rows = steady(8).map(row => Passage { ..row, right: row.right.moved(0, -5) })
  expect damage_in(rows, 4) == Damage.certain
  expect damage_in(mirrored(rows), 4) == Damage.certain
}

type Shift = Int where -9 <= it <= 9
type Row = Int where 0 <= it < 9

test "the two edges are judged alike" (lag: Shift, moves: List<(Row, Bool, Shift, Shift)>) {
  var rows = steady(lag)
  for (row, is_left, top, bottom) in moves {
    sound = steady(lag)[row]
    if is_left {
      rows[row].left = sound.left.moved(top, bottom)
    } else {
      rows[row].right = sound.right.moved(top, bottom)
    }
  }

  for row in 0..rows.size {
    expect damage_in(mirrored(rows), row) == damage_in(rows, row)
  }
}

// Sixteen rows, on paper whose speed swings by `depth` of itself and repeats after `period` rows.
fn swinging(depth: F64, period: F64, phase: F64) -> List<Passage> {
  var ends = List<Size>(), line = 0, travel = -20.0
  while ends.size < 32 {
    if travel >= 20.0 * F64(ends.size) { ends.push(line) }
    travel += 1.0 + depth * (tau * (travel / 40.0 / period + phase)).sin()
    line += 1
  }

  List.filled_by(16, row => {
    bar = Lines { start: ends[2 * row], end: ends[2 * row + 1] }
    Passage { left: bar, right: bar }
  })
}

fn is_sound(rows: [Passage]) -> Bool {
  List.filled_by(rows.size, row => damage_in(rows, row)).all(damage => damage is none)
}

test "a slow swing isn't damage, wherever the sheet begins in it" {
  (depth, period) = (each(0.1, 0.2, 0.3, 0.4), each(3.0, 4.0, 5.5, 7.0, 8.5, 11.0, 16.0, 40.0))
  for phase in 0..40 { expect is_sound(swinging(depth, period, F64(phase) / 40.0)) }
}

test "a stall in any gap of a slow swing isn't damage" {
  (depth, period) = (each(0.2, 0.4), each(4.0, 5.5, 7.0, 8.5, 11.0))
  for phase in 0..10 {
    rows = swinging(depth, period, F64(phase) / 10.0)
    for row in rows {
      for lines in [6, 60] { expect is_sound(slipped(rows, row.left.end + 1, lines)) }
    }
  }
}

test "long stalls in every gap of a gentle swing aren't damage" {
  for phase in 0..40 {
    var rows = swinging(0.2, 5.5, F64(phase) / 40.0)
    for row in reverse 0..rows.size { rows = slipped(rows, rows[row].left.end + 1, 60) }
    expect is_sound(rows)
  }
}

// Makes a bar and the gap after it quicker, as a lurch across the bar's end would.
fn hurried(rows: [Passage], row: Int) -> List<Passage> {
  slipped(rows, rows[row].left.end + 5, -10)
}

test "quick paper on one side of a row doesn't excuse its rubbed bars" {
  var rows = hurried(swinging(0.0, 1.0, 0.0), each(2, 3, 12, 13))
  rows[8] = rows[8].moved(0, -5)
  expect damage_in(rows, 8) == Damage.certain
}

test "more damage further on doesn't pass for a swing" {
  (other, (top, bottom)) = (each(4..8), each((5, 0), (0, -5), (-5, 0), (0, 5), (5, 5), (-5, -5)))
  var rows = steady()
  rows[0] = rows[0].moved(5, 0)
  rows[other] = rows[other].moved(top, bottom)
  expect damage_in(rows, 0) == Damage.may_hide(0.25)
}

test "two rubbed bars together don't pass for a swing" {
  (first, second) = (each((5, 0), (0, -5)), each((5, 0), (0, -5)))
  var rows = steady()
  rows[0] = rows[0].moved(5, 0)
  rows[4] = rows[4].moved(first.0, first.1)
  rows[5] = rows[5].moved(second.0, second.1)
  expect damage_in(rows, 0) == Damage.may_hide(0.25)
}

test "two short bars were hurried and not rubbed, if their gap is too long for a rub" {
  var rows = steady()
  rows[0] = rows[0].moved(5, 0)
  rows[4] = rows[4].moved(0, -5)
  rows[5] = rows[5].moved(5, 0)
  expect damage_in(slipped(rows, 290, 4), 0) == Damage.may_hide(0.25)
  expect damage_in(slipped(rows, 290, 5), 0) is none
}

test "quick paper that's more than six rows away excuses nothing" {
  var rows = swinging(0.0, 1.0, 0.0)
  rows[0] = rows[0].moved(5, 0)
  expect damage_in(hurried(rows, 5), 0) is none
  expect damage_in(hurried(rows, 6), 0) == Damage.may_hide(0.25)
}
