// Runs two tracks that are drawn with a # for each line of ink. Returns where each row's bars
// start.
fn RowClock.run(edit self, left: Str, right: Str) -> List<(Int, Int)> {
  var rows = List<(Int, Int)>()
  for line in 0..left.size {
    if @step(line, darkness_of(left[line]), darkness_of(right[line]), 2) is some(row) {
      rows.push((row.left.start, row.right.start))
    }
  }

  rows
}

fn darkness_of(drawn: u8) -> Darkness {
  if drawn == '#' { 230 } else { 20 }
}

test "bars are paired in order, whichever edge leads" {
  var clock = RowClock.new()
  left = ".##..##......##."
  right = ".##...##..##...."
  expect clock.run(left, right) == [(1, 1), (5, 6), (13, 10)]
  expect clock.is_in_step and clock.rows == 3 and not clock.is_in_row()
}

test "a row is open from its first ink until its second bar ends" {
  for (left, right) in [(".#", ".."), (".##.", "...."), (".##..", "...##")] {
    var clock = RowClock.new(), mirrored = RowClock.new()
    expect clock.run(left, right) == [] and clock.is_in_row()
    expect mirrored.run(right, left) == [] and mirrored.is_in_row()
  }
}

test "once an edge is two bars ahead, bars are still counted but never paired" {
  var clock = RowClock.new(), mirrored = RowClock.new()
  ahead = ".##.##.##.##."
  behind = "....##.##.##."
  expect clock.run(ahead, behind) == [] and mirrored.run(behind, ahead) == []
  expect not clock.is_in_step and not mirrored.is_in_step
  expect clock.left.bars == 4 and clock.right.bars == 3
}
