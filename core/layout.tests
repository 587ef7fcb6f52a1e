import ./samples { small_layout, with_grid }

test "the columns run through each block in turn" {
  expect small_layout().columns() == [24, 38, 52, 66, 92, 106, 120, 134]
}

test "a bubble's place between the bars is measured from middle to middle" {
  layout = Layout { ..Layout.a4(), right_bar: 440 }
  expect [48, 148, 448].map(column => layout.part_across(column)) == [0.0, 0.25, 1.0]
}

test "a layout may be as tight as it can be read" {
  Layout.a4().check()
  small_layout().check()
  Layout { ..small_layout(), sensors: 180, left_bar: 3, right_bar: 169 }.check(
    is_always_upright: true
  )
  Layout { ..small_layout(), blocks: [14, 64] }.check()
  Layout { ..small_layout(), blocks: [104], bubble_pitch: 14 }.check()
  Layout { ..small_layout(), bubble_pitch: 8 }.check()
  Layout { ..small_layout(), choices: 1, bubble_pitch: 1 }.check()
}

test "a layout that can't be read is refused, with the reason" {
  expect Layout { ..small_layout(), sensors: 179 }.check() fails :paper_too_wide
  expect Layout { ..small_layout(), left_bar: 2 }.check() fails :no_margin
  expect Layout { ..small_layout(), right_bar: 170 }.check() fails :no_margin
  expect Layout { ..small_layout(), bar_height: 24 }.check() fails :bars_touch
  expect Layout { ..small_layout(), blocks: [] }.check() fails :no_blocks
  expect Layout { ..small_layout(), bubble_pitch: 7 }.check() fails :bubbles_overlap
  expect Layout { ..small_layout(), blocks: [14, 63] }.check() fails :bubbles_overlap
  expect Layout { ..small_layout(), blocks: [92, 24] }.check() fails :bubbles_overlap
  expect Layout { ..small_layout(), blocks: [13] }.check() fails :bubbles_beyond_bars
  expect Layout { ..small_layout(), blocks: [105] }.check() fails :bubbles_beyond_bars
}

test "the numbered A4 layout is the plain one with a grid" {
  expect Layout.numbered_a4() == with_grid(8)
  expect Layout.numbered_a4().question_rows() == 40 and Layout.a4().question_rows() == 50
}

test "the grid's columns come after the questions'" {
  expect with_grid(3).columns() == Layout.a4().columns() + [300, 356, 412]
}

test "a grid may be as tight as it can be read" {
  Layout { ..Layout.numbered_a4(), rows: 11 }.check()
  with_grid(8, pitch: 24).check()
  with_grid(8, first_column: 80).check()
  with_grid(8, first_column: 1098).check()
  with_grid(2).check()
  with_grid(20).check()
  with_grid(1, has_check_digit: false, pitch: each(1, 56)).check()
}

test "a grid that can't be read is refused, with the reason" {
  expect Layout { ..Layout.numbered_a4(), rows: each(1, 10) }.check() fails :no_question_rows
  expect with_grid(8, pitch: 23).check() fails :grid_overlaps
  expect with_grid(8, first_column: 79).check() fails :grid_beyond_bars
  expect with_grid(8, first_column: 1099).check() fails :grid_beyond_bars
  expect with_grid(1).check() fails :only_check_digit
}
