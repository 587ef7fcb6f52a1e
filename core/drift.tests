// Whether bars with this tilt, in bar heights, agree with a drift of this many sensors to the left.
fn agrees(rows: Int, tilt: F64, drifted: Int, layout: Layout) -> Bool {
  var drift = Drift.new()
  for row in 0..rows {
    left = 200 - drifted * row / max(rows - 1, 1)
    drift.add_row(Extent { left, right: left + layout.paper_width }, tilt)
  }

  drift.agrees_with_bars(layout)
}

test "the two tilts have to differ by less than half a row" {
  // The bars are 400 apart. So if one leads by its height of 20, the paper drifts by 2 in each row.
  layout = Layout { ..Layout.a4(), right_bar: 440 }
  (rows, tilt) = (each(2, 6, 11), each(-1, 0, 1))
  (expected, half_row) = (2 * (rows - 1) * tilt, 2 * (rows - 1))
  for error in -30..=30 {
    expect agrees(rows, F64(tilt), expected + error, layout) == (error.abs() < half_row)
  }
}

// A row of the A4 form is two bar heights.
test "no drift agrees with two tilts that are a row apart" {
  (rows, tilt) = (each(1..=12), F64(each(0..=40)) / 20.0)
  for drifted in -15..=15 {
    expect not [tilt, tilt - 2.0].all(shown => agrees(rows, shown, drifted, Layout.a4()))
  }
}

test "an A4 sheet needs three rows to bear out a tilt of over half a row" {
  rows = each(1..=4)
  expect agrees(rows, 1.8, rows - 1, Layout.a4()) == (rows >= 3)
}
