// Whether bars with this tilt, in bar heights, agree with a drift of this many sensors to the left.
fn agrees(rows: Int, tilt: F64, drifted: Int) -> Bool {
  var drift = Drift.new()
  for row in 0..rows { drift.add_row(200 - drifted * row / (rows - 1), tilt) }

  // The bars are 400 apart. So if one leads by its height of 20, the paper drifts by 2 in each row.
  drift.agrees_with_bars(Layout { ..Layout.a4(), right_bar: 440 })
}

test "the two tilts may differ by half a row, and 2 sensors for rounding" {
  (rows, tilt) = (each(2, 6, 11), each(-1, 0, 1))
  (expected, allowed) = (2 * (rows - 1) * tilt, 2 * (rows - 1) + 2)
  for error in -30..=30 {
    expect agrees(rows, F64(tilt), expected + error) == (error.abs() <= allowed)
  }
}
