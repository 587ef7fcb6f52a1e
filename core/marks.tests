const usual = Thresholds { mark: 100, lead: 40 }

test "a mark wins over an erasure, even one above the threshold" {
  expect decide([20, 200, 20, 70], usual) == :marked(1)
  expect decide([130, 20, 20, 200], usual) == :marked(3)
}

test "a bubble has to be above the threshold, and not just at it" {
  expect decide([20, 100, 20], usual) == :blank
  expect decide([20, 101, 20], usual) == :marked(1)
}

test "faint marks are blank, however close they are" {
  expect decide([100, 100, 99], usual) == :blank
  expect decide([], usual) == :blank
}

test "marks that are too close go to review" {
  expect decide([200, 20, 161], usual) == :too_close
  expect decide([200, 20, 160], usual) == :marked(0)
  expect decide([255, 255], Thresholds { mark: 0, lead: 1 }) == :too_close
}

test "a rival just under the threshold still counts" {
  expect decide([99, 101], usual) == :too_close
}
