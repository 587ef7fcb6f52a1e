const usual = Thresholds { mark: 100, lead: 40 }

test "a mark wins over an erasure, even one above the threshold" {
  expect decide([20, 200, 20, 70], usual) == :marked(1)
  expect decide([130, 20, 20, 200], usual) == :marked(3)
}

test "a bubble has to be above the threshold, and not just at it" {
  expect decide([20, 100, 20], usual) == :blank
  expect decide([20, 101, 20], usual) == :marked(1)
}

test "faint marks are blank, however close they are" {
  expect decide([100, 100, 99], usual) == :blank
  expect decide([], usual) == :blank
}

test "marks that are too close go to review" {
  expect decide([200, 20, 161], usual) == :too_close
  expect decide([200, 20, 160], usual) == :marked(0)
  expect decide([255, 255], Thresholds { mark: 0, lead: 1 }) == :too_close
}

test "a rival just under the threshold still counts" {
  expect decide([99, 101], usual) == :too_close
}

fn within(bubbles: [(Darkness, Darkness)]) -> Answer? {
  decide_within(bubbles.map(((low, high)) => Bounds { low, high }), usual)
}

test "wide bounds don't matter if they all give the same answer" {
  expect within([(20, 100), (20, 20)]) == :blank
  expect within([(20, 80), (120, 255)]) == :marked(1)
  expect within([(170, 200), (175, 205)]) == :too_close
}

test "bounds that reach well past a threshold leave the answer in doubt" {
  expect within([(100, 112), (20, 20)]) == :blank
  expect within([(100, 113), (20, 20)]) is none
  expect within([(200, 200), (20, 172)]) == :marked(0)
  expect within([(200, 200), (20, 173)]) is none
  expect within([(180, 231), (180, 180)]) == :too_close
  expect within([(180, 232), (180, 180)]) is none
}

fn firmness(bubbles: [Darkness]) -> Int {
  firmness_of(decide(bubbles, usual), bubbles.map(it => Bounds { low: it, high: it }), usual)
}

test "an answer is as firm as the least change that would leave it in doubt" {
  expect firmness([20, 70]) == 42
  expect firmness([20, 200]) == 76
  expect firmness([20, 110]) == 9
  expect firmness([200, 20, 160]) == 6
  expect firmness([200, 20, 180]) == 15
}
