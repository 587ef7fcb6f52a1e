const firm: List<Bounds> = [Bounds { low: 20, high: 20 }, Bounds { low: 200, high: 200 }]
const faint: List<Bounds> = [Bounds { low: 110, high: 110 }, Bounds { low: 20, high: 20 }]
const unclear: List<Bounds> = [Bounds { low: 20, high: 200 }, Bounds { low: 20, high: 20 }]

fn decided(questions: [List<Bounds>]) -> Decision {
  var decision = Decision { answers: [] }
  for bubbles in questions { decision.add(bubbles, Thresholds {}) }
  decision
}

test "a decision is as firm as its least firm answer" {
  expect decided([firm]) == Decision { answers: [:marked(1)], firmness: 76 }
  expect decided([faint, firm]) == Decision { answers: [:marked(0), :marked(1)], firmness: 9 }
}

test "a question that's in doubt loses every answer, and keeps the firmness of those before it" {
  expect decided([firm, unclear, faint]) == Decision { answers: none, firmness: 76 }
}

test "a speed-up is only assumed if the first try leaves doubt, and both tries' firmness counts" {
  expect with_second_try(is_second => decided([if is_second { faint } else { firm }]))
    == decided([firm])
  expect with_second_try(is_second => decided(if is_second { [firm] } else { [faint, unclear] }))
    == Decision { answers: [:marked(1)], firmness: 9, assumes_speed_up: true }
}
