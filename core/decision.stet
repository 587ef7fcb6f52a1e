// Decides several answers together: those of a row of questions, or the grid's columns.

import ./marks { Answer, Bounds, Thresholds, decide_within, firmness_of }

// No error can be greater than the whole range of darkness.
pub const firmest = 255

pub data Decision {
  // It's none if a slip or a damaged bar leaves any of them in doubt.
  answers: List<Answer>?,
  // The least firmness of all the answers that were reached, even if a later one was in doubt.
  firmness: Int = firmest,
  // Whether the answers only hold if the paper sped up in this end row.
  assumes_speed_up: Bool = false,
}

// Decides the next question or column from its bubbles, unless an earlier one was in doubt.
pub fn Decision.add(edit self, bubbles: [Bounds], thresholds: Thresholds) {
  edit answers = @answers else return
  if decide_within(bubbles, thresholds) is some(answer) {
    answers.push(answer)
    @firmness = min(@firmness, firmness_of(answer, bubbles, thresholds))
  } else {
    @answers = none
  }
}

// A first or last row whose bars are a little short either sped up or is rubbed. The first try
// allows for both, and if that leaves doubt, the second assumes a speed-up. A rub would lengthen
// the margin, so that has to be checked once the sheet has gone by.
pub fn with_second_try(decide_assuming_speed_up: fn(Bool) -> Decision) -> Decision {
  first = decide_assuming_speed_up(false)
  if first.answers is not none { return Decision { ..first, assumes_speed_up: false } }
  second = decide_assuming_speed_up(true)
  Decision { ..second, firmness: min(first.firmness, second.firmness), assumes_speed_up: true }
}
