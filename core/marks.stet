// Decides what a candidate answered, from how dark each of a question's bubbles is.

must only panic explicitly

// From 0 for white to 255 for black.
pub type Darkness = u8

// The mean of equal values may come out a hair under them, which mustn't cost a whole step.
pub fn rounded_down(mean: F64) -> Darkness {
  u8((mean + 1e-6).floor().to_int(0, 255) else panic("a mean is between the values that it's of"))
}

pub data Thresholds {
  // A bubble has to be darker than this to be an answer.
  mark: Darkness = 100,
  // The darkest bubble has to lead every other by at least this much. It can't be 0, or a tie
  // would have a winner.
  lead: Lead = 40,
}

pub type Lead = Int where 1 <= it <= 255

// Choices count from 0, starting at the left.
pub type Answer = blank | marked(Size) | too_close

pub fn decide(bubbles: [Darkness], thresholds: Thresholds) -> Answer {
  claim (result is :blank) == every bubble in bubbles { bubble <= thresholds.mark }
  claim if result is :marked(choice) { is_clear(bubbles, choice, thresholds) }
  claim every choice in 0..bubbles.size {
    if is_clear(bubbles, choice, thresholds) { result == :marked(choice) }
  }

  // Nobody is given a choice when another bubble is as dark, whatever the thresholds are.
  claim if result is :marked(choice) {
    every other, bubble in bubbles { other == choice or bubble < bubbles[choice] }
  }

  darkest = bubbles.find_max_by(bubble => bubble) else return :blank
  if bubbles[darkest] <= thresholds.mark { return :blank }
  for other, bubble in bubbles {
    if other != darkest and Int(bubbles[darkest]) - bubble < thresholds.lead { return :too_close }
  }

  :marked(darkest)
}

// Whether a choice is above the threshold, and far enough ahead of all the others.
pub spec fn is_clear(bubbles: [Darkness], choice: Int, thresholds: Thresholds) -> Bool {
  0 <= choice < bubbles.size
    and bubbles[choice] > thresholds.mark
    and every other, bubble in bubbles {
      other == choice or bubbles[choice] >= bubble + thresholds.lead
    }
}

// The least and the most that a bubble's darkness can be, if the paper slipped or a bar is damaged.
pub data Bounds { low: Darkness, high: Darkness }

// How far past a threshold the bounds may reach. An answer that a change of 20 would alter may go
// either way, and the rest of that 20 is kept for the error of scanning in whole lines.
const leeway = 12

// Decides from the darkness that's certain, or returns none if the bounds leave the answer in
// doubt.
pub fn decide_within(bubbles: [Bounds], thresholds: Thresholds) -> Answer? {
  // A slip never gives an answer to a question with nothing above the threshold.
  claim every paper: [Darkness] {
    if is_within(paper, bubbles, 0) and result is some(answer) and answer is not :blank {
      any bubble in paper { bubble > thresholds.mark }
    }
  }

  // Nor does it lose a mark, make a choice of one that's too close, or send a clear one to review.
  claim every paper: [Darkness] {
    if is_within(paper, bubbles, 0) and result is some(answer) {
      is_near(answer, paper, thresholds)
    }
  }

  // Nobody is given a choice when another bubble may be as dark, whatever the thresholds are.
  claim every paper: [Darkness] {
    if is_within(paper, bubbles, 0) and result is some(:marked(choice)) {
      leads_by(paper, choice, 1)
    }
  }

  // Narrow bounds never leave any doubt, and exact ones give the usual answer.
  claim if result is some(answer) {
    answer == decide(bubbles.map(bubble => bubble.low), thresholds)
  }

  claim if every bubble in bubbles { bubble.high <= bubble.low + min(12, thresholds.lead - 1) } {
    result is not none
  }

  answer = decide(bubbles.map(bubble => bubble.low), thresholds)
  least_lead = max(thresholds.lead - leeway, 1)
  for choice, bubble in bubbles {
    is_sure = match answer {
      :blank => bubble.high <= Int(thresholds.mark) + leeway
      :marked(chosen) => choice == chosen or Int(bubbles[chosen].low) - bubble.high >= least_lead
      :too_close => not may_lead(bubbles, choice, thresholds.lead + leeway)
    }

    if not is_sure { return none }
  }

  answer
}

// How much wider every bubble's bounds could be, at both ends, before they left an answer in doubt.
pub fn firmness_of(answer: Answer, bubbles: [Bounds], thresholds: Thresholds) -> Int {
  // An error that's no greater loses no mark, invents none, and hides no double mark.
  claim every paper: [Darkness] {
    if answer == decide_within(bubbles, thresholds)
        and result >= 0
        and is_within(paper, bubbles, result) {
      is_near(answer, paper, thresholds)
        and (answer is :blank or any bubble in paper { bubble > thresholds.mark })
    }
  }

  darkest = bubbles.find_max_by(bubble => bubble.low) else return 255
  first = bubbles[darkest].low
  var second: Darkness = 0
  for choice, bubble in bubbles {
    invariant second == 0
      or any other, rival in bubbles { other != darkest and rival.low == second }

    if choice != darkest { second = max(second, bubble.low) }
  }

  var least = if answer is :blank { 255 } else { Int(first) - thresholds.mark - 1 }
  for choice, bubble in bubbles {
    invariant answer is :blank or least + thresholds.mark < first
    invariant every done in 0..choice {
      least <= room(
        answer,
        done,
        bubbles[done],
        if done == darkest { second } else { first },
        thresholds,
      )
    }

    rival = if choice == darkest { second } else { first }
    least = min(least, room(answer, choice, bubble, rival, thresholds))
  }

  least
}

// That much for one bubble, whose darkest rival is certainly as dark as `rival`.
fn room(
  answer: Answer,
  choice: Size,
  bubble: Bounds,
  rival: Darkness,
  thresholds: Thresholds,
) -> Int {
  ahead = Int(bubble.high) - rival
  match answer {
    :blank => Int(thresholds.mark) + leeway - bubble.high
    :marked(chosen) if chosen == choice => 255
    :marked(_) => (-ahead - max(thresholds.lead - leeway, 1)).floor_div(2)
    :too_close => (thresholds.lead + leeway - 1 - ahead).floor_div(2)
  }
}

// Whether a choice could be ahead of every other by this much.
fn may_lead(bubbles: [Bounds], choice: Size, lead: Int) -> Bool {
  require choice < bubbles.size
  claim result
    == every other, rival in bubbles { other == choice or bubbles[choice].high >= rival.low + lead }

  for other, rival in bubbles {
    if other != choice and Int(bubbles[choice].high) - rival.low < lead { return false }
  }

  true
}

spec fn is_within(paper: [Darkness], bubbles: [Bounds], error: Int) -> Bool {
  paper.size == bubbles.size
    and every at, bubble in bubbles { bubble.low - error <= paper[at] <= bubble.high + error }
}

// Whether an answer is right for what's on the paper, or would be if a threshold were moved by 12.
spec fn is_near(answer: Answer, paper: [Darkness], thresholds: Thresholds) -> Bool {
  match answer {
    :blank => every bubble in paper { bubble <= thresholds.mark + 12 }
    :marked(choice) => leads_by(paper, choice, thresholds.lead - 12)
    :too_close => every choice in 0..paper.size {
      not leads_by(paper, choice, thresholds.lead + 12)
    }
  }
}

spec fn leads_by(paper: [Darkness], choice: Int, lead: Int) -> Bool {
  0 <= choice < paper.size
    and every other, bubble in paper { other == choice or paper[choice] >= bubble + lead }
}
