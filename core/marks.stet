// Decides what a candidate answered, from how dark each of a question's bubbles is.

must only panic explicitly

// From 0 for white to 255 for black.
pub type Darkness = u8

pub data Thresholds {
  // A bubble has to be darker than this to be an answer.
  mark: Darkness = 100,
  // The darkest bubble has to lead every other by at least this much. It can't be 0, or a tie
  // would have a winner.
  lead: Lead = 40,
}

pub type Lead = Int where 1 <= it <= 255

// Choices count from 0, starting at the left.
pub type Answer = blank | marked(Size) | too_close

pub fn decide(bubbles: [Darkness], thresholds: Thresholds) -> Answer {
  claim (result is :blank) == every bubble in bubbles { bubble <= thresholds.mark }
  claim if result is :marked(choice) { is_clear(bubbles, choice, thresholds) }
  claim every choice in 0..bubbles.size {
    if is_clear(bubbles, choice, thresholds) { result == :marked(choice) }
  }

  // Nobody is given a choice when another bubble is as dark, whatever the thresholds are.
  claim if result is :marked(choice) {
    every other, bubble in bubbles { other == choice or bubble < bubbles[choice] }
  }

  darkest = bubbles.find_max_by(bubble => bubble) else return :blank
  if bubbles[darkest] <= thresholds.mark { return :blank }
  for other, bubble in bubbles {
    if other != darkest and Int(bubbles[darkest]) - bubble < thresholds.lead { return :too_close }
  }

  :marked(darkest)
}

// Whether a choice is above the threshold, and far enough ahead of all the others.
pub spec fn is_clear(bubbles: [Darkness], choice: Int, thresholds: Thresholds) -> Bool {
  0 <= choice < bubbles.size
    and bubbles[choice] > thresholds.mark
    and every other, bubble in bubbles {
      other == choice or bubbles[choice] >= bubble + thresholds.lead
    }
}
