// Random marks, feeds and damage, for forms with the A4 form's bars and bubbles.
import omr { Answer }
import random
import ../simulator { Feed, Page, paper_brightness }

// Draws a band across the top, the bottom or the middle of a bubble, or an oval that's off center.
pub fn scribble(edit page: Page, edit rng: random.Rng, corner: (Int, Int)) {
  (x, y) = corner
  (height, brightness) = (rng.between(1, 20), u8(rng.between(40, 130)))
  match rng.below(4) {
    0 => page.paint(x, y, 24, height, brightness)
    1 => page.paint(x, y + 20 - height, 24, height, brightness)
    2 => page.paint(x, y + rng.between(0, 20 - height), 24, height, brightness)
    else => {
      (middle_x, middle_y) = (x + 12 + rng.between(-4, 4), y + 10 + rng.between(-4, 4))
      radius = rng.between(6, 13)
      for rise in -radius..=radius {
        reach = (196 - 196 * rise * rise / (radius * radius)).isqrt()
        page.paint(middle_x - reach, middle_y + rise, 2 * reach, 1, brightness)
      }
    }
  }
}

// Whether an answer is right, or would be after a change of 20 in the darkest bubble or its lead.
pub fn is_allowed(answer: Answer, bubbles: [F64]) -> Bool {
  ranked = bubbles.sorted_by(darkness => -darkness)
  (darkest, lead) = (ranked[0], ranked[0] - ranked[1])
  match answer {
    :blank => darkest <= 120.0
    :marked(choice) => bubbles[choice] == darkest and darkest > 80.0 and lead >= 20.0
    :too_close => darkest > 80.0 and lead < 60.0
  }
}

pub fn between(edit rng: random.Rng, low: F64, high: F64) -> F64 {
  low + (high - low) * rng.float()
}

pub fn random_feed(edit rng: random.Rng, max_tilt: F64, max_wobble: F64) -> Feed {
  speed = between(edit rng, 0.8, 1.2)
  Feed {
    tilt: between(edit rng, -max_tilt, max_tilt),
    shift: rng.between(-60, 60),
    first_speed: speed,
    last_speed: speed + between(edit rng, -0.1, 0.1),
    wobble: between(edit rng, 0.0, max_wobble),
    noise: 20,
    seed: rng.below(1000),
  }
}

pub type Wear = smudge | rub

// Damages the top, the bottom or both ends of one or both of a row's bars. Less than `slightest`
// may not show in the bars, as README.md says.
pub fn damage_bars(edit page: Page, edit rng: random.Rng, row: Int, kinds: [Wear], slightest: Int) {
  top = page.row_top(row)
  var wear = kinds[0], above = 0, below = 0
  for index, x in rng.sample([30, page.layout.right_bar - 10], Size(rng.between(1, 2))) {
    // The same damage on both edges is the hardest to see.
    if index == 0 or rng.chance(0.4) {
      wear = kinds[rng.below(kinds.size)]
      lines = rng.between(slightest, 16)
      above = [0, lines, rng.between(0, lines)][rng.below(3)]
      below = lines - above
    }

    match wear {
      :smudge => {
        page.paint(x, top - above, 60, above, 55)
        page.paint(x, top + 20, 60, below, 55)
      }
      :rub => {
        page.paint(x, top, 60, above, paper_brightness)
        page.paint(x, top + 20 - below, 60, below, paper_brightness)
      }
    }
  }
}
