// Random forms, marks, feeds and damage. Most are for forms with the A4 form's bars and bubbles.
// The right answers come from a picture of the page, and never from the reader's own code.
import omr { Answer, Layout, Outcome }
import random
import ../simulator { Feed, Page, paper_brightness }

// Draws a band across the top, the bottom or the middle of a bubble, or an oval that's off center.
pub fn scribble(edit page: Page, edit rng: random.Rng, corner: (Int, Int)) {
  (x, y) = corner
  (height, brightness) = (rng.between(1, 20), u8(rng.between(40, 130)))
  match rng.below(4) {
    0 => page.paint(x, y, 24, height, brightness)
    1 => page.paint(x, y + 20 - height, 24, height, brightness)
    2 => page.paint(x, y + rng.between(0, 20 - height), 24, height, brightness)
    else => {
      (middle_x, middle_y) = (x + 12 + rng.between(-4, 4), y + 10 + rng.between(-4, 4))
      radius = rng.between(6, 13)
      for rise in -radius..=radius {
        reach = (196 - 196 * rise * rise / (radius * radius)).isqrt()
        page.paint(middle_x - reach, middle_y + rise, 2 * reach, 1, brightness)
      }
    }
  }
}

pub fn between(edit rng: random.Rng, low: F64, high: F64) -> F64 {
  low + (high - low) * rng.float()
}

pub fn random_feed(edit rng: random.Rng, max_tilt: F64, max_wobble: F64) -> Feed {
  speed = between(edit rng, 0.8, 1.2)
  Feed {
    tilt: between(edit rng, -max_tilt, max_tilt),
    shift: rng.between(-60, 60),
    first_speed: speed,
    last_speed: speed + between(edit rng, -0.1, 0.1),
    wobble: between(edit rng, 0.0, max_wobble),
    noise: 20,
    seed: rng.below(1000),
  }
}

pub type Wear = smudge | rub

// Damages the top, the bottom or both ends of one or both of a row's bars. Less than `slightest`
// may not show in the bars, as README.md says.
pub fn damage_bars(edit page: Page, edit rng: random.Rng, row: Int, kinds: [Wear], slightest: Int) {
  top = page.row_top(row)
  var wear = kinds[0], above = 0, below = 0
  for index, x in rng.sample([30, page.layout.right_bar - 10], Size(rng.between(1, 2))) {
    // The same damage on both edges is the hardest to see.
    if index == 0 or rng.chance(0.4) {
      wear = kinds[rng.below(kinds.size)]
      lines = rng.between(slightest, 16)
      above = [0, lines, rng.between(0, lines)][rng.below(3)]
      below = lines - above
    }

    match wear {
      :smudge => {
        page.paint(x, top - above, 60, above, 55)
        page.paint(x, top + 20, 60, below, 55)
      }
      :rub => {
        page.paint(x, top, 60, above, paper_brightness)
        page.paint(x, top + 20 - below, 60, below, paper_brightness)
      }
    }
  }
}

// The top left corner of the part of a bubble that's read, on a form with no grid.
pub fn corner_of(page: Page, question: Int, choice: Int) -> (Int, Int) {
  layout = page.layout
  (
    layout.blocks[question / layout.rows] + choice * layout.bubble_pitch,
    page.row_top(question % layout.rows),
  )
}

// The same corner of a bubble in the number grid.
pub fn corner_in_grid(page: Page, column: Int, digit: Int) -> (Int, Int) {
  grid = page.layout.grid else panic("the form has a grid")
  (grid.first_column + column * grid.pitch, page.row_top(digit))
}

// Gives each question one or two marks that are the size of a bubble, but off center.
pub fn marked_off_center(layout: Layout, edit rng: random.Rng) -> Page {
  var page = Page.new(layout)
  (width, height) = (layout.bubble_width, layout.bar_height)
  for question in 0..layout.rows * layout.blocks.size {
    for choice in rng.sample(List.filled_by(layout.choices, at => at), Size(rng.between(1, 2))) {
      (x, y) = corner_of(page, question, choice)
      (across, down) = (rng.between(-width / 2, width / 2), rng.between(-height / 4, height / 4))
      page.paint(x + across, y + down, width, height, 55)
    }
  }

  page
}

// Whether the sheet was read with answers that a picture of the page allows.
pub fn has_allowed_answers(outcome: Outcome, page: Page) -> Bool {
  :read(reading) = outcome else return false
  layout = page.layout
  are_allowed(reading.answers, page, List.filled_by(layout.rows * layout.blocks.size, question => {
    List.filled_by(layout.choices, choice => corner_of(page, question, choice))
  }))
}

// Whether the picture allows what the grid's columns were found to hold.
pub fn are_allowed_digits(columns: [Answer], page: Page) -> Bool {
  are_allowed(columns, page, List.filled_by(page.layout.grid_columns(), column => {
    List.filled_by(10, digit => corner_in_grid(page, column, digit))
  }))
}

// Takes the corners of each answer's bubbles.
fn are_allowed(answers: [Answer], page: Page, corners: [List<(Int, Int)>]) -> Bool {
  if answers.size != corners.size { return false }
  picture = page.scan()
  for at, answer in answers {
    bubbles = corners[at].map(corner => darkness_on_paper(picture, page.layout, corner))
    if not is_allowed(answer, bubbles) { return false }
  }

  true
}

// A bubble's mean darkness. The picture is a straight scan, which begins with 4 lines of backing.
fn darkness_on_paper(picture: [u8], layout: Layout, corner: (Int, Int)) -> F64 {
  (left, top) = ((layout.sensors - layout.paper_width) / 2 + corner.0, 4 + corner.1)
  var total = 0
  for line in top..top + layout.bar_height {
    total += picture[line * layout.sensors + left..][..layout.bubble_width].sum(
      byte => 255 - Int(byte)
    )
  }

  F64(total) / F64(layout.bubble_width * layout.bar_height)
}

// Whether an answer is right, or would be after a change of 20 in the darkest bubble or its lead.
fn is_allowed(answer: Answer, bubbles: [F64]) -> Bool {
  ranked = bubbles.sorted_by(darkness => -darkness)
  (darkest, lead) = (ranked[0], ranked[0] - ranked[1])
  match answer {
    :blank => darkest <= 120.0
    :marked(choice) => bubbles[choice] == darkest and darkest > 80.0 and lead >= 20.0
    :too_close => darkest > 80.0 and lead < 60.0
  }
}

// A short form whose rows are far apart for its width, so that a row of tilt is 3 to 12 degrees.
pub fn steep_layout(edit rng: random.Rng) -> Layout {
  (bar_width, bubble_width) = (8 * rng.between(1, 5), 4 * rng.between(2, 10))
  (right_bar, row_pitch) = (2 * rng.between(220, 380), rng.between(40, 80))
  paper_width = right_bar + 2 * bar_width + 60
  Layout {
    ..Layout.a4(),
    sensors: paper_width + 160,
    paper_width,
    left_bar: 30,
    right_bar,
    bar_width,
    rows: 4,
    row_pitch,
    top_margin: 2 * row_pitch,
    bottom_margin: 2 * row_pitch,
    blocks: [100, right_bar - 3 * bubble_width - 34],
    choices: 2,
    bubble_pitch: 2 * bubble_width + 4,
    bubble_width,
  }
}

// A steady feed, on which either edge leads by up to nine tenths of a row.
pub fn tilted_feed(layout: Layout, edit rng: random.Rng) -> Feed {
  slope =
    between(edit rng, -0.9, 0.9) * F64(layout.row_pitch) / F64(layout.right_bar - layout.left_bar)
  Feed { tilt: slope.atan().to_degrees(), noise: 20, seed: rng.below(1000) }
}

// Whether any marks can be read at this tilt, and not just firm ones, as README.md says.
pub fn is_gentle(feed: Feed, layout: Layout) -> Bool {
  blur = feed.tilt.to_radians().tan().abs() * F64(2 * layout.bar_width + layout.bubble_width) / 2.0
  blur <= 0.18 * F64(layout.bar_height)
}
