// One row of bubbles, as the sensors saw it.

import ./damage { Damage }
import ./layout { Layout }
import ./marks { Answer, Bounds, Darkness, Thresholds, decide_within, rounded_down }
import ./pace { Pace, find_slip }
import ./slip
import ./timing { Passage }

// `sums` has a sum for every bubble, for each line of the whole passage.
pub data Row { passage: Passage, sums: List<u32> }

pub spec fn Row.sum_at(self, line: Int, bubble: Int, bubbles: Int) -> Int {
  @sums.get(line * bubbles + bubble) else 0
}

// How dark each bubble is. The rows on each side show whether this one slipped, and the bounds are
// exact if it didn't.
pub fn Row.measure(self, before: Passage?, after: Passage?, layout: Layout) -> List<Bounds> {
  claim result.size == layout.bubbles()

  match find_slip(before, @passage, after, layout) {
    some(pace) => @bounds(pace, layout)
    none => @darkness(layout).map(mean => Bounds { low: mean, high: mean })
  }
}

// The answer for each block, or none if a slip or a damaged bar leaves any of them in doubt.
pub fn decide_row(
  take measured: List<Bounds>,
  damage: Damage?,
  layout: Layout,
  thresholds: Thresholds,
) -> List<Answer>? {
  proved require measured.size == layout.bubbles()
  claim if result is some(answers) {
    is_decided(answers, old measured, damage, layout, thresholds)
  }

  // Nothing else makes it give up.
  claim if result is none and allow_for(damage, old measured) is some(bubbles) {
    any block in 0..layout.blocks.size {
      decide_within(in_block(bubbles, block, layout), thresholds) is none
    }
  }

  bubbles = try allow_for(damage, measured)
  var answers = List<Answer>()
  for block in 0..layout.blocks.size {
    invariant answers.size == block
    invariant every done, answer in answers {
      is_sure(answer, in_block(bubbles, done, layout), thresholds)
    }

    first = block * layout.choices
    prove bubbles[first..first + layout.choices] == in_block(bubbles, block, layout)
    answers.push(try decide_within(bubbles[first..first + layout.choices], thresholds))
  }

  answers
}

// Whether each block's answer is beyond doubt, and comes from that block's own bubbles.
pub spec fn is_decided(
  answers: [Answer],
  measured: List<Bounds>,
  damage: Damage?,
  layout: Layout,
  thresholds: Thresholds,
) -> Bool {
  answers.size == layout.blocks.size
    and allow_for(damage, measured) returns _
    and allow_for(damage, measured) is some(bubbles)
    and every block, answer in answers {
      is_sure(answer, in_block(bubbles, block, layout), thresholds)
    }
}

pub spec fn is_sure(answer: Answer, bubbles: [Bounds], thresholds: Thresholds) -> Bool {
  decide_within(bubbles, thresholds) returns _ and decide_within(bubbles, thresholds) == answer
}

pub spec fn in_block(bubbles: [Bounds], block: Int, layout: Layout) -> [Bounds] {
  bubbles.slice(block * layout.choices, (block + 1) * layout.choices) else []
}

// What the bubbles may hold, given the state of the row's bars. It's none if there's no telling.
pub fn allow_for(damage: Damage?, take measured: List<Bounds>) -> List<Bounds>? {
  claim (result is none) == (damage is some(:certain))
  claim if damage is none { result == old measured }
  claim if result is some(bubbles) and damage is some(:may_hide(share)) {
    bubbles.size == (old measured).size
      and every at, bubble in bubbles { bubble == with_hidden((old measured)[at], share) }
  }

  match damage {
    none => measured
    some(:may_hide(share)) => measured.map(bubble => with_hidden(bubble, share))
    some(:certain) => none
  }
}

// The share of a bubble that's outside its bars isn't measured, so it may be white or black.
fn with_hidden(seen: Bounds, share: F64) -> Bounds {
  Bounds {
    low: rounded_down(F64(seen.low) * (1.0 - share)),
    high: rounded_down(F64(seen.high) * (1.0 - share) + 255.0 * share),
  }
}

// The mean darkness of each bubble, if the paper's speed was steady.
pub fn Row.darkness(self, layout: Layout) -> List<Darkness> {
  columns = layout.columns()
  List.filled_by(columns.size, column => {
    span = @passage.span_at(layout.part_across(columns[column]))
    lines = span.lines()
    var whole = 0
    for line in lines.start..lines.end { whole += @sums[line * columns.size + column] }

    // The first and last lines may be partly outside the bubble.
    above = (span.start - F64(lines.start)) * F64(@sums[lines.start * columns.size + column])
    below = (F64(lines.end) - span.end) * F64(@sums[(lines.end - 1) * columns.size + column])
    rounded_down((F64(whole) - above - below) / (span.size() * F64(layout.bubble_width)))
  })
}

fn Row.bounds(self, pace: Pace, layout: Layout) -> List<Bounds> {
  columns = layout.columns()
  List.filled_by(columns.size, column => {
    lines = List.filled_by(@passage.whole().size(), line => {
      F64(@sums[line * columns.size + column]) / F64(layout.bubble_width)
    })

    slip.bounds(lines, @passage, pace, layout.part_across(columns[column]))
  })
}
