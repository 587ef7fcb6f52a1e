// One row of bubbles, as the sensors saw it.

import ./damage { Damage, find_damage }
import ./decision { Decision, with_second_try }
import ./layout { Layout, Width }
import ./marks { Answer, Bounds, Darkness, Thresholds, decide_within, rounded_down }
import ./pace { Pace, find_slip }
import ./slip
import ./timing { Passage, Span }
import ./track { Lines }

// `sums` has a sum for every bubble, for each line of the whole passage.
pub data Row { passage: Passage, sums: List<u32> }

pub spec fn Row.sum_at(self, line: Int, bubble: Int, bubbles: Int) -> Int {
  @sums.get(line * bubbles + bubble) else 0
}

// One bubble's sum in each line.
spec fn Row.column(self, bubble: Int, layout: Layout) -> [u32] {
  range_list(0, @passage.whole().size())
    .map(line => @sums.get(line * layout.bubbles() + bubble) else 0)
}

// How dark each bubble is. The rows on each side show whether this one slipped, and the bounds are
// exact if it didn't.
pub fn Row.measure(self, before: Passage?, after: Passage?, layout: Layout) -> List<Bounds> {
  claim result.size == layout.bubbles()
  claim match find_slip(before, @passage, after, layout) {
    some(pace) => result == @bounds(pace, layout)
    none => every bubble, mean in @darkness(layout) {
      result[bubble].low == mean and result[bubble].high == mean
    }
  }

  match find_slip(before, @passage, after, layout) {
    some(pace) => @bounds(pace, layout)
    none => @darkness(layout).map(mean => Bounds { low: mean, high: mean })
  }
}

// The answer for each block. It takes the row's bounds, and what `find_damage` needs for it.
pub fn decide_row(
  measured: List<Bounds>,
  sheet: [Passage],
  row: Size,
  layout: Layout,
  thresholds: Thresholds,
) -> Decision {
  proved require measured.size == layout.bubbles()
  claim if result.answers is some(answers) {
    find_damage(sheet, row, layout, result.assumes_speed_up) returns _
      and is_decided(
        answers,
        measured,
        find_damage(sheet, row, layout, result.assumes_speed_up),
        layout,
        thresholds,
      )
  }

  with_second_try(assumes_speed_up => {
    try_row(measured, find_damage(sheet, row, layout, assumes_speed_up), layout, thresholds)
  })
}

fn try_row(
  take measured: List<Bounds>,
  damage: Damage?,
  layout: Layout,
  thresholds: Thresholds,
) -> Decision {
  proved require measured.size == layout.bubbles()
  claim if result.answers is some(answers) {
    is_decided(answers, old measured, damage, layout, thresholds)
  }

  // Only certain damage, or a question that's in doubt, makes it give up.
  claim if result.answers is none and allow_for(damage, old measured) is some(bubbles) {
    any block in 0..layout.blocks.size {
      decide_within(in_block(bubbles, block, layout), thresholds) is none
    }
  }

  bubbles = allow_for(damage, measured) else return Decision { answers: none }
  var decision = Decision { answers: [] }
  for block in 0..layout.blocks.size {
    first = block * layout.choices
    choices = bubbles[first..first + layout.choices]
    prove choices == in_block(bubbles, block, layout)
    decision.add(choices, thresholds)
  }

  decision
}

// Whether each block's answer is beyond doubt, and comes from that block's own bubbles.
pub spec fn is_decided(
  answers: [Answer],
  measured: List<Bounds>,
  damage: Damage?,
  layout: Layout,
  thresholds: Thresholds,
) -> Bool {
  answers.size == layout.blocks.size
    and allow_for(damage, measured) returns _
    and allow_for(damage, measured) is some(bubbles)
    and every block, answer in answers {
      is_sure(answer, in_block(bubbles, block, layout), thresholds)
    }
}

pub spec fn is_sure(answer: Answer, bubbles: [Bounds], thresholds: Thresholds) -> Bool {
  decide_within(bubbles, thresholds) returns _ and decide_within(bubbles, thresholds) == answer
}

pub spec fn in_block(bubbles: [Bounds], block: Int, layout: Layout) -> [Bounds] {
  bubbles.slice(block * layout.choices, (block + 1) * layout.choices) else []
}

// What the bubbles may hold, given the state of the row's bars. It's none if there's no telling.
pub fn allow_for(damage: Damage?, take measured: List<Bounds>) -> List<Bounds>? {
  claim (result is none) == (damage is some(:certain))
  claim if damage is none { result == old measured }
  claim if result is some(bubbles) and damage is some(:may_hide(share)) {
    bubbles.size == (old measured).size
      and every at, bubble in bubbles { bubble == with_hidden((old measured)[at], share) }
  }

  match damage {
    none => measured
    some(:may_hide(share)) => measured.map(bubble => with_hidden(bubble, share))
    some(:certain) => none
  }
}

// The share of a bubble that wasn't measured may be white or black.
fn with_hidden(seen: Bounds, share: F64) -> Bounds {
  Bounds {
    low: rounded_down(F64(seen.low) * (1.0 - share)),
    high: rounded_down(F64(seen.high) * (1.0 - share) + 255.0 * share),
  }
}

// The mean darkness of each bubble, if the paper's speed was steady.
pub fn Row.darkness(self, layout: Layout) -> List<Darkness> {
  claim result.size == layout.bubbles()
  claim every bubble, darkness in result {
    darkness == @mean_over(
      @passage.span_at(layout.part_across(layout.columns()[bubble])),
      bubble,
      result.size,
      layout.bubble_width,
    )
  }

  columns = layout.columns()
  List.filled_by(columns.size, bubble => {
    span = @passage.span_at(layout.part_across(columns[bubble]))
    @mean_over(span, bubble, columns.size, layout.bubble_width)
  })
}

inline fn Row.mean_over(self, span: Span, bubble: Int, bubbles: Size, width: Width) -> Darkness {
  claim result
    == rounded_down(@total_over(span, span.lines(), bubble, bubbles) / (span.size() * F64(width)))

  lines = span.lines()
  var whole = 0
  for line in lines.start..lines.end {
    invariant whole == range_list(lines.start, line).sum(done => @sum_at(done, bubble, bubbles))

    whole += @sums[line * bubbles + bubble]
  }

  // The first and last lines may be partly outside the bubble.
  above = (span.start - F64(lines.start)) * F64(@sums[lines.start * bubbles + bubble])
  below = (F64(lines.end) - span.end) * F64(@sums[(lines.end - 1) * bubbles + bubble])
  rounded_down((F64(whole) - above - below) / (span.size() * F64(width)))
}

// The total of one bubble's sums over a span, which may begin and end partway through a line.
spec fn Row.total_over(self, span: Span, lines: Lines, bubble: Int, bubbles: Int) -> F64 {
  whole = range_list(lines.start, lines.end).sum(line => @sum_at(line, bubble, bubbles))
  above = (span.start - F64(lines.start)) * F64(@sum_at(lines.start, bubble, bubbles))
  below = (F64(lines.end) - span.end) * F64(@sum_at(lines.end - 1, bubble, bubbles))
  F64(whole) - above - below
}

fn Row.bounds(self, pace: Pace, layout: Layout) -> List<Bounds> {
  claim result.size == layout.bubbles()
  claim every bubble, bounds in result {
    bounds == slip.bounds(
      @column(bubble, layout).map(sum => F64(sum) / F64(layout.bubble_width)),
      @passage,
      pace,
      layout.part_across(layout.columns()[bubble]),
    )
  }

  columns = layout.columns()
  List.filled_by(columns.size, column => {
    lines = List.filled_by(@passage.whole().size(), line => {
      F64(@sums[line * columns.size + column]) / F64(layout.bubble_width)
    })

    slip.bounds(lines, @passage, pace, layout.part_across(columns[column]))
  })
}
