// Bounds a bubble's darkness, in a row that slipped.
//
// The paper's position is only known when a bar begins or ends, which cuts a row into three
// stretches. Within one, a line may have covered a whole step of paper, or none at all. So the
// bubble is at least as dark as the lightest lines that could have covered it, and at most as dark
// as the darkest.

import ./marks { Bounds, rounded_down }
import ./pace { Pace }
import ./timing { Passage, Span }

// A part of a bubble that's shorter than this may be nothing but a rounding error.
const negligible = 0.001

// Takes the darkness of a bubble's sensors in each line of the passage, and how far it is from the
// left bar to the right one.
pub fn bounds(lines: [F64], passage: Passage, pace: Pace, part: F64) -> Bounds {
  require lines.size == passage.whole().size()

  // Places are distances down the paper, in the lines that they'd have taken without the slip.
  top = pace.lag * (if passage.tilt() >= 0.0 { part } else { 1.0 - part })
  places = [0.0, min(pace.lag, pace.bar), max(pace.lag, pace.bar), pace.bar + pace.lag]
  times = passage.bar_ends()
  var low = 0.0, high = 0.0, height = 0.0
  for k in 0..3 {
    length = places[k + 1] - places[k]
    bubble = Span { start: max(top - places[k], 0.0), end: min(top + pace.bar - places[k], length) }
    stretch = Stretch { lines: lines[times[k]..times[k + 1]], length, bubble }
    if bubble.size() < negligible or stretch.lines.is_empty() { continue }
    (lightest, darkest) = stretch.extremes(stretch.caution() * pace.trend)
    low += lightest * bubble.size()
    high += darkest * bubble.size()
    height += bubble.size()
  }

  if height == 0.0 { return Bounds { low: 0, high: 255 } }
  Bounds { low: rounded_down(low / height), high: rounded_down(high / height) }
}

// The lines that were scanned along a length of paper, and the part of it that's in the bubble.
type Stretch { lines: [F64], length: F64, bubble: Span }

// The pace comes from the rows around, and may be out by more, the worse this one slipped. So the
// paper is allowed to have needed only this part of the lines.
fn Stretch.caution(self) -> F64 { (@length / F64(@lines.size)).sqrt().clamp(0.7, 0.95) }

// The least and the most that the bubble's part can average.
fn Stretch.extremes(self, caution: F64) -> (F64, F64) {
  // If the stretch has too few lines, the paper lurched, and this much of it may have had none.
  count = F64(@lines.size)
  skipped = max(@length - count, 0.0)

  // The paper above and below the bubble needed its lines too.
  possible = Span {
    start: caution * max(@bubble.start - skipped, 0.0),
    end: count - caution * max(@length - @bubble.end - skipped, 0.0),
  }

  var samples = List<Sample>()
  for at in possible.lines().start..possible.lines().end {
    samples.push(Sample { darkness: @lines[at], share: possible.share_of(at) })
  }

  // What was skipped may be like any of the lines that were seen.
  samples.sort_by(sample => sample.darkness)
  samples[0].share += skipped
  samples[samples.size - 1].share += skipped
  needed = caution * @bubble.size()
  (mean_of_first(samples, needed), mean_of_first(samples.reversed(), needed))
}

// A line, and how much of it may have been in the bubble.
type Sample { darkness: F64, share: F64 }

fn mean_of_first(samples: [Sample], lines: F64) -> F64 {
  var total = 0.0, wanted = lines
  for sample in samples {
    share = min(sample.share, wanted)
    total += sample.darkness * share
    wanted -= share
  }

  total / lines
}
