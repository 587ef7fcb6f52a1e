// Bounds a bubble's darkness, in a row that slipped.
//
// The paper's position is only known when a bar begins or ends, which cuts a row into three
// stretches. Within one, a line may have covered a whole step of paper, or none at all. So the
// bubble is at least as dark as the lightest lines that could have covered it, and at most as dark
// as the darkest.
//
// A smudge that lengthens a bar can look just like a stall, and so can a lurch beside the row. The
// bounds allow for those too.

import ./marks { Bounds, rounded_down }
import ./pace { Pace }
import ./timing { Passage, Span }

// A part of a bubble that's shorter than this may be nothing but a rounding error.
const negligible = 0.001

// Takes the darkness of a bubble's sensors in each line of the passage, and how far it is from the
// left bar to the right one.
pub fn bounds(lines: [F64], passage: Passage, pace: Pace, part: F64) -> Bounds {
  require lines.size == passage.whole().size()

  from_leading = if passage.tilt() >= 0.0 { part } else { 1.0 - part }
  var found = if_slipped(lines, passage, pace, from_leading)
  for other in [
    if_smudged(lines, passage, pace, from_leading),
    if_steady(lines, passage, pace, part),
  ] {
    if other is some(also) {
      found = Bounds { low: min(found.low, also.low), high: max(found.high, also.high) }
    }
  }

  found
}

// A lurch beside a steady row makes both of its bars look slow, and gives it a false pace. It
// returns none if the bars show that the row itself slipped.
fn if_steady(lines: [F64], passage: Passage, pace: Pace, part: F64) -> Bounds? {
  quicker = F64(min(passage.left.size(), passage.right.size()))
  if quicker <= pace.bar + 1.0 or not passage.has_equal_bars() { return none }
  span = passage.span_at(part)
  (mean, _) = extremes(lines, span, span.size())
  Bounds { low: rounded_down(mean), high: rounded_down(mean) }
}

// A smudged bar still covers its row, so the bubble is among the lines that both bars allow. It
// returns none if those are no more than the bubble needs, give or take rounding.
fn if_smudged(lines: [F64], passage: Passage, pace: Pace, from_leading: F64) -> Bounds? {
  start = F64(max(passage.left.start, passage.right.start) - passage.whole().start)
  possible = Span {
    start: start - pace.lag * (1.0 - from_leading),
    end: start + F64(passage.overlap_lines()) + pace.lag * from_leading,
  }

  if possible.size() < pace.bar + 2.0 { return none }
  (low, high) = extremes(lines, possible, pace.bar)
  Bounds { low: rounded_down(low), high: rounded_down(high) }
}

fn if_slipped(lines: [F64], passage: Passage, pace: Pace, from_leading: F64) -> Bounds {
  stretches = cut(lines, passage, pace, from_leading)
  if stretches.is_empty() { return Bounds { low: 0, high: 255 } }

  // Whatever slowed all three stretches wasn't a stall, so an even bubble is held to the row's own
  // pace.
  slowing = max(stretches.map(stretch => stretch.slowing()).min_by(it => it) else 1.0, 1.0)
  own = stretches.map(stretch => stretch.scaled(slowing))
  if pace.lag < pace.bar and even_level(own) is some(level) {
    return mean(own.map(stretch => stretch.without_stall(level).part(1.0)))
  }

  // What quick paper skipped between two lines may be like any of those that were seen. A sudden
  // lurch may have skipped anything, which `find_damage` allows for.
  ranked = lines.sorted_by(darkness => darkness)
  skipped = Part { low: ranked[0], high: ranked[ranked.size - 1], size: pace.skipped }
  mean(stretches.map(stretch => stretch.part(stretch.caution() * pace.caution)) + [skipped])
}

// The least and the most that a part of a bubble can average.
type Part { low: F64, high: F64, size: F64 }

fn mean(parts: [Part]) -> Bounds {
  size = parts.sum(part => part.size)
  Bounds {
    low: rounded_down(parts.sum(part => part.low * part.size) / size),
    high: rounded_down(parts.sum(part => part.high * part.size) / size),
  }
}

// The lines that were scanned along a length of paper, and the part of it that's in the bubble.
// Lengths are in the lines that they'd have taken without the slip.
type Stretch { lines: List<F64>, length: F64, bubble: Span, is_middle: Bool }

// The first stretch is turned around, so that like the last, its lines lead out of the bubble.
fn cut(lines: [F64], passage: Passage, pace: Pace, from_leading: F64) -> List<Stretch> {
  top = pace.lag * from_leading
  places = [0.0, min(pace.lag, pace.bar), max(pace.lag, pace.bar), pace.bar + pace.lag]
  times = passage.bar_ends()
  var stretches = List<Stretch>()
  for k in 0..3 {
    length = places[k + 1] - places[k]
    var seen = copy lines[times[k]..times[k + 1]]
    var bubble = Span {
      start: max(top - places[k], 0.0),
      end: min(top + pace.bar - places[k], length),
    }

    if k == 0 {
      seen.reverse()
      bubble = Span { start: length - bubble.end, end: length - bubble.start }
    }

    if bubble.size() >= negligible and not seen.is_empty() {
      stretches.push(Stretch { lines: seen, length, bubble, is_middle: k == 1 })
    }
  }

  stretches
}

fn Stretch.slowing(self) -> F64 { F64(@lines.size) / @length }

fn Stretch.scaled(self, by: F64) -> Stretch {
  Stretch {
    ..self,
    length: @length * by,
    bubble: Span { start: @bubble.start * by, end: @bubble.end * by },
  }
}

// The darkness of the lines that were certainly in the bubble, if they're all alike.
fn even_level(stretches: [Stretch]) -> F64? {
  certain = stretches.flat_map(stretch => copy stretch.certain_lines())
  if certain.is_empty() { return none }
  level = certain.sum() / F64(certain.size)
  if certain.all(darkness => are_alike(darkness, level)) { level } else { none }
}

// The line at the bubble's edge is left out, since rounding may have put it on the wrong side.
fn Stretch.certain_lines(self) -> [F64] {
  if @is_middle { @lines } else { @lines.first_items(max(@bubble.lines().end - 2, 0)) }
}

// Noise, and being a sensor to one side, make the lines of an even mark differ by this much.
fn are_alike(a: F64, b: F64) -> Bool { (a - b).abs() <= 25.0 }

// If an even bubble's level lasts for about as many lines as it should, and the spare lines all
// come after that, then the stall was beside the bubble, and what it saw there doesn't count.
fn Stretch.without_stall(self, level: F64) -> Stretch {
  run = F64(@lines.find_where(darkness => not are_alike(darkness, level)) else @lines.size)
  rest = F64(@lines.size) - run
  if run > 1.5 * @length + 1.0 or rest < max(@length, run) { return self }
  kept = @bubble.lines().end
  Stretch { ..self, lines: @lines[..kept], length: F64(kept) }
}

// The pace comes from the rows around, and may be out by more, the worse this one slipped. So the
// paper is allowed to have needed only this part of the lines.
fn Stretch.caution(self) -> F64 { (1.0 / @slowing()).sqrt().clamp(0.7, 0.95) }

fn Stretch.part(self, caution: F64) -> Part {
  // The fewest lines that a unit of paper can have had. The paper above and below the bubble needed
  // its lines too.
  rate = caution * min(@slowing(), 1.0)
  possible = Span {
    start: rate * @bubble.start,
    end: F64(@lines.size) - rate * (@length - @bubble.end),
  }

  (low, high) = extremes(@lines, possible, rate * @bubble.size())
  Part { low, high, size: @bubble.size() }
}

// The means of the lightest and of the darkest `needed` lines in a span.
fn extremes(lines: [F64], possible: Span, needed: F64) -> (F64, F64) {
  var samples = List<Sample>()
  for at in possible.lines().start..possible.lines().end {
    samples.push(Sample { darkness: lines[at], share: possible.share_of(at) })
  }

  samples.sort_by(sample => sample.darkness)
  (mean_of_first(samples, needed), mean_of_first(samples.reversed(), needed))
}

// A line, and how much of it may have been in the bubble.
type Sample { darkness: F64, share: F64 }

fn mean_of_first(samples: [Sample], lines: F64) -> F64 {
  var total = 0.0, wanted = lines
  for sample in samples {
    share = min(sample.share, wanted)
    total += sample.darkness * share
    wanted -= share
  }

  total / lines
}
