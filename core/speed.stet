// Works out how fast a sheet went, in sensors for each line, from when its bars went by.

import ./layout { Layout }
import ./pace { Edge, least }
import ./timing { Passage }
import ./track { Lines }

pub type Speeds {
  // Stalls aside, the paper certainly went as fast as the first somewhere, and as slowly as the
  // second. On a steady feed they cross, and its speed is between them.
  pub readonly reached: F64 = 0.0,
  fell_to: F64 = F64.infinity(),
  // The length of paper that they were seen on.
  length: F64,
  // How far out a count of lines may be.
  pub readonly error: F64,
}

pub fn Speeds.of(rows: [Passage], layout: Layout) -> Speeds {
  // Rounding accounts for one line. Noise adds a little, and a tilt blurs the ends of a bar.
  lag = least(rows.map(row => F64(row.shortest_lag())))
  blur = lag * F64(layout.bar_width) / F64(layout.right_bar - layout.left_bar)
  length = F64((rows.size - 1) * layout.row_pitch + layout.bar_height)
  var speeds = Speeds { length, error: 1.25 + blur / 4.0 }
  for bars in [rows.map(row => row.left), rows.map(row => row.right)] {
    for run in runs_between_stalls(bars, layout) { speeds.add(run) }
  }

  speeds
}

// When the top or the bottom of a bar went by, and how far down the track it is.
type Tick { line: Int, place: Int }

// A lost row looks like a stall, and ends a run too.
fn runs_between_stalls(bars: [Lines], layout: Layout) -> List<List<Tick>> {
  times = Edge.new(bars, layout).times
  var runs: List<List<Tick>> = [[Tick { line: bars[0].start, place: 0 }]]
  for at, time in times {
    beside = max(times.get(at - 1) else 0.0, times.get(at + 1) else 0.0)
    if times.size > 1 and time > 1.25 * beside + 1.0 { runs.push([]) }
    row = (at + 1) / 2
    runs[runs.size - 1].push(
      if at % 2 == 0 {
        Tick { line: bars[row].end, place: row * layout.row_pitch + layout.bar_height }
      } else {
        Tick { line: bars[row].start, place: row * layout.row_pitch }
      }
    )
  }

  runs
}

// Short stretches show a quick swing, and long ones are hardly affected by rounding.
fn Speeds.add(edit self, run: [Tick]) {
  var apart = run.size - 1
  while apart > 0 {
    for at in apart..run.size {
      length = F64(run[at].place - run[at - apart].place)
      lines = F64(run[at].line - run[at - apart].line)
      @reached = max(@reached, length / (lines + @error))
      if lines > @error { @fell_to = min(@fell_to, length / (lines - @error)) }
    }

    apart /= 2
  }
}

pub fn Speeds.is_steady(self) -> Bool { @reached <= @fell_to }

// The least and the most that the speed can have been over this distance beyond the bars.
pub fn Speeds.beyond(self, distance: F64) -> (F64, F64) {
  if @is_steady() { return (@reached, @fell_to) }

  // At worst the bars were at the turn of a slow swing, and the speed changes like a parabola on
  // each side. Rounding hides some of that swing.
  part = distance / @length
  swing = @reached - @fell_to + @reached / 20.0
  change = swing * (2.0 * part + 4.0 / 3.0 * part * part)
  (@fell_to - change, @reached + change)
}
