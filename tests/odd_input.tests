// Tiny layouts, and bytes that no real sheet would give.
import omr { Grid, Layout, Options, Position, Thresholds }
import random
import ./feeding { sheets_in }

// As tight as a layout can be, or nearly, with bubbles that may be wider than a vector.
fn random_layout(edit rng: random.Rng) -> Layout {
  (bar_width, bubble_width) =
    (rng.between(1, 5), rng.between(1, if rng.chance(0.8) { 4 } else { 70 }))
  (choices, left_bar) = (rng.between(1, 3), rng.between(3, 4))
  blocks: List<Position> =
    List.filled_by(rng.between(1, 2), at => left_bar + bar_width + at * choices * bubble_width)
  right_bar = left_bar + bar_width + blocks.size * choices * bubble_width
  paper_width = right_bar + bar_width + 3
  Layout {
    sensors: paper_width + rng.below(4),
    paper_width,
    left_bar,
    right_bar,
    bar_width,
    bar_height: 1,
    row_pitch: rng.between(2, 5),
    rows: rng.between(1, 3),
    top_margin: 1,
    bottom_margin: 1,
    blocks,
    choices,
    bubble_pitch: bubble_width,
    bubble_width,
  }
}

// Mostly paper with random bars and grays, so that some of it is read, and the rest is backing and
// junk.
fn random_bytes(edit rng: random.Rng, layout: Layout) -> List<u8> {
  var bytes = List<u8>(), left = false, right = false
  for _ in 0..300 {
    var line = List.filled(layout.sensors, u8(0))
    if rng.chance(0.9) {
      if rng.chance(0.4) { left = not left }
      if rng.chance(0.8) { right = left }
      edit paper = line[rng.between(0, layout.sensors - layout.paper_width)..][..layout.paper_width]
      paper.fill(255)
      if left { paper[layout.left_bar..][..layout.bar_width].fill(0) }
      if right { paper[layout.right_bar..][..layout.bar_width].fill(0) }
      paper[layout.blocks[0]..layout.right_bar].copy_from(
        rng.bytes(layout.right_bar - layout.blocks[0])
      )
    }

    bytes.extend(if rng.chance(0.02) { rng.bytes(layout.sensors) } else { line })
  }

  bytes
}

// Returns how many sheets were read.
fn check_stream(seed: Int, thresholds: Thresholds) -> Int {
  var rng = random.new(seed)
  layout = random_layout(edit rng)
  options = Options {
    thresholds,
    min_bar_lines: rng.between(1, 2),
    max_row_lines: rng.between(1, 9),
    min_gap_lines: if rng.chance(0.7) { 1 } else { rng.between(2, 3) },
    is_always_upright: true,
  }

  bytes = random_bytes(edit rng, layout)
  sheets = sheets_in(bytes, layout, options)
  expect sheets_in(bytes, layout, options, rng.between(1, 3 * layout.sensors)) == sheets
  for number, sheet in sheets {
    expect sheet.number == number
    if sheet.outcome is :read(reading) {
      expect reading.answers.size == layout.rows * layout.blocks.size
    }
  }

  sheets.count(sheet => sheet.outcome is :read(_))
}

test "any bytes give whole sheets, however they're cut" (seed: Int, thresholds: Thresholds) {
  _ = check_stream(seed, thresholds)
}

test "the random bytes do reach the code that reads a sheet" {
  var count = 0
  for seed in 0..200 { count += check_stream(seed, Thresholds {}) }
  expect count > 100
}

test "a layout that's slightly off is refused, or else can be read" (seed: Int) {
  var rng = random.new(seed)
  tight = random_layout(edit rng)
  layout = Layout {
    ..tight,
    left_bar: tight.left_bar + rng.between(-1, 1),
    right_bar: tight.right_bar + rng.between(-1, 1),
    paper_width: tight.paper_width + rng.between(-1, 1),
    bubble_pitch: tight.bubble_pitch + rng.below(2),
  }

  layout.check(is_always_upright: true) catch _ { return }
  bytes = random_bytes(edit rng, layout)
  options = Options { min_bar_lines: 1, min_gap_lines: 1, is_always_upright: true }
  expect not sheets_in(bytes, layout, options, chunk_size: 100).is_empty()
}

// One sheet of random grays, whose bars and gaps mostly take about 4 lines each.
fn jittery_sheet(edit rng: random.Rng, layout: Layout) -> List<u8> {
  var bytes = List<u8>()
  for stretch in 0..=2 * layout.rows {
    for _ in 0..(if rng.chance(0.9) { 4 } else { rng.between(1, 12) }) {
      var line = List.filled(layout.paper_width, u8(255))
      if stretch % 2 == 1 {
        line[layout.left_bar..layout.right_bar + layout.bar_width].fill(0)
      }

      line[layout.blocks[0]..layout.right_bar].copy_from(
        rng.bytes(layout.right_bar - layout.blocks[0])
      )
      line.grow_to(layout.sensors, 0)
      bytes.extend(line)
    }
  }

  bytes + List.filled(layout.sensors, u8(0))
}

test "a tight grid full of junk gets the same verdict however the bytes are cut" {
  var count = 0
  for seed in 0..300 {
    var rng = random.new(seed)
    tight = random_layout(edit rng)
    columns = rng.between(1, tight.blocks.size * tight.choices)
    grid = Grid {
      first_column: tight.blocks[0],
      pitch: tight.bubble_width,
      columns,
      has_check_digit: columns > 1,
    }

    layout = Layout { ..tight, row_pitch: 2, rows: rng.between(11, 18), grid }
    options = Options { min_bar_lines: 1, min_gap_lines: 1, is_always_upright: true }
    bytes = jittery_sheet(edit rng, layout) + random_bytes(edit rng, layout)
    sheets = sheets_in(bytes, layout, options)
    expect sheets_in(bytes, layout, options, rng.between(1, 3 * layout.sensors)) == sheets
    if sheets[0].outcome is :read(reading) {
      expect reading.candidate is not none
      expect reading.answers.size == (layout.rows - 10) * layout.blocks.size
      count += 1
    }
  }

  expect count > 50
}

// Sixteen sound rows with a 4 in the grid's only column, and then junk.
fn grid_then_junk(edit rng: random.Rng, layout: Layout) -> List<u8> {
  var bytes = List<u8>()
  for at in 0..33 {
    var line = List.filled(layout.sensors, u8(0))
    line[..layout.paper_width].fill(255)
    if at % 2 == 1 {
      for x in [layout.left_bar, layout.right_bar] { line[x..][..layout.bar_width].fill(0) }
    }

    if at == 9 { line[layout.blocks[0]..][..layout.bubble_width].fill(0) }
    bytes.extend(line)
  }

  bytes + random_bytes(edit rng, layout)[..rng.below(100) * layout.sensors]
}

test "junk below a grid may cost the number, but never changes it" {
  var count = 0
  for seed in 0..300 {
    var rng = random.new(seed)
    tight = random_layout(edit rng)
    grid = Grid { first_column: tight.blocks[0], pitch: 1, columns: 1, has_check_digit: false }
    layout = Layout { ..tight, row_pitch: 2, rows: rng.between(16, 24), grid }
    options = Options { min_bar_lines: 1, is_always_upright: true }
    bytes = grid_then_junk(edit rng, layout)

    // Only a sheet whose foot has gone by can have a number.
    for input in [bytes, bytes + List.filled(layout.sensors, u8(0))] {
      if sheets_in(input, layout, options)[0].candidate_number() is some(number) {
        expect number == "4"
        count += 1
      }
    }
  }

  expect count > 10
}
