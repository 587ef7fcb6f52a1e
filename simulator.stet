// Prints a sheet, marks it in pencil, and feeds it past a simulated line of sensors. Use it to try
// a layout and its thresholds without a scanner. Distances are in sensors, down the page as well
// as across it.

pub module

import math { pi, tau }
import random
import ./core/layout { digit_rows }
import ./omr { Layout, Options }

pub const paper_brightness: u8 = 235
pub const ink_brightness: u8 = 25
const backing_brightness: u8 = 10

// The bubbles' outlines are printed in an ink that the sensors barely see.
const outline_brightness: u8 = 205

pub type Side = left | right

pub type Page { pub readonly layout: Layout, pub readonly height: Int, pixels: List<u8> }

// Prints an empty form.
pub fn Page.new(take layout: Layout) -> Page {
  track = (layout.rows - 1) * layout.row_pitch + layout.bar_height
  height = layout.top_margin + track + layout.bottom_margin
  pixels = List.filled(height * layout.paper_width, paper_brightness)
  columns = layout.columns()
  first_digit = columns.size - layout.grid_columns()
  var page = Page { layout, height, pixels }
  for row in 0..page.layout.rows {
    for side in Side.all { page.paint_bar(side, page.row_top(row), ink_brightness) }
    is_in_grid = row < page.layout.grid_rows()
    printed = if is_in_grid { columns[first_digit..] } else { columns[..first_digit] }
    for column in printed {
      page.paint_bubble(column, row, 1, outline_brightness)
      page.paint_bubble(column, row, 0, paper_brightness)
    }
  }

  page
}

pub fn Page.row_top(self, row: Int) -> Int { @layout.top_margin + row * @layout.row_pitch }

// Fills a bubble. A firm pencil has a darkness of about 200, and an erasure leaves about 70.
pub fn Page.mark(edit self, question: Int, choice: Int, darkness: u8 = 200) {
  require 0 <= question < @layout.question_rows() * @layout.blocks.size,
    0 <= choice < @layout.choices

  rows = @layout.question_rows()
  column = @layout.blocks[question / rows] + choice * @layout.bubble_pitch
  @paint_bubble(column, @layout.grid_rows() + question % rows, 0, 255 - darkness)
}

// Fills a bubble of the number grid.
pub fn Page.mark_digit(edit self, column: Int, digit: Int, darkness: u8 = 200) {
  require 0 <= column < @layout.grid_columns(), 0 <= digit < digit_rows

  grid = @layout.grid else panic("only a grid has columns")
  @paint_bubble(grid.first_column + column * grid.pitch, digit, 0, 255 - darkness)
}

// Fills in the grid from a digit for each column, or a dash to leave one empty.
pub fn Page.mark_number(edit self, number: Str, darkness: u8 = 200) {
  require number.size == @layout.grid_columns()
  require number.bytes.all(symbol => symbol.is_digit() or symbol == '-')

  for column, symbol in number.bytes {
    if symbol.to_digit(10) is some(digit) { @mark_digit(column, digit, darkness) }
  }
}

// Paints a bar's shape on a track: in ink to add a false bar, or in white to hide a true one.
pub fn Page.paint_bar(edit self, side: Side, top: Int, brightness: u8) {
  x = match side {
    :left => @layout.left_bar
    :right => @layout.right_bar
  }

  @paint(x, top, @layout.bar_width, @layout.bar_height, brightness)
}

// Paints as much of a rectangle as is on the page, to make a blot, a crease or a tear.
pub fn Page.paint(edit self, x: Int, y: Int, width: Int, height: Int, brightness: u8) {
  for down in max(y, 0)..min(y + height, @height) {
    for across in max(x, 0)..min(x + width, @layout.paper_width) {
      @pixels[down * @layout.paper_width + across] = brightness
    }
  }
}

// A bubble is an ellipse that just holds the rectangle that's read.
fn Page.paint_bubble(edit self, column: Int, row: Int, border: Int, brightness: u8) {
  middle_x = F64(column) + F64(@layout.bubble_width) / 2.0
  middle_y = F64(@row_top(row)) + F64(@layout.bar_height) / 2.0
  radius_x = 0.7 * F64(@layout.bubble_width) + F64(border)
  radius_y = 0.7 * F64(@layout.bar_height) + F64(border)
  for y in pixel(middle_y - radius_y)..=pixel(middle_y + radius_y) {
    rise = (F64(y) + 0.5 - middle_y) / radius_y
    if rise.abs() >= 1.0 { continue }
    reach = radius_x * (1.0 - rise * rise).sqrt()
    left = pixel(middle_x - reach + 0.5)
    @paint(left, y, pixel(middle_x + reach + 0.5) - left, 1, brightness)
  }
}

// The rollers lose their grip for some lines, once this far down the middle of the page.
pub data Stall { at: Int, lines: Size }

pub type Speed = F64 where 0.01 <= it <= 100.0

pub data Feed {
  // In degrees. If it's positive, the left edge arrives first.
  tilt: F64 where -45.0 <= it <= 45.0 = 0.0,
  // How far the middle of the page is to the right of the middle of the sensors.
  shift: Int = 0,
  // The distance that the paper moves for each line, which changes evenly down the page.
  first_speed: Speed = 1.0,
  last_speed: Speed = 1.0,
  // The speed also swings by this part of itself, and the swing repeats after this many rows.
  wobble: F64 where 0.0 <= it <= 0.9 = 0.0,
  wobble_rows: F64 where 0.1 <= it <= 1000.0 = pi,
  stalls: List<Stall> = [],
  // Each byte is off by up to this much.
  noise: u8 = 0,
  seed: Int = 0,
}

// Returns the sensors' bytes as the page goes by, with a little bare backing before it, and enough
// after it for the default `min_gap_lines`.
pub fn Page.scan(self, feed: Feed = Feed {}) -> List<u8> {
  var bytes = List<u8>(), rng = random.new(feed.seed)
  for travel in @travels(feed) { @scan_line(edit bytes, travel, feed) }
  if feed.noise > 0 {
    for edit byte in bytes {
      byte = u8((byte + rng.between(-Int(feed.noise), feed.noise)).clamp(0, 255))
    }
  }

  bytes
}

// How far down the middle of the page the sensors are, at each line.
fn Page.travels(self, feed: Feed) -> List<F64> {
  height = F64(@height)
  overhang = F64(@layout.paper_width) * feed.tilt.to_radians().tan().abs() / 2.0 + 4.0
  var travels = List<F64>(), travel = -overhang
  while travel < height + overhang {
    progress = (travel / height).clamp(0.0, 1.0)
    speed = feed.first_speed + (feed.last_speed - feed.first_speed) * progress
    phase = tau / feed.wobble_rows * travel / F64(@layout.row_pitch)
    step = speed * (1.0 + feed.wobble * phase.sin())
    stalled = feed.stalls.filter(stall => travel <= F64(stall.at) < travel + step)
    travels.grow_by(1 + stalled.sum(stall => stall.lines), travel)
    travel += step
  }

  travels.grow_by(Options {}.min_gap_lines, travel)
  travels
}

fn Page.scan_line(self, edit bytes: List<u8>, travel: F64, feed: Feed) {
  (sin, cos) = (feed.tilt.to_radians().sin(), feed.tilt.to_radians().cos())
  (width, height) = (F64(@layout.paper_width), F64(@height))
  down = travel - height / 2.0
  for sensor in 0..@layout.sensors {
    across = F64(sensor - feed.shift) + 0.5 - F64(@layout.sensors) / 2.0
    x = width / 2.0 + across * cos + down * sin
    y = height / 2.0 + down * cos - across * sin
    bytes.push(
      if 0.0 <= x < width and 0.0 <= y < height {
        @pixels[pixel(y) * @layout.paper_width + pixel(x)]
      } else {
        backing_brightness
      }
    )
  }
}

fn pixel(distance: F64) -> Int {
  distance.floor().to_int() else panic("a page's size is finite")
}
