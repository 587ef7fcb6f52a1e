// Works out which sensors each part of the page is under.
//
// The paper's edges show that in every line, but they may be nicked or trimmed. A nick moves only
// one of them, and the bars show how much is missing from each. The line also crosses a tilted page
// at a slant, which stretches it over more sensors.

import ./layout { Layout }
import ./line { Extent, bar_misfit, is_dark_at }

table Side | other: Side {
  left     | :right
  right    | :left
}

// A form is rigid if a row of tilt stretches it by less than a sensor, as the A4 form is. Any other
// may seem to have a range of widths, so one side says less about the other.
// - `trusts_edges`: edges that are the right distance apart need no bar to bear them out. A stretch
//   could be hiding a trim.
// - `checks_both_sides`: a bar that fits shows that the other side is in place too.
// - `fit_error`: by how many sensors a side may still be out, once its bar has fitted.
table Form | trusts_edges: Bool | checks_both_sides: Bool | fit_error: Int {
  rigid    | true               | true                    | 0
  stretchy | false              | false                   | 1
}

pub type Alignment {
  // How far out the paper's width may be.
  tolerance: Int,
  // The most sensors that a tilt of a row adds. It's 0 if the form is rigid.
  most_stretch: Size,
  // Where the paper's edges would be if they were sound, once both have been seen. They drift if
  // the sheet is tilted.
  pub readonly sides: Extent? = none,
  // The paper's width where it isn't nicked, and how much has been trimmed from each side there. On
  // a tilted sheet, rounding makes that width one less in some lines.
  usual_width: Int = 0,
  trims: Trims = Trims {},
  left_fit: Fit = Fit {},
  right_fit: Fit = Fit {},
  // By how many sensors the sides may be out, until sound edges or a bar bear them out.
  unsure_by: Int = 0,
  // The most that they were found to be out, when it was too late for some of a row.
  late_by: Int = 0,
  // Whether the page moved in the last line that showed a nick.
  has_drifted: Bool = false,
  is_odd_line: Bool = false,
}

// They're negative where the paper is too wide.
type Trims { left: Int = 0, right: Int = 0 }

// How well one side's bars fit the page.
type Fit {
  // How far the bar's ends were from their places in the last line, and in how many lines running.
  misfit: Extent? = none,
  lines: Size = 0,
  // Whether a bar has borne this side out, and how many lines of rows have gone by since.
  has_fitted: Bool = false,
  unchecked_lines: Size = 0,
}

pub fn Alignment.new(layout: Layout) -> Alignment {
  slope = F64(layout.row_pitch) / F64(layout.right_bar - layout.left_bar)
  stretch = F64(layout.paper_width) * ((1.0 + slope * slope).sqrt() - 1.0)
  most_stretch = if stretch < 1.0 { 0 } else { stretch.ceil().to_int_clamped(0, layout.sensors) }
  Alignment { tolerance: width_tolerance(layout), most_stretch }
}

// Enough for blurred edges, unless a trim that deep could put a turned sheet's bars on the tracks.
fn width_tolerance(layout: Layout) -> Int {
  if layout.asymmetry() <= layout.bar_width { return layout.edge_tolerance() }
  min(layout.edge_tolerance(), 2 * (layout.asymmetry() - layout.bar_width / 2 - 1))
}

fn Alignment.form(self) -> Form {
  if @most_stretch == 0 { :rigid } else { :stretchy }
}

fn Alignment.fit_on(self, side: Side) -> edit Fit {
  if side is :left { @left_fit } else { @right_fit }
}

// The widest that sound paper can seem. Rounding alone can add a sensor to a rigid form.
fn Alignment.widest(self, layout: Layout) -> Int { layout.paper_width + max(@most_stretch, 1) }

fn Alignment.is_sound(self, paper: Extent, layout: Layout) -> Bool {
  layout.paper_width <= paper.size() <= @widest(layout)
}

// Where the paper's edges would be without the trims.
fn Alignment.untrimmed(self, paper: Extent) -> Extent {
  Extent { left: paper.left - @trims.left, right: paper.right + @trims.right }
}

// Takes the next line and where the paper is in it, and returns whether that's its whole width.
pub fn Alignment.follow(edit self, line: [u8], paper: Extent, layout: Layout) -> Bool {
  @is_odd_line = not @is_odd_line
  centered = @centered_in(paper, layout)
  if centered is some(middle) and @should_start_again(paper, layout) {
    @start_again(paper, middle, layout)
  }

  if centered is not none and (paper.size() - @usual_width).abs() <= 1 {
    @follow_edges(line, paper, layout)
  } else {
    @follow_past_nick(line, paper, layout)
  }

  centered is not none
}

// Where the page is if it's midway between the paper's edges, and the line shows its whole width.
fn Alignment.centered_in(self, paper: Extent, layout: Layout) -> Extent? {
  width = paper.size().clamp(layout.paper_width, layout.paper_width + @most_stretch)
  excess = paper.size() - width
  left = paper.left + excess / 2
  is_whole = excess.abs() <= @tolerance and 0 <= left <= layout.sensors - width
  if is_whole { Extent { left, right: left + width } } else { none }
}

// Whether to go by this line's edges afresh. The earlier ones may have been at a corner or a nick.
fn Alignment.should_start_again(self, paper: Extent, layout: Layout) -> Bool {
  is_sound = @is_sound(paper, layout)
  @sides is none
    or (@unsure_by > 0 and (is_sound or paper.size() > @usual_width))
    or (is_sound and paper.size() > @usual_width + 1)
}

// Paper of the wrong width is taken to be trimmed equally on both sides, until a bar shows better.
fn Alignment.start_again(edit self, paper: Extent, centered: Extent, layout: Layout) {
  @usual_width = paper.size()
  if @is_sound(paper, layout) {
    @trims = Trims {}
    @unsure_by = 0
  } else {
    @trims = Trims { left: paper.left - centered.left, right: centered.right - paper.right }
    @unsure_by = ((paper.size() - layout.paper_width).abs() + 1) / 2
  }
}

// The paper has its usual width in this line, so both of its edges are believed.
fn Alignment.follow_edges(edit self, line: [u8], paper: Extent, layout: Layout) {
  @usual_width = max(@usual_width, paper.size())
  @sides = @untrimmed(paper)
  is_trusted = @form().trusts_edges and @is_sound(paper, layout) and @trims == Trims {}
  if not is_trusted { @follow_bars(line, paper, layout) }
}

// The paper drifts slowly, so of two edges that disagree, the one that has hardly moved is
// believed. If it moves in two lines running, it's at the start of a nick too.
fn Alignment.follow_past_nick(edit self, line: [u8], paper: Extent, layout: Layout) {
  before = @sides else return
  seen = @untrimmed(paper)
  (by_left, by_right) = (seen.left - before.left, seen.right - before.right)

  // An edge that's off the sensors only seems not to move.
  is_left_steady = by_left.abs() <= 1 and paper.left > 0
  is_right_steady = by_right.abs() <= 1 and paper.right < layout.sensors
  drift = if is_left_steady { by_left } else { by_right }
  @has_drifted = is_left_steady != is_right_steady and drift != 0 and not @has_drifted
  if @has_drifted { @sides = before.moved(drift) }
  @follow_bars(line, paper, layout)
}

// Moves each side so that its bar is where the layout says.
fn Alignment.follow_bars(edit self, line: [u8], paper: Extent, layout: Layout) {
  before = @sides else panic("both edges have been seen")
  was_unsure = @unsure_by > 0
  var sides = before
  is_on_left_bar = @follow_bar(edit sides, :left, line, layout)
  is_on_right_bar = @follow_bar(edit sides, :right, line, layout)
  if is_on_left_bar or is_on_right_bar {
    @left_fit.unchecked_lines += 1
    @right_fit.unchecked_lines += 1
  }

  if sides == before { return }
  @sides = sides

  // An edge that was being followed is as far out in later lines.
  seen = @untrimmed(paper)
  if was_unsure or seen.left == before.left { @trims.left += before.left - sides.left }
  if was_unsure or seen.right == before.right { @trims.right += sides.right - before.right }
}

// Does that for one side, and returns whether there's ink on its track.
inline fn Alignment.follow_bar(
  edit self,
  edit sides: Extent,
  side: Side,
  line: [u8],
  layout: Layout,
) -> Bool {
  position = if side is :left { layout.left_bar } else { layout.right_bar }
  exact = F64(sides.left) + F64(position) * F64(sides.size()) / F64(layout.paper_width)
  at = exact.round().to_int() else panic("a position is finite")
  misfit = bar_misfit(line, at, layout.bar_width, min(@tolerance + 1, (layout.bar_width - 1) / 2))
  if @fit_on(side).shift_for(misfit, exact - F64(at)) is some(shift) {
    sides = @shifted(sides, side, shift, layout)
    @note_fit(side, shift, layout)
  }

  is_dark_at(line, at + layout.bar_width / 2)
}

// How far the side has to move to fit its bar, or none if this line doesn't show that. The bar's
// exact place is `rounding` past the one that it was looked for at.
fn Fit.shift_for(edit self, misfit: Extent?, rounding: F64) -> Int? {
  @lines = if misfit == @misfit { @lines + 1 } else { 1 }
  @misfit = misfit

  // Pencil may widen a bar, so it's enough that the ink covers its place.
  Extent { left, right } = try misfit
  shift = Int(0).clamp(min(left, right), max(left, right))

  // A tilted line only crosses part of a bar's top or bottom, so two lines have to agree. On a
  // stretched page, rounding alone can put a bar one sensor out for a few more.
  needed = if shift != 0 and (F64(shift) - rounding).abs() < 0.9 { 7 } else { 2 }
  if right - left >= -1 and @lines >= needed { shift } else { none }
}

// The other side only moves as far as it must, unless nothing has borne it out.
fn Alignment.shifted(self, sides: Extent, side: Side, shift: Int, layout: Layout) -> Extent {
  if @unsure_by > 0 or shift == 0 { return sides.moved(shift) }
  Extent { left, right } = sides.moved(shift)
  (narrowest, widest) = (layout.paper_width, @widest(layout))
  match side {
    :left => Extent { left, right: sides.right.clamp(left + narrowest, left + widest) }
    :right => Extent { left: sides.left.clamp(right - widest, right - narrowest), right }
  }
}

// Records what a side's bar has shown: how far out the page was, and that it's now in place.
fn Alignment.note_fit(edit self, side: Side, shift: Int, layout: Layout) {
  form = @form()
  edit fit = @fit_on(side)

  // A few lines, or one sensor, are within what any reading allows for.
  slight = 1 + (if fit.has_fitted { form.fit_error } else { 0 })
  is_late = shift.abs() > slight and fit.unchecked_lines > layout.bar_height / 4

  // A bar that pencil has widened only shows roughly where the page is.
  is_exact = fit.misfit is some(misfit) and misfit.size() <= 1
  if is_exact {
    fit.has_fitted = true
    fit.unchecked_lines = 0
    if form.checks_both_sides { @fit_on(side.other).unchecked_lines = 0 }
    @unsure_by = 0
  }

  if is_late { @late_by = max(@late_by, shift.abs()) }
}

// How far out a bubble's darkness may be, because the page wasn't where it was taken to be.
pub fn Alignment.error(self, layout: Layout) -> Int {
  (255 * max(@unsure_by, @late_by)).ceil_div(layout.bubble_width)
}

// The sensors that the page is under.
pub fn Alignment.page(self, layout: Layout) -> Extent? {
  sides = try @sides
  width = sides.size().clamp(layout.paper_width, layout.paper_width + @most_stretch)
  Extent { left: sides.left, right: sides.left + width }
}

// Whether a line has a sensor for each of the page's positions, and no more.
pub fn is_as_printed(page: Extent, layout: Layout) -> Bool {
  page.size() == layout.paper_width and 0 <= page.left and page.right <= layout.sensors
}

// The page's part of a line, with a byte for each of the layout's positions.
pub spec fn Alignment.view_of(self, line: [u8], layout: Layout) -> List<u8> {
  page = @page(layout) else return []
  if is_as_printed(page, layout) {
    line.slice(page.left, page.right) else []
  } else {
    @squeezed(line, layout)
  }
}

// Undoes the stretch, by leaving out sensors at even steps. Those differ in odd and even lines, so
// that a bubble is in the right place on average. Whatever is off the sensors is black.
pub fn Alignment.squeezed(self, line: [u8], layout: Layout) -> List<u8> {
  page = @page(layout) else panic("the page has been found")
  (width, stretch) = (layout.paper_width, page.size() - layout.paper_width)
  var view = List.filled(width, u8(0)), start = 0
  for left_out in 0..=stretch {
    quarters = 4 * left_out + (if @is_odd_line { 1 } else { 3 })
    end = if left_out == stretch { width } else { quarters * width / (4 * stretch) }
    shift = page.left + left_out
    (from, to) = (max(start, -shift), min(end, line.size - shift))
    if from < to { view[from..to].copy_from(line[from + shift..to + shift]) }
    start = end
  }

  view
}
