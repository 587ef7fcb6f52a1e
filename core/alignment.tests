test "the paper's width may be out by a quarter of a bubble's, or by 2 sensors if that's more" {
  (bubble_width, allowed) = each((24, 6), (4, 2))
  layout = Layout { ..Layout.a4(), bubble_width }
  for excess in -8..=8 {
    extent = Extent { left: 100, right: 100 + layout.paper_width + excess }
    expect Alignment.new(layout).centered_in(extent, layout)?.left
      == if excess.abs() <= allowed { 100 + excess / 2 } else { none }
  }
}

test "a squeezed line has each of the page's positions within a sensor of where it lies" {
  layout = Layout { ..Layout.a4(), sensors: 250, paper_width: 200 }
  line = List.filled_by(250, sensor => u8(sensor))
  page = Extent { left: 10, right: 210 + each(0..20) }
  view = Alignment {
    tolerance: 2,
    most_stretch: 20,
    sides: page,
    is_odd_line: each(true, false),
  }.squeezed(line, layout)

  expect view.size == 200
  for at, sensor in view {
    expect (F64(sensor) - 10.0 - F64(at * page.size()) / 200.0).abs() < 1.0
  }
}
