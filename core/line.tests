fn plain_find_paper(line: [u8]) -> Extent? {
  var starts = List<Int>()
  for at in 0..line.size - 2 {
    if line[at] > 127 and line[at + 1] > 127 and line[at + 2] > 127 { starts.push(at) }
  }

  Extent { left: try starts.first(), right: (try starts.last()) + 3 }
}

test "dust on the backing and ink on the page don't move the paper's edges" {
  line: List<u8> = [0, 255, 255, 127, 128, 128, 128, 0, 0, 200, 200, 200, 200, 9, 255]
  expect find_paper(line) == Extent { left: 4, right: 13 }
  expect find_paper(line[..6]) is none
  expect find_paper([]) is none
}

test "the shortest run is found at every place in a line" {
  for size in [3, 63, 64, 65, 66, 126, 127, 200] {
    for left in 0..=size - 3 {
      var line = List.filled(size, u8(127))
      line[left..left + 3].fill(128)
      expect find_paper(line) == Extent { left, right: left + 3 }
    }
  }
}

test "the edges are those that a plain search finds" (stretches: List<(u8, u8)>) {
  var line = List<u8>()
  for (size, brightness) in stretches { line.grow_by(size, brightness) }
  expect find_paper(line) == plain_find_paper(line)
}

test "the sums are the plain ones, at every width and up to the line's end" {
  line = List.filled_by(150, at => u8.wrap(at * at * 7 + at))
  for width in 1..=line.size {
    starts = List.filled_by(line.size - width + 1, start => start)
    var sums = List.filled(starts.size, u32(0))
    sum_darkness(line, starts, width, edit sums)
    for start in starts {
      expect sums[start] == line[start..start + width].sum(byte => 255 - Int(byte))
    }
  }
}
