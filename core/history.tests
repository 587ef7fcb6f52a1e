import ./samples { small_layout }
import ./track { Lines }

fn gray_line(darkness: Int) -> List<u8> { List.filled(180, u8(255 - darkness)) }

test "a bubble's darkness is the mean of its own sensors and lines" {
  var history = History.new(small_layout(), 8)
  for line in 0..6 {
    var paper = gray_line(20)
    if line == 2 { paper[38..46].fill(55) }
    if line == 3 { paper[130..138].fill(0) }
    if line == 0 or line == 5 { paper.fill(0) }
    history.record(line, paper)
  }

  bar = Lines { start: 1, end: 5 }
  expect history.row(Passage { left: bar, right: bar }).darkness(small_layout())
    == [20, 65, 20, 20, 20, 20, 20, 49]
}

test "a tilted row is read later toward the later bar, wherever it is in the ring" {
  first = each(0..40)
  var history = History.new(small_layout(), 40)
  for line in 0..first + 40 { history.record(line, gray_line(max(line - first, 0))) }
  left = Lines { start: first, end: first + 3 }
  right = Lines { start: first + 37, end: first + 40 }
  expect history.row(Passage { left, right }).darkness(small_layout())
    == [5, 9, 12, 16, 22, 26, 29, 33]
  expect history.sums.size == 40 * 8
}
