import system { FakeLog, FakeStdout }

test "the demo reads three sheets, rejects two, and says whose the folded one is" {
  var stdout = FakeStdout.new()
  code = with Console = edit stdout, Log = FakeLog.new() { main() }
  expect code == 0
  expect stdout.out.utf8_lossy().lines() == [
    "sheet 1: ABCDEABCDEAB",
    "  number: 04729158",
    "sheet 2: EEDC-BAABCDE",
    "  number: 12345674",
    "sheet 3: CCABDEE?BBDC",
    "  number: incomplete (314-5926)",
    "  needs a person",
    "  review question 8",
    "sheet 4: rejected, wrong number of bars: 21 left and 22 right",
    "sheet 5: rejected, a fold hid part of a row, or two sheets were fed too close together",
    "  number: 27182815",
  ]
}
