import system { FakeLog, FakeStdout }

test "the demo reads three sheets and rejects the damaged one" {
  var stdout = FakeStdout.new()
  code = with Console = edit stdout, Log = FakeLog.new() { main() }
  expect code == 0
  expect stdout.out.utf8_lossy().lines() == [
    "sheet 1: ABCDEABCDEAB",
    "sheet 2: EEDC-BAABCDE",
    "sheet 3: CCABDEE?BBDC",
    "  review question 8",
    "sheet 4: rejected, wrong number of bars: 5 left and 6 right",
  ]
}
