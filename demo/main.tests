import system { FakeLog, FakeStdout }

test "the demo reads three sheets and rejects the damaged one" {
  var stdout = FakeStdout.new()
  code = with Console = edit stdout, Log = FakeLog.new() { main() }
  expect code == 0
  expect stdout.out.utf8_lossy().lines() == [
    "sheet 1: ABCDEABCDEAB",
    "  number: 04729158",
    "sheet 2: EEDC-BAABCDE",
    "  number: 12345674",
    "sheet 3: CCABDEE?BBDC",
    "  number: incomplete (314-5926)",
    "  needs a person",
    "  review question 8",
    "sheet 4: rejected, wrong number of bars: 15 left and 16 right",
  ]
}
