import system { FakeLog, FakeStdout }

test "the demo prints a verdict for each trace" {
  var stdout = FakeStdout.new()
  with Console = edit stdout, Log = FakeLog.new() { main() }
  expect stdout.out.utf8_lossy().lines() == [
    "lossy: FAILED: cycle 16 (event 4): a pop returned 9, which isn't the oldest value; the model held [8]",
    "overread: FAILED: cycle 12 (event 2): an empty queue was popped; the model held []",
    "overread, tolerated: passed: 3 events, peak occupancy 1 at cycle 10, 0 left in the queue, 1 underflow tolerated",
    "driven: passed: 1,000 events, peak occupancy 2 at cycle 1, 1 left in the queue",
  ]
}
