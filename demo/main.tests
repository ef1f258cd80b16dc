import system { FakeLog, FakeStdout }

test "the demo recovers its checkpoint" {
  var stdout = FakeStdout.new()
  code = with Console = edit stdout, Log = FakeLog.new() { main() }
  expect code == 0
  expect stdout.out.utf8_lossy().lines() == [
    "At the checkpoint: exposures 1 to 4 have [20000, 5000, 20000, 0] detections",
    "Later: exposures 1 to 4 have [20000, 5000, 20000, 20000] detections",
    "The next checkpoint failed: the flash didn't finish an operation",
    "After recovery: exposures 1 to 4 have [20000, 5000, 20000, 0] detections",
    "The feed resumes after change 65001",
  ]
}
