import system { FakeLog, FakeStdout }

test "the demo finds the worn button and the stuck door contact" {
  var stdout = FakeStdout.new()
  code = with Console = edit stdout, Log = FakeLog.new() { main() }
  expect code == 0
  expect stdout.out.utf8_lossy().lines() == [
    "1s: button went on, confirmed after 0s",
    "1.2s: button went off, confirmed after 0s",
    "54.017675s: flagged: input 0 is worn",
    "70s: door closed went off, confirmed after 58ms",
    "70.1s: door open went on, confirmed after 62ms",
    "80s: door closed went on, confirmed after 54.75ms",
    "80.55475s: flagged: inputs 1 and 2 disagree",
    "83s: door open went off, confirmed after 53.75ms",
    "83.05375s: cleared: inputs 1 and 2 disagree",
    "button: 120 changes, now waits 12.5ms",
    "door closed: 2 changes, now waits 42.281ms",
    "door open: 2 changes, now waits 42.656ms",
  ]
}
