import system { FakeLog, FakeStdout }

test "the demo reports the panel that it can't fill, and uses the mistake that it hears of" {
  var stdout = FakeStdout.new()
  code = with Console = edit stdout, Log = FakeLog.new() { main() }
  printed = stdout.out.utf8_lossy()
  expect code == 0
  expect printed.contains("no panel for \"rhythm\": the band has 0 of the 3 items needed\n")
  expect printed.contains(
    "expect: 50% like the answer; picked in 1 of 1 showing, so it counts as 62%"
  )
}
