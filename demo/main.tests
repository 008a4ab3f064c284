import system { FakeLog, FakeStdout }

test "the message crosses all but the weakest path" {
  var stdout = FakeStdout.new()
  code = with Console = edit stdout, Log = FakeLog.new() { main() }
  printed = stdout.out.utf8_lossy()
  expect code == 0
  expect printed.count(message) == 6
  expect printed.lines()[7].starts_with("-6 dB") and printed.lines()[7].contains("stalled")
}
