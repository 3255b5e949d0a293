import system { FakeLog, FakeStdout }

test "the demo drops the wrong hint, and finds noon's block" {
  var stdout = FakeStdout.new()
  code = with Console = edit stdout, Log = FakeLog.new() { main() }
  printed = stdout.out.utf8_lossy()
  expect code == 0
  expect printed.contains("contradicts observation 3: at most 40000 at 600000\n")
  expect printed.count("Read ") == 9
  expect printed.contains("Noon begins after record 253000, and no later than record 254000\n")
}
