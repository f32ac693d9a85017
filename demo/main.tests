import system { FakeLog, FakeStdout }

test "brass is plated without a pilot in a tank that hasn't had it, or was refilled" {
  var stdout = FakeStdout.new()
  code = with Console = edit stdout, Log = FakeLog.new() { main() }
  expect code == 0

  printed = stdout.out.utf8_lossy()
  expect printed.contains("job 4: brass in tank B, production at 39 min, expect 25.00 ± 0.20")
  expect printed.contains("job 5: steel in tank A, pilot at 41 min")
  expect printed.contains("job 6: brass in tank A, production at 39 min")
}
