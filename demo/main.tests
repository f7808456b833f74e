import system { FakeLog, FakeStdout }

test "the demo keeps its drift through the pause, and repeats only still frames" {
  var stdout = FakeStdout.new()
  code = with Console = edit stdout, Log = FakeLog.new() { main() }
  expect code == 0

  printed = stdout.out.utf8_lossy()
  expect printed.contains("   70s     23      200.0  1.000198\n")
  expect printed.contains("  130s   1439      200.0  1.000198\n")
  expect printed.count("is shown twice") == 6 and printed.count("00 is shown twice") == 6
  expect printed.ends_with("11994 written + 6 repeated = 11997 read + 0 dropped + 3 buffered\n")
}
