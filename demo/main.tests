import system { FakeLog, FakeStdout }

test "the demo shows a hold, a fallback and the end of a trial" {
  var stdout = FakeStdout.new()
  code = with Console = edit stdout, Log = FakeLog.new() { main() }
  expect code == 0
  printed = stdout.out.utf8_lossy()
  expect printed.contains("  99999      2   3000   2800 trial\n")
  expect printed.contains("      -      6   2000   2000 trial\n")
  expect printed.contains(
    "    800      0   1500   1200 ending trial\n    900      0   1500   1500\n"
  )
}
