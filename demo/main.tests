import system { FakeLog, FakeStdout }

test "Ann gets her birds back, and only Bo's drafts are purged" {
  var stdout = FakeStdout.new()
  code = with Console = edit stdout, Log = FakeLog.new() { main() }
  printed = stdout.out.utf8_lossy()
  expect code == 0 and printed.count("purged") == 2 and printed.count("purged Bo's") == 2
  expect printed.contains("restored as spring/birds\n")
  expect printed.contains("restored as spring/birds/heron (restored 1).png\n")
}
