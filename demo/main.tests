import system { FakeLog, FakeStdout }

test "Ann gets her birds back, and only Bo's drafts are purged" {
  var stdout = FakeStdout.new()
  code = with Console = edit stdout, Log = FakeLog.new() { main() }
  printed = stdout.out.utf8_lossy()
  expect code == 0 and printed.count("purged") == 2 and printed.count("purged Bo's") == 2
  expect printed.contains("a scribble, in loss 2: spring/birds, deleted")
  expect printed.contains("a finished heron, in loss 1: spring/birds/heron.png, replaced")
  expect printed.count("taken back") == 2
  expect printed.contains("taken back as spring/birds/heron.png\n")
  expect printed.contains("taken back as spring/birds/wren.png\n")
  expect printed.contains("still listed: loss 2, spring/birds, 1024 bytes\n")
}
