import system { FakeLog, FakeStdout }

test "the 0 is traced to what was folded, and the 6 to the pass that removed it" {
  var stdout = FakeStdout.new()
  code = with Console = edit stdout, Log = FakeLog.new() { main() }
  expect code == 0
  expect stdout.out.utf8_lossy().lines()
    == ["The 0 came from -, 2, 2.", "The 6 was certainly removed by prune."]
}
