import system { FakeLog, FakeStdout }

test "the broken link is blamed on the included file's line" {
  var stdout = FakeStdout.new()
  code = with Console = edit stdout, Log = FakeLog.new() { main() }
  expect code == 0
  expect stdout.out.utf8_lossy() == "part.md:2: broken link\n"
}
