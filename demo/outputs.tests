import system { FakeLog, FakeStdout }

test "each output answers for its own nodes, and refuses the other's" {
  var stdout = FakeStdout.new()
  code = with Console = edit stdout, Log = FakeLog.new() { main() }
  expect code == 0
  expect stdout.out.utf8_lossy().lines()
    == [`node 2 of tree 0 in "main.md"`, `node 1 of tree 1 belongs to another history, "html"`]
}
