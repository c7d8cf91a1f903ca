import system { FakeLog, FakeStdout }

test "the broken link is blamed on its paragraph's lines" {
  var stdout = FakeStdout.new()
  code = with Console = edit stdout, Log = FakeLog.new() { main() }
  expect code == 0
  expect stdout.out.utf8_lossy().trim() == """
    error: no heading is called Tuning, at line 3 and line 4 (a guess)
    <nav> came from the pass 'add contents' (a guess)
    'Setup' became <a> and <h1> (a guess)
    '<!-- Check this with support. -->' was removed by the pass 'strip comments'
    'Unpack the kit, and then see' became <p> (a guess)
    '[Tuning] for the rest.' became <p> (a guess)
    'Usage' became <a> and <h1> (a guess)
    'Plug it in.' became <p> (a guess)
    """
}
