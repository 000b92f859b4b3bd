import system { FakeLog, FakeStdout }

test "the demo ends with the picture that it began with" {
  var stdout = FakeStdout.new()
  code = with Console = edit stdout, Log = FakeLog.new() { main() }
  expect code == 0

  output = stdout.out.utf8_lossy()
  lines = output.lines()
  expect lines.has("  mail: 960x1020 at (2400, 0) -> 720x840 at (720, 60)")
  expect lines[1..19] == lines.last_items(18)
}
