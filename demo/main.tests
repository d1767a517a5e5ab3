import system { FakeLog, FakeStdout }

test "the marks turn a search for jaguar from cars to cats, and withdrawing them turns it back" {
  var stdout = FakeStdout.new()
  code = with Console = edit stdout, Log = FakeLog.new() { main() }
  expect code == 0

  blocks = stdout.out.utf8_lossy()
  lines = blocks.lines()
  expect lines.size == 15 and lines[1..5] == lines[11..15]
  expect lines[2] == "  0.29 Used coupes (jaguar 0.29)"
  expect lines[7..10].map(line => line.words().get(1) else "") == ["River", "Leopards", "Canopy"]
}
