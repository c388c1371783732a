import system { FakeLog, FakeStdout }

test "the picture has every seat of the four halls, and their labels" {
  var stdout = FakeStdout.new()
  code = with Console = edit stdout, Log = FakeLog.new() { main() }
  expect code == 0

  picture = stdout.out.utf8_lossy()
  expect picture.count("rotate(") == 450 + 80 + 240 + 76
  expect picture.contains(">Tenors</text>")
}
