import system { FakeLog, FakeStdout }

test "the picture has every seat of the five halls, and their labels" {
  var stdout = FakeStdout.new()
  code = with Console = edit stdout, Log = FakeLog.new() { main() }
  expect code == 0

  picture = stdout.out.utf8_lossy()
  expect picture.count("rotate(") == 450 + 80 + 240 + 76 + 80
  expect picture.contains(">Tenors</text>")
  expect picture.count("scale(0.25)") == 80 and picture.contains("that holds 162</text>")
}
