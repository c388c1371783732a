import system { FakeLog, FakeStdout }

test "the picture has every seat of the five halls, and their labels" {
  var stdout = FakeStdout.new()
  code = with Console = edit stdout, Log = FakeLog.new() { main() }
  expect code == 0

  picture = stdout.out.utf8_lossy()
  expect picture.count("rotate(") == 450 + 80 + 240 + 76 + 80 + 85
  expect picture.contains(">Tenors</text>")
  expect picture.count("scale(0.25)") == 80 + 85 and picture.contains("that holds 162</text>")

  // The closed-up room's back row ends 59.47 degrees from its middle.
  expect picture.contains("rotate(239.47) scale(0.25)") and picture.contains("closed up</text>")
}
