import system { FakeLog, FakeStdout }

test "the demo shows its progress, a picture and two predictions" {
  set_time_limit(120s)
  var stdout = FakeStdout.new()
  code = with Console = edit stdout, Log = FakeLog.new() { main() }
  expect code == 0

  printed = stdout.out.utf8_lossy()
  expect printed.contains("     500      100          1.0")
  expect printed.lines().count(line => line.starts_with("|")) == picture_height
  expect printed.count("with support") == 2
}
