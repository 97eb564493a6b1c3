import system { FakeLog, FakeStdout }

test "no writer is refused, even while the background is slow" {
  var stdout = FakeStdout.new()
  code = with Console = edit stdout, Log = FakeLog.new() { main() }
  expect code == 0
  expect stdout.out.contains(" charged = ") and not stdout.out.contains("refused")
}
