import system { FakeLog, FakeStdout }

test "both channels get their data back" {
  var stdout = FakeStdout.new()
  code = with Console = edit stdout, Log = FakeLog.new() { main() }
  printed = stdout.out.utf8_lossy()
  expect code == 0
  expect printed.contains("\nHello, world\n")
  expect printed.ends_with("among them: false\n+++ATH0\nstill connected\n")
}
