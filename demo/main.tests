import system { FakeLog, FakeStdout }

test "each example gets its data back" {
  var stdout = FakeStdout.new()
  code = with Console = edit stdout, Log = FakeLog.new() { main() }
  printed = stdout.out.utf8_lossy()
  expect code == 0
  expect printed.contains("\nHello, world\n")
  expect printed.contains("among them: false\n+++ATH0\nstill connected\n\n233 symbols")
  expect printed.contains("233 symbols per strand\nrefused: ")
  expect printed.ends_with("missing: 0 to 1\nmissing: 3 to 3\n1000 bytes came back\n")
}
