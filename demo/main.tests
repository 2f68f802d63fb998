import system { FakeLog, FakeStdout }

test "the fad comes first, and the series with a gap is left out" {
  var stdout = FakeStdout.new()
  code = with Console = edit stdout, Log = FakeLog.new() { main() }
  output = stdout.out.utf8_lossy()
  expect code == 0 and output.starts_with("0.98 yo-yos")
  expect output.contains("1.00 crash   days 53 to 59") and not output.contains("kites")
}
