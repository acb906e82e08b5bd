import system { FakeLog, FakeStdout }

test "the demo starts with the minimums, and reaches its goals" {
  var stdout = FakeStdout.new()
  code = with Console = edit stdout, Log = FakeLog.new() { main() }
  printed = stdout.out.utf8_lossy()
  expect code == 0
  expect printed.starts_with("wave 1: asked 10 small, 10 medium, 10 large; about $")
  expect printed.contains("; done\n")

  // The firms' true average is 50.2.
  (_, after) = printed.cut_text("\nsales: ")
  expect after?.cut(' ').0.to_float() is some(sales) and (sales - 50.2).abs() <= 0.5
}
