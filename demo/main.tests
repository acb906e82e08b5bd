import system { FakeLog, FakeStdout }

test "the demo starts with the minimums, and reaches its goals" {
  var stdout = FakeStdout.new()
  code = with Console = edit stdout, Log = FakeLog.new() { main() }
  printed = stdout.out.utf8_lossy()
  expect code == 0
  expect printed.starts_with("wave 1: asked 10 small, 10 medium, 10 large; about $")
  expect printed.contains("; done\n")

  // The firms' true average is 50.2, and the goal is 3%.
  (_, after) = printed.cut_text("\nsales: ")
  bar = (after else "").words().list().first_items(3).filter_map(word => word.to_float())
  expect bar is [sales, margin] and (sales - 50.2).abs() <= margin <= 0.03 * sales
}
