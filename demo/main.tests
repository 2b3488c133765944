import system { FakeLog, FakeStdout }

test "the demo rejoins an edited table, and shows a contradiction and an invented row" {
  var stdout = FakeStdout.new()
  expect (with Console = edit stdout, Log = FakeLog.new() { main() }) == 0
  printed = stdout.out.utf8_lossy()
  expect printed.contains("3      ink      4         Ann       9 Ash Ln  5.50")
  expect printed.contains("rows 2 and 4 break customer -> address")
  expect printed.contains("3      pen      2         Ann       4 Elm St  3.00")
}
