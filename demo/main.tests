import system { FakeLog, FakeStdout }

test "the demo rejoins an edited table, and shows a contradiction, its sifting and an invented row" {
  var stdout = FakeStdout.new()
  expect (with Console = edit stdout, Log = FakeLog.new() { main() }) == 0
  printed = stdout.out.utf8_lossy()
  expect printed.contains("3      ink      4         Ann       9 Ash Ln  5.50")
  expect printed.contains("rows 2 and 4 break customer -> address")
  expect printed.contains("For Bob, 7 Oak Rd has 1 vote and 7 Oak St has 1 vote.")
  expect printed.contains("row 4 is overruled: its address differs from row 2's")
  expect printed.contains("3      pen      2         Ann       4 Elm St  3.00")
}
