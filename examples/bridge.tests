import system { FakeLog, FakeStdout }

test "the westbound cars get their turn, and then the rest cross together" {
  var stdout = FakeStdout.new()
  code = with Console = edit stdout, Log = FakeLog.new() { main() }
  expect code == 0
  printed = stdout.out.utf8_lossy()
  expect printed.lines().last_items(5) == [
    " 33s  west 1 crosses, until 41s",
    " 33s  west 2 crosses, until 41s",
    " 44s  east 7 crosses, until 52s",
    " 44s  Bo's bike crosses, until 56s",
    " 44s  east 8 crosses, until 52s",
  ]
}
