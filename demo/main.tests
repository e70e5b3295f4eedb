import system { FakeLog, FakeStdout }

test "the demo runs five actions, and the undone removals aren't among them" {
  var stdout = FakeStdout.new()
  code = with Console = edit stdout, Log = FakeLog.new() { main() }
  printed = stdout.out.utf8_lossy()
  expect code == 0
  expect printed.lines().filter_map(line => line.strip_prefix("  run: ")) == [
    "flag on mail 2",
    "toggle_read on mail 1",
    "delete on mail 1",
    "flag on mail 4",
    "flag on mail 3",
  ]

  expect printed.contains("|its way, and arrives on Monday      [Flag......][Delete....]|")
  expect printed.contains("Mail 3 deleted. Undo?")
  expect printed.contains("|>* 4. Tickets") and printed.contains("Mail 4, 3 deleted. Undo?")
}
