import system { FakeLog, FakeStdout }

test "the demo runs three actions, and the undone removal isn't one of them" {
  var stdout = FakeStdout.new()
  code = with Console = edit stdout, Log = FakeLog.new() { main() }
  printed = stdout.out.utf8_lossy()
  expect code == 0
  expect printed.lines().filter_map(line => line.strip_prefix("  run: "))
    == ["flag on mail 2", "toggle_read on mail 1", "delete on mail 1"]

  expect printed.contains("|its way, and arrives on Monday      [Flag......][Delete....]|")
  expect printed.contains("Mail 3 deleted. Undo?")
}
