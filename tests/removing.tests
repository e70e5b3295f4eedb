// Removals, from the swipe to the undo or the delivery.
import swipe { Action, Removal, Row, Settings }
import ./inbox {
  Inbox, at, commands_by, heights, long_swipe, mail, mails, new_inbox, offsets, slow_swipe,
}

test "a long swipe runs an action that keeps its row at once, and closes the row" {
  var list = new_inbox()
  list.set_rows([
    mail("a"),
    Row { ..mail("b"), right: [Action { id: :clear, effect: :destructive }] },
  ])
  slow_swipe(edit list, "a", 20, 300, 0)
  long_swipe(edit list, "b", 1000)
  expect commands_by(edit list, 1700) == ["mark_read a", "clear b"]
  expect commands_by(edit list, 9000).is_empty()
  expect offsets(list) == [0, 0] and heights(list) == [60, 60] and list.undo_offers().is_empty()
}

test "a removed row collapses, and its removal is delivered once, when the grace period ends" {
  var list = new_inbox()
  long_swipe(edit list, "b")
  expect list.undo_offers()
    == [Removal { key: "b", action: :delete, deadline: 5700ms, keys: Frozen.of(["b"]) }]
  expect commands_by(edit list, 5699).is_empty() and heights(list) == [60, 0, 60]
  expect commands_by(edit list, 5700) == ["delete b"]
  expect commands_by(edit list, 99_000).is_empty() and list.undo_offers().is_empty()
}

test "undo brings a row back, and leaves the other removals alone" {
  var list = new_inbox()
  long_swipe(edit list, "a")
  long_swipe(edit list, "b", 1000)
  expect list.undo("a", 5699ms)
  expect not list.undo("a", 5699ms) and not list.undo("c", 5699ms)
  expect commands_by(edit list, 9000) == ["delete b"] and heights(list) == [60, 0, 60]
}

test "a late undo is refused, whether or not the removal has been taken" {
  var list = new_inbox()
  long_swipe(edit list, "a")
  expect not list.undo("a", 5700ms) and list.undo_offers().is_empty()
  expect commands_by(edit list, 0) == ["delete a"]
  expect not list.undo("a", 1s)
}

// Row "a" was removed at 0, and a frame has come just after its deadline.
fn overdue() -> Inbox {
  var list = new_inbox(250ms)
  expect list.perform("a", :delete, 0s)
  list.advance(5010ms)
  list
}

test "an undo that was pressed in time works after a frame that's past the deadline" {
  var list = overdue()
  expect list.undo_offers().is_empty() and not list.undo("a", 5000ms)
  expect list.undo("a", 4990ms)
  expect list.flush().is_empty()
  list.advance(5260ms)
  expect heights(list) == [60, 60, 60]
}

test "an undo that was pressed in time is refused once the removal is handed over" {
  var list = overdue()
  expect commands_by(edit list, 5010) == ["delete a"]
  expect not list.undo("a", 4990ms)
  expect list.flush().is_empty() and heights(list) == [0, 60, 60]
}

test "removing a row again after an undo starts a new grace period" {
  var list = new_inbox()
  long_swipe(edit list, "a")
  expect list.undo("a", 1s)
  long_swipe(edit list, "a", 2000)
  expect commands_by(edit list, 7699).is_empty()
  expect commands_by(edit list, 7700) == ["delete a"]
}

test "a removal is for the row first touched, however the list changes" {
  var list = new_inbox()
  list.touch_down("a", at(340, 0))
  list.set_rows(mails(["c", "b", "a"]))
  list.touch_move(at(40, 100, y: 70))
  list.set_rows(mails(["new", "a", "c"]))
  list.touch_up(at(40, 300, y: 70))
  list.set_rows(mails(["c"]))
  expect commands_by(edit list, 9000) == ["delete a"]
}

test "a swipe carries on through deliveries, an undo, a restore and a second finger" {
  var list = new_inbox()
  expect list.perform("b", :delete, 0s) and list.perform("c", :delete, 1s)
  list.touch_down("a", at(340, 4900))
  list.touch_move(at(40, 5000))
  expect commands_by(edit list, 5000) == ["delete b"]
  expect list.restore("b", 5010ms) and list.undo("c", 5020ms)
  list.touch_down("c", at(340, 5030, finger: 1))
  expect list.touch_up(at(340, 5040, finger: 1)) is none
  _ = list.take_cues()
  list.touch_up(at(40, 5200))
  expect commands_by(edit list, 99_000) == ["delete a"] and heights(list) == [0, 60, 60]
}

test "a row that's filtered out and back during its grace period is still collapsed" {
  var list = new_inbox()
  long_swipe(edit list, "a")
  list.set_rows([])
  list.set_rows(mails(["a"]))
  expect commands_by(edit list, 1000).is_empty() and heights(list) == [0]
}

test "a removed row can't be removed again while the caller still lists it" {
  var list = new_inbox()
  long_swipe(edit list, "a")
  long_swipe(edit list, "a", 1000)
  expect commands_by(edit list, 6000) == ["delete a"]
  list.set_rows(mails(["a", "b"]))
  long_swipe(edit list, "a", 7000)
  expect commands_by(edit list, 99_000).is_empty() and heights(list) == [0, 60]
}

test "a key that was dropped can come back as a new row" {
  var list = new_inbox()
  long_swipe(edit list, "a")
  is_dropped_first = each(false, true)
  if is_dropped_first { list.set_rows([]) }
  expect commands_by(edit list, 6000) == ["delete a"]
  if not is_dropped_first { list.set_rows([]) }
  list.set_rows(mails(["a"]))
  expect heights(list) == [60]
}

test "restore only brings back a row whose removal was delivered" {
  var list = new_inbox()
  long_swipe(edit list, "a")
  expect not list.restore("a", 1s) and not list.restore("b", 1s)
  expect commands_by(edit list, 6000) == ["delete a"]
  expect list.restore("a", 7s)
  expect commands_by(edit list, 99_000).is_empty() and heights(list) == [60, 60, 60]
}

test "flush delivers everything, even with an endless grace period" {
  var list = Inbox.new(Settings { grace: Duration.from_seconds(Int.max_value()) })
  list.set_rows(mails(["a", "b"]))
  long_swipe(edit list, "b")
  long_swipe(edit list, "a", 1000)
  expect list.flush().map(command => command.key) == ["b", "a"]
  expect list.flush().is_empty() and not list.undo("a", 2s)
}

test "with no grace period, a removal comes at once" {
  var list = Inbox.new(Settings { grace: 0s })
  list.set_rows(mails(["a"]))
  long_swipe(edit list, "a")
  expect list.undo_offers().is_empty() and commands_by(edit list, 700) == ["delete a"]
}

test "a flick back calls off a removal, even just after the finger wavered" {
  var list = new_inbox()
  list.touch_down("a", at(340, 0))
  for (x, ms) in [(i32(40), 100), (i32(40), 500), (i32(80), 530), (i32(45), 570)] {
    list.touch_move(at(x, ms))
  }

  list.touch_up(at(75, 600))
  expect commands_by(edit list, 9000).is_empty() and offsets(list) == [0, 0, 0]
}
