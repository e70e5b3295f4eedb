// Actions that reach several selected rows at once.
import swipe { Action, Removal, Row }
import ./inbox {
  Inbox, actions, at, commands_by, delete, drag_through, five_rows, heights, long_swipe,
  long_swipe_part, mail, mails, offers, offsets, open_row, tap_row,
}

fn without_three() -> Inbox {
  var list = five_rows(["d", "a", "b"])
  long_swipe(edit list, "b")
  list
}

test "one swipe removes the selected rows, with one offer" {
  var list = without_three()
  expect list.take_cues() == [:armed("b"), :committed("b")] and list.selection().is_empty()
  list.advance(825ms)
  expect heights(list) == [7, 7, 60, 7, 60] and offsets(list) == [0, -352, 0, 0, 0]
  expect list.undo_offers()
    == [Removal { key: "b", action: :delete, deadline: 5700ms, keys: Frozen.of(["a", "b", "d"]) }]
  expect commands_by(edit list, 5699).is_empty() and heights(list) == [0, 0, 60, 0, 60]
  expect commands_by(edit list, 5700) == ["delete a", "delete b", "delete d"]
  expect list.restore("a", 6s)
  expect commands_by(edit list, 7000).is_empty() and heights(list) == [60, 0, 60, 0, 60]
}

test "a group is undone or delivered whole, even with a row left out" {
  var list = without_three()
  list.advance(1s)
  list.set_rows(mails(["b", "c", "d", "e"]))
  list.advance(5710ms)
  if each(false, true) {
    expect commands_by(edit list, 5710) == ["delete a", "delete b", "delete d"]
    expect not list.undo("d", 5690ms)
  } else {
    expect list.undo(each("d", "a"), 5690ms) and not list.undo("b", 5690ms)
    list.advance(5835ms)
    expect heights(list) == [53, 60, 53, 60] and list.selection().is_empty()
  }

  expect list.flush().is_empty()
}

test "the group is the rows that stayed selected, in the order at the lift" {
  var list = five_rows(["a", "b", "c", "d"])
  long_swipe_part(edit list, "b", until: 300)
  list.set_rows(mails(["e", "d", "c", "b"]))
  list.select("e")
  list.deselect("c")
  list.select("c")
  list.select("d")
  long_swipe_part(edit list, "b", after: 300)
  list.touch_up(at(40, 700))
  expect offers(list) == ["b: d b until 5700"] and list.selection() == ["e", "c"]
}

test "a touched row that has left its group is acted on alone" {
  var list = five_rows(["a", "b", "c", "d"])
  is_selected_again = each(false, true)
  long_swipe_part(edit list, "b", until: 300)
  list.deselect("b")
  if is_selected_again { list.select("b") }
  long_swipe_part(edit list, "b", after: 300)
  list.touch_up(at(40, 700))
  expect offers(list) == ["b: b until 5700"] and list.selection() == ["a", "c", "d"]
}

// All five rows are selected, but only "a" and "b" have the usual Delete.
fn mixed_rows() -> Inbox {
  var list = five_rows(["a", "b", "c", "d", "e"])
  list.set_rows([
    mail("a"),
    mail("b"),
    Row { ..mail("c"), right: [Action { id: :flag, effect: :harmless }] },
    Row { ..mail("d"), right: [Action { ..delete, effect: :destructive }] },
    Row { ..mail("e"), right: [Action { ..delete, needs_tap: true }] },
  ])
  list
}

test "a swipe skips a row whose action is missing, has another effect or needs a tap" {
  var list = mixed_rows()
  long_swipe(edit list, "b")
  expect commands_by(edit list, 9000) == ["delete a", "delete b"]
  expect list.selection() == ["c", "d", "e"]
}

test "a swipe reaches a row whose buttons are too wide for a swipe of its own" {
  var list = five_rows(["a", "b"])
  right = actions([:delete, :flag, :snooze, :move, :unflag])
  list.set_rows([mail("a"), Row { ..mail("b"), right }])
  long_swipe(edit list, "a")
  expect offers(list) == ["a: a b until 5700"]
}

test "a button or a keyboard also reaches a row whose action needs a tap" {
  var list = mixed_rows()
  if each(false, true) {
    open_row(edit list, "b")
    tap_row(edit list, "b", 1000, x: 340)
  } else {
    expect list.perform("b", :delete, 1s)
  }

  expect commands_by(edit list, 9000) == ["delete a", "delete b", "delete e"]
  expect list.selection() == ["c", "d"]
}

test "an action is found anywhere on either side, even behind another with its id" {
  var list = five_rows(["a", "b"])
  other = each(Action { ..delete, effect: :harmless }, Action { ..delete, needs_tap: true })
  list.set_rows([Row { ..mail("a"), left: [other, delete], right: [] }, mail("b")])
  long_swipe(edit list, "b")
  expect offers(list) == ["b: a b until 5700"]
}

test "a flick only opens the touched row, whose button then goes to the group" {
  var list = five_rows(["a", "b"])
  drag_through(edit list, "b", [at(340, 0), at(40, 80)])
  expect commands_by(edit list, 1000).is_empty() and offsets(list) == [0, -144, 0, 0, 0]
  expect list.selection() == ["a", "b"]
  if each(false, true) {
    tap_row(edit list, "b", 1000, x: 250)
    expect commands_by(edit list, 1050) == ["flag a", "flag b"] and list.selection().is_empty()
  } else {
    tap_row(edit list, "c", 1000, x: 250)
    expect list.flush().is_empty() and list.selection() == ["a", "b"]
  }

  expect list.open is none and offers(list).is_empty()
}

test "a row outside the selection goes alone, and offers stay oldest first" {
  var list = five_rows(["a", "b"])
  long_swipe(edit list, "c")
  expect list.selection() == ["a", "b"] and list.perform("b", :delete, 1s)
  expect offers(list) == ["c: c until 5700", "b: a b until 6000"]
  expect list.flush().map(command => "{command.action} {command.key}")
    == ["delete c", "delete a", "delete b"]
}

test "a row that's selected just after a landing isn't in its group" {
  var list = five_rows(["b"])
  list.advance(0s)
  list.select("a")
  list.touch_down("b", at(340, 0))
  list.select("c")
  list.touch_down("c", at(340, 0, finger: 1))
  list.touch_move(at(40, 100))
  list.touch_up(at(40, 300))
  expect offers(list) == ["b: a b until 5300"]
}
