// Taps on rows and on buttons, and actions that are run without a touch.
import swipe { Action, Command, Row }
import ./inbox {
  at, commands_by, delete, drag_through, flicked_open, heights, inbox_with, mail, mails, new_inbox,
  offers, offsets, opened, shaky_tap, tap_row,
}

test "a tap on a closed row is passed on, and a drag isn't" {
  var list = new_inbox()
  expect shaky_tap(edit list, "b", 0, x: 300) == "b"
  list.touch_down("b", at(300, 1000))
  expect list.touch_up(each(at(300, 1050, y: 11), at(289, 1050))) is none
  expect commands_by(edit list, 9000).is_empty()
}

test "a tap can wander both above and below where it landed" {
  var list = new_inbox()
  expect drag_through(edit list, "a", [at(300, 0), at(300, 40, y: -8), at(300, 120, y: 8)]) == "a"
}

test "a tap on a button runs its action, and closes the row" {
  var list = opened()
  expect shaky_tap(edit list, "a", 1000, x: each(216, 287)) is none
  expect commands_by(edit list, 2000) == ["flag a"] and offsets(list) == [0, 0, 0]
}

test "the second tap of a double tap on a button is a tap on the row" {
  var list = flicked_open(inbox_with([:clear, :flag]))
  expect tap_row(edit list, "a", 2000, x: 340) is none
  expect tap_row(edit list, "a", 2150, x: 340) == "a"
  expect commands_by(edit list, 9000) == ["clear a"]
}

test "a removal by a tap can be undone too" {
  var list = opened()
  expect shaky_tap(edit list, "a", 1000, x: each(288, 359)) is none
  expect commands_by(edit list, 6049).is_empty() and heights(list) == [0, 60, 60]
  expect commands_by(edit list, 6050) == ["delete a"]
}

test "a tap anywhere else only closes the open row" {
  var list = opened()
  (key, x) = each(("a", i32(215)), ("a", i32(360)), ("b", i32(300)))
  expect shaky_tap(edit list, key, 1000, x: x) is none
  expect commands_by(edit list, 9000).is_empty() and offsets(list) == [0, 0, 0]
}

test "a finger that leaves a button and comes back hasn't pressed it" {
  var list = opened()
  list.touch_down("a", at(320, 1000))
  list.touch_move(each(at(320, 1100, y: 20), at(300, 1100)))
  list.touch_up(at(320, 1500))
  expect commands_by(edit list, 9000).is_empty()
}

test "a press is for the row first touched" {
  var list = opened()
  list.touch_down("a", at(320, 1000))
  list.set_rows(mails(["b", "a"]))
  list.touch_up(at(320, 1100))
  expect commands_by(edit list, 9000) == ["delete a"]
}

test "an action can be run without a touch" {
  var list = opened()
  expect list.perform("b", :mark_read, 1s) and list.perform("c", :delete, 1s)
  expect not list.perform("c", :delete, 1s) and not list.perform("c", :flag, 1s)
  expect not list.perform("z", :flag, 1s) and not list.perform("a", :clear, 1s)
  expect commands_by(edit list, 1000) == ["mark_read b"] and list.open is none
  expect commands_by(edit list, 6000) == ["delete c"]
}

test "perform runs the left side's action if both sides have its id" {
  var list = new_inbox()
  list.set_rows([Row { ..mail("a"), left: [Action { ..delete, effect: :harmless }] }])
  expect list.perform("a", :delete, 0s)
  expect list.take_commands() == [Command { key: "a", action: :delete, effect: :harmless }]
  expect offers(list) == []
}

test "a row that's removed from under an armed swipe is only removed once" {
  var list = new_inbox()
  list.touch_down("a", at(340, 0))
  list.touch_move(at(40, 100))
  expect list.perform("a", :delete, 500ms)
  list.touch_up(at(40, 600))
  expect commands_by(edit list, 9000) == ["delete a"]
}

test "a finger that lands again without lifting presses what it saw" {
  // The row is held shut, or with flag from 300 to 330. Letting go puts delete under the finger.
  (x, command) = each((i32(300), ""), (i32(194), "flag a"))
  var list = opened()
  list.touch_down("a", at(100, 1000))
  list.touch_move(at(x, 1100))
  expect shaky_tap(edit list, "a", 2000, x: 320) is none
  expect commands_by(edit list, 9000).join(", ") == command
}

test "a tap on a row that's sliding open presses the button that's passing" {
  // Flag passes under x 325, and then delete stops there.
  var list = flicked_open(new_inbox(250ms))
  list.advance(each(40ms, 50ms))
  expect shaky_tap(edit list, "a", 50, x: 325) is none
  expect commands_by(edit list, 9000) == ["flag a"]
}
