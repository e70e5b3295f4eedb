// The longest lists and the widest rows.
import swipe { Row }
import ./inbox { Inbox, at, commands_by, mail }

test "every row of a long list can be removed at once" {
  keys = List.filled_by(50_000, index => "{index}")
  var list = Inbox.new()
  list.set_rows(keys.map(key => mail(key)))
  for key in keys { expect list.perform(key, :delete, 0s) }
  expect list.undo("7", 1s)
  expect commands_by(edit list, 5000) == keys.filter(key => key != "7").map(key => "delete {key}")
  expect list.views().filter(row => row.height > 0).map(row => row.key) == ["7"]
}

test "the widest row can be swiped from one end of the coordinates to the other" {
  widest = Int(i32.max_value())
  var list = Inbox.new()
  list.set_rows([Row { ..mail("a"), width: widest, height: widest }])
  list.touch_down("a", at(i32.max_value(), -500))
  list.touch_move(at(i32.min_value(), -400))
  expect list.view("a")?.offset == -widest
  list.touch_up(at(i32.min_value(), 0))
  list.advance(125ms)
  expect list.view("a")?.height == widest / 8
  expect commands_by(edit list, 5000) == ["delete a"]
}

test "the widest row can be swiped from wide open, through shut, to the end of its other side" {
  widest = Int(i32.max_value())
  var list = Inbox.new()
  list.set_rows([Row { ..mail("a"), width: widest }])
  list.touch_down("a", at(i32.min_value(), 0))
  list.touch_up(at(i32.max_value(), 100))
  list.touch_down("a", at(i32.max_value(), 100))
  list.touch_move(at(i32.min_value(), 100))
  expect list.view("a")?.offset == 9 - widest
  list.touch_up(at(i32.min_value(), 300))
  expect commands_by(edit list, 5300) == ["mark_read a", "delete a"]
}
