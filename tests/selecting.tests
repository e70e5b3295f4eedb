import swipe { Row }
import ./inbox { at, five_rows, mail, mails, slow_swipe }

test "the selection is read in the list's order, and shows in the views" {
  var list = five_rows(["d", "a", "b", "a"])
  expect list.selection() == ["a", "b", "d"]
  list.deselect("a")
  list.deselect("c")
  expect list.views().map(row => row.is_selected) == [false, true, false, true, false]
  list.clear_selection()
  expect list.selection().is_empty() and list.take_cues().is_empty()
}

test "selecting leaves the open row and the finger alone" {
  var list = five_rows([])
  slow_swipe(edit list, "b", 300, 190, 0)
  list.touch_down("b", at(100, 1000))
  list.select(each("a", "b"))
  list.deselect("b")
  list.clear_selection()
  expect list.open?.key == "b" and list.gesture() == :undecided
}

test "a key that's unlisted or removed can't be selected" {
  var list = five_rows(["z"])
  list.perform("a", :delete, 0s)
  if each(false, true) { _ = list.flush() }
  list.select("a")
  expect list.selection().is_empty()
  expect list.undo("a", 1s) or list.restore("a", 1s)
  list.set_rows(mails(["a", "z"]))
  expect list.selection().is_empty()
}

test "a row stays selected when it moves or changes, but not when it's left out" {
  var list = five_rows(["a", "b", "c"])
  list.set_rows([Row { ..mail("c"), width: 100, right: [] }, mail("a")])
  expect list.selection() == ["c", "a"]
  expect list.set_rows(mails(["b", "b"])) fails _
  list.set_rows(mails(["a", "b", "c"]))
  expect list.selection() == ["a", "c"] and list.take_cues().is_empty()
}
