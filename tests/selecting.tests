// Selecting rows by calls and by taps.
import swipe { Row }
import ./inbox { at, five_rows, mail, mails, open_row, tap_row }

test "the selection is read in the list's order, and shows in the views" {
  var list = five_rows(["d", "a", "b", "a"])
  expect list.selection() == ["a", "b", "d"]
  list.deselect("a")
  list.deselect("c")
  expect list.views().map(row => row.is_selected) == [false, true, false, true, false]
  list.clear_selection()
  expect list.selection().is_empty() and list.take_cues().is_empty()
}

test "selecting leaves the open row and the finger alone" {
  var list = five_rows([])
  open_row(edit list, "b")
  list.touch_down("b", at(100, 1000))
  list.select(each("a", "b"))
  list.deselect("b")
  list.clear_selection()
  expect list.open?.key == "b" and list.gesture() == :undecided
}

test "a key that's unlisted or removed can't be selected" {
  var list = five_rows(["z"])
  list.perform("a", :delete, 0s)
  if each(false, true) { _ = list.flush() }
  list.select("a")
  expect list.selection().is_empty()
  expect list.undo("a", 1s) or list.restore("a", 1s)
  list.set_rows(mails(["a", "z"]))
  expect list.selection().is_empty()
}

test "a row stays selected when it moves or changes, but not when it's left out" {
  var list = five_rows(["a", "b", "c"])
  list.set_rows([Row { ..mail("c"), width: 100, right: [] }, mail("a")])
  expect list.selection() == ["c", "a"]
  expect list.set_rows(mails(["b", "b"])) fails _
  list.set_rows(mails(["a", "b", "c"]))
  expect list.selection() == ["a", "c"] and list.take_cues().is_empty()
}

test "while any row is selected, a tap selects or deselects its row" {
  var list = five_rows(["b"])
  expect tap_row(edit list, "d", 0) is none and list.selection() == ["b", "d"]
  expect tap_row(edit list, "b", 100) is none and tap_row(edit list, "d", 200) is none
  expect tap_row(edit list, "c", 300) == "c" and list.selection().is_empty()
  expect list.take_cues() == [:selected("d"), :deselected("b"), :deselected("d")]
}

test "a tap goes by the selection when it lifts" {
  var list = five_rows([])
  list.touch_down("a", at(100, 0))
  list.select("b")
  expect list.touch_up(at(100, 50)) is none and list.selection() == ["a", "b"]
  list.touch_down("a", at(100, 100))
  list.clear_selection()
  expect list.touch_up(at(100, 150)) == "a" and list.selection().is_empty()
}

test "a tap that closes a row doesn't change the selection" {
  var list = five_rows(["a", "b"])
  open_row(edit list, "b")
  expect tap_row(edit list, each("a", "b", "c"), 1000) is none
  expect list.open is none and list.selection() == ["a", "b"]
  expect list.take_cues() == [:opened("b")]
}
