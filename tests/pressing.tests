// Long presses.
import swipe { Row, Settings }
import ./inbox { at, drag_through, five_rows, mail, offsets, open_row, tap_row }

const pressing = Settings { long_press: 500ms }

test "a long press selects a row, and taps then add rows and take them away" {
  var list = five_rows([], pressing)
  list.touch_down("b", at(340, 0))
  expect list.next_wake() == 500ms
  list.advance(499ms)
  expect list.selection().is_empty()
  list.advance(500ms)
  expect list.selection() == ["b"] and list.take_cues() == [:selected("b")]
  expect list.gesture() == :idle and list.next_wake() is none
  list.touch_move(at(40, 800))
  expect offsets(list) == [0, 0, 0, 0, 0]
  expect list.touch_up(at(40, 1200)) is none and list.flush().is_empty()

  for index, key in ["d", "a"] {
    expect tap_row(edit list, key, 2000 + 100 * index) is none
    expect list.take_cues() == [:selected(key)]
  }

  expect list.selection() == ["a", "b", "d"]
  for index, key in ["a", "b", "d"] {
    expect tap_row(edit list, key, 3000 + 100 * index) is none
    expect list.take_cues() == [:deselected(key)]
  }

  expect list.selection().is_empty() and tap_row(edit list, "c", 4000) == "c"
}

test "a short press, a scroll and a late tap aren't long presses" {
  var list = five_rows([], pressing)
  list.touch_down("b", at(340, 0))
  expect list.touch_up(at(340, 499)) == "b"
  drag_through(edit list, "b", [at(340, 1000), at(340, 1100, y: 30), at(340, 2000, y: 30)])
  expect list.selection().is_empty()
  list.advance(4s)
  list.touch_down("b", at(340, 3000))
  expect list.next_wake() == 4500ms and list.touch_up(at(340, 3080)) == "b"
}

test "long presses are off by default" {
  var list = five_rows([])
  list.touch_down("b", at(340, 0))
  expect list.next_wake() is none and list.touch_up(at(340, 2000)) == "b"
}

test "a long press can wander within the slop, and needs no frame before its lift" {
  var list = five_rows([], pressing)
  list.touch_down("b", at(340, 0))
  list.touch_move(at(330, 100, y: 10))
  expect list.touch_up(at(330, 500)) is none and list.selection() == ["b"]
}

test "a finger that rests on a selected row is a tap" {
  var list = five_rows(["b"], pressing)
  drag_through(edit list, "b", [at(340, 0), at(340, 2000)])
  expect list.take_cues() == [:deselected("b")]
}

test "a finger that lands while a row is open selects nothing" {
  var list = five_rows([], pressing)
  open_row(edit list, "b")
  drag_through(edit list, each("a", "b"), [at(100, 1000), at(100, 3000)])
  expect list.selection().is_empty() and list.open is none
}

test "a finger that the list has let go of selects nothing" {
  var list = five_rows([], pressing)
  list.touch_down("b", at(340, 0))
  match each(0..3) {
    0 => list.touch_cancel(at(340, 100))
    1 => list.close(100ms)
    else => list.set_rows([Row { ..mail("b"), width: 400 }])
  }

  list.advance(1s)
  expect list.selection().is_empty()
}

test "a long press on a row that the caller has since selected gives no cue" {
  var list = five_rows([], pressing)
  list.touch_down("b", at(340, 0))
  list.select("b")
  expect list.touch_up(at(340, 600)) is none
  expect list.selection() == ["b"] and list.take_cues().is_empty()
}

test "another finger can land once a long press is over" {
  var list = five_rows([], pressing)
  list.touch_down("b", at(340, 0))
  for (key, ms) in [("c", 400), ("d", 500)] {
    list.touch_down(key, at(100, ms, finger: 1))
    list.touch_up(at(100, ms + 50, finger: 1))
  }

  expect list.touch_up(at(340, 600)) is none and list.selection() == ["b", "d"]
}
