// Which drags open a row, and what closes it.
import swipe { DuplicateKey, OpenRow, Row, Settings }
import ./inbox {
  Inbox, Lapse, Spot, Verb, at, drag_through, inbox_with, mail, mails, new_inbox, offsets, open_row,
  opened, slow_swipe, steady,
}

test "a row follows the finger, and then rests open on its buttons" {
  var list = new_inbox()
  list.touch_down("b", at(300, 0))
  expect list.gesture() == :undecided
  list.touch_move(at(190, 100))
  expect list.gesture() == :swiping and offsets(list) == [0, -100, 0]
  expect list.view("b")?.buttons.map(button => button.width) == [50, 50]

  list.touch_up(at(190, 300))
  expect list.gesture() == :idle and list.open == OpenRow { key: "b", side: :right }
  expect offsets(list) == [0, -144, 0]
}

test "a swipe that just shows the buttons opens the row, however many there are" {
  count = each(1..=4)
  var list = inbox_with([each(Verb.clear, :delete, :snooze, :flag), :flag, :move, :unflag][..count])
  slow_swipe(edit list, "a", 340, i32(330 - 72 * count), 0)
  expect list.take_cues() == [:opened("a")]
}

test "opening a row closes the one before" {
  var list = opened()
  slow_swipe(edit list, "c", 50, 120, 1000)
  expect offsets(list) == [0, 0, 72]
}

test "scrolling from any row closes the open one, and opens none" {
  var list = opened()
  list.touch_down(each("a", "b"), at(200, 1000))
  list.touch_move(at(195, 1050, y: 30))
  expect list.gesture() == :scrolling and list.open is none
  list.touch_up(at(0, 1500, y: 30))
  expect offsets(list) == [0, 0, 0]
}

test "a swipe that's canceled or turns vertical leaves the row as it was" {
  var list = new_inbox()
  was_open = each(false, true)
  if was_open { open_row(edit list, "a") }
  list.touch_down("a", at(200, 1000))
  list.touch_move(at(80, 1100))
  if each(false, true) {
    list.touch_cancel(at(80, 1500))
  } else {
    list.touch_up(at(80, 1500, y: 200))
  }

  expect offsets(list) == [if was_open { -144 } else { 0 }, 0, 0]
}

test "a zigzag opens nothing if it's as tall as it ends up across" {
  (top, bottom, offset) = each((200, 400, 0), (245, 355, 0), (246, 354, -144))
  var list = new_inbox(250ms)
  drag_through(edit list, "a", [
    at(340, 0, y: 300),
    at(320, 100, y: 300),
    at(285, 400, y: i32(top)),
    at(230, 900, y: i32(bottom)),
    at(230, 1100, y: i32(bottom)),
  ])
  list.advance(2s)
  expect offsets(list) == [offset, 0, 0]
}

test "a swipe that shuts an open row never shows its other side, even after a rest" {
  var list = opened(250ms)
  list.touch_down("a", at(20, 1000))
  for report in steady([at(20, 1000), at(200, 1300), at(200, 1600), at(350, 1900)]) {
    list.touch_move(report)
    expect offsets(list)[0] <= 0
  }

  list.touch_up(at(350, 2100))
  expect list.open is none and offsets(list) == [0, 0, 0] and list.flush().is_empty()
}

test "a second finger is ignored" {
  var list = new_inbox()
  list.touch_down("a", at(300, 0))
  list.touch_down("b", at(300, 10, finger: 1))
  list.touch_move(at(190, 100))
  list.touch_move(at(100, 100, finger: 1))
  list.touch_up(at(100, 200, finger: 1))
  list.touch_cancel(at(100, 200, finger: 2))
  expect offsets(list) == [-100, 0, 0] and list.gesture() == :swiping
}

test "a finger that lands again starts over" {
  var list = new_inbox()
  list.touch_down("a", at(300, 0))
  list.touch_move(at(190, 100))
  open_row(edit list, "b", 1000)
  expect offsets(list) == [0, -144, 0]
}

test "closing the list, or touching a row that isn't in it, closes the open row" {
  var list = opened()
  if each(false, true) { list.close(1s) } else { open_row(edit list, "z", 1000) }
  expect offsets(list) == [0, 0, 0] and list.view("z") is none
}

test "a swipe stays with its row when the list reorders" {
  var list = new_inbox()
  list.touch_down("a", at(300, 0))
  list.touch_move(at(190, 100))
  list.set_rows(mails(["new", "c", "b"]) + [Row { ..mail("a"), height: 80 }])
  expect offsets(list) == [0, 0, 0, -100]
  list.touch_up(at(190, 300))
  list.set_rows(mails(["b", "a"]))
  expect offsets(list) == [0, -144]
}

test "a row that goes, changes width or loses its open side closes, and lets go of the finger" {
  var list = opened()
  list.touch_down("a", at(200, 1000))
  list.touch_move(at(150, 1100))
  a = mail("a")
  list.set_rows([each(mail("b"), Row { ..a, width: 100 }, Row { ..a, right: [] })])
  list.touch_up(at(150, 1500))
  expect list.open is none and offsets(list) == [0]
}

test "rows that share a key are refused, and nothing changes" {
  var list = opened()
  expect list.set_rows(mails(["x", "y", "z", "y"])) fails DuplicateKey { first: 1, second: 3 }
  expect offsets(list) == [-144, 0, 0]
}

test "flick_speed says which short swipes open a row, and which close it" {
  (ms, is_flick) = each((200, true), (250, false))
  var list = Inbox.new(Settings { flick_speed: 100, animation: 0s })
  list.set_rows(mails(["a"]))
  was_open = each(false, true)
  if was_open { open_row(edit list, "a") }
  drag_through(edit list, "a", [at(100, 1000), at(if was_open { 120 } else { 80 }, 1000 + ms)])
  expect (list.open is not none) == (was_open != is_flick)
}

test "slop says whether a finger twitched or flicked back" {
  (slop, offset) = each((4, 0), (5, -144))
  var list = Inbox.new(Settings { slop, animation: 0s })
  list.set_rows(mails(["a"]))
  list.touch_down("a", at(300, 0))
  list.touch_move(at(200, 40))
  list.touch_up(at(205, 50))
  expect offsets(list) == [offset]
}

test "a flick back closes an open row, even if it ends where the finger landed" {
  var list = opened()
  list.touch_down("a", at(200, 1000))
  list.touch_move(at(100, 1200))
  list.touch_move(at(100, 1500))
  list.touch_up(each(at(200, 1550), at(210, 1550, y: 15)))
  expect offsets(list) == [0, 0, 0]
}

type Stray = i32 where -200 <= it <= 200

test "a flick back closes the row and runs nothing, wherever the swipe has been" (
  path: List<(Spot, Stray, Lapse)>,
  x: Spot,
  y: Stray,
) {
  sign: i32 = each(1, -1)
  var list = new_inbox(), ms = 1000
  if each(false, true) { slow_swipe(edit list, "a", 180, 180 + 100 * sign, 0) }
  list.touch_down("a", at(180, ms))
  list.touch_move(at(180 + 20 * sign, ms))
  for (across, down, lapse) in path {
    ms += lapse
    list.touch_move(at(across, ms, down))
  }

  list.touch_move(at(x + 50 * sign, ms + 1, y))
  list.touch_move(at(x + 50 * sign, ms + 200, y))
  list.touch_up(at(x, ms + 250, y))
  expect offsets(list) == [0, 0, 0] and list.flush().is_empty()
}
