// Swipes that pick up a row as it slides shut.
import swipe { OpenRow, Row }
import ./inbox {
  at, commands_by, drag_through, just_read, mail, move_through, new_inbox, offsets, slow_swipe,
  steady,
}

test "a swipe takes a row that's sliding shut through to its other side" {
  var list = just_read()
  list.touch_down("a", at(340, 400))
  film = steady([at(340, 400), at(40, 900)]).map(report => {
    list.touch_move(report)
    offsets(list)[0]
  })

  // The row has slid to 33 when the second report takes the finger 2 out of the slop.
  expect film[1..] == List.filled_by(49, step => 31 - 6 * step)
  list.touch_up(at(40, 1100))
  expect list.undo_offers().map(offer => (offer.action, offer.deadline)) == [(:delete, 6100ms)]
}

test "a quick flick through shut only opens the other side" {
  var list = just_read()
  drag_through(edit list, "a", [at(340, 400), at(40, 480)])
  expect commands_by(edit list, 9000) == [] and offsets(list) == [-144, 0, 0]
  expect list.open == OpenRow { key: "a", side: :right }
}

test "a row stops at shut if its other side has no actions" {
  var list = just_read()
  list.set_rows([Row { ..mail("a"), right: [] }])
  list.touch_down("a", at(340, 400))
  list.touch_move(at(40, 420))
  expect list.gesture() == :swiping and offsets(list) == [0]
  list.touch_up(at(40, 1100))
  expect list.open is none and list.flush().is_empty()
}

test "a swipe keeps to its side if it sets off against the slide" {
  var list = just_read()
  drag_through(edit list, "a", [at(320, 400), at(340, 410), at(40, 900), at(40, 1100)])
  expect offsets(list) == [0, 0, 0] and list.open is none and list.flush().is_empty()
}

test "a swipe keeps to its side if the row is only sliding back to its buttons" {
  var list = new_inbox(250ms)
  drag_through(edit list, "a", [at(340, 0), at(40, 80)])
  drag_through(edit list, "a", [at(0, 90), at(900, 600), at(900, 800)])
  expect offsets(list) == [0, 0, 0] and list.open is none and list.flush().is_empty()
}

type SlideTime = Int where 0 <= it <= 300
type Closer = close | perform | tap | flick_back

test "a long swipe runs the other side's action, however and whenever the row was closed" (
  closer: Closer,
  delay: SlideTime,
) {
  (sign, command) = each((i32(1), "delete a"), (i32(-1), "mark_read a"))
  var list = new_inbox(250ms)
  slow_swipe(edit list, "a", 180, 180 + 100 * sign, 0)
  match closer {
    :close => list.close(1s)
    :perform => expect list.perform("b", :flag, 1s) and list.flush().size == 1
    :tap => drag_through(edit list, "a", [at(180, 950), at(180, 1000)])
    :flick_back => drag_through(edit list, "a", [at(180, 970), at(180 - 30 * sign, 1000)])
  }

  ms = 1000 + delay
  end = 180 - 175 * sign
  drag_through(edit list, "a", [at(180 + 175 * sign, ms), at(end, ms + 300), at(end, ms + 500)])
  expect commands_by(edit list, 9000) == [command]
}

test "only what a swipe does on its new side counts" {
  // It sets off leftward, turns back to arm Read, and then crosses in one report, at x 0.
  (x, ms, offset, commands) = each(
    (-71, 900, 0, 0),
    (-72, 900, -144, 0),
    (-179, 900, -144, 0),
    (-180, 709, -144, 0),
    (-180, 710, 0, 1),
  )
  var list = just_read()
  list.touch_down("a", at(250, 300))
  list.touch_move(at(239, 300))
  move_through(edit list, [at(239, 300), at(350, 600)])
  expect list.view("a")?.is_armed == true
  list.touch_move(at(i32(x), 610))
  expect list.view("a")?.is_armed == false and offsets(list) == [x, 0, 0]
  list.touch_up(at(i32(x), ms))
  expect commands_by(edit list, 9000).size == commands and offsets(list) == [offset, 0, 0]
}

test "a swipe only crosses once" {
  var list = just_read()
  list.touch_down("a", at(200, 400))
  list.touch_move(at(100, 420))
  expect offsets(list) == [-57, 0, 0]
  list.touch_move(at(350, 600))
  expect offsets(list) == [0, 0, 0]
}
