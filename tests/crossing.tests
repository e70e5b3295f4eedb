// Swipes that pick up a row as it slides shut.
import swipe { OpenRow, Row }
import ./inbox { Inbox, at, commands_by, drag_through, mail, new_inbox, offsets, steady }

// Row "a" has been marked read, and slides shut from 240 at 300 ms to 0 at 550 ms.
fn just_read() -> Inbox {
  var list = new_inbox(250ms)
  drag_through(edit list, "a", [at(20, 0), at(270, 300)])
  expect commands_by(edit list, 300) == ["mark_read a"]
  list
}

test "a swipe takes a row that's sliding shut through to its other side" {
  var list = just_read()
  list.touch_down("a", at(340, 400))
  film = steady([at(340, 400), at(40, 900)]).map(report => {
    list.touch_move(report)
    offsets(list)[0]
  })

  // The row has slid to 33 when the second report takes the finger 2 out of the slop.
  expect film[1..] == List.filled_by(49, step => 31 - 6 * step)
  list.touch_up(at(40, 1100))
  expect list.undo_offers().map(offer => (offer.action, offer.deadline)) == [(:delete, 6100ms)]
}

test "a quick flick through shut only opens the other side" {
  var list = just_read()
  drag_through(edit list, "a", [at(340, 400), at(40, 480)])
  expect commands_by(edit list, 9000) == [] and offsets(list) == [-144, 0, 0]
  expect list.open == OpenRow { key: "a", side: :right }
}

test "a row stops at shut if its other side has no actions" {
  var list = just_read()
  list.set_rows([Row { ..mail("a"), right: [] }])
  list.touch_down("a", at(340, 400))
  list.touch_move(at(40, 420))
  expect list.gesture() == :swiping and offsets(list) == [0]
  list.touch_up(at(40, 1100))
  expect list.open is none and list.flush().is_empty()
}

test "a swipe keeps to its side if it sets off against the slide" {
  var list = just_read()
  drag_through(edit list, "a", [at(320, 400), at(340, 410), at(40, 900), at(40, 1100)])
  expect offsets(list) == [0, 0, 0] and list.open is none and list.flush().is_empty()
}

test "a swipe keeps to its side if the row is only sliding back to its buttons" {
  var list = new_inbox(250ms)
  drag_through(edit list, "a", [at(340, 0), at(40, 80)])
  drag_through(edit list, "a", [at(0, 90), at(900, 600), at(900, 800)])
  expect offsets(list) == [0, 0, 0] and list.open is none and list.flush().is_empty()
}
