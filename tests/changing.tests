// Rows whose actions change while they're open, or a finger is on them.
import swipe { Action, OpenRow, Row, Settings }
import ./inbox {
  Inbox, Verb, actions, at, commands_by, five_rows, mail, new_inbox, offsets, slow_swipe, tap_row,
}

fn with_left(verbs: [Verb]) -> Row<Text, Verb> { Row { ..mail("a"), left: actions(verbs) } }

fn with_right(verbs: [Verb]) -> Row<Text, Verb> { Row { ..mail("a"), right: actions(verbs) } }

// Lists row "a" like this, at this time.
fn change(edit list: Inbox, ms: Int, row: Row<Text, Verb>) {
  list.advance(ms * 1ms)
  list.set_rows([row, mail("b")])
}

fn offset_at(edit list: Inbox, ms: Int) -> Int {
  list.advance(ms * 1ms)
  offsets(list)[0]
}

// Row "a"'s buttons, each with its x and its width.
fn buttons(list: Inbox) -> List<Text> {
  list.views()[0].buttons.map(button => "{button.action} {button.x} {button.width}")
}

const open_right = OpenRow<Text> { key: "a", side: :right }

// Row "a" rests open from 550 ms, with flag from 216 to 288, and delete from there to 360.
fn opened() -> Inbox {
  var list = new_inbox(250ms)
  slow_swipe(edit list, "a", 300, 190, 0)
  expect list.take_cues() == [:opened("a")]
  list
}

test "an open row stays open, and its new button works" {
  var list = opened()
  change(edit list, 2000, with_right([:delete, :unflag]))
  expect list.open == open_right and list.take_cues() == [] and list.next_wake() is none
  expect offsets(list)[0] == -144 and buttons(list) == ["delete 288 72", "unflag 216 72"]
  expect tap_row(edit list, "a", 3000, x: 250) is none
  expect commands_by(edit list, 9000) == ["unflag a"]
}

test "an open row eases to the room that its new buttons take" {
  var list = opened()
  change(edit list, 2000, with_right([:delete, :flag, :snooze]))
  expect offsets(list)[0] == -144 and list.open == open_right
  expect buttons(list) == ["delete 312 48", "flag 264 48", "snooze 216 48"]
  expect offset_at(edit list, 2125) == -207 and offset_at(edit list, 2250) == -216
  expect buttons(list)[2] == "snooze 144 72"
  change(edit list, 3000, with_right([:delete]))
  expect offsets(list)[0] == -216 and offset_at(edit list, 3250) == -72
  expect list.open == open_right and list.take_cues() == []
}

test "a row that's sliding open keeps its pace, unless it has a new place to go" {
  var list = opened()
  (row, offset) = each(
    (with_left([]), -144),
    (with_right([:delete, :unflag]), -144),
    (with_right([:delete, :flag, :snooze]), -207),
  )
  change(edit list, 425, row)
  expect offsets(list)[0] == -139 and offset_at(edit list, 550) == offset
}

test "a row that lost the actions that it was showing stays shut when they come back" {
  var list = opened()
  if each(false, true) { list.close(1990ms) }
  change(edit list, 2000, with_right([]))
  change(edit list, each(2000, 2050), mail("a"))
  expect offsets(list)[0] == 0 and offset_at(edit list, 2100) == 0
  expect list.open is none and list.take_cues() == []
}

test "a late tap doesn't press a button that came after it landed" {
  var list = opened()
  row = each(with_right([:delete, :unflag]), with_right([:flag, :delete]), with_right([:move]))
  change(edit list, 2000, row)
  list.advance(each(2s, 5s))
  expect tap_row(edit list, "a", 1999, x: 250) is none
  expect commands_by(edit list, 20_000) == [] and list.open is none
}

test "a late tap presses a new button that was there when it landed" {
  var list = opened()
  change(edit list, 2000, with_right([:delete, :unflag]))
  list.advance(5s)
  expect tap_row(edit list, "a", 2000, x: 250) is none
  expect commands_by(edit list, 9000) == ["unflag a"]
}

test "a late tap isn't put off by a change on the other side" {
  var list = opened()
  change(edit list, 2000, each(with_left([:mark_unread]), with_left([])))
  expect tap_row(edit list, "a", 1900, x: 250) is none
  expect commands_by(edit list, 9000) == ["flag a"]
}

test "a tap on a closed row carries on" {
  var list = new_inbox(250ms)
  list.touch_down("a", at(100, 0))
  change(edit list, 40, each(with_left([:mark_unread]), with_left([]), with_right([])))
  expect list.touch_up(at(100, 80)) == "a"
}

test "a long press carries on" {
  var list = five_rows([], Settings { long_press: 500ms })
  list.touch_down("a", at(100, 0))
  change(edit list, 40, with_left([:mark_unread]))
  list.advance(499ms)
  expect list.selection() == [] and list.next_wake() == 500ms
  list.advance(500ms)
  expect list.selection() == ["a"] and list.take_cues() == [:selected("a")]
}

test "a scroll carries on, even toward a side that has gained actions" {
  var list = new_inbox()
  change(edit list, 0, with_right([]))
  list.touch_down("a", at(340, 0))
  list.touch_move(each(at(340, 50, y: 50), at(290, 50)))
  change(edit list, 60, mail("a"))
  list.touch_move(at(40, 100))
  expect list.gesture() == :scrolling and list.touch_up(at(40, 700)) is none
  expect list.open is none and list.flush() == []
}

// Lands on the open row's flag, and lifts after the row has changed. Returns what that ran.
fn press_flag_with(row: Row<Text, Verb>) -> List<Text> {
  var list = opened()
  list.touch_down("a", at(250, 1000))
  change(edit list, 1040, row)
  expect list.touch_up(at(250, each(1030, 1080, 2000))) is none and list.open is none
  commands_by(edit list, 9000)
}

test "a tap runs the button that it landed on, wherever that has gone on its side" {
  row = each(
    with_left([]),
    with_right([:flag, :delete]),
    with_right([:flag]),
    with_right([:delete, :snooze, :flag]),
    Row {
      ..mail("a"),
      right: [Action { id: :flag, effect: :harmless, width: 20, needs_tap: true }],
    },
  )
  expect press_flag_with(row) == ["flag a"]
}

test "a tap whose button has gone only closes the row" {
  row = each(
    with_right([:delete, :unflag]),
    with_right([]),
    Row { ..with_right([:delete]), left: actions([:flag]) },
    Row { ..mail("a"), right: [Action { id: :flag, effect: :destructive }] },
  )
  expect press_flag_with(row) == []
}

test "a tap doesn't press a button that slides under it" {
  var list = opened()
  list.touch_down("a", at(180, 1000))
  change(edit list, 1040, with_right([:delete, :flag, :snooze]))
  expect list.touch_up(at(180, 1500)) is none
  expect list.open is none and list.flush() == []
}

test "a tap on a row that's sliding shut is canceled if that side loses its actions" {
  var list = opened()
  list.close(1s)
  list.touch_down("a", at(100, 1010))
  (row, is_canceled) = each((with_right([]), true), (with_left([]), false))
  change(edit list, 1020, row)
  expect (list.touch_up(at(100, 1080)) is none) == is_canceled
}
