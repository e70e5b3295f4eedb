// Rows whose actions change while they're open, or a finger is on them.
import swipe { OpenRow, Row }
import ./inbox {
  Inbox, Verb, actions, at, commands_by, mail, new_inbox, offsets, slow_swipe, tap_row,
}

fn with_left(verbs: [Verb]) -> Row<Text, Verb> { Row { ..mail("a"), left: actions(verbs) } }

fn with_right(verbs: [Verb]) -> Row<Text, Verb> { Row { ..mail("a"), right: actions(verbs) } }

// Lists row "a" like this, at this time.
fn change(edit list: Inbox, ms: Int, row: Row<Text, Verb>) {
  list.advance(ms * 1ms)
  list.set_rows([row, mail("b")])
}

fn offset_at(edit list: Inbox, ms: Int) -> Int {
  list.advance(ms * 1ms)
  offsets(list)[0]
}

// Row "a"'s buttons, each with its x and its width.
fn buttons(list: Inbox) -> List<Text> {
  list.views()[0].buttons.map(button => "{button.action} {button.x} {button.width}")
}

const open_right = OpenRow<Text> { key: "a", side: :right }

// Row "a" rests open from 550 ms, with flag from 216 to 288, and delete from there to 360.
fn opened() -> Inbox {
  var list = new_inbox(250ms)
  slow_swipe(edit list, "a", 300, 190, 0)
  expect list.take_cues() == [:opened("a")]
  list
}

test "an open row stays open, and its new button works" {
  var list = opened()
  change(edit list, 2000, with_right([:delete, :unflag]))
  expect list.open == open_right and list.take_cues() == [] and list.next_wake() is none
  expect offsets(list)[0] == -144 and buttons(list) == ["delete 288 72", "unflag 216 72"]
  expect tap_row(edit list, "a", 3000, x: 250) is none
  expect commands_by(edit list, 9000) == ["unflag a"]
}

test "an open row eases to the room that its new buttons take" {
  var list = opened()
  change(edit list, 2000, with_right([:delete, :flag, :snooze]))
  expect offsets(list)[0] == -144 and list.open == open_right
  expect buttons(list) == ["delete 312 48", "flag 264 48", "snooze 216 48"]
  expect offset_at(edit list, 2125) == -207 and offset_at(edit list, 2250) == -216
  expect buttons(list)[2] == "snooze 144 72"
  change(edit list, 3000, with_right([:delete]))
  expect offsets(list)[0] == -216 and offset_at(edit list, 3250) == -72
  expect list.open == open_right and list.take_cues() == []
}

test "a row that's sliding open keeps its pace, unless it has a new place to go" {
  var list = opened()
  (row, offset) = each(
    (with_left([]), -144),
    (with_right([:delete, :unflag]), -144),
    (with_right([:delete, :flag, :snooze]), -207),
  )
  change(edit list, 425, row)
  expect offsets(list)[0] == -139 and offset_at(edit list, 550) == offset
}

test "a row that lost the actions that it was showing stays shut when they come back" {
  var list = opened()
  if each(false, true) { list.close(1990ms) }
  change(edit list, 2000, with_right([]))
  change(edit list, each(2000, 2050), mail("a"))
  expect offsets(list)[0] == 0 and offset_at(edit list, 2100) == 0
  expect list.open is none and list.take_cues() == []
}

test "a late tap doesn't press a button that came after it landed" {
  var list = opened()
  row = each(with_right([:delete, :unflag]), with_right([:flag, :delete]), with_right([:move]))
  change(edit list, 2000, row)
  list.advance(each(2s, 5s))
  expect tap_row(edit list, "a", 1999, x: 250) is none
  expect commands_by(edit list, 20_000) == [] and list.open is none
}

test "a late tap presses a new button that was there when it landed" {
  var list = opened()
  change(edit list, 2000, with_right([:delete, :unflag]))
  list.advance(5s)
  expect tap_row(edit list, "a", 2000, x: 250) is none
  expect commands_by(edit list, 9000) == ["unflag a"]
}

test "a late tap isn't put off by a change on the other side" {
  var list = opened()
  change(edit list, 2000, each(with_left([:mark_unread]), with_left([])))
  expect tap_row(edit list, "a", 1900, x: 250) is none
  expect commands_by(edit list, 9000) == ["flag a"]
}
