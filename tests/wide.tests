// Sides whose buttons leave little or no room for a long swipe.
import swipe { Action, Row, Width }
import ./inbox {
  Inbox, Verb, at, commands_by, drag_through, flicked_open, mail, new_inbox, offsets,
}

// An inbox whose row "a" has buttons of these widths on its right, of which the first is delete.
fn inbox_with_widths(widths: [Width]) -> Inbox {
  right = widths.map(width => Action<Verb> { id: :flag, effect: :harmless, width })
  var row = Row { ..mail("a"), right }
  row.right[0] = Action { id: :delete, effect: :removal, width: widths[0] }
  var list = new_inbox(250ms)
  list.set_rows([row])
  list
}

fn nudge(edit list: Inbox) {
  drag_through(edit list, "a", [at(200, 1000), at(140, 1300), at(140, 1600)])
}

test "a side whose threshold is beyond the row takes only taps" {
  var list = flicked_open(inbox_with_widths([each(83, 114, 500), 82, 82, 82]))
  nudge(edit list)
  expect list.take_cues() == [] and list.open?.key == "a"
  drag_through(edit list, "a", [at(350, 2000), at(350, 2050)])
  expect commands_by(edit list, 9000) == ["delete a"]
}

test "a side whose threshold is beyond the row resists past its buttons" {
  var list = flicked_open(inbox_with_widths([83, 82, 82, 82]))
  list.touch_down("a", at(200, 1000))
  list.touch_move(at(160, 1300))
  expect offsets(list) == [-339]
}

test "a side whose threshold is exactly the row's width can be swiped" {
  var list = flicked_open(inbox_with_widths([82, 82, 82, 82]))
  nudge(edit list)
  expect commands_by(edit list, 9000) == ["delete a"]
}
