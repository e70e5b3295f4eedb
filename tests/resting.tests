// Flicks that start from a rest.
import ./inbox { Inbox, Verb, at, inbox_with, move_through }

// Lands on row "a" at x 340 at 0, and goes steadily to this x, which it reaches at 500.
fn swiped_to(x: i32, right: [Verb]) -> Inbox {
  var list = inbox_with(right)
  list.touch_down("a", at(340, 0))
  move_through(edit list, [at(340, 0), at(x, 500)])
  list
}

test "a flick back after a silent rest calls off an armed action" {
  var list = swiped_to(40, [:clear, :flag])
  move_through(edit list, [at(40, 1000), at(100, 1020)])
  list.touch_up(at(100, 1020))
  expect list.open is none and list.flush() == []
  expect list.take_cues() == [:armed("a"), :disarmed("a")]
}

test "a twitch after a silent rest doesn't call it off" {
  var list = swiped_to(40, [:clear, :flag])
  list.touch_move(at(48, 1010))
  list.touch_up(at(48, 1010))
  expect list.flush().map(command => command.action) == [:clear]
}

test "a flick outward after a silent rest opens the row" {
  var list = inbox_with([:clear, :flag])
  list.touch_down("a", at(340, 0))
  move_through(edit list, [at(340, 500), at(292, 530)])
  list.touch_up(at(292, 530))
  expect list.open?.side == :right and list.flush() == []
}
