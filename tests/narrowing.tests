// Swipes on an open row whose buttons then take more or less room.
import ./inbox { Inbox, Verb, at, change, move_through, offsets, opened_on, outcome, with_right }

// A finger at x 110 has held the row at -224 since 2300.
fn swiped_further(right: [Verb]) -> Inbox {
  var list = opened_on(right)
  list.touch_down("a", at(200, 2000))
  move_through(edit list, [at(200, 2000), at(110, 2300)])
  expect offsets(list)[0] == -224
  list
}

test "fewer buttons don't take a finger that's past the threshold to a new main action" {
  var list = swiped_further([:flag, :snooze])
  change(edit list, 2400, with_right([:clear]))
  move_through(edit list, [at(110, 2400), at(70, 2480)])
  list.touch_up(at(70, 2700))
  expect outcome(edit list) == "opens right"
}

test "that finger gets to it by coming back, and swiping afresh" {
  var list = swiped_further([:flag, :snooze])
  change(edit list, 2400, with_right([:clear]))
  move_through(edit list, [at(110, 2400), at(190, 2600), at(70, 2900)])
  list.touch_up(at(70, 3200))
  expect outcome(edit list) == "runs clear"
}

test "an armed swipe stays armed when another button goes" {
  var list = swiped_further([:delete, :flag])
  change(edit list, 2500, with_right([:delete]))
  list.touch_up(at(110, 2600))
  expect list.undo_offers().map(offer => offer.deadline) == [7600ms]
  expect list.take_cues() == [:armed("a"), :committed("a")]
}
