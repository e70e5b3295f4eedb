// Swipes on an open row whose buttons then take more or less room.
import random
import ./inbox {
  Inbox, Verb, any_buttons, at, change, flicked_open, inbox_with, land_and_move, move_through,
  offsets, outcome, with_right,
}

// A finger at x 110 has held the row at -224 since 2300.
fn swiped_further(right: [Verb]) -> Inbox {
  var list = flicked_open(inbox_with(right))
  land_and_move(edit list, "a", [at(200, 2000), at(110, 2300)])
  expect offsets(list)[0] == -224
  list
}

test "fewer buttons don't take a finger that's past the threshold to a new main action" {
  var list = swiped_further([:flag, :snooze])
  change(edit list, 2400, with_right([:clear]))
  move_through(edit list, [at(110, 2400), at(70, 2480)])
  list.touch_up(at(70, 2700))
  expect outcome(edit list) == "opens right"
}

test "that finger gets to it by coming back, and swiping afresh" {
  var list = swiped_further([:flag, :snooze])
  change(edit list, 2400, with_right([:clear]))
  move_through(edit list, [at(110, 2400), at(190, 2600), at(70, 2900)])
  list.touch_up(at(70, 3200))
  expect outcome(edit list) == "runs clear"
}

test "an armed swipe stays armed when another button goes" {
  var list = swiped_further([:delete, :flag])
  change(edit list, 2500, with_right([:delete]))
  list.touch_up(at(110, 2600))
  expect list.undo_offers().map(offer => offer.deadline) == [7600ms]
  expect list.take_cues() == [:armed("a"), :committed("a")]
}

test "two swipes that show the same gap do the same, whether the row was open or shut" {
  var rng = random.new(each(1..=4)), runs = 0
  for _ in 0..1000 {
    // Both fingers hold their row shut at x 400, and neither comes back to where it landed.
    right = any_buttons(edit rng)
    var open = flicked_open(inbox_with(right)), shut = inbox_with(right), touch = at(51, 2100)
    open.touch_down("a", at(i32(410 - 72 * right.size), 2000))
    shut.touch_down("a", at(410, 2000))
    for report in 0..=rng.below(8) {
      if report > 0 and rng.below(2) == 0 {
        row = with_right(any_buttons(edit rng))
        change(edit open, touch.time.ms(), row)
        change(edit shut, touch.time.ms(), row)
      }

      open.touch_move(touch)
      shut.touch_move(touch)
      expect offsets(open) == offsets(shut) and open.take_cues() == shut.take_cues()
      touch.time += rng.below(200) * 1ms
      if rng.below(3) > 0 { touch.x = i32(41 + 2 * rng.below(150)) }
    }

    open.touch_up(touch)
    shut.touch_up(touch)
    ending = outcome(edit shut)
    expect outcome(edit open) == ending
    if ending.starts_with("runs") { runs += 1 }
  }

  expect runs >= 50
}

test "the gap counts too if the buttons change while the finger is still inside the slop" {
  var list = flicked_open(inbox_with([:delete, :flag, :snooze]))
  (main, expected) = each((Verb.delete, "runs delete"), (Verb.clear, "opens right"))
  list.touch_down("a", at(200, 2000))
  change(edit list, 2100, with_right([main]))
  list.touch_move(at(189, 2100))
  expect offsets(list)[0] == -217
  x = each(i32(180), 0)
  move_through(edit list, [at(189, 2100), at(x, 2400)])
  list.touch_up(at(x, 2900))
  expect outcome(edit list) == expected
}

test "fewer buttons arm a swipe that has hardly moved its open row" {
  var list = flicked_open(inbox_with([:clear, :flag, :snooze, :move]))
  (lift, expected) = each((2399, "opens right"), (2400, "runs clear"))
  list.touch_down("a", at(200, 2000))
  expect offsets(list)[0] == -288
  list.touch_move(at(189, 2010))
  change(edit list, 2100, with_right([:clear, :flag]))
  list.touch_move(at(189, 2200))
  list.touch_up(at(189, lift))
  expect outcome(edit list) == expected
}

test "catching a row as it eases in to fewer buttons doesn't arm it" {
  var list = flicked_open(inbox_with([:delete, :flag, :snooze, :move]))
  change(edit list, 2000, with_right([:delete]))
  list.touch_down("a", at(200, 2000))
  list.touch_move(at(185, 2010))
  expect offsets(list)[0] < -180
  list.touch_up(at(185, 2900))
  expect outcome(edit list) == "opens right"
}
