// When the list asks for feedback.
import swipe { Cue }
import ./inbox { at, mails, new_inbox, open_row, slow_swipe }

test "crossing the threshold is cued once each way, however the finger shakes" {
  var list = new_inbox()
  list.touch_down("a", at(0, 0))
  list.touch_move(at(189, 100))
  expect list.take_cues().is_empty()
  for ms, x in [i32(190), 185, 195, 174, 191] { list.touch_move(at(x, 200 + ms)) }
  expect list.take_cues() == [:armed("a")] and list.view("a")?.is_armed == true
  for ms, x in [i32(173), 180, 170] { list.touch_move(at(x, 300 + ms)) }
  expect list.take_cues() == [:disarmed("a")] and list.view("a")?.is_armed == false
  list.touch_up(at(170, 900))
  expect list.take_cues() == [:opened("a")]
}

test "a destructive action arms while the finger is held still" {
  var list = new_inbox()
  list.touch_down("a", at(340, 0))
  list.touch_move(at(320, 0))
  list.touch_move(at(240, 50))
  list.touch_move(at(40, 100))
  list.advance(199ms)
  expect list.take_cues().is_empty()
  list.advance(200ms)
  expect list.take_cues() == [:armed("a")]
  list.touch_up(at(40, 300))
  expect list.take_cues() == [:committed("a")]
}

test "a destructive action isn't armed while its swipe could still be a flick" {
  var list = new_inbox()
  list.touch_down("a", at(340, 0))
  list.touch_move(at(40, 100))
  list.advance(299ms)
  expect list.take_cues().is_empty() and list.next_wake() == 300ms
  list.advance(300ms)
  expect list.take_cues() == [:armed("a")]
}

test "an armed row that doesn't commit is disarmed" {
  var list = new_inbox()
  list.touch_down("a", at(0, 0))
  list.touch_move(at(300, 100))
  match each(0..5) {
    0 => list.touch_cancel(at(300, 500))
    1 => list.close(500ms)
    2 => list.set_rows(mails(["b"]))
    3 => list.touch_down("b", at(0, 500))
    else => list.touch_up(at(220, 150))
  }

  expect list.take_cues() == [:armed("a"), :disarmed("a")]
}

test "a row that stays open isn't cued again" {
  var list = new_inbox()
  open_row(edit list, "a")
  slow_swipe(edit list, "a", 200, 220, 1000)
  expect list.take_cues() == [:opened("a")]
}

test "a cue can be printed" {
  cues: List<Cue<Int>> = [:armed(1), :disarmed(2), :opened(3), :committed(4)]
  expect cues.map(cue => "{cue}") == ["armed 1", "disarmed 2", "opened 3", "committed 4"]
}
