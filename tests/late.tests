// Touches that are passed on after a frame, a change or a selection that came later.
import random
import swipe { Row, Settings }
import ./inbox {
  Verb, actions, any_buttons, at, change, commands_by, drag_through, five_rows, flicked_open,
  inbox_with, long_swipe, long_swipe_part, mail, move_through, new_inbox, offers, offsets, opened,
  outcome, shaky_tap, tap_row, with_left, with_right,
}

test "a late tap on a row that was still sliding open only closes it" {
  // The row slides from 40 ms to 290 ms. Flag passes under x 325, and then delete stops there.
  var list = flicked_open(new_inbox(250ms))
  (frame, ms) = each((90ms, 50), (1040ms, 50), (1040ms, 289))
  list.advance(frame)
  expect shaky_tap(edit list, "a", ms, x: 325) is none
  expect commands_by(edit list, 9000) == [] and offsets(list) == [0, 0, 0]
}

test "a late tap on a row that was at rest presses its button" {
  var list = flicked_open(new_inbox(250ms))
  list.advance(1040ms)
  list.touch_down("a", at(325, each(290, 1000)))
  list.touch_up(at(325, 1060))
  expect list.undo_offers().map(offer => (offer.action, offer.deadline)) == [(:delete, 6060ms)]
}

test "a late tap presses nothing on a row that was held, or was sliding back from a swipe" {
  var list = flicked_open(new_inbox(250ms))
  list.touch_down("a", at(100, 1000))
  list.touch_move(at(194, 1100))
  if each(false, true) { list.touch_cancel(at(194, 1200)) }
  list.advance(2s)
  expect shaky_tap(edit list, "a", 1210, x: 320) is none
  expect commands_by(edit list, 9000) == [] and offsets(list) == [0, 0, 0]
}

test "a late tap doesn't press a button that came after it landed" {
  var list = opened(250ms)
  row = each(with_right([:delete, :unflag]), with_right([:flag, :delete]), with_right([:move]))
  change(edit list, 2000, row)
  list.advance(each(2s, 5s))
  expect tap_row(edit list, "a", 1999, x: 250) is none
  expect commands_by(edit list, 20_000) == [] and list.open is none
}

test "a late tap presses a new button that was there when it landed" {
  var list = opened(250ms)
  change(edit list, 2000, with_right([:delete, :unflag]))
  list.advance(5s)
  expect tap_row(edit list, "a", 2000, x: 250) is none
  expect commands_by(edit list, 9000) == ["unflag a"]
}

test "a late tap isn't put off by a change on the other side" {
  var list = opened(250ms)
  change(edit list, 2000, each(with_left([:mark_unread]), with_left([])))
  expect tap_row(edit list, "a", 1900, x: 250) is none
  expect commands_by(edit list, 9000) == ["flag a"]
}

test "a quick flick only opens the row, even if a slow frame holds up its reports" {
  var list = new_inbox()
  list.touch_down("a", at(340, 0))
  list.touch_move(at(100, 30))
  list.advance(each(30ms, 900ms))
  list.touch_up(at(0, 60))
  expect commands_by(edit list, 9000).is_empty() and offsets(list) == [-144, 0, 0]
}

test "a flick that only seemed to be held is disarmed before it opens" {
  var list = new_inbox()
  list.touch_down("a", at(340, 0))
  list.touch_move(at(40, 30))
  list.advance(900ms)
  list.touch_up(at(40, 60))
  expect list.take_cues() == [:armed("a"), :disarmed("a"), :opened("a")]
}

test "late reports don't swipe to a main action that came after them" {
  var list = new_inbox(250ms)
  ms = each(10, 100)
  long_swipe_part(edit list, "a", until: ms)
  change(edit list, 600, with_right([each(Verb.snooze, :clear), :flag]))
  long_swipe_part(edit list, "a", after: ms)
  list.touch_up(at(40, each(590, 700)))
  expect list.take_cues() == [:opened("a")] and list.flush() == []
}

test "a late swipe doesn't run a main action that came after it" {
  var list = inbox_with([:flag])
  change(edit list, 800, with_right([:clear, :flag]))
  long_swipe(edit list, "a")
  expect outcome(edit list) == "opens right"
}

test "nor does a late flick, though a late swipe runs the other side's, which stayed" {
  var list = inbox_with([:clear, :flag]), row = with_right([:clear, :flag])
  row.left = actions([:mark_unread])
  if each(true, false) {
    change(edit list, 90, row)
    drag_through(edit list, "a", [at(20, 0), at(200, 80)])
    expect outcome(edit list) == "opens left"
  } else {
    change(edit list, 800, row)
    long_swipe(edit list, "a")
    expect outcome(edit list) == "runs clear"
  }
}

// What can become of row "a" between a swipe and its handling.
type Sync = same | dropped | wider | no_left | no_right | main(Verb) | second(Verb)

type Delay = Int where 1 <= it <= 10_000

test "a late swipe runs its main action just if that has been there ever since" (
  main: Verb,
  syncs: [(Sync, Delay); 3],
) {
  var list = inbox_with([main, :flag]), ms = 700, has_stayed = true
  usual = with_right([main, :flag])
  for (sync, delay) in syncs[..each(1..=3)] {
    row = match sync {
      :same => usual
      :dropped => mail("c")
      :wider => Row { ..usual, width: 400 }
      :no_left => Row { ..usual, left: [] }
      :no_right => with_right([])
      :main(verb) => with_right([verb, :flag])
      :second(verb) => with_right([main, verb])
    }

    ms += delay
    change(edit list, ms, row)
    if row.key != "a" or row.right.first()?.id != main { has_stayed = false }
  }

  long_swipe(edit list, "a")
  expect list.flush().map(command => command.action) == if has_stayed { [main] } else { [] }
}

test "a swipe does the same whether its landing is passed on before later changes, or after" {
  var rng = random.new(each(1..=4)), runs = 0
  for _ in 0..1000 {
    right = any_buttons(edit rng)
    var late = if rng.below(2) == 0 { flicked_open(inbox_with(right)) } else { inbox_with(right) }
    var prompt = copy late, ms = 2000
    prompt.touch_down("a", at(340, ms))
    for _ in 0..=rng.below(3) {
      ms += 1 + rng.below(200)
      row = with_right(any_buttons(edit rng))
      change(edit prompt, ms, row)
      change(edit late, ms, row)
    }

    path = [at(340, 2000)]
      + List.filled_by(4, leg => at(i32(rng.below(320)), 2100 + 200 * leg + rng.below(100)))
    move_through(edit prompt, path)
    prompt.touch_up(path[4])
    drag_through(edit late, "a", path)
    ending = outcome(edit prompt)
    expect outcome(edit late) == ending and late.take_cues() == prompt.take_cues()
    if ending.starts_with("runs") { runs += 1 }
  }

  expect runs >= 50
}

test "a late swipe doesn't reach a row that was selected after it landed" {
  var list = five_rows(["a", "b"])
  list.advance(1s)
  list.select("c")
  long_swipe(edit list, "b", 100)
  expect offers(list) == ["b: a b until 6000"] and list.selection() == ["c"]
}

test "a late swipe does reach the rows that earlier touches selected" {
  var list = five_rows([], Settings { long_press: 500ms })
  list.touch_down("a", at(100, 0))
  list.advance(2s)
  list.touch_up(at(100, 600))
  tap_row(edit list, "b", 700)
  long_swipe(edit list, "b", 800)
  expect offers(list) == ["b: a b until 7000"]
}
