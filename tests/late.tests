// Swipes whose landing is passed on after a change that came later.
import random
import swipe { Row }
import ./inbox {
  Verb, actions, any_buttons, at, change, drag_through, flicked_open, inbox_with, long_swipe, mail,
  move_through, outcome, with_right,
}

test "a late swipe doesn't run a main action that came after it" {
  var list = inbox_with([:flag])
  change(edit list, 800, with_right([:clear, :flag]))
  long_swipe(edit list, "a")
  expect outcome(edit list) == "opens right"
}

test "nor does a late flick, though a late swipe runs the other side's, which stayed" {
  var list = inbox_with([:clear, :flag]), row = with_right([:clear, :flag])
  row.left = actions([:mark_unread])
  if each(true, false) {
    change(edit list, 90, row)
    drag_through(edit list, "a", [at(20, 0), at(200, 80)])
    expect outcome(edit list) == "opens left"
  } else {
    change(edit list, 800, row)
    long_swipe(edit list, "a")
    expect outcome(edit list) == "runs clear"
  }
}

// What can become of row "a" between a swipe and its handling.
type Sync = same | dropped | wider | no_left | no_right | main(Verb) | second(Verb)

type Delay = Int where 1 <= it <= 10_000

test "a late swipe runs its main action just if that has been there ever since" (
  main: Verb,
  syncs: [(Sync, Delay); 3],
) {
  var list = inbox_with([main, :flag]), ms = 700, has_stayed = true
  usual = with_right([main, :flag])
  for (sync, delay) in syncs[..each(1..=3)] {
    row = match sync {
      :same => usual
      :dropped => mail("c")
      :wider => Row { ..usual, width: 400 }
      :no_left => Row { ..usual, left: [] }
      :no_right => with_right([])
      :main(verb) => with_right([verb, :flag])
      :second(verb) => with_right([main, verb])
    }

    ms += delay
    change(edit list, ms, row)
    if row.key != "a" or row.right.first()?.id != main { has_stayed = false }
  }

  long_swipe(edit list, "a")
  expect list.flush().map(command => command.action) == if has_stayed { [main] } else { [] }
}

test "a swipe does the same whether its landing is passed on before later changes, or after" {
  var rng = random.new(each(1..=4)), runs = 0
  for _ in 0..1000 {
    right = any_buttons(edit rng)
    var late = if rng.below(2) == 0 { flicked_open(inbox_with(right)) } else { inbox_with(right) }
    var prompt = copy late, ms = 2000
    prompt.touch_down("a", at(340, ms))
    for _ in 0..=rng.below(3) {
      ms += 1 + rng.below(200)
      row = with_right(any_buttons(edit rng))
      change(edit prompt, ms, row)
      change(edit late, ms, row)
    }

    path = [at(340, 2000)]
      + List.filled_by(4, leg => at(i32(rng.below(320)), 2100 + 200 * leg + rng.below(100)))
    move_through(edit prompt, path)
    prompt.touch_up(path[4])
    drag_through(edit late, "a", path)
    ending = outcome(edit prompt)
    expect outcome(edit late) == ending and late.take_cues() == prompt.take_cues()
    if ending.starts_with("runs") { runs += 1 }
  }

  expect runs >= 50
}
