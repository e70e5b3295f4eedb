// Swipes whose landing is passed on after a change that came later.
import ./inbox { Verb, actions, at, change, drag_through, inbox_with, outcome, with_right }

test "a late swipe doesn't run a main action that came after it" {
  var list = inbox_with([:flag])
  change(edit list, 800, with_right([:clear, :flag]))
  drag_through(edit list, "a", [at(340, 0), at(40, 500), at(40, 700)])
  expect outcome(edit list) == "opens right"
}

test "nor does a late flick, though a late swipe runs the other side's, which stayed" {
  var list = inbox_with([:clear, :flag]), row = with_right([:clear, :flag])
  row.left = actions([:mark_unread])
  if each(true, false) {
    change(edit list, 90, row)
    drag_through(edit list, "a", [at(20, 0), at(200, 80)])
    expect outcome(edit list) == "opens left"
  } else {
    change(edit list, 800, row)
    drag_through(edit list, "a", [at(340, 0), at(40, 500), at(40, 700)])
    expect outcome(edit list) == "runs clear"
  }
}
