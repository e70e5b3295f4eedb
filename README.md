# swipe
Swipe actions for the rows of a list, as in an inbox. You give it keyed rows, the actions on each side and timed touches. It tells swiping from scrolling, stretches the buttons, arms the main action past a threshold, and collapses a removed row while an undo is offered. Several rows can be selected, and then share one swipe and one undo. You get back what to draw, when to give feedback and which actions to carry out. It has no clock, and draws nothing itself.

Add it with `stet add PATH/TO/THIS/FOLDER ui/swipe`.

```stet
import ui/swipe { Action, Row, SwipeList, Touch }

type Verb = mark_read | delete

fn main() {
  var list = SwipeList<Text, Verb>.new()
  list.set_rows([Row {
    key: "mail 1",
    width: 360,
    height: 60,
    left: [Action { id: :mark_read, effect: :harmless }],
    right: [Action { id: :delete, effect: :removal }],
  }])

  // Pass on each touch as it comes. This is a long swipe to the left.
  list.touch_down("mail 1", Touch { x: 340, y: 30, time: 0ms })
  list.touch_move(Touch { x: 90, y: 34, time: 200ms })
  Console.print("offset {list.views()[0].offset}")  // offset -240
  list.touch_up(Touch { x: 90, y: 34, time: 400ms })

  // After a touch, and on each frame, do this and then draw `views()` and `undo_offers()`.
  list.advance(6s)
  for cue in list.take_cues() { Console.print("{cue}") }  // armed mail 1, committed mail 1
  for command in list.take_commands() {
    Console.print("{command.action} {command.key}")  // delete mail 1
  }

  // Before you drop the list, carry out the removals that are still waiting.
  for command in list.flush() { Console.print("{command.action} {command.key}") }
}
```

demo/main.stet is a whole inbox to start from. Build it with `stet build demo/main.stet -o tmp/demo`, and run tmp/demo.

Your release proves some of the package's claims again, for your own type of key, with no proof work by you. These kinds of key are known to release: Int, Text, `(Int, Int)`, `(Text, Int)`, a record of an Int, a record of a Text and an Int, and a variant such as `mail(Int) | thread(Int)`. slow/releases.sh tries each. With any other kind, run `stet release` early, since a build proves nothing.

## Calls
| Call | What it does |
|-|-|
| `set_rows(rows)` | Replaces the rows, even during a swipe. It fails if two share a key. |
| `touch_down(key, touch)`, `touch_move`, `touch_up`, `touch_cancel` | Follow a finger. You say which row it landed on. `touch_up` returns the row's key after a plain tap, unless any row is selected. |
| `select(key)`, `deselect(key)`, `clear_selection()`, `selection()` | Change the selection, and read it in list order. |
| `gesture()` | Says what the finger is doing. Don't scroll while it's `:swiping`. |
| `advance(time)`, `next_wake()` | Let time pass, and say when that's next needed. |
| `views()`, `view(key)` | Give a row's offset, height, buttons (each with an `x` and a `width`), and whether it's armed or selected. |
| `take_cues()` | Returns the moments for haptics or sound: `armed`, `disarmed`, `opened`, `committed`, `selected` and `deselected`. |
| `take_commands()`, `flush()` | Return the actions to carry out. `flush` also ends every grace period. |
| `undo_offers()`, `undo(key, time)` | List the removals that can be undone, and undo one by the key of any of its rows. |
| `restore(key, time)` | Brings back one row whose removal you couldn't carry out. |
| `perform(key, action, time)` | Runs an action for a keyboard, a toolbar or a screen reader. |
| `close(time)` | Closes the open row, and lets go of the finger. |

Distances are whole pixels. A touch's `x` is from the left edge of a closed row, and its `y` is on the screen, so that it doesn't scroll with the list. Times are Durations on one steady clock of your choice. Give each touch the time when it happened, and not when you handled it.

Pass on the touches and undos that are waiting before you `advance` to a frame's time and take its commands. A tap that's stamped before the list's time, and before its row came to rest open, only closes the row. A late swipe picks its row up where it's drawn by then, so one that was pushing a sliding row shut can run the other side's action. An undo is judged by its own time, but can't call back a command that you've taken. Pass each on just once, since a repeat can undo a later removal of the same row.

**Pass on waiting touches before any call that closes a row:** `close`, `perform`, or a `set_rows` that changes the row's width or leaves its side no actions. A landing that you pass on afterward finds the row closed. So a tap on a button becomes a tap on the row, and a swipe that was only closing the row can run the other side's main action.

Do `advance` before `set_rows`, or a row that it moves may jump, and a late touch may run an action that wasn't there yet. And end every touch with `touch_up` or `touch_cancel`, because other fingers are ignored until then.

Keep listing a removed row until its command comes, so that an undo has something to bring back. Then drop it. Removals that are waiting are only in memory, so if the program dies, their rows stay.

**Don't relist a removed row from stale data.** Its command comes even if you've stopped listing it, as under a filter. A key that has been both delivered and left out is forgotten, so if you list it again it's a new row, which shows and can be removed a second time.

A frame, a `view` or a touch that runs nothing costs the same however many rows are listed, selected or moving. A frame or an `undo` looks at each removal that's waiting, and a group counts as one. With 10,000 separate removals, a frame takes about 1 ms, and with 100,000 about 27 ms. `selection()` copies and sorts the selected keys, so draw from each view's `is_selected`. Selecting, removing, undoing or delivering 100,000 rows each takes well under a second.

## Actions
Each side lists its actions from the edge inward, and the first is its main action. A tap on a button runs any of them. A swipe can run the main one, unless it has `needs_tap: true`, or the buttons are so wide that the side's threshold is more than the row's width.

| Its `effect` | A swipe runs it | Its command comes |
|-|-|-|
| `:harmless` | past the threshold, or by a flick that gets halfway there from the open buttons | at once |
| `:destructive` | once it has outlasted a flick, and been held past the threshold | at once |
| `:removal` | once it has outlasted a flick, and been held past the threshold | after the grace period, unless it's undone |

Any other swipe leaves the row open if it shows half of the buttons or is flicked outward, and otherwise closes it. A flick back closes it, even if it's armed.

A finger's speed is an average over its last 100 ms, and one that sends no report for 100 ms or more has stayed where it was until its next report. **So by default, a flick from a rest has to cover 40 pixels,** however fast it is. A shorter move back doesn't call off an action that's still armed. Over a shorter silence, the finger is taken to have moved steadily. If it has turned back by more than the slop, only the way back counts, so a finger that wasn't quite still can flick in as few as 11 pixels.

A swipe keeps to one side, so that closing an open row can't open its other side. But if the row is already sliding shut, and the swipe sets off the same way, the row follows the finger through shut and into its other side, if that has actions. Only the gap on that side then counts.

A row is closed as soon as it starts to slide shut. So the second tap of a double tap on a button is a tap on the row.

## Changing a row's actions
List a row with new actions whenever you like. If it's open it stays open, shows the new buttons at once, and eases to the room that they take. A touch on it carries on, and a swipe goes by the new buttons from its next report. But a row closes, and its touch is canceled, if its width changes or the side that it's showing has no actions left.

A tap runs the button that it landed on, or only closes the row if that side no longer has it. If a swipe's main action is replaced, it disarms, and can only run the new one once the finger takes the row out across the threshold, or across the point halfway there. So a finger that's already past the threshold has to come back first. Reports that are stamped before the change don't count toward that, even if you pass on the landing afterward too.

A change can still surprise a user in these ways:
- A new button works at once, before anyone could have seen it.
- Fewer buttons can bring the threshold back past the finger, on a row that was open or shut. If the main action is the same, it then arms with no further movement. Late reports go by the new threshold too.
- If more buttons bring a new main action, a finger that was past the old threshold has to be more than `hysteresis` short of the new one, at rest or in a later report. Otherwise it can cross it without arming.
- A main action that goes and comes straight back counts as replaced.
- A swipe that's about to cross is canceled if the side that it's leaving loses its actions.

## Selecting
You can select any row that's listed and isn't removed. It stays selected when it moves or changes, but not when it's left out. Selecting opens and closes nothing.

If you set `long_press`, a finger selects an unselected row by landing on it while none is open, and staying within the slop that long. It's timed from when you pass on the landing, and `next_wake` allows for it. The rest of that touch does nothing. While any row is selected, a tap that would have returned its row's key selects or deselects the row instead. Only those two give the cues `selected` and `deselected`.

A touch's group is the rows that stay selected from before it lands until it lifts. If the touched row is one of them, its action goes to each that has an action with the same id and effect, on either side. A swipe skips those where that has `needs_tap`, but not those whose buttons are just too wide for a swipe of their own. `perform` on a selected row reaches the same rows as a tap on its button. Pass on waiting touches before you change the selection, so that the list knows which came first.

Only the touched row slides and gets a `committed` cue. Each row that's reached gets a command, in list order, and leaves the selection. Rows that are removed together make one offer, whose `key` is the touched row and whose `keys` are all of them. They're undone together, and come back unselected, or else they're delivered together.

## Settings
Pass these as `SwipeList.new(Settings { grace: 10s })`. The defaults suit CSS pixels, points or dp.

| Setting | Default | Meaning |
|-|-|-|
| `slop` | 10 | How far a tap can wander. |
| `flick_speed` | 400 | The pixels a second at which a swipe is a flick. |
| `threshold_percent` | 50 | How much of the row's width arms the main action. It's pushed out to twice `hysteresis` past the open buttons, if they're wide. |
| `hysteresis` | 16 | How far back from the threshold it disarms. |
| `hold` | 100ms | How long a destructive action has to stay past the threshold. |
| `flick_time` | 200ms | A swipe that's over sooner is a quick flick, and runs nothing destructive. It's timed from the first report outside the slop, and starts again if the finger rests short of the threshold. |
| `grace` | 5s | How long a removal can be undone. |
| `animation` | 250ms | How long a row takes to slide or collapse. Use 0s for reduced motion. |
| `long_press` | none | How long a finger has to stay on a row to select it, such as 500ms. With none, it's off. |

## What's proved
The proofs are checked for Int keys and action ids, with any rows and settings. For other keys, a release proves only the claims that the package's own types need. Text keys are also tested.

**What you draw** (proofs/views.stet)
- Once no finger is swiping and the rows have stopped, only the one open row is aside, and only the removed rows are collapsed. Only lifting a finger opens a row.
- In all that `view` and `views` return, the buttons exactly fill the gap, even while a row is held or moving. There's one for each of that side's actions, in order, and each starts where the last ends.
- A key that wasn't listed before starts closed, unarmed and at its full height, or collapsed if its removal is still waiting.

**What a finger does** (proofs/drags.stet). These hold whatever calls come between its landing and its lifting.
- Only `perform` and lifting a finger run an action. While one finger is being followed, another's reports only tell the time.
- A drag runs at most one action, which always reaches the row first touched, and it can only open that row.
- A drag that leaves the slop opens no row and runs no action if, from its highest point to its lowest, it goes at least as far as it ends up sideways.
- A tap can only run the open row's button that was under it when it landed, and only if that side still has it. That's proved for a tap that's passed on in time, or after one later frame.
- Such a tap does run its button if it lands after the list has been idle for one `animation`, unless the touch is canceled. That a tap which lands sooner runs its button is only tested.
- A swipe can only run the main action of the side that it's showing, as that's listed when the finger lifts, and never one that needs a tap. If it's destructive, the row was armed by the time that the finger lifted.
- A swipe runs nothing unless it has drawn the row out past its buttons, on a side where they leave twice `hysteresis` of the row's width to spare.
- A swipe that ends less than `flick_time`, or less than `hold`, after it left the slop runs nothing destructive. That's so however far it goes, however long the finger rested inside the slop first, and whether or not the row was open or the swipe crossed sides.
- On a row that was closed and still, with no finger down, a swipe runs nothing destructive unless it took the row `threshold_percent` of the way across, and came back no more than `hysteresis` from there during its last `hold`.

**Changing a row's actions** (proofs/changes.stet)
- `set_rows` never makes a row the open one, runs an action or changes a waiting removal.
- A row stays open, and keeps its finger, if it keeps its width and has actions on any side that it's open, drawn aside or being swiped on. It closes, and loses its finger, if its width changes or it's drawn aside over a side with no actions left.
- A tap that lands before the open side's actions change, but is passed on right after the change, runs no action. The time of a change is the list's time when you call `set_rows`.
- If a side's main action is replaced while `gesture()` is `:swiping`, that swipe runs nothing on that side unless the finger then moves further out. A report that's stamped before the change doesn't count. How far it has to move is only tested.
- The same holds for a swipe that lands before the change, but is passed on right after it, unless a row was open on the other side. It also holds if that change first lists the row.

**Removals** (proved.stet)
- A removal gets the whole grace period, whether a finger or `perform` began it. `perform` runs the action that it names, exactly when a listed row that isn't removed has it.
- Over any calls that end with a `flush`, each removal is either undone or delivered exactly once, with its own row and action. Any other action is returned once, by the next `take_commands` or `flush`.
- A row that's listed when its removal is delivered can't be removed or delivered again, until you restore it or stop listing it.
- An undo works exactly when it's stamped before the deadline and the removal hasn't been handed over. Only `flush` delivers before the list's time reaches the deadline. `undo_offers` lists just the undos that would work if they were stamped with the list's time.

**Groups** (proofs/groups.stet)
- Besides the touched row, a drag's action only reaches rows that stayed selected with it from landing to lift, and that have the action, without needing a tap if it's a swipe. It reaches each once. Unless the landing was handled late, it reaches them all.
- `perform` on a selected row reaches just the selected rows that have its action, and on any other row it reaches that one alone.
- The rows that are reached leave the selection, and the rest stay in it.
- Rows that were removed together have one deadline, and are undone or delivered by the same call.
- `selection` and `view` agree on which rows are selected, and none of those is unlisted or removed.
- With long presses off, an empty selection stays empty until you call `select`.

No index, sum or conversion can panic, short of selecting a row 2^63 times. That the samples of a finger's speed are in order, and that a key being sorted is listed, are checked at run time.

## What's only tested
- That a swipe does open its row or run its action when it should, and that the list only lets go of a finger when it should.
- Where the threshold is for a row that's open, moving or has wide buttons, and that such a row spends its `hold` past it.
- That a flick destroys nothing when it starts from a rest short of the threshold in the middle of a swipe, whether the finger was silent or trembling, and whatever changed as it rested.
- The finger's speed, and so which short swipes open or close a row, or run a harmless action, and that a flick back after a rest calls a swipe off.
- Exactly which late taps only close their row, and that one runs no wrong button when calls other than one frame or one change got ahead of it. Likewise that a late swipe runs no new main action when more than one change got ahead of it.
- Which swipes cross to the other side, that the row doesn't jump as they do, and that only the new side's gap counts.
- That a change on the other side makes no difference to a touch, that a swipe keeps to its old buttons until its next report, and that a row which lost its side stays shut.
- That an armed swipe stays armed through a change that leaves it its action and its threshold, and that the same gap counts alike on a row that was open and one that was shut.
- When a long press or a tap changes the selection, and that `select`, `deselect`, `clear_selection` and `set_rows` change just the rows that they should.
- That the selection and a group's commands are in list order, and which rows a late landing leaves out of its group.
- The time that 100,000 rows take (test/large.stet), and that a program which imports the package can be released (test/release.sh).
- What `touch_up` and `restore` return.
- That removals come oldest first, the cues, `next_wake`, how far an open row rests aside, and how rows ease into place.

Besides examples, tests/sessions.tests plays long random sessions, with all kinds of settings and rows. After each step it compares the list with a model, and checks that no row jumps or moves the wrong way. The model doesn't work out speeds, so it allows a choice of endings for a finger that lifts while it's moving.
