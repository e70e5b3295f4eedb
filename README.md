# swipe
This package gives the rows of a list swipe actions, as in an inbox. A short swipe reveals the buttons behind a row, and a long swipe runs its main action. A removed row collapses while an undo is offered. Several rows can be selected, and then share one swipe and one undo.

You give the package your rows and the user's touches. It tells you what to draw, when to give feedback and which actions to carry out. It has no clock, and draws nothing itself.

## A first swipe
Add the package to your project with `stet add PATH/TO/THIS/FOLDER ui/swipe`. Then save this as src/main.stet, and run `stet run src/main.stet`.

```stet
import ui/swipe { Action, Row, SwipeList, Touch }

type Verb = mark_read | delete

fn main() {
  var list = SwipeList<Text, Verb>.new()
  list.set_rows([Row {
    key: "mail 1",
    width: 360,
    height: 60,
    left: [Action { id: :mark_read, effect: :harmless }],
    right: [Action { id: :delete, effect: :removal }],
  }])

  // A finger makes a long swipe to the left, which removes the row.
  list.touch_down("mail 1", Touch { x: 340, y: 30, time: 0ms })
  list.touch_move(Touch { x: 90, y: 34, time: 200ms })
  Console.print("offset {list.views()[0].offset}")
  list.touch_up(Touch { x: 90, y: 34, time: 400ms })

  // Nobody undoes it within five seconds, so a later frame gets its command.
  list.advance(6s)
  for cue in list.take_cues() { Console.print("{cue}") }
  for command in list.take_commands() { Console.print("{command.action} {command.key}") }

  // Before you drop the list, carry out any removals that are still waiting.
  for command in list.flush() { Console.print("{command.action} {command.key}") }
}
```

It prints this:

```text
offset -240
armed mail 1
committed mail 1
delete mail 1
```

Distances are whole pixels. A touch's `x` is measured from the left edge of a closed row, and its `y` is measured on the screen, so that it doesn't scroll with the list. Times are Durations on one steady clock of your choice.

demo/main.stet is a whole inbox to start from. Run it with `stet run demo/main.stet`.

## The order of the calls
Do these things in this order after each touch or change, and whenever `next_wake()` says that a frame is due.

1. Pass on the touches and undos that are waiting, once each. Give each the time when it happened, and not the time when you handled it. End every touch with `touch_up` or `touch_cancel`, because other fingers are ignored until then.
2. Call `advance` with the present time.
3. Make your own changes, with calls such as `set_rows`, `select`, `perform` and `close`.
4. Play the feedback from `take_cues()`, and carry out the actions from `take_commands()`.
5. Draw `views()` and `undo_offers()`.

Keep listing a removed row until its command comes, so that an undo has something to bring back, and then leave it out. Call `flush()` before you drop the list.

## How a swipe works
A finger *lands* at `touch_down`, sends a *report* at each `touch_move`, and *lifts* at `touch_up`. If it stays within a small distance of where it landed, called the *slop*, it's a tap. If it leaves the slop mostly up or down, it's a scroll. Otherwise it's a swipe, and the row follows it, leaving a *gap* that the buttons fill.

Each side of a row lists its actions from the edge inward, and the first is its *main action*. A tap on an open row's button runs any of them. A swipe can only run the main one, which is *armed* once the gap passes a *threshold*, by default half of the row. Lifting then runs it. The action's `effect` says how careful to be.

| Its `effect` | A swipe runs it | Its command comes |
|-|-|-|
| `:harmless` | past the threshold, or by a flick that gets halfway there from the open buttons | at once |
| `:destructive` | once it has outlasted a quick flick, and been held past the threshold | at once |
| `:removal` | as for `:destructive` | after a *grace period*, unless it's undone |

No swipe runs an action that has `needs_tap: true`, or one whose side has buttons so wide that its threshold is beyond the row's width.

Any other swipe leaves the row open if it shows half of the buttons or is flicked outward, and otherwise closes it. A flick back closes the row, even if it's armed.

A swipe keeps to one side, so closing an open row can't open its other side. But if the row is already sliding shut, and the swipe sets off the same way, the swipe *crosses* into the other side, if that has actions. Only the gap on that side then counts.

## Calls
| Call | What it does |
|-|-|
| `set_rows(rows)` | Replaces the rows, even during a swipe. It fails if two share a key. |
| `touch_down(key, touch)`, `touch_move`, `touch_up`, `touch_cancel` | Follow a finger. You say which row it landed on. `touch_up` returns that key after a tap, if no row was open and none is selected. |
| `gesture()` | Says what the finger is doing. Don't scroll while it's `:swiping`. |
| `open` | This field has the open row's key and side, or none. |
| `close(time)` | Closes the open row, and lets go of the finger. |
| `perform(key, action, time)` | Runs an action for a keyboard, a toolbar or a screen reader. |
| `select(key)`, `deselect(key)`, `clear_selection()`, `selection()` | Change the selection, and read it in list order. |
| `advance(time)`, `next_wake()` | Let time pass, and say when that's next needed. |
| `now` | This field is *the list's time*, which is the latest time that any call has given it. |
| `views()`, `view(key)` | Give a row's offset, height and buttons (each with an `x` and a `width`), and say whether it's armed or selected. |
| `take_cues()` | Returns the moments for haptics or sound: `armed`, `disarmed`, `opened`, `committed`, `selected` and `deselected`. |
| `take_commands()`, `flush()` | *Deliver* the actions to carry out. `flush` also ends every grace period. |
| `undo_offers()`, `undo(key, time)` | List the removals that can be undone, and undo one by the key of any of its rows. |
| `is_removed(key)` | Says whether a row's removal is waiting, or was delivered while you still list the row. |
| `restore(key, time)` | Brings back one row whose removal you couldn't carry out. |

## Settings
Pass these as in `SwipeList.new(Settings { grace: 10s })`. The defaults suit CSS pixels, points or dp.

| Setting | Default | Meaning |
|-|-|-|
| `slop` | 10 | A tap can wander this far. |
| `flick_speed` | 400 | A swipe that lifts at this many pixels a second is a flick. |
| `threshold_percent` | 50 | The threshold is this much of the row's width, but at least twice `hysteresis` past the open buttons. |
| `hysteresis` | 16 | An armed swipe can come back this far from the threshold before it disarms. |
| `hold` | 100ms | A swipe has to stay past the threshold this long to run anything destructive, which includes a removal. |
| `flick_time` | 200ms | A swipe that's over sooner is a quick flick, and runs nothing destructive. It's timed from the first report outside the slop, and starts again if the finger rests short of the threshold. |
| `grace` | 5s | A removal can be undone for this long. |
| `animation` | 250ms | A row takes this long to slide or collapse. Use 0s for reduced motion. |
| `long_press` | none | A finger selects a row by staying on it this long, such as 500ms. With none, long presses are off. |

## Selecting several rows
You can select any row that's listed and isn't removed. If you set `long_press`, the user can also select a row by keeping a finger on it. While any row is selected and none is open, a tap selects or deselects its row.

A touch's *group* is the rows that stay selected from before it lands until it lifts. An action on one of them reaches each that has an action with the same id and effect, on either side, though a swipe skips those where it needs a tap. `perform` on a selected row reaches the same rows as a tap on its button.

Each row that's reached gets a command, in list order, and leaves the selection. Rows that are removed together make one undo offer, whose `key` is the touched row and whose `keys` are all of them.

## Changing a row's actions
You can list a row with new actions at any time. An open row stays open, and a touch on it carries on. But the row closes, and its touch is canceled, if its width changes or the side that it's showing has no actions left. If a swipe's main action is replaced, the swipe disarms, and the finger has to swipe to the new one afresh.

NOTES.md has the finer rules for all of this.

## Limits
### Removals
- **Don't list a removed row again from stale data.** Its command comes even if you've stopped listing it, as under a filter. A key that has been both delivered and left out is forgotten, so if you list it again it's a new row, which can be removed a second time.
- Waiting removals are only in memory. If the program dies, their rows stay.
- An undo is judged by its own time, but can't call back a command that you've taken. If you pass one on twice, the repeat can undo a later removal of the same row.

### Keys
Your release proves some of the package's claims again for your own type of key, with no proof work by you. These kinds are known to release: Int, Text, `(Int, Int)`, `(Text, Int)`, a record of an Int, a record of a Text and an Int, and a variant such as `mail(Int) | thread(Int)`. With any other kind, run `stet release` early, since a build proves nothing.

### Gestures
- **By default, a flick from a rest has to cover 40 pixels,** however fast it is, because speed is averaged over the last 100 ms. A shorter move back doesn't call off an action that's still armed.
- A finger that sends no report for 100 ms or more is taken to have stayed where it was. Over a shorter silence, it's taken to have moved steadily.
- If a finger has turned back by more than the slop, only the way back counts toward its speed. So one that wasn't quite still can flick in as few as 11 pixels.
- A row is closed as soon as it starts to slide shut, so the second tap of a double tap on a button is a tap on the row.
- A group's swipe reaches a row whose buttons are too wide for a swipe of its own.

### Actions that change under a finger
- A new button works at once, before anyone could have seen it.
- Fewer buttons can bring the threshold back past the finger, on a row that was open or shut. If the main action is the same, it then arms with no further movement.
- If more buttons bring a new main action, a finger that was past the old threshold has to be more than `hysteresis` short of the new one, at rest or in a later report. Otherwise it can pass the new threshold without arming.
- A main action that goes and comes straight back counts as replaced.
- A swipe that's about to cross is canceled if the side that it's leaving loses its actions.

### Late touches
A touch is *late* if you pass it on after the list's time has gone past its own. Keeping to the order of the calls makes that rare.

- A late tap only closes the open row if it landed before the row came to rest, or before that side's actions changed.
- A late swipe picks its row up where it's drawn by then. So one that was pushing a sliding row shut can run the other side's action.
- A late landing finds its row closed if `close`, `perform` or `set_rows` has closed it since. A tap on a button then becomes a tap on the row, and a swipe that was only closing the row can run the other side's main action.
- Reports from before a change go by the new threshold. But they don't count as swiping to a new main action, even if their landing is late too.
- A change is dated by the list's time. If that's behind, a row that the change moves may jump, and a late touch may run an action that wasn't there yet.
- If you change the selection ahead of a waiting touch, the list may not know which came first, and the touch may reach other rows than it would have.

### Speed
A frame, a `view` or a touch that runs nothing costs the same however many rows are listed, selected or moving. But a frame or an `undo` looks at each waiting removal, where a group counts as one. With 10,000 separate removals a frame takes about 1 ms, and with 100,000 about 27 ms. `selection()` copies and sorts the selected keys, so draw from each view's `is_selected`. Selecting, removing, undoing or delivering 100,000 rows each takes well under a second.

## What's proved
The proofs are checked for Int keys and action ids, with any rows and settings. For other keys, a release proves only the claims that the package's own types need. Text keys are also tested.

**Drawing** (proofs/views.stet)
- Once no finger is swiping and the rows have stopped, only the one open row is aside, and only the removed rows are collapsed.
- A row's buttons always fill its gap exactly, with one for each of that side's actions, in order.
- A newly listed row starts closed and unarmed.

**Touches** (proofs/drags.stet), whatever calls come between the landing and the lift
- Only a lift opens a row, and only a lift or `perform` runs an action. A second finger's reports only tell the time.
- A touch runs at most one action, which always reaches the row first touched, and it can only open that row.
- A drag that leaves the slop, and spans at least as much height as it ends up sideways, opens nothing and runs nothing.
- A tap can only run the button that it landed on, and only if that side still has it. That's proved for a tap that's on time or one frame late.
- A swipe can only run the main action of the side that it's showing, once it has drawn the row past its buttons. It never runs one that needs a tap, or a destructive one that isn't armed.
- A swipe that ends less than `flick_time` or `hold` after it left the slop runs nothing destructive, however far it goes.
- On a row that was closed and still, with no finger down, a destructive swipe has to reach `threshold_percent` of the row, and come back no more than `hysteresis` from there during its last `hold`.

**Changes** (proofs/changes.stet)
- `set_rows` never opens a row, runs an action or changes a waiting removal.
- A row stays open and keeps its finger if it keeps its width, and has actions on each side that's in use. It closes and loses its finger if its width changes, or it's drawn aside over a side with no actions.
- A late tap that's passed on right after the open side's actions changed runs nothing.
- If a swipe's main action is replaced, it runs nothing on that side unless the finger moves further out after the change. That also holds for a late swipe that's passed on right after the change, unless a row was open on the other side.

**Removals** (proved.stet)
- Over any calls that end with `flush`, each removal is either undone or delivered exactly once, with its own row and action. Any other action is delivered once, at the next chance.
- A removal gets its whole grace period, unless you call `flush`. An undo works exactly when its time is within that period and the removal hasn't been delivered. `undo_offers` lists just those that would work now.
- A row that's listed when its removal is delivered can't be removed again, until you restore it or leave it out.
- `perform` runs the action that it names, exactly when a listed row that isn't removed has it.

**Groups** (proofs/groups.stet)
- An action reaches just the rows that "Selecting several rows" says, once each, and just those leave the selection. A late touch may reach fewer.
- Rows that were removed together are undone or delivered by the same call.
- `selection` and `view` agree, and no unlisted or removed row is selected. With long presses off, only `select` begins a selection.

No index, sum or conversion can panic, short of selecting a row 2^63 times. That a finger's speed samples are in order, and that a key being sorted is listed, are checked at run time.

## What's only tested
- A touch opens its row or runs its action when it should, and the list only lets go of a finger when it should.
- The threshold and `hold` are right on a row that's open, moving or has wide buttons, and for a swipe that crosses.
- The finger's speed is right, so the right flicks open or close a row, run a harmless action or call a swipe off.
- A quick flick destroys nothing when it starts from a rest short of the threshold, in the middle of a swipe.
- A change on the other side makes no difference to a touch, and the other rules for changing a row hold, such as how far a finger has to go to a new main action.
- A late touch runs no wrong action when several calls got ahead of it, and leaves the right rows out of its group.
- Long presses, taps and calls select the right rows, and the selection and the commands come in the right order.
- The cues, `next_wake` and the results of `touch_up` and `restore` are right, and rows ease into place without jumping.
- 100,000 rows are quick enough (test/large.stet), and the example above runs as shown (test/readme.sh).
- A program that imports the package can be released. test/release.sh tries one kind of key. slow/releases.sh tries them all, so run it after you change the code or its claims.

Besides examples, tests/sessions.tests plays long random sessions, and compares the list with a model after each step. The model doesn't work out speeds, so it allows a choice of endings for a finger that lifts while it's moving.
