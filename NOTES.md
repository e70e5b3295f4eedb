# Notes
README.md explains the words that these rules use.

## Rules that must always hold
1. At most one row rests open.
2. Scrolling never opens a row or runs an action, and nor does any other mostly vertical drag, even one that crosses sides.
3. A quick flick never destroys anything, even if it crosses sides. That includes a flick from a rest short of the threshold, whether my finger was silent or trembling, and whatever changed as it rested.
4. Each removal is either undone or delivered exactly once, and rows that I removed together are all undone or all delivered. I can undo it for the whole grace period, and an undo that I pressed in time works unless the removal was already delivered. A delivered row that's still listed can't be removed again, unless it's restored.
5. An action goes to the row that I first touched, and reaches only that row and those that stayed selected with it from landing to lift, even if the list reorders under my finger. It's the action that was under my finger when my tap landed, or that was there when I swiped to it, however late the touch is handled.
6. The buttons exactly fill the gap that the row leaves.
7. Changing a row's actions never, by itself, opens a row or runs an action. But it can move the threshold past a swipe, whose lift then does.
8. A change on the side that I'm not using makes no difference to my swipe or my tap. A swipe that's about to cross is still using the side that it's leaving.
9. A flick back calls my swipe off, however long I held still before it. By default, a flick from a rest has to cover 40 pixels.

## Other rules
### Taps, scrolls and swipes
- A drag is mostly vertical while the distance from its highest point to its lowest is at least its sideways distance from where it landed. But one that stays within the slop of where it landed is a tap.
- A drag that's mostly vertical when it first leaves the slop is a scroll until it lifts. So is one toward a side with no actions.
- Whether a swipe is mostly vertical is judged until it lifts. One that ends so, or that's canceled, leaves its row open or closed as it was. But a flick back closes it, wherever the finger has been.
- Scrolling, or touching another row, closes the open row. A tap that closes a row does nothing else.
- `perform` closes the open row and cancels any touch, whichever row they're on. If both sides have an action with its id, it runs the left one.
- Once the list has let go of a finger, another can land. If the same finger lands again, its earlier touch is canceled.

### The gap and the threshold
- A swipe picks its row up when it leaves the slop. The row counts as sliding shut if the side that it's showing then isn't open.
- What counts toward the threshold is the gap that's drawn. But if a swipe picks a row up from further out than its buttons have reached since the finger landed, that extra part doesn't count.
- Past the buttons, a side that no swipe can run moves a third as far as the finger.
- Buttons that are wider than their row are squeezed into it. The main button covers the others while it's armed.

### Rests and crossing
- A finger has rested if it stayed within the slop of one place, or sent no report, for 100 ms. By default that includes one that creeps at 200 pixels a second.
- A swipe that has passed the threshold isn't short of it until it's more than `hysteresis` short, whether the finger came back or the threshold moved out. So a flick from a rest within that distance runs the armed action.
- A swipe crosses sides once at most, and only if the other side has actions both when it picks the row up and when it passes shut. Until then it's an ordinary swipe on the first side.
- Crossing starts `hold` again. It doesn't start `flick_time` again, but any rest on the first side does, even one past that side's threshold.

### Rows that change
- An open row whose actions change shows its new buttons at once, with no cue, and eases to the room that they take over one `animation`. A touch on it keeps its group. A swipe goes by their width and threshold from its next report, when the row can jump if the side starts or stops resisting.
- A row that's showing a side with no actions left shuts at once, with no slide, and stays shut if they come back. A row that's only just shut counts as showing the side that it's being swiped on, or else the one that it's open on.
- A tap runs the button that it landed on if that side has an action with the same id and effect when it lifts, wherever that now is. Otherwise it only closes the row.
- A main action is replaced if its id, its effect or `needs_tap` changes. A row's main actions are also new when its key is first listed, or listed again after it was left out.
- A finger has swiped to a new main action once it takes the row out across the threshold, or across the point halfway there from the open buttons. So one that's already past the threshold has to come back first.
- If a change brings the threshold back past the finger, or first gives a side room for one, `hold` starts at the next report. That's so even on an open row that the swipe has hardly moved.
- If a change leaves the finger short of the threshold, its last rest counts as short of it too.
- A row that's left out of the rows stops moving. If its key is listed again, it starts at rest.

### Selecting
- A row stays selected when it moves or changes, but not when it's left out. Selecting it again is no break in its selection, and selecting opens and closes nothing.
- A long press selects an unselected row if the finger lands while no row is open, and stays within the slop. It's timed from when the landing is passed on, and `next_wake` allows for it. The rest of that touch does nothing.
- Only long presses and taps give the cues `selected` and `deselected`.
- In a group, only the touched row slides and gets a `committed` cue. Rows whose removal is undone come back unselected.
- A touched row that's selected, but isn't in the touch's group, is acted on alone, and leaves the selection.
- If a row has the same action twice, a swipe on another row reaches it unless both need a tap.
- Whether a touch can be a long press is settled when it lands. If the caller selects its row first, the long press still lets go of the finger, and gives no cue.
- A report tells the time before it says where the finger is. So one whose time is at or after the end of a long press comes too late to stop it.

### Late touches
- For a late tap, an open row has come to rest one `animation` after the list let go of its last swipe, however little it had to slide.
- A landing that's passed on after its buttons came to take less room goes by the most room that they ever took.
- A row is selected as of the list's time, or as of the end of the tap or long press that did it. So a late landing leaves out of its group the rows that were selected after the finger really landed.
