# Notes

## Open questions
- Is a finger short of the threshold, for rule 12, if its swipe is still armed? That happens within `hysteresis` of the threshold, whether the finger came back or the threshold moved out. It's taken not to be. Lifting there would run the action, so a flick from there does too.
- Should fewer buttons be able to arm a swipe on an open row that has hardly moved? The gap that's drawn is what counts, so they do, if the threshold falls inside it and the main action stays. A swipe from shut that shows the same gap does the same.

## Rules that must always hold
1. At most one row rests open.
2. Scrolling never opens a row or runs an action, and nor does any other mostly vertical drag, even one that crosses sides.
3. A quick flick never destroys anything, even if it crosses sides.
4. Each removal is either undone or delivered exactly once, and I can undo it for the whole grace period. An undo that I pressed in time works unless the removal was already handed over. A delivered row that's still listed can't be removed again, unless it's restored.
5. An action goes to the row that I first touched, and reaches only that row and those that stayed selected with it from landing to lift, even if the list reorders under my finger. It's the one that I pressed or swiped to. A tap never runs a button that wasn't under my finger when it landed, however late it's handled.
6. The buttons exactly fill the gap that the row leaves.
7. Rows that I removed together are all undone or all delivered, each exactly once.
8. With nothing selected and long presses off, no touch selects a row, and an action reaches one row.
9. Changing a row's actions never, by itself, opens a row or runs an action. But it can move the threshold past a swipe, whose lift then does.
10. A change on the side that I'm not using makes no difference to my swipe or my tap. A swipe that's about to cross is still using the side that it's leaving.
11. A flick back calls my swipe off, however long I held still before it. By default, a flick from a rest has to cover 40 pixels.
12. A quick flick from a rest short of the threshold never destroys anything, whether my finger was silent or trembling, and whatever changed as it rested.
13. A swipe only runs an action that was there when I swiped to it, however late it's handled.

## Other rules
- A drag is mostly vertical while the distance from its highest point to its lowest is at least its sideways distance from where it landed. But one that stays within the slop of where it landed is a tap.
- A drag that's mostly vertical when it first leaves the slop is a scroll until it lifts. So is one toward a side with no actions.
- Scrolling, or touching another row, closes the open row. A tap that closes a row does nothing else.
- For a late tap, an open row has come to rest one `animation` after the list let go of its last swipe, however little it had to slide.
- Whether a swipe is mostly vertical is judged until it lifts. One that ends so, or that's canceled, leaves its row open or closed as it was. But a flick back closes it, wherever the finger has been.
- A flick that's long but quick only opens a destructive side. A flick that follows a drag with no rest between is one long swipe.
- A finger has rested if it stayed within the slop of one place, or sent no report, for 100 ms. By default that includes one that creeps at 200 pixels a second. Its speed is an average over the last 100 ms, or since it last turned back by more than the slop.
- A swipe picks its row up when it leaves the slop. The row counts as sliding shut if the side that it's showing then isn't open.
- What counts toward the threshold is the gap that's drawn. But if a swipe picks a row up from further out than its buttons have reached since the finger landed, that extra part doesn't count. A landing that's passed on after its buttons came to take less room goes by the most that they ever took.
- A swipe crosses sides once at most, and until then it's an ordinary swipe on the first side. Crossing starts `hold` again. It doesn't start `flick_time` again, but any rest on the first side does, even one past that side's threshold.
- Past the buttons, a side that no swipe can run moves a third as far as the finger.
- Buttons that are wider than their row are squeezed into it. The main button covers the others while it's armed.
- While one finger is being followed, others are ignored. Once the list has let go of it, another can land. If the same finger lands again, its earlier touch is canceled. A finger with another number never takes over from one whose lift was lost.
- A row whose actions change stays open, with no cue, and a touch on it carries on with its group. It shows its new buttons at once, and eases to its new resting place over one `animation`. A swipe goes by their width and threshold from its next report, when the row can jump if the side starts or stops resisting.
- A row whose width changes closes, and a touch on it is canceled.
- If the side that a row is showing has no actions left, it shuts at once, with no slide, and a touch on it is canceled. It stays shut if they come back. A row that's only just shut counts as showing the side that it's being swiped on, or else the one that it's open on.
- A tap runs the button that it landed on if that side has an action with the same id and effect when it lifts, wherever that now is.
- A main action is replaced if its id, its effect or `needs_tap` changes. A report that's stamped before then doesn't count as swiping to the new one, even if the landing is passed on afterward too. A row's main actions are also new when its key is first listed, or listed again.
- A touch whose own action is replaced under the finger runs neither the old action nor the new one, unless it swipes to the new one afresh.
- A tap that's stamped before the open side's actions changed, and is handled afterward, only closes the row. But if that change, or any other call, has closed the row, a late tap or swipe is taken as one on a closed row. So the caller has to pass on waiting touches before any call that closes a row.
- If a change brings the threshold back past the finger, or first gives a side room for one, `hold` starts at the next report.
- If a change leaves the finger short of the threshold, its last rest counts as short of it too.
- A swipe only crosses if the other side has actions both when it picks the row up and when it passes shut.
- A removal that's waiting keeps its action and its deadline, whatever becomes of its rows' actions.
- `perform` closes the open row and cancels any touch, whichever row they're on.
- Several removals can wait at once, each with its own deadline, and they're delivered oldest first.
- A removal is delivered even if its row is no longer listed. A key that's listed again after that is a new row.
- A row whose removal was delivered stays collapsed until it's restored, or left out of the rows. After that, its key can be a new row.
- A row that's left out of the rows stops moving. If its key is listed again, it starts at rest.
- Selecting a row that's already selected is no break in its selection.
- A row is selected as of the list's time, or as of the end of the tap or long press that did it. So a landing that's handled late leaves out of its group the rows that were selected after its stamp.
- A touched row that's selected, but isn't in the touch's group, is acted on alone, and leaves the selection.
- If a row has the same action twice, a swipe on another row reaches it unless both need a tap.
- Whether a touch can be a long press is settled when it lands. If the caller selects its row first, the long press still lets go of the finger, and gives no cue.
- A report tells the time before it says where the finger is. So one that's stamped at or after the end of a long press comes too late to stop it.
- The list's time never goes back. Offers and deliveries go by it, but an undo goes by its own stamp.
