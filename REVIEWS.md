# Reviews

## 2027-01-08, at 3bbf79a
I read the code and the claims, and called the library from programs that aren't committed. They changed a row's actions during a swipe on a shut, open or crossing row, under a resting finger, and ahead of late taps and swipes. Most cases had a twin that differed in one thing. I also ran the README's example from a new project, ran the demo, and timed 1,000 to 100,000 rows. I found no panic, and no removal that was lost or delivered twice. Selecting, removing, undoing and delivering a group of 100,000 each took 15 to 210 ms. That's well within the second that was asked for, but in test/large.stet, removing always took more than the README's tenth of a second.

Below, settings are the defaults and times are in ms. The row is 360 wide, with Read on the left, and every button is 72 wide. Delete is a removal, Clear is destructive, and the others are harmless. A moving finger goes steadily and level, with a report every 10 ms. The list is advanced to the time of each change first. The long swipe goes from x 340 at 0 to x 40 at 500, and lifts at 700. To open the right side, swipe it out and let it rest by 1000.

### Bugs, worst first
1. **A quick flick runs a destructive action, if the actions changed while the finger rested.**
   - Input: the right side has only Flag. Swipe from x 340 at 0 to x 140 at 500, and keep still, with no reports. At 600, list Clear, Flag, Snooze on the right, which puts the threshold at 248. The row is at -190, and disarms. Flick from x 140 at 2000 to x 0 at 2100, and lift at 2150.
   - Right: the row opens, and nothing runs. SPEC.md says that a quick flick alone never commits a destructive action, and README.md says that `flick_time` starts again after a rest short of the threshold. This flick took 150 ms. It does only open the row if those actions were there from the start, or if the still finger sends one report at 1000.
   - Seen: the cues are armed and committed, and Clear comes at once, with no undo. A like flick with Delete in Clear's place removes the row.
2. **A swipe that's handled late runs a main action that wasn't there when it was made.**
   - Input: the right side has only Flag. At 800, list Clear, Flag on the right. Then pass on the whole long swipe, stamped 0 to 700.
   - Right: nothing runs. NOTES.md says that a report that's stamped before a main action is replaced doesn't count as swiping to the new one, and rule 5 says that the action is the one that I swiped to. If just the landing is passed on before the change, the row only opens. README.md advises passing touches on first, but it also says that nobody runs an action that they didn't choose, and a tap that's as late is safe.
   - Seen: Clear comes at once. With Delete in its place, the row is removed. A delay of 90 ms is enough for a flick: replace Read with Unread at 90, then pass on a flick from x 20 at 0 to x 200 at 80, and Unread runs.
3. **On an open row, an armed Delete disarms when another button goes.**
   - Input: the row rests open on Delete, Flag. Swipe from x 200 at 2000 to x 110 at 2300. The row is armed at -224. At 2500, list only Delete on the right. Lift at x 110 at 2600.
   - Right: the row is removed. The ticket says that the swipe carries on, by the threshold that follows from the new buttons, and that's still 180. It is removed with no change, or with the same change if the swipe took a shut row to -224.
   - Seen: it's cued as disarmed, stays open, and nothing runs. If the finger goes on instead, the row is still unarmed at -248. An open row of four buttons that's armed at -349 also disarms when only Delete is left, though its threshold falls from 320 to 180.
4. **A late tap on a button opens the mail, if that side has lost all its actions.**
   - Input: the row rests open on Delete, Flag. At 2000, list it with nothing on the right. Then pass on a landing on Flag, at x 250, stamped 1990, and a lift at 2060.
   - Right: no key is returned. NOTES.md says that a tap that's stamped before the open side's actions changed, and is handled afterward, only closes the row. That's what happens if Flag becomes Unflag.
   - Seen: `touch_up` returns the row's key. If the row is selected, the tap deselects it instead. The key is also returned if the row was closed at 2000 by a new width, or by `close`.
5. **A swipe can cross a new main action's threshold and never arm it.**
   - Input: the right side has Delete, Flag. Make the long swipe. At 400, with the row at -230, list Snooze, Delete, Flag on the right, which puts the threshold at 248.
   - Right: Snooze runs. The finger was short of the new threshold, and then took the row across it, which is what README.md asks. It does run if the change comes at 390.
   - Seen: the row reaches -290 without arming, and the lift opens it. So too with the change at 410.

### For the owner to decide
These follow the ticket, README.md or NOTES.md, but could hurt a user.
- **Fewer buttons can turn opening a row into running its action.** With four buttons on the left, drag the row to 288 to see them, and rest. Drop the last two, and the threshold falls from 320 to 180. A lift with no further movement then runs a harmless main action, which wasn't armed until that lift. Delete runs after a twitch of one pixel and 200 ms more.
- **A new button can be pressed before anyone could have seen it.** The row rests open on Delete, Flag. At 2000, list Flag, Clear. A tap that lands at 2001 where Flag was runs Clear. If the caller doesn't `advance` before `set_rows`, so does one stamped 1990, as README.md warns.
- **A swipe that's about to cross is canceled if the side that it's leaving loses its actions.** Run Read by a swipe, and set off toward Delete while the row is sliding shut. If Read is dropped while 5 pixels of it still show, the rest of the swipe does nothing. The ticket's rule for the side that's showing wins there over rule 10.
- **A main action that goes and comes straight back can't be run by the swipe that had armed it,** unless the finger comes back and crosses again. That's so even if both changes have the same time.
- **Separate removals slow every frame.** With 10,000 waiting, a frame takes about 1 ms, and with 100,000 it takes 27 ms. A group of that size costs nothing.

Two more behave as the owner has already settled. A key that's relisted from stale data can be removed again, and a lost lift locks out fingers with other numbers.
