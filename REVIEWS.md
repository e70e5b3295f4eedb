# Reviews
Bugs 1, 2, 3, 6, 7 and 9 have since been fixed. The owner chose to leave the rest, and README.md gives those limits.

## 2027-01-08, at 3bbf79a
I read the code and the claims, and called the library from programs that aren't committed. They changed a row's actions during a swipe on a shut, open or crossing row, under a resting finger, and ahead of late taps and swipes. Most cases had a twin that differed in one thing. I also ran the README's example from a new project, ran the demo, and timed 1,000 to 100,000 rows. I found no panic, and no removal that was lost or delivered twice. Selecting, removing, undoing and delivering a group of 100,000 each took 15 to 210 ms. That's well within the second that was asked for, but in test/large.stet, removing always took more than the README's tenth of a second.

Below, settings are the defaults and times are in ms. The row is 360 wide, with Read on the left, and every button is 72 wide. Delete is a removal, Clear is destructive, and the others are harmless. A moving finger goes steadily and level, with a report every 10 ms. The list is advanced to the time of each change first. The long swipe goes from x 340 at 0 to x 40 at 500, and lifts at 700. To open the right side, swipe it out and let it rest by 1000.

### Bugs, worst first
1. **A quick flick runs a destructive action, if the actions changed while the finger rested.**
   - Input: the right side has only Flag. Swipe from x 340 at 0 to x 140 at 500, and keep still, with no reports. At 600, list Clear, Flag, Snooze on the right, which puts the threshold at 248. The row is at -190, and disarms. Flick from x 140 at 2000 to x 0 at 2100, and lift at 2150.
   - Right: the row opens, and nothing runs. SPEC.md says that a quick flick alone never commits a destructive action, and README.md says that `flick_time` starts again after a rest short of the threshold. This flick took 150 ms. It does only open the row if those actions were there from the start, or if the still finger sends one report at 1000.
   - Seen: the cues are armed and committed, and Clear comes at once, with no undo. A like flick with Delete in Clear's place removes the row.
2. **A swipe that's handled late runs a main action that wasn't there when it was made.**
   - Input: the right side has only Flag. At 800, list Clear, Flag on the right. Then pass on the whole long swipe, stamped 0 to 700.
   - Right: nothing runs. NOTES.md says that a report that's stamped before a main action is replaced doesn't count as swiping to the new one, and rule 5 says that the action is the one that I swiped to. If just the landing is passed on before the change, the row only opens. README.md advises passing touches on first, but it also says that nobody runs an action that they didn't choose, and a tap that's as late is safe.
   - Seen: Clear comes at once. With Delete in its place, the row is removed. A delay of 90 ms is enough for a flick: replace Read with Unread at 90, then pass on a flick from x 20 at 0 to x 200 at 80, and Unread runs.
3. **On an open row, an armed Delete disarms when another button goes.**
   - Input: the row rests open on Delete, Flag. Swipe from x 200 at 2000 to x 110 at 2300. The row is armed at -224. At 2500, list only Delete on the right. Lift at x 110 at 2600.
   - Right: the row is removed. The ticket says that the swipe carries on, by the threshold that follows from the new buttons, and that's still 180. It is removed with no change, or with the same change if the swipe took a shut row to -224.
   - Seen: it's cued as disarmed, stays open, and nothing runs. If the finger goes on instead, the row is still unarmed at -248. An open row of four buttons that's armed at -349 also disarms when only Delete is left, though its threshold falls from 320 to 180.
4. **A late tap on a button opens the mail, if that side has lost all its actions.**
   - Input: the row rests open on Delete, Flag. At 2000, list it with nothing on the right. Then pass on a landing on Flag, at x 250, stamped 1990, and a lift at 2060.
   - Right: no key is returned. NOTES.md says that a tap that's stamped before the open side's actions changed, and is handled afterward, only closes the row. That's what happens if Flag becomes Unflag.
   - Seen: `touch_up` returns the row's key. If the row is selected, the tap deselects it instead. The key is also returned if the row was closed at 2000 by a new width, or by `close`.
5. **A swipe can cross a new main action's threshold and never arm it.**
   - Input: the right side has Delete, Flag. Make the long swipe. At 400, with the row at -230, list Snooze, Delete, Flag on the right, which puts the threshold at 248.
   - Right: Snooze runs. The finger was short of the new threshold, and then took the row across it, which is what README.md asks. It does run if the change comes at 390.
   - Seen: the row reaches -290 without arming, and the lift opens it. So too with the change at 410.

### For the owner to decide
These follow the ticket, README.md or NOTES.md, but could hurt a user.
- **Fewer buttons can turn opening a row into running its action.** With four buttons on the left, drag the row to 288 to see them, and rest. Drop the last two, and the threshold falls from 320 to 180. A lift with no further movement then runs a harmless main action, which wasn't armed until that lift. Delete runs after a twitch of one pixel and 200 ms more.
- **A new button can be pressed before anyone could have seen it.** The row rests open on Delete, Flag. At 2000, list Flag, Clear. A tap that lands at 2001 where Flag was runs Clear. If the caller doesn't `advance` before `set_rows`, so does one stamped 1990, as README.md warns.
- **A swipe that's about to cross is canceled if the side that it's leaving loses its actions.** Run Read by a swipe, and set off toward Delete while the row is sliding shut. If Read is dropped while 5 pixels of it still show, the rest of the swipe does nothing. The ticket's rule for the side that's showing wins there over rule 10.
- **A main action that goes and comes straight back can't be run by the swipe that had armed it,** unless the finger comes back and crosses again. That's so even if both changes have the same time.
- **Separate removals slow every frame.** With 10,000 waiting, a frame takes about 1 ms, and with 100,000 it takes 27 ms. A group of that size costs nothing.

Two more behave as the owner has already settled. A key that's relisted from stale data can be removed again, and a lost lift locks out fingers with other numbers.

## 2027-01-08, at 1bd0ce3
The last review changed rows' actions, so this one left them alone. I tried the finger's speed and rests, late swipes on rows that were closing, the ends of the clock, 1,000 to 100,000 rows with record keys, and releasing programs that import the package.

I also played 3,000 random sessions of about 300 calls, with groups, long presses, undos, two fingers, reordering and odd settings. Offers, undos and deliveries matched a separate model, the cues paired up, and nothing changed before `next_wake`. I replayed each session mirrored, on a shifted clock and with extra frames. The only differences were when the easing of a newly armed row starts, and that `perform` takes the left side's action if both sides have its id. I found no panic, and no removal that was lost or delivered twice.

The terms are as above. The right side has Clear, Flag, and Clear comes at once, with no undo. The bugs are numbered on from the last review's, which are still open.

### Bugs, worst first
6. **A flick back runs the destructive action that it was meant to call off, if the finger was still before it.**
   - Input: swipe from x 340 at 0 to x 40 at 500, which arms Clear. Keep still, with no reports. Then flick back, with reports of x 70 at 1010 and x 100 at 1020, and lift there at 1020.
   - Right: the row closes, and nothing runs. README.md says that a flick back always closes it. NOTES.md says that a finger which sends no report is resting, and that its speed is an average over the last 100 ms. That's 600 pixels a second here, and a flick is 400. The row does close if the still finger sends one report at 1000, or if it flicks back with no rest.
   - Seen: the cues are armed and committed, and Clear comes. With Delete in its place, the row is removed. So too for 48 pixels back in three reports, and for 120 in one. The same happens outward: land at x 340 at 0, keep still until 500, flick to x 292 at 530 and lift. The row stays shut, but opens if there was a report at 500.
7. **A program that calls `undo` can't be released if its keys are records, tuples or variants.**
   - Input: in a new project, add the package and copy README.md's example. Make its key `MailId { id: 1 }`, with `data MailId { id: Int }`, and call `undo` on that key at 1s, before the `advance`. Run `stet release`.
   - Right: it's released. SPEC.md asks for a package that other programs import, `SwipeList` takes any key type, and undo is a main feature. README.md says which keys the proofs cover, but not that others can't ship. With Int or Text keys, a program that makes every call is released. So is the example with a record key and no `undo`.
   - Seen: "release: FAILED: the claim at deps/ui.swipe/src/outbox.stet:32 isn't proved", for `Outbox.undo<MailId, Verb>`. It's the same for `(Int, Int)`, `(Text, Int)`, a record of an account and an id, and `mail(Int) | thread(Int)`. The caller has no claim or `must` line of its own. With `(Text, Int)` I also tried `stet prove --thorough`, which fails too, and `stet build`, which works. So nothing warns of it until the caller proves or ships.
8. **A late swipe that should only close its row runs the other side's main action, if the caller closed the row first.**
   - Input: the row rests open on the left. Call `close` at 2010. Then pass on a swipe from x 340 at 2000 to x 40 at 2500, which lifts at 2700. Only its landing is late, by 10 ms.
   - Right: the row closes, and nothing runs. README.md says that closing a row can't open its other side, and that `close` lets go of the finger. Nothing runs without the `close`, or if the landing is passed on before it. README.md advises passing touches on before a frame or a change of selection, but doesn't mention `close` or `perform`.
   - Seen: the row crosses to its right side, and Clear comes. With Delete in its place, the row is removed. So too if the row was closed by `perform` on another row or by a new width, and if the `close` came at 2800, after the whole swipe.
9. **A quick flick runs a destructive action, if the finger trembled as it rested.**
   - Input: swipe from x 340 at 0 to x 232 at 300. For a second, go to and fro between x 232 and x 248, taking 100 ms each way. Flick from x 232 at 1300 to x 20 at 1380, and lift at 1470.
   - Right: the row opens, and nothing runs. NOTES.md says that a finger has rested if it stayed within the slop of one place, and this one stayed within 8 of x 240. So `flick_time` starts again, and the flick took 170 ms. It does only open the row if the finger stays within 5 of x 240.
   - Seen: the cues are armed and committed, and Clear comes. If the finger goes between x 230 and x 250, taking 50 ms each way, a flick of 140 ms is enough.

### For the owner to decide
These follow a ticket, README.md or NOTES.md, or one reading of them, but could hurt a user.
- **After a rest, a flick back has to cover 40 pixels, even if the still finger sends reports.** So 36 pixels back in 30 ms, which is three times `flick_speed`, runs an armed Clear. With no rest, 12 pixels in 30 ms calls it off. Mending bug 6 alone would leave this.
- **One pixel of jitter can turn a twitch into a flick.** Drag from x 20 to x 150, rest until 1000 with reports, and lift at x 160 at 1010. The row opens. If the report at 1000 says x 149, Read runs. Likewise, one pixel decides whether a twitch of 10 calls off an armed Delete.
- **A slow frame can turn pushing a row shut into running its other side's action.** Run Read by a swipe from x 20 at 0 to x 270 at 300. Swipe back from x 300 at 310 to x 90 at 410, and lift at 610. The row gets to -14 and closes. If the list is advanced to 440 before that landing is passed on, Clear comes. README.md advises against that order, though a tap that's as late is safe.
- **A double tap on a button also opens the mail.** The row rests open on the right. Tap Clear at x 340 at 2000, and again at 2150. The first runs it, and the second returns the row's key, though the buttons are still sliding away.
- **A group's swipe removes a row that no swipe of its own could.** If five buttons fill a row, its Delete takes only taps, "just as if" it needed one. But select it with an ordinary row and swipe that one, and both are removed. A row with `needs_tap` is skipped.
- **An undo can call off a removal that began after it was pressed.** Remove a row at 0, undo at 1000, and remove it again at 2000. A repeat of the undo, still stamped 1000, undoes the second removal.
