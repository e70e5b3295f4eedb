# Notes

## Open questions
- **Is a flick that's both quick and long a "long swipe" or a "quick flick"?** It's taken as a flick. A destructive action arms only once the row has stayed past the threshold for `hold` (100 ms), by the touches' own timestamps. Released sooner, the row just rests open.
- **When is a drag "mostly vertical"?** When it has strayed up or down at least as far as it now is sideways from where it began. That's asked when the finger first leaves the slop, and again until it lifts, so a drag that only starts sideways opens nothing.
- **What if the caller stops listing a row while its undo is offered?** The removal is still delivered, since the row may only be filtered out, and the user did ask for it.

## Rules that must always hold
1. At most one row rests open.
2. Scrolling never opens a row or runs an action, and nor does any other mostly vertical drag.
3. A quick flick never destroys anything.
4. Each removal is either undone or delivered exactly once, and I can undo it for the whole grace period.
5. An action goes to the row that I first touched, even if the list reorders under my finger.
6. The buttons exactly fill the gap that the row leaves.
