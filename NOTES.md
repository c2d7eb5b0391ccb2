# Notes

## Rules that must always hold
1. When I take an offered edit and rerun the script, the edge, corner or shape that I dragged is exactly where I put it, and a shape that I moved whole keeps its size.
2. A constant that I locked never changes.
3. The edits that disturb fewer other shapes come first.
4. I'm never offered an edit that adds or removes a shape: a rerun draws the same labels in the same order.
5. An edit lists exactly the other shapes that it shifts, and where they end up.
6. If one constant would do, with no loop or branch going another way, I'm offered it, or told that the search gave up. For a corner or a whole shape, that takes in a searched pair too, and I may get a full list of better edits instead. A value below the minimum that its constant had when I grabbed wouldn't do, and is never offered. Any search that stops before it has settled the question says that it gave up.
7. The offers keep up with my hand, within the limits that README.md gives.
8. An edit is made whole or not at all.
9. A constant is never below its minimum.
10. If each held edge that has to move is set by a constant of its own, divided by a fixed number, and the script accepts that pair's nearest values, the size of the divisor never makes the search give up. Each value that the script refuses uses a try, so then the move may give up, and says so.

## Other rules
### Which edits are offered
- Each constant gets at most one edit, which has the working value that's nearest to its present one. Of two that are equally near, the lower wins.
- Each pair gets at most one edit, which has the working values with the least total change. A tie goes to the lower value of the constant that was declared first, and then of the other.
- A pair's constants both come from the held edges' traces. It's judged only with both changes made, and is left out if either constant was found to do alone. If the search for one alone gave up, its pairs are still searched, and the answer says that it gave up.
- A constant that would only do alone below its minimum can still be in a pair.
- A value that flips a branch is still offered, if the labels stay and what's held lands. One that doesn't work is passed over, so a farther one may be offered.
- An edit that would make the script fault isn't offered, so a drag never turns a shape inside out. A size of zero is allowed.
- A move to where the edge, corner or shape already is offers single unlocked constants of its trace, at their present values. For a corner or a whole shape, that holds whatever the effort.
- A drag sees the constants, locks and minimums as they were at the grab, and applying an edit sees them as they are now.

### How edits rank
- A shape is disturbed if an edge would be different. Using the constant isn't enough.
- Among the edits of a corner or a whole shape that disturb equally many shapes, the one that moves fewer of the dragged shape's edges comes first. Then come one constant before two, fewer of the other shapes' edges moved, less total change, the earlier first constant, and the earlier second.

### Refusals and effort
- A refusal's reason is the first that applies to the nearest value that was tried, in the order of README.md's table. A fault after the first extra shape isn't looked for.
- For a corner or a whole shape, a constant in a held edge's trace is refused if it wouldn't do alone and is in none of the edits, and the reason is about changing it alone. One that would do alone, but isn't among the best edits, is neither offered nor refused.
- Each value that's tried and doesn't work uses one of the drag's `max_tries`, even if it's only refused for its labels. A value below a minimum uses no effort, and is never the reason for a refusal.
- `Effort` limits the work on each constant and on each pair. A move's pairs also share 16 times its `max_windows` and 4 times its `max_tries`, so by default up to 128 pairs are searched. Those whose constants disturb the least alone go first.
- A fine unit may make a move give up where both constants of a pair are in one held edge.

### Changing a constant
- A new value for a constant is refused as `locked` before `below_minimum`, and as `below_minimum` before it's found not to fit, to fault or to be stale. A pair's changes are checked in order.
- A constant starts with no minimum. `set_minimum` replaces any that it has, and fails as `locked` if it would have to raise a locked constant.
- `apply` and `apply_shape_edit` refuse, as stale, an edit that gives two different places for one shape, or whose rerun would change a label, even if the edit says so. A pair that gives one constant two different values is stale too.

### Scripts
- A loop reads its count once, and makes no pass if it's negative.
- Two constants in a script can't share a name.
- An expression knows a constant by its name. In another script it means that script's constant of the same name, and using it panics if there's none.
- Assigning to another script's variable panics if it would be a loop's counter in this one.
