# dragscript

Layout scripts that you can drag. You build a script by calls, and the machine runs it and traces
every number back to the script's constants. When a designer moves a shape's edge, it returns the
edits of a constant that put the edge exactly there, each with the other shapes that it would shift.
A corner or a whole shape can be dragged too, by one constant or two.

Add it to a program with `stet add PATH/TO/THIS/FOLDER art/dragscript`.

```stet
import art/dragscript { Layout, Script }

fn main() {
  var script = Script.new()
  margin = script.constant("margin", 20)
  gap = script.constant("gap", 10)
  size = script.constant("size", 50, is_locked: true)
  script.draw("logo", margin, 0, 80, 80)
  script.repeat(3, (edit row, i) => {
    row.draw("tile", margin.plus(size.plus(gap).times(i)), 100, size, size)
  })

  var layout = Layout.new(script)

  // The button goes down on the left edge of shape 3, the last tile. It's at 140.
  var drag = layout.grab(3, :left)

  // The pointer moves.
  offers = drag.move_to(150)
  for offer in offers.edits {
    Console.print("{offer.constant} = {offer.to} shifts {offer.others.map(shift => shift.shape)}")
  }

  // The button comes up.
  if offers.edits.first() is some(best) { layout.apply(best) }
  Console.print("the edge is at {layout.shapes()[3].left}")
}
```
```text
gap = 15 shifts [2]
margin = 30 shifts [0, 1, 2]
the edge is at 150
```

demo/main.stet paints a banner in the terminal and drags it. Build it with
`stet build demo/main.stet -o tmp/demo`, and run `tmp/demo`.

## Scripts
A script is built by calls, and has no text syntax. A part that's used twice is a function of the
program that builds it.

Numbers are whole, and have 32 bits. Wherever a script takes one, you can pass an `Expr`, a
`Variable` or a plain Int. A plain Int is fixed, and only constants can be dragged.

| Call | What it adds |
|-|-|
| `constant(name, value, is_locked)` | A number that a drag may rewrite. It returns an `Expr`. |
| `draw(label, x, y, width, height)` | A shape. The label tells your program what to paint in the box. |
| `variable(start)`, `assign(variable, value)` | A number that changes as the script runs. `get()` gives its `Expr`. |
| `repeat(count, body)` | A loop. The body gets the number of the pass, from 0. |
| `when(condition, body)`, `either(condition, body, otherwise)` | A branch. |

An `Expr` has `plus`, `minus`, `times`, `over` (which rounds down), `mod`, `min` and `max`, and
`fixed(n)` makes one from an Int. `less_than`, `greater_than` and `equal_to` make a condition, which
can be `negated()`.

An `Expr` is a formula, so one that's made from a variable has whatever the variable holds where
it's used. You can build on one as often as you like, as in `x = x.plus(width)`.

A run fails with a `Fault` if a number doesn't fit, it divides by zero, a shape's size is negative,
or its loops make more passes than `Script.new(max_passes)` allows. The default is a million.

## Layouts and drags
| Call | What it does |
|-|-|
| `Layout.new(script)` | Runs the script. A copy of a layout is cheap, which suits undo and variants. |
| `shapes()`, `label(shape)`, `constants` | Say what's drawn, and from what. A shape's number is its place in `shapes()`. |
| `explain(shape, edge)` | Lists the steps that led to an edge. |
| `lock(name)`, `unlock(name)`, `set(name, value)` | Change a constant by hand. |
| `set_minimum(name, minimum)`, `remove_minimum(name)`, `minimum(name)` | Give a constant a minimum, take it off, or read it. |
| `grab(shape, edge, effort)` | Starts a `Drag`, which you can keep between events. |
| `drag.move_to(position)` | Returns ranked `edits`, and `refusals` that say why the edge's other constants won't do. |
| `preview(edit)` | Returns the shapes as they'd be, without running anything. |
| `apply(edit)` | Makes the edit. It fails if the layout has changed so that the edit is no longer true, or if the edit would change a label. |

An edge's edit changes one constant. `edits` can be empty, as when every constant moves the edge two pixels
at a time. Nothing is rounded, so keep showing the last preview until the pointer reaches a position
that has an edit.

A drag moves and resizes shapes, and never changes which are drawn. A shape is known by its place in
the drawing order, and an edit is only offered if a rerun draws the same labels in the same order. A
value that doesn't is passed over, so a farther one may be offered. To let a drag cross a branch,
give both sides the same label. `set` may add, remove and swap shapes.

Shapes with the same label can't be told apart. So one loop may still gain a tile that another loses,
and the tile in the dragged one's place may then be a different one.

A drag doesn't look down branches that the script didn't take, since it solves the trace of the run
that's on screen. A value that it finds there is still offered if it flips a branch, as long as the
labels stay and the edge lands. So if a box is at `w` below 100 and at `w + 10` from there on, a drag
from 90 to 120 is refused as `misses`, though 110 would do.

A refusal's reason is the first of these that applies, to the nearest value that was tried.

| Reason | What's wrong |
|-|-|
| `locked` | The constant is locked. |
| `no_value` | No whole number was found that gives the position, at or above the constant's minimum. |
| `faults` | The run would fail. |
| `changes_shape_count` | There would be more shapes, or fewer. A fault after the first extra shape isn't looked for. |
| `changes_labels` | Some place in the drawing order would have another label, even the dragged shape's. |
| `misses` | A loop or a branch would go another way, and the edge wouldn't be at the position. |

The search handles any mix of the operations, and constants that are used many times. It can't
settle every question, such as whether `2x mod 10` is ever 3, so `Effort` limits its work on each
constant. A refusal has `gave_up` set if that ran out. That's common for a constant such as a grid's
number of columns, which both divides and multiplies.

## Corners and whole shapes
```stet
// A photo is drawn at `x`, `y`, `w` and `h`, which are 20, 30, 100 and 50.
var drag = layout.grab_shape(0, :bottom_right, max_edits: 2)
offers = drag.move_to(130, 90)
for offer in offers.edits {
  Console.print(offer.changes().map(each => "{each.constant} = {each.to}").join(" with "))
}

if offers.edits.first() is some(best) { layout.apply_shape_edit(best) }
```
```text
w = 110 with h = 60
x = 30 with h = 60
```

| Call | What it does |
|-|-|
| `grab_shape(shape, hold, max_edits, effort)` | Starts a `ShapeDrag`. The `Hold` is `whole`, `top_left`, `top_right`, `bottom_left` or `bottom_right`. |
| `drag.move_to(x, y)` | Returns the best `edits`, up to `max_edits` (eight by default), with `refusals` and `gave_up`. |
| `preview_shape_edit(edit)` | Is like `preview`. |
| `apply_shape_edit(edit)` | Is like `apply`. It makes all of the edit's changes, or none. |

A corner holds the two edges that meet there, and the other two may move. A whole shape holds all
four, so its top left corner goes to the point and its size stays.

A `ShapeEdit` changes its `first` constant and perhaps a `second`, in the order declared, and
`changes()` lists them. Both are unlocked, and come from the held edges' traces. A pair is judged
only with both changes made, and is left out if either constant would do alone.

**A pair is only searched if some held edge that has to move has one of the two in its trace, and
not the other. Three constants are never searched.** So a shape at `a + b`, `a - b` can only be moved
along a diagonal, and a move that finds nothing there doesn't say that it gave up. Nor does a move
look down branches that the script didn't take, so each held edge has to reach its place by its trace.

Edits rank by, in turn:
1. fewer other shapes disturbed
2. fewer of the dragged shape's edges moved
3. one constant before two
4. fewer of the other shapes' edges moved
5. less total change
6. the earlier first constant, and then the earlier second.

A constant in a held edge's trace is refused if it wouldn't do alone, and is in none of the edits.
The reasons are an edge's, and are about changing it alone. `no_value` means that no value was found
that puts every held edge in place.

`Effort` limits the work on each constant and on each pair. A move's pairs also share 16 times its
`max_windows` and 4 times its `max_tries`, so by default up to 128 pairs are searched. Those whose
constants disturb the least alone go first. If any of the effort runs out, the move sets `gave_up`,
and returns the best that it found. On the three banners of a dozen constants in tests/banners.tests,
that's 7 moves in 4,375.

Constants can be in fractions of a pixel. If each held edge that has to move is a constant of its own
over a fixed number, such as `x / 1000` and `y / 65536`, the pair's nearest values are found however
large the divisors are. If the script refuses those values, each further one takes a try. A fine unit
may still make a move give up where both constants are in one held edge.

## Minimums
```stet
// In the first example, a move to 110 would offer `gap = -5` first.
layout.set_minimum("gap", 0)
var drag = layout.grab(3, :left)
offers = drag.move_to(110)  // It offers `margin = -10`, and refuses `gap` as `no_value`.
```

A constant starts with no minimum. `set_minimum` gives it one or replaces it, and `minimum(name)`
returns it, or none. Each of `constants` has it too. The minimum itself is an allowed value.

If the constant is below its new minimum, it's raised to it and the script is rerun, which may add or
remove shapes. The call fails, and changes nothing, if there's no such constant, the minimum doesn't
fit in 32 bits, or that rerun would fault. **It also fails, as `locked`, if it would have to raise a
locked constant.**

To any drag, values below a minimum don't exist, and it offers the best of the rest. `set`, `apply`
and `apply_shape_edit` refuse one with `Problem.below_minimum(name, minimum)`. A drag sees the
minimums as they were at the grab, and applying sees them as they are now.

## Speed
A drag *keeps up* if its median move takes at most 16 ms, and none takes over half a second. That's
only promised for the scripts and sizes that are measured here, with the default effort. **A move that
lists a million shifts or more may fall behind.**

A move reruns only the parts of the script that depend on each constant. Shapes that only slide
aren't computed again, and nor are the passes of a loop that repeat earlier ones. So much of a move's
time goes into writing the shifts that it returns, at 24 bytes each.

bench/sheet/main.stet times a designer's sitting with a proof sheet of 40 banners, 300 constants and
10,000 shapes. That's 200 drags of 120 moves, with a preview after each move and an apply after each
drag.

| Sheet | Shifts in a move | Sitting | Memory |
|-|-:|-:|-:|
| Each banner follows the one above it | 94,000 | 4.5 s | 13 MB |
| Each banner has a fixed place (`pinned`) | 7,000 | 1.3 s | 7 MB |
| The same, with grids that are loops in loops (`pinned nested`) | 1,800 | 0.6 s | 5 MB |
| Fixed places, and tiles and cards of uneven sizes (`pinned uneven`) | 7,000 | 3.1 s | 7 MB |
| Fixed places, and a wall with no branch (`pinned branchless`) | 7,000 | 13 s | 9 MB |

A move with more than about 60,000 shifts may use several cores to write them, and gets the same
answers. The first row is for four cores, and takes 6 s on one. The rest use only one. The table
leaves out the direct run that checks each `apply`, which adds 0.1 to 0.2 s to a sitting and nothing
to a move.

These are times for one move, from bench/main.stet.

| Script | 1,000 shapes | 100,000 shapes |
|-|-:|-:|
| A grid, where each of three edits shifts every cell | 0.02 ms | 1.5 ms |
| A cursor that runs through every shape | 0.01 ms | 1 ms |
| A branch that flips on every move | 0.005 ms | 0.3 ms |
| Two constants for each shape, and one that they share | 0.04 ms | 4 ms |
| A row in which the edge depends on a constant from every shape | 1 ms | too slow |

The last gives an edit for each shape, so its time grows with the square of their number, unless
their constants are locked. A row of 10,000 takes 80 ms a move and 1.2 GB. That row only adds its
constants up. If each shape also takes a `max`, a row of 1,000 takes 20 ms a move, and falls behind.

bench/long_traces/main.stet times drags of 120 moves, a pixel at a time, in scripts where the dragged shape's
place comes from most of the drawing. The slowest move is usually the first.

| Script | Size | Grab | Median move | Slowest | Keeps up |
|-|-:|-:|-:|-:|-|
| Tiles that wrap by a remainder, by an edge | 10,000 | 30 ms | 0.04 ms | 0.1 s | Yes |
| | 100,000 | 0.4 s | 0.3 ms | 1.3 s | No |
| Columns that share the page by seven different weights, by an edge | 100 | 3 ms | 3 ms | 75 ms | Yes |
| | 300 | 20 ms | 6 ms | 85 ms | Yes |
| | 1,000 | 0.2 s | 45 ms | 0.3 s | No |
| The same, with every weight different | 50 | 1 ms | 7 ms | 45 ms | Yes |
| | 100 | 10 ms | 4 ms | 0.46 s | Barely |
| A chart that's scaled to its tallest bar, by an edge | 300 | 2 ms | 4 ms | 20 ms | Yes |
| | 1,000 | 7 ms | 50 ms | 0.2 s | No |
| A list in thousandths of a pixel, by its last row | 100,000 | 13 ms | 3 ms | 20 ms | Yes |
| A schedule, by its last bar, right or down and right | 5,000 | 80 ms | 1.3 ms | 30 ms | Yes |
| The same, up and left, until no earlier bar can be short enough | 1,000 | 4 ms | 0.3 ms | 9 ms | Yes |
| | 5,000 | 80 ms | 50 ms | 90 ms | No |

The schedule keeps up whether each name is drawn beside its bar or all of them come first. A diagonal
drag of the bar in the middle of 5,000 takes 90 ms a move.

A search shortens an edge's trace if that has up to 128 *different* steps, however often they're
repeated. With more, as when a `min` or a `max` runs through every shape, each window takes them all.

`Layout.new` takes 15 to 130 ms for 100,000 shapes. `apply` and `set` only trace the script again if a
loop's count or a branch has changed. A trace takes 12 bytes a node, and 16 for each shape.

A script works a long `Expr` out once, and keeps the result until the end of the loop body or branch
that it's in. If a variable is in it, that only lasts until the next `assign` or `repeat`. So use a
`Variable` for a cursor that runs through thousands of blocks and is only used inside them.

A loop that neither slides nor repeats is run whole, at about 30 ns a pass, even if the constant only
matters in one of its passes. Labels are only compared if a loop or a branch that has more than one
is run again, which takes under a nanosecond a shape. The whole script is rerun in a few rare cases,
such as a change of a billion, or one loop gaining the shapes that another loses.

### Corners and whole shapes
bench/shapes/main.stet makes 40 drags of 120 moves in each part of the proof sheet, half of corners
and half of whole shapes. These are for the sheet in which each banner follows the one above it, so
that a shape may depend on nearly 300 constants.

| Part | Median move | 99% are within | Slowest | Gave up | Same best edit | Same list |
|-|-:|-:|-:|-:|-:|-:|
| Centered and aligned boxes | 1.4 ms | 5 ms | 12 ms | 18% | 100% | 100% |
| A split by percent | 0.1 ms | 2 ms | 18 ms | 2% | 100% | 99.8% |
| Tiles that wrap | 1.4 ms | 6 ms | 11 ms | 21% | 99.8% | 99.6% |
| Grids | 5 ms | 15 ms | 25 ms | 31% | 93% | 89% |
| The strip of items | 1.2 ms | 7 ms | 13 ms | 82% | 100% | 100% |
| The wall of cards | 3 ms | 9 ms | 15 ms | 12% | 99.8% | 98.8% |

A move says that it gave up whenever a pair is left unsearched, though it has usually found the best.
The last two columns compare every tenth move with one that has 50 times the windows and 625 times
the tries.

On the four sheets whose banners have fixed places, each part's median move is under 1 ms, and 99%
are within 3 ms. They give up on 7.5% of moves in the strip, 1% in the grids and almost none
elsewhere. A card's first move takes up to 30 ms if the cards are uneven, and 90 ms if the wall has no
branch.

The wall falls behind a hand if it's one of those two kinds and the banners also follow one another.
Uneven cards then take 20 ms a move, and the other parts take twice as long as above. With no branch,
99% of the wall's moves are within 11 ms, and the slowest took 70 ms.

A shape that depends on 200 constants in 10,000 pairs takes 0.1 ms a move. With 10,000 constants it's
1.5 ms, after a grab of 0.3 s and a first move of 30 ms.

## What's proved
A *rerun* here is a direct run of the script's own code (machine/run.stet), with no compiler and no
shortcut. That this code does what the calls that built the script asked for is only tested.

Unless it says otherwise, each statement is about the calls that don't panic. Where a rule is *checked
on every call*, the call tests its own answer, and fails or panics if it's wrong. Nothing is proved
about how long a call takes.

### Layouts
- A layout's shapes are always those of a rerun with its constants' present values. The compiled
  code isn't proved. Each call that runs the script checks it against a rerun, and
  panics if the two differ.
- Its trace always gives each of its edges, and goes on doing so for any values with which no loop
  or branch goes another way. Those values all draw the same labels. Nothing in a layout is left over
  from earlier values.
- No call changes a locked constant, and only `unlock` takes a lock off.
- A constant is never below its minimum. Only `set_minimum` and `remove_minimum` change a minimum.
  They change the one that they name, and no value, except to raise that constant to its new minimum.
- `set_minimum` accepts a constant's minimum just if it fits, and the constant is already at or above
  it, or could be `set` to it.
- `apply` and `set` change the one constant that they name. `lock` and `unlock` change the one lock.
  `apply_shape_edit` makes each of its edit's changes, and no other. A call that fails changes
  nothing.
- `set` accepts any value of an unlocked constant with which the script runs, unless it's below the
  minimum.
- `apply` accepts an edit of an unlocked constant just if it keeps to the minimum, and a rerun draws
  the same labels in the same order, with each listed shape where the edit put it, and the rest as
  they were. That's checked on every call. It goes by the shapes alone, so an old edit may be
  accepted, and overwrite a value that its constant was given since the grab.
- `apply_shape_edit` only accepts an edit if a rerun with all of its changes draws the same labels in
  the same order, and just what the edit says. That's checked on every call.
- If an edit would be accepted, its preview has the shapes that applying it would draw. A preview
  doesn't notice that an edit is stale, and may then show shapes that the script wouldn't draw.

### Drags of an edge
- A constant that was locked when the edge was grabbed is never offered, and none is offered twice.
- No edit takes a constant below the minimum that it had at the grab.
- Each edit shows the dragged edge at the requested position. That's checked on every call.
- Edits are in order of how many other shapes they list, then of how many of the dragged shape's
  edges they move, then of the size of the change, and then of the constants.

The rest depends on two things that are only tested. First, a move works out what a value would draw
by a *replay*, which runs only the parts of the script that change. If each agrees with a rerun:
- A rerun with an offered value draws the same labels in the same order, with the edge exactly where
  it was put. So `apply` accepts the edit, if the layout hasn't changed since the grab (proved.stet).
- An edit lists exactly the other shapes that change, each once, and where they end up. So the order
  above is by shapes that are really disturbed.

Second, a move searches the *formula* that gives the edge from one constant, and uses *bounds* on it
to rule out ranges of values. If the replays agree, and the bounds never rule out a value that works:
- If an unlocked constant could take the edge to a new position, without going below its minimum and
  with no loop or branch going another way, then it's offered at that value or a nearer one, or its
  refusal says `gave_up`. That holds however many moves the drag has made before.
- With the default effort, a move never gives up on a constant whose formula is a straight line.
  That sums and multiples of a constant are seen to be one is only tested.

### Drags of a corner or a whole shape
These are checked on every call:
- Each edit shows the held edges in place, and a whole shape at its old size.
- Its constants were unlocked at the grab, and are in the order declared.
- It takes neither below the minimum that it had at the grab.
- Edits are in order of how many other shapes they list.

There are no more edits than the caller asked for. And if each replay agrees with a rerun:
- A rerun with all of an offered edit's values draws the same labels in the same order, with the
  corner or the shape exactly where it was put. So `apply_shape_edit` accepts the edit, if the layout
  hasn't changed since the grab (proved.stet).
- An edit lists exactly the other shapes that change, each once, and where they end up.

That says nothing of which edits are found, which is only tested.

### Panics
`preview`, `preview_shape_edit`, `lock`, `unlock`, `minimum` and `remove_minimum` can't panic. Nor
can an edge's search of a formula (drag/search.stet), which always ends.
Nothing proves that for building, compiling, running, tracing or replaying a script, or for listing
shifts. So `Layout.new`, `set`, `set_minimum`, `explain` and each way to grab, move and apply are
only tested for panics.

The package panics on purpose if you use a variable outside its block, or a constant that the script
doesn't have. Using another script's variable, or asking for the label of another layout's shape, is
the caller's mistake. It may panic, or it may silently give the wrong variable or label.

## What's only tested
- **That a replay agrees with a rerun.** This takes in the compiler, the plans, slides, skipped passes
  and strides, and how a replay sees that a label has changed. The shortcuts' arithmetic is proved:
  how far a result moves when its operands do, how far a stride can go before its branch flips, and
  how many passes fit. That they're put together rightly is a `tested claim` in drag/replay.stet.
  It's tried on random scripts, some of which trade one shape for another, with one constant changed
  and with two. With one, it's also tried at each limit that stops a shortcut (drag/replay.tests).
- **That the bounds are sound** (drag/band.tests and drag/formula.tests). The whole-number ranges of
  products and quotients are proved. The rest is in floats, or is combined with them. A long
  formula's bounds come from a shorter *summary* of it, and that the two agree is part of this
  (drag/summary.tests).
- **That a rerun does what the calls that built the script asked for.** It's compared with an
  interpreter that shares no code with the package (tests/agreement.tests). So are offered edits, and
  layouts that several designers change at once (tests/sittings.tests). That takes in long expressions
  that are used many times (tests/reuse.tests).
- **That a corner or a whole shape is offered each constant and searched pair that would do,** at the
  least total change, unless the list is full of better edits or the move gave up. So are the rest of
  the ranking, and which constants are refused. They're compared with trial and error in that
  interpreter (tests/shape_agreement.tests). The refusals' reasons, and which pairs go first when
  there are too many, are only tried on examples. That a divisor doesn't make a pair's search give up
  is tried with divisors of every size (tests/fine_units.tests).
- **That an edge's search seldom gives up** on a formula that isn't a line, the reasons in refusals,
  and what a move offers when the edge is already at the position. Every edit, refusal and fault is
  compared with those of a plain version that has no shortcuts (tests/plain_agreement.tests). The two share
  their arithmetic and their bounds, summaries included.
- **That a value below a minimum plays no part in a refusal's reason,** and that the search for a
  corner or a whole shape never proposes one. The comparisons with the interpreter and the plain
  version run with minimums and without. Which problem a refused call gives is only tried on examples
  (tests/minimums.tests).
- **That the offers keep up.** test/keeps_up.stet times the tiles, the columns, the list and the
  schedule. Other tests limit how many of a proof sheet's shapes the replays compute, how much work a
  window or a plan takes, and how large a script grows. The other times are only measured by hand.
- The words that `explain` returns.
