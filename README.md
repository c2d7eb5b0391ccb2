# dragscript

This package lets a designer edit a scripted layout by dragging its shapes. It runs a script that
you build by calls, and traces every number back to the script's constants. When the designer moves
an edge, a corner or a whole shape, it offers the edits of those constants that put it exactly
there. Each edit lists the other shapes that it would shift, and those that shift the fewest come
first.

## An example
Add the package to a program with `stet add PATH/TO/THIS/FOLDER art/dragscript`. Then save this as
the program's src/main.stet, and run it with `stet run`.

```stet
import art/dragscript { Layout, Script }

fn main() {
  var script = Script.new()
  margin = script.constant("margin", 20)
  gap = script.constant("gap", 10)
  top = script.constant("top", 100)
  size = script.constant("size", 50, is_locked: true)
  script.draw("logo", margin, 0, 80, 80)
  script.repeat(3, (edit row, i) => {
    row.draw("tile", margin.plus(size.plus(gap).times(i)), top, size, size)
  })

  var layout = Layout.new(script)

  // The button goes down on the left edge of shape 3, the last tile, and moves from 140 to 150.
  var drag = layout.grab(3, :left)
  offers = drag.move_to(150)
  for offer in offers.edits {
    Console.print("{offer.constant} = {offer.to} shifts {offer.others.map(shift => shift.shape)}")
  }

  // The button comes up.
  if offers.edits.first() is some(best) { layout.apply(best) }
  Console.print("the edge is at {layout.shapes()[3].left}")

  // Moving the whole tile to (110, 120) takes two constants. The gap would have to be -5, so its
  // minimum leaves only the margin to pair with the top.
  layout.set_minimum("gap", 0)
  var whole = layout.grab_shape(3, :whole)
  for offer in whole.move_to(110, 120).edits {
    Console.print(offer.changes().map(each => "{each.constant} = {each.to}").join(" with "))
  }
}
```
```text
gap = 15 shifts [2]
margin = 30 shifts [0, 1, 2]
the edge is at 150
margin = -20 with top = 120
```

To see a banner painted and dragged in the terminal, run `stet run demo/main.stet` in this folder.

## Building a script
| Call | What it does |
|-|-|
| `constant(name, value, is_locked)` | Declares a number that a drag may rewrite, and returns an `Expr`. |
| `draw(label, x, y, width, height)` | Draws a shape. The label tells your program what to paint in the box. |
| `variable(start)`, `assign(variable, value)` | Keep a number that changes as the script runs. Its `get()` is an `Expr`. |
| `repeat(count, body)` | Adds a loop. The body gets the number of the pass, from 0. |
| `when(condition, body)`, `either(condition, body, otherwise)` | Add a branch. |

Numbers are whole, and have 32 bits. Each can be an `Expr`, a `Variable` or a plain Int, which is
fixed. An `Expr` has `plus`, `minus`, `times`, `over` (which rounds down), `mod`, `min` and `max`,
and `fixed(n)` makes one from an Int. `less_than`, `greater_than` and `equal_to` make a condition,
which can be `negated()`. An `Expr` that's made from a variable has whatever the variable holds
where it's used.

A run fails with a `Fault` if a number doesn't fit, it divides by zero, a shape's size is negative,
or its loops make more passes than `Script.new(max_passes)` allows. The default is a million.

## Dragging
| Call | What it does |
|-|-|
| `Layout.new(script)` | Runs the script. A copy of a layout is cheap, which suits undo. |
| `shapes()`, `label(shape)`, `constants`, `explain(shape, edge)` | Say what's drawn, and from what. A shape's number is its place in `shapes()`. |
| `grab(shape, edge, effort)` | Starts to drag an edge. Each edit from its `move_to(position)` changes one constant. |
| `grab_shape(shape, hold, max_edits, effort)` | Starts to drag a corner, such as `top_left`, or the `whole` shape. Its `move_to(x, y)` returns the best `max_edits` edits (eight by default), whose `changes()` are of one constant or two, in the order declared. |
| `preview(edit)`, `preview_shape_edit(edit)` | Return the shapes as they'd be, without running anything. |
| `apply(edit)`, `apply_shape_edit(edit)` | Make the edit, or fail if it's no longer true. |
| `lock(name)`, `unlock(name)`, `set(name, value)` | Change a constant by hand. `set` may add, remove or swap shapes. |
| `set_minimum(name, minimum)`, `remove_minimum(name)`, `minimum(name)` | Keep a constant at or above a value. One that's below its new minimum is raised as by `set`. |

A corner holds the two edges that meet there. A whole shape keeps its size, and its top left corner
goes to the point. Nothing is rounded, so a move may have no edits. Keep showing the last preview
until one does.

A move also returns `refusals`, which say why the other constants won't do.

| Reason | What's wrong |
|-|-|
| `locked` | The constant is locked. |
| `no_value` | No whole number at or above the minimum was found that puts every held edge in place. |
| `faults` | The run would fail. |
| `changes_shape_count` | There would be more shapes, or fewer. |
| `changes_labels` | Some place in the drawing order would have another label. |
| `misses` | A loop or a branch would go another way, and a held edge wouldn't be in place. |

A search can't settle every question, such as whether `2x mod 10` is ever 3, so an `Effort` limits
its work. If that runs out, the move returns the best that it found, and sets `gave_up` on the
refusal, or on the whole answer for a corner or a shape.

A drag has three limits that it doesn't report:
- It doesn't look down a branch that the script didn't take. If a box is at `w` below 100 and at
  `w + 10` from there on, a drag from 90 to 120 is refused as `misses`, though 110 would do.
- It never changes three constants. It only searches a pair if some held edge that has to move comes
  from one of the two and not the other, so a shape at `a + b`, `a - b` only moves along a diagonal.
- It can't tell apart shapes with the same label, so one loop may gain a tile that another loses. To
  let a drag cross a branch, give both sides the same label.

[NOTES.md](NOTES.md) has the finer rules, such as how ties are broken.

## How large a script can be
A drag *keeps up* if its median move takes at most 16 ms, and none takes over half a second. That's
promised for these scripts and sizes only, with the default effort. A move that lists a million
shifts or more may fall behind. [bench/README.md](bench/README.md) describes the scripts, and has
the times.

| Script | Dragged by | Keeps up to |
|-|-|-:|
| A proof sheet of 40 banners and 300 constants | An edge, a corner or a whole shape | 10,000 shapes |
| A grid, a row with one cursor, a branch that flips, or shapes with constants of their own | An edge | 100,000 shapes |
| A row whose last edge adds up a constant from every shape | That edge | 1,000 shapes |
| Tiles that wrap by a remainder | An edge | 10,000 tiles |
| Columns that share the page by seven different weights | An edge | 300 columns |
| The same, with every weight different | An edge | 100 columns, barely |
| A chart that's scaled to its tallest bar | An edge | 300 bars |
| A list in thousandths of a pixel | Its last row | 100,000 rows |
| A shape whose x and y each add up many constants | The whole shape | 10,000 constants |
| A schedule, with its names drawn first or beside their bars | Its last bar, right or down and right | 5,000 bars |
| The same | Its last bar, up and left | 1,000 bars |

Three cases near these may fall behind. One is the row of 1,000 if each shape also takes a `max`,
and another is a diagonal drag of the middle bar among 5,000. The third is a drag in the proof
sheet's wall, if its cards are uneven or it has no branch, and the banners follow one another.

## What's proved
A *rerun* is a direct run of the script, with no compiler and no shortcut. Each statement is about
the calls that don't panic. A rule that's *checked on every call* holds because the call tests its
own answer, and fails or panics if it's wrong.

These are proved of a layout:
- Its shapes are those of a rerun with its constants' present values. That's checked on every call
  that runs the script.
- Its trace gives each edge, for any values with which no loop or branch goes another way. Those
  values all draw the same labels.
- A locked constant never changes, and a constant is never below its minimum. Only `unlock` takes a
  lock off, and only `set_minimum` and `remove_minimum` change a minimum.
- A call changes only the constants that it names, and one that fails changes nothing. A change of
  minimum changes no value, except to raise that constant to it.
- `set` accepts any value with which the script runs, unless the constant is locked or the value is
  below its minimum. `set_minimum` accepts any 32-bit minimum that the constant meets or could be
  `set` to.
- An edit is only applied if a rerun draws the same labels, and just what the edit says. That's
  checked on every call. `apply` accepts any such edit that keeps to the lock and the minimum, so an
  old one may overwrite a newer value.
- If an edit would be accepted, its preview has the shapes that applying it would draw. A stale
  edit's preview may be wrong.

These are proved of a move:
- Each edit shows what's held in place, and no edit changes a constant that was locked at the grab,
  or takes one below the minimum that it had then. The first is checked on every call, and so are
  the others for a corner or a whole shape.
- An edge's edits are each of a different constant. They're in order of how many other shapes they
  list, then of the dragged shape's edges moved, then of the size of the change, and then as the
  constants were declared.
- A corner or a whole shape gets no more edits than were asked for. That they're in order of how
  many other shapes they list is checked on every call.

A move works out what a value would draw by a *replay*, which runs only what changes, and it rules
values out by *bounds* on an edge's formula. Both are only tested. If they're right, these are
proved:
- A rerun with an offered edit draws the same labels in the same order, with what's held exactly
  where it was put. So the edit is accepted, unless the layout has changed since the grab.
- An edit lists exactly the other shapes that change, each once, and where they end up.
- If an unlocked constant could take an edge to a new position, at or above its minimum and with no
  loop or branch going another way, it's offered at that value or a nearer one, or its refusal says
  `gave_up`. With the default effort, a move never gives up on a formula that's a straight line.

The previews, `lock`, `unlock`, `minimum` and `remove_minimum` can't panic. Nor can an edge's search
of a formula, which always ends.

## What's only tested
- A rerun does what the calls that built the script asked for. It's compared with an interpreter
  that shares no code with the package, as are offered edits, and layouts that several designers
  change.
- A replay agrees with a rerun, and the bounds never rule out a value that works. Parts of their
  arithmetic are proved, and the whole of each is tried on random scripts.
- A corner or a whole shape is offered each constant and searched pair that would do, at the least
  change and in the right order, unless the list is full or the move gave up. That's compared with
  trial and error in the interpreter. Which pairs go first, and the refusals' reasons, are only
  tried on examples.
- An edge's search seldom gives up, sees that a sum is a straight line, and gives the right reasons.
  Its answers are compared with a plain version that shares only its arithmetic and its bounds.
- A large divisor doesn't make a pair's search give up, and a value below a minimum is never the
  reason for a refusal.
- Drags keep up. test/keeps_up.stet times the tiles, the columns, the list and the schedule, and the
  other times are measured by hand.
- `explain` returns the right words, and a refused call gives the right problem.
- No other call panics, except on purpose if you use a variable outside its block, or a constant
  that the script doesn't have. Using another script's variable or another layout's shape may panic,
  or silently give a wrong answer.

Run `stet prove --thorough` for the proofs, and `stet test --thorough --scripts` for the tests.
