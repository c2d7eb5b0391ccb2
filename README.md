# dragscript

Layout scripts that you can drag. You build a script by calls, and the machine runs it and traces
every number back to the script's constants. When a designer moves a shape's edge, it returns the
edits of a constant that put the edge exactly there, each with the other shapes that it would shift.

Add it to a program with `stet add PATH/TO/THIS/FOLDER art/dragscript`.

```stet
import art/dragscript { Layout, Script }

fn main() {
  var script = Script.new()
  margin = script.constant("margin", 20)
  gap = script.constant("gap", 10)
  size = script.constant("size", 50, is_locked: true)
  script.draw("logo", margin, 0, 80, 80)
  script.repeat(3, (edit row, i) => {
    row.draw("tile", margin.plus(size.plus(gap).times(i)), 100, size, size)
  })

  var layout = Layout.new(script)

  // The button goes down on the left edge of shape 3, the last tile. It's at 140.
  var drag = layout.grab(3, :left)

  // The pointer moves.
  offers = drag.move_to(150)
  for offer in offers.edits {
    Console.print("{offer.constant} = {offer.to} shifts {offer.others.map(shift => shift.shape)}")
  }

  // The button comes up.
  if offers.edits.first() is some(best) { layout.apply(best) }
  Console.print("the edge is at {layout.shapes()[3].left}")
}
```
```text
gap = 15 shifts [2]
margin = 30 shifts [0, 1, 2]
the edge is at 150
```

demo/main.stet paints a banner in the terminal and drags it. Build it with
`stet build demo/main.stet -o tmp/demo`, and run `tmp/demo`.

## Scripts
Numbers are whole, and have 32 bits. Wherever a script takes one, you can pass an `Expr`, a
`Variable` or a plain Int. A plain Int is fixed, and only constants can be dragged.

| Call | What it adds |
|-|-|
| `constant(name, value, is_locked)` | A number that a drag may rewrite. It returns an `Expr`. |
| `draw(label, x, y, width, height)` | A shape. The label tells your program what to paint in the box. |
| `variable(start)`, `assign(variable, value)` | A number that changes as the script runs. `get()` gives its `Expr`. |
| `repeat(count, body)` | A loop. The body gets the number of the pass, from 0. |
| `when(condition, body)`, `either(condition, body, otherwise)` | A branch. |

An `Expr` has `plus`, `minus`, `times`, `over` (which rounds down), `mod`, `min` and `max`, and
`fixed(n)` makes one from an Int. `less_than`, `greater_than` and `equal_to` make a condition, which
can be `negated()`.

A run fails with a `Fault` if a number doesn't fit, it divides by zero, a shape's size is negative,
or its loops make more passes than `Script.new(max_passes)` allows. The default is a million.

## Layouts and drags
| Call | What it does |
|-|-|
| `Layout.new(script)` | Runs the script. A copy of a layout is cheap, which suits undo and variants. |
| `shapes()`, `label(shape)`, `constants` | Say what's drawn, and from what. A shape's number is its place in `shapes()`. |
| `explain(shape, edge)` | Lists the steps that led to an edge. |
| `lock(name)`, `unlock(name)`, `set(name, value)` | Change a constant by hand. |
| `grab(shape, edge, effort)` | Starts a `Drag`, which you can keep between events. |
| `drag.move_to(position)` | Returns ranked `edits`, and `refusals` that say why the edge's other constants won't do. |
| `preview(edit)` | Returns the shapes as they'd be, without running anything. |
| `apply(edit)` | Makes the edit. It fails if the layout has changed so that the edit is no longer true. |

`edits` can be empty, as when every constant moves the edge two pixels at a time. Nothing is rounded,
so keep showing the last preview until the pointer reaches a position that has an edit.

The search handles any mix of the operations, and constants that are used many times. It can't
settle every question, such as whether `2x mod 10` is ever 3, so `Effort` limits its work on each
constant. A refusal has `gave_up` set if that ran out.

## Speed
A move reruns only the parts of the script that depend on each constant. Shapes that only slide
aren't computed again, and nor are the passes of a loop that repeat earlier ones. So much of a move's
time goes into writing the shifts that it returns, at 24 bytes each.

bench/sheet/main.stet times a designer's sitting with a proof sheet of 40 banners, 300 constants and
10,000 shapes. That's 200 drags of 120 moves, with a preview after each move and an apply after each
drag.

| Sheet | Shifts in a move | Sitting | Memory |
|-|-:|-:|-:|
| Each banner follows the one above it | 94,000 | 4.5 s | 13 MB |
| Each banner has a fixed place (`pinned`) | 7,000 | 1.3 s | 7 MB |
| The same, with grids that are loops in loops (`pinned nested`) | 1,800 | 0.6 s | 5 MB |
| Fixed places, and tiles and cards of uneven sizes (`pinned uneven`) | 7,000 | 3.1 s | 7 MB |
| Fixed places, and a wall with no branch (`pinned branchless`) | 7,000 | 13 s | 9 MB |

A move with more than about 60,000 shifts may use several cores to write them, and gets the same
answers. The first row is for four cores, and takes 6 s on one. The rest use only one.

These are times for one move, from bench/main.stet.

| Script | 1,000 shapes | 100,000 shapes |
|-|-:|-:|
| A grid, where each of three edits shifts every cell | 0.02 ms | 1.5 ms |
| A cursor that runs through every shape | 0.01 ms | 1 ms |
| A branch that flips on every move | 0.005 ms | 0.3 ms |
| Two constants for each shape, and one that they share | 0.04 ms | 4 ms |
| A row in which the edge depends on a constant from every shape | 1 ms | too slow |

The last gives an edit for each shape, so its time grows with the square of their number.
`Layout.new` takes 10 to 90 ms for 100,000 shapes. `apply` and `set` only trace the script again if a
loop's count or a branch has changed. A trace takes 12 bytes a node, and 16 for each shape.

A loop that neither slides nor repeats is run whole, at about 30 ns a pass, even if the constant only
matters in one of its passes. The whole script is rerun in a few rare cases, such as a change of a
billion, or one loop gaining the shapes that another loses.

## What's proved
- No call on a layout changes a locked constant, and only `unlock` takes a lock off.
- A drag never offers a constant that was locked when the edge was grabbed.
- Edits are in order of how many other shapes they list.
- An `apply` that fails changes nothing.

These are checked on every call, and it's proved that the check can't be skipped:
- Each offered edit shows the dragged edge at exactly the requested position.
- `apply` only succeeds if a real rerun with the new value draws as many shapes as before, puts the
  dragged shape where the edit showed it, and changes no shape that the edit didn't list.

## What's only tested
These are compared with a plain interpreter, on random scripts (tests/agreement.tests):
- A script draws the right shapes.
- An offered edit, when it's rerun, lands exactly, keeps the number of shapes, and shifts just the
  shapes that it lists. So `apply` accepts it.
- No value that trial and error finds on the script's present path is missed, unless the refusal
  says `gave_up`.

The package's shortcuts are compared with a plain version that has none, on random scripts and small
proof sheets (tests/tuning.tests). Every edit, refusal and fault has to be the same, down to when the
search gives up. The two share their arithmetic, and the bounds in drag/band.stet.

Nothing proves that the package can't panic. It panics on purpose if you use a variable outside its
block, or a constant that the script doesn't have.
