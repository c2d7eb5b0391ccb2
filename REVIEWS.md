# Reviews

## 2027-01-07, at 3661ecd
I found no wrong answer and no panic. I found two kinds of script on which a drag is far too slow.

### What I tried
- About 50 million moves of edges, corners and whole shapes in 1.3 million random scripts, with and
  without minimums. Most came from a new generator, with loops of up to 1,200 passes, empty branches,
  long expressions and numbers at the ends of their range. Each edit was previewed, applied, and
  compared with the tests' plain interpreter. Some moves were repeated on a fresh drag.
- Many of those moves were to places that known values reach. No edge's value was missed without
  `gave_up`. Nor was a searched pair, in the 200,000 scripts in which I checked that.
- An empty script, odd names and labels, an expression a million deep, positions at the ends of an
  Int, the largest `Effort`, and edits applied after another change.
- Timed drags in nine everyday layouts, such as justified rows, baseline grids and scaled photos,
  with 12 to 1,000 shapes, and a few with more. Times are from `stet build`.

### Bugs
**1. In a row of columns that share the page by weight, one move takes seconds, or a minute.**

The constants are `page` = 40 × n, and then `w0` to `w(n-1)`, where `wi` is 10 + i mod 7.
```stet
var total = fixed(0)
for w in weights { total = total.plus(w) }
sum = script.variable(total)
x = script.variable(0)
for w in weights {
  width = page.times(w).over(sum)
  script.draw("col", x, 0, width, 10)
  script.assign(x, x.get().plus(width))
}
```
Grab the last column's left edge with the default effort, and move it right a pixel at a time, 120
times. For n = 1,000 it starts at 39,516.

The offers should keep up with a hand (SPEC.md, and rule 7 in NOTES.md). README.md says that an edge
with 1,000 unlocked constants does, after a first move of half a second at worst, and that one with
10,000 takes 80 ms a move. Its own row of 1,000 took 0.5 ms a move here. This one took:

| Columns | First two moves | Median | Slowest | Moves over 1 s | Whole drag |
|-:|-|-:|-:|-:|-:|
| 100 | 31 ms, 8 ms | 2 ms | 0.6 s | 0 | 1.2 s |
| 300 | 0.7 s, 0.4 s | 7 ms | 1.8 s | 3 | 11 s |
| 1,000 | 9.0 s, 9.5 s | 135 ms | 9.5 s | 20 | 77 s |

With 2,000 columns, the first move alone took 56 s.

**2. Among tiles that wrap by `mod`, most moves lag, though the edge has only five constants.**

`margin` is 20, `gap` 4, `top` 10, `size` 50 and `row` 540.
```stet
(x, y) = (script.variable(margin), script.variable(top))
script.repeat(n, (edit s, _) => {
  s.draw("tile", x, y, size, size)
  next = x.get().plus(size).plus(gap)
  s.assign(y, y.get().plus(next.over(row).times(size.plus(gap))))
  s.assign(x, next.mod(row))
})
```
Grab the bottom edge of shape 3n/4, and move it down a pixel at a time, 11 times.

It should keep up, by the same rule. It's neither of the walls whose times the owner accepted, and
README.md gives about 30 ns a pass for a loop that's run whole. With 1,000 tiles the median move took
155 ms. With 10,000, the size of the proof sheet, it took 1.2 s, and the slowest 3.6 s. Every move
also gave up on a constant.

### For the owner to decide
README.md and NOTES.md allow these, but they could hurt a designer. I saw each happen.
- **A box that's given by its corners can't be moved diagonally.** Draw it at `x1`, `y1`, `x2 - x1`,
  `y2 - y1`, with 10, 10, 60 and 40. A whole move to (15, 10) is offered, but one to (15, 15) needs
  four constants. It gets no edit, and doesn't say `gave_up`.
- **Two constants that are in both held edges aren't tried together.** With `margin` 20 and `pad` 5,
  a logo at `margin + pad`, `margin + 2 × pad` gets no edit for (30, 37), and no `gave_up`, though 23
  and 7 would do.
- **The held tile can jump to another row.** `n` is 2. Draw `n` of "tile" at 20 × the pass, 0, and
  then 4 − `n` at 10 × `n` + 10 + 20 × the pass, 100. Moving shape 2's left edge from 30 to 40 offers
  `n` = 3, which takes its top from 100 to 0, and leaves rows of three and one.
- **An old edit can silently undo a newer change.** In README.md's first example, take the edit
  `gap` = 15, call `set("gap", 30)`, and apply the edit. It's accepted, though its `from` is 10.
- **A stale edit's preview can show what the script wouldn't draw.** Take that edit, and call
  `set("margin", 100)`. `preview` has the tiles at 100, 85 and 150. Only `apply` says that it's stale.
- **A branch that wasn't taken is never searched.** README.md's own case, from 90 to 120, is refused
  as `misses`.
- **Another script's variable can be read silently.** One that held 1 drew a shape at 99, which was
  the value of this script's first variable.
- **A minimum can't raise a locked constant.** That's still the open question in NOTES.md.

Also, giving a minimum to each of 100,000 widths, among 200,000 constants, took 8 s. For a tenth as
many it took 0.08 s.

## 2027-01-08, at 26e8d29
I found no wrong answer and no panic. I found three more kinds of script on which a drag is too slow,
and a single box that can't be dragged diagonally. The code is as it was at the last review, so that
one's bugs are still open.

### What I tried
- The reasons in refusals, for edges, corners and whole shapes. I made 5.4 million moves in random
  scripts of seven or nine constants, some with minimums. A separate interpreter looked within 20 of
  each constant for the nearest value that the trace allows, and ran it. It agreed in all 175,899
  refusals that it could judge. Every edit applied, and `explain` always ended at the edge's position.
- The package as another program gets it by `stet add`, and README.md's first example there.
- JavaScript and Wasm builds. They gave the same checksum as the native one over 30,000 moves, and
  ran test/longest_expression.stet.
- Eight tasks that drag and edit copies of one layout at once. They got the same answers as in turn.
- Timed drags of edges, corners and whole shapes in 17 layouts, such as tables, charts, calendars and
  wrapped words, with 100 to 100,000 shapes. Times are from `stet build`, with the default effort.

### Bugs
**1. In a schedule, every move of a bar takes up to a second, because of the order of drawing.**

`row` is 20, `top` 10 and `left` 100.
```stet
x = script.variable(left)
for i in 0..n {
  days = script.constant("days{i}", 5 + i % 7)
  y = top.plus(row.times(i))
  script.draw("name", 0, y, 90, row)
  script.draw("bar", x, y, days, row)
  script.assign(x, x.get().plus(days))
}
```
Grab the last bar whole, and move it a pixel right and a pixel down, 120 times.

The offers should keep up (rule 7 in NOTES.md). README.md says that a shape with 10,000 constants
takes 1.5 ms a move, after a first move of a second. That holds if all of the names are drawn before
the bars, which gives the same picture and as many edits and shifts. As written, it doesn't:

| Bars | Median move | Whole drag | Median, names first | Whole drag, names first |
|-:|-:|-:|-:|-:|
| 1,000 | 11 ms | 1.3 s | 0.5 ms | 0.1 s |
| 2,000 | 165 ms | 20 s | 0.7 ms | 0.2 s |
| 5,000 | 944 ms | 113 s | 1.4 ms | 0.8 s |

**2. A list with three constants lags, if they're in thousandths of a pixel.**

`unit` is a plain 1000. `margin` and `h` are 20 × `unit`, and `pad` is 4 × `unit`.
```stet
y = script.variable(margin.over(unit))
script.repeat(n, (edit s, _) => {
  s.draw("row", margin.plus(pad).over(unit), y, 200, h.over(unit))
  s.assign(y, y.get().plus(h.over(unit)).plus(pad.over(unit)))
})
```
Grab the last row whole, and move it a pixel right and a pixel down, 20 times.

It should keep up, by the same rule, and with a `unit` of 1 it does: 0.1 ms a move for 10,000 rows,
and 1.1 ms for 100,000. With 1000, the median move took 134 ms and 0.9 s, and every move gave up.

**3. A bar chart that's scaled to its tallest bar lags.** This may be the last review's first bug.

`height` is 400, `w` 10 and `gap` 2, and `vi` is 100 + 37i mod 400. A variable `most` holds the `max`
of 1 and every `vi`. Bar i is `vi` × `height` ÷ `most` high, stands on `height`, and is at
(`w` + `gap`) × i. Grab the top of bar 3n/4 + 1, and move it down a pixel at a time.

README.md says that an edge with 1,000 constants keeps up, and that one with 10,000 takes 80 ms a move
and 1.2 GB. With 1,000 bars the median move took 74 ms. With 3,000 it took 0.6 s and 1.7 GB, after a
first move of 5 s.

### For the owner to decide
README.md and NOTES.md allow these, but they could hurt a designer. I saw each happen.
- **One box can't be dragged diagonally if its place is in fine units.** `x` is 20,000 and `y` is
  30,000, and the only shape is at `x` ÷ 1000, `y` ÷ 1000. Moving it whole to (25, 30) or to (20, 35)
  is offered. Moving it to (25, 35) gets no edit, though 25,000 with 35,000 would do. Of the 1,600
  points within 20 pixels that need both constants, 1,560 get none. Each says `gave_up`, so rule 10
  holds, but README.md gives no hint that so small a script could run out of effort. It's the same
  for a divisor of 500, and fine for 400. A `max_windows` of 5,000 is enough for thousandths.
- **A nearer value hides one that disturbs less.** `x` is 12, a box is at `x` mod 10, and another
  shape is at (`x` ÷ 10) × 100. Moving the box's left edge to 9 offers only `x` = 9, which shifts the
  other shape. `x` = 19 would shift nothing.
- **A constant that only sets a loop's count is never mentioned.** `indent` is 2, and a cursor moves
  20 on each of that many passes. Moving the shape at the cursor from 40 to 60 gets no edit and no
  refusal, though `indent` = 3 would do.
