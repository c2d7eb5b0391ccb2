# Benchmarks

Each benchmark is a program. Build one with `stet build bench/sheet/main.stet -o tmp/sheet`, and run
`tmp/sheet`. The top of each main.stet says what it times, and which arguments it takes.

These are measurements, with the default effort. The sizes up to which a drag is promised to keep up
are in [the package's README](../README.md#how-large-a-script-can-be).

## The proof sheet
A move reruns only the parts of the script that depend on each constant. Shapes that only slide
aren't computed again, and nor are the passes of a loop that repeat earlier ones. So much of a
move's time goes into writing the shifts that it returns, at 24 bytes each.

bench/sheet/main.stet times a designer's sitting with a proof sheet of 40 banners, 300 constants and
10,000 shapes. That's 200 drags of 120 moves, with a preview after each move and an apply after each
drag.

| Sheet | Shifts in a move | Sitting | Memory |
|-|-:|-:|-:|
| Each banner follows the one above it | 94,000 | 4.5 s | 13 MB |
| Each banner has a fixed place (`pinned`) | 7,000 | 1.3 s | 7 MB |
| The same, with grids that are loops in loops (`pinned nested`) | 1,800 | 0.6 s | 5 MB |
| Fixed places, and tiles and cards of uneven sizes (`pinned uneven`) | 7,000 | 3.1 s | 7 MB |
| Fixed places, and a wall with no branch (`pinned branchless`) | 7,000 | 13 s | 9 MB |

A move with more than about 60,000 shifts may use several cores to write them, and gets the same
answers. The first row is for four cores, and takes 6 s on one. The rest use only one. The table
leaves out the direct run that checks each `apply`, which adds 0.1 to 0.2 s to a sitting and nothing
to a move.

## Common scripts
These are times for one move, from bench/main.stet.

| Script | 1,000 shapes | 100,000 shapes |
|-|-:|-:|
| A grid, where each of three edits shifts every cell | 0.02 ms | 1.5 ms |
| A cursor that runs through every shape | 0.01 ms | 1 ms |
| A branch that flips on every move | 0.005 ms | 0.3 ms |
| Two constants for each shape, and one that they share | 0.04 ms | 4 ms |
| A row in which the edge depends on a constant from every shape | 1 ms | too slow |

The last gives an edit for each shape, so its time grows with the square of their number, unless
their constants are locked. A row of 10,000 takes 80 ms a move and 1.2 GB. That row only adds its
constants up. If each shape also takes a `max`, a row of 1,000 takes 20 ms a move.

## Long traces
bench/long_traces/main.stet times drags of 120 moves, a pixel at a time, in scripts where the
dragged shape's place comes from most of the drawing. The slowest move is usually the first.

| Script | Size | Grab | Median move | Slowest |
|-|-:|-:|-:|-:|
| Tiles that wrap by a remainder, by an edge | 10,000 | 30 ms | 0.04 ms | 0.1 s |
| | 100,000 | 0.4 s | 0.3 ms | 1.3 s |
| Columns that share the page by seven different weights, by an edge | 100 | 3 ms | 3 ms | 75 ms |
| | 300 | 20 ms | 6 ms | 85 ms |
| | 1,000 | 0.2 s | 45 ms | 0.3 s |
| The same, with every weight different | 50 | 1 ms | 7 ms | 45 ms |
| | 100 | 10 ms | 4 ms | 0.46 s |
| A chart that's scaled to its tallest bar, by an edge | 300 | 2 ms | 4 ms | 20 ms |
| | 1,000 | 7 ms | 50 ms | 0.2 s |
| A list in thousandths of a pixel, by its last row | 100,000 | 13 ms | 3 ms | 20 ms |
| A schedule, by its last bar, right or down and right | 5,000 | 80 ms | 1.3 ms | 30 ms |
| The same, up and left, until no earlier bar can be short enough | 1,000 | 4 ms | 0.3 ms | 9 ms |
| | 5,000 | 80 ms | 50 ms | 90 ms |

The schedule takes as long whether each name is drawn beside its bar or all of them come first. A
diagonal drag of the bar in the middle of 5,000 takes 90 ms a move.

A search shortens an edge's trace if that has up to 128 *different* steps, however often they're
repeated. With more, as when a `min` or a `max` runs through every shape, each window takes them
all.

## Other costs
`Layout.new` takes 15 to 130 ms for 100,000 shapes. `apply` and `set` only trace the script again if
a loop's count or a branch has changed. A trace takes 12 bytes a node, and 16 for each shape.

A script works a long `Expr` out once, and keeps the result until the end of the loop body or branch
that it's in. If a variable is in it, that only lasts until the next `assign` or `repeat`. So use a
`Variable` for a cursor that runs through thousands of blocks and is only used inside them.

A loop that neither slides nor repeats is run whole, at about 30 ns a pass, even if the constant
only matters in one of its passes. Labels are only compared if a loop or a branch that has more than
one is run again, which takes under a nanosecond a shape. The whole script is rerun in a few rare
cases, such as a change of a billion, or one loop gaining the shapes that another loses.

## Corners and whole shapes
bench/shapes/main.stet makes 40 drags of 120 moves in each part of the proof sheet, half of corners
and half of whole shapes. These are for the sheet in which each banner follows the one above it, so
that a shape may depend on nearly 300 constants.

| Part | Median move | 99% are within | Slowest | Gave up | Same best edit | Same list |
|-|-:|-:|-:|-:|-:|-:|
| Centered and aligned boxes | 1.4 ms | 5 ms | 12 ms | 18% | 100% | 100% |
| A split by percent | 0.1 ms | 2 ms | 18 ms | 2% | 100% | 99.8% |
| Tiles that wrap | 1.4 ms | 6 ms | 11 ms | 21% | 99.8% | 99.6% |
| Grids | 5 ms | 15 ms | 25 ms | 31% | 93% | 89% |
| The strip of items | 1.2 ms | 7 ms | 13 ms | 82% | 100% | 100% |
| The wall of cards | 3 ms | 9 ms | 15 ms | 12% | 99.8% | 98.8% |

A move says that it gave up whenever a pair is left unsearched, though it has usually found the
best. The last two columns compare every tenth move with one that has 50 times the windows and 625
times the tries.

On the four sheets whose banners have fixed places, each part's median move is under 1 ms, and 99%
are within 3 ms. They give up on 7.5% of moves in the strip, 1% in the grids and almost none
elsewhere. A card's first move takes up to 30 ms if the cards are uneven, and 90 ms if the wall has
no branch.

The wall is slower if it's one of those two kinds and the banners also follow one another. Uneven
cards then take 20 ms a move, and the other parts take twice as long as above. With no branch, 99%
of the wall's moves are within 11 ms, and the slowest took 70 ms.

A shape that depends on 200 constants in 10,000 pairs takes 0.1 ms a move. With 10,000 constants
it's 1.5 ms, after a grab of 0.3 s and a first move of 30 ms.

On the three banners of a dozen constants in tests/banners.tests, 7 moves in 4,375 give up.
