// Times a drag in five kinds of script, at several sizes. Give it the numbers of shapes to try.
import dragscript { Edge, Layout, Script, fixed }
import ./table { Table }

const moves = 60
const results = Table { name_width: 10, cell_width: 10 }

// Every cell depends on the same four constants, so each edit shifts most of the drawing.
fn grid(count: Int) -> Script {
  var script = Script.new(max_passes: Size(2 * count))
  margin = script.constant("margin", 20)
  gap = script.constant("gap", 4)
  width = script.constant("width", 30)
  height = script.constant("height", 30)
  script.repeat(count / 10, (edit rows, row) => {
    y = rows.variable(margin.plus(height.plus(gap).times(row)))
    rows.repeat(10, (edit s, column) => {
      s.draw("cell", margin.plus(width.plus(gap).times(column)), y, width, height)
    })
  })

  script
}

// A cursor runs along one row, so the last shape's trace is as long as the drawing.
fn chain(count: Int) -> Script {
  var script = Script.new(max_passes: Size(count))
  x = script.variable(script.constant("start", 20))
  gap = script.constant("gap", 4)
  width = script.constant("width", 31)
  script.repeat(count, (edit s, _) => {
    s.draw("bar", x, 0, width.over(2), 10)
    s.assign(x, x.get().plus(width.over(2)).plus(gap))
  })

  script
}

// Every move flips a branch, so the script has to be rerun.
fn branching(count: Int) -> Script {
  var script = Script.new(max_passes: Size(count))
  level = script.constant("level", 0)
  script.repeat(count, (edit s, i) => {
    s.either(
      i.less_than(level),
      (edit lit) => lit.draw("lamp", i.times(3), 0, 2, 10),
      (edit dark) => dark.draw("lamp", i.times(3), 0, 2, 4),
    )
  })

  script.draw("needle", level, 12, 1, 10)
  script
}

// Each shape has constants of its own, as in a drawing that was made by hand.
fn separate(count: Int) -> Script {
  var script = Script.new()
  page = script.constant("page", 1000)
  for i in 0..count {
    width = script.constant("width{i}", 20)
    x = fixed(i).plus(script.constant("nudge{i}", 0))
    script.draw("box", page.minus(width).over(2).plus(x), i, width, 10)
  }

  script
}

// Each shape in a row has a width of its own, so the last edge comes from every constant. This is
// the worst case, whose time grows with the square of the count.
fn ragged(count: Int) -> Script {
  var script = Script.new()
  x = script.variable(0)
  for i in 0..count {
    width = script.constant("width{i}", 20)
    script.draw("box", x, 0, width, 10)
    script.assign(x, x.get().plus(width))
  }

  script
}

// Drags the last shape's edge across `moves` positions. The steps are long enough that most of the
// constants have a whole value for each.
fn time_drag(name: Str, take script: Script, step: Int) {
  started = Clock.monotonic()
  var layout = Layout.new(script)
  ran = Clock.monotonic()
  last = layout.shapes().size - 1
  var drag = layout.grab(last, Edge.right)
  grabbed = Clock.monotonic()

  from = drag.grip.from.right
  var edits = 0, shifts = 0
  for i in 1..=moves {
    offers = drag.move_to(from + i * step)
    edits += offers.edits.size
    shifts += offers.edits.sum(offer => offer.others.size)
  }

  per_move = (Clock.monotonic() - grabbed) / moves
  trace_size = layout.trace_size()
  layout.apply(drag.move_to(from + step).edits.last() else panic("the edge can be dragged"))
  if layout.shapes()[last].right != from + step { panic("the edge isn't where it was put") }

  columns = [
    last + 1,
    trace_size,
    (ran - started).micros(),
    (grabbed - ran).micros(),
    per_move.micros(),
    edits / moves,
    shifts / moves,
  ]
  results.print_row(name, columns.map(n => "{n}"))
}

fn main() {
  results.print_row("script", [
    "shapes", "nodes", "run us", "grab us", "move us", "edits", "shifts",
  ])
  for argument in Env.args() {
    count = argument.to_int() else panic("each argument is a number of shapes")
    time_drag("grid", grid(count), 90)
    time_drag("chain", chain(count), count)
    time_drag("branching", branching(count), 1)
    time_drag("separate", separate(count), 1)
    if count <= 1_000 { time_drag("ragged", ragged(count), 1) }
  }
}
