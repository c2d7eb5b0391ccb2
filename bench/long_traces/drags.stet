// Scripts in which one shape's place comes from most of the drawing, and a way to time their drags.
import dragscript { Edge, Hold, Layout, Script, fixed }

// Columns that share the page by weight. The weights have `kinds` different values.
pub fn columns(count: Int, kinds: Int = 7) -> Script {
  var script = Script.new(), total = fixed(0)
  page = script.constant("page", 40 * count)
  weights = List.filled_by(count, i => script.constant("w{i}", 10 + i % kinds))
  for weight in weights { total = total.plus(weight) }
  (sum, x) = (script.variable(total), script.variable(0))
  for weight in weights {
    width = page.times(weight).over(sum)
    script.draw("col", x, 0, width, 10)
    script.assign(x, x.get().plus(width))
  }

  script
}

// How a list gets from one row to the next, in whole pixels.
pub type Pitch =
  | rounded_apart     // A row's height and its padding are each rounded.
  | rounded_together  // Their sum is rounded.
  | uneven            // Their sum is rounded, and the rows differ in height by half pixels.

// A list whose constants have `unit` to a pixel.
pub fn rows(
  count: Int,
  unit: Int,
  pitch: Pitch = :rounded_apart,
  has_margin: Bool = true,
) -> Script {
  var script = Script.new()
  margin = if has_margin { script.constant("margin", 20 * unit) } else { fixed(0) }
  (h, pad) = (script.constant("h", 20 * unit), script.constant("pad", 4 * unit))
  y = script.variable(margin.over(unit))
  script.repeat(count, (edit s, i) => {
    height = if pitch is :uneven { h.plus(i.mod(3).times(unit / 2)) } else { h }
    s.draw("row", margin.plus(pad).over(unit), y, 200, height.over(unit))
    s.assign(y, match pitch {
      :rounded_apart => y.get().plus(height.over(unit)).plus(pad.over(unit))
      :rounded_together | :uneven => y.get().plus(height.plus(pad).over(unit))
    })
  })

  script
}

// Tiles that wrap by a remainder.
pub fn tiles(count: Int) -> Script {
  var script = Script.new()
  (margin, gap) = (script.constant("margin", 20), script.constant("gap", 4))
  top = script.constant("top", 10)
  (size, row) = (script.constant("size", 50), script.constant("row", 540))
  (x, y) = (script.variable(margin), script.variable(top))
  script.repeat(count, (edit s, _) => {
    s.draw("tile", x, y, size, size)
    next = x.get().plus(size).plus(gap)
    s.assign(y, y.get().plus(next.over(row).times(size.plus(gap))))
    s.assign(x, next.mod(row))
  })

  script
}

// A schedule, in which each task's name is drawn just before its bar, unless all the names come
// first.
pub fn schedule(count: Int, has_names_first: Bool = false) -> Script {
  var script = Script.new()
  (row, top) = (script.constant("row", 20), script.constant("top", 10))
  x = script.variable(script.constant("left", 100))
  if has_names_first {
    for i in 0..count { script.draw("name", 0, top.plus(row.times(i)), 90, row) }
  }

  for i in 0..count {
    days = script.constant("days{i}", 5 + i % 7)
    y = top.plus(row.times(i))
    if not has_names_first { script.draw("name", 0, y, 90, row) }
    script.draw("bar", x, y, days, row)
    script.assign(x, x.get().plus(days))
  }

  script
}

// A bar chart that's scaled to its tallest bar.
pub fn chart(count: Int) -> Script {
  var script = Script.new()
  height = script.constant("height", 400)
  (w, gap) = (script.constant("w", 10), script.constant("gap", 2))
  values = List.filled_by(count, i => script.constant("v{i}", 100 + 37 * i % 400))
  most = script.variable(1)
  for value in values { script.assign(most, most.get().max(value)) }
  for i, value in values {
    tall = value.times(height).over(most)
    script.draw("bar", w.plus(gap).times(i), height.minus(tall), w, tall)
  }

  script
}

pub data Times { grab: Duration, median: Duration, slowest: Duration }

pub fn Times.keeps_up(self) -> Bool { @median <= 16ms and @slowest <= 500ms }

// Moves an edge right or down, a pixel at a time.
pub fn time_edge(layout: Layout, shape: Int, edge: Edge, moves: Int) -> Times {
  started = Clock.monotonic()
  var drag = layout.grab(shape, edge)
  time_moves(
    Clock.monotonic() - started,
    moves,
    pixels => _ = drag.move_to(drag.grip.from.at(edge) + pixels),
  )
}

// Moves the last shape or one of its corners, by a step across and a step down at a time.
pub fn time_last(
  layout: Layout,
  moves: Int,
  hold: Hold = :whole,
  step: (Int, Int) = (1, 1),
) -> Times {
  started = Clock.monotonic()
  var drag = layout.grab_shape(layout.shapes().size - 1, hold)
  (x, y) = (drag.grip.from.at(hold.across), drag.grip.from.at(hold.down))
  time_moves(
    Clock.monotonic() - started,
    moves,
    steps => _ = drag.move_to(x + steps * step.0, y + steps * step.1),
  )
}

fn time_moves(grab: Duration, moves: Int, move: fn(Int)) -> Times {
  var times = List<Duration>()
  for pixels in 1..=moves {
    started = Clock.monotonic()
    move(pixels)
    times.push(Clock.monotonic() - started)
  }

  times.sort()
  Times { grab, median: times[moves / 2], slowest: times[moves - 1] }
}
