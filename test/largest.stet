// Drags an edge and a whole shape in the largest loop that a script may have by default. The edge's
// trace is a million steps deep, so this also shows that nothing recurses along it.
import dragscript { Layout, Script }

const count = 1_000_000

fn main() {
  var script = Script.new()
  x = script.variable(script.constant("start", 0))
  gap = script.constant("gap", 4)
  top = script.constant("top", 0)
  script.repeat(count, (edit row, _) => {
    row.draw("bar", x, top, 0, 10)
    row.assign(x, x.get().plus(gap))
  })

  var layout = Layout.new(script), drag = layout.grab(count - 1, :left)
  target = 5 * (count - 1)
  offers = drag.move_to(target)
  found = offers.edits.map(each => (each.constant, each.to, each.others.size))
  if found != [("gap", 5, count - 2), ("start", count - 1, count - 1)] { panic("wrong offers") }

  layout.apply(offers.edits[0])
  if layout.shapes()[count - 1].left != target { panic("the edge isn't where it was put") }

  var whole = layout.grab_shape(count - 1, :whole)
  moved = whole.move_to(target + 7, 3)
  pairs =
    moved.edits.map(each => (each.first.constant, each.first.to, each.second?.to, each.others.size))
  if pairs != [("start", 7, 3, count - 1)] or moved.gave_up { panic("wrong pairs") }

  layout.apply_shape_edit(moved.edits[0])
  if layout.shapes()[count - 1].top != 3 { panic("the shape isn't where it was put") }

  layout.set_minimum("gap", 6)
  if layout.shapes()[count - 1].left != 7 + 6 * (count - 1) { panic("the gap wasn't raised") }

  // Only the start can take the last bar back to where a gap of 5 had it.
  drag = layout.grab(count - 1, :left)
  whole = layout.grab_shape(count - 1, :whole)
  if drag.move_to(target + 7).edits.map(each => each.constant) != ["start"]
      or whole.move_to(target + 7, 3).edits.map(each => each.first.constant) != ["start"] {
    panic("wrong offers with a minimum")
  }
}
