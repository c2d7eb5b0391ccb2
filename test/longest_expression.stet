// Drags an edge at the end of a long row, whose cursor is an expression and not a variable. Its
// parts are nested very deeply, so this also shows that nothing recurses along them.
import dragscript { Layout, Script }

const count = 300_000

fn main() {
  var script = Script.new(), x = script.constant("start", 0)
  gap = script.constant("gap", 4)
  for _ in 0..count {
    script.draw("bar", x, 0, 1, 10)
    x = x.plus(1).plus(gap)
  }

  var layout = Layout.new(script), drag = layout.grab(count - 1, :left)
  found = drag.move_to(6 * (count - 1)).edits.map(each => (each.constant, each.to))
  if found != [("gap", 5), ("start", count - 1)] { panic("wrong offers") }

  // Here the whole of it is met at once.
  var other = Script.new()
  for name in ["start", "gap"] { _ = other.constant(name, 1) }
  other.draw("end", x, 0, 0, 0)
  if Layout.new(other).shapes()[0].left != 1 + 2 * count { panic("the row ends elsewhere") }
}
