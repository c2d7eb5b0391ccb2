// Drags a shape whose place depends on 4,000 constants, which make four million pairs.
import dragscript { Layout, Script, fixed }

const count = 2_000

fn main() {
  var script = Script.new(), x = fixed(0), y = fixed(0)
  for n in 0..count {
    height = script.constant("h{n}", 10)
    script.draw("row", 0, y, 500, height)
    y = y.plus(height)
  }

  for n in 0..count {
    width = script.constant("w{n}", 10)
    script.draw("item", x, y, width, 10)
    x = x.plus(width)
  }

  var drag = Layout.new(script).grab_shape(2 * count - 1, :whole)
  offers = drag.move_to(10 * count - 5, 10 * count + 7)
  found = offers.edits.map(each => each.changes().map(change => change.constant).join(" "))
  if found != List.filled_by(8, i => "h{count - 1} w{count - 2 - i}") { panic("wrong offers") }
  if not offers.gave_up { panic("the move can't have searched every pair") }
}
