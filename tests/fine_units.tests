// Drags shapes whose constants are in fractions of a pixel.
import dragscript { Layout, Script }
import ./helpers { shape_offers }

// A box at (20, 30), in units of which there are `unit` to a pixel.
fn box(unit: Int) -> Layout {
  var script = Script.new()
  (x, y) = (script.constant("x", 20 * unit), script.constant("y", 30 * unit))
  script.draw("box", x.over(unit), y.over(unit), 10, 10)
  Layout.new(script)
}

test "a box in thousandths of a pixel moves diagonally, whole or by a corner" {
  expect shape_offers(box(1000), 0, :whole, 25, 35) == ["x=25000 y=35000 []"]
  expect shape_offers(box(1000), 0, :whole, 15, 25) == ["x=15999 y=25999 []"]
  expect shape_offers(box(1000), 0, :bottom_right, 35, 45) == ["x=25000 y=35000 []"]
}

test "a box in thousandths of a pixel has one edit for each point near it" {
  set_time_limit(120s)
  var drag = box(1000).grab_shape(0, :whole)
  for x in 0..=40 {
    for y in 10..=50 {
      if x == 20 or y == 30 { continue }
      offers = drag.move_to(x, y)
      expect offers.edits.size == 1 and not offers.gave_up
    }
  }
}

test "a box in 65,536ths of a pixel moves diagonally, as far as its minimum" {
  var layout = box(65_536)
  expect shape_offers(layout, 0, :whole, 25, 25) == ["x=1638400 y=1703935 []"]
  layout.set_minimum("x", 1_048_576)
  expect shape_offers(layout, 0, :whole, 15, 25) == ["x: no_value", "y: no_value"]
}
