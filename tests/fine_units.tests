// Drags shapes whose constants are in fractions of a pixel.
import dragscript { Hold, Layout, Script }
import random { Rng }
import ./helpers { shape_offers }

// A box at (20, 30), in units of which there are `unit` to a pixel.
fn box(unit: Int) -> Layout {
  var script = Script.new()
  (x, y) = (script.constant("x", 20 * unit), script.constant("y", 30 * unit))
  script.draw("box", x.over(unit), y.over(unit), 10, 10)
  Layout.new(script)
}

test "a box in thousandths of a pixel moves diagonally, whole or by a corner" {
  expect shape_offers(box(1000), 0, :whole, 25, 35) == ["x=25000 y=35000 []"]
  expect shape_offers(box(1000), 0, :whole, 15, 25) == ["x=15999 y=25999 []"]
  expect shape_offers(box(1000), 0, :bottom_right, 35, 45) == ["x=25000 y=35000 []"]
}

test "a box in thousandths of a pixel has one edit for each point near it" {
  set_time_limit(120s)
  var drag = box(1000).grab_shape(0, :whole)
  for x in 0..=40 {
    for y in 10..=50 {
      if x == 20 or y == 30 { continue }
      offers = drag.move_to(x, y)
      expect offers.edits.size == 1 and not offers.gave_up
    }
  }
}

test "a box in 65,536ths of a pixel moves diagonally, as far as its minimum" {
  var layout = box(65_536)
  expect shape_offers(layout, 0, :whole, 25, 25) == ["x=1638400 y=1703935 []"]
  layout.set_minimum("x", 1_048_576)
  expect shape_offers(layout, 0, :whole, 15, 25) == ["x: no_value", "y: no_value"]
}

// A place that's a constant divided by a unit, and a pixel to take it to.
data Axis { unit: Int, start: Int, pixel: Int }

// The unit may be of any size and either sign. Some Number gives the pixel, but not the start.
fn any_axis(edit rng: Rng) -> Axis {
  unit = rng.between(1, (1 << rng.between(1, 31)) - 1) * [1, 1, 1, -1][rng.below(4)]
  loop {
    reach = min(unit.abs() << [3, 10, 30][rng.below(3)], (1 << 31) - 1)
    (start, end) = (rng.between(-reach, reach), rng.between(-reach, reach))
    if start.floor_div(unit) != end.floor_div(unit) {
      return Axis { unit, start, pixel: end.floor_div(unit) }
    }
  }
}

// The values that give the pixel are a run, and the nearest is at one of its ends.
fn Axis.nearest(self) -> Int {
  ends = [@pixel * @unit, (@pixel + 1) * @unit - @unit.sign()]
  if (ends[0] - @start).abs() < (ends[1] - @start).abs() { ends[0] } else { ends[1] }
}

test "a place that's two constants, each over any fixed number, goes anywhere without giving up" (
  seed: Int,
) {
  var rng = random.new(seed)
  for hold in Hold.all {
    (across, down) = (any_axis(edit rng), any_axis(edit rng))
    var script = Script.new()
    (x, y) = (script.constant("x", across.start), script.constant("y", down.start))
    script.draw("dot", x.over(across.unit), y.over(down.unit), 0, 0)
    var layout = Layout.new(script)
    if rng.chance(0.3) { layout.set_minimum("y", min(down.start, down.nearest())) }
    expect shape_offers(layout, 0, hold, across.pixel, down.pixel)
      == ["x={across.nearest()} y={down.nearest()} []"]
  }
}

test "a corner has each of its pairs without giving up, whatever the units of its sizes" (
  seed: Int,
) {
  var rng = random.new(seed), script = Script.new()
  [x, y, w, h] = ["x", "y", "w", "h"].map(name => {
    unit = rng.between(1, 1 << rng.below(25))
    script.constant(name, 50 * unit + rng.below(unit)).over(unit)
  }) else panic("there are four")

  script.draw("box", x, y, w, h)
  var drag = Layout.new(script).grab_shape(0, :bottom_right)
  offers = drag.move_to(100 + rng.between(1, 40), 100 - rng.between(1, 40))
  expect offers.edits.size == 4 and not offers.gave_up
}

test "each value that the script refuses uses a try, so a move in fine units may give up" {
  var script = Script.new()
  (x, y) = (script.constant("x", 20_500), script.constant("y", 30_000))
  script.draw("box", x.over(1000), y.over(1000), 10, 10)
  script.draw("rule", 0, 0, x.mod(1000).minus(500), 1)
  layout = Layout.new(script)
  expect shape_offers(layout, 0, :whole, 15, 35) == ["x=15999 y=35000 [1]"]
  expect shape_offers(layout, 0, :whole, 25, 35) == ["x: no_value", "y: no_value", "gave up"]
}

test "a margin in whole pixels pairs with either of two constants in thousandths" {
  var script = Script.new()
  (x, y) = (script.constant("x", 20_000), script.constant("y", 30_000))
  margin = script.constant("margin", 5)
  script.draw("box", margin.plus(x.over(1000)), margin.plus(y.over(1000)), 10, 10)
  expect shape_offers(Layout.new(script), 0, :whole, 30, 47)
    == ["x=13999 margin=17 []", "y=37000 margin=10 []", "x=25000 y=42000 []"]
}
