import dragscript { Edit, Layout, Problem, Script, Shift }
import ./helpers { banner, offers, photo, picture, values }

// Drags the title's left edge from 110 to 115, and picks the edit of the gap.
fn wider_gap(layout: Layout) -> Edit {
  var drag = layout.grab(1, :left)
  drag.move_to(115).edits.first_where(each => each.constant == "gap") else panic("gap is offered")
}

test "an edit that's applied draws what its preview showed" {
  var layout = banner()
  offer = wider_gap(layout)
  shown = layout.preview(offer)
  layout.apply(offer)
  expect layout.shapes() == shown
  expect values(layout) == [20, 80, 15, 300]
  expect picture(layout) == [
    "logo 20,20 80x80",
    "title 115,20 300x40",
    "tile 20,150 50x50",
    "tile 85,150 50x50",
    "tile 150,150 50x50",
  ]
}

test "the next drag starts from the edit" {
  var layout = banner()
  layout.apply(wider_gap(layout))
  var drag = layout.grab(1, :left)
  expect drag.move_to(120).edits.map(each => (each.from, each.to)) == [(80, 85), (15, 20), (20, 25)]
}

test "a constant that's locked in the middle of a drag stays as it is" {
  var layout = banner()
  offer = wider_gap(layout)
  layout.lock("gap")
  expect layout.apply(offer) fails Problem.locked("gap")
  expect layout.shapes() == banner().shapes()
}

test "of two drags at once, the second is refused if the first has spoiled its edit" {
  var layout = banner()
  var other = layout.grab(0, :right)
  offer = wider_gap(layout)
  layout.apply(other.move_to(110).edits[0])
  before = copy layout
  expect layout.apply(offer) fails Problem.stale_edit
  expect layout.constants == before.constants and layout.shapes() == before.shapes()
}

test "an old edit that still draws what it says overwrites a newer value" {
  var layout = photo(), drag = layout.grab(0, :left)
  expect offers(layout, 0, :left, 25) == ["x=25 []"]
  offer = drag.move_to(25).edits[0]
  layout.set("x", 40)
  layout.apply(offer)
  expect layout.constants[0].value == 25
}

test "an edit is refused if the number of shapes has changed under it" {
  var script = Script.new()
  x = script.constant("x", 1)
  script.draw("box", x, 0, 1, 1)
  script.when(
    x.plus(script.constant("y", 0)).greater_than(10),
    (edit s) => s.draw("badge", 0, 0, 1, 1),
  )
  var layout = Layout.new(script), drag = layout.grab(0, :left)
  offer = drag.move_to(9).edits[0]
  layout.set("y", 5)
  expect layout.apply(offer) fails Problem.stale_edit
}

test "an edit for a shape that the layout doesn't have is refused" {
  var script = Script.new()
  script.draw("box", script.constant("gap", 1), 0, 1, 1)
  var layout = Layout.new(script)
  expect layout.apply(wider_gap(banner())) fails Problem.no_such_shape(_)
}

test "an edit is refused unless it's right about every other shape" {
  var layout = banner(), offer = wider_gap(layout)
  wrong = Shift { ..offer.others[0], to: layout.shapes()[0] }
  match each(0..4) {
    0 => _ = offer.others.pop()
    1 => offer.others[0] = wrong
    2 => offer.others.insert(0, wrong)
    else => offer.others.insert(0, Shift { ..wrong, shape: offer.dragged.shape })
  }

  expect layout.apply(offer) fails Problem.stale_edit
}
