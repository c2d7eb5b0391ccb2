import dragscript { Change, Layout, Problem, Script, Shape, ShapeEdit, Shift }
import ./helpers { captioned_photo, picture, values }

// Makes the photo 10 wider and 10 taller.
fn larger_photo() -> ShapeEdit {
  ShapeEdit {
    first: Change { constant: "w", from: 100, to: 110 },
    second: Change { constant: "h", from: 50, to: 60 },
    dragged: Shift { shape: 0, to: Shape { label: 0, left: 20, top: 30, right: 130, bottom: 90 } },
    others: [
      Shift { shape: 1, to: Shape { label: 1, left: 20, top: 95, right: 100, bottom: 105 } },
    ],
  }
}

test "a pair that's applied draws what its preview showed" {
  var layout = captioned_photo()
  shown = layout.preview_shape_edit(larger_photo())
  layout.apply_shape_edit(larger_photo())
  expect layout.shapes() == shown and values(layout) == [20, 30, 110, 60]
  expect picture(layout) == ["photo 20,30 110x60", "caption 20,95 80x10"]
}

test "if either constant is now locked, neither changes" {
  var layout = captioned_photo()
  name = each("w", "h")
  layout.lock(name)
  expect layout.apply_shape_edit(larger_photo()) fails Problem.locked(name)
  expect values(layout) == [20, 30, 100, 50] and layout.shapes() == captioned_photo().shapes()
}

test "a stale pair changes nothing, and is taken once it's true again" {
  var layout = captioned_photo()
  layout.set("x", 21)
  expect layout.apply_shape_edit(larger_photo()) fails Problem.stale_edit
  expect values(layout) == [21, 30, 100, 50]

  layout.set("x", 20)
  layout.apply_shape_edit(larger_photo())
  expect picture(layout)[0] == "photo 20,30 110x60"
}

test "if the second change can't be made, nor is the first" {
  var layout = captioned_photo()
  with_second = ShapeEdit {
    ..larger_photo(),
    second: Change { constant: each("h", "depth"), from: 50, to: each(-1, 1 << 31) },
  }

  expect layout.apply_shape_edit(with_second) fails _
  expect values(layout) == [20, 30, 100, 50] and layout.shapes() == captioned_photo().shapes()
}

test "an edit that gives one constant two values is stale" {
  var layout = captioned_photo()
  layout.set("w", 110)
  offer = ShapeEdit { ..larger_photo(), first: Change { constant: "h", from: 50, to: 70 } }
  expect layout.apply_shape_edit(offer) fails Problem.stale_edit
}

test "a pair that would change a label is stale, even if it says so" {
  var script = Script.new()
  (x, y) = (script.constant("x", 0), script.constant("y", 0))
  script.either(
    x.plus(y).less_than(2),
    (edit s) => s.draw("logo", x, y, 0, 0),
    (edit s) => s.draw("badge", x, y, 0, 0),
  )

  var layout = Layout.new(script)
  offer = ShapeEdit {
    first: Change { constant: "x", from: 0, to: 1 },
    second: Change { constant: "y", from: 0, to: 1 },
    dragged: Shift { shape: 0, to: Shape { label: 1, left: 1, top: 1, right: 1, bottom: 1 } },
    others: [],
  }

  expect layout.apply_shape_edit(offer) fails Problem.stale_edit
}
