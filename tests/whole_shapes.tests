// Drags corners and whole shapes.
import dragscript { Effort, Hold, Layout, Problem, Refusal, Script, fixed }
import ./helpers { captioned_photo, logo_and_headline, photo, shape_offers }

test "a shape that's moved along one axis keeps its size" {
  expect shape_offers(captioned_photo(), 0, :whole, 25, 30)
    == ["x=25 [1]", "y: no_value", "w: no_value", "h: no_value"]
}

test "a move to where the shape is offers each unlocked constant as it is, whatever the effort" {
  var layout = captioned_photo()
  effort = each(Effort {}, Effort { max_windows: 0, max_tries: 0 })
  expect shape_offers(layout, 0, :whole, 20, 30, effort)
    == ["x=20 []", "y=30 []", "w=100 []", "h=50 []"]
  layout.lock("y")
  expect shape_offers(layout, 0, :top_right, 120, 30, effort)
    == ["x=20 []", "w=100 []", "y: locked"]
}

test "one constant may move both of a corner's edges, but only along a diagonal" {
  expect shape_offers(logo_and_headline(), 1, :whole, 55, 25)
    == ["margin=25 [0]", "indent: no_value"]
  expect shape_offers(logo_and_headline(), 0, :whole, 32, 25) == ["margin: no_value"]
}

test "a corner holds two edges, and a resize beats a slide" {
  expect shape_offers(captioned_photo(), 0, :bottom_right, 130, 80)
    == ["w=110 []", "x=30 [1]", "y: no_value", "h: no_value"]
  expect shape_offers(captioned_photo(), 0, :bottom_left, 20, 90)
    == ["h=60 [1]", "y=40 [1]", "x: no_value"]
}

test "a constant that would do, but is cut from the list, isn't refused" {
  var drag = captioned_photo().grab_shape(0, :top_right, max_edits: 1)
  offers = drag.move_to(130, 30)
  expect offers.edits.map(each => each.first.constant) == ["w"]
  expect offers.refusals.map(each => each.constant) == ["y"]
}

test "a caller who asks for no edits still gets the refusals" {
  var drag = photo().grab_shape(0, :top_right, max_edits: 0)
  offers = drag.move_to(130, 30)
  expect offers.edits.is_empty() and not offers.gave_up
  expect offers.refusals == [Refusal { constant: "y", reason: :no_value }]
}

test "the nearest value that meets every held edge wins, and the lower of two" {
  var script = Script.new()
  n = script.constant("n", 0)
  script.draw("dot", n.mod(10), n.mod(7), 1, 1)
  script.draw("square", n.times(n), n.times(n), 1, 1)
  layout = Layout.new(script)
  expect shape_offers(layout, 0, :whole, 3, 2) == ["n=23 [1]"]
  expect shape_offers(layout, 1, :whole, 49, 49) == ["n=-7 [0]"]
}

test "a refusal gives an edge's reasons" {
  var script = Script.new()
  x = script.constant("x", 0)
  script.draw("dot", x, 0, 1, 1)
  script.draw("rest", 0, 0, fixed(40).minus(x), 1)
  script.when(x.equal_to(30), (edit s) => s.draw("extra", 0, 0, 1, 1))
  script.either(
    x.equal_to(20),
    (edit s) => s.draw("on", 0, 0, 1, 1),
    (edit s) => s.draw("off", 0, 0, 1, 1),
  )
  script.either(
    x.equal_to(10),
    (edit s) => s.draw("bar", x, 0, 2, 1),
    (edit s) => s.draw("bar", x, 0, 1, 1),
  )
  layout = Layout.new(script)
  expect shape_offers(layout, 0, :whole, 50, 0) == ["x: faults"]
  expect shape_offers(layout, 0, :whole, 30, 0) == ["x: changes_shape_count"]
  expect shape_offers(layout, 0, :whole, 20, 0) == ["x: changes_labels"]
  expect shape_offers(layout, 3, :whole, 10, 0) == ["x: misses"]
  expect shape_offers(layout, 3, :top_left, 10, 0) == ["x=10 [0, 1]"]
}

test "a point that would put a held edge out of range has no value" {
  far = each((1 << 31) - 20, 1 << 31, Int.max_value(), Int.min_value())
  expect shape_offers(logo_and_headline(), 0, :whole, far, far) == ["margin: no_value"]
}

test "a search that runs out of effort says so" {
  effort = each(Effort { max_windows: 0 }, Effort { max_tries: 0 })
  expect shape_offers(logo_and_headline(), 0, :whole, 25, 25, effort)
    == ["margin: no_value, gave up", "gave up"]
}

test "a shape that no constant has a part in has no offers" {
  var script = Script.new()
  script.draw("page", 0, 0, 9, 9)
  expect shape_offers(Layout.new(script), 0, each(Hold.all), each(0, 9), each(0, 9)) == []
}

test "a shape that isn't there can't be grabbed" {
  shape = each(-1, 2)
  expect captioned_photo().grab_shape(shape, :whole) fails Problem.no_such_shape(shape)
}
