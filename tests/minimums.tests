import dragscript { Effort, Fault, Layout, Number, Problem, Refusal, Script, fixed }
import ./helpers { captioned_photo, offers, photo, picture, shape_offers, values }
import ./words { shape_edit_words }

// Shape 3 is the last tile, whose left edge is at 140.
fn tiles() -> Layout {
  var script = Script.new()
  (margin, gap) = (script.constant("margin", 20), script.constant("gap", 10))
  script.draw("logo", margin, 0, 80, 80)
  script.repeat(3, (edit row, i) => {
    row.draw("tile", margin.plus(gap.plus(50).times(i)), 100, 50, 50)
  })

  Layout.new(script)
}

test "a minimum raises a constant, which stays there, and leaves a copy as it was" {
  var layout = tiles()
  before = copy layout
  layout.set_minimum("gap", 16)
  expect values(layout) == [20, 16] and layout.shapes()[3].left == 152
  expect layout.minimum("gap") == 16 and layout.minimum("margin") is none

  layout.set_minimum("gap", 0)
  expect values(layout) == [20, 16] and layout.minimum("gap") == 0
  expect values(before) == [20, 10] and before.minimum("gap") is none

  layout.remove_minimum("gap")
  expect values(layout) == [20, 16] and layout.minimum("gap") is none
  layout.set("gap", -1)
}

test "a minimum needs a constant, and has to fit in a number" {
  var layout = tiles()
  layout.set_minimum("gap", -2_147_483_648)
  expect layout.set_minimum("gutter", 0) fails Problem.no_such_constant("gutter")
  expect layout.remove_minimum("gutter") fails Problem.no_such_constant("gutter")
  expect layout.minimum("gutter") fails Problem.no_such_constant("gutter")
  expect layout.set_minimum("gap", each(2_147_483_648, -2_147_483_649)) fails Fault.out_of_range
  expect values(layout) == [20, 10] and layout.minimum("gap") == -2_147_483_648
}

test "a minimum may add shapes, and changes nothing if the script would fault" {
  var script = Script.new()
  count = script.constant("count", 2)
  script.repeat(count, (edit row, i) => row.draw("dot", i.times(20), 0, 10, 10))
  script.draw("bar", 0, 20, fixed(100).minus(count.times(20)), 5)
  var layout = Layout.new(script)
  before = picture(layout)
  expect layout.set_minimum("count", 6) fails Fault.negative_size(6)
  expect values(layout) == [2] and layout.minimum("count") is none and picture(layout) == before

  layout.set_minimum("count", 4)
  expect picture(layout)
    == ["dot 0,0 10x10", "dot 20,0 10x10", "dot 40,0 10x10", "dot 60,0 10x10", "bar 0,20 20x5"]
}

test "a locked constant takes any minimum that wouldn't raise it" {
  var layout = tiles()
  layout.lock("gap")
  layout.set_minimum("gap", 10)
  expect layout.set_minimum("gap", 11) fails Problem.locked("gap")
  expect layout.set("gap", 9) fails Problem.locked("gap")
  expect values(layout) == [20, 10] and layout.minimum("gap") == 10

  layout.remove_minimum("gap")
  expect layout.minimum("gap") is none and layout.constants[1].is_locked
}

test "a minimum that would raise a locked constant fails, and leaves it with none" {
  var script = Script.new()
  script.draw("box", script.constant("x", 12, is_locked: true), 0, 5, 5)
  var layout = Layout.new(script)
  expect layout.set_minimum("x", 20) fails Problem.locked("x")
  expect values(layout) == [12] and layout.minimum("x") is none
  layout.set_minimum("x", 12)
  expect layout.minimum("x") == 12
}

test "a minimum that's given after the grab stops the edit from being applied, but not offered" {
  var layout = tiles(), drag = layout.grab(3, :left)
  layout.set_minimum("gap", 5)
  offer = drag.move_to(124).edits[0]
  expect offer.constant == "gap" and offer.to == 2
  expect layout.apply(offer) fails Problem.below_minimum("gap", 5)
  expect layout.set("gap", each(4, Int.min_value())) fails Problem.below_minimum("gap", 5)
  expect values(layout) == [20, 10] and layout.shapes() == tiles().shapes()

  layout.set("gap", 5)
  expect values(layout) == [20, 5]
}

test "if either of a pair is now below its minimum, neither changes" {
  var layout = captioned_photo(), drag = layout.grab_shape(0, :bottom_right)
  (name, minimum) = each(("w", Number(95)), ("h", Number(41)))
  layout.set_minimum(name, minimum)
  offer = drag.move_to(110, 70).edits[0]
  expect layout.apply_shape_edit(offer) fails Problem.below_minimum(name, minimum)
  expect values(layout) == [20, 30, 100, 50] and layout.shapes() == captioned_photo().shapes()

  layout.remove_minimum(name)
  layout.apply_shape_edit(offer)
  expect values(layout) == [20, 30, 90, 40]
}

test "a pair's changes are checked in order, for a minimum and for a lock" {
  var layout = photo(), drag = layout.grab_shape(0, :bottom_right)
  offer = drag.move_to(110, 70).edits[0]
  expect shape_edit_words(offer) == "w=90 h=40"
  layout.set_minimum("w", 95)
  layout.lock("h")
  expect layout.apply_shape_edit(offer) fails Problem.below_minimum("w", 95)
  layout.remove_minimum("w")
  expect layout.apply_shape_edit(offer) fails Problem.locked("h")
  expect values(layout) == [20, 30, 100, 50]
}

test "an edge is offered a constant's minimum, and nothing below it" {
  var layout = tiles()
  layout.set_minimum("gap", 0)
  expect offers(layout, 3, :left, 120) == ["gap=0 [2]", "margin=0 [0, 1, 2]"]
  expect offers(layout, 3, :left, 110) == ["margin=-10 [0, 1, 2]", "gap: no_value"]

  var earlier = layout.grab(3, :left)
  layout.remove_minimum("gap")
  expect earlier.move_to(110).edits.map(offer => offer.constant) == ["margin"]
  expect offers(layout, 3, :left, 110) == ["gap=-5 [2]", "margin=-10 [0, 1, 2]"]
}

// A box at `x` mod 10, where `x` is 12.
fn wrapped_box() -> Layout {
  var script = Script.new()
  script.draw("box", script.constant("x", 12).mod(10), 0, 5, 5)
  Layout.new(script)
}

test "an edge is offered a farther value if the nearest is below the minimum" {
  var layout = wrapped_box()
  expect offers(layout, 0, :left, 9) == ["x=9 []"]
  layout.set_minimum("x", 9)
  expect offers(layout, 0, :left, 9) == ["x=9 []"]
  layout.set_minimum("x", 10)
  expect offers(layout, 0, :left, 9, each(Effort {}, Effort { max_tries: 1 })) == ["x=19 []"]
}

test "a value below the minimum is no reason for a refusal, or for giving up" {
  var layout = captioned_photo()
  expect offers(layout, 0, :right, 10) == ["x=-90 [1]", "w: faults"]
  layout.set_minimum("w", 0)
  effort = each(Effort {}, Effort { max_tries: 0 }, Effort { max_windows: 5 })
  expect offers(layout, 0, :right, 10, effort).last() == "w: no_value"
}

test "a constant can be dragged to a minimum at either end of the numbers" {
  var script = Script.new()
  script.draw("dot", script.constant("x", 0), 0, 0, 0)
  var layout = Layout.new(script)
  end = each(-2_147_483_648, -2_147_483_647, 2_147_483_647)
  layout.set_minimum("x", end)
  expect offers(layout, 0, :left, end) == ["x={end} []"]
  expect offers(layout, 0, :left, end - 1) == ["x: no_value"]
}

test "a corner is offered the best of the pairs that keep to their minimums" {
  var layout = photo()
  layout.set_minimum("w", 95)
  var drag = layout.grab_shape(0, :bottom_right, max_edits: 2)

  // The drag keeps the minimums that there were at the grab.
  if each(false, true) { layout.remove_minimum("w") }
  answer = drag.move_to(110, 70)
  expect answer.edits.map(shape_edit_words) == ["x=10 h=40", "x=10 y=20"]
  expect answer.refusals == [Refusal { constant: "w", reason: :no_value }] and not answer.gave_up
}

test "a constant that would only do alone below its minimum is offered in a pair" {
  var script = Script.new()
  (margin, indent) = (script.constant("margin", 10), script.constant("indent", 30))
  script.draw("logo", margin.plus(indent), margin.over(2), 20, 20)
  var layout = Layout.new(script)
  expect shape_offers(layout, 0, :whole, 38, 4) == ["margin=8 []", "indent: no_value"]

  layout.set_minimum("margin", 9)
  expect shape_offers(layout, 0, :whole, 38, 4) == ["margin=9 indent=29 []"]
  layout.set_minimum("indent", 29)
  expect shape_offers(layout, 0, :whole, 38, 4) == ["margin=9 indent=29 []"]
  layout.set_minimum("indent", 30)
  expect shape_offers(layout, 0, :whole, 38, 4) == ["margin: no_value", "indent: no_value"]
}

test "a whole shape is offered a farther value if the nearest is below the minimum" {
  var layout = wrapped_box()
  layout.set_minimum("x", 10)
  expect shape_offers(layout, 0, :whole, 9, 0, Effort { max_tries: 1 }) == ["x=19 []"]
}

test "a value below the minimum is no reason for a corner's refusal" {
  var layout = captioned_photo()
  expect shape_offers(layout, 0, :top_right, 10, 30) == ["x=-90 [1]", "y: no_value", "w: faults"]
  layout.set_minimum("w", 0)
  expect shape_offers(layout, 0, :top_right, 10, 30) == ["x=-90 [1]", "y: no_value", "w: no_value"]
}

expect "{Problem.below_minimum("gap", 5)}" == "gap can't be below its minimum of 5"
