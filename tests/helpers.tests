import dragscript { Constant, Edge, Effort, Hold, Layout, Number, Script, Shape }
import random { Rng }
import ./model { Drawn }
import ./words { edit_words, refusal_words, shape_edit_words }

pub fn values(layout: Layout) -> List<Int> { layout.constants.map(constant => constant.value) }

pub fn as_numbers(ints: [Int]) -> List<Number> { ints.map(value => Number(value)) }

// Returns the constants' values, as a run takes them.
pub fn numbers_of(constants: [Constant]) -> List<Number> {
  as_numbers(constants.map(constant => constant.value))
}

// Lists each shape as its label, x, y, width and height.
pub fn picture(layout: Layout) -> List<Text> {
  layout.shapes().map(shape => {
    "{layout.label(shape)} {shape.left},{shape.top} {shape.width()}x{shape.height()}"
  })
}

// Returns a shape as the model would draw it.
pub fn as_drawn(layout: Layout, shape: Shape) -> Drawn {
  Drawn { label: layout.label(shape), edges: [shape.left, shape.top, shape.right, shape.bottom] }
}

pub fn all_drawn(layout: Layout) -> List<Drawn> {
  layout.shapes().map(shape => as_drawn(layout, shape))
}

// Gives most constants a minimum, at or below their values, and returns what each was given.
pub fn give_minimums(edit layout: Layout, edit rng: Rng) -> List<Int?> {
  var minimums = List<Int?>()
  for constant in copy layout.constants {
    minimum = constant.value - [0, 0, 1, 2, 3, 9, 100_000][rng.below(7)]
    is_given = rng.chance(0.7) and Number.of(minimum) is not none
    if is_given { layout.set_minimum(constant.name, minimum) }
    minimums.push(if is_given { minimum } else { none })
  }

  minimums
}

// Lists the edits in order, each with the other shapes that it shifts, and then the refusals.
pub fn offers(
  layout: Layout,
  shape: Int,
  edge: Edge,
  position: Int,
  effort: Effort = Effort {},
) -> List<Text> {
  var drag = layout.grab(shape, edge, effort)
  answer = drag.move_to(position)
  edits = answer.edits.map(each => "{edit_words(each)} {each.others.map(shift => shift.shape)}")
  edits + answer.refusals.map(refusal_words)
}

// The same for a corner or a whole shape, with a last line if the move gave up.
pub fn shape_offers(
  layout: Layout,
  shape: Int,
  hold: Hold,
  x: Int,
  y: Int,
  effort: Effort = Effort {},
) -> List<Text> {
  var drag = layout.grab_shape(shape, hold, effort: effort)
  answer = drag.move_to(x, y)
  edits =
    answer.edits.map(each => "{shape_edit_words(each)} {each.others.map(shift => shift.shape)}")
  var lines = edits + answer.refusals.map(refusal_words)
  if answer.gave_up { lines.push("gave up") }
  lines
}

// A logo, a title beside it, and three tiles below. Its shapes are numbered in that order.
pub fn banner() -> Layout {
  var script = Script.new()
  margin = script.constant("margin", 20)
  logo = script.constant("logo", 80)
  gap = script.constant("gap", 10)
  title = script.constant("title", 300)
  script.draw("logo", margin, margin, logo, logo)
  script.draw("title", margin.plus(logo).plus(gap), margin, title, 40)
  script.repeat(
    3,
    (edit row, i) => row.draw("tile", margin.plus(gap.plus(50).times(i)), 150, 50, 50),
  )
  Layout.new(script)
}

pub fn photo() -> Layout {
  var script = Script.new()
  (x, y) = (script.constant("x", 20), script.constant("y", 30))
  script.draw("photo", x, y, script.constant("w", 100), script.constant("h", 50))
  Layout.new(script)
}

pub fn captioned_photo() -> Layout {
  var script = Script.new()
  (x, y) = (script.constant("x", 20), script.constant("y", 30))
  (w, h) = (script.constant("w", 100), script.constant("h", 50))
  script.draw("photo", x, y, w, h)
  script.draw("caption", x, y.plus(h).plus(5), 80, 10)
  Layout.new(script)
}

pub fn logo_and_headline() -> Layout {
  var script = Script.new()
  (margin, indent) = (script.constant("margin", 20), script.constant("indent", 30))
  script.draw("logo", margin, margin, 20, 20)
  script.draw("headline", margin.plus(indent), margin, 200, 40)
  Layout.new(script)
}
