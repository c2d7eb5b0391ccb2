import dragscript { Fault, Layout, Problem, Script }
import ./helpers { picture, values }

fn columns() -> Layout {
  var script = Script.new()
  width = script.constant("width", 600, is_locked: true)
  count = script.constant("count", 2)
  column = script.variable(width.over(count)).get()
  script.repeat(count, (edit body, i) => body.draw("column", column.times(i), 0, column, 90))
  Layout.new(script)
}

test "setting a constant reruns the script, and leaves a copy as it was" {
  var layout = columns()
  before = copy layout
  layout.set("count", 3)
  expect picture(layout) == ["column 0,0 200x90", "column 200,0 200x90", "column 400,0 200x90"]
  expect values(layout) == [600, 3]
  expect picture(before) == ["column 0,0 300x90", "column 300,0 300x90"]
}

test "a locked constant can't be set until it's unlocked" {
  var layout = columns()
  expect layout.set("width", 100) fails Problem.locked("width")
  layout.unlock("width")
  layout.set("width", 100)
  layout.lock("width")
  expect layout.set("width", 200) fails Problem.locked("width")
  expect picture(layout) == ["column 0,0 50x90", "column 50,0 50x90"]
}

test "a change that's refused leaves the layout as it was" {
  var layout = columns()
  expect layout.set("count", 0) fails Fault.division_by_zero
  expect layout.set("count", 1 << 31) fails Fault.out_of_range
  expect layout.set("rows", 1) fails Problem.no_such_constant("rows")
  expect layout.lock("rows") fails Problem.no_such_constant("rows")
  expect layout.constants == columns().constants and layout.shapes() == columns().shapes()
}

test "an expression that's taken to another script keeps to the constant that it names" {
  var wide = Script.new(), tall = Script.new()
  margin = wide.constant("margin", 20)
  _ = tall.constant("height", 600)
  _ = tall.constant("margin", 8)
  tall.draw("logo", margin, 0, 9, 9)
  layout = Layout.new(tall)
  expect picture(layout) == ["logo 8,0 9x9"]

  var drag = layout.grab(0, :left)
  expect drag.move_to(30).edits.map(each => each.constant) == ["margin"]
}

expect "{Problem.locked("width")}" == "width is locked"
expect "{Fault.too_many_passes(9)}" == "the script's loops make more than max_passes (9) passes"
