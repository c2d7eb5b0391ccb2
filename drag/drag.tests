import ../machine/script { Script }
import ../machine/tracer { trace_along }
import ../tests/helpers { numbers_of }

// Grabs the last shape's top, and counts the steps of the formulas that the drag works out.
fn steps_at_grab(script: Script) -> Int {
  scene = Scene.new(script, numbers_of(script.constants))
  last = scene.drawing.shapes.size - 1
  grip = Grip { shape: u32(last), edge: :top, from: scene.drawing.shapes[last] }
  drag = start(scene, trace_along(script, scene.drawing.path), script.constants, grip, Effort {})
  drag.solvers.sum(solver => Int(solver.formula.size()))
}

test "grabbing the end of a list whose rows are locked takes no more than a step for each row" {
  var script = Script.new()
  y = script.variable(script.constant("top", 0))
  for i in 0..200 {
    height = script.constant("height{i}", 20, is_locked: true)
    script.draw("row", 0, y, 9, height)
    script.assign(y, y.get().plus(height).max(10 * i))
  }

  expect steps_at_grab(script) <= 200
}
