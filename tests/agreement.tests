// Compares the package with the plain model, on random programs.
import dragscript { Fault, Layout, Shape }
import random
import ./generate { random_program }
import ./model { Drawn }

fn as_drawn(layout: Layout, shape: Shape) -> Drawn {
  Drawn { label: layout.label(shape), edges: [shape.left, shape.top, shape.right, shape.bottom] }
}

fn all_drawn(layout: Layout) -> List<Drawn> {
  layout.shapes().map(shape => as_drawn(layout, shape))
}

test "a script draws what the model draws, and faults when it does" (seed: Int) {
  var rng = random.new(seed)
  for _ in 0..10 {
    program = random_program(edit rng)
    if model.draw(program.body, program.constants) is some(expected) {
      expect all_drawn(Layout.new(program.script())) == expected.shapes
    } else {
      expect Layout.new(program.script()) fails Fault(_)
    }
  }
}
