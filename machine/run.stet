// Runs a script's code.
import ./numbers { Number, Op }
import ./script { Script }
import ./shapes { Shape }

// Why a script couldn't run to its end. `negative_size` has the shape's place in the drawing order.
pub type Fault = out_of_range | division_by_zero | negative_size(Int)

pub Fault is Shown {
  fn text(self) -> Text {
    match self {
      :out_of_range => "a number doesn't fit in 32 bits"
      :division_by_zero => "the script divides by zero"
      :negative_size(shape) => "shape {shape} has a negative width or height"
    }
  }
}

type Machine { stack: List<Number> = [], shapes: List<Shape> = [] }

// Returns the shapes that a script draws, given a value for each constant.
pub fn run(script: Script, constants: [Number]) -> List<Shape> fails Fault {
  var machine = Machine {}
  for instruction in script.code {
    match instruction {
      :literal(number) => machine.stack.push(Number.of(number) else fail Fault.out_of_range)
      :constant(position) => machine.stack.push(constants[position])
      :apply(op) => {
        right = machine.pop()
        left = machine.pop()
        machine.stack.push(apply(op, left, right))
      }
      :draw(label) => machine.draw(label)
    }
  }

  take machine.shapes
}

fn Machine.pop(edit self) -> Number {
  @stack.pop() else panic("a script pushes each number that it pops")
}

fn apply(op: Op, left: Number, right: Number) -> Number {
  op.apply(left, right) else {
    fail if op.is_division() and right == 0 { Fault.division_by_zero } else { Fault.out_of_range }
  }
}

fn Machine.draw(edit self, label: u32) {
  height = @pop()
  width = @pop()
  top = @pop()
  left = @pop()
  shape = Shape {
    label,
    left,
    top,
    right: apply(:add, left, width),
    bottom: apply(:add, top, height),
  }

  if shape.is_inside_out() { fail Fault.negative_size(@shapes.size) }
  @shapes.push(shape)
}
