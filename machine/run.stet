// Runs a script's code.
import ./code { Loop }
import ./numbers { Number, Op }
import ./script { Script }
import ./shapes { Shape }

// Why a script couldn't run to its end. `negative_size` has the shape's place in the drawing order,
// and `too_many_passes` has the limit.
pub type Fault = out_of_range | division_by_zero | negative_size(Int) | too_many_passes(Int)

pub Fault is Shown {
  fn text(self) -> Text {
    match self {
      :out_of_range => "a number doesn't fit in 32 bits"
      :division_by_zero => "the script divides by zero"
      :negative_size(shape) => "shape {shape} has a negative width or height"
      :too_many_passes(limit) => "the script's loops make more than max_passes ({limit}) passes"
    }
  }
}

type Machine {
  stack: List<Number> = [],
  slots: List<Number>,
  shapes: List<Shape> = [],
  passes: Int = 0,
}

// Returns the shapes that a script draws, given a value for each constant.
pub fn run(script: Script, constants: [Number]) -> List<Shape> fails Fault {
  var machine = Machine { slots: List.filled(script.in_scope.size, Number(0)) }, next = 0
  while script.code.get(next) is some(instruction) {
    next += 1
    match instruction {
      :literal(number) => machine.stack.push(Number.of(number) else fail Fault.out_of_range)
      :constant(position) => machine.stack.push(constants[position])
      :load(slot) => machine.stack.push(machine.slots[slot])
      :store(slot) => machine.slots[slot] = machine.pop()
      :apply(op) => {
        right = machine.pop()
        left = machine.pop()
        machine.stack.push(apply(op, left, right))
      }
      :draw(label) => machine.draw(label)
      :jump(target) => next = target
      :jump_unless(target) => if machine.pop() == 0 { next = target }
      :enter_loop(jump) => if not machine.enter_loop(jump, script.max_passes) { next = jump.target }
      :next_pass(jump) => if machine.next_pass(jump) { next = jump.target }
    }
  }

  take machine.shapes
}

// Returns whether there's a pass to make. All of the passes are counted now, so that a loop that's
// too long costs no time.
fn Machine.enter_loop(edit self, entered: Loop, max_passes: Size) -> Bool {
  count = @pop()
  if count <= 0 { return false }
  @passes += count
  if @passes > max_passes { fail Fault.too_many_passes(max_passes) }
  @slots[entered.slot] = 0
  @slots[entered.slot + 1] = count
  true
}

// Returns whether there's another pass to make.
fn Machine.next_pass(edit self, current: Loop) -> Bool {
  @slots[current.slot] += 1
  @slots[current.slot] < @slots[current.slot + 1]
}

fn Machine.pop(edit self) -> Number {
  @stack.pop() else panic("a script pushes each number that it pops")
}

fn apply(op: Op, left: Number, right: Number) -> Number {
  op.apply(left, right) else {
    fail if op.is_division() and right == 0 { Fault.division_by_zero } else { Fault.out_of_range }
  }
}

fn Machine.draw(edit self, label: u32) {
  height = @pop()
  width = @pop()
  top = @pop()
  left = @pop()
  shape = Shape {
    label,
    left,
    top,
    right: apply(:add, left, width),
    bottom: apply(:add, top, height),
  }

  if shape.is_inside_out() { fail Fault.negative_size(@shapes.size) }
  @shapes.push(shape)
}
