// Runs a script's code, and traces its numbers.
import ./code { Loop }
import ./numbers { Number, Op }
import ./script { Script }
import ./shapes { Shape }
import ./trace { Recorder, Trace, Traced, no_node }

// Why a script couldn't run to its end. `negative_size` has the shape's place in the drawing order,
// and `too_many_passes` has the limit.
pub type Fault = out_of_range | division_by_zero | negative_size(Int) | too_many_passes(Int)

pub Fault is Shown {
  fn text(self) -> Text {
    match self {
      :out_of_range => "a number doesn't fit in 32 bits"
      :division_by_zero => "the script divides by zero"
      :negative_size(shape) => "shape {shape} has a negative width or height"
      :too_many_passes(limit) => "the script's loops make more than max_passes ({limit}) passes"
    }
  }
}

// Traces a run, given a value for each constant.
pub fn trace_run(script: Script, constants: [Number]) -> Trace fails Fault {
  var machine = Machine.new(script, Recorder.new(constants), expected_shapes: none)
  machine.execute(script, List.filled_by(constants.size, i => Traced {
    value: constants[i],
    node: u32(i),
  }))

  take machine.recorder.trace
}

// Runs a script without tracing it. Returns none unless it draws `count` shapes.
pub fn rerun(script: Script, constants: [Number], count: Size) -> List<Shape>? fails Fault {
  var machine = Machine.new(script, Recorder.new([]), expected_shapes: count)
  machine.shapes.reserve(count)
  machine.execute(script, constants.map(value => Traced { value }))
  if machine.shapes.size == count { take machine.shapes } else { none }
}

// Only a rerun has `expected_shapes`. It stops as soon as it has drawn more than that.
type Machine {
  stack: List<Traced> = [],
  slots: List<Traced>,
  shapes: List<Shape> = [],
  expected_shapes: Size?,
  passes: Int = 0,
  recorder: Recorder,
}

fn Machine.new(script: Script, take recorder: Recorder, expected_shapes: Size?) -> Machine {
  Machine {
    slots: List.filled(script.in_scope.size, Traced { value: 0 }),
    expected_shapes,
    recorder,
  }
}

fn Machine.execute(edit self, script: Script, constants: [Traced]) {
  var next = 0
  while script.code.get(next) is some(instruction) {
    next += 1
    match instruction {
      :literal(n) => @stack.push(Traced { value: Number.of(n) else fail Fault.out_of_range })
      :constant(position) => @stack.push(constants[position])
      :load(slot) => @stack.push(@slots[slot])
      :store(slot) => @slots[slot] = @pop()
      :apply(op) => {
        right = @pop()
        left = @pop()
        @stack.push(@apply(op, left, right))
      }
      :draw(label) => {
        @draw(label)
        if @expected_shapes is some(count) and @shapes.size > count { return }
      }
      :jump(target) => next = target
      :jump_unless(target) => if @pop_to_steer() == 0 { next = target }
      :enter_loop(jump) => if not @enter_loop(jump, script.max_passes) { next = jump.target }
      :next_pass(jump) => if @next_pass(jump) { next = jump.target }
    }
  }
}

// Returns whether there's a pass to make. All of the passes are counted now, so that a loop that's
// too long costs no time.
fn Machine.enter_loop(edit self, entered: Loop, max_passes: Size) -> Bool {
  count = @pop_to_steer()
  if count <= 0 { return false }
  @passes += count
  if @passes > max_passes { fail Fault.too_many_passes(max_passes) }
  @slots[entered.slot] = Traced { value: 0 }
  @slots[entered.slot + 1] = Traced { value: count }
  true
}

// Returns whether there's another pass to make.
fn Machine.next_pass(edit self, current: Loop) -> Bool {
  @slots[current.slot].value += 1
  @slots[current.slot].value < @slots[current.slot + 1].value
}

inline fn Machine.pop(edit self) -> Traced {
  @stack.pop() else panic("a script pushes each number that it pops")
}

// Pops a number that decides what the script does next.
fn Machine.pop_to_steer(edit self) -> Number {
  number = @pop()
  @recorder.record_steering(number)
  number.value
}

inline fn Machine.apply(edit self, op: Op, left: Traced, right: Traced) -> Traced {
  value = op.apply(left.value, right.value) else {
    fail if op.is_division() and right.value == 0 {
      Fault.division_by_zero
    } else {
      Fault.out_of_range
    }
  }

  if left.node == no_node and right.node == no_node { return Traced { value } }
  Traced { value, node: @recorder.record(op, left, right, value) }
}

fn Machine.draw(edit self, label: u32) {
  height = @pop()
  width = @pop()
  top = @pop()
  left = @pop()
  right = @apply(:add, left, width)
  bottom = @apply(:add, top, height)
  shape = Shape {
    label,
    left: left.value,
    top: top.value,
    right: right.value,
    bottom: bottom.value,
  }

  if shape.is_inside_out() { fail Fault.negative_size(@shapes.size) }
  @shapes.push(shape)
  if @expected_shapes is none { @recorder.record_shape([left, top, right, bottom]) }
}
