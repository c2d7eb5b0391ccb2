// Runs a script's own code, a step at a time. This is what a script means, so claims compare the
// faster ways of drawing with it.
import ./numbers { Number, Op }
import ./script { Script }
import ./shapes { Shape }

// Why a script couldn't run to its end. `negative_size` has the shape's place in the drawing order,
// and `too_many_passes` has the limit.
pub type Fault = out_of_range | division_by_zero | negative_size(Int) | too_many_passes(Int)

pub Fault is Shown {
  fn text(self) -> Text {
    match self {
      :out_of_range => "a number doesn't fit in 32 bits"
      :division_by_zero => "the script divides by zero"
      :negative_size(shape) => "shape {shape} has a negative width or height"
      :too_many_passes(limit) => "the script's loops make more than max_passes ({limit}) passes"
    }
  }
}

// `path` has each branch's choice, as 1 or 0, and each loop's count.
pub data Run { shapes: List<Shape> = [], path: List<Number> = [] }

// Runs a script, given a value for each constant. It stops early if it has drawn more than
// `max_shapes`.
pub fn run(script: Script, constants: [Number], max_shapes: Int = Int.max_value()) -> Run
    fails Fault {
  var shapes = List<Shape>(), path = List<Number>()
  var slots = List.filled(script.slots.size, Number(0))
  var stack = List.filled(script.deepest_stack, Number(0))
  code = script.code[..]
  var next: Size = 0, height = 0, passes = 0
  while next < code.size {
    instruction = code[next]
    next += 1
    match instruction {
      :literal(n) => {
        stack[height] = Number.of(n) else fail Fault.out_of_range
        height += 1
      }
      :constant(position) => {
        stack[height] = constants[position]
        height += 1
      }
      :load(slot) => {
        stack[height] = slots[slot]
        height += 1
      }
      :store(slot) => {
        height -= 1
        slots[slot] = stack[height]
      }
      :apply(op) => {
        height -= 1
        stack[height - 1] = apply(op, stack[height - 1], stack[height])
      }
      :draw(label) => {
        height -= 4
        shapes.push(shape_in(stack[height..][..4], label, shapes.size))
        if shapes.size > max_shapes { break }
      }
      :jump(target) => next = target
      :jump_unless(target) => {
        height -= 1
        path.push(Number(Int(stack[height] != 0)))
        if stack[height] == 0 { next = target }
      }
      :enter_loop(entered) => {
        height -= 1
        count = max(stack[height], 0)
        path.push(count)

        // All of the passes are counted now, so that a loop that's too long costs no time.
        passes += count
        if passes > script.max_passes { fail Fault.too_many_passes(script.max_passes) }
        (slots[entered.slot], slots[entered.slot + 1]) = (0, count)
        if count == 0 { next = entered.target }
      }
      :next_pass(current) => {
        slots[current.slot] += 1
        if slots[current.slot] < slots[current.slot + 1] { next = current.target }
      }
    }
  }

  Run { shapes, path }
}

// Returns what a script draws, or none if it faults or leaves a path.
pub fn shapes_along(script: Script, constants: [Number], path: [Number]) -> List<Shape>? {
  ran = run(script, constants) catch _ { return none }
  if ran.path == path { ran.shapes } else { none }
}

// `box` has an x, a y, a width and a height, and `place` is the shape's place in the drawing order.
inline fn shape_in(box: [Number], label: u32, place: Int) -> Shape {
  (right, bottom) = (apply(:add, box[0], box[2]), apply(:add, box[1], box[3]))
  if box[2] < 0 or box[3] < 0 { fail Fault.negative_size(place) }
  Shape { label, left: box[0], top: box[1], right, bottom }
}

inline fn apply(op: Op, left: Number, right: Number) -> Number {
  op.apply(left, right) else {
    fail if op.is_division() and right == 0 { Fault.division_by_zero } else { Fault.out_of_range }
  }
}
