// Runs a script's own code, a step at a time. That's slower than its compiled code, but it traces
// the numbers in the order in which the script computes them, and meets the first fault first.
import ./code { Loop }
import ./numbers { Number, Op }
import ./script { Script }
import ./shapes { Shape }
import ./trace { Recorder, Trace, Traced, no_node }

// Why a script couldn't run to its end. `negative_size` has the shape's place in the drawing order,
// and `too_many_passes` has the limit.
pub type Fault = out_of_range | division_by_zero | negative_size(Int) | too_many_passes(Int)

pub Fault is Shown {
  fn text(self) -> Text {
    match self {
      :out_of_range => "a number doesn't fit in 32 bits"
      :division_by_zero => "the script divides by zero"
      :negative_size(shape) => "shape {shape} has a negative width or height"
      :too_many_passes(limit) => "the script's loops make more than max_passes ({limit}) passes"
    }
  }
}

// Traces a run, given a value for each constant. The counts say how much room to set aside.
pub fn trace_run(
  script: Script,
  constants: [Number],
  shape_count: Size = 0,
  node_count: Size = 0,
) -> Trace fails Fault {
  var recorder = Recorder.new(constants.size, shape_count, node_count)
  traced = List.filled_by(constants.size, i => Traced { value: constants[i], node: u32(i) })
  execute(script, traced, edit recorder, (edit kept, _, edges) => {
    kept.record_shape(edges)
    true
  })

  recorder.finish()
}

// Fails if the script does.
pub fn check(script: Script, constants: [Number]) fails Fault {
  run_untraced(script, constants, _ => true)
}

// Returns none unless the script draws `count` shapes. It stops as soon as it has drawn more.
pub fn rerun(script: Script, constants: [Number], count: Size) -> List<Shape>? fails Fault {
  var shapes = List<Shape>()
  shapes.reserve_exact(count + 1)
  run_untraced(script, constants, shape => {
    shapes.push(shape)
    shapes.size <= count
  })

  if shapes.size == count { shapes } else { none }
}

fn run_untraced(script: Script, constants: [Number], drew: fn(Shape) -> Bool) {
  var recorder = Recorder.new(0, 0, 0)
  execute(
    script,
    constants.map(value => Traced { value }),
    edit recorder,
    (edit _, label, edges) => {
      [left, top, right, bottom] = edges
      drew(Shape {
        label,
        left: left.value,
        top: top.value,
        right: right.value,
        bottom: bottom.value,
      })
    },
  )
}

// `drew` is given each shape's label and edges, and returns whether to go on.
inline fn execute(
  script: Script,
  constants: [Traced],
  edit recorder: Recorder,
  drew: fn(edit Recorder, u32, [Traced; 4]) -> Bool,
) {
  var slots = List.filled(script.in_scope.size, Traced { value: 0 })
  var stack = List.filled(script.deepest_stack, Traced { value: 0 })
  code = script.code[..]
  var next: Size = 0, height = 0, passes = 0, shapes = 0
  while next < code.size {
    instruction = code[next]
    next += 1
    match instruction {
      :literal(n) => {
        stack[height] = Traced { value: Number.of(n) else fail Fault.out_of_range }
        height += 1
      }
      :constant(position) => {
        stack[height] = constants[position]
        height += 1
      }
      :load(slot) => {
        stack[height] = slots[slot]
        height += 1
      }
      :store(slot) => {
        height -= 1
        slots[slot] = stack[height]
      }
      :apply(op) => {
        height -= 1
        stack[height - 1] = apply(op, stack[height - 1], stack[height], edit recorder)
      }
      :draw(label) => {
        height -= 4
        box = stack[height..][..4]
        right = apply(:add, box[0], box[2], edit recorder)
        bottom = apply(:add, box[1], box[3], edit recorder)
        if box[2].value < 0 or box[3].value < 0 { fail Fault.negative_size(shapes) }
        shapes += 1
        if not drew(edit recorder, label, [box[0], box[1], right, bottom]) { return }
      }
      :jump(target) => next = target
      :jump_unless(target) => {
        height -= 1
        if stack[height].value == 0 { next = target }
      }
      :enter_loop(entered) => {
        height -= 1
        if not enter_loop(
          entered,
          stack[height].value,
          edit slots,
          edit passes,
          script.max_passes,
        ) {
          next = entered.target
        }
      }
      :next_pass(current) => {
        slots[current.slot].value += 1
        if slots[current.slot].value < slots[current.slot + 1].value { next = current.target }
      }
    }
  }
}

// Returns whether there's a pass to make. All of the passes are counted now, so that a loop that's
// too long costs no time.
inline fn enter_loop(
  entered: Loop,
  count: Number,
  edit slots: [Traced],
  edit passes: Int,
  max_passes: Size,
) -> Bool {
  if count <= 0 { return false }
  passes += count
  if passes > max_passes { fail Fault.too_many_passes(max_passes) }
  slots[entered.slot] = Traced { value: 0 }
  slots[entered.slot + 1] = Traced { value: count }
  true
}

inline fn apply(op: Op, left: Traced, right: Traced, edit recorder: Recorder) -> Traced {
  value = op.apply(left.value, right.value) else {
    fail if op.is_division() and right.value == 0 {
      Fault.division_by_zero
    } else {
      Fault.out_of_range
    }
  }

  if left.node == no_node and right.node == no_node { return Traced { value } }
  Traced { value, node: recorder.record(op, left, right) }
}
