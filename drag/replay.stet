// Works out what a script would draw if one constant were changed, mostly without running it.
//
// The change is pushed forward through the trace, so the cost follows the numbers that change, and
// not the size of the drawing. Only if it reaches a loop's count or a branch is the script rerun.
import ../machine/engine { Engine }
import ../machine/numbers { Number }
import ../machine/run { Drawing, rerun }
import ../machine/script { Script }
import ../machine/shapes { Shape, Shift, shifts_between }
import ../machine/trace { NodeId }

// `shifts` has every shape that would be different, in drawing order.
pub type Outcome = shifts(List<Shift>) | changes_shape_count | faults

// Between calls, `values` equals the trace's, `changed` is empty and `pending` is all zeros.
// `pending` has a bit for each node or shape that uses a changed number and is yet to be visited.
pub type Replay {
  script: Frozen<Script>,
  drawing: Frozen<Drawing>,
  values: List<Number>,
  changed: List<NodeId> = [],
  pending: List<u64>,
}

pub fn Replay.new(take script: Frozen<Script>, take drawing: Frozen<Drawing>) -> Replay {
  words = (drawing.trace.nodes.size + drawing.shapes.size).ceil_div(64)
  Replay { script, values: drawing.trace.values, pending: List.filled(words, u64(0)), drawing }
}

pub fn Replay.outcome(edit self, constant: NodeId, value: Number) -> Outcome {
  traced = propagate(@drawing.value, constant, value, edit @values, edit @changed, edit @pending)
  outcome = traced else @outcome_of_rerun()
  for id in @changed { @values[id] = @drawing.trace.values[id] }
  @changed.clear()
  @pending.fill(0)
  outcome
}

fn Replay.outcome_of_rerun(self) -> Outcome {
  constants = @values[..@script.constants.size]
  var engine = Engine.new(@drawing.program, constants, @drawing.shapes.size)
  match engine.execute(@drawing.program.code) {
    :finished if engine.shapes.size == @drawing.shapes.size => {
      return :shifts(shifts_between(@drawing.shapes, engine.shapes))
    }
    :finished | :too_many_shapes => return :changes_shape_count
    :faults => return :faults
    :unsure => {}
  }

  shapes = rerun(@script.value, constants, @drawing.shapes.size) catch _ { return :faults }
  :shifts(shifts_between(@drawing.shapes, shapes else return :changes_shape_count))
}

// Returns none if the script might take another path, which the trace knows nothing of.
//
// Nodes are visited in the order in which the run computed them. So a node that faults before any
// steering node has changed is one that a rerun would reach too.
fn propagate(
  drawing: Drawing,
  constant: NodeId,
  value: Number,
  edit values: [Number],
  edit changed: List<NodeId>,
  edit pending: [u64],
) -> Outcome? {
  nodes = drawing.trace.nodes[..]
  var shifts = List<Shift>()
  mark(edit pending, constant)
  for word in constant / 64..pending.size {
    while pending[word] != 0 {
      id = word * 64 + pending[word].trailing_zeros()
      pending[word] &= pending[word] - 1
      if id >= nodes.size {
        shift = shift_of(drawing, values, id - nodes.size)
        if shift.to.is_inside_out() { return :faults }
        shifts.push(shift)
        continue
      }

      node = nodes[id]
      now = if node.source is :computed(op) {
        op.apply(values[node.left], values[node.right]) else return :faults
      } else {
        value
      }

      if now == values[id] { continue }
      values[id] = now
      changed.push(NodeId(id))
      if node.steers { return none }
      for user in drawing.users.of_node(id) { mark(edit pending, user) }
    }
  }

  :shifts(shifts)
}

inline fn mark(edit pending: [u64], id: u32) { pending[id / 64] |= u64(1) << (id % 64) }

inline fn shift_of(drawing: Drawing, values: [Number], shape: Int) -> Shift {
  [left, top, right, bottom] = drawing.trace.edges[shape]
  to = Shape {
    label: drawing.shapes[shape].label,
    left: values[left],
    top: values[top],
    right: values[right],
    bottom: values[bottom],
  }

  Shift { shape: u32(shape), to }
}
