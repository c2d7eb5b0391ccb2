// Traces a script along the path that a run took.
//
// It's never given the constants' values. So a trace can't depend on them, and stays true for as
// long as the script keeps to that path.
import ./numbers { Number, Op }
import ./run as direct { run, shapes_along }
import ./script { Script }
import ./shapes { Shape, have_same_labels }
import ./trace { Node, Recorder, Room, Trace, Traced, can_evaluate, no_node }

part proofs/tracer

// Whether a trace gives every edge, for all values of the constants that keep the script to a path.
pub spec fn is_true_along(trace: Trace, script: Script, path: [Number]) -> Bool {
  every constants: List<Number> {
    if constants.size == script.constants.size
        and shapes_along(script, constants, path) is some(shapes) {
      trace.gives(constants, shapes)
    }
  }
}

// Whether all values of the constants that keep the script to a path draw the same labels.
pub spec fn has_fixed_labels(script: Script, path: [Number]) -> Bool {
  every a: List<Number> {
    every b: List<Number> {
      if a.size == script.constants.size
          and b.size == script.constants.size
          and shapes_along(script, a, path) is some(first)
          and shapes_along(script, b, path) is some(second) {
        have_same_labels(first, second)
      }
    }
  }
}

// `path` has to come from a run of this script that had no fault.
pub fn trace_along(script: Script, path: [Number], room: Room = Room {}) -> Trace {
  claim is_true_along(result, script, path)
  claim has_fixed_labels(script, path)

  var recorder = Recorder.new(script.constants.size, room)
  var slots = List.filled(script.slots.size, Traced {})
  var stack = List.filled(script.deepest_stack, Traced {})
  code = script.code[..]
  var next: Size = 0, height = 0, along = 0
  spec var steps = 0
  spec var labels = List<u32>()
  while next < code.size {
    // Any run that takes the path is at the same place, with the numbers that are traced here.
    invariant steps >= 0
    invariant every constants: List<Number> {
      if takes(script, constants, path) {
        run.given(script, constants).reaches(steps)
          and next == run.given(script, constants).after(steps).next
          and height == run.given(script, constants).after(steps).height
          and along == run.given(script, constants).after(steps).path.size
      }
    }

    invariant every constants: List<Number> {
      if takes(script, constants, path) {
        recorder.trace.gives(constants, run.given(script, constants).after(steps).shapes)
      }
    }

    invariant every constants: List<Number> {
      if takes(script, constants, path) {
        come_to(
          stack,
          run.given(script, constants).after(steps).stack,
          recorder.trace.nodes,
          constants,
        )
      }
    }

    invariant every constants: List<Number> {
      if takes(script, constants, path) {
        come_to(
          slots,
          run.given(script, constants).after(steps).slots,
          recorder.trace.nodes,
          constants,
        )
      }
    }

    invariant every constants: List<Number> {
      if takes(script, constants, path) {
        are_labels_of(labels, run.given(script, constants).after(steps).shapes)
      }
    }

    spec steps += 1
    prove every constants: List<Number> {
      if takes(script, constants, path) {
        run.given(script, constants).reaches(steps)
          and run.given(script, constants).after(steps).path.is_prefix_of(path)
      }
    } by {
      path_only_grows(script, constants, path, steps)
    }

    instruction = code[next]
    next += 1
    match instruction {
      :literal(n) => {
        stack[height] = Traced { fixed: Number(n) }
        height += 1
      }
      :constant(position) => {
        stack[height] = Traced { node: position }
        height += 1
      }
      :load(slot) => {
        stack[height] = slots[slot]
        height += 1
      }
      :store(slot) => {
        height -= 1
        slots[slot] = stack[height]
      }
      :apply(op) => {
        height -= 1
        stack[height - 1] = apply(op, stack[height - 1], stack[height], edit recorder)
      }
      :draw(label) => {
        spec labels = labels + [label]
        height -= 4
        box = stack[height..][..4]
        right = apply(:add, box[0], box[2], edit recorder)
        bottom = apply(:add, box[1], box[3], edit recorder)
        recorder.record_shape([box[0], box[1], right, bottom])
      }
      :jump(target) => next = target
      :jump_unless(target) => {
        height -= 1
        if path[along] == 0 { next = target }
        along += 1
      }
      :enter_loop(entered) => {
        height -= 1
        count = path[along]
        along += 1
        (slots[entered.slot], slots[entered.slot + 1]) = (Traced {}, Traced { fixed: count })
        if count == 0 { next = entered.target }
      }
      :next_pass(current) => {
        pass = counted(slots[current.slot]) + 1
        slots[current.slot] = Traced { fixed: pass }
        if pass < counted(slots[current.slot + 1]) { next = current.target }
      }
    }
  }

  recorder.finish()
}

inline fn counted(counter: Traced) -> Number {
  if counter.node != no_node { panic("a script doesn't assign to a loop's counters") }
  counter.fixed
}

inline fn apply(op: Op, left: Traced, right: Traced, edit recorder: Recorder) -> Traced {
  spec before = old recorder.trace.nodes

  claim before.is_prefix_of(recorder.trace.nodes)
    and recorder.trace.edges == old recorder.trace.edges
  claim every constants: List<Number> {
    if can_evaluate(before, constants)
        and left.value(before, constants) is some(a)
        and right.value(before, constants) is some(b)
        and op.apply(a, b) is some(value) {
      can_evaluate(recorder.trace.nodes, constants)
        and result.value(recorder.trace.nodes, constants) == value
    }
  }

  if left.node == no_node and right.node == no_node {
    return Traced { fixed: op.apply(left.fixed, right.fixed) else panic("the run had no fault") }
  }

  Traced { node: recorder.record(op, left, right) }
}
