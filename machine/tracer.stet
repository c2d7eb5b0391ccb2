// Traces a script along the path that a run took.
//
// It's never given the constants' values. So a trace can't depend on them, and stays true for as
// long as the script keeps to that path.
import ./numbers { Number, Op }
import ./script { Script }
import ./trace { Recorder, Room, Trace, Traced, no_node }

// `path` has to come from a run of this script that had no fault.
pub fn trace_along(script: Script, path: [u8], room: Room = Room {}) -> Trace {
  var recorder = Recorder.new(script.constants.size, room)
  var slots = List.filled(script.in_scope.size, Traced {})
  var stack = List.filled(script.deepest_stack, Traced {})
  code = script.code[..]
  var next: Size = 0, height = 0, along = 0
  while next < code.size {
    instruction = code[next]
    next += 1
    match instruction {
      :literal(n) => {
        stack[height] = Traced { fixed: Number(n) }
        height += 1
      }
      :constant(position) => {
        stack[height] = Traced { node: position }
        height += 1
      }
      :load(slot) => {
        stack[height] = slots[slot]
        height += 1
      }
      :store(slot) => {
        height -= 1
        slots[slot] = stack[height]
      }
      :apply(op) => {
        height -= 1
        stack[height - 1] = apply(op, stack[height - 1], stack[height], edit recorder)
      }
      :draw(_) => {
        height -= 4
        box = stack[height..][..4]
        right = apply(:add, box[0], box[2], edit recorder)
        bottom = apply(:add, box[1], box[3], edit recorder)
        recorder.record_shape([box[0], box[1], right, bottom])
      }
      :jump(target) => next = target
      :jump_unless(target) => {
        height -= 1
        if path[along] == 0 { next = target }
        along += 1
      }
      :enter_loop(entered) => {
        height -= 1
        count = Number(path.le32(along) else panic("the path has each loop's count"))
        along += 4
        (slots[entered.slot], slots[entered.slot + 1]) = (Traced {}, Traced { fixed: count })
        if count == 0 { next = entered.target }
      }
      :next_pass(current) => {
        slots[current.slot].fixed += 1
        if slots[current.slot].fixed < slots[current.slot + 1].fixed { next = current.target }
      }
    }
  }

  recorder.finish()
}

inline fn apply(op: Op, left: Traced, right: Traced, edit recorder: Recorder) -> Traced {
  if left.node == no_node and right.node == no_node {
    return Traced { fixed: op.apply(left.fixed, right.fixed) else panic("the run had no fault") }
  }

  Traced { node: recorder.record(op, left, right) }
}
