// Divides a program into units, and indexes which of them read each register.
import ./numbers { Number }
import ./program {
  Compute, Depth, EnterLoop, Loop, NextPass, Operation, Program, Register, Span, Unit, pass_count,
}

// A drag starts work at a unit's start, so a short one wastes less.
const longest_stretch = 32

// `blocks` has the span of each outermost loop and branch.
pub fn divide(edit program: Program, blocks: [Span], constant_count: Size) {
  var at: u32 = 0, is_seen = List.filled(program.registers.size, false)
  for block in blocks {
    add_loops(edit program, block, edit is_seen)
    add_stretches(edit program, Span { start: at, end: block.start })
    inputs = list_inputs(edit program, block, edit is_seen)
    program.units.push(Unit {
      code: block,
      is_block: true,
      inputs,
      outputs: list_outputs(edit program, block),
      mixes_labels: mixes_labels(program.code_in(block)),
    })

    at = block.end
  }

  add_stretches(edit program, Span { start: at, end: u32(program.code.size) })

  var first_readers = List.filled(constant_count, u32(program.units.size))
  var last_readers = List.filled(program.registers.size, u32(0))
  for number, unit in program.units {
    for operation in program.code_in(unit.code) {
      operation.each_read(register => {
        last_readers[register] = u32(number)
        if edit first_readers.get(register) is some(first) { first = min(first, u32(number)) }
      })
    }
  }

  program.first_readers = first_readers
  program.last_readers = last_readers
}

fn mixes_labels(code: [Operation]) -> Bool {
  some(:draw(first)) = code.first_where(each => each is :draw(_)) else return false
  code.any(each => each is :draw(draw) and draw.label != first.label)
}

fn add_stretches(edit program: Program, span: Span) {
  nothing = Span { start: 0, end: 0 }
  for start in Int(span.start)..Int(span.end) by longest_stretch {
    code = Span { start: u32(start), end: u32(min(start + longest_stretch, Int(span.end))) }
    program.units.push(Unit { code, is_block: false, inputs: nothing, outputs: nothing })
  }
}

// Gives each loop in a block what it needs to find where it repeats itself.
fn add_loops(edit program: Program, block: Span, edit is_seen: [Bool]) {
  var ends = List<u32>()  // Where each loop or branch that's open ends.
  for at in block.start..block.end {
    while ends.last() == at { _ = ends.pop() }
    match program.code[at] {
      :branch(branch) => ends.push(at + 1 + branch.skip)
      :skip(count) => ends[ends.size - 1] += count
      :enter_loop(entered) => {
        add_loop(edit program, at, entered, Depth(ends.size), edit is_seen)
        ends.push(at + entered.size + 2)
      }
      else => {}
    }
  }
}

fn add_loop(
  edit program: Program,
  at: u32,
  entered: EnterLoop,
  depth: Depth,
  edit is_seen: [Bool],
) {
  body = Span { start: at + 1, end: at + 1 + entered.size }
  inputs = list_inputs(edit program, body, edit is_seen)
  code = program.code_in(body)
  comparison =
    code.first_where(each => each is :branch(_) | :compute(Compute { op: :min | :max, .. }))
  remainder = code.first_where(each => each is :compute(Compute { op: :remainder, .. }))

  // What has no other side is measured from a register that stays put.
  still = entered.state + pass_count
  (left, right) = match comparison else remainder {
    some(:branch(branch)) => (branch.gap, still)
    some(:compute(step)) => if step.op is :remainder {
      (step.to, still)
    } else {
      (step.left, step.right)
    }
    else => (still, still)
  }

  // A first pass that compares is often like no other, as when a row has yet to wrap.
  first_look: Number = if comparison is none { 1 } else { 2 }
  can_stride = comparison is some(:branch(_)) and not code.any(each => each is :enter_loop(_))
  number = u32(program.loops.size)
  program.loops.push(Loop { inputs, depth, can_stride })
  program.code[at] = :enter_loop(EnterLoop { ..entered, first_look })
  program.code[body.end] =
    :next_pass(NextPass { state: entered.state, size: entered.size, left, right, number })
}

// Lists the registers that some code reads or assigns, and doesn't make for itself. `is_seen` is
// scratch space, which is all false between calls.
fn list_inputs(edit program: Program, span: Span, edit is_seen: [Bool]) -> Span {
  var inputs = List<Register>()
  for operation in program.code_in(span) {
    operation.each_read(register => {
      if not replace(edit is_seen[register], true) { inputs.push(register) }
    })

    operation.each_written(register => is_seen[register] = true)
  }

  for operation in program.code_in(span) {
    operation.each_written(register => is_seen[register] = false)
  }

  for register in inputs { is_seen[register] = false }
  add_list(edit program, inputs)
}

// A block begins by moving each variable that it assigns to its home.
fn list_outputs(edit program: Program, block: Span) -> Span {
  var outputs = List<Register>()
  for operation in program.code_in(block) {
    :move(move) = operation else break
    outputs.push(move.to)
  }

  add_list(edit program, outputs)
}

fn add_list(edit program: Program, registers: [Register]) -> Span {
  start = u32(program.listed.size)
  program.listed.extend(registers)
  Span { start, end: u32(program.listed.size) }
}
