// Divides a program into units, and indexes which of them read each register.
import ./program { Program, Register, Span, Unit }

// A drag starts work at a unit's start, so a short one wastes less.
const longest_stretch = 32

// `blocks` has the span of each outermost loop and branch.
pub fn divide(edit program: Program, blocks: [Span], constant_count: Size) {
  var at: u32 = 0, is_seen = List.filled(program.registers.size, false)
  for block in blocks {
    add_stretches(edit program, Span { start: at, end: block.start })
    inputs = list_inputs(edit program, block, edit is_seen)
    program.units.push(Unit {
      code: block,
      is_block: true,
      inputs,
      outputs: list_outputs(edit program, block),
    })

    at = block.end
  }

  add_stretches(edit program, Span { start: at, end: u32(program.code.size) })

  var first_readers = List.filled(constant_count, u32(program.units.size))
  var last_readers = List.filled(program.registers.size, u32(0))
  for number, unit in program.units {
    for operation in program.code_in(unit.code) {
      operation.each_read(register => {
        last_readers[register] = u32(number)
        if edit first_readers.get(register) is some(first) { first = min(first, u32(number)) }
      })
    }
  }

  program.first_readers = first_readers
  program.last_readers = last_readers
}

fn add_stretches(edit program: Program, span: Span) {
  nothing = Span { start: 0, end: 0 }
  for start in Int(span.start)..Int(span.end) by longest_stretch {
    code = Span { start: u32(start), end: u32(min(start + longest_stretch, Int(span.end))) }
    program.units.push(Unit { code, is_block: false, inputs: nothing, outputs: nothing })
  }
}

// Lists the registers that some code reads or assigns, and doesn't make for itself. `is_seen` is
// scratch space, which is all false between calls.
fn list_inputs(edit program: Program, span: Span, edit is_seen: [Bool]) -> Span {
  var inputs = List<Register>()
  for operation in program.code_in(span) {
    operation.each_read(register => {
      if not replace(edit is_seen[register], true) { inputs.push(register) }
    })

    operation.each_written(register => is_seen[register] = true)
  }

  for operation in program.code_in(span) {
    operation.each_written(register => is_seen[register] = false)
  }

  for register in inputs { is_seen[register] = false }
  add_list(edit program, inputs)
}

// A block begins by moving each variable that it assigns to its home.
fn list_outputs(edit program: Program, block: Span) -> Span {
  var outputs = List<Register>()
  for operation in program.code_in(block) {
    :move(move) = operation else break
    outputs.push(move.to)
  }

  add_list(edit program, outputs)
}

fn add_list(edit program: Program, registers: [Register]) -> Span {
  start = u32(program.listed.size)
  program.listed.extend(registers)
  Span { start, end: u32(program.listed.size) }
}
