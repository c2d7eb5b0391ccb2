// Runs a Program, without tracing it.
import ./numbers { Number }
import ./program { Operation, Program }
import ./shapes { Shape }

// How a run ended. It's `unsure` if an early computation failed, which the script may not need.
pub type Ending = finished | faults | too_many_shapes | unsure

// A run stops as soon as it has more than `max_shapes` shapes.
pub data Engine {
  registers: List<Number>,
  shapes: List<Shape> = [],
  max_shapes: Int,
  passes_left: Int,
}

pub fn Engine.new(program: Program, constants: [Number], max_shapes: Int) -> Engine {
  var registers = copy program.registers
  registers[..constants.size].copy_from(constants)
  Engine { registers, max_shapes, passes_left: program.max_passes }
}

pub fn Engine.execute(edit self, code: [Operation]) -> Ending {
  edit registers = @registers[..]
  var next = 0
  while next < code.size {
    operation = code[next]
    next += 1
    match operation {
      :add(step) => {
        registers[step.to] = registers[step.left].checked_add(registers[step.right]) else {
          return if step.is_early { :unsure } else { :faults }
        }
      }
      :compute(step) => {
        registers[step.to] = step.op.apply(registers[step.left], registers[step.right]) else {
          return if step.is_early { :unsure } else { :faults }
        }
      }
      :move(move) => registers[move.to] = registers[move.from]
      :draw(draw) => {
        (left, top) = (registers[draw.x], registers[draw.y])
        (width, height) = (registers[draw.width], registers[draw.height])
        right = left.checked_add(width) else return :faults
        bottom = top.checked_add(height) else return :faults
        if (width | height) < 0 { return :faults }
        @shapes.push(Shape { label: draw.label, left, top, right, bottom })
        if @shapes.size > @max_shapes { return :too_many_shapes }
      }
      :branch(branch) => {
        (left, right) = (registers[branch.left], registers[branch.right])
        holds = if branch.is_equality { left == right } else { left < right }
        if holds != branch.wanted { next += branch.skip }
      }
      :skip(count) => next += count
      :enter_loop(entered) => {
        count = registers[entered.count]
        if count <= 0 {
          next += entered.size + 1
          continue
        }

        @passes_left -= count
        if @passes_left < 0 { return :faults }
        registers[entered.pass] = 0
        registers[entered.pass + 1] = count
      }
      :next_pass(current) => {
        pass = registers[current.pass] + 1
        registers[current.pass] = pass
        if pass < registers[current.pass + 1] { next -= current.size + 1 }
      }
      :fault => return :faults
    }
  }

  :finished
}
