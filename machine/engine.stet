// Runs a Program, without tracing it.
import hint
import ./numbers { Number }
import ./program { Operation, Program }
import ./shapes { Shape }

pub type Ending = finished | faults | too_many_shapes

// A result is narrow if it's less than this far from zero, so that it would still be a Number if it
// moved by less than this.
pub const narrow: Int = 1 << 30

// A run stops as soon as it has more than `max_shapes` shapes. `is_wide` is set by a result that
// isn't narrow. `is_in_doubt` is set if an early computation fails, and the run then carries on,
// but it's only right if the script didn't need that result.
pub data Engine {
  registers: List<Number>,
  shapes: List<Shape> = [],
  max_shapes: Int = Int.max_value(),
  passes_left: Int = 0,
  is_wide: Bool = false,
  is_in_doubt: Bool = false,
}

pub fn Engine.new(program: Program, constants: [Number]) -> Engine {
  var registers = copy program.registers
  registers[..constants.size].copy_from(constants)
  Engine { registers, passes_left: program.max_passes }
}

inline fn fit(result: Int, edit is_wide: Bool) -> Number? {
  if -narrow < result < narrow { return Number(result) }
  hint.cold_path()
  is_wide = true
  Number.of(result)
}

pub fn Engine.execute(edit self, code: [Operation]) -> Ending {
  @run(code, _ => {})
}

// Also logs each shape's site, which is the position in `code` of the operation that drew it.
pub fn Engine.record(edit self, code: [Operation], edit sites: List<u32>) -> Ending {
  @run(code, site => sites.push(u32(site)))
}

inline fn Engine.run(edit self, code: [Operation], drew: fn(Int)) -> Ending {
  edit registers = @registers[..]
  var next = 0
  while next < code.size {
    operation = code[next]
    next += 1
    match operation {
      :add(step) => {
        sum = Int(registers[step.left]) + registers[step.right]
        registers[step.to] = fit(sum, edit @is_wide) else {
          if not step.is_early { return :faults }
          @is_in_doubt = true
          0
        }
      }
      :compute(step) => {
        exact = step.op.exact(registers[step.left], registers[step.right]) else Int.max_value()
        registers[step.to] = fit(exact, edit @is_wide) else {
          if not step.is_early { return :faults }
          @is_in_doubt = true
          0
        }
      }
      :follow(follow) => {
        change = Int(registers[follow.leader]) - follow.leader_start
        registers[follow.to] = Number.of(follow.start + follow.scale * change) else {
          @is_in_doubt = true
          0
        }
      }
      :move(move) => registers[move.to] = registers[move.from]
      :draw(draw) => {
        (left, top) = (registers[draw.x], registers[draw.y])
        (width, height) = (registers[draw.width], registers[draw.height])
        right = fit(Int(left) + width, edit @is_wide) else return :faults
        bottom = fit(Int(top) + height, edit @is_wide) else return :faults
        if (width | height) < 0 { return :faults }
        @shapes.push(Shape { label: draw.label, left, top, right, bottom })
        drew(next - 1)
        if @shapes.size > @max_shapes { return :too_many_shapes }
      }
      :branch(branch) => {
        (left, right) = (registers[branch.left], registers[branch.right])
        holds = if branch.is_equality { left == right } else { left < right }
        if holds != branch.wanted { next += branch.skip }
      }
      :skip(count) => next += count
      :enter_loop(entered) => {
        count = registers[entered.count]
        if count <= 0 {
          next += entered.size + 1
          continue
        }

        @passes_left -= count
        if @passes_left < 0 { return :faults }
        registers[entered.pass] = 0
        registers[entered.pass + 1] = count
      }
      :next_pass(current) => {
        pass = registers[current.pass] + 1
        registers[current.pass] = pass
        if pass < registers[current.pass + 1] { next -= current.size + 1 }
      }
      :fault => return :faults
    }
  }

  :finished
}
