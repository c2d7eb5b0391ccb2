// Runs a script's compiled code, without tracing it.
import ./numbers { Number, narrow }
import ./program {
  NextPass, Operation, Program, Register, marked_gap, next_look, pass_count, pass_number,
  state_size,
}
import ./repeats { Skipped, Watcher, no_gap, no_look, shortest_watched }
import ./shapes { Shape }

pub type Ending = finished | faults | too_many_shapes

// What a run has drawn, and how far it may go.
pub data Sheet {
  shapes: List<Shape> = [],
  // An outermost loop doesn't list the shapes of the passes that it skips.
  skipped: List<Skipped> = [],
  // A run stops as soon as it has listed more shapes than this.
  max_shapes: Int = Int.max_value(),
  passes_left: Int = 0,
  // Whether a result hasn't been narrow. Those of passes that were skipped may be `drift` further
  // out.
  is_wide: Bool = false,
  drift: Int = 0,
  // Whether an early computation has failed. The run then carries on, but it's only right if the
  // script didn't need that result.
  is_in_doubt: Bool = false,
}

// `sources` are the registers that would have to move for the result to.
inline fn fit(result: Int, sources: [Register], edit is_wide: Bool, note: fn(Event)) -> Number? {
  if -narrow < result < narrow { return Number(result) }
  is_wide = true
  for source in sources { note(:widened(source)) }
  Number.of(result)
}

// Runs one of a program's blocks, or code that has no loops, and skips the passes that repeat.
pub fn execute(
  program: Program,
  code: [Operation],
  edit registers: [Number],
  edit sheet: Sheet,
  edit watcher: Watcher,
) -> Ending {
  run(
    code,
    edit registers,
    edit sheet,
    true,
    _ => {},
    (current, end, edit values, edit drawn) => {
      watcher.look(program, code[end - current.size..end], current, edit values, edit drawn)
    },
  )
}

// `sites` has, for each shape, the position in the code of the operation that drew it. A result
// that wasn't narrow stays put as long as the `wide` registers do.
pub data Journal { sites: List<u32> = [], wide: Set<Register> = Set() }

// Runs every pass, and keeps a journal.
pub fn record(
  code: [Operation],
  edit registers: [Number],
  edit sheet: Sheet,
  edit journal: Journal,
) -> Ending {
  run(
    code,
    edit registers,
    edit sheet,
    false,
    event => match event {
      :drew(site) => journal.sites.push(u32(site))
      :widened(register) => journal.wide.add(register)
    },
    (_, _, edit _, edit _) => {},
  )
}

type Event = drew(Int) | widened(Register)

inline fn run(
  code: [Operation],
  edit registers: [Number],
  edit sheet: Sheet,
  watches: Bool,
  note: fn(Event),
  look: fn(NextPass, Int, edit [Number], edit Sheet),
) -> Ending {
  var next: Size = 0
  while next < code.size {
    operation = code[next]
    next += 1
    match operation {
      :add(step) => {
        sum = Int(registers[step.left]) + registers[step.right]
        registers[step.to] = fit(sum, [step.to], edit sheet.is_wide, note) else {
          if not step.is_early { return :faults }
          sheet.is_in_doubt = true
          0
        }
      }
      :compute(step) => {
        exact = step.op.exact(registers[step.left], registers[step.right]) else Int.max_value()
        registers[step.to] = fit(exact, [step.to], edit sheet.is_wide, note) else {
          if not step.is_early { return :faults }
          sheet.is_in_doubt = true
          0
        }
      }
      :follow(follow) => {
        change = Int(registers[follow.leader]) - follow.leader_start
        registers[follow.to] = Number.of(follow.start + follow.scale * change) else {
          sheet.is_in_doubt = true
          0
        }
      }
      :move(move) => registers[move.to] = registers[move.from]
      :draw(draw) => {
        (left, top) = (registers[draw.x], registers[draw.y])
        (width, height) = (registers[draw.width], registers[draw.height])
        right =
          fit(Int(left) + width, [draw.x, draw.width], edit sheet.is_wide, note) else return :faults
        bottom = fit(Int(top) + height, [draw.y, draw.height], edit sheet.is_wide, note)
          else return :faults
        if (width | height) < 0 { return :faults }
        sheet.shapes.push(Shape { label: draw.label, left, top, right, bottom })
        note(:drew(next - 1))
        if sheet.shapes.size > sheet.max_shapes { return :too_many_shapes }
      }
      :branch(branch) => {
        gap = Int(registers[branch.left]) - registers[branch.right]
        registers[branch.gap] = fit(gap, [], edit sheet.is_wide, note) else 0
        if branch.holds(gap) != branch.wanted { next += branch.skip }
      }
      :skip(count) => next += count
      :enter_loop(entered) => {
        count = registers[entered.count]
        if count <= 0 {
          next += entered.size + 1
          continue
        }

        sheet.passes_left -= count
        if sheet.passes_left < 0 { return :faults }
        edit state = registers[entered.state..][..state_size]
        (state[pass_number], state[pass_count], state[marked_gap]) = (0, count, no_gap)
        state[next_look] = if count >= shortest_watched { entered.first_look } else { no_look }
      }
      :next_pass(current) => {
        gap = Int(registers[current.left]) - registers[current.right]
        edit state = registers[current.state..][..state_size]
        state[pass_number] += 1
        if state[pass_number] >= state[pass_count] { continue }
        if watches and (gap == state[marked_gap] or state[pass_number] == state[next_look]) {
          look(current, next - 1, edit registers, edit sheet)
          if registers[current.state + pass_number] == registers[current.state + pass_count] {
            continue
          }
        }

        next -= current.size + 1
      }
      :fault => return :faults
    }
  }

  :finished
}
