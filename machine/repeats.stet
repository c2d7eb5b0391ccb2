// Skips the passes of a loop that only repeat earlier ones, a little further along.
//
// A row of tiles is the row above it, moved down. To see that, the loop's inputs are marked after
// one pass, and compared after a later one. If the body slides by their changes, then the passes
// between the two are a period, and each period that follows is the one before it, slid once more.
import ./engine { Sheet }
import ./numbers { Number, narrow }
import ./program {
  NextPass, Operation, Program, Span, marked_gap, next_look, pass_count, pass_number,
}
import ./slide { Offset, if_narrow, shrinks, slid, slide_through }

// The shapes of a period, which are in a sheet's list, come again and again, moved each time.
pub data Repeat { period: Span, offset: Offset }

// Stand in a loop's registers when there's no mark, and no look to come.
pub const no_gap: Number = Number.min_value()
pub const no_look: Number = -1

// A loop that's shorter than this isn't worth watching.
pub const shortest_watched = 6

// The state of a loop after some pass.
data Mark {
  pass: Int = 0,
  shapes: Int = 0,
  passes_left: Int = 0,
  inputs: List<Number> = [],
  tries_left: Int = 0,
}

// It has a mark for each depth. `changes` is scratch space, with an item for each register.
pub data Watcher { marks: List<Mark> = [], changes: List<Number> = [] }

// Call this between two passes, if the gap is the marked one, or it's time to look.
pub fn Watcher.look(
  edit self,
  program: Program,
  body: [Operation],
  current: NextPass,
  edit registers: [Number],
  edit sheet: Sheet,
) {
  watched = program.loops[current.number]
  inputs = program.list(watched.inputs)
  @marks.grow_to(watched.depth + 1, Mark {})
  edit mark = @marks[watched.depth]
  pass = registers[current.state + pass_number]
  gap = Number.of(Int(registers[current.left]) - registers[current.right]) else no_gap
  if gap != no_gap and gap == registers[current.state + marked_gap] {
    if skip_periods(program, body, current, mark, edit @changes, edit registers, edit sheet) {
      registers[current.state + marked_gap] = no_gap
      registers[current.state + next_look] = no_look
      return
    }

    mark.tries_left -= 1
    if mark.tries_left == 0 { registers[current.state + marked_gap] = no_gap }
  }

  if pass != registers[current.state + next_look] { return }

  // A loop may take a while to settle, so it's marked again, less and less often.
  registers[current.state + marked_gap] = gap
  registers[current.state + next_look] = Number.of(Int(pass) * 64) else no_look
  (mark.pass, mark.shapes, mark.passes_left) = (pass, sheet.shapes.size, sheet.passes_left)
  mark.tries_left = if current.left == current.right { 1 } else { 3 + Int(pass).bit_width() }
  mark.inputs.clear()
  for input in inputs { mark.inputs.push(registers[input]) }
}

// Returns false if the passes since the mark aren't a period. It stops short of any fault, and
// leaves that for the engine to meet.
fn skip_periods(
  program: Program,
  body: [Operation],
  current: NextPass,
  mark: Mark,
  edit changes: [Number],
  edit registers: [Number],
  edit sheet: Sheet,
) -> Bool {
  watched = program.loops[current.number]
  inputs = program.list(watched.inputs)
  pass = Int(registers[current.state + pass_number])
  period = pass - mark.pass
  if sheet.is_wide or period <= 0 { return false }
  for i, input in inputs {
    changes[input] = if_narrow(Int(registers[input]) - mark.inputs[i]) else return false
  }

  sliding = slide_through(body, watched.depth, registers, edit changes) else return false
  offset = sliding.offset else return false
  if shrinks(offset) { return false }

  (shapes, passes) = (sheet.shapes.size - mark.shapes, mark.passes_left - sheet.passes_left)
  var times = (registers[current.state + pass_count] - pass) / period
  times = most_within(times, shapes, sheet.max_shapes - sheet.shapes.size)
  times = most_within(times, passes, sheet.passes_left)
  times = most_within(times, sliding.reach, narrow - 1 - sheet.drift)

  for input in inputs {
    registers[input] = Number(registers[input] + times * changes[input])
  }

  registers[current.state + pass_number] = Number(pass + times * period)
  sheet.passes_left -= times * passes
  sheet.drift += times * sliding.reach
  if watched.depth > 0 {
    for at in mark.shapes..mark.shapes + times * shapes {
      sheet.shapes.push(slid(sheet.shapes[at], offset))
    }
  } else if times * shapes > 0 {
    repeat = Repeat {
      period: Span { start: u32(mark.shapes), end: u32(sheet.shapes.size) },
      offset,
    }

    sheet.skipped = Skipped { repeat, count: u32(times * shapes) }
    sheet.max_shapes -= times * shapes
  }

  true
}

inline fn most_within(times: Int, each: Int, room: Int) -> Int {
  if times * each <= room { times } else { room / each }
}

// Some shapes that were left out of a sheet's list. They come straight after their period.
pub data Skipped { repeat: Repeat, count: u32 }
