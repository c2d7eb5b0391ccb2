// Skips the passes of a loop that only repeat earlier ones, a little further along.
//
// A row of tiles is the row above it, moved down. To see that, the loop's inputs are marked after
// one pass, and compared after a later one. If the body slides by their changes, then the passes
// between the two are a period, and each period that follows is the one before it, slid once more.
//
// Within a row, each tile is the one before it, moved along. That's a stride: a period of one pass,
// which only lasts until a branch goes another way.
import ./engine { Sheet }
import ./numbers { Number, narrow }
import ./program {
  NextPass, Operation, Program, Span, marked_gap, next_look, pass_count, pass_number,
}
import ./slide { Offset, if_narrow, shrinks, slid, slide_through, times_on_its_side }

// The shapes of a period, which are in a sheet's list, come again and again, moved each time.
pub data Repeat { period: Span, offset: Offset }

// Stand in a loop's registers when there's no mark, and no look to come.
pub const no_gap: Number = Number.min_value()
pub const no_look: Number = -1

// A loop that's shorter than this isn't worth watching.
pub const shortest_watched = 6

// Nor is a stride of fewer passes worth working out.
const shortest_stride = 8

// The state of a loop after some pass.
data Mark {
  pass: Int = 0,
  shapes: Int = 0,
  passes_left: Int = 0,
  inputs: List<Number> = [],
  tries_left: Int = 0,
}

// It has a mark for each depth. `changes` is scratch space, with an item for each register.
pub data Watcher { marks: List<Mark> = [], changes: List<Number> = [] }

// Call this between two passes, if the gap is the marked one, or it's time to look.
pub fn Watcher.look(
  edit self,
  program: Program,
  body: [Operation],
  current: NextPass,
  edit registers: [Number],
  edit sheet: Sheet,
) {
  watched = program.loops[current.number]
  @marks.grow_to(watched.depth + 1, Mark {})
  edit mark = @marks[watched.depth]
  at = Int(current.state)
  (pass, marked) = (registers[at + pass_number], registers[at + marked_gap])
  gap = Number.of(Int(registers[current.left]) - registers[current.right]) else no_gap
  var is_due = pass == registers[at + next_look]
  if marked != no_gap and gap == marked {
    if skip(program, body, current, mark, :periods, edit @changes, edit registers, edit sheet) {
      // Less than a period is left, in which there may be a stride.
      (registers[at + marked_gap], registers[at + next_look]) = (no_gap, no_look)
      is_due = watched.can_stride
        and registers[at + pass_count] - registers[at + pass_number] > shortest_stride
    } else {
      mark.tries_left -= 1
      if mark.tries_left == 0 { registers[at + marked_gap] = no_gap }
    }
  }

  if not is_due { return }

  // A loop may take a while to settle, so it's marked again, less and less often.
  now = Int(registers[at + pass_number])
  registers[at + next_look] = Number.of(now * 32) else no_look
  if watched.can_stride and marked != no_gap and now == mark.pass + 1 {
    if times_on_its_side(registers[current.left], Int(gap) - marked) >= shortest_stride {
      _ = skip(program, body, current, mark, :stride, edit @changes, edit registers, edit sheet)
    }

    return
  }

  if watched.can_stride { registers[at + next_look] = Number.of(now + 1) else no_look }
  registers[at + marked_gap] = gap
  (mark.pass, mark.shapes, mark.passes_left) = (now, sheet.shapes.size, sheet.passes_left)
  mark.tries_left = if current.left == current.right { 1 } else { 3 + now.bit_width() }
  mark.inputs.clear()
  for input in program.list(watched.inputs) { mark.inputs.push(registers[input]) }
}

type Skip = periods | stride

// Returns false if the passes since the mark don't repeat. It stops short of any fault, and leaves
// that for the engine to meet.
fn skip(
  program: Program,
  body: [Operation],
  current: NextPass,
  mark: Mark,
  kind: Skip,
  edit changes: [Number],
  edit registers: [Number],
  edit sheet: Sheet,
) -> Bool {
  watched = program.loops[current.number]
  inputs = program.list(watched.inputs)
  at = Int(current.state)
  (pass, count) = (Int(registers[at + pass_number]), Int(registers[at + pass_count]))
  period = pass - mark.pass
  if sheet.is_wide or period <= 0 { return false }
  for i, input in inputs {
    changes[input] = if_narrow(Int(registers[input]) - mark.inputs[i]) else return false
  }

  sliding = slide_through(body, watched.depth, registers, edit changes, has_gaps: kind is :stride)
    else return false
  offset = sliding.offset else return false
  if shrinks(offset) { return false }

  (shapes, passes) = (sheet.shapes.size - mark.shapes, mark.passes_left - sheet.passes_left)
  var times = min((count - pass) / period, sliding.most_times)
  times = most_within(times, shapes, sheet.max_shapes - sheet.shapes.size)
  times = most_within(times, passes, sheet.passes_left)
  times = most_within(times, sliding.reach, narrow - 1 - sheet.drift)

  for input in inputs {
    registers[input] = Number(registers[input] + times * changes[input])
  }

  registers[at + pass_number] = Number(pass + times * period)
  sheet.passes_left -= times * passes
  sheet.drift += times * sliding.reach

  // The shapes have to be listed if they may be part of a longer period.
  if watched.depth > 0 or (kind is :stride and count - (pass + times) > times) {
    for from in mark.shapes..mark.shapes + times * shapes {
      sheet.shapes.push(slid(sheet.shapes[from], offset))
    }
  } else if times * shapes > 0 {
    repeat = Repeat {
      period: Span { start: u32(mark.shapes), end: u32(sheet.shapes.size) },
      offset,
    }

    sheet.skipped.push(Skipped { repeat, count: u32(times * shapes) })
    sheet.max_shapes -= times * shapes
    registers[at + marked_gap] = no_gap
  }

  true
}

// Returns the most repeats, up to `times`, that fit in the room.
inline fn most_within(times: Int, each: Int, room: Int) -> Int {
  require times >= 0, each >= 0, room >= 0
  claim never panics
  claim 0 <= result <= times and result * each <= room
  claim result == times or (result + 1) * each > room

  if i128(times) * each <= room { times } else { room / each }
}

// With a huge `max_passes`, the product doesn't fit in an Int.
expect most_within(1 << 22, 1 << 44, 1 << 50) == 64

// Some shapes that were left out of a sheet's list. They come straight after their period.
pub data Skipped { repeat: Repeat, count: u32 }
