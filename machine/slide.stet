// Works out how far results move when their operands do, without computing them again.
//
// Each rule here is linear. If it holds for some changes, it holds for any whole multiple of them.
import ./numbers { Number, Op, narrow }
import ./program { Depth, Draw, Operation, Register, pass_count, pass_number }
import ./shapes { Shape }

// How far each edge of a shape moves, in the order of `Edge`.
pub type Offset = [Number; 4]

pub inline fn slid(shape: Shape, offset: Offset) -> Shape {
  Shape {
    label: shape.label,
    left: shape.left + offset[0],
    top: shape.top + offset[1],
    right: shape.right + offset[2],
    bottom: shape.bottom + offset[3],
  }
}

// Whether a shape is another, moved by an offset some number of times.
pub spec fn is_slid(to: Shape, from: Shape, offset: Offset, times: Int) -> Bool {
  to.label == from.label
    and to.left == from.left + times * offset[0]
    and to.top == from.top + times * offset[1]
    and to.right == from.right + times * offset[2]
    and to.bottom == from.bottom + times * offset[3]
}

pub inline fn shrinks(offset: Offset) -> Bool { offset[2] < offset[0] or offset[3] < offset[1] }

// Returns none unless each edge moves by a narrow amount.
pub inline fn scaled(offset: Offset, factor: Int) -> Offset? {
  claim if result is some(whole) {
    every k in 0..4 { whole[k] == factor * offset[k] }
  }

  var moved = offset
  for edit edge in moved { edge = try if_narrow(edge * factor) }
  moved
}

// An operand that moves by `change`. It has a `value` only if that's the same at every use.
pub data Moving { change: Number, value: Number? = none }

// Whether an operand could go from one number to another, by moving some number of times.
spec fn Moving.allows(self, from: Number, to: Number, times: Int) -> Bool {
  to == from + times * @change and (@value is none or @value == from)
}

// Moving a number by whole divisors leaves its remainder alone, which is why a division can slide.
proof fn same_remainder(n: Number, times: Int, divisor: Int) {
  require divisor != 0, Number.of(divisor) is not none
  claim if Number.of(n + times * divisor) is some(moved) {
    Int(moved).floor_mod(divisor) == Int(n).floor_mod(divisor)
  }

  if Number.of(n + times * divisor) is some(moved) {
    prove Int(moved).floor_div(divisor) == Int(n).floor_div(divisor) + times
  }
}

// Any two operands, before and after they've moved.
spec data Slid { left: Number, right: Number, slid_left: Number, slid_right: Number, times: Int }

// Returns none unless the result moves by a narrow amount, which is the same at every use.
pub inline fn change_of(op: Op, left: Moving, right: Moving) -> Number? {
  claim never panics
  claim if result is some(change) { -narrow < change < narrow }
  claim every each: Slid {
    if result is some(change)
        and left.allows(each.left, each.slid_left, each.times)
        and right.allows(each.right, each.slid_right, each.times)
        and op.exact(each.left, each.right) is some(before) {
      op.exact(each.slid_left, each.slid_right) is some(after)
        and after == before + each.times * change
    }
  }

  (a, b) = (Int(left.change), Int(right.change))
  if a == 0 and b == 0 { return 0 }

  change = match op {
    :add => a + b
    :subtract => a - b
    :multiply if b == 0 => a * (try right.value)
    :multiply if a == 0 => b * (try left.value)
    :divide | :remainder if b == 0 => {
      divisor = Int(try right.value)
      if divisor == 0 or a % divisor != 0 { return none }
      prove every each: Slid {
        if each.slid_left == each.left + each.times * a {
          Int(each.slid_left).floor_mod(divisor) == Int(each.left).floor_mod(divisor)
        }
      } by {
        // The number has moved by whole divisors.
        same_remainder(each.left, each.times * (a / divisor), divisor)
      }

      if op is :divide { a / divisor } else { 0 }
    }
    :min | :max if a == b => a
    else => return none
  }

  if_narrow(change)
}

pub inline fn if_narrow(change: Int) -> Number? {
  if -narrow < change < narrow { Number(change) } else { none }
}

// Returns none unless each edge moves by a narrow amount.
pub inline fn offset_of(draw: Draw, changes: [Number]) -> Offset? {
  claim if result is some(offset) {
    offset[0] == changes[draw.x]
      and offset[2] - offset[0] == changes[draw.width]
      and offset[1] == changes[draw.y]
      and offset[3] - offset[1] == changes[draw.height]
  }

  (x, y) = (changes[draw.x], changes[draw.y])
  [x, y, try if_narrow(Int(x) + changes[draw.width]), try if_narrow(Int(y) + changes[draw.height])]
}

pub inline fn reach_of(offset: Offset) -> Int {
  claim every edge in offset { -result <= edge <= result }

  var reach = 0
  for edge in offset { reach = max(reach, Int(edge).abs()) }
  reach
}

// `offset` is how each shape moves, unless they differ. Nothing moves further than `reach`. The
// inputs can move by up to `most_times` their changes before a branch goes another way.
pub data Sliding { reach: Int, offset: Offset?, most_times: Int }

// Says whether some code would take the same path if its inputs moved, with each of its registers
// moving by the same amount all the way through. It reads the inputs' changes from `changes`, and
// writes the other registers' there. The code has `depth` blocks around it, and `values` has the
// registers that those leave alone.
//
// With `has_gaps`, the code has no loops, and `values` has the gaps that its branches left when it
// was last run. Only the path that it took then matters, and a branch's two sides may move apart.
pub fn slide_through(
  code: [Operation],
  depth: Depth,
  values: [Number],
  edit changes: [Number],
  has_gaps: Bool = false,
) -> Sliding? {
  var reach = 0, shared: Offset = [0; 4], draws = 0, is_shared = true, most_times = Int.max_value()
  var next: Size = 0
  while next < code.size {
    operation = code[next]
    next += 1
    match operation {
      :add(step) | :compute(step) => {
        right = Moving {
          change: changes[step.right],
          value: if step.right_depth <= depth { values[step.right] } else { none },
        }

        change = try change_of(step.op, Moving { change: changes[step.left] }, right)
        if not settle(edit changes, step.to, change, step.is_update) { return none }
        reach = max(reach, Int(change).abs())
      }
      :move(move) => if not settle(edit changes, move.to, changes[move.from], move.is_update) {
        return none
      }
      :draw(draw) => {
        offset = try offset_of(draw, changes)
        reach = max(reach, reach_of(offset))
        if draws > 0 and offset != shared { is_shared = false }
        shared = offset
        draws += 1
      }
      :branch(branch) => {
        drift = Int(changes[branch.left]) - changes[branch.right]
        if has_gaps {
          most_times = min(most_times, times_on_its_side(values[branch.gap], drift))
          if branch.holds(values[branch.gap]) != branch.wanted { next += branch.skip }
        } else if drift != 0 {
          return none
        }
      }
      :skip(count) => if has_gaps { next += count }
      :enter_loop(entered) => {
        if changes[entered.count] != 0 { return none }
        changes[entered.state + pass_number] = 0
        changes[entered.state + pass_count] = 0
      }
      :follow(_) => return none
      :next_pass(_) | :fault => {}
    }
  }

  Sliding { reach, offset: if is_shared { shared } else { none }, most_times }
}

// Returns how many times a gap can move by `drift`, and stay on the same side of zero.
pub fn times_on_its_side(gap: Number, drift: Int) -> Int {
  claim result >= 0 and every times in 0..=result { sign_of(gap + times * drift) == sign_of(gap) }
  claim result == Int.max_value() or sign_of(gap + (result + 1) * drift) != sign_of(gap)

  if drift == 0 { return Int.max_value() }
  if gap == 0 { return 0 }
  if (gap < 0) == (drift < 0) { Int.max_value() } else { (Int(gap).abs() - 1) / drift.abs() }
}

spec fn sign_of(n: Int) -> Int { Int(n > 0) - Int(n < 0) }

// Returns false if a variable would move by two different amounts.
inline fn settle(
  edit changes: [Number],
  register: Register,
  change: Number,
  is_update: Bool,
) -> Bool {
  if is_update { return changes[register] == change }
  changes[register] = change
  true
}

// Adds an offset for each operation of some code that slides. Only a draw's isn't zero.
pub fn add_offsets_by_site(edit offsets: List<Offset>, code: [Operation], changes: [Number]) {
  for operation in code {
    offsets.push(
      if operation is :draw(draw) {
        offset_of(draw, changes) else panic("the code slides")
      } else {
        [0; 4]
      }
    )
  }
}
