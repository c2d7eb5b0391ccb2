// A script's code, compiled for a machine with registers.
//
// The constants have the first registers, and the literals have registers too. Outside any loop or
// branch, a register is written only once. So after a run, the registers hold all that's needed to
// start again from the middle of the script.
import ./numbers { Number, Op }

pub type Register = u32

// How many loops and branches are around a place in the code.
pub type Depth = u32

// Sets `to` to `left op right`. One that `is_early` was moved out of a loop or a branch, so the
// script may never need it, and it's no fault of the script's if it fails. No block that's deeper
// than `right_depth` changes `right`. It's an update if `to` is a variable's home that has a value.
pub data Compute {
  op: Op,
  is_early: Bool,
  is_update: Bool,
  to: Register,
  left: Register,
  right: Register,
  right_depth: Depth,
}

pub data Move { to: Register, from: Register, is_update: Bool = false }

pub data Draw { label: u32, x: Register, y: Register, width: Register, height: Register }

// Skips some operations, unless the comparison comes out as `wanted`. It leaves `left - right` in
// `gap`, which says how near it came to going the other way.
pub data Branch {
  is_equality: Bool,
  wanted: Bool,
  left: Register,
  right: Register,
  gap: Register = 0,
  skip: u32 = 0,
}

pub inline fn Branch.holds(self, gap: Int) -> Bool {
  if @is_equality { gap == 0 } else { gap < 0 }
}

// A loop has four registers, from `state`, which these are added to. The last two are for finding
// where it begins to repeat itself.
pub const pass_number = 0
pub const pass_count = 1
pub const next_look = 2
pub const marked_gap = 3
pub const state_size = 4

// `size` counts the operations of the loop's body.
pub data EnterLoop { state: Register, count: Register, size: u32, first_look: Number = 1 }

// A loop can only repeat itself when the gap between `left` and `right` does. `number` is its place
// in the program's loops.
pub data NextPass { state: Register, size: u32, left: Register, right: Register, number: u32 = 0 }

// Sets `to` to `start + scale * (leader - leader_start)`. Only a drag's plans have these.
pub data Follow {
  to: Register,
  start: Number,
  scale: Number,
  leader: Register,
  leader_start: Number,
}

// Most arithmetic is addition, which has a case of its own to save a second dispatch.
pub type Operation =
  | add(Compute)
  | compute(Compute)
  | move(Move)
  | follow(Follow)
  | draw(Draw)
  | branch(Branch)
  | skip(u32)
  | enter_loop(EnterLoop)
  | next_pass(NextPass)
  | fault  // The script has a literal here that isn't a Number.

// An update counts as reading the variable that it assigns.
pub inline fn Operation.each_read(self, visit: fn(Register)) {
  match self {
    :add(step) | :compute(step) => {
      visit(step.left)
      visit(step.right)
      if step.is_update { visit(step.to) }
    }
    :move(move) => {
      visit(move.from)
      if move.is_update { visit(move.to) }
    }
    :follow(follow) => visit(follow.leader)
    :draw(draw) => for register in [draw.x, draw.y, draw.width, draw.height] { visit(register) }
    :branch(branch) => for register in [branch.left, branch.right] { visit(register) }
    :enter_loop(entered) => visit(entered.count)
    :skip(_) | :next_pass(_) | :fault => {}
  }
}

pub inline fn Operation.each_written(self, visit: fn(Register)) {
  match self {
    :add(step) | :compute(step) => visit(step.to)
    :move(move) => visit(move.to)
    :follow(follow) => visit(follow.to)
    :enter_loop(entered) => for i in 0..state_size { visit(entered.state + u32(i)) }
    :branch(branch) => visit(branch.gap)
    :draw(_) | :skip(_) | :next_pass(_) | :fault => {}
  }
}

// The positions from `start` up to `end`, in some list.
pub data Span { start: u32, end: u32 }

pub fn Span.size(self) -> u32 { @end - @start }

pub fn Span.overlap(self, other: Span) -> Span {
  start = max(@start, other.start)
  Span { start, end: max(start, min(@end, other.end)) }
}

pub fn Span.has(self, position: u32) -> Bool { @start <= position < @end }

// Whether another span is a part of this one.
pub spec fn Span.holds(self, part: Span) -> Bool { @start <= part.start <= part.end <= @end }

// A program is a row of units. A block is an outermost loop or branch, and any other unit is a few
// of the operations between blocks. A block reads `inputs` from before it, and leaves `outputs`,
// which are the variables that it assigns. Both are spans of the program's `listed`. A block
// `mixes_labels` if its code has more than one.
pub data Unit {
  code: Span,
  is_block: Bool,
  inputs: Span,
  outputs: Span,
  mixes_labels: Bool = false,
}

// `inputs` has what a loop's body reads from before it or from its last pass. It `can_stride` if it
// watches a branch's gap, and has no loop inside it.
pub data Loop { inputs: Span, depth: Depth, can_stride: Bool }

// `registers` has each literal's value, and zeros elsewhere. `first_readers` has a unit for each
// constant and `last_readers` has one for each register, outside which no unit reads it.
pub data Program {
  code: List<Operation>,
  registers: List<Number>,
  max_passes: Size,
  units: List<Unit> = [],
  loops: List<Loop> = [],
  listed: List<Register> = [],
  first_readers: List<u32> = [],
  last_readers: List<u32> = [],
}

// Returns the registers as they are at the start of a run.
pub fn Program.start(self, constants: [Number]) -> List<Number> {
  var registers = copy @registers
  registers[..constants.size].copy_from(constants)
  registers
}

pub inline fn Program.code_in(self, span: Span) -> [Operation] { @code[span.start..span.end] }
pub inline fn Program.list(self, span: Span) -> [Register] { @listed[span.start..span.end] }
