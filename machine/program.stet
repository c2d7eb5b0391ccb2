// A script's code, compiled for a machine with registers.
//
// The constants have the first registers, and the literals have registers too. Outside any loop or
// branch, a register is written only once. So after a run, the registers hold all that's needed to
// start again from the middle of the script.
import ./numbers { Number, Op }

pub type Register = u32

// How many loops and branches are around a place in the code.
pub type Depth = u32

// Sets `to` to `left op right`. One that `is_early` was moved out of a loop or a branch, so the
// script may never need it, and it's no fault of the script's if it fails.
pub data Compute { op: Op, to: Register, left: Register, right: Register, is_early: Bool }

pub data Move { to: Register, from: Register }

pub data Draw { label: u32, x: Register, y: Register, width: Register, height: Register }

// Skips some operations, unless the comparison comes out as `wanted`.
pub data Branch { is_equality: Bool, wanted: Bool, left: Register, right: Register, skip: u32 }

// A loop keeps its pass number in `pass`, and its count in the register after that. `size` counts
// the operations of its body.
pub data Loop { pass: Register, count: Register, size: u32 }

// Most arithmetic is addition, which has a case of its own to save a second dispatch.
pub type Operation =
  | add(Compute)
  | compute(Compute)
  | move(Move)
  | draw(Draw)
  | branch(Branch)
  | skip(u32)
  | enter_loop(Loop)
  | next_pass(Loop)
  | fault  // The script has a literal here that isn't a Number.

// `registers` has each literal's value, and zeros elsewhere.
pub data Program { code: List<Operation>, registers: List<Number>, max_passes: Size }
