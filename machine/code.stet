// The instructions that a script is made of. They work on a stack of numbers.
import ./numbers { Op }

// A position in the code, or in one of a script's lists.
pub type Position = u32

pub type Instruction =
  | literal(Int)        // Pushes a number that's fixed in the script.
  | constant(Position)  // Pushes a constant.
  | load(Position)      // Pushes the number in a slot.
  | store(Position)     // Pops a number into a slot.
  | apply(Op)           // Replaces the top two numbers with their result.
  | draw(Position)      // Pops a height, a width, a y and an x, and draws a shape with this label.
  | jump(Position)
  | jump_unless(Position)  // Pops a comparison's result, and jumps if it's 0.
  | enter_loop(Loop)       // Pops a count, and jumps past the loop if there's no pass to make.
  | next_pass(Loop)        // Jumps back to the loop's body if there's another pass to make.

// A loop keeps its pass number in `slot`, and its count in the slot after that.
pub data Loop { slot: Position, target: Position }
