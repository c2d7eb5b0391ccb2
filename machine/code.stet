// The instructions that a script is made of. They work on a stack of numbers.
import ./numbers { Op }

pub type Instruction =
  | literal(Int)    // Pushes a number that's fixed in the script.
  | constant(Size)  // Pushes the constant at this position.
  | apply(Op)       // Replaces the top two numbers with their result.
  | draw(u32)       // Pops a height, a width, a y and an x, and draws a shape with this label.
