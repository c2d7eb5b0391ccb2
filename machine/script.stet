// Builds a layout script, a call at a time.
import ./code { Instruction }
import ./expr { Expr, Operand }

// A named number that a drag may rewrite.
pub data Constant { name: Text, value: Int }

// Nothing is computed while a script is built, so its faults only show when it's run.
pub type Script {
  pub readonly constants: List<Constant> = [],
  internal code: List<Instruction> = [],
  pub readonly labels: List<Text> = [],
}

pub fn Script.new() -> Script { Script {} }

// Declares a constant. No other constant in the script may have its name.
pub fn Script.constant(edit self, name: Str, value: Int) -> Expr {
  @constants.push(Constant { name, value })
  Expr { code: [:constant(@constants.size - 1)] }
}

// Draws a shape that fills a box. The label is yours, and says what to paint there.
pub fn Script.draw(
  edit self,
  label: Str,
  take x: any Operand,
  take y: any Operand,
  take width: any Operand,
  take height: any Operand,
) {
  @compute(x.expr())
  @compute(y.expr())
  @compute(width.expr())
  @compute(height.expr())
  @code.push(:draw(u32(@labels.size)))
  @labels.push(label)
}

// Adds the code that leaves an expression's value on the stack.
fn Script.compute(edit self, expr: Expr) {
  for instruction in expr.code {
    if instruction is :constant(position) and position >= @constants.size {
      panic("the expression uses another script's constant")
    }
  }

  @code.extend(expr.code)
}
