// Runs layout scripts, and turns a drag of a shape's edge into an edit of the script's constants.

pub module

import ./machine/expr
import ./machine/numbers
import ./machine/run
import ./machine/script
import ./machine/shapes

pub type Number = numbers.Number
pub type Expr = expr.Expr
pub type Condition = expr.Condition
pub type Variable = expr.Variable
pub trait Operand = expr.Operand
pub type Script = script.Script
pub type Constant = script.Constant
pub type Shape = shapes.Shape
pub type Edge = shapes.Edge
pub type Fault = run.Fault

// Lets an expression begin with a fixed number, as in `fixed(100).minus(margin)`.
pub fn fixed(number: Int) -> Expr { expr.fixed(number) }

// Why a call was refused.
pub type Problem = duplicate_constant(Text)

Problem is Shown {
  fn text(self) -> Text {
    match self {
      :duplicate_constant(name) => "two constants are named {name}"
    }
  }
}

// A script, together with what it draws.
pub type Layout { source: Script, pub readonly shapes: List<Shape> }

// Runs a script.
pub fn Layout.new(take source: Script) -> Layout fails Problem | Fault {
  var names = Set<Text>(), values = List<Number>()
  for constant in source.constants {
    if names.has(constant.name) { fail Problem.duplicate_constant(constant.name) }
    names.add(constant.name)
    values.push(Number.of(constant.value) else fail Fault.out_of_range)
  }

  Layout { shapes: run.run(source, values), source }
}

// Returns the label that one of this layout's shapes was drawn with.
pub fn Layout.label(self, shape: Shape) -> Str { @source.labels[shape.label] }
