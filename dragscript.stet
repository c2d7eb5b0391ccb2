// Runs layout scripts, and turns a drag of a shape's edge into an edit of the script's constants.

pub module

import ./machine/explain
import ./machine/expr
import ./machine/numbers
import ./machine/run { Drawing }
import ./machine/script
import ./machine/shapes

pub type Number = numbers.Number
pub type Expr = expr.Expr
pub type Condition = expr.Condition
pub type Variable = expr.Variable
pub trait Operand = expr.Operand
pub type Script = script.Script
pub type Constant = script.Constant
pub type Shape = shapes.Shape
pub type Edge = shapes.Edge
pub type Fault = run.Fault

// Lets an expression begin with a fixed number, as in `fixed(100).minus(margin)`.
pub fn fixed(number: Int) -> Expr { expr.fixed(number) }

// Why a call was refused.
pub type Problem = duplicate_constant(Text) | no_such_shape(Int)

Problem is Shown {
  fn text(self) -> Text {
    match self {
      :duplicate_constant(name) => "two constants are named {name}"
      :no_such_shape(shape) => "there is no shape {shape}"
    }
  }
}

// A script, together with what it draws.
pub type Layout { source: Script, drawing: Drawing }

// Runs a script.
pub fn Layout.new(take source: Script) -> Layout fails Problem | Fault {
  var names = Set<Text>(), values = List<Number>()
  for constant in source.constants {
    if names.has(constant.name) { fail Problem.duplicate_constant(constant.name) }
    names.add(constant.name)
    values.push(Number.of(constant.value) else fail Fault.out_of_range)
  }

  Layout { drawing: run.run(source, values), source }
}

// Returns the shapes in the order in which they were drawn. Other calls name a shape by its place
// here.
pub fn Layout.shapes(self) -> [Shape] { @drawing.shapes }

// Returns the label that one of this layout's shapes was drawn with.
pub fn Layout.label(self, shape: Shape) -> Str { @source.labels[shape.label] }

// Says how an edge came from the constants, with a line for each constant and each step.
pub fn Layout.explain(self, shape: Int, edge: Edge) -> List<Text> fails Problem {
  edges = @drawing.trace.edges.get(shape) else fail Problem.no_such_shape(shape)
  explain.explain(@source, @drawing.trace, edges[Int(edge)])
}

// Returns the number of nodes in the trace, which all of the shapes share.
pub fn Layout.trace_size(self) -> Size { @drawing.trace.nodes.size }
