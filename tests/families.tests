// Takes expressions from one script to another, as a family of banners might.
import dragscript { Expr, Layout, Script }
import random { Rng }
import sim
import tasks

// Some of a family's constants, in any order, each with a value of its own.
fn some_constants(edit rng: Rng) -> List<(Text, Int)> {
  var constants = List.filled_by(5, i => ("c{i}", 100 * i + rng.below(100)))
  rng.shuffle(edit constants)
  constants.truncate(rng.between(1, 5))
  constants
}

fn declare(edit script: Script, constants: [(Text, Int)]) -> List<Expr> {
  constants.map(((name, value)) => script.constant(name, value))
}

// Draws a dot in the borrower, at a sum that was made with one of the lender's constants.
fn explain_borrowed(lender: [(Text, Int)], which: Int, borrower: [(Text, Int)]) -> List<Text> {
  var from = Script.new(), to = Script.new()
  sum = declare(edit from, lender)[which].plus(1)
  _ = declare(edit to, borrower)
  to.draw("dot", sum, 0, 0, 0)
  Layout.new(to).explain(0, :left)
}

test "an expression only ever stands for the constants that it names" (seed: Int) {
  var rng = random.new(seed)
  (lender, borrower) = (some_constants(edit rng), some_constants(edit rng))
  which = rng.below(lender.size)
  name = lender[which].0
  if borrower.first_where(each => each.0 == name) is some((_, value)) {
    expect explain_borrowed(lender, which, borrower)
      == ["{name} = {value}", "#1 = {name} + 1 = {value + 1}"]
  } else {
    sim.allow_panics(1)
    expect tasks.isolated(() => explain_borrowed(lender, which, borrower)) fails tasks.StopReport {
      ..,
    }
  }
}
