// Compares the package with the plain model, on programs that use long expressions many times.
import dragscript { Expr, Fault, Layout, Script, fixed }
import random { Rng }
import ./helpers { all_drawn, picture, values }
import ./model { Comparison, Program, Sign, Statement, Term }

const constant_count = 2

// The first locals are variables, and any others are pass numbers.
const variable_count = 2

fn short_term(locals: Int, edit rng: Rng) -> Term {
  if locals > 0 and rng.chance(0.2) { return :local(rng.below(locals)) }
  if rng.chance(0.5) { :constant(rng.below(constant_count)) } else { :number(rng.between(1, 9)) }
}

// Grows a term on either side, until it's long enough to have a part or two.
fn longer(take start: Term, locals: Int, edit rng: Rng) -> Term {
  var term = start
  for _ in 0..rng.between(10, 36) {
    sign: Sign = [Sign.plus, :plus, :minus][rng.below(3)]
    other = short_term(locals, edit rng)
    term = if rng.chance(0.5) { :binary(sign, term, other) } else { :binary(sign, other, term) }
  }

  :binary(:mod, term, :number(1009))
}

// `terms` are those that the blocks around it have made.
fn reusing_block(
  take terms: List<Term>,
  locals: Int,
  depth: Int,
  edit rng: Rng,
) -> List<Statement> {
  var body = List<Statement>()
  if rng.chance(0.5) {
    terms.push(longer(terms[rng.below(terms.size)], locals, edit rng))
  }

  for _ in 0..rng.between(1, 5) {
    (a, b) = (terms[rng.below(terms.size)], terms[rng.below(terms.size)])
    body.push(match rng.below(if depth > 0 { 6 } else { 3 }) {
      0 => :assign(rng.below(variable_count), a)
      1 | 2 => :draw("box", [:binary(:minus, a, b), a, :number(1), b])
      3 => :repeat(
        :binary(:mod, a, :number(4)),
        reusing_block(terms, locals + 1, depth - 1, edit rng),
      )
      else => {
        yes = reusing_block(terms, locals, depth - 1, edit rng)
        no = reusing_block(terms, locals, depth - 1, edit rng)
        :either(Comparison.all[rng.below(4)], a, b, yes, no)
      }
    })
  }

  body
}

fn reusing_program(edit rng: Rng) -> Program {
  var body = List.filled_by(variable_count, i => Statement.declare(:number(i)))
  terms = [0, variable_count].map(locals => longer(:number(1), locals, edit rng))
  body.append(reusing_block(terms, variable_count, 2, edit rng))
  body.push(:draw("end", [terms[0], terms[1], :number(0), :number(0)]))
  Program { constants: List.filled_by(constant_count, _ => rng.below(50)), body }
}

test "a long expression has the model's value at every use, and so do its edits" (seed: Int) {
  var rng = random.new(seed)
  program = reusing_program(edit rng)
  layout = Layout.new(program.script())
  expect model.draw(program.body, program.constants)?.shapes == all_drawn(layout)

  var drag = layout.grab(layout.shapes().size - 1, :left)
  for offer in drag.move_to(drag.grip.from.left + 6).edits {
    var applied = copy layout
    applied.apply(offer)
    expect model.draw(program.body, values(applied))?.shapes == all_drawn(applied)
  }
}

fn lengthened(take start: Expr) -> Expr {
  var expr = start
  for _ in 0..40 { expr = expr.plus(0) }
  expr
}

test "long expressions that differ in one step are kept apart" {
  var script = Script.new()
  (a, b) = (script.constant("a", 3), script.constant("b", 4))
  (u, v) = (script.variable(5).get(), script.variable(6).get())
  for x in [a, b, u, v, fixed(0), fixed(1), a.plus(b), a.minus(b), b.minus(a)] {
    script.draw("dot", lengthened(x), 0, 0, 0)
  }

  expect Layout.new(script).shapes().map(shape => Int(shape.left)) == [3, 4, 5, 6, 0, 1, 7, -1, 1]
}

test "a long expression only faults where it's used" {
  var script = Script.new()
  n = script.constant("n", 0)
  share = lengthened(fixed(600).over(n))
  script.when(n.greater_than(0), (edit s) => s.draw("column", 0, 0, share, 9))
  expect picture(Layout.new(script)).is_empty()

  script.draw("column", 0, 0, share, 9)
  expect Layout.new(script) fails Fault.division_by_zero
}
