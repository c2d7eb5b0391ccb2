// Makes random programs. They have few constants, so that shapes share them, and one expression
// often uses a constant twice.
import random { Rng }
import ./model { Comparison, Program, Sign, Statement, Term }

const constant_count = 4

pub fn random_program(edit rng: Rng) -> Program {
  var constants = List<Int>()
  for _ in 0..constant_count { constants.push(rng.between(-3, 30)) }
  var body = random_block(edit rng, [], 2)
  body.push(random_draw(edit rng, 0))
  Program { constants, body }
}

// `assignable` says, for each local in scope, whether it's a variable.
fn random_block(edit rng: Rng, take assignable: List<Bool>, depth: Int) -> List<Statement> {
  var body = List<Statement>()
  for _ in 0..rng.between(1, 2 + depth) {
    locals = assignable.size
    kind = rng.below(if depth > 0 { 7 } else { 4 })
    if kind == 0 {
      body.push(:declare(random_term(edit rng, locals, 2)))
      assignable.push(true)
    } else if kind == 1 and assignable.find(true) is some(local) {
      body.push(:assign(local, :binary(:plus, :local(local), random_term(edit rng, locals, 1))))
    } else if kind <= 3 {
      body.push(random_draw(edit rng, locals))
    } else if kind <= 5 {
      count = Term.binary(:over, random_term(edit rng, locals, 0), :number(rng.between(3, 8)))
      body.push(:repeat(count, random_block(edit rng, assignable + [false], depth - 1)))
    } else {
      comparison = Comparison.all[rng.below(4)]
      a = random_term(edit rng, locals, 1)
      b = random_term(edit rng, locals, 1)
      yes = random_block(edit rng, assignable, depth - 1)
      no = random_block(edit rng, assignable, depth - 1)
      body.push(:either(comparison, a, b, yes, no))
    }
  }

  body
}

fn random_draw(edit rng: Rng, locals: Int) -> Statement {
  var terms = List<Term>()
  for _ in 0..2 { terms.push(random_term(edit rng, locals, 3)) }
  for _ in 0..2 {
    // Most sizes are kept from going negative, or few programs would run.
    size = random_term(edit rng, locals, 1)
    terms.push(if rng.chance(0.85) { :binary(:max, size, :number(0)) } else { size })
  }

  :draw(if rng.chance(0.8) { "box" } else { "text" }, terms)
}

const signs: List<Sign> = [
  :plus,
  :plus,
  :plus,
  :minus,
  :minus,
  :times,
  :over,
  :over,
  :mod,
  :min,
  :max,
]

fn random_term(edit rng: Rng, locals: Int, depth: Int) -> Term {
  if depth > 0 and rng.chance(0.65) {
    sign = signs[rng.below(signs.size)]
    left = random_term(edit rng, locals, depth - 1)
    if sign is :over | :mod and rng.chance(0.7) {
      return :binary(sign, left, :number([2, 2, 3, 10, -4][rng.below(5)]))
    }

    return :binary(sign, left, random_term(edit rng, locals, depth - 1))
  }

  if locals > 0 and rng.chance(0.3) { return :local(rng.below(locals)) }
  if rng.chance(0.7) { return :constant(rng.below(constant_count)) }
  :number(if rng.chance(0.03) { 100_000_000 } else { rng.between(-4, 12) })
}
