// Makes random programs in which a constant chooses what's drawn, but seldom how many shapes. Other
// random programs rarely trade one shape for another.
import random { Rng }
import ./model { Comparison, Program, Statement, Term }

const constant_count = 2

pub fn trading_program(edit rng: Rng) -> Program {
  var constants = List<Int>(), body = List<Statement>()
  for _ in 0..constant_count { constants.push(rng.between(1, 12)) }
  for _ in 0..rng.between(1, 2) { body.append(random_trade(edit rng)) }
  body.extend(random_draws(1, 0, edit rng))
  Program { constants, body }
}

fn random_trade(edit rng: Rng) -> List<Statement> {
  n = Term.constant(rng.below(constant_count))
  limit = Term.number(rng.between(1, 14))
  size = rng.between(1, 3)
  match rng.below(5) {
    // What's left out before some shapes is made up for after them.
    0 => {
      first: List<Statement> = [:either(:less, n, limit, random_draws(size, 0, edit rng), [])]
      between = random_draws(rng.below(3), 0, edit rng)
      first + between + [:either(:less, n, limit, [], random_draws(size, 0, edit rng))]
    }
    // One loop gains the passes that another loses.
    1 => {
      loops: List<Statement> = [
        :repeat(n, random_draws(size, 1, edit rng)),
        :repeat(:binary(:minus, :number(30), n), random_draws(size, 1, edit rng)),
      ]

      if rng.chance(0.5) { loops } else { [:either(:less, :number(0), limit, loops, [])] }
    }
    2 => [random_choice(n, limit, 0, edit rng)]
    // Each pass chooses, in a loop that's long enough to skip passes.
    else => {
      pass = Term.local(0)
      (a, b) = match rng.below(4) {
        0 => (pass, Term.binary(:times, n, :number(rng.between(1, 6))))
        1 => (Term.binary(:mod, pass, n), Term.number(1))
        2 => (Term.binary(:mod, pass, limit), n)
        else => (pass, Term.binary(:minus, :number(60), n))
      }

      choice: List<Statement> = [random_choice(a, b, 1, edit rng)]
      [:repeat(:number(rng.between(20, 70)), choice + random_draws(rng.below(2), 1, edit rng))]
    }
  }
}

// Both sides draw as many shapes.
fn random_choice(a: Term, b: Term, loops: Int, edit rng: Rng) -> Statement {
  size = rng.between(1, 2)
  comparison = Comparison.all[rng.below(4)]
  :either(
    comparison,
    a,
    b,
    random_draws(size, loops, edit rng),
    random_draws(size, loops, edit rng),
  )
}

// Each shape is placed by a constant, and those in a loop make a column.
fn random_draws(count: Int, loops: Int, edit rng: Rng) -> List<Statement> {
  var draws = List<Statement>()
  for _ in 0..count {
    x = Term.constant(rng.below(constant_count))
    y = if loops > 0 { Term.binary(:plus, x, :local(0)) } else { Term.binary(:times, x, x) }
    draws.push(:draw(if rng.chance(0.7) { "box" } else { "text" }, [x, y, :number(1), :number(1)]))
  }

  draws
}
