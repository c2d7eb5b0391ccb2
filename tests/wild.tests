// Makes random programs that no designer would write, to try the shortcuts where they're weakest:
// variables that are swapped and reset in deep blocks, and numbers at the ends of their range.
//
// Each program has a taste of its own, since one that mixed everything would seldom slide or
// repeat.
import random { Rng }
import ./model { Comparison, Program, Sign, Statement, Term }

const constant_count = 3

// `huge` is the chance that a number is near 2^30 or 2^31, and `nesting` that a term has parts.
data Taste { signs: List<Sign>, huge: F64, nesting: F64, longest_loop: Int }

pub fn wild_program(edit rng: Rng) -> Program {
  var signs: List<Sign> = [:plus, :plus, :minus]
  for sign in Sign.all {
    if rng.chance(0.3) { signs.push(sign) }
  }

  taste = Taste {
    signs,
    huge: [0.0, 0.0, 0.05, 0.2][rng.below(4)],
    nesting: [0.2, 0.4, 0.6][rng.below(3)],
    longest_loop: [3, 9, 30, 70][rng.below(4)],
  }

  var constants = List<Int>(), body = List<Statement>(), assignable = List<Bool>()
  for _ in 0..constant_count { constants.push(taste.number(edit rng)) }
  for _ in 0..rng.between(1, 3) {
    body.push(:declare(taste.term(assignable.size, 1, edit rng)))
    assignable.push(true)
  }

  body.append(taste.block(assignable, 3, edit rng))
  for local in 0..assignable.size {
    body.push(:draw("end", [:local(local), :number(0), :number(0), :number(0)]))
  }

  Program { constants, body }
}

// Returns a value to try in place of a constant's, which may be far away.
pub fn wild_value(from: Int, edit rng: Rng) -> Int {
  reach = [1, 2, 5, 12, 12, 60, 1 << 12, 1 << 25, 1 << 30, 1 << 32][rng.below(10)]
  value = if rng.chance(0.1) { huge_number(edit rng) } else { from + rng.between(-reach, reach) }
  value.clamp(-(1 << 31), (1 << 31) - 1)
}

fn huge_number(edit rng: Rng) -> Int {
  near = [1 << 25, 1 << 29, 1 << 30, (1 << 31) - 100][rng.below(4)] + rng.between(-99, 99)
  if rng.chance(0.5) { near } else { -near - 1 }
}

fn Taste.number(self, edit rng: Rng) -> Int {
  if rng.chance(@huge) { huge_number(edit rng) } else { rng.between(-3, 14) }
}

// `assignable` says, for each local in scope, whether it's a variable.
fn Taste.block(self, take assignable: List<Bool>, depth: Int, edit rng: Rng) -> List<Statement> {
  var body = List<Statement>()
  for _ in 0..rng.between(1, 4) {
    locals = assignable.size
    local = rng.below(locals)
    match rng.below(if depth > 0 { 10 } else { 6 }) {
      0 => {
        body.push(:declare(@term(locals, 2, edit rng)))
        assignable.push(true)
      }
      1 if assignable[local] => body.push(:assign(local, @term(locals, 2, edit rng)))
      2 | 3 if assignable[local] => {
        body.push(:assign(local, :binary(:plus, :local(local), @term(locals, 1, edit rng))))
      }
      1..=5 => body.push(@draw(locals, edit rng))
      6 | 7 => {
        count: Term = if rng.chance(0.3) {
          :binary(:min, @term(locals, 1, edit rng), :number(@longest_loop))
        } else if rng.chance(0.2) {
          @term(locals, 0, edit rng)
        } else {
          :number(rng.below(@longest_loop + 1))
        }

        body.push(:repeat(count, @block(assignable + [false], depth - 1, edit rng)))
      }
      else => {
        (a, b) = (@term(locals, 1, edit rng), @term(locals, 1, edit rng))
        yes = @block(assignable, depth - 1, edit rng)
        no = if rng.chance(0.5) { [] } else { @block(assignable, depth - 1, edit rng) }
        body.push(:either(Comparison.all[rng.below(4)], a, b, yes, no))
      }
    }
  }

  body
}

fn Taste.draw(self, locals: Int, edit rng: Rng) -> Statement {
  var terms: List<Term> = [@term(locals, 2, edit rng), @term(locals, 1, edit rng)]
  for _ in 0..2 {
    terms.push(match rng.below(8) {
      0 => :binary(:plus, :number(60), @term(locals, 1, edit rng))
      1 => :binary(:minus, :number(200), @term(locals, 0, edit rng))
      else => :number(rng.below(4))
    })
  }

  :draw(if rng.chance(0.8) { "box" } else { "text" }, terms)
}

fn Taste.term(self, locals: Int, depth: Int, edit rng: Rng) -> Term {
  if depth > 0 and rng.chance(@nesting) {
    sign = @signs[rng.below(@signs.size)]
    return :binary(sign, @term(locals, depth - 1, edit rng), @term(locals, depth - 1, edit rng))
  }

  if locals > 0 and rng.chance(0.45) { return :local(rng.below(locals)) }
  if rng.chance(0.5) { :constant(rng.below(constant_count)) } else { :number(@number(edit rng)) }
}
