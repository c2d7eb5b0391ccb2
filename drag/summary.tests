import random { Rng }
import ../machine/numbers { largest, smallest }
import ../tests/wild { wild_value }
import ./band { Range }
import ./formula { Step }

// Builds a formula. Its numbers are small, but for a few that may be of any size.
data Draft { steps: List<Step> = [], wildness: F64 }

fn Draft.number(self, edit rng: Rng) -> Number {
  Number(if rng.chance(@wildness) { wild_value(0, edit rng) } else { rng.between(-12, 40) })
}

fn Draft.any_of(self, term: u32, edit rng: Rng) -> Linear {
  scale = if rng.chance(0.2) { @number(edit rng) } else { Number(rng.below(2)) }
  Linear { term, scale, offset: @number(edit rng) }
}

fn Draft.push(edit self, op: Op, left: Linear, right: Linear) -> Linear {
  @steps.push(Step { op, left, right })
  Linear { term: u32(@steps.size), scale: 1, offset: 0 }
}

// Wraps a cursor by a remainder, and adds up its quotients, each perhaps times a height.
fn any_wrapping(edit rng: Rng) -> (List<Step>, Linear) {
  var draft = Draft { wildness: [0.0, 0.1, 0.3][rng.below(3)] }
  [start, stride, divisor, height] =
    List.filled_by(4, _ => draft.any_of(0, edit rng)) else panic("there are four")
  var x = start, y = draft.any_of(0, edit rng)
  for _ in 0..rng.between(10, 60) {
    next = draft.push(:add, x, if rng.chance(0.9) { stride } else { draft.any_of(0, edit rng) })
    row = if rng.chance(0.98) { divisor } else { draft.any_of(0, edit rng) }
    var wraps = draft.push(:divide, next, row)
    if rng.chance(0.05) { wraps = draft.any_of(wraps.term, edit rng) }
    (a, b) = if rng.chance(0.95) { (wraps, height) } else { (height, wraps) }
    y = draft.push(:add, y, draft.push(:multiply, a, b))
    x = draft.push(:remainder, next, row)
    if rng.chance(0.02) { x = draft.any_of(x.term, edit rng) }
  }

  (draft.steps, if rng.chance(0.8) { y } else { x })
}

// Adds up sizes, of which there are a few kinds, and now and then does something else to the sum.
fn any_sum(edit rng: Rng) -> (List<Step>, Linear) {
  var draft = Draft { wildness: [0.0, 0.0, 0.1, 0.3][rng.below(4)] }
  kinds = List.filled_by(rng.between(1, 3), _ => Step {
    op: Op.all[rng.below(7)],
    left: draft.any_of(0, edit rng),
    right: draft.any_of(0, edit rng),
  })

  var sum = draft.any_of(0, edit rng)
  for _ in 0..rng.between(10, 60) {
    Step { op, left, right } = kinds[rng.below(kinds.size)]
    size = draft.push(op, left, right)
    sum = if rng.chance(0.05) {
      draft.push(Op.all[rng.below(7)], sum, draft.any_of(size.term, edit rng))
    } else {
      draft.push(if rng.chance(0.7) { :add } else { :subtract }, sum, size)
    }
  }

  (draft.steps, sum)
}

fn value_of(linear: Linear, terms: [Number]) -> Number? {
  Number.of(Int(linear.scale) * terms[linear.term] + linear.offset)
}

fn answer_at(steps: [Step], answer: Linear, constant: Number) -> Number? {
  var terms: List<Number> = [constant]
  for step in steps {
    terms.push(try step.op.apply(try value_of(step.left, terms), try value_of(step.right, terms)))
  }

  value_of(answer, terms)
}

test "a summary gives its formula's answer at a value, and leaves it in for a window" (seed: Int) {
  var rng = random.new(seed), terms = List<Band>()
  is_sum = each(true, false)
  for _ in 0..5 {
    (steps, answer) = if is_sum { any_sum(edit rng) } else { any_wrapping(edit rng) }
    summary = summarize(Reduction { steps, answer }, work: steps.size) else continue
    for _ in 0..10 {
      value = wild_value(0, edit rng)
      edge = answer_at(steps, answer, Number(value)) else continue
      exact = try (summary.band(Band.fixed(Number(value)), edit terms) catch _ { continue })
      expect exact.range == Range { least: edge, most: edge }

      window = Range {
        least: max(value - wild_value(0, edit rng).abs(), smallest),
        most: min(value + wild_value(0, edit rng).abs(), largest),
      }

      band = try (summary.band(Band.sweep(window), edit terms) catch _ { continue })
      expect (try band.narrow(window, edge)).has(value)
    }
  }
}

test "a sum may fit though its multiples don't" {
  var draft = Draft { wildness: 0.0 }, terms = List<Band>()
  (x, two) = (Linear { term: 0, scale: 1, offset: 0 }, Linear { term: 0, scale: 0, offset: 2 })
  var sum = two
  for _ in 0..20 {
    sum = draft.push(:add, sum, draft.push(:max, x, two))
    sum = draft.push(:subtract, sum, draft.push(:max, two, x))
  }

  summary = try summarize(Reduction { steps: draft.steps, answer: sum }, work: draft.steps.size)
  expect (try summary.band(Band.fixed(2_000_000_000), edit terms)).range
    == Range { least: 2, most: 2 }
}
