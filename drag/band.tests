import random { Rng }

// Numbers of every size, with the ends of the range now and then.
fn any_number(edit rng: Rng) -> Number {
  if rng.chance(0.05) { return Number([smallest, largest, 0, -1][rng.below(4)]) }
  limit = 1 << [2, 4, 4, 10, 20, 30][rng.below(6)]
  Number(rng.between(-limit, limit))
}

test "a band never rules out a value that the constant really gives" (seed: Int) {
  var rng = random.new(seed)
  for _ in 0..40 {
    value = any_number(edit rng)
    window = Range {
      least: max(value - Int(any_number(edit rng)).abs(), smallest),
      most: min(value + Int(any_number(edit rng)).abs(), largest),
    }

    // Each step combines two earlier ones, both as numbers and as bands.
    var steps: List<(Number, Band)> = [(value, Band.sweep(window))]
    for _ in 0..12 {
      other = any_number(edit rng)
      steps.push((other, Band.fixed(other)))
      (a, a_band) = steps[rng.below(steps.size)]
      (b, b_band) = steps[rng.below(steps.size)]
      op = Op.all[rng.below(Op.all.size)]
      exact = op.apply(a, b) else continue
      band = try a_band.apply(op, b_band)
      expect (try band.narrow(window, exact)).has(value)
      steps.push((exact, band))
    }
  }
}

const everything = Range { least: smallest, most: largest }

test "a straight line is solved in one step" {
  band = try Band.sweep(everything).stretched(3, 10)
  expect band.narrow(everything, 610) == Range { least: 200, most: 200 }
  expect band.narrow(everything, 611) is none
}

test "slopes cancel, so the middle of a centered box is seen to stay put" {
  logo = Band.sweep(everything)
  left = try (try Band.fixed(600).apply(:subtract, logo)).apply(:divide, Band.fixed(2))
  middle = try left.apply(:add, try logo.apply(:divide, Band.fixed(2)))
  expect middle.range == Range { least: 299, most: 300 }
}

test "a band that always faults is none" {
  small = Band.sweep(Range { least: 1, most: 9 })
  expect small.apply(each(Op.divide, Op.remainder), Band.fixed(0)) is none
  expect small.apply(:add, Band.fixed(Number(largest))) is none
}

test "rounding doesn't lose an answer, though 11.0 / 696.0 * 696.0 isn't 11" {
  window = Range { least: 0, most: 696 }
  expect Band.sweep(window).narrow(window, 11) == Range { least: 11, most: 11 }
}
