import random

test "rings that are each worked out from the last don't double the script every time" {
  var script = Script.new()
  var x = script.constant("x", 0), width = script.constant("width", 2000)
  for _ in 0..16 {
    script.draw("ring", x, x, width, width)
    inset = width.over(20)
    (x, width) = (x.plus(inset), width.minus(inset.times(2)))
  }

  expect script.code.size < 16 * 200
}

test "a row whose cursor is an expression doesn't repeat the whole row for each shape" {
  var script = Script.new(), x = script.constant("margin", 5)
  gap = script.constant("gap", 3)
  for i in 0..500 {
    script.draw("word", x, 0, 10 + i % 7, 9)
    x = x.plus(10 + i % 7).plus(gap)
  }

  expect script.code.size < 500 * 50
}

test "a script grows in step with the calls that build it, however they reuse expressions" (
  seed: Int,
) {
  var rng = random.new(seed), script = Script.new()
  start = script.constant("start", 1)
  is_steady = rng.chance(0.5)
  var made = List.filled(3, if is_steady { start } else { script.variable(start).get() })
  for round in 1..=150 {
    (a, b) = (made[rng.below(3)], made[rng.below(3)])
    next = if rng.chance(0.7) { a.plus(b) } else { a.over(2).max(1) }
    made[rng.below(3)] = next

    // What's made from a variable is worked out again in and after a loop, which may change it.
    match rng.below(if is_steady { 5 } else { 4 }) {
      0 => {}
      1 => _ = script.variable(next)
      2 => script.draw("dot", next, a, b, 0)
      3 => script.when(next.less_than(a), (edit s) => s.draw("dot", next, b, 0, 0))
      else => script.repeat(next, (edit s, i) => s.draw("dot", next.plus(i), b, 0, 0))
    }

    expect script.code.size < 200 * round
  }
}
