import random
import ../machine/numbers { largest, smallest }
import ../machine/run { run }
import ../machine/tracer { trace_along }
import ../tests/generate { random_program }
import ../tests/wild { wild_program, wild_value }

// The proof that the search misses nothing takes this for granted.
test "a formula's band leaves in each value that gives the edge" (seed: Int) {
  var rng = random.new(seed), scratch = Terms.new(), terms = List<Number>()
  program = if rng.chance(0.5) { random_program(edit rng) } else { wild_program(edit rng) }
  script = program.script()
  constants = program.constants.map(value => Number(value))
  trace = trace_along(script, (run(script, constants) catch _ { return }).path)
  for _ in 0..4 {
    root = trace.edges[rng.below(trace.edges.size)][rng.below(4)]
    for formula in formulas_for(trace, constants, constants.map(_ => false), root) {
      for _ in 0..6 {
        value = wild_value(constants[formula.constant], edit rng)
        edge = formula.at(Number(value), edit terms) else continue
        window = Range {
          least: max(value - wild_value(0, edit rng).abs() * rng.below(2), smallest),
          most: min(value + wild_value(0, edit rng).abs() * rng.below(2), largest),
        }

        band = try formula.band(window, edit scratch)
        expect (try band.narrow(window, edge)).has(value)
      }
    }
  }
}
