import random
import ../machine/expr { fixed }
import ../machine/numbers { largest, smallest }
import ../machine/run { run }
import ../machine/script { Script }
import ../machine/tracer { trace_along }
import ../tests/generate { random_program }
import ../tests/helpers { as_numbers, numbers_of }
import ../tests/patterns { random_script }
import ../tests/wild { wild_program, wild_value }

// The proof that the search misses nothing takes this for granted.
test "a formula's band leaves in each value that gives the edge" (seed: Int) {
  var rng = random.new(seed), scratch = Terms.new(), terms = List<Number>()
  program = if rng.chance(0.5) { random_program(edit rng) } else { wild_program(edit rng) }
  script = program.script()
  constants = as_numbers(program.constants)
  trace = trace_along(script, (run(script, constants) catch _ { return }).path)
  for _ in 0..4 {
    root = trace.edges[rng.below(trace.edges.size)][rng.below(4)]
    for formula in formulas_for(trace, constants, constants.map(_ => false), root) {
      :reduced(reduction) = formula.body else panic("only a pair's steps are put off")
      for _ in 0..6 {
        value = wild_value(constants[formula.constant], edit rng)
        edge = reduction.at(Number(value), edit terms) else continue
        window = Range {
          least: max(value - wild_value(0, edit rng).abs() * rng.below(2), smallest),
          most: min(value + wild_value(0, edit rng).abs() * rng.below(2), largest),
        }

        band = try formula.band(window, edit scratch)
        expect (try band.narrow(window, edge)).has(value)
      }
    }
  }
}

// Returns the most terms that any formula for the last shape's top works out, for a small window.
fn most_terms(script: Script) -> Int {
  constants = numbers_of(script.constants)
  trace = trace_along(script, run(script, constants).path)
  root = trace.edges[trace.edges.size - 1][1]
  var most = 0
  for formula in formulas_for(trace, constants, constants.map(_ => false), root) {
    var scratch = Terms.new()
    start = constants[formula.constant]
    _ = formula.band(Range { least: start, most: start + 9 }, edit scratch)
    most = max(most, scratch.bands.size)
  }

  most
}

// A search looks at thousands of windows for each constant, so each has to be cheap.
test "a window's work follows how many different sizes are added up, and not how many shapes" (
  seed: Int,
) {
  var rng = random.new(seed), script = Script.new(), total = fixed(0)
  page = script.constant("page", rng.between(500, 9_000))
  gap = script.constant("gap", rng.below(9))
  kinds = rng.between(1, 4)
  weights = List.filled_by(100, i => script.constant("w{i}", 5 + rng.below(kinds)))
  for weight in weights { total = total.plus(weight) }
  (sum, y, way) = (script.variable(total), script.variable(gap), rng.below(5))
  for weight in weights {
    share = page.times(weight).over(sum)
    size = match way {
      0 => share
      1 => share.max(gap).plus(gap)
      2 => page.over(sum).times(weight).plus(page.mod(sum).min(weight))
      3 => weight.times(page).over(1000).plus(gap.over(3))
      else => share.times(2).minus(share.over(2))
    }

    script.draw("row", 0, y, 9, size)
    script.assign(y, y.get().plus(size))
  }

  expect most_terms(script) <= 20
}

// What an ancestry's own node comes to with other values of the constants, unless that faults.
fn node_at(ancestry: Ancestry, constants: [Number]) -> Number? {
  var values = copy ancestry.values
  for at, id in ancestry.ids {
    if id < constants.size { values[at] = constants[id] }
  }

  for link in ancestry.links {
    values[link.at] = try link.op.apply(values[link.left], values[link.right])
  }

  values.last()
}

test "a summary for two constants gives what their trace does" (seed: Int) {
  var rng = random.new(seed), terms = List<Band>()
  script = if rng.chance(0.7) { random_script(edit rng) } else { wild_program(edit rng).script() }
  starts = numbers_of(script.constants)
  trace = trace_along(script, (run(script, starts) catch _ { return }).path)
  for _ in 0..12 {
    ancestry = trace.ancestry(trace.edges[rng.below(trace.edges.size)][rng.below(4)], starts)
    used = ancestry.ids.filter(id => id < starts.size)
    if used.size < 2 { continue }
    pair = rng.sample(used, 2)
    found = summary_for_pair(ancestry, pair[0], pair[1]) else continue
    for _ in 0..6 {
      var constants = copy starts
      for id in pair { constants[id] = Number(wild_value(starts[id], edit rng)) }
      edge = node_at(ancestry, constants) else continue
      summary = found.given(constants[pair[1]]) else continue
      value = constants[pair[0]]
      band = try (summary.band(Band.fixed(value), edit terms) catch _ { continue })
      expect band.range == Range { least: edge, most: edge }
      if summary.line() is some(line) { expect straight(pair[0], line).crossing(edge) == value }
    }
  }
}

test "a window's work doesn't grow with the tiles that wrap by a remainder" (seed: Int) {
  var rng = random.new(seed), script = Script.new()
  (margin, gap) = (script.constant("margin", rng.below(30)), script.constant("gap", rng.below(9)))
  size = script.constant("size", rng.between(5, 60))
  row = script.constant("row", rng.between(100, 900)).minus(margin.times(rng.below(3)))
  (x, y) = (script.variable(margin), script.variable(script.constant("top", 10)))
  (is_uneven, is_indented, way) = (rng.chance(0.5), rng.chance(0.5), rng.below(3))
  script.repeat(200, (edit s, i) => {
    width = if is_uneven { size.plus(i.times(7).mod(23)) } else { size }
    s.draw("tile", x, y, width, size)
    indent = if is_indented { margin } else { fixed(0) }
    next = x.get().minus(indent).plus(width).plus(gap)
    drop = match way {
      0 => next.over(row).times(size.plus(gap))
      1 => size.times(next.over(row)).plus(gap.times(next.over(row)))
      else => next.over(row).times(40)
    }

    s.assign(y, y.get().plus(drop))
    s.assign(x, indent.plus(next.mod(row)))
  })

  expect most_terms(script) <= 20
}
