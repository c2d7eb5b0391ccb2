import ../machine/expr { Expr, fixed }
import ../machine/run { run }
import ../machine/script { Script }
import ../machine/tracer { trace_along }
import ./formula { formulas_for }

fn formula_of(start: Number, build: fn(edit Script, Expr) -> Expr) -> Formula {
  var script = Script.new()
  x = script.constant("x", start)
  edge = build(edit script, x)
  script.draw("dot", edge, 0, 0, 0)
  traced = trace_along(script, run(script, [start]).path)
  formulas_for(traced, [start], [false], traced.edges[0][0])[0]
}

// Lists up to four answers, and then how the search ended, if it did.
fn answers(formula: Formula, start: Number, target: Int, max_windows: Size = 2000) -> Text {
  var search = Search.new(), bands = Bands.new(start, Number(smallest)), found = List<Text>()
  search.begin(bands, target, max_windows)
  while found.size < 4 {
    match search.next(formula, edit bands) {
      :value(value) => found.push("{value}")
      :no_more => return found.join(" ") + "."
      :gave_up => return found.join(" ") + "?"
    }
  }

  found.join(" ")
}

fn solve(start: Number, target: Int, build: fn(Expr) -> Expr) -> Text {
  answers(formula_of(start, (edit _, x) => build(x)), start, target)
}

test "a multiple has one answer or none" {
  expect solve(5, 610, x => x.times(3).plus(10)) == "200."
  expect solve(5, 611, x => x.times(3).plus(10)) == "."
  expect solve(5, 1, x => x.minus(x)) == "."
}

test "the answers of a division come nearest first" {
  expect solve(600, 100, x => x.over(3)) == "302 301 300."
  expect solve(6, 100, x => x.over(3)) == "300 301 302."
  expect solve(4, 40, x => fixed(600).over(x)) == "15."
  expect solve(4, -600, x => fixed(600).over(x)) == "-1."
}

test "a constant may be used more than once" {
  expect solve(80, 350, x => fixed(600).minus(x).over(2).plus(x)) == "100 101."
  expect solve(80, 301, x => fixed(600).minus(x).over(2).plus(x.over(2))) == "."
  expect solve(3, 1_000_000, x => x.times(x)) == "1000 -1000."
  expect solve(0, 49, x => x.times(x)) == "-7 7."
  expect solve(37, 120, x => x.minus(x.mod(8))) == "120 121 122 123"
  expect solve(37, 121, x => x.minus(x.mod(8))) == "."
}

test "limits and remainders have many answers" {
  expect solve(100, 500, x => x.min(500)) == "500 501 502 503"
  expect solve(100, 501, x => x.min(500)) == "."
  expect solve(100, 3, x => x.mod(10)) == "103 93 113 83"
}

test "the ends of the range are reached, and not passed" {
  expect solve(Number(smallest), largest, x => x) == "{largest}."
  expect solve(Number(largest), smallest, x => x) == "{smallest}."
  expect solve(0, each(largest + 1, Int.min_value(), Int.max_value()), x => x) == "."
}

test "a search that can't settle the question says so" {
  expect solve(100, 3, x => x.times(2).mod(10)) == "?"
}

test "a long chain of sums is solved in three windows" {
  formula = formula_of(2, (edit script, gap) => {
    cursor = script.variable(7)
    script.repeat(10_000, (edit body, _) => body.assign(cursor, cursor.get().plus(gap).plus(1)))
    cursor.get()
  })

  expect answers(formula, 2, 50_007, max_windows: 3) == "4."
}

test "a chain whose scale is too large to fold is still solved" {
  expect solve(0, 0, x => x.times(100_000).times(100_000)) == "0."
  expect solve(70_000, 100_000, x => x.minus(70_000).times(100_000)) == "70001."
}

test "a line's crossing is what a search would find, without giving up" (
  start: Number,
  scale: Number,
  offset: Number,
  target: Number,
) {
  if scale == 0 { return }
  formula = formula_of(0, (edit _, x) => x.times(Int(scale)).plus(Int(offset)))
  for goal in [Int(target), Int(offset) + 3 * Int(scale)] {
    expected = if formula.crossing(goal) is some(value) { "{value}." } else { "." }
    expect answers(formula, start, goal, enough_for_a_line) == expected
  }
}
