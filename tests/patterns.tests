// Makes random scripts out of the patterns that real layouts use: cursors, rows that wrap, grids,
// and columns that are balanced. Their loops are long enough to repeat themselves, and some of
// their numbers are near a fault.
import dragscript { Condition, Expr, Script, Variable, fixed }
import random { Rng }

// `numbers` has the constants, and then each pass number and variable that's in scope.
data Scope { numbers: List<Expr>, variables: List<Variable> = [] }

const constant_count = 6

pub fn random_script(edit rng: Rng) -> Script {
  var script = Script.new(if rng.chance(0.2) { Size(rng.between(20, 150)) } else { 1500 })
  var scope = Scope { numbers: [] }
  for n in 0..constant_count {
    value = if n == 0 { rng.between(30, 150) } else { rng.between(0, 14) }
    scope.numbers.push(script.constant("{n}", value, is_locked: rng.chance(0.1)))
  }

  _ = add_variable(edit script, edit scope, edit rng)
  for _ in 0..rng.between(2, 6) { add_statement(edit script, edit scope, 2, edit rng) }
  add_draw(edit script, scope, edit rng)
  script
}

fn add_block(edit script: Script, take scope: Scope, depth: Int, edit rng: Rng) {
  for _ in 0..rng.between(1, 3) { add_statement(edit script, edit scope, depth, edit rng) }
}

fn add_statement(edit script: Script, edit scope: Scope, depth: Int, edit rng: Rng) {
  match rng.below(if depth > 0 { 13 } else { 6 }) {
    0 => _ = add_variable(edit script, edit scope, edit rng)
    1 => {
      cursor = scope.variable(edit rng)
      script.assign(cursor, cursor.get().plus(scope.size(edit rng)))
    }
    2 => script.assign(scope.variable(edit rng), scope.term(1, edit rng))
    3..=5 => add_draw(edit script, scope, edit rng)
    6 | 7 => script.repeat(scope.count(depth, edit rng), (edit s, pass) => {
      add_block(edit s, Scope { ..scope, numbers: scope.numbers + [pass] }, depth - 1, edit rng)
    })
    8 => script.when(
      scope.condition(edit rng),
      (edit s) => add_block(edit s, scope, depth - 1, edit rng),
    )
    9 => {
      var other = random.new(rng.below(1 << 30))
      script.either(
        scope.condition(edit rng),
        (edit s) => add_block(edit s, scope, depth - 1, edit rng),
        (edit s) => add_block(edit s, scope, depth - 1, edit other),
      )
    }
    10 => add_tiles(edit script, edit scope, depth, edit rng)
    11 => add_grid(edit script, scope, depth, edit rng)
    else => add_wall(edit script, edit scope, depth, edit rng)
  }
}

fn add_variable(edit script: Script, edit scope: Scope, edit rng: Rng) -> Variable {
  variable = script.variable(scope.term(1, edit rng))
  scope.variables.push(variable)
  scope.numbers.push(variable.get())
  variable
}

fn add_draw(edit script: Script, scope: Scope, edit rng: Rng) {
  label = if rng.chance(0.8) { "box" } else { "text" }
  (x, y) = (scope.term(2, edit rng), scope.term(1, edit rng))
  script.draw(label, x, y, scope.size(edit rng), scope.size(edit rng))
}

fn add_tiles(edit script: Script, edit scope: Scope, depth: Int, edit rng: Rng) {
  y = scope.variable(edit rng)
  (margin, width) = (scope.constant(edit rng), scope.size(edit rng))
  x = add_variable(edit script, edit scope, edit rng)
  script.repeat(scope.count(depth, edit rng), (edit row, _) => {
    row.when(x.get().plus(width).greater_than(scope.numbers[0]), (edit s) => {
      s.assign(x, margin)
      s.assign(y, y.get().plus(scope.size(edit rng)))
    })

    row.draw("box", x, y, width, scope.size(edit rng))
    if rng.chance(0.3) { add_block(edit row, scope, depth - 1, edit rng) }
    row.assign(x, x.get().plus(width).plus(scope.constant(edit rng)))
  })
}

fn add_grid(edit script: Script, scope: Scope, depth: Int, edit rng: Rng) {
  pitch = scope.size(edit rng).plus(6)
  columns = scope.numbers[0].over(pitch)
  top = scope.term(0, edit rng)
  script.repeat(scope.count(depth, edit rng), (edit s, i) => {
    y = top.plus(i.over(columns).times(pitch))
    s.draw("box", i.mod(columns).times(pitch), y, scope.size(edit rng), 5)
  })
}

fn add_wall(edit script: Script, edit scope: Scope, depth: Int, edit rng: Rng) {
  first = add_variable(edit script, edit scope, edit rng)
  second = script.variable(first)
  script.repeat(scope.count(depth, edit rng), (edit wall, i) => {
    height = scope.size(edit rng).plus(i.times(5).mod(3))
    if rng.chance(0.4) {
      top = wall.variable(first.get().min(second))
      wall.draw("box", 0, top, 9, height)
      wall.assign(second, first.get().max(second))
      wall.assign(first, top.get().plus(height))
    } else {
      x = scope.constant(edit rng)
      wall.either(
        second.get().less_than(first),
        (edit s) => add_card(edit s, x, second, height),
        (edit s) => add_card(edit s, fixed(0), first, height),
      )
    }
  })
}

fn add_card(edit script: Script, x: Expr, column: Variable, height: Expr) {
  script.draw("box", x, column, 9, height)
  script.assign(column, column.get().plus(height))
}

fn Scope.variable(self, edit rng: Rng) -> Variable { @variables[rng.below(@variables.size)] }
fn Scope.constant(self, edit rng: Rng) -> Expr { @numbers[rng.between(1, constant_count - 1)] }

// Sizes seldom start out negative, or few scripts would run.
fn Scope.size(self, edit rng: Rng) -> Expr {
  match rng.below(12) {
    0 => @term(1, edit rng).max(0)
    1 => fixed(40).minus(@numbers[rng.between(1, @numbers.size - 1)])
    2..=4 => fixed(rng.below(9))
    else => @constant(edit rng)
  }
}

fn Scope.count(self, depth: Int, edit rng: Rng) -> Expr {
  match rng.below(6) {
    0 => @constant(edit rng).minus(2)
    1 => @term(0, edit rng).mod(20)
    else => fixed(rng.below(if depth > 1 { 45 } else { 14 }))
  }
}

fn Scope.condition(self, edit rng: Rng) -> Condition {
  (a, b) = (@term(1, edit rng), @term(1, edit rng))
  test = if rng.chance(0.8) { a.less_than(b) } else { a.equal_to(b) }
  if rng.chance(0.3) { test.negated() } else { test }
}

fn Scope.term(self, depth: Int, edit rng: Rng) -> Expr {
  if depth == 0 or rng.chance(0.3) {
    if rng.chance(0.012) {
      return fixed(
        [1 << 29, (1 << 30) - 40, (1 << 31) - 300, 200 - (1 << 31), 1 << 31][rng.below(5)]
      )
    }

    if rng.chance(0.2) { return fixed(rng.between(-4, 12)) }
    return @numbers[rng.below(@numbers.size)]
  }

  (a, b) = (@term(depth - 1, edit rng), @term(depth - 1, edit rng))
  divisor = if rng.chance(0.25) { b } else { fixed([2, 2, 3, 10, -4][rng.below(5)]) }
  match rng.below(14) {
    0 | 1 => a.minus(b)
    2 => a.times(b)
    3 => a.times(if rng.chance(0.1) { 3_000_000 } else { rng.between(-2, 3) })
    4 | 5 => a.over(divisor)
    6 => a.mod(divisor)
    7 => a.min(b)
    8 => a.max(b)
    else => a.plus(b)
  }
}
