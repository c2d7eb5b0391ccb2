import dragscript { Expr, Fault, Layout, Problem, Script, fixed }
import ./helpers { picture }

fn value_of(expr: Expr) -> Int {
  var script = Script.new()
  script.draw("dot", expr, 0, 0, 0)
  Layout.new(script).shapes()[0].left
}

test "a script draws its shapes in order" {
  var script = Script.new()
  width = script.constant("width", 600)
  logo = script.constant("logo", 80)
  script.draw("banner", 0, 0, width, 100)
  script.draw("logo", width.minus(logo).over(2), 10, logo, logo)
  expect picture(Layout.new(script)) == ["banner 0,0 600x100", "logo 260,10 80x80"]
}

test "an empty script draws nothing" { expect Layout.new(Script.new()).shapes().is_empty() }

expect value_of(fixed(7).plus(2).times(-3).minus(1)) == -28
expect value_of(fixed(7).min(2)) == 2 and value_of(fixed(7).max(2)) == 7

test "division rounds down, and the remainder has the divisor's sign" {
  expect value_of(fixed(7).over(2)) == 3 and value_of(fixed(7).mod(2)) == 1
  expect value_of(fixed(-7).over(2)) == -4 and value_of(fixed(-7).mod(2)) == 1
  expect value_of(fixed(7).over(-2)) == -4 and value_of(fixed(7).mod(-2)) == -1
  expect value_of(fixed(7).over(0)) fails Fault.division_by_zero
  expect value_of(fixed(7).mod(0)) fails Fault.division_by_zero
}

test "a number that doesn't fit is a fault, wherever it comes from" {
  expect value_of(fixed(2_147_483_646).plus(1)) == 2_147_483_647
  expect value_of(fixed(2_147_483_647).plus(1)) fails Fault.out_of_range
  expect value_of(fixed(-2_147_483_648).over(-1)) fails Fault.out_of_range
  expect value_of(fixed(1 << 40)) fails Fault.out_of_range

  var script = Script.new()
  _ = script.constant("huge", 1 << 31)
  expect Layout.new(script) fails Fault.out_of_range
}

test "a shape can be empty, but not inside out" {
  var script = Script.new()
  script.draw("empty", 5, 5, 0, 0)
  script.draw("inside out", 5, 5, each(-1, 1), -1)
  expect Layout.new(script) fails Fault.negative_size(1)
}

test "two constants can't share a name" {
  var script = Script.new()
  _ = script.constant("gap", 1)
  _ = script.constant("gap", 2)
  expect Layout.new(script) fails Problem.duplicate_constant("gap")
}
