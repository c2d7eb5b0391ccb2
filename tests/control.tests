import dragscript { Fault, Layout, Script, Variable, fixed }
import sim
import tasks
import ./helpers { picture }

test "nested loops each count their own passes" {
  var script = Script.new()
  script.repeat(2, (edit rows, row) => {
    rows.repeat(row.plus(1), (edit cells, column) => cells.draw("cell", column, row, 1, 1))
  })

  expect picture(Layout.new(script)) == ["cell 0,0 1x1", "cell 0,1 1x1", "cell 1,1 1x1"]
}

test "a count of zero or less makes no pass" {
  var script = Script.new()
  script.repeat(each(0, -5), (edit body, _) => body.draw("never", 0, 0, 1, 1))
  script.draw("after", 0, 0, 1, 1)
  expect picture(Layout.new(script)) == ["after 0,0 1x1"]
}

test "a variable carries a cursor from pass to pass, and the count is read only once" {
  var script = Script.new()
  x = script.variable(3)
  script.repeat(x, (edit body, pass) => {
    body.draw("bar", x, 0, pass.plus(1), 1)
    body.assign(x, x.get().plus(pass).plus(2))
  })

  expect picture(Layout.new(script)) == ["bar 3,0 1x1", "bar 5,0 2x1", "bar 8,0 3x1"]
}

test "a branch follows its condition" {
  n = each(4, 5, 6)
  var script = Script.new()
  size = script.constant("size", n)
  script.when(size.less_than(5), (edit s) => s.draw("less", 0, 0, 0, 0))
  script.when(size.greater_than(5), (edit s) => s.draw("greater", 0, 0, 0, 0))
  script.either(
    size.equal_to(5).negated(),
    (edit s) => s.draw("unequal", 0, 0, 0, 0),
    (edit s) => s.draw("equal", 0, 0, 0, 0),
  )

  layout = Layout.new(script)
  labels = layout.shapes().map(shape => layout.label(shape)).join(" ")
  expect labels == ["less unequal", "equal", "greater unequal"][n - 4]
}

test "a branch that isn't taken can't fault" {
  var script = Script.new()
  script.when(fixed(1).less_than(0), (edit s) => s.draw("never", fixed(1).over(0), 0, 0, 0))
  expect Layout.new(script).shapes().is_empty()
}

fn three_by_three(max_passes: Size) -> Layout {
  var script = Script.new(max_passes)
  script.repeat(3, (edit rows, _) => rows.repeat(3, (edit s, _) => s.draw("cell", 0, 0, 1, 1)))
  Layout.new(script)
}

test "max_passes covers all of the loops together" {
  expect three_by_three(12).shapes().size == 9
  expect three_by_three(11) fails Fault.too_many_passes(11)
}

fn expect_panic(build: concurrent fn(edit Script)) {
  sim.allow_panics(1)
  expect tasks.isolated(() => {
    var script = Script.new()
    build(edit script)
  }) fails tasks.StopReport { .. }
}

test "a variable can't be used after its block" {
  expect_panic((edit script) => {
    var leaked = List<Variable>()
    script.repeat(0, (edit body, _) => leaked.push(body.variable(1)))
    script.draw("dot", leaked[0], 0, 0, 0)
  })
}

test "another script's variable can't be used to assign to a loop's counters" {
  slot = each(0, 1)
  expect_panic((edit script) => {
    var other = Script.new()
    foreign = [other.variable(0), other.variable(0)]
    script.repeat(3, (edit body, _) => body.assign(foreign[slot], 1))
  })
}

test "a constant that a script doesn't have is refused" {
  expect_panic((edit script) => {
    var other = Script.new()
    script.draw("dot", other.constant("x", 1), 0, 0, 0)
  })
}
