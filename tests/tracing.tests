import dragscript { Layout, Problem, Script, fixed }

test "an edge is explained from its constants" {
  var script = Script.new()
  width = script.constant("width", 600)
  _ = script.constant("unused", 1)
  logo = script.constant("logo", 80)
  script.draw("logo", width.minus(logo).over(2), fixed(4).plus(6), logo, logo)
  layout = Layout.new(script)
  expect layout.explain(0, :right) == [
    "width = 600",
    "logo = 80",
    "#1 = width - logo = 520",
    "#2 = #1 / 2 = 260",
    "#3 = #2 + logo = 340",
  ]

  expect layout.explain(0, :top) == ["10"]
  expect layout.explain(each(-1, 1), :top) fails Problem.no_such_shape(_)
}

test "a grid's trace grows with its rows and columns, and not with its cells" {
  var script = Script.new()
  size = script.constant("size", 10)
  script.repeat(100, (edit rows, row) => {
    rows.repeat(
      100,
      (edit s, column) => s.draw("cell", size.times(column), size.times(row), size, size),
    )
  })

  layout = Layout.new(script)
  expect layout.shapes().size == 10_000

  // Rows and columns share the same literal, product and sum.
  expect layout.trace_size() == 1 + 3 * 100
}

test "a number that's used twice at each step is traced once" {
  var script = Script.new()
  x = script.variable(script.constant("start", 0))
  script.repeat(500, (edit body, _) => body.assign(x, x.get().plus(x)))
  script.draw("dot", x, 0, 0, 0)
  expect Layout.new(script).explain(0, :left).size == 501
}

test "two constants with the same value are traced apart" {
  var script = Script.new()
  script.draw("dot", script.constant("x", 5).plus(5), script.constant("y", 5).plus(5), 0, 0)
  expect Layout.new(script).explain(0, :top) == ["y = 5", "#1 = y + 5 = 10"]
}

test "each operation has its own symbol" {
  var script = Script.new()
  script.draw("dot", script.constant("x", 7).times(3).mod(8).min(4).max(1), 0, 0, 0)
  expect Layout.new(script).explain(0, :left)[1..] == [
    "#1 = x * 3 = 21",
    "#2 = #1 mod 8 = 5",
    "#3 = #2 min 4 = 4",
    "#4 = #3 max 1 = 4",
  ]
}

test "a trace follows its constants, whether or not the path changes" {
  var script = Script.new()
  n = script.constant("n", 1)
  x = script.variable(0)
  script.repeat(n.over(10), (edit s, _) => s.assign(x, x.get().plus(n)))
  script.when(n.less_than(5), (edit s) => s.assign(x, n.times(2)))
  script.draw("dot", x, 0, 0, 0)
  var layout = Layout.new(script)
  layout.set("n", 4)
  expect layout.explain(0, :left) == ["n = 4", "#1 = n * 2 = 8"]
  layout.set("n", 5)
  expect layout.explain(0, :left) == ["0"]
  layout.set("n", 20)
  expect layout.explain(0, :left) == ["n = 20", "#1 = 0 + n = 20", "#2 = #1 + n = 40"]
}
