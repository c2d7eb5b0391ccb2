test "rings that are each worked out from the last don't double the script every time" {
  var script = Script.new()
  var x = script.constant("x", 0), width = script.constant("width", 2000)
  for _ in 0..16 {
    script.draw("ring", x, x, width, width)
    inset = width.over(20)
    (x, width) = (x.plus(inset), width.minus(inset.times(2)))
  }

  expect script.code.size < 16 * 200
}

test "a row whose cursor is an expression doesn't repeat the whole row for each shape" {
  var script = Script.new(), x = script.constant("margin", 5)
  gap = script.constant("gap", 3)
  for i in 0..500 {
    script.draw("word", x, 0, 10 + i % 7, 9)
    x = x.plus(10 + i % 7).plus(gap)
  }

  expect script.code.size < 500 * 50
}
