import dragscript { Effort, Layout, Problem, Script, fixed }
import ./helpers { banner, offers }

test "edits that disturb fewer other shapes rank first" {
  expect offers(banner(), 1, :right, 415)
    == ["title=305 []", "logo=85 [0]", "gap=15 [3, 4]", "margin=25 [0, 2, 3, 4]"]
}

test "a locked constant is never offered" {
  var layout = banner()
  layout.lock("logo")
  layout.lock("margin")
  expect offers(layout, 1, :left, 115) == ["gap=15 [3, 4]", "margin: locked", "logo: locked"]
}

test "a position between two whole values of a constant is refused, and not rounded" {
  expect offers(banner(), 4, :left, 142) == ["gap=11 [1, 3]", "margin=22 [0, 1, 2, 3]"]
  expect offers(banner(), 4, :left, 141) == ["margin=21 [0, 1, 2, 3]", "gap: no_value"]
}

test "an edge that no constant feeds has no offers" {
  expect offers(banner(), 2, :top, 151).is_empty()
}

test "a drag back to the start offers to leave each constant alone" {
  expect offers(banner(), 0, :right, 100) == ["margin=20 []", "logo=80 []"]
}

test "a shape is never turned inside out" {
  expect offers(banner(), 0, :right, 10) == ["margin=-70 [1, 2, 3, 4]", "logo: faults"]
}

test "a position that's out of range has no edits" {
  far = each(1 << 31, Int.max_value(), Int.min_value())
  expect offers(banner(), 0, :left, far) == ["margin: no_value"]
}

test "only a shape that exists can be grabbed" {
  expect banner().grab(each(-1, 5), :left) fails Problem.no_such_shape(_)
}

test "in a tie, a resize beats a slide, and then the smaller change wins" {
  var script = Script.new()
  x = script.constant("x", 10)
  extra = script.constant("extra", 0)
  half = script.constant("half", 50)
  script.draw("box", x.times(4), 0, half.times(2).plus(extra), 10)
  expect offers(Layout.new(script), 0, :right, 148) == ["half=54 []", "extra=8 []", "x=12 []"]
}

test "of two edits that are alike in every way, the constant that was declared first wins" {
  var script = Script.new()
  z = script.constant("z", 10)
  a = script.constant("a", 30)
  m = script.constant("m", 20)
  script.draw("box", m.plus(a).minus(z), 0, 5, 5)
  expect offers(Layout.new(script), 0, :left, 43) == ["z=7 []", "a=33 []", "m=23 []"]
}

test "a shape that uses the constant but ends up where it was isn't disturbed" {
  var script = Script.new()
  x = script.constant("x", 10)
  script.draw("box", x, 0, 5, 5)
  script.draw("held", x.max(50), 0, 5, 5)
  expect offers(Layout.new(script), 0, :left, 50) == ["x=50 []"]
  expect offers(Layout.new(script), 0, :left, 51) == ["x=51 [1]"]
}

test "an edit that changes the number of shapes is never offered" {
  var script = Script.new()
  width = script.constant("width", 210)
  script.draw("band", 0, 0, width, 10)
  script.repeat(width.over(50), (edit s, i) => s.draw("stripe", i.times(50), 0, 25, 10))
  layout = Layout.new(script)
  expect offers(layout, 0, :right, 249) == ["width=249 []"]
  expect offers(layout, 0, :right, each(199, 250)) == ["width: changes_shape_count"]
  expect offers(layout, 0, :right, 2_000_000_000) == ["width: faults"]
}

test "a loop may lose a pass if another gains one with the same label" {
  unlit = each("star", "dot")
  var script = Script.new()
  score = script.constant("score", 3)
  script.draw("bar", 0, 0, score.times(10), 5)
  script.repeat(score, (edit s, i) => s.draw("star", i.times(10), 10, 8, 8))
  script.repeat(
    fixed(5).minus(score),
    (edit s, i) => s.draw(unlit, i.plus(score).times(10), 10, 4, 4),
  )
  layout = Layout.new(script)
  expect offers(layout, 0, :right, 40)
    == [if unlit == "star" { "score=4 [4]" } else { "score: changes_labels" }]
  expect offers(layout, 0, :right, 60) == ["score: changes_shape_count"]
}

// Two branches that flip when the frame's size reaches 100. The second draws an icon until then.
fn flipping(large_label: Str) -> Layout {
  var script = Script.new()
  size = script.constant("size", 90)
  is_small = size.less_than(100)
  script.draw("frame", 0, 0, size, 10)
  script.either(
    is_small,
    (edit s) => s.draw("text", size, 0, 9, 9),
    (edit s) => s.draw("text", 0, 20, 9, 9),
  )
  script.either(
    is_small,
    (edit s) => s.draw("icon", size, 0, 9, 9),
    (edit s) => s.draw(large_label, size, 0, 9, 9),
  )
  Layout.new(script)
}

test "a branch may flip, as long as the same edge lands" {
  expect offers(flipping("icon"), 0, :right, 100) == ["size=100 [1, 2]"]
  expect offers(flipping("icon"), 1, :left, 100) == ["size: misses"]
}

test "a change of any label, even the dragged shape's, comes before a miss" {
  expect offers(flipping("logo"), 0, :right, 100) == ["size: changes_labels"]
  expect offers(flipping("logo"), each(1, 2), :left, 100) == ["size: changes_labels"]
}

test "if the nearest value won't do, the next is tried, as far as the effort allows" {
  var script = Script.new()
  n = script.constant("n", 11)
  script.draw("box", n.over(10), 0, 5, 5)
  script.when(n.mod(10).less_than(3), (edit s) => s.draw("badge", 0, 0, 1, 1))
  layout = Layout.new(script)
  expect offers(layout, 0, :left, 0) == ["n=2 []"]
  expect offers(layout, 0, :left, 0, Effort { max_tries: 8 }) == ["n=2 []"]
  expect offers(layout, 0, :left, 0, Effort { max_tries: 7 }) == ["n: changes_shape_count, gave up"]
  expect offers(layout, 0, :left, 0, Effort { max_windows: 1 }) == ["n: no_value, gave up"]
}

test "a drag doesn't look down a branch that the script didn't take" {
  var script = Script.new()
  w = script.constant("w", 90)
  script.either(
    w.less_than(100),
    (edit s) => s.draw("box", w, 0, 5, 5),
    (edit s) => s.draw("box", w.plus(10), 0, 5, 5),
  )
  layout = Layout.new(script)
  expect offers(layout, 0, :left, 99) == ["w=99 []"]
  expect offers(layout, 0, :left, 120) == ["w: misses"]
}

test "bars that shrink together, between names that stay put, go as far as no width" {
  var script = Script.new()
  cursor = script.variable(script.constant("start", 10))
  for i in 0..3 {
    script.draw("name", 0, 10 * i, 90, 10)
    script.draw("bar", 100, 10 * i, cursor, 10)
    script.assign(cursor, cursor.get().plus(5))
  }

  layout = Layout.new(script)
  expect layout.shapes()[5].right == 120
  expect offers(layout, 5, :right, 110) == ["start=0 [1, 3]"]
  expect offers(layout, 5, :right, 109) == ["start: faults"]

  var drag = layout.grab(5, :right)
  expect drag.move_to(110).edits[0].others[0].to.width() == 0
}
