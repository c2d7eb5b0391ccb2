// Drags that take two constants.
import dragscript { Effort, Expr, Layout, Problem, Script, fixed }
import ./helpers { captioned_photo, logo_and_headline, picture, shape_offers, values }
import ./words { refusal_words, shape_edit_words }

test "a photo is moved by its x and its y together" {
  var layout = captioned_photo(), drag = layout.grab_shape(0, :whole)
  expect shape_offers(layout, 0, :whole, 25, 37) == ["x=25 y=37 [1]", "w: no_value", "h: no_value"]

  offer = drag.move_to(25, 37).edits[0]
  expect offer.changes().map(each => (each.constant, each.from, each.to))
    == [("x", 20, 25), ("y", 30, 37)]
  layout.apply_shape_edit(offer)
  expect picture(layout) == ["photo 25,37 100x50", "caption 25,92 80x10"]
}

test "a corner has an edit for each way of moving both of its edges" {
  expect shape_offers(captioned_photo(), 0, :bottom_right, 130, 90)
    == ["w=110 h=60 [1]", "y=40 w=110 [1]", "x=30 h=60 [1]", "x=30 y=40 [1]"]
}

test "a caller who asks for two gets the best two, and a constant that's in neither is refused" {
  var all = captioned_photo().grab_shape(0, :bottom_right)
  var two = captioned_photo().grab_shape(0, :bottom_right, max_edits: 2)
  offers = two.move_to(130, 90)
  expect offers.edits == all.move_to(130, 90).edits[..2] and not offers.gave_up
  expect offers.refusals.map(refusal_words) == ["x: no_value"]
}

test "an offered pair is refused while it's locked or stale, and then draws its preview" {
  var layout = captioned_photo(), drag = layout.grab_shape(0, :bottom_right)
  offer = drag.move_to(130, 90).edits[0]
  shown = layout.preview_shape_edit(offer)
  layout.lock("h")
  expect layout.apply_shape_edit(offer) fails Problem.locked("h")
  layout.unlock("h")
  layout.set("x", 21)
  expect layout.apply_shape_edit(offer) fails Problem.stale_edit
  expect values(layout) == [21, 30, 100, 50]

  layout.set("x", 20)
  layout.apply_shape_edit(offer)
  expect layout.shapes() == shown and picture(layout)[0] == "photo 20,30 110x60"
}

test "one constant of a pair makes up for what the other does to their shared edge" {
  expect shape_offers(logo_and_headline(), 1, :whole, 62, 25) == ["margin=25 indent=37 [0]"]
}

test "a centered logo can't be moved whole by its size, or by a locked height" {
  var script = Script.new()
  height = script.constant("height", 250, is_locked: true)
  (x, size) = (script.constant("x", 20), script.constant("size", 90))
  script.draw("logo", x, height.minus(size).over(2), size, size)
  var layout = Layout.new(script)
  expect shape_offers(layout, 0, :whole, 30, 70)
    == ["height: locked", "x: no_value", "size: no_value"]
  expect shape_offers(layout, 0, :top_left, 30, 70) == ["x=30 size=109 []", "height: locked"]
  layout.unlock("height")
  expect shape_offers(layout, 0, :whole, 30, 70) == ["height=231 x=30 []", "size: no_value"]
}

// A logo at `x` and `y`, and whatever `add` makes of their sum.
fn logo_with(add: fn(edit Script, Expr)) -> Layout {
  var script = Script.new()
  (x, y) = (script.constant("x", 40), script.constant("y", 40))
  script.draw("logo", x, y, 20, 20)
  add(edit script, x.plus(y))
  Layout.new(script)
}

test "a pair has to keep the labels, whatever either change would do alone" {
  layout = logo_with((edit script, sum) => {
    script.when(sum.less_than(100), (edit s) => s.draw("badge", 200, 0, 20, 20))
  })

  expect shape_offers(layout, 0, :whole, 55, 40) == ["x=55 []", "y: no_value"]
  expect shape_offers(layout, 0, :whole, 40, 55) == ["y=55 []", "x: no_value"]
  expect shape_offers(layout, 0, :whole, 55, 55) == ["x: no_value", "y: no_value"]
  expect shape_offers(layout, 0, :whole, 70, 10) == ["x=70 y=10 []"]
}

test "a shape that the two changes leave where it was isn't listed" {
  layout = logo_with((edit script, sum) => script.draw("shadow", sum, 0, 10, 10))
  expect shape_offers(layout, 0, :whole, 45, 35) == ["x=45 y=35 []"]
  expect shape_offers(layout, 0, :whole, 45, 45) == ["x=45 y=45 [1]"]

  var drag = layout.grab_shape(0, :whole)
  shadow = drag.move_to(45, 45).edits[0].others[0].to
  expect (shadow.left, shadow.top, shadow.right, shadow.bottom) == (90, 0, 100, 10)
}

test "a bar is moved by both of its ends, though one alone would turn it inside out" {
  var script = Script.new()
  (start, end) = (script.constant("start", 10), script.constant("end", 30))
  script.draw("bar", start, 0, end.minus(start), 5)
  expect shape_offers(Layout.new(script), 0, :whole, 50, 0) == ["start=50 end=70 []"]
}

// Drags a dot that's placed by `a` and `b`, which are declared in that order.
fn dot_offers(
  start: (Int, Int),
  to: (Int, Int),
  place: fn(Expr, Expr) -> (Expr, Expr),
) -> List<Text> {
  var script = Script.new()
  (x, y) = place(script.constant("a", start.0), script.constant("b", start.1))
  script.draw("dot", x, y, 1, 1)
  shape_offers(Layout.new(script), 0, :whole, to.0, to.1)
}

test "the least total change wins, even if one constant's own change isn't the least" {
  expect dot_offers((0, 0), (1, 45), (a, b) => (a.over(10), a.times(3).plus(b)))
    == ["a=15 []", "b: no_value"]
  expect dot_offers((0, 0), (1, 46), (a, b) => (a.over(10), a.times(3).plus(b))) == ["a=15 b=1 []"]
}

test "a tie goes to the lower value of the first constant, and then of the second" {
  expect dot_offers((0, 0), (1, 30), (a, b) => (a.over(10), a.plus(b))) == ["a=10 b=20 []"]
  expect dot_offers((0, 0), (1, 30), (a, b) => (b.over(10), a.plus(b))) == ["a=11 b=19 []"]
  expect dot_offers((0, 0), (4, 9), (a, b) => (a.times(a), b.times(b))) == ["a=-2 b=-3 []"]
}

test "a pair is found if only its first change would divide by zero" {
  expect dot_offers((1, 2), (2, 3), (a, b) => (a, fixed(6).over(b.minus(a)))) == ["a=2 b=4 []"]
}

test "a pair isn't searched if each edge that moves has both constants" {
  expect dot_offers((0, 0), (3, 1), (a, b) => (a.plus(b), a.minus(b)))
    == ["a: no_value", "b: no_value"]
  expect dot_offers((0, 0), (2, 0), (a, b) => (a.plus(b), a.minus(b)))
    == ["a: no_value", "b: no_value"]
}

test "a constant that moves no held edge may still be what lets the other work" {
  var script = Script.new()
  (x, floor) = (script.constant("x", 0), script.constant("floor", 5))
  script.draw("dot", x, floor.max(20), 1, 1)
  script.draw("rest", 0, 0, floor.minus(x), 1)
  expect shape_offers(Layout.new(script), 0, :whole, 9, 20) == ["x=9 floor=9 [1]"]
}

test "one constant comes before two that disturb as much, though it changes more" {
  var script = Script.new()
  (x, y, both) = (script.constant("x", 0), script.constant("y", 0), script.constant("both", 0))
  script.draw("dot", x.plus(both.over(10)), y.plus(both.over(10)), 1, 1)
  expect shape_offers(Layout.new(script), 0, :whole, 2, 2) == ["both=20 []", "x=2 y=2 []"]
}

test "if the effort runs out among the pairs, a move says so, and returns what it found" {
  var script = Script.new(), x = fixed(0), y = fixed(0)
  for n in 0..3 {
    x = x.plus(script.constant("x{n}", 0))
    y = y.plus(script.constant("y{n}", 0))
  }

  script.draw("dot", x, y, 1, 1)
  layout = Layout.new(script)
  var eager = layout.grab_shape(0, :whole, max_edits: 20)
  var lazy = layout.grab_shape(0, :whole, max_edits: 20, effort: Effort { max_tries: 1 })
  (all, some_of_them) = (eager.move_to(1, 1), lazy.move_to(1, 1))
  expect all.edits.size == 9 and not all.gave_up
  expect some_of_them.edits.size == 4 and some_of_them.gave_up
}

// A hundred rows, and under them a hundred items. Each has a size of its own.
fn rows_and_items() -> Layout {
  var script = Script.new(), x = fixed(0), y = fixed(0)
  heights = List.filled_by(100, n => script.constant("h{n}", 10))
  widths = List.filled_by(100, n => script.constant("w{n}", 10))
  for height in heights {
    script.draw("row", 0, y, 500, height)
    y = y.plus(height)
  }

  for width in widths {
    script.draw("item", x, y, width, 10)
    x = x.plus(width)
  }

  Layout.new(script)
}

test "the best of ten thousand pairs are found, and with enough effort that's sure" {
  set_time_limit(120s)
  is_sure = each(false, true)
  effort = if is_sure { Effort { max_windows: 5_000, max_tries: 2_500 } } else { Effort {} }
  var drag = rows_and_items().grab_shape(199, :whole, effort: effort)
  offers = drag.move_to(995, 1007)
  expect offers.edits.size == 8 and offers.gave_up != is_sure
  for i, offer in offers.edits {
    expect shape_edit_words(offer) == "h99=17 w{98 - i}=15"
    expect offer.others.map(shift => Int(shift.shape)) == List.filled_by(100, n => 99 + n)
  }
}

test "pairs whose values keep failing leave tries for the others" {
  var script = Script.new(), x = fixed(0), y = fixed(0)
  for n in 0..3 {
    (across, down) = (script.constant("across{n}", 0), script.constant("down{n}", 0))
    (x, y) = (x.plus(across.min(1)), y.plus(down.min(1)))
  }

  // Each of those works alone, and no two do.
  script.draw("rest", 0, 0, fixed(1).minus(x).minus(y), 1)
  (left, top) = (script.constant("left", 0), script.constant("top", 0))
  for _ in 0..2 { script.draw("shadow", left, top, 1, 1) }
  script.draw("dot", x.plus(left), y.plus(top), 1, 1)
  var drag = Layout.new(script).grab_shape(3, :whole)
  offers = drag.move_to(1, 1)
  expect offers.edits.size == 7 and offers.gave_up
}

test "a move doesn't give up on a constant that can't mend what the other breaks" {
  var script = Script.new()
  (x, floor) = (script.constant("x", 0), script.constant("floor", 5))
  script.draw("dot", x, floor.max(20), 1, 1)
  script.draw("rest", 0, 0, fixed(30).minus(x), floor.max(0))
  script.when(x.less_than(10), (edit s) => s.draw("badge", 0, 0, 1, 1))
  layout = Layout.new(script)
  expect shape_offers(layout, 0, :whole, 40, 20) == ["x: faults", "floor: no_value"]
  expect shape_offers(layout, 0, :whole, 15, 20) == ["x: changes_shape_count", "floor: no_value"]
}

test "pairs that the search can't settle leave windows for the others" {
  var script = Script.new()
  margin = script.constant("margin", 0)
  var y = margin
  for n in 0..20 { y = y.plus(script.constant("even{n}", 0).times(2).mod(10)) }
  drop = script.constant("drop", 0)
  script.draw("shadow", 0, drop, 1, 1)
  script.draw("dot", margin, y.plus(drop), 1, 1)
  offers = shape_offers(Layout.new(script), 1, :whole, 2, 5)
  expect offers.first() == "margin=2 drop=3 [0]" and offers.last() == "gave up"
}
