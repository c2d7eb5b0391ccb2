// A drag moves and resizes what's on a banner, and never changes what's on it.
import dragscript { Edit, Effort, Layout, Problem, Script, Shift, fixed }
import ./helpers { offers, picture }
import ./words { refusal_words }

// A badge above a row of three tiles. If the row is too high for it, a ribbon follows the row.
fn badge_or_ribbon(has_nudge: Bool = false, has_ribbon: Bool = true) -> Layout {
  var script = Script.new()
  top = script.constant("top", 40)
  y = if has_nudge { top.plus(script.constant("nudge", 0)) } else { top }
  has_room = top.greater_than(29)
  script.when(has_room, (edit s) => s.draw("badge", 0, 0, 20, 20))
  script.repeat(3, (edit s, i) => s.draw("tile", i.times(60).plus(20), y, 50, 50))
  if has_ribbon {
    script.when(has_room.negated(), (edit s) => s.draw("ribbon", 0, 200, 200, 20))
  }

  Layout.new(script)
}

test "an edit that trades one shape for another is refused, whichever shape is dragged" {
  expect offers(badge_or_ribbon(), each(1, 2, 3), :top, 20) == ["top: changes_labels"]
}

test "a drag can go in and out of the positions that would trade a shape" {
  var drag = badge_or_ribbon().grab(1, :top)
  refused = drag.move_to(20)
  expect refused.edits.is_empty()
  expect refused.refusals.map(refusal_words) == ["top: changes_labels"]
  expect drag.move_to(30).edits.map(each => (each.to, each.others.map(shift => Int(shift.shape))))
    == [(30, [2, 3])]
  expect drag.move_to(20) == refused
}

test "setting a constant by hand may trade shapes" {
  var layout = badge_or_ribbon()
  layout.set("top", 20)
  expect picture(layout)
    == ["tile 20,20 50x50", "tile 80,20 50x50", "tile 140,20 50x50", "ribbon 0,200 200x20"]
}

test "a constant that trades no shape is still offered" {
  expect offers(badge_or_ribbon(has_nudge: true), 1, :top, 20)
    == ["nudge=-20 [2, 3]", "top: changes_labels"]
}

test "a change in the number of shapes comes before a change of labels" {
  expect offers(badge_or_ribbon(has_ribbon: false), 1, :top, 20) == ["top: changes_shape_count"]
}

test "a fault comes before a change of labels" {
  var script = Script.new()
  x = script.constant("x", 10)
  script.either(
    x.less_than(15),
    (edit s) => s.draw("icon", 0, 0, 9, 9),
    (edit s) => s.draw("logo", 0, 0, 9, 9),
  )
  script.draw("box", x, 0, fixed(20).minus(x), 9)
  expect offers(Layout.new(script), 1, :left, 20) == ["x: changes_labels"]
  expect offers(Layout.new(script), 1, :left, 21) == ["x: faults"]
}

// A page with a wordmark, which gives way to a smaller shape if the page is narrow.
fn page_with_mark(small_label: Str) -> Layout {
  var script = Script.new()
  width = script.constant("width", 320)
  script.draw("page", 0, 0, width, 100)
  script.either(
    width.less_than(300),
    (edit s) => s.draw(small_label, 10, 10, 40, 40),
    (edit s) => s.draw("wordmark", 10, 10, 120, 40),
  )
  Layout.new(script)
}

test "a drag doesn't cross a branch that draws another label in the same place" {
  expect offers(page_with_mark("icon"), 0, :right, 300) == ["width=300 []"]
  expect offers(page_with_mark("icon"), 0, :right, 280) == ["width: changes_labels"]
}

test "a drag crosses a branch whose sides have the same label" {
  layout = page_with_mark("wordmark")
  expect offers(layout, 0, :right, 280) == ["width=280 [1]"]
  var drag = layout.grab(0, :right)
  expect drag.move_to(280).edits[0].others[0].to.right == 50
}

test "an edit that changes a label is stale, even if it says so" {
  var layout = page_with_mark("icon"), narrow = copy layout
  narrow.set("width", 280)
  by_hand = Edit {
    constant: "width",
    from: 320,
    to: 280,
    dragged: Shift { shape: 0, to: narrow.shapes()[0] },
    others: [Shift { shape: 1, to: narrow.shapes()[1] }],
  }

  expect layout.apply(by_hand) fails Problem.stale_edit
  expect layout.constants[0].value == 320
  expect picture(layout) == ["page 0,0 320x100", "wordmark 10,10 120x40"]
}

test "a value that changes a label uses a try, and is passed over for a farther one" {
  var script = Script.new()
  n = script.constant("n", 2)
  script.draw("bar", n.times(n), 0, 10, 10)
  script.either(
    n.greater_than(4),
    (edit s) => s.draw("seal", 0, 50, 10, 10),
    (edit s) => s.draw("badge", 0, 50, 10, 10),
  )
  layout = Layout.new(script)
  expect offers(layout, 0, :left, 25, Effort { max_tries: 1 }) == ["n: changes_labels, gave up"]
  expect offers(layout, 0, :left, 25, each(Effort { max_tries: 2 }, Effort {})) == ["n=-5 []"]
}

test "one loop may gain a tile that another loses" {
  var script = Script.new()
  first = script.constant("first", 3)
  script.draw("bar", 0, 0, first.times(60), 10)
  script.repeat(first, (edit s, i) => s.draw("tile", i.times(60), 20, 50, 50))
  script.repeat(fixed(5).minus(first), (edit s, i) => s.draw("tile", i.times(60), 80, 50, 50))
  expect offers(Layout.new(script), 0, :right, 240) == ["first=4 [4, 5]"]
}
