// Drags tiles that wrap by a remainder.
import dragscript { Layout, Script }
import ../bench/long_traces/drags { tiles }
import ./helpers { offers, shape_offers }
import ./words { edit_words }

test "a tile's bottom edge is moved by each constant that can, and the search settles the rest" {
  var drag = Layout.new(tiles(100)).grab(99, :bottom)
  (near, next_row) = (drag.move_to(547), drag.move_to(600))
  expect near.edits.map(edit_words) == ["top=11"]
  expect next_row.edits.map(edit_words) == ["row=536", "gap=-104", "top=64", "margin=54"]
  expect not (near.refusals + next_row.refusals).any(refusal => refusal.gave_up)
}

test "a value is found though the row would be too long for a Number, if it weren't wrapped" {
  var layout = Layout.new(tiles(100))
  layout.set("row", 1_000_000_000)
  layout.set("gap", 99_999_950)
  expect layout.shapes()[99].top == 900_000_010
  expect offers(layout, 99, :top, 900_000_019).any(line => line.starts_with("gap=99999951 "))
}

test "a pair is found among many values of its lead, though the row would be too long unwrapped" {
  var script = Script.new()
  (left, gap) = (script.constant("left", 0), script.constant("gap", 100_000_000))
  (x, y) = (script.variable(0), script.variable(0))
  script.repeat(99, (edit s, _) => {
    next = x.get().plus(gap)
    s.assign(y, y.get().plus(next.over(1_000_000_000).times(gap)))
    s.assign(x, next.mod(1_000_000_000))
  })

  // The dot moves down 9 for each 1 of the gap, so only the sixth value of `left` will do.
  script.draw("dot", left.over(10), y.get().plus(left), 0, 0)
  expect shape_offers(Layout.new(script), 0, :whole, 1, 900_000_024).first()
    == "left=15 gap=100000001 []"
}
