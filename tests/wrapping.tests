// Drags tiles that wrap by a remainder.
import dragscript { Layout }
import ../bench/lag/drags { tiles }
import ./helpers { offers }

test "a tile's bottom edge is moved by each constant that can, and the search settles the rest" {
  var drag = Layout.new(tiles(100)).grab(99, :bottom)
  (near, next_row) = (drag.move_to(547), drag.move_to(600))
  expect near.edits.map(each => "{each.constant}={each.to}") == ["top=11"]
  expect next_row.edits.map(each => "{each.constant}={each.to}")
    == ["row=536", "gap=-104", "top=64", "margin=54"]
  expect not (near.refusals + next_row.refusals).any(refusal => refusal.gave_up)
}

test "a value is found though the row would be too long for a Number, if it weren't wrapped" {
  var layout = Layout.new(tiles(100))
  layout.set("row", 1_000_000_000)
  layout.set("gap", 99_999_950)
  expect layout.shapes()[99].top == 900_000_010
  expect offers(layout, 99, :top, 900_000_019).any(line => line.starts_with("gap=99999951 "))
}
