// Drags every shape of some banners that have a dozen constants each.
import dragscript { Hold, Layout, Script }

// Boxes that are centered, aligned to the right and split by a percent.
fn boxes() -> Script {
  var script = Script.new()
  (width, height) = (script.constant("width", 600), script.constant("height", 250))
  (top, margin, gap) =
    (script.constant("top", 20), script.constant("margin", 12), script.constant("gap", 6))
  (logo, headline) = (script.constant("logo", 48), script.constant("headline", 180))
  (button, line) = (script.constant("button", 90), script.constant("line", 28))
  (percent, price, rule) =
    (script.constant("percent", 40), script.constant("price", 60), script.constant("rule", 1))

  script.draw("page", 0, top, width, height)
  script.draw("logo", width.minus(logo).over(2), top.plus(height.minus(logo).over(2)), logo, logo)
  script.draw("headline", width.minus(headline).over(2), top.plus(margin), headline, line)
  (left, base) = (width.minus(margin).minus(button), top.plus(height).minus(margin).minus(line))
  script.draw("button", left, base, button, line)
  script.draw("price", left.minus(gap).minus(price), base, price, line)
  split = width.times(percent).over(100)
  script.draw("photo", 0, top, split, height)
  script.draw("rule", split, top, rule, height)
  script.draw("copy", split.plus(gap), top, width.minus(split).minus(gap), height)
  script
}

// Sizes with limits, a badge that's only drawn if it fits, and tiles that share what room is left.
fn limits() -> Script {
  var script = Script.new()
  (width, height) = (script.constant("width", 468), script.constant("height", 160))
  (margin, gap) = (script.constant("margin", 10), script.constant("gap", 8))
  (logo, least_logo) = (script.constant("logo", 40), script.constant("least_logo", 24))
  (headline, line) = (script.constant("headline", 260), script.constant("line", 30))
  (indent, drop) = (script.constant("indent", 14), script.constant("drop", 5))
  (tiles, badge) = (script.constant("tiles", 3), script.constant("badge", 50))

  size = logo.max(least_logo)
  script.draw("logo", margin, margin, size, size)
  left = margin.plus(size).plus(indent)
  room = width.minus(margin).minus(left)
  script.draw("headline", left, margin.plus(drop), headline.min(room), line)
  script.when(headline.plus(badge).less_than(room), (edit s) => {
    s.draw("badge", width.minus(margin).minus(badge), margin, badge, line)
  })

  top = margin.plus(size.max(line.plus(drop))).plus(gap)
  tile = room.plus(gap).over(tiles).minus(gap)
  script.repeat(tiles, (edit row, i) => {
    row.draw("tile", left.plus(tile.plus(gap).times(i)), top, tile, height.minus(margin).minus(top))
  })

  script
}

// A row of tags that wraps, and under it a grid with as many columns as fit.
fn flowing() -> Script {
  var script = Script.new()
  (width, top) = (script.constant("width", 300), script.constant("top", 40))
  (margin, gap) = (script.constant("margin", 12), script.constant("gap", 6))
  (tag, line) = (script.constant("tag", 70), script.constant("line", 20))
  (cell, gutter) = (script.constant("cell", 60), script.constant("gutter", 4))
  (spacing, inset) = (script.constant("spacing", 16), script.constant("inset", 30))
  (footer, least_top) = (script.constant("footer", 25), script.constant("least_top", 120))

  (x, y) = (script.variable(margin), script.variable(top))
  script.repeat(4, (edit row, _) => {
    row.when(x.get().plus(tag).greater_than(width.minus(margin)), (edit s) => {
      s.assign(x, margin)
      s.assign(y, y.get().plus(line).plus(gap))
    })

    row.draw("tag", x, y, tag, line)
    row.assign(x, x.get().plus(tag).plus(gap))
  })

  (start, pitch) = (y.get().plus(line).plus(spacing), cell.plus(gutter))
  columns = width.minus(margin.times(2)).plus(gutter).over(pitch).max(1)
  script.repeat(6, (edit s, i) => {
    s.draw(
      "cell",
      margin.plus(i.mod(columns).times(pitch)),
      start.plus(i.over(columns).times(pitch)),
      cell,
      cell,
    )
  })

  end = start.plus(columns.plus(5).over(columns).times(pitch)).max(least_top)
  script.draw("footer", inset, end, width.minus(inset.times(2)), footer)
  script
}

test "a move on a banner with a dozen constants hardly ever gives up" {
  set_time_limit(120s)
  layout = Layout.new([boxes(), limits(), flowing()][each(0..3)])
  var moves = 0, offered = 0, given_up = 0
  for number, shape in layout.shapes() {
    for hold in Hold.all {
      var drag = layout.grab_shape(number, hold)
      for dx in [-90, -31, -4, 0, 1, 17, 70] {
        for dy in [-45, -8, 0, 3, 26] {
          offers = drag.move_to(shape.at(hold.across) + dx, shape.at(hold.down) + dy)
          moves += 1
          offered += Int(not offers.edits.is_empty())
          given_up += Int(offers.gave_up)
        }
      }
    }
  }

  expect layout.constants.size == 12 and offered > moves * 7 / 10 and given_up <= moves / 200
}
