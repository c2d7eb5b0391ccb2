// A proof sheet of banners, and a designer's sitting with it. It uses only what any caller can.
import dragscript { Edge, Expr, Hold, Layout, Script, Variable, fixed }
import random { Rng }

// The ways in which two authors might write the same sheet.
pub data Style {
  // A grid is a loop in a loop, so its number of cells follows the page's width.
  has_nested_grids: Bool = false,
  // The wall finds its shorter column by `min` and `max`, and not by a branch.
  has_branchless_wall: Bool = false,
  // Tiles differ in width, and a card's height is a remainder by a constant.
  is_uneven: Bool = false,
  // Each banner has a fixed place, and doesn't follow the one above it.
  is_pinned: Bool = false,
}

pub fn Style.of(words: [Text]) -> Style {
  Style {
    has_nested_grids: words.has("nested"),
    has_branchless_wall: words.has("branchless"),
    is_uneven: words.has("uneven"),
    is_pinned: words.has("pinned"),
  }
}

pub data Counts {
  banners: Int = 40,
  tiles: Int = 90,
  cells: Int = 96,
  items: Int = 200,
  cards: Int = 2000,
}

// The labels of each part of the sheet.
pub const parts: List<List<Text>> = [
  ["logo", "headline", "button", "price", "legal"],
  ["photo", "copy", "rule"],
  ["tile"],
  ["cell"],
  ["item"],
  ["card"],
]

// Declares a constant, and locks every tenth one.
fn declare(edit script: Script, name: Str, value: Int) -> Expr {
  script.constant(name, value, is_locked: script.constants.size % 10 == 9)
}

// The constants that all of the banners share.
data House {
  margin: Expr,
  gap: Expr,
  logo: Expr,
  headline: Expr,
  button_width: Expr,
  button_height: Expr,
  percent: Expr,
  tile_width: Expr,
  tile_height: Expr,
  spacing: Expr,
  cell: Expr,
  gutter: Expr,
}

pub fn proof_sheet(style: Style = Style {}, counts: Counts = Counts {}) -> Script {
  var script = Script.new()
  house = House {
    margin: declare(edit script, "margin", 12),
    gap: declare(edit script, "gap", 6),
    logo: declare(edit script, "logo", 48),
    headline: declare(edit script, "headline", 180),
    button_width: declare(edit script, "button_width", 90),
    button_height: declare(edit script, "button_height", 28),
    percent: declare(edit script, "percent", 40),
    tile_width: declare(edit script, "tile_width", 44),
    tile_height: declare(edit script, "tile_height", 20),
    spacing: declare(edit script, "spacing", 30),
    cell: declare(edit script, "cell", 32),
    gutter: declare(edit script, "gutter", 4),
  }

  y = script.variable(declare(edit script, "top", 20))
  for n in 0..counts.banners {
    if style.is_pinned { script.assign(y, 3000 * n) }
    width = declare(edit script, "width{n}", 300 + n * 137 % 700)
    height = declare(edit script, "height{n}", 90 + n * 53 % 200)
    add_boxes(edit script, house, y.get(), width, height)
    script.assign(y, y.get().plus(height).plus(house.gap))
    add_tiles(edit script, house, y, width, counts.tiles, style)
    add_grid(edit script, house, y, width, counts.cells, style)
  }

  if style.is_pinned { script.assign(y, 3000 * counts.banners) }
  add_strip(edit script, house, y, counts.items)
  add_wall(edit script, house, y.get(), counts.cards, style)
  script
}

// Centered and right-aligned boxes, and a split by percent.
fn add_boxes(edit script: Script, house: House, top: Expr, width: Expr, height: Expr) {
  House { margin, gap, logo, headline, button_width, button_height, percent, .. } = house
  script.draw("page", 0, top, width, height)
  script.draw("logo", width.minus(logo).over(2), top.plus(height.minus(logo).over(2)), logo, logo)
  script.draw("headline", width.minus(headline).over(2), top.plus(margin), headline, 24)

  button_left = width.minus(margin).minus(button_width)
  button_top = top.plus(height).minus(margin).minus(button_height)
  script.draw("button", button_left, button_top, button_width, button_height)
  script.draw("price", button_left.minus(gap).minus(60), button_top, 60, button_height)
  script.draw("legal", width.minus(margin).minus(120), top.plus(margin), 120, 10)

  split = width.times(percent).over(100)
  script.draw("photo", 0, top, split, height)
  script.draw("rule", split, top, 1, height)
  script.draw("copy", split.plus(gap), top, width.minus(split).minus(gap), height)
}

// Tiles that wrap onto the next row.
fn add_tiles(
  edit script: Script,
  house: House,
  y: Variable,
  width: Expr,
  count: Int,
  style: Style,
) {
  House { margin, gap, tile_width, tile_height, .. } = house
  x = script.variable(margin)
  script.repeat(count, (edit row, i) => {
    tile = if style.is_uneven { tile_width.plus(i.times(7).mod(23)) } else { tile_width }
    row.when(x.get().plus(tile).greater_than(width.minus(margin)), (edit s) => {
      s.assign(x, margin)
      s.assign(y, y.get().plus(tile_height).plus(gap))
    })

    row.draw("tile", x, y, tile, tile_height)
    row.assign(x, x.get().plus(tile).plus(gap))
  })

  script.assign(y, y.get().plus(tile_height).plus(gap))
}

// A grid with as many columns as fit.
fn add_grid(edit script: Script, house: House, y: Variable, width: Expr, count: Int, style: Style) {
  House { margin, spacing, cell, gutter, .. } = house
  pitch = cell.plus(gutter)
  columns = width.minus(margin.times(2)).plus(gutter).over(pitch).max(1)
  rows = if style.has_nested_grids { fixed(6) } else { columns.plus(count - 1).over(columns) }
  if style.has_nested_grids {
    script.repeat(rows, (edit grid, row) => {
      grid.repeat(columns, (edit s, column) => {
        s.draw("cell", margin.plus(column.times(pitch)), y.get().plus(row.times(pitch)), cell, cell)
      })
    })
  } else {
    script.repeat(count, (edit s, i) => {
      left = margin.plus(i.mod(columns).times(pitch))
      s.draw("cell", left, y.get().plus(i.over(columns).times(pitch)), cell, cell)
    })
  }

  script.assign(y, y.get().plus(rows.times(pitch)).plus(spacing))
}

// Items that each have a width of their own.
fn add_strip(edit script: Script, house: House, y: Variable, count: Int) {
  height = declare(edit script, "strip_height", 40)
  gap = declare(edit script, "strip_gap", 5)
  x = script.variable(house.margin)
  for n in 0..count {
    width = declare(edit script, "item{n}", 30 + n * 17 % 50)
    script.draw("item", x, y, width, height)
    script.assign(x, x.get().plus(width).plus(gap))
  }

  script.assign(y, y.get().plus(height).plus(house.spacing))
}

// Cards that each go under the shorter of two columns.
fn add_wall(edit script: Script, house: House, top: Expr, count: Int, style: Style) {
  width = declare(edit script, "card_width", 220)
  least = declare(edit script, "card_height", 60)
  step = declare(edit script, "card_step", if style.is_uneven { 83 } else { 7 })
  gap = declare(edit script, "card_gap", 8)
  pitch = width.plus(declare(edit script, "card_gutter", 16))
  first = script.variable(top)
  second = script.variable(top)
  script.repeat(count, (edit wall, i) => {
    extra = if style.is_uneven { i.times(37).mod(step) } else { i.times(37).mod(11).times(step) }
    height = least.plus(extra)
    if style.has_branchless_wall {
      // This is 1 if the second column is the shorter, and 0 if it isn't.
      side = wall.variable(first.get().minus(second).max(0).min(1)).get()
      wall.draw(
        "card",
        house.margin.plus(side.times(pitch)),
        first.get().min(second),
        width,
        height,
      )
      wall.assign(first, first.get().plus(fixed(1).minus(side).times(height.plus(gap))))
      wall.assign(second, second.get().plus(side.times(height.plus(gap))))
    } else {
      wall.either(
        second.get().less_than(first),
        (edit s) => add_card(edit s, house.margin.plus(pitch), second, width, height, gap),
        (edit s) => add_card(edit s, house.margin, first, width, height, gap),
      )
    }
  })
}

fn add_card(edit script: Script, x: Expr, column: Variable, width: Expr, height: Expr, gap: Expr) {
  script.draw("card", x, column, width, height)
  script.assign(column, column.get().plus(height).plus(gap))
}

// An edge to grab, and each position that the pointer then reaches.
pub data Gesture { shape: Int, edge: Edge, positions: List<Int> }

// Returns the designer's nth drag. The parts take turns, and the hand now and then turns back.
pub fn gesture(layout: Layout, n: Int, moves: Int, edit rng: Rng) -> Gesture {
  shape = shape_for(layout, n, edit rng)
  edge = Edge.all[rng.below(4)]
  Gesture { shape, edge, positions: wander(layout.shapes()[shape].at(edge), moves, edit rng) }
}

// A corner or a whole shape to grab, and each point that the pointer then reaches.
pub data ShapeGesture { shape: Int, hold: Hold, points: List<(Int, Int)> }

// The same for corners and whole shapes, half of each. One hand in four keeps to a line.
pub fn shape_gesture(layout: Layout, n: Int, moves: Int, edit rng: Rng) -> ShapeGesture {
  shape = shape_for(layout, n, edit rng)
  hold = if rng.chance(0.5) { Hold.whole } else { Hold.all[rng.between(1, 4)] }
  (x, y) = (layout.shapes()[shape].at(hold.across), layout.shapes()[shape].at(hold.down))
  var xs = wander(x, moves, edit rng), ys = wander(y, moves, edit rng)
  match rng.below(8) {
    0 => xs.fill(x)
    1 => ys.fill(y)
    else => {}
  }

  ShapeGesture { shape, hold, points: List.filled_by(moves, i => (xs[i], ys[i])) }
}

fn shape_for(layout: Layout, n: Int, edit rng: Rng) -> Int {
  labels = parts[n % parts.size]
  shapes = layout.shapes()
  var shape = rng.below(shapes.size)
  while not labels.any(label => label == layout.label(shapes[shape])) {
    shape = rng.below(shapes.size)
  }

  shape
}

fn wander(from: Int, moves: Int, edit rng: Rng) -> List<Int> {
  var position = from, direction = 2 * rng.below(2) - 1
  var positions = List<Int>()
  for _ in 0..moves {
    if rng.chance(0.05) { direction = -direction }
    position += direction * (1 + rng.below(3))
    positions.push(position)
  }

  positions
}
