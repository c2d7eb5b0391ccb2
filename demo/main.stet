// Draws a banner in the terminal, drags one of its edges, and takes the best edit. Then it makes a
// wider banner of the same family.
import dragscript { Layout, Script }

// Each label is the character that its shape is painted with.
fn banner() -> Script {
  var script = Script.new()
  width = script.constant("width", 56, is_locked: true)
  margin = script.constant("margin", 2)
  logo = script.constant("logo", 10)
  gap = script.constant("gap", 2)
  headline = script.constant("headline", 24)
  tiles = script.constant("tiles", 3)

  text_left = margin.plus(logo).plus(gap)
  tile = width.minus(margin).minus(text_left).plus(gap).over(tiles).minus(gap)
  script.draw(".", 0, 0, width, 7)
  script.draw("@", margin, 1, logo, 5)
  script.draw("=", text_left, 1, headline, 2)
  script.repeat(
    tiles,
    (edit row, i) => row.draw("#", text_left.plus(tile.plus(gap).times(i)), 4, tile, 2),
  )
  script
}

fn paint(layout: Layout) {
  page = layout.shapes()[0]
  for y in 0..page.bottom {
    var line = ""
    for x in 0..page.right {
      top = layout.shapes()
        .last_where(shape => shape.left <= x < shape.right and shape.top <= y < shape.bottom)
      line.add(if top is some(shape) { layout.label(shape) } else { " " })
    }

    Console.print(line)
  }
}

fn main() {
  var layout = Layout.new(banner())
  paint(layout)

  Console.print("\nThe middle tile's left edge comes from:")
  for line in layout.explain(4, :left) { Console.print("  {line}") }

  Console.print("\nDrag it to 32:")
  var drag = layout.grab(4, :left)
  offers = drag.move_to(32)
  for offer in offers.edits {
    shifted = offer.others.map(shift => shift.shape)
    Console.print("  {offer.constant} {offer.from} -> {offer.to} also shifts shapes {shifted}")
  }

  for refusal in offers.refusals { Console.print("  not {refusal.constant}: {refusal.reason}") }

  best = offers.edits.first() else return
  Console.print("\nWith {best.constant} = {best.to}:")
  layout.apply(best)
  paint(layout)

  Console.print("\nA wider banner of the same family:")
  var wide = copy layout
  wide.unlock("width")
  wide.set("width", 78)
  paint(wide)
}
