import dragscript { Layout }

// Lists each shape as its label, x, y, width and height.
pub fn picture(layout: Layout) -> List<Text> {
  layout.shapes().map(shape => {
    "{layout.label(shape)} {shape.left},{shape.top} {shape.width()}x{shape.height()}"
  })
}
