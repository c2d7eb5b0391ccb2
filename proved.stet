// The spec's main rules, from the grab to the drop, in a caller's terms.
import ./dragscript { Drag, Layout, ShapeDrag }
import ./machine/shapes { have_same_labels }

// Moves a drag, which may have been moved before, and applies any one of the edits that it offers.
// Returns false if there's no such edit.
pub fn drop_edge(edit layout: Layout, edit drag: Drag, position: Int, choice: Size) -> Bool {
  proved require layout.is_grabbed_by(drag)

  // The edit is accepted, the edge lands, and the same labels are drawn in the same order.
  claim if drag.replays_agree() { succeeds }
  claim have_same_labels((old layout).shapes(), layout.shapes())
  claim if succeeds and result {
    layout.shapes().get(drag.grip.shape) is some(shape) and shape.at(drag.grip.edge) == position
  }

  offers = drag.move_to(position)
  layout.apply(offers.edits.get(choice) else return false)
  true
}

// The same for a corner or a whole shape.
pub fn drop_shape(edit layout: Layout, edit drag: ShapeDrag, x: Int, y: Int, choice: Size) -> Bool {
  proved require layout.is_held_by(drag)

  // The edit is accepted, each held edge lands, and the same labels are drawn in the same order.
  claim if drag.replays_agree() { succeeds }
  claim have_same_labels((old layout).shapes(), layout.shapes())
  claim if succeeds and result {
    layout.shapes().get(drag.grip.shape) is some(shape) and drag.grip.is_in_place(shape, x, y)
  }

  offers = drag.move_to(x, y)
  layout.apply_shape_edit(offers.edits.get(choice) else return false)
  true
}
