// The spec's main rule, from the grab to the drop, in a caller's terms.
import ./dragscript { Drag, Layout }
import ./machine/shapes { have_same_labels }

// Moves a drag, which may have been moved before, and applies any one of the edits that it offers.
// Returns false if there's no such edit.
pub fn drop_edge(edit layout: Layout, edit drag: Drag, position: Int, choice: Size) -> Bool {
  proved require layout.is_grabbed_by(drag)

  // The edit is accepted, the edge lands, and the same labels are drawn in the same order.
  claim if drag.replays_agree() { succeeds }
  claim have_same_labels((old layout).shapes(), layout.shapes())
  claim if succeeds and result {
    layout.shapes().get(drag.grip.shape) is some(shape) and shape.at(drag.grip.edge) == position
  }

  offers = drag.move_to(position)
  layout.apply(offers.edits.get(choice) else return false)
  true
}
