// Drags edges and shapes in the whole proof sheet, where a move's shifts are many enough to share
// the cores. Applying an edit reruns the script, and fails unless that draws just what the edit
// listed.
import dragscript { Layout }
import random
import ../bench/sheet/sheet { gesture, proof_sheet, shape_gesture }

fn main() {
  var layout = Layout.new(proof_sheet()), rng = random.new(3), most_shifts = 0
  for n in 0..18 {
    hand = gesture(layout, n, 2, edit rng)
    var drag = layout.grab(hand.shape, hand.edge)
    for position in hand.positions {
      edits = drag.move_to(position).edits
      most_shifts = max(most_shifts, edits.sum(offer => offer.others.size))
      for offer in edits {
        var applied = copy layout
        applied.apply(offer)
        if applied.shapes()[hand.shape].at(hand.edge) != position { panic("the edge missed") }
      }
    }
  }

  if most_shifts < 100_000 { panic("no move was large enough") }

  var pairs = 0
  for n in 0..18 {
    hand = shape_gesture(layout, n, 2, edit rng)
    var drag = layout.grab_shape(hand.shape, hand.hold)
    for (x, y) in hand.points {
      for offer in drag.move_to(x, y).edits {
        pairs += Int(offer.second is not none)
        var applied = copy layout
        applied.apply_shape_edit(offer)
        if not drag.grip.is_in_place(applied.shapes()[hand.shape], x, y) {
          panic("the shape missed")
        }
      }
    }
  }

  if pairs < 100 { panic("too few pairs were offered") }
}
