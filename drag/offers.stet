// What a drag answers with.
import ../machine/shapes { Edge, Shape, Shift }

// A new value for one constant. `dragged` is what the dragged shape becomes, and `others` has every
// other shape that would be different, in drawing order.
pub data Edit { constant: Text, from: Int, to: Int, dragged: Shift, others: List<Shift> }

// Whether the edit tells the truth about a change of the shapes: none is added or removed, each
// that it names ends up where it says, and the rest stay as they were.
pub spec fn Edit.describes(self, before: [Shape], after: [Shape]) -> Bool {
  after.size == before.size
    and after.get(@dragged.shape) == @dragged.to
    and (every shift in @others { after.get(shift.shape) == shift.to })
    and every shape in 0..after.size {
      shape == @dragged.shape
        or @others.any(shift => shift.shape == shape)
        or after[shape] == before[shape]
    }
}

// If values were tried, the reason is what was wrong with the nearest.
pub type Reason =
  | locked
  | no_value  // No whole number was found that gives the position.
  | changes_shape_count
  | faults  // The script would stop with a Fault.
  | misses  // The script would take another path, and the dragged edge wouldn't be at the position.

// Says why a constant in the edge's trace has no edit. If `gave_up` is true, the drag's Effort ran
// out first, and a value that works may yet exist.
pub data Refusal { constant: Text, reason: Reason, gave_up: Bool = false }

// Each constant in the edge's trace is in one of the lists. The best edit is first.
pub data Offers { edits: List<Edit>, refusals: List<Refusal> }

// Puts first the edits that disturb the fewest other shapes. Among those, it favors moving fewer of
// the dragged shape's own edges, so that a resize beats a slide, and then the smaller change.
pub fn rank(edit edits: List<Edit>, grabbed: Shape) {
  edits.sort_by(each => {
    moved_edges = Edge.all.count(edge => each.dragged.to.at(edge) != grabbed.at(edge))
    (each.others.size, moved_edges, (each.to - each.from).abs())
  })
}
