// What a drag answers with.
import ../machine/shapes { Edge, Shape, Shift }

// A new value for one constant. `dragged` is what the dragged shape becomes, and `others` has every
// other shape that would be different, in drawing order.
pub data Edit { constant: Text, from: Int, to: Int, dragged: Shift, others: List<Shift> }

// Whether the edit tells the truth about a change of the shapes: there are as many as before, each
// that it names ends up where it says, and the rest stay as they were.
pub spec fn Edit.describes(self, before: [Shape], after: [Shape]) -> Bool {
  are_true_shifts(@dragged, @others, before, after)
}

pub spec fn are_true_shifts(
  dragged: Shift,
  others: [Shift],
  before: [Shape],
  after: [Shape],
) -> Bool {
  after.size == before.size
    and after.get(dragged.shape) == dragged.to
    and (every shift in others { after.get(shift.shape) == shift.to })
    and every shape in 0..after.size {
      shape == dragged.shape
        or others.any(shift => shift.shape == shape)
        or after[shape] == before[shape]
    }
}

// Whether the other shapes that it lists all change, and each is there once, in drawing order. If
// it also `describes` a change, then `others.size` is the number of other shapes that are
// disturbed.
pub spec fn Edit.lists_only_changes(self, before: [Shape]) -> Bool {
  are_all_changes(@dragged, @others, before)
}

pub spec fn are_all_changes(dragged: Shift, others: [Shift], before: [Shape]) -> Bool {
  every j, shift in others {
    shift.shape != dragged.shape
      and before.get(shift.shape) != shift.to
      and every i in 0..j { others[i].shape < shift.shape }
  }
}

// If values were tried, the reason is what was wrong with the nearest. `faults` and
// `changes_shape_count` come before `changes_labels`, which comes before `misses`.
pub type Reason =
  | locked
  | no_value  // No whole number at or above the minimum was found that puts what's held in place.
  | changes_shape_count
  | faults          // The script would stop with a Fault.
  | misses          // The script would take another path, and a held edge wouldn't be in its place.
  | changes_labels  // It would draw as many shapes as before, but another label in some place.

// Says why a constant in the trace of a held edge has no edit. For a corner or a whole shape, the
// reason is about changing that constant alone. If `gave_up` is true, the drag's Effort ran out
// first, and a value that works may yet exist.
pub data Refusal { constant: Text, reason: Reason, gave_up: Bool = false }

// Each constant in the edge's trace is in one of the lists. The best edit is first.
pub data Offers { edits: List<Edit>, refusals: List<Refusal> }

// Whether one edit has to come before another, whichever constants they change. `grabbed` is the
// dragged shape as it was.
pub spec fn Edit.is_gentler_than(self, other: Edit, grabbed: Shape) -> Bool {
  if @others.size != other.others.size { return @others.size < other.others.size }
  (moved, other_moved) = (edges_apart(@dragged.to, grabbed), edges_apart(other.dragged.to, grabbed))
  if moved != other_moved { return moved < other_moved }
  max(@to - @from, @from - @to) < max(other.to - other.from, other.from - other.to)
}

spec fn edges_apart(a: Shape, b: Shape) -> Int {
  Int(a.left != b.left) + Int(a.top != b.top) + Int(a.right != b.right) + Int(a.bottom != b.bottom)
}

// Puts first the edits that disturb the fewest other shapes. Among those, it favors moving fewer of
// the dragged shape's own edges, so that a resize beats a slide, and then the smaller change.
pub fn rank(edit edits: List<Edit>, grabbed: Shape) {
  claim is_permutation(edits, old edits)
  claim every j in 0..edits.size {
    every i in 0..j {
      edits[i].is_gentler_than(edits[j], grabbed)
        or (not edits[j].is_gentler_than(edits[i], grabbed)
          and comes_before(edits[i], edits[j], old edits))
    }
  }

  edits.sort_by(each => {
    (each.others.size, moved_edges(each.dragged.to, grabbed), (each.to - each.from).abs())
  })
}

pub spec fn comes_before(first: Edit, second: Edit, edits: [Edit]) -> Bool {
  any j in 0..edits.size {
    edits[j] == second and any i in 0..j { edits[i] == first }
  }
}

pub fn moved_edges(shape: Shape, grabbed: Shape) -> Int {
  claim result == edges_apart(shape, grabbed)

  Edge.all.count(edge => shape.at(edge) != grabbed.at(edge))
}
