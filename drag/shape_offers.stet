// What a drag of a corner or a whole shape answers with.
import ../machine/shapes { Shape, Shift }
import ./offers { Refusal, are_true_shifts }

// A new value for one constant.
pub data Change { constant: Text, from: Int, to: Int }

// New values for one constant or two, in the order in which they were declared. `dragged` and
// `others` are as in an edge's edit.
pub data ShapeEdit { first: Change, second: Change? = none, dragged: Shift, others: List<Shift> }

pub fn ShapeEdit.changes(self) -> List<Change> {
  if @second is some(second) { [@first, second] } else { [@first] }
}

// Whether the edit tells the truth about a change of the shapes.
pub spec fn ShapeEdit.describes(self, before: [Shape], after: [Shape]) -> Bool {
  are_true_shifts(@dragged, @others, before, after)
}

// The best edit is first. A constant in a held edge's trace is refused if it wouldn't do alone, and
// is in none of the edits. If `gave_up` is true, the drag's Effort ran out, and a better edit may
// have been missed.
pub data ShapeOffers { edits: List<ShapeEdit>, refusals: List<Refusal>, gave_up: Bool }
