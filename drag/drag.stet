// Follows one edge as a designer moves it.
//
// The search proposes values for each constant, and a replay decides. So an edit is right even if
// the search isn't, and a slip in the search can only lose an offer.
import ../machine/drawing { Scene }
import ../machine/numbers { Number }
import ../machine/script { Constant }
import ../machine/shapes { Edge, Shape, Shift }
import ./formula { Formula, formulas_for }
import ./offers { Edit, Offers, Reason, Refusal, rank }
import ./plan { Plan, Planner }
import ./replay { Replay }
import ./search { Search }

// Limits the work that one move spends on each constant. Most need a few windows and one try.
// - `max_windows`: how many ranges of values the search may look at.
// - `max_tries`: how many of the values that it finds may be replayed and turned down.
pub data Effort { max_windows: Size = 2_000, max_tries: Size = 32 }

// A constant that the edge came from.
data Handle { constant: Constant, formula: Formula }

// The edge that's being dragged. `from` is its shape as it was before the drag.
pub data Grip { shape: u32, edge: Edge, from: Shape }

// A drag keeps the layout as it was when the edge was grabbed, and never changes it.
pub type Drag {
  pub readonly grip: Grip,
  scene: Scene,
  handles: List<Handle>,
  effort: Effort,
  // A handle's plan is made when its first value is tried.
  plans: List<Plan?>,
  planner: Planner,
  replay: Replay,
}

// Whether each constant that the drag may offer is one of these, with the same value and lock.
pub spec fn Drag.has_only(self, constants: [Constant]) -> Bool {
  every handle in @handles { constants.has(handle.constant) }
}

// Does the work that's the same for every move.
pub fn start(take scene: Scene, constants: [Constant], grip: Grip, effort: Effort) -> Drag {
  var handles = List<Handle>()
  trace = scene.drawing.trace
  for formula in take formulas_for(trace, trace.edges[grip.shape][Int(grip.edge)]) {
    handles.push(Handle { constant: constants[formula.constant], formula })
  }

  plans = List<Plan?>.filled(handles.size, none)
  replay = Replay.new(scene.drawing.value)
  Drag { grip, scene, handles, effort, plans, planner: Planner.new(), replay }
}

// Returns the edits that put the edge at a position, with at most one for each constant.
pub fn Drag.move_to(edit self, position: Int) -> Offers {
  claim @grip == old @grip and identical(@handles, old @handles)
  claim result.edits.size + result.refusals.size == @handles.size
  claim every offer in result.edits {
    offer.dragged.shape == @grip.shape and offer.dragged.to.at(@grip.edge) == position
  }

  claim every offer in result.edits {
    @handles.any(handle => handle.constant.name == offer.constant and not handle.constant.is_locked)
  }

  claim every i in 1..result.edits.size {
    result.edits[i - 1].others.size <= result.edits[i].others.size
  }

  var edits = List<Edit>(), refusals = List<Refusal>()
  for i, handle in @handles {
    match take nearest_edit(
      @scene,
      handle,
      @grip,
      position,
      @effort,
      edit @plans[i],
      edit @planner,
      edit @replay,
    ) {
      :offered(found) => edits.push(found)
      :refused(refusal) => refusals.push(refusal)
    }
  }

  rank(edit edits, @grip.from)
  Offers { edits, refusals }
}

type Verdict = offered(Edit) | refused(Refusal)

// Tries the values that the trace says would do, nearest first, until one really does.
fn nearest_edit(
  scene: Scene,
  handle: Handle,
  grip: Grip,
  position: Int,
  effort: Effort,
  edit plan: Plan?,
  edit planner: Planner,
  edit replay: Replay,
) -> Verdict {
  constant = handle.constant
  if constant.is_locked {
    return :refused(Refusal { constant: constant.name, reason: :locked })
  }

  var search = Search.new(Number(constant.value), position, effort.max_windows)
  var refusal = Refusal { constant: constant.name, reason: :no_value }, tries = 0
  loop {
    value = match search.next(handle.formula) {
      :no_more => return :refused(refusal)
      :value(found) if tries < effort.max_tries => found
      :value(_) | :gave_up => return :refused(Refusal { ..refusal, gave_up: true })
    }

    if plan is none {
      plan = planner.plan(scene.program.value, scene.drawing.value, handle.formula.constant)
    }

    some(planned) = plan else panic("the plan has just been made")
    reason: Reason = match replay.outcome(scene, planned, value) {
      :faults => :faults
      :changes_shape_count => :changes_shape_count
      :draws => {
        patch = replay.patch(scene.drawing.value)
        dragged = Shift { shape: grip.shape, to: patch.shape(grip.shape) }
        if grip.has_landed(dragged.to, position) {
          return :offered(Edit {
            constant: constant.name,
            from: constant.value,
            to: value,
            dragged,
            others: patch.shifts(except: grip.shape),
          })
        }

        :misses
      }
    }

    if tries == 0 { refusal.reason = reason }
    tries += 1
  }
}

// On another path, a different shape may be drawn in the dragged one's turn, which doesn't count.
fn Grip.has_landed(self, shape: Shape, position: Int) -> Bool {
  shape.at(@edge) == position and shape.label == @from.label
}
