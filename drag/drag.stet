// Follows one edge as a designer moves it.
import ../machine/scene { Scene }
import ../machine/script { Constant }
import ../machine/shapes { Shift }
import ../machine/trace { Trace }
import ./formula { formulas_for }
import ./grip { Effort, Grip }
import ./listing { Listing }
import ./offers { Edit, Offers, Refusal, rank }
import ./solver { Setting, Solver, Workspace }

// A drag keeps the layout as it was when the edge was grabbed, and never changes it. Its handles
// are the constants that the edge came from, and it has a solver for each.
pub type Drag {
  pub readonly grip: Grip,
  setting: Setting,
  handles: List<Constant>,
  solvers: List<Solver>,
  workspace: Workspace,
  listing: Listing,
}

// Whether each constant that the drag may offer is one of these, with the same value and lock.
pub spec fn Drag.has_only(self, constants: [Constant]) -> Bool {
  every handle in @handles { constants.has(handle) }
}

// Does the work that's the same for every move.
pub fn start(
  take scene: Scene,
  trace: Trace,
  constants: [Constant],
  grip: Grip,
  effort: Effort,
) -> Drag {
  var handles = List<Constant>(), solvers = List<Solver>()
  root = trace.edges[grip.shape][Int(grip.edge)]
  for formula in take formulas_for(trace, scene.drawing.constants, root) {
    handles.push(constants[formula.constant])
    solvers.push(Solver.new(formula))
  }

  Drag {
    grip,
    setting: Setting { scene, grip, effort },
    handles,
    solvers,
    workspace: Workspace.new(),
    listing: Listing.new(),
  }
}

// Returns the edits that put the edge at a position, with at most one for each constant.
pub fn Drag.move_to(edit self, position: Int) -> Offers {
  claim @grip == old @grip and identical(@handles, old @handles)
  claim result.edits.size + result.refusals.size == @handles.size
  claim every offer in result.edits {
    offer.dragged.shape == @grip.shape and offer.dragged.to.at(@grip.edge) == position
  }

  claim every offer in result.edits {
    @handles.any(handle => handle.name == offer.constant and not handle.is_locked)
  }

  claim every i in 1..result.edits.size {
    result.edits[i - 1].others.size <= result.edits[i].others.size
  }

  var edits = List<Edit>(), refusals = List<Refusal>()
  @listing.clear()
  for i, handle in @handles {
    match take answer(
      @setting,
      handle,
      @grip,
      position,
      edit @solvers[i],
      edit @workspace,
      edit @listing,
    ) {
      :offered(found) => edits.push(found)
      :refused(refusal) => refusals.push(refusal)
    }
  }

  @listing.finish()
  for i, edit offer in edits { offer.others = @listing.take_list(i) }
  rank(edit edits, @grip.from)
  Offers { edits, refusals }
}

type Answer = offered(Edit) | refused(Refusal)

// An edit's other shapes are left in the listing.
fn answer(
  setting: Setting,
  constant: Constant,
  grip: Grip,
  position: Int,
  edit solver: Solver,
  edit workspace: Workspace,
  edit listing: Listing,
) -> Answer {
  if constant.is_locked {
    return :refused(Refusal { constant: constant.name, reason: :locked })
  }

  match solver.solve(setting, position, edit workspace) {
    :refused(reason, gave_up) => :refused(Refusal { constant: constant.name, reason, gave_up })
    :lands(value) => {
      patch = workspace.replay.patch(setting.scene.drawing.value)
      dragged = Shift { shape: grip.shape, to: patch.shape(grip.shape) }
      if not grip.has_landed(dragged.to, position) { panic("a solver only finds values that land") }
      listing.add(patch, except: grip.shape)
      :offered(Edit {
        constant: constant.name,
        from: constant.value,
        to: value,
        dragged,
        others: [],
      })
    }
  }
}
