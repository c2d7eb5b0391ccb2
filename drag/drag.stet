// Follows one edge as a designer moves it.
import ../machine/drawing { Scene }
import ../machine/script { Constant }
import ../machine/shapes { Shift }
import ../machine/trace { Trace }
import ./formula { Formula, formulas_for }
import ./grip { Effort, Grip }
import ./offers { Edit, Offers, Refusal, rank }
import ./patch { Sources }
import ./solver { Setting, Solver, Workspace }

// A constant that the edge came from.
data Handle { constant: Constant, formula: Formula }

// A drag keeps the layout as it was when the edge was grabbed, and never changes it. It has a
// solver for each handle.
pub type Drag {
  pub readonly grip: Grip,
  setting: Setting,
  handles: List<Handle>,
  solvers: List<Solver>,
  workspace: Workspace,
  sources: Sources,
}

// Whether each constant that the drag may offer is one of these, with the same value and lock.
pub spec fn Drag.has_only(self, constants: [Constant]) -> Bool {
  every handle in @handles { constants.has(handle.constant) }
}

// Does the work that's the same for every move.
pub fn start(
  take scene: Scene,
  trace: Trace,
  constants: [Constant],
  grip: Grip,
  effort: Effort,
) -> Drag {
  var handles = List<Handle>()
  for formula in take formulas_for(
    trace,
    scene.drawing.registers,
    trace.edges[grip.shape][Int(grip.edge)],
  ) {
    handles.push(Handle { constant: constants[formula.constant], formula })
  }

  solvers = handles.map(_ => Solver.new())
  Drag {
    grip,
    setting: Setting { scene, grip, effort },
    handles,
    solvers,
    workspace: Workspace.new(),
    sources: Sources.new(),
  }
}

// Returns the edits that put the edge at a position, with at most one for each constant.
pub fn Drag.move_to(edit self, position: Int) -> Offers {
  claim @grip == old @grip and identical(@handles, old @handles)
  claim result.edits.size + result.refusals.size == @handles.size
  claim every offer in result.edits {
    offer.dragged.shape == @grip.shape and offer.dragged.to.at(@grip.edge) == position
  }

  claim every offer in result.edits {
    @handles.any(handle => handle.constant.name == offer.constant and not handle.constant.is_locked)
  }

  claim every i in 1..result.edits.size {
    result.edits[i - 1].others.size <= result.edits[i].others.size
  }

  var edits = List<Edit>(), refusals = List<Refusal>()
  @sources.clear()
  for i, handle in @handles {
    match take answer(
      @setting,
      handle,
      position,
      edit @solvers[i],
      edit @workspace,
      edits,
      edit @sources,
    ) {
      :offered(found) => edits.push(found)
      :refused(refusal) => refusals.push(refusal)
    }
  }

  rank(edit edits, @grip.from)
  Offers { edits, refusals }
}

type Answer = offered(Edit) | refused(Refusal)

fn answer(
  setting: Setting,
  handle: Handle,
  position: Int,
  edit solver: Solver,
  edit workspace: Workspace,
  earlier: [Edit],
  edit sources: Sources,
) -> Answer {
  constant = handle.constant
  if constant.is_locked {
    return :refused(Refusal { constant: constant.name, reason: :locked })
  }

  match solver.solve(setting, handle.formula, position, edit workspace) {
    :refused(reason, gave_up) => :refused(Refusal { constant: constant.name, reason, gave_up })
    :lands(value) => {
      shape = setting.grip.shape
      patch = workspace.replay.patch(setting.scene.drawing.value)
      :offered(Edit {
        constant: constant.name,
        from: constant.value,
        to: value,
        dragged: Shift { shape, to: patch.shape(shape) },
        others: patch.shifts(shape, earlier, edit sources),
      })
    }
  }
}
