// Follows one edge as a designer moves it.
import ../machine/numbers { Number }
import ../machine/scene { Scene }
import ../machine/script { Constant, are_values_of, have_distinct_names, least_of, meets_minimum }
import ../machine/shapes { Shift, have_same_labels }
import ../machine/trace { Trace }
import ../machine/tracer { has_fixed_labels, is_true_along }
import ./formula { Formula, formulas_for }
import ./grip { Effort, Grip }
import ./listing { Listing }
import ./offers { Edit, Offers, Refusal, rank }
import ./search { is_nearer }
import ./shifts { shifts_are_exact, shifts_between }
import ./solver { Setting, Solver, Workspace, misses_nothing }
import ./verdict { Verdict }

part proofs/drag

// A drag keeps the layout as it was when the edge was grabbed, and never changes it. Its origins
// are the constants that the edge came from, and it has a solver for each.
pub type Drag {
  pub readonly grip: Grip,
  setting: Setting,
  constants: ProofOnly<List<Constant>>,
  origins: List<Constant>,
  solvers: List<Solver>,
  workspace: Workspace,
  listing: Listing,
}
  claim @setting.grip == @grip
  claim @listing.before == @setting.scene.drawing.shapes and @listing.except == @grip.shape
  claim @listing.whole.is_empty()
  claim have_distinct_names(@constants)
  claim are_values_of(@setting.scene.drawing.constants, @constants)
  claim are_solvers_for(@solvers, @origins, @constants)
  claim leave_none_out(@solvers.map(solver => solver.formula), @setting, @constants)
  claim if @workspace.is_trusted(@setting) { are_right_for(@solvers, @setting) }
  claim keeps_labels_on_its_path(@setting.scene)

  // A locked constant is never solved for, so it isn't worth a step.
  claim every i, origin in @origins { not origin.is_locked or @solvers[i].formula.size() == 0 }

  claim every pub method {
    @grip == old @grip
      and identical(@setting, old @setting)
      and @constants == old @constants
      and @origins == old @origins
  }

// Whether the drag began in a layout with this scene, and these values, locks and minimums.
pub spec fn began_in(drag: Drag, scene: Scene, constants: [Constant]) -> Bool {
  identical(drag.setting.scene, scene) and drag.constants == constants
}

pub spec fn Drag.effort(self) -> Effort { @setting.effort }

// Whether each replay that the drag has made agreed with a rerun. Tests check that it always does.
pub spec fn Drag.replays_agree(self) -> Bool { @workspace.replay.has_agreed(@setting.scene) }

// Whether each band that its searches have used was sound. Tests check that too.
pub spec fn Drag.bands_are_sound(self) -> Bool { @workspace.has_sound_bands() }

// Does the work that's the same for every move.
pub fn start(
  take scene: Scene,
  trace: Trace,
  constants: [Constant],
  grip: Grip,
  effort: Effort,
) -> Drag {
  proved require have_distinct_names(constants), are_values_of(scene.drawing.constants, constants)
  proved require constants.size == scene.script.constants.size
  proved require is_true_along(trace, scene.script.value, scene.drawing.path)
  proved require has_fixed_labels(scene.script.value, scene.drawing.path)
  proved require scene.drawing.shapes.get(grip.shape) == grip.from
  claim result.grip == grip
    and result.effort() == effort
    and began_in(result, scene, constants)
    and result.replays_agree()
    and result.bands_are_sound()

  setting = Setting { scene, grip, effort }
  drawing = setting.scene.drawing.value
  var origins = List<Constant>(), solvers = List<Solver>()
  locked = constants.map(constant => constant.is_locked)
  formulas = formulas_for(trace, drawing.constants, locked, trace.edges[grip.shape][Int(grip.edge)])
  spec all = formulas
  prove leave_none_out(all, setting, constants)
  for done, formula in take formulas {
    invariant solvers.size == done and every i in 0..done { solvers[i].formula == all[i] }
    invariant are_solvers_for(solvers, origins, constants) and are_right_for(solvers, setting)

    origins.push(constants[formula.constant])
    least = least_of(constants[formula.constant])
    solvers.push(Solver.new(formula, least, setting))
  }

  listing = Listing.new(drawing.shapes, except: grip.shape)
  Drag {
    grip,
    setting,
    constants: proof_only(constants),
    origins,
    solvers,
    workspace: Workspace.new(),
    listing,
  }
}

// Returns the edits that put the edge at a position, with at most one for each constant.
pub fn Drag.move_to(edit self, position: Int) -> Offers {
  claim result.edits.size + result.refusals.size == @origins.size
  claim every offer in result.edits {
    offer.dragged.shape == @grip.shape and offer.dragged.to.at(@grip.edge) == position
  }

  claim every offer in result.edits {
    @constants.any(
      each => each.name == offer.constant and each.value == offer.from and not each.is_locked
    )
  }

  // No edit takes a constant below the minimum that it had at the grab.
  claim every offer in result.edits {
    every each in @constants { each.name != offer.constant or meets_minimum(offer.to, each) }
  }

  claim every j in 0..result.edits.size {
    every i in 0..j {
      @ranks_above(result.edits[i], result.edits[j])
        and result.edits[i].constant != result.edits[j].constant
    }
  }

  // A rerun with an edit's value draws the same labels in the same order, and just what the edit
  // says. So the edge lands.
  claim if @replays_agree() {
    every offer in result.edits { is_true(offer, @setting, @constants) }
  }

  // Each constant in the trace is offered at the nearest value that would do, unless it's locked,
  // there's no such value, or the search says that it gave up.
  claim if @replays_agree() and @bands_are_sound() {
    every i, origin in @origins {
      is_answered(origin, @solvers[i].formula, result.edits, result.refusals, @setting, position)
    }
  }

  // So if changing one constant would do, with no loop or branch going another way, it's offered at
  // that value or a nearer one, unless the search says that it gave up.
  claim if @replays_agree() and @bands_are_sound() and position != @grip.from.at(@grip.edge) {
    every place, constant in @constants {
      every value: Number {
        if not constant.is_locked
            and meets_minimum(value, constant)
            and @setting.scene.keeps_path(place, value)
            and @setting.scene.rerun(place, value) is some(after)
            and after.get(@grip.shape) is some(dragged)
            and dragged.at(@grip.edge) == position {
          result.edits.any(
            offer => offer.constant == constant.name
              and not is_nearer(value, offer.to, constant.value)
          ) or result.refusals.any(refusal => refusal.constant == constant.name and refusal.gave_up)
        }
      }
    }
  }

  var edits = List<Edit>(), refusals = List<Refusal>()
  for i, origin in @origins {
    invariant are_solvers_for(@solvers, @origins, @constants)

    // Each origin so far has an answer, and each edit lands by an unlocked constant.
    invariant edits.size + refusals.size == i
    invariant every offer in edits { is_offer(offer, @grip, position, @constants) }
    invariant every offer in edits {
      i == @solvers.size or place_of(offer, @constants) < @solvers[i].formula.constant
    }

    invariant are_in_order(edits, @constants)
    invariant @listing.whole.size == edits.size
    invariant if @workspace.is_trusted(@setting) {
      are_right_for(@solvers, @setting) and every k in 0..i {
        is_answered(@origins[k], @solvers[k].formula, edits, refusals, @setting, position)
      }
    }

    invariant if @workspace.replay.has_agreed(@setting.scene) {
      every k, offer in edits {
        is_true_with(offer, @listing.whole[k], @setting, place_of(offer, @constants))
      }
    }

    match take answer(
      @setting,
      origin,
      @grip,
      position,
      edit @solvers[i],
      edit @workspace,
      edit @listing,
    ) {
      :offered(found) => edits.push(found)
      :refused(refusal) => refusals.push(refusal)
    }
  }

  var lists = @listing.finish()
  spec (found, whole) = (edits, lists)
  for i, edit offer in edits {
    invariant every k in 0..i { edits[k] == Edit { ..found[k], others: whole[k] } }

    offer.others = lists[i].take()
  }

  prove every offer in edits {
    if @workspace.replay.has_agreed(@setting.scene) { is_true(offer, @setting, @constants) }
  } by {
    true_with_its_others(offer, @setting, @constants)
  }

  rank(edit edits, @grip.from)
  Offers { edits, refusals }
}

// Of two edits that are as gentle as each other, the constant that was declared first wins.
spec fn Drag.ranks_above(self, first: Edit, second: Edit) -> Bool {
  first.is_gentler_than(second, @grip.from)
    or (not second.is_gentler_than(first, @grip.from)
      and place_of(first, @constants) < place_of(second, @constants))
}

spec fn place_of(offer: Edit, constants: [Constant]) -> Int {
  constants.find_where(each => each.name == offer.constant) else -1
}

spec fn is_true(offer: Edit, setting: Setting, constants: [Constant]) -> Bool {
  before = setting.scene.drawing.shapes
  setting.scene.rerun(place_of(offer, constants), offer.to) is some(after)
    and have_same_labels(before, after)
    and offer.describes(before, after)
    and offer.lists_only_changes(before)
}

spec fn is_answered(
  origin: Constant,
  formula: Formula,
  edits: [Edit],
  refusals: [Refusal],
  setting: Setting,
  position: Int,
) -> Bool {
  edits.any(
    offer => offer.constant == origin.name
      and is_nearest(offer.to, origin, formula, setting, position)
  ) or refusals.any(refusal => is_fair(refusal, origin, formula, setting, position))
}

spec fn is_nearest(
  value: Int,
  origin: Constant,
  formula: Formula,
  setting: Setting,
  position: Int,
) -> Bool {
  Number.of(value) is some(number)
    and misses_nothing(:lands(number), formula, least_of(origin), setting, position)
}

spec fn is_fair(
  refusal: Refusal,
  origin: Constant,
  formula: Formula,
  setting: Setting,
  position: Int,
) -> Bool {
  refusal.constant == origin.name
    and if origin.is_locked {
      refusal.reason is :locked
    } else {
      reason = refusal.reason
      verdict: Verdict<Number> = if refusal.gave_up { :gave_up(reason) } else { :refused(reason) }
      misses_nothing(verdict, formula, least_of(origin), setting, position)
    }
}

type Answer = offered(Edit) | refused(Refusal)

// An edit's other shapes are left in the listing.
fn answer(
  setting: Setting,
  constant: Constant,
  grip: Grip,
  position: Int,
  edit solver: Solver,
  edit workspace: Workspace,
  edit listing: Listing,
) -> Answer {
  proved require listing.before == setting.scene.drawing.shapes
  proved require listing.except == grip.shape and setting.grip == grip
  proved require solver.least() == least_of(constant)
  claim if workspace.has_sound_bands() { (old workspace).has_sound_bands() }
  claim if workspace.is_trusted(setting) and (old solver).is_right_for(setting) {
    solver.is_right_for(setting) and match result {
      :offered(offer) => is_nearest(offer.to, constant, solver.formula, setting, position)
      :refused(refusal) => is_fair(refusal, constant, solver.formula, setting, position)
    }
  }

  claim (old listing.whole).is_prefix_of(listing.whole)
  claim listing.whole.size == old listing.whole.size + Int(result is :offered(_))
  claim if workspace.replay.has_agreed(setting.scene) {
    (old workspace).replay.has_agreed(setting.scene)
      and if result is :offered(offer) {
        is_true_with(offer, listing.whole[listing.whole.size - 1], setting, solver.formula.constant)
      }
  }

  claim listing.before == old listing.before and listing.except == old listing.except
  claim solver.formula == old solver.formula and solver.least() == (old solver).least()
  claim if result is :offered(offer) {
    not constant.is_locked
      and offer.constant == constant.name
      and offer.from == constant.value
      and meets_minimum(offer.to, constant)
      and offer.dragged.shape == grip.shape
      and offer.dragged.to.at(grip.edge) == position
  }

  if constant.is_locked {
    return :refused(Refusal { constant: constant.name, reason: :locked })
  }

  match solver.solve(setting, position, edit workspace) {
    :refused(reason) => :refused(Refusal { constant: constant.name, reason })
    :gave_up(reason) => :refused(Refusal { constant: constant.name, reason, gave_up: true })
    :lands(value) => {
      patch = workspace.replay.patch(setting.scene.drawing.value)
      dragged = Shift { shape: grip.shape, to: patch.shape(grip.shape) }
      if dragged.to.at(grip.edge) != position { panic("a solver only finds values that land") }
      listing.add(patch)
      :offered(Edit {
        constant: constant.name,
        from: constant.value,
        to: value,
        dragged,
        others: [],
      })
    }
  }
}
