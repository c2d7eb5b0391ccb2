// What a drag keeps true between moves, and in the middle of one.
part of drag

// Whether each solver is for its origin, and they're in the order of the constants.
spec fn are_solvers_for(solvers: [Solver], origins: [Constant], constants: [Constant]) -> Bool {
  solvers.size == origins.size and every j in 0..solvers.size {
    constants.get(solvers[j].formula.constant) == origins[j]
      and solvers[j].least() == least_of(origins[j])
      and every i in 0..j { solvers[i].formula.constant < solvers[j].formula.constant }
  }
}

// Whether the formulas give each position to which one unlocked constant can move the edge, on its
// path.
spec fn leave_none_out(formulas: [Formula], setting: Setting, constants: [Constant]) -> Bool {
  Setting { scene, grip, .. } = setting
  every constant in 0..scene.drawing.constants.size {
    every value: Number {
      if constants.get(constant)?.is_locked == false
          and scene.keeps_path(constant, value)
          and scene.rerun(constant, value) is some(after)
          and after.get(grip.shape) is some(dragged) {
        dragged.at(grip.edge) == grip.from.at(grip.edge)
          or formulas.any(
            each => each.constant == constant and each.edge_at(value) == dragged.at(grip.edge)
          )
      }
    }
  }
}

// Whether a new value for one constant can only change a label by changing the path.
spec fn keeps_labels_on_its_path(scene: Scene) -> Bool {
  every constant in 0..scene.drawing.constants.size {
    every value: Number {
      if scene.keeps_path(constant, value) and scene.rerun(constant, value) is some(after) {
        have_same_labels(scene.drawing.shapes, after)
      }
    }
  }
}

spec fn are_right_for(solvers: [Solver], setting: Setting) -> Bool {
  every solver in solvers { solver.is_right_for(setting) }
}

spec fn are_in_order(edits: [Edit], constants: [Constant]) -> Bool {
  every j in 0..edits.size {
    every i in 0..j {
      place_of(edits[i], constants) < place_of(edits[j], constants)
    }
  }
}

spec fn is_offer(offer: Edit, grip: Grip, position: Int, constants: [Constant]) -> Bool {
  offer.dragged.shape == grip.shape
    and offer.dragged.to.at(grip.edge) == position
    and constants.any(
      each => each.name == offer.constant
        and each.value == offer.from
        and not each.is_locked
        and meets_minimum(offer.to, each)
    )
}

// Whether an edit of a constant would be true, with these as its other shapes.
spec fn is_true_with(offer: Edit, others: [Shift], setting: Setting, constant: Int) -> Bool {
  before = setting.scene.drawing.shapes
  setting.scene.rerun(constant, offer.to) is some(after)
    and have_same_labels(before, after)
    and after.get(offer.dragged.shape) == offer.dragged.to
    and others == shifts_between(before, after, 0, after.size, offer.dragged.shape)
}

proof fn true_with_its_others(offer: Edit, setting: Setting, constants: [Constant]) {
  require is_true_with(offer, offer.others, setting, place_of(offer, constants))
  claim is_true(offer, setting, constants)

  if setting.scene.rerun(place_of(offer, constants), offer.to) is some(after) {
    shifts_are_exact(setting.scene.drawing.shapes, after, after.size, offer.dragged.shape)
  }
}
