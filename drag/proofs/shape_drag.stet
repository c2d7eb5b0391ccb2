// Why an edit is true, once it has its list of other shapes.
part of shape_drag

spec fn are_among(origins: Map<u32, Constant>, constants: [Constant]) -> Bool {
  every position, origin in origins { constants.get(position) == origin }
}

// Whether an edit's changes are these values.
spec fn makes(offer: ShapeEdit, values: Values, constants: [Constant]) -> Bool {
  is_change_of(offer.first, values.first, constants)
    and (offer.second is none) == (values.second is none)
    and if offer.second is some(change) and values.second is some(second) {
      is_change_of(change, second, constants)
    }
}

spec fn is_change_of(change: Change, assignment: Assignment, constants: [Constant]) -> Bool {
  constants.get(assignment.constant) is some(each)
    and each.name == change.constant
    and change.to == assignment.value
}

// Whether a rerun with some values would draw just these shifts.
spec fn draws(values: Values, dragged: Shift, others: [Shift], scene: Scene) -> Bool {
  before = scene.drawing.shapes
  scene.rerun(values.first.constant, values.first.value, values.second) is some(after)
    and have_same_labels(before, after)
    and after.get(dragged.shape) == dragged.to
    and others == shifts_between(before, after, 0, after.size, dragged.shape)
}

proof fn true_with_its_others(
  offer: ShapeEdit,
  values: Values,
  scene: Scene,
  constants: [Constant],
) {
  require have_distinct_names(constants),
    makes(offer, values, constants),
    draws(values, offer.dragged, offer.others, scene)
  claim is_true(offer, scene, constants)

  if scene.rerun(values.first.constant, values.first.value, values.second) is some(after) {
    shifts_are_exact(scene.drawing.shapes, after, after.size, offer.dragged.shape)
  }
}
