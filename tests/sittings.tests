// Has several designers work on one layout at once, and compares it with the model after each step.
import dragscript { Drag, Edge, Edit, Hold, Layout, ShapeDrag, ShapeEdit, Shift }
import random { Rng }
import ./helpers { all_drawn, as_drawn, values }
import ./model { Drawn, Program, is_allowed, labels_of, number_of }
import ./programs { Kind }

// `program` has the constants' present values. The drags and edits may be from long ago.
data Sitting {
  layout: Layout,
  program: Program,
  locked: List<Bool>,
  minimums: List<Int?>,
  drags: List<Drag> = [],
  edits: List<Edit> = [],
  shape_drags: List<ShapeDrag> = [],
  shape_edits: List<ShapeEdit> = [],
}

// Returns none if the constant is locked, the value is below its minimum, or the program would
// fault.
fn Sitting.shapes_with(self, constant: Int, value: Int) -> List<Drawn>? {
  if @locked[constant] or not is_allowed(value, @minimums[constant]) { return none }
  var constants = copy @program.constants
  constants[constant] = value
  model.draw(@program.body, constants)?.shapes
}

fn Sitting.set(edit self, constant: Int, value: Int) {
  if @shapes_with(constant, value) is none {
    expect @layout.set("{constant}", value) fails _
  } else {
    @layout.set("{constant}", value)
    @program.constants[constant] = value
  }
}

fn Sitting.set_minimum(edit self, constant: Int, minimum: Int) {
  value = @program.constants[constant]
  if value < minimum and @shapes_with(constant, minimum) is none {
    expect @layout.set_minimum("{constant}", minimum) fails _
  } else {
    @layout.set_minimum("{constant}", minimum)
    @minimums[constant] = minimum
    @program.constants[constant] = max(value, minimum)
  }
}

// A step by a designer who gives minimums and takes them off, while the others drag.
fn Sitting.minimum_step(edit self, edit rng: Rng) {
  constant = rng.below(@minimums.size)
  if rng.chance(0.7) {
    @set_minimum(constant, @program.constants[constant] + rng.between(-3, 3))
  } else {
    @layout.remove_minimum("{constant}")
    @minimums[constant] = none
  }
}

// Returns the shapes after some shifts, unless one is of a missing shape or changes a label.
fn Sitting.promised(self, shifts: [Shift]) -> List<Drawn>? {
  var shapes = all_drawn(@layout)
  for shift in shifts {
    if shift.shape >= shapes.size { return none }
    shapes[shift.shape] = as_drawn(@layout, shift.to)
  }

  if labels_of(shapes) == labels_of(all_drawn(@layout)) { shapes } else { none }
}

fn Sitting.apply(edit self, offer: Edit) {
  constant = number_of(offer.constant)
  if @promised(offer.others + [offer.dragged]) is some(shapes)
      and @shapes_with(constant, offer.to) == shapes {
    @layout.apply(offer)
    @program.constants[constant] = offer.to
  } else {
    expect @layout.apply(offer) fails _
  }
}

fn Sitting.apply_shape_edit(edit self, offer: ShapeEdit) {
  var constants = copy @program.constants, is_refused = false
  for change in offer.changes() {
    constant = number_of(change.constant)
    constants[constant] = change.to
    is_refused = is_refused or @locked[constant] or not is_allowed(change.to, @minimums[constant])
  }

  if not is_refused
      and @promised(offer.others + [offer.dragged]) is some(shapes)
      and model.draw(@program.body, constants)?.shapes == shapes {
    @layout.apply_shape_edit(offer)
    @program.constants = constants
  } else {
    expect @layout.apply_shape_edit(offer) fails _
  }
}

// A step by one of the designers who drag corners and whole shapes.
fn Sitting.shape_step(edit self, edit rng: Rng) {
  match rng.below(5) {
    0 | 1 if not @shape_drags.is_empty() => {
      edit drag = @shape_drags[rng.below(@shape_drags.size)]
      x = drag.grip.from.at(drag.grip.hold.across) + rng.between(-3, 3)
      y = drag.grip.from.at(drag.grip.hold.down) + rng.between(-3, 3)
      @shape_edits.append(drag.move_to(x, y).edits)
    }
    2 | 3 if not @shape_edits.is_empty() => {
      @apply_shape_edit(@shape_edits.swap_remove(rng.below(@shape_edits.size)))
    }
    else => @shape_drags.push(
      @layout.grab_shape(rng.below(@layout.shapes().size), Hold.all[rng.below(5)])
    )
  }
}

// Applies an edit that no drag offered, and that lists every shape as a rerun would draw it.
fn Sitting.apply_by_hand(edit self, constant: Int, to: Int) {
  var changed = copy @layout
  changed.set("{constant}", to) catch _ { return }
  after = changed.shapes()
  var others = List.filled_by(after.size, i => Shift { shape: u32(i), to: after[i] })
  dragged = others.remove(0)
  @apply(Edit { constant: "{constant}", from: @program.constants[constant], to, dragged, others })
}

fn Sitting.step(edit self, edit rng: Rng) {
  constant = rng.below(@locked.size)
  match rng.below(10) {
    0 => @set(constant, rng.between(-3, 30))
    1 => {
      @locked[constant] = rng.chance(0.4)
      if @locked[constant] { @layout.lock("{constant}") } else { @layout.unlock("{constant}") }
    }
    2..=4 if not @drags.is_empty() => {
      edit drag = @drags[rng.below(@drags.size)]
      @edits.append(drag.move_to(drag.grip.from.at(drag.grip.edge) + rng.between(-6, 6)).edits)
    }
    5..=7 if not @edits.is_empty() => @apply(@edits.swap_remove(rng.below(@edits.size)))
    8 => @apply_by_hand(constant, rng.between(-3, 30))
    else => @drags.push(@layout.grab(rng.below(@layout.shapes().size), Edge.all[rng.below(4)]))
  }
}

test "a layout draws its constants after any steps, and takes just the edits that are still true" (
  seed: Int,
) {
  var rng = random.new(seed)
  program = each(Kind.ordinary, Kind.trading).program(edit rng)
  layout = Layout.new(program.script()) catch _ { return }
  var sitting = Sitting {
    layout,
    program,
    locked: program.constants.map(_ => false),
    minimums: List<Int?>.filled(program.constants.size, none),
  }

  has_minimums = each(false, true)
  for _ in 0..25 {
    sitting.step(edit rng)
    if rng.chance(0.5) { sitting.shape_step(edit rng) }
    if has_minimums and rng.chance(0.3) { sitting.minimum_step(edit rng) }
    expect values(sitting.layout) == sitting.program.constants
    expect sitting.layout.constants.map(each => each.is_locked) == sitting.locked
    for i, constant in sitting.layout.constants {
      expect sitting.layout.minimum(constant.name).map(least => Int(least)) == sitting.minimums[i]
      expect is_allowed(constant.value, sitting.minimums[i])
    }

    expect model.draw(program.body, sitting.program.constants)?.shapes == all_drawn(sitting.layout)

    afresh = Layout.new(sitting.program.script())
    shape = rng.below(afresh.shapes().size)
    expect sitting.layout.explain(shape, :right) == afresh.explain(shape, :right)
  }
}
