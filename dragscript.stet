// Runs layout scripts, and turns a drag of a shape into an edit of the script's constants.

pub module

import ./drag/drag
import ./drag/grip
import ./drag/offers { are_true_shifts }
import ./drag/shape_drag
import ./drag/shape_offers
import ./machine/explain
import ./machine/expr
import ./machine/numbers
import ./machine/run
import ./machine/scene { Scene }
import ./machine/script { are_values_of, have_distinct_names, meets_minimum }
import ./machine/shapes { have_same_labels }
import ./machine/trace { Room, Trace }
import ./machine/tracer { has_fixed_labels, is_true_along, trace_along }

pub type Number = numbers.Number
pub type Expr = expr.Expr
pub type Condition = expr.Condition
pub type Variable = expr.Variable
pub trait Operand = expr.Operand
pub type Script = script.Script
pub type Constant = script.Constant
pub type Shape = shapes.Shape
pub type Edge = shapes.Edge
pub type Shift = shapes.Shift
pub type Fault = run.Fault
pub type Drag = drag.Drag
pub type Grip = grip.Grip
pub type Effort = grip.Effort
pub type Offers = offers.Offers
pub type Edit = offers.Edit
pub type Refusal = offers.Refusal
pub type Reason = offers.Reason
pub type ShapeDrag = shape_drag.ShapeDrag
pub type Hold = grip.Hold
pub type ShapeGrip = grip.ShapeGrip
pub type ShapeOffers = shape_offers.ShapeOffers
pub type ShapeEdit = shape_offers.ShapeEdit
pub type Change = shape_offers.Change

// Lets an expression begin with a fixed number, as in `fixed(100).minus(margin)`.
pub fn fixed(number: Int) -> Expr { expr.fixed(number) }

// Why a call was refused.
pub type Problem =
  | duplicate_constant(Text)
  | no_such_constant(Text)
  | no_such_shape(Int)
  | locked(Text)
  | stale_edit
  | below_minimum(Text, Number)  // It has the constant, and its minimum.

Problem is Shown {
  fn text(self) -> Text {
    match self {
      :duplicate_constant(name) => "two constants are named {name}"
      :no_such_constant(name) => "there is no constant named {name}"
      :no_such_shape(shape) => "there is no shape {shape}"
      :locked(name) => "{name} is locked"
      :stale_edit => "the layout has changed, and the edit would no longer do what it says"
      :below_minimum(name, minimum) => "{name} can't be below its minimum of {minimum}"
    }
  }
}

// A script, the values that its constants have now, and what it draws with those. A copy shares the
// script and the drawing, so it's a cheap way to keep a version for undo, or to start a variant.
pub type Layout { pub readonly constants: List<Constant>, scene: Scene, trace: Frozen<Trace> }
  // A name stands for one constant.
  claim have_distinct_names(@constants)

  // A constant is never below its minimum.
  claim every constant in @constants { meets_minimum(constant.value, constant) }

  // The drawing is of the constants' present values.
  claim @constants.size == @scene.script.constants.size
  claim are_values_of(@scene.drawing.constants, @constants)

  // The trace gives each edge, at these values and at any others that keep to the same path.
  claim is_true_along(@trace.value, @scene.script.value, @scene.drawing.path)

  // No values that keep to that path draw other labels.
  claim has_fixed_labels(@scene.script.value, @scene.drawing.path)

  // The trace is the one that tracing that path afresh would give.
  claim any room: Room {
    @trace.value == trace_along(@scene.script.value, @scene.drawing.path, room)
  }

  // Only `unlock` takes a lock off.
  claim every pub method except [unlock] {
    @constants.size == old @constants.size
      and every i, before in old @constants { not before.is_locked or @constants[i].is_locked }
  }

  // Only `set_minimum` and `remove_minimum` change a minimum.
  claim every pub method except [set_minimum, remove_minimum] {
    @constants.size == old @constants.size
      and every i, before in old @constants { @constants[i].minimum == before.minimum }
  }

  // Locked constants never change.
  claim every pub method {
    @constants.size == old @constants.size and every i, before in old @constants {
      @constants[i].name == before.name
        and (not before.is_locked or @constants[i].value == before.value)
    }
  }

// Runs a script.
pub fn Layout.new(take source: Script) -> Layout fails Problem | Fault {
  claim if succeeds {
    result.constants == source.constants and identical(result.scene.script.value, source)
  }

  claim if succeeds { result.constants.all(constant => constant.minimum is none) }

  // Any script that can be run is accepted.
  claim if have_distinct_names(source.constants)
      and values_of(source.constants) returns values
      and run.run(source, values) succeeds {
    succeeds
  }

  var names = Set<Text>()
  for done, constant in source.constants {
    invariant every name: Text {
      names.has(name) == source.constants[..done].any(each => each.name == name)
    }

    if names.has(constant.name) { fail Problem.duplicate_constant(constant.name) }
    if constant.minimum is not none { panic("only a layout gives a constant a minimum") }
    names.add(constant.name)
  }

  constants = copy source.constants
  scene = Scene.new(source, values_of(constants))
  room = Room { shapes: scene.drawing.shapes.size }
  trace = Frozen.of(trace_along(scene.script.value, scene.drawing.path, room))
  Layout { constants, scene, trace }
}

fn values_of(constants: [Constant]) -> List<Number> {
  claim fails == constants.any(constant => Number.of(constant.value) is none)
  claim if succeeds { are_values_of(result, constants) }

  constants.map(constant => Number.of(constant.value) else fail Fault.out_of_range)
}

// Returns the shapes in the order in which they were drawn. Other calls name a shape by its place
// here.
pub fn Layout.shapes(self) -> [Shape] { @scene.drawing.shapes }

// Returns the label that one of this layout's shapes was drawn with. For another's, it may panic,
// or return the wrong label.
pub fn Layout.label(self, shape: Shape) -> Str { @scene.script.labels[shape.label] }

// Says how an edge came from the constants, with a line for each constant and each step.
pub fn Layout.explain(self, shape: Int, edge: Edge) -> List<Text> fails Problem {
  edges = @trace.edges.get(shape) else fail Problem.no_such_shape(shape)
  explain.explain(@scene.script, @trace.value, @scene.drawing.constants, edges[Int(edge)])
}

// Returns the number of nodes in the trace, which all of the shapes share.
pub fn Layout.trace_size(self) -> Size { @trace.nodes.size }

// Starts to drag an edge. Call `move_to` on the result each time that the pointer moves.
pub fn Layout.grab(self, shape: Int, edge: Edge, effort: Effort = Effort {}) -> Drag fails Problem {
  claim fails == not 0 <= shape < @shapes().size
  claim if succeeds {
    result.grip.shape == shape and result.grip.edge == edge and result.effort() == effort
  }

  claim if succeeds {
    @is_grabbed_by(result) and result.replays_agree() and result.bands_are_sound()
  }

  from = @scene.drawing.shapes.get(shape) else fail Problem.no_such_shape(shape)
  drag.start(@scene, @trace.value, @constants, Grip { shape: u32(shape), edge, from }, effort)
}

// Starts to drag a corner or a whole shape. Each move returns up to `max_edits` edits.
pub fn Layout.grab_shape(
  self,
  shape: Int,
  hold: Hold,
  max_edits: Size = 8,
  effort: Effort = Effort {},
) -> ShapeDrag fails Problem {
  claim fails == not 0 <= shape < @shapes().size
  claim if succeeds {
    result.grip.shape == shape and result.grip.hold == hold and result.grip.from == @shapes()[shape]
  }

  claim if succeeds { result.max_edits == max_edits and result.effort == effort }
  claim if succeeds { @is_held_by(result) and result.replays_agree() }

  from = @scene.drawing.shapes.get(shape) else fail Problem.no_such_shape(shape)
  held = ShapeGrip { shape: u32(shape), hold, from }
  shape_drag.start(@scene, @trace.value, @constants, held, max_edits, effort)
}

// Whether a drag began in this layout, or in one with the same script, values, locks and minimums.
pub spec fn Layout.is_grabbed_by(self, held: Drag) -> Bool {
  drag.began_in(held, @scene, @constants)
}

// The same, for a drag of a corner or a whole shape.
pub spec fn Layout.is_held_by(self, held: ShapeDrag) -> Bool {
  shape_drag.began_in(held, @scene, @constants)
}

// Returns the shapes as an edit says that they'll be, for drawing during a drag. Nothing is run.
pub fn Layout.preview(self, offer: Edit) -> List<Shape> fails Problem {
  claim never panics
  claim every after: List<Shape> {
    if offer.describes(@shapes(), after) { succeeds and result == after }
  }

  claim if succeeds {
    result.size == @shapes().size and result.get(offer.dragged.shape) == offer.dragged.to
  }

  claim if succeeds {
    every shape in 0..result.size {
      shape == offer.dragged.shape
        or offer.others.any(shift => shift.shape == shape)
        or result[shape] == @shapes()[shape]
    }
  }

  @shifted(offer.dragged, offer.others)
}

// The same, for an edit of a corner or a whole shape.
pub fn Layout.preview_shape_edit(self, offer: ShapeEdit) -> List<Shape> fails Problem {
  claim never panics
  claim every after: List<Shape> {
    if offer.describes(@shapes(), after) { succeeds and result == after }
  }

  @shifted(offer.dragged, offer.others)
}

fn Layout.shifted(self, dragged: Shift, others: [Shift]) -> List<Shape> fails Problem {
  var shown = copy @scene.drawing.shapes
  for done, shift in others {
    invariant every shape in 0..shown.size {
      if others[..done].any(each => each.shape == shape) {
        others[..done].any(each => each.shape == shape and each.to == shown[shape])
      } else {
        shown[shape] == @shapes()[shape]
      }
    }

    place(edit shown, shift)
  }

  place(edit shown, dragged)
  shown
}

fn place(edit shown: [Shape], shift: Shift) {
  if shift.shape >= shown.size { fail Problem.no_such_shape(shift.shape) }
  shown[shift.shape] = shift.to
}

// Makes an edit, and reruns the script. If another change has come between the grab and now, the
// rerun may not draw what the edit promised, and then the edit is refused. So is one that would
// change a label.
pub fn Layout.apply(edit self, offer: Edit) fails Problem | Fault {
  claim if fails { identical(self, old self) }
  claim if succeeds { @follows(old self, offer.constant, offer.to) }
  claim if succeeds {
    @shapes() == run.run(@scene.script.value, values_of(@constants)).shapes
  }

  claim if succeeds { offer.describes((old self).shapes(), @shapes()) }

  // No edit changes what's on the banner, whoever made it.
  claim have_same_labels((old self).shapes(), @shapes())

  // An edit that's still true, and changes no label, is accepted.
  claim if (old self).redrawn(offer.constant, offer.to) returns scene
      and offer.describes((old self).shapes(), scene.drawing.shapes)
      and have_same_labels((old self).shapes(), scene.drawing.shapes) {
    succeeds
  }

  scene = @redrawn(offer.constant, offer.to)
  @check_fresh(offer.dragged, offer.others, scene.drawing.shapes)
  @change(scene)
}

// The same, for an edit of a corner or a whole shape. It makes all of the edit's changes, or none.
pub fn Layout.apply_shape_edit(edit self, offer: ShapeEdit) fails Problem | Fault {
  claim if fails { identical(self, old self) }
  claim if succeeds { @has_taken(old self, offer) }
  claim if succeeds {
    @shapes() == run.run(@scene.script.value, values_of(@constants)).shapes
  }

  claim if succeeds { offer.describes((old self).shapes(), @shapes()) }
  claim have_same_labels((old self).shapes(), @shapes())

  // An edit that's still true, and changes no label, is accepted.
  claim if (old self).redrawn_by(offer) returns scene
      and offer.describes((old self).shapes(), scene.drawing.shapes)
      and have_same_labels((old self).shapes(), scene.drawing.shapes) {
    succeeds
  }

  scene = @redrawn_by(offer)
  @check_fresh(offer.dragged, offer.others, scene.drawing.shapes)
  @change(scene)
}

// Fails unless a rerun has drawn what an edit promised, with the same labels as now.
fn Layout.check_fresh(self, dragged: Shift, others: [Shift], after: [Shape]) fails Problem {
  claim succeeds
    == (are_true_shifts(dragged, others, @shapes(), after) and have_same_labels(@shapes(), after))

  // A preview wouldn't show that an edit has two places for one shape.
  if after != @shifted(dragged, others) or others.any(shift => after.get(shift.shape) != shift.to) {
    fail Problem.stale_edit
  }

  for i, shape in @shapes() {
    if after[i].label != shape.label { fail Problem.stale_edit }
  }
}

// Whether this is an earlier layout, with each of an edit's changes and no other difference.
spec fn Layout.has_taken(self, before: Layout, offer: ShapeEdit) -> Bool {
  identical(@scene.script, before.scene.script)
    and @has_value(offer.first)
    and (if offer.second is some(second) { @has_value(second) })
    and @constants.size == before.constants.size
    and every i, was in before.constants {
      is_named = was.name == offer.first.constant
        or (offer.second is some(second) and was.name == second.constant)
      @constants[i].name == was.name
        and @constants[i].is_locked == was.is_locked
        and (is_named or @constants[i].value == was.value)
    }
}

spec fn Layout.has_value(self, change: Change) -> Bool {
  @constants.any(each => each.name == change.constant and each.value == change.to)
}

// Whether this is an earlier layout, with a new value for one constant and no other difference.
spec fn Layout.follows(self, before: Layout, name: Str, value: Int) -> Bool {
  identical(@scene.script, before.scene.script)
    and before.constants.any(each => each.name == name)
    and @constants.size == before.constants.size
    and every i, was in before.constants {
      @constants[i].name == was.name
        and @constants[i].is_locked == was.is_locked
        and @constants[i].value == if was.name == name { value } else { was.value }
    }
}

// Keeps a constant at its value, until it's unlocked.
pub fn Layout.lock(edit self, name: Str) fails Problem {
  claim never panics
  claim fails == not (old @constants).any(each => each.name == name)
  claim @has_lock(old self, name, true)

  @constants[@position_of(name)].is_locked = true
}

pub fn Layout.unlock(edit self, name: Str) fails Problem {
  claim never panics
  claim fails == not (old @constants).any(each => each.name == name)
  claim @has_lock(old self, name, false)

  @constants[@position_of(name)].is_locked = false
}

// Whether this is an earlier layout, with one constant locked or unlocked and no other difference.
spec fn Layout.has_lock(self, before: Layout, name: Str, is_locked: Bool) -> Bool {
  identical(@scene, before.scene)
    and @constants.size == before.constants.size
    and every i, was in before.constants {
      @constants[i] == if was.name == name { Constant { ..was, is_locked } } else { was }
    }
}

// Returns a constant's minimum, if it has one.
pub fn Layout.minimum(self, name: Str) -> Number? fails Problem {
  claim never panics
  claim fails == not @constants.any(each => each.name == name)
  claim every each in @constants {
    if each.name == name { succeeds and result == each.minimum }
  }

  @constants[@position_of(name)].minimum
}

// Keeps a constant at or above a minimum, in place of any that it had. If it's below that now, it's
// raised as `set` would raise it, so the call fails if it's locked or the script would fault.
pub fn Layout.set_minimum(edit self, name: Str, minimum: Int) fails Problem | Fault {
  claim if fails { identical(self, old self) }
  claim if succeeds {
    Number.of(minimum) is some(least) and @has_minimum(old self, name, least)
  }

  claim succeeds
    == (Number.of(minimum) is not none and (old @constants).any(each => {
      each.name == name and (each.value >= minimum or (old self).redrawn(name, minimum) succeeds)
    }))

  position = @position_of(name)
  least = Number.of(minimum) else fail Fault.out_of_range
  if @constants[position].value < least { @change(@redrawn(name, least)) }
  @constants[position].minimum = least
}

// Takes off a constant's minimum, if it has one.
pub fn Layout.remove_minimum(edit self, name: Str) fails Problem {
  claim never panics
  claim fails == not (old @constants).any(each => each.name == name)
  claim @has_minimum(old self, name, none)

  @constants[@position_of(name)].minimum = none
}

// Whether this is an earlier layout with one constant's minimum changed, its value raised as far as
// that takes, and no other difference.
spec fn Layout.has_minimum(self, before: Layout, name: Str, minimum: Number?) -> Bool {
  identical(@scene.script, before.scene.script)
    and @constants.size == before.constants.size
    and every i, was in before.constants {
      value = if minimum is some(least) and was.value < least { Int(least) } else { was.value }
      @constants[i] == if was.name == name { Constant { ..was, value, minimum } } else { was }
    }
}

// Gives a constant a new value, and reruns the script. Unlike a drag, this may add, remove or
// swap shapes.
pub fn Layout.set(edit self, name: Str, value: Int) fails Problem | Fault {
  claim if fails { identical(self, old self) }
  claim if succeeds { @follows(old self, name, value) }
  claim if succeeds {
    @shapes() == run.run(@scene.script.value, values_of(@constants)).shapes
  }

  claim succeeds == ((old self).redrawn(name, value) succeeds)

  @change(@redrawn(name, value))
}

// Returns what the script would draw if one constant were changed.
fn Layout.redrawn(self, name: Str, value: Int) -> Scene fails Problem | Fault {
  // It's only refused if the constant is missing or locked, the value is below its minimum, or the
  // script would fault.
  claim every i, constant in @constants {
    if constant.name == name and not constant.is_locked and Number.of(value) is some(number) {
      fails
        == (not meets_minimum(value, constant)
          or run.run(@scene.script.value, @scene.drawing.constants.with_item_at(i, number)) fails _)
    }
  }

  claim if succeeds { @allows(result.drawing.constants) }

  var values = copy @scene.drawing.constants
  @assign(edit values, name, value)
  @scene.redrawn(values)
}

// Returns what the script would draw with all of an edit's changes.
fn Layout.redrawn_by(self, offer: ShapeEdit) -> Scene fails Problem | Fault {
  claim if succeeds { @allows(result.drawing.constants) }

  first = offer.first
  var values = copy @scene.drawing.constants
  @assign(edit values, first.constant, first.to)
  if offer.second is some(second) {
    @assign(edit values, second.constant, second.to)
    if second.constant == first.constant and second.to != first.to { fail Problem.stale_edit }
  }

  @scene.redrawn(values)
}

// Changes an unlocked constant's value, in a copy of the values.
fn Layout.assign(self, edit values: [Number], name: Str, value: Int) fails Problem | Fault {
  position = @position_of(name)
  if @constants[position].is_locked { fail Problem.locked(name) }
  if @constants[position].minimum is some(minimum) and value < minimum {
    fail Problem.below_minimum(name, minimum)
  }

  values[position] = Number.of(value) else fail Fault.out_of_range
}

// Whether there's a value for each constant, and none is below its minimum.
spec fn Layout.allows(self, values: [Number]) -> Bool {
  values.size == @constants.size
    and every i, constant in @constants { meets_minimum(values[i], constant) }
}

// Takes on a scene in which some constants have new values.
fn Layout.change(edit self, take scene: Scene) {
  spec values = (old scene).drawing.constants

  proved require identical(scene.script, @scene.script)
  proved require @allows(values)

  is_same_path = scene.drawing.path == @scene.drawing.path
  for i, edit constant in @constants { constant.value = scene.drawing.constants[i] }
  @scene = scene
  if is_same_path { return }

  // The old trace goes first, so that the new one can have its memory.
  room = Room { shapes: @scene.drawing.shapes.size, nodes: Size(@trace.nodes.size * 9 / 8) }
  @trace = Frozen.of(Trace {})
  @trace = Frozen.of(trace_along(@scene.script.value, @scene.drawing.path, room))
}

fn Layout.position_of(self, name: Str) -> Size {
  @constants.find_where(constant => constant.name == name) else fail Problem.no_such_constant(name)
}
