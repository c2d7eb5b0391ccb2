// Says what a move of a corner or a whole shape asks of the constants.
//
// A goal is a number in the trace, and the target that it has to come to. A corner has one for each
// of its edges. A whole shape has its left, its top, its width and its height. That asks the same
// as its four edges do, but a size has a shorter formula than a far edge, and its target never
// moves.
import ../machine/numbers { Number }
import ../machine/scene { Assignment }
import ../machine/script { Constant, least_of }
import ../machine/trace { Ancestry, NodeId, Trace }
import ./band { Range }
import ./bands { Bands }
import ./formula { Formula, Terms, formula_given, formulas_for, summary_for_pair }
import ./grip { ShapeGrip }
import ./summary { Summary }

// Has a bit for each goal.
pub type GoalSet = u8

fn only(goal: Int) -> GoalSet { GoalSet(1 << goal) }

type Goal { ancestry: Frozen<Ancestry>, present: Int, target: Int }
  claim @ancestry.is_linked()

// How one goal follows one constant, while the others keep their values.
data Curve { goal: Int, formula: Formula, bands: Bands }

// A constant that's in the traces of some `goals`. `start` is its present value, and `least` is the
// least that it may have. Its curves have the shortest formula first, since that's the cheapest way
// to rule a window out.
pub data Handle {
  constant: u32,
  start: Number,
  least: Number,
  is_locked: Bool,
  goals: GoalSet = 0,
  curves: List<Curve> = [],
}

// The handles are in the constants' order. `moving` has the goals that aren't at their targets.
// `summaries` has those that pairs have asked for, by their goals and constants. `terms` is scratch
// space.
pub type Goals {
  pub readonly handles: List<Handle>,
  pub readonly moving: GoalSet = 0,
  goals: List<Goal>,
  summaries: Map<(Int, u32, u32), Summary?> = Map(),
  terms: Terms = Terms.new(),
}

pub fn Goals.new(trace: Trace, values: [Number], constants: [Constant], grip: ShapeGrip) -> Goals {
  edges = trace.edges[grip.shape]
  var roots: List<NodeId> = [edges[Int(grip.hold.across)], edges[Int(grip.hold.down)]]
  if grip.hold is :whole {
    roots.extend([size_in(trace, edges[2]), size_in(trace, edges[3])])
  }

  locked = constants.map(each => each.is_locked)
  var found = Map<u32, Handle>(), goals = List<Goal>()
  for goal, root in roots {
    ancestry = Frozen.of(trace.ancestry(root, values))
    present = Int(ancestry.values[ancestry.values.size - 1])
    goals.push(Goal { ancestry, present, target: present })
    for formula in take formulas_for(trace, values, locked, root) {
      (constant, start) = (formula.constant, values[formula.constant])
      least = least_of(constants[constant])
      edit handle = found.get_or_insert(constant, Handle {
        constant,
        start,
        least,
        is_locked: locked[constant],
      })

      handle.goals |= only(goal)
      handle.curves.push(Curve { goal, formula, bands: Bands.new(start, least) })
    }
  }

  var handles = found.values()
  handles.sort_by(handle => handle.constant)
  for edit handle in handles { handle.curves.sort_by(curve => curve.formula.size()) }
  Goals { handles, goals }
}

// A right or a bottom edge is traced as a position plus a size, unless both are fixed. Then the
// edge stands in for the size, since no constant can move either.
fn size_in(trace: Trace, far_edge: NodeId) -> NodeId {
  node = trace.nodes[far_edge]
  if node.source is :computed(:add) { node.right } else { far_edge }
}

// Sets the targets for a move to a point.
pub fn Goals.aim(edit self, x: Int, y: Int) {
  @moving = 0
  for goal, target in [x, y] {
    @goals[goal].target = target
    if target != @goals[goal].present { @moving |= only(goal) }
  }
}

// How a goal follows one constant of a pair, once the other has a new value.
pub data Shared { goal: Int, formula: Formula }

// Returns the goals that two handles share, as formulas of the first, when the other has a value.
// It's none if one of them would fault, whatever the first is.
//
// If the value `is_one_of_many`, it pays to summarize each goal, and not go through its whole
// trace.
pub fn Goals.shared(
  edit self,
  handle: Int,
  other: Int,
  value: Number,
  is_one_of_many: Bool,
) -> List<Shared>? {
  (own, partner) = (@handles[handle], @handles[other])
  given = Assignment { constant: partner.constant, value }
  var shared = List<Shared>()
  for number, Goal { ancestry, .. } in @goals {
    if (own.goals & partner.goals & only(number)) == 0 { continue }
    formula = if is_one_of_many {
      of_both = @summaries.get_or_insert_by((number, own.constant, given.constant), () => {
        summary_for_pair(ancestry.value, own.constant, given.constant)
      })

      formula_given(ancestry, own.constant, given, of_both)
    } else {
      formula_given(ancestry, own.constant, given)
    }

    shared.push(Shared { goal: number, formula: try formula })
  }

  shared
}

// The one value, if any, at which a straight line is at its target.
pub data Line { crossing: Number? }

// Returns a goal that's a straight line in a handle's constant, if one that's `wanted` or `shared`
// is.
pub fn Goals.line(self, handle: Int, wanted: GoalSet, shared: [Shared] = []) -> Line? {
  for curve in @handles[handle].curves {
    if (wanted & only(curve.goal)) != 0 and curve.formula.is_line() {
      return Line { crossing: curve.formula.crossing(@goals[curve.goal].target) }
    }
  }

  for Shared { goal, formula } in shared {
    if formula.is_line() {
      return Line { crossing: formula.crossing(@goals[goal].target) }
    }
  }

  none
}

// Returns the part of a window where a handle's constant may meet each of its goals that's
// `wanted`, and each that's `shared`.
pub fn Goals.narrow(
  edit self,
  handle: Int,
  wanted: GoalSet,
  shared: [Shared],
  window: Range,
) -> Range? {
  require window.is_window()

  // Each band is of the whole window, which is likelier to have been kept from an earlier move.
  var rest = window
  for edit curve in @handles[handle].curves {
    if (wanted & only(curve.goal)) == 0 { continue }
    target = @goals[curve.goal].target
    place = curve.bands.place_of(curve.formula, window)
    var alike = Range { least: target, most: target }
    rest = try rest.overlap(
      try curve.bands.narrow(curve.formula, window, place, target, edit alike, edit @terms)
    )
  }

  for Shared { goal, formula } in shared {
    band = try formula.band(window, edit @terms)
    rest = try rest.overlap(try band.narrow(window, @goals[goal].target))
  }

  rest
}
