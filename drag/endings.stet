// Lets a plan end as an earlier one did, so that the widths in a row don't each plan the whole row.
//
// A junction is a place in a script after which only one register that moves is read. If a plan
// only had slides from there on, any plan that comes to the same junction has the same slides.
import ../machine/drawing { Drawing }
import ../machine/numbers { Number }
import ../machine/program { Register }
import ./masks { Masks }
import ./plan { Extent, Plan, Slide }

// How long the registers that move go on being read. `longest` is read until the unit `last`, and
// the rest until `others`.
pub type Lifetimes { longest: Register = 0, last: Int = 0, others: Int = 0 }

pub fn Lifetimes.new() -> Lifetimes { Lifetimes {} }

pub fn Lifetimes.add(edit self, register: Register, last_reader: Int) {
  @others = max(@others, min(last_reader, @last))
  if last_reader > @last { (@longest, @last) = (register, last_reader) }
}

pub fn Lifetimes.are_over(self, unit: Int) -> Bool { unit > @last }

// Returns the one register that may be read from a unit on, unless there are more.
pub fn Lifetimes.survivor(self, unit: Int) -> Register? {
  if unit > @others { @longest } else { none }
}

// The start of a unit, the one register that moves from there on, and its scale.
pub data Junction { unit: Int, register: Register, scale: Number }

// The slides that ended a plan, and the junctions that lead to them. Nothing in them moves further
// than `reach` for each 1 that its leader does.
pub type Ending { junctions: List<Junction>, slides: List<Slide>, masks: Masks, reach: Int }

pub fn Ending.has(self, junction: Junction) -> Bool {
  @junctions.get(@junctions.partition_point(each => each.unit < junction.unit)) == junction
}

// Ends a plan that has come to one of the junctions, where the register follows `leader`.
pub fn Ending.add_to(self, edit plan: Plan, drawing: Drawing, junction: Junction, leader: u32) {
  first = drawing.marks[junction.unit].shapes
  plan.widen(leader, @reach)
  for slide in @slides[@slides.partition_point(each => each.shapes.end <= first)..] {
    plan.add_rest_of(slide, @masks, first, leader)
  }
}

// The junctions that one plan has passed, with only slides between them. At the last of them, the
// register followed `leader`, and the plan had come to `extent`.
pub type Trail { junctions: List<Junction> = [], leader: u32 = 0, extent: Extent = Extent {} }

pub fn Trail.new() -> Trail { Trail {} }

pub fn Trail.pass(edit self, plan: Plan, junction: Junction, leader: u32) {
  if not @leads_to(plan) { @junctions.clear() }
  @junctions.push(junction)
  (@leader, @extent) = (leader, plan.extent())
}

// Whether it has junctions, and the plan has only had slides since. That's read from the plan, so
// whatever adds other work needn't know of the trail.
inline fn Trail.leads_to(self, plan: Plan) -> Bool {
  not @junctions.is_empty() and plan.has_only_slides_since(@extent)
}

// Returns the ending of a finished plan, if the trail leads to one.
pub fn Trail.ending(take self, plan: Plan, drawing: Drawing) -> Ending? {
  if not @leads_to(plan) { return none }
  start = drawing.marks[@junctions[0].unit].shapes
  slides = plan.tasks.filter_map(task => if task is :slide(each) and each.shapes.end > start {
    each
  } else {
    none
  })

  Ending {
    junctions: take @junctions,
    slides,
    masks: plan.masks,
    reach: plan.leaders[@leader].reach,
  }
}
