// Plans the least work that redraws a script when one of its constants changes, or two do.
//
// Most numbers don't depend on them. Most of the rest follow a leader, which means that
// they move by a fixed multiple of its change, and a shape made of those only has to slide. The
// constants are the first leaders, and each number that has to be computed again is another.
import ../machine/drawing { Drawing }
import ../machine/numbers { Number, narrow }
import ../machine/program { Compute, Draw, Follow, Operation, Program, Register, Span }
import ../machine/slide {
  Moving, Offset, add_offsets_by_site, change_of, offset_of, reach_of, slide_through,
}
import ./endings { Ending, Junction, Lifetimes, Trail }
import ./masks { MaskId, Masks }

// Runs a span of the plan's code, which draws `shapes` again. The operations that it came from are
// all before the shape at `before`.
pub data Redraw { code: Span, shapes: Span, before: u32 }

// The shapes move by `offset` for each 1 that the leader does. If only some of them do, it has
// one of the plan's masks.
pub data Slide { shapes: Span, leader: Register, offset: Offset, mask: MaskId? = none }

// The same for a block whose shapes don't all move alike. It has a span of the plan's offsets, with
// one for each site.
pub data SlideBySite { shapes: Span, leader: Register, offsets: Span }

pub type Task = redraw(Redraw) | slide(Slide) | slide_by_site(SlideBySite) | block(u32)

// `reach` is the largest multiple by which anything follows the leader.
pub data Leader { register: Register, reach: Int = 0 }

// A plan for a pair has its second constant as `partner`. `written` has each register outside a
// block that the tasks may change.
pub data Plan {
  constant: Register,
  partner: Register? = none,
  tasks: List<Task> = [],
  code: List<Operation> = [],
  offsets: List<Offset> = [],
  masks: Masks = Masks.new(),
  leaders: List<Leader> = [],
  written: List<Register> = [],
}

// Says that a register follows one of the plan's leaders, unless its scale is zero. It `is_set` if
// the plan has already put the new value in it.
data Role { leader: u32 = 0, is_set: Bool = false }

// `scales` and `roles` have an item for each register, and between plans, every scale is zero.
// `ending` is that of the last plan that had one of its own.
pub type Planner {
  scales: List<Number> = [],
  roles: List<Role> = [],
  moving: List<Register> = [],
  lifetimes: Lifetimes = Lifetimes.new(),
  ending: Ending? = none,
}

// Use it with only one drawing.
pub fn Planner.new() -> Planner { Planner {} }

pub fn Planner.plan(
  edit self,
  program: Program,
  drawing: Drawing,
  constant: Register,
  partner: Register? = none,
) -> Plan {
  claim result.constant == constant and result.partner == partner

  @scales.grow_to(program.registers.size, 0)
  @roles.grow_to(program.registers.size, Role {})
  var plan = Plan { constant, partner }, first = Int(program.first_readers[constant])
  @lead(edit plan, program, constant)
  if partner is some(second) {
    first = min(first, Int(program.first_readers[second]))
    @lead(edit plan, program, second)
  }

  @add_units(edit plan, program, drawing, first)
  for register in @moving { @scales[register] = 0 }
  @moving.clear()
  @lifetimes = Lifetimes.new()
  plan.leaders.retain(leader => leader.reach > 0)
  plan
}

// Plans the units from `first` on, until nothing that moves is read, or the rest is known from an
// earlier plan.
fn Planner.add_units(edit self, edit plan: Plan, program: Program, drawing: Drawing, first: Int) {
  var trail = Trail.new()
  for unit in first..program.units.size {
    if @lifetimes.are_over(unit) { break }
    if @lifetimes.survivor(unit) is some(register) {
      junction = Junction { unit, register, scale: @scales[register] }
      leader = @roles[register].leader
      if @ending is some(ending) and ending.has(junction) {
        return ending.add_to(edit plan, drawing, junction, leader)
      }

      trail.pass(plan, junction, leader)
    }

    if program.units[unit].is_block {
      @add_block(edit plan, program, drawing, unit)
    } else {
      @add_stretch(edit plan, program, drawing, unit)
    }
  }

  if trail.ending(plan, drawing) is some(ending) { @ending = ending }
}

fn Planner.add_stretch(
  edit self,
  edit plan: Plan,
  program: Program,
  drawing: Drawing,
  number: Int,
) {
  mark = drawing.marks[number]
  var shape = mark.shapes
  for operation in program.code_in(program.units[number].code) {
    var leaders = Leaders.nobody
    operation.each_read(register => leaders = @with_leader(leaders, register))
    is_planned = match leaders {
      :nobody => true
      :one(leader) if mark.wide.is_empty() => match operation {
        :add(step) | :compute(step) => @add_follower(edit plan, program, drawing, step, leader)
        :draw(draw) => @add_slide(edit plan, draw, shape, leader)
        else => false
      }
      else => false
    }

    if not is_planned {
      operation.each_read(register => @set(edit plan, drawing, register, shape))
      plan.add_operation(operation, shape)
      operation.each_written(register => @lead(edit plan, program, register))
    }

    shape += u32(Int(operation is :draw(_)))
  }
}

fn Planner.add_block(edit self, edit plan: Plan, program: Program, drawing: Drawing, number: Int) {
  unit = program.units[number]
  var leaders = Leaders.nobody
  for register in program.list(unit.inputs) { leaders = @with_leader(leaders, register) }
  if leaders is :nobody { return }

  first = drawing.marks[number].shapes
  code = program.code_in(unit.code)
  if leaders is :one(leader)
      and slide_through(code, 0, drawing.registers, edit @scales) is some(sliding)
      and drawing.marks[number].lets_slide(@scales) {
    plan.widen(leader, sliding.reach)
    shapes = Span { start: first, end: drawing.marks[number + 1].shapes }
    if sliding.offset is some(offset) {
      plan.add_slide(shapes, leader, offset)
    } else {
      start = u32(plan.offsets.size)
      add_offsets_by_site(edit plan.offsets, code, @scales)
      offsets = Span { start, end: u32(plan.offsets.size) }
      plan.tasks.push(:slide_by_site(SlideBySite {
        shapes,
        leader: plan.leaders[leader].register,
        offsets,
      }))
    }

    for register in program.list(unit.outputs) {
      @follow(program, register, Role { leader }, @scales[register])
    }

    return
  }

  for register in program.list(unit.inputs) { @set(edit plan, drawing, register, first) }
  plan.tasks.push(:block(u32(number)))
  for register in program.list(unit.outputs) { @lead(edit plan, program, register) }
}

// Whom some registers follow.
type Leaders = nobody | one(u32) | several

inline fn Planner.with_leader(self, leaders: Leaders, register: Register) -> Leaders {
  if @scales[register] == 0 { return leaders }
  leader = Leaders.one(@roles[register].leader)
  if leaders is :nobody or leaders == leader { leader } else { :several }
}

fn Planner.lead(edit self, edit plan: Plan, program: Program, register: Register) {
  @follow(program, register, Role { leader: u32(plan.leaders.size), is_set: true }, 1)
  plan.leaders.push(Leader { register })
  plan.written.push(register)
}

fn Planner.follow(edit self, program: Program, register: Register, role: Role, scale: Number) {
  if scale == 0 { return }
  @scales[register] = scale
  @roles[register] = role
  @moving.push(register)
  @lifetimes.add(register, program.last_readers[register])
}

// Returns false if the result doesn't follow the leader.
fn Planner.add_follower(
  edit self,
  edit plan: Plan,
  program: Program,
  drawing: Drawing,
  step: Compute,
  leader: u32,
) -> Bool {
  left = Moving { change: @scales[step.left], value: drawing.registers[step.left] }
  right = Moving { change: @scales[step.right], value: drawing.registers[step.right] }
  scale = change_of(step.op, left, right) else return false
  plan.widen(leader, Int(scale).abs())
  @follow(program, step.to, Role { leader }, scale)
  true
}

// Returns false if the shape can't slide.
fn Planner.add_slide(self, edit plan: Plan, draw: Draw, shape: u32, leader: u32) -> Bool {
  offset = offset_of(draw, @scales) else return false
  plan.add_slide(Span { start: shape, end: shape + 1 }, leader, offset)
  true
}

// Has the plan put a follower's new value in its register, where code can read it.
fn Planner.set(edit self, edit plan: Plan, drawing: Drawing, register: Register, shape: u32) {
  if @scales[register] == 0 or replace(edit @roles[register].is_set, true) { return }
  leader = plan.leaders[@roles[register].leader].register
  follow = Follow {
    to: register,
    start: drawing.registers[register],
    scale: @scales[register],
    leader,
    leader_start: drawing.registers[leader],
  }

  plan.add_operation(:follow(follow), shape)
  plan.written.push(register)
}

// How far a plan has come. An operation may join the last task, so the code is counted too.
pub data Extent { tasks: Size = 0, code: Size = 0 }

pub fn Plan.extent(self) -> Extent { Extent { tasks: @tasks.size, code: @code.size } }

pub fn Plan.has_only_slides_since(self, extent: Extent) -> Bool {
  @code.size == extent.code and @tasks[extent.tasks..].all(task => task is :slide(_))
}

pub fn Plan.widen(edit self, leader: u32, reach: Int) {
  @leaders[leader].reach = max(@leaders[leader].reach, reach)
}

fn Plan.add_slide(edit self, shapes: Span, leader: u32, offset: Offset) {
  @widen(leader, reach_of(offset))
  slide = Slide { shapes, leader: @leaders[leader].register, offset }
  if not @join(slide) { @tasks.push(:slide(slide)) }
}

// Adds the part of another plan's slide that's from the shape at `first` on.
pub fn Plan.add_rest_of(edit self, slide: Slide, masks: Masks, first: u32, leader: u32) {
  Slide { shapes, offset, .. } = slide
  start = max(shapes.start, first)
  id = slide.mask else return @add_slide(Span { ..shapes, start }, leader, offset)

  // The shapes are taken one by one, as far as a place from which the mask can be copied.
  mask = masks.get(id, shapes)
  cut = mask.next_cut(start)
  for shape in start..cut {
    if mask.has(shape) {
      @add_slide(Span { start: shape, end: shape + 1 }, leader, offset)
    }
  }

  if cut == shapes.end { return }
  @tasks.push(:slide(Slide {
    shapes: Span { ..shapes, start: cut },
    leader: @leaders[leader].register,
    offset,
    mask: @masks.add_copy(mask.after(cut)),
  }))
}

// A run of this many shapes that slide is worth a task of its own.
const long_run = 24

// It's quicker to start another task than to pass over this many shapes that stay put, in a mask.
const long_gap = 12

// Adds a slide to the last task, if that's like it. Short runs are joined across the shapes that
// stay put between them, so that the order of drawing doesn't cost a task for each.
fn Plan.join(edit self, slide: Slide) -> Bool {
  edit task = @tasks.last() else return false
  :slide(last) = edit task else return false
  if last.leader != slide.leader or last.offset != slide.offset { return false }
  gap = slide.shapes.start - last.shapes.end
  if last.mask is none and gap == 0 {
    last.shapes.end = slide.shapes.end
    return true
  }

  if gap >= long_gap or slide.shapes.size() >= long_run { return false }
  id = last.mask else {
    if last.shapes.size() >= long_run { return false }
    @masks.add_full(last.shapes)
  }

  if @masks.end_in_long_run() { return false }
  (last.shapes.end, last.mask) = (slide.shapes.end, id)
  @masks.extend_last(id, last.shapes.start, slide.shapes)
  true
}

// `shape` is the next that the script draws, which may be by this operation.
fn Plan.add_operation(edit self, operation: Operation, shape: u32) {
  is_draw = operation is :draw(_)
  at = u32(@code.size)
  @code.push(operation)
  after = shape + u32(Int(is_draw))
  if edit @tasks.last() is some(:redraw(last)) {
    if last.shapes.start == last.shapes.end { last.shapes = Span { start: shape, end: shape } }
    if not is_draw or last.shapes.end == shape {
      last.code.end += 1
      last.shapes.end += after - shape
      last.before = after
      return
    }
  }

  code = Span { start: at, end: at + 1 }
  @tasks.push(:redraw(Redraw { code, shapes: Span { start: shape, end: after }, before: after }))
}

// Whether every number that follows a leader is sure to fit, now that the leaders have moved.
pub fn Plan.is_in_reach(self, before: [Number], now: [Number]) -> Bool {
  @leaders.all(
    each => (Int(now[each.register]) - before[each.register]).abs() * each.reach < narrow
  )
}
