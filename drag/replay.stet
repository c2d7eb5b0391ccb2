// Works out what a script would draw if a constant or two were changed, by following a plan.
//
// The cost follows the parts of the script that change, and not the size of the drawing. In the
// rare cases that a plan can't settle, such as numbers near the ends of their range, the script is
// rerun.
import ../machine/drawing { Drawing }
import ../machine/engine { Sheet, execute }
import ../machine/numbers { Number }
import ../machine/program { Program, Register, Span }
import ../machine/repeats { Watcher }
import ../machine/run { run }
import ../machine/scene { Assignment, Scene }
import ../machine/shapes { Shape, have_same_labels }
import ../machine/slide {
  Offset, add_offsets_by_site, if_narrow, is_slid, scaled, shrinks, slide_through,
}
import ./masks { Mask, Masks }
import ./patch { Effect, Patch, Piece }
import ./plan { Plan, Redraw, Slide, SlideBySite }

// If the script `draws` the same labels as before, the replay's patch says what its shapes are.
pub type Outcome = draws | changes_labels | changes_shape_count | faults

// Between calls, the registers outside the blocks are the drawing's. The extra shapes and
// passes are those that the blocks have made so far, beyond what they made before. A label can
// only change in a rerun, or in a block that's run again and has more than one.
//
// `history` has each replay that it has made.
pub type Replay {
  history: ProofOnly<List<Replayed>> = proof_only([]),
  registers: List<Number> = [],
  sheet: Sheet = Sheet {},
  watcher: Watcher = Watcher {},
  pieces: List<Piece> = [],
  offsets: List<Offset> = [],
  masks: Masks = Masks.new(),
  extra_shapes: Int = 0,
  extra_passes: Int = 0,
  is_misaligned: Bool = false,
  may_change_labels: Bool = false,
}

// Use it with only one drawing.
pub fn Replay.new() -> Replay { Replay {} }

pub fn Replay.patch(self, drawing: Drawing) -> Patch {
  Patch { drawing, pieces: @pieces, offsets: @offsets, masks: @masks, redrawn: @sheet.shapes }
}

// `value` is for the plan's constant, and `also` is for its partner.
pub fn Replay.outcome(
  edit self,
  scene: Scene,
  plan: Plan,
  value: Number,
  also: Assignment? = none,
) -> Outcome {
  require plan.constant < scene.drawing.constants.size, also?.constant == plan.partner
  tested claim result.agrees_with(
    scene.rerun(plan.constant, value, also),
    @patch(scene.drawing.value),
  )
  claim @has_agreed(scene)
    == ((old self).has_agreed(scene)
      and result.agrees_with(scene.rerun(plan.constant, value, also), @patch(scene.drawing.value)))

  if @registers.is_empty() {
    @registers = scene.drawing.registers
    @watcher.changes = List.filled(scene.drawing.registers.size, Number(0))
  }

  @sheet.shapes.clear()
  @sheet.is_in_doubt = false
  @pieces.clear()
  @offsets.clear()
  @masks.clear()
  (@extra_shapes, @extra_passes, @is_misaligned, @may_change_labels) = (0, 0, false, false)
  @registers[plan.constant] = value
  if also is some(second) { @registers[second.constant] = second.value }
  var outcome = @follow(scene.program.value, scene.drawing.value, plan) else @rerun(scene)
  if outcome is :draws and @may_change_labels and not @patch(scene.drawing.value).keeps_labels() {
    outcome = :changes_labels
  }

  for register in plan.written { @registers[register] = scene.drawing.registers[register] }

  @history = proof_only(@history + [@replayed(outcome, plan.constant, value, also)])
  outcome
}

data Replayed {
  constant: Register,
  value: Number,
  also: Assignment?,
  outcome: Outcome,
  pieces: List<Piece>,
  offsets: List<Offset>,
  masks: Masks,
  redrawn: List<Shape>,
}

spec fn Replay.replayed(
  self,
  outcome: Outcome,
  constant: Register,
  value: Number,
  also: Assignment?,
) -> Replayed {
  Replayed {
    constant,
    value,
    also,
    outcome,
    pieces: @pieces,
    offsets: @offsets,
    masks: @masks,
    redrawn: @sheet.shapes,
  }
}

// Whether each replay so far has agreed with a rerun. That's only tested, so it's the condition of
// what's proved about a drag's answers.
pub spec fn Replay.has_agreed(self, scene: Scene) -> Bool {
  every each in @history {
    patch = Patch {
      drawing: scene.drawing.value,
      pieces: each.pieces,
      offsets: each.offsets,
      masks: each.masks,
      redrawn: each.redrawn,
    }

    each.outcome.agrees_with(scene.rerun(each.constant, each.value, each.also), patch)
  }
}

pub spec fn Outcome.agrees_with(self, rerun: List<Shape>?, patch: Patch) -> Bool {
  before = patch.drawing.shapes
  match self {
    :draws => rerun is some(after) and have_same_labels(before, after) and patch.gives(after)
    :changes_labels => {
      rerun is some(after) and after.size == before.size and not have_same_labels(before, after)
    }
    :changes_shape_count | :faults => rerun?.size != before.size
  }
}

fn Replay.rerun(edit self, scene: Scene) -> Outcome {
  constants = @registers[..scene.script.constants.size]
  count = scene.drawing.shapes.size
  ran = run(scene.script.value, constants, max_shapes: count) catch _ { return :faults }
  if ran.shapes.size != count { return :changes_shape_count }
  @sheet.shapes = take ran.shapes
  @pieces = [Piece { shapes: Span { start: 0, end: u32(count) }, effect: :redrawn(0) }]
  @may_change_labels = true
  :draws
}

// Why the tasks weren't all done. A rerun stops at its first extra shape, so it only meets a fault
// if the shapes before that place don't outnumber the drawing's.
type Stop = faults_before(u32) | faults | too_many_shapes | unsure

// Returns none if only a rerun can tell.
fn Replay.follow(edit self, program: Program, drawing: Drawing, plan: Plan) -> Outcome? {
  var stop: Stop? = none
  for task in plan.tasks {
    stop = match task {
      :redraw(redraw) => @redraw(program, plan, redraw)
      :slide(slide) => @slide(drawing, plan, slide)
      :slide_by_site(slide) => @slide_by_site(drawing, plan, slide)
      :block(number) => @redo_block(program, drawing, number)
    }

    if @sheet.is_in_doubt { return none }
    if stop is not none { break }
  }

  if stop is some(:unsure) { return none }
  if stop is some(:faults) { return :faults }
  if stop is some(:faults_before(shape)) {
    return if shape + @extra_shapes <= drawing.shapes.size { :faults } else { none }
  }

  // Any other outcome has to rule out a fault in the parts that weren't run.
  passes = drawing.marks[program.units.size].passes + @extra_passes
  if passes > program.max_passes or not plan.is_in_reach(drawing.registers, @registers) {
    return none
  }

  if stop is not none or @extra_shapes != 0 { return :changes_shape_count }
  if @is_misaligned { none } else { :draws }
}

fn Replay.redraw(edit self, program: Program, plan: Plan, redraw: Redraw) -> Stop? {
  code = plan.code[redraw.code.start..redraw.code.end]
  at = u32(@sheet.shapes.size)
  @sheet.max_shapes = Int.max_value()
  if execute(program, code, edit @registers, edit @sheet, edit @watcher) is not :finished {
    return :faults_before(redraw.before)
  }

  @add_redrawn(redraw.shapes, at)
  none
}

fn Replay.add_redrawn(edit self, shapes: Span, at: u32) {
  if shapes.start == shapes.end { return }
  if edit @pieces.last() is some(last)
      and last.effect is :redrawn(_)
      and last.shapes.end == shapes.start {
    last.shapes.end = shapes.end
  } else {
    @pieces.push(Piece { shapes, effect: :redrawn(at) })
  }
}

inline fn Replay.change_in(self, drawing: Drawing, register: Register) -> Int {
  Int(@registers[register]) - drawing.registers[register]
}

fn Replay.slide(edit self, drawing: Drawing, plan: Plan, slide: Slide) -> Stop? {
  offset = scaled(slide.offset, @change_in(drawing, slide.leader)) else return :unsure
  id = slide.mask else return @add_slid(drawing, slide.shapes, offset)
  @add_slid(drawing, slide.shapes, offset, plan.masks.get(id, slide.shapes))
}

fn Replay.slide_by_site(edit self, drawing: Drawing, plan: Plan, slide: SlideBySite) -> Stop? {
  change = @change_in(drawing, slide.leader)
  if change == 0 { return none }
  at = @offsets.size
  for offset in plan.offsets[slide.offsets.start..slide.offsets.end] {
    @offsets.push(scaled(offset, change) else return :unsure)
  }

  @add_slid_by_site(drawing, slide.shapes, at)
}

inline fn turns_inside_out(shape: Shape, offset: Offset) -> Bool {
  claim every to: Shape {
    if is_slid(to, shape, offset, 1) { result == to.is_inside_out() }
  }

  claim if result and not shape.is_inside_out() { shrinks(offset) }

  shape.width() + offset[2] < offset[0] or shape.height() + offset[3] < offset[1]
}

// With no mask, all of the shapes slide.
inline fn Replay.add_slid(
  edit self,
  drawing: Drawing,
  shapes: Span,
  offset: Offset,
  mask: Mask? = none,
) -> Stop? {
  if offset == [0; 4] or shapes.start == shapes.end { return none }
  if shrinks(offset) {
    for i, shape in drawing.shapes[shapes.start..shapes.end] {
      if (mask?.has(shapes.start + i) else true) and turns_inside_out(shape, offset) {
        return :faults_before(shapes.end)
      }
    }
  }

  effect: Effect = if mask is some(only) {
    :slid_where(offset, @masks.add_copy(only))
  } else {
    :slid(offset)
  }

  @pieces.push(Piece { shapes, effect })
  none
}

// The block's offsets are the last, and begin at `at`.
fn Replay.add_slid_by_site(edit self, drawing: Drawing, shapes: Span, at: Int) -> Stop? {
  offsets = @offsets[at..]
  if offsets.any(offset => shrinks(offset)) {
    for shape in shapes.start..shapes.end {
      if turns_inside_out(drawing.shapes[shape], offsets[drawing.sites[shape]]) {
        return :faults_before(shapes.end)
      }
    }
  }

  @pieces.push(Piece { shapes, effect: :slid_by_site(u32(at)) })
  none
}

// A block that couldn't be planned to slide often still does, when few of its inputs really move.
fn Replay.redo_block(edit self, program: Program, drawing: Drawing, number: u32) -> Stop? {
  unit = program.units[number]
  var has_moved = false
  for input in program.list(unit.inputs) {
    change = if_narrow(@change_in(drawing, input)) else return @run_block(program, drawing, number)
    @watcher.changes[input] = change
    has_moved = has_moved | (change != 0)
  }

  if not has_moved { return none }
  code = program.code_in(unit.code)
  sliding = slide_through(code, 0, drawing.registers, edit @watcher.changes)
    else return @run_block(program, drawing, number)

  if not drawing.marks[number].lets_slide(@watcher.changes) {
    return @run_block(program, drawing, number)
  }

  for output in program.list(unit.outputs) {
    @registers[output] = drawing.registers[output] + @watcher.changes[output]
  }

  shapes = Span { start: drawing.marks[number].shapes, end: drawing.marks[number + 1].shapes }
  if sliding.offset is some(offset) { return @add_slid(drawing, shapes, offset) }
  at = @offsets.size
  add_offsets_by_site(edit @offsets, code, @watcher.changes)
  @add_slid_by_site(drawing, shapes, at)
}

fn Replay.run_block(edit self, program: Program, drawing: Drawing, number: u32) -> Stop? {
  unit = program.units[number]
  (mark, next) = (drawing.marks[number], drawing.marks[number + 1])
  if mark.is_in_doubt { return :unsure }
  room = drawing.shapes.size - (mark.shapes + @extra_shapes)
  if room < 0 { return :too_many_shapes }

  at = @sheet.shapes.size
  passes_left = program.max_passes - (mark.passes + @extra_passes)
  @sheet.max_shapes = at + room
  (@sheet.passes_left, @sheet.is_wide, @sheet.drift) = (passes_left, false, 0)
  @sheet.skipped.clear()
  match execute(program, program.code_in(unit.code), edit @registers, edit @sheet, edit @watcher) {
    :faults => return :faults
    :too_many_shapes => return :too_many_shapes
    :finished => {}
  }

  @extra_passes += passes_left - @sheet.passes_left - (next.passes - mark.passes)
  @extra_shapes += @sheet.shapes.size
    - at
    + @sheet.skipped.sum(each => Int(each.count))
    - (next.shapes - mark.shapes)
  if @extra_shapes != 0 { @is_misaligned = true }
  if @is_misaligned { return none }
  if unit.mixes_labels { @may_change_labels = true }

  var rest = Span { start: mark.shapes, end: next.shapes }, rest_at = u32(at)
  for i in 0..@sheet.skipped.size {
    skipped = @sheet.skipped[i]
    start = rest.start + (skipped.repeat.period.end - rest_at)
    @add_redrawn(Span { ..rest, end: start }, rest_at)
    (rest.start, rest_at) = (start + skipped.count, skipped.repeat.period.end)
    @pieces.push(Piece {
      shapes: Span { start, end: rest.start },
      effect: :repeated(skipped.repeat),
    })
  }

  @add_redrawn(rest, rest_at)
  none
}
