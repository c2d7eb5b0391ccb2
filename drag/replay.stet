// Works out what a script would draw if one constant were changed, by following a plan.
//
// The cost follows the parts of the script that change, and not the size of the drawing. In the
// rare cases that a plan can't settle, such as numbers near the ends of their range, the script is
// rerun.
import ../machine/drawing { Drawing, Scene }
import ../machine/engine { Engine, narrow }
import ../machine/numbers { Number }
import ../machine/program { Program, Span }
import ../machine/run { rerun }
import ../machine/slide { Offset, reach_of }
import ./patch { Patch, Piece }
import ./plan { Plan, Redraw, Slide }

// If the script `draws` as many shapes as before, the replay's patch says what they are.
pub type Outcome = draws | changes_shape_count | faults

// Between calls, the engine's registers outside the blocks are the drawing's. The extra shapes and
// passes are those that the blocks have made so far, beyond what they made before.
pub type Replay {
  engine: Engine,
  pieces: List<Piece> = [],
  extra_shapes: Int = 0,
  extra_passes: Int = 0,
  is_misaligned: Bool = false,
}

pub fn Replay.new(drawing: Drawing) -> Replay {
  Replay { engine: Engine { registers: drawing.registers } }
}

pub fn Replay.patch(self, drawing: Drawing) -> Patch {
  Patch { drawing, pieces: @pieces, redrawn: @engine.shapes }
}

pub fn Replay.outcome(edit self, scene: Scene, plan: Plan, value: Number) -> Outcome {
  @engine.shapes.clear()
  @engine.is_in_doubt = false
  @pieces.clear()
  (@extra_shapes, @extra_passes, @is_misaligned) = (0, 0, false)
  @engine.registers[plan.constant] = value
  outcome = @follow(scene.program.value, scene.drawing.value, plan) else @rerun(scene)
  for register in plan.written {
    @engine.registers[register] = scene.drawing.registers[register]
  }

  outcome
}

fn Replay.rerun(edit self, scene: Scene) -> Outcome {
  constants = @engine.registers[..scene.script.constants.size]
  count = scene.drawing.shapes.size
  shapes = rerun(scene.script.value, constants, count) catch _ { return :faults }
  @engine.shapes = shapes else return :changes_shape_count
  @pieces = [Piece { shapes: Span { start: 0, end: u32(count) }, change: :redrawn(0) }]
  :draws
}

// Why the tasks weren't all done. A rerun stops at its first extra shape, so it only meets a fault
// if the shapes before that place don't outnumber the drawing's.
type Stop = faults_before(u32) | faults | too_many_shapes | unsure

// Returns none if only a rerun can tell.
fn Replay.follow(edit self, program: Program, drawing: Drawing, plan: Plan) -> Outcome? {
  var stop: Stop? = none
  for task in plan.tasks {
    stop = match task {
      :redraw(redraw) => @redraw(plan, redraw)
      :slide(slide) => @slide(drawing, slide)
      :block(number) => @run_block(program, drawing, number)
    }

    if @engine.is_in_doubt { return none }
    if stop is not none { break }
  }

  if stop is some(:unsure) { return none }
  if stop is some(:faults) { return :faults }
  if stop is some(:faults_before(shape)) {
    return if shape + @extra_shapes <= drawing.shapes.size { :faults } else { none }
  }

  // Any other outcome has to rule out a fault in the parts that weren't run.
  passes = drawing.marks[program.units.size].passes + @extra_passes
  if passes > program.max_passes or not plan.is_in_reach(drawing.registers, @engine.registers) {
    return none
  }

  if stop is not none or @extra_shapes != 0 { return :changes_shape_count }
  if @is_misaligned { none } else { :draws }
}

fn Replay.redraw(edit self, plan: Plan, redraw: Redraw) -> Stop? {
  at = u32(@engine.shapes.size)
  @engine.max_shapes = Int.max_value()
  if @engine.execute(plan.code[redraw.code.start..redraw.code.end]) is not :finished {
    return :faults_before(redraw.before)
  }

  @add_redrawn(redraw.shapes, at)
  none
}

fn Replay.add_redrawn(edit self, shapes: Span, at: u32) {
  if shapes.start == shapes.end { return }
  if edit @pieces.last() is some(last)
      and last.change is :redrawn(_)
      and last.shapes.end == shapes.start {
    last.shapes.end = shapes.end
  } else {
    @pieces.push(Piece { shapes, change: :redrawn(at) })
  }
}

fn Replay.slide(edit self, drawing: Drawing, slide: Slide) -> Stop? {
  change = Int(@engine.registers[slide.leader]) - drawing.registers[slide.leader]
  if change.abs() * reach_of(slide.offset) >= narrow { return :unsure }
  var offset = slide.offset
  for edit edge in offset { edge = Number(edge * change) }
  @add_slid(drawing, slide.shapes, offset)
}

fn Replay.add_slid(edit self, drawing: Drawing, shapes: Span, offset: Offset) -> Stop? {
  if offset == [0; 4] { return none }
  (narrower, shorter) = (Int(offset[0]) - offset[2], Int(offset[1]) - offset[3])
  if narrower > 0 or shorter > 0 {
    for shape in drawing.shapes[shapes.start..shapes.end] {
      if shape.width() < narrower or shape.height() < shorter { return :faults_before(shapes.end) }
    }
  }

  @pieces.push(Piece { shapes, change: :slid(offset) })
  none
}

fn Replay.run_block(edit self, program: Program, drawing: Drawing, number: u32) -> Stop? {
  unit = program.units[number]
  if program.list(unit.inputs).all(input => @engine.registers[input] == drawing.registers[input]) {
    return none
  }

  (mark, next) = (drawing.marks[number], drawing.marks[number + 1])
  if mark.is_in_doubt { return :unsure }
  room = drawing.shapes.size - (mark.shapes + @extra_shapes)
  if room < 0 { return :too_many_shapes }

  at = @engine.shapes.size
  passes_left = program.max_passes - (mark.passes + @extra_passes)
  @engine.max_shapes = at + room
  @engine.passes_left = passes_left
  match @engine.execute(program.code_in(unit.code)) {
    :faults => return :faults
    :too_many_shapes => return :too_many_shapes
    :finished => {}
  }

  @extra_passes += passes_left - @engine.passes_left - (next.passes - mark.passes)
  @extra_shapes += @engine.shapes.size - at - (next.shapes - mark.shapes)
  if @extra_shapes != 0 { @is_misaligned = true }
  @add_redrawn(Span { start: mark.shapes, end: next.shapes }, u32(at))
  none
}
