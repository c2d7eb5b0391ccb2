// Replays the values that a drag of a corner or a whole shape finds, and says what they'd disturb.
import ../machine/drawing { Drawing }
import ../machine/scene { Scene }
import ../machine/shapes { Shift }
import ../machine/slide { Offset }
import ./candidates { Values }
import ./offers { moved_edges }
import ./patch { Patch, Piece }
import ./plan { Plan, Planner }
import ./replay { Outcome, Replay }

// A drag may meet a great many pairs, so its plans are dropped once they have this many parts.
const most_kept = 1 << 20

// `kept` counts the plans' parts, and `shifts` is scratch space.
pub type Trials {
  pub readonly replay: Replay = Replay.new(),
  planner: Planner = Planner.new(),
  plans: Map<(u32, u32?), Plan> = Map(),
  kept: Int = 0,
  shifts: List<Shift> = [],
}

// Use it with only one scene.
pub fn Trials.new() -> Trials { Trials {} }

pub fn Trials.outcome(edit self, scene: Scene, values: Values) -> Outcome {
  claim if @replay.has_agreed(scene) {
    rerun = scene.rerun(values.first.constant, values.first.value, values.second)
    (old self).replay.has_agreed(scene)
      and result.agrees_with(rerun, @replay.patch(scene.drawing.value))
  }

  Values { first, second } = values
  key = (first.constant, second?.constant)
  if not @plans.has(key) {
    if @kept > most_kept {
      @plans.clear()
      @kept = 0
    }

    made = @planner.plan(scene.program.value, scene.drawing.value, key.0, key.1)
    @kept += made.tasks.size + made.code.size + made.offsets.size + made.written.size
    @kept += made.masks.size() / 4
    @plans[key] = made
  }

  plan = @plans.get(key) else panic("the plan has just been made")
  if plan.constant != first.constant { panic("a plan is kept under its constants") }
  @replay.outcome(scene, plan, first.value, second)
}

// How many shapes would be different, and how many of their edges.
pub data Disturbance { shapes: Int = 0, edges: Int = 0 }

// Counts what the last replay disturbs, but for one shape. Shapes that slide together are counted
// without being listed.
pub fn Trials.disturbance(edit self, drawing: Drawing, except: u32) -> Disturbance {
  patch = @replay.patch(drawing)
  var total = Disturbance {}
  for piece in patch.pieces {
    if sliding_in(patch, piece, except) is some((shapes, offset)) {
      total.shapes += shapes
      total.edges += shapes * offset.count(by => by != 0)
      continue
    }

    @shifts.clear()
    patch.add_span(edit @shifts, piece, piece.shapes, except)
    total.shapes += @shifts.size
    total.edges += @shifts.sum(shift => moved_edges(shift.to, drawing.shapes[shift.shape]))
  }

  total
}

// Returns how many of a piece's shapes slide, but for one, and how far, if they slide together.
inline fn sliding_in(patch: Patch, piece: Piece, except: u32) -> (Int, Offset)? {
  shapes = piece.shapes
  match piece.effect {
    :slid(offset) => (Int(shapes.size()) - Int(shapes.has(except)), offset)
    :slid_where(offset, id) => {
      mask = patch.masks.get(id, shapes)
      (mask.count() - Int(shapes.has(except) and mask.has(except)), offset)
    }
    else => none
  }
}
