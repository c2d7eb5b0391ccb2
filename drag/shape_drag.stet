// Follows a corner or a whole shape as a designer moves it.
import ../machine/scene { Assignment, Scene }
import ../machine/script { Constant }
import ../machine/shapes { Shift }
import ../machine/trace { Trace }
import ./goals { Goals }
import ./grip { Effort, ShapeGrip }
import ./listing { Listing }
import ./offers { Refusal }
import ./picker { Move, Pick }
import ./shape_offers { Change, ShapeEdit, ShapeOffers }
import ./trials { Trials }

// A drag keeps the layout as it was at the grab, and never changes it. Its handles are the
// constants that the held edges came from, by their positions.
pub type ShapeDrag {
  pub readonly grip: ShapeGrip,
  pub readonly max_edits: Size,
  pub readonly effort: Effort,
  scene: Scene,
  handles: Map<u32, Constant>,
  goals: Goals,
  trials: Trials,
}

// Does the work that's the same for every move.
pub fn start(
  take scene: Scene,
  trace: Trace,
  constants: [Constant],
  grip: ShapeGrip,
  max_edits: Size,
  effort: Effort,
) -> ShapeDrag {
  goals = Goals.new(trace, scene.drawing.constants, constants.map(each => each.is_locked), grip)
  var handles = Map<u32, Constant>()
  for handle in goals.handles { handles[handle.constant] = constants[handle.constant] }
  ShapeDrag { grip, max_edits, effort, scene, handles, goals, trials: Trials.new() }
}

// Returns the best edits that put the corner at a point. For a whole shape, that's where its top
// left corner goes.
pub fn ShapeDrag.move_to(edit self, x: Int, y: Int) -> ShapeOffers {
  move = Move { scene: @scene, grip: @grip, effort: @effort, x, y }
  var found = move.picks(edit @goals, edit @trials)
  found.picks.sort_by(pick => pick.rank)
  found.picks.truncate(@max_edits)
  edits = edits_of(found.picks, move, @handles, edit @trials)

  var offered = Set<u32>()
  for pick in found.picks { offered.extend([pick.rank.first, pick.rank.second]) }
  refusals = found.unfit.filter(each => not offered.has(each.constant)).map(each => Refusal {
    constant: handle_at(@handles, each.constant).name,
    reason: each.reason,
    gave_up: each.gave_up,
  })

  ShapeOffers { edits, refusals, gave_up: found.gave_up }
}

// Only the picks that are offered have their shifts listed, so those are replayed once more.
fn edits_of(
  picks: [Pick],
  move: Move,
  handles: Map<u32, Constant>,
  edit trials: Trials,
) -> List<ShapeEdit> {
  Move { scene, grip, x, y, .. } = move
  var edits = List<ShapeEdit>(), listing = Listing.new(scene.drawing.shapes, except: grip.shape)
  for pick in picks {
    if trials.outcome(scene, pick.values) is not :draws { panic("a pick draws as it did before") }
    patch = trials.replay.patch(scene.drawing.value)
    dragged = Shift { shape: grip.shape, to: patch.shape(grip.shape) }
    if not grip.is_in_place(dragged.to, x, y) { panic("a pick lands as it did before") }
    listing.add(patch)
    edits.push(ShapeEdit {
      first: change_of(pick.values.first, handles),
      second: pick.values.second.map(second => change_of(second, handles)),
      dragged,
      others: [],
    })
  }

  var lists = listing.finish()
  for i, edit offer in edits { offer.others = lists[i].take() }
  edits
}

fn change_of(assignment: Assignment, handles: Map<u32, Constant>) -> Change {
  handle = handle_at(handles, assignment.constant)
  if handle.is_locked { panic("a locked constant is never picked") }
  Change { constant: handle.name, from: handle.value, to: assignment.value }
}

fn handle_at(handles: Map<u32, Constant>, position: u32) -> read Constant {
  handles.get(position) else panic("each constant in the goals has a handle")
}
