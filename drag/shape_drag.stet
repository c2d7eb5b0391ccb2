// Follows a corner or a whole shape as a designer moves it.
//
// The picker isn't proved. It only proposes, and each edit is made from a replay of its own.
import ../machine/numbers { Number }
import ../machine/scene { Assignment, Scene }
import ../machine/script { Constant, are_values_of, have_distinct_names, meets_minimum }
import ../machine/shapes { Shape, Shift, have_same_labels }
import ../machine/trace { Trace }
import ./candidates { Values }
import ./goals { Goals }
import ./grip { Effort, ShapeGrip }
import ./listing { Listing }
import ./offers { Refusal, are_all_changes }
import ./picker { Move, Pick }
import ./shape_offers { Change, ShapeEdit, ShapeOffers }
import ./shifts { shifts_are_exact, shifts_between }
import ./trials { Trials }

part proofs/shape_drag

// A drag keeps the layout as it was at the grab, and never changes it. Its origins are the
// constants that the held edges came from, by their positions.
pub type ShapeDrag {
  pub readonly grip: ShapeGrip,
  pub readonly max_edits: Size,
  pub readonly effort: Effort,
  scene: Scene,
  constants: ProofOnly<List<Constant>>,
  origins: Map<u32, Constant>,
  goals: Goals,
  trials: Trials,
}
  claim have_distinct_names(@constants) and are_values_of(@scene.drawing.constants, @constants)
  claim are_among(@origins, @constants)
  claim every pub method {
    @grip == old @grip
      and @max_edits == old @max_edits
      and identical(@scene, old @scene)
      and @constants == old @constants
  }

// Whether the drag began in a layout with this scene, and these values, locks and minimums.
pub spec fn began_in(drag: ShapeDrag, scene: Scene, constants: [Constant]) -> Bool {
  identical(drag.scene, scene) and drag.constants == constants
}

// Whether each replay that the drag has made agreed with a rerun. Tests check that it always does.
pub spec fn ShapeDrag.replays_agree(self) -> Bool { @trials.replay.has_agreed(@scene) }

// Does the work that's the same for every move.
pub fn start(
  take scene: Scene,
  trace: Trace,
  constants: [Constant],
  grip: ShapeGrip,
  max_edits: Size,
  effort: Effort,
) -> ShapeDrag {
  proved require have_distinct_names(constants), are_values_of(scene.drawing.constants, constants)
  claim result.grip == grip and result.max_edits == max_edits and result.effort == effort
  claim began_in(result, scene, constants) and result.replays_agree()

  goals = Goals.new(trace, scene.drawing.constants, constants, grip)
  var origins = Map<u32, Constant>()
  for handle in goals.handles { origins[handle.constant] = constants[handle.constant] }
  ShapeDrag {
    grip,
    max_edits,
    effort,
    scene,
    constants: proof_only(constants),
    origins,
    goals,
    trials: Trials.new(),
  }
}

// Returns the best edits that put the corner at a point. For a whole shape, that's where its top
// left corner goes.
pub fn ShapeDrag.move_to(edit self, x: Int, y: Int) -> ShapeOffers {
  claim result.edits.size <= @max_edits

  // Each edit shows the held edges in place, by one unlocked constant or two, as they were
  // declared. It takes neither below the minimum that it had at the grab.
  claim every offer in result.edits { is_offer(offer, @grip, x, y, @constants) }

  // A rerun with all of an edit's values draws the same labels in the same order, and just what the
  // edit says. So the shape lands.
  claim if @replays_agree() {
    every offer in result.edits { is_true(offer, @scene, @constants) }
  }

  claim every j in 0..result.edits.size {
    every i in 0..j { result.edits[i].others.size <= result.edits[j].others.size }
  }

  move = Move { scene: @scene, grip: @grip, effort: @effort, x, y }
  var found = move.picks(edit @goals, edit @trials)
  found.picks.sort_by(pick => pick.rank)
  found.picks.truncate(@max_edits)
  edits = edits_of(found.picks, move, @origins, @constants, edit @trials)

  var offered = Set<u32>()
  for pick in found.picks { offered.extend([pick.rank.first, pick.rank.second]) }
  refusals = found.unfit.filter(each => not offered.has(each.constant)).map(each => Refusal {
    constant: origin_at(@origins, each.constant).name,
    reason: each.reason,
    gave_up: each.gave_up,
  })

  ShapeOffers { edits, refusals, gave_up: found.gave_up }
}

// Only the picks that are offered have their shifts listed, so those are replayed once more.
fn edits_of(
  picks: [Pick],
  move: Move,
  origins: Map<u32, Constant>,
  constants: ProofOnly<List<Constant>>,
  edit trials: Trials,
) -> List<ShapeEdit> {
  proved require have_distinct_names(constants), are_among(origins, constants)
  claim result.size == picks.size
    and every i, offer in result { offer.others.size == picks[i].rank.other_shapes }
  claim every offer in result { is_offer(offer, move.grip, move.x, move.y, constants) }
  claim if trials.replay.has_agreed(move.scene) {
    every offer in result { is_true(offer, move.scene, constants) }
  }

  var edits = List<ShapeEdit>()
  var listing = Listing.new(move.scene.drawing.shapes, except: move.grip.shape)
  for done, pick in picks {
    invariant edits.size == done and listing.whole.size == done
    invariant every k, offer in edits { makes(offer, picks[k].values, constants) }
    invariant if trials.replay.has_agreed(move.scene) {
      every k, offer in edits {
        draws(picks[k].values, offer.dragged, listing.whole[k], move.scene)
      }
    }

    edits.push(edit_of(pick.values, move, origins, constants, edit trials, edit listing))
  }

  var lists = listing.finish()
  spec (found, whole) = (edits, lists)
  for i, edit offer in edits {
    invariant every k in 0..i { edits[k] == ShapeEdit { ..found[k], others: whole[k] } }

    offer.others = lists[i].take()
  }

  for i, offer in edits {
    if offer.others.size != picks[i].rank.other_shapes { panic("a pick lists what it disturbs") }
  }

  prove every k, offer in edits {
    if trials.replay.has_agreed(move.scene) { is_true(offer, move.scene, constants) }
  } by {
    true_with_its_others(offer, picks[k].values, move.scene, constants)
  }

  edits
}

// The edit's other shapes are left in the listing.
fn edit_of(
  values: Values,
  move: Move,
  origins: Map<u32, Constant>,
  constants: ProofOnly<List<Constant>>,
  edit trials: Trials,
  edit listing: Listing,
) -> ShapeEdit {
  proved require have_distinct_names(constants), are_among(origins, constants)
  proved require listing.before == move.scene.drawing.shapes and listing.except == move.grip.shape
  claim listing.before == old listing.before and listing.except == old listing.except
  claim (old listing.whole).is_prefix_of(listing.whole)
    and listing.whole.size == old listing.whole.size + 1
  claim is_offer(result, move.grip, move.x, move.y, constants) and makes(result, values, constants)
  claim if trials.replay.has_agreed(move.scene) {
    (old trials).replay.has_agreed(move.scene)
      and draws(values, result.dragged, listing.whole[listing.whole.size - 1], move.scene)
  }

  Move { scene, grip, x, y, .. } = move
  if values.second is some(second) and second.constant <= values.first.constant {
    panic("a pair is in the order declared")
  }

  if trials.outcome(scene, values) is not :draws { panic("a pick draws as it did before") }
  patch = trials.replay.patch(scene.drawing.value)
  dragged = Shift { shape: grip.shape, to: patch.shape(grip.shape) }
  if not grip.is_in_place(dragged.to, x, y) { panic("a pick lands as it did before") }
  listing.add(patch)
  ShapeEdit {
    first: change_of(values.first, origins),
    second: values.second.map(second => change_of(second, origins)),
    dragged,
    others: [],
  }
}

fn change_of(assignment: Assignment, origins: Map<u32, Constant>) -> Change {
  origin = origin_at(origins, assignment.constant)
  if origin.is_locked { panic("a locked constant is never picked") }
  if origin.minimum is some(minimum) and assignment.value < minimum {
    panic("a value below a minimum is never picked")
  }

  Change { constant: origin.name, from: origin.value, to: assignment.value }
}

fn origin_at(origins: Map<u32, Constant>, position: u32) -> read Constant {
  origins.get(position) else panic("each constant in the goals is an origin")
}

// Where the constant that a change names was declared.
spec fn place_of(change: Change, constants: [Constant]) -> Int {
  constants.find_where(each => each.name == change.constant) else -1
}

spec fn is_allowed(change: Change, constants: [Constant]) -> Bool {
  constants.get(place_of(change, constants)) is some(each)
    and each.value == change.from
    and not each.is_locked
    and meets_minimum(change.to, each)
}

spec fn is_offer(offer: ShapeEdit, grip: ShapeGrip, x: Int, y: Int, constants: [Constant]) -> Bool {
  offer.dragged.shape == grip.shape
    and grip.is_in_place(offer.dragged.to, x, y)
    and is_allowed(offer.first, constants)
    and if offer.second is some(second) {
      is_allowed(second, constants)
        and place_of(offer.first, constants) < place_of(second, constants)
    }
}

// What a direct run draws with one change or two, unless it faults.
spec fn rerun_of(
  first: Change,
  second: Change?,
  scene: Scene,
  constants: [Constant],
) -> List<Shape>? {
  later = second else return scene.rerun(place_of(first, constants), first.to)
  also = Assignment {
    constant: try u32.of(place_of(later, constants)),
    value: try Number.of(later.to),
  }

  scene.rerun(place_of(first, constants), first.to, also)
}

spec fn is_true(offer: ShapeEdit, scene: Scene, constants: [Constant]) -> Bool {
  before = scene.drawing.shapes
  rerun_of(offer.first, offer.second, scene, constants) is some(after)
    and have_same_labels(before, after)
    and offer.describes(before, after)
    and are_all_changes(offer.dragged, offer.others, before)
}
