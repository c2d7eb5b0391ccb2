// Compares drags of corners and whole shapes with trial and error in the plain model.
import dragscript { Edge, Effort, Hold, Layout, ShapeEdit, ShapeOffers }
import random { Rng }
import ./generate { random_program }
import ./helpers { give_minimums }
import ./model { Drawn, Program, is_allowed }
import ./moves { Changes, Move, Setup, changes_of, random_setup, up_to }
import ./programs { any_program }

// The constants in the trace of each of a shape's edges.
type Traces = List<List<Int>>

fn targets_for(hold: Hold, from: Drawn, x: Int, y: Int) -> [Int?; 4] {
  [left, top, right, bottom] = from.edges
  match hold {
    :whole => [x, y, x + right - left, y + bottom - top]
    :top_left => [x, y, none, none]
    :top_right => [none, y, x, none]
    :bottom_left => [x, none, none, y]
    :bottom_right => [none, none, x, y]
  }
}

fn Move.is_held_by(self, constant: Int, traces: Traces) -> Bool {
  up_to(4).any(edge => @targets[edge] is not none and traces[edge].has(constant))
}

fn Move.is_searched(self, a: Int, b: Int, traces: Traces) -> Bool {
  @is_held_by(a, traces) and @is_held_by(b, traces) and up_to(4).any(edge => {
    @targets[edge] is some(target)
      and target != @setup.before.shapes[@shape].edges[edge]
      and traces[edge].has(a) != traces[edge].has(b)
  })
}

fn Setup.total(self, changes: Changes) -> Int {
  changes.sum(((constant, value)) => (value - @program.constants[constant]).abs())
}

// Of two sets of values for the same constants, the one that's offered has the lower of these.
fn Setup.cost(self, changes: Changes) -> List<Int> {
  [@total(changes)] + changes.map(each => each.1)
}

// Makes a few moves of a random shape. Most are to where a change of two constants takes it.
fn move_shapes(
  program: Program,
  has_minimums: Bool,
  effort: Effort,
  edit rng: Rng,
  check: fn(Move, Traces, ShapeOffers),
) {
  setup = random_setup(program, 0.1, has_minimums, edit rng) else return
  Setup { before, layout, .. } = setup
  (shape, hold) = (rng.below(before.shapes.size), Hold.all[rng.below(5)])
  traces = Edge.all.map(edge => {
    lines = layout.explain(shape, edge)
    up_to(program.constants.size).filter(i => lines.has("{i} = {program.constants[i]}"))
  })

  max_edits = Size(rng.below(3))
  var drag = layout.grab_shape(shape, hold, 99, effort)
  var short = layout.grab_shape(shape, hold, max_edits, effort)
  for _ in 0..3 {
    nudges = List
      .filled_by(2, _ => rng.below(program.constants.size))
      .map(i => (i, program.constants[i] + rng.between(-4, 4)))
    nudged = setup.rerun(nudges)?.shapes else before.shapes
    edges = (nudged.get(shape) else before.shapes[shape]).edges
    x = edges[Int(hold.across)] + [0, 0, 0, 1, -2][rng.below(5)]
    y = edges[Int(hold.down)] + [0, 0, 0, -1, 3][rng.below(5)]
    offers = drag.move_to(x, y)
    expect short.move_to(x, y).edits == offers.edits.first_items(max_edits)
    targets = targets_for(hold, before.shapes[shape], x, y)
    check(Move { setup, shape, targets }, traces, offers)
  }
}

fn any_effort(edit rng: Rng) -> Effort {
  if rng.chance(0.8) { return Effort { max_windows: 400 } }
  Effort { max_windows: Size(rng.below(40)), max_tries: Size(rng.below(3)) }
}

fn edges_apart(a: Drawn, b: Drawn) -> Int { up_to(4).count(edge => a.edges[edge] != b.edges[edge]) }

// Checks an edit, and returns what it ranks by, with what counts most first.
fn checked_rank(move: Move, traces: Traces, offer: ShapeEdit) -> List<Int> {
  changes = changes_of(offer)
  expect changes.all(each => move.is_held_by(each.0, traces))
  if changes is [(a, _), (b, _)] {
    expect a < b and move.is_searched(a, b, traces)
    expect offer.changes().all(each => each.to != each.from)
  }

  var applied = copy move.setup.layout
  applied.apply_shape_edit(offer)
  expect applied.shapes() == move.setup.layout.preview_shape_edit(offer)

  before = move.setup.before.shapes[..]
  after = move.expect_kept_promise(offer, applied)
  disturbed = offer.others.map(shift => shift.shape)
  rank: List<Int> = [
    disturbed.size,
    edges_apart(after[move.shape], before[move.shape]),
    changes.size,
    disturbed.sum(i => edges_apart(after[i], before[i])),
    move.setup.total(changes),
  ]
  rank + changes.map(each => each.0)
}

test "every edit does just what it says when the model reruns it, and they're in order" (
  seed: Int,
) {
  var rng = random.new(seed)
  has_minimums = each(false, true)
  for _ in 0..4 {
    (program, effort) = (any_program(edit rng), any_effort(edit rng))
    move_shapes(program, has_minimums, effort, edit rng, (move, traces, offers) => {
      expect offers.edits.map(offer => checked_rank(move, traces, offer)).is_sorted()

      // No pair is there twice, or has a constant that's offered alone.
      changed = offers.edits.map(offer => changes_of(offer).map(each => each.0))
      expect changed.all(each => changed.count(other => each.all(i => other.has(i))) == 1)

      unused = up_to(move.setup.locked.size)
        .filter(i => move.is_held_by(i, traces) and not changed.any(each => each.has(i)))
      expect offers.refusals.map(each => (each.constant, each.reason is :locked))
        == unused.map(i => ("{i}", move.setup.locked[i]))
      expect offers.gave_up or not offers.refusals.any(refusal => refusal.gave_up)
    })
  }
}

// Tries each value near a constant's own, and each two near a searched pair's.
fn Move.by_trial(self, traces: Traces) -> List<Changes> {
  free = up_to(@setup.locked.size).filter(i => not @setup.locked[i] and @is_held_by(i, traces))
  starts = @setup.program.constants[..]
  var tried = List<Changes>()
  for b in free {
    for change in -20..=20 { tried.push([(b, starts[b] + change)]) }
    for a in free {
      if a >= b or not @is_searched(a, b, traces) { continue }
      for i in -5..=5 {
        for j in -5..=5 {
          if i != 0 and j != 0 { tried.push([(a, starts[a] + i), (b, starts[b] + j)]) }
        }
      }
    }
  }

  tried.filter(changes => @would_do(changes))
}

test "no values that trial and error finds are missed without a word" (seed: Int) {
  set_time_limit(120s)
  var rng = random.new(seed)
  (program, effort) = (any_program(edit rng), any_effort(edit rng))
  move_shapes(program, each(false, true), effort, edit rng, (move, traces, offers) => {
    offered = offers.edits.map(changes_of)
    for found in move.by_trial(traces) {
      constants = found.map(each => each.0)
      if offered.first_where(each => each.map(change => change.0) == constants) is some(same) {
        expect move.setup.cost(same) <= move.setup.cost(found)
      } else {
        expect offers.gave_up or offered.any(each => each is [(alone, _)] and constants.has(alone))
      }
    }
  })
}

test "minimums take away only the edits that go below them" (seed: Int) {
  var rng = random.new(seed)
  free = Layout.new(any_program(edit rng).script()) catch _ { return }
  var bounded = copy free
  minimums = give_minimums(edit bounded, edit rng)
  (shape, hold) = (rng.below(free.shapes().size), Hold.all[rng.below(5)])
  var free_drag = free.grab_shape(shape, hold, 99), drag = bounded.grab_shape(shape, hold, 99)
  for _ in 0..4 {
    x = drag.grip.from.at(hold.across) + rng.between(-4, 4)
    y = drag.grip.from.at(hold.down) + rng.between(-4, 4)
    (all, rest) = (free_drag.move_to(x, y), drag.move_to(x, y))
    if all.gave_up or rest.gave_up { continue }
    for offer in all.edits {
      expect rest.edits.has(offer)
        == changes_of(offer).all(((constant, value)) => is_allowed(value, minimums[constant]))
    }
  }
}

// The tests above would pass if the search always gave up.
test "the search finds many pairs, and seldom gives up" {
  set_time_limit(120s)
  var rng = random.new(1), moves = 0, pairs = 0, given_up = 0
  has_minimums = each(false, true)
  for _ in 0..300 {
    move_shapes(random_program(edit rng), has_minimums, Effort {}, edit rng, (_, _, offers) => {
      moves += 1
      pairs += offers.edits.count(offer => offer.second is not none)
      given_up += Int(offers.gave_up)
    })
  }

  // Some moves are to where only a value below its minimum would take the shape.
  expect pairs > (if has_minimums { 80 } else { 120 }) and given_up < moves / 20
}
