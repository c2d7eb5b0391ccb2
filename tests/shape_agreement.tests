// Compares drags of corners and whole shapes with trial and error in the plain model.
import dragscript { Edge, Effort, Hold, Layout, Number, ShapeEdit, ShapeOffers }
import random { Rng }
import ./generate { random_program }
import ./helpers { all_drawn, as_drawn, give_minimums }
import ./model { Drawn, Picture, Program, is_allowed, labels_of }
import ./programs { any_program }

// One move, in the model's terms. `targets` has a position for each edge that's held, and `traces`
// has the constants in each edge's trace.
data Move {
  program: Program,
  before: Picture,
  locked: List<Bool>,
  minimums: List<Int?>,
  shape: Int,
  targets: [Int?; 4],
  traces: List<List<Int>>,
}

fn up_to(end: Int) -> List<Int> { List.filled_by(end, i => i) }

// Each is a constant and its new value.
type Changes = List<(Int, Int)>

fn changes_of(offer: ShapeEdit) -> Changes {
  offer.changes()
    .map(each => (each.constant.to_int() else panic("constants are numbered"), each.to))
}

fn rerun(program: Program, changes: Changes) -> Picture? {
  var constants = copy program.constants
  for (constant, value) in changes { constants[constant] = try Number.of(value) }
  model.draw(program.body, constants)
}

fn targets_for(hold: Hold, from: Drawn, x: Int, y: Int) -> [Int?; 4] {
  [left, top, right, bottom] = from.edges
  match hold {
    :whole => [x, y, x + right - left, y + bottom - top]
    :top_left => [x, y, none, none]
    :top_right => [none, y, x, none]
    :bottom_left => [x, none, none, y]
    :bottom_right => [none, none, x, y]
  }
}

fn Move.is_in_place(self, shape: Drawn) -> Bool {
  up_to(4).all(edge => @targets[edge] is none or @targets[edge] == shape.edges[edge])
}

fn Move.is_held_by(self, constant: Int) -> Bool {
  up_to(4).any(edge => @targets[edge] is not none and @traces[edge].has(constant))
}

fn Move.is_searched(self, a: Int, b: Int) -> Bool {
  @is_held_by(a) and @is_held_by(b) and up_to(4).any(edge => {
    @targets[edge] is some(target)
      and target != @before.shapes[@shape].edges[edge]
      and @traces[edge].has(a) != @traces[edge].has(b)
  })
}

fn Move.total(self, changes: Changes) -> Int {
  changes.sum(((constant, value)) => (value - @program.constants[constant]).abs())
}

// Of two sets of values for the same constants, the one that's offered has the lower of these.
fn Move.cost(self, changes: Changes) -> List<Int> {
  [@total(changes)] + changes.map(each => each.1)
}

// Makes a few moves of a random shape. Most are to where a change of two constants takes it.
fn random_moves(
  program: Program,
  has_minimums: Bool,
  effort: Effort,
  edit rng: Rng,
  check: fn(Layout, Move, ShapeOffers),
) {
  before = model.draw(program.body, program.constants) else return
  var layout = Layout.new(program.script())
  locked = program.constants.map(_ => rng.chance(0.1))
  for i, is_locked in locked {
    if is_locked { layout.lock("{i}") }
  }

  var minimums = List<Int?>.filled(locked.size, none)
  if has_minimums { minimums = give_minimums(edit layout, edit rng) }

  (shape, hold) = (rng.below(before.shapes.size), Hold.all[rng.below(5)])
  traces = Edge.all.map(edge => {
    lines = layout.explain(shape, edge)
    up_to(locked.size).filter(i => lines.has("{i} = {program.constants[i]}"))
  })

  max_edits = Size(rng.below(3))
  var drag = layout.grab_shape(shape, hold, 99, effort)
  var short = layout.grab_shape(shape, hold, max_edits, effort)
  for _ in 0..3 {
    nudges = List
      .filled_by(2, _ => rng.below(locked.size))
      .map(i => (i, program.constants[i] + rng.between(-4, 4)))
    nudged = rerun(program, nudges)?.shapes else before.shapes
    edges = (nudged.get(shape) else before.shapes[shape]).edges
    x = edges[Int(hold.across)] + [0, 0, 0, 1, -2][rng.below(5)]
    y = edges[Int(hold.down)] + [0, 0, 0, -1, 3][rng.below(5)]
    offers = drag.move_to(x, y)
    expect short.move_to(x, y).edits == offers.edits.first_items(max_edits)
    targets = targets_for(hold, before.shapes[shape], x, y)
    check(layout, Move { program, before, locked, minimums, shape, targets, traces }, offers)
  }
}

fn any_effort(edit rng: Rng) -> Effort {
  if rng.chance(0.8) { return Effort { max_windows: 400 } }
  Effort { max_windows: Size(rng.below(40)), max_tries: Size(rng.below(3)) }
}

fn edges_apart(a: Drawn, b: Drawn) -> Int { up_to(4).count(edge => a.edges[edge] != b.edges[edge]) }

// Returns the edit's rank, as the ticket words it.
fn expect_kept_promise(layout: Layout, move: Move, offer: ShapeEdit) -> List<Int> {
  changes = changes_of(offer)
  for i, (constant, value) in changes {
    expect is_allowed(value, move.minimums[constant])
    expect not move.locked[constant] and move.is_held_by(constant)
    expect offer.changes()[i].from == move.program.constants[constant]
  }

  if changes is [(a, _), (b, _)] {
    expect a < b and move.is_searched(a, b) and offer.changes().all(each => each.to != each.from)
  }

  before = move.before.shapes[..]
  after = rerun(move.program, changes)?.shapes else panic("an offered edit faults")
  expect labels_of(after) == labels_of(before) and move.is_in_place(after[move.shape])
  expect offer.dragged.shape == move.shape
    and as_drawn(layout, offer.dragged.to) == after[move.shape]

  disturbed = up_to(after.size).filter(i => i != move.shape and after[i] != before[i])
  expect offer.others.map(shift => (Int(shift.shape), as_drawn(layout, shift.to)))
    == disturbed.map(i => (i, after[i]))

  var applied = copy layout
  applied.apply_shape_edit(offer)
  expect all_drawn(applied) == after and applied.shapes() == layout.preview_shape_edit(offer)

  rank: List<Int> = [
    disturbed.size,
    edges_apart(after[move.shape], before[move.shape]),
    changes.size,
    disturbed.sum(i => edges_apart(after[i], before[i])),
    move.total(changes),
  ]
  rank + changes.map(each => each.0)
}

test "every edit does just what it says when the model reruns it, and they're in order" (
  seed: Int,
) {
  var rng = random.new(seed)
  has_minimums = each(false, true)
  for _ in 0..4 {
    (program, effort) = (any_program(edit rng), any_effort(edit rng))
    random_moves(program, has_minimums, effort, edit rng, (layout, move, offers) => {
      expect offers.edits.map(offer => expect_kept_promise(layout, move, offer)).is_sorted()

      // No pair is there twice, or has a constant that's offered alone.
      changed = offers.edits.map(offer => changes_of(offer).map(each => each.0))
      expect changed.all(each => changed.count(other => each.all(i => other.has(i))) == 1)

      unused = up_to(move.locked.size)
        .filter(i => move.is_held_by(i) and not changed.any(each => each.has(i)))
      expect offers.refusals.map(each => (each.constant, each.reason is :locked))
        == unused.map(i => ("{i}", move.locked[i]))
      expect offers.gave_up or not offers.refusals.any(refusal => refusal.gave_up)
    })
  }
}

// Whether some values would do, with no loop or branch going another way.
fn Move.would_do(self, changes: Changes) -> Bool {
  changes.all(((constant, value)) => is_allowed(value, @minimums[constant]))
    and rerun(@program, changes) is some(after)
    and after.path == @before.path
    and @is_in_place(after.shapes[@shape])
}

// Tries each value near a constant's own, and each two near a searched pair's.
fn Move.by_trial(self) -> List<Changes> {
  free = up_to(@locked.size).filter(i => not @locked[i] and @is_held_by(i))
  starts = @program.constants[..]
  var tried = List<Changes>()
  for b in free {
    for change in -20..=20 { tried.push([(b, starts[b] + change)]) }
    for a in free {
      if a >= b or not @is_searched(a, b) { continue }
      for i in -5..=5 {
        for j in -5..=5 {
          if i != 0 and j != 0 { tried.push([(a, starts[a] + i), (b, starts[b] + j)]) }
        }
      }
    }
  }

  tried.filter(changes => @would_do(changes))
}

test "no values that trial and error finds are missed without a word" (seed: Int) {
  set_time_limit(120s)
  var rng = random.new(seed)
  (program, effort) = (any_program(edit rng), any_effort(edit rng))
  random_moves(program, each(false, true), effort, edit rng, (_, move, offers) => {
    offered = offers.edits.map(changes_of)
    for found in move.by_trial() {
      constants = found.map(each => each.0)
      if offered.first_where(each => each.map(change => change.0) == constants) is some(same) {
        expect move.cost(same) <= move.cost(found)
      } else {
        expect offers.gave_up or offered.any(each => each is [(alone, _)] and constants.has(alone))
      }
    }
  })
}

test "minimums take away only the edits that go below them" (seed: Int) {
  var rng = random.new(seed)
  free = Layout.new(any_program(edit rng).script()) catch _ { return }
  var bounded = copy free
  minimums = give_minimums(edit bounded, edit rng)
  (shape, hold) = (rng.below(free.shapes().size), Hold.all[rng.below(5)])
  var free_drag = free.grab_shape(shape, hold, 99), drag = bounded.grab_shape(shape, hold, 99)
  for _ in 0..4 {
    x = drag.grip.from.at(hold.across) + rng.between(-4, 4)
    y = drag.grip.from.at(hold.down) + rng.between(-4, 4)
    (all, rest) = (free_drag.move_to(x, y), drag.move_to(x, y))
    if all.gave_up or rest.gave_up { continue }
    for offer in all.edits {
      expect rest.edits.has(offer)
        == changes_of(offer).all(((constant, value)) => is_allowed(value, minimums[constant]))
    }
  }
}

// The tests above would pass if the search always gave up.
test "the search finds many pairs, and seldom gives up" {
  set_time_limit(120s)
  var rng = random.new(1), moves = 0, pairs = 0, given_up = 0
  has_minimums = each(false, true)
  for _ in 0..300 {
    random_moves(random_program(edit rng), has_minimums, Effort {}, edit rng, (_, _, offers) => {
      moves += 1
      pairs += offers.edits.count(offer => offer.second is not none)
      given_up += Int(offers.gave_up)
    })
  }

  // Some moves are to where only a value below its minimum would take the shape.
  expect pairs > (if has_minimums { 80 } else { 120 }) and given_up < moves / 20
}
