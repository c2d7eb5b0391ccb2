// Compares the package with the plain model, on random programs.
import dragscript { Edge, Edit, Fault, Layout, Number, Offers }
import random { Rng }
import ./generate { random_program }
import ./helpers { all_drawn, as_drawn, give_minimums }
import ./model { Drawn, Picture, Program, is_allowed, labels_of }
import ./programs { Kind, usual_mix }
import ./wild { wild_program }

test "a script draws what the model draws, and faults when it does" (seed: Int) {
  var rng = random.new(seed)
  for n in 0..20 {
    program = if n < 10 { random_program(edit rng) } else { wild_program(edit rng) }
    if model.draw(program.body, program.constants) is some(expected) {
      expect all_drawn(Layout.new(program.script())) == expected.shapes
    } else {
      expect Layout.new(program.script()) fails Fault(_)
    }
  }
}

// One move of one edge, in the model's terms.
data Move {
  program: Program,
  before: Picture,
  locked: List<Bool>,
  minimums: List<Int?>,
  shape: Int,
  edge: Int,
  position: Int,
}

fn Move.rerun(self, constant: Int, value: Int) -> Picture? {
  var constants = copy @program.constants
  constants[constant] = value
  model.draw(@program.body, constants)
}

// Makes a few moves of a random edge, with some constants locked, and passes each one to `check`.
fn random_moves(
  program: Program,
  has_minimums: Bool,
  edit rng: Rng,
  check: fn(Layout, Move, Offers),
) {
  before = model.draw(program.body, program.constants) else return
  var layout = Layout.new(program.script()), locked = List<Bool>()
  for i in 0..program.constants.size {
    locked.push(rng.chance(0.2))
    if locked[i] { layout.lock("{i}") }
  }

  var minimums = List<Int?>.filled(locked.size, none)
  if has_minimums { minimums = give_minimums(edit layout, edit rng) }

  shape = rng.below(before.shapes.size)
  edge = rng.below(4)
  var drag = layout.grab(shape, Edge.all[edge])
  for _ in 0..3 {
    position = before.shapes[shape].edges[edge] + [-12, -5, -2, -1, 1, 2, 3, 8, 60][rng.below(9)]
    check(
      layout,
      Move { program, before, locked, minimums, shape, edge, position },
      drag.move_to(position),
    )
  }
}

fn expect_kept_promise(layout: Layout, move: Move, offer: Edit) {
  constant = offer.constant.to_int() else panic("the model's constants are numbered")
  expect not move.locked[constant] and offer.from == move.program.constants[constant]
  expect is_allowed(offer.to, move.minimums[constant])

  after = move.rerun(constant, offer.to)?.shapes else panic("an offered edit faults")
  expect labels_of(after) == labels_of(move.before.shapes)
  expect after[move.shape].edges[move.edge] == move.position
  expect offer.dragged.shape == move.shape
    and as_drawn(layout, offer.dragged.to) == after[move.shape]

  var disturbed = List<(Int, Drawn)>()
  for i, shape in after {
    if i != move.shape and shape != move.before.shapes[i] { disturbed.push((i, shape)) }
  }

  expect offer.others.map(shift => (Int(shift.shape), as_drawn(layout, shift.to))) == disturbed

  var applied = copy layout
  applied.apply(offer)
  expect all_drawn(applied) == after
}

test "every edit does just what it says when the model reruns it, and the gentlest is first" (
  seed: Int,
) {
  var rng = random.new(seed)
  has_minimums = each(false, true)
  for kind in usual_mix + usual_mix {
    program = kind.program(edit rng)
    random_moves(program, has_minimums, edit rng, (layout, move, offers) => {
      for offer in offers.edits { expect_kept_promise(layout, move, offer) }
      expect offers.edits.map(offer => offer.others.size).is_sorted()
    })
  }
}

// Tries each value within 40 of the constant's own, and returns the change to the nearest that
// puts the edge in place while the script keeps to its path.
fn Move.nearest_by_trial(self, constant: Int) -> Int? {
  for distance in 1..=40 {
    for change in [-distance, distance] {
      value = Number.of(@program.constants[constant] + change) else continue
      if not is_allowed(value, @minimums[constant]) { continue }
      after = @rerun(constant, value) else continue
      if after.path == @before.path and after.shapes[@shape].edges[@edge] == @position {
        return change
      }
    }
  }

  none
}

// Of two changes of the same size, the lower comes first.
fn nearness(change: Int) -> (Int, Int) { (change.abs(), change) }

test "no value that trial and error finds is missed without a word" (seed: Int) {
  var rng = random.new(seed)
  program = each(Kind.all).program(edit rng)
  random_moves(program, each(false, true), edit rng, (_, move, offers) => {
    for constant, is_locked in move.locked {
      if is_locked { continue }
      change = move.nearest_by_trial(constant) else continue
      name = "{constant}"
      expect offers.edits.any(
        offer => offer.constant == name and nearness(offer.to - offer.from) <= nearness(change)
      ) or offers.refusals.any(refusal => refusal.constant == name and refusal.gave_up)
    }
  })
}

// The tests above would pass if the search always gave up.
test "the search seldom gives up" {
  var rng = random.new(1), edits = 0, given_up = 0
  has_minimums = each(false, true)
  for _ in 0..300 {
    random_moves(random_program(edit rng), has_minimums, edit rng, (_, _, offers) => {
      edits += offers.edits.size
      given_up += offers.refusals.count(refusal => refusal.gave_up)
    })
  }

  expect edits > 400 and given_up < edits / 20
}
