// Compares the package with the plain model, on random programs.
import dragscript { Change, Edge, Edit, Fault, Layout, Offers, ShapeEdit }
import random { Rng }
import ./generate { random_program }
import ./helpers { all_drawn }
import ./model { Program }
import ./moves { Move, random_setup }
import ./programs { Kind, usual_mix }
import ./wild { wild_program }

test "a script draws what the model draws, and faults when it does" (seed: Int) {
  var rng = random.new(seed)
  for n in 0..20 {
    program = if n < 10 { random_program(edit rng) } else { wild_program(edit rng) }
    if model.draw(program.body, program.constants) is some(expected) {
      expect all_drawn(Layout.new(program.script())) == expected.shapes
    } else {
      expect Layout.new(program.script()) fails Fault(_)
    }
  }
}

// Makes a few moves of a random edge, with some constants locked, and passes each one to `check`.
fn move_edges(program: Program, has_minimums: Bool, edit rng: Rng, check: fn(Move, Offers)) {
  setup = random_setup(program, 0.2, has_minimums, edit rng) else return
  (shape, edge) = (rng.below(setup.before.shapes.size), rng.below(4))
  from = setup.before.shapes[shape].edges[edge]
  var drag = setup.layout.grab(shape, Edge.all[edge]), targets: [Int?; 4] = [none, none, none, none]
  for _ in 0..3 {
    position = from + [-12, -5, -2, -1, 1, 2, 3, 8, 60][rng.below(9)]
    targets[edge] = position
    check(Move { setup, shape, targets }, drag.move_to(position))
  }
}

fn as_shape_edit(offer: Edit) -> ShapeEdit {
  Edit { constant, from, to, dragged, others } = offer
  ShapeEdit { first: Change { constant, from, to }, dragged, others }
}

test "every edit does just what it says when the model reruns it, and the gentlest is first" (
  seed: Int,
) {
  var rng = random.new(seed)
  has_minimums = each(false, true)
  for kind in usual_mix + usual_mix {
    program = kind.program(edit rng)
    move_edges(program, has_minimums, edit rng, (move, offers) => {
      for offer in offers.edits {
        var applied = copy move.setup.layout
        applied.apply(offer)
        _ = move.expect_kept_promise(as_shape_edit(offer), applied)
      }

      expect offers.edits.map(offer => offer.others.size).is_sorted()
    })
  }
}

// Tries each value within 40 of the constant's own, and returns the change to the nearest that
// puts the edge in place while the script keeps to its path.
fn nearest_by_trial(move: Move, constant: Int) -> Int? {
  for distance in 1..=40 {
    for change in [-distance, distance] {
      if move.would_do([(constant, move.setup.program.constants[constant] + change)]) {
        return change
      }
    }
  }

  none
}

// Of two changes of the same size, the lower comes first.
fn nearness(change: Int) -> (Int, Int) { (change.abs(), change) }

test "no value that trial and error finds is missed without a word" (seed: Int) {
  var rng = random.new(seed)
  program = each(Kind.all).program(edit rng)
  move_edges(program, each(false, true), edit rng, (move, offers) => {
    for constant, is_locked in move.setup.locked {
      if is_locked { continue }
      change = nearest_by_trial(move, constant) else continue
      name = "{constant}"
      expect offers.edits.any(
        offer => offer.constant == name and nearness(offer.to - offer.from) <= nearness(change)
      ) or offers.refusals.any(refusal => refusal.constant == name and refusal.gave_up)
    }
  })
}

// The tests above would pass if the search always gave up.
test "the search seldom gives up" {
  var rng = random.new(1), edits = 0, given_up = 0
  has_minimums = each(false, true)
  for _ in 0..300 {
    move_edges(random_program(edit rng), has_minimums, edit rng, (_, offers) => {
      edits += offers.edits.size
      given_up += offers.refusals.count(refusal => refusal.gave_up)
    })
  }

  expect edits > 400 and given_up < edits / 20
}
