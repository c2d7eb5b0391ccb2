// Says what a move asks for in the plain model's terms, and checks an edit against that. It serves
// for an edge, a corner and a whole shape.
import dragscript { Layout, Number, ShapeEdit }
import random { Rng }
import ./helpers { all_drawn, as_drawn, give_minimums }
import ./model { Drawn, Picture, Program, is_allowed, labels_of, number_of }

// A program as the model draws it, and as the package does, with the same locks and minimums.
pub data Setup {
  program: Program,
  before: Picture,
  layout: Layout,
  locked: List<Bool>,
  minimums: List<Int?>,
}

// Returns none if the program faults.
pub fn random_setup(
  program: Program,
  lock_chance: F64,
  has_minimums: Bool,
  edit rng: Rng,
) -> Setup? {
  before = try model.draw(program.body, program.constants)
  var layout = Layout.new(program.script())
  locked = program.constants.map(_ => rng.chance(lock_chance))
  for i, is_locked in locked {
    if is_locked { layout.lock("{i}") }
  }

  var minimums = List<Int?>.filled(locked.size, none)
  if has_minimums { minimums = give_minimums(edit layout, edit rng) }
  Setup { program, before, layout, locked, minimums }
}

// Each is a constant and its new value.
pub type Changes = List<(Int, Int)>

pub fn Setup.rerun(self, changes: Changes) -> Picture? {
  var constants = copy @program.constants
  for (constant, value) in changes { constants[constant] = try Number.of(value) }
  model.draw(@program.body, constants)
}

// `targets` has a position for each of the shape's edges that's held.
pub data Move { setup: read Setup, shape: Int, targets: [Int?; 4] }

pub fn up_to(end: Int) -> List<Int> { List.filled_by(end, i => i) }

fn Move.is_in_place(self, shape: Drawn) -> Bool {
  up_to(4).all(edge => @targets[edge] is none or @targets[edge] == shape.edges[edge])
}

// Whether some values would do, with no loop or branch going another way.
pub fn Move.would_do(self, changes: Changes) -> Bool {
  changes.all(((constant, value)) => is_allowed(value, @setup.minimums[constant]))
    and @setup.rerun(changes) is some(after)
    and after.path == @setup.before.path
    and @is_in_place(after.shapes[@shape])
}

// Checks what an edit says against the model's rerun, and against the layout to which it's been
// `applied`. Returns the rerun's shapes.
pub fn Move.expect_kept_promise(self, offer: ShapeEdit, applied: Layout) -> List<Drawn> {
  Setup { program, before, layout, locked, minimums } = @setup
  for change in offer.changes() {
    constant = number_of(change.constant)
    expect not locked[constant] and change.from == program.constants[constant]
    expect is_allowed(change.to, minimums[constant])
  }

  after = @setup.rerun(changes_of(offer))?.shapes else panic("an offered edit faults")
  expect labels_of(after) == labels_of(before.shapes) and @is_in_place(after[@shape])
  expect offer.dragged.shape == @shape and as_drawn(layout, offer.dragged.to) == after[@shape]

  disturbed = up_to(after.size).filter(i => i != @shape and after[i] != before.shapes[i])
  expect offer.others.map(shift => (Int(shift.shape), as_drawn(layout, shift.to)))
    == disturbed.map(i => (i, after[i]))
  expect all_drawn(applied) == after
  after
}

pub fn changes_of(offer: ShapeEdit) -> Changes {
  offer.changes().map(each => (number_of(each.constant), each.to))
}
