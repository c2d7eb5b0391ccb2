import random
import ../machine/numbers { Number }
import ../machine/run { run }
import ../tests/generate { random_program }
import ../tests/model { Drawn }

test "a replay agrees with the model's rerun, however many came before it" (seed: Int) {
  var rng = random.new(seed)
  program = random_program(edit rng)
  before = model.draw(program.body, program.constants) else return
  source = program.script()
  drawing = run(source, program.constants.map(value => Number(value)))
  var replay = Replay.new(Frozen.of(source), Frozen.of(drawing))
  for _ in 0..30 {
    constant = rng.below(program.constants.size)
    var constants = copy program.constants
    constants[constant] += if rng.chance(0.1) { 2_000_000_000 } else { rng.between(-12, 12) }
    after = model.draw(program.body, constants)
    match replay.outcome(u32(constant), Number(constants[constant])) {
      :faults => expect after is none
      // A rerun stops at the first extra shape, so it may not get as far as a fault.
      :changes_shape_count => expect after?.shapes.size != before.shapes.size
      :shifts(shifts) => {
        var shapes = copy before.shapes
        for shift in shifts {
          to = shift.to
          moved = Drawn {
            label: source.labels[to.label],
            edges: [to.left, to.top, to.right, to.bottom],
          }

          expect shapes[shift.shape] != moved
          shapes[shift.shape] = moved
        }

        expect after?.shapes == shapes
      }
    }
  }
}
