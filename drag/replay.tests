import random { Rng }
import ../machine/numbers { Number }
import ../machine/plain_run
import ../tests/generate { random_program }
import ../machine/script { Script }
import ../machine/shapes { Shift }
import ../tests/model { Drawn }
import ../tests/patterns { random_script }
import ../tests/wild { wild_program, wild_value }
import ./listing { Listing }
import ./plan { Planner }

fn Patch.all_shifts(self, except: u32) -> List<Shift> {
  var listing = Listing.new(@drawing.shapes, except)
  listing.add(self)
  listing.finish()[0]
}

fn scene_of(script: Script) -> Scene {
  Scene.new(script, script.constants.map(constant => Number(constant.value)))
}

test "a replay agrees with the model's rerun, however many came before it" (seed: Int) {
  var rng = random.new(seed)
  program = random_program(edit rng)
  before = model.draw(program.body, program.constants) else return
  source = program.script()
  scene = scene_of(source)
  var replay = Replay.new(), planner = Planner.new()
  for _ in 0..30 {
    constant = rng.below(program.constants.size)
    var constants = copy program.constants
    constants[constant] += if rng.chance(0.1) { 2_000_000_000 } else { rng.between(-12, 12) }
    after = model.draw(program.body, constants)
    plan = planner.plan(scene.program.value, scene.drawing.value, u32(constant))
    match replay.outcome(scene, plan, Number(constants[constant])) {
      :faults => expect after is none
      // A rerun stops at the first extra shape, so it may not get as far as a fault.
      :changes_shape_count => expect after?.shapes.size != before.shapes.size
      :draws => {
        var shapes = copy before.shapes
        for shift in replay.patch(scene.drawing.value).all_shifts(except: u32.max_value()) {
          to = shift.to
          moved = Drawn {
            label: source.labels[to.label],
            edges: [to.left, to.top, to.right, to.bottom],
          }

          expect shapes[shift.shape] != moved
          shapes[shift.shape] = moved
        }

        expect after?.shapes == shapes
      }
    }
  }
}

// Replays 20 values, one after another. `choose` is given a constant's value, and picks another.
fn expect_plain_outcomes(script: Script, edit rng: Rng, choose: fn(Int, edit Rng) -> Int) {
  scene = scene_of(script) catch _ { return }
  before = scene.drawing.shapes
  var replay = Replay.new(), planner = Planner.new()
  for _ in 0..20 {
    constant = rng.below(script.constants.size)
    var constants = script.constants.map(each => Number(each.value))
    constants[constant] = Number(choose(constants[constant], edit rng))
    plan = planner.plan(scene.program.value, scene.drawing.value, u32(constant))
    outcome = replay.outcome(scene, plan, constants[constant])
    after = plain_run.rerun(script, constants, before.size) catch _ {
      expect outcome is :faults
      continue
    }

    expect outcome == if after.size == before.size { Outcome.draws } else { :changes_shape_count }
    if outcome is not :draws { continue }

    patch = replay.patch(scene.drawing.value)
    except = u32(rng.below(before.size))
    expect patch.shape(except) == after[except]
    expect patch.all_shifts(except).map(shift => (Int(shift.shape), shift.to))
      == List
        .filled_by(after.size, i => (i, after[i]))
        .filter(((i, to)) => i != except and to != before[i])
  }
}

test "a replay of common patterns has the plain rerun's outcome" (seed: Int) {
  var rng = random.new(seed)
  expect_plain_outcomes(random_script(edit rng), edit rng, (from, edit dice) => {
    reach = [1, 3, 12, 12, 50, 1000, 1 << 22, 1 << 30][dice.below(8)]
    from + dice.between(-reach, reach)
  })
}

test "a replay of a wild program has the plain rerun's outcome" (seed: Int) {
  var rng = random.new(seed)
  for _ in 0..5 {
    expect_plain_outcomes(wild_program(edit rng).script(), edit rng, wild_value)
  }
}
