import random
import ../tests/helpers { as_numbers }
import ../tests/model { labels_of }
import ../tests/programs { Kind }
import ../tests/wild { wild_value }
import ./run { run }

test "no value of the unknown constant saves a script that's hopeless" (seed: Int) {
  var rng = random.new(seed)
  program = each(Kind.all).program(edit rng)
  before = model.draw(program.body, program.constants) else return
  script = program.script()
  labels = run(script, as_numbers(program.constants)).shapes.map(shape => shape.label)
  for _ in 0..10 {
    var constants = copy program.constants
    (changed, unknown) = (rng.below(constants.size), rng.below(constants.size))
    constants[changed] = wild_value(constants[changed], edit rng)
    if not is_hopeless(script, as_numbers(constants), u32(unknown), labels) { continue }

    for _ in 0..10 {
      after = model.draw(program.body, constants)
      expect after.map(drawn => labels_of(drawn.shapes)) != labels_of(before.shapes)
      constants[unknown] = wild_value(program.constants[unknown], edit rng)
    }
  }
}
