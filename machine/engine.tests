import random
import ../tests/helpers { numbers_of }
import ../tests/patterns { random_script }
import ./compile { compile }
import ./plain_run { rerun }

test "compiled code ends as the plain run does, unless it's in doubt" (seed: Int) {
  var rng = random.new(seed)
  for _ in 0..4 {
    script = random_script(edit rng)
    program = compile(script)
    constants = numbers_of(script.constants)
    max_shapes = rng.below(200)
    var registers = program.start(constants), journal = Journal {}
    var sheet = Sheet { max_shapes, passes_left: program.max_passes }
    ending = record(program.code, edit registers, edit sheet, edit journal)
    if sheet.is_in_doubt { continue }
    match ending {
      :finished | :too_many_shapes => expect rerun(script, constants, max_shapes) == sheet.shapes
      :faults => expect rerun(script, constants, max_shapes) fails _
    }
  }
}
