// Keeps a drawing together with all that it came from.
import ./compile { compile }
import ./drawing { Drawing, draw }
import ./numbers { Number }
import ./program { Program }
import ./run { Fault, Run, run, shapes_along }
import ./script { Script }
import ./shapes { Shape }

// A copy shares everything.
pub type Scene {
  pub readonly script: Frozen<Script>,
  pub readonly program: Frozen<Program>,
  pub readonly drawing: Frozen<Drawing>,
}
  // The shapes and the path are those of a direct run of the script.
  claim run(@script.value, @drawing.constants)
    == Run { shapes: @drawing.shapes, path: @drawing.path }

  claim shapes_along(@script.value, @drawing.constants, @drawing.path) == @drawing.shapes
  claim @drawing.shapes.size <= u32.max_value()

  // Nothing that a drag reads is left over from another script, or from other values.
  claim @program.value == compile(@script.value)
  claim draw(@script.value, @program.value, @drawing.constants) == @drawing.value

pub fn Scene.new(take source: Script, take constants: List<Number>) -> Scene fails Fault {
  claim fails == (run(source, constants) fails _)
  claim if succeeds {
    identical(result.script.value, source) and result.drawing.constants == constants
  }

  script = Frozen.of(source)
  program = Frozen.of(compile(script.value))
  drawing = Frozen.of(draw(script.value, program.value, constants))
  Scene { script, program, drawing }
}

// Draws the same script with other values.
pub fn Scene.redrawn(self, take constants: List<Number>) -> Scene fails Fault {
  claim fails == (run(@script.value, constants) fails _)
  claim if succeeds {
    identical(result.script, @script) and result.drawing.constants == constants
  }

  Scene { ..self, drawing: Frozen.of(draw(@script.value, @program.value, constants)) }
}

// A new value for the constant at one position.
pub data Assignment { constant: u32, value: Number }

// Returns what a direct run draws if one constant is changed, and perhaps `also` another, or none
// if that faults. This is what claims mean by a rerun.
pub fn Scene.rerun(self, constant: Int, value: Int, also: Assignment? = none) -> List<Shape>? {
  if not 0 <= constant < @drawing.constants.size { return none }
  var constants = copy @drawing.constants
  constants[constant] = try Number.of(value)
  if also is some(second) {
    if second.constant >= constants.size { return none }
    constants[second.constant] = second.value
  }

  (run(@script.value, constants) catch _ { return none }).shapes
}

// Whether no loop or branch would go another way if one constant were changed.
pub spec fn Scene.keeps_path(self, constant: Int, value: Number) -> Bool {
  0 <= constant < @drawing.constants.size
    and shapes_along(@script.value, @drawing.constants.with_item_at(constant, value), @drawing.path)
      is not none
}
