// What a run leaves behind: its shapes, and enough to rerun any part of it.
import ./engine { Journal, Sheet, record }
import ./numbers { Number }
import ./program { Program, Register }
import ./run { Fault, Run, run }
import ./script { Script }
import ./shapes { Shape }

// How one of a program's units ran. The counts are of all that came before it. A block is in doubt
// if an early computation that it might need has failed. The unit can't slide if that would move
// one of its `wide` registers.
pub data Mark { passes: Int, shapes: u32, wide: List<Register> = [], is_in_doubt: Bool = false }

pub fn Mark.lets_slide(self, changes: [Number]) -> Bool {
  @wide.all(register => changes[register] == 0)
}

// `labels` has the shapes' labels side by side, where they're quick to compare. `path` is the way
// that the script went, as in a `Run`. `sites` says, for each shape, which operation of its unit
// drew it. `marks` has an item for each unit, and one more for the end.
pub data Drawing {
  constants: List<Number>,
  shapes: List<Shape>,
  labels: List<u32>,
  path: List<Number>,
  sites: List<u32>,
  registers: List<Number>,
  marks: List<Mark>,
}

// Returns what a script draws, given its compiled code and a value for each constant. The script's
// own code says what that is, and the compiled code is run for what a drag needs.
pub fn draw(script: Script, program: Program, take constants: List<Number>) -> Drawing fails Fault {
  claim fails == (run(script, constants) fails _)
  claim if succeeds {
    result.constants == constants and result.shapes.size <= u32.max_value()
  }

  claim if succeeds {
    run(script, constants) == Run { shapes: result.shapes, path: result.path }
  }

  Run { shapes, path } = take run(script, constants)
  var registers = program.start(constants), sheet = Sheet { passes_left: program.max_passes }
  var journal = Journal {}
  sheet.shapes.reserve_exact(shapes.size)
  journal.sites.reserve_exact(shapes.size)
  marks = record_units(program, edit registers, edit sheet, edit journal)
  if sheet.shapes != shapes { panic("compiled code draws what the script does") }
  Drawing {
    constants,
    shapes: take sheet.shapes,
    labels: shapes.map(shape => shape.label),
    path,
    sites: take journal.sites,
    registers,
    marks,
  }
}

fn record_units(
  program: Program,
  edit registers: [Number],
  edit sheet: Sheet,
  edit journal: Journal,
) -> List<Mark> {
  var marks = List<Mark>()
  marks.reserve_exact(program.units.size + 1)
  for unit in program.units {
    mark = mark_of(program, sheet)
    if record(program.code_in(unit.code), edit registers, edit sheet, edit journal)
        is not :finished {
      panic("compiled code only faults if the script does")
    }

    marks.push(Mark { ..mark, wide: journal.wide.keys(), is_in_doubt: sheet.is_in_doubt })
    journal.wide.clear()
    if unit.is_block { sheet.is_in_doubt = false }
  }

  marks.push(mark_of(program, sheet))
  marks
}

fn mark_of(program: Program, sheet: Sheet) -> Mark {
  Mark { passes: program.max_passes - sheet.passes_left, shapes: u32(sheet.shapes.size) }
}
