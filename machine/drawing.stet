// What a run leaves behind: its shapes, its trace, and enough to rerun any part of it.
import ./engine { Sheet, record }
import ./numbers { Number }
import ./program { Program }
import ./run { Fault, trace_run }
import ./script { Script }
import ./shapes { Shape }
import ./trace { Trace }

// How one of a program's units ran. The counts are of all that came before it. A block is in doubt
// if an early computation that it might need has failed.
pub data Mark { passes: Int, shapes: u32, is_wide: Bool = false, is_in_doubt: Bool = false }

// `sites` says, for each shape, which operation of its unit drew it. `marks` has an item for each
// unit, and one more for the end.
pub data Drawing {
  shapes: List<Shape>,
  sites: List<u32>,
  registers: List<Number>,
  marks: List<Mark>,
  trace: Trace,
}

// Returns what a script draws, given its compiled code and a value for each constant.
pub fn draw(script: Script, program: Program, constants: [Number]) -> Drawing fails Fault {
  trace = trace_run(script, constants)
  var registers = program.start(constants), sheet = Sheet { passes_left: program.max_passes }
  var marks = List<Mark>(), sites = List<u32>()
  sites.reserve_exact(trace.edges.size)
  sheet.shapes.reserve_exact(trace.edges.size)
  for unit in program.units {
    mark = Mark { passes: program.max_passes - sheet.passes_left, shapes: u32(sheet.shapes.size) }
    if record(program.code_in(unit.code), edit registers, edit sheet, edit sites) is not :finished {
      panic("compiled code only faults if the script does")
    }

    marks.push(Mark { ..mark, is_wide: sheet.is_wide, is_in_doubt: sheet.is_in_doubt })
    sheet.is_wide = false
    if unit.is_block { sheet.is_in_doubt = false }
  }

  marks.push(Mark {
    passes: program.max_passes - sheet.passes_left,
    shapes: u32(sheet.shapes.size),
  })

  Drawing { shapes: take sheet.shapes, sites, registers, marks, trace }
}

// A drawing, with all that it came from. A copy shares everything.
pub data Scene { script: Frozen<Script>, program: Frozen<Program>, drawing: Frozen<Drawing> }
