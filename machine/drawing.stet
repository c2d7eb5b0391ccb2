// What a run leaves behind: its shapes, and enough to rerun any part of it.
import ./engine { Journal, Sheet, record }
import ./numbers { Number }
import ./program { Program, Register }
import ./run { Fault, check }
import ./script { Script }
import ./shapes { Shape }

// How one of a program's units ran. The counts are of all that came before it. A block is in doubt
// if an early computation that it might need has failed. The unit can't slide if that would move
// one of its `wide` registers.
pub data Mark { passes: Int, shapes: u32, wide: List<Register> = [], is_in_doubt: Bool = false }

pub fn Mark.lets_slide(self, changes: [Number]) -> Bool {
  @wide.all(register => changes[register] == 0)
}

// `sites` says, for each shape, which operation of its unit drew it. Two runs with the same `path`
// have the same trace. `marks` has an item for each unit, and one more for the end.
pub data Drawing {
  shapes: List<Shape>,
  sites: List<u32>,
  path: List<u8>,
  registers: List<Number>,
  marks: List<Mark>,
}

// Returns what a script draws, given its compiled code and a value for each constant. `shape_count`
// says how much room to set aside.
pub fn draw(script: Script, program: Program, constants: [Number], shape_count: Size = 0) -> Drawing
    fails Fault {
  var registers = program.start(constants), sheet = Sheet { passes_left: program.max_passes }
  var marks = List<Mark>(), journal = Journal {}, is_in_doubt = false
  sheet.shapes.reserve_exact(shape_count)
  journal.sites.reserve_exact(shape_count)
  marks.reserve_exact(program.units.size + 1)
  for unit in program.units {
    mark = mark_of(program, sheet)
    if record(program.code_in(unit.code), edit registers, edit sheet, edit journal)
        is not :finished {
      check(script, constants)
      panic("compiled code only faults if the script does")
    }

    marks.push(Mark { ..mark, wide: journal.wide.keys(), is_in_doubt: sheet.is_in_doubt })
    is_in_doubt = is_in_doubt or sheet.is_in_doubt
    journal.wide.clear()
    if unit.is_block { sheet.is_in_doubt = false }
  }

  if is_in_doubt { check(script, constants) }
  marks.push(mark_of(program, sheet))
  sheet.shapes.shrink_to_fit()
  journal.sites.shrink_to_fit()
  Journal { sites, path, .. } = take journal
  Drawing { shapes: take sheet.shapes, sites, path, registers, marks }
}

fn mark_of(program: Program, sheet: Sheet) -> Mark {
  Mark { passes: program.max_passes - sheet.passes_left, shapes: u32(sheet.shapes.size) }
}

// A drawing, with all that it came from. A copy shares everything.
pub data Scene { script: Frozen<Script>, program: Frozen<Program>, drawing: Frozen<Drawing> }
