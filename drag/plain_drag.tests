// The plain version of a drag, which the package has to match in every answer, down to when it
// gives up. It searches afresh on each move, and reruns the whole script for each value.
import ../machine/numbers { Number, Op, largest, smallest }
import ../machine/plain_run { Run, rerun, trace_run }
import ../machine/script { Constant, Script }
import ../machine/shapes { Edge, Shift }
import ../tests/helpers { numbers_of }
import ./band { Band, Range }
import ./formula { Linear, Reduction, Step }
import ./grip { Effort }
import ./offers { Edit, Offers, Reason, Refusal }
import ./summary { Summary, summarize }

// The summary is the package's own, like the bands, since it decides when a search gives up.
data Formula { constant: Int, steps: List<Step>, answer: Linear, summary: Summary? }

fn formula_for(run: Run, ancestry: [Int], constant: Int) -> Formula {
  var forms = Map<Int, Linear>(), steps = List<Step>()
  for id in ancestry {
    var form = Linear { term: 0, scale: 0, offset: run.values[id] }
    if id == constant { form = Linear { term: 0, scale: 1, offset: 0 } }
    if run.nodes[id] is :computed(op, left, right) {
      step = Step { op, left: forms[left], right: forms[right] }
      if step.left.scale != 0 or step.right.scale != 0 {
        form = folded(step) else {
          steps.push(step)
          Linear { term: u32(steps.size), scale: 1, offset: 0 }
        }
      }
    }

    forms[id] = form
  }

  answer = forms[ancestry[ancestry.size - 1]]
  summary = summarize(Reduction { steps, answer }, work: steps.size)
  Formula { constant, steps, answer, summary }
}

fn folded(step: Step) -> Linear? {
  (a, b) = (step.left, step.right)
  has_fixed_side = a.scale == 0 or b.scale == 0
  if not has_fixed_side and a.term != b.term { return none }

  (scale, offset) = match step.op {
    :add => (Int(a.scale) + b.scale, Int(a.offset) + b.offset)
    :subtract => (Int(a.scale) - b.scale, Int(a.offset) - b.offset)
    :multiply if has_fixed_side => {
      (Int(a.scale) * b.offset + Int(b.scale) * a.offset, Int(a.offset) * b.offset)
    }
    else => return none
  }

  term = if a.scale == 0 { b.term } else { a.term }
  Linear { term, scale: try Number.of(scale), offset: try Number.of(offset) }
}

fn Formula.band(self, window: Range) -> Band? {
  var terms = List<Band>()
  if @summary is some(summary) {
    { return summary.band(Band.sweep(window), edit terms) } catch _ {}
  }

  terms = [Band.sweep(window)]
  for step in @steps {
    left = try band_of(step.left, terms)
    terms.push(try left.apply(step.op, try band_of(step.right, terms)))
  }

  band_of(@answer, terms)
}

fn band_of(linear: Linear, terms: [Band]) -> Band? {
  Linear { term, scale, offset } = linear
  if scale == 0 { return Band.fixed(offset) }
  if scale == 1 and offset == 0 { return terms[term] }
  terms[term].stretched(scale, offset)
}

// Returns the values that the formula says would do, nearest first, and whether it gave up. It
// stops at one more than may be tried.
fn Formula.solve(self, constant: Constant, target: Int, effort: Effort) -> (List<Int>, Bool) {
  (start, least) = (constant.value, constant.minimum else Number(smallest))
  var windows: List<Range> = [Range { least: start, most: largest }], found = List<Int>()
  if start > least { windows.push(Range { least, most: start - 1 }) }
  for _ in 0..effort.max_windows {
    nearest = windows.find_min_by(each => (max(each.least - start, start - each.most), each.least))
    window = windows.swap_remove(nearest else break)
    band = @band(window) else continue
    rest = band.narrow(window, target) else continue
    if window.width() == 0 {
      if found.size == effort.max_tries { return (found, true) }
      found.push(window.least)
    } else if rest.width() <= window.width() / 2 {
      windows.push(rest)
    } else {
      middle = rest.least + rest.width() / 2
      windows.extend([Range { ..rest, most: middle }, Range { ..rest, least: middle + 1 }])
    }
  }

  (found, not windows.is_empty())
}

pub type PlainDrag {
  script: Script,
  constants: List<Constant>,
  run: Run,
  shape: Int,
  edge: Edge,
  formulas: List<Formula>,
}

pub fn PlainDrag.new(script: Script, constants: [Constant], shape: Int, edge: Edge) -> PlainDrag {
  run = trace_run(script, numbers_of(constants))
  ancestry = run.ancestry(run.edges[shape][Int(edge)])
  formulas = ancestry.filter(id => id < constants.size).map(id => formula_for(run, ancestry, id))
  PlainDrag { script, constants, run, shape, edge, formulas }
}

pub fn PlainDrag.move_to(self, position: Int, effort: Effort) -> Offers {
  var edits = List<Edit>(), refusals = List<Refusal>()
  for formula in @formulas {
    match @verdict(formula, position, effort) {
      :offered(found) => edits.push(found)
      :refused(refusal) => refusals.push(refusal)
    }
  }

  from = @run.shapes[@shape]
  edits.sort_by(each => {
    moved_edges = Edge.all.count(edge => each.dragged.to.at(edge) != from.at(edge))
    (each.others.size, moved_edges, (each.to - each.from).abs())
  })

  Offers { edits, refusals }
}

type Verdict = offered(Edit) | refused(Refusal)

fn PlainDrag.verdict(self, formula: Formula, position: Int, effort: Effort) -> Verdict {
  constant = @constants[formula.constant]
  if constant.is_locked {
    return :refused(Refusal { constant: constant.name, reason: :locked })
  }

  (values, gave_up) = formula.solve(constant, position, effort)
  var reasons = List<Reason>()
  for value in values {
    var constants = numbers_of(@constants)
    constants[formula.constant] = Number(value)
    after = rerun(@script, constants, @run.shapes.size) catch _ {
      reasons.push(:faults)
      continue
    }

    if after.size != @run.shapes.size {
      reasons.push(:changes_shape_count)
    } else if after.map(shape => shape.label) != @run.shapes.map(shape => shape.label) {
      reasons.push(:changes_labels)
    } else if after[@shape].at(@edge) != position {
      reasons.push(:misses)
    } else {
      var others = List<Shift>()
      for i, to in after {
        if i != @shape and to != @run.shapes[i] { others.push(Shift { shape: u32(i), to }) }
      }

      dragged = Shift { shape: u32(@shape), to: after[@shape] }
      return :offered(Edit {
        constant: constant.name,
        from: constant.value,
        to: value,
        dragged,
        others,
      })
    }
  }

  :refused(Refusal { constant: constant.name, reason: reasons.first() else :no_value, gave_up })
}
