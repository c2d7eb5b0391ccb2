// Reduces an edge's trace to a function of one constant, with the others held at their values.
//
// Sums and multiples are folded as they're met. So a cursor that has been advanced by `gap` ten
// thousand times becomes `10000 * gap + start`, and costs no more to solve than one step would.
import ../machine/numbers { Number, Op }
import ../machine/trace { NodeId, Trace }
import ./band { Band, Range }

// Stands for `scale * term + offset`. Term 0 is the constant, and term n + 1 is step n's result.
data Linear { term: u32, scale: Number, offset: Number }

data Step { op: Op, left: Linear, right: Linear }

// A formula gives the edge's position wherever the trace does. It may also give one where a folded
// step would overflow, which a replay finds.
pub type Formula { pub readonly constant: NodeId, steps: List<Step>, answer: Linear }

// Returns a formula for each constant that the node came from, in the constants' order.
pub fn formulas_for(trace: Trace, root: NodeId) -> List<Formula> {
  ancestry = trace.ancestry(root)
  var links = List<Link>(), position_of = List.filled(Int(root) + 1, u32(0))
  for at, id in ancestry {
    position_of[id] = u32(at)
    node = trace.nodes[id]
    if node.source is :computed(op) {
      links.push(Link {
        op,
        left: position_of[node.left],
        right: position_of[node.right],
        at: u32(at),
      })
    }
  }

  unchanged = ancestry.map(id => Linear { term: 0, scale: 0, offset: trace.values[id] })
  var formulas = List<Formula>()
  for at, id in ancestry {
    if trace.nodes[id].source is not :constant { break }
    var forms = copy unchanged
    forms[at] = whole_term(0)
    steps = reduce(links, edit forms)
    formulas.push(Formula { constant: id, steps, answer: forms[forms.size - 1] })
  }

  formulas
}

// A computed node. It and its operands are given by their positions in the ancestry.
data Link { op: Op, left: u32, right: u32, at: u32 }

// Gives each node that varies its form, and returns the steps that couldn't be folded.
fn reduce(links: [Link], edit forms: [Linear]) -> List<Step> {
  var steps = List<Step>()
  for link in links {
    step = Step { op: link.op, left: forms[link.left], right: forms[link.right] }
    if step.left.scale == 0 and step.right.scale == 0 { continue }
    forms[link.at] = step.folded() else {
      steps.push(step)
      whole_term(u32(steps.size))
    }
  }

  steps
}

fn whole_term(term: u32) -> Linear { Linear { term, scale: 1, offset: 0 } }

// Returns none unless the step is linear in one term, with a scale and an offset that fit.
inline fn Step.folded(self) -> Linear? {
  (a, b) = (@left, @right)
  has_fixed_side = a.scale == 0 or b.scale == 0
  if not has_fixed_side and a.term != b.term { return none }

  (scale, offset) = match @op {
    :add => (Int(a.scale) + b.scale, Int(a.offset) + b.offset)
    :subtract => (Int(a.scale) - b.scale, Int(a.offset) - b.offset)
    :multiply if has_fixed_side => {
      (Int(a.scale) * b.offset + Int(b.scale) * a.offset, Int(a.offset) * b.offset)
    }
    else => return none
  }

  term = if a.scale == 0 { b.term } else { a.term }
  Linear { term, scale: try Number.of(scale), offset: try Number.of(offset) }
}

// Bounds the formula's answer while its constant is in a window. Returns none only if it faults all
// across the window. `terms` is scratch space.
pub fn Formula.band(self, window: Range, edit terms: List<Band>) -> Band? {
  terms.clear()
  terms.push(Band.sweep(window))
  for step in @steps {
    left = try step.left.band(terms)
    terms.push(try left.apply(step.op, try step.right.band(terms)))
  }

  @answer.band(terms)
}

fn Linear.band(self, terms: [Band]) -> Band? {
  if @scale == 0 { return Band.fixed(@offset) }
  if @scale == 1 and @offset == 0 { return terms[@term] }
  terms[@term].stretched(@scale, @offset)
}
