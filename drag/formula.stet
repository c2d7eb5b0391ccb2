// Reduces an edge's trace to a function of one constant, with the others held at their values.
//
// Sums and multiples are folded as they're met. So a cursor that has been advanced by `gap` ten
// thousand times becomes `10000 * gap + start`, and costs no more to solve than one step would.
import ../machine/numbers { Number, Op }
import ../machine/scene { Assignment }
import ../machine/trace { Ancestry, Node, NodeId, Trace, can_evaluate, value_of }
import ./band { Band, Range }
import ./summary { Summary, summarize }

part proofs/formula

// Stands for `scale * term + offset`, where the term is one of a reduction's.
pub data Linear { term: u32, scale: Number, offset: Number }

pub data Step { op: Op, left: Linear, right: Linear }

// The steps of a trace that couldn't be folded, and the answer that they lead to. Its terms are
// numbered from 0: first its `inputs`, which are the constants that vary, and then each step's
// result.
pub data Reduction { inputs: u32 = 1, steps: List<Step> = [], answer: Linear }

// A formula gives the edge's position wherever the trace does. It may also give one where a folded
// step would overflow, which a replay finds. If it has a summary, its bands come from that,
// wherever that's sure.
pub type Formula { pub readonly constant: NodeId, body: Body, summary: Frozen<Summary>? = none }
  claim if @body is :reduced(reduction) { reduction.is_of_one_constant() }
  claim if @summary is some(summary) { summary.inputs == 1 }

// A pair has a formula for each value of its other constant. If those have summaries, few of them
// ever need their steps, so the walk through the trace is put off.
type Body = reduced(Reduction) | put_off(Walk)

// A walk in which the constant at `at` varies, and the one at `given` has a new value.
type Walk { ancestry: Frozen<Ancestry>, at: Size, given: Size, value: Number }
  where max(at, given) < ancestry.values.size
  claim @ancestry.is_linked()

// Returns a formula for each constant that the node came from, in the constants' order. A locked
// constant can only have its present value, so its formula is just the node's.
pub fn formulas_for(
  trace: Trace,
  constants: [Number],
  locked: [Bool],
  root: NodeId,
) -> List<Formula> {
  require locked.size == constants.size
  claim every formula in result { locked.get(formula.constant) == false or formula.size() == 0 }
  claim every j in 0..result.size {
    every i in 0..j { result[i].constant < result[j].constant }
  }

  claim if can_evaluate(trace.nodes, constants) {
    account_for(result, trace.nodes, constants, locked, root)
  }

  ancestry = trace.ancestry(root, constants)
  unchanged = ancestry.values.map(fixed_form)
  var formulas = List<Formula>(), forms = copy unchanged
  for at, id in ancestry.ids {
    invariant formulas.size == at and every i in 0..at { formulas[i].constant == ancestry.ids[i] }

    // Each formula so far says what the node comes to when its constant is changed.
    invariant every formula in formulas {
      formula.constant < locked.size
        and if locked[formula.constant] {
          formula.size() == 0
        } else {
          formula.is_true_of(trace.nodes, constants, root)
        }
    }

    if id >= constants.size { break }
    if trace.nodes[id].source is not :constant { panic("a trace begins with its constants") }
    if locked[id] {
      formulas.push(straight(id, unchanged[unchanged.size - 1]))
      continue
    }

    forms.copy_from(unchanged)
    reduction = reduce(ancestry, at, :stays, edit forms) else panic("only a new value can fault")
    summary = summarize(reduction, work: reduction.steps.size).map(each => Frozen.of(each))
    formula = Formula { constant: id, body: :reduced(reduction), summary }
    proof follows_its_nodes(formula, ancestry, at, trace.nodes, constants)
    formulas.push(formula)
  }

  prove every constant in 0..constants.size {
    formulas.any(formula => formula.constant == constant)
      or is_unused(constant, trace.nodes, constants, root)
  } by {
    others_are_unused(constant, ancestry, ancestry.ids.size - 1, trace.nodes, constants)
  }

  formulas
}

// Whether each constant that makes a difference to a node has a formula, which says what it comes
// to unless the constant is locked.
pub spec fn account_for(
  formulas: [Formula],
  nodes: [Node],
  constants: [Number],
  locked: [Bool],
  root: NodeId,
) -> Bool {
  (every formula in formulas {
    locked.get(formula.constant) == true or formula.is_true_of(nodes, constants, root)
  })
    and every constant in 0..constants.size {
      formulas.any(formula => formula.constant == constant)
        or is_unused(constant, nodes, constants, root)
    }
}

pub spec fn Formula.is_true_of(self, nodes: [Node], constants: [Number], root: NodeId) -> Bool {
  @constant < constants.size and every value: Number {
    changed = constants.with_item_at(@constant, value)
    if can_evaluate(nodes, changed) { @edge_at(value) == value_of(nodes, changed, root) }
  }
}

pub spec fn is_unused(constant: Int, nodes: [Node], constants: [Number], root: NodeId) -> Bool {
  0 <= constant < constants.size and every value: Number {
    value_of(nodes, constants.with_item_at(constant, value), root)
      == value_of(nodes, constants, root)
  }
}

// What becomes of a second constant, which is given by its position in the ancestry.
type Partner = stays | varies(Int) | becomes(Int, Number)

// Folds an ancestry as far as it can be, while the constant at `at` varies. `forms` has to start
// with each node fixed at its value. Returns none if the partner's new value faults, whatever the
// constant is.
inline fn reduce(
  ancestry: Ancestry,
  at: Int,
  partner: Partner,
  edit forms: [Linear],
) -> Reduction? {
  proved require ancestry.is_linked() and forms.size == ancestry.values.size
  proved require every k, form in forms { form == fixed_form(ancestry.values[k]) }
  proved require if partner is :stays {
    0 <= at < forms.size and allows(ancestry, at, ancestry.values)
  }

  claim if partner is not :varies(_) and result is some(found) { found.is_of_one_constant() }
  claim if partner is :stays {
    result is some(found) and every values: List<Number> {
      if allows(ancestry, at, values) { found.answer_at(values[at]) == values.last() }
    }
  }

  var inputs: u32 = 1, steps = List<Step>()
  forms[at] = whole_term(0)
  match partner {
    :stays => {}
    :varies(other) => (forms[other], inputs) = (whole_term(1), 2)
    :becomes(other, value) => forms[other].offset = value
  }

  for done, link in ancestry.links {
    spec next = ancestry.links.get(done)?.at else forms.size

    invariant steps.size < next
    invariant if inputs == 1 {
      use_earlier_terms(steps) and every form in forms { form.term <= steps.size }
    }

    invariant if partner is :stays {
      every k in next..forms.size { forms[k] == first_form(ancestry, at, k) }
    }

    invariant every values: List<Number> {
      if partner is :stays and allows(ancestry, at, values) {
        are_forms_of(values, forms, steps, at, next)
      }
    }

    step = Step { op: link.op, left: forms[link.left], right: forms[link.right] }
    if step.left.scale != 0 or step.right.scale != 0 {
      forms[link.at] = step.folded() else {
        steps.push(step)
        whole_term(u32(inputs + steps.size - 1))
      }
    } else if partner is :becomes(_, _) {
      forms[link.at].offset = try step.op.apply(step.left.offset, step.right.offset)
    }
  }

  Reduction { inputs, steps, answer: forms[forms.size - 1] }
}

fn Walk.reduce(self) -> Reduction? {
  claim if result is some(found) { found.is_of_one_constant() }

  var forms = @ancestry.values.map(fixed_form)
  reduce(@ancestry.value, @at, :becomes(@given, @value), edit forms)
}

// The ids are in order, so a constant's place is no greater than its id.
fn place_in(ancestry: Ancestry, constant: NodeId) -> Size {
  ancestry.ids.first_items(constant).partition_point(id => id < constant)
}

// Returns an ancestry's formula for one of its constants, when another is `given` a new value. It
// may be none if that faults, whatever the constant is. A summary `of_both` saves the walk.
pub fn formula_given(
  ancestry: Frozen<Ancestry>,
  constant: NodeId,
  given: Assignment,
  of_both: read Summary? = none,
) -> Formula? {
  proved require ancestry.is_linked()

  walk = Walk {
    ancestry,
    at: place_in(ancestry.value, constant),
    given: place_in(ancestry.value, given.constant),
    value: given.value,
  }

  summary = of_both?.given(given.value)
    else return Formula { constant, body: :reduced(try walk.reduce()) }
  if summary.line() is some(line) { return straight(constant, line) }
  Formula { constant, body: :put_off(walk), summary: Frozen.of(summary) }
}

// Returns a summary of an ancestry for two of its constants, if that's much shorter than the
// ancestry.
pub fn summary_for_pair(ancestry: Ancestry, constant: NodeId, given: NodeId) -> Summary? {
  proved require ancestry.is_linked()

  var forms = ancestry.values.map(fixed_form)
  partner = Partner.varies(place_in(ancestry, given))
  reduction = try reduce(ancestry, place_in(ancestry, constant), partner, edit forms)
  summarize(reduction, work: ancestry.links.size)
}

// Returns the formula whose answer is a multiple of its constant, plus an offset.
fn straight(constant: NodeId, line: Linear) -> Formula {
  require line.term == 0

  Formula { constant, body: :reduced(Reduction { answer: line }) }
}

fn fixed_form(value: Number) -> Linear { Linear { term: 0, scale: 0, offset: value } }

fn whole_term(term: u32) -> Linear { Linear { term, scale: 1, offset: 0 } }

// Returns none unless the step is linear in one term, with a scale and an offset that fit.
inline fn Step.folded(self) -> Linear? {
  claim every terms: List<Number> {
    if result is some(form)
        and @left.of(terms) is some(x)
        and @right.of(terms) is some(y)
        and @op.apply(x, y) is some(value) {
      form.of(terms) == value
    }
  }

  (a, b) = (@left, @right)
  has_fixed_side = a.scale == 0 or b.scale == 0
  if not has_fixed_side and a.term != b.term { return none }

  (scale, offset) = match @op {
    :add => (Int(a.scale) + b.scale, Int(a.offset) + b.offset)
    :subtract => (Int(a.scale) - b.scale, Int(a.offset) - b.offset)
    :multiply if has_fixed_side => {
      (Int(a.scale) * b.offset + Int(b.scale) * a.offset, Int(a.offset) * b.offset)
    }
    else => return none
  }

  term = if a.scale == 0 { b.term } else { a.term }
  Linear { term, scale: try Number.of(scale), offset: try Number.of(offset) }
}

// Counts its steps, or the most that it may have if they've been put off.
pub fn Formula.size(self) -> Size {
  match @body {
    :reduced(reduction) => reduction.steps.size
    :put_off(walk) => walk.ancestry.links.size
  }
}

// Whether the answer is a multiple of the constant, plus an offset, and does depend on it.
pub fn Formula.is_line(self) -> Bool { @line() is not none }

inline fn Formula.line(self) -> Linear? {
  :reduced(Reduction { steps, answer, .. }) = @body else return none
  if steps.is_empty() and answer.scale != 0 { answer } else { none }
}

// Where the formula puts the edge if its constant has a value, unless it faults.
pub spec fn Formula.edge_at(self, value: Number) -> Number? {
  match @body {
    :reduced(reduction) => reduction.answer_at(value)
    :put_off(walk) => (try walk.reduce()).answer_at(value)
  }
}

spec fn Reduction.answer_at(self, value: Number) -> Number? {
  @answer.of(try terms_of(@steps, value))
}

spec fn terms_of(steps: [Step], value: Number) -> [Number]? {
  claim if result is some(terms) { terms.size == steps.size + 1 and terms[0] == value }

  last = steps.last() else return [value]
  terms = try terms_of(steps[..steps.size - 1], value)
  terms + [try last.op.apply(try last.left.of(terms), try last.right.of(terms))]
}

spec fn Linear.of(self, terms: [Number]) -> Number? {
  Number.of(Int(@scale) * (try terms.get(@term)) + @offset)
}

// Returns the one value, if any, at which a line is at the target.
pub fn Formula.crossing(self, target: Int) -> Number? {
  require @is_line()
  claim never panics
  claim every value: Number {
    if @edge_at(value) is some(edge) and edge == target { result == value }
  }

  Linear { scale, offset, .. } = try @line()
  distance = Int(try Number.of(target)) - offset
  if scale == 1 { return Number.of(distance) }
  if distance % scale == 0 { Number.of(distance / scale) } else { none }
}

// Scratch space for a formula's terms. `history` has each band that has been worked out in it.
pub type Terms {
  bands: List<Band> = [],
  values: List<Number> = [],
  history: ProofOnly<List<Bounded>> = proof_only([]),
}

data Bounded { formula: Formula, window: Range, band: Band? }

pub fn Terms.new() -> Terms { Terms {} }

// Whether each band so far has been sound. That rests on floats and is only tested, so it's the
// condition of what's proved about the search.
pub spec fn Terms.have_been_sound(self) -> Bool {
  every each in @history { each.formula.is_within(each.window, each.band) }
}

// Whether a band leaves in each value of a window, when it's asked for the edge that the value
// gives.
pub spec fn Formula.is_within(self, window: Range, band: Band?) -> Bool {
  every value: Number {
    if window.is_window() and window.has(value) and @edge_at(value) is some(edge) {
      band is some(bounds) and bounds.narrow(window, edge) is some(rest) and rest.has(value)
    }
  }
}

// Bounds the formula's answer while its constant is in a window. Returns none only if it faults all
// across the window.
pub fn Formula.band(self, window: Range, edit scratch: Terms) -> Band? {
  require window.is_window()
  claim never panics
  claim scratch.have_been_sound()
    == ((old scratch).have_been_sound() and @is_within(window, result))

  band = @bound(window, edit scratch.bands, edit scratch.values)
  scratch.history = proof_only(scratch.history + [Bounded { formula: self, window, band }])
  band
}

inline fn Formula.bound(
  self,
  window: Range,
  edit terms: List<Band>,
  edit values: List<Number>,
) -> Band? {
  if @summary is some(summary) {
    { return summary.band(Band.sweep(window), edit terms) } catch _ {}
  }

  match @body {
    :reduced(reduction) => reduction.band(window, edit terms, edit values)
    :put_off(walk) => (try walk.reduce()).band(window, edit terms, edit values)
  }
}

inline fn Reduction.band(
  self,
  window: Range,
  edit terms: List<Band>,
  edit values: List<Number>,
) -> Band? {
  if window.width() == 0 {
    return Band.fixed(try @at(Number(window.least), edit values))
  }

  terms.clear()
  terms.push(Band.sweep(window))
  for step in @steps {
    left = try step.left.band(terms)
    terms.push(try left.apply(step.op, try step.right.band(terms)))
  }

  @answer.band(terms)
}

fn Reduction.at(self, value: Number, edit terms: List<Number>) -> Number? {
  claim result == @answer_at(value)

  terms.clear()
  terms.push(value)
  for done, step in @steps {
    invariant terms_of(@steps[..done], value) == terms

    proof stays_faulty(@steps, done + 1, value)
    terms.push(try step.op.apply(try step.left.at(terms), try step.right.at(terms)))
  }

  @answer.at(terms)
}

inline fn Linear.at(self, terms: [Number]) -> Number? {
  Number.of(Int(@scale) * terms[@term] + @offset)
}

fn Linear.band(self, terms: [Band]) -> Band? {
  if @scale == 0 { return Band.fixed(@offset) }
  if @scale == 1 and @offset == 0 { return terms[@term] }
  terms[@term].stretched(@scale, @offset)
}
