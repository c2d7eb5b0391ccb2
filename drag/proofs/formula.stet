// Why a formula says what its trace does.
part of formula

spec fn use_earlier_terms(steps: [Step]) -> Bool {
  every i, step in steps { step.left.term <= i and step.right.term <= i }
}

spec fn Reduction.is_of_one_constant(self) -> Bool {
  @inputs == 1 and use_earlier_terms(@steps) and @answer.term <= @steps.size
}

spec fn first_form(ancestry: Ancestry, at: Int, k: Int) -> Linear {
  require 0 <= k < ancestry.values.size

  if k == at { whole_term(0) } else { fixed_form(ancestry.values[k]) }
}

// Whether an ancestry's nodes could have these values, if only the constant at `at` were changed.
spec fn allows(ancestry: Ancestry, at: Int, values: [Number]) -> Bool {
  values.size == ancestry.values.size
    and (every link in ancestry.links {
      link.at != at
        and max(link.left, link.right) < link.at < values.size
        and link.op.apply(values[link.left], values[link.right]) == values[link.at]
    })
    and every k, value in values {
      k == at or value == ancestry.values[k] or ancestry.links.any(link => link.at == k)
    }
}

// Whether the first few forms come to these values.
spec fn are_forms_of(
  values: [Number],
  forms: [Linear],
  steps: [Step],
  at: Int,
  count: Int,
) -> Bool {
  values.get(at) is some(value)
    and terms_of(steps, value) is some(terms)
    and count <= forms.size == values.size
    and every k in 0..count { forms[k].of(terms) == values[k] }
}

proof fn follows_its_nodes(
  formula: Formula,
  ancestry: Ancestry,
  at: Int,
  nodes: [Node],
  constants: [Number],
) {
  require ancestry.is_of(nodes, constants),
    ancestry.ids.get(at) == formula.constant,
    formula.constant < constants.size
  require every values: List<Number> {
    if allows(ancestry, at, values) { formula.edge_at(values[at]) == values.last() }
  }

  claim formula.is_true_of(nodes, constants, ancestry.ids[ancestry.ids.size - 1])

  prove every value: Number {
    changed = constants.with_item_at(formula.constant, value)
    if can_evaluate(nodes, changed) {
      formula.edge_at(value) == value_of(nodes, changed, ancestry.ids[ancestry.ids.size - 1])
    }
  } by {
    values = ancestry.ids.map(
      id => value_of(nodes, constants.with_item_at(formula.constant, value), id) else 0
    )
    prove allows(ancestry, at, values) and values[at] == value
  }
}

proof fn others_are_unused(
  constant: Int,
  ancestry: Ancestry,
  at: Int,
  nodes: [Node],
  constants: [Number],
) {
  require ancestry.is_of(nodes, constants),
    0 <= constant < constants.size,
    0 <= at < ancestry.ids.size
  decreases at
  claim ancestry.ids.any(id => id == constant)
    or is_unused(constant, nodes, constants, ancestry.ids[at])

  if ancestry.links.first_where(link => link.at == at) is some(link) {
    others_are_unused(constant, ancestry, link.left, nodes, constants)
    others_are_unused(constant, ancestry, link.right, nodes, constants)
  }
}

proof fn stays_faulty(steps: [Step], count: Int, value: Number) {
  require 0 <= count <= steps.size
  claim if terms_of(steps[..count], value) is none { terms_of(steps, value) is none }

  if count < steps.size { stays_faulty(steps[..steps.size - 1], count, value) }
}
