// Shortens a long formula, since a search has to bound it over thousands of windows.
//
// A step that comes up again is only kept once, and sums are multiplied out. So the widths of a
// thousand columns with seven different weights come to seven quotients, each times a count.
//
// A cursor that wraps by a remainder is unwrapped, so a row of tiles comes to one remainder of its
// whole length, and one quotient.
import ../machine/numbers { Number, Op, largest, smallest }
import ./band { Band, Part }
import ./formula { Linear, Reduction }

// Stands for `offset`, plus each part's `scale * term`. The parts are in order of their terms, and
// no scale is zero.
data Sum { parts: List<Part> = [], offset: Number = 0 }

// A step that isn't a sum or a multiple.
data Work { op: Op, left: Sum, right: Sum }

// One that `is_made_up` isn't in the formula, so it's no fault of the script's if it overflows.
data Item { work: Work, is_made_up: Bool }

// A summary gives its reduction's answer wherever that has one. It may also give one where a
// partial sum would overflow, which a replay finds. Its terms are numbered as a reduction's are,
// with items for steps.
pub type Summary { pub readonly inputs: u32, items: List<Item>, answer: Sum }
  where use_earlier_terms(inputs, items, answer)

fn use_earlier_terms(inputs: u32, items: [Item], answer: Sum) -> Bool {
  for i, Item { work, .. } in items {
    if not work.left.is_within(inputs + i) or not work.right.is_within(inputs + i) { return false }
  }

  answer.is_within(inputs + items.size)
}

fn Sum.is_within(self, terms: Int) -> Bool { @parts.all(part => part.term < terms) }

// A formula with fewer steps is cheap enough as it is.
const worth_summarizing = 16

// One with more different steps than this, or a longer sum, is left as it is, before much time has
// gone into it.
const most_items = 128

// The formula has too many different steps, or a scale, an offset or a fixed step that doesn't come
// to a Number.
type TooLarge {}

// Returns none unless the summary would save half of the `work`, which counts the steps that it
// would stand in for.
pub fn summarize(reduction: Reduction, work: Int) -> Summary? {
  if work < worth_summarizing or nests_too_deeply(reduction) { return none }
  var writer = Writer { inputs: reduction.inputs }
  found = writer.finish(writer.read(reduction) catch _ { return none })
  if found.size() <= work / 2 { found } else { none }
}

// Returns the summary for the first of two constants, when the second has a value. It's none if a
// number faults or doesn't fit, and then only the trace can tell what that means.
pub fn Summary.given(self, value: Number) -> Summary? {
  require @inputs == 2

  var writer = Writer { inputs: 1 }, sums = List<Sum>()
  sums.reserve_exact(@inputs + @items.size)
  sums.push(whole_term(0))
  sums.push(Sum { offset: value })
  answer = {
    for Item { work, is_made_up } in @items {
      (left, right) = (work.left.in_terms_of(sums), work.right.in_terms_of(sums))
      sums.push(writer.add(Work { op: work.op, left, right }, is_made_up))
    }

    @answer.in_terms_of(sums)
  } catch _ {
    return none
  }

  writer.finish(answer)
}

// Returns the answer, if that's just a multiple of the constant plus an offset.
pub fn Summary.line(self) -> Linear? {
  require @inputs == 1

  [part] = @answer.parts else return none
  if @items.is_empty() {
    Linear { term: 0, scale: part.scale, offset: @answer.offset }
  } else {
    none
  }
}

// A `min` or a `max` of an earlier one is another item, so a long chain of them is quick to spot.
fn nests_too_deeply(reduction: Reduction) -> Bool {
  var depths = List.filled(reduction.inputs, 0)
  for step in reduction.steps {
    depth = max(depths[step.left.term], depths[step.right.term]) + Int(step.op is :min | :max)
    if depth > most_items { return true }
    depths.push(depth)
  }

  false
}

// Counts the operations that a band takes.
fn Summary.size(self) -> Int {
  @answer.additions()
    + @items.sum(item => 1 + item.work.left.additions() + item.work.right.additions())
}

fn Sum.additions(self) -> Int { max(@parts.size - 1, 0) }

fn whole_term(term: u32) -> Sum { Sum { parts: [Part { term, scale: 1 }] } }

fn fitted(n: Int) -> Number { Number.of(n) else fail TooLarge {} }

// Adds a multiple of another sum.
fn Sum.add(edit self, other: Sum, times: Number) {
  if times == 0 { return }
  @offset = fitted(@offset + Int(other.offset) * times)
  for Part { term, scale } in other.parts {
    at = @parts.partition_point(part => part.term < term)
    if @parts.get(at)?.term != term { @parts.insert(at, Part { term, scale: 0 }) }
    @parts[at].scale = fitted(@parts[at].scale + Int(scale) * times)
    if @parts[at].scale == 0 { _ = @parts.remove(at) }
  }

  if @parts.size > most_items { fail TooLarge {} }
}

// `sums` has what each of a formula's terms comes to.
fn sum_of(linear: Linear, sums: [Sum]) -> Sum {
  var sum = Sum { offset: linear.offset }
  sum.add(sums[linear.term], linear.scale)
  sum
}

fn Sum.in_terms_of(self, sums: [Sum]) -> Sum {
  var sum = Sum { offset: @offset }
  for part in @parts { sum.add(sums[part.term], part.scale) }
  sum
}

// `items` has each so far, in order, and whether it's made up. `originals` counts those that
// aren't. Their terms come after the `inputs`.
type Writer { inputs: u32, items: Map<Work, Bool> = Map(), originals: Int = 0 }

// Returns the sum that a reduction's answer comes to.
fn Writer.read(edit self, reduction: Reduction) -> Sum {
  Reduction { steps, answer, .. } = reduction

  // A term's sum is dropped after its last use, so that a long chain takes little memory.
  var last_uses = List.filled(@inputs + steps.size, 0)
  var sums = List.filled_by(@inputs, term => whole_term(u32(term)))
  for i, step in steps {
    (last_uses[step.left.term], last_uses[step.right.term]) = (i, i)
  }

  last_uses[answer.term] = steps.size
  for i, step in steps {
    sums.push(@apply(step.op, sum_of(step.left, sums), sum_of(step.right, sums)))
    for term in [step.left.term, step.right.term] {
      if last_uses[term] == i { sums[term] = Sum {} }
    }
  }

  sum_of(answer, sums)
}

fn Writer.apply(edit self, op: Op, take left: Sum, take right: Sum) -> Sum {
  if op is :add | :subtract {
    left.add(right, if op is :add { 1 } else { -1 })
    return left
  }

  if op.is_division() and @unwrapped(op, left, right) is some(found) { return found }
  if op is :multiply and @has_wraps(left) {
    return @spread(left, term => Work { op, left: term, right })
  }

  if op is :multiply and @has_wraps(right) {
    return @spread(right, term => Work { op, left, right: term })
  }

  @add(Work { op, left, right }, is_made_up: false)
}

// Divides a sum that has a remainder by the same divisor in it, if this one has. That uses
//   (a mod d + b) mod d = (a + b) mod d
//   (a mod d + b) / d = (a + b) / d - a / d
// so when a row's quotients are added up, all but the last cancel.
fn Writer.unwrapped(edit self, op: Op, dividend: Sum, divisor: Sum) -> Sum? {
  rest = try dividend.parts.first_where(part => {
    part.scale == 1
      and @item(part.term) is some(work)
      and work.op is :remainder
      and work.right == divisor
  })

  before = copy (try @item(rest.term)).left
  var whole = copy dividend
  whole.add(whole_term(rest.term), -1)
  whole.add(before, 1)
  var found = @add(Work { op, left: whole, right: divisor }, is_made_up: true)
  if op is :divide {
    found.add(@add(Work { op, left: before, right: divisor }, is_made_up: true), -1)
  }

  found
}

fn Writer.item(self, term: u32) -> read Work? {
  if term < @inputs { none } else { @items.key_at(term - @inputs) }
}

// Whether a sum has a quotient that came of unwrapping.
fn Writer.has_wraps(self, sum: Sum) -> Bool {
  sum.parts.any(part => @item(part.term)?.op == :divide and @items.value_at(part.term - @inputs))
}

// Multiplies each part of a sum separately, so that the products cancel as the quotients would.
fn Writer.spread(edit self, sum: Sum, product: fn(Sum) -> Work) -> Sum {
  var total = @add(product(Sum { offset: sum.offset }), is_made_up: true)
  for part in sum.parts {
    total.add(@add(product(whole_term(part.term)), is_made_up: true), part.scale)
  }

  total
}

// Returns what some work comes to, which is an item's term unless it can be folded.
fn Writer.add(edit self, take work: Work, is_made_up: Bool) -> Sum {
  Work { op, left, right } = work
  if left.parts.is_empty() and right.parts.is_empty() {
    return Sum { offset: op.apply(left.offset, right.offset) else fail TooLarge {} }
  }

  if op is :multiply and (left.parts.is_empty() or right.parts.is_empty()) {
    var product = Sum {}
    if left.parts.is_empty() {
      product.add(right, left.offset)
    } else {
      product.add(left, right.offset)
    }

    return product
  }

  at = @items.position_or_insert(work, true)
  if not is_made_up and replace(edit @items.value_at(at), false) { @originals += 1 }
  if @originals > most_items { fail TooLarge {} }
  whole_term(u32(@inputs + at))
}

// Keeps the items that a sum needs, and numbers them afresh.
fn Writer.finish(self, sum: Sum) -> Summary {
  var is_needed = List.filled(@inputs + @items.size, false)
  sum.mark(edit is_needed)
  for at in reverse 0..@items.size {
    if not is_needed[@inputs + at] { continue }
    @items.key_at(at).left.mark(edit is_needed)
    @items.key_at(at).right.mark(edit is_needed)
  }

  var items = List<Item>(), terms = List.filled_by(is_needed.size, term => u32(term))
  for at in 0..@items.size {
    if not is_needed[@inputs + at] { continue }
    terms[@inputs + at] = u32(@inputs + items.size)
    Work { op, left, right } = @items.key_at(at)
    work = Work { op, left: left.renumbered(terms), right: right.renumbered(terms) }
    items.push(Item { work, is_made_up: @items.value_at(at) })
  }

  Summary { inputs: @inputs, items, answer: sum.renumbered(terms) }
}

fn Sum.mark(self, edit is_needed: [Bool]) {
  for part in @parts { is_needed[part.term] = true }
}

fn Sum.renumbered(self, terms: [u32]) -> Sum {
  Sum { parts: @parts.map(part => Part { ..part, term: terms[part.term] }), offset: @offset }
}

// A made-up item may overflow somewhere in the window, so only the formula can give its band.
pub type Unsure {}

// Bounds the answer, given the constant's band. Returns none only if it faults all across that.
// `terms` is scratch space.
pub fn Summary.band(self, constant: Band, edit terms: List<Band>) -> Band? fails Unsure {
  require @inputs == 1
  claim never panics

  terms.clear()
  terms.push(constant)
  for Item { work, is_made_up } in @items {
    (left, right) = (work.left.band(terms), work.right.band(terms))
    found = if left is some(a) and right is some(b) { a.apply(work.op, b) } else { none }
    if is_made_up and not (is_whole(left) and is_whole(right) and is_whole(found)) {
      fail Unsure {}
    }

    terms.push(try found)
  }

  @answer.band(terms)
}

// A band leaves out the values that aren't Numbers. If it has had to, it reaches their end.
fn is_whole(band: Band?) -> Bool {
  band is some(each) and smallest < each.range.least and each.range.most < largest
}

inline fn Sum.band(self, terms: [Band]) -> Band? {
  match @parts {
    [] => Band.fixed(@offset)
    [Part { term, scale: 1 }] if @offset == 0 => terms[term]
    [Part { term, scale }] => terms[term].stretched(scale, @offset)
    else => Band.sum(@offset, @parts, terms)
  }
}
