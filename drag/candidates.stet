// Finds the new values of one constant or two that meet several goals at once, with the least total
// change first.
//
// As in an edge's search, a window of values is dropped, narrowed or cut in two. Here each goal's
// band has a say in that. In a pair, the lead has goals that its partner has no part in, and those
// give the lead's values. Each of them then opens windows for the partner, which has to meet the
// rest. All of the windows wait in one queue.
import ../machine/numbers { Number, largest }
import ../machine/scene { Assignment }
import ./band { Range }
import ./goals { GoalSet, Goals, Line, Shared }

// New values for one constant or two, in the order in which they were declared.
pub data Values { first: Assignment, second: Assignment? = none }

pub type Found = values(Values) | no_more | gave_up

// A window is all on one side of its constant's present value. It's the partner's if it's `given` a
// value of the lead. No candidate in it comes before `order`, which is the total change and then
// the values.
data Window { range: Range, given: Int?, order: (Int, Int, Int) }

fn comes_before(a: Window, b: Window) -> Bool { a.order < b.order }

// A value of the lead, and what that makes of the goals that both constants have a part in.
data Given { value: Number, shared: List<Shared>, is_vetted: Bool = false }

// A position in the handles, and the goals that it has to meet by itself.
data Party { handle: Int, constant: u32, start: Number, least: Number, own: GoalSet }

fn party(goals: Goals, handle: Int, own: GoalSet) -> Party {
  Party {
    handle,
    constant: goals.handles[handle].constant,
    start: goals.handles[handle].start,
    least: goals.handles[handle].least,
    own,
  }
}

// A handle in a pair, and the least change with which it meets the goals that it doesn't share.
pub data Half { handle: Int, change: Int }

// The partner has to change by at least `partner_change`. `last_given` is that of the last
// candidate.
pub type Candidates {
  lead: Party,
  partner: Party? = none,
  partner_change: Int = 0,
  pub readonly windows_left: Int,
  givens: List<Given> = [],
  last_given: Int? = none,
  waiting: Heap<Window> = Heap(),
}

// Starts a search for the values of one handle that meet some of its goals.
pub fn Candidates.alone(
  goals: Goals,
  handle: Int,
  wanted: GoalSet,
  max_windows: Int,
) -> Candidates {
  var candidates = Candidates { lead: party(goals, handle, wanted), windows_left: max_windows }
  candidates.open(none, goals.line(handle, wanted))
  candidates
}

// Starts a search for values that change both of two handles, and meet all of their goals.
pub fn Candidates.pair(goals: Goals, a: Half, b: Half, max_windows: Int) -> Candidates {
  (of_a, of_b) = (goals.handles[a.handle].goals, goals.handles[b.handle].goals)
  var lead = party(goals, a.handle, of_a & ~of_b), partner = party(goals, b.handle, of_b & ~of_a)
  if partner.fitness(goals) > lead.fitness(goals) { swap(edit lead, edit partner) }
  partner_change = if partner.handle == a.handle { a.change } else { b.change }
  var candidates = Candidates { lead, partner, partner_change, windows_left: max_windows }
  candidates.open(none, goals.line(lead.handle, lead.own))
  candidates
}

// The better lead has fewer values. A line has only one, and a goal that moves seldom has many.
fn Party.fitness(self, goals: Goals) -> (Bool, Bool) {
  (goals.line(@handle, @own) is not none, (@own & goals.moving) != 0)
}

fn Candidates.owner(self, given: Int?) -> Party {
  if given is none { @lead } else { @partner else panic("only a partner is given a value") }
}

// Adds windows for all of a constant's values but its present one, or for where a line crosses. No
// window has a value below the constant's minimum.
fn Candidates.open(edit self, given: Int?, line: Line?) {
  Party { start, least, .. } = @owner(given)
  if line is some(Line { crossing }) {
    if crossing is some(value) and value != start and value >= least {
      @add(given, Range { least: value, most: value })
    }

    return
  }

  if start > least { @add(given, Range { least, most: start - 1 }) }
  if start < largest { @add(given, Range { least: start + 1, most: largest }) }
}

fn Candidates.add(edit self, given: Int?, range: Range) {
  start = @owner(given).start
  nearest = Int(start).clamp(range.least, range.most)
  change = (nearest - start).abs()
  order = if given is some(at) {
    Values { first, second } = @values(given, Number(nearest))
    (
      change + (Int(@givens[at].value) - @lead.start).abs(),
      Int(first.value),
      Int(second?.value else first.value),
    )
  } else {
    // Counting the partner's change keeps the lead's farther values waiting, however many there
    // are.
    (change + @partner_change, Int.min_value(), nearest)
  }

  @waiting.push(Window { range, given, order }, comes_before)
}

fn Candidates.values(self, given: Int?, value: Number) -> Values {
  own = Assignment { constant: @owner(given).constant, value }
  lead = Assignment {
    constant: @lead.constant,
    value: @givens[given else return Values { first: own }].value,
  }

  if lead.constant < own.constant {
    Values { first: lead, second: own }
  } else {
    Values { first: own, second: lead }
  }
}

pub fn Candidates.next(edit self, edit goals: Goals) -> Found {
  while @windows_left > 0 and @waiting.pop(comes_before) is some(Window { range, given, .. }) {
    @windows_left -= 1
    owner = @owner(given)
    shared = if given is some(at) { @givens[at].shared[..] } else { [] }
    rest = goals.narrow(owner.handle, owner.own, shared, range) else continue
    if range.width() == 0 {
      value = Number(range.least)
      @last_given = given
      if given is not none or @partner is none { return :values(@values(given, value)) }
      @give(edit goals, value)
    } else if rest.width() <= range.width() / 2 {
      @add(given, rest)
    } else {
      middle = middle_of(rest, owner.start)
      @add(given, Range { ..rest, most: middle })
      @add(given, Range { ..rest, least: middle + 1 })
    }
  }

  if @waiting.is_empty() { :no_more } else { :gave_up }
}

// Drops the candidates that have the same value of the lead as the last one had, if no value of the
// partner could help. `is_hopeless` is given the lead's value and the partner's position. It's only
// asked once for each value, and only if there's something to drop.
pub fn Candidates.vet_lead(edit self, is_hopeless: fn(Assignment, u32) -> Bool) {
  given = @last_given else return
  if replace(edit @givens[given].is_vetted, true)
      or not @waiting.unordered().any(window => window.given == given) {
    return
  }

  lead = Assignment { constant: @lead.constant, value: @givens[given].value }
  if is_hopeless(lead, @owner(given).constant) {
    @waiting.retain(window => window.given != given, comes_before)
  }
}

// A lead that has more values than this is likely to have a great many.
const few_values = 2

// Opens the partner's windows for one value of the lead.
fn Candidates.give(edit self, edit goals: Goals, value: Number) {
  given = @givens.size
  partner = @owner(given)
  shared = goals.shared(partner.handle, @lead.handle, value, is_one_of_many: given >= few_values)
    else return
  line = goals.line(partner.handle, partner.own, shared)
  @givens.push(Given { value, shared })
  @open(given, line)
}

// Returns where a window's lower part ends. Most answers are near the present value, so this is the
// geometric mean of the ends' distances from it, which gets there in a few cuts.
fn middle_of(range: Range, start: Number) -> Int {
  distance = (F64(range.least - start) * F64(range.most - start)).sqrt()
  middle = F64(start) + if range.least > start { distance } else { -distance }
  middle.floor().to_int_clamped(range.least, range.most - 1)
}
