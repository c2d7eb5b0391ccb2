// Picks the values that put a corner or a whole shape at a point, and ranks each pick.
//
// As for an edge, a search proposes values and a replay decides.
import ../machine/hopeless { is_hopeless }
import ../machine/numbers { Number }
import ../machine/scene { Assignment, Scene }
import ../machine/shapes { Shape }
import ./budget { Budget, Spent }
import ./candidates { Candidates, Values }
import ./goals { Goals }
import ./grip { Effort, ShapeGrip }
import ./offers { Reason, moved_edges }
import ./pairs { Pair, choose_pairs }
import ./trials { Trials }
import ./verdict { Verdict, objection_to }

// One move of a drag.
pub data Move { scene: read Scene, grip: ShapeGrip, effort: Effort, x: Int, y: Int }

// The lower rank is the better. The fields are compared in turn, and the last two are the positions
// of the constants.
pub data Rank {
  other_shapes: Int,
  own_edges: Int,
  is_pair: Bool,
  other_edges: Int,
  change: Int,
  first: u32,
  second: u32,
}

pub Rank is Ordered

pub data Pick { values: Values, rank: Rank }

// Why a constant wouldn't do alone.
pub data Unfit { constant: u32, reason: Reason, gave_up: Bool }

// Each handle has a pick of its own, or is unfit. The other picks are pairs of unfit handles.
pub data Picks { picks: List<Pick> = [], unfit: List<Unfit> = [], gave_up: Bool = false }

fn Picks.add(edit self, verdict: Verdict<Pick>) {
  match verdict {
    :lands(pick) => @picks.push(pick)
    :gave_up(_) => @gave_up = true
    :refused(_) => {}
  }
}

pub fn Move.picks(self, edit goals: Goals, edit trials: Trials) -> Picks {
  goals.aim(@x, @y)
  var found = Picks {}, free = List<Int>()
  for handle in 0..goals.handles.size {
    verdict = @solve_alone(handle, edit goals, edit trials)
    found.add(verdict)
    if verdict is :refused(reason) | :gave_up(reason) {
      constant = goals.handles[handle].constant
      found.unfit.push(Unfit { constant, reason, gave_up: verdict is :gave_up(_) })
      if reason is not :locked { free.push(handle) }
    }
  }

  if @is_in_range() { @add_pairs(free, edit found, edit goals, edit trials) }
  found
}

// Each pair has a short turn first, so that a few hard ones can't starve the rest. Those that need
// more then start again.
fn Move.add_pairs(self, free: [Int], edit found: Picks, edit goals: Goals, edit trials: Trials) {
  var budget = Budget.new(@effort), unsettled = List<Pair>()
  pairs = choose_pairs(self, free, budget.most_pairs(), edit goals, edit trials)
  if pairs.is_partial { found.gave_up = true }

  short_turn = budget.short_turn(pairs.list.size)
  for pair in pairs.list {
    (verdict, spent) = @solve_pair(pair, short_turn, edit budget, edit goals, edit trials)
    if verdict is :gave_up(_) and budget.is_worth_a_full_turn(spent) {
      unsettled.push(pair)
    } else {
      found.add(verdict)
    }
  }

  for pair in unsettled {
    (verdict, _) = @solve_pair(pair, @effort, edit budget, edit goals, edit trials)
    found.add(verdict)
  }
}

// Searches a pair for one turn, which the budget pays for.
fn Move.solve_pair(
  self,
  pair: Pair,
  turn: Effort,
  edit budget: Budget,
  edit goals: Goals,
  edit trials: Trials,
) -> (Verdict<Pick>, Spent) {
  allowed = budget.allowance(turn) else return (:gave_up(:no_value), Spent {})
  var candidates = Candidates.pair(goals, pair.a, pair.b, allowed.max_windows)
  var tries_left = Int(allowed.max_tries)
  verdict = @solve(edit candidates, edit tries_left, edit goals, edit trials)
  spent = Spent {
    windows: allowed.max_windows - candidates.windows_left,
    tries: allowed.max_tries - tries_left,
  }

  budget.spend(spent)
  (verdict, spent)
}

// Whether each held edge would be at a Number.
fn Move.is_in_range(self) -> Bool {
  (width, height) = if @grip.hold is :whole {
    (@grip.from.width(), @grip.from.height())
  } else {
    (0, 0)
  }

  Number.of(@x) is not none
    and Number.of(@x + width) is not none
    and Number.of(@y) is not none
    and Number.of(@y + height) is not none
}

fn Move.solve_alone(self, handle: Int, edit goals: Goals, edit trials: Trials) -> Verdict<Pick> {
  (constant, start, own) =
    (goals.handles[handle].constant, goals.handles[handle].start, goals.handles[handle].goals)
  if goals.handles[handle].is_locked { return :refused(:locked) }
  if goals.moving == 0 {
    return @judge(Values { first: Assignment { constant, value: start } }, edit trials)
  }

  if (goals.moving & ~own) != 0 or not @is_in_range() { return :refused(:no_value) }
  var candidates = Candidates.alone(goals, handle, own, @effort.max_windows)
  var tries_left = Int(@effort.max_tries)
  @solve(edit candidates, edit tries_left, edit goals, edit trials)
}

// Tries the values that the trace says would do, with the least change first, until some really do.
fn Move.solve(
  self,
  edit candidates: Candidates,
  edit tries_left: Int,
  edit goals: Goals,
  edit trials: Trials,
) -> Verdict<Pick> {
  var nearest: Reason? = none
  loop {
    values = match candidates.next(edit goals) {
      :no_more => return :refused(nearest else :no_value)
      :values(found) if tries_left > 0 => found
      :values(_) | :gave_up => return :gave_up(nearest else :no_value)
    }

    tries_left -= 1
    verdict = @judge(values, edit trials)
    :refused(reason) = verdict else return verdict
    nearest = nearest else reason

    // A partner that's under a `min` or a `max` may have endless values that meet its goals. They
    // aren't worth trying if it's the lead that breaks the script.
    if tries_left > 0 and reason is not :misses {
      candidates.vet_lead((lead, partner) => @is_hopeless(lead, partner))
    }
  }
}

fn Move.is_hopeless(self, lead: Assignment, partner: u32) -> Bool {
  var constants = copy @scene.drawing.constants
  constants[lead.constant] = lead.value
  is_hopeless(@scene.script.value, constants, unknown: partner, @scene.drawing.labels)
}

fn Move.judge(self, values: Values, edit trials: Trials) -> Verdict<Pick> {
  outcome = trials.outcome(@scene, values)
  objection = objection_to(outcome, () => @grip.is_in_place(@dragged(trials), @x, @y))
  if objection is some(reason) { return :refused(reason) }

  Values { first, second } = values
  disturbed = trials.disturbance(@scene.drawing.value, except: @grip.shape)
  rank = Rank {
    other_shapes: disturbed.shapes,
    own_edges: moved_edges(@dragged(trials), @grip.from),
    is_pair: second is not none,
    other_edges: disturbed.edges,
    change: @size_of(first) + (second.map(each => @size_of(each)) else 0),
    first: first.constant,
    second: second?.constant else first.constant,
  }

  :lands(Pick { values, rank })
}

// Returns the dragged shape as the last replay has it.
fn Move.dragged(self, trials: Trials) -> Shape {
  trials.replay.patch(@scene.drawing.value).shape(@grip.shape)
}

pub fn Move.size_of(self, change: Assignment) -> Int {
  (Int(change.value) - @scene.drawing.constants[change.constant]).abs()
}
