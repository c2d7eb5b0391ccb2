// Picks the values that put a corner or a whole shape at a point, and ranks each pick.
//
// As for an edge, a search proposes values and a replay decides.
import ../machine/hopeless { is_hopeless }
import ../machine/numbers { Number }
import ../machine/scene { Assignment, Scene }
import ../machine/shapes { Shape }
import ./candidates { Candidates, Values }
import ./goals { Goals }
import ./grip { Effort, ShapeGrip }
import ./offers { Reason, moved_edges }
import ./pairs { choose_pairs }
import ./trials { Trials }
import ./verdict { Verdict, objection_to }

// One move of a drag.
pub data Move { scene: read Scene, grip: ShapeGrip, effort: Effort, x: Int, y: Int }

// The lower rank is the better. The fields are compared in turn, and the last two are the positions
// of the constants.
pub data Rank {
  other_shapes: Int,
  own_edges: Int,
  is_pair: Bool,
  other_edges: Int,
  change: Int,
  first: u32,
  second: u32,
}

pub Rank is Ordered

pub data Pick { values: Values, rank: Rank }

// Why a constant wouldn't do alone.
pub data Unfit { constant: u32, reason: Reason, gave_up: Bool }

// Each handle has a pick of its own, or is unfit. The other picks are pairs of unfit handles.
pub data Picks { picks: List<Pick> = [], unfit: List<Unfit> = [], gave_up: Bool = false }

fn Picks.add(edit self, verdict: Verdict<Pick>) {
  match verdict {
    :lands(pick) => @picks.push(pick)
    :gave_up(_) => @gave_up = true
    :refused(_) => {}
  }
}

pub fn Move.picks(self, edit goals: Goals, edit trials: Trials) -> Picks {
  goals.aim(@x, @y)
  var found = Picks {}, free = List<Int>()
  for handle in 0..goals.handles.size {
    verdict = @solve_alone(handle, edit goals, edit trials)
    found.add(verdict)
    if verdict is :refused(reason) | :gave_up(reason) {
      constant = goals.handles[handle].constant
      found.unfit.push(Unfit { constant, reason, gave_up: verdict is :gave_up(_) })
      if reason is not :locked { free.push(handle) }
    }
  }

  if @is_in_range() { @add_pairs(free, edit found, edit goals, edit trials) }
  found
}

// A move's pairs share this many times the effort that one constant gets.
const share_of_windows = 16
const share_of_tries = 4

fn Move.add_pairs(self, free: [Int], edit found: Picks, edit goals: Goals, edit trials: Trials) {
  var windows_left = share_of_windows * @effort.max_windows
  var tries_left = share_of_tries * @effort.max_tries
  var pairs = choose_pairs(self, free, tries_left, edit goals, edit trials)

  // Each pair has a short turn first, so that a few hard ones can't starve the rest. Those that
  // need more then start again.
  short_turn = Effort {
    max_windows: Size(min(windows_left.ceil_div(4 * max(pairs.list.size, 1)), @effort.max_windows)),
    max_tries: 1,
  }

  for turn in [short_turn, @effort] {
    for pair in pairs.list.take() {
      (windows, tries) = (min(windows_left, turn.max_windows), min(tries_left, turn.max_tries))
      if windows == 0 or tries == 0 {
        found.gave_up = true
        return
      }

      var candidates = Candidates.pair(goals, pair.a, pair.b, windows), unused_tries = tries
      match @solve(edit candidates, edit unused_tries, edit goals, edit trials) {
        :lands(pick) => found.picks.push(pick)
        // If it had all of its windows and found nothing to try, another turn would go the same
        // way.
        :gave_up(_) if windows == @effort.max_windows and unused_tries == tries => {
          found.gave_up = true
        }
        :gave_up(_) => pairs.list.push(pair)
        :refused(_) => {}
      }

      windows_left -= windows - candidates.windows_left
      tries_left -= tries - unused_tries
    }
  }

  if pairs.is_partial or not pairs.list.is_empty() { found.gave_up = true }
}

// Whether each held edge would be at a Number.
fn Move.is_in_range(self) -> Bool {
  (width, height) = if @grip.hold is :whole {
    (@grip.from.width(), @grip.from.height())
  } else {
    (0, 0)
  }

  Number.of(@x) is not none
    and Number.of(@x + width) is not none
    and Number.of(@y) is not none
    and Number.of(@y + height) is not none
}

fn Move.solve_alone(self, handle: Int, edit goals: Goals, edit trials: Trials) -> Verdict<Pick> {
  (constant, start, own) =
    (goals.handles[handle].constant, goals.handles[handle].start, goals.handles[handle].goals)
  if goals.handles[handle].is_locked { return :refused(:locked) }
  if goals.moving == 0 {
    return @judge(Values { first: Assignment { constant, value: start } }, edit trials)
  }

  if (goals.moving & ~own) != 0 or not @is_in_range() { return :refused(:no_value) }
  var candidates = Candidates.alone(goals, handle, own, @effort.max_windows)
  var tries_left = Int(@effort.max_tries)
  @solve(edit candidates, edit tries_left, edit goals, edit trials)
}

// Tries the values that the trace says would do, with the least change first, until some really do.
fn Move.solve(
  self,
  edit candidates: Candidates,
  edit tries_left: Int,
  edit goals: Goals,
  edit trials: Trials,
) -> Verdict<Pick> {
  var nearest: Reason? = none
  loop {
    values = match candidates.next(edit goals) {
      :no_more => return :refused(nearest else :no_value)
      :values(found) if tries_left > 0 => found
      :values(_) | :gave_up => return :gave_up(nearest else :no_value)
    }

    tries_left -= 1
    verdict = @judge(values, edit trials)
    :refused(reason) = verdict else return verdict
    nearest = nearest else reason

    // A partner that's under a `min` or a `max` may have endless values that meet its goals. They
    // aren't worth trying if it's the lead that breaks the script.
    if tries_left > 0 and reason is not :misses {
      candidates.vet_lead((lead, partner) => @is_hopeless(lead, partner))
    }
  }
}

fn Move.is_hopeless(self, lead: Assignment, partner: u32) -> Bool {
  var constants = copy @scene.drawing.constants
  constants[lead.constant] = lead.value
  is_hopeless(@scene.script.value, constants, unknown: partner, @scene.drawing.labels)
}

fn Move.judge(self, values: Values, edit trials: Trials) -> Verdict<Pick> {
  outcome = trials.outcome(@scene, values)
  objection = objection_to(outcome, () => @grip.is_in_place(@dragged(trials), @x, @y))
  if objection is some(reason) { return :refused(reason) }

  Values { first, second } = values
  disturbed = trials.disturbance(@scene.drawing.value, except: @grip.shape)
  rank = Rank {
    other_shapes: disturbed.shapes,
    own_edges: moved_edges(@dragged(trials), @grip.from),
    is_pair: second is not none,
    other_edges: disturbed.edges,
    change: @size_of(first) + (second.map(each => @size_of(each)) else 0),
    first: first.constant,
    second: second?.constant else first.constant,
  }

  :lands(Pick { values, rank })
}

// Returns the dragged shape as the last replay has it.
fn Move.dragged(self, trials: Trials) -> Shape {
  trials.replay.patch(@scene.drawing.value).shape(@grip.shape)
}

pub fn Move.size_of(self, change: Assignment) -> Int {
  (Int(change.value) - @scene.drawing.constants[change.constant]).abs()
}
