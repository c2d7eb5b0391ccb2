// Shares out the effort that one move may spend on pairs of constants.
import ./grip { Effort }

// A move's pairs share this many times the effort that one constant gets.
const share_of_windows = 16
const share_of_tries = 4

// The short turns together get a quarter of the windows, so that most are left for the pairs that
// turn out to need a full turn.
const short_turns_divisor = 4

// What's left to spend. `full_turn` is the most that a pair gets at a time.
pub type Budget { full_turn: Effort, windows: Int, tries: Int }

pub fn Budget.new(full_turn: Effort) -> Budget {
  Budget {
    full_turn,
    windows: share_of_windows * full_turn.max_windows,
    tries: share_of_tries * full_turn.max_tries,
  }
}

// A pair can't land without a try.
pub fn Budget.most_pairs(self) -> Int { @tries }

// Returns a turn that's short enough for each of some pairs to have one.
pub fn Budget.short_turn(self, pairs: Int) -> Effort {
  windows = @windows.ceil_div(short_turns_divisor * max(pairs, 1))
  Effort { max_windows: Size(min(windows, @full_turn.max_windows)), max_tries: 1 }
}

// Returns as much of a turn as there's still effort for, unless the windows or the tries are gone.
pub fn Budget.allowance(self, turn: Effort) -> Effort? {
  (windows, tries) = (min(@windows, turn.max_windows), min(@tries, turn.max_tries))
  if windows == 0 or tries == 0 { return none }
  Effort { max_windows: Size(windows), max_tries: Size(tries) }
}

// What a search has used.
pub data Spent { windows: Int = 0, tries: Int = 0 }

pub fn Budget.spend(edit self, spent: Spent) {
  @windows -= spent.windows
  @tries -= spent.tries
}

// Whether a search that gave up might get further in a full turn. If it had that many windows, and
// found nothing to try, it would only go the same way again.
pub fn Budget.is_worth_a_full_turn(self, spent: Spent) -> Bool {
  spent.windows < @full_turn.max_windows or spent.tries > 0
}
