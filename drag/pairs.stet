// Chooses the pairs of constants that a move searches.
import ./candidates { Candidates }
import ./goals { GoalSet, Goals }

// Each pair is two positions in the handles. If `is_partial`, others might have done too.
pub data Pairs { list: List<(Int, Int)> = [], is_partial: Bool = false }

// Returns up to `limit` pairs of the `free` handles.
//
// Whether a pair is searched only depends on which goals each constant has a part in, so the
// handles are grouped by that. Each is then sifted by the goals that it would have to meet alone.
pub fn choose_pairs(free: [Int], limit: Int, max_windows: Size, edit goals: Goals) -> Pairs {
  groups = free.group_by(handle => goals.handles[handle].goals).entry_list()
  var pairs = Pairs {}, sifted = Map<(GoalSet, GoalSet), Sifted>()
  for j, b in groups {
    for a in groups[..j] {
      if not is_searched(a.key, b.key, goals.moving) or (goals.moving & ~(a.key | b.key)) != 0 {
        continue
      }

      firsts = copy sifted.get_or_insert_by(
        (a.key, a.key & ~b.key),
        () => sift(a.value, a.key & ~b.key, max_windows, edit goals),
      )
      seconds = copy sifted.get_or_insert_by(
        (b.key, b.key & ~a.key),
        () => sift(b.value, b.key & ~a.key, max_windows, edit goals),
      )
      if firsts.most() * seconds.most() > firsts.handles.size * seconds.handles.size {
        pairs.is_partial = true
      }

      for first in firsts.handles {
        for second in seconds.handles {
          if pairs.list.size == limit { return Pairs { ..pairs, is_partial: true } }
          pairs.list.push((first, second))
        }
      }
    }
  }

  pairs
}

// Whether some goal that has to move has one of two constants in its trace, and not the other.
//
// For a whole shape, that misses no pair that its edges would give. A far edge only moves if the
// near one does, so the near one needs one of the two. If it has both, then so has the far one.
fn is_searched(a: GoalSet, b: GoalSet, moving: GoalSet) -> Bool { ((a ^ b) & moving) != 0 }

// The handles that have a new value which meets some goals. The search gave up on `unsure` more.
data Sifted { handles: List<Int> = [], unsure: Int = 0 }

fn Sifted.most(self) -> Int { @handles.size + @unsure }

fn sift(handles: [Int], own: GoalSet, max_windows: Size, edit goals: Goals) -> Sifted {
  if own == 0 { return Sifted { handles } }
  var sifted = Sifted {}
  for handle in handles {
    var candidates = Candidates.alone(goals, handle, own, max_windows)
    match candidates.next(edit goals) {
      :values(_) => sifted.handles.push(handle)
      :gave_up => sifted.unsure += 1
      :no_more => {}
    }
  }

  sifted
}
